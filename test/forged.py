#!/usr/bin/env python3
"""Sends the built server and probe datagrams from senders that no socket could have, over loopback."""
import os
import socket
import struct
import subprocess
import sys
from pathlib import Path

from common import EXPLAIN, PORTS, PROBE, bound, server

REQUEST = bytes.fromhex("0001 0000 2112a442") + b"twelve bytes"
SENDERS = [("::", 0), ("::", 40000), ("::1", 0), *(("::1", port) for port in PORTS)]


def forge(sender, port, payload):
    """Returns an IPv6 packet that has a UDP datagram for this port of ::1."""
    addresses = b"".join(socket.inet_pton(socket.AF_INET6, host) for host in (sender[0], "::1"))
    size = 8 + len(payload)
    header = struct.pack(">HHH", sender[1], port, size)
    covered = addresses + struct.pack(">II", size, socket.IPPROTO_UDP) + header + payload
    covered += b"\0" * (size % 2)
    checksum = 0xFFFF - int.from_bytes(covered, "big") % 0xFFFF
    datagram = header + struct.pack(">H", checksum) + payload
    return struct.pack(">IHBB", 6 << 28, size, socket.IPPROTO_UDP, 64) + addresses + datagram


try:
    raw = socket.socket(socket.AF_INET6, socket.SOCK_RAW, socket.IPPROTO_RAW)
    caller = bound("::1")
except OSError as error:
    Path(os.environ["SKIP_FILE"]).write_text(f"this needs a raw IPv6 socket: {error}")
    sys.exit()

with server("::1"):
    for port in PORTS:
        for sender in SENDERS:
            for payload in (b"", REQUEST):
                raw.sendto(forge(sender, port, payload), ("::1", 0))

        # This one names our own socket, so its reply shows that the forgeries do arrive.
        raw.sendto(forge(caller.getsockname(), port, REQUEST), ("::1", 0))
        reply = caller.recv(65535)
        assert reply[:2] == b"\1\1" and reply[4:20] == REQUEST[4:]

# The probe records a datagram that has no sender's address, in a form that `explain` takes.
with subprocess.Popen([PROBE, "::1", "--port", str(PORTS[0])], stdout=subprocess.PIPE) as asking:
    record = asking.stdout.readline()
    raw.sendto(forge(("::", 0), int(record.rpartition(b":")[2]), b"abc"), ("::1", 0))
    record += asking.stdout.read()
assert asking.returncode == 1 and b"\nreceived [::]:0 616263\n" in record, record
assert b"Ignored line" in subprocess.check_output([EXPLAIN], input=record, timeout=50)
