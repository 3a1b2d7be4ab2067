#!/usr/bin/env python3
"""Tries the built probe on real sockets: with the built server, with silence, in a flood, and with
other programs that want its port."""
import os
import select
import socket
import struct
import subprocess
import threading
import time

from common import OFFERS, PORTS, PROBE, bound, check_nobody_joins, has_ipv6, server

LOCAL_PORT = PORTS[1] + 1
CHOSEN = ["--local-port", str(LOCAL_PORT)]
COMMAND = [PROBE, "--port", str(PORTS[0]), "--other-port", "9"]


def address(text):
    host, _, port = text.rpartition(":")
    return host.strip("[]"), int(port)


def start(host, *options):
    """Returns the process, and the address on its `local` line."""
    process = subprocess.Popen([*COMMAND, host, *options], stdout=subprocess.PIPE, stderr=subprocess.PIPE)
    word, local = process.stdout.readline().decode().split()
    assert word == "local"
    return process, address(local)


def check_real_server(*options):
    with server("127.0.0.1", "--other-host", "127.0.0.2"):
        record = subprocess.check_output([*COMMAND, "127.0.0.1", *options], text=True, timeout=30)

        # A record that can't be written isn't a success.
        with open("/dev/full", "w") as full:
            ended = subprocess.run([*COMMAND, "127.0.0.1"], stdout=full, stderr=subprocess.PIPE)
        assert ended.returncode == 1 and ended.stderr.startswith(b"probe: "), ended

    local, *lines = [line.split() for line in record.splitlines()]
    if options:
        assert local == ["local", f"127.0.0.1:{LOCAL_PORT}"] and lines.pop(0) == ["reused"]
    a, b, c, d = (f"127.0.0.{host}:{port}" for host in (1, 2) for port in PORTS)
    assert [line[:2] for line in lines[0::2]] == [["sent", to] for to in (a, a, c, b, c, a)]
    assert [line[:2] for line in lines[1::2]] == [["received", by] for by in (a, d, d, b, c, a)]
    for _, _, reply in lines[1::2]:
        port, host = struct.unpack_from(">HI", bytes.fromhex(reply), 26)
        shown = socket.inet_ntoa(struct.pack(">I", host ^ 0x2112A442)), port ^ 0x2112
        assert local[0] == "local" and shown == address(local[1])


def check_silence(host, largest):
    """Nothing listens, so the system is told that each request can't be delivered."""
    began = time.monotonic()
    process, local = start(host)
    check_nobody_joins(local[0], ports=[local[1]])
    stranger, payloads = bound(host), [b"abc", b"", os.urandom(largest)]
    for payload in payloads:
        stranger.sendto(payload, local)
    lines = [line.split(" ") for line in process.stdout.read().decode().splitlines()]
    assert process.wait() == 1 and b"no answer" in process.stderr.read()
    assert 3 <= time.monotonic() - began < 6

    sent = [line for line in lines if line[0] == "sent"]
    assert sent == [sent[0]] * 3 and address(sent[0][1]) == (host, PORTS[0])
    others = [(word, address(by), bytes.fromhex(data)) for word, by, data in lines if word != "sent"]
    assert others == [("received", stranger.getsockname()[:2], each) for each in payloads]


def check_flood():
    """The first answer comes at the last try, and then the largest datagrams outrun the reader."""
    peer = bound("127.0.0.1", PORTS[0])
    process, local = start("127.0.0.1")
    began = time.monotonic()
    for _ in range(3):
        request, sender = peer.recvfrom(100)
        assert sender == local
    time.sleep(0.5)
    other = struct.pack(">HHHH", 0x802C, 8, 1, PORTS[1]) + socket.inet_aton("127.0.0.2")
    peer.sendto(b"\1\1\0\x0c" + request[4:20] + other, local)

    ended = []

    def flood():
        while process.poll() is None and time.monotonic() < began + 30:
            peer.sendto(bytes(65507), local)
            time.sleep(0.001)
        ended.append(time.monotonic())

    thread = threading.Thread(target=flood)
    thread.start()
    sent = 0
    for line in process.stdout:
        sent += line.startswith(b"sent ")
        if len(line) > 100_000:
            assert line.split()[2] == b"00" * 65507
            time.sleep(0.24)
    thread.join()
    assert (process.wait(), sent) == (0, 18) and ended[0] - began < 20, (sent, ended[0] - began)


def check_refused(host):
    ended = subprocess.run([*COMMAND, host, *CHOSEN], capture_output=True, text=True, timeout=30)
    message = f"probe: can't ask from port {LOCAL_PORT}: it's in use\n"
    assert (ended.returncode, ended.stdout, ended.stderr) == (1, "", message), ended


def check_never_shared(host):
    """Whichever has the port first keeps it, even from a program that's willing to share."""
    with bound(host, PORTS[0]) as peer:
        for offers in [], *OFFERS:
            with bound(host, LOCAL_PORT, offers):
                check_refused(host)
        assert not select.select([peer], [], [], 0)[0], "a refused probe sent something"

        process, local = start(host, *CHOSEN)
        with process:
            check_nobody_joins(host, ports=[LOCAL_PORT])
            check_refused(host)
            assert process.wait() == 1
        assert local == (host, LOCAL_PORT)
        assert [peer.recvfrom(100)[1][:2] for _ in range(3)] == [local] * 3


check_real_server()
check_real_server(*CHOSEN)
check_silence("127.0.0.1", 65507)
check_never_shared("127.0.0.1")
if has_ipv6():
    check_silence("::1", 65527)
    check_never_shared("::1")
check_flood()
