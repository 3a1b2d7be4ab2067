#!/usr/bin/env python3
"""Explains what the built probe gets from the built server, and then a very long file."""
import socket
import struct
import subprocess
from pathlib import Path

from common import EXPLAIN, PORT_OPTIONS, PROBE, server


def explain(text):
    Path("replies.txt").write_text(text)
    return subprocess.check_output([EXPLAIN, "replies.txt"], text=True, timeout=50)


with server("127.0.0.1"):
    saved = subprocess.check_output([PROBE, "127.0.0.1", *PORT_OPTIONS], text=True)

# There's no router on loopback, so these replies can't say anything about one.
report = explain(saved)
assert report.startswith("Public address: undetermined") and "this side of the router" in report

# Another address for the device isn't enough, since the server still shows its own.
local, rest = saved.split("\n", 1)
moved = "local 192.168.1.20:40000\n" + rest
report = explain(moved)
assert report.startswith("Public address: undetermined") and "this side of the router" in report

# With another for the server too, they're what a permissive router on a test bench would let through.
report = explain(moved.replace(" 127.0.0.1:", " 10.0.0.9:"))
assert report.startswith(f"Public address: {local.split()[1]}\nTranslation: yes\n"), report
assert "server's port: no" in report and "sender's port: no" in report, report
assert "server's IP address: undetermined" in report and "Ignored" not in report, report

# An explanation that can't be written isn't a success.
with open("/dev/full", "w") as full:
    ended = subprocess.run([EXPLAIN, "replies.txt"], stdout=full, stderr=subprocess.PIPE, timeout=50)
assert ended.returncode == 1 and ended.stderr.startswith(b"explain: "), ended


def exchange(identifier, number):
    """Each number has its own server and public address."""
    asked = f"{socket.inet_ntoa(struct.pack('>I', 0x0B000000 + number))}:3478"
    header = f"2112a442{identifier:024x}"
    address = f"002000080001{5000 ^ 0x2112:04x}{(0x0C000000 + number) ^ 0x2112A442:08x}"
    return f"sent {asked} 00010000{header}\nreceived {asked} 0101000c{header}{address}\n"


# Nothing is settled until the last line, so every search has to go through the whole file.
count = 200_000
report = explain("".join(exchange(at, at % count) for at in range(count + 1)))
assert f"(lines 2, {count} and {2 * count + 2})" in report
assert "server's port: undetermined" in report and "server's IP address: yes" in report
