#!/usr/bin/env python3
"""Tries the built server on real sockets, with STUN code that shares nothing with the server's."""
import itertools
import os
import random
import socket
import struct
import subprocess
import threading
import time
import zlib

from common import OFFERS, PORTS, bound, check_nobody_joins, has_ipv6, server, server_command

COOKIE = bytes.fromhex("2112a442")


def checksum(covered):
    return struct.pack(">I", zlib.crc32(covered) ^ 0x5354554E)


def request(attributes):
    body = b"".join(struct.pack(">HH", t, len(v)) + v + b"\0" * (-len(v) % 4) for t, v in attributes)
    covered = struct.pack(">HH", 1, len(body) + 8) + COOKIE + os.urandom(12) + body
    return covered + struct.pack(">HH", 0x8028, 4) + checksum(covered)


def ask(sock, to, attributes=()):
    """Returns the reply's type, its attributes and its sender."""
    sent = request(attributes)
    sock.sendto(sent, to)
    reply, sender = sock.recvfrom(65535)
    assert reply[4:20] == sent[4:20] and reply[-4:] == checksum(reply[:-8])
    kind, length = struct.unpack_from(">HH", reply)
    assert length == len(reply) - 20
    found, at = {}, 20
    while at < len(reply):
        t, size = struct.unpack_from(">HH", reply, at)
        found[t] = reply[at + 4 : at + 4 + size]
        at += 4 + size + -size % 4
    if 0x20 in found:
        plain = bytes(a ^ b for a, b in zip(found[0x20][2:], COOKIE[:2] + sent[4:20]))
        family = {1: socket.AF_INET, 2: socket.AF_INET6}[found[0x20][1]]
        found[0x20] = (socket.inet_ntop(family, plain[2:]), int.from_bytes(plain[:2], "big"))
    return kind, found, sender[:2]


def check_both_ports(sock, host):
    for asked, other in (PORTS, PORTS[::-1]):
        for attributes, port in (([], asked), ([(3, b"\0\0\0\2")], other)):
            kind, found, sender = ask(sock, (host, asked), attributes)
            assert (kind, found[0x20], sender) == (0x101, sock.getsockname()[:2], (host, port))


def plain(value):
    assert value[:2] == b"\0\1"
    return socket.inet_ntoa(value[4:]), int.from_bytes(value[2:4], "big")


def check_four_places(sock, hosts=("127.0.0.1", "127.0.0.2")):
    for host, port, new_host, new_port in itertools.product((0, 1), repeat=4):
        to, change = (hosts[host], PORTS[port]), (3, bytes([0, 0, 0, 4 * new_host + 2 * new_port]))
        kind, found, sender = ask(sock, to, [change])
        assert (kind, list(found)) == (0x101, [0x20, 0x802B, 0x802C, 0x8028])
        assert found[0x20] == sock.getsockname()
        assert sender == plain(found[0x802B]) == (hosts[host ^ new_host], PORTS[port ^ new_port])
        assert plain(found[0x802C]) == (hosts[1 - host], PORTS[1 - port])

        kind, found, sender = ask(sock, to, [change, (0x7FFF, b"")])
        assert (kind, list(found), found[10], sender) == (0x111, [9, 10, 0x8028], b"\x7f\xff", to)


def check_largest_requests():
    sock, to = bound(), ("127.0.0.1", PORTS[0])
    count = (65507 - 28) // 4
    types = random.Random(1).sample(range(0x100, 0x8000), count)
    kind, found, _ = ask(sock, to, [(t, b"") for t in types])
    assert kind == 0x111 and found[9][:4] == b"\0\0\4\x14"
    assert found[10] == struct.pack(f">{count}H", *sorted(types))
    assert ask(sock, to, [(0x8022, b"x" * (4 * count - 4))])[0] == 0x101


def check_junk():
    """A reply to any of the junk would arrive ahead of the one that `ask` expects."""
    sock, to, rng = bound(), ("127.0.0.1", PORTS[0]), random.Random(2)
    for size in [0, 65507, *range(300)]:
        sock.sendto(rng.randbytes(size), to)
        sock.sendto(request([(0x8022, b"abcde")])[: size % 40], to)
        assert ask(sock, to)[0] == 0x101


def check_vanished_callers():
    """The system is told that these replies can't be delivered, which mustn't end either loop."""
    for port in PORTS * 20:
        for attributes in ([], [(3, b"\0\0\0\2")]):
            with bound() as sock:
                sock.sendto(request(attributes), ("127.0.0.1", port))
    check_both_ports(bound("127.0.0.2"), "127.0.0.1")


def check_many_callers():
    socks = [bound(f"127.0.0.{2 + i}") for i in range(8)]
    finished = []

    def work(sock):
        for _ in range(250):
            check_both_ports(sock, "127.0.0.1")
        finished.append(sock)

    threads = [threading.Thread(target=work, args=(sock,)) for sock in socks]
    for thread in threads:
        thread.start()
    for thread in threads:
        thread.join()
    assert len(finished) == len(socks)


def check_flood(process):
    """While one port gets more than it can answer, the other port and SIGTERM still work."""
    heavy = request([(t, b"") for t in random.Random(3).sample(range(0x100, 0x8000), 16000)])
    deadline = time.monotonic() + 20

    def flood():
        sock = bound()
        while process.poll() is None and time.monotonic() < deadline:
            sock.sendto(heavy, ("127.0.0.1", PORTS[0]))

    thread = threading.Thread(target=flood, daemon=True)
    thread.start()
    time.sleep(0.2)
    for _ in range(5):
        assert ask(bound(), ("127.0.0.1", PORTS[1]))[0] == 0x101
    process.terminate()
    assert process.wait(10) == 0
    thread.join()


def refusal(host, *more):
    """Returns what the server says, which mustn't start."""
    ended = subprocess.run(server_command(host, *more), capture_output=True, text=True, timeout=10)
    assert (ended.returncode, ended.stdout) == (1, ""), ended
    return ended.stderr


def check_joins_nobody():
    for host, port, offers in itertools.product(("127.0.0.1", "127.0.0.2"), PORTS, OFFERS):
        with bound(host, port, offers):
            message = refusal("127.0.0.1", "--other-host", "127.0.0.2")
        assert f"{host}:{port}" in message and "already in use" in message, message


def check_broadcast_hosts():
    for host in "127.255.255.255", "255.255.255.255":
        assert host in refusal("127.0.0.1", "--other-host", host)
        assert host in refusal(host, "--other-host", "127.0.0.1")
    for host in "127.0.0.255", "127.0.255.255", "127.255.255.254":
        with server("127.0.0.1", "--other-host", host):
            check_four_places(bound("127.0.0.9"), ("127.0.0.1", host))


with server("127.0.0.1") as running:
    check_both_ports(bound(), "127.0.0.1")
    check_largest_requests()
    check_junk()
    check_vanished_callers()
    check_many_callers()
    check_flood(running)

with server("127.0.0.1", "--other-host", "127.0.0.2") as running:
    check_nobody_joins("127.0.0.1", "127.0.0.2")
    check_four_places(bound("127.0.0.9"))
    check_largest_requests()
    check_junk()
    check_vanished_callers()
    check_many_callers()
    check_flood(running)

check_joins_nobody()
check_broadcast_hosts()

with server("127.0.0.2"):
    to = ("127.0.0.2", PORTS[1])
    kind, found, sender = ask(bound(), to, [(3, b"\0\0\0\6"), (0x7FFF, b"")])
    assert (kind, found[10], sender) == (0x111, b"\0\3\x7f\xff", to)

with server("localhost"):
    check_nobody_joins("127.0.0.1")
    check_both_ports(bound(), "127.0.0.1")

# Left to itself, the system would send the other port's reply from 127.0.0.1.
with server("0.0.0.0"):
    check_nobody_joins("127.0.0.9")
    check_both_ports(bound(), "127.0.0.9")

if has_ipv6():
    with server("::"):
        check_nobody_joins("::1", "127.0.0.9")
        check_both_ports(bound("::1"), "::1")
        check_both_ports(bound(), "127.0.0.9")

    for host in "::1", "0:0::1", "::1%1", f"::1%{socket.if_indextoname(1)}":
        with server(host):
            check_nobody_joins("::1")
            check_both_ports(bound("::1"), "::1")

    # An IPv4-mapped address counts as IPv4, though with a zone its socket is of another kind.
    for host, other in (
        ("::ffff:127.0.0.1", "127.0.0.2"),
        ("127.0.0.1", "::ffff:127.0.0.2"),
        ("127.0.0.1", "::ffff:127.0.0.2%1"),
    ):
        with server(host, "--other-host", other):
            check_nobody_joins("127.0.0.1", "127.0.0.2")
            check_four_places(bound("127.0.0.9"))
