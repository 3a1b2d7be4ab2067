#!/usr/bin/env python3
"""A sample caller. It asks a reflector four questions, and prints the record that `explain` reads.

usage: save_replies.py HOST PORT OTHER_PORT
"""
import os
import socket
import struct
import sys
import time

CHANGE_PORT = bytes.fromhex("0003 0004 00000002")


def show(address):
    host = address[0].partition("%")[0]
    return f"[{host}]:{address[1]}" if ":" in host else f"{host}:{address[1]}"


def ask(sock, server, attributes=b""):
    """Tries three times, and records every datagram, even a late reply to an earlier request."""
    request = struct.pack(">HHI", 1, len(attributes), 0x2112A442) + os.urandom(12) + attributes
    for _ in range(3):
        sock.sendto(request, server)
        print("sent", show(server), request.hex())
        deadline = time.monotonic() + 1
        while (left := deadline - time.monotonic()) > 0:
            sock.settimeout(left)
            try:
                reply, sender = sock.recvfrom(65535)
            except socket.timeout:
                break
            print("received", show(sender), reply.hex())
            if reply[8:20] == request[8:20]:
                return


def main(host, port, other_port):
    family, kind, _, _, first = socket.getaddrinfo(host, port, type=socket.SOCK_DGRAM)[0]
    second = (first[0], int(other_port), *first[2:])

    # Connecting sends nothing, and tells us which of our addresses leads to the server.
    with socket.socket(family, kind) as route, socket.socket(family, kind) as sock:
        route.connect(first)
        own = route.getsockname()
        sock.bind((own[0], 0, *own[2:]))
        print("local", show(sock.getsockname()))
        ask(sock, first)
        ask(sock, first, CHANGE_PORT)  # This has to come before we contact the second port.
        ask(sock, second)
        ask(sock, first)


if len(sys.argv) != 4:
    sys.exit(__doc__)
main(*sys.argv[1:])
