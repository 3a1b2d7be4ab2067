"""What the scripts here share: the built programs, a running server, and sockets on loopback.

With no #! line, this isn't run as a script. Like the scripts, it uses none of the programs' code.
"""
import errno
import os
import socket
import subprocess
from contextlib import contextmanager

PROBE, EXPLAIN = (os.path.join(os.environ["BIN"], name) for name in ("probe", "explain"))
PORTS = (int(os.environ["PORT"]), int(os.environ["PORT"]) + 1)
PORT_OPTIONS = ["--port", str(PORTS[0]), "--other-port", str(PORTS[1])]

# The ways in which a socket can offer to share its place.
OFFERS = ([socket.SO_REUSEPORT], [socket.SO_REUSEADDR], [socket.SO_REUSEPORT, socket.SO_REUSEADDR])


def server_command(host, *more):
    return [os.environ["PROGRAM"], "--host", host, *more, *PORT_OPTIONS]


@contextmanager
def server(host, *more):
    """Runs the server at PORTS. Afterwards, SIGTERM has to stop it with exit code 0."""
    with subprocess.Popen(server_command(host, *more), stdout=subprocess.PIPE) as process:
        try:
            assert process.stdout.readline().startswith(b"listening")
            yield process
            process.terminate()
            assert process.wait(10) == 0
        finally:
            process.kill()


def bound(host="127.0.0.1", port=0, offers=()):
    sock = socket.socket(socket.AF_INET6 if ":" in host else socket.AF_INET, socket.SOCK_DGRAM)
    for option in offers:
        sock.setsockopt(socket.SOL_SOCKET, option, 1)
    sock.bind((host, port))
    sock.settimeout(10)
    return sock


def check_nobody_joins(*hosts, ports=PORTS):
    for host in hosts:
        for port in ports:
            for offers in OFFERS:
                try:
                    bound(host, port, offers)
                except OSError as error:
                    assert error.errno == errno.EADDRINUSE, error
                else:
                    raise AssertionError(f"another socket joined {host}, port {port}")


def has_ipv6():
    try:
        bound("::1").close()
    except OSError:
        print("this machine has no IPv6, so that wasn't tried")
        return False
    return True
