# Public Address Reflector

A STUN server (RFC 8489) that tells each caller the address and port that its request came from. It
listens on two UDP ports, and replies from the other one if the request has a CHANGE-REQUEST for
that (RFC 5780). A second command, `explain`, reads saved replies and says how the caller's router
behaves.

## Running it
    stet release                # builds out/main, the server, and out/explain
    out/main --host 0.0.0.0     # --port is 3478 and --other-port is 3479, unless you set them

`--host ::` serves IPv6 too. SIGTERM or Ctrl-C stops it. From a device behind a router, save some
replies and have them explained:

    examples/save_replies.py 127.0.0.1 3478 3479 > /tmp/replies.txt
    out/explain /tmp/replies.txt

Put the server's address in place of 127.0.0.1, where there's no router and so every answer is
undetermined. Here's a sample that has one:

    $ out/explain examples/replies.txt
    Public address: 203.0.113.7:62001
    Translation: yes
      The device's own address is 192.168.1.20:40000.
    Mapping (the public address that a server sees): undetermined
      Depends on the server's port: no
      Depends on the server's IP address: undetermined
      It isn't address-and-port-dependent: 198.51.100.1:3478 and 198.51.100.1:3479 saw the same address (lines 4 and 8).
      To learn more, ask one IP address, then another, and then the first again.
    Filtering (whose datagrams are let in): undetermined
      Depends on the sender's port: no
      Depends on the sender's IP address: undetermined
      It isn't address-and-port-dependent: 198.51.100.1:3479 was let in before it was contacted (line 6).
      To learn more, ask a server that can reply from a second IP address.

One server can settle the questions about ports. To show that the server's IP address makes no
difference to mapping, ask two servers from the same socket. For filtering, that takes a server
that can reply from a second address, which this one can't. Silence never settles anything, since a
reply that the router stopped looks like one that was lost.

## Saved replies
A file is the record of one socket, in order, with each datagram in hex. `#` begins a comment.

    local ADDRESS:PORT           the device's own address, which is optional
    sent ADDRESS:PORT HEX        a datagram, and where it went
    received ADDRESS:PORT HEX    a datagram, and where it came from

`explain` reads standard input if it's given no file. It exits with 0 even if the answers are
undetermined, with 1 if it can't read the file or one of its lines, and with 2 for a bad option.

It assumes that the file has everything that the socket sent, that the servers are honest and are
outside the router, and that the router has one of RFC 4787's three behaviors and doesn't reuse a
public address that it dropped while the file was being made.

## What's proved
For every datagram and source address, the code that works out the reply doesn't crash, and:
- It answers just the intact binding requests. A checksum, if there is one, has to be right.
- The transaction identifier comes back unchanged.
- The reply's address decodes to exactly the source, unless the request has an unknown required
  attribute, asks for another IP address, or has a CHANGE-REQUEST of the wrong size. Those get errors.
- An error names every unknown required attribute, and CHANGE-REQUEST if that asks for another IP
  address. It names nothing else.
- The other port is chosen exactly when a successful request asks for it.
- The reply is at most 40 bytes larger than the request. It's sent at most once, and only to the sender.

Given the replies that `explain` has read, it rules out a behavior exactly when a router that has
it couldn't have produced them. It says yes or no only if some behavior is left and all that are
left agree, and names a behavior only if it's the last one. Otherwise it says undetermined. It also
says so of translation, unless it has both a reply and the device's own address.

## What's only tested
- Receiving datagrams, sending from the chosen port and address, starting and stopping. These run on
  a simulated network and on real sockets, with the largest requests and under a flood.
- The checksum and padding of replies, against the samples of RFC 5769 and a client in Python.
- Reading a saved file, choosing which replies to ignore, and wording the explanation. These run
  against simulated routers that lose, repeat and forget. No real router has been tried.

The server has no rate limit, and a forged sender address gets a reply like any other.

## Where things are
- share/stun.stet is the wire format, and share/rfc.stet has the definitions that claims judge it by.
- src/binding.stet works out a reply, and src/main.stet has the sockets.
- In src/explain, saved.stet reads a file, router.stet draws conclusions and report.stet words them.
- NOTES.md has the rules, and the open questions about the spec.
