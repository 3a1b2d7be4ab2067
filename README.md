# Public Address Reflector

A STUN server (RFC 8489) that tells each caller the address and port that its request came from. It
listens on two UDP ports of one or two IP addresses, and replies from the other port or address if
the request has a CHANGE-REQUEST for that (RFC 5780). Two commands go with it: `probe` asks a server
questions and saves the replies, and `explain` reads them and says how the caller's router behaves.

## Running it
    stet release                # builds out/main, the server, and out/probe and out/explain

On a machine that has two public IP addresses, start the server:

    out/main --host 198.51.100.1 --other-host 198.51.100.2

Then, from a device behind a router:

    out/probe 198.51.100.1 | out/explain

**Callers have to reach both of the server's addresses directly.** Each reply names them just as the
options do, so neither can be behind address translation, a forwarded port or a load balancer, as a
cloud machine's public address often is. Open both UDP ports at both addresses. The two have to be
different IP addresses of one family, and neither a wildcard nor multicast.

Nor may either be 255.255.255.255, or the broadcast address of one of the machine's networks, since
its replies would really come from another address. The server names such a host and exits with 1.
If the system won't list its addresses, only 255.255.255.255 is refused. A network's broadcast
address is taken to be its last, so one that the system has set to anything else isn't noticed.

`--port` is 3478 and `--other-port` is 3479, unless you set them. Without `--other-host`, `--host`
may be 0.0.0.0, or :: to serve IPv6 too. SIGTERM or Ctrl-C stops the server. It exits with 1 if it
can't listen at all its places, and with 2 for a bad option. It never shares a place. Nobody else
can listen at one while it runs, and it doesn't start if another program is there first, even one
that offers to share.

You can try it on one machine with 127.0.0.1 and 127.0.0.2, where there's no router and so every
answer is undetermined. Here's a sample that has a router, and a server with one address:

    $ out/explain examples/replies.txt
    Public address: 203.0.113.7:62001
    Translation: yes
      The device's own address is 192.168.1.20:40000.
    Mapping (the public address that a server sees): undetermined
      Depends on the server's port: no
      Depends on the server's IP address: undetermined
      It isn't address-and-port-dependent: 198.51.100.1:3478 and 198.51.100.1:3479 saw the same address (lines 4 and 8).
      To learn more, ask one IP address, then another, and then the first again.
    Filtering (whose datagrams are let in): undetermined
      Depends on the sender's port: no
      Depends on the sender's IP address: undetermined
      It isn't address-and-port-dependent: 198.51.100.1:3479 was let in before it was contacted (line 6).
      To learn more, ask a server that can reply from a second IP address.

A server with one address can settle the questions about ports, and those about IP addresses take a
second. Silence never settles anything, since a reply that the router stopped looks like one that
was lost. So of the three kinds of filtering, only the endpoint-independent one is ever named.

## Asking the questions
    probe HOST [--port PORT] [--other-port PORT] [--local-port PORT]

HOST is an IP address, or a name whose first address is used. `--port` and `--other-port` have the
server's defaults, have to differ, and can't be 0. From one socket, `probe` asks:
1. The server, plainly.
2. The server, for a reply from its other address and port.
3. The second IP address at the first port, for a reply from the other port.
4. The server's IP address at the second port, plainly.
5. The second IP address at the first port, plainly.
6. The server, plainly again.

The second address and port come from OTHER-ADDRESS in the first answer. If there's none that
NOTES.md's rules believe, `probe` skips questions 2 and 5, puts question 3 to the server, and uses
`--other-port`. Those rules keep a public server from aiming it at a private address, or at the
device's own IPv6 network. It can still name any other public address, such as the router's, or one
on another of the home's networks.

Some routers take a new public port for any place whose datagram they've stopped. With a second
address that does no harm, since questions 2 and 3 are answered from a place that `probe` never
sends to. **With no second address, such a router can get a wrong verdict on mapping,** since
question 4 goes to the place that question 3 is answered from.

`probe` prints the file below, with every datagram, even a late one, a damaged one or a stranger's.
It takes 18 seconds at the worst, if its output is read promptly. It exits with 1, and says why, if
question 1 gets no success or it can't look up the name, and with 2 for a bad option.

The system chooses the socket's port, unless you give `--local-port`, from 1 to 65535. To see what
the router does with your phone software's port, quit that software and run:

    out/probe 198.51.100.1 --local-port 5060 | out/explain

If the port is in use, or the system won't allow it, `probe` says why and exits with 1, with nothing
sent and no record. It never shares the port, or takes another.

**With `--local-port`, filtering is undetermined.** A router remembers whom a port has contacted, as
in your last call or the last run of `probe`, and lets them in. That would make a strict router look
open, so the record has a `reused` line. You still get the public address, translation and mapping,
and what any silence suggests. If the router has just been switched on, and nothing has used the
port since, you can remove the line:

    out/probe 198.51.100.1 --local-port 5060 | grep -vx reused | out/explain

## Saved replies
A file is the record of one socket, in order, with each datagram in hex. `#` begins a comment. Lines
end in LF or CR LF. One with more than white space on both sides of a CR is refused, even in a
comment.

    local ADDRESS:PORT           the device's own address, which is optional
    reused                       the port may have been used before the record began
    sent ADDRESS:PORT HEX        a datagram, and where it went
    received ADDRESS:PORT HEX    a datagram, and where it came from

If you make one yourself, give each question a new transaction identifier, since a reply to one
that's reused could be a late copy of the first. Add a `reused` line if the router may remember an
earlier use of the port. Any sender that got in may have been contacted then, so filtering is
undetermined.

`explain` reads standard input if it's given no file. It exits with 0 even if the answers are
undetermined, with 1 if it can't read the file or refuses one of its lines, and with 2 for a bad
option. It refuses a file that mixes IPv4 with IPv6, even a record from `probe` in which a forged
sender is the cause. A `local` line that gives no exact address and port, such as a dual-stack
socket's `local [::]:40000`, is of neither family.

It assumes that the file has everything that the socket sent, and that without a `reused` line the
router remembers no earlier use of the port. It also assumes that the servers are honest and are
outside the router, and that the router has one of RFC 4787's three behaviors and doesn't reuse a
public address that it dropped while the file was being made.

A file can't always show where a server is, so `explain` goes by the fixed rules in NOTES.md. It
ignores a reply whose server may be on this side of the router. It refuses a file whose other
replies took different routes, such as one direct and one through NAT64, so save each route in its
own file. The rules have limits:
- A server inside the router that passes them is still believed, such as one on another of the
  home's IPv6 networks.
- Two routes that they can't tell apart are still compared, such as two that both show a public
  IPv4 address.
- On a test bench, the "public address" is just the one beyond that router.

## What's proved
**The reply.** For every datagram and source address, the code that works it out doesn't crash, and:
- It answers just the intact binding requests. A checksum, if there is one, has to be right.
- The transaction identifier comes back unchanged.
- A request gets error 420 if it has an unknown required attribute, or a CHANGE-REQUEST for a second
  IP address that the server doesn't have. The error names all such attributes, and nothing else.
- Otherwise, a request with a CHANGE-REQUEST of the wrong size gets error 400.
- Every other request gets a success, whose address decodes to exactly the source.
- With two addresses, a success has RESPONSE-ORIGIN and OTHER-ADDRESS. No other reply has either.
- The reply is itself intact: its attributes are whole, and it has a right checksum just when the
  request had one. It isn't a request, so two servers can't be made to answer each other.
- The reply is at most 40 bytes larger than the request, or 72 if it's a success over IPv6 from a
  server with two addresses.

**Sending it.** The sockets are at the hosts and ports that the options name. Each intact request
that one receives is answered once, to its sender, if that has an address. Nothing else is sent. The
reply leaves by a socket at the other port, or at the other host, exactly when a successful request
asks for that. RESPONSE-ORIGIN is where that socket was opened, and OTHER-ADDRESS is the host and
the port that weren't asked. No datagram or sender crashes the server, and a socket's loop only
returns if the system fails or cancels a receive. The proof stops at the calls to the system, which
may still lose a reply, or send it from another IP address than RESPONSE-ORIGIN gives. It does that
if a host is a broadcast address that the server didn't notice.

**Not sharing.** Neither the server nor `probe` ever asks the system to let others share a socket's
place.

**Asking.** Whatever arrives, `probe` sends at most 18 datagrams, and at most three for a question.
- Each is an intact binding request for just its question's change, with an identifier that was
  drawn for that question.
- Each goes to the server, or to the second port or address that the first answer and NOTES.md's
  rules give. An OTHER-ADDRESS is believed exactly when those rules allow it. If the server's address
  is public, so is every address that's sent to.
- If an OTHER-ADDRESS is believed, none goes to that address and port, and each request for a reply
  from elsewhere asks for it from just there.
- The check for an answer passes just an intact success or error with the identifier it's given.
- Each datagram that's sent or received is printed once, with its address and all its bytes, before
  the next is sent or received. If printing fails, the exit code isn't 0.
- With `--local-port`, every datagram leaves by a socket that the system bound to that port. No other
  port is tried, and no record is begun unless the system gave that one.
- The `local` line has the address that the system reports for the socket. A `reused` line follows
  just when a port was chosen.

It isn't proved that those rules are given the right facts. That the server and its ports are the
ones that you named, and that each datagram is checked against its question's identifier, is only
tested. That the rules are given the device's own address is neither proved nor tested, and keeping
a public server off the device's IPv6 network depends on it.

**Reading saved replies.** `explain` takes every line of its input, in order, and accepts just the
files that have the form above and in NOTES.md, and whose usable replies NOTES.md's rules put on one
route. So the addresses that those replies show are all IPv4 or all IPv6, and are all public or all
not.
- It uses a reply exactly when the file has it and NOTES.md's rules allow it. The reply's address,
  its sender, and where and when its request first went are those in the file.
- Every other `received` line is listed as ignored. Each `sent` line counts as a contact, and the
  device's own address is the one on the `local` line. The port counts as used before just if
  there's a `reused` line.

**Drawing conclusions.** A behavior is ruled out exactly when the replies have one of these:
- For mapping, one public address that was seen by servers that the behavior tells apart.
- For mapping, two public addresses that were each in use before the other, for servers that it
  doesn't tell apart. One request counts as before another if it was answered before the other was
  first sent.
- For filtering, a reply that the behavior would have stopped, given all that had been sent by then.
  With a `reused` line, nothing is ruled out for filtering.

Under the assumptions above, no loss, delay, repeat or forgotten mapping rules out the router's real
mapping behavior. For filtering, that's only tested.

An answer is yes or no just when some behavior is left and all that are left agree, and a behavior
is named just when it's the last one. Otherwise it's undetermined. Translation is undetermined
without both a usable reply and the device's own address, and is otherwise yes just when some usable
reply shows another address.

**Printing them.** The four headings, the "Depends on" answers and the behaviors that it says the
router "isn't" are the ones that were found. It only gives one public address if every usable reply
has it. The explanation is printed once, after the whole input has been read and accepted.

The proofs rely on Stet's library: its CRC-32, its sort, its splitting of input into lines, and its
reading, classifying and printing of IP addresses. That the definitions in share/rfc.stet and
src/explain/format.stet match the RFCs and these pages is for a reader to check.

## What's only tested
- Which pairs of hosts are refused, starting every socket's loop, stopping, and what the system does
  with a datagram, such as sending it from the right IP address. These run on a simulated network
  and on real sockets, with the largest requests, callers that vanish, forged senders, and a flood.
  Two IPv6 addresses are only tried on the simulated network.
- That the system then keeps other programs out of the server's places and `probe`'s, whoever is
  there first. This runs on real sockets.
- That an error lists its attributes once each and in order, its wording, the order of a success's
  attributes, and that padding is zeros. The format is also tried against the samples of RFC 5769
  and a client in Python.
- Which questions `probe` asks and in what order, its timing, its IP address, its exit codes, and
  how it looks up a name and spells an address for the system. It runs against the real server and
  against simulated peers that send drawn datagrams at drawn times. On real sockets it meets the
  server, silence, and a flood that outruns its reader. A link-local server is only simulated.
- That the system reports a chosen port as it was bound, and the message if it can't be had. These
  run on real sockets, except that a forbidden port is only simulated.
- That `probe | explain` names the mapping of all nine kinds of simulated router, even one that
  remembers an earlier run from the same port, or takes a new port for a place that it stopped. The
  server has two addresses in those tests.
- The rest of the explanation's words: the advice, which unanswered requests suggest filtering, the
  addresses and lines that it cites as evidence, its reason for ignoring or refusing a line, and
  which line a refusal names.
- That a full round of requests settles what it should. The whole explanation runs against simulated
  networks that lose, delay and repeat datagrams on both sides of a router that forgets. They have a
  translating router, a firewall or neither, IPv4 or IPv6, and servers that can or can't reply from
  a second address. One server may be at home, and is then never believed. No real router has been
  tried.

The server has no rate limit, and a forged sender address gets a reply like any other.

## Where things are
- share/stun.stet is the wire format, and share/rfc.stet has the definitions that claims judge it by.
- share/addresses.stet classifies IP addresses.
- src/binding.stet works out a reply, and src/main.stet has the sockets.
- In src/probe, question.stet has a request and its answer, plan.stet decides where questions go,
  record.stet has the socket and prints the record, and main.stet asks.
- In src/explain, entry.stet reads a line and saved.stet matches replies to requests, and claims
  judge both by format.stet. router.stet draws conclusions, and report.stet words them.
- NOTES.md has the rules.
