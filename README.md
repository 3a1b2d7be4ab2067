# Public Address Reflector

Before two people can start a call, each device has to learn the address and port that its router
shows the world. This project has three programs for that:
- The **server** tells each caller where its request came from, by STUN (RFC 8489). It can reply
  from a second port or IP address when it's asked to (RFC 5780).
- **`probe`** asks a server some questions, and prints a record of what it sent and received.
- **`explain`** reads such a record, and says how the caller's router behaves.

## Try it
This builds all three into out/, and runs them on one Linux machine:

    stet release
    out/main --host 127.0.0.1 --other-host 127.0.0.2 &
    sleep 1
    out/probe 127.0.0.1 | out/explain
    kill $!

There's no router in between, so `explain` ignores the six replies, and every answer is
"undetermined". With a router, it answers these questions:
- **Translation** is whether the router changes the device's address to another, the public address.
- **Mapping** is how the router chooses that address. It may show every server the same one.
- **Filtering** is whose datagrams the router lets in. It may only admit those that the device has
  contacted.

Mapping and filtering each have one of three behaviors (RFC 4787). An *endpoint-independent* router
treats everyone alike, an *address-dependent* one tells them apart by IP address, and an
*address-and-port-dependent* one tells them apart by port too. This sample has a router, and a
server with one address:

    $ out/explain examples/replies.txt
    Public address: 203.0.113.7:62001
    Translation: yes
      The device's own address is 192.168.1.20:40000.
    Mapping (the public address that a server sees): undetermined
      Depends on the server's port: no
      Depends on the server's IP address: undetermined
      It isn't address-and-port-dependent: 198.51.100.1:3478 and 198.51.100.1:3479 saw the same address (lines 4 and 8).
      To learn more, ask one IP address, then another, and then the first again.
    Filtering (whose datagrams are let in): undetermined
      Depends on the sender's port: no
      Depends on the sender's IP address: undetermined
      It isn't address-and-port-dependent: 198.51.100.1:3479 was let in before it was contacted (line 6).
      To learn more, ask a server that can reply from a second IP address.

## Running the server
On a machine that has two public IP addresses, open both UDP ports at both, and run:

    out/main --host 198.51.100.1 --other-host 198.51.100.2

`--port` is 3478 and `--other-port` is 3479, unless you set them. Without `--other-host`, `--host`
may be 0.0.0.0, or :: to serve IPv6 too. SIGTERM or Ctrl-C stops the server. It exits with 1 if it
can't listen at all its places, each of which is a host and a port. All three programs exit with 2
for a bad option.

## Running `probe`
From a device behind the router, run:

    out/probe 198.51.100.1 | out/explain

The server is an IP address, or a name whose first address is used. `--port` and `--other-port` are
the server's ports, which have to differ and can't be 0. From one socket, `probe` asks:
1. The server, plainly.
2. The server, for a reply from its other address and port.
3. The second IP address at the first port, for a reply from the other port.
4. The server's IP address at the second port, plainly.
5. The second IP address at the first port, plainly.
6. The server, plainly again.

The first answer's OTHER-ADDRESS gives the second address and port. If there's none that NOTES.md's
rules believe, `probe` skips questions 2 and 5, puts question 3 to the server, and uses
`--other-port`. It takes up to 18 seconds, and exits with 1 if it can't look up the name or
question 1 gets no success.

The system chooses the socket's port. To see what the router does with your phone software's port,
quit that software and add `--local-port 5060`. The record then has a `reused` line, since the
router may remember whom that port has contacted. If the router has just been switched on, and
nothing has used the port since, you can remove that line with `grep -vx reused`.

## Running `explain`
`explain` reads a file, or else standard input. It exits with 0 even if the answers are
undetermined, and with 1 if it can't read the file or refuses a line. The file is the record of one
socket, in order. Lines end in LF or CR LF, and `#` begins a comment.

    local ADDRESS:PORT           the device's own address, which is optional
    reused                       the port may have been used before the record began
    sent ADDRESS:PORT HEX        a datagram, and where it went
    received ADDRESS:PORT HEX    a datagram, and where it came from

If you make one yourself, give each question a new transaction identifier, since a reply to a reused
one could be a late copy. Save each route, such as one through NAT64, in its own file.

## Limits
**The server**
- Callers have to reach both addresses directly, since replies name them as the options do. Neither
  can be behind translation, a forwarded port or a load balancer, as a cloud machine's often is.
- With one address, it can only settle the questions about ports, and callers have to know its
  second port.
- It has no rate limit, so someone who forges a sender can aim replies at a third party.
- It takes a network's broadcast address to be its last, and only knows of 255.255.255.255 if the
  system won't list its addresses. If a host is a broadcast address that it missed, replies come
  from another address than they say.

**`probe`**
- A public server can't aim it at a private address or the device's own IPv6 network. It can still
  name any other public address, such as the router's, or one on another of the home's networks.
- Some routers take a new public port for a place whose datagram they've stopped. With no second
  address, such a router can get a wrong verdict on mapping.
- A reader that stops reading holds it up, even past 20 seconds.

**`explain`**
- Silence never settles anything, since a stopped reply looks like a lost one. So the only filtering
  that it ever names is endpoint-independent.
- With a `reused` line, and so with `--local-port`, filtering is undetermined.
- A second address that's dead leaves questions 2, 3 and 5 unanswered. That "suggests filtering",
  even if the router lets everyone in.
- It ignores a server that may be inside the router, by NOTES.md's fixed rules. One that passes them
  is believed, such as one on another of the home's IPv6 networks.
- Those rules don't look at a reply's sender. So a sender inside the router still counts as let in,
  and can make filtering look endpoint-independent.
- Two routes that the rules can't tell apart are still compared, such as two that both show a public
  IPv4 address.
- A forged sender of the other IP family makes it refuse the whole record.
- On a test bench, the "public address" is just the one beyond that router.
- It assumes that the file has all that the socket sent, that the servers are honest and outside,
  and that without a `reused` line the router remembers no earlier use of the port.
- It assumes that the router has one of the three behaviors, and never goes back to a public address
  that it dropped. One that does can get a wrong verdict on mapping, or "No router behaves like
  this".

No real router has been tried.

## What's proved
**The server.** No datagram or sender crashes it, and a socket's loop only ends if the system fails
or cancels a receive. Its sockets are at the places that the options name.
- Each intact binding request is answered once, to its sender, if that has an address. Nothing else
  is sent. A checksum, if there is one, has to be right.
- The reply is intact, isn't a request, keeps the transaction identifier, and has a checksum just
  when the request had one. It's no larger than rule 6 of NOTES.md allows.
- A request gets error 420 if it has an unknown required attribute, or a CHANGE-REQUEST for a second
  IP address that the server lacks. The error names all such attributes, and nothing else.
- Otherwise, a CHANGE-REQUEST that isn't four bytes long gets error 400. Every other request gets a
  success, whose address decodes to exactly the source.
- A success leaves by the other port or host exactly when it's asked to. An error always leaves by
  the socket that was asked.
- With two addresses, a success has RESPONSE-ORIGIN, which is where its socket was opened, and
  OTHER-ADDRESS, which is the host and the port that weren't asked. No other reply has either.

Neither the server nor `probe` ever asks the system to let others share a socket's place.

**`probe`.** Whatever arrives, it sends at most 18 datagrams, and at most three for a question.
- Each is an intact request for just its question's change, with an identifier drawn for it. The
  check for an answer passes just an intact success or error with the identifier that it's given.
- Each goes to the server, or to its second port or address. An OTHER-ADDRESS is believed exactly
  when NOTES.md's rules allow it. If the server's address is public, so is every one that's sent to.
- Nothing goes to the address and port of an OTHER-ADDRESS that's believed, and each request for a
  reply from elsewhere then asks for it from just there.
- Each datagram that's sent or received is printed once, whole, with its address, before the next.
  If printing fails, the exit code isn't 0.
- With `--local-port`, every datagram leaves by a socket that was bound to that port. No other port
  is tried, and no record is begun without it.
- The `local` line has the address that the system reports, and `reused` follows just when a port
  was chosen.

**`explain`.** It reads every line, and accepts just the files that have the form above and in
NOTES.md, and whose usable replies are on one route by its rules. Only then does it print.
- It uses a reply, as the file has it, exactly when NOTES.md's rules allow that, and lists every
  other `received` line as ignored. The contacts, the device's address and `reused` are the file's.
- A mapping behavior is ruled out exactly when servers that it tells apart saw one public address,
  or servers that it doesn't saw two that were each in use before the other. Under the assumptions
  above, no loss, delay, repeat or forgotten mapping rules out the real one.
- A filtering behavior is ruled out exactly when it would have stopped a usable reply, given what
  had been sent by then, and there's no `reused` line.
- An answer is yes or no just when some behavior is left and all that are left agree. A behavior is
  named just when it's the last one.
- Translation is undetermined unless there's both a usable reply and the device's own address. It's
  then yes just when some usable reply shows another address.
- The four headings, the "Depends on" answers and the behaviors that the router "isn't" are printed
  as they were found. One public address is only given if every usable reply has it.

The proofs stop at the calls to the system, which may still lose a reply. They rely on Stet's
library for CRC-32, sorting, splitting lines and IP addresses. A reader has to check that the
definitions in share/rfc.stet and src/explain/format.stet match the RFCs and these pages.

## What's only tested
**The server** runs on a simulated network and on real sockets, with the largest requests, callers
that vanish, forged senders and a flood. Two IPv6 addresses are only simulated. The tests show:
- Which pairs of hosts are refused, that every socket's loop starts, and that the server stops.
- That the system sends from the right address, and keeps others out of the server's places and
  `probe`'s, whoever is there first.
- An error's wording, the order of attributes, that none is listed twice, and that padding is zeros.
  The format is also tried against the samples of RFC 5769 and a client in Python.

**`probe`** meets simulated peers that send drawn datagrams at drawn times. On real sockets it meets
the server, silence and a flood. A link-local server and a forbidden port are only simulated. The
tests show:
- That its proved rules are given the right server, ports, identifier and device's address. Keeping
  a public server off the device's IPv6 network depends on that last one.
- Which questions it asks and in what order, its timing, its IP address, its messages and its exit
  codes.
- How it looks up a name and spells an address, and that the system reports a chosen port as bound.

**`explain`** runs against simulated networks in IPv4 and IPv6 that lose, delay and repeat
datagrams, with a router that forgets, a firewall or neither. The tests show:
- That the real filtering is never ruled out, that a full round of requests settles what it should,
  and that a server at home isn't believed.
- That with two server addresses, `probe | explain` names the mapping of all nine kinds of router,
  even one that remembers an earlier run, or takes a new port for a place that it stopped.
- The rest of its words, which are the advice, which silences suggest filtering, the evidence that
  it cites, and which line it ignores or refuses for what reason.

## Where things are
NOTES.md has the rules. `.ci/run` runs the proofs, the tests, and the scripts in test/.
- In share/, stun.stet is the wire format, and claims judge it by rfc.stet. addresses.stet
  classifies IP addresses, and udp.stet opens a socket.
- In src/, options.stet and hosts.stet check the server's options, listening.stet opens a socket at
  each `Place` of place.stet, answering.stet receives and sends, and binding.stet works out a reply.
- In src/probe, question.stet has a request and its answer, plan.stet decides where questions go,
  record.stet has the socket and prints the record, and main.stet asks.
- In src/explain, entry.stet reads a line, conflicts.stet checks it against earlier ones,
  matching.stet matches replies to requests, and saved.stet keeps the results. Claims judge those by
  format.stet. router.stet draws conclusions, and report.stet words them.
