# Reviews
Each describes the commit that it names. Both bugs have since been mended, and so have the first
review's gap 1 and the second's gap 4. The second's gap 1 is left only with no second address.

## 2027-01-06, at b7a3c84
One small bug was found, in the server. None was found in `probe` or `explain`.

### Bug: with a broadcast address as its second host, the server's replies give a false origin
- **Input.** Run `main --host 127.0.0.1 --other-host 127.255.255.255`, which is loopback's broadcast
  address. Send 127.0.0.1:3478 this request for a reply from the other IP address:
  `000100082112a4420000000000000000000000000003000400000004`.
- **Right answer.** No success from the address that was asked. By rule 4 of NOTES.md, the success
  comes from the other IP address, and its RESPONSE-ORIGIN says truly where it left from. These hosts
  meet README.md's conditions: different, of one family, and neither a wildcard nor multicast.
- **What it did.** It started with no warning. A success came from 127.0.0.1:3478, whose
  RESPONSE-ORIGIN was 127.255.255.255:3478.
- **Who is hurt.** It takes an operator's mistake, such as choosing the last address of a small
  block. A client that takes any such reply as proof of open filtering is then misled. `explain`
  isn't, since it goes by the real sender.

### Known gaps, for the owner to decide
Each was tried, and isn't counted as a bug.
1. **Another program of the same user can join the server's port.** A socket with SO_REUSEPORT bound
   127.0.0.1:3478 beside the server, and 19 of 40 callers then got no reply. A second copy of the
   server is refused, as it should be.
2. **There's no rate limit.** One caller got 20,000 replies in 0.75 s, each of 56 bytes for a request
   of 20. A forger could aim those at a third party.
3. **Where `explain`'s assumptions fail, it gives a firm verdict with no warning.** Only README.md
   and NOTES.md state them. These were files made by hand:
   - A server at 2001:db8:1:2::1, on another of the home's networks, answers a device at
     2001:db8:1:1::20 from its second address. Filtering is "endpoint-independent".
   - A request to 198.51.100.1 is answered from 192.168.1.1, as if the router had answered it itself.
     Filtering is "endpoint-independent", since "192.168.1.1:3478 was let in". The rules ask whether
     the server that was asked is inside, and not whether the sender is.
   - Two uplinks show 203.0.113.7 to one server and 192.0.2.9 to the other. Mapping is
     "address-dependent".
   - A router shows port 1000, drops it for 1001, and goes back to 1000, while the device asks ports
     3478, 3479 and 3478. Mapping is "address-and-port-dependent".
4. **A stalled reader holds `probe` past its 20 seconds.** With 120 KB of a stranger's datagrams to
   print, it was still running after 22 s. With `--local-port 5060`, that's the phone's port.

The two gaps that the owner has already accepted behave as described: a public server can name
another public address, and `explain` refuses a record in which a forged sender mixes the families.

### What was tried
The release builds ran on loopback. No real router, wildcard host or link-local address was tried.
- **The server.** Four callers at once sent 40,000 drawn requests among as many datagrams that are
  due no reply, and a decoder in Python judged each reply. Also 16,371 unknown attributes in one
  request, IPv4-mapped hosts, a zone, a name, a pause, and two servers started at once, 300 times.
- **`probe`.** Odd spellings of the host and of `--local-port`, ports 1 and 65535, a port in use, the
  server's ports swapped, late and repeated answers, and piping its records into `explain`.
- **`explain`.** 3,000 drawn records, from nine kinds of router that lose and forget, got no wrong
  answer. Also a record cut at every byte, the same record twice, its own output, NAT64, CR LF, a
  byte-order mark, UTF-16, a link, a folder and a full disk. A million lines took 1.7 s, and one line
  of 30 MB took 0.3 s.

### What's called proved
README.md said too much about `probe`. In a scratch copy, all of `probe`'s claims were still proved
with these three slips:
- The two ports were swapped on their way from the options. Tests catch that.
- Datagrams were matched against another identifier than the question's.
- The rules on OTHER-ADDRESS were given :: as the device's own address, which would let a public
  server aim `probe` at the device's IPv6 network. **All 34 of `probe`'s tests pass with that one.**

## 2027-01-06, at 18c4ae9
This review looked where the one above didn't. One small bug was found, in `explain`. None was found
in `probe`, and no other in the server. The code is unchanged, so the bug and gaps above still stand.

### Bug: `explain` refuses an all-IPv4 file whose `local` line has [::]
- **Input.** `sed 's/^local .*/local [::]:40000/' examples/replies.txt | out/explain`. It's the same
  with the server spelled [::ffff:198.51.100.1].
- **Right answer.** Exit 0, with the public address 203.0.113.7:62001 and translation undetermined,
  as with `local 0.0.0.0:40000` or no `local` line. NOTES.md says that a `local` line with :: counts
  as unknown, and that an IPv4-mapped address counts as IPv4. Every datagram here is IPv4.
- **What it did.** It exited with 1: "line 3: IPv4 and IPv6 take different routes, so save them in
  different files". There's no IPv6 datagram to move. `local 0.0.0.0:0` in an all-IPv6 file is
  refused in the same way.
- **Who is hurt.** Anyone who saves a dual-stack socket's traffic, since such a socket reports [::]
  as its address while it asks an IPv4 server. A real one's record was refused. It gives no wrong
  verdict, and `probe` prints the exact address, so its records aren't affected.

### Known gaps, for the owner to decide
Each was tried, and isn't counted as a bug.
1. **`probe`'s own question 3 can change the mapping that it then measures.** A model router kept one
   public port for every server, but took a new one for a place whose datagram it had stopped. Routers
   that track stopped datagrams as connections are said to do that, but no real one was tried.
   Question 3 has the second port send such a datagram, and question 4 then asks that port. With a
   server at one address, mapping is a firm "address-and-port-dependent". With two, it's "No router
   behaves like this. The replies may be from more than one socket."
2. **A dead second address is taken as a hint about the router.** Behind a router that lets everyone
   in, a server named a second address that never answered, even question 5. The explanation says
   "That suggests filtering", and doesn't mention question 5. The verdict stays undetermined.
3. **With `--local-port`, the explanation may not say why filtering is undetermined.** The words about
   the `reused` line are left out whenever a silence suggests filtering, as behind a strict router.
4. **A file whose lines end in CR alone, and that begins with a comment, is all one comment.**
   examples/replies.txt in that form gives "There's no usable reply", with exit 0 and no warning.

### What was tried
The release builds ran on loopback. The wildcard hosts were only tried on the simulated network. No
real router or link-local address was tried.
- **The server.** Forged IPv4 senders (port 0, broadcast and its own four places) with each kind of
  change, and forged ICMP errors. 200,000 callers at different addresses each got the right answer,
  in 2 MB of memory. While one socket was flooded with the smallest or largest requests, the other
  three answered within 2 ms, and SIGTERM, SIGKILL and restarts all worked.
- **`probe | explain`.** 288 runs, up to 96 at once: nine kinds of router modeled in Python, each with
  every set of questions 2 to 6 unanswered. The real behavior was never ruled out. The count of
  silences was right, and so were the lines cited for a shared address or a sender that was let in.
- **`probe`.** 40 at once for one `--local-port`, of which one got it. Also an empty datagram from
  port 0, one of 65,507 bytes, ICMP errors, closed or full output, and few file descriptors.
- **`explain`.** The edges of 28 special address ranges, a FIFO, a pipe that pauses for 19 s, odd file
  names, closed input and output, tabs, upper-case hex, and comments that aren't UTF-8. Files of
  200,000 replies with patterned or equal identifiers, or all different addresses, took under 1 s.
