# Reviews

## 2027-01-06, at b7a3c84
One small bug was found, in the server. None was found in `probe` or `explain`.

### Bug: with a broadcast address as its second host, the server's replies give a false origin
- **Input.** Run `main --host 127.0.0.1 --other-host 127.255.255.255`, which is loopback's broadcast
  address. Send 127.0.0.1:3478 this request for a reply from the other IP address:
  `000100082112a4420000000000000000000000000003000400000004`.
- **Right answer.** No success from the address that was asked. By rule 4 of NOTES.md, the success
  comes from the other IP address, and its RESPONSE-ORIGIN says truly where it left from. These hosts
  meet README.md's conditions: different, of one family, and neither a wildcard nor multicast.
- **What it did.** It started with no warning. A success came from 127.0.0.1:3478, whose
  RESPONSE-ORIGIN was 127.255.255.255:3478.
- **Who is hurt.** It takes an operator's mistake, such as choosing the last address of a small
  block. A client that takes any such reply as proof of open filtering is then misled. `explain`
  isn't, since it goes by the real sender.

### Known gaps, for the owner to decide
Each was tried, and isn't counted as a bug.
1. **Another program of the same user can join the server's port.** A socket with SO_REUSEPORT bound
   127.0.0.1:3478 beside the server, and 19 of 40 callers then got no reply. A second copy of the
   server is refused, as it should be.
2. **There's no rate limit.** One caller got 20,000 replies in 0.75 s, each of 56 bytes for a request
   of 20. A forger could aim those at a third party.
3. **Where `explain`'s assumptions fail, it gives a firm verdict with no warning.** Only README.md
   and NOTES.md state them. These were files made by hand:
   - A server at 2001:db8:1:2::1, on another of the home's networks, answers a device at
     2001:db8:1:1::20 from its second address. Filtering is "endpoint-independent".
   - A request to 198.51.100.1 is answered from 192.168.1.1, as if the router had answered it itself.
     Filtering is "endpoint-independent", since "192.168.1.1:3478 was let in". The rules ask whether
     the server that was asked is inside, and not whether the sender is.
   - Two uplinks show 203.0.113.7 to one server and 192.0.2.9 to the other. Mapping is
     "address-dependent".
   - A router shows port 1000, drops it for 1001, and goes back to 1000, while the device asks ports
     3478, 3479 and 3478. Mapping is "address-and-port-dependent".
4. **A stalled reader holds `probe` past its 20 seconds.** With 120 KB of a stranger's datagrams to
   print, it was still running after 22 s. With `--local-port 5060`, that's the phone's port.

The two gaps that the owner has already accepted behave as described: a public server can name
another public address, and `explain` refuses a record in which a forged sender mixes the families.

### What was tried
The release builds ran on loopback. No real router, wildcard host or link-local address was tried.
- **The server.** Four callers at once sent 40,000 drawn requests among as many datagrams that are
  due no reply, and a decoder in Python judged each reply. Also 16,371 unknown attributes in one
  request, IPv4-mapped hosts, a zone, a name, a pause, and two servers started at once, 300 times.
- **`probe`.** Odd spellings of the host and of `--local-port`, ports 1 and 65535, a port in use, the
  server's ports swapped, late and repeated answers, and piping its records into `explain`.
- **`explain`.** 3,000 drawn records, from nine kinds of router that lose and forget, got no wrong
  answer. Also a record cut at every byte, the same record twice, its own output, NAT64, CR LF, a
  byte-order mark, UTF-16, a link, a folder and a full disk. A million lines took 1.7 s, and one line
  of 30 MB took 0.3 s.

### What's called proved
README.md said too much about `probe`. In a scratch copy, all of `probe`'s claims were still proved
with these three slips:
- The two ports were swapped on their way from the options. Tests catch that.
- Datagrams were matched against another identifier than the question's.
- The rules on OTHER-ADDRESS were given :: as the device's own address, which would let a public
  server aim `probe` at the device's IPv6 network. **All 34 of `probe`'s tests pass with that one.**
