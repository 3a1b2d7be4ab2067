# Notes

## Rules that must always hold
1. The address that I'm told is exactly the one that my request came from.
2. My transaction identifier comes back unchanged.
3. If I require an attribute that the server doesn't understand, I get an error that names it.
4. A success comes from the other IP address or port when I ask for that, and only then. Its
   RESPONSE-ORIGIN, if it has one, says truly where it left from.
5. Whatever isn't an intact binding request gets no reply, and nothing that anyone sends stops the
   server.
6. Nobody can use the server to flood me: a request gets one reply, to its sender, and at most 40
   bytes larger than itself. A success over IPv6 from a server with two addresses may be 72 larger.
7. The explanation says undetermined whenever my saved replies can't settle the question, however
   my datagrams were lost, delayed or repeated.
8. No answer rests on a reply that the rules below ignore, and each such reply is listed.
9. No explanation combines replies that the rules below put on different routes.
10. The record has every datagram that `probe` sent or received, unchanged and in order, and no
    others.
11. Whatever arrives, `probe` sends at most 18 datagrams, and ends within 20 seconds of the first.
    They only go to the server's IP address at its two ports, and to a second IP address that the
    rules below believe, at the first port.
12. With `--local-port`, every datagram that `probe` sends leaves from that port, and the `local`
    line says so. It never takes another in its place.
13. When `probe` believes a second address, it never sends to the place from which questions 2 and 3
    are answered.
14. Neither the server nor `probe` ever shares a port with another program, even a port that the
    system chose. Nobody else can listen there while it runs, and it doesn't start if another
    program is there first, even one that offers to share.
15. A `local` line with 0.0.0.0, ::, a multicast address or port 0 counts as unknown. It's of
    neither family, so it never makes `explain` refuse a file for mixing them, and the answers are
    those of a file without it.

## Other rules of the server
- A request in the form of RFC 3489, with no magic cookie, gets no reply. Nor does one from
  [::]:0, which is no address.
- The required attributes of RFC 8489 are known, and ignored in a request. So credentials are
  neither checked nor refused. Those of ICE and TURN, PADDING and RESPONSE-PORT are unknown.
- An error lists each unknown attribute once, in ascending order. That includes any that follow
  MESSAGE-INTEGRITY, which RFC 8489 would ignore, since the spec makes no exception.
- A request whose checksum isn't its last attribute isn't intact.
- Both ports take requests, and each is the other's alternate. With `--other-host`, so do both IP
  addresses. A change counts from where the request was sent.
- Only the first CHANGE-REQUEST counts.
- With `--other-host`, a success has the reflected address, RESPONSE-ORIGIN and OTHER-ADDRESS in
  that order.
- With `--other-host`, the two hosts have to be different IP addresses of one family, and neither a
  wildcard nor multicast. An IPv4-mapped address counts as IPv4.
- Nor may either be 255.255.255.255, or the broadcast address of one of the machine's networks, even
  if its interface is down. The server names such a host and exits with 1. IPv6 has no broadcast
  address, and nor has a /31 or a /32.
- The only name that `--host` takes is localhost, which is 127.0.0.1.

## Other rules of `probe`
- Each question has a new random identifier, and is sent up to three times, a second apart. It ends
  at an intact binding success or error with that identifier, whoever sent it, or a second after the
  third try. If the first question gets no success, no more are asked.
- The first answer's first OTHER-ADDRESS is believed if it's well formed, is of the server's family,
  differs from the server in both IP address and port, isn't a wildcard, multicast or port 0, and is
  public just when the server's address is. An IPv4-mapped address is never believed.
- Nor may a public server name the device's own IP address, or an IPv6 address with the same first
  64 bits, unless the server is there too.
- A datagram that the system refuses to send counts as a try, and isn't in the record. One from a
  sender with no address is recorded as from [::]:0.
- Each line is printed as it happens, so a flood takes no memory. If a slow reader holds `probe` up,
  it stops waiting for answers 18.5 seconds after it began.
- It also exits with 1 if it has no route to the server, its socket fails, or it can't print.
- `--local-port` is from 1 to 65535, and may equal `--port` or `--other-port`. If it's in use at the
  device's IP address, or isn't allowed, `probe` says why and names it, sends and prints nothing,
  and exits with 1. A socket at another of the device's IP addresses isn't in the way.
- The `reused` line comes straight after the `local` line. The owner wants no option to leave it
  out.

## Other rules of `explain`
- White space in a saved file is a space, a tab, a form feed or a CR. A line with more than white
  space on both sides of a CR is refused, even in a comment.
- A `local` line can only come once, before any datagram. A `reused` line can come anywhere, and
  only affects filtering.
- Saved replies are from one socket, so a file that mixes IPv4 with IPv6 is refused. An IPv4-mapped
  address counts as IPv4.
- The explanation ignores a reply that's damaged, is an error, answers no earlier request, or has an
  identifier that had been sent to two servers by then.
- It also ignores a reply if the server that was asked may be on this side of the router. The
  request still counts as a contact. That's when any of these is true:
  - The reply shows that server's IP address, or an IPv6 address with the same first 64 bits.
  - The server's address is public, and the one shown isn't.
  - The server's address isn't public, and no `local` line gives another address than the one shown.
- Private, carrier-grade NAT and other reserved ranges aren't public, but the sample ranges of
  RFC 5737 and RFC 3849 are.
- A file's replies have to take one route. Among those that aren't ignored, one can't show an IPv4
  address and another an IPv6 address, or one a public address and another one that isn't. Such a
  file is refused, at the line of the first reply that differs from an earlier one.
- Two public addresses only show that mapping depends on the server if each was in use before the
  other. Otherwise the router may have forgotten one and made another. Any datagram may be late or
  repeated, so one request only counts as before another if it was answered before the other's
  identifier was first sent.
- An unanswered request for another port or address only suggests filtering if its server gave a
  usable reply to some other request, no reply has settled that question, and the device hadn't yet
  contacted another port of that host, or another host, whichever it asked for.
