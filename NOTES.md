# Notes

## Rules that must always hold
1. The address that I'm told is exactly the one that my request came from.
2. My transaction identifier comes back unchanged.
3. If I require an attribute that the server doesn't understand, I get an error that names it.
4. The reply comes from the other port when I ask for that, and only then.
5. Whatever isn't an intact binding request gets no reply, and nothing that anyone sends stops the
   server.
6. Nobody can use the server to flood me: a request gets one reply, to its sender, and hardly
   larger than itself.
7. The explanation says undetermined whenever my saved replies can't settle the question, however
   my datagrams were lost, delayed or repeated.
8. No answer rests on a reply that the rules below ignore, and each such reply is listed.
9. No explanation combines replies that the rules below put on different routes.

## Other rules
- A request in the form of RFC 3489, with no magic cookie, gets no reply. Nor does one from
  [::]:0, which is no address.
- The required attributes of RFC 8489 are known, and ignored in a request. So credentials are
  neither checked nor refused. Those of ICE and TURN, PADDING and RESPONSE-PORT are unknown.
- An error lists each unknown attribute once, in ascending order. That includes any that follow
  MESSAGE-INTEGRITY, which RFC 8489 would ignore, since the spec makes no exception.
- A reply has a checksum if its request had one. A request whose checksum is wrong, or isn't its
  last attribute, isn't intact.
- Both ports take requests, and each is the other's alternate. A reply comes from the IP address
  that its request was sent to.
- An error always comes from the port that was asked, so that the caller's router lets it in.
- Only the first CHANGE-REQUEST counts. One that asks for another address gets error 420, which
  names it, and one that isn't four bytes long gets error 400.
- The server has one IP address. It doesn't send OTHER-ADDRESS, which clients would take for a second
  host, so callers have to know the second port.
- The server has no rate limit, since many callers can share one router. So a forger can aim replies
  at a third party, each up to 40 bytes larger than the request.
- The caller saves its replies, in the text file that README.md describes. That has the requests
  too, since a reply alone doesn't show where its request went.
- The explanation ignores a reply that's damaged, is an error, answers no earlier request, or has an
  identifier that had been sent to two servers by then. It lists each one that it ignored.
- It also ignores a reply if the server that was asked may be on this side of the router. The request
  still counts as a contact. That's when any of these is true:
  - The reply shows that server's IP address, or an IPv6 address with the same first 64 bits.
  - The server's address is public, and the one shown isn't.
  - The server's address isn't public, and no `local` line gives another address than the one shown.
- Private, carrier-grade NAT and other reserved ranges aren't public, but the sample ranges of
  RFC 5737 and RFC 3849 are.
- Saved replies are from one socket, so they can't mix IPv4 with IPv6. An IPv4-mapped address counts
  as IPv4. A `local` line has to come first, and one with 0.0.0.0, ::, a multicast address or port
  0 counts as unknown.
- A file's replies have to take one route. Among those that aren't ignored, one can't show an IPv4
  address and another an IPv6 address, or one a public address and another one that isn't. Such a
  file is refused, at the line of the first reply that differs from an earlier one.
- Two public addresses only show that mapping depends on the server if each was in use before the
  other. Otherwise the router may have forgotten one and made another. Any datagram may be late or
  repeated, so one request only counts as before another if it was answered before the other's
  identifier was first sent.
- A router is assumed not to go back to a public address that it dropped. One that does, with
  another address in between, gets a wrong verdict on mapping, or "No router behaves like this".
- Silence never settles a question, since a reply that was filtered looks like one that was lost.
  The explanation stays undetermined, and says what the silence suggests.
- An unanswered request for another port or address only suggests filtering if its server gave a
  usable reply to some other request, no reply has settled that question, and the device hadn't yet
  contacted another port of that host, or another host, whichever it asked for.
- If the replies rule out all three of RFC 4787's behaviors, each answer about it is undetermined.
