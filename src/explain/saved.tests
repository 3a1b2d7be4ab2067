import codec
import /share/samples { endpoint, message, rfc_reply, rfc_request }
import ./script {
  exchange, home_server, load, other_host, other_port, own_ipv4, public, received, sent, server,
}

// Returns why the last line, which has the only reply, was ignored.
fn reason_for(lines: [Text]) -> Text {
  result = load(lines)
  expect result.replies.is_empty() and result.ignored.map(each => each.line) == [lines.size]
  result.ignored[0].reason
}

test "the samples of RFC 5769 are read" {
  result = load([
    "# a comment",
    "",
    "local 10.0.0.2:5000  # another",
    "sent {server} {codec.hex(rfc_request())}",
    "received\t{other_port} 01 01 {codec.hex(rfc_reply()[2..]).upper_ascii()}",
  ])
  expect result.local == endpoint("10.0.0.2:5000")
  expect result.replies == [
    Reply {
      line: 5,
      asked_at: 4,
      server: endpoint(server),
      sender: endpoint(other_port),
      seen_as: endpoint("192.0.2.1:32853"),
    },
  ]
}

test "replies are matched by identifier, even if they're late or a request was repeated" {
  result = load([
    sent(1, server),
    sent(2, other_host),
    sent(1, server),
    "sent {server} ff",
    received(2, other_host, public),
    received(1, server, public),
  ])
  expect result.replies.map(reply => reply.server) == [endpoint(other_host), endpoint(server)]
  expect result.replies.map(reply => reply.asked_at) == [2, 1]
}

test "a reply that can't be relied on is ignored, with the reason" {
  asked = "sent {server} {codec.hex(rfc_request())}"
  var damaged = rfc_reply()
  damaged[45] ^= 1
  expect reason_for([asked, "received {server} {codec.hex(damaged)}"]).contains("checksum")
  expect reason_for([asked, "received {server}"]).contains("STUN header")
  expect reason_for([asked, "received {server} {codec.hex(message("0111"))}"])
    .contains("successful")
  expect reason_for([asked, "received {server} {codec.hex(message("0101"))}"])
    .contains("XOR-MAPPED")
  expect reason_for([sent(1, server), received(2, server, public)]).contains("no earlier request")
  expect reason_for([sent(1, server), sent(1, other_port), received(1, server, public)])
    .contains("more than one server")
}

test "a private address only counts if it's known not to be the device's own" {
  inside = each("192.168.1.20:40000", "127.0.0.1:40000", "169.254.1.1:40000")
  local = each("", "local 0.0.0.0:40000", "local {inside}")
  expect reason_for([local, sent(1, server), received(1, server, inside)]).contains("this side")
  expect load(["local 10.0.0.2:5000", exchange(1, "10.0.0.9:3478", inside)]).replies.size == 1
}

test "a public server that shows a private address, or one on its own network, isn't believed" {
  (asked, seen_as) = each(
    (server, each("192.168.1.20:40000", "127.0.0.1:40000", "169.254.1.1:40000", "100.64.1.20:1")),
    (each("203.0.113.7:3478", "[::ffff:203.0.113.7]:3478"), public),
  )
  local = each("", "local 10.0.0.2:5000", "local {seen_as}")
  expect reason_for([local, sent(1, asked), received(1, asked, seen_as)]).contains("this side")
}

test "it's the server that was asked that has to be outside, whichever one replies" {
  expect reason_for([sent(1, home_server), received(1, server, public)]).contains("this side")
  expect load([sent(1, server), received(1, home_server, public)]).replies.size == 1
}

test "a server that may be inside the router isn't believed" {
  (own, nearby) = each(
    ("100.64.1.20:40000", "100.64.0.1:3478"),  // A carrier's network, or a VPN.
    ("100.127.255.254:40000", server),
    ("192.0.0.4:40000", server),
    ("[2001:db8::20]:40000", "[fd00::21]:3478"),      // A server on the LAN.
    ("[2001:db8::20]:40000", "[2001:db8::20]:3478"),  // One on the device.
  )
  local = each("", "local {own}")
  expect reason_for([local, sent(1, nearby), received(1, nearby, own)]).contains("this side")
}

test "a server that saw another address than the device's own is believed" {
  nearby = each("100.64.0.1:3478", "203.0.113.6:3478")
  expect load(["local 100.64.1.20:40000", exchange(1, nearby, public)]).replies.size == 1
}

test "a server is believed if it and the device have different public addresses" {
  (own, far) =
    each(("100.63.255.255:40000", "100.128.0.0:3478"), ("[2a00:1::20]:40000", "[2600:1::1]:3478"))
  expect load([each("", "local {own}"), exchange(1, far, own)]).replies.size == 1
}

test "an IPv4-mapped address is the same as the plain one" {
  mapped = load([exchange(1, "[::ffff:198.51.100.1]:3478", "[::ffff:203.0.113.7]:62001")])
  expect mapped.replies == load([exchange(1, server, public)]).replies
}

test "a `reused` line may come anywhere, and again, but not in a comment" {
  expect load(["reused", "local 10.0.0.2:5000", sent(1, server), " reused  # again"]).is_reused
  expect not load(["local 10.0.0.2:5000  # reused", "# reused"]).is_reused
}

test "a mistake in the file is refused" {
  expect load([
    each("got {server} 00", "sent", "local {server} 00", "reused {server}"),
  ]) fails :unknown_form
  expect load([each("sent example.com:3478 00", "local 10.0.0.2")]) fails :bad_endpoint
  expect load(["received {server} {each("0", "0g")}"]) fails :bad_hex
  expect load([each(sent(1, server), "local {public}"), "local {public}"]) fails :late_local
  expect load([sent(1, server), sent(2, "[2001:db8::1]:3478")]) fails :mixed_families
}

test "replies are refused just if they show two families, or a public address and a private one" {
  // Each pair is a route, and an address that's shown over it.
  shown = [
    ("public IPv4", public),
    ("public IPv4", "[::ffff:8.8.8.8]:1"),
    ("private IPv4", "10.0.0.2:1"),
    ("private IPv4", "100.64.1.20:1"),
    ("public IPv6", "[2001:db8:1::20]:1"),
    ("public IPv6", "[2a00:1::20]:1"),
    ("private IPv6", "[fd00:7::7]:1"),
  ]
  (first, second, bench) = (each(shown), each(shown), "[fd00:9::9]:3478")
  lines = ["local [fd00:1::20]:40000", exchange(1, bench, first.1), exchange(2, bench, second.1)]
  if first.0 == second.0 {
    expect load(lines).replies.size == 2
  } else {
    expect load(lines) fails :mixed_routes
  }
}

test "an ignored reply is on no route" {
  usable = exchange(1, server, public)
  ignored = each(
    exchange(2, other_host, "100.64.1.20:5000"),
    exchange(2, "10.0.0.9:3478", "10.0.0.9:5000"),
    received(2, server, "[2001:db8:1::20]:40000"),
  )
  result = load(["local {own_ipv4}", each("{usable}\n{ignored}", "{ignored}\n{usable}")])
  expect result.replies.map(reply => reply.seen_as) == [endpoint(public)]
  expect result.ignored.size == 1
}
