import ./script {
  exchange, home_server, load, other_port, own_ipv4, own_ipv6, public, received, sent, server,
}

test "an empty file leaves everything undetermined" {
  expect explain(load([])) == """
    Public address: undetermined
      There's no usable reply.
    Translation: undetermined
      No `local` line gives the device's own address.
    Mapping (the public address that a server sees): undetermined
      Depends on the server's port: undetermined
      Depends on the server's IP address: undetermined
      To learn more, ask a server at one port, then at the other, and then at the first.
    Filtering (whose datagrams are let in): undetermined
      Depends on the sender's port: undetermined
      Depends on the sender's IP address: undetermined
      To learn more, ask for a reply from a port before you send anything to it.

    """
}

test "a `local` line that no datagram could come from doesn't show translation" {
  own = each("0.0.0.0:62001", "203.0.113.7:0", "224.0.0.251:62001")
  expect explain(load(["local {own}", exchange(1, server, public)]))
    .contains("Translation: undetermined\n")
}

test "a router with a public address for each port is explained" {
  record = load([
    "local {own_ipv4}",
    exchange(1, server, public),
    exchange(2, other_port, "203.0.113.7:5"),
    exchange(3, server, public),
  ])
  expect explain(record) == """
    Public address: varies
      203.0.113.7:62001
      203.0.113.7:5
    Translation: yes
      The device's own address is 192.168.1.20:40000.
    Mapping (the public address that a server sees): address-and-port-dependent
      Depends on the server's port: yes
      Depends on the server's IP address: yes
      It isn't endpoint-independent: 203.0.113.7:62001 and 203.0.113.7:5 were in use at once (lines 3, 5 and 7).
      It isn't address-dependent: 203.0.113.7:62001 and 203.0.113.7:5 were in use at once (lines 3, 5 and 7).
    Filtering (whose datagrams are let in): undetermined
      Depends on the sender's port: undetermined
      Depends on the sender's IP address: undetermined
      To learn more, ask for a reply from a port before you send anything to it.

    """
}

test "two addresses that take turns are explained by the lines that show it" {
  record = load([
    sent(1, server),
    exchange(2, other_port, "203.0.113.7:5"),
    received(1, server, public),
    sent(3, server),
    exchange(4, other_port, "203.0.113.7:5"),
    received(3, server, public),
  ])
  expect explain(record)
    .contains(": 203.0.113.7:5 and {public} were in use at once (lines 3, 4, 7 and 8).\n")
}

test "an undetermined mapping says what's missing" {
  first = exchange(1, server, public)
  changed = exchange(2, server, "203.0.113.7:5")
  expect explain(load([first, changed])).contains("may have forgotten")
  expect explain(load([first, exchange(2, other_port, public)])).contains("ask one IP address")
  expect explain(load([first, changed, exchange(3, server, public)])).contains("No router behaves")
}

test "a reply still counts if its identifier only goes to another server afterwards" {
  record = load(["local {own_ipv4}", exchange(1, server, public), exchange(1, other_port, public)])
  expect explain(record) == """
    Public address: 203.0.113.7:62001
    Translation: yes
      The device's own address is 192.168.1.20:40000.
    Mapping (the public address that a server sees): undetermined
      Depends on the server's port: undetermined
      Depends on the server's IP address: undetermined
      To learn more, ask a server at one port, then at the other, and then at the first.
    Filtering (whose datagrams are let in): undetermined
      Depends on the sender's port: undetermined
      Depends on the sender's IP address: undetermined
      To learn more, ask for a reply from a port before you send anything to it.
    Ignored line 5: its transaction identifier was sent to more than one server.

    """
}

const change_port = "0003 0004 00000002"

test "a reply from the other port is explained" {
  expect explain(load([sent(1, server, change_port), received(1, other_port, public)]))
    .ends_with("""
      Filtering (whose datagrams are let in): undetermined
        Depends on the sender's port: no
        Depends on the sender's IP address: undetermined
        It isn't address-and-port-dependent: 198.51.100.1:3479 was let in before it was contacted (line 2).
        To learn more, ask a server that can reply from a second IP address.

      """)
}

test "silence is reported, and settles nothing" {
  record = load([
    exchange(1, server, public),
    sent(2, server, change_port),
    sent(3, server, change_port),
    sent(4, server),
  ])
  expect explain(record).ends_with("""
    Filtering (whose datagrams are let in): undetermined
      Depends on the sender's port: undetermined
      Depends on the sender's IP address: undetermined
      2 requests for a reply from another port or address got none.
      That suggests filtering, but a lost datagram would look the same.

    """)
}

test "silence doesn't suggest filtering if the router needn't be the cause" {
  before = each(
    sent(1, server),  // The server may be down.
    exchange(1, "198.51.100.2:3478", public),  // Only another server is known to be up.
    "{sent(1, server, change_port)}\n{received(1, other_port, public)}",  // Other ports get in.
    "{exchange(1, server, public)}\n{sent(2, other_port)}",  // Any router would let this one in.
  )
  text = explain(load([before, sent(3, server, change_port)]))
  expect not text.contains("suggests filtering")
  expect text.lines().last() is some(line) and line.starts_with("  To learn more")
}

test "a port that may have been used before leaves filtering undetermined, and nothing else" {
  replies = [
    sent(1, server, "0003 0004 00000006"),
    received(1, "198.51.100.2:3479", public),
    exchange(2, "198.51.100.2:3478", public),
  ].join("\n")
  (before, filtering) = explain(load(["local {own_ipv4}", "", replies])).cut_text("Filtering")
  expect before.contains("sees): endpoint-independent\n")
  expect (try filtering).contains("let in): endpoint-independent\n")
  expect explain(load(["local {own_ipv4}", "reused", replies])) == before + """
    Filtering (whose datagrams are let in): undetermined
      Depends on the sender's port: undetermined
      Depends on the sender's IP address: undetermined
      The port may have been used before, and any sender may have been contacted then.
      If the router can't remember such a use, remove the `reused` line to learn more.

    """
}

test "silence still suggests filtering if the port may have been used before" {
  replies = "{exchange(1, server, public)}\n{sent(2, server, change_port)}"
  text = explain(load(["reused", replies]))
  expect text.contains("suggests filtering") and text == explain(load(["", replies]))
}

fn ignored_as_inside(line: Int) -> Text {
  "Ignored line {line}: the server may be on this side of the router.\n"
}

test "a server that's asked by the router's public address settles nothing" {
  replies = each(
    exchange(1, home_server, "192.168.1.1:40000"),
    "{sent(1, home_server, change_port)}\n{received(1, "203.0.113.7:3479", public)}",
  )
  expect explain(load(["local {own_ipv4}", replies]))
    == explain(load(["local {own_ipv4}"])) + ignored_as_inside(3)
}

test "a server at home isn't compared with one outside" {
  record = load([
    "local {own_ipv4}",
    exchange(1, server, public),
    exchange(2, home_server, "192.168.1.1:40000"),
    exchange(3, server, public),
    exchange(4, home_server, "192.168.1.1:40000"),
  ])
  expect explain(record) == """
    Public address: 203.0.113.7:62001
    Translation: yes
      The device's own address is 192.168.1.20:40000.
    Mapping (the public address that a server sees): undetermined
      Depends on the server's port: undetermined
      Depends on the server's IP address: undetermined
      To learn more, ask a server at one port, then at the other, and then at the first.
    Filtering (whose datagrams are let in): undetermined
      Depends on the sender's port: undetermined
      Depends on the sender's IP address: undetermined
      To learn more, ask for a reply from a port before you send anything to it.
    Ignored line 5: the server may be on this side of the router.
    Ignored line 9: the server may be on this side of the router.

    """
}

test "a sender inside the router still counts as let in" {
  text =
    explain(load(["local {own_ipv4}", sent(1, server), received(1, "192.168.1.1:3478", public)]))
  expect text.contains("are let in): endpoint-independent\n") and not text.contains("Ignored")
  expect text.contains(": 192.168.1.1:3478 was let in before it was contacted (line 3).\n")
}

// The host's other port replies, and shows the device's own address.
fn ask_for_other_port(host: Str) -> Text {
  "{sent(1, "[{host}]:3478", change_port)}\n{received(1, "[{host}]:3479", own_ipv6)}"
}

test "a server on the device's IPv6 network settles nothing" {
  first = each("local {own_ipv6}", "# no address")
  expect explain(load([first, ask_for_other_port("2001:db8:1:1::5")]))
    == explain(load([first])) + ignored_as_inside(3)
}

test "a server on the next IPv6 network is believed" {
  text = explain(load(["local {own_ipv6}", ask_for_other_port("2001:db8:1:2::5")]))
  expect text.starts_with("Public address: {own_ipv6}\nTranslation: no\n")
  expect text.contains("sender's port: no\n") and not text.contains("Ignored")
}

test "a router on a test bench is described" {
  seen = "10.0.0.2:5000"
  text = explain(load([
    "local {own_ipv4}",
    exchange(1, "10.0.0.9:3478", seen),
    exchange(2, "10.0.0.9:3479", seen),
  ]))
  expect text.starts_with("Public address: {seen}\nTranslation: yes\n")
  expect text.contains("server's port: no\n") and not text.contains("Ignored")
}
