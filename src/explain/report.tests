import ./script { exchange, load, other_port, public, server }

test "an empty file leaves everything undetermined" {
  expect explain(load([])) == """
    Public address: undetermined
      There's no usable reply.
    Translation: undetermined
      No `local` line gives the device's own address.
    Mapping (the public address that a server sees): undetermined
      Depends on the server's port: undetermined
      Depends on the server's IP address: undetermined
      To learn more, ask a server at one port, then at the other, and then at the first.

    """
}

test "a router with a public address for each port is explained" {
  record = load([
    "local 192.168.1.20:40000",
    exchange(1, server, public),
    exchange(2, other_port, "203.0.113.7:5"),
    exchange(3, server, public),
  ])
  expect explain(record) == """
    Public address: varies
      203.0.113.7:62001
      203.0.113.7:5
    Translation: yes
      The device's own address is 192.168.1.20:40000.
    Mapping (the public address that a server sees): address-and-port-dependent
      Depends on the server's port: yes
      Depends on the server's IP address: yes
      It isn't endpoint-independent: 203.0.113.7:62001 and 203.0.113.7:5 were in use at once (lines 3, 5 and 7).
      It isn't address-dependent: 203.0.113.7:62001 and 203.0.113.7:5 were in use at once (lines 3, 5 and 7).

    """
}

test "an undetermined mapping says what's missing" {
  first = exchange(1, server, public)
  changed = exchange(2, server, "203.0.113.7:5")
  expect explain(load([first, changed])).contains("may have forgotten")
  expect explain(load([first, exchange(2, other_port, public)])).contains("ask one IP address")
  expect explain(load([first, changed, exchange(3, server, public)])).contains("No router behaves")
}
