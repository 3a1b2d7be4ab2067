import codec
import /share/samples { endpoint, hex, message }
import ./peers { other_address }

fn read_from(server: Str, attributes: [u8], own: Str = "192.168.1.20:1") -> Endpoint? {
  second_address(message("0101", codec.hex(attributes)), endpoint(server), endpoint(own).address)
}

const public_v4 = "198.51.100.1:3478"
const public_v6 = "[2606:4700::1]:3478"

test "a second address like the server's own is believed" {
  (server, other) = each(
    (public_v4, "198.51.100.2:3479"),
    (public_v4, "8.8.8.8:1"),
    (public_v6, "[2001:db8::2]:3479"),
    ("127.0.0.1:3478", "127.0.0.2:3479"),
    ("10.0.0.1:3478", "192.168.1.20:3479"),
    ("[fd00::1]:3478", "[fd00::2]:3479"),
  )
  expect read_from(server, other_address(other)) == endpoint(other)
}

test "a public server can't name an address that isn't public" {
  v4 = each(
    "192.168.1.1",
    "10.0.0.1",
    "127.0.0.1",
    "169.254.169.254",
    "100.64.0.1",
    "255.255.255.255",
  )
  expect read_from(public_v4, other_address("{v4}:53")) is none

  v6 = each(
    "::1",
    "fd00::1",
    "fe80::1",
    "::ffff:192.168.1.1",
    "64:ff9b::192.168.1.1",
    "2002:c0a8:101::1",
  )
  expect read_from(public_v6, other_address("[{v6}]:53")) is none
}

test "a public server can't name a public address on the device's network, unless it's there too" {
  (own, neighbor) = ("[2001:db8:1:1::20]:1", "[2001:db8:1:1::1]:53")
  expect read_from(public_v6, other_address(neighbor), own) is none
  expect read_from("[2001:db8:1:1::2]:3478", other_address(neighbor), own) == endpoint(neighbor)
  expect read_from(public_v4, other_address("203.0.113.7:53"), "203.0.113.7:1") is none
}

test "a second address has to be another host's, at another port, in the same family and scope" {
  (server, other) = each(
    (public_v4, "198.51.100.1:5000"),
    (public_v4, "198.51.100.2:3478"),
    (public_v4, "198.51.100.2:0"),
    (public_v4, "[2001:db8::2]:3479"),
    (public_v4, "[::ffff:198.51.100.2]:3479"),
    (public_v6, "198.51.100.2:3479"),
    (public_v6, "[::ffff:8.8.8.8]:3479"),
    ("10.0.0.1:3478", "198.51.100.2:3479"),
    ("10.0.0.1:3478", "0.0.0.0:3479"),
    ("10.0.0.1:3478", "224.0.0.1:3479"),
    ("[fd00::1]:3478", "[::]:3479"),
    ("[fd00::1]:3478", "[ff02::1]:3479"),
  )
  expect read_from(server, other_address(other)) is none
}

test "only the first OTHER-ADDRESS counts, and only if it's well formed" {
  expect read_from(public_v4, []) is none
  first = each(
    "802c 0000",
    "802c 0004 00010d97",
    "802c 0007 00010d97 c6336402",
    "802c 0008 00020d97 c6336402",
    "802c 0008 00030d97 c6336402",
    "802c 000c 00010d97 c6336402 00000000",
  )
  expect read_from(public_v4, hex(first) + other_address("198.51.100.2:3479")) is none
}
