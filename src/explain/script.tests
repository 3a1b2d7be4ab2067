// Helpers that write saved replies. A number stands for each transaction identifier.
import codec
import /share/samples { endpoint, hex }
import /share/stun
import ./saved { Saved }

pub const server = "198.51.100.1:3478"
pub const other_port = "198.51.100.1:3479"
pub const other_host = "198.51.100.2:3478"
pub const public = "203.0.113.7:62001"
pub const home_server = "203.0.113.7:3478"  // It's reached by the router's public address.

// The device's own addresses.
pub const own_ipv4 = "192.168.1.20:40000"
pub const own_ipv6 = "[2001:db8:1:1::20]:40000"

fn id_of(number: u8) -> stun.TransactionId { [number; 12] }

pub fn sent(id: u8, to: Str, attributes: Str = "") -> Text {
  "sent {to} {codec.hex(stun.encode(:binding_request, id_of(id), hex(attributes), false))}"
}

pub fn received(id: u8, sender: Str, seen_as: Str) -> Text {
  address = stun.attribute(0x0020, stun.encode_address(endpoint(seen_as), id_of(id)))
  "received {sender} {codec.hex(stun.encode(:binding_success, id_of(id), address, true))}"
}

// A request and its reply, which take two lines.
pub fn exchange(id: u8, to: Str, seen_as: Str) -> Text {
  "{sent(id, to)}\n{received(id, to, seen_as)}"
}

pub fn load(lines: [Text]) -> Saved {
  var result = Saved.new()
  for line in lines.join("\n").lines() { result.add_line(line) }

  result
}
