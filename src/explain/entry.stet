// Reads one line of a saved file, without regard to the others.
import addr { Endpoint }
import codec
import /share/addresses
import ./format

pub type Entry =
  | blank
  | local(Endpoint?)  // This is none if the line counts as unknown.
  | reused
  | sent(Endpoint, List<u8>)
  | received(Endpoint, List<u8>)

// A mistake in the file, as opposed to a bad datagram that it records.
pub table BadLine | message: LogLine {
  unknown_form    | "expected `local ADDRESS:PORT`, `reused`, `sent ADDRESS:PORT HEX` or `received ADDRESS:PORT HEX`"
  bad_endpoint    | "expected an IP address and a port, such as 192.0.2.1:3478 or [2001:db8::1]:3478"
  bad_hex         | "the datagram isn't in hex"
  lone_cr         | "lines have to end in LF or CR LF"
}

pub fn parse(line: [u8]) -> Entry fails BadLine {
  claim succeeds == format.is_well_formed(line)
  claim if succeeds {
    (result is :local(_)) == format.is_local(line)
      and (result is :reused) == format.is_reused(line)
      and (result is :sent(_, _)) == format.is_sent(line)
      and (result is :received(_, _)) == format.is_received(line)
      and result.endpoint() == if format.has_family(line) { format.endpoint_on(line) } else { none }
  }

  claim if succeeds and result is :sent(_, datagram) | :received(_, datagram) {
    format.datagram_on(line) == datagram
  }

  // A CR may have been meant to end the line, and a comment would then swallow the next.
  if line.trim().has('\r') { fail :lone_cr }

  (content, _comment) = line.cut('#')
  words = (content.utf8() else fail :unknown_form).words().list()
  match words {
    [] => :blank
    ["local", address] => :local(own_address(read_endpoint(address)))
    ["reused"] => :reused
    ["sent", address, ..] => :sent(read_endpoint(address), read_hex(words[2..]))
    ["received", address, ..] => :received(read_endpoint(address), read_hex(words[2..]))
    else => fail :unknown_form
  }
}

pub fn Entry.endpoint(self) -> Endpoint? {
  match self {
    :blank | :reused => none
    :local(own) => own
    :sent(endpoint, _) | :received(endpoint, _) => endpoint
  }
}

// A socket that's bound to a wildcard, a multicast group or port 0 sends from an address that the
// system chooses, so the device's own is then unknown.
fn own_address(bound: Endpoint) -> Endpoint? {
  if addresses.is_unicast(bound.address) and bound.port != 0 { bound } else { none }
}

fn read_endpoint(text: Str) -> Endpoint fails BadLine {
  unmapped(addr.parse_endpoint(text) else fail :bad_endpoint)
}

// One host mustn't pass for two because it's spelled in two ways.
pub fn unmapped(endpoint: Endpoint) -> Endpoint {
  Endpoint { ..endpoint, address: endpoint.address.unmapped() }
}

fn read_hex(groups: [Str]) -> List<u8> fails BadLine {
  codec.from_hex(groups.join("")) else fail :bad_hex
}
