// Helpers for writing datagrams out in tests, and for sending them on a simulated network.
import addr
import codec
import net

// Spaces and line breaks are ignored.
pub fn hex(text: Str) -> List<u8> {
  codec.from_hex(text.words().list().join("")) else panic("a sample isn't in hex")
}

pub fn endpoint(text: Str) -> addr.Endpoint {
  addr.parse_endpoint(text) else panic("a sample isn't an address and a port")
}

// The transaction identifier of the samples in RFC 5769.
pub const sample_id: [u8; 12] = [
  0xb7, 0xe7, 0xa7, 0x01, 0xbc, 0x34, 0xd6, 0x86, 0xfa, 0x87, 0xdf, 0xae,
]

// A message with that identifier. Its type and its attributes are in hex.
pub fn message(message_type: Str, attributes: Str = "") -> List<u8> {
  body = hex(attributes)
  concat([hex("{message_type} {body.size.hex(4)} 2112a442"), sample_id, body])
}

pub fn request(attributes: Str = "") -> List<u8> { message("0001", attributes) }

// The request of RFC 5769, section 2.1. It's padded with spaces, and ends with a checksum.
pub fn rfc_request() -> List<u8> {
  request("""
    8022 0010 5354554e 20746573 7420636c 69656e74
    0024 0004 6e0001ff
    8029 0008 932ff9b1 51263b36
    0006 0009 6576746a 3a683676 59202020
    0008 0014 9aeaa70c bfd8cb56 781ef2b5 b2d3f249 c1b571a2
    8028 0004 e57a3bcf
    """)
}

// The reply of RFC 5769, section 2.2, to a caller at 192.0.2.1:32853.
pub fn rfc_reply() -> List<u8> {
  message(
    "0101",
    """
      8022 000b 74657374 20766563 746f7220
      0020 0008 0001a147 e112a643
      0008 0014 2b91f599 fd9e90c3 8c7489f9 2af9ba53 f06be7d7
      8028 0004 c07d4c96
      """,
  )
}

fn port_of(place: addr.Endpoint) -> net.Port { net.Port.of(place.port) else panic("that's a port") }

pub fn listen_at(place: addr.Endpoint) -> net.Socket {
  net.listen_udp(net.any_host("{place.address}"), port_of(place))
}

pub fn send_to(socket: net.Socket, to: addr.Endpoint, datagram: [u8]) {
  expect Udp.send(socket, net.any_host("{to.address}"), port_of(to), datagram) is :sent
}
