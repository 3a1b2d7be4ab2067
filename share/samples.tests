// Helpers for writing datagrams out in tests.
import addr
import codec

// Spaces and line breaks are ignored.
pub fn hex(text: Str) -> List<u8> {
  codec.from_hex(text.words().list().join("")) else panic("a sample isn't in hex")
}

pub fn endpoint(text: Str) -> addr.Endpoint {
  addr.parse_endpoint(text) else panic("a sample isn't an address and a port")
}

// The transaction identifier of the samples in RFC 5769.
pub const sample_id: [u8; 12] = [
  0xb7, 0xe7, 0xa7, 0x01, 0xbc, 0x34, 0xd6, 0x86, 0xfa, 0x87, 0xdf, 0xae,
]

// A message with that identifier. Its type and its attributes are in hex.
pub fn message(message_type: Str, attributes: Str = "") -> List<u8> {
  body = hex(attributes)
  concat([hex("{message_type} {body.size.hex(4)} 2112a442"), sample_id, body])
}

pub fn request(attributes: Str = "") -> List<u8> { message("0001", attributes) }
