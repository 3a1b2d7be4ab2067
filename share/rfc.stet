// What the RFCs say that a datagram's bytes and an IP address mean. Claims use these definitions to
// judge the code, so they share no function or constant with it, and must stay that way.
import addr { Addr, Endpoint }
import crc

pub spec fn word(bytes: [u8], at: Int) -> u16 { bytes.be16(at) else 0 }

// Where the attribute after the one at `at` begins.
pub spec fn after(bytes: [u8], at: Int) -> Int { at + 4 + (word(bytes, at + 2) + 3) / 4 * 4 }

pub spec fn has_header(bytes: [u8]) -> Bool {
  bytes.size >= 20
    and bytes[0] < 0x40
    and word(bytes, 2) == bytes.size - 20
    and bytes.size % 4 == 0
    and bytes.be32(4) == 0x2112_a442
}

pub spec fn is_good_fingerprint(bytes: [u8], at: Int) -> Bool {
  at >= 0
    and at + 8 == bytes.size
    and word(bytes, at + 2) == 4
    and bytes.be32(at + 4) == crc.crc32_of(0, bytes[..at]) ^ 0x5354_554e
}

// Whether the bytes from `at` on are whole attributes, with no bad checksum among them.
pub spec fn has_whole_attributes(bytes: [u8], at: Int) -> Bool {
  decreases bytes.size - at

  if at >= bytes.size { return at == bytes.size }
  if word(bytes, at) == 0x8028 { return is_good_fingerprint(bytes, at) }
  after(bytes, at) <= bytes.size and has_whole_attributes(bytes, after(bytes, at))
}

pub spec fn is_intact(bytes: [u8]) -> Bool { has_header(bytes) and has_whole_attributes(bytes, 20) }

pub spec fn is_binding_request(bytes: [u8]) -> Bool {
  is_intact(bytes) and word(bytes, 0) == 0x0001
}

// The value of the first attribute of this type, from `at` on.
pub spec fn value_from(bytes: [u8], at: Int, type_number: u16) -> [u8]? {
  decreases bytes.size - at

  if at >= bytes.size { return none }
  if word(bytes, at) == type_number { return bytes.slice(at + 4, at + 4 + word(bytes, at + 2)) }
  value_from(bytes, after(bytes, at), type_number)
}

pub spec fn has_fingerprint(bytes: [u8]) -> Bool { value_from(bytes, 20, 0x8028) is not none }

// Whether the request requires an attribute of this type, and it's neither one of RFC 8489's nor
// CHANGE-REQUEST.
pub spec fn requires_unknown(request: [u8], type_number: u16) -> Bool {
  value_from(request, 20, type_number) is not none
    and type_number < 0x8000
    and type_number is not 0x01 | 0x03 | 0x06 | 0x08..=0x0a | 0x14 | 0x15 | 0x1c..=0x1e | 0x20
}

// These three read the request's CHANGE-REQUEST (RFC 5780, section 7.2).
pub spec fn has_bad_change(request: [u8]) -> Bool {
  value_from(request, 20, 0x0003) is some(value) and value.size != 4
}

pub spec fn wants_other_address(request: [u8]) -> Bool {
  value_from(request, 20, 0x0003) is some(value) and value.size == 4 and (value[3] & 4) != 0
}

pub spec fn wants_other_port(request: [u8]) -> Bool {
  value_from(request, 20, 0x0003) is some(value) and value.size == 4 and (value[3] & 2) != 0
}

// Whether `reply` is an error whose first attribute has this code.
pub spec fn is_error(reply: [u8], code: Int) -> Bool {
  word(reply, 0) == 0x0111
    and word(reply, 20) == 0x0009
    and word(reply, 22) >= 4
    and word(reply, 24) == 0
    and word(reply, 26) == code / 100 * 256 + code % 100
}

// Whether `reply` is error 420, and its second attribute lists this type as unknown.
pub spec fn names_unknown(reply: [u8], type_number: u16) -> Bool {
  list_at = after(reply, 20)
  is_error(reply, 420)
    and word(reply, list_at) == 0x000a
    and any i in 0..word(reply, list_at + 2) / 2 { reply.be16(list_at + 4 + 2 * i) == type_number }
}

pub spec fn has_same_id(a: [u8], b: [u8]) -> Bool {
  a.size >= 20 and b.size >= 20 and a[8..20] == b[8..20]
}

// What a caller reads from an address that isn't masked (RFC 8489, section 14.1). It has to ignore
// the first byte.
pub spec fn plain_address_in(value: [u8]) -> Endpoint? {
  port = try value.be16(2)
  if value[1] == 1 and value.size == 8 { return Endpoint { address: :v4(try value.be32(4)), port } }
  if value[1] != 2 or value.size != 20 { return none }
  Endpoint { address: :v6(try value.be64(4), try value.be64(12)), port }
}

// What it reads from an XOR-MAPPED-ADDRESS, with this transaction identifier (section 14.2).
pub spec fn address_in(value: [u8], id: [u8]) -> Endpoint? {
  written = try plain_address_in(value)
  port = written.port ^ 0x2112
  match written.address {
    :v4(bits) => Endpoint { address: :v4(bits ^ 0x2112_a442), port }
    :v6(high, low) => {
      high_mask = 0x2112_a442_0000_0000 | u64(try id.be32(0))
      Endpoint { address: :v6(high ^ high_mask, low ^ (try id.be64(4))), port }
    }
  }
}

// The address that a caller is told, if the datagram is an intact success that has one.
pub spec fn told_address(reply: [u8]) -> Endpoint? {
  if not is_intact(reply) or word(reply, 0) != 0x0101 { return none }
  address_in(try value_from(reply, 20, 0x0020), reply[8..20])
}

// `told_address` takes the address wherever it is, and whatever its first byte. This asks more of
// our own replies: it's their first attribute, and that byte is zero, as a sender has to make it.
pub spec fn leads_with_address(reply: [u8]) -> Bool {
  word(reply, 20) == 0x0020 and reply.get(24) == 0
}

// These two read RESPONSE-ORIGIN and OTHER-ADDRESS (RFC 5780, sections 7.3 and 7.4).
pub spec fn response_origin(reply: [u8]) -> Endpoint? {
  plain_address_in(try value_from(reply, 20, 0x802b))
}

pub spec fn other_address(reply: [u8]) -> Endpoint? {
  plain_address_in(try value_from(reply, 20, 0x802c))
}

// The ranges for documentation (RFC 5737 and RFC 3849) stand for public addresses.
pub spec fn is_public(address: Addr) -> Bool {
  address.scope() is :public or match address {
    :v4(bits) =>
      bits is 0xc000_0200..=0xc000_02ff | 0xc633_6400..=0xc633_64ff | 0xcb00_7100..=0xcb00_71ff
    :v6(high, _) => 0x2001_0db8_0000_0000 <= high <= 0x2001_0db8_ffff_ffff
  }
}

// One IPv4 address may stand for a whole network, and an IPv6 network shares its first 64 bits.
pub spec fn are_one_network(a: Addr, b: Addr) -> Bool {
  a == b or (a is :v6(first, _) and b is :v6(second, _) and first == second)
}
