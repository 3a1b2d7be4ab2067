// The STUN wire format (RFC 8489). A message is a header of 20 bytes, and then its attributes.
import addr { Addr, Endpoint }
import crc
import ./rfc

pub const header_size = 20
const magic_cookie: u32 = 0x2112_a442

pub table MessageType | number: u16 {
  binding_request     | 0x0001
  binding_success     | 0x0101
  binding_error       | 0x0111
}

// The attributes that this program knows. One that's known but out of place is ignored, as
// credentials are by a server that asks for none.
pub table AttributeType    | number: u16 {
  mapped_address           | 0x0001
  change_request           | 0x0003
  username                 | 0x0006
  message_integrity        | 0x0008
  error_code               | 0x0009
  unknown_attributes       | 0x000a
  realm                    | 0x0014
  nonce                    | 0x0015
  message_integrity_sha256 | 0x001c
  password_algorithm       | 0x001d
  userhash                 | 0x001e
  xor_mapped_address       | 0x0020
  fingerprint              | 0x8028
  response_origin          | 0x802b
  other_address            | 0x802c
}

// A receiver has to understand the attributes below 0x8000, and may ignore the others.
pub fn is_required_but_unknown(type_number: u16) -> Bool {
  type_number < 0x8000 and not AttributeType.all.any(known => known.number == type_number)
}

pub type TransactionId = [u8; 12]

// The value is borrowed from the datagram, and doesn't include its padding.
pub data Attribute { type_number: u16, value: [u8] }

pub data Message { type_number: u16, id: TransactionId, attributes: List<Attribute> }

pub spec fn first_value(attributes: [Attribute], type_number: u16) -> [u8]? {
  attributes.first_where(each => each.type_number == type_number)?.value
}

// Only the first attribute of a type counts.
pub fn Message.value_of(self, wanted: AttributeType) -> [u8]? {
  claim result == first_value(@attributes, wanted.number)

  @attributes.first_where(each => each.type_number == wanted.number)?.value
}

// The reasons that a datagram isn't a STUN message.
pub table Malformed | message: Str {
  not_stun          | "it doesn't have a STUN header"
  wrong_length      | "its size isn't the one in its header"
  attribute_overrun | "an attribute runs past its end"
  bad_fingerprint   | "its checksum is wrong, or isn't its last attribute"
}

pub fn parse(datagram: [u8]) -> Message fails Malformed {
  claim succeeds == rfc.is_intact(datagram)
  claim if succeeds {
    every t: u16 {
      first_value(result.attributes, t) == rfc.value_from(datagram, 20, t)
    }
  }

  claim if succeeds {
    result.type_number == rfc.word(datagram, 0)
      and result.id[..] == datagram[8..20]
      and 20 + 4 * result.attributes.size <= datagram.size
  }

  if datagram.size < header_size or datagram[0] >= 0x40 or datagram.load_be32(4) != magic_cookie {
    fail :not_stun
  }

  if datagram.load_be16(2) != datagram.size - header_size or datagram.size % 4 != 0 {
    fail :wrong_length
  }

  var id: TransactionId = [0; 12]
  id.copy_from(datagram[8..header_size])
  Message { type_number: datagram.load_be16(0), id, attributes: parse_attributes(datagram) }
}

// Padding may hold any bytes.
fn parse_attributes(datagram: [u8]) -> List<Attribute> fails Malformed {
  require datagram.size >= header_size and datagram.size % 4 == 0
  claim succeeds == rfc.has_whole_attributes(datagram, 20)
  claim if succeeds {
    every t: u16 { first_value(result, t) == rfc.value_from(datagram, 20, t) }
  }

  claim if succeeds { 20 + 4 * result.size <= datagram.size }

  var attributes = List<Attribute>(), at = header_size
  while at < datagram.size {
    invariant 20 + 4 * attributes.size <= at <= datagram.size and at % 4 == 0
    invariant rfc.has_whole_attributes(datagram, at) == rfc.has_whole_attributes(datagram, 20)
    invariant every t: u16 {
      rfc.value_from(datagram, 20, t)
        == (first_value(attributes, t) else rfc.value_from(datagram, at, t))
    }

    value_end = at + 4 + datagram.load_be16(at + 2)
    if value_end > datagram.size { fail :attribute_overrun }
    type_number = datagram.load_be16(at)
    if type_number == AttributeType.fingerprint.number and not ends_with_fingerprint(datagram, at) {
      fail :bad_fingerprint
    }

    attributes.push(Attribute { type_number, value: datagram[at + 4..value_end] })
    at = value_end.round_up(4)
  }

  attributes
}

const fingerprint_size = 8

// The checksum covers all that comes before its attribute, including a length that counts it.
fn checksum(covered: [u8]) -> u32 { crc.crc32(0, covered) ^ 0x5354_554e }

fn ends_with_fingerprint(datagram: [u8], at: Size) -> Bool {
  at + fingerprint_size == datagram.size
    and datagram.load_be16(at + 2) == 4
    and datagram.load_be32(at + 4) == checksum(datagram[..at])
}

// Whether encoded attributes are whole from `at` on, and none of them is a checksum.
pub spec fn are_whole(attributes: [u8], at: Int) -> Bool {
  decreases attributes.size - at

  if at >= attributes.size { return at == attributes.size }
  rfc.word(attributes, at) != 0x8028 and are_whole(attributes, rfc.after(attributes, at))
}

// Such attributes make no difference to what's found after them.
proof fn whole_attributes_are_skipped(bytes: [u8], attributes: [u8], at: Int) {
  require 0 <= at and are_whole(attributes, at)
  require 20 + attributes.size <= bytes.size and bytes[20..20 + attributes.size] == attributes
  decreases attributes.size - at

  spec end = 20 + attributes.size
  claim at <= attributes.size and (attributes.size - at) % 4 == 0
  claim rfc.has_whole_attributes(bytes, 20 + at) == rfc.has_whole_attributes(bytes, end)
  claim rfc.value_from(bytes, 20 + at, 0x8028) == rfc.value_from(bytes, end, 0x8028)

  if at < attributes.size {
    whole_attributes_are_skipped(bytes, attributes, rfc.after(attributes, at))
  }
}

// Builds a message from attributes that are already encoded.
pub fn encode(
  message_type: MessageType,
  id: TransactionId,
  attributes: [u8],
  has_fingerprint: Bool,
) -> List<u8> {
  require attributes.size + fingerprint_size <= 0xffff
  claim result.size == 20 + attributes.size + if has_fingerprint { 8 } else { 0 }
  claim if attributes.size % 4 == 0 { rfc.has_header(result) }
  claim rfc.word(result, 0) == message_type.number and result[8..20] == id[..]
  claim result[20..20 + attributes.size] == attributes
  claim if are_whole(attributes, 0) {
    rfc.is_intact(result) and rfc.has_fingerprint(result) == has_fingerprint
  }

  var bytes = List<u8>()
  bytes.put_be16(message_type.number)
  bytes.put_be16(u16(attributes.size + if has_fingerprint { fingerprint_size } else { 0 }))
  bytes.put_be32(magic_cookie)
  bytes.extend(id)
  bytes.extend(attributes)
  if has_fingerprint {
    bytes.append(attribute(AttributeType.fingerprint.number, checksum(bytes).be_bytes()))
  }

  proof if are_whole(attributes, 0) { whole_attributes_are_skipped(bytes, attributes, 0) }
  bytes
}

// Encodes one attribute. Its length doesn't count the zeros that pad it to a multiple of four.
pub fn attribute(type_number: u16, value: [u8]) -> List<u8> {
  require value.size <= 0xffff
  claim result.size == 4 + (value.size + 3) / 4 * 4
  claim rfc.word(result, 0) == type_number and rfc.word(result, 2) == value.size
  claim result[4..4 + value.size] == value

  var bytes = List<u8>()
  bytes.put_be16(type_number)
  bytes.put_be16(u16(value.size))
  bytes.extend(value)
  bytes.grow_to(4 + value.size.round_up(4), 0)
  bytes
}

const ipv4_family: u8 = 1
const ipv6_family: u8 = 2

// Encodes the value of a RESPONSE-ORIGIN or an OTHER-ADDRESS, which isn't masked.
pub fn encode_plain_address(endpoint: Endpoint) -> List<u8> {
  claim result.size == if endpoint.address is :v4(_) { 8 } else { 20 }
  claim rfc.plain_address_in(result) == endpoint and result[0] == 0

  var value: List<u8> = [0, if endpoint.address is :v4(_) { ipv4_family } else { ipv6_family }]
  value.put_be16(endpoint.port)
  match endpoint.address {
    :v4(address) => value.put_be32(address)
    :v6(high, low) => {
      value.put_be64(high)
      value.put_be64(low)
    }
  }

  value
}

// Returns none if the family is unknown, or the value's size isn't right for it.
pub fn decode_plain_address(value: [u8]) -> Endpoint? {
  claim result == rfc.plain_address_in(value)

  (family, port) = (try value.get(1), try value.be16(2))
  if family == ipv4_family and value.size == 8 {
    return Endpoint { address: :v4(value.load_be32(4)), port }
  }

  if family != ipv6_family or value.size != 20 { return none }
  Endpoint { address: :v6(value.load_be64(4), value.load_be64(12)), port }
}

// An address is masked with the cookie and the transaction identifier, since some routers rewrite
// any bytes that look like their own address. Masking it again undoes that.
fn masked(endpoint: Endpoint, id: TransactionId) -> Endpoint {
  address: Addr = match endpoint.address {
    :v4(bits) => :v4(bits ^ magic_cookie)
    :v6(high, low) => {
      high_mask = (u64(magic_cookie) << 32) | u64(id.load_be32(0))
      :v6(high ^ high_mask, low ^ id.load_be64(4))
    }
  }

  Endpoint { address, port: endpoint.port ^ u16(magic_cookie >> 16) }
}

// Encodes the value of an XOR-MAPPED-ADDRESS.
pub fn encode_address(endpoint: Endpoint, id: TransactionId) -> List<u8> {
  claim result.size == if endpoint.address is :v4(_) { 8 } else { 20 }
  claim rfc.address_in(result, id) == endpoint and result[0] == 0

  encode_plain_address(masked(endpoint, id))
}

pub fn decode_address(value: [u8], id: TransactionId) -> Endpoint? {
  claim result == rfc.address_in(value, id)

  masked(try decode_plain_address(value), id)
}

pub proof fn an_address_reads_back(endpoint: Endpoint, id: TransactionId) {
  claim decode_address(encode_address(endpoint, id), id) == endpoint
}

// Where a request wants its reply to come from (RFC 5780, section 7.2).
pub data Change { other_address: Bool = false, other_port: Bool = false }

// Returns none if the message has a CHANGE-REQUEST of the wrong size.
pub fn Message.change(self) -> Change? {
  value = @value_of(:change_request) else return Change {}
  [_, _, _, flags] = value else return none
  Change { other_address: (flags & 4) != 0, other_port: (flags & 2) != 0 }
}

// Encodes the value of a CHANGE-REQUEST.
pub fn encode_change(change: Change) -> [u8; 4] {
  [0, 0, 0, (if change.other_address { 4 } else { 0 }) | (if change.other_port { 2 } else { 0 })]
}

pub table ErrorCode | hundreds: u8 | rest: u8 | reason: Str {
  bad_request       | 4            | 0        | "Bad Request"
  unknown_attribute | 4            | 20       | "Unknown Attribute"
}

// Encodes the value of an ERROR-CODE.
pub fn encode_error(code: ErrorCode) -> List<u8> {
  var value: List<u8> = [0, 0, code.hundreds, code.rest]
  value.extend(code.reason)
  value
}

// Encodes the value of an UNKNOWN-ATTRIBUTES.
pub fn encode_type_numbers(type_numbers: [u16]) -> List<u8> {
  claim result.size == 2 * type_numbers.size
  claim every i in 0..type_numbers.size { result.be16(2 * i) == type_numbers[i] }

  var value = List<u8>()
  for type_number in type_numbers { value.put_be16(type_number) }
  value
}
