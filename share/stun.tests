import ./samples { endpoint, hex, message, request, rfc_reply, rfc_request, sample_id }

test "a header gives the type and the transaction identifier" {
  parsed = parse(request())
  expect parsed.type_number == 1 and parsed.id == sample_id
}

test "a datagram with a bad header is malformed" {
  expect parse(request()[..each(0..20)]) fails :not_stun
  expect parse(message(each("4001", "8001"))) fails :not_stun
  expect parse(concat([hex("0001 0000 2112a443"), sample_id])) fails :not_stun
  expect parse(request() + hex("80220000")) fails :wrong_length
  expect parse(request("80220000")[..20]) fails :wrong_length
  expect parse(request("802200010a")) fails :wrong_length
}

test "an attribute is padded to a multiple of four bytes" {
  expect attribute(0x8022, "") == hex("8022 0000")
  expect attribute(0x8022, "a") == hex("8022 0001 61000000")
  expect attribute(0x8022, "abcd") == hex("8022 0004 61626364")
}

test "addresses are encoded as in RFC 5769" {
  expect encode_address(endpoint("192.0.2.1:32853"), sample_id) == hex("0001a147 e112a643")
  expect encode_address(endpoint("[2001:db8:1234:5678:11:2233:4455:6677]:32853"), sample_id)
    == hex("0002a147 0113a9fa a5d3f179 bc25f4b5 bed2b9d9")
}

test "an attribute's padding is skipped, whatever it holds" {
  datagram = request("8022 0001 61ffffff  0024 0000  8023 0006 01020304 05060024")
  attributes = parse(datagram).attributes
  expect attributes.map(each => each.type_number) == [0x8022, 0x0024, 0x8023]
  expect attributes.map(each => copy each.value) == [hex("61"), [], hex("010203040506")]
}

test "an attribute can't run past the end" {
  expect parse(
    request(each("8022 0001", "8022 0005 61626364", "8022 0000 8022 ffff"))
  ) fails :attribute_overrun
}

test "attributes read back as they were written" (written: List<(u16, List<u8>)>) {
  body = written.flat_map(((type_number, value)) => attribute(type_number, value))
  datagram = encode(:binding_request, sample_id, body, has_fingerprint: false)
  if written.any(((type_number, _)) => type_number == 0x8028) {
    expect parse(datagram) fails :bad_fingerprint  // A generated checksum won't be the right one.
    return
  }

  expect parse(datagram).attributes.map(each => (each.type_number, copy each.value)) == written
}

test "the checksums of RFC 5769 are accepted" {
  expect parse(rfc_request()).attributes.size == 6
  expect parse(rfc_reply()).attributes.size == 4
}

test "a checksum is written as in RFC 5769" {
  reply = rfc_reply()
  expect encode(:binding_success, sample_id, reply[20..reply.size - 8], true) == reply
}

test "a damaged identifier, value, padding or checksum is noticed" {
  var datagram = rfc_request()
  datagram[each(8, 19, 24, 73, 99, 104, 107)] ^= each(0x01, 0x80)
  expect parse(datagram) fails :bad_fingerprint
}

test "a checksum has to be four bytes long, and last" {
  expect parse(request(each("8028 0000", "8028 0008 00000000 00000000"))) fails :bad_fingerprint

  // This one is right for the bytes before it.
  header = request("8028 0004 00000000 8022 0000")[..20]
  expect parse(concat([
    header,
    attribute(0x8028, checksum(header).be_bytes()),
    hex("8022 0000"),
  ])) fails :bad_fingerprint
}

test "addresses are decoded as in RFC 5769" {
  expect decode_address(hex("0001a147 e112a643"), sample_id) == endpoint("192.0.2.1:32853")
  expect decode_address(hex("0002a147 0113a9fa a5d3f179 bc25f4b5 bed2b9d9"), sample_id)
    == endpoint("[2001:db8:1234:5678:11:2233:4455:6677]:32853")
}

test "an address needs a known family, and the size that goes with it" {
  value = hex(each("", "0001", "0001a147", "0002a147 e112a643", "0003a147 e112a643"))
  expect decode_address(value, sample_id) is none
}

test "a plain address isn't masked" {
  expect encode_plain_address(endpoint("127.0.0.2:3479")) == hex("00010d97 7f000002")
  expect encode_plain_address(endpoint("[2001:db8::2]:3478"))
    == hex("00020d96 20010db8 00000000 00000000 00000002")
}
