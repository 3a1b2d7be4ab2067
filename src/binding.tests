import /share/samples { endpoint, hex, message, request, rfc_request }

fn caller() -> Endpoint { endpoint("192.0.2.1:32853") }

// Returns the reply, which has to come from the port that was asked.
fn plain_reply(datagram: [u8]) -> List<u8> {
  reply = respond(datagram, caller()) else panic("there's no reply")
  expect reply.change == Change {}
  reply.bytes
}

const reflection = "0020 0008 0001a147 e112a643"
const error_420 = "0009 0015 00000414 556e6b6e 6f776e20 41747472 69627574 65000000"

test "a request is told its source" { expect plain_reply(request()) == message("0101", reflection) }

test "an indication, a reply, an error or another method gets no reply" {
  expect respond(message(each("0011", "0101", "0111", "0003")), caller()) is none
}

test "optional attributes and credentials are ignored" {
  attributes = each("8000 0000", "ffff 0001 61000000", "0006 0003 616e6e00")
  expect plain_reply(request(attributes)) == message("0101", reflection)
}

test "an address in the request doesn't change the answer" {
  expect plain_reply(request("0020 0008 00010000 00000000")) == message("0101", reflection)
}

test "an unknown required attribute is named in an error" {
  name = each("0000", "0002", "0024", "0027", "7fff")
  expect plain_reply(request("{name} 0001 61000000"))
    == message("0111", "{error_420} 000a 0002 {name} 0000")
}

test "each unknown required attribute is named once" {
  expect plain_reply(request("7001 0000 8022 0000 0024 0000 7001 0000"))
    == message("0111", "{error_420} 000a 0004 0024 7001")
}

// These checksums were worked out with zlib.
test "a request with a checksum gets a reply with one" {
  expect plain_reply(request("8028 0004 fdf6ae02"))
    == message("0101", "{reflection} 8028 0004 7d281f59")
  expect plain_reply(rfc_request())
    == message("0111", "{error_420} 000a 0002 0024 0000 8028 0004 bd47dc87")
}

test "a request with a wrong checksum gets no reply, not even an error" {
  expect respond(request("{each("", "7001 0000")} 8028 0004 00000000"), caller()) is none
}

test "a request for the other port is answered from there" {
  expect respond(request("0003 0004 {each("00000002", "fffffffb")}"), caller())
    == Reply { bytes: message("0101", reflection), change: Change { other_port: true } }
}

test "a request for no change is answered from the same port" {
  attributes =
    each("0003 0004 00000000", "0003 0004 fffffff9", "0003 0004 00000000 0003 0004 00000002")
  expect plain_reply(request(attributes)) == message("0101", reflection)
}

test "a request for another address is refused by name" {
  expect plain_reply(request("0003 0004 {each("00000004", "00000006")}"))
    == message("0111", "{error_420} 000a 0002 0003 0000")
}

test "an unknown attribute is named whatever change is asked for" {
  expect plain_reply(request("{each("0003 0004 00000002", "0003 0000")} 7001 0000"))
    == message("0111", "{error_420} 000a 0002 7001 0000")
  expect plain_reply(request("7001 0000 0003 0004 00000004"))
    == message("0111", "{error_420} 000a 0004 0003 7001")
}

test "a change of the wrong size is a bad request" {
  expect plain_reply(
    request(each("0003 0000", "0003 0003 00000002", "0003 0008 00000002 00000002"))
  ) == message("0111", "0009 000f 00000400 42616420 52657175 65737400")
}

test "every reply is intact, and isn't itself answered" (
  attributes: List<(u16, List<u8>)>,
  id: stun.TransactionId,
  has_fingerprint: Bool,
  source: Endpoint,
  places: Places?,
) {
  body = attributes.flat_map(((type_number, value)) => stun.attribute(type_number, value))
  reply = respond(stun.encode(:binding_request, id, body, has_fingerprint), source, places) else {
    expect attributes.any(((type_number, _)) => type_number == 0x8028)
    return
  }

  parsed = stun.parse(reply.bytes)
  expect parsed.id == id and (parsed.value_of(:fingerprint) is not none) == has_fingerprint
  expect respond(reply.bytes, source, places) is none
}

fn places_at(asked: Str, other: Str) -> Places {
  Places { asked: endpoint(asked), other: endpoint(other) }
}

test "with two addresses, a success says where it's from, and gives the other address" {
  header = "2112a442 0102030405060708090a0b0c"
  places = places_at("127.0.0.1:3478", "127.0.0.2:3479")
  expect respond(hex("00010000 {header}"), endpoint("127.0.0.9:40000"), places) == Reply {
    bytes: hex(
      "01010024 {header} 002000080001bd525e12a44b 802b000800010d967f000001 802c000800010d977f000002"
    ),
  }
}

test "over IPv6, that success is 72 bytes larger than its request" {
  places = places_at("[2001:db8::1]:3478", "[2001:db8::2]:3479")
  (attributes, size) = each(("", 92), ("8028 0004 fdf6ae02", 100))
  expect respond(request(attributes), endpoint("[2001:db8:7::7]:40000"), places)?.bytes.size == size
}

test "with two addresses, a success changes just what it's asked to" {
  (flags, change, origin) = each(
    ("fffffff9", Change {}, "0d96 7f000002"),
    ("00000002", Change { other_port: true }, "0d97 7f000002"),
    ("00000004", Change { other_address: true }, "0d96 7f000001"),
    ("00000006", Change { other_address: true, other_port: true }, "0d97 7f000001"),
  )
  bytes = message("0101", "{reflection} 802b 0008 0001 {origin} 802c 0008 0001 0d97 7f000001")
  places = places_at("127.0.0.2:3478", "127.0.0.1:3479")
  expect respond(request("0003 0004 {flags}"), caller(), places) == Reply { bytes, change }
}

test "with two addresses, an error doesn't refuse the change, and doesn't make it" {
  places = places_at("127.0.0.2:3479", "127.0.0.1:3478")
  expect respond(request("0003 0004 00000006 7fff 0000"), caller(), places)
    == Reply { bytes: message("0111", "{error_420} 000a 0002 7fff 0000") }

  too_short = request("0003 0003 00000006")
  expect respond(too_short, caller(), places) == Reply { bytes: plain_reply(too_short) }
}
