// Decides what to send back for a datagram. Nothing here waits or remembers a caller.
import addr { Endpoint }
import /share/rfc
import /share/stun { AttributeType, Change, Message, MessageType }

// `change` says where the reply has to leave from, counting from where its request was sent.
pub data Reply { bytes: List<u8>, change: Change = Change {} }

// On a server with two IP addresses, where a request was sent, and the other address and port.
pub data Places { asked: Endpoint, other: Endpoint }

fn Places.origin(self, change: Change) -> Endpoint {
  Endpoint {
    address: if change.other_address { @other.address } else { @asked.address },
    port: if change.other_port { @other.port } else { @asked.port },
  }
}

spec fn is_refused(request: [u8], type_number: u16, places: Places?) -> Bool {
  rfc.requires_unknown(request, type_number)
    or (type_number == 3 and rfc.wants_other_address(request) and places is none)
}

spec fn can_honor(request: [u8], places: Places?) -> Bool {
  not rfc.has_bad_change(request) and every t: u16 { not is_refused(request, t, places) }
}

spec fn are_ipv4(source: Endpoint, places: Places) -> Bool {
  source.address is :v4(_) and places.asked.address is :v4(_) and places.other.address is :v4(_)
}

// Returns none for anything but a binding request. Two servers that answered each other's replies
// or errors would never stop. `places` is none if the server has no second IP address.
pub fn respond(datagram: [u8], source: Endpoint, places: Places? = none) -> Reply? {
  claim never panics

  // Just the intact requests are answered, each with its own transaction identifier.
  claim (result is not none) == rfc.is_binding_request(datagram)
  claim if result is some(reply) { rfc.has_same_id(reply.bytes, datagram) }

  // The reply is intact too, and it has a checksum just if the request has one.
  claim if result is some(reply) {
    rfc.is_intact(reply.bytes) and rfc.has_fingerprint(reply.bytes) == rfc.has_fingerprint(datagram)
  }

  // Two servers can't be made to answer each other.
  claim if result is some(reply) { not rfc.is_binding_request(reply.bytes) }

  // The reply has the request's source, or else it's an error that names just what was refused.
  claim if result is some(reply) {
    if can_honor(datagram, places) {
      rfc.told_address(reply.bytes) == source and rfc.leads_with_address(reply.bytes)
    } else if any t: u16 { is_refused(datagram, t, places) } {
      rfc.is_error(reply.bytes, 420)
    } else {
      rfc.is_error(reply.bytes, 400)
    }
  }

  claim if result is some(reply) {
    every t: u16 {
      rfc.names_unknown(reply.bytes, t) == is_refused(datagram, t, places)
    }
  }

  // Only a success comes from the other address or port, and only on request.
  claim if result is some(reply) {
    is_success = can_honor(datagram, places)
    reply.change.other_address == (is_success and rfc.wants_other_address(datagram))
      and reply.change.other_port == (is_success and rfc.wants_other_port(datagram))
  }

  // With two addresses, a success says where it comes from, and gives the other address and port.
  // No other reply says either.
  claim if result is some(reply) {
    if places is some(Places { asked, other }) and can_honor(datagram, places) {
      rfc.other_address(reply.bytes) == other
        and rfc.response_origin(reply.bytes) is some(origin)
        and origin.address == (if reply.change.other_address { other } else { asked }).address
        and origin.port == (if reply.change.other_port { other } else { asked }).port
    } else {
      names_no_places(reply.bytes)
    }
  }

  // A forged request gains an attacker little.
  claim if result is some(reply) {
    is_long = places is some(both) and can_honor(datagram, places) and not are_ipv4(source, both)
    reply.bytes.size <= datagram.size + if is_long { 72 } else { 40 }
  }

  request = stun.parse(datagram) catch _ { return none }
  if request.type_number != MessageType.binding_request.number { return none }

  // An error always comes from where the request was sent, so that the caller's router lets it in.
  refused = refused_types(request, has_other_address: places is not none)
  if not refused.is_empty() { return Reply { bytes: name_refused(request, refused) } }
  change = request.change() else return Reply { bytes: bad_request(request) }
  Reply { bytes: reflect(request, source, places, change), change }
}

// Lists the attributes that the request requires and the server can't honor, each once and in
// ascending order. If it has no other address to answer from, and ignored a request for that, the
// caller would think that its router lets in any host. RFC 5780 has it name CHANGE-REQUEST.
fn refused_types(request: Message, has_other_address: Bool) -> List<u16> {
  claim result.size <= request.attributes.size + 1
    and (result.is_empty() or request.attributes.size > 0)
  claim every t: u16 {
    result.has(t)
      == ((stun.first_value(request.attributes, t) is not none and stun.is_required_but_unknown(t))
        or (t == 3
          and not has_other_address
          and request.change() is some(change)
          and change.other_address))
  }

  var types = request.attributes.map(each => each.type_number).filter(stun.is_required_but_unknown)
  if not has_other_address and request.change() is some(change) and change.other_address {
    types.push(AttributeType.change_request.number)
  }

  types.sort()
  types.dedup()
  types
}

spec fn is_reply_to(reply: [u8], request: Message) -> Bool {
  rfc.is_intact(reply)
    and reply[8..20] == request.id[..]
    and rfc.has_fingerprint(reply) == (stun.first_value(request.attributes, 0x8028) is not none)
}

spec fn names_no_places(reply: [u8]) -> Bool {
  rfc.value_from(reply, 20, 0x802b) is none and rfc.value_from(reply, 20, 0x802c) is none
}

fn name_refused(request: Message, types: [u16]) -> List<u8> {
  require types.size <= 16_384  // A message has no room for more attributes.
  claim is_reply_to(result, request) and rfc.is_error(result, 420) and names_no_places(result)
  claim every t: u16 { rfc.names_unknown(result, t) == types.has(t) }
  claim result.size <= 60 + (2 * types.size + 3) / 4 * 4

  code = stun.attribute(AttributeType.error_code.number, stun.encode_error(:unknown_attribute))
  names = stun.attribute(AttributeType.unknown_attributes.number, stun.encode_type_numbers(types))
  encode_reply(request, :binding_error, code + names)
}

fn bad_request(request: Message) -> List<u8> {
  claim is_reply_to(result, request) and rfc.is_error(result, 400) and result.size <= 48
  claim every t: u16 { not rfc.names_unknown(result, t) }
  claim names_no_places(result)

  code = stun.attribute(AttributeType.error_code.number, stun.encode_error(:bad_request))
  encode_reply(request, :binding_error, code)
}

fn reflect(request: Message, source: Endpoint, places: Places?, change: Change) -> List<u8> {
  claim is_reply_to(result, request)
  claim rfc.told_address(result) == source and rfc.leads_with_address(result)
  claim if places is some(both) {
    rfc.response_origin(result) == both.origin(change)
      and rfc.other_address(result) == both.other
      and result.size
        <= (if are_ipv4(source, both) { 56 } else { 92 })
          + (if rfc.has_fingerprint(result) { 8 } else { 0 })
  } else {
    names_no_places(result) and result.size <= 52
  }

  reflection =
    stun.attribute(AttributeType.xor_mapped_address.number, stun.encode_address(source, request.id))
  both = places else return encode_reply(request, :binding_success, reflection)
  origin = plain_address(:response_origin, both.origin(change))
  other = plain_address(:other_address, both.other)
  reply = encode_reply(request, :binding_success, concat([reflection, origin, other]))
  proof places_are_found(reply, reflection, origin, other)
  reply
}

spec fn is_attribute(bytes: [u8], type_number: u16) -> Bool {
  bytes.size % 4 == 0 and rfc.word(bytes, 0) == type_number and rfc.word(bytes, 2) == bytes.size - 4
}

// A caller that walks these three attributes of a reply finds the last two.
proof fn places_are_found(reply: [u8], reflection: [u8], origin: [u8], other: [u8]) {
  spec attributes = reflection + origin + other

  require is_attribute(reflection, 0x0020),
    is_attribute(origin, 0x802b),
    is_attribute(other, 0x802c)
  require 20 + attributes.size <= reply.size and reply[20..20 + attributes.size] == attributes

  claim stun.are_whole(attributes, 0)
  claim rfc.value_from(reply, 20, 0x802b) == origin[4..]
  claim rfc.value_from(reply, 20, 0x802c) == other[4..]

  spec (second, third) = (reflection.size, reflection.size + origin.size)
  prove rfc.after(attributes, 0) == second
    and rfc.after(attributes, second) == third
    and rfc.after(attributes, third) == attributes.size
  prove rfc.after(reply, 20) == 20 + second and rfc.after(reply, 20 + second) == 20 + third
  prove rfc.value_from(reply, 20 + second, 0x802b) == origin[4..]
  prove rfc.value_from(reply, 20 + third, 0x802c) == other[4..]
}

fn plain_address(attribute_type: AttributeType, endpoint: Endpoint) -> List<u8> {
  claim result.size == if endpoint.address is :v4(_) { 12 } else { 24 }
  claim rfc.word(result, 0) == attribute_type.number and rfc.word(result, 2) == result.size - 4
  claim rfc.plain_address_in(result[4..]) == endpoint

  stun.attribute(attribute_type.number, stun.encode_plain_address(endpoint))
}

// A caller that sends a checksum may need one to tell STUN from its other traffic.
fn encode_reply(request: Message, message_type: MessageType, attributes: [u8]) -> List<u8> {
  stun.encode(message_type, request.id, attributes, request.value_of(:fingerprint) is not none)
}
