// Decides what to send back for a datagram. Nothing here waits or remembers a caller.
import addr { Endpoint }
import /share/rfc
import /share/stun { AttributeType, Message, MessageType }

pub data Reply { bytes: List<u8>, from_other_port: Bool = false }

spec fn is_refused(request: [u8], type_number: u16) -> Bool {
  rfc.requires_unknown(request, type_number)
    or (type_number == 3 and rfc.wants_other_address(request))
}

spec fn can_honor(request: [u8]) -> Bool {
  not rfc.has_bad_change(request) and every t: u16 { not is_refused(request, t) }
}

// Returns none for anything but a binding request. Two servers that answered each other's replies
// or errors would never stop.
pub fn respond(datagram: [u8], source: Endpoint) -> Reply? {
  claim never panics

  // Just the intact requests are answered, each with its own transaction identifier.
  claim (result is not none) == rfc.is_binding_request(datagram)
  claim if result is some(reply) { rfc.has_same_id(reply.bytes, datagram) }

  // The reply is intact too, and it has a checksum just if the request has one.
  claim if result is some(reply) {
    rfc.is_intact(reply.bytes) and rfc.has_fingerprint(reply.bytes) == rfc.has_fingerprint(datagram)
  }

  // Two servers can't be made to answer each other.
  claim if result is some(reply) { not rfc.is_binding_request(reply.bytes) }

  // The reply has the request's source, or else it's an error that names just what was refused.
  claim if result is some(reply) {
    if can_honor(datagram) {
      rfc.reflects(reply.bytes, source) and rfc.told_address(reply.bytes) == source
    } else if any t: u16 { is_refused(datagram, t) } {
      rfc.is_error(reply.bytes, 420)
    } else {
      rfc.is_error(reply.bytes, 400)
    }
  }

  claim if result is some(reply) {
    every t: u16 { rfc.names_unknown(reply.bytes, t) == is_refused(datagram, t) }
  }

  // Only a success comes from the other port, and only on request.
  claim if result is some(reply) {
    reply.from_other_port == (can_honor(datagram) and rfc.wants_other_port(datagram))
  }

  // A forged request gains an attacker little.
  claim if result is some(reply) { reply.bytes.size <= datagram.size + 40 }

  request = stun.parse(datagram) catch _ { return none }
  if request.type_number != MessageType.binding_request.number { return none }

  // An error always comes from the port that was asked, so that the caller's router lets it in.
  refused = refused_types(request)
  if not refused.is_empty() { return Reply { bytes: name_refused(request, refused) } }
  change = request.change() else return Reply { bytes: bad_request(request) }
  Reply { bytes: reflect(request, source), from_other_port: change.other_port }
}

// Lists the attributes that the request requires and the server can't honor, each once and in
// ascending order. It has no other address to answer from, and if it ignored a request for that,
// the caller would think that its router lets in any host. RFC 5780 has it name CHANGE-REQUEST.
fn refused_types(request: Message) -> List<u16> {
  claim result.size <= request.attributes.size + 1
    and (result.is_empty() or request.attributes.size > 0)
  claim every t: u16 {
    result.has(t)
      == ((stun.first_value(request.attributes, t) is not none and stun.is_required_but_unknown(t))
        or (t == 3 and request.change() is some(change) and change.other_address))
  }

  var types = request.attributes.map(each => each.type_number).filter(stun.is_required_but_unknown)
  if request.change() is some(change) and change.other_address {
    types.push(AttributeType.change_request.number)
  }

  types.sort()
  types.dedup()
  types
}

spec fn is_reply_to(reply: [u8], request: Message) -> Bool {
  rfc.is_intact(reply)
    and reply[8..20] == request.id[..]
    and rfc.has_fingerprint(reply) == (stun.first_value(request.attributes, 0x8028) is not none)
}

fn name_refused(request: Message, types: [u16]) -> List<u8> {
  require types.size <= 16_384  // A message has no room for more attributes.
  claim is_reply_to(result, request) and rfc.is_error(result, 420)
  claim every t: u16 { rfc.names_unknown(result, t) == types.has(t) }
  claim result.size <= 60 + (2 * types.size + 3) / 4 * 4

  code = stun.attribute(AttributeType.error_code.number, stun.encode_error(:unknown_attribute))
  names = stun.attribute(AttributeType.unknown_attributes.number, stun.encode_type_numbers(types))
  encode_reply(request, :binding_error, code + names)
}

fn bad_request(request: Message) -> List<u8> {
  claim is_reply_to(result, request) and rfc.is_error(result, 400) and result.size <= 48
  claim every t: u16 { not rfc.names_unknown(result, t) }

  code = stun.attribute(AttributeType.error_code.number, stun.encode_error(:bad_request))
  encode_reply(request, :binding_error, code)
}

fn reflect(request: Message, source: Endpoint) -> List<u8> {
  claim is_reply_to(result, request) and rfc.reflects(result, source) and result.size <= 52

  address = stun.encode_address(source, request.id)
  attributes = stun.attribute(AttributeType.xor_mapped_address.number, address)
  encode_reply(request, :binding_success, attributes)
}

// A caller that sends a checksum may need one to tell STUN from its other traffic.
fn encode_reply(request: Message, message_type: MessageType, attributes: [u8]) -> List<u8> {
  stun.encode(message_type, request.id, attributes, request.value_of(:fingerprint) is not none)
}
