// Decides what to send back for a datagram. Nothing here waits or remembers a caller.
import addr { Endpoint }
import /share/stun { AttributeType, Message, MessageType }

// Returns none for anything but a binding request. Two servers that answered each other's replies
// or errors would never stop.
pub fn respond(datagram: [u8], source: Endpoint) -> List<u8>? {
  request = stun.parse(datagram) catch _ { return none }
  if request.type_number != MessageType.binding_request.number { return none }

  unknown = unknown_types(request)
  if not unknown.is_empty() { return name_unknown(request, unknown) }
  reflect(request, source)
}

// Lists each type once, in ascending order.
fn unknown_types(request: Message) -> List<u16> {
  var types = request.attributes.map(each => each.type_number).filter(stun.is_required_but_unknown)
  types.sort()
  types.dedup()
  types
}

fn name_unknown(request: Message, types: [u16]) -> List<u8> {
  code = stun.attribute(AttributeType.error_code.number, stun.encode_error(:unknown_attribute))
  names = stun.attribute(AttributeType.unknown_attributes.number, stun.encode_type_numbers(types))
  encode_reply(request, :binding_error, code + names)
}

fn reflect(request: Message, source: Endpoint) -> List<u8> {
  address = stun.encode_address(source, request.id)
  attributes = stun.attribute(AttributeType.xor_mapped_address.number, address)
  encode_reply(request, :binding_success, attributes)
}

// A caller that sends a checksum may need one to tell STUN from its other traffic.
fn encode_reply(request: Message, message_type: MessageType, attributes: [u8]) -> List<u8> {
  stun.encode(message_type, request.id, attributes, request.value_of(:fingerprint) is not none)
}
