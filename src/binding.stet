// Decides what to send back for a datagram. Nothing here waits or remembers a caller.
import addr { Endpoint }
import /share/stun { AttributeType, MessageType }

// Returns none for anything but a binding request. Two servers that answered each other's replies
// or errors would never stop.
pub fn respond(datagram: [u8], source: Endpoint) -> List<u8>? {
  request = stun.parse(datagram) catch _ { return none }
  if request.type_number != MessageType.binding_request.number { return none }

  address = stun.encode_address(source, request.id)
  attributes = stun.attribute(AttributeType.xor_mapped_address.number, address)
  stun.encode(:binding_success, request.id, attributes)
}
