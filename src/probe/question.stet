// What `probe` asks, and what it takes for an answer. Nothing here waits or sends.
import addr { Endpoint }
import /share/rfc
import /share/stun { AttributeType, Change, MessageType, TransactionId }

pub data Question { to: Endpoint, change: Change = Change {} }

// Whether the datagram is a request with this identifier, for just this change.
pub spec fn asks_for(datagram: [u8], change: Change, id: [u8]) -> Bool {
  rfc.is_binding_request(datagram)
    and datagram[8..20] == id
    and not rfc.has_bad_change(datagram)
    and rfc.wants_other_address(datagram) == change.other_address
    and rfc.wants_other_port(datagram) == change.other_port
}

// A plain request has no CHANGE-REQUEST, which a server needn't understand.
pub fn request(change: Change, id: TransactionId) -> List<u8> {
  claim asks_for(result, change, id)

  if change == Change {} { return stun.encode(:binding_request, id, [], false) }
  attribute = stun.attribute(AttributeType.change_request.number, stun.encode_change(change))
  stun.encode(:binding_request, id, attribute, false)
}

pub type Answer = success(datagram: List<u8>) | error

// Returns none unless the datagram is an intact success or error with this identifier.
pub fn read_answer(datagram: [u8], id: TransactionId) -> Answer? {
  spec is_ours = rfc.is_intact(datagram) and datagram[8..20] == id[..]
  claim (result is some(:success(_))) == (is_ours and rfc.word(datagram, 0) == 0x0101)
  claim (result is some(:error)) == (is_ours and rfc.word(datagram, 0) == 0x0111)
  claim if result is some(:success(bytes)) { bytes == datagram }

  message = stun.parse(datagram) catch _ { return none }
  if message.id != id { return none }
  if message.type_number == MessageType.binding_error.number { return :error }
  if message.type_number == MessageType.binding_success.number { :success(datagram) } else { none }
}
