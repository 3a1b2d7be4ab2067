// Matches each datagram that was received to its request, and decides whether it can be used.
import addr { Endpoint }
import /share/addresses { is_internal, is_same_network }
import /share/stun { Change, MessageType, TransactionId }
import ./entry { unmapped }
import ./format

// A usable reply. `server` is where its request went, and `sender` is where it came from. The
// request was first sent on the line `asked_at`, so it crossed the router between there and `line`.
pub data Reply { line: Size, asked_at: Size, server: Endpoint, sender: Endpoint, seen_as: Endpoint }

pub type Request {
  line: Size,
  server: Endpoint,
  change: Change,
  went_elsewhere_too: Bool = false,
  is_answered: Bool = false,
}

pub type Requests = Map<TransactionId, Request>

pub spec fn are_requests_in(requests: Requests, lines: [[u8]]) -> Bool {
  every id: TransactionId {
    if requests.get(id) is some(request) {
      format.is_first_asked(lines, id, request.line, request.server)
        and request.went_elsewhere_too
          == format.asks_elsewhere(lines, lines.size, id, request.server)
    } else {
      every line in lines { format.server_asked(line, id) is none }
    }
  }
}

pub fn add_request(edit requests: Requests, line: Size, server: Endpoint, datagram: [u8]) {
  message = stun.parse(datagram) catch _ { return }  // The socket may carry other traffic too.
  if message.type_number != MessageType.binding_request.number { return }

  change = message.change() else Change {}
  edit request = requests.get_or_insert(message.id, Request { line, server, change })
  if request.server != server { request.went_elsewhere_too = true }
}

pub fn unanswered_changes(requests: Requests) -> Map<Size, Change> {
  unanswered =
    requests.values().filter(request => request.change != Change {} and not request.is_answered)
  Map.of(unanswered, request => (request.line, request.change))
}

pub type Outcome = usable(Reply) | ignored(reason: Text)

// Decides whether a datagram that was received can be used, and marks any request that it answers.
pub inline fn judge(
  edit requests: Requests,
  local: Endpoint?,
  line: Size,
  sender: Endpoint,
  datagram: [u8],
) -> Outcome {
  reply = read_reply(edit requests, local, line, sender, datagram) catch e {
    return match e {
      stun.Malformed(malformed) => :ignored(malformed.message)
      Unusable(unusable) => :ignored(unusable.message)
    }
  }

  :usable(reply)
}

table Unusable | message: Str {
  not_success  | "it isn't a successful binding reply"
  unrequested  | "it answers no earlier request"
  ambiguous    | "its transaction identifier was sent to more than one server"
  no_address   | "it has no valid XOR-MAPPED-ADDRESS"
  maybe_inside | "the server may be on this side of the router"
}

fn read_reply(
  edit requests: Requests,
  local: Endpoint?,
  line: Size,
  sender: Endpoint,
  datagram: [u8],
) -> Reply {
  claim if succeeds { result.line == line }
  claim if succeeds {
    format.shows(datagram, result.seen_as) and format.is_from_outside(result, local)
  }

  message = stun.parse(datagram)
  edit request = requests.get(message.id) else fail Unusable.unrequested
  request.is_answered = true
  if message.type_number != MessageType.binding_success.number { fail Unusable.not_success }
  if request.went_elsewhere_too { fail Unusable.ambiguous }

  value = message.value_of(:xor_mapped_address) else fail Unusable.no_address
  seen_as = unmapped(stun.decode_address(value, message.id) else fail Unusable.no_address)
  if may_be_inside(request.server, seen_as, local) { fail Unusable.maybe_inside }
  Reply { line, asked_at: request.line, server: request.server, sender, seen_as }
}

// A server on the device, or on its own network, says nothing about its router.
fn may_be_inside(server: Endpoint, seen_as: Endpoint, local: Endpoint?) -> Bool {
  if is_same_network(server.address, seen_as.address) { return true }

  // A private server may be beyond a router on a test bench, but only translation shows that.
  if is_internal(server.address) { return local is none or local == seen_as }
  is_internal(seen_as.address)
}
