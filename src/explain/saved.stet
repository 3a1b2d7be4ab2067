// Reads the record of what one socket sent and received, which has a line for each datagram:
//
//     local 192.168.1.20:40000
//     sent 198.51.100.1:3478 000100002112a442…
//     received 198.51.100.1:3478 0101000c2112a442…
import addr { Endpoint }
import /share/addresses { is_internal, is_same_network }
import /share/stun { Change, MessageType, TransactionId }
import ./conflicts { Conflict, Settled }
import ./entry { BadLine, unmapped }
import ./format

// A usable reply. `server` is where its request went, and `sender` is where it came from. The
// request was first sent on the line `asked_at`, so it crossed the router between there and `line`.
pub data Reply { line: Size, asked_at: Size, server: Endpoint, sender: Endpoint, seen_as: Endpoint }

// Any datagram that the socket sent, since each one opens the router to its destination.
pub data Contact { line: Size, to: Endpoint }

pub data Ignored { line: Size, reason: Text }

type Request {
  line: Size,
  server: Endpoint,
  change: Change,
  went_elsewhere_too: Bool = false,
  is_answered: Bool = false,
}

// The lists are in the order of the lines.
pub type Saved {
  pub readonly lines: ProofOnly<List<List<u8>>> = proof_only([]),  // All that have been added.
  pub readonly line_count: Size = 0,
  pub readonly local: Endpoint? = none,
  pub readonly is_reused: Bool = false,  // The port may have had contacts that aren't in the file.
  pub readonly contacts: List<Contact> = [],
  pub readonly replies: List<Reply> = [],
  pub readonly ignored: List<Ignored> = [],
  requests: Requests = Map(),
  settled: Settled = Settled {},
}
  claim @line_count == @lines.size

  // These have just what the file has: nothing is made up, changed or left out.
  claim every own: Endpoint { (@local == own) == format.has_local(@lines, own) }
  claim @is_reused == any line in @lines { format.is_reused(line) }
  claim every contact: Contact {
    @contacts.has(contact) == format.has_contact(@lines, contact)
  }
  claim every reply: Reply {
    @replies.has(reply) == format.has_usable(@lines, @local, reply)
  }

  // No explanation combines replies that took different routes.
  claim every a in @replies {
    every b in @replies { format.may_share_a_route(a, b) }
  }

  // A datagram that was received is either used or listed as ignored, and never both.
  claim every line: Size {
    @ignored.any(each => each.line == line)
      == (1 <= line <= @lines.size
        and format.is_received(@lines[line - 1])
        and not @replies.any(reply => reply.line == line))
  }

  claim are_requests_in(@requests, @lines)
  claim @settled.is_true_of(@lines)

type Requests = Map<TransactionId, Request>

spec fn are_requests_in(requests: Requests, lines: [[u8]]) -> Bool {
  every id: TransactionId {
    if requests.get(id) is some(request) {
      format.is_first_asked(lines, id, request.line, request.server)
        and request.went_elsewhere_too
          == format.asks_elsewhere(lines, lines.size, id, request.server)
    } else {
      every line in lines { format.server_asked(line, id) is none }
    }
  }
}

pub fn Saved.new() -> Saved {
  claim result.lines.is_empty()

  Saved {}
}

// The requests for a reply from another port or address that got nothing back, by the line on which
// each was first sent.
pub fn Saved.unanswered_changes(self) -> Map<Size, Change> {
  unanswered =
    @requests.values().filter(request => request.change != Change {} and not request.is_answered)
  Map.of(unanswered, request => (request.line, request.change))
}

pub fn Saved.add_line(edit self, text: [u8]) fails BadLine | Conflict {
  claim succeeds
    == (format.may_follow(old @lines, text) and format.has_one_route(old @lines + [text], @local))
  claim @lines == if succeeds { old @lines + [text] } else { old @lines }

  parsed = entry.parse(text)
  settled = @settled.after(parsed)

  prove every reply in @replies { reply.line <= @line_count }
  line = Size.of(@line_count + 1) else panic("no file has 2^56 lines")
  match parsed {
    :blank => {}
    :local(own) => @local = own
    :reused => @is_reused = true
    :sent(server, datagram) => {
      @contacts.push(Contact { line, to: server })
      add_request(edit @requests, line, server, datagram)
      prove are_requests_in(@requests, @lines + [text])
    }
    :received(sender, datagram) => {
      usable: Reply? = read_reply(edit @requests, @local, line, sender, datagram) catch e {
        reason = match e {
          stun.Malformed(malformed) => malformed.message
          Unusable(unusable) => unusable.message
        }

        @ignored.push(Ignored { line, reason })
        none
      }

      prove are_requests_in(@requests, @lines + [text])
      if usable is some(reply) {
        prove format.has_usable(@lines + [text], @local, reply)
        prove if @replies.first() is some(first) {
          format.has_usable(@lines + [text], @local, first)
        }

        conflicts.check_route(@replies, reply)
        @replies.push(reply)
      }
    }
  }

  @settled = settled
  @line_count = line
  @lines = proof_only(@lines + [text])
  prove every reply: Reply {
    @replies.has(reply) == format.has_usable(@lines, @local, reply)
  }

  prove every a in @replies {
    every b in @replies { format.may_share_a_route(a, b) }
  }
}

fn add_request(edit requests: Requests, line: Size, server: Endpoint, datagram: [u8]) {
  message = stun.parse(datagram) catch _ { return }  // The socket may carry other traffic too.
  if message.type_number != MessageType.binding_request.number { return }

  change = message.change() else Change {}
  edit request = requests.get_or_insert(message.id, Request { line, server, change })
  if request.server != server { request.went_elsewhere_too = true }
}

table Unusable | message: Str {
  not_success  | "it isn't a successful binding reply"
  unrequested  | "it answers no earlier request"
  ambiguous    | "its transaction identifier was sent to more than one server"
  no_address   | "it has no valid XOR-MAPPED-ADDRESS"
  maybe_inside | "the server may be on this side of the router"
}

fn read_reply(
  edit requests: Requests,
  local: Endpoint?,
  line: Size,
  sender: Endpoint,
  datagram: [u8],
) -> Reply {
  claim if succeeds { result.line == line }
  claim if succeeds {
    format.shows(datagram, result.seen_as) and format.is_from_outside(result, local)
  }

  message = stun.parse(datagram)
  edit request = requests.get(message.id) else fail Unusable.unrequested
  request.is_answered = true
  if message.type_number != MessageType.binding_success.number { fail Unusable.not_success }
  if request.went_elsewhere_too { fail Unusable.ambiguous }

  value = message.value_of(:xor_mapped_address) else fail Unusable.no_address
  seen_as = unmapped(stun.decode_address(value, message.id) else fail Unusable.no_address)
  if may_be_inside(request.server, seen_as, local) { fail Unusable.maybe_inside }
  Reply { line, asked_at: request.line, server: request.server, sender, seen_as }
}

// A server on the device, or on its own network, says nothing about its router.
fn may_be_inside(server: Endpoint, seen_as: Endpoint, local: Endpoint?) -> Bool {
  if is_same_network(server.address, seen_as.address) { return true }

  // A private server may be beyond a router on a test bench, but only translation shows that.
  if is_internal(server.address) { return local is none or local == seen_as }
  is_internal(seen_as.address)
}
