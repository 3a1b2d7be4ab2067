// Reads the record of what one socket sent and received, which has a line for each datagram:
//
//     local 192.168.1.20:40000
//     sent 198.51.100.1:3478 000100002112a442…
//     received 198.51.100.1:3478 0101000c2112a442…
import addr { Endpoint }
import /share/stun { Change }
import ./conflicts { Conflict, Settled }
import ./entry { BadLine }
import ./format
import ./matching { Reply, Requests, are_requests_in }

// Any datagram that the socket sent, since each one opens the router to its destination.
pub data Contact { line: Size, to: Endpoint }

pub data Ignored { line: Size, reason: Text }

// The lists are in the order of the lines.
pub type Saved {
  pub readonly lines: ProofOnly<List<List<u8>>> = proof_only([]),  // All that have been added.
  pub readonly line_count: Size = 0,
  pub readonly local: Endpoint? = none,
  pub readonly is_reused: Bool = false,  // The port may have had contacts that aren't in the file.
  pub readonly contacts: List<Contact> = [],
  pub readonly replies: List<Reply> = [],
  pub readonly ignored: List<Ignored> = [],
  requests: Requests = Map(),
  settled: Settled = Settled {},
}
  claim @line_count == @lines.size

  // These have just what the file has: nothing is made up, changed or left out.
  claim every own: Endpoint { (@local == own) == format.has_local(@lines, own) }
  claim @is_reused == any line in @lines { format.is_reused(line) }
  claim every contact: Contact {
    @contacts.has(contact) == format.has_contact(@lines, contact)
  }
  claim every reply: Reply {
    @replies.has(reply) == format.has_usable(@lines, @local, reply)
  }

  // No explanation combines replies that took different routes.
  claim every a in @replies {
    every b in @replies { format.may_share_a_route(a, b) }
  }

  // A datagram that was received is either used or listed as ignored, and never both.
  claim every line: Size {
    @ignored.any(each => each.line == line)
      == (1 <= line <= @lines.size
        and format.is_received(@lines[line - 1])
        and not @replies.any(reply => reply.line == line))
  }

  claim are_requests_in(@requests, @lines)
  claim @settled.is_true_of(@lines)

pub fn Saved.new() -> Saved {
  claim result.lines.is_empty()

  Saved {}
}

// The requests for a reply from another port or address that got nothing back, by the line on which
// each was first sent.
pub fn Saved.unanswered_changes(self) -> Map<Size, Change> {
  matching.unanswered_changes(@requests)
}

pub fn Saved.add_line(edit self, text: [u8]) fails BadLine | Conflict {
  claim succeeds
    == (format.may_follow(old @lines, text) and format.has_one_route(old @lines + [text], @local))
  claim @lines == if succeeds { old @lines + [text] } else { old @lines }

  parsed = entry.parse(text)
  settled = @settled.after(parsed)

  prove every reply in @replies { reply.line <= @line_count }
  line = Size.of(@line_count + 1) else panic("no file has 2^56 lines")
  match parsed {
    :blank => {}
    :local(own) => @local = own
    :reused => @is_reused = true
    :sent(server, datagram) => {
      @contacts.push(Contact { line, to: server })
      matching.add_request(edit @requests, line, server, datagram)
      prove are_requests_in(@requests, @lines + [text])
    }
    :received(sender, datagram) => {
      outcome = matching.judge(edit @requests, @local, line, sender, datagram)
      prove are_requests_in(@requests, @lines + [text])
      match outcome {
        :ignored(reason) => @ignored.push(Ignored { line, reason })
        :usable(reply) => {
          prove format.has_usable(@lines + [text], @local, reply)
          prove if @replies.first() is some(first) {
            format.has_usable(@lines + [text], @local, first)
          }

          conflicts.check_route(@replies, reply)
          @replies.push(reply)
        }
      }
    }
  }

  @settled = settled
  @line_count = line
  @lines = proof_only(@lines + [text])
  prove every reply: Reply {
    @replies.has(reply) == format.has_usable(@lines, @local, reply)
  }

  prove every a in @replies {
    every b in @replies { format.may_share_a_route(a, b) }
  }
}
