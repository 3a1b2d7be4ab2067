// Works out how a router behaves, by ruling out each behavior that the replies contradict.
import addr { Addr, Endpoint }
import ./matching { Reply }
import ./saved { Contact, Saved }

// The classes of RFC 4787, by what a router takes notice of in the other end's address.
pub table Behavior    | heeds_address: Bool | heeds_port: Bool | title: Str {
  independent         | false               | false            | "endpoint-independent"
  by_address          | true                | false            | "address-dependent"
  by_address_and_port | true                | true             | "address-and-port-dependent"
}

// The endpoints that a router doesn't tell apart are in one group.
data Group { address: Addr?, port: u16? }

fn Behavior.group_of(self, remote: Endpoint) -> Group {
  Group {
    address: if @heeds_address { remote.address } else { none },
    port: if @heeds_port { remote.port } else { none },
  }
}

// The spec functions say which replies a router could have produced. They follow the words of
// RFC 4787, and don't use the columns above or `group_of`, so that they can judge those.
spec fn are_alike(behavior: Behavior, a: Endpoint, b: Endpoint) -> Bool {
  match behavior {
    :independent => true
    :by_address => a.address == b.address
    :by_address_and_port => a == b
  }
}

// A public address is only ever used for servers that the router doesn't tell apart.
spec fn never_shares(behavior: Behavior, replies: [Reply]) -> Bool {
  every i in 0..replies.size {
    every j in 0..replies.size {
      if replies[i].seen_as == replies[j].seen_as {
        are_alike(behavior, replies[i].server, replies[j].server)
      }
    }
  }
}

// Such servers have one public address at a time, and one that's been replaced doesn't come back.
// So of two addresses, each can't have been used before the other.
spec fn never_splits(behavior: Behavior, replies: [Reply]) -> Bool {
  every a in replies {
    every b in replies {
      every c in replies {
        every d in replies { not is_split(behavior, a, b, c, d) }
      }
    }
  }
}

// One address was used before the other by `a` and `b`, and after it by `c` and `d`.
spec fn is_split(behavior: Behavior, a: Reply, b: Reply, c: Reply, d: Reply) -> Bool {
  are_alike(behavior, a.server, b.server)
    and are_alike(behavior, a.server, c.server)
    and are_alike(behavior, a.server, d.server)
    and a.seen_as == d.seen_as
    and b.seen_as == c.seen_as
    and a.seen_as != b.seen_as
    and is_surely_before(a, b)
    and is_surely_before(c, d)
}

// Any datagram may be delayed or repeated, on either side of the router. So one request is only
// known to have crossed before another if it was answered before the other was first sent.
spec fn is_surely_before(a: Reply, b: Reply) -> Bool { a.line < b.asked_at }

// A datagram only gets in if the device had already sent one to a sender that's like it.
spec fn is_invited(behavior: Behavior, contacts: [Contact], reply: Reply) -> Bool {
  any contact in contacts {
    contact.line < reply.line and are_alike(behavior, contact.to, reply.sender)
  }
}

// Replies that a router with some behavior couldn't have produced.
pub type Objection =
  | one_mapping(Reply, Reply)                 // Two groups of servers saw one public address.
  | two_mappings(Reply, Reply, Reply, Reply)  // One group saw X before Y, and Y before X.
  | uninvited(Reply)                          // The device had sent nothing to the sender's group.

// Whether these replies are among the saved ones, and are enough to rule the behavior out.
spec fn Objection.refutes(self, behavior: Behavior, contacts: [Contact], replies: [Reply]) -> Bool {
  match self {
    :one_mapping(a, b) => replies.has(a)
      and replies.has(b)
      and a.seen_as == b.seen_as
      and not are_alike(behavior, a.server, b.server)
    :two_mappings(a, b, c, d) => replies.has(a)
      and replies.has(b)
      and replies.has(c)
      and replies.has(d)
      and is_split(behavior, a, b, c, d)
    :uninvited(reply) => replies.has(reply) and not is_invited(behavior, contacts, reply)
  }
}

// What's known about one side of a router: the objection to each behavior that's ruled out.
pub data Finding { objections: Map<Behavior, Objection> }

pub fn Finding.possible(self) -> List<Behavior> {
  Behavior.all.filter(behavior => not @objections.has(behavior))
}

// Returns what all of the behaviors that are still possible say. It's undetermined if they
// disagree, or if the replies contradict them all.
pub fn Finding.depends_on(self, part: Part) -> Conclusion {
  spec independent = not @objections.has(:independent)
  spec by_address = not @objections.has(:by_address)
  spec by_both = not @objections.has(:by_address_and_port)
  claim if part is :port {
    (result is :yes) == (by_both and not by_address and not independent)
      and (result is :no) == (not by_both and (by_address or independent))
  } else {
    (result is :yes) == (not independent and (by_address or by_both))
      and (result is :no) == (independent and not by_address and not by_both)
  }

  possible = @possible()
  may_be_yes = possible.any(behavior => behavior.heeds(part))
  may_be_no = possible.any(behavior => not behavior.heeds(part))
  if may_be_yes == may_be_no { :undetermined } else if may_be_yes { :yes } else { :no }
}

// Returns the behavior, if just one is possible.
pub fn Finding.verdict(self) -> Behavior? {
  claim every named: Behavior {
    (result == named)
      == every behavior: Behavior { @objections.has(behavior) == (behavior != named) }
  }

  if @possible() is [only] { only } else { none }
}

// A part of the other end's address, which a router may or may not take notice of.
pub type Part = port | address

pub type Conclusion = yes | no | undetermined

fn Behavior.heeds(self, part: Part) -> Bool {
  match part {
    :port => @heeds_port
    :address => @heeds_address
  }
}

// Finds how the router chooses a public address for a request.
pub fn mapping(replies: [Reply]) -> Finding {
  // A behavior is ruled out exactly when it couldn't have produced the replies.
  claim every behavior: Behavior {
    result.objections.has(behavior)
      != (never_shares(behavior, replies) and never_splits(behavior, replies))
  }

  claim every behavior, objection in result.objections {
    objection is not :uninvited(_) and objection.refutes(behavior, [], replies)
  }

  var objections = Map<Behavior, Objection>()
  for behavior in Behavior.all {
    objection =
      shared_mapping(behavior, replies) else split_mapping(behavior, replies) else continue
    objections[behavior] = objection
  }

  Finding { objections }
}

// The harm would be to rule out the behavior that the router really has. `crossed` has the replies
// in the order that their requests really crossed it, which the file doesn't show.
pub proof fn delays_never_rule_out_the_truth(behavior: Behavior, crossed: [Reply], kept: [Reply]) {
  // No request crossed before it was first sent, or after it was answered.
  require every j in 0..crossed.size {
    every i in 0..=j { crossed[i].asked_at <= crossed[j].line }
  }

  // The router may forget a mapping at any time, but it never goes back to an address that it left.
  require never_shares(behavior, crossed)
  require every k in 0..crossed.size {
    every j in 0..k {
      every i in 0..j {
        if crossed[i].seen_as == crossed[k].seen_as
            and are_alike(behavior, crossed[j].server, crossed[k].server) {
          crossed[j].seen_as == crossed[k].seen_as
        }
      }
    }
  }

  // The file has any of those replies, in any order.
  require every reply in kept { crossed.has(reply) }
  claim if mapping(kept) returns finding { not finding.objections.has(behavior) }
}

fn shared_mapping(behavior: Behavior, replies: [Reply]) -> Objection? {
  claim (result is none) == never_shares(behavior, replies)
  claim if result is some(objection) {
    objection is not :uninvited(_) and objection.refutes(behavior, [], replies)
  }

  var first_with = Map<Endpoint, Reply>()
  for at, reply in replies {
    invariant every address, first in first_with { first.seen_as == address and replies.has(first) }
    invariant every done in replies[..at] {
      first_with.get(done.seen_as) is some(first) and are_alike(behavior, first.server, done.server)
    }

    first = first_with.get_or_insert(reply.seen_as, reply)
    if behavior.group_of(first.server) != behavior.group_of(reply.server) {
      return :one_mapping(first, reply)
    }
  }

  none
}

// Two public addresses aren't enough, since any router may forget one mapping and make another. But
// if each was in use before the other, then the router had both at once.
fn split_mapping(behavior: Behavior, replies: [Reply]) -> Objection? {
  claim (result is none) == never_splits(behavior, replies)
  claim if result is some(objection) {
    objection is not :uninvited(_) and objection.refutes(behavior, [], replies)
  }

  // If a group's addresses were used one after another, then this is an order that fits.
  var spans = spans_of(behavior, replies)
  spans.sort_by_int(span => replies[span.first].line + replies[span.last].asked_at)

  var latest = Map<Group, Size>()  // The position of the span that was asked for last, so far.
  for at, span in spans {
    invariant every group, i in latest {
      i < at and behavior.group_of(replies[spans[i].first].server) == group
    }

    invariant every done in spans[..at] {
      latest.get(behavior.group_of(replies[done.first].server)) is some(i)
        and replies[done.last].asked_at <= replies[spans[i].last].asked_at
    }

    invariant every j in 0..at {
      every i in 0..j {
        if are_alike(behavior, replies[spans[i].first].server, replies[spans[j].first].server) {
          not is_surely_before(replies[spans[j].first], replies[spans[i].last])
        }
      }
    }

    (first, last) = (replies[span.first], replies[span.last])
    group = behavior.group_of(first.server)
    if latest.get(group) is some(i) {
      (other_first, other_last) = (replies[spans[i].first], replies[spans[i].last])
      if first.line < other_last.asked_at {
        // The sort put the other span first, so its address was used before this one's too.
        prove is_split(behavior, other_first, last, first, other_last)
        return :two_mappings(other_first, last, first, other_last)
      }

      if last.asked_at <= other_last.asked_at { continue }
    }

    latest[group] = at
  }

  none
}

// Of the replies that show one public address to one group, these are the positions of the first to
// arrive and the last to be asked for.
data Span { first: Size, last: Size }

spec fn mapping_key(behavior: Behavior, reply: Reply) -> (Group, Endpoint) {
  (behavior.group_of(reply.server), reply.seen_as)
}

fn spans_of(behavior: Behavior, replies: [Reply]) -> List<Span> {
  claim every span in result {
    span.first < replies.size
      and span.last < replies.size
      and mapping_key(behavior, replies[span.first]) == mapping_key(behavior, replies[span.last])
  }

  claim result.all_distinct(span => mapping_key(behavior, replies[span.first]))
  claim every reply in replies {
    any span in result {
      mapping_key(behavior, replies[span.first]) == mapping_key(behavior, reply)
        and replies[span.first].line <= reply.line
        and reply.asked_at <= replies[span.last].asked_at
    }
  }

  var spans = Map<(Group, Endpoint), Span>()
  for at, reply in replies {
    invariant every key, span in spans {
      span.first < at
        and span.last < at
        and key == mapping_key(behavior, replies[span.first])
        and key == mapping_key(behavior, replies[span.last])
    }

    invariant every done in replies[..at] {
      spans.get(mapping_key(behavior, done)) is some(span)
        and replies[span.first].line <= done.line
        and done.asked_at <= replies[span.last].asked_at
    }

    key = (behavior.group_of(reply.server), reply.seen_as)
    edit span = spans.get_or_insert(key, Span { first: at, last: at })
    if reply.line < replies[span.first].line { span.first = at }
    if reply.asked_at > replies[span.last].asked_at { span.last = at }
  }

  spans.values()
}

// Finds whose datagrams the router lets in. Only a reply that arrived counts, since one that the
// router stopped looks the same as one that was lost.
pub fn filtering(contacts: [Contact], replies: [Reply], is_reused: Bool) -> Finding {
  // A behavior is ruled out exactly when it would have stopped one of the replies. A port that was
  // used before may have invited any of them then.
  claim every behavior: Behavior {
    result.objections.has(behavior)
      != (is_reused or every reply in replies { is_invited(behavior, contacts, reply) })
  }

  claim every behavior, objection in result.objections {
    objection is :uninvited(_) and objection.refutes(behavior, contacts, replies)
  }

  // So no file can show that a router stops anything.
  claim result.depends_on(:port) is not :yes and result.depends_on(:address) is not :yes

  var objections = Map<Behavior, Objection>()
  if is_reused { return Finding { objections } }
  for behavior in Behavior.all {
    objections[behavior] = uninvited_reply(behavior, contacts, replies) else continue
  }

  Finding { objections }
}

fn uninvited_reply(behavior: Behavior, contacts: [Contact], replies: [Reply]) -> Objection? {
  claim (result is none) == every reply in replies { is_invited(behavior, contacts, reply) }
  claim if result is some(objection) {
    objection is :uninvited(_) and objection.refutes(behavior, contacts, replies)
  }

  var opened_at = Map<Group, Int>()
  for at, contact in contacts {
    invariant every group, line in opened_at {
      any each in contacts { each.line == line and behavior.group_of(each.to) == group }
    }

    invariant every done in contacts[..at] {
      opened_at.get(behavior.group_of(done.to)) is some(line) and line <= done.line
    }

    edit line = opened_at.get_or_insert(behavior.group_of(contact.to), contact.line)
    line = min(line, contact.line)
  }

  for reply in replies {
    was_invited = opened_at.get(behavior.group_of(reply.sender)) is some(line) and line < reply.line
    if not was_invited { return :uninvited(reply) }
  }

  none
}

// Counts the unanswered requests whose silence suggests filtering. That takes a server that's known
// to answer, and a reply that a behavior which is still possible would have stopped.
pub fn suspicious_silences(record: Saved, finding: Finding) -> Int {
  unanswered = record.unanswered_changes()
  answering = Set.of(record.replies.map(reply => reply.server))
  var contacted = Map<Addr, Set<u16>>(), count = 0
  for contact in record.contacts {
    edit ports = contacted.get_or_insert(contact.to.address, Set())
    ports.add(contact.to.port)
    change = unanswered.get(contact.line) else continue

    // The file doesn't say which other port or address the reply would have come from. So if the
    // device had contacted any, that may have been the one.
    is_first_port = ports.size == 1
    may_be_stopped = if change.other_address {
      contacted.size == 1 and finding.depends_on(:address) is :undetermined
    } else {
      is_first_port and finding.depends_on(:port) is :undetermined
    }

    if may_be_stopped and answering.has(contact.to) { count += 1 }
  }

  count
}

// Is the device's address changed on its way to the servers?
pub fn translation(local: Endpoint?, replies: [Reply]) -> Conclusion {
  claim (result is :undetermined) == (local is none or replies.is_empty())
  claim if result is :no {
    every reply in replies { reply.seen_as == local }
  }

  claim if result is :yes {
    any reply in replies { reply.seen_as != local }
  }

  own = local else return :undetermined
  if replies.is_empty() { return :undetermined }
  if replies.any(reply => reply.seen_as != own) { :yes } else { :no }
}
