// Works out how a router behaves, by ruling out each behavior that the replies contradict.
import addr { Addr, Endpoint }
import ./saved { Contact, Reply }

// The classes of RFC 4787, by what a router takes notice of in the other end's address.
pub table Behavior    | heeds_address: Bool | heeds_port: Bool | title: Str {
  independent         | false               | false            | "endpoint-independent"
  by_address          | true                | false            | "address-dependent"
  by_address_and_port | true                | true             | "address-and-port-dependent"
}

// The endpoints that a router doesn't tell apart are in one group.
data Group { address: Addr?, port: u16? }

fn Behavior.group_of(self, remote: Endpoint) -> Group {
  Group {
    address: if @heeds_address { remote.address } else { none },
    port: if @heeds_port { remote.port } else { none },
  }
}

// The spec functions say which replies a router could have produced. They follow the words of
// RFC 4787, and don't use the columns above or `group_of`, so that they can judge those.
spec fn are_alike(behavior: Behavior, a: Endpoint, b: Endpoint) -> Bool {
  match behavior {
    :independent => true
    :by_address => a.address == b.address
    :by_address_and_port => a == b
  }
}

// A public address is only ever used for servers that the router doesn't tell apart.
spec fn never_shares(behavior: Behavior, replies: [Reply]) -> Bool {
  every i in 0..replies.size {
    every j in 0..replies.size {
      if replies[i].seen_as == replies[j].seen_as {
        are_alike(behavior, replies[i].server, replies[j].server)
      }
    }
  }
}

// Such servers have one public address at a time, and one that's been replaced doesn't come back.
spec fn never_splits(behavior: Behavior, replies: [Reply]) -> Bool {
  every k in 0..replies.size {
    every j in 0..k {
      every i in 0..j { not is_split(behavior, replies[i], replies[j], replies[k]) }
    }
  }
}

spec fn is_split(behavior: Behavior, a: Reply, b: Reply, c: Reply) -> Bool {
  are_alike(behavior, a.server, c.server)
    and are_alike(behavior, b.server, c.server)
    and a.seen_as == c.seen_as
    and b.seen_as != c.seen_as
}

// A datagram only gets in if the device had already sent one to a sender that's like it.
spec fn is_invited(behavior: Behavior, contacts: [Contact], reply: Reply) -> Bool {
  any contact in contacts {
    contact.line < reply.line and are_alike(behavior, contact.to, reply.sender)
  }
}

// Replies that a router with some behavior couldn't have produced.
pub type Objection =
  | one_mapping(Reply, Reply)          // Two groups of servers saw one public address.
  | two_mappings(Reply, Reply, Reply)  // One group saw an address, then another, then the first.
  | uninvited(Reply)                   // The device had sent nothing to the sender's group.

// What's known about one side of a router: the objection to each behavior that's ruled out.
pub data Finding { objections: Map<Behavior, Objection> }

pub fn Finding.possible(self) -> List<Behavior> {
  Behavior.all.filter(behavior => not @objections.has(behavior))
}

// Returns what all of the behaviors that are still possible say. It's undetermined if they
// disagree, or if the replies contradict them all.
pub fn Finding.answer(self, question: Question) -> Answer {
  spec independent = not @objections.has(:independent)
  spec by_address = not @objections.has(:by_address)
  spec by_both = not @objections.has(:by_address_and_port)
  claim if question is :port {
    (result is :yes) == (by_both and not by_address and not independent)
      and (result is :no) == (not by_both and (by_address or independent))
  } else {
    (result is :yes) == (not independent and (by_address or by_both))
      and (result is :no) == (independent and not by_address and not by_both)
  }

  possible = @possible()
  may_be_yes = possible.any(behavior => behavior.heeds(question))
  may_be_no = possible.any(behavior => not behavior.heeds(question))
  if may_be_yes == may_be_no { :undetermined } else if may_be_yes { :yes } else { :no }
}

// Returns the behavior, if just one is possible.
pub fn Finding.verdict(self) -> Behavior? {
  claim every named: Behavior {
    (result == named)
      == every behavior: Behavior { @objections.has(behavior) == (behavior != named) }
  }

  if @possible() is [only] { only } else { none }
}

// Does the router take notice of this part of the other end's address?
pub type Question = port | address

pub type Answer = yes | no | undetermined

fn Behavior.heeds(self, question: Question) -> Bool {
  match question {
    :port => @heeds_port
    :address => @heeds_address
  }
}

// Finds how the router chooses a public address for a request.
pub fn mapping(replies: [Reply]) -> Finding {
  // A behavior is ruled out exactly when it couldn't have produced the replies.
  claim every behavior: Behavior {
    result.objections.has(behavior)
      != (never_shares(behavior, replies) and never_splits(behavior, replies))
  }

  var objections = Map<Behavior, Objection>()
  for behavior in Behavior.all {
    objection =
      shared_mapping(behavior, replies) else split_mapping(behavior, replies) else continue
    objections[behavior] = objection
  }

  Finding { objections }
}

fn shared_mapping(behavior: Behavior, replies: [Reply]) -> Objection? {
  claim (result is none) == never_shares(behavior, replies)

  var first_with = Map<Endpoint, Reply>()
  for at, reply in replies {
    invariant every address, first in first_with { first.seen_as == address and replies.has(first) }
    invariant every done in replies[..at] {
      first_with.get(done.seen_as) is some(first) and are_alike(behavior, first.server, done.server)
    }

    first = first_with.get_or_insert(reply.seen_as, reply)
    if behavior.group_of(first.server) != behavior.group_of(reply.server) {
      return :one_mapping(first, reply)
    }
  }

  none
}

// Two public addresses aren't enough, since any router may forget one mapping and make another. But
// if the first address comes back, then the router had both at once.
fn split_mapping(behavior: Behavior, replies: [Reply]) -> Objection? {
  claim (result is none) == never_splits(behavior, replies)

  // These hold positions in `replies`.
  var latest = Map<Group, Size>(), latest_with = Map<(Group, Endpoint), Size>()
  for at, reply in replies {
    invariant never_splits(behavior, replies[..at])
    invariant every group, i in latest { i < at and behavior.group_of(replies[i].server) == group }
    invariant every key, i in latest_with {
      i < at and key == (behavior.group_of(replies[i].server), replies[i].seen_as)
    }

    invariant every i in 0..at {
      latest.get(behavior.group_of(replies[i].server)) is some(last)
        and i <= last
        and latest_with.has((behavior.group_of(replies[i].server), replies[i].seen_as))
    }

    group = behavior.group_of(reply.server)
    if latest_with.get((group, reply.seen_as)) is some(earlier)
        and latest.get(group) is some(between)
        and replies[between].seen_as != reply.seen_as {
      return :two_mappings(replies[earlier], replies[between], reply)
    }

    latest[group] = at
    latest_with[(group, reply.seen_as)] = at
  }

  none
}

// Finds whose datagrams the router lets in. Only a reply that arrived counts, since one that the
// router stopped looks the same as one that was lost.
pub fn filtering(contacts: [Contact], replies: [Reply]) -> Finding {
  // A behavior is ruled out exactly when it would have stopped one of the replies.
  claim every behavior: Behavior {
    result.objections.has(behavior)
      != every reply in replies { is_invited(behavior, contacts, reply) }
  }

  // So no file can show that a router stops anything.
  claim result.answer(:port) is not :yes and result.answer(:address) is not :yes

  var objections = Map<Behavior, Objection>()
  for behavior in Behavior.all {
    objections[behavior] = uninvited_reply(behavior, contacts, replies) else continue
  }

  Finding { objections }
}

fn uninvited_reply(behavior: Behavior, contacts: [Contact], replies: [Reply]) -> Objection? {
  claim (result is none) == every reply in replies { is_invited(behavior, contacts, reply) }

  var opened_at = Map<Group, Int>()
  for at, contact in contacts {
    invariant every group, line in opened_at {
      any each in contacts { each.line == line and behavior.group_of(each.to) == group }
    }

    invariant every done in contacts[..at] {
      opened_at.get(behavior.group_of(done.to)) is some(line) and line <= done.line
    }

    edit line = opened_at.get_or_insert(behavior.group_of(contact.to), contact.line)
    line = min(line, contact.line)
  }

  for reply in replies {
    was_invited = opened_at.get(behavior.group_of(reply.sender)) is some(line) and line < reply.line
    if not was_invited { return :uninvited(reply) }
  }

  none
}

// Is the device's address changed on its way to the servers?
pub fn translation(local: Endpoint?, replies: [Reply]) -> Answer {
  claim (result is :undetermined) == (local is none or replies.is_empty())
  claim if result is :no {
    every reply in replies { reply.seen_as == local }
  }

  claim if result is :yes {
    any reply in replies { reply.seen_as != local }
  }

  own = local else return :undetermined
  if replies.is_empty() { return :undetermined }
  if replies.any(reply => reply.seen_as != own) { :yes } else { :no }
}
