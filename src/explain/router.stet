// Works out how a router behaves, by ruling out each behavior that the replies contradict.
import addr { Addr, Endpoint }
import ./saved { Contact, Reply }

// The classes of RFC 4787, by what a router takes notice of in the other end's address.
pub table Behavior    | heeds_address: Bool | heeds_port: Bool | title: Str {
  independent         | false               | false            | "endpoint-independent"
  by_address          | true                | false            | "address-dependent"
  by_address_and_port | true                | true             | "address-and-port-dependent"
}

// The endpoints that a router doesn't tell apart are in one group.
data Group { address: Addr?, port: u16? }

fn Behavior.group_of(self, remote: Endpoint) -> Group {
  Group {
    address: if @heeds_address { remote.address } else { none },
    port: if @heeds_port { remote.port } else { none },
  }
}

// Replies that a router with some behavior couldn't have produced.
pub type Objection =
  | one_mapping(Reply, Reply)          // Two groups of servers saw one public address.
  | two_mappings(Reply, Reply, Reply)  // One group saw an address, then another, then the first.
  | uninvited(Reply)                   // The device had sent nothing to the sender's group.

// What's known about one side of a router: the objection to each behavior that's ruled out.
pub data Finding { objections: Map<Behavior, Objection> }

pub fn Finding.possible(self) -> List<Behavior> {
  Behavior.all.filter(behavior => not @objections.has(behavior))
}

// Returns what all of the behaviors that are still possible say. It's undetermined if they
// disagree, or if the replies contradict them all.
pub fn Finding.answer(self, question: Question) -> Answer {
  possible = @possible()
  may_be_yes = possible.any(behavior => behavior.heeds(question))
  may_be_no = possible.any(behavior => not behavior.heeds(question))
  if may_be_yes == may_be_no { :undetermined } else if may_be_yes { :yes } else { :no }
}

// Returns the behavior, if just one is possible.
pub fn Finding.verdict(self) -> Behavior? {
  if @possible() is [only] { only } else { none }
}

// Does the router take notice of this part of the other end's address?
pub type Question = port | address

pub type Answer = yes | no | undetermined

fn Behavior.heeds(self, question: Question) -> Bool {
  match question {
    :port => @heeds_port
    :address => @heeds_address
  }
}

// Finds how the router chooses a public address for a request.
pub fn mapping(replies: [Reply]) -> Finding {
  var objections = Map<Behavior, Objection>()
  for behavior in Behavior.all {
    objection =
      shared_mapping(behavior, replies) else split_mapping(behavior, replies) else continue
    objections[behavior] = objection
  }

  Finding { objections }
}

fn shared_mapping(behavior: Behavior, replies: [Reply]) -> Objection? {
  var first_with = Map<Endpoint, Reply>()
  for reply in replies {
    first = first_with.get_or_insert(reply.seen_as, reply)
    if behavior.group_of(first.server) != behavior.group_of(reply.server) {
      return :one_mapping(first, reply)
    }
  }

  none
}

// Two public addresses aren't enough, since any router may forget one mapping and make another. But
// if the first address comes back, then the router had both at once.
fn split_mapping(behavior: Behavior, replies: [Reply]) -> Objection? {
  var latest = Map<Group, Reply>(), latest_with = Map<(Group, Endpoint), Reply>()
  for reply in replies {
    group = behavior.group_of(reply.server)
    if latest_with.get((group, reply.seen_as)) is some(earlier)
        and latest.get(group) is some(between)
        and between.seen_as != reply.seen_as {
      return :two_mappings(earlier, between, reply)
    }

    latest[group] = reply
    latest_with[(group, reply.seen_as)] = reply
  }

  none
}

// Finds whose datagrams the router lets in. Only a reply that arrived counts, since one that the
// router stopped looks the same as one that was lost.
pub fn filtering(contacts: [Contact], replies: [Reply]) -> Finding {
  var objections = Map<Behavior, Objection>()
  for behavior in Behavior.all {
    objections[behavior] = uninvited_reply(behavior, contacts, replies) else continue
  }

  Finding { objections }
}

fn uninvited_reply(behavior: Behavior, contacts: [Contact], replies: [Reply]) -> Objection? {
  var opened_at = Map<Group, Int>()
  for contact in contacts {
    edit line = opened_at.get_or_insert(behavior.group_of(contact.to), contact.line)
    line = min(line, contact.line)
  }

  for reply in replies {
    was_invited = opened_at.get(behavior.group_of(reply.sender)) is some(line) and line < reply.line
    if not was_invited { return :uninvited(reply) }
  }

  none
}

// Is the device's address changed on its way to the servers?
pub fn translation(local: Endpoint?, replies: [Reply]) -> Answer {
  own = local else return :undetermined
  if replies.is_empty() { return :undetermined }
  if replies.any(reply => reply.seen_as != own) { :yes } else { :no }
}
