// Puts what the saved replies show into words.
import addr { Endpoint }
import ./router { Behavior, Finding, Objection }
import ./saved { Reply, Saved }

// A heading, and the lines that are indented below it.
fn section(heading: Str, details: [Text] = []) -> Text {
  "{heading}\n" + details.map(detail => "  {detail}\n").join("")
}

pub fn explain(record: Saved) -> Text {
  addresses = Set.of(record.replies.map(reply => reply.seen_as)).keys()
  var text = public_address(addresses)
    + translation(record)
    + mapping(record, addresses.size > 1)
    + filtering(record)
  for each in record.ignored { text.add("Ignored line {each.line}: {each.reason}.\n") }

  text
}

fn public_address(addresses: [Endpoint]) -> Text {
  match addresses {
    [] => section("Public address: undetermined", ["There's no usable reply."])
    [only] => section("Public address: {only}")
    else => section("Public address: varies", addresses.map(each => "{each}"))
  }
}

fn translation(record: Saved) -> Text {
  detail = if record.local is some(own) {
    "The device's own address is {own}."
  } else {
    "No `local` line gives the device's own address."
  }

  section("Translation: {router.translation(record.local, record.replies).name}", [detail])
}

fn mapping(record: Saved, has_varied: Bool) -> Text {
  finding = router.mapping(record.replies)
  var details = findings(finding, "server")
  if finding.possible().is_empty() {
    details.push("No router behaves like this. The replies may be from more than one socket.")
  } else if has_varied and finding.objections.is_empty() {
    details.push("The router may have forgotten one public address before it chose the next.")
    details.push("To learn more, ask one server, then another, and then the first again.")
  } else if finding.answer(:port) is :undetermined {
    details.push(
      "To learn more, ask a server at one port, then at the other, and then at the first."
    )
  } else if finding.answer(:address) is :undetermined {
    details.push("To learn more, ask one IP address, then another, and then the first again.")
  }

  section("Mapping (the public address that a server sees): {verdict(finding)}", details)
}

fn filtering(record: Saved) -> Text {
  finding = router.filtering(record.contacts, record.replies)
  var details = findings(finding, "sender")
  unanswered = record.unanswered_changes()
  if finding.verdict() is none and unanswered > 0 {
    details.push(
      "{unanswered.with_noun("request", "requests")} for a reply from another port or address got none."
    )
    details.push("That suggests filtering, but a lost datagram would look the same.")
  } else if finding.answer(:port) is :undetermined {
    details.push("To learn more, ask for a reply from a port before you send anything to it.")
  } else if finding.answer(:address) is :undetermined {
    details.push("To learn more, ask a server that can reply from a second IP address.")
  }

  section("Filtering (whose datagrams are let in): {verdict(finding)}", details)
}

fn verdict(finding: Finding) -> Str { finding.verdict()?.title else "undetermined" }

fn findings(finding: Finding, other_end: Str) -> List<Text> {
  var lines: List<Text> = [
    "Depends on the {other_end}'s port: {finding.answer(:port).name}",
    "Depends on the {other_end}'s IP address: {finding.answer(:address).name}",
  ]
  for behavior, objection in finding.objections { lines.push(ruled_out(behavior, objection)) }

  lines
}

fn ruled_out(behavior: Behavior, objection: Objection) -> Text {
  reason = match objection {
    :one_mapping(a, b) =>
      "{a.server} and {b.server} saw the same address (lines {a.line} and {b.line})"
    :two_mappings(a, b, c, d) => overlap([a, b, c, d])
    :uninvited(reply) => "{reply.sender} was let in before it was contacted (line {reply.line})"
  }

  "It isn't {behavior.title}: {reason}."
}

fn overlap(replies: [Reply]) -> Text {
  in_order = replies.sorted_by(reply => reply.line)
  addresses = Set.of(in_order.map(reply => reply.seen_as)).keys().map(each => "{each}")
  var lines = Set.of(in_order.map(reply => reply.line)).keys().map(line => "{line}")
  last = lines.pop() else panic("an objection has replies")
  "{addresses.join(" and ")} were in use at once (lines {lines.join(", ")} and {last})"
}
