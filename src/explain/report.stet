// Puts what the saved replies show into words.
import ./matching { Reply }
import ./router { Behavior, Conclusion, Finding, Objection }
import ./saved { Ignored, Saved }

// A heading, and the lines that are indented below it.
data Section { heading: Text, details: List<Text> }

// Claims spell the answers out for themselves, so that they judge the code's names and titles too.
spec fn word_for(conclusion: Conclusion) -> Str {
  match conclusion {
    :yes => "yes"
    :no => "no"
    :undetermined => "undetermined"
  }
}

spec fn title_for(verdict: Behavior?) -> Str {
  match verdict {
    some(:independent) => "endpoint-independent"
    some(:by_address) => "address-dependent"
    some(:by_address_and_port) => "address-and-port-dependent"
    none => "undetermined"
  }
}

// Whether the section gives the finding's verdict, and then its details.
spec fn Section.states(self, label: Str, other_end: Str, finding: Finding) -> Bool {
  @heading == "{label}: {title_for(finding.verdict())}"
    and are_details_of(finding, other_end, @details)
}

// Whether the lines begin with both of the finding's answers, and rule out just what it does.
spec fn are_details_of(finding: Finding, other_end: Str, lines: [Text]) -> Bool {
  lines.size >= 2
    and lines[0] == "Depends on the {other_end}'s port: {word_for(finding.depends_on(:port))}"
    and lines[1]
      == "Depends on the {other_end}'s IP address: {word_for(finding.depends_on(:address))}"
    and every behavior: Behavior {
      finding.objections.has(behavior) == any line in lines { rules_out(line, behavior) }
    }
}

spec fn rules_out(line: [u8], behavior: Behavior) -> Bool {
  line.starts_with("It isn't {title_for(behavior)}:")
}

spec fn Section.layout(self) -> [u8] {
  "{@heading}\n".bytes + @details.flat_map(detail => "  {detail}\n".bytes)
}

pub fn explain(record: Saved) -> Text {
  claim result
    == public_address(record).layout()
      + translation(record).layout()
      + mapping(record).layout()
      + filtering(record).layout()
      + record.ignored.flat_map(each => "Ignored line {each.line}: {each.reason}.\n".bytes)

  public_address(record).text()
    + translation(record).text()
    + mapping(record).text()
    + filtering(record).text()
    + list_ignored(record.ignored)
}

fn list_ignored(ignored: [Ignored]) -> Text {
  claim result == ignored.flat_map(each => "Ignored line {each.line}: {each.reason}.\n".bytes)

  var text = ""
  for each in ignored { text.add("Ignored line {each.line}: {each.reason}.\n") }

  text
}

fn Section.text(self) -> Text {
  claim result == @layout()

  var text = "{@heading}\n"
  for detail in @details { text.add("  {detail}\n") }

  text
}

fn public_address(record: Saved) -> Section {
  // One public address is only given if every usable reply has it.
  claim match record.replies.first() {
    none => result.heading == "Public address: undetermined"
    some(first) if record.replies.all(reply => reply.seen_as == first.seen_as) =>
      result.heading == "Public address: {first.seen_as}"
    some(_) => result.heading == "Public address: varies"
      and (every reply in record.replies { result.details.has("{reply.seen_as}") })
      and every detail in result.details {
        any reply in record.replies { detail == "{reply.seen_as}" }
      }
  }

  addresses = Set.of(record.replies.map(reply => reply.seen_as)).keys()
  prove every reply in record.replies { addresses.has(reply.seen_as) }
  match addresses {
    [] => Section { heading: "Public address: undetermined", details: ["There's no usable reply."] }
    [only] => Section { heading: "Public address: {only}", details: [] }
    else => Section { heading: "Public address: varies", details: addresses.map(each => "{each}") }
  }
}

fn translation(record: Saved) -> Section {
  claim result.heading
    == "Translation: {word_for(router.translation(record.local, record.replies))}"

  detail = if record.local is some(own) {
    "The device's own address is {own}."
  } else {
    "No `local` line gives the device's own address."
  }

  Section {
    heading: "Translation: {router.translation(record.local, record.replies).name}",
    details: [detail],
  }
}

fn mapping(record: Saved) -> Section {
  spec found = router.mapping(record.replies)
  claim result.states("Mapping (the public address that a server sees)", "server", found)

  has_varied = record.replies.any(reply => reply.seen_as != record.replies[0].seen_as)
  finding = router.mapping(record.replies)
  var details = details_of(finding, "server")
  if finding.possible().is_empty() {
    details.push("No router behaves like this. The replies may be from more than one socket.")
  } else if has_varied and finding.objections.is_empty() {
    details.push("The router may have forgotten one public address before it chose the next.")
    details.push("To learn more, ask one server, then another, and then the first again.")
  } else if finding.depends_on(:port) is :undetermined {
    details.push(
      "To learn more, ask a server at one port, then at the other, and then at the first."
    )
  } else if finding.depends_on(:address) is :undetermined {
    details.push("To learn more, ask one IP address, then another, and then the first again.")
  }

  Section {
    heading: "Mapping (the public address that a server sees): {verdict(finding)}",
    details,
  }
}

fn filtering(record: Saved) -> Section {
  spec found = router.filtering(record.contacts, record.replies, record.is_reused)
  claim result.states("Filtering (whose datagrams are let in)", "sender", found)

  finding = router.filtering(record.contacts, record.replies, record.is_reused)
  var details = details_of(finding, "sender")
  unanswered = router.suspicious_silences(record, finding)
  if unanswered > 0 {
    details.push(
      "{unanswered.with_noun("request", "requests")} for a reply from another port or address got none."
    )
    details.push("That suggests filtering, but a lost datagram would look the same.")
  } else if record.is_reused {
    details.push("The port may have been used before, and any sender may have been contacted then.")
    details.push("If the router can't remember such a use, remove the `reused` line to learn more.")
  } else if finding.depends_on(:port) is :undetermined {
    details.push("To learn more, ask for a reply from a port before you send anything to it.")
  } else if finding.depends_on(:address) is :undetermined {
    details.push("To learn more, ask a server that can reply from a second IP address.")
  }

  Section { heading: "Filtering (whose datagrams are let in): {verdict(finding)}", details }
}

fn verdict(finding: Finding) -> Str {
  claim result == title_for(finding.verdict())

  finding.verdict()?.title else "undetermined"
}

fn details_of(finding: Finding, other_end: Str) -> List<Text> {
  claim are_details_of(finding, other_end, result)

  var lines: List<Text> = [
    "Depends on the {other_end}'s port: {finding.depends_on(:port).name}",
    "Depends on the {other_end}'s IP address: {finding.depends_on(:address).name}",
  ]
  for behavior, objection in finding.objections { lines.push(ruled_out(behavior, objection)) }

  lines
}

fn ruled_out(behavior: Behavior, objection: Objection) -> Text {
  claim every named: Behavior { rules_out(result, named) == (named == behavior) }

  reason = match objection {
    :one_mapping(a, b) =>
      "{a.server} and {b.server} saw the same address (lines {a.line} and {b.line})"
    :two_mappings(a, b, c, d) => overlap([a, b, c, d])
    :uninvited(reply) => "{reply.sender} was let in before it was contacted (line {reply.line})"
  }

  "It isn't {behavior.title}: {reason}."
}

fn overlap(replies: [Reply]) -> Text {
  in_order = replies.sorted_by(reply => reply.line)
  addresses = Set.of(in_order.map(reply => reply.seen_as)).keys().map(each => "{each}")
  var lines = Set.of(in_order.map(reply => reply.line)).keys().map(line => "{line}")
  last = lines.pop() else panic("an objection has replies")
  "{addresses.join(" and ")} were in use at once (lines {lines.join(", ")} and {last})"
}
