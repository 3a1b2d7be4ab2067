// Puts what the saved replies show into words.
import ./saved { Saved }

pub fn explain(record: Saved) -> Text {
  var lines = public_address(record)
  for each in record.ignored { lines.push("Ignored line {each.line}: {each.reason}.") }

  lines.join("\n") + "\n"
}

fn public_address(record: Saved) -> List<Text> {
  match Set.of(record.replies.map(reply => reply.seen_as)).keys() {
    [] => ["Public address: undetermined", "  There's no usable reply."]
    [only] => ["Public address: {only}"]
    several => [
      "Public address: varies",
      "  The servers saw {several.map(each => "{each}").join(", ")}.",
    ]
  }
}
