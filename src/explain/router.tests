import /share/samples { endpoint }
import ./script { exchange, load, other_host, other_port, public, received, sent, server }

const second = "203.0.113.7:62002"
const third = "203.0.113.7:62003"

// Each pair is a server, and the address that it saw.
fn mapping_of(seen: [(Str, Str)]) -> Finding {
  mapping(load(List.filled_by(seen.size, i => exchange(u8(i), seen[i].0, seen[i].1))).replies)
}

fn answers(finding: Finding) -> (Conclusion, Conclusion, Behavior?) {
  (finding.depends_on(:port), finding.depends_on(:address), finding.verdict())
}

const nothing_known: (Conclusion, Conclusion, Behavior?) = (:undetermined, :undetermined, none)

test "no replies, or those of one server, settle nothing about mapping" {
  expect answers(mapping_of([])) == nothing_known
  expect answers(mapping_of([(server, public), (server, each(public, second))])) == nothing_known
}

test "one address for two ports leaves open what another host would see" {
  expect answers(mapping_of([(server, public), (other_port, public)])) == (:no, :undetermined, none)
}

test "one address for two hosts is endpoint-independent" {
  expect answers(mapping_of([(server, public), (other_host, public)])) == (:no, :no, :independent)
}

test "a second address settles nothing until the first comes back" {
  expect answers(mapping_of([(server, public), (other_port, second)])) == nothing_known
  expect answers(mapping_of([(server, public), (other_port, second), (server, third)]))
    == nothing_known
  expect answers(mapping_of([(server, public), (other_port, second), (server, public)]))
    == (:yes, :yes, :by_address_and_port)
}

test "address-dependent mapping takes two hosts and two ports to show" {
  expect answers(mapping_of([(server, public), (other_host, second), (server, public)]))
    == (:undetermined, :yes, none)
  expect answers(mapping_of([(server, public), (other_host, second), (other_port, public)]))
    == (:no, :yes, :by_address)
}

fn mapping_in(lines: [Text]) -> (Conclusion, Conclusion, Behavior?) {
  answers(mapping(load(lines).replies))
}

// In each of these, any router may have forgotten the first address before it chose the second.
test "a late or repeated reply doesn't show that its address came back" {
  (first, changed) = (exchange(1, server, public), exchange(2, other_port, second))
  expect mapping_in([first, changed, received(1, server, public)]) == nothing_known
  expect mapping_in([first, sent(3, server), changed, received(3, server, public)]) == nothing_known
  expect mapping_in([first, changed, first]) == nothing_known  // It may answer the first `sent`.
}

test "a request that may have been held up doesn't show when its address was in use" {
  (first, again) = (exchange(1, server, public), exchange(3, server, public))
  (asked, answered) = (sent(2, other_port), received(2, other_port, second))
  expect mapping_in([first, asked, again, answered]) == nothing_known
  expect mapping_in([asked, first, answered, again]) == nothing_known
}

test "two rounds of requests that are sent together show two addresses at once" {
  round = [0, 2].map(
    n => [
      sent(u8(n), server),
      sent(u8(n + 1), other_port),
      received(u8(n), server, public),
      received(u8(n + 1), other_port, second),
    ].join("\n")
  )
  expect mapping_in(round[..1]) == nothing_known
  expect mapping_in(round) == (:yes, :yes, :by_address_and_port)
}

test "replies that contradict each other settle nothing" {
  finding =
    mapping_of([(server, public), (other_port, second), (server, public), (other_host, public)])
  expect finding.possible().is_empty() and answers(finding) == nothing_known
}

test "translation needs the device's own address, and a reply" {
  replies = load([exchange(1, server, public)]).replies
  expect translation(endpoint(public), replies) == :no
  expect translation(endpoint(each("10.0.0.2:62001", second)), replies) == :yes
  expect translation(none, replies) == :undetermined
  expect translation(endpoint(public), []) == :undetermined
}

fn filtering_of(lines: [Text]) -> (Conclusion, Conclusion, Behavior?) {
  record = load(lines)
  answers(filtering(record.contacts, record.replies, record.is_reused))
}

test "a reply from a port or a host that wasn't contacted shows that it's let in" {
  expect filtering_of([sent(1, server), received(1, other_port, public)])
    == (:no, :undetermined, none)
  expect filtering_of([sent(1, server), received(1, other_host, public)])
    == (:no, :no, :independent)
}

test "no reply says anything about filtering if the port may have been used before" {
  replies = "{sent(1, server)}\n{received(1, each(other_port, other_host), public)}"
  expect filtering_of(each(["reused", replies], [replies, "reused"])) == nothing_known
}

test "a reply from the port that was asked says nothing about filtering" {
  expect filtering_of([sent(1, server, "0003 0004 00000002"), received(1, server, public)])
    == nothing_known
}

test "any earlier datagram to the sender spoils the test of filtering, and a later one doesn't" {
  contact = each(sent(2, other_port), "sent {other_port} ff")
  reply = received(1, other_port, public)
  expect filtering_of([contact, sent(1, server), reply]) == nothing_known
  expect filtering_of([sent(1, server), contact, reply]) == nothing_known
  expect filtering_of([sent(1, server), reply, contact]) == (:no, :undetermined, none)
}
