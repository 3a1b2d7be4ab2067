// Puts a simulated router between a device and the server's real code, and checks that nothing in
// the explanation is false of that router, whatever is lost, delayed, repeated or forgotten.
import addr { Endpoint }
import codec
import /share/samples { endpoint, hex }
import /share/stun
import /src/binding
import ./report
import ./script { load }

type Kind = cone | per_host | per_port

// One of two servers, and one of its two ports.
data Remote { second_host: Bool, second_port: Bool }

fn Remote.endpoint(self) -> Endpoint {
  endpoint("198.51.100.{if @second_host { 2 } else { 1 }}:{if @second_port { 3479 } else { 3478 }}")
}

fn is_same(kind: Kind, a: Remote, b: Remote) -> Bool {
  match kind {
    :cone => true
    :per_host => a.second_host == b.second_host
    :per_port => a == b
  }
}

type Mapping { public_port: u16, contacted: List<Remote> }
type InFlight { sender: Remote, public_port: u16, bytes: List<u8> }

type Network {
  maps_by: Kind,
  filters_by: Kind,
  mappings: List<Mapping> = [],
  next_port: u16 = 50_000,
  in_flight: List<InFlight> = [],
  lines: List<Text> = ["local 192.168.1.20:40000"],
}

fn Network.send(edit self, to: Remote, wants_other_port: Bool) {
  var id: stun.TransactionId = [0; 12]
  id.store_be32(0, u32(@lines.size))
  change = hex(if wants_other_port { "0003 0004 00000002" } else { "" })
  request = stun.encode(:binding_request, id, change, true)
  @lines.push("sent {to.endpoint()} {codec.hex(request)}")

  found = @mappings.find_where(each => is_same(@maps_by, each.contacted[0], to))
  if found is none {
    @mappings.push(Mapping { public_port: @next_port, contacted: [] })
    @next_port += 1
  }

  at = found else (@mappings.size - 1)
  @mappings[at].contacted.push(to)
  public_port = @mappings[at].public_port
  reply = binding.respond(request, endpoint("203.0.113.7:{public_port}")) else panic("no reply")
  sender = Remote { ..to, second_port: to.second_port != reply.from_other_port }
  @in_flight.push(InFlight { sender, public_port, bytes: reply.bytes })
}

// The reply stays in flight, so it may arrive again.
fn Network.deliver(edit self, index: Int) {
  reply = @in_flight[index]
  is_let_in = @mappings.any(
    each => each.public_port == reply.public_port
      and each.contacted.any(remote => is_same(@filters_by, remote, reply.sender))
  )
  if is_let_in {
    @lines.push("received {reply.sender.endpoint()} {codec.hex(reply.bytes)}")
  }
}

type Step = exchange(Remote, Bool) | send(Remote, Bool) | deliver(u8) | forget(u8)

fn Network.step(edit self, step: Step) {
  match step {
    :exchange(to, wants_other_port) => {
      @send(to, wants_other_port)
      @deliver(@in_flight.size - 1)
    }
    :send(to, wants_other_port) => @send(to, wants_other_port)
    :deliver(n) => if not @in_flight.is_empty() { @deliver(Int(n) % @in_flight.size) }
    :forget(n) => if not @mappings.is_empty() { _ = @mappings.remove(Int(n) % @mappings.size) }
  }
}

// Returns the explanation, once it's been checked.
fn explain_run(maps_by: Kind, filters_by: Kind, steps: [Step]) -> Text {
  var network = Network { maps_by, filters_by }
  for step in steps { network.step(step) }

  text = report.explain(load(network.lines))
  for (kind, end) in [(maps_by, "server"), (filters_by, "sender")] {
    expect not text.contains("{end}'s port: {if kind is :per_port { "no" } else { "yes" }}")
    expect not text.contains("{end}'s IP address: {if kind is :cone { "yes" } else { "no" }}")
  }

  expect text.contains("sees): undetermined") or text.contains("sees): {title(maps_by)}\n")
  expect text.contains("let in): undetermined")  // These servers can't change their address.
  expect not text.contains("Translation: no") and not text.contains("No router")
  expect not text.contains("Ignored")
  text
}

table title(kind: Kind) -> Str {
  :cone     => "endpoint-independent"
  :per_host => "address-dependent"
  :per_port => "address-and-port-dependent"
}

test "the explanation is never false" (maps_by: Kind, filters_by: Kind, steps: List<Step>) {
  _ = explain_run(maps_by, filters_by, steps)
}

test "a full round of requests settles every router's mapping" {
  maps_by = each(Kind.all)
  filters_by = each(Kind.all)
  first = Remote { second_host: false, second_port: false }
  text = explain_run(maps_by, filters_by, [
    :exchange(first, false),
    :exchange(first, true),
    :exchange(Remote { ..first, second_port: true }, false),
    :exchange(Remote { ..first, second_host: true }, false),
    :exchange(first, false),
  ])
  expect text.contains("sees): {title(maps_by)}\n")
  expect text.contains(
    "sender's port: {if filters_by is :per_port { "undetermined" } else { "no" }}"
  )
}
