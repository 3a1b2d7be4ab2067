// Puts a simulated router between a device and the server's real code, and checks that nothing in
// the explanation is false of that router, whatever is lost, delayed, repeated or forgotten.
import addr { Endpoint }
import codec
import /share/samples { endpoint, hex }
import /share/stun
import /src/binding
import ./report
import ./script { load }

type Kind = cone | per_host | per_port

// One of two servers, and one of its two ports.
data Remote { second_host: Bool, second_port: Bool }

fn Remote.endpoint(self) -> Endpoint {
  endpoint("198.51.100.{if @second_host { 2 } else { 1 }}:{if @second_port { 3479 } else { 3478 }}")
}

fn is_same(kind: Kind, a: Remote, b: Remote) -> Bool {
  match kind {
    :cone => true
    :per_host => a.second_host == b.second_host
    :per_port => a == b
  }
}

type Mapping { public_port: u16, contacted: List<Remote> }
type Request { to: Remote, bytes: List<u8> }
type InFlight { sender: Remote, public_port: u16, bytes: List<u8> }

// A datagram stays in each list that it has reached, so it may move on from there late, again or
// never.
type Network {
  maps_by: Kind,
  filters_by: Kind,
  mappings: List<Mapping> = [],
  next_port: u16 = 50_000,
  requests: List<Request> = [],    // These are between the device and the router.
  in_flight: List<InFlight> = [],  // These are between a server and the router.
  let_in: List<InFlight> = [],     // These have crossed the router, on their way to the device.
  lines: List<Text> = ["local 192.168.1.20:40000"],
}

fn Network.leave_device(edit self, to: Remote, wants_other_port: Bool) {
  var id: stun.TransactionId = [0; 12]
  id.store_be32(0, u32(@lines.size))
  change = hex(if wants_other_port { "0003 0004 00000002" } else { "" })
  request = Request { to, bytes: stun.encode(:binding_request, id, change, true) }
  @save_sent(request)
  @requests.push(request)
}

fn Network.save_sent(edit self, request: Request) {
  @lines.push("sent {request.to.endpoint()} {codec.hex(request.bytes)}")
}

fn Network.cross_outward(edit self, request: Request) {
  to = request.to
  found = @mappings.find_where(each => is_same(@maps_by, each.contacted[0], to))
  if found is none {
    @mappings.push(Mapping { public_port: @next_port, contacted: [] })
    @next_port += 1
  }

  at = found else (@mappings.size - 1)
  @mappings[at].contacted.push(to)
  public_port = @mappings[at].public_port
  source = endpoint("203.0.113.7:{public_port}")
  reply = binding.respond(request.bytes, source) else panic("no reply")
  sender = Remote { ..to, second_port: to.second_port != reply.from_other_port }
  @in_flight.push(InFlight { sender, public_port, bytes: reply.bytes })
}

// Returns whether the router let the reply in.
fn Network.cross_inward(edit self, reply: InFlight) -> Bool {
  is_let_in = @mappings.any(
    each => each.public_port == reply.public_port
      and each.contacted.any(remote => is_same(@filters_by, remote, reply.sender))
  )
  if is_let_in { @let_in.push(reply) }
  is_let_in
}

fn Network.reach_device(edit self, reply: InFlight) {
  @lines.push("received {reply.sender.endpoint()} {codec.hex(reply.bytes)}")
}

// A number picks one of the datagrams or mappings, counting back from the latest.
type Step =
  | exchange(Remote, Bool)      // The request and its reply aren't held up anywhere.
  | send(Remote, Bool)          // The request reaches the server.
  | leave_device(Remote, Bool)  // The request doesn't reach the router yet.
  | resend(u8)                  // The device repeats a request, with the same identifier.
  | cross_outward(u8)           // A request crosses the router and reaches the server.
  | deliver(u8)                 // A reply crosses the router and reaches the device.
  | cross_inward(u8)            // A reply crosses the router, and doesn't reach the device yet.
  | reach_device(u8)            // A reply that crossed the router reaches the device.
  | forget(u8)                  // The router drops a mapping.

fn pick<T: Copy>(items: [T], n: u8) -> T? {
  if items.is_empty() { none } else { items[items.size - 1 - Int(n) % items.size] }
}

fn Network.run(edit self, steps: [Step]) {
  for step in steps {
    match step {
      :exchange(to, wants_other_port) => @run([:send(to, wants_other_port), :deliver(0)])
      :send(to, wants_other_port) => @run([:leave_device(to, wants_other_port), :cross_outward(0)])
      :leave_device(to, wants_other_port) => @leave_device(to, wants_other_port)
      :resend(n) => if pick(@requests, n) is some(request) { @save_sent(request) }
      :cross_outward(n) => if pick(@requests, n) is some(request) { @cross_outward(request) }
      :deliver(n) => if pick(@in_flight, n) is some(reply) and @cross_inward(reply) {
        @reach_device(reply)
      }
      :cross_inward(n) => if pick(@in_flight, n) is some(reply) { _ = @cross_inward(reply) }
      :reach_device(n) => if pick(@let_in, n) is some(reply) { @reach_device(reply) }
      :forget(n) => if pick(@mappings, n) is some(old_one) {
        @mappings.retain(each => each.public_port != old_one.public_port)
      }
    }
  }
}

// Returns the explanation, once it's been checked.
fn explain_run(maps_by: Kind, filters_by: Kind, steps: [Step]) -> Text {
  var network = Network { maps_by, filters_by }
  network.run(steps)

  text = report.explain(load(network.lines))
  for (kind, end) in [(maps_by, "server"), (filters_by, "sender")] {
    expect not text.contains("{end}'s port: {if kind is :per_port { "no" } else { "yes" }}")
    expect not text.contains("{end}'s IP address: {if kind is :cone { "yes" } else { "no" }}")
  }

  expect text.contains("sees): undetermined") or text.contains("sees): {title(maps_by)}\n")
  expect text.contains("let in): undetermined")  // These servers can't change their address.
  expect not text.contains("Translation: no") and not text.contains("No router")
  expect not text.contains("Ignored")
  text
}

table title(kind: Kind) -> Str {
  :cone     => "endpoint-independent"
  :per_host => "address-dependent"
  :per_port => "address-and-port-dependent"
}

test "the explanation is never false" (maps_by: Kind, filters_by: Kind, steps: List<Step>) {
  _ = explain_run(maps_by, filters_by, steps)
}

test "a full round of requests settles every router's mapping" {
  maps_by = each(Kind.all)
  filters_by = each(Kind.all)
  first = Remote { second_host: false, second_port: false }
  text = explain_run(maps_by, filters_by, [
    :exchange(first, false),
    :exchange(first, true),
    :exchange(Remote { ..first, second_port: true }, false),
    :exchange(Remote { ..first, second_host: true }, false),
    :exchange(first, false),
  ])
  expect text.contains("sees): {title(maps_by)}\n")
  expect text.contains(
    "sender's port: {if filters_by is :per_port { "undetermined" } else { "no" }}"
  )
}
