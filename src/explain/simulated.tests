// Puts a simulated router between a device and the server's real code, and checks that nothing in
// the explanation is false of that router, whatever is lost, delayed, repeated or forgotten.
import addr { Addr, Endpoint }
import codec
import /share/samples { endpoint, hex }
import /share/stun { Change }
import /src/binding
import ./report
import ./script { load }

type Kind = cone | per_host | per_port

type Router =
  | absent
  | firewall(Kind)          // It filters, and doesn't translate.
  | translator(Kind, Kind)  // It maps by the first kind, and filters by the second.

fn Router.maps_by(self) -> Kind {
  if self is :translator(kind, _) { kind } else { :cone }
}

fn Router.filters_by(self) -> Kind {
  match self {
    :absent => :cone
    :firewall(kind) | :translator(_, kind) => kind
  }
}

// Where a server is. Only one that's outside gets its requests through the router.
type Place =
  | outside
  | on_the_lan
  | looped_back(shows_lan_side: Bool)  // It's at home, and is asked by the router's outer address.

data Setup {
  router: Router,
  second_host: Place = :outside,  // The first is always outside.
  is_ipv6: Bool = false,
  lacks_local_line: Bool = false,
  is_private_network: Bool = false,   // The servers see a private address.
  has_private_servers: Bool = false,  // Those outside have private addresses, as on a test bench.
  can_change_address: Bool = false,   // Those outside can reply from each other's IP address.
}

// The address that the servers see, at this port.
fn Setup.outside(self, port: u16) -> Endpoint {
  host = match (@is_ipv6, @is_private_network) {
    (false, false) => "203.0.113.7"
    (false, true) => "10.0.0.7"
    (true, false) => "[2001:db8:7::7]"
    (true, true) => "[fd00:7::7]"
  }

  endpoint("{host}:{port}")
}

fn Setup.own_address(self) -> Endpoint {
  if @router is not :translator(_, _) { return @outside(40_000) }
  endpoint(if @is_ipv6 { "[fd00:1::20]:40000" } else { "192.168.1.20:40000" })
}

// One of two servers, and one of its two ports.
data Remote { second_host: Bool, second_port: Bool }

fn Setup.address_of(self, remote: Remote) -> Endpoint {
  port: u16 = if remote.second_port { 3479 } else { 3478 }
  match @place_of(remote) {
    :on_the_lan => Endpoint { address: @lan_address(5), port }
    :looped_back(_) => @outside(port)
    :outside => {
      number = if remote.second_host { 2 } else { 1 }
      host = match (@is_ipv6, @has_private_servers) {
        (false, false) => "198.51.100.{number}"
        (false, true) => "10.0.0.{number}"
        (true, false) => "[2001:db8::{number}]"
        (true, true) => "[fd00:9::{number}]"
      }

      endpoint("{host}:{port}")
    }
  }
}

fn Setup.place_of(self, remote: Remote) -> Place {
  if remote.second_host { @second_host } else { :outside }
}

fn Setup.lan_address(self, number: u8) -> Addr {
  if @own_address().address is :v6(network, _) { return :v6(network, number) }
  endpoint("192.168.1.{number}:1").address
}

// The address that a server at home sees, or none if the server is outside.
fn Setup.seen_at_home(self, remote: Remote) -> Endpoint? {
  match @place_of(remote) {
    :outside => none
    :on_the_lan => @own_address()
    // A router with a private address on both sides is left out. No file can tell its LAN side from
    // a test bench, as README.md says.
    :looped_back(shows_lan_side) if shows_lan_side and not @is_private_network => Endpoint {
      address: @lan_address(1),
      port: 40_000,
    }
    :looped_back(_) => @outside(49_999)
  }
}

fn is_same(kind: Kind, a: Remote, b: Remote) -> Bool {
  match kind {
    :cone => true
    :per_host => a.second_host == b.second_host
    :per_port => a == b
  }
}

type Mapping { seen_as: Endpoint, contacted: List<Remote> }
type Request { id: stun.TransactionId, to: Remote, change: Change }
type InFlight { id: stun.TransactionId, sender: Remote, seen_as: Endpoint, bytes: List<u8> }

fn Request.bytes(self) -> List<u8> {
  flags = 4 * Int(@change.other_address) + 2 * Int(@change.other_port)
  attributes = hex(if flags == 0 { "" } else { "0003 0004 {flags.hex(8)}" })
  stun.encode(:binding_request, @id, attributes, true)
}

// A reply that reached the device, and the servers that it had contacted by then.
type Arrival { reply: InFlight, line: Int, contacted: List<Remote> }

// A datagram stays in each list that it has reached, so it may move on from there late, again or
// never.
type Network {
  setup: Setup,
  mappings: List<Mapping> = [],
  next_port: u16 = 50_000,
  requests: List<Request> = [],    // These are between the device and the router.
  in_flight: List<InFlight> = [],  // These are between a server and the router.
  let_in: List<InFlight> = [],     // These have crossed the router, on their way to the device.
  arrivals: List<Arrival> = [],
  lines: List<Text>,
}

fn Network.leave_device(edit self, to: Remote, change: Change) {
  var request = Request { id: [0; 12], to, change }
  request.id.store_be32(0, u32(@lines.size))
  @save_sent(request)
  @requests.push(request)
}

fn Network.save_sent(edit self, request: Request) {
  @lines.push("sent {@setup.address_of(request.to)} {codec.hex(request.bytes())}")
}

fn Network.cross_outward(edit self, request: Request) {
  if @setup.seen_at_home(request.to) is some(seen_as) {
    @in_flight.push(@setup.answer(request, seen_as))
    return
  }

  router = @setup.router
  found = @mappings.find_where(each => is_same(router.maps_by(), each.contacted[0], request.to))
  if found is none {
    port = if router is :translator(_, _) { @next_port } else { @setup.own_address().port }
    @mappings.push(Mapping { seen_as: @setup.outside(port), contacted: [] })
    @next_port += 1
  }

  at = found else (@mappings.size - 1)
  @mappings[at].contacted.push(request.to)
  @in_flight.push(@setup.answer(request, @mappings[at].seen_as))
}

fn Setup.answer(self, request: Request, seen_as: Endpoint) -> InFlight {
  opposite = Remote {
    second_host: not request.to.second_host,
    second_port: not request.to.second_port,
  }

  places: binding.Places? = if @can_change_address and @second_host is :outside {
    binding.Places { asked: @address_of(request.to), other: @address_of(opposite) }
  } else {
    none
  }

  reply = binding.respond(request.bytes(), seen_as, places) else panic("no reply")
  sender = Remote {
    second_host: request.to.second_host != reply.change.other_address,
    second_port: request.to.second_port != reply.change.other_port,
  }

  InFlight { id: request.id, sender, seen_as, bytes: reply.bytes }
}

// Returns whether the router let the reply in.
fn Network.cross_inward(edit self, reply: InFlight) -> Bool {
  router = @setup.router
  is_let_in = router is :absent
    or @setup.place_of(reply.sender) is not :outside
    or @mappings.any(
      each => each.seen_as == reply.seen_as
        and each.contacted.any(remote => is_same(router.filters_by(), remote, reply.sender))
    )
  if is_let_in { @let_in.push(reply) }
  is_let_in
}

fn Network.reach_device(edit self, reply: InFlight) {
  @lines.push("received {@setup.address_of(reply.sender)} {codec.hex(reply.bytes)}")
  @arrivals.push(Arrival { reply, line: @lines.size, contacted: @requests.map(each => each.to) })
}

// A number picks one of the datagrams or mappings, counting back from the latest.
type Step =
  | exchange(Remote, Change)      // The request and its reply aren't held up anywhere.
  | send(Remote, Change)          // The request reaches the server.
  | leave_device(Remote, Change)  // The request doesn't reach the router yet.
  | resend(u8)                    // The device repeats a request, with the same identifier.
  | cross_outward(u8)             // A request crosses the router and reaches the server.
  | deliver(u8)                   // A reply crosses the router and reaches the device.
  | cross_inward(u8)              // A reply crosses the router, and doesn't reach the device yet.
  | reach_device(u8)              // A reply that crossed the router reaches the device.
  | forget(u8)                    // The router drops a mapping.

fn pick<T: Copy>(items: [T], n: u8) -> T? {
  if items.is_empty() { none } else { items[items.size - 1 - Int(n) % items.size] }
}

fn Network.run(edit self, steps: [Step]) {
  for step in steps {
    match step {
      :exchange(to, change) => @run([:send(to, change), :deliver(0)])
      :send(to, change) => @run([:leave_device(to, change), :cross_outward(0)])
      :leave_device(to, change) => @leave_device(to, change)
      :resend(n) => if pick(@requests, n) is some(request) { @save_sent(request) }
      :cross_outward(n) => if pick(@requests, n) is some(request) { @cross_outward(request) }
      :deliver(n) => if pick(@in_flight, n) is some(reply) and @cross_inward(reply) {
        @reach_device(reply)
      }
      :cross_inward(n) => if pick(@in_flight, n) is some(reply) { _ = @cross_inward(reply) }
      :reach_device(n) => if pick(@let_in, n) is some(reply) { @reach_device(reply) }
      :forget(n) => if pick(@mappings, n) is some(dropped) {
        @mappings.retain(each => each.seen_as != dropped.seen_as)
      }
    }
  }
}

// Returns the lines of the explanation, once they've been checked.
fn explain_run(setup: Setup, steps: [Step]) -> List<Text> {
  first_line = if setup.lacks_local_line { "" } else { "local {setup.own_address()}" }
  var network = Network { setup, lines: [first_line] }
  network.run(steps)

  lines: List<Text> = report.explain(load(network.lines)).lines().map(line => copy line)
  check_against_router(lines, setup.router)
  check_against_arrivals(lines, network)
  lines
}

// Returns the rest of the one line that begins with `label`.
fn value_of(lines: [Text], label: Str) -> Text {
  values: List<Text> = lines.filter_map(line => copy try line.trim().strip_prefix("{label}: "))
  expect values.size == 1
  values[0]
}

const mapping_label = "Mapping (the public address that a server sees)"
const filtering_label = "Filtering (whose datagrams are let in)"

table title(kind: Kind) -> Str {
  :cone     => "endpoint-independent"
  :per_host => "address-dependent"
  :per_port => "address-and-port-dependent"
}

table yes_or_no(is_so: Bool) -> Str {
  true  => "yes"
  false => "no"
}

// Each answer is either undetermined or true.
fn check_against_router(lines: [Text], router: Router) {
  (maps_by, filters_by) = (router.maps_by(), router.filters_by())
  for (label, truth) in [
    ("Translation", yes_or_no(router is :translator(_, _))),
    (mapping_label, title(maps_by)),
    ("Depends on the server's port", yes_or_no(maps_by is :per_port)),
    ("Depends on the server's IP address", yes_or_no(maps_by is not :cone)),
    (filtering_label, title(filters_by)),
    ("Depends on the sender's port", yes_or_no(filters_by is :per_port)),
    ("Depends on the sender's IP address", yes_or_no(filters_by is not :cone)),
  ] {
    expect value_of(lines, label) == truth or value_of(lines, label) == "undetermined"
  }

  expect not lines.any(line => line.contains("No router"))
}

// Apart from mapping, it's easy to say just what the replies that arrived can settle.
fn check_against_arrivals(lines: [Text], network: Network) {
  setup = network.setup
  looks_outside = if setup.has_private_servers {
    setup.router is :translator(_, _) and not setup.lacks_local_line
  } else {
    not setup.is_private_network
  }

  usable = network.arrivals.filter(
    each => each.reply.bytes.be16(0) == 0x0101
      and setup.place_of(each.reply.sender) is :outside
      and looks_outside
  )
  for each in network.arrivals {
    expect lines.any(line => line.starts_with("Ignored line {each.line}:")) != usable.has(each)
  }

  expect lines.count(line => line.starts_with("Ignored")) == network.arrivals.size - usable.size

  addresses = Set.of(usable.map(each => "{each.reply.seen_as}")).keys()
  expect value_of(lines, "Public address") == match addresses {
    [] => "undetermined"
    [only] => only
    else => "varies"
  }

  if addresses.size > 1 {
    expect lines[1..=addresses.size] == addresses.map(each => "  {each}")
  }

  expect (value_of(lines, "Translation") == "undetermined")
    == (usable.is_empty() or setup.lacks_local_line)

  new_port = usable.any(each => not each.contacted.has(each.reply.sender))
  new_host =
    usable.any(each => not each.contacted.any(to => is_same(:per_host, to, each.reply.sender)))
  expect (value_of(lines, "Depends on the sender's port") == "no") == new_port
  expect (value_of(lines, "Depends on the sender's IP address") == "no") == new_host
  expect (value_of(lines, filtering_label) != "undetermined") == new_host

  unanswered = network.requests.filter(
    request => request.change != Change {}
      and not network.arrivals.any(each => each.reply.id == request.id)
  )
  silence = lines.first_where(line => line.ends_with("got none."))
  blamed = silence?.words().first()?.to_int()
  suspicious = unanswered.count(request => {
    others = network.contacted_by(request).filter(remote => remote != request.to)
    network.has_answered(request.to, usable)
      and if request.change.other_address {
        not new_host and others.all(remote => is_same(:per_host, remote, request.to))
      } else {
        not new_port and not lets_in(:per_host, others, request.to)
      }
  })

  expect blamed == if suspicious > 0 { some(suspicious) } else { none }
  expect (blamed else 0) <= unanswered.count(request => network.may_stop(request, usable))
}

// Whether the request went to a server that's known to answer, and a router that lets in the
// replies that arrived could have stopped the one that it asked for.
fn Network.may_stop(self, request: Request, usable: [Arrival]) -> Bool {
  sender = Remote {
    second_host: request.to.second_host != request.change.other_address,
    second_port: request.to.second_port != request.change.other_port,
  }

  @has_answered(request.to, usable)
    and Kind.all.any(
      kind => usable.all(each => lets_in(kind, each.contacted, each.reply.sender))
        and not lets_in(kind, @contacted_by(request), sender)
    )
}

fn lets_in(kind: Kind, contacted: [Remote], sender: Remote) -> Bool {
  contacted.any(remote => is_same(kind, remote, sender))
}

fn Network.has_answered(self, server: Remote, usable: [Arrival]) -> Bool {
  @requests.any(request => request.to == server and usable.any(each => each.reply.id == request.id))
}

// The servers that had been contacted once this request was first sent.
fn Network.contacted_by(self, request: Request) -> List<Remote> {
  at = @requests.find(request) else panic("it was sent")
  @requests[..=at].map(each => each.to)
}

test "the explanation is never false" (setup: Setup, steps: List<Step>) {
  _ = explain_run(setup, steps)
}

// Most of these runs settle something, since the router translates and the servers are outside it.
test "a translating router is never mistaken for another" (
  maps_by: Kind,
  filters_by: Kind,
  can_change_address: Bool,
  steps: List<Step>,
) {
  _ = explain_run(Setup { router: :translator(maps_by, filters_by), can_change_address }, steps)
}

test "a server at home is never believed, whatever the router" (
  router: Router,
  is_ipv6: Bool,
  steps: List<Step>,
) {
  second_host: Place = each(:on_the_lan, :looped_back(each(false, true)))
  _ = explain_run(Setup { router, second_host, is_ipv6 }, steps)
}

test "a full round of requests settles all that it can, for every router" {
  router: Router =
    each(:absent, :firewall(each(Kind.all)), :translator(each(Kind.all), each(Kind.all)))
  setup = Setup {
    router,
    is_ipv6: each(false, true),
    lacks_local_line: each(false, true),
    can_change_address: each(false, true),
  }

  first = Remote { second_host: false, second_port: false }
  lines = explain_run(setup, [
    :exchange(first, Change {}),
    :exchange(first, Change { other_address: true }),
    :exchange(first, Change { other_port: true }),
    :exchange(Remote { ..first, second_port: true }, Change {}),
    :exchange(Remote { ..first, second_host: true }, Change {}),
    :exchange(first, Change {}),
  ])
  expect value_of(lines, "Translation")
    == if setup.lacks_local_line { "undetermined" } else { yes_or_no(router is :translator(_, _)) }
  expect value_of(lines, mapping_label) == title(router.maps_by())
  expect value_of(lines, "Depends on the sender's port")
    == if router.filters_by() is :per_port { "undetermined" } else { "no" }

  shows_filtering = setup.can_change_address and router.filters_by() is :cone
  expect value_of(lines, filtering_label)
    == if shows_filtering { "endpoint-independent" } else { "undetermined" }
}
