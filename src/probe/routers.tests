// Runs `probe | explain` behind each kind of translating router, with the server's real replies.
import addr { Endpoint }
import server/scenarios { run_command }
import /share/samples { endpoint }
import /src/binding { Places }
import /src/explain/main as explain
import ./main as probe
import ./peers { Arrival, Outgoing, four_places }

with scenarios

fn scene(steps: fn()) {
  scenarios.run(probe.main, autostart: false, other_programs: _ => explain.main(), steps)
}

table Kind | title: Str {
  cone     | "endpoint-independent"
  per_host | "address-dependent"
  per_port | "address-and-port-dependent"
}

fn Kind.is_same(self, a: Endpoint, b: Endpoint) -> Bool {
  match self {
    :cone => true
    :per_host => a.address == b.address
    :per_port => a == b
  }
}

// For each of its public ports, a router keeps the places that it has sent to from there.
type Router {
  maps_by: Kind,
  filters_by: Kind,
  first_port: Int = 50_000,
  minds_stopped: Bool = false,  // It takes a new public port for a place whose datagram it stopped.
  mappings: List<List<Endpoint>> = [],
  stopped: List<Endpoint> = [],
}

fn Router.has_one_port_for(self, a: Endpoint, b: Endpoint) -> Bool {
  if @minds_stopped and (@stopped.has(a) or @stopped.has(b)) { return a == b }
  @maps_by.is_same(a, b)
}

// Takes a request out to the server, and returns the reply if that's let in.
fn Router.exchange(edit self, request: Arrival) -> List<Outgoing> {
  asked = request.at
  found = @mappings.find_where(contacted => @has_one_port_for(contacted[0], asked))
  if found is none { @mappings.push([]) }
  mapping = found else (@mappings.size - 1)
  @mappings[mapping].push(asked)

  other = four_places.map(endpoint)
      .first_where(each => each.address != asked.address and each.port != asked.port)
    else panic("it has four")
  seen_as = endpoint("203.0.113.7:{@first_port + mapping}")
  reply = binding.respond(request.bytes, seen_as, Places { asked, other }) else panic("no reply")
  from = Endpoint {
    address: if reply.change.other_address { other.address } else { asked.address },
    port: if reply.change.other_port { other.port } else { asked.port },
  }

  is_let_in = @mappings[mapping].any(contacted => @filters_by.is_same(contacted, from))
  if is_let_in { return [Outgoing { from, bytes: reply.bytes }] }
  @stopped.push(from)
  []
}

fn explanation_of(record: [Text]) -> Text {
  explained = run_command("", input: record.join("\n"), program: "explain")
  expect explained.exit_code == 0 and not explained.stdout.contains("Ignored")
  explained.stdout
}

table filtering(kind: Kind) -> (Str, Str, Str, Str?) {
  :cone     => ("endpoint-independent", "no", "no", none)
  :per_host => ("undetermined", "no", "undetermined", "1 request")
  :per_port => ("undetermined", "undetermined", "undetermined", "2 requests")
}

test "the mapping of all nine kinds of router is named, and as much of filtering as can be" {
  scene(() => {
    var router = Router {
      maps_by: each(Kind.all),
      filters_by: each(Kind.all),
      minds_stopped: each(false, true),
    }

    run = peers.run("198.51.100.1", four_places, request => router.exchange(request))
    expect run.exit_code == 0
    report = explanation_of(run.lines)
    expect report.contains("Translation: yes\n")
    expect report.contains(
      "Mapping (the public address that a server sees): {router.maps_by.title}\n"
    )

    (verdict, by_port, by_address, unanswered) = filtering(router.filters_by)
    expect report.contains("""
      Filtering (whose datagrams are let in): {verdict}
        Depends on the sender's port: {by_port}
        Depends on the sender's IP address: {by_address}
      """)
    silence = report.lines().first_where(line => line.ends_with("got none."))
    expect silence?.trim().cut_text(" for ").0 == unanswered
  })
}

// Runs `probe --local-port 5060` on a device behind the router, and returns the record.
fn Router.probe_from_5060(edit self) -> List<Text> {
  arguments = "198.51.100.1 --local-port 5060"
  run = peers.run_from("192.168.1.20", arguments, four_places, request => @exchange(request))
  expect run.exit_code == 0
  expect run.arrivals.all(each => each.sender == endpoint("192.168.1.20:5060"))
  run.lines
}

test "what a router does with a chosen port is explained" {
  scene(() => {
    var router = Router { maps_by: :cone, filters_by: each(Kind.all), first_port: 15_060 }
    record = router.probe_from_5060()
    expect explanation_of(record).starts_with("""
      Public address: 203.0.113.7:15060
      Translation: yes
        The device's own address is 192.168.1.20:5060.
      Mapping (the public address that a server sees): endpoint-independent
      """)

    // The router had just been switched on, so the line can go, as README.md says.
    expect explanation_of(record.filter(line => line != "reused"))
      .contains("are let in): {filtering(router.filters_by).0}\n")
  })
}

test "a router that remembers the last run from a port isn't taken for a more open one" {
  scene(() => {
    var router = Router {
      maps_by: each(Kind.all),
      filters_by: each(Kind.all),
      minds_stopped: each(false, true),
    }

    _ = router.probe_from_5060()
    record = router.probe_from_5060()
    report = explanation_of(record)
    expect report.contains("that a server sees): {router.maps_by.title}\n")
    expect report.contains("""
      Filtering (whose datagrams are let in): undetermined
        Depends on the sender's port: undetermined
        Depends on the sender's IP address: undetermined
      """)

    // The first run invited the second address, so only that line prevents a false answer.
    if router.maps_by is :cone and router.filters_by is :per_host {
      expect explanation_of(record.filter(line => line != "reused"))
        .contains("are let in): endpoint-independent\n")
    }
  })
}

test "a router that takes a new port for a place that it stopped has its own mapping named" {
  scene(() => {
    (maps_by, public) = each((Kind.cone, "203.0.113.7:62001"), (Kind.per_host, "varies"))
    var router = Router { maps_by, filters_by: :per_port, first_port: 62_001, minds_stopped: true }
    run = peers.run_from(
      "192.168.1.20",
      "198.51.100.1",
      four_places,
      asked => router.exchange(asked),
    )
    report = explanation_of(run.lines)
    expect report.contains("that a server sees): {maps_by.title}\n")
    expect report.starts_with("Public address: {public}\n")
    expect report.contains("are let in): undetermined\n")
    expect report.contains("  2 requests for a reply from another port or address got none.\n")

    sent = run.outline().filter(line => line.starts_with("sent "))
    expect run.exit_code == 0 and sent.size == 10 and not sent.has("sent 198.51.100.2:3479")
  })
}

test "a second address that's dead suggests filtering, even if the router lets everyone in" {
  scene(() => {
    dead = endpoint("198.51.100.2:3479").address
    var router = Router { maps_by: :cone, filters_by: :cone, first_port: 62_001 }
    run = peers.run_from("192.168.1.20", "198.51.100.1", four_places, request => {
      if request.at.address == dead { return [] }
      router.exchange(request).filter(reply => reply.from.address != dead)
    })

    expect run.exit_code == 0
    expect run.lines.count(line => line.starts_with("sent ")) == 12
    expect run.lines.count(line => line.starts_with("received ")) == 3

    report = explanation_of(run.lines)
    expect report.starts_with("Public address: 203.0.113.7:62001\n")
    expect report.contains(
      "that a server sees): undetermined\n  Depends on the server's port: no\n"
    )
    expect report.ends_with("""
      Filtering (whose datagrams are let in): undetermined
        Depends on the sender's port: undetermined
        Depends on the sender's IP address: undetermined
        1 request for a reply from another port or address got none.
        That suggests filtering, but a lost datagram would look the same.

      """)
  })
}
