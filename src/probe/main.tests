// These tests run the real main on a simulated network and clock.
import server/scenarios { run_command, start_command }
import /share/samples { endpoint, hex }
import /share/stun
import /src/main as reflector
import ./peers { Arrival, Outgoing, four_places, set_own_address }

with scenarios

const server = "127.0.0.1:3478"
const stranger = "127.0.0.66:666"
const two_hosts = "--host 127.0.0.1 --other-host 127.0.0.2"

fn scene(steps: fn()) {
  scenarios.run(main, autostart: false, other_programs: _ => reflector.main(), steps)
}

fn start_real_server(options: Str) {
  _ = start_command(options, program: "reflector")
  scenarios.wait(1s)
}

// A message of this type and with no attributes, which has the request's identifier.
fn bare(message_type: Str, request: Arrival) -> Outgoing {
  Outgoing { from: request.at, bytes: concat([hex("{message_type} 0000"), request.bytes[4..20]]) }
}

// A success whose only attribute is this OTHER-ADDRESS.
fn naming(other: Str, request: Arrival) -> Outgoing {
  bytes = stun.encode(:binding_success, request.id(), peers.other_address(other), false)
  Outgoing { from: request.at, bytes }
}

// The address that the reply on this line of a record shows.
fn shown_on(line: Str) -> Endpoint? {
  bytes = hex(try line.cut_last(' ').1)
  reply = stun.parse(bytes)
  stun.decode_address(try reply.value_of(:xor_mapped_address), reply.id)
}

test "a silent server is asked three times, a second apart" {
  scene(() => {
    run = peers.run("127.0.0.1", [server], _ => [])
    expect run.exit_code == 1 and run.stderr == "probe: no answer came from {server}\n"
    expect run.outline() == List.filled(3, "sent {server}") and Set.of(run.lines[1..]).size == 1
    expect run.times == [0s, 1s, 2s] and run.duration == 3s
  })
}

test "a stranger's datagrams are recorded, and don't change the timing" {
  scene(() => {
    run = peers.run("127.0.0.1", [server, stranger], _ => List.filled_by(10, i => Outgoing {
      from: endpoint(stranger),
      bytes: hex("010203"),
      delay: 100ms * i,
    }))

    expect run.exit_code == 1 and run.duration == 3s and run.arrivals.size == 3
    expect run.lines.count(line => line == "received {stranger} 010203") == 30
  })
}

test "an error to the first question ends the run" {
  scene(() => {
    run = peers.run("127.0.0.1", [server], request => [bare("0111", request)])
    expect run.exit_code == 1 and run.stderr == "probe: the request to {server} got an error\n"
    expect run.outline() == ["sent {server}", "received {server}"]
  })
}

test "what isn't an answer is recorded unchanged, and the question goes on" {
  scene(() => {
    run = peers.run("127.0.0.1", [server], request => {
      success = bare("0101", request)
      [
        Outgoing { ..success, bytes: [] },
        Outgoing { ..success, bytes: success.bytes + hex("00") },
        Outgoing { ..success, bytes: samples.message("0101") },
        Outgoing { ..success, bytes: List.filled(65_507, u8(0xab)) },
        bare("0001", request),
      ]
    })

    try_once = ["sent {server}"] + List.filled(5, "received {server}")
    expect run.exit_code == 1 and run.outline() == try_once + try_once + try_once
  })
}

test "a try that crosses with its answer is recorded too" {
  scene(() => {
    run = peers.run("127.0.0.1", [server], request => [
      Outgoing { ..bare("0111", request), delay: 1s },
    ])
    expect run.exit_code == 1
      and run.outline() == ["sent {server}", "sent {server}", "received {server}"]
  })
}

test "a burst of more datagrams than a socket holds is recorded in order" {
  scene(() => {
    burst = List.filled_by(300, i => Outgoing { from: endpoint(server), bytes: hex(i.hex(4)) })
    expect peers.run("127.0.0.1", [server], _ => burst).lines.size == 1 + 3 * 301
  })
}

test "a datagram that the system refuses to send is a try, and isn't recorded" {
  scene(() => {
    Udp.send.answer_next(:refused)
    run = peers.run("127.0.0.1", [server], _ => [])
    expect run.exit_code == 1 and run.lines.size == 3 and run.duration == 3s
    expect run.stderr.starts_with("probe: can't send to {server}\n")
  })
}

test "a name stands for its first address" {
  scene(() => {
    Dns.lookup.answer_next(:ok([endpoint(server).address, endpoint(stranger).address]))
    run = peers.run("stun.example --port 5000", ["127.0.0.1:5000"], _ => [])
    expect run.outline() == List.filled(3, "sent 127.0.0.1:5000")
  })
}

// The simulated network has no interfaces, so this looks at what it's asked to do.
test "a link-local address keeps its network interface" {
  scene(() => {
    set_own_address("[fe80::9]", zone: 2)
    result = run_command("fe80::1%2")
    expect result.stdout.contains("\nsent [fe80::1]:3478 ")
    expect Udp.connect.calls.map(call => "{call.args.host}") == ["fe80::1%2"]
    expect Datagrams.bind.calls.map(call => "{call.args.host}") == ["fe80::9%2"]
    expect Udp.send.calls.map(call => "{call.args.to}") == List.filled(3, "fe80::1%2")
  })
}

test "a name that can't be looked up exits with 1" {
  scene(() => {
    Dns.lookup.answer_next(each(:missing, :refused, :timed_out, :ok([])))
    expect run_command("stun.example")
      == scenarios.CommandResult { exit_code: 1, stderr: "probe: can't look up stun.example\n" }
  })
}

test "a server that there's no route to, or a socket that fails, exits with 1" {
  scene(() => {
    match each(0, 1, 2) {
      0 => Udp.connect.answer_next(:denied)
      1 => Udp.send.answer_next(:closed)
      else => Udp.receive.answer_next(:closed)
    }

    result = run_command("127.0.0.1")
    expect result.exit_code == 1 and not result.stderr.contains("answer")
  })
}

test "a bad option exits with 2" {
  scene(() => {
    result = run_command(
      each(
        "127.0.0.1 --port 3479",
        "127.0.0.1 --other-port 3478",
        "127.0.0.1 --port 0",
        "127.0.0.1 --other-port 0",
        "127.0.0.1 --port 65536",
        "127.0.0.1 --local-port 0",
        "127.0.0.1 --local-port 65536",
        "127.0.0.1 --local-port sip",
        "127.0.0.1 127.0.0.2",
        "",
      )
    )
    expect result.exit_code == 2 and result.stdout == "" and Udp.send never called
  })
}

test "the real server is asked all six questions, at the places that it names" {
  scene(() => {
    start_real_server(two_hosts)
    set_own_address("127.0.0.9")
    result = run_command("127.0.0.1 --other-port 9")
    lines = result.stdout.lines()
    expect result.exit_code == 0 and result.stderr == "" and lines.size == 13
    own = endpoint(lines[0].strip_prefix("local ") else panic("there's no `local` line"))

    both = "0003 0004 00000006"
    for i, (to, attributes, from) in [
      ("127.0.0.1:3478", "", "127.0.0.1:3478"),
      ("127.0.0.1:3478", both, "127.0.0.2:3479"),
      ("127.0.0.2:3478", "0003 0004 00000002", "127.0.0.2:3479"),
      ("127.0.0.1:3479", "", "127.0.0.1:3479"),
      ("127.0.0.2:3478", "", "127.0.0.2:3478"),
      ("127.0.0.1:3478", "", "127.0.0.1:3478"),
    ] {
      (sent, received) = (lines[1 + 2 * i], lines[2 + 2 * i])
      expect hex(try sent.strip_prefix("sent {to} "))[20..] == hex(attributes)
      expect received.starts_with("received {from} ") and shown_on(received) == own
    }

    expect Set.of(lines[1..].map(line => line.words().list()[2][16..40])).size == 6
  })
}

test "every question is asked from the chosen port" {
  (options, host, own, port, questions) = each(
    (two_hosts, "127.0.0.1", "127.0.0.1", each(40_000, 1), 6),
    ("--host ::1", "::1", "[::1]", 65_535, 4),
    ("--host 127.0.0.2", "127.0.0.2", "127.0.0.1", each(3478, 3479), 4),
  )
  scene(() => {
    start_real_server(options)
    set_own_address(own)
    result = run_command("{host} --local-port {port}")
    lines = result.stdout.lines()
    expect result.exit_code == 0 and result.stderr == ""
    expect lines[..2] == ["local {own}:{port}", "reused"] and lines.size == 2 + 2 * questions

    shown = lines.filter(line => line.starts_with("received ")).map(shown_on)
    expect shown == List.filled(questions, some(endpoint("{own}:{port}")))
  })
}

test "a port that the server has is refused" {
  scene(() => {
    start_real_server(two_hosts)
    set_own_address("127.0.0.1")
    expect run_command("127.0.0.1 --local-port 3479") == scenarios.CommandResult {
      exit_code: 1,
      stderr: "probe: can't ask from port 3479: it's in use\n",
    }

    expect Udp.send never called
  })
}

test "a port that the system won't give is refused, and no other is taken" {
  scene(() => {
    set_own_address("127.0.0.1")
    match each(0, 1) {
      0 => Datagrams.open.answer_next(:failed(:denied))
      else => Datagrams.bind.answer_next(:failed(:denied))
    }

    expect run_command("127.0.0.1 --local-port 80") == scenarios.CommandResult {
      exit_code: 1,
      stderr: "probe: can't ask from port 80: the system doesn't allow it\n",
    }

    expect Udp.send never called and Udp.listen never called
    expect Datagrams.bind.calls.all(call => call.args.port == 80)
  })
}

test "its own request is no answer" {
  scene(() => {
    set_own_address("127.0.0.1")
    start = Clock.monotonic()
    result = run_command("127.0.0.1 --local-port 3478")
    expect result.exit_code == 1 and result.stderr == "probe: no answer came from {server}\n"
    expect 3s <= Clock.monotonic() - start < 3.5s

    request = result.stdout.lines()[2].trim_prefix("sent {server} ")
    try_once = "sent {server} {request}\nreceived {server} {request}\n"
    expect result.stdout == "local {server}\nreused\n{try_once.repeat(3)}"
  })
}

test "a link-local address keeps its network interface at a chosen port" {
  scene(() => {
    set_own_address("[fe80::9]", zone: 2)
    _ = run_command("fe80::1%2 --local-port 5060")
    expect Datagrams.bind.calls.map(call => "{call.args.host} {call.args.port}")
      == ["fe80::9%2 5060"]
  })
}

test "the help shows --local-port" {
  scene(() => {
    expect run_command("--help").stdout.contains("--local-port PORT")
  })
}

test "without a second address that's believed, there are four questions" {
  scene(() => {
    other = each("", "192.168.1.1:53", "198.51.100.1:5000", "224.0.0.1:3479")
    run = peers.run("198.51.100.1", four_places, request => [
      if other == "" { bare("0101", request) } else { naming(other, request) },
    ])
    expect run.exit_code == 0
    expect run.arrivals.map(each => "{each.at}")
      == [3478, 3478, 3479, 3478].map(port => "198.51.100.1:{port}")
    expect run.arrivals.map(each => copy each.bytes[20..])
      == [[], hex("0003 0004 00000002"), [], []]
  })
}

test "a public server's second address is asked, unless it's on the device's IPv6 network" {
  scene(() => {
    (first, second_port) = ("[2001:db8:9::1]:3478", "[2001:db8:9::1]:3479")
    (neighbor, elsewhere) = ("[2001:db8:1:1::5]:3478", "[2001:db8:1:2::5]:3478")
    four: List<Str> = [first, first, second_port, first]
    six: List<Str> = [first, first, elsewhere, second_port, elsewhere, first]
    (other, asked) = each(("[2001:db8:1:1::5]:3479", four), ("[2001:db8:1:2::5]:3479", six))
    places = [first, second_port, neighbor, elsewhere]
    run = peers.run_from("[2001:db8:1:1::20]", "2001:db8:9::1", places, request => [
      naming(other, request),
    ])
    expect run.exit_code == 0 and run.arrivals.map(each => each.at) == asked.map(endpoint)
  })
}

test "a success with the identifier is an answer, whoever sent it" {
  scene(() => {
    (second_port, sender) = ("127.0.0.1:3479", "127.0.0.66:6666")
    run = peers.run("127.0.0.1", [server, second_port, sender], request => [
      Outgoing { ..bare("0101", request), from: endpoint(sender) },
    ])
    expect run.exit_code == 0
    expect run.outline()
      == [server, server, second_port, server].flat_map(to => ["sent {to}", "received {sender}"])
  })
}

test "the ports come from the options, and an error only ends its own question after the first" {
  scene(() => {
    var is_first = true
    places: [Str; 2] = ["[2001:db8::1]:5000", "[2001:db8::1]:9"]
    run = peers.run("2001:db8::1 --port 5000 --other-port 9", places, request => [
      bare(if replace(edit is_first, false) { "0101" } else { "0111" }, request),
    ])
    expect run.exit_code == 0
    expect run.arrivals.map(each => each.at.port) == [5000, 5000, 9, 5000]
  })
}

test "at the worst there are 18 datagrams, and a late answer is recorded but not used" {
  scene(() => {
    var count = 0
    run = peers.run("198.51.100.1", four_places, request => {
      count += 1
      match count {
        2 => [Outgoing { ..naming("198.51.100.66:66", request), delay: 5s }]
        3 => [Outgoing { ..naming("198.51.100.2:3479", request), delay: 900ms }]
        else => []
      }
    })

    expect run.exit_code == 0 and run.arrivals.size == 18 and 17.9s <= run.duration <= 18s
    expect run.lines.count(line => line.starts_with("received")) == 2
  })
}

// What a peer sends when a request arrives. A number picks one of the places.
type Reaction = success(names: u8) | error | earlier_success(u8) | junk(List<u8>)

data Move { reaction: Reaction, from: u8, tenths_of_a_second: u8 }

test "whatever arrives, the record is exact, and a public server aims nothing at a private address" (
  moves: List<List<Move>>,
) {
  scene(() => {
    var places: List<Str> = copy four_places[..]
    places.extend(["192.168.1.1:53", "127.0.0.1:53"])
    var requests = List<Arrival>()
    run = peers.run("198.51.100.1", places, request => {
      requests.push(request)
      (moves.get(requests.size - 1) else []).map(move => {
        bytes = match move.reaction {
          :success(n) => naming(places[n % 6], request).bytes
          :error => bare("0111", request).bytes
          :earlier_success(n) => naming(places[3], requests[Int(n) % requests.size]).bytes
          :junk(junk) => junk
        }

        Outgoing {
          from: endpoint(places[move.from % 6]),
          bytes,
          delay: 100ms * (move.tenths_of_a_second % 32),
        }
      })
    })

    expect run.arrivals.all(each => four_places[..3].has("{each.at}"))

    // It goes on to the last question, unless it stops at the first.
    questions = Set.of(run.arrivals.map(each => each.id())).size
    expect (run.exit_code, questions) is (1, 1) | (0, 4 | 6)
  })
}
