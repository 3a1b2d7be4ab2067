// These tests run the real main on a simulated network and clock.
import server/scenarios {
  checkpoint, run_command, send_sigterm, udp_connect_to, udp_listen_at, write_bytes,
}
import /share/samples { hex, message, request }

with scenarios

const main_port: net.Port = 8090
const other_port: net.Port = 8091

fn with_server(scenario: fn()) {
  scenarios.run(
    main,
    settings: ["--host", "127.0.0.1", "--port", "8090", "--other-port", "8091"],
    scenario,
  )
}

// Opens a socket at this port of 127.0.0.1, and points it at the server.
fn open(caller: Str, port: net.Port) {
  udp_listen_at(caller, port)
  udp_connect_to(caller, main_port)
}

// Sends a datagram, unless it's empty, and returns the next one that arrives within a second.
fn send(caller: Str, datagram: [u8]) -> List<u8> { write_bytes(caller, datagram, 1s).bytes() }

// The reply to a caller at this port of 127.0.0.1.
fn reflection(port: Int) -> List<u8> {
  message("0101", "0020 0008 0001 {(port ^ 0x2112).hex(4)} 5e12a443")
}

test "a request gets one reply, with its own address" {
  with_server(() => {
    open("ann", 40_000)
    expect send("ann", request()) == reflection(40_000)
    expect send("ann", []).is_empty()
  })
}

test "either port answers, and passes a reply to the other when it's asked to" {
  with_server(() => {
    (asked, other) = each((main_port, other_port), (other_port, main_port))
    open("ann", 40_000)
    udp_connect_to("ann", asked)
    plain = write_bytes("ann", request(), 1s)
    expect plain.bytes() == reflection(40_000) and plain.header("from") == "127.0.0.1:{asked}"

    changed = write_bytes("ann", request("0003 0004 00000002"), 1s)
    expect changed.bytes() == reflection(40_000) and changed.header("from") == "127.0.0.1:{other}"
    expect send("ann", []).is_empty()
  })
}

test "junk gets no reply, and the server carries on" {
  with_server(() => {
    open("ann", 40_000)
    expect send("ann", hex("00")).is_empty()
    expect send("ann", reflection(40_000)).is_empty()
    expect send("ann", request()) == reflection(40_000)
  })
}

test "callers that ask at once are each told their own address" {
  with_server(() => {
    for i in 0..4 {
      open("caller-{i}", net.Port.of(40_000 + i) else panic("that's a port"))
    }

    // Two callers are at each port, and one of each two wants its reply from the other.
    for i in 2..4 { udp_connect_to("caller-{i}", other_port) }

    replies = simulate(only: [], () => tasks.map_index(4, i => {
      send("caller-{i}", request(if i % 2 == 0 { "" } else { "0003 0004 00000002" }))
    }))

    expect replies == List.filled_by(4, i => reflection(40_000 + i))
  })
}

test "SIGTERM stops the server at once" {
  with_server(() => {
    since = checkpoint()
    send_sigterm()
    expect since.exit_codes() == [0] and checkpoint().at - since.at < 1000
  })
}

test "the two ports have to differ, and can't be 0" {
  scenarios.run(main, autostart: false, () => {
    result = run_command("--host 127.0.0.1 --port 3479")
    expect result.exit_code == 2 and result.stderr.contains("have to differ")
    expect run_command("--host 127.0.0.1 {each("--port", "--other-port")} 0").exit_code == 2
  })
}

test "a port that's taken is reported" {
  with_server(() => {
    ports = each("--port 9000 --other-port 8091", "--port 8091 --other-port 9000")
    result = run_command("--host 127.0.0.1 {ports}")
    expect result.exit_code == 1 and result.stdout == "" and result.stderr.contains("8091")
  })
}

test "if a socket fails, the server says so and doesn't carry on with one port" {
  scenarios.run(main, autostart: false, () => {
    Datagrams.receive.answer_next(:failed(:closed))
    result = run_command("--host 127.0.0.1")
    expect result.exit_code == 1 and result.stderr.contains("a socket failed")
  })
}
