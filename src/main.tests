// These tests run the real main on a simulated network and clock.
import addr { Addr, Endpoint }
import net
import sockets
import server/scenarios { becomes_true, run_command, start_command }
import /share/samples { endpoint, hex, listen_at, message, request, send_to }
import /share/stun

with scenarios

const one_host: [Str; 1] = ["127.0.0.1"]
const two_hosts: [Str; 2] = ["127.0.0.1", "127.0.0.2"]

fn scene(steps: fn()) { scenarios.run(main, autostart: false, steps) }

// Takes the steps while a server runs at one or two hosts, and at these ports or else the default
// ones. The server has to say where it listens, and afterwards SIGTERM has to stop it at once.
fn with_server(hosts: [Str], ports: (Int, Int)? = none, steps: fn()) {
  scene(() => {
    (port, other_port) = ports else (3478, 3479)
    port_options = if ports is none { "" } else { " --port {port} --other-port {other_port}" }
    server = start_command("--host {hosts.join(" --other-host ")}{port_options}")
    greeting = "listening on {hosts.join(" and ")}, ports {port} and {other_port}\n"
    expect becomes_true(1s, () => server.stdout() == greeting)
    steps()
    expect server.exit_code() is none
    server.signal(:term)
    expect server.wait_for_exit(999ms) == 0
  })
}

// One of the hosts, at one of the default ports. Each counts from 0, and wraps around.
fn place(hosts: [Str], host: Int, port: Int) -> Endpoint {
  endpoint(addr.join_host_port(hosts[host % 2], u16(3478 + port % 2)))
}

fn caller_at(address: Str) -> net.Socket { listen_at(endpoint(address)) }

// Returns each reply and where it came from, until there's been none for a second.
fn replies_to(caller: net.Socket, to: Endpoint, datagram: [u8]) -> List<(List<u8>, Endpoint)> {
  send_to(caller, to, datagram)
  var replies = List<(List<u8>, Endpoint)>(), bytes = List<u8>()
  loop {
    match tasks.limit_waits(1s, () => Udp.receive(caller, edit bytes, 1000)) {
      :ok(_, sender) =>
        replies.push((replace(edit bytes, []), sender.endpoint() else panic("it has an address")))
      :timed_out => return replies
      else => panic("the caller's socket failed")
    }
  }
}

// Returns the one reply, and where it came from.
fn ask(caller: net.Socket, to: Endpoint, datagram: [u8]) -> (List<u8>, Endpoint) {
  replies = replies_to(caller, to, datagram)
  expect replies.size == 1
  replies[0]
}

// The reply to a caller at this port of 127.0.0.1.
fn reflection(port: Int) -> List<u8> {
  message("0101", "0020 0008 0001 {(port ^ 0x2112).hex(4)} 5e12a443")
}

test "a request gets one reply, with its own address" {
  with_server(one_host, () => {
    (caller, server) = (caller_at("127.0.0.1:40000"), endpoint("127.0.0.1:3478"))
    expect replies_to(caller, server, request()) == [(reflection(40_000), server)]
  })
}

test "either port answers, and passes a reply to the other when it's asked to" {
  with_server(one_host, ports: (8090, 8091), () => {
    (first, second) = (endpoint("127.0.0.1:8090"), endpoint("127.0.0.1:8091"))
    (asked, other) = each((first, second), (second, first))
    caller = caller_at("127.0.0.1:40000")
    expect ask(caller, asked, request()) == (reflection(40_000), asked)
    expect ask(caller, asked, request("0003 0004 00000002")) == (reflection(40_000), other)
  })
}

test "junk gets no reply, and the server carries on" {
  with_server(one_host, () => {
    (caller, server) = (caller_at("127.0.0.1:40000"), endpoint("127.0.0.1:3478"))
    expect replies_to(caller, server, hex("00")).is_empty()
    expect replies_to(caller, server, reflection(40_000)).is_empty()
    expect ask(caller, server, request()) == (reflection(40_000), server)
  })
}

const cookie_and_id = "2112a442 0102030405060708090a0b0c"

test "an unknown required attribute is named even if it follows MESSAGE-INTEGRITY" {
  with_server(one_host, () => {
    datagram = hex("0001001c {cookie_and_id} 00080014 {"00".repeat(20)} 00260000")
    reply = hex("""
      01110024 {cookie_and_id}
      00090015 00000414 556e6b6e 6f776e20 41747472 69627574 65000000
      000a0002 00260000
      """)
    server = endpoint("127.0.0.1:3478")
    expect ask(caller_at("127.0.0.1:40000"), server, datagram) == (reply, server)
  })
}

test "callers that ask at once are each told their own address" {
  with_server(one_host, () => {
    // Two callers are at each port, and one of each two wants its reply from the other.
    replies = simulate(only: [], () => tasks.map_index(4, i => {
      datagram = request(if i % 2 == 0 { "" } else { "0003 0004 00000002" })
      ask(caller_at("127.0.0.1:{40_000 + i}"), place(one_host, 0, i / 2), datagram).0
    }))

    expect replies == List.filled_by(4, i => reflection(40_000 + i))
  })
}

test "SIGTERM stops the server at once" {
  with_server(one_host, () => {})
}

test "the two ports have to differ, and can't be 0" {
  scene(() => {
    result = run_command("--host 127.0.0.1 --port 3479")
    expect result.exit_code == 2 and result.stderr.contains("have to differ")
    expect run_command("--host 127.0.0.1 {each("--port", "--other-port")} 0").exit_code == 2
  })
}

test "a port that's taken is reported" {
  with_server(one_host, ports: (8090, 8091), () => {
    ports = each("--port 9000 --other-port 8091", "--port 8091 --other-port 9000")
    result = run_command("--host 127.0.0.1 {ports}")
    expect result.exit_code == 1 and result.stdout == "" and result.stderr.contains("8091")
  })
}

test "a place that the system won't give is reported, with the reason" {
  scene(() => {
    (reason, words) = each(
      (sockets.SocketError.denied, "isn't allowed"),
      (sockets.SocketError.no_address, "isn't this machine's"),
      (sockets.SocketError.invalid, "has to be a full address"),
    )
    match each(0, 1) {
      0 => Datagrams.open.answer_next(:failed(reason))
      else => Datagrams.bind.answer_next(:failed(reason))
    }

    result = run_command("--host 10.0.0.1")
    expect result.exit_code == 1 and result.stdout == ""
    expect result.stderr.contains("10.0.0.1:3478") and result.stderr.contains(words)
  })
}

test "each socket asks for room for a burst of requests" {
  with_server(one_host, () => {
    sizes = Datagrams.set_option.calls.filter(call => call.args.what is :receive_buffer)
    expect sizes.map(call => call.args.value) == [:number(1 << 20), :number(1 << 20)]
  })
}

test "if a socket fails, the server says so and doesn't carry on with one port" {
  scene(() => {
    Datagrams.receive.answer_next(:failed(:closed))
    result = run_command("--host 127.0.0.1 {each("", "--other-host 127.0.0.2")}")
    expect result.exit_code == 1 and result.stderr.contains("a socket failed")
  })
}

test "with two hosts, a success leaves from where it's asked to, and says so" {
  hosts: [Str; 2] = each(two_hosts, ["2001:db8::1", "2001:db8::2"])
  is_ipv6 = hosts[0].has(':')
  with_server(hosts, () => {
    caller = caller_at(if is_ipv6 { "[::1]:40000" } else { "127.0.0.9:40000" })
    (host, port, new_host, new_port) = (each(0, 1), each(0, 1), each(0, 1), each(0, 1))
    flags = 4 * new_host + 2 * new_port
    (reply, sender) = ask(caller, place(hosts, host, port), request("0003 0004 {flags.hex(8)}"))
    expect sender == place(hosts, host + new_host, port + new_port)
    expect reply.size == if is_ipv6 { 92 } else { 56 }
    expect stun.parse(reply).attributes[1..].map(each => (each.type_number, copy each.value)) == [
      (0x802b, stun.encode_plain_address(sender)),
      (0x802c, stun.encode_plain_address(place(hosts, host + 1, port + 1))),
    ]
  })
}

test "with two hosts, an error leaves from where its request was sent" {
  with_server(two_hosts, () => {
    asked = place(two_hosts, each(0, 1), each(0, 1))
    (reply, sender) =
      ask(caller_at("127.0.0.9:40000"), asked, request("0003 0004 00000006 7fff 0000"))
    expect sender == asked and reply.size == 56 and reply.ends_with(hex("000a 0002 7fff 0000"))
  })
}

test "with two hosts, a second CHANGE-REQUEST doesn't count, even if it's of the wrong size" {
  with_server(two_hosts, () => {
    datagram = hex("0001000c {cookie_and_id} 00030004 00000004 00030000")
    reply = hex("""
      01010024 {cookie_and_id}
      00200008 0001bd52 5e12a44b
      802b0008 00010d96 7f000002
      802c0008 00010d97 7f000002
      """)
    expect ask(caller_at("127.0.0.9:40000"), endpoint("127.0.0.1:3478"), datagram)
      == (reply, endpoint("127.0.0.2:3478"))
  })
}

test "callers at all four places at once are each answered from the opposite one" {
  with_server(two_hosts, () => {
    simulate(only: [], () => tasks.each_index(4, i => {
      caller = caller_at("127.0.0.1:{40_000 + i}")
      (reply, sender) = ask(caller, place(two_hosts, i / 2, i), request("0003 0004 00000006"))
      expect sender == place(two_hosts, i / 2 + 1, i + 1)
        and reply[20..32] == reflection(40_000 + i)[20..]
    }))
  })
}

test "two hosts have to be different IP addresses of one family, and each one host's own" {
  scene(() => {
    (a, b) = each(
      ("0.0.0.0", "127.0.0.2"),
      ("127.0.0.1", "127.0.0.1"),
      ("127.0.0.1", "::1"),
      ("localhost", "127.0.0.2"),
      ("::", "::1"),
      ("224.0.0.1", "127.0.0.1"),
      ("ff02::1", "::1"),
      ("::1", "0:0::1"),
      ("127.0.0.1", "::ffff:127.0.0.1"),
      ("::1", "::ffff:127.0.0.1"),
      ("::ffff:0.0.0.0", "127.0.0.1"),
    )
    result = run_command(each("--host {a} --other-host {b}", "--host {b} --other-host {a}"))
    expect result.exit_code == 2 and result.stdout == "" and result.stderr.contains("one family")
  })
}

test "with two hosts, the server doesn't start unless it has all four places" {
  scene(() => {
    taken = place(two_hosts, each(0, 1), each(0, 1))
    _holder = listen_at(taken)
    result = run_command("--host 127.0.0.1 --other-host 127.0.0.2")
    expect result.exit_code == 1 and result.stdout == "" and result.stderr.contains("{taken}")
  })
}

// Whether the server refuses this host beside another, in either order. If not, it has to start.
fn is_refused(host: Str, other: Str = "127.0.0.1") -> Bool {
  (a, b) = each((host, other), (other, host))
  server = start_command("--host {a} --other-host {b}")
  expect becomes_true(1s, () => server.exit_code() is not none or server.stdout() != "")
  if server.exit_code() is none { return false }

  expect server.exit_code() == 1 and server.stdout() == ""
  expect server.stderr().contains(host) and server.stderr().contains("broadcast")
  true
}

// Gives the machine this address, among others.
fn set_network(address: Addr, prefix_bits: Int) {
  all = [(Addr.v4(0x7f00_0001), 8), (address, prefix_bits), (Addr.v6(0, 1), 128)]
  Sockets.interfaces.answer_next(:ok(all.map(((own, bits)) => {
    sockets.InterfaceAddress { device: 1, name: "eth0", address: own, prefix_bits: bits }
  })))
}

test "on a network of any size, just the broadcast address is refused" {
  scene(() => {
    prefix_bits = each(8..=32)
    (first, size) = (0x0a00_0000, 2.pow(32 - prefix_bits))
    set_network(:v4(u32(first + size / 2)), prefix_bits)

    // The last two would be broadcast addresses if the network were half or twice its size.
    offset = each(size - 1, size - 2, size / 2 - 1, 2 * size - 1)
    expect is_refused("{Addr.v4(u32(first + offset))}") == (offset == size - 1 and size > 2)
  })
}

test "a broadcast address is refused however it's spelled, and IPv6 has none" {
  scene(() => {
    if each(true, false) {
      set_network(:v4(0x0a00_0001), 24)
      expect is_refused(
        each("::ffff:10.0.0.255", "::ffff:a00:ff", "::ffff:10.0.0.255%1", "::ffff:255.255.255.255")
      )
    } else {
      set_network(endpoint("[fd00::1]:1").address, each(24, 120))
      expect not is_refused(each("fd00::ff", "fd00:ff{":ffff".repeat(6)}"), "fd00::1")
    }
  })
}

test "if the system won't list its networks, only 255.255.255.255 is refused" {
  scene(() => {
    Sockets.interfaces.answer_next(:failed(:denied))
    host = each("255.255.255.255", "127.255.255.255", "127.0.0.2")
    expect is_refused(host) == (host == "255.255.255.255")
  })
}

test "a server with one host may have a broadcast address" {
  scene(() => {
    server = start_command("--host {each("255.255.255.255", "127.255.255.255")}")
    expect becomes_true(1s, () => server.stdout().starts_with("listening"))
    expect Sockets.interfaces never called
  })
}
