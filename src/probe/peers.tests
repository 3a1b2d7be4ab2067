// Plays the servers and strangers that the real main meets, on a simulated network and clock.
import addr { Endpoint }
import codec
import sim
import tasks
import server/scenarios { start_command }
import /share/samples { endpoint, listen_at, send_to }
import /share/stun

// A public server's two IP addresses, each at the two default ports.
pub const four_places: [Str; 4] = [
  "198.51.100.1:3478", "198.51.100.1:3479", "198.51.100.2:3478", "198.51.100.2:3479",
]

// Gives the device this IP address for the next run. The simulated network doesn't choose one for a
// socket that connects.
pub fn set_own_address(own: Str, zone: u32 = 0) {
  Datagrams.local_address.answer_next(:ip(endpoint("{own}:1"), zone))
}

// The attribute by which a server names its second address and port.
pub fn other_address(other: Str) -> List<u8> {
  stun.attribute(0x802c, stun.encode_plain_address(endpoint(other)))
}

// A request that has reached one of the peers.
pub data Arrival { at: Endpoint, sender: Endpoint, bytes: List<u8> }

pub fn Arrival.id(self) -> stun.TransactionId { stun.parse(@bytes).id }

// A datagram that a peer sends to the device, this long after the request that caused it.
pub data Outgoing { from: Endpoint, bytes: List<u8>, delay: Duration = 0s }

pub data Run {
  exit_code: Int,
  stderr: Text,
  lines: List<Text>,  // The record.
  arrivals: List<Arrival>,
  times: List<Duration>,  // When each of those was noticed, counting from the first tick.
  duration: Duration,
}

// The peers look for requests this often.
const tick = 50ms

// A simulated socket drops what comes after 256 unread datagrams, so more wait for the next tick.
const max_burst = 256

// Runs main, while peers at these places react to whatever reaches them. It also checks that the
// record is just what the peers saw, and that main kept within its limits.
pub fn run(arguments: Str, places: [Str], react: fn(Arrival) -> List<Outgoing>) -> Run {
  own = if endpoint(places[0]).address is :v4(_) { "127.0.0.9" } else { "[::1]" }
  run_from(own, arguments, places, react)
}

// The same, on a device with this IP address.
pub fn run_from(
  own: Str,
  arguments: Str,
  places: [Str],
  react: fn(Arrival) -> List<Outgoing>,
) -> Run {
  sim.set_max_delay(0ms)  // The tests compare exact times.
  endpoints = places.map(endpoint)
  listeners = endpoints.map(listen_at)
  set_own_address(own)

  before = traffic()
  process = start_command(arguments)
  _ = tasks.sleep(tick / 2)  // Now no tick ties with a timeout of the first question.
  start = Clock.monotonic()
  var arrivals = List<Arrival>(), times = List<Duration>()
  var pending = List<(Duration, Endpoint, Outgoing)>(), delivered = List<Text>()
  loop {
    now = Clock.monotonic() - start
    expect now < 20s
    for at, listener in listeners {
      var bytes = List<u8>()
      while Udp.receive_now(listener, edit bytes, 65_535) is :ok(_, peer) {
        sender = peer.endpoint() else panic("a sender has an address")
        arrival = Arrival { at: endpoints[at], sender, bytes: replace(edit bytes, []) }
        for each in react(arrival) { pending.push((now + each.delay, sender, each)) }

        arrivals.push(arrival)
        times.push(now)
      }
    }

    // This comes after the look, since a last try may have crossed with its answer.
    if process.exit_code() is not none { break }

    for _ in 0..max_burst {
      (_, to, each) = pending.remove(pending.find_where(((due, _, _)) => due <= now) else break)
      at = endpoints.find(each.from) else panic("there's no peer at {each.from}")
      send_to(listeners[at], to, each.bytes)  // A simulated `Udp.reply` only reaches loopback.
      delivered.push("received {each.from} {codec.hex(each.bytes)}")
    }

    _ = tasks.sleep(tick)
  }

  lines: List<Text> = process.stdout().lines().map(line => copy line)
  check_record(lines, arrivals, delivered, before, arguments.contains("--local-port"))
  exit_code = process.exit_code() else panic("it has ended")
  Run {
    exit_code,
    stderr: process.stderr(),
    lines,
    arrivals,
    times,
    duration: Clock.monotonic() - start,
  }
}

// How many datagrams the system has taken and handed over in this test, which may have several
// runs.
data Traffic { sent: Int, received: Int }

fn traffic() -> Traffic {
  Traffic {
    sent: Udp.send.calls.count(call => call.result is some(:sent)),
    received: Udp.receive.calls.count(call => call.result is some(:ok(_, _))),
  }
}

fn check_record(
  lines: [Text],
  arrivals: [Arrival],
  delivered: [Text],
  before: Traffic,
  is_reused: Bool,
) {
  expect arrivals.size <= 18 and traffic().sent - before.sent == arrivals.size + delivered.size
  expect arrivals.all(each => lines[0] == "local {each.sender}")
  expect (lines.get(1) == "reused") == is_reused

  sent = lines.filter(line => line.starts_with("sent "))
  expect sent.sorted() == arrivals.map(each => "sent {each.at} {codec.hex(each.bytes)}").sorted()

  // Whatever came after the last answer was never received.
  received = lines.filter(line => line.starts_with("received "))
  count = traffic().received - before.received
  expect received == delivered[..count]
  expect lines.size == 1 + Int(is_reused) + sent.size + received.size
}

// The record without its hex, or its first line.
pub fn Run.outline(self) -> List<Text> { @lines[1..].map(line => copy line.cut_last(' ').0) }
