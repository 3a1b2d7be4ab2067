// Asks a STUN server the questions that tell routers apart, and prints the record for `explain`.
must only panic explicitly

import addr { Addr, Endpoint }
import cli
import error
import io
import net
import /share/rfc
import /share/stun { Change, TransactionId }
import ./plan
import ./question { Answer, Question }
import ./record { Recorder }

// Nothing is sent, received or printed behind the record's back.
claim never uses Udp.send except [Recorder.send]
claim never uses Udp.receive except [Recorder.receive]
claim never uses Udp.write
claim never uses Udp.reply

claim never uses Stdout except [
  Recorder.open,
  Recorder.send,
  Recorder.receive,
  cli.read,
  cli.report,
]

claim never uses Recorder.send except [ask_all]

// No socket offers to share its port, as one from `Udp.listen` would.
claim never uses Udp.listen except [Datagrams.bind]
claim never uses Datagrams.set_option

const tries = 3
const wait_per_try = 1s

// Six questions take at most 18 seconds. This only cuts in if printing has held them up.
const max_time = 18.5s

// Asks a STUN server about this device's router, and prints what's sent and received for `explain`.
data Options {
  host: net.Host,               // the server's IP address or name
  port: net.Port = 3478,        // the port to ask first
  other_port: net.Port = 3479,  // the second port, unless the server names its own
  local_port: net.Port?,        // the port to ask from, unless the system is to choose
}
  where port != other_port, "--port and --other-port have to differ",
    port != 0 and other_port != 0, "neither port can be 0",
    local_port != 0, "--local-port can't be 0"

Options is cli.Cli { host as "HOST" }

fn ask(recorder: Recorder, asked: Question, give_up_at: MonotonicTime) -> Answer? {
  // Each try is the same request, with an identifier that was drawn for this question.
  claim Recorder.send.calls.size <= 3 and Udp.send.calls.size <= 3
  claim before Recorder.send(_, to, datagram) {
    to == asked.to
      and any Random.bytes(_) returned id { question.asks_for(datagram, asked.change, id) }
  }

  var id: TransactionId = [0; 12]
  id.copy_from(Random.bytes(id.size))
  request = question.request(asked.change, id)
  for _ in 0..tries {
    deadline = min(Clock.monotonic() + wait_per_try, give_up_at)
    recorder.send(asked.to, request)
    while recorder.receive(deadline) is some(datagram) {
      if question.read_answer(datagram, id) is some(answer) { return answer }
    }
  }

  none
}

// The OTHER-ADDRESS of the first answer, once that has come, if NOTES.md's rules believe it.
spec fn believed_address(server: Endpoint, own: Addr) -> Endpoint? {
  if ask.calls.first() is some(first)
      and first.result is some(some(:success(answer)))
      and rfc.other_address(answer) is some(other)
      and plan.may_believe(other, server, own) {
    other
  } else {
    none
  }
}

fn ask_all(recorder: Recorder, server: Endpoint, other_port: u16) {
  claim Udp.send.calls.size <= 18
  claim if succeeds { io.write_stdout never failed _ }

  // Only the first answer has a say in where datagrams go.
  claim before Recorder.send(_, to, _) {
    to == server
      or (ask.calls.first() is some(first)
        and first.result is some(some(:success(answer)))
        and plan.is_alternate(to, server, answer, recorder.local.address, other_port))
  }

  // Whatever it says, a public server can't aim one at an address that isn't public.
  claim before Recorder.send(_, to, _) {
    if rfc.is_public(server.address) { rfc.is_public(to.address) }
  }

  // With a second address, each answer that a router might stop is due from one place, and nothing
  // is ever sent there.
  claim before ask(_, asked, _) {
    if believed_address(server, recorder.local.address) is some(other) {
      asked.change == Change {} or plan.answered_from(asked, server, other) == other
    }
  }

  claim before Recorder.send(_, to, _) { to != believed_address(server, recorder.local.address) }

  give_up_at = Clock.monotonic() + max_time
  answer = match ask(recorder, Question { to: server }, give_up_at) {
    none => fail error.other("no answer came from {server}")
    some(:error) => fail error.other("the request to {server} got an error")
    some(:success(datagram)) => datagram
  }

  second = plan.second_address(answer, server, recorder.local.address)
  for done, next in plan.later_questions(server, second, other_port) {
    invariant Udp.send.calls.size <= 3 + 3 * done

    _ = ask(recorder, next, give_up_at)
  }
}

// Returns the host's first address, and that as a host, with any zone that it was given with.
fn look_up(host: net.Host) -> (Addr, net.Host) {
  if addr.parse_with_zone(host) is some((address, some(_))) { return (address, host) }
  :ok([address, ..]) = Dns.lookup(host) else fail error.other("can't look up {host}")
  (address, net.any_host("{address}"))
}

fn probe(options: Options) {
  (address, host) = look_up(options.host)
  recorder = Recorder.open(host, options.port, options.local_port)
  server = Endpoint { address, port: u16(options.port.number()) }
  ask_all(recorder, server, u16(options.other_port.number()))
}

fn main() -> u8 {
  claim Udp.send.calls.size <= 18

  // With --local-port, every datagram leaves by a socket that the system bound to that port.
  claim before Udp.send(socket, _, _, _) {
    any cli.read<Options>(_, _, _, _, _) returned options {
      if options.local_port is some(wanted) { record.is_bound_at(socket, wanted) }
    }
  }

  // A record that lacks a line never passes for a whole one.
  claim if result == 0 { io.write_stdout never failed _ }

  options = cli.read<Options>("probe") catch e { return cli.report(e) }
  probe(options) catch e { return io.report(1, "probe: {e}") }

  0
}
