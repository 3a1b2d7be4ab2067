// A STUN server that tells each caller how its address looks from outside.
must only panic explicitly

import cli
import error
import io
import net
import serving
import sockets
import tasks
import ./binding

// Only `answer` replies, and the limits in package.stet allow no other way to send.
claim never uses Udp.reply except [answer]

// UDP can't carry more, so no request is dropped for its size.
const max_datagram_size = 65_535

// Answers STUN binding requests over UDP, on two ports.
data Options is cli.Cli {
  host: net.Host,  // the address to listen on: 0.0.0.0 for all of IPv4, or :: for IPv6 too
  port: net.Port = 3478,  // the port that callers ask first
  other_port: net.Port = 3479,  // the second port
}
  where port != other_port, "--port and --other-port have to differ",
    port != 0 and other_port != 0, "callers have to know the ports, so neither can be 0"

// Answers what arrives at `socket`. Returns when it's canceled, or if the socket fails.
fn serve(socket: net.Socket, other: net.Socket) {
  var datagram = List<u8>()
  datagram.reserve(max_datagram_size + 1)
  loop {
    datagram.clear()
    match Datagrams.receive(socket, edit datagram, max_datagram_size) {
      :ok(received) => answer(socket, other, received, datagram)
      :timed_out => {}
      :failed(reason) => return Log.line("reflector: can't receive: {reason}")
      :canceled | :malformed => return
    }
  }
}

fn answer(socket: net.Socket, other: net.Socket, received: sockets.Received, datagram: [u8]) {
  // A datagram gets at most one reply, which goes to its sender and is the one for that address.
  claim Datagrams.reply_from.calls.size <= 1
  claim before Datagrams.reply_from(_, to, _, bytes) {
    to == received.sender
      and to.endpoint() is some(address)
      and binding.respond(datagram, address) is some(expected)
      and bytes == expected.bytes
  }

  source = received.sender.endpoint() else panic("a UDP sender has an IP address")
  reply = binding.respond(datagram, source) else return

  // A reply that can't be sent is like one that's lost, and the caller will ask again.
  _ = Datagrams.reply_from(
    if reply.from_other_port { other } else { socket },
    received.sender,
    received.sent_to,
    reply.bytes,
  )
}

// On a machine with several addresses, the system might send a reply from the wrong one. So each
// socket reports the address that a request was sent to.
fn listen(host: net.Host, port: net.Port) -> net.Socket {
  socket = net.listen_udp(host, port)
  if Datagrams.set_option(socket, :packet_info, :on) is :failed(reason) {
    fail error.other("can't learn where requests to port {port} are sent: {reason}")
  }

  socket
}

fn main() -> u8 {
  Options { host, port, other_port } = cli.read<Options>("reflector") catch e {
    return cli.report(e)
  }

  _serving = serving.begin()
  first = listen(host, port) catch e { return io.report(1, "reflector: {e}") }
  second = listen(host, other_port) catch e { return io.report(1, "reflector: {e}") }
  Console.line("listening on {host}, ports {port} and {other_port}")
  was_told_to_stop = tasks.cancel_when(
    () => {
      _ = tasks.race(() => serve(first, second), () => serve(second, first))
      tasks.is_canceled()
    },
    () => { _ = Signal.wait_for_term() },
  )
  if was_told_to_stop { 0 } else { io.report(1, "reflector: a socket failed") }
}
