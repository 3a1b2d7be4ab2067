// A STUN server that tells each caller how its address looks from outside.
must not panic

import cli
import error
import io
import net
import serving
import sockets
import tasks
import /share/rfc
import ./binding

// Only `answer` replies, and the limits in package.stet allow no other way to send.
claim never uses Udp.reply except [answer]
claim never uses answer except [serve]
claim never uses serve except [serve_both]

// UDP can't carry more, so no request is dropped for its size.
const max_datagram_size = 65_535

// Answers STUN binding requests over UDP, on two ports.
data Options is cli.Cli {
  host: net.Host,  // the address to listen on: 0.0.0.0 for all of IPv4, or :: for IPv6 too
  port: net.Port = 3478,  // the port that callers ask first
  other_port: net.Port = 3479,  // the second port
}
  where port != other_port, "--port and --other-port have to differ",
    port != 0 and other_port != 0, "callers have to know the ports, so neither can be 0"

// Answers what arrives at `socket`. Returns when it's canceled, or if the socket fails.
fn serve(socket: net.Socket, other: net.Socket) {
  // Each datagram is received whole, and is answered before the next is received.
  claim before Datagrams.receive(from, into, limit) {
    identical(from, socket) and into.is_empty() and limit >= 65_535
  }

  claim answer.calls.size == Datagrams.receive.calls.count(call => call.result is some(:ok(_)))
  claim before answer(asked, alternate, received, bytes) {
    identical(asked, socket)
      and identical(alternate, other)
      and last Datagrams.receive(_, into, _) returned :ok(latest)
      and latest == received
      and into == bytes
  }

  // Only the system can end this, and no datagram can.
  claim last Datagrams.receive returned outcome and outcome is :failed(_) | :canceled | :malformed

  var datagram = List<u8>()
  datagram.reserve(max_datagram_size + 1)
  loop {
    datagram.clear()
    match Datagrams.receive(socket, edit datagram, max_datagram_size) {
      :ok(received) => answer(socket, other, received, datagram)
      :timed_out => {}
      :failed(reason) => return Log.line("reflector: can't receive: {reason}")
      :canceled | :malformed => return
    }
  }
}

fn answer(socket: net.Socket, other: net.Socket, received: sockets.Received, datagram: [u8]) {
  // An intact request from a sender that has an address gets one reply. Anything else gets none.
  spec is_due = rfc.is_binding_request(datagram) and received.sender.endpoint() is not none
  claim Datagrams.reply_from.calls.size == if is_due { 1 } else { 0 }

  // It's the reply for the sender's address. It goes there, from the IP address that was asked.
  claim before Datagrams.reply_from(_, to, at, bytes) {
    to == received.sender
      and at == received.sent_to
      and to.endpoint() is some(address)
      and binding.respond(datagram, address) is some(expected)
      and bytes == expected.bytes
  }

  // It leaves by the other socket just when it's a success, and the request asked for that.
  claim before Datagrams.reply_from(from, _, _, bytes) {
    if rfc.word(bytes, 0) == 0x0101 and rfc.wants_other_port(datagram) {
      identical(from, other)
    } else {
      identical(from, socket)
    }
  }

  // A forged datagram from [::]:0 has no address, so there's nobody to answer.
  source = received.sender.endpoint() else return
  reply = binding.respond(datagram, source) else return

  // A reply that can't be sent is like one that's lost, and the caller will ask again.
  _ = Datagrams.reply_from(
    if reply.change.other_port { other } else { socket },
    received.sender,
    received.sent_to,
    reply.bytes,
  )
}

// Returns once either socket's loop has ended.
fn serve_both(first: net.Socket, second: net.Socket) {
  // Each socket is the other's alternate.
  claim before serve(socket, other) {
    (identical(socket, first) and identical(other, second))
      or (identical(socket, second) and identical(other, first))
  }

  _ = tasks.race(() => serve(first, second), () => serve(second, first))
}

// On a machine with several addresses, the system might send a reply from the wrong one. So each
// socket reports the address that a request was sent to.
fn listen(host: net.Host, port: net.Port) -> net.Socket {
  socket = net.listen_udp(host, port)
  if Datagrams.set_option(socket, :packet_info, :on) is :failed(reason) {
    fail error.other("can't learn where requests to port {port} are sent: {reason}")
  }

  socket
}

spec fn is_open_at(socket: net.Socket, host: net.Host, port: net.Port) -> Bool {
  any net.listen_udp(its_host, its_port) returned opened {
    identical(opened, socket) and its_host == host and its_port == port
  }
}

fn main() -> u8 {
  // The two sockets are at the two ports that the options name.
  claim before serve_both(first, second) {
    any cli.read<Options>(_, _, _, _, _) returned options {
      is_open_at(first, options.host, options.port)
        and is_open_at(second, options.host, options.other_port)
    }
  }

  Options { host, port, other_port } = cli.read<Options>("reflector") catch e {
    return cli.report(e)
  }

  _serving = serving.begin()
  first = listen(host, port) catch e { return io.report(1, "reflector: {e}") }
  second = listen(host, other_port) catch e { return io.report(1, "reflector: {e}") }
  Console.line("listening on {host}, ports {port} and {other_port}")
  was_told_to_stop = tasks.cancel_when(
    () => {
      serve_both(first, second)
      tasks.is_canceled()
    },
    () => { _ = Signal.wait_for_term() },
  )
  if was_told_to_stop { 0 } else { io.report(1, "reflector: a socket failed") }
}
