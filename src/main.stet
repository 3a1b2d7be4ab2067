// A STUN server that tells each caller how its address looks from outside.
import cli
import io
import net
import serving
import tasks
import ./binding

// UDP can't carry more, so no request is dropped for its size.
const max_datagram_size = 65_535

// Answers STUN binding requests over UDP.
data Options is cli.Cli {
  host: net.Host,         // the address to listen on: 0.0.0.0 for all of IPv4, or :: for IPv6 too
  port: net.Port = 3478,  // the port to listen on
}

// Returns when it's canceled, or if the socket fails.
fn serve(socket: net.Socket) {
  var datagram = List<u8>()
  datagram.reserve(max_datagram_size + 1)
  loop {
    datagram.clear()
    match Udp.receive(socket, edit datagram, max_datagram_size) {
      :ok(_, sender) => answer(socket, sender, datagram)
      :refused | :timed_out => {}
      :closed | :canceled | :malformed => return
    }
  }
}

fn answer(socket: net.Socket, sender: net.Peer, datagram: [u8]) {
  source = sender.endpoint() else panic("a UDP sender has an IP address")
  reply = binding.respond(datagram, source) else return

  // A reply that can't be sent is like one that's lost, and the caller will ask again.
  _ = Udp.reply(socket, sender, reply)
}

fn main() -> u8 {
  Options { host, port } = cli.read<Options>("reflector") catch e { return cli.report(e) }
  _serving = serving.begin()
  socket = net.listen_udp(host, port) catch e { return io.report(1, "reflector: {e}") }
  Console.line("listening on {host}, port {port}")
  was_told_to_stop = tasks.cancel_when(
    () => {
      serve(socket)
      tasks.is_canceled()
    },
    () => { _ = Signal.wait_for_term() },
  )
  if was_told_to_stop { 0 } else { io.report(1, "reflector: a socket failed") }
}
