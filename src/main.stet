// A STUN server that tells each caller how its address looks from outside.
must not panic

import cli
import io
import serving
import tasks
import ./answering { answer, serve, serve_all }
import ./listening { Server }
import ./options { Options }

// Only `answer` replies, and the limits in package.stet allow no other way to send.
claim never uses Udp.reply except [answer]
claim never uses answer except [serve]
claim never uses serve except [serve_all]

// No socket offers to share its place, even for a moment, as one from `Udp.listen` would.
claim never uses Udp.listen except [Datagrams.bind]
claim before Datagrams.set_option(_, option, _) { option is not :reuse_port | :reuse_address }

fn main() -> u8 {
  // The sockets are at the hosts and ports that the options name.
  claim before serve_all(server) {
    any cli.read<Options>(_, _, _, _, _) returned options { server.is_set_up_by(options) }
  }

  options = cli.read<Options>("reflector") catch e { return cli.report(e) }
  _serving = serving.begin()
  server = Server.open(options) catch e { return io.report(1, "reflector: {e}") }
  Options { host, other_host, port, other_port } = options
  if other_host is some(other) {
    Console.line("listening on {host} and {other}, ports {port} and {other_port}")
  } else {
    Console.line("listening on {host}, ports {port} and {other_port}")
  }

  was_told_to_stop = tasks.cancel_when(
    () => {
      serve_all(server)
      tasks.is_canceled()
    },
    () => { _ = Signal.wait_for_term() },
  )
  if was_told_to_stop { 0 } else { io.report(1, "reflector: a socket failed") }
}
