// What the server's sockets and `probe`'s have in common.
import net
import sockets

// UDP can't carry more, so no datagram is dropped for its size.
pub const max_datagram_size = 65_535

// The system wouldn't open a socket, or wouldn't bind it.
pub data Refused { reason: sockets.SocketError }

// `net.listen_udp` would let another program join the port, and take some of its datagrams.
// `prepare` is given the socket before it's bound, and so before anything can arrive.
pub fn open_unshared<E>(
  is_ipv4: Bool,
  host: net.Host,
  port: net.Port,
  prepare: fn(net.Socket) fails E,
) -> net.Socket {
  // With the families written out here, a release can tell that no other kind is opened.
  socket = match Datagrams.open(if is_ipv4 { :ipv4 } else { :ipv6 }) {
    :ok(opened) => opened
    :failed(reason) => fail Refused { reason }
  }

  prepare(socket)
  if Datagrams.bind(socket, host, port) is :failed(reason) { fail Refused { reason } }
  socket
}
