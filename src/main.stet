// A STUN server that tells each caller how its address looks from outside.
must not panic

import addr { Addr, Endpoint }
import cli
import error
import io
import net
import serving
import sockets
import tasks
import /share/rfc
import /share/udp { max_datagram_size }
import ./binding { Places }
import ./hosts { Host, address_pair, refuse_broadcast }
import ./options { Options }

// Only `answer` replies, and the limits in package.stet allow no other way to send.
claim never uses Udp.reply except [answer]
claim never uses answer except [serve]
claim never uses serve except [serve_all]

// No socket offers to share its place, even for a moment, as one from `Udp.listen` would.
claim never uses Udp.listen except [Datagrams.bind]
claim before Datagrams.set_option(_, option, _) { option is not :reuse_port | :reuse_address }

// This is room for a burst of requests. The system may give less.
const receive_buffer_size = 1 << 20

// Sockets 0 and 1 are at --host, and 2 and 3 at --other-host. The odd ones are at --other-port.
type Server {
  sockets: List<net.Socket>,
  hosts: [Addr; 2]?,  // This is none if there's no second host.
  ports: [u16; 2],
} where sockets.size == if hosts is none { 2 } else { 4 }

fn Server.places(self, asked: Size) -> Places? {
  require asked < @sockets.size

  hosts = try @hosts
  (host, port) = (asked / 2, asked % 2)
  Places {
    asked: Endpoint { address: hosts[host], port: @ports[port] },
    other: Endpoint { address: hosts[1 - host], port: @ports[1 - port] },
  }
}

// Where the socket with this number is. Main's claim holds the sockets to that.
spec fn Server.endpoint(self, number: Int) -> Endpoint? {
  Endpoint { address: try (try @hosts).get(number / 2), port: try @ports.get(number % 2) }
}

// Answers what arrives at the socket with this number. Returns when it's canceled, or if that
// fails.
fn serve(server: Server, number: Size) {
  require number < server.sockets.size

  // Each datagram is received whole, and is answered before the next is received.
  claim before Datagrams.receive(from, into, limit) {
    identical(from, server.sockets[number]) and into.is_empty() and limit >= 65_535
  }

  claim answer.calls.size == Datagrams.receive.calls.count(call => call.result is some(:ok(_)))
  claim before answer(its_server, asked, received, bytes) {
    identical(its_server, server)
      and asked == number
      and last Datagrams.receive(_, into, _) returned :ok(latest)
      and latest == received
      and into == bytes
  }

  // Only the system can end this, and no datagram can.
  claim last Datagrams.receive returned outcome and outcome is :failed(_) | :canceled | :malformed

  // Receiving is twice as fast if the list has room for more than the limit (see `Udp.receive`).
  var datagram = List<u8>()
  datagram.reserve(max_datagram_size + 1)
  loop {
    datagram.clear()
    match Datagrams.receive(server.sockets[number], edit datagram, max_datagram_size) {
      :ok(received) => answer(server, number, received, datagram)
      :timed_out => {}
      :failed(reason) => return Log.line("reflector: can't receive: {reason}")
      :canceled | :malformed => return
    }
  }
}

spec fn is_success(reply: [u8]) -> Bool { rfc.word(reply, 0) == 0x0101 }

// A reply is due from the other host or port just when it's a success, and the request asked for
// that.
spec fn due_from(asked: Int, request: [u8], reply: [u8]) -> Int {
  is_other_host = (asked >= 2) != (is_success(reply) and rfc.wants_other_address(request))
  is_other_port = (asked % 2 == 1) != (is_success(reply) and rfc.wants_other_port(request))
  (if is_other_host { 2 } else { 0 }) + (if is_other_port { 1 } else { 0 })
}

// Whether this is the reply for the sender's address, from the socket that it's due from. With two
// hosts, a success has to say where that socket is, and where the one opposite `asked` is.
spec fn Server.may_send(
  self,
  asked: Size,
  request: [u8],
  from: net.Socket,
  to: net.Peer,
  reply: [u8],
) -> Bool {
  number = due_from(asked, request, reply)
  to.endpoint() is some(address)
    and binding.respond(request, address, @places(asked)) is some(expected)
    and reply == expected.bytes
    and number < @sockets.size
    and identical(from, @sockets[number])
    and if @hosts is not none and is_success(reply) {
      rfc.response_origin(reply) == @endpoint(number)
        and rfc.other_address(reply) == @endpoint(3 - asked)
    }
}

fn answer(server: Server, asked: Size, received: sockets.Received, datagram: [u8]) {
  require asked < server.sockets.size

  // An intact request from a sender that has an address gets one reply. Anything else gets none.
  spec is_due = rfc.is_binding_request(datagram) and received.sender.endpoint() is not none
  claim Datagrams.reply_from.calls.size + Udp.reply.calls.size == if is_due { 1 } else { 0 }

  // It goes to the sender, from the IP address that was asked, or else from the other host's own.
  claim before Datagrams.reply_from(from, to, at, bytes) {
    to == received.sender
      and server.may_send(asked, datagram, from, to, bytes)
      and due_from(asked, datagram, bytes) / 2 == asked / 2
      and at == received.sent_to
  }

  claim before Udp.reply(from, to, bytes) {
    to == received.sender
      and server.may_send(asked, datagram, from, to, bytes)
      and due_from(asked, datagram, bytes) / 2 != asked / 2
  }

  // A forged datagram from [::]:0 has no address, so there's nobody to answer.
  source = received.sender.endpoint() else return
  reply = binding.respond(datagram, source, server.places(asked)) else return

  // A reply that can't be sent is like one that's lost, and the caller will ask again.
  number = if reply.change.other_port { asked ^ 1 } else { asked }
  prove due_from(asked, datagram, reply.bytes)
    == if reply.change.other_address { number ^ 2 } else { number }

  if reply.change.other_address {
    // `reply_from` would put the address that was asked in place of this socket's.
    _ = Udp.reply(server.sockets[number ^ 2], received.sender, reply.bytes)
  } else {
    _ = Datagrams.reply_from(server.sockets[number], received.sender, received.sent_to, reply.bytes)
  }
}

// Returns once any socket's loop has ended.
fn serve_all(server: Server) {
  claim before serve(its_server, _) { identical(its_server, server) }

  tasks.each_index(server.sockets.size, number => {
    serve(server, number)
    tasks.cancel_siblings()
  })
}

fn listen(host: Host, port: net.Port) -> net.Socket {
  udp.open_unshared(
    host.family,
    host.numeric,
    port,
    socket => prepare(socket, port),
  ) catch udp.Refused(refused) {
    fail listen_error(refused.reason).error(host.name, port)
  }
}

fn prepare(socket: net.Socket, port: net.Port) {
  _ = Datagrams.set_option(socket, :receive_buffer, :number(receive_buffer_size))

  // On a machine with several addresses, the system might send a reply from the wrong one. So each
  // socket reports the address that a request was sent to.
  if Datagrams.set_option(socket, :packet_info, :on) is :failed(reason) {
    fail error.other("can't learn where requests to port {port} are sent: {reason}")
  }
}

table listen_error(reason: sockets.SocketError) -> net.ListenError {
  :in_use     => :in_use
  :denied     => :denied
  :invalid    => :not_an_address
  :no_address => :not_this_machine
  :too_many   => :too_many
  else        => :other
}

spec fn is_open_at(socket: net.Socket, host: net.Host, port: net.Port) -> Bool {
  any Datagrams.bind(bound, its_host, its_port) returned outcome {
    outcome is :done
      and identical(bound, socket)
      and its_port == port
      and if host == "localhost" { its_host == "127.0.0.1" } else { its_host == host }
  }
}

// Whether the socket with this number is open there, and the server takes it to be there.
spec fn Server.listens_at(self, number: Int, host: net.Host, port: net.Port) -> Bool {
  number < @sockets.size
    and is_open_at(@sockets[number], host, port)
    and if @hosts is not none {
      @endpoint(number) is some(endpoint)
        and addr.parse_with_zone(host) is some((address, _))
        and endpoint.address == address.unmapped()
        and endpoint.port == port.number()
    }
}

spec fn Server.is_set_up_by(self, options: Options) -> Bool {
  @listens_at(0, options.host, options.port)
    and @listens_at(1, options.host, options.other_port)
    and if options.other_host is some(other_host) {
      @listens_at(2, other_host, options.port) and @listens_at(3, other_host, options.other_port)
    } else {
      @sockets.size == 2
    }
}

fn Server.open(options: Options) -> Server {
  claim if succeeds { result.is_set_up_by(options) }

  (host, other_host) = (Host(options.host), options.other_host.map(name => Host(name)))
  Options { port, other_port, .. } = options
  if other_host is some(other) { refuse_broadcast([host, other]) }

  var opened: List<net.Socket> = [listen(host, port), listen(host, other_port)]
  if other_host is some(other) {
    opened.push(listen(other, port))
    opened.push(listen(other, other_port))
  }

  ports = [u16(port.number()), u16(other_port.number())]
  pair = if other_host is some(other) { address_pair(host, other) } else { none }
  Server { sockets: opened, hosts: pair, ports }
}

fn main() -> u8 {
  // The sockets are at the hosts and ports that the options name.
  claim before serve_all(server) {
    any cli.read<Options>(_, _, _, _, _) returned options { server.is_set_up_by(options) }
  }

  options = cli.read<Options>("reflector") catch e { return cli.report(e) }
  _serving = serving.begin()
  server = Server.open(options) catch e { return io.report(1, "reflector: {e}") }
  Options { host, other_host, port, other_port } = options
  if other_host is some(other) {
    Console.line("listening on {host} and {other}, ports {port} and {other_port}")
  } else {
    Console.line("listening on {host}, ports {port} and {other_port}")
  }

  was_told_to_stop = tasks.cancel_when(
    () => {
      serve_all(server)
      tasks.is_canceled()
    },
    () => { _ = Signal.wait_for_term() },
  )
  if was_told_to_stop { 0 } else { io.report(1, "reflector: a socket failed") }
}
