// A STUN server that tells each caller how its address looks from outside.
must not panic

import addr { Addr, Endpoint }
import cli
import error
import io
import net
import serving
import sockets
import tasks
import /share/rfc
import /share/udp { max_datagram_size }
import ./binding { Places }
import ./hosts { Host, address_pair, refuse_broadcast }
import ./options { Options }
import ./place { Pair, Place, Which }

// Only `answer` replies, and the limits in package.stet allow no other way to send.
claim never uses Udp.reply except [answer]
claim never uses answer except [serve]
claim never uses serve except [serve_all]

// No socket offers to share its place, even for a moment, as one from `Udp.listen` would.
claim never uses Udp.listen except [Datagrams.bind]
claim before Datagrams.set_option(_, option, _) { option is not :reuse_port | :reuse_address }

// This is room for a burst of requests. The system may give less.
const receive_buffer_size = 1 << 20

type Server {
  at_host: Pair<net.Socket>,         // a socket for each port
  at_other_host: Pair<net.Socket>?,  // the same, if there's a second host
  addresses: Pair<Addr>?,            // only known if there's a second host
  ports: Pair<u16>,
} where (at_other_host is none) == (addresses is none)

fn Server.has(self, place: Place) -> Bool { place.host is :first or @at_other_host is not none }

fn Server.places(self) -> List<Place> {
  Which.all.flat_map(host => Which.all.map(port => Place { host, port })).filter(each => @has(each))
}

fn Server.socket(self, place: Place) -> read net.Socket {
  require @has(place)

  if place.host is :other and @at_other_host is some(pair) { return pair.get(place.port) }
  @at_host.get(place.port)
}

// What `binding.respond` has to know of a server with two hosts, for a request to this place.
fn Server.seen_from(self, asked: Place) -> Places? {
  (addresses, other) = (try @addresses, asked.opposite())
  Places {
    asked: Endpoint { address: addresses.get(asked.host), port: @ports.get(asked.port) },
    other: Endpoint { address: addresses.get(other.host), port: @ports.get(other.port) },
  }
}

// Where this place's socket is. Main's claim holds the sockets to that.
spec fn Server.endpoint(self, place: Place) -> Endpoint? {
  addresses = try @addresses
  Endpoint {
    address: if place.host is :first { addresses.first } else { addresses.other },
    port: if place.port is :first { @ports.first } else { @ports.other },
  }
}

// Answers what arrives at this place. Returns when it's canceled, or if receiving fails.
fn serve(server: Server, place: Place) {
  require server.has(place)

  // Each datagram is received whole, and is answered before the next is received.
  claim before Datagrams.receive(from, into, limit) {
    identical(from, server.socket(place)) and into.is_empty() and limit >= 65_535
  }

  claim answer.calls.size == Datagrams.receive.calls.count(call => call.result is some(:ok(_)))
  claim before answer(its_server, asked, received, bytes) {
    identical(its_server, server)
      and asked == place
      and last Datagrams.receive(_, into, _) returned :ok(latest)
      and latest == received
      and into == bytes
  }

  // Only the system can end this, and no datagram can.
  claim last Datagrams.receive returned outcome and outcome is :failed(_) | :canceled | :malformed

  // Receiving is twice as fast if the list has room for more than the limit (see `Udp.receive`).
  var datagram = List<u8>()
  datagram.reserve(max_datagram_size + 1)
  loop {
    datagram.clear()
    match Datagrams.receive(server.socket(place), edit datagram, max_datagram_size) {
      :ok(received) => answer(server, place, received, datagram)
      :timed_out => {}
      :failed(reason) => return Log.line("reflector: can't receive: {reason}")
      :canceled | :malformed => return
    }
  }
}

spec fn is_success(reply: [u8]) -> Bool { rfc.word(reply, 0) == 0x0101 }

// A reply is due from the other host or port just when it's a success, and the request asked for
// that.
spec fn due_from(asked: Place, request: [u8], reply: [u8]) -> Place {
  is_first_host = (asked.host is :first) != (is_success(reply) and rfc.wants_other_address(request))
  is_first_port = (asked.port is :first) != (is_success(reply) and rfc.wants_other_port(request))
  Place {
    host: if is_first_host { :first } else { :other },
    port: if is_first_port { :first } else { :other },
  }
}

// The place that has neither this one's host nor its port.
spec fn across_from(asked: Place) -> Place {
  Place {
    host: if asked.host is :first { :other } else { :first },
    port: if asked.port is :first { :other } else { :first },
  }
}

// Whether this is the reply for the sender's address, from the socket that it's due from. With two
// hosts, a success has to say where that socket is, and where the one across from `asked` is.
spec fn Server.may_send(
  self,
  asked: Place,
  request: [u8],
  from: net.Socket,
  to: net.Peer,
  reply: [u8],
) -> Bool {
  origin = due_from(asked, request, reply)
  to.endpoint() is some(address)
    and binding.respond(request, address, @seen_from(asked)) is some(expected)
    and reply == expected.bytes
    and @has(origin)
    and identical(from, @socket(origin))
    and if @addresses is not none and is_success(reply) {
      rfc.response_origin(reply) == @endpoint(origin)
        and rfc.other_address(reply) == @endpoint(across_from(asked))
    }
}

fn answer(server: Server, asked: Place, received: sockets.Received, datagram: [u8]) {
  require server.has(asked)

  // An intact request from a sender that has an address gets one reply. Anything else gets none.
  spec is_due = rfc.is_binding_request(datagram) and received.sender.endpoint() is not none
  claim Datagrams.reply_from.calls.size + Udp.reply.calls.size == if is_due { 1 } else { 0 }

  // It goes to the sender, from the IP address that was asked, or else from the other host's own.
  claim before Datagrams.reply_from(from, to, at, bytes) {
    to == received.sender
      and server.may_send(asked, datagram, from, to, bytes)
      and due_from(asked, datagram, bytes).host == asked.host
      and at == received.sent_to
  }

  claim before Udp.reply(from, to, bytes) {
    to == received.sender
      and server.may_send(asked, datagram, from, to, bytes)
      and due_from(asked, datagram, bytes).host != asked.host
  }

  // A forged datagram from [::]:0 has no address, so there's nobody to answer.
  source = received.sender.endpoint() else return
  reply = binding.respond(datagram, source, server.seen_from(asked)) else return

  origin = asked.changed(reply.change)
  prove due_from(asked, datagram, reply.bytes) == origin

  // A reply that can't be sent is like one that's lost, and the caller will ask again.
  if reply.change.other_address {
    // `reply_from` would put the address that was asked in place of this socket's.
    _ = Udp.reply(server.socket(origin), received.sender, reply.bytes)
  } else {
    _ = Datagrams.reply_from(server.socket(origin), received.sender, received.sent_to, reply.bytes)
  }
}

// Returns once any socket's loop has ended.
fn serve_all(server: Server) {
  claim before serve(its_server, _) { identical(its_server, server) }

  places = server.places()
  tasks.each_index(places.size, at => {
    serve(server, places[at])
    tasks.cancel_siblings()
  })
}

fn listen(host: Host, port: net.Port) -> net.Socket {
  udp.open_unshared(
    host.family,
    host.numeric,
    port,
    socket => prepare(socket, port),
  ) catch udp.Refused(refused) {
    fail listen_error(refused.reason).error(host.name, port)
  }
}

fn prepare(socket: net.Socket, port: net.Port) {
  _ = Datagrams.set_option(socket, :receive_buffer, :number(receive_buffer_size))

  // On a machine with several addresses, the system might send a reply from the wrong one. So each
  // socket reports the address that a request was sent to.
  if Datagrams.set_option(socket, :packet_info, :on) is :failed(reason) {
    fail error.other("can't learn where requests to port {port} are sent: {reason}")
  }
}

table listen_error(reason: sockets.SocketError) -> net.ListenError {
  :in_use     => :in_use
  :denied     => :denied
  :invalid    => :not_an_address
  :no_address => :not_this_machine
  :too_many   => :too_many
  else        => :other
}

spec fn is_open_at(socket: net.Socket, host: net.Host, port: net.Port) -> Bool {
  any Datagrams.bind(bound, its_host, its_port) returned outcome {
    outcome is :done
      and identical(bound, socket)
      and its_port == port
      and if host == "localhost" { its_host == "127.0.0.1" } else { its_host == host }
  }
}

// Whether this place's socket is open there, and the server takes it to be there.
spec fn Server.listens_at(self, place: Place, host: net.Host, port: net.Port) -> Bool {
  @has(place)
    and is_open_at(@socket(place), host, port)
    and if @addresses is not none {
      @endpoint(place) is some(endpoint)
        and addr.parse_with_zone(host) is some((address, _))
        and endpoint.address == address.unmapped()
        and endpoint.port == port.number()
    }
}

spec fn Server.is_set_up_by(self, options: Options) -> Bool {
  @listens_at(Place { host: :first, port: :first }, options.host, options.port)
    and @listens_at(Place { host: :first, port: :other }, options.host, options.other_port)
    and if options.other_host is some(other_host) {
      @listens_at(Place { host: :other, port: :first }, other_host, options.port)
        and @listens_at(Place { host: :other, port: :other }, other_host, options.other_port)
    } else {
      @at_other_host is none
    }
}

fn Server.open(options: Options) -> Server {
  claim if succeeds { result.is_set_up_by(options) }

  host = Host(options.host)
  ports = Pair { first: u16(options.port.number()), other: u16(options.other_port.number()) }
  other_host = options.other_host.map(name => Host(name)) else return Server {
    at_host: listen_at_both(host, options),
    at_other_host: none,
    addresses: none,
    ports,
  }

  refuse_broadcast([host, other_host])
  Server {
    at_host: listen_at_both(host, options),
    at_other_host: listen_at_both(other_host, options),
    addresses: address_pair(host, other_host),
    ports,
  }
}

fn listen_at_both(host: Host, options: Options) -> Pair<net.Socket> {
  Pair { first: listen(host, options.port), other: listen(host, options.other_port) }
}

fn main() -> u8 {
  // The sockets are at the hosts and ports that the options name.
  claim before serve_all(server) {
    any cli.read<Options>(_, _, _, _, _) returned options { server.is_set_up_by(options) }
  }

  options = cli.read<Options>("reflector") catch e { return cli.report(e) }
  _serving = serving.begin()
  server = Server.open(options) catch e { return io.report(1, "reflector: {e}") }
  Options { host, other_host, port, other_port } = options
  if other_host is some(other) {
    Console.line("listening on {host} and {other}, ports {port} and {other_port}")
  } else {
    Console.line("listening on {host}, ports {port} and {other_port}")
  }

  was_told_to_stop = tasks.cancel_when(
    () => {
      serve_all(server)
      tasks.is_canceled()
    },
    () => { _ = Signal.wait_for_term() },
  )
  if was_told_to_stop { 0 } else { io.report(1, "reflector: a socket failed") }
}
