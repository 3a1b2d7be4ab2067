// Opens a socket at each of the server's places, and knows where each one is.
import addr { Addr, Endpoint }
import error
import net
import sockets
import /share/udp
import ./binding { Places }
import ./hosts { Host, address_pair, refuse_broadcast }
import ./options { Options }
import ./place { Pair, Place, Which }

// This is room for a burst of requests. The system may give less.
const receive_buffer_size = 1 << 20

// Each pair of sockets has one for each port. With one host, both optional fields are none.
pub type Server {
  at_host: Pair<net.Socket>,
  at_other_host: Pair<net.Socket>?,
  pub readonly addresses: Pair<Addr>?,
  ports: Pair<u16>,
} where (at_other_host is none) == (addresses is none)

pub fn Server.has(self, place: Place) -> Bool { place.host is :first or @at_other_host is not none }

pub fn Server.places(self) -> List<Place> {
  Which.all.flat_map(host => Which.all.map(port => Place { host, port })).filter(each => @has(each))
}

pub fn Server.socket(self, place: Place) -> read net.Socket {
  require @has(place)

  if place.host is :other and @at_other_host is some(pair) { return pair.get(place.port) }
  @at_host.get(place.port)
}

// What `binding.respond` has to know of a server with two hosts, for a request to this place.
pub fn Server.seen_from(self, asked: Place) -> Places? {
  (addresses, other) = (try @addresses, asked.opposite())
  Places {
    asked: Endpoint { address: addresses.get(asked.host), port: @ports.get(asked.port) },
    other: Endpoint { address: addresses.get(other.host), port: @ports.get(other.port) },
  }
}

// Where this place's socket is. `is_set_up_by` holds the sockets to that.
pub spec fn Server.endpoint(self, place: Place) -> Endpoint? {
  addresses = try @addresses
  Endpoint {
    address: if place.host is :first { addresses.first } else { addresses.other },
    port: if place.port is :first { @ports.first } else { @ports.other },
  }
}

spec fn is_open_at(socket: net.Socket, host: net.Host, port: net.Port) -> Bool {
  any Datagrams.bind(bound, its_host, its_port) returned outcome {
    outcome is :done
      and identical(bound, socket)
      and its_port == port
      and if host == "localhost" { its_host == "127.0.0.1" } else { its_host == host }
  }
}

// Whether this place's socket is open there, and the server takes it to be there.
spec fn Server.listens_at(self, place: Place, host: net.Host, port: net.Port) -> Bool {
  @has(place)
    and is_open_at(@socket(place), host, port)
    and if @addresses is not none {
      @endpoint(place) is some(endpoint)
        and addr.parse_with_zone(host) is some((address, _))
        and endpoint.address == address.unmapped()
        and endpoint.port == port.number()
    }
}

pub spec fn Server.is_set_up_by(self, options: Options) -> Bool {
  @listens_at(Place { host: :first, port: :first }, options.host, options.port)
    and @listens_at(Place { host: :first, port: :other }, options.host, options.other_port)
    and if options.other_host is some(other_host) {
      @listens_at(Place { host: :other, port: :first }, other_host, options.port)
        and @listens_at(Place { host: :other, port: :other }, other_host, options.other_port)
    } else {
      @at_other_host is none
    }
}

pub fn Server.open(options: Options) -> Server {
  claim if succeeds { result.is_set_up_by(options) }

  host = Host(options.host)
  ports = Pair { first: u16(options.port.number()), other: u16(options.other_port.number()) }
  other_host = options.other_host.map(name => Host(name)) else return Server {
    at_host: listen_at_both(host, options),
    at_other_host: none,
    addresses: none,
    ports,
  }

  refuse_broadcast([host, other_host])
  Server {
    at_host: listen_at_both(host, options),
    at_other_host: listen_at_both(other_host, options),
    addresses: address_pair(host, other_host),
    ports,
  }
}

fn listen_at_both(host: Host, options: Options) -> Pair<net.Socket> {
  Pair { first: listen(host, options.port), other: listen(host, options.other_port) }
}

fn listen(host: Host, port: net.Port) -> net.Socket {
  udp.open_unshared(
    host.is_ipv4,
    host.numeric(),
    port,
    socket => prepare(socket, port),
  ) catch udp.Refused(refused) {
    fail listen_error(refused.reason).error(host.name, port)
  }
}

fn prepare(socket: net.Socket, port: net.Port) {
  _ = Datagrams.set_option(socket, :receive_buffer, :number(receive_buffer_size))

  // On a machine with several addresses, the system might send a reply from the wrong one. So each
  // socket reports the address that a request was sent to.
  if Datagrams.set_option(socket, :packet_info, :on) is :failed(reason) {
    fail error.other("can't learn where requests to port {port} are sent: {reason}")
  }
}

table listen_error(reason: sockets.SocketError) -> net.ListenError {
  :in_use     => :in_use
  :denied     => :denied
  :invalid    => :not_an_address
  :no_address => :not_this_machine
  :too_many   => :too_many
  else        => :other
}
