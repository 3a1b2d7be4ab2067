// A socket that prints each datagram that it sends or receives, in the form that `explain` reads.
// Lines are printed as they happen, since a flood could outgrow any memory.
import addr { Addr, Endpoint }
import codec
import error
import io
import net
import sockets
import tasks
import /share/udp { max_datagram_size }

// The record has this for a forged datagram whose sender has no address.
const nobody = Endpoint { address: :v6(0, 0), port: 0 }

// `zone` is the number of the network interface, if the socket's address is link-local.
pub type Recorder { socket: net.Socket, pub readonly local: Endpoint, zone: u32 }

fn host_of(address: Addr, zone: u32) -> net.Host {
  needs_zone = zone != 0 and address.scope() is :link_local
  net.any_host(if needs_zone { "{address}%{zone}" } else { "{address}" })
}

pub spec fn is_bound_at(socket: net.Socket, port: net.Port) -> Bool {
  any Datagrams.bind(bound, _, its_port) returned outcome {
    outcome is :done and identical(bound, socket) and its_port == port
  }
}

// Opens a socket at the device's address that leads to this server, and prints the `local` line.
// Without `local_port`, the system chooses a port.
pub fn Recorder.open(server: net.Host, port: net.Port, local_port: net.Port?) -> Recorder {
  // A chosen port is the only one that's tried, and nothing is printed unless the system gave it.
  claim if succeeds and local_port is some(wanted) { is_bound_at(result.socket, wanted) }
  claim before Datagrams.bind(_, _, tried) { tried == (local_port else 0) and Udp.close called }
  claim before io.write_stdout(_) { Datagrams.bind returned :done }

  // It prints where the system says that the socket is, and then `reused` just for a chosen port.
  claim if succeeds { io.write_stdout never failed _ }
  claim if succeeds {
    io.write_stdout.calls.size == if local_port is none { 1 } else { 2 }
      and last Datagrams.local_address(asked) returned some(:ip(own, _))
      and identical(asked, result.socket)
      and any io.write_stdout(line) returned _ { line == "local {own}\n" }
  }

  claim if succeeds and local_port is not none {
    last io.write_stdout(line) returned _ and line == "reused\n"
  }

  // Connecting sends nothing, and has the system choose that address. The socket itself can't be
  // connected, since it would then hear from nobody else.
  :ok(route) = Udp.connect(server, port) else fail error.other("there's no route to {server}")
  (routed_from, zone) = address_of(route)
  Udp.close(route)  // The system may have given it the very port that's wanted.

  socket = bind(routed_from.address, zone, local_port else 0)
  (local, _) = address_of(socket)
  io.write_stdout("local {local}\n")

  // The router may remember whom a chosen port has contacted, and this record can't show that.
  if local_port is not none { io.write_stdout("reused\n") }
  Recorder { socket, local, zone }
}

fn bind(address: Addr, zone: u32, port: net.Port) -> net.Socket {
  udp.open_unshared(address is :v4(_), host_of(address, zone), port, _ => {}) catch e {
    fail port_refused(port, e.reason)
  }
}

fn port_refused(port: net.Port, reason: sockets.SocketError) -> error.Error {
  match reason {
    :in_use => error.other("can't ask from port {port}: it's in use")
    :denied => error.other("can't ask from port {port}: the system doesn't allow it")
    else => error.other("can't ask from port {port}: {reason}")
  }
}

fn address_of(socket: net.Socket) -> (Endpoint, u32) {
  some(:ip(endpoint, zone)) =
    Datagrams.local_address(socket) else fail error.other("can't learn this device's address")

  (endpoint, zone)
}

// A datagram that the system refuses was never sent, so it isn't recorded.
pub fn Recorder.send(self, to: Endpoint, datagram: [u8]) {
  claim Udp.send.calls.size <= 1
  claim before Udp.send(socket, host, port, bytes) {
    identical(socket, @socket)
      and host == host_of(to.address, @zone)
      and port.number() == to.port
      and bytes == datagram
  }

  claim if succeeds { io.write_stdout never failed _ }
  claim io.write_stdout.calls.size == if Udp.send returned :sent { 1 } else { 0 }
  claim before io.write_stdout(line) { line == "sent {to} {codec.hex(datagram)}\n" }

  port = net.Port.of(to.port) else panic("every u16 is a port")
  match Udp.send(@socket, host_of(to.address, @zone), port, datagram) {
    :sent => io.write_stdout("sent {to} {codec.hex(datagram)}\n")
    :refused => Log.line("probe: can't send to {to}")
    else => fail error.other("the socket failed")
  }
}

// Returns the next datagram, or none once the deadline has passed, even if more are waiting.
pub fn Recorder.receive(self, deadline: MonotonicTime) -> List<u8>? {
  claim Udp.receive.calls.size <= 1
  claim before Udp.receive(socket, into, limit) {
    identical(socket, @socket) and into.is_empty() and limit >= 65_535
  }

  claim if succeeds { io.write_stdout never failed _ }
  claim io.write_stdout.calls.size == if Udp.receive returned :ok(_, _) { 1 } else { 0 }
  claim before io.write_stdout(line) {
    last Udp.receive(_, into, _) returned :ok(_, sender)
      and line == "received {sender.endpoint() else nobody} {codec.hex(into)}\n"
  }

  time_left = deadline - Clock.monotonic()
  if time_left <= 0s { return none }
  var datagram = List<u8>()
  match tasks.limit_waits(time_left, () => Udp.receive(@socket, edit datagram, max_datagram_size)) {
    :ok(_, sender) => {
      io.write_stdout("received {sender.endpoint() else nobody} {codec.hex(datagram)}\n")
      datagram
    }
    :timed_out | :canceled => none
    :refused | :closed | :malformed => fail error.other("the socket failed")
  }
}
