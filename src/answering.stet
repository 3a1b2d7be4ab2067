// Receives at each of the server's sockets, and sends each reply from the one that it's due from.
import net
import sockets
import tasks
import /share/rfc
import /share/udp { max_datagram_size }
import ./binding
import ./listening { Server }
import ./place { Place }

// Answers what arrives at this place. Returns when it's canceled, or if receiving fails.
pub fn serve(server: Server, place: Place) {
  require server.has(place)

  // Each datagram is received whole, and is answered before the next is received.
  claim before Datagrams.receive(from, into, limit) {
    identical(from, server.socket(place)) and into.is_empty() and limit >= 65_535
  }

  claim answer.calls.size == Datagrams.receive.calls.count(call => call.result is some(:ok(_)))
  claim before answer(its_server, asked, received, bytes) {
    identical(its_server, server)
      and asked == place
      and last Datagrams.receive(_, into, _) returned :ok(latest)
      and latest == received
      and into == bytes
  }

  // Only the system can end this, and no datagram can.
  claim last Datagrams.receive returned outcome and outcome is :failed(_) | :canceled | :malformed

  // Receiving is twice as fast if the list has room for more than the limit (see `Udp.receive`).
  var datagram = List<u8>()
  datagram.reserve(max_datagram_size + 1)
  loop {
    datagram.clear()
    match Datagrams.receive(server.socket(place), edit datagram, max_datagram_size) {
      :ok(received) => answer(server, place, received, datagram)
      :timed_out => {}
      :failed(reason) => return Log.line("reflector: can't receive: {reason}")
      :canceled | :malformed => return
    }
  }
}

spec fn is_success(reply: [u8]) -> Bool { rfc.word(reply, 0) == 0x0101 }

// A reply is due from the other host or port just when it's a success, and the request asked for
// that.
spec fn due_from(asked: Place, request: [u8], reply: [u8]) -> Place {
  is_first_host = (asked.host is :first) != (is_success(reply) and rfc.wants_other_address(request))
  is_first_port = (asked.port is :first) != (is_success(reply) and rfc.wants_other_port(request))
  Place {
    host: if is_first_host { :first } else { :other },
    port: if is_first_port { :first } else { :other },
  }
}

// The place that has neither this one's host nor its port.
spec fn across_from(asked: Place) -> Place {
  Place {
    host: if asked.host is :first { :other } else { :first },
    port: if asked.port is :first { :other } else { :first },
  }
}

// Whether this is the reply for the sender's address, from the socket that it's due from. With two
// hosts, a success has to say where that socket is, and where the one across from `asked` is.
spec fn may_send(
  server: Server,
  asked: Place,
  request: [u8],
  from: net.Socket,
  to: net.Peer,
  reply: [u8],
) -> Bool {
  origin = due_from(asked, request, reply)
  to.endpoint() is some(address)
    and binding.respond(request, address, server.seen_from(asked)) is some(expected)
    and reply == expected.bytes
    and server.has(origin)
    and identical(from, server.socket(origin))
    and if server.addresses is not none and is_success(reply) {
      rfc.response_origin(reply) == server.endpoint(origin)
        and rfc.other_address(reply) == server.endpoint(across_from(asked))
    }
}

pub fn answer(server: Server, asked: Place, received: sockets.Received, datagram: [u8]) {
  require server.has(asked)

  // An intact request from a sender that has an address gets one reply. Anything else gets none.
  spec is_due = rfc.is_binding_request(datagram) and received.sender.endpoint() is not none
  claim Datagrams.reply_from.calls.size + Udp.reply.calls.size == if is_due { 1 } else { 0 }

  // It goes to the sender, from the IP address that was asked, or else from the other host's own.
  claim before Datagrams.reply_from(from, to, at, bytes) {
    to == received.sender
      and may_send(server, asked, datagram, from, to, bytes)
      and due_from(asked, datagram, bytes).host == asked.host
      and at == received.sent_to
  }

  claim before Udp.reply(from, to, bytes) {
    to == received.sender
      and may_send(server, asked, datagram, from, to, bytes)
      and due_from(asked, datagram, bytes).host != asked.host
  }

  // A forged datagram from [::]:0 has no address, so there's nobody to answer.
  source = received.sender.endpoint() else return
  reply = binding.respond(datagram, source, server.seen_from(asked)) else return

  // A reply that can't be sent is like one that's lost, and the caller will ask again.
  origin = asked.changed(reply.change)
  if reply.change.other_address {
    // `reply_from` would put the address that was asked in place of this socket's.
    _ = Udp.reply(server.socket(origin), received.sender, reply.bytes)
  } else {
    _ = Datagrams.reply_from(server.socket(origin), received.sender, received.sent_to, reply.bytes)
  }
}

// Returns once any socket's loop has ended.
pub fn serve_all(server: Server) {
  claim before serve(its_server, _) { identical(its_server, server) }

  places = server.places()
  tasks.each_index(places.size, at => {
    serve(server, places[at])
    tasks.cancel_siblings()
  })
}
