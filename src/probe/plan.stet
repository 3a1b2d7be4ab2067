// Decides where the questions after the first go. A server has a say in that, so it's checked here.
import addr { Addr, Endpoint }
import /share/addresses { is_internal, is_same_family, is_same_network, is_unicast }
import /share/rfc
import /share/stun { Change }
import ./question { Question }

// The rule in NOTES.md. `own` is the device's address.
pub spec fn may_believe(other: Endpoint, server: Endpoint, own: Addr) -> Bool {
  (named, asked) = (other.address, server.address)
  is_of_family = match named {
    :v4(_) => asked is :v4(_)
    :v6(high, low) => asked is :v6(_, _) and not (high == 0 and (low >> 32) == 0xffff)
  }

  is_of_family
    and named != asked
    and other.port != server.port
    and other.port > 0
    and named.scope() is :public | :private | :link_local | :loopback | :special
    and rfc.is_public(named) == rfc.is_public(asked)
    and not is_aimed_home(named, asked, own)
}

// Whether a public server that's elsewhere names an address on the device's own network.
spec fn is_aimed_home(named: Addr, asked: Addr, own: Addr) -> Bool {
  rfc.is_public(asked) and not rfc.are_one_network(asked, own) and rfc.are_one_network(named, own)
}

// Whether `to` is the server's second port or its second IP address, given its first answer.
pub spec fn is_alternate(
  to: Endpoint,
  server: Endpoint,
  answer: [u8],
  own: Addr,
  other_port: u16,
) -> Bool {
  if rfc.other_address(answer) is some(other) and may_believe(other, server, own) {
    (to.address == server.address and to.port == other.port)
      or (to.address == other.address and to.port == server.port)
  } else {
    to.address == server.address and to.port == other_port
  }
}

// Where the answer is due from, if the server's four places have these two as opposite corners.
pub spec fn answered_from(asked: Question, server: Endpoint, other: Endpoint) -> Endpoint {
  is_first_address = (asked.to.address == server.address) != asked.change.other_address
  is_first_port = (asked.to.port == server.port) != asked.change.other_port
  Endpoint {
    address: if is_first_address { server.address } else { other.address },
    port: if is_first_port { server.port } else { other.port },
  }
}

// Returns the OTHER-ADDRESS of the server's first answer, if it has one that can be believed.
pub fn second_address(answer: [u8], server: Endpoint, own: Addr) -> Endpoint? {
  claim every other: Endpoint {
    (result == other)
      == (rfc.is_intact(answer)
        and rfc.other_address(answer) == other
        and may_believe(other, server, own))
  }

  message = stun.parse(answer) catch _ { return none }
  other = try stun.decode_plain_address(try message.value_of(:other_address))
  (named, asked) = (other.address, server.address)

  // An IPv4-mapped address could pass for IPv6, or for another host than the server.
  if not is_same_family(named, asked) or named != named.unmapped() { return none }
  if named == asked or other.port == server.port { return none }
  if not is_unicast(named) or other.port == 0 { return none }
  if is_internal(named) != is_internal(asked) { return none }

  // The device's own network may have public addresses too, as it usually does in IPv6.
  is_far_away = not is_internal(asked) and not is_same_network(asked, own)
  if is_far_away and is_same_network(named, own) { none } else { other }
}

// Returns README.md's questions 2 to 6, or 3, 4 and 6 if there's no second address. The replies
// from elsewhere are asked for first, since contacting a place opens the router to it. The server
// is asked again last, to show that the router hadn't just forgotten its first mapping.
pub fn later_questions(server: Endpoint, second: Endpoint?, other_port: u16) -> List<Question> {
  second_port = Endpoint { ..server, port: second?.port else other_port }
  from_other_port = Change { other_port: true }
  other = second else {
    return [
      Question { to: server, change: from_other_port },  // 3
      Question { to: second_port },                      // 4
      Question { to: server },                           // 6
    ]
  }

  // A router may take a new public port for a place whose datagram it has stopped. So question 3 is
  // answered from the same place as question 2, which no question goes to.
  second_host = Endpoint { ..server, address: other.address }
  from_both = Change { other_address: true, other_port: true }
  [
    Question { to: server, change: from_both },             // 2
    Question { to: second_host, change: from_other_port },  // 3
    Question { to: second_port },                           // 4
    Question { to: second_host },                           // 5
    Question { to: server },                                // 6
  ]
}
