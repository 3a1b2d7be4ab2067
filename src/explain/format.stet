// What the lines of a saved file mean, as README.md and NOTES.md have it. Claims use these
// definitions to judge the code, so they share no function with it, and must stay that way.
import addr { Endpoint }
import codec
import /share/rfc { are_one_network, is_public }
import ./matching { Reply }
import ./saved { Contact }

spec fn content_of(line: [u8]) -> [u8] { line.cut('#').0 }

spec fn words_of(line: [u8]) -> List<List<u8>> { content_of(line).word_list() }

// The address that's the line's second word. An IPv4-mapped address counts as IPv4.
pub spec fn endpoint_on(line: [u8]) -> Endpoint? {
  (address, port) = try addr.parsed_endpoint(try words_of(line).get(1))
  Endpoint { address: address.unmapped(), port: try u16.of(port) }
}

// The bytes that the rest of its words spell.
pub spec fn datagram_on(line: [u8]) -> List<u8>? {
  words = words_of(line)
  if words.size < 2 { none } else { codec.hex_decoded(words[2..].join("")) }
}

pub spec fn is_local(line: [u8]) -> Bool {
  words_of(line).first() is some(word) and word == "local"
}

pub spec fn is_reused(line: [u8]) -> Bool {
  words_of(line).size == 1 and words_of(line)[0] == "reused"
}

pub spec fn is_sent(line: [u8]) -> Bool { words_of(line).first() is some(word) and word == "sent" }

pub spec fn is_received(line: [u8]) -> Bool {
  words_of(line).first() is some(word) and word == "received"
}

// Whether a CR has more than white space on both sides, so that an editor may show two lines.
pub spec fn is_split_by_cr(line: [u8]) -> Bool {
  any at in 0..line.size {
    line[at] == '\r'
      and (any i in 0..at { not line[i].is_space() })
      and any i in at + 1..line.size { not line[i].is_space() }
  }
}

pub spec fn is_well_formed(line: [u8]) -> Bool {
  if is_split_by_cr(line) or not is_utf8(content_of(line)) { return false }
  if words_of(line).is_empty() or is_reused(line) { return true }
  if endpoint_on(line) is none { return false }
  if is_local(line) { return words_of(line).size == 2 }
  (is_sent(line) or is_received(line)) and datagram_on(line) is not none
}

// Whether a file that begins with `lines` may go on with `next`.
pub spec fn may_follow(lines: [[u8]], next: [u8]) -> Bool {
  is_well_formed(next) and every line in lines {
    if endpoint_on(line) is some(earlier) and endpoint_on(next) is some(later) {
      not is_local(next)
        and (not has_family(line) or (earlier.address is :v4(_)) == (later.address is :v4(_)))
    }
  }
}

// A `local` line that counts as unknown belongs to neither family.
pub spec fn has_family(line: [u8]) -> Bool {
  endpoint_on(line) is some(endpoint) and (not is_local(line) or can_be_a_source(endpoint))
}

// A socket may be bound to other addresses too, and then the system chooses one to send from.
spec fn can_be_a_source(endpoint: Endpoint) -> Bool {
  endpoint.port > 0
    and endpoint.address.scope() is :public | :private | :link_local | :loopback | :special
}

// Whether the file gives this as the device's own address.
pub spec fn has_local(lines: [[u8]], own: Endpoint) -> Bool {
  can_be_a_source(own) and any line in lines { is_local(line) and endpoint_on(line) == own }
}

// Where the line's datagram went, if it's a binding request with this identifier.
pub spec fn server_asked(line: [u8], id: [u8]) -> Endpoint? {
  datagram = try datagram_on(line)
  is_request = is_sent(line) and rfc.is_binding_request(datagram) and datagram[8..20] == id
  if is_request { endpoint_on(line) } else { none }
}

// Whether a request with this identifier was first sent on the line with this number, to `server`.
pub spec fn is_first_asked(lines: [[u8]], id: [u8], number: Int, server: Endpoint) -> Bool {
  1 <= number <= lines.size
    and server_asked(lines[number - 1], id) == server
    and every i in 0..number - 1 { server_asked(lines[i], id) is none }
}

// Whether the first `count` lines send a request with this identifier to any other server.
pub spec fn asks_elsewhere(lines: [[u8]], count: Int, id: [u8], server: Endpoint) -> Bool {
  any i in 0..min(count, lines.size) {
    server_asked(lines[i], id) is some(other) and other != server
  }
}

// Whether the datagram is an intact success that tells the device this address.
pub spec fn shows(datagram: [u8], seen_as: Endpoint) -> Bool {
  rfc.told_address(datagram) is some(told)
    and told.address.unmapped() == seen_as.address
    and told.port == seen_as.port
}

// A server outside sees a request come from another network, and a public server sees it come from
// a public address. The request also has to have been translated, unless both addresses are public.
pub spec fn is_from_outside(reply: Reply, local: Endpoint?) -> Bool {
  (from, to) = (reply.seen_as.address, reply.server.address)
  is_translated = local is some(own) and own != reply.seen_as
  not are_one_network(from, to) and if is_public(to) { is_public(from) } else { is_translated }
}

// Whether the file has this very reply, and it can be relied on.
pub spec fn has_usable(lines: [[u8]], local: Endpoint?, reply: Reply) -> Bool {
  reply.asked_at < reply.line <= lines.size
    and is_received(lines[reply.line - 1])
    and endpoint_on(lines[reply.line - 1]) == reply.sender
    and datagram_on(lines[reply.line - 1]) is some(datagram)
    and shows(datagram, reply.seen_as)
    and is_first_asked(lines, datagram[8..20], reply.asked_at, reply.server)
    and not asks_elsewhere(lines, reply.line, datagram[8..20], reply.server)
    and is_from_outside(reply, local)
}

// The addresses that are shown over one route are of one family, and are all public or all not.
pub spec fn may_share_a_route(a: Reply, b: Reply) -> Bool {
  (first, second) = (a.seen_as.address, b.seen_as.address)
  (first is :v4(_)) == (second is :v4(_)) and is_public(first) == is_public(second)
}

// Whether all of the file's usable replies may have taken one route.
pub spec fn has_one_route(lines: [[u8]], local: Endpoint?) -> Bool {
  every a: Reply {
    every b: Reply {
      if has_usable(lines, local, a) and has_usable(lines, local, b) { may_share_a_route(a, b) }
    }
  }
}

pub spec fn has_contact(lines: [[u8]], contact: Contact) -> Bool {
  1 <= contact.line <= lines.size
    and is_sent(lines[contact.line - 1])
    and endpoint_on(lines[contact.line - 1]) == contact.to
}
