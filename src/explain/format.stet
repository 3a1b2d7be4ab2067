// What the lines of a saved file mean, as README.md and NOTES.md have it. Claims use these
// definitions to judge the code, so they share no function with it, and must stay that way.
import addr { Endpoint }
import codec

spec fn content_of(line: [u8]) -> [u8] { line.cut('#').0 }

spec fn words_of(line: [u8]) -> List<List<u8>> { content_of(line).word_list() }

// The address that's the line's second word. An IPv4-mapped address counts as IPv4.
pub spec fn endpoint_on(line: [u8]) -> Endpoint? {
  (address, port) = try addr.parsed_endpoint(try words_of(line).get(1))
  Endpoint { address: address.unmapped(), port: try u16.of(port) }
}

// The bytes that the rest of its words spell.
pub spec fn datagram_on(line: [u8]) -> List<u8>? {
  words = words_of(line)
  if words.size < 2 { none } else { codec.hex_decoded(words[2..].join("")) }
}

pub spec fn is_local(line: [u8]) -> Bool {
  words_of(line).first() is some(word) and word == "local"
}

pub spec fn is_sent(line: [u8]) -> Bool { words_of(line).first() is some(word) and word == "sent" }

pub spec fn is_received(line: [u8]) -> Bool {
  words_of(line).first() is some(word) and word == "received"
}

pub spec fn is_well_formed(line: [u8]) -> Bool {
  if not is_utf8(content_of(line)) { return false }
  if words_of(line).is_empty() { return true }
  if endpoint_on(line) is none { return false }
  if is_local(line) { return words_of(line).size == 2 }
  (is_sent(line) or is_received(line)) and datagram_on(line) is not none
}
