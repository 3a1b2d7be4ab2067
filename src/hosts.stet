// The hosts that the server is told to listen at, and the checks on a pair of them.
import addr { Addr }
import error
import net
import sockets
import /share/addresses
import ./place { Pair }

pub data Host {
  name: net.Host,          // as the user wrote it
  numeric: net.Host,       // as the system is given it
  family: sockets.Family,  // of the socket that can be bound there
  address: Addr?,          // none unless the name is an IP address
}

// An IPv4-mapped address counts as IPv4, but only an IPv6 socket can take one that has a zone.
pub fn Host.new(name: net.Host) -> Host {
  if name == "localhost" {
    return Host { name, numeric: "127.0.0.1", family: :ipv4, address: none }
  }

  parsed = addr.parse_with_zone(name)
  address = parsed.map(((written, _)) => written.unmapped())
  is_ipv4 = address is some(:v4(_)) and parsed is some((_, none))
  Host { name, numeric: name, family: if is_ipv4 { :ipv4 } else { :ipv6 }, address }
}

// Returns none unless a reply could come from either host, and could truly say which.
pub fn address_pair(host: Host, other_host: Host) -> Pair<Addr>? {
  (first, other) = (try host.address, try other_host.address)
  if first == other or not addresses.is_same_family(first, other) { return none }
  if not addresses.is_unicast(first) or not addresses.is_unicast(other) { return none }
  Pair { first, other }
}

// The system lets a socket be bound to a broadcast address, but sends its datagrams from another.
pub fn refuse_broadcast(hosts: [Host]) {
  interfaces = if Sockets.interfaces() is :ok(listed) { listed } else { [] }
  for host in hosts {
    if host.address is some(address) and is_broadcast(address, interfaces) {
      fail error.other("{host.name} is a broadcast address, so no reply can come from it")
    }
  }
}

fn is_broadcast(address: Addr, interfaces: [sockets.InterfaceAddress]) -> Bool {
  address == :v4(0xffff_ffff) or interfaces.any(each => {
    // IPv6 has no broadcast, and nor has a network of one or two addresses (RFC 3021).
    has_broadcast = each.address is :v4(_) and each.prefix_bits <= 30
    has_broadcast and addr.Net.new(each.address, each.prefix_bits)?.last() == address
  })
}
