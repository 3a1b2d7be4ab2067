// The hosts that the server is told to listen at, and the checks on a pair of them.
import addr { Addr }
import error
import net
import sockets
import /share/addresses
import ./place { Pair }

pub data Host {
  name: net.Host,  // as the user wrote it
  address: Addr?,  // none unless the name is an IP address
  is_ipv4: Bool,   // whether it takes an IPv4 socket
}

// An IPv4-mapped address counts as IPv4, but only an IPv6 socket can take one that has a zone.
pub fn Host.new(name: net.Host) -> Host {
  (written, zone) = addr.parse_with_zone(name)
    else return Host { name, address: none, is_ipv4: name == "localhost" }

  address = written.unmapped()
  Host { name, address, is_ipv4: address is :v4(_) and zone is none }
}

// The system only binds a socket to an address, and not to a name.
pub fn Host.numeric(self) -> net.Host {
  if @name == "localhost" { "127.0.0.1" } else { @name }
}

// Returns none unless a reply could come from either host, and could truly say which.
pub fn address_pair(host: Host, other_host: Host) -> Pair<Addr>? {
  (first, other) = (try host.address, try other_host.address)
  if first == other or not addresses.is_same_family(first, other) { return none }
  if not addresses.is_unicast(first) or not addresses.is_unicast(other) { return none }
  Pair { first, other }
}

// The system lets a socket be bound to a broadcast address, but sends its datagrams from another.
pub fn refuse_broadcast(hosts: [Host]) {
  interfaces = if Sockets.interfaces() is :ok(listed) { listed } else { [] }
  for host in hosts {
    if host.address is some(address) and is_broadcast(address, interfaces) {
      fail error.other("{host.name} is a broadcast address, so no reply can come from it")
    }
  }
}

fn is_broadcast(address: Addr, interfaces: [sockets.InterfaceAddress]) -> Bool {
  address == :v4(0xffff_ffff) or interfaces.any(each => {
    // IPv6 has no broadcast, and nor has a network of one or two addresses (RFC 3021).
    has_broadcast = each.address is :v4(_) and each.prefix_bits <= 30
    has_broadcast and addr.Net.new(each.address, each.prefix_bits)?.last() == address
  })
}
