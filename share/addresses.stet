// Rules about IP addresses that more than one of the programs go by.
import addr { Addr }

// Whether the address is one host's own, and isn't a wildcard or a multicast group.
pub fn is_unicast(address: Addr) -> Bool { address.scope() is not :unspecified | :multicast }

pub fn is_same_family(a: Addr, b: Addr) -> Bool { (a is :v4(_)) == (b is :v4(_)) }

pub fn is_same_network(a: Addr, b: Addr) -> Bool {
  match (a, b) {
    (:v6(high, _), :v6(other_high, _)) => high == other_high
    else => a == b
  }
}

// The ranges for documentation aren't internal, since samples use them for public addresses.
pub fn is_internal(address: Addr) -> Bool {
  is_for_documentation = match address {
    :v4(bits) => (bits >> 8) is 0xc0_0002 | 0xc6_3364 | 0xcb_0071  // RFC 5737
    :v6(high, _) => (high >> 32) == 0x2001_0db8                    // RFC 3849
  }

  address.scope() is not :public and not is_for_documentation
}
