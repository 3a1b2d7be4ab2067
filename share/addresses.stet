// Rules about IP addresses that more than one of the programs go by.
import addr { Addr }

// Whether the address is one host's own, and isn't a wildcard or a multicast group.
pub fn is_unicast(address: Addr) -> Bool { address.scope() is not :unspecified | :multicast }

pub fn is_same_family(a: Addr, b: Addr) -> Bool { (a is :v4(_)) == (b is :v4(_)) }
