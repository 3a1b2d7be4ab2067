// The rules that a line of a saved file has to keep with the lines before it.
import /share/addresses { is_internal }
import ./entry { Entry }
import ./format
import ./matching { Reply }

// The reasons to refuse a line that would be right by itself.
pub table Conflict | message: LogLine {
  late_local       | "`local` can only come once, before any datagram"
  mixed_families   | "IPv4 and IPv6 take different routes, so save them in different files"
  mixed_routes     | "the replies took different routes, and each route needs its own file"
}

// What the lines so far have settled.
pub data Settled {
  is_past_local: Bool = false,  // There's been a `local` line or a datagram.
  is_ipv6: Bool? = none,  // This is none until a datagram or the device's own address shows it.
}

pub spec fn Settled.is_true_of(self, lines: [[u8]]) -> Bool {
  @is_past_local == (any line in lines { format.endpoint_on(line) is not none })
    and if @is_ipv6 is some(is_ipv6) {
      (any line in lines { format.has_family(line) }) and every line in lines {
        if format.has_family(line) and format.endpoint_on(line) is some(endpoint) {
          (endpoint.address is :v6(_, _)) == is_ipv6
        }
      }
    } else {
      every line in lines { not format.has_family(line) }
    }
}

// Returns what's settled once this entry has followed, if its order and its family allow it to.
pub fn Settled.after(self, next: Entry) -> Settled fails Conflict {
  if next is :blank | :reused { return self }
  if next is :local(_) and @is_past_local { fail :late_local }

  // An unknown `local` line shows no family, since a socket at [::] may carry IPv4.
  endpoint = next.endpoint() else return Settled { ..self, is_past_local: true }
  is_ipv6 = endpoint.address is :v6(_, _)
  if @is_ipv6 is some(expected) and is_ipv6 != expected { fail :mixed_families }
  Settled { is_past_local: true, is_ipv6 }
}

// The earlier replies all took one route, so the first stands for them all.
pub fn check_route(earlier: [Reply], next: Reply) fails Conflict {
  if earlier.first() is some(first) and route_of(first) != route_of(next) { fail :mixed_routes }
}

// All that a reply shows of the route that it took. Each route may have its own routers.
data Route { is_ipv6: Bool, is_internal: Bool }

fn route_of(reply: Reply) -> Route {
  address = reply.seen_as.address
  Route { is_ipv6: address is :v6(_, _), is_internal: is_internal(address) }
}
