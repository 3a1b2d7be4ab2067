// The server's command line.
import cli
import net
import ./hosts { Host }

// Answers STUN binding requests over UDP, on two ports of one or two IP addresses.
pub data Options is cli.Cli {
  host: net.Host,  // the address to listen on: 0.0.0.0 for all of IPv4, or :: for IPv6 too
  other_host: net.Host?,  // a second IP address to listen on, if --host is an exact one
  port: net.Port = 3478,  // the port that callers ask first
  other_port: net.Port = 3479,  // the second port
}
  where port != other_port, "--port and --other-port have to differ",
    port != 0 and other_port != 0, "callers have to know the ports, so neither can be 0",
    other_host is not some(other) or hosts.address_pair(Host(host), Host(other)) is not none,
    "--host and --other-host have to be different IP addresses of one family, and neither a wildcard nor multicast"
