// A server has two ports at one or two hosts, and so listens at two or four places.
import /share/stun { Change }

// `first` stands for --host or --port, and `other` for --other-host or --other-port.
pub type Which = first | other

pub data Place { host: Which, port: Which }

// One value for each of the two hosts, or for each of the two ports.
pub data Pair<T> { first: T, other: T }

pub fn Pair.get(self, which: Which) -> read T {
  match which {
    :first => @first
    :other => @other
  }
}

fn Which.switched(self) -> Which {
  if self is :first { :other } else { :first }
}

// A change counts from where the request was sent.
pub fn Place.changed(self, change: Change) -> Place {
  Place {
    host: if change.other_address { @host.switched() } else { @host },
    port: if change.other_port { @port.switched() } else { @port },
  }
}

pub fn Place.opposite(self) -> Place { Place { host: @host.switched(), port: @port.switched() } }
