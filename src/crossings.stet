// Follows two readings of the same bytes inside the fields that they're in.

import ./pieces { Edge, Target }

// Where the two readings are after a byte.
pub data Hop { first: Target, second: Target, byte: u8 }

// Returns a hop for each two edges that have a byte in common.
pub fn first_hops(ones: [Edge], others: [Edge]) -> List<Hop> {
  var hops = List<Hop>()
  for one in ones {
    for other in others {
      byte = max(one.low, other.low)
      if byte <= min(one.high, other.high) {
        hops.push(Hop { first: one.target, second: other.target, byte })
      }
    }
  }

  hops
}
