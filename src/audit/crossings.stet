// Follows two readings of the same bytes inside the fields that they're in. That doesn't depend on
// the earlier fields, so a table that many states share only has to be crossed once.

import ./crossings_proof {
  are_hops, ends_are_hops, has_joint_hops, has_next, is_followed, is_place_of,
}
import ./graph/automaton { Automaton, Spot }
import ./graph/pieces { Edge, Target }
import ./trails { Trail, Trails, empty_trail }

// Two pieces, and a node of each.
pub data Place { first_piece: u32, first_node: u32, second_piece: u32, second_node: u32 }

// Where the two readings are after the trail's `size` bytes.
pub data Hop { first: Target, second: Target, size: u32, trail: Trail }
  where size > 0 and first != :node(0) and second != :node(0)

pub type Crossings {
  pub readonly automaton: read Automaton,
  // Whether each piece is a table that several states share.
  is_shared: List<Bool>,
  known: Map<Place, List<Hop>> = Map(),
}
  claim every place, hops in @known { are_hops(@automaton, place, hops) }

pub fn Crossings.new(automaton: Automaton) -> Crossings {
  claim identical(result.automaton, automaton)

  var counts = List.filled(automaton.pieces.size, 0)
  for state in automaton.states {
    if state.piece is some(piece) { counts[piece] += 1 }
  }

  Crossings {
    automaton,
    is_shared: List.filled_by(
      counts.size,
      piece => automaton.pieces[piece].is_table and counts[piece] > 1,
    ),
  }
}

// Returns the place of these spots if either is in a shared table, and neither can skip its field.
pub fn Crossings.place_of(self, one: Spot, other: Spot) -> Place? {
  claim if result is some(place) { is_place_of(@automaton, one, other, place) }

  first = try @automaton.states[one.state].piece
  second = try @automaton.states[other.state].piece
  if not (@is_shared[first] or @is_shared[second]) { return none }
  if @automaton.skip_from(one) is not none or @automaton.skip_from(other) is not none {
    return none
  }

  Place {
    first_piece: u32(first),
    first_node: one.node,
    second_piece: u32(second),
    second_node: other.node,
  }
}

// Returns where the readings can be when the first of their fields ends.
pub fn Crossings.hops_from(edit self, place: Place, edit trails: Trails) -> List<Hop> {
  claim identical(@automaton, old @automaton) and are_hops(@automaton, place, result)

  if @known.get(place) is some(hops) { return hops }
  hops = cross(@automaton, place, edit trails)
  @known[place] = hops
  hops
}

// Returns a shortest hop to each two targets of which one is an ending, with no ending on the way.
fn cross(automaton: Automaton, place: Place, edit trails: Trails) -> List<Hop> {
  claim are_hops(automaton, place, result)

  ones = automaton.pieces[place.first_piece].nodes
  others = automaton.pieces[place.second_piece].nodes
  var found = Found {}, at: Size = 0
  found.add_hops(ones[place.first_node], others[place.second_node], 0, empty_trail, edit trails)
  while at < found.hops.size {
    invariant at <= found.hops.size
      and found.are_queued(
        if at < found.hops.size { found.hops[at].size + 1 } else { u32.max_value() }
      )
    invariant every done in 0..at { is_followed(automaton, place, found.hops, found.hops[done]) }

    hop = found.hops[at]
    if hop.first is :node(first) and hop.second is :node(second) {
      found.add_hops(ones[first], others[second], hop.size, hop.trail, edit trails)
    }

    at += 1
  }

  ends = found.hops.filter(hop => hop.first is :ending(_) or hop.second is :ending(_))
  proof ends_are_hops(automaton, place, found.hops, ends)
  ends
}

// The hops from one place that have been found so far, and the targets that they lead to.
type Found { hops: List<Hop> = [], seen: Set<(Target, Target)> = Set() }

// The readings have come to these edges by the `size` bytes of `before`. Adds a hop to each new two
// targets that one more byte leads to.
fn Found.add_hops(
  edit self,
  ones: [Edge],
  others: [Edge],
  size: u32,
  before: Trail,
  edit trails: Trails,
) {
  proved require @are_queued(size + 1)
  claim @are_queued(size + 1) and (old @hops).is_prefix_of(@hops)
  claim every added in @hops[(old @hops).size..] { added.size == size + 1 }
  claim has_joint_hops(@hops, ones, others, size + 1)

  for one in ones {
    for other in others {
      byte = one.span.common_byte(other.span) else continue
      if @seen.add((one.target, other.target)) {
        trail = trails.add(before, byte)
        @hops.push(Hop { first: one.target, second: other.target, size: size + 1, trail })
      }
    }
  }
}

// The hops are in breadth-first order, none is longer than `limit`, and all that's seen has one.
spec fn Found.are_queued(self, limit: Int) -> Bool {
  (every later, hop in @hops {
    hop.size <= limit and every earlier in 0..later { @hops[earlier].size <= hop.size }
  })
    and every targets in @seen {
      any hop in @hops { (hop.first, hop.second) == targets }
    }
}
