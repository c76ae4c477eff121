// Why hopping through a field loses no double reading. Nothing here runs.

import ./crossings { Hop, Place }
import ./graph/automaton { Automaton, Spot }
import ./graph/automaton_proof { Split, can_read, each_first_step, goes_on, owns }
import ./graph/pieces { Edge, Target }

// The states that two readings are in. They differ once they've given a byte to different fields.
pub spec data Setting { first: Size, second: Size, differs: Bool }

// From these targets, two different splits of one code can each read its last `left` bytes and end.
pub spec fn leads_from(
  automaton: Automaton,
  setting: Setting,
  first: Target,
  second: Target,
  left: Int,
) -> Bool {
  opaque

  any a: Split {
    any b: Split {
      at = a.code.size - left
      will_differ(a, b, at, setting.differs)
        and can_read(automaton, setting.first, first, a, at)
        and can_read(automaton, setting.second, second, b, at)
    }
  }
}

// The same, where each begins with an edge from its node.
pub spec fn leads_on(
  automaton: Automaton,
  setting: Setting,
  first: Size,
  second: Size,
  left: Int,
) -> Bool {
  opaque

  any a: Split {
    any b: Split {
      at = a.code.size - left
      will_differ(a, b, at, setting.differs)
        and goes_on(automaton, setting.first, first, a, at)
        and goes_on(automaton, setting.second, second, b, at)
    }
  }
}

pub spec fn will_differ(a: Split, b: Split, at: Int, differs: Bool) -> Bool {
  a.code == b.code
    and 0 <= at <= a.code.size
    and (differs or any later in at..a.code.size { differ_at(a.cuts, b.cuts, later) })
}

// No field gets this byte in both splits.
pub spec fn differ_at(a: [Size], b: [Size], at: Int) -> Bool {
  every field: Size { not (owns(a, field, at) and owns(b, field, at)) }
}

// The states have the place's pieces, and if they're of different fields, the readings differ.
pub spec fn fits(automaton: Automaton, setting: Setting, place: Place) -> Bool {
  first = automaton.states.get(setting.first) else return false
  second = automaton.states.get(setting.second) else return false
  first.piece == Size(place.first_piece)
    and second.piece == Size(place.second_piece)
    and (setting.differs or first.field == second.field)
}

// One of the hops is on the way to a double that has at most `total` bytes left, with its own.
pub spec fn has_way(automaton: Automaton, setting: Setting, hops: [Hop], total: Int) -> Bool {
  any hop in hops {
    any left: Size {
      hop.size + left <= total and leads_from(automaton, setting, hop.first, hop.second, left)
    }
  }
}

// Whatever came before, a double that goes on from this place can do as well by one of the hops.
pub spec fn are_hops(automaton: Automaton, place: Place, hops: [Hop]) -> Bool {
  opaque

  every setting: Setting {
    every left: Size {
      if fits(automaton, setting, place)
          and leads_on(automaton, setting, place.first_node, place.second_node, left) {
        has_way(automaton, setting, hops, left)
      }
    }
  }
}

// The spots are at this place, and neither can skip its field.
pub spec fn is_place_of(automaton: Automaton, one: Spot, other: Spot, place: Place) -> Bool {
  is_in(automaton, one, place.first_piece, place.first_node)
    and is_in(automaton, other, place.second_piece, place.second_node)
}

spec fn is_in(automaton: Automaton, spot: Spot, piece: Size, node: Size) -> Bool {
  state = automaton.states.get(spot.state) else return false
  state.piece == piece and spot.node == node and (node > 0 or state.skip is none)
}

// Each two edges that have a byte in common lead to a hop of at most `limit` bytes.
pub spec fn has_joint_hops(hops: [Hop], ones: [Edge], others: [Edge], limit: Int) -> Bool {
  every one in ones {
    every other in others {
      not one.span.overlaps(other.span) or any hop in hops {
        hop.first == one.target and hop.second == other.target and hop.size <= limit
      }
    }
  }
}

spec fn edges_in(automaton: Automaton, piece: Size, node: Size) -> [Edge] {
  if piece < automaton.pieces.size and node < automaton.pieces[piece].nodes.size {
    automaton.pieces[piece].nodes[node]
  } else {
    []
  }
}

// The same, for the edges from these nodes of the place's pieces.
pub spec fn has_next(
  automaton: Automaton,
  place: Place,
  first: Size,
  second: Size,
  hops: [Hop],
  limit: Int,
) -> Bool {
  has_joint_hops(
    hops,
    edges_in(automaton, place.first_piece, first),
    edges_in(automaton, place.second_piece, second),
    limit,
  )
}

// If both readings are still inside their fields after this hop, the next ones are among the hops.
pub spec fn is_followed(automaton: Automaton, place: Place, hops: [Hop], hop: Hop) -> Bool {
  :node(first) = hop.first else return true
  :node(second) = hop.second else return true
  has_next(automaton, place, first, second, hops, hop.size + 1)
}

// A code can't end inside a field, so the way to a double passes a hop where one of them ends.
proof fn some_field_ends(
  automaton: Automaton,
  setting: Setting,
  place: Place,
  hops: [Hop],
  ends: [Hop],
  hop: Hop,
  left: Size,
) {
  require fits(automaton, setting, place) and are_ends(automaton, place, hops, ends)
  require hops.has(hop) and leads_from(automaton, setting, hop.first, hop.second, left)
  claim has_way(automaton, setting, ends, hop.size + left)
  decreases left

  if hop.first is :node(first) and hop.second is :node(second) {
    each_first_step(automaton, setting.first, first)
    each_first_step(automaton, setting.second, second)
    prove every next in hops {
      if leads_from(automaton, setting, next.first, next.second, left - 1) {
        has_way(automaton, setting, ends, next.size + left - 1)
      }
    } by {
      some_field_ends(automaton, setting, place, hops, ends, next, left - 1)
    }
  }
}

// Each hop is followed, and those at which a field ends are among the ends.
spec fn are_ends(automaton: Automaton, place: Place, hops: [Hop], ends: [Hop]) -> Bool {
  every hop in hops {
    is_followed(automaton, place, hops, hop)
      and ((hop.first is :node(_) and hop.second is :node(_)) or ends.has(hop))
  }
}

pub proof fn ends_are_hops(automaton: Automaton, place: Place, hops: [Hop], ends: [Hop]) {
  require has_next(automaton, place, place.first_node, place.second_node, hops, 1)
  require are_ends(automaton, place, hops, ends)
  claim are_hops(automaton, place, ends)

  prove every setting: Setting {
    every hop in hops {
      every left: Size {
        if fits(automaton, setting, place)
            and leads_from(automaton, setting, hop.first, hop.second, left) {
          has_way(automaton, setting, ends, hop.size + left)
        }
      }
    }
  } by {
    some_field_ends(automaton, setting, place, hops, ends, hop, left)
  }
}
