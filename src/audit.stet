// Follows two readings of the same bytes through a scheme, until they differ and can both end.

import ./automaton { Automaton, Spot }
import ./crossings { Hop, first_hops }
import ./doubles { is_explored, is_in_order, leads_to_double, some_visit_is_waiting }

// Two readings differ once they've given some byte to different fields.
pub data Pair { first: Spot, second: Spot, differs: Bool }

// How a pair was first reached: from the pair at `previous` in the list of visits, by `byte`.
// `depth` counts the bytes on the way there.
pub data Visit { pair: Pair, previous: Size, byte: u8, depth: ProofOnly<Size> }

pub const start = Pair {
  first: Spot { state: 0, node: 0 },
  second: Spot { state: 0, node: 0 },
  differs: false,
}

// Returns one of the shortest codes that split in two ways, if there is one.
pub fn shortest_double(automaton: Automaton) -> Text? {
  claim every size: Size {
    if leads_to_double(automaton, start, size) { result is some(code) and code.size <= size }
  }

  var visits: List<Visit> = [Visit { pair: start, previous: 0, byte: 0, depth: proof_only(0) }]
  var seen = Set.of([start]), at: Size = 0
  while at < visits.size {
    invariant at <= visits.size and is_in_order(visits, at) and visits[0].pair == start
    invariant every pair in seen {
      any visit in visits { visit.pair == pair }
    }

    invariant every done in 0..at { is_explored(automaton, visits, done) }

    pair = visits[at].pair
    if pair.differs and automaton.can_end(pair.first) and automaton.can_end(pair.second) {
      prove every size: Size {
        if leads_to_double(automaton, start, size) { visits[at].depth <= size }
      } by {
        some_visit_is_waiting(automaton, visits, at, 0, size)
      }

      return code_up_to(visits, at)
    }

    prove not leads_to_double(automaton, pair, 0)
    add_visits(edit visits, edit seen, at, steps_from(automaton, pair))
    prove is_explored(automaton, visits, at)
    at += 1
  }

  prove every size: Size { not leads_to_double(automaton, start, size) } by {
    if leads_to_double(automaton, start, size) {
      some_visit_is_waiting(automaton, visits, at, 0, size)
    }
  }

  none
}

// Queues each step from the visit at `at` that leads to a new pair.
fn add_visits(edit visits: List<Visit>, edit seen: Set<Pair>, at: Size, steps: [(Pair, u8)]) {
  proved require at < visits.size and is_in_order(visits, at)
  proved require every pair in seen {
    any visit in visits { visit.pair == pair }
  }

  claim is_in_order(visits, at) and (old visits).is_prefix_of(visits)
  claim every pair in seen {
    any visit in visits { visit.pair == pair }
  }

  claim every step in steps { seen.has(step.0) }

  for (pair, byte) in steps {
    if seen.add(pair) {
      visits.push(Visit { pair, previous: at, byte, depth: proof_only(visits[at].depth + 1) })
    }
  }
}

// Returns each pair that one more byte leads to, with that byte.
fn steps_from(automaton: Automaton, pair: Pair) -> List<(Pair, u8)> {
  claim every left: Size {
    if left > 0 and leads_to_double(automaton, pair, left) {
      any step in result { leads_to_double(automaton, step.0, left - 1) }
    }
  }

  ones = automaton.openings(pair.first)
  others = automaton.openings(pair.second)
  var steps = List<(Pair, u8)>()
  for one in ones {
    for other in others {
      differs =
        pair.differs or automaton.states[one.state].field != automaton.states[other.state].field
      hops = first_hops(automaton.edges_from(one), automaton.edges_from(other))
      for hop in hops {
        steps.push(
          (
            pair_of(
              automaton.spot_at(one.state, hop.first),
              automaton.spot_at(other.state, hop.second),
              differs,
            ),
            hop.byte,
          )
        )
      }
    }
  }

  steps
}

// It doesn't matter which reading is which, so a pair is kept in one order.
fn pair_of(one: Spot, other: Spot, differs: Bool) -> Pair {
  if (one.state, one.node) <= (other.state, other.node) {
    Pair { first: one, second: other, differs }
  } else {
    Pair { first: other, second: one, differs }
  }
}

fn code_up_to(visits: [Visit], last: Size) -> Text {
  proved require last < visits.size and is_in_order(visits, last)
  claim result.size == visits[last].depth

  var bytes = List<u8>(), at = last
  while at > 0 {
    invariant at <= last and bytes.size + visits[at].depth == visits[last].depth

    bytes.push(visits[at].byte)
    at = visits[at].previous
  }

  bytes.reverse()
  bytes.into_text() else panic("a code is made of whole fields")
}
