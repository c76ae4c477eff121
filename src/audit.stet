// Follows two readings of the same bytes through a scheme, until they differ and can both end.

import ./automaton { Automaton, Edge }
import ./doubles {
  has_joint_step, is_explored, is_in_order, leads_to_double, some_step_goes_on,
  some_visit_is_waiting,
}

// Two readings differ once they've given some byte to different fields.
pub data Pair { first: Size, second: Size, differs: Bool }

// How a pair was first reached: from the pair at `previous` in the list of visits, by `byte`.
// `depth` counts the bytes on the way there.
pub data Visit { pair: Pair, previous: Size, byte: u8, depth: ProofOnly<Size> }

pub const start = Pair { first: 0, second: 0, differs: false }

// Returns one of the shortest codes that split in two ways, if there is one.
pub fn shortest_double(automaton: Automaton) -> Text? {
  claim every size: Size {
    if leads_to_double(automaton, start, size) { result is some(code) and code.size <= size }
  }

  var visits: List<Visit> = [Visit { pair: start, previous: 0, byte: 0, depth: proof_only(0) }]
  var seen = Set.of([start]), at: Size = 0
  while at < visits.size {
    invariant at <= visits.size and is_in_order(visits, at) and visits[0].pair == start
    invariant every pair in seen {
      any visit in visits { visit.pair == pair }
    }

    invariant every done in 0..at { is_explored(automaton, visits, done) }

    pair = visits[at].pair
    if pair.differs and automaton.can_end(pair.first) and automaton.can_end(pair.second) {
      prove every size: Size {
        if leads_to_double(automaton, start, size) { visits[at].depth <= size }
      } by {
        some_visit_is_waiting(automaton, visits, at, 0, size)
      }

      return code_up_to(visits, at)
    }

    prove not leads_to_double(automaton, pair, 0)
    add_visits(edit visits, edit seen, at, steps_from(automaton, pair))
    prove is_explored(automaton, visits, at)
    at += 1
  }

  prove every size: Size { not leads_to_double(automaton, start, size) } by {
    if leads_to_double(automaton, start, size) {
      some_visit_is_waiting(automaton, visits, at, 0, size)
    }
  }

  none
}

// Queues each step from the visit at `at` that leads to a new pair.
fn add_visits(edit visits: List<Visit>, edit seen: Set<Pair>, at: Size, steps: [(Pair, u8)]) {
  proved require at < visits.size and is_in_order(visits, at)
  proved require every pair in seen {
    any visit in visits { visit.pair == pair }
  }

  claim is_in_order(visits, at) and (old visits).is_prefix_of(visits)
  claim every pair in seen {
    any visit in visits { visit.pair == pair }
  }

  claim every step in steps { seen.has(step.0) }

  for (pair, byte) in steps {
    if seen.add(pair) {
      visits.push(Visit { pair, previous: at, byte, depth: proof_only(visits[at].depth + 1) })
    }
  }
}

// Returns each pair that one more byte leads to, with that byte.
fn steps_from(automaton: Automaton, pair: Pair) -> List<(Pair, u8)> {
  claim every left: Size {
    if left > 0 and leads_to_double(automaton, pair, left) {
      any step in result { leads_to_double(automaton, step.0, left - 1) }
    }
  }

  ones = automaton.edges_from(pair.first)
  others = automaton.edges_from(pair.second)
  steps = joint_steps(ones, others, pair.differs)
  prove every left: Size {
    if left > 0 and leads_to_double(automaton, pair, left) {
      any step in steps { leads_to_double(automaton, step.0, left - 1) }
    }
  } by {
    some_step_goes_on(automaton, pair, ones, others, steps, left)
  }

  steps
}

fn joint_steps(ones: [Edge], others: [Edge], differs: Bool) -> List<(Pair, u8)> {
  claim every one in ones {
    every other in others { has_joint_step(result, one, other, differs) }
  }

  var steps = List<(Pair, u8)>()
  for one in ones {
    for other in others {
      byte = max(one.low, other.low)
      if byte > min(one.high, other.high) { continue }

      // It doesn't matter which reading is which, so a pair is kept in one order.
      next = Pair {
        first: min(one.target, other.target),
        second: max(one.target, other.target),
        differs: differs or one.field != other.field,
      }

      steps.push((next, byte))
    }
  }

  steps
}

fn code_up_to(visits: [Visit], last: Size) -> Text {
  proved require last < visits.size and is_in_order(visits, last)
  claim result.size == visits[last].depth

  var bytes = List<u8>(), at = last
  while at > 0 {
    invariant at <= last and bytes.size + visits[at].depth == visits[last].depth

    bytes.push(visits[at].byte)
    at = visits[at].previous
  }

  bytes.reverse()
  bytes.into_text() else panic("a code is made of whole fields")
}
