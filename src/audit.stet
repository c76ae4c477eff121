// Follows two readings of the same bytes through a scheme, until they differ and can both end.

import ./automaton { Automaton }

// Two readings differ once they've given some byte to different fields.
type Pair { first: Size, second: Size, differs: Bool }

// How a pair was first reached: from the pair at `previous` in the list of visits, by `byte`.
type Visit { pair: Pair, previous: Size, byte: u8 }

// Returns one of the shortest codes that split in two ways, if there is one.
pub fn shortest_double(automaton: Automaton) -> Text? {
  start = Pair { first: 0, second: 0, differs: false }
  var visits: List<Visit> = [Visit { pair: start, previous: 0, byte: 0 }], seen = Set.of([start])
  var at: Size = 0
  while at < visits.size {
    pair = visits[at].pair
    if pair.differs and automaton.can_end(pair.first) and automaton.can_end(pair.second) {
      return code_up_to(visits, at)
    }

    for (next, byte) in steps_from(automaton, pair) {
      if seen.add(next) { visits.push(Visit { pair: next, previous: at, byte }) }
    }

    at += 1
  }

  none
}

// Returns each pair that one more byte leads to, with that byte.
fn steps_from(automaton: Automaton, pair: Pair) -> List<(Pair, u8)> {
  var steps = List<(Pair, u8)>()
  others = automaton.edges_from(pair.second)
  for one in automaton.edges_from(pair.first) {
    for other in others {
      byte = max(one.low, other.low)
      if byte > min(one.high, other.high) { continue }

      // It doesn't matter which reading is which, so a pair is kept in one order.
      next = Pair {
        first: min(one.target, other.target),
        second: max(one.target, other.target),
        differs: pair.differs or one.field != other.field,
      }

      steps.push((next, byte))
    }
  }

  steps
}

fn code_up_to(visits: [Visit], last: Size) -> Text {
  var bytes = List<u8>(), at = last
  while at > 0 {
    bytes.push(visits[at].byte)
    at = visits[at].previous
  }

  bytes.reverse()
  bytes.into_text() else panic("a code is made of whole fields")
}
