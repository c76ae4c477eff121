// Why the audit's search finds a shortest code with two splits, whenever there is one.

import ./audit { Pair, Visit, start }
import ./automaton { Automaton }
import ./coverage { Split, cuts_rise, owns }
import ./fields { Field }
import ./rules { is_split }

// From this pair, two different splits of one code can each read its last `left` bytes and end.
pub spec fn leads_to_double(automaton: Automaton, pair: Pair, left: Int) -> Bool {
  opaque

  any a: Split {
    any b: Split { is_double(automaton, pair, a, b, a.code.size - left) }
  }
}

spec fn is_double(automaton: Automaton, pair: Pair, a: Split, b: Split, at: Int) -> Bool {
  a.code == b.code
    and 0 <= at <= a.code.size
    and automaton.reads(pair.first, a, at)
    and automaton.reads(pair.second, b, at)
    and (pair.differs or any later in at..a.code.size { differ_at(a.cuts, b.cuts, later) })
}

// No field gets this byte in both splits.
spec fn differ_at(a: [Size], b: [Size], at: Int) -> Bool {
  every field: Size { not (owns(a, field, at) and owns(b, field, at)) }
}

pub proof fn two_splits_are_a_double(fields: [Field], automaton: Automaton, a: Split, b: Split) {
  require a.code == b.code and a.cuts != b.cuts
  require is_split(fields, a.code, a.cuts, :aside) and automaton.reads(start.first, a, 0)
  require is_split(fields, b.code, b.cuts, :aside) and automaton.reads(start.second, b, 0)
  claim leads_to_double(automaton, start, a.code.size)

  cuts_rise(fields, a.code, a.cuts)
  cuts_rise(fields, b.code, b.cuts)
  prove every index in 0..a.cuts.size {
    if a.cuts[index] != b.cuts[index] { is_double(automaton, start, a, b, 0) }
  } by {
    prove differ_at(a.cuts, b.cuts, min(a.cuts[index], b.cuts[index]))
  }
}

// The visits are in breadth-first order, and none is more than one byte past the one at `at`.
pub spec fn is_in_order(visits: [Visit], at: Size) -> Bool {
  visits.size > 0 and visits[0].depth == 0 and every later, visit in visits {
    visit.depth <= later
      and (later == 0
        or (visit.previous < later and visit.depth == visits[visit.previous].depth + 1))
      and (every earlier in 0..later { visits[earlier].depth <= visit.depth })
      and (at >= visits.size or visit.depth <= visits[at].depth + 1)
  }
}

// If this visit is on the way to a double, then so is one that's at most a byte deeper.
pub spec fn is_explored(automaton: Automaton, visits: [Visit], at: Int) -> Bool {
  0 <= at < visits.size and every left: Size {
    if leads_to_double(automaton, visits[at].pair, left) {
      left > 0 and any next in visits {
        leads_to_double(automaton, next.pair, left - 1) and next.depth <= visits[at].depth + 1
      }
    }
  }
}

// The way to a double can't end among the explored visits, so it passes one that's still waiting.
pub proof fn some_visit_is_waiting(
  automaton: Automaton,
  visits: [Visit],
  at: Size,
  from: Size,
  left: Size,
) {
  require is_in_order(visits, at) and every done in 0..at { is_explored(automaton, visits, done) }
  require from < visits.size and leads_to_double(automaton, visits[from].pair, left)
  claim at < visits.size and visits[at].depth <= visits[from].depth + left
  decreases left

  if from < at {
    prove every next in 0..visits.size {
      if leads_to_double(automaton, visits[next].pair, left - 1) {
        at < visits.size and visits[at].depth <= visits[next].depth + left - 1
      }
    } by {
      some_visit_is_waiting(automaton, visits, at, next, left - 1)
    }
  }
}

// A right check digit is one of its check's symbols, so the audit covers every valid reading.
pub proof fn reading_is_a_split(fields: [Field], code: [u8], cuts: [Size]) {
  require is_split(fields, code, cuts, :enforced)
  claim is_split(fields, code, cuts, :aside)
}
