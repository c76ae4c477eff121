// Why the audit's search finds a shortest code with two splits, whenever there is one.

import ../description/fields { Field }
import ../spec/rules { is_split }
import ./audit { Visit }
import ./crossings { Hop, Place }
import ./crossings_proof {
  Setting, are_hops, differ_at, fits, is_place_of, leads_from, will_differ,
}
import ./graph/automaton { Automaton, Move, Spot }
import ./graph/automaton_proof { Split, cuts_rise, each_first_step }
import ./steps { Pair, Step, finish, start }

// From this pair, two different splits of one code can each read its last `left` bytes and end.
pub spec fn leads_to_double(automaton: Automaton, pair: Pair, left: Int) -> Bool {
  (pair == finish and left == 0)
    or leads_from(
      automaton,
      setting_of(pair),
      :node(pair.first.node),
      :node(pair.second.node),
      left,
    )
}

pub spec fn setting_of(pair: Pair) -> Setting {
  Setting { first: pair.first.state, second: pair.second.state, differs: pair.differs }
}

pub proof fn two_splits_are_a_double(fields: [Field], automaton: Automaton, a: Split, b: Split) {
  require a.code == b.code and a.cuts != b.cuts
  require is_split(fields, a.code, a.cuts, :aside) and automaton.reads(start.first, a, 0)
  require is_split(fields, b.code, b.cuts, :aside) and automaton.reads(start.second, b, 0)
  claim leads_to_double(automaton, start, a.code.size)

  cuts_rise(fields, a.code, a.cuts)
  cuts_rise(fields, b.code, b.cuts)
  prove every index in 0..a.cuts.size {
    if a.cuts[index] != b.cuts[index] { will_differ(a, b, 0, false) }
  } by {
    prove differ_at(a.cuts, b.cuts, min(a.cuts[index], b.cuts[index]))
  }
}

pub spec fn is_pair_of(pair: Pair, one: Spot, other: Spot, differs: Bool) -> Bool {
  pair.differs == differs
    and ((pair.first == one and pair.second == other)
      or (pair.first == other and pair.second == one))
}

// One of the steps is on the way to a double that has at most `total` bytes left, with its own.
pub spec fn has_step(automaton: Automaton, steps: [Step], total: Int) -> Bool {
  any step in steps {
    any left: Size {
      step.size + left <= total and leads_to_double(automaton, step.pair, left)
    }
  }
}

// A double that goes on from this pair can do as well by one of the steps.
pub spec fn are_steps(automaton: Automaton, pair: Pair, steps: [Step]) -> Bool {
  every left: Size {
    if left > 0 and leads_to_double(automaton, pair, left) { has_step(automaton, steps, left) }
  }
}

// If the two moves have a byte in common, the pair that they lead to is among the steps.
pub spec fn has_joint_step(steps: [Step], one: Move, other: Move, differs: Bool) -> Bool {
  not one.span.overlaps(other.span) or any step in steps {
    step.size == 1 and is_pair_of(step.pair, one.to, other.to, differs or one.field != other.field)
  }
}

pub proof fn some_step_goes_on(
  automaton: Automaton,
  pair: Pair,
  ones: [Move],
  others: [Move],
  steps: [Step],
) {
  require automaton.lists_moves(ones, pair.first) and automaton.lists_moves(others, pair.second)
  require every one in ones {
    every other in others { has_joint_step(steps, one, other, pair.differs) }
  }

  claim are_steps(automaton, pair, steps)

  prove every left: Size {
    if left > 0 and leads_to_double(automaton, pair, left) {
      any step in steps {
        step.size == 1 and leads_to_double(automaton, step.pair, left - 1)
      }
    }
  }
}

// Each of the pair's hops that's on the way to a double has a step that does as well.
spec fn takes_hops(automaton: Automaton, pair: Pair, hops: [Hop], steps: [Step]) -> Bool {
  every hop in hops {
    every left: Size {
      if leads_from(automaton, setting_of(pair), hop.first, hop.second, left) {
        has_step(automaton, steps, hop.size + left)
      }
    }
  }
}

pub proof fn hops_go_on(
  automaton: Automaton,
  pair: Pair,
  place: Place,
  differs: Bool,
  hops: [Hop],
  steps: [Step],
) {
  spec apart = Pair { ..pair, differs }

  require is_place_of(automaton, pair.first, pair.second, place)
    and are_hops(automaton, place, hops)
  require fits(automaton, setting_of(apart), place) and (differs or not pair.differs)
  require takes_hops(automaton, apart, hops, steps)

  claim are_steps(automaton, pair, steps)

  each_first_step(automaton, pair.first.state, pair.first.node)
  each_first_step(automaton, pair.second.state, pair.second.node)
}

// Each pair is reached at least as soon as it was, and nothing has changed up to `depth`.
pub spec fn improves(visits: Map<Pair, Visit>, before: Map<Pair, Visit>, depth: Size) -> Bool {
  (every pair, visit in before { visits.get(pair) is some(now) and now.depth <= visit.depth })
    and every pair, visit in visits { visit.depth > depth or before.get(pair) == visit }
}

// Each step's pair is reached at least as soon as by that step from this depth.
pub spec fn has_visits_for(visits: Map<Pair, Visit>, steps: [Step], depth: Size) -> Bool {
  every step in steps {
    visits.get(step.pair) is some(visit) and visit.depth <= depth + step.size
  }
}

// If this pair is on the way to a double, then one that's nearer to a double has been reached in
// time.
pub spec fn is_explored(
  automaton: Automaton,
  visits: Map<Pair, Visit>,
  pair: Pair,
  depth: Size,
) -> Bool {
  every left: Size {
    if leads_to_double(automaton, pair, left) {
      any next, visit in visits {
        any rest in 0..left {
          visit.depth + rest <= depth + left and leads_to_double(automaton, next, rest)
        }
      }
    }
  }
}

pub spec fn is_explored_before(
  automaton: Automaton,
  visits: Map<Pair, Visit>,
  depth: Size,
) -> Bool {
  every pair, visit in visits {
    if visit.depth < depth { is_explored(automaton, visits, pair, visit.depth) }
  }
}

// The way to a double can't end among the explored visits, so it passes one that's still waiting.
pub proof fn some_visit_is_waiting(
  automaton: Automaton,
  visits: Map<Pair, Visit>,
  depth: Size,
  pair: Pair,
  left: Size,
) {
  require is_explored_before(automaton, visits, depth)
  require visits.has(pair) and leads_to_double(automaton, pair, left)
  claim depth <= visits[pair].depth + left and any _, visit in visits { visit.depth >= depth }
  decreases left

  if visits[pair].depth < depth {
    prove every next, visit in visits {
      every rest in 0..left {
        if leads_to_double(automaton, next, rest) {
          depth <= visit.depth + rest and any _, later in visits { later.depth >= depth }
        }
      }
    } by {
      some_visit_is_waiting(automaton, visits, depth, next, rest)
    }
  }
}
