// Where two readings of the same bytes can be, and where one more byte takes them.

import ./audit_proof { are_steps, has_joint_step, is_pair_of, leads_to_double, some_step_goes_on }
import ./graph/automaton { Automaton, Move, Spot }
import ./trails { Trail }

// Two readings differ once they've given some byte to different fields.
pub data Pair { first: Spot, second: Spot, differs: Bool }

// It doesn't matter which reading is which, so a pair is kept in one order.
pub fn Pair.new(one: Spot, other: Spot, differs: Bool) -> Pair {
  claim is_pair_of(result, one, other, differs)

  if one.state < other.state or (one.state == other.state and one.node <= other.node) {
    Pair { first: one, second: other, differs }
  } else {
    Pair { first: other, second: one, differs }
  }
}

// Leads to a pair by the trail's `size` bytes.
pub data Step { pair: Pair, size: u32, trail: Trail } where size > 0

pub const start = Pair {
  first: Spot { state: 0, node: 0 },
  second: Spot { state: 0, node: 0 },
  differs: false,
}

// Stands for any pair whose readings differ and can both end. No graph has this many states.
pub const finish = Pair {
  first: Spot { state: u32.max_value(), node: 0 },
  second: Spot { state: u32.max_value(), node: 0 },
  differs: true,
}

// Lists that are used again for each pair, since making them would be much of the audit's work.
pub data Scratch { ones: List<Move> = [], others: List<Move> = [], steps: List<Step> = [] }

pub fn is_double(automaton: Automaton, pair: Pair) -> Bool {
  claim result or not leads_to_double(automaton, pair, 0)

  pair.differs
    and (pair == finish or (automaton.can_end(pair.first) and automaton.can_end(pair.second)))
}

// Lists each pair that one more byte leads to.
pub fn list_steps(automaton: Automaton, pair: Pair, edit scratch: Scratch) {
  claim are_steps(automaton, pair, scratch.steps)

  automaton.list_moves(pair.first, edit scratch.ones)
  automaton.list_moves(pair.second, edit scratch.others)
  join(scratch.ones, scratch.others, pair.differs, edit scratch.steps)
  proof some_step_goes_on(automaton, pair, scratch.ones, scratch.others, scratch.steps)
}

fn join(ones: [Move], others: [Move], differs: Bool, edit steps: List<Step>) {
  claim every one in ones {
    every other in others { has_joint_step(steps, one, other, differs) }
  }

  // Two readings at one spot have the same moves, and it doesn't matter which makes which.
  is_mirrored = ones == others
  steps.clear()
  for at, one in ones {
    for other in others[if is_mirrored { at } else { 0 }..] {
      byte = one.span.common_byte(other.span) else continue
      pair = Pair(one.to, other.to, differs or one.field != other.field)
      steps.push(Step { pair, size: 1, trail: Trail.of(byte) })
    }
  }
}
