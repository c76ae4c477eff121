// Follows two readings of the same bytes through a scheme, until they differ and can both end.

import ./automaton { Automaton, Move, Spot }
import ./crossings { Crossings, Hop, Place }
import ./doubles {
  are_steps, has_joint_step, has_steps, hops_go_on, improves, is_explored, is_explored_before,
  is_pair_of, is_stuck, leads_to_double, setting_of, some_step_goes_on, some_visit_is_waiting,
  takes_hops,
}
import ./hops { is_place_of, leads_from }

// These only affect the audit's speed. Most readings that part ways do so within a few bytes, and a
// step costs about as much as queueing this many hops.
const steps_to_look_ahead = 32
const hops_per_spare_step = 16

// Two readings differ once they've given some byte to different fields.
pub data Pair { first: Spot, second: Spot, differs: Bool }

// It doesn't matter which reading is which, so a pair is kept in one order.
fn Pair.new(one: Spot, other: Spot, differs: Bool) -> Pair {
  claim is_pair_of(result, one, other, differs)

  if one.state < other.state or (one.state == other.state and one.node <= other.node) {
    Pair { first: one, second: other, differs }
  } else {
    Pair { first: other, second: one, differs }
  }
}

// Leads to a pair by `size` bytes, the last of which has the link `last`.
pub data Step { pair: Pair, size: u32, last: u32 } where size > 0

// The shortest way to a pair so far has `depth` bytes, and comes from the visit at `previous`.
pub data Visit { depth: u32, previous: u32, last: u32 }

pub const start = Pair {
  first: Spot { state: 0, node: 0 },
  second: Spot { state: 0, node: 0 },
  differs: false,
}

// Level n has the pairs that wait at a depth of n, with the positions of their visits.
pub data Queue { visits: Map<Pair, Visit>, levels: List<List<(Pair, u32)>> }

// Lists that are used again for each pair, since making them would be much of the audit's work.
data Scratch { ones: List<Move> = [], others: List<Move> = [], steps: List<Step> = [] }

// Returns one of the shortest codes that split in two ways, if there is one.
pub fn shortest_double(automaton: Automaton) -> Text? {
  claim every size: Size {
    if leads_to_double(automaton, start, size) { result is some(code) and code.size <= size }
  }

  var crossings = Crossings(automaton), scratch = Scratch {}, depth: Size = 0
  var queue = Queue {
    visits: Map.of_pairs([(start, Visit { depth: 0, previous: 0, last: 0 })]),
    levels: [[(start, 0)]],
  }

  while depth < queue.levels.size {
    invariant identical(crossings.automaton, automaton) and queue.visits.get(start)?.depth == 0
    invariant queue.has_waiting(depth) and is_explored_before(automaton, queue.visits, depth)

    prove every size: Size {
      if leads_to_double(automaton, start, size) { depth <= size }
    } by {
      some_visit_is_waiting(automaton, queue.visits, depth, start, size)
    }

    if explore(edit queue, edit crossings, edit scratch, depth) is some(at) {
      return code_up_to(queue.visits, crossings, at, depth)
    }

    depth += 1
  }

  prove every size: Size { not leads_to_double(automaton, start, size) } by {
    if leads_to_double(automaton, start, size) {
      some_visit_is_waiting(automaton, queue.visits, depth, start, size)
    }
  }

  none
}

// Queues all that follows one level. If that has a double, returns the position of its visit.
fn explore(
  edit queue: Queue,
  edit crossings: Crossings,
  edit scratch: Scratch,
  depth: Size,
) -> u32? {
  spec automaton = old crossings.automaton
  proved require queue.has_waiting(depth) and depth < queue.levels.size
  claim identical(crossings.automaton, automaton) and queue.has_waiting(depth + 1)
  claim improves(queue.visits, old queue.visits, depth)
  claim result is not none or every pair, visit in queue.visits {
    if visit.depth == depth { is_explored(automaton, queue.visits, pair, depth) }
  }

  level = replace(edit queue.levels[depth], [])
  for done, (pair, at) in level {
    invariant identical(crossings.automaton, automaton) and queue.has_waiting(depth + 1)
    invariant improves(queue.visits, old queue.visits, depth)
    invariant every item in level[..done] { is_explored(automaton, queue.visits, item.0, depth) }

    if is_double(crossings.automaton, pair) { return at }
    if crossings.place_of(pair.first, pair.second) is some(place) {
      queue.add(steps_across(edit crossings, edit scratch, pair, place), at, depth)
    } else {
      list_steps(crossings.automaton, pair, edit scratch)
      queue.add(scratch.steps, at, depth)
    }
  }

  none
}

fn is_double(automaton: Automaton, pair: Pair) -> Bool {
  claim result or not leads_to_double(automaton, pair, 0)

  pair.differs and automaton.can_end(pair.first) and automaton.can_end(pair.second)
}

// Each pair that's at least this deep is waiting in its level.
spec fn Queue.has_waiting(self, depth: Int) -> Bool {
  every pair, visit in @visits {
    if visit.depth >= depth {
      visit.depth < @levels.size and any item in @levels[visit.depth] { item.0 == pair }
    }
  }
}

// Queues each step from the visit at `previous` that reaches a pair sooner than before.
fn Queue.add(edit self, steps: [Step], previous: u32, depth: Size) {
  proved require @has_waiting(depth + 1)
  claim @has_waiting(depth + 1) and improves(@visits, old @visits, depth)
  claim has_steps(@visits, steps, depth)

  for done, step in steps {
    invariant @has_waiting(depth + 1) and improves(@visits, old @visits, depth)
    invariant has_steps(@visits, steps[..done], depth)

    visit = Visit { depth: u32(depth + step.size), previous, last: step.last }
    count = @visits.size
    at = @visits.position_or_insert(step.pair, visit)
    if at < count and @visits.value_at(at).depth <= visit.depth { continue }

    @visits.value_at(at) = visit
    @levels.grow_to(visit.depth + 1, [])
    @levels[visit.depth].push((step.pair, u32(at)))
  }
}

// Returns the steps that lead from a pair in a shared table to the end of either reading's field.
fn steps_across(
  edit crossings: Crossings,
  edit scratch: Scratch,
  pair: Pair,
  place: Place,
) -> List<Step> {
  spec automaton = old crossings.automaton
  proved require is_place_of(crossings.automaton, pair.first, pair.second, place)
  claim identical(crossings.automaton, automaton) and are_steps(automaton, pair, result)

  hops = crossings.hops_from(place)
  states = crossings.automaton.states
  differs = pair.differs or states[pair.first.state].field != states[pair.second.state].field
  steps = hop_steps(crossings.automaton, Pair { ..pair, differs }, hops, edit scratch)
  proof hops_go_on(automaton, pair, place, differs, hops, steps)
  steps
}

fn hop_steps(automaton: Automaton, pair: Pair, hops: [Hop], edit scratch: Scratch) -> List<Step> {
  claim takes_hops(automaton, pair, hops, result)

  var steps = List<Step>(), stuck = Set<Pair>(), spare = hops.size / hops_per_spare_step
  for at, hop in hops {
    invariant takes_hops(automaton, pair, hops[..at], steps)
    invariant every known in stuck { is_stuck(automaton, known) }

    next = pair_after(automaton, pair, hop)

    // Each code that begins another leaves one reading inside the table, and to queue all of those
    // for each state would take gigabytes. A look that rules nothing out is paid for from `spare`.
    if spare > 0 and (hop.first is :node(_) or hop.second is :node(_)) {
      given = min(spare, steps_to_look_ahead)
      var fuel = given
      if not may_go_on(automaton, next, edit stuck, edit fuel, edit scratch) { continue }
      spare -= given - fuel
    }

    steps.push(Step { pair: next, size: hop.size, last: hop.last })
  }

  steps
}

fn pair_after(automaton: Automaton, pair: Pair, hop: Hop) -> Pair {
  claim every left: Size {
    if leads_from(automaton, setting_of(pair), hop.first, hop.second, left) {
      leads_to_double(automaton, result, left)
    }
  }

  one = automaton.spot_at(pair.first.state, hop.first)
  other = automaton.spot_at(pair.second.state, hop.second)
  Pair(one, other, pair.differs)
}

// Returns false if it takes only this many steps to show that the pair leads to no double.
// allow(deep-input): each level uses up some of the fuel, which starts small.
fn may_go_on(
  automaton: Automaton,
  pair: Pair,
  edit stuck: Set<Pair>,
  edit fuel: Int,
  edit scratch: Scratch,
) -> Bool {
  proved require every known in stuck { is_stuck(automaton, known) }
  claim every known in stuck { is_stuck(automaton, known) }
  claim result or is_stuck(automaton, pair)
  claim fuel <= old fuel
  decreases fuel

  if stuck.has(pair) { return false }
  if fuel <= 0 or is_double(automaton, pair) { return true }
  fuel -= 1
  list_steps(automaton, pair, edit scratch)
  steps = copy scratch.steps
  for at, step in steps {
    invariant fuel < old fuel and every done in steps[..at] { is_stuck(automaton, done.pair) }
    invariant every known in stuck { is_stuck(automaton, known) }

    if may_go_on(automaton, step.pair, edit stuck, edit fuel, edit scratch) { return true }
  }

  stuck.add(pair)
  false
}

// Lists each pair that one more byte leads to.
fn list_steps(automaton: Automaton, pair: Pair, edit scratch: Scratch) {
  claim are_steps(automaton, pair, scratch.steps)

  automaton.list_moves(pair.first, edit scratch.ones)
  automaton.list_moves(pair.second, edit scratch.others)
  join(scratch.ones, scratch.others, pair.differs, edit scratch.steps)
  proof some_step_goes_on(automaton, pair, scratch.ones, scratch.others, scratch.steps)
}

fn join(ones: [Move], others: [Move], differs: Bool, edit steps: List<Step>) {
  claim every one in ones {
    every other in others { has_joint_step(steps, one, other, differs) }
  }

  // Two readings at one spot have the same moves, and it doesn't matter which makes which.
  is_mirrored = ones == others
  steps.clear()
  for at, one in ones {
    for other in others[if is_mirrored { at } else { 0 }..] {
      byte = max(one.low, other.low)
      if byte > min(one.high, other.high) { continue }

      pair = Pair(one.to, other.to, differs or one.field != other.field)
      steps.push(Step { pair, size: 1, last: byte })
    }
  }
}

fn code_up_to(visits: Map<Pair, Visit>, crossings: Crossings, last: u32, depth: Size) -> Text {
  claim result.size == depth

  var bytes = List<u8>(), left = u32(depth), at = last
  while left > 0 {
    invariant bytes.size + left == depth

    visit = visits.value_at(at)
    at = visit.previous
    size = left - visits.value_at(at).depth
    crossings.add_backward(edit bytes, size, visit.last)
    left -= size
  }

  bytes.reverse()
  bytes.into_text() else panic("a code is made of whole fields")
}
