// Turns the hops across a shared table into steps. Each code that begins another has a hop that
// leaves one reading inside the table, and to queue all of those for each state would take
// gigabytes. So this looks a few bytes past such a hop, which mostly shows that it isn't needed.

import ./audit_proof { are_steps, has_step, hops_go_on, leads_to_double, setting_of }
import ./crossings { Crossings, Hop, Place }
import ./crossings_proof { is_place_of, leads_from }
import ./graph/automaton { Automaton }
import ./steps { Pair, Scratch, Step, finish, is_double, list_steps }
import ./trails { Trail, Trails }

// These only affect the audit's speed. Most readings that part ways do so within a few bytes, and a
// step costs about as much as queueing this many hops.
const steps_to_look_ahead = 32
const hops_per_spare_step = 16

// A double that's `size` bytes away: those of a hop's trail, and then the tail.
data Double { size: u32, trail: Trail, tail: List<u8> }

// A step is needless if it leads to no double that's nearer than the nearest one seen.
type Verdict = needless | may_be_needed

type Lookout {
  nearest: Double? = none,
  // The pairs that aren't needed if they're this many bytes away.
  needless: Set<(Pair, u32)> = Set(),
  // The steps that the current look may still take, and the bytes that it has taken.
  fuel: Int = 0,
  tail: List<u8> = [],
}

// Returns the steps that lead from a pair in a shared table to the end of either reading's field.
pub fn steps_across(
  edit crossings: Crossings,
  edit trails: Trails,
  edit scratch: Scratch,
  pair: Pair,
  place: Place,
) -> List<Step> {
  spec automaton = old crossings.automaton
  proved require is_place_of(crossings.automaton, pair.first, pair.second, place)
  claim identical(crossings.automaton, automaton) and are_steps(automaton, pair, result)

  hops = crossings.hops_from(place, edit trails)
  states = crossings.automaton.states
  differs = pair.differs or states[pair.first.state].field != states[pair.second.state].field
  var lookout = Lookout {}
  var steps = lookout.sift(crossings.automaton, Pair { ..pair, differs }, hops, edit scratch)
  if lookout.nearest is some(double) {
    var trail = double.trail
    for byte in double.tail { trail = trails.add(trail, byte) }
    steps.push(Step { pair: finish, size: double.size, trail })
  }

  proof hops_go_on(automaton, pair, place, differs, hops, steps)
  steps
}

// Returns a step for each hop that may lead to a double that's nearer than any that it sees.
fn Lookout.sift(
  edit self,
  automaton: Automaton,
  pair: Pair,
  hops: [Hop],
  edit scratch: Scratch,
) -> List<Step> {
  proved require @is_right(automaton)
  claim @keeps_needed(automaton, pair, hops, result)

  var steps = List<Step>(), spare = hops.size / hops_per_spare_step
  for hop in hops {
    step = Step { pair: pair_after(automaton, pair, hop), size: hop.size, trail: hop.trail }
    if hop.first is :node(_) or hop.second is :node(_) {
      given = min(spare, steps_to_look_ahead)
      @fuel = given
      if @look_past(automaton, step, edit scratch) is :needless { continue }

      // Where readings stay side by side, looking ahead would only repeat the search's work.
      spare -= given
    }

    steps.push(step)
  }

  steps
}

fn pair_after(automaton: Automaton, pair: Pair, hop: Hop) -> Pair {
  claim every left: Size {
    if leads_from(automaton, setting_of(pair), hop.first, hop.second, left) {
      leads_to_double(automaton, result, left)
    }
  }

  one = automaton.spot_at(pair.first.state, hop.first)
  other = automaton.spot_at(pair.second.state, hop.second)
  Pair(one, other, pair.differs)
}

// Follows the step as far as the fuel lasts, and records any double that's the nearest so far.
// allow(deep-input): each level uses up some of the fuel, which starts small.
fn Lookout.look_past(
  edit self,
  automaton: Automaton,
  step: Step,
  edit scratch: Scratch,
) -> Verdict {
  proved require @is_right(automaton)
  claim @is_right(automaton) and @fuel <= old @fuel and @sees_as_near(old self)
  claim if result is :needless { @is_needless(automaton, step.pair, step.size) }
  decreases @fuel

  if @nearest is some(double) and double.size <= step.size { return :needless }
  if @needless.has((step.pair, step.size)) { return :needless }
  if is_double(automaton, step.pair) {
    @nearest = Double { size: step.size, trail: step.trail, tail: @tail }
    return :needless
  }

  if @fuel <= 0 { return :may_be_needed }
  @fuel -= 1
  list_steps(automaton, step.pair, edit scratch)
  next_steps = copy scratch.steps
  for at, next in next_steps {
    invariant @is_right(automaton) and @fuel < old @fuel and @sees_as_near(old self)
    invariant every done in next_steps[..at] {
      @is_needless(automaton, done.pair, step.size + done.size)
    }

    @tail.push(next.trail.only_byte())
    verdict = @look_past(
      automaton,
      Step { ..step, pair: next.pair, size: step.size + next.size },
      edit scratch,
    )
    _ = @tail.pop()
    if verdict is :may_be_needed { return :may_be_needed }
  }

  @needless.add((step.pair, step.size))
  :needless
}

spec fn Lookout.sees_within(self, size: Int) -> Bool {
  @nearest is some(double) and double.size <= size
}

spec fn Lookout.sees_as_near(self, before: Lookout) -> Bool {
  if before.nearest is some(double) { @sees_within(double.size) } else { true }
}

spec fn Lookout.is_needless(self, automaton: Automaton, pair: Pair, size: Int) -> Bool {
  every left: Size {
    if leads_to_double(automaton, pair, left) { @sees_within(size + left) }
  }
}

spec fn Lookout.is_right(self, automaton: Automaton) -> Bool {
  every known in @needless { @is_needless(automaton, known.0, known.1) }
}

// A hop that's on the way to a double has a step, unless a double that's as near has been seen.
spec fn Lookout.keeps_needed(
  self,
  automaton: Automaton,
  pair: Pair,
  hops: [Hop],
  steps: [Step],
) -> Bool {
  every hop in hops {
    every left: Size {
      if leads_from(automaton, setting_of(pair), hop.first, hop.second, left) {
        @sees_within(hop.size + left) or has_step(automaton, steps, hop.size + left)
      }
    }
  }
}
