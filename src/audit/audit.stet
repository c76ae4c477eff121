// Follows two readings of the same bytes through a scheme, until they differ and can both end. Such
// a code is a *double*. Read the audit's parts in this order.
//
// First, graph/ spells the scheme out as a graph in which each split of a code is a path.
// - automaton is that graph, with *states* where fields start, and builder makes it.
// - pieces spells out what one field may hold, as *nodes* and *edges*. States can share a piece.
// - stand_ins keeps the states few, by merging the texts that no later condition tells apart.
// - number_graph and thresholds do the like for the digits of a run whose number matters.
//
// Then this module searches the *pairs* of spots that two readings can be at, nearest first.
// - steps lists the pairs that one more byte leads to.
// - crossings is a shortcut. It goes through a shared table once, and keeps the result as *hops*.
// - lookout turns those hops into steps for one pair, and drops the ones that lead nowhere.
// - trails records the bytes of each step, from which the example is spelled out.
//
// Last, `Scheme.audit` has the parser confirm the example. Nothing in a module that ends in _proof
// runs: it shows that the module which it's named for loses no double.

import ./audit_proof {
  has_visits_for, improves, is_explored, is_explored_before, leads_to_double, some_visit_is_waiting,
}
import ./crossings { Crossings }
import ./graph/automaton { Automaton }
import ./lookout { steps_across }
import ./steps { Pair, Scratch, Step, is_double, list_steps, start }
import ./trails { Trail, Trails, empty_trail }

// The shortest way to a pair so far has `depth` bytes, and comes from the visit at `previous` by
// the trail.
pub data Visit { depth: u32, previous: u32, trail: Trail }

// Level n has the pairs that wait at a depth of n, with the positions of their visits.
pub data Queue { visits: Map<Pair, Visit>, levels: List<List<(Pair, u32)>> }

// Returns one of the shortest codes that split in two ways, if there is one.
pub fn shortest_double(automaton: Automaton) -> Text? {
  claim every size: Size {
    if leads_to_double(automaton, start, size) { result is some(code) and code.size <= size }
  }

  var crossings = Crossings(automaton), trails = Trails(), scratch = Scratch {}, depth: Size = 0
  var queue = Queue {
    visits: Map.of_pairs([(start, Visit { depth: 0, previous: 0, trail: empty_trail })]),
    levels: [[(start, 0)]],
  }

  while depth < queue.levels.size {
    invariant identical(crossings.automaton, automaton) and queue.visits.get(start)?.depth == 0
    invariant queue.has_waiting(depth) and is_explored_before(automaton, queue.visits, depth)

    prove every size: Size {
      if leads_to_double(automaton, start, size) { depth <= size }
    } by {
      some_visit_is_waiting(automaton, queue.visits, depth, start, size)
    }

    if explore(edit queue, edit crossings, edit trails, edit scratch, depth) is some(at) {
      return code_up_to(queue.visits, trails, at, depth)
    }

    depth += 1
  }

  prove every size: Size { not leads_to_double(automaton, start, size) } by {
    if leads_to_double(automaton, start, size) {
      some_visit_is_waiting(automaton, queue.visits, depth, start, size)
    }
  }

  none
}

// Queues all that follows one level. If that has a double, returns the position of its visit.
fn explore(
  edit queue: Queue,
  edit crossings: Crossings,
  edit trails: Trails,
  edit scratch: Scratch,
  depth: Size,
) -> u32? {
  spec automaton = old crossings.automaton
  proved require queue.has_waiting(depth) and depth < queue.levels.size
  claim identical(crossings.automaton, automaton) and queue.has_waiting(depth + 1)
  claim improves(queue.visits, old queue.visits, depth)
  claim result is not none or every pair, visit in queue.visits {
    if visit.depth == depth { is_explored(automaton, queue.visits, pair, depth) }
  }

  level = replace(edit queue.levels[depth], [])
  for done, (pair, at) in level {
    invariant identical(crossings.automaton, automaton) and queue.has_waiting(depth + 1)
    invariant every item in level[..done] { is_explored(automaton, queue.visits, item.0, depth) }

    if is_double(crossings.automaton, pair) { return at }
    if crossings.place_of(pair.first, pair.second) is some(place) {
      queue.add(steps_across(edit crossings, edit trails, edit scratch, pair, place), at, depth)
    } else {
      list_steps(crossings.automaton, pair, edit scratch)
      queue.add(scratch.steps, at, depth)
    }
  }

  none
}

// Each pair that's at least this deep is waiting in its level.
spec fn Queue.has_waiting(self, depth: Int) -> Bool {
  every pair, visit in @visits {
    if visit.depth >= depth {
      visit.depth < @levels.size and any item in @levels[visit.depth] { item.0 == pair }
    }
  }
}

// Queues each step from the visit at `previous` that reaches a pair sooner than before.
fn Queue.add(edit self, steps: [Step], previous: u32, depth: Size) {
  proved require @has_waiting(depth + 1)
  claim @has_waiting(depth + 1) and improves(@visits, old @visits, depth)
  claim has_visits_for(@visits, steps, depth)

  for done, step in steps {
    invariant @has_waiting(depth + 1) and improves(@visits, old @visits, depth)
    invariant has_visits_for(@visits, steps[..done], depth)

    visit = Visit { depth: u32(depth + step.size), previous, trail: step.trail }
    count = @visits.size
    at = @visits.position_or_insert(step.pair, visit)
    if at < count and @visits.value_at(at).depth <= visit.depth { continue }

    @visits.value_at(at) = visit
    @levels.grow_to(visit.depth + 1, [])
    @levels[visit.depth].push((step.pair, u32(at)))
  }
}

fn code_up_to(visits: Map<Pair, Visit>, trails: Trails, last: u32, depth: Size) -> Text {
  claim result.size == depth

  var bytes = List<u8>(), left = u32(depth), at = last
  while left > 0 {
    invariant bytes.size + left == depth

    visit = visits.value_at(at)
    at = visit.previous
    size = left - visits.value_at(at).depth
    trails.spell_backward(visit.trail, size, edit bytes)
    left -= size
  }

  bytes.reverse()
  bytes.into_text() else panic("a code is made of whole fields")
}
