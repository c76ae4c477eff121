// Why a run's number graph misses nothing: all that the run may hold leads to an ending that no
// condition can tell apart from it. Nothing here runs.

import /src/description/conditions { Condition }
import /src/description/fields { Field, Run }
import /src/description/ranges { Range }
import /src/spec/rules { are_digits, is_within, keeps_to, number_in }
import ./number_graph { Counter, NumberGraph, Place, Step }
import ./stand_ins { is_used, look_alike }

// If the field is a run of digits, this is a graph for it, or else no condition asks for its
// number.
pub spec fn is_graph_for(numbers: NumberGraph?, fields: [Field], field: Field) -> Bool {
  :digits(run) = field.content else return true
  graph = numbers else return has_all_asked([], fields, field.name)
  every text: List<u8> {
    if may_hold(run, field.range, text) { ends_alike(graph, fields, field.name, text) }
  }
}

pub spec fn may_hold(run: Run, range: Range?, text: [u8]) -> Bool {
  text.size > 0
    and run.shortest <= text.size <= run.longest
    and are_digits(text)
    and keeps_to(range, text)
}

// No condition asks the named field about any range but these.
pub spec fn has_all_asked(asked: [Range], fields: [Field], name: Str) -> Bool {
  every condition: Condition {
    if is_used(fields, condition) and condition.field == name and condition.range is some(range) {
      asked.has(range)
    }
  }
}

pub spec fn ends_alike(graph: NumberGraph, fields: [Field], name: Str, text: [u8]) -> Bool {
  any to in 0..graph.places.size {
    place = graph.places[to]
    leads_to(graph.steps, text, to)
      and place.most == 0
      and look_alike(fields, name, text, signed_decimal(place.number))
  }
}

pub spec fn ends_in_same_ranges(graph: NumberGraph, asked: [Range], text: [u8]) -> Bool {
  any to in 0..graph.places.size {
    leads_to(graph.steps, text, to) and is_ending_for(graph.places[to], asked, text)
  }
}

spec fn is_ending_for(place: Place, asked: [Range], text: [u8]) -> Bool {
  place.most == 0 and place.number >= 0 and every range in asked {
    is_within(range, text) == (range.least <= place.number <= range.greatest)
  }
}

// The text leads from the first place to this one.
pub spec fn leads_to(steps: [Step], text: [u8], to: Size) -> Bool {
  if text.size == 0 { return to == 0 }
  to > 0 and any from: Size {
    can_step(steps, from, text[text.size - 1], to) and leads_to(steps, text[..text.size - 1], from)
  }
}

pub spec fn can_step(steps: [Step], from: Size, digit: u8, to: Size) -> Bool {
  any step in steps {
    step.from == from and step.low <= digit <= step.high and step.to == to
  }
}

pub spec fn has_move(graph: NumberGraph, from: Size, digit: u8, place: Place) -> Bool {
  any to in 1..graph.places.size {
    graph.places[to] == place and can_step(graph.steps, from, digit, to)
  }
}

// The graph has lost no place or step.
pub spec fn keeps_steps(before: NumberGraph, after: NumberGraph) -> Bool {
  before.places.is_prefix_of(after.places) and has_steps_of(after.steps, before.steps)
}

pub spec fn has_steps_of(after: [Step], before: [Step]) -> Bool {
  every from: Size {
    every digit: u8 {
      every to: Size {
        if can_step(before, from, digit, to) { can_step(after, from, digit, to) }
      }
    }
  }
}

// The text is in the run's range, and the place may stand for its first `count` digits.
pub spec fn tracks(counter: Counter, place: Place, text: [u8], count: Int) -> Bool {
  opaque

  left = text.size - count
  0 <= count <= text.size
    and are_digits(text)
    and keeps_to(counter.range, text)
    and if counter.range is some(range) { counter.thresholds.mark_off(range) } else { true }
    and place.fewest <= left <= place.most
    and (left > 0 or place.most == 0)
    and counter.thresholds.may_round(number_in(text[..count]), place.number, left)
}

// A threshold between the two longer numbers would put a tenth of itself between the shorter ones.
pub proof fn next_digit_is_tracked(counter: Counter, place: Place, text: [u8], count: Int) {
  require 0 <= count < text.size and tracks(counter, place, text, count)
  claim counter.thresholds.may_round(
    number_in(text[..count + 1]),
    place.number * 10 + (text[count] - '0'),
    text.size - count - 1,
  )
}

// Whatever the place at `from` tracks, its next digit leads to a place that tracks it too.
pub spec fn goes_on(counter: Counter, graph: NumberGraph, from: Size) -> Bool {
  opaque

  from < graph.places.size and every text: List<u8> {
    every count in 0..text.size {
      if tracks(counter, graph.places[from], text, count) {
        any next: Place {
          has_move(graph, from, text[count], next) and tracks(counter, next, text, count + 1)
        }
      }
    }
  }
}

proof fn beginning_is_tracked(counter: Counter, graph: NumberGraph, text: List<u8>, count: Int) {
  require every from in 0..graph.places.size { goes_on(counter, graph, from) }
  require graph.places.size > 0 and tracks(counter, graph.places[0], text, 0)
  require 0 <= count <= text.size
  claim is_tracked(counter, graph, text, count)
  decreases count

  if count > 0 {
    beginning_is_tracked(counter, graph, text, count - 1)

    // The place that the digits before this one lead to has a move for it.
    prove every from in 0..graph.places.size {
      if leads_to(graph.steps, text[..count - 1], from)
          and tracks(counter, graph.places[from], text, count - 1) {
        is_tracked(counter, graph, text, count)
      }
    } by {
      prove any next: Place {
        has_move(graph, from, text[count - 1], next) and tracks(counter, next, text, count)
      }
    }
  }
}

spec fn is_tracked(counter: Counter, graph: NumberGraph, text: [u8], count: Int) -> Bool {
  0 <= count <= text.size and any to in 0..graph.places.size {
    leads_to(graph.steps, text[..count], to) and tracks(counter, graph.places[to], text, count)
  }
}

pub proof fn tracked_text_ends(
  counter: Counter,
  graph: NumberGraph,
  asked: [Range],
  text: List<u8>,
) {
  require every from in 0..graph.places.size { goes_on(counter, graph, from) }
  require graph.places.size > 0 and tracks(counter, graph.places[0], text, 0)
  require text.size > 0 and every range in asked { counter.thresholds.mark_off(range) }
  claim ends_in_same_ranges(graph, asked, text)

  beginning_is_tracked(counter, graph, text, text.size)
}
