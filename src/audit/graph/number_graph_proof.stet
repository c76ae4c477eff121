// Why a run's number graph misses nothing: all that the run may hold leads to an ending that no
// condition can tell apart from it. Nothing here runs.

import ../../description/conditions { Condition }
import ../../description/fields { Field, Run }
import ../../description/ranges { Range }
import ../../spec/rules { are_digits, is_within, keeps_to, number_in }
import ./number_graph { Arc, Counter, NumberGraph, Stage }
import ./stand_ins { is_used, look_alike }

// If the field is a run of digits, this is a graph for it, or else no condition asks for its
// number.
pub spec fn is_graph_for(numbers: NumberGraph?, fields: [Field], field: Field) -> Bool {
  :digits(run) = field.content else return true
  graph = numbers else return has_all_asked([], fields, field.name)
  every text: List<u8> {
    if may_hold(run, field.range, text) { ends_alike(graph, fields, field.name, text) }
  }
}

pub spec fn may_hold(run: Run, range: Range?, text: [u8]) -> Bool {
  text.size > 0
    and run.shortest <= text.size <= run.longest
    and are_digits(text)
    and keeps_to(range, text)
}

// No condition asks the named field about any range but these.
pub spec fn has_all_asked(asked: [Range], fields: [Field], name: Str) -> Bool {
  every condition: Condition {
    if is_used(fields, condition) and condition.field == name and condition.range is some(range) {
      asked.has(range)
    }
  }
}

pub spec fn ends_alike(graph: NumberGraph, fields: [Field], name: Str, text: [u8]) -> Bool {
  any to in 0..graph.stages.size {
    stage = graph.stages[to]
    leads_to(graph.arcs, text, to)
      and stage.most == 0
      and look_alike(fields, name, text, signed_decimal(stage.number))
  }
}

pub spec fn ends_in_same_ranges(graph: NumberGraph, asked: [Range], text: [u8]) -> Bool {
  any to in 0..graph.stages.size {
    leads_to(graph.arcs, text, to) and is_ending_for(graph.stages[to], asked, text)
  }
}

spec fn is_ending_for(stage: Stage, asked: [Range], text: [u8]) -> Bool {
  stage.most == 0 and stage.number >= 0 and every range in asked {
    is_within(range, text) == (range.least <= stage.number <= range.greatest)
  }
}

// The text leads from the first stage to this one.
pub spec fn leads_to(arcs: [Arc], text: [u8], to: Size) -> Bool {
  if text.size == 0 { return to == 0 }
  to > 0 and any from: Size {
    has_arc(arcs, from, text[text.size - 1], to) and leads_to(arcs, text[..text.size - 1], from)
  }
}

pub spec fn has_arc(arcs: [Arc], from: Size, digit: u8, to: Size) -> Bool {
  any arc in arcs {
    arc.from == from and arc.low <= digit <= arc.high and arc.to == to
  }
}

pub spec fn has_move(graph: NumberGraph, from: Size, digit: u8, stage: Stage) -> Bool {
  any to in 1..graph.stages.size {
    graph.stages[to] == stage and has_arc(graph.arcs, from, digit, to)
  }
}

// The graph has lost no stage or arc.
pub spec fn keeps_arcs(before: NumberGraph, after: NumberGraph) -> Bool {
  before.stages.is_prefix_of(after.stages) and has_arcs_of(after.arcs, before.arcs)
}

pub spec fn has_arcs_of(after: [Arc], before: [Arc]) -> Bool {
  every from: Size {
    every digit: u8 {
      every to: Size {
        if has_arc(before, from, digit, to) { has_arc(after, from, digit, to) }
      }
    }
  }
}

// The text is in the run's range, and the stage may stand for its first `count` digits.
pub spec fn tracks(counter: Counter, stage: Stage, text: [u8], count: Int) -> Bool {
  opaque

  left = text.size - count
  0 <= count <= text.size
    and are_digits(text)
    and keeps_to(counter.range, text)
    and if counter.range is some(range) { counter.thresholds.mark_off(range) } else { true }
    and stage.fewest <= left <= stage.most
    and (left > 0 or stage.most == 0)
    and counter.thresholds.may_round(number_in(text[..count]), stage.number, left)
}

// A threshold between the two longer numbers would put a tenth of itself between the shorter ones.
pub proof fn next_digit_is_tracked(counter: Counter, stage: Stage, text: [u8], count: Int) {
  require 0 <= count < text.size and tracks(counter, stage, text, count)
  claim counter.thresholds.may_round(
    number_in(text[..count + 1]),
    stage.number * 10 + (text[count] - '0'),
    text.size - count - 1,
  )
}

// Whatever the stage at `from` tracks, its next digit leads to a stage that tracks it too.
pub spec fn keeps_track(counter: Counter, graph: NumberGraph, from: Size) -> Bool {
  opaque

  from < graph.stages.size and every text: List<u8> {
    every count in 0..text.size {
      if tracks(counter, graph.stages[from], text, count) {
        any next: Stage {
          has_move(graph, from, text[count], next) and tracks(counter, next, text, count + 1)
        }
      }
    }
  }
}

proof fn beginning_is_tracked(counter: Counter, graph: NumberGraph, text: List<u8>, count: Int) {
  require every from in 0..graph.stages.size { keeps_track(counter, graph, from) }
  require graph.stages.size > 0 and tracks(counter, graph.stages[0], text, 0)
  require 0 <= count <= text.size
  claim is_tracked(counter, graph, text, count)
  decreases count

  if count > 0 {
    beginning_is_tracked(counter, graph, text, count - 1)

    // The stage that the digits before this one lead to has a move for it.
    prove every from in 0..graph.stages.size {
      if leads_to(graph.arcs, text[..count - 1], from)
          and tracks(counter, graph.stages[from], text, count - 1) {
        is_tracked(counter, graph, text, count)
      }
    } by {
      prove any next: Stage {
        has_move(graph, from, text[count - 1], next) and tracks(counter, next, text, count)
      }
    }
  }
}

spec fn is_tracked(counter: Counter, graph: NumberGraph, text: [u8], count: Int) -> Bool {
  0 <= count <= text.size and any to in 0..graph.stages.size {
    leads_to(graph.arcs, text[..count], to) and tracks(counter, graph.stages[to], text, count)
  }
}

pub proof fn tracked_text_ends(
  counter: Counter,
  graph: NumberGraph,
  asked: [Range],
  text: List<u8>,
) {
  require every from in 0..graph.stages.size { keeps_track(counter, graph, from) }
  require graph.stages.size > 0 and tracks(counter, graph.stages[0], text, 0)
  require text.size > 0 and every range in asked { counter.thresholds.mark_off(range) }
  claim ends_in_same_ranges(graph, asked, text)

  beginning_is_tracked(counter, graph, text, text.size)
}
