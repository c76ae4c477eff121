// Spells out a run of digits whose number matters, for the audit. Numbers that no range can tell
// apart share a stage, so the graph grows with the digits of a range's bounds, and not its width.

import ../../description/fields { Field, Run, all_digits }
import ../../description/ranges { Range }
import ../../spec/well_formed { is_well_formed }
import ./number_graph_proof {
  ends_in_same_ranges, has_all_asked, has_arc, has_arcs_of, has_move, is_graph_for, keeps_arcs,
  keeps_track, may_hold, next_digit_is_tracked, tracked_text_ends, tracks,
}
import ./thresholds { Thresholds }

// From `fewest` to `most` digits are still to come. `number` stands for those that have been read.
pub data Stage { fewest: Int, most: Int, number: i128 }

// If the run is over at this stage, returns a text that stands for what it held.
pub fn Stage.ending(self) -> Text? {
  if @most == 0 { "{@number}" } else { none }
}

// Any digit from `low` to `high` leads from one stage to another, by their positions.
pub data Arc { from: Size, low: u8, high: u8, to: Size }

// The run starts at the first stage, and no arc leads back there.
pub data NumberGraph { stages: List<Stage>, arcs: List<Arc> }

// Works out where each digit leads. With `is_endless`, the run may go on past its longest length.
pub data Counter { range: Range?, thresholds: Thresholds, is_endless: Bool }

// Returns a graph if the field is a run that has a range, or whose number a condition asks for.
pub fn graph_for(fields: [Field], index: Size, asked: [Range], horizon: Size) -> NumberGraph? {
  proved require is_well_formed(fields) and index < fields.size
  proved require has_all_asked(asked, fields, fields[index].name)
  claim is_graph_for(result, fields, fields[index])

  field = fields[index]
  :digits(run) = field.content else return none
  if field.range is none and asked.is_empty() { return none }

  NumberGraph(run, field.range, asked, has_far_limit(run, horizon))
}

// The audit sets such a run's limit aside, and lets it end in a loop.
pub fn has_far_limit(run: Run, horizon: Size) -> Bool { run.longest - run.shortest > horizon }

// `range` is the run's own, and `asked` has those that later conditions ask about.
pub fn NumberGraph.new(run: Run, range: Range?, asked: [Range], is_endless: Bool) -> NumberGraph {
  require 1 <= run.shortest <= run.longest
  claim every text: List<u8> {
    if may_hold(run, range, text) { ends_in_same_ranges(result, asked, text) }
  }

  var ranges = copy asked
  if range is some(own) { ranges.push(own) }
  counter = Counter { range, thresholds: Thresholds(ranges), is_endless }
  graph = counter.graph_from(Stage { fewest: run.shortest, most: run.longest, number: 0 })
  prove every text: List<u8> {
    if may_hold(run, range, text) { ends_in_same_ranges(graph, asked, text) }
  } by {
    tracked_text_ends(counter, graph, asked, text)
  }

  graph
}

fn Counter.graph_from(self, first: Stage) -> NumberGraph {
  claim result.stages.first() == first
  claim every from in 0..result.stages.size { keeps_track(self, result, from) }

  var graph = NumberGraph { stages: [first], arcs: [] }

  // The first stage is left out of these, so that a loop gets a stage of its own.
  var positions = Map<Stage, Size>(), from: Size = 0
  while from < graph.stages.size {
    invariant graph.stages.first() == first and are_positions(positions, graph.stages)

    add_moves(edit graph, edit positions, from, @moves_from(graph.stages[from]))

    from += 1
  }

  graph
}

fn add_moves(
  edit graph: NumberGraph,
  edit positions: Map<Stage, Size>,
  from: Size,
  moves: [(u8, Stage)],
) {
  proved require are_positions(positions, graph.stages)
  claim are_positions(positions, graph.stages) and keeps_arcs(old graph, graph)
  claim every move in moves { has_move(graph, from, move.0, move.1) }

  for (digit, stage) in moves {
    to = positions.get_or_insert(stage, graph.stages.size)
    if to == graph.stages.size { graph.stages.push(stage) }
    add_arc(edit graph.arcs, from, digit, to)
  }
}

spec fn are_positions(positions: Map<Stage, Size>, stages: [Stage]) -> Bool {
  stages.size > 0 and every stage, at in positions { 0 < at < stages.size and stages[at] == stage }
}

// Neighboring digits that lead to the same stage share an arc.
fn add_arc(edit arcs: List<Arc>, from: Size, digit: u8, to: Size) {
  claim has_arc(arcs, from, digit, to) and has_arcs_of(arcs, old arcs)

  if arcs.last() is some(last)
      and last.from == from
      and last.to == to
      and last.low <= digit == last.high + 1 {
    arcs[arcs.size - 1].high = digit
  } else {
    arcs.push(Arc { from, low: digit, high: digit, to })
  }
}

fn Counter.moves_from(self, stage: Stage) -> List<(u8, Stage)> {
  claim every text: List<u8> {
    every count in 0..text.size {
      if tracks(self, stage, text, count) {
        any move in result {
          move.0 == text[count] and tracks(self, move.1, text, count + 1)
        }
      }
    }
  }

  var moves = List<(u8, Stage)>()
  for digit in all_digits.bytes {
    if @end_with(stage, digit) is some(next) { moves.push((digit, next)) }
  }

  for digit in all_digits.bytes {
    if @go_on_with(stage, digit) is some(next) { moves.push((digit, next)) }
  }

  moves
}

// Returns where this digit leads as the run's last, if it may be that.
fn Counter.end_with(self, stage: Stage, digit: u8) -> Stage? {
  claim every text: List<u8> {
    if text.last() == digit and tracks(self, stage, text, text.size - 1) {
      result is some(next) and tracks(self, next, text, text.size)
    }
  }

  if not (stage.fewest <= 1 <= stage.most) { return none }
  number = stage.number * 10 + (digit - '0')
  if @range is some(range) and not range.has(number) { return none }
  Stage { fewest: 0, most: 0, number: @thresholds.round_down(number, 0, 0) }
}

// Returns where this digit leads when more follow it, if they may.
fn Counter.go_on_with(self, stage: Stage, digit: u8) -> Stage? {
  claim every text: List<u8> {
    every count in 0..text.size - 1 {
      if text[count] == digit and tracks(self, stage, text, count) {
        result is some(next) and tracks(self, next, text, count + 1)
      }
    }
  } by {
    // The rounded number is as good as the real one, even after another digit.
    next_digit_is_tracked(self, stage, text, count)
  }

  if stage.most <= 1 { return none }
  number = stage.number * 10 + (digit - '0')
  fewest = max(stage.fewest - 1, 1)
  most = if @is_endless { stage.most } else { stage.most - 1 }
  Stage { fewest, most, number: @thresholds.round_down(number, fewest, most) }
}
