// Spells out a run of digits whose number matters, for the audit. Numbers that no range can tell
// apart share a place, so the graph grows with the digits of a range's bounds, and not its width.

import ./conditions { ranges_asked }
import ./fields { Field, Run, all_digits, conditions_in }
import ./ranges { Range }
import ./thresholds { Thresholds }

// From `fewest` to `most` digits are still to come. `number` stands for those that have been read.
pub data Place { fewest: Int, most: Int, number: i128 }

// If the run is over at this place, returns a text that stands for what it held.
pub fn Place.ending(self) -> Text? {
  if @most == 0 { "{@number}" } else { none }
}

// Any digit from `low` to `high` leads from one place to another, by their positions.
pub data Step { from: Size, low: u8, high: u8, to: Size }

// The run starts at the first place, and no step leads back there.
pub data NumberGraph { places: List<Place>, steps: List<Step> }

// With `is_endless`, the run may go on past its longest length.
type Counter { range: Range?, thresholds: Thresholds, is_endless: Bool }

// Returns a graph for each run that has a range, or whose number a condition asks for.
pub fn number_graphs(fields: [Field], horizon: Size) -> List<NumberGraph?> {
  asked = ranges_asked(fields.flat_map(field => conditions_in(field)))
  fields.map(field => graph_for(field, asked.get(field.name) else [], horizon))
}

fn graph_for(field: Field, asked: [Range], horizon: Size) -> NumberGraph? {
  :digits(run) = field.content else return none
  if field.range is none and asked.is_empty() { return none }
  NumberGraph(run, field.range, asked, has_far_limit(run, horizon))
}

// The audit sets such a run's limit aside, and lets it end in a loop.
pub fn has_far_limit(run: Run, horizon: Size) -> Bool { run.longest - run.shortest > horizon }

// `range` is the run's own, and `asked` has those that later conditions ask about.
pub fn NumberGraph.new(run: Run, range: Range?, asked: [Range], is_endless: Bool) -> NumberGraph {
  require 1 <= run.shortest <= run.longest

  var ranges = copy asked
  if range is some(own) { ranges.push(own) }
  counter = Counter { range, thresholds: Thresholds(ranges), is_endless }
  counter.graph_from(Place { fewest: run.shortest, most: run.longest, number: 0 })
}

fn Counter.graph_from(self, first: Place) -> NumberGraph {
  var graph = NumberGraph { places: [first], steps: [] }

  // The first place is left out of these, so that a loop gets a place of its own.
  var positions = Map<Place, Size>(), from: Size = 0
  while from < graph.places.size {
    for (digit, place) in @moves_from(graph.places[from]) {
      to = positions.get_or_insert(place, graph.places.size)
      if to == graph.places.size { graph.places.push(place) }
      add_step(edit graph.steps, from, digit, to)
    }

    from += 1
  }

  graph
}

// Neighboring digits that lead to the same place share a step.
fn add_step(edit steps: List<Step>, from: Size, digit: u8, to: Size) {
  if steps.last() is some(last) and last.from == from and last.to == to and last.high + 1 == digit {
    steps[steps.size - 1].high = digit
  } else {
    steps.push(Step { from, low: digit, high: digit, to })
  }
}

fn Counter.moves_from(self, place: Place) -> List<(u8, Place)> {
  var moves = List<(u8, Place)>()
  for digit in all_digits.bytes {
    if @end_with(place, digit) is some(next) { moves.push((digit, next)) }
  }

  for digit in all_digits.bytes {
    if @go_on_with(place, digit) is some(next) { moves.push((digit, next)) }
  }

  moves
}

// Returns where this digit leads as the run's last, if it may be that.
fn Counter.end_with(self, place: Place, digit: u8) -> Place? {
  if not (place.fewest <= 1 <= place.most) { return none }
  number = place.number * 10 + (digit - '0')
  if @range is some(range) and not range.has(number) { return none }
  Place { fewest: 0, most: 0, number: @thresholds.round_down(number, 0, 0) }
}

// Returns where this digit leads when more follow it, if they may.
fn Counter.go_on_with(self, place: Place, digit: u8) -> Place? {
  if place.most <= 1 { return none }
  number = place.number * 10 + (digit - '0')
  fewest = max(place.fewest - 1, 1)
  most = if @is_endless { place.most } else { place.most - 1 }
  Place { fewest, most, number: @thresholds.round_down(number, fewest, most) }
}
