// Lists what the text stands for at each ending that it leads to.
fn endings_of(graph: NumberGraph, text: Str) -> List<Text> {
  var positions: List<Size> = [0]
  for digit in text.bytes {
    positions = graph.arcs
      .filter(arc => positions.has(arc.from) and arc.low <= digit <= arc.high)
      .map(arc => arc.to)
  }

  positions.filter_map(position => graph.stages[position].ending())
}

test "a text ends just if the run may hold it, and stands for its side of each range" {
  run = Run { shortest: each(1, 2, 3), longest: 3 }
  is_endless = each(false, true)
  own = Range { least: 7, greatest: 365 }
  graph = NumberGraph(run, own, [Range { least: 32, greatest: 59 }], is_endless)
  expect graph.arcs.all(arc => arc.to > 0)
  for size in 1..=4 {
    for number in 0..Int(10).pow(size) {
      is_allowed = run.shortest <= size and (size <= 3 or is_endless) and 7 <= number <= 365
      side = if number < 32 { "7" } else if number <= 59 { "32" } else { "60" }
      expected: List<Text> = if is_allowed { [side] } else { [] }
      expect endings_of(graph, number.zero_pad(size)) == expected
    }
  }
}

test "a wide range takes only a few stages for each digit" {
  wide = Range { least: 1_234_567_890_123, greatest: Int.max_value() }
  expect NumberGraph(Run { shortest: 19, longest: 19 }, wide, [], false).stages.size <= 5 * 19
  expect NumberGraph(Run { shortest: 1, longest: 1 << 60 }, wide, [], true).stages.size <= 5 * 19
}
