// How far a search got, for explaining why a code has no reading.

import ../description/ranges { Range }
import ../spec/rules { lists_fields }
import ./grammar { Grammar }
import ./readings { Reading, describe }

// The furthest that a code can be explained by whole fields.
pub data Stop {
  // This counts bytes from 0, so it's also the size of the part that's explained.
  position: Size,
  // One way to read the code up to there.
  so_far: Reading,
  // The fields that could or must start there, by any such reading, in the scheme's order.
  expected: List<Text>,
  // True if the code could have ended there.
  could_end: Bool,
  // The range of each expected field that has one.
  ranges: Map<Text, Range> = Map(),
}

Stop is Shown {
  fn text(self) -> Text {
    var choices = @expected.map(name => {
      if @ranges.get(name) is some(range) { "{name} ({range})" } else { copy name }
    })

    if @could_end { choices.push("the end") }
    "at {@position}: expected {choices.join(" or ")}"
  }
}

// `beginnings` has the cuts of the partial readings that reached `position`.
pub type Progress { pub readonly position: Size, pub readonly beginnings: List<List<Size>> }
  claim @beginnings.size > 0 and every cuts in @beginnings { cuts.last() == @position }

pub fn Progress.new() -> Progress { Progress { position: 0, beginnings: [[0]] } }

// Notes that the search has read the fields in `cuts`.
pub fn Progress.note(edit self, cuts: [Size]) {
  claim cuts.last() is some(end) and @position == max(end, old @position)
  claim every kept in @beginnings { kept == cuts or (old @beginnings).has(kept) }

  position = cuts[cuts.size - 1]
  if position < @position { return }
  if position > @position {
    @position = position
    @beginnings.clear()
  }

  @beginnings.push(cuts)
}

pub fn Progress.stop(self, grammar: Grammar, code: [u8], typed: Str) -> Stop {
  claim result.position == @position
  claim lists_fields(result.so_far.parts, grammar.fields, code, typed, @beginnings[0])

  var expected = Set<Size>(), could_end = false
  for cuts in @beginnings {
    index = cuts.size - 1
    if index == grammar.fields.size {
      could_end = true
    } else if not expected.has(index) and grammar.expects_next(code, cuts) {
      expected.add(index)
    }
  }

  var names = List<Text>(), ranges = Map<Text, Range>()
  for index in expected.keys().sorted() {
    field = grammar.fields[index]
    names.push(field.name)
    if field.range is some(range) { ranges[field.name] = range }
  }

  Stop {
    position: @position,
    so_far: describe(grammar, code, typed, @beginnings[0]),
    expected: names,
    could_end,
    ranges,
  }
}
