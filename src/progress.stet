// How far a search got, for explaining why a code has no reading.

import ./grammar { Grammar }
import ./readings { Reading, describe }
import ./rules { lists_fields }

// The furthest that a code can be explained by whole fields.
pub data Stop {
  // This counts bytes from 0, so it's also the size of the part that's explained.
  position: Size,
  // One way to read the code up to there.
  so_far: Reading,
  // The fields that could start there, by any such reading, in the scheme's order.
  expected: List<Text>,
  // True if the code could have ended there.
  could_end: Bool,
}

Stop is Shown {
  fn text(self) -> Text {
    var choices = copy @expected
    if @could_end { choices.push("the end") }
    "at {@position}: expected {choices.join(" or ")}"
  }
}

// `expected` has the indexes of fields. The one after the last field stands for the end.
pub type Progress {
  pub readonly position: Size,
  pub readonly cuts: List<Size>,
  expected: List<Size>,
}
  claim @cuts.last() == @position

pub fn Progress.new() -> Progress { Progress { position: 0, cuts: [0], expected: [] } }

// Notes that the search has read the fields in `cuts`.
pub fn Progress.note(edit self, grammar: Grammar, code: [u8], cuts: [Size]) {
  claim cuts.last() is some(end) and @position == max(end, old @position)
  claim @cuts == cuts or @cuts == old @cuts

  index = cuts.size - 1
  if cuts[index] < @position { return }
  if cuts[index] > @position {
    @position = cuts[index]
    @cuts.clear()
    @cuts.extend(cuts)
    @expected.clear()
  }

  if index == grammar.fields.size
      or grammar.all_hold(grammar.fields[index].conditions, code, cuts) {
    @expected.push_unique(index)
  }
}

pub fn Progress.stop(self, grammar: Grammar, code: Str) -> Stop {
  claim result.position == @position
  claim lists_fields(result.so_far.parts, grammar.fields, code, @cuts)

  indexes = @expected.filter(index => index < grammar.fields.size).sorted()
  Stop {
    position: @position,
    so_far: describe(grammar, code, @cuts),
    expected: indexes.map(index => grammar.fields[index].name),
    could_end: @expected.has(grammar.fields.size),
  }
}
