// What a split means: its fields, with their types and meanings.

import ../spec/rules { is_part, joined, lists_fields }
import ./grammar { Grammar }

pub type Value =
  | code(Text)  // The meaning that the table gives it.
  | digits
  | characters
  | check

// One field of a code. `start` counts bytes from 0.
pub data Part { name: Text, start: Size, text: Text, value: Value }

// Returns none unless the field is a table's code.
pub fn Part.meaning(self) -> Str? {
  if @value is :code(meaning) { meaning } else { none }
}

// Returns none unless the field is a run of digits whose number fits in an Int.
pub fn Part.number(self) -> Int? {
  if @value is :digits { @text.to_int() } else { none }
}

// The fields that a code has, in order. Those that were left out aren't listed.
pub type Reading { pub readonly parts: List<Part> }

Reading is Shown {
  fn text(self) -> Text { @parts.map(part => "{part.name}={part.text}").join(" ") }
}

pub fn Reading.get(self, name: Str) -> read Part? { @parts.first_where(part => part.name == name) }

// The parts take their meanings from the code as it's compared, and their texts from it as typed.
pub fn describe(grammar: Grammar, code: [u8], typed: Str, cuts: [Size]) -> Reading {
  require 1 <= cuts.size <= grammar.fields.size + 1 and cuts[0] == 0 and code.size == typed.size
  claim lists_fields(result.parts, grammar.fields, code, typed, cuts)
  claim cuts[cuts.size - 1] <= code.size
    and joined(result.parts) == typed.bytes[..cuts[cuts.size - 1]]

  var parts = List<Part>()
  for index in 0..cuts.size - 1 {
    end = cuts[index + 1]
    if end != cuts[index] {
      parts.push(next_part(grammar, code, typed, cuts[..index + 1], end))
    }
  }

  Reading { parts }
}

fn next_part(grammar: Grammar, code: [u8], typed: Str, cuts: [Size], end: Size) -> Part {
  require 1 <= cuts.size <= grammar.fields.size
    and cuts[cuts.size - 1] <= end <= code.size == typed.size
  claim is_part(result, grammar.fields, code, typed, cuts, end)

  field = grammar.fields[cuts.size - 1]
  start = cuts[cuts.size - 1]
  value: Value = match field.content {
    :codes(_) => :code(grammar.row(code, cuts, end)?.meaning else panic("a split has its rows"))
    :digits(_) => :digits
    :characters(_, _) => :characters
    :check(_) => :check
  }

  Part { name: field.name, start, text: typed[start..end], value }
}
