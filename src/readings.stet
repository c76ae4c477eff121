// What a split means: its fields, with their types and meanings.

import ./grammar { Grammar }

pub type Value =
  | code(Text)  // The meaning that the table gives it.
  | digits
  | check

// One field of a code. `start` counts bytes from 0.
pub data Part { name: Text, start: Size, text: Text, value: Value }

// Returns none unless the field is a table's code.
pub fn Part.meaning(self) -> Str? {
  if @value is :code(meaning) { meaning } else { none }
}

// Returns none unless the field is a run of digits whose number fits in an Int.
pub fn Part.number(self) -> Int? {
  if @value is :digits { @text.to_int() } else { none }
}

// The fields that a code has, in order. Those that were left out aren't listed.
pub type Reading { pub readonly parts: List<Part> }

Reading is Shown {
  fn text(self) -> Text { @parts.map(part => "{part.name}={part.text}").join(" ") }
}

pub fn Reading.get(self, name: Str) -> read Part? { @parts.first_where(part => part.name == name) }

pub fn describe(grammar: Grammar, code: Str, cuts: [Size]) -> Reading {
  var parts = List<Part>()
  for index in 0..cuts.size - 1 {
    field = grammar.fields[index]
    text = code[cuts[index]..cuts[index + 1]]
    if text.is_empty() { continue }

    value: Value = match field.content {
      :codes(_) => {
        row = grammar.row(code, cuts[..index + 1], cuts[index + 1])
          else panic("a split has its rows")
        :code(row.meaning)
      }
      :digits(_) => :digits
      :check(_) => :check
    }

    parts.push(Part { name: field.name, start: cuts[index], text, value })
  }

  Reading { parts }
}
