// Random schemes. Their alphabet is tiny, so that codes often overlap.

import random { Rng }
import runcode { Check, Condition, Field, Row }

// A scheme's tables, alphabets and checks use no digits but these two, which differ from scheme to
// scheme.
pub data Sample { fields: List<Field>, digits: List<Text> }

pub fn sample_scheme(edit rng: Rng) -> Sample {
  var digits = List.filled_by(10, digit => "{digit}")
  rng.shuffle(edit digits)
  digits.truncate(2)

  // Only one run can be long, since the model writes out all that it can hold.
  count = 1 + rng.below(5)
  long_run = rng.below(count)
  var sample = Sample { fields: [], digits }
  for index in 0..count {
    longest = if index == long_run { 2 + rng.below(3) } else { 2 }
    var field = sample_field(edit rng, sample, longest)
    while not clashes_in(field, sample.fields).is_empty() {
      field = sample_field(edit rng, sample, longest)
    }

    sample.fields.push(field)
  }

  sample
}

// Returns a field to follow these. Its conditions may clash, but it has no other mistake.
pub fn sample_field(edit rng: Rng, earlier: Sample, longest: Int) -> Field {
  index = earlier.fields.size
  name = "f{index}"
  var field = match rng.below(8) {
    0 | 1 => Field.digits(name, 1 + rng.below(2), up_to: longest)
    2 if index > 0 => Field.check(name, sample_check(edit rng, earlier))
    3 => Field.characters(
      name,
      sample_alphabet(edit rng, earlier),
      1 + rng.below(2),
      up_to: longest,
    )
    else => Field.codes(name, sample_rows(edit rng, earlier))
  }

  if rng.below(3) == 0 { field = field.optional() }
  while index > 0 and rng.below(4) == 0 {
    field = field.when(sample_condition(edit rng, earlier.fields))
  }

  field
}

// Lists each earlier field that can't be anything that the conditions ask for, with the code of the
// row that has them, if it's a row.
pub fn clashes_in(field: Field, earlier: [Field]) -> List<(Text, Text?)> {
  var clashes = List<(Text, Text?)>()
  for other in earlier {
    if not can_meet(other, field.conditions) { clashes.push((other.name, none)) }
    for row in field.rows() {
      if not can_meet(other, row.conditions) { clashes.push((other.name, row.code)) }
    }
  }

  clashes
}

fn can_meet(field: Field, conditions: [Condition]) -> Bool {
  var texts = field.rows().map(row => row.code)
  if field.content is not :codes(_) { texts.push("present") }
  if field.is_optional or not field.conditions.is_empty() { texts.push("") }
  asked = conditions.filter(condition => condition.field == field.name)
  texts.any(text => asked.all(condition => condition.codes.has(text) != condition.is_negated))
}

// It has one or two characters, in any order, and may repeat them.
fn sample_alphabet(edit rng: Rng, earlier: Sample) -> Text {
  var pool: List<Text> = ["A", "B", earlier.digits[0], earlier.digits[1]]
  rng.shuffle(edit pool)
  List.filled_by(1 + rng.below(4), _ => copy pool[rng.below(2)]).join("")
}

fn sample_rows(edit rng: Rng, earlier: Sample) -> List<Row> {
  (x, y) = (earlier.digits[0], earlier.digits[1])
  var pool: List<Text> = ["A", "B", "AB", "BA", "AA", "ABA", x, y, "A{y}", "{y}{x}", "é", "è"]
  var rows = List<Row>()
  rng.shuffle(edit pool)
  for code in pool[..1 + rng.below(4)] {
    if earlier.fields.is_empty() or rng.below(3) > 0 {
      rows.push(Row(code, "meaning {rows.size}"))
      continue
    }

    // The next row with this code meets the opposite of this row's last condition.
    var conditions = List<Condition>()
    loop {
      last = sample_condition(edit rng, earlier.fields)
      rows.push(Row { code, meaning: "meaning {rows.size}", conditions: conditions + [last] })
      conditions.push(Condition { ..last, is_negated: not last.is_negated })
      if rng.below(2) == 0 { continue }
      if rng.below(2) == 0 {
        rows.push(Row { code, meaning: "meaning {rows.size}", conditions })
      }

      break
    }
  }

  rows
}

fn sample_condition(edit rng: Rng, earlier: [Field]) -> Condition {
  field = earlier[rng.below(earlier.size)]
  var codes = List<Text>()
  for row in field.rows() {
    if rng.below(2) == 0 { codes.push(row.code) }
  }

  if codes.is_empty() or rng.below(4) == 0 { codes.push("") }
  Condition { field: field.name, codes, is_negated: rng.below(2) == 0 }
}

fn sample_check(edit rng: Rng, earlier: Sample) -> Check {
  var weights = List<u32>(), values = Map<u8, u32>(), names = List<Text>()
  for _ in 0..1 + rng.below(3) { weights.push(u32(rng.below(5))) }
  for byte in "0123456789ABéè".bytes { values[byte] = u32(rng.below(7)) }
  for field in earlier.fields {
    if rng.below(2) == 0 { names.push(field.name) }
  }

  // Repeating the first symbol puts the last one far down the list, and adds no codes to the model.
  (x, y) = (earlier.digits[0], earlier.digits[1])
  repeats = if rng.below(2) == 0 { 1 } else { 1 + rng.below(36) }
  symbols = if rng.below(2) == 0 { x.repeat(repeats) + y } else { "A".repeat(repeats) + x }
  Check {
    weights,
    modulus: u32(symbols.size + rng.below(2)),
    direction: if rng.below(2) == 0 { :from_left } else { :from_right },
    formula: if rng.below(2) == 0 { :remainder } else { :complement },
    symbols,
    values,
    over: if names.is_empty() { none } else { names },
  }
}
