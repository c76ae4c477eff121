// Random schemes. Their alphabet is tiny, so that codes often overlap.

import random { Rng }
import runcode { Check, Condition, Field, Range, Row }
import ./model { clashes_in }

// A scheme's tables, alphabets and checks use no digits but these, which differ from scheme to
// scheme.
pub data Sample { fields: List<Field>, digits: List<Text>, ignores_case: Bool = false }

pub fn sample_scheme(edit rng: Rng) -> Sample {
  var digits = List.filled_by(10, digit => "{digit}")
  rng.shuffle(edit digits)
  digits.truncate(2)

  // Only one run can be long, since the model writes out all that it can hold.
  count = 1 + rng.below(5)
  long_run = rng.below(count)
  var sample = Sample { fields: [], digits }
  for index in 0..count {
    longest = if index == long_run { 2 + rng.below(3) } else { 2 }
    var field = sample_field(edit rng, sample, longest)
    while not clashes_in(field, sample.fields).is_empty() {
      field = sample_field(edit rng, sample, longest)
    }

    sample.fields.push(field)
  }

  sample
}

// A scheme with ranges and conditions on numbers. Those need all ten digits, so it only keeps the
// fields that leave it with few enough codes for the model to write out.
pub fn sample_with_numbers(edit rng: Rng) -> Sample {
  var sample = Sample { fields: [], digits: List.filled_by(10, digit => "{digit}") }, code_count = 1
  rng.shuffle(edit sample.digits)
  for _ in 0..2 + rng.below(6) {
    field = sample_field(edit rng, sample, 3)
    choices = 1 + count_texts(field)
    if code_count * choices <= 2_000 and clashes_in(field, sample.fields).is_empty() {
      sample.fields.push(field)
      code_count *= choices
    }
  }

  sample
}

fn Sample.has_all_digits(self) -> Bool { @digits.size == 10 }

// This is only an estimate.
pub fn count_texts(field: Field) -> Int {
  match field.content {
    :codes(rows) => rows.size
    :digits(run) => {
      range = field.range else return Int(10).pow(run.longest)
      min(range.greatest + 1, Int(10).pow(run.longest)) - range.least
    }
    :characters(_, run) => 1 << run.longest
    :check(_) => 2
  }
}

pub fn any_sample(edit rng: Rng, has_numbers: Bool) -> Sample {
  if has_numbers { sample_with_numbers(edit rng) } else { sample_scheme(edit rng) }
}

// Returns a field to follow these. Its conditions may clash, but it has no other mistake.
pub fn sample_field(edit rng: Rng, earlier: Sample, longest: Int) -> Field {
  index = earlier.fields.size
  name = "f{index}"
  var field = match rng.below(8) {
    0 | 1 | 4 | 5 if earlier.has_all_digits() => sample_number(edit rng, name, longest)
    0 | 1 => Field.digits(name, 1 + rng.below(2), up_to: longest)
    2 if index > 0 => Field.check(name, sample_check(edit rng, earlier))
    3 => Field.characters(
      name,
      sample_alphabet(edit rng, earlier),
      1 + rng.below(2),
      up_to: longest,
    )
    else => Field.codes(name, sample_rows(edit rng, earlier))
  }

  if rng.below(3) == 0 { field = field.optional() }
  while index > 0 and rng.below(4) == 0 { field = field.when(sample_condition(edit rng, earlier)) }

  field
}

fn sample_number(edit rng: Rng, name: Str, longest: Int) -> Field {
  up_to = 1 + rng.below(longest)
  run = Field.digits(name, 1 + rng.below(up_to), up_to)
  if rng.below(4) == 0 { run } else { Field { ..run, range: sample_range(edit rng, up_to) } }
}

// Its least number has at most this many digits, and its greatest may have more.
fn sample_range(edit rng: Rng, longest: Int) -> Range {
  least = rng.below(Int(10).pow(1 + rng.below(longest)))
  Range { least, greatest: least + rng.below(2 * Int(10).pow(rng.below(longest + 1))) }
}

// It has one or two characters, in any order, and may repeat them.
fn sample_alphabet(edit rng: Rng, earlier: Sample) -> Text {
  var pool: List<Text> = ["A", "B", earlier.digits[0], earlier.digits[1]]
  rng.shuffle(edit pool)
  List.filled_by(1 + rng.below(4), _ => copy pool[rng.below(2)]).join("")
}

fn sample_rows(edit rng: Rng, earlier: Sample) -> List<Row> {
  (x, y) = (earlier.digits[0], earlier.digits[1])
  var pool: List<Text> = ["A", "B", "AB", "BA", "AA", "ABA", x, y, "A{y}", "{y}{x}", "é", "è"]
  var rows = List<Row>()
  rng.shuffle(edit pool)
  for code in pool[..1 + rng.below(4)] {
    if earlier.fields.is_empty() or rng.below(3) > 0 {
      rows.push(Row(code, "meaning {rows.size}"))
      continue
    }

    // The next row with this code meets the opposite of this row's last condition.
    var conditions = List<Condition>()
    loop {
      last = sample_condition(edit rng, earlier)
      rows.push(Row { code, meaning: "meaning {rows.size}", conditions: conditions + [last] })
      conditions.push(Condition { ..last, is_negated: not last.is_negated })
      if rng.below(2) == 0 { continue }
      if rng.below(2) == 0 {
        rows.push(Row { code, meaning: "meaning {rows.size}", conditions })
      }

      break
    }
  }

  rows
}

fn sample_condition(edit rng: Rng, earlier: Sample) -> Condition {
  field = earlier.fields[rng.below(earlier.fields.size)]
  if earlier.has_all_digits() and field.content is :digits(run) and rng.below(4) > 0 {
    range = sample_range(edit rng, run.longest)
    return Condition { field: field.name, codes: [], is_negated: rng.below(2) == 0, range }
  }

  var codes = List<Text>()
  for row in field.rows() {
    if rng.below(2) == 0 { codes.push(row.code) }
  }

  if codes.is_empty() or rng.below(4) == 0 { codes.push("") }
  Condition { field: field.name, codes, is_negated: rng.below(2) == 0 }
}

fn sample_check(edit rng: Rng, earlier: Sample) -> Check {
  var weights = List<u32>(), values = Map<u8, u32>(), names = List<Text>()
  for _ in 0..1 + rng.below(3) { weights.push(u32(rng.below(5))) }
  for byte in "0123456789ABéè".bytes { values[byte] = u32(rng.below(7)) }
  for field in earlier.fields {
    if rng.below(2) == 0 { names.push(field.name) }
  }

  // Repeating the first symbol puts the last one far down the list, and adds no codes to the model.
  (x, y) = (earlier.digits[0], earlier.digits[1])
  repeats = if rng.below(2) == 0 { 1 } else { 1 + rng.below(36) }
  symbols = if rng.below(2) == 0 { x.repeat(repeats) + y } else { "A".repeat(repeats) + x }
  Check {
    weights,
    modulus: u32(symbols.size + rng.below(2)),
    direction: if rng.below(2) == 0 { :from_left } else { :from_right },
    formula: if rng.below(2) == 0 { :remainder } else { :complement },
    symbols,
    values,
    over: if names.is_empty() { none } else { names },
  }
}
