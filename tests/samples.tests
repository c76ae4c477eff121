// Random schemes. Their alphabet is tiny, so that codes often overlap.

import random { Rng }
import runcode { Check, Condition, Field, Row }

const table_codes: List<Text> = ["A", "B", "AB", "BA", "AA", "ABA", "0", "1", "A1", "10", "é", "è"]

pub fn sample_scheme(edit rng: Rng) -> List<Field> {
  var fields = List<Field>()
  for index in 0..1 + rng.below(5) {
    name = "f{index}"
    var field = match rng.below(7) {
      0 | 1 => Field.digits(name, 1 + rng.below(2), up_to: 2)
      2 if index > 0 => Field.check(name, sample_check(edit rng, fields))
      else => Field.codes(name, sample_rows(edit rng, fields))
    }

    if rng.below(3) == 0 { field = field.optional() }
    while index > 0 and rng.below(4) == 0 { field = field.when(sample_condition(edit rng, fields)) }
    fields.push(field)
  }

  fields
}

fn sample_rows(edit rng: Rng, earlier: [Field]) -> List<Row> {
  var rows = List<Row>(), pool = copy table_codes
  rng.shuffle(edit pool)
  for code in pool[..1 + rng.below(4)] {
    row = Row(code, "meaning {rows.size}")
    if earlier.is_empty() or rng.below(3) > 0 {
      rows.push(row)
      continue
    }

    condition = sample_condition(edit rng, earlier)
    rows.push(row.when(condition))
    if rng.below(2) == 0 {
      opposite = Condition { ..condition, is_negated: not condition.is_negated }
      rows.push(Row(code, "meaning {rows.size}").when(opposite))
    }
  }

  rows
}

fn sample_condition(edit rng: Rng, earlier: [Field]) -> Condition {
  field = earlier[rng.below(earlier.size)]
  var codes = List<Text>()
  for row in field.rows() {
    if rng.below(2) == 0 { codes.push(row.code) }
  }

  if codes.is_empty() or rng.below(4) == 0 { codes.push("") }
  Condition { field: field.name, codes, is_negated: rng.below(2) == 0 }
}

fn sample_check(edit rng: Rng, earlier: [Field]) -> Check {
  var weights = List<u32>(), values = Map<u8, u32>(), names = List<Text>()
  for _ in 0..1 + rng.below(3) { weights.push(u32(rng.below(5))) }
  for byte in "0123456789ABéè".bytes { values[byte] = u32(rng.below(7)) }
  for field in earlier {
    if rng.below(2) == 0 { names.push(field.name) }
  }

  Check {
    weights,
    modulus: u32(2 + rng.below(2)),
    direction: if rng.below(2) == 0 { :from_left } else { :from_right },
    formula: if rng.below(2) == 0 { :remainder } else { :complement },
    symbols: if rng.below(2) == 0 { "01" } else { "A0" },
    values,
    over: if names.is_empty() { none } else { names },
  }
}
