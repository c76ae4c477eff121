// Random schemes that ignore case. Their descriptions write each letter in either one.

import random { Rng }
import runcode { Check, Condition, Field, Row }
import ./helpers { error_in }
import ./samples { Sample, any_sample, count_texts, sample_field }

// Each letter doubles the codes that the model writes out, so the last fields may have to go.
pub fn ignoring_case(edit rng: Rng, sample: Sample) -> Sample {
  var fields = List<Field>(), code_count = 1
  for field in sample.fields {
    code_count *= 1 + count_spellings(field)
    if code_count > 4_000 { break }
    fields.push(mixed_field(edit rng, field))
  }

  Sample { fields, digits: sample.digits, ignores_case: true }
}

// This is only an estimate.
fn count_spellings(field: Field) -> Int {
  match field.content {
    :codes(rows) => rows.sum(row => 1 << row.code.bytes.count(byte => byte.is_letter()))
    :characters(_, run) => Int(3).pow(run.longest)
    :digits(_) | :check(_) => count_texts(field)
  }
}

fn mixed_field(edit rng: Rng, field: Field) -> Field {
  var changed = Field { ..field, conditions: mixed_conditions(edit rng, field.conditions) }
  changed.content = match field.content {
    :codes(rows) => :codes(rows.map(row => Row {
      ..row,
      code: mixed(edit rng, row.code),
      conditions: mixed_conditions(edit rng, row.conditions),
    }))
    :digits(run) => :digits(run)
    :characters(alphabet, run) => :characters(mixed(edit rng, alphabet), run)
    :check(check) => :check(mixed_check(edit rng, check))
  }

  changed
}

fn mixed_conditions(edit rng: Rng, conditions: [Condition]) -> List<Condition> {
  conditions.map(condition => Condition {
    ..condition,
    codes: condition.codes.map(code => mixed(edit rng, code)),
  })
}

// A letter gets its value in one case, or in the other, or in both.
fn mixed_check(edit rng: Rng, check: Check) -> Check {
  var values = Map<u8, u32>()
  for byte, value in check.values {
    for _ in 0..2 {
      values[if rng.below(2) == 0 { byte.lower_ascii() } else { byte }] = value
    }
  }

  // A check's symbols can't have a letter in both cases, and a sample's have only one letter.
  symbols = if rng.below(2) == 0 { check.symbols.lower_ascii() } else { check.symbols }
  Check { ..check, symbols, values }
}

fn mixed(edit rng: Rng, text: Str) -> Text {
  text.char_list()
    .map(character => "{if rng.below(2) == 0 { character.lower_ascii() } else { character }}")
    .join("")
}

test "the case of a description doesn't change whether it's refused, or why" (seed: u64) {
  has_numbers = each(false, true)
  var rng = random.new(seed)
  for _ in 0..40 {
    sample = any_sample(edit rng, has_numbers)
    fields = sample.fields + [sample_field(edit rng, sample, 2)]
    found = error_in(fields.map(field => mixed_field(edit rng, field)), ignore_case: true)
    expect found.map(error => "{error}".lower_ascii())
      == error_in(fields).map(error => "{error}".lower_ascii())
  }
}
