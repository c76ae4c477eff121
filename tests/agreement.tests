// Compares the package with the model, on random schemes.

import random { Rng }
import runcode { Condition, Field, Part, Row, Scheme, Stop }
import ./helpers { codes }
import ./mixed_case { ignoring_case }
import ./model { Draft, WrongDigit, all_drafts, meets }
import ./samples { Sample, any_sample }

// Starts from a code that the scheme can make, and sometimes spoils it.
fn sample_code(edit rng: Rng, drafts: [Draft], digits: [Text]) -> Text {
  // The whole codes are at the end of the list.
  at = max(rng.below(drafts.size), rng.below(drafts.size))
  var characters = drafts[at].code.char_list()
  if rng.below(3) == 0 {
    extra = "ABa{digits.join("")}é?".char_list()[rng.below(digits.size + 5)]
    characters.insert(rng.below(characters.size + 1), extra)
  }

  if rng.below(5) == 0 and not characters.is_empty() {
    _ = characters.remove(rng.below(characters.size))
  }

  characters.map(character => "{character}").join("")
}

fn expect_stop(stop: Stop, fields: [Field], drafts: [Draft], code: Str) {
  beginnings = drafts.filter(draft => draft.has_right_checks() and code.starts_with(draft.code))
  expect beginnings.map(draft => draft.code.size).max() == stop.position

  furthest = beginnings.filter(draft => draft.code.size == stop.position)
  expect furthest.any(draft => draft.parts == stop.so_far.parts)
  expect stop.could_end == furthest.any(draft => draft.field_count == fields.size)

  // A field is expected if some code really goes on with it, or if it can't be left out.
  next_names = drafts
    .filter(draft => draft.has_right_checks() and draft.code.starts_with(code[..stop.position]))
    .filter_map(draft => draft.parts.first_where(part => part.start == stop.position)?.name)
  var expected = List<Text>()
  for index, field in fields {
    is_needed = not field.is_optional
      and furthest.any(draft => draft.field_count == index and meets(draft, field.conditions))
    if is_needed or next_names.has(field.name) { expected.push(field.name) }
  }

  expect stop.expected == expected
  expect stop.could_end or not expected.is_empty()
}

fn expect_outcome(scheme: Scheme, fields: [Field], drafts: [Draft], code: Str) {
  splits = drafts.filter(draft => draft.field_count == fields.size and draft.code == code)
  readings = splits.filter(draft => draft.has_right_checks()).map(draft => draft.parts)
  match scheme.parse(code) {
    :valid(reading) => expect readings == [reading.parts]
    :ambiguous(first, second) => {
      expect first.parts != second.parts
      expect readings.has(first.parts) and readings.has(second.parts)
    }
    :wrong_check(wrong) => {
      expect readings.is_empty() and not splits.is_empty()
      blamed = WrongDigit {
        field: wrong.field,
        position: wrong.position,
        found: wrong.found,
        right: wrong.right,
      }

      expect splits.any(
        draft => draft.parts == wrong.split.parts and draft.wrong_digits[0] == blamed
      )
      expect_stop(wrong.stop, fields, drafts, code)
    }
    :unexplained(stop) => {
      expect splits.is_empty()
      expect_stop(stop, fields, drafts, code)
    }
  }
}

test "the parser agrees with the model" (seed: u64) {
  has_numbers = each(false, true)
  ignores_case = each(false, true)
  var rng = random.new(seed)
  for _ in 0..10 {
    var sample = any_sample(edit rng, has_numbers)
    if ignores_case { sample = ignoring_case(edit rng, sample) }
    scheme = Scheme(sample.fields, ignores_case)
    drafts = all_drafts(sample)
    for _ in 0..20 {
      expect_outcome(scheme, sample.fields, drafts, sample_code(edit rng, drafts, sample.digits))
    }
  }
}

// Only a run can hold a digit that isn't one of the sample's, and there any other does as well.
fn respelled(text: Str, digits: [Text]) -> Text {
  text.char_list()
    .map(character => {
      if character.is_digit() and not digits.has("{character}") {
        copy digits[0]
      } else {
        "{character}"
      }
    })
    .join("")
}

fn expect_audit(sample: Sample) {
  whole = all_drafts(sample).filter(draft => draft.field_count == sample.fields.size)
  var doubles = whole.group_by(draft => draft.code)
  doubles.retain((_, drafts) => drafts.size > 1)

  ambiguity = Scheme(sample.fields, sample.ignores_case).audit() else {
    expect doubles.is_empty()
    return
  }

  expect doubles.keys().map(code => code.size).min() == ambiguity.code.size
  expect ambiguity.first.parts != ambiguity.second.parts
  splits = doubles[respelled(ambiguity.code, sample.digits)].map(draft => draft.parts)
  for reading in [ambiguity.first, ambiguity.second] {
    expect reading.parts.map(part => part.text).join("") == ambiguity.code
    expect splits.has(reading.parts.map(part => Part {
      ..part,
      text: respelled(part.text, sample.digits),
    }))
  }
}

test "the audit finds a shortest double reading whenever the model has one" (seed: u64) {
  has_numbers = each(false, true)
  ignores_case = each(false, true)
  var rng = random.new(seed)
  for _ in 0..20 {
    var sample = any_sample(edit rng, has_numbers)
    if ignores_case { sample = ignoring_case(edit rng, sample) }
    expect_audit(sample)
  }
}

// Returns up to this many codes. They're short, and have so few characters that many begin others.
fn overlapping_codes(edit rng: Rng, count: Size, shortest: Size, longest: Size) -> List<Text> {
  Set.of(List.filled_by(count, _ => {
    List.filled_by(shortest + rng.below(longest - shortest + 1), _ => "{rng.below(2)}").join("")
  })).keys()
}

// The items' table is shared by the makers.
test "the audit agrees with the model when a table lies between two linked ones" (seed: u64) {
  var rng = random.new(seed)
  for _ in 0..3 {
    makers = overlapping_codes(edit rng, 3, 2 - rng.below(2), 2)
    items = overlapping_codes(edit rng, 1 + rng.below(80), 1 + rng.below(4), 6)
    var models = List<Row>()
    for maker in makers {
      for code in overlapping_codes(edit rng, 2, 2 - rng.below(2), 2 + rng.below(2)) {
        ending = if rng.below(2) == 0 { "A" } else { "" }
        models.push(Row(code + ending, "a model").when(Condition.one_of("maker", [maker])))
      }
    }

    var fields: List<Field> = [
      codes("maker", makers),
      Field { ..codes("item", items), is_optional: rng.below(4) == 0 },
      Field.codes("model", models),
    ]

    if rng.below(3) == 0 {
      fields.insert(1 + rng.below(3), Field.digits("run", 1, up_to: 1 + rng.below(2)))
    }

    expect_audit(Sample { fields, digits: ["0", "1"] })
  }
}

// The audit only looks ahead if many items begin others. Here a hundred do, with one of two tails.
test "the audit agrees with the model when it looks ahead for a double" (seed: u64) {
  var rng = random.new(seed), items = List<Text>(), models = List<Row>()
  tails = overlapping_codes(edit rng, 2, 1, 3).map(code => "B" + code)
  for item in overlapping_codes(edit rng, 100, 8, 9) {
    items += [item, item + tails[rng.below(tails.size)]]
  }

  for maker in ["0", "1"] {
    for code in overlapping_codes(edit rng, 2, 1, 4) {
      for start in ["", "B", tails[0]].filter(_ => rng.below(3) > 0) {
        row = Row("{start}{code}A", "a model").when(Condition.one_of("maker", [maker]))
        models.push_unique(row)
      }
    }
  }

  models.push(Row("A", "a model of either maker"))
  fields = [codes("maker", ["0", "1"]), codes("item", items), Field.codes("model", models)]

  expect_audit(Sample { fields, digits: ["0", "1"] })
}
