// Compares the package with the model, on random schemes.

import random { Rng }
import runcode { Field, Scheme, Stop }
import ./model { Draft, all_drafts, meets }
import ./samples { sample_scheme }

// Starts from a code that the scheme can make, and sometimes spoils it.
fn sample_code(edit rng: Rng, drafts: [Draft]) -> Text {
  // The whole codes are at the end of the list.
  at = max(rng.below(drafts.size), rng.below(drafts.size))
  var characters = drafts[at].code.char_list()
  if rng.below(3) == 0 {
    characters.insert(rng.below(characters.size + 1), "AB01é?".char_list()[rng.below(6)])
  }

  if rng.below(5) == 0 and not characters.is_empty() {
    _ = characters.remove(rng.below(characters.size))
  }

  characters.map(character => "{character}").join("")
}

fn expect_stop(stop: Stop, fields: [Field], drafts: [Draft], code: Str) {
  beginnings = drafts.filter(draft => draft.has_right_checks and code.starts_with(draft.code))
  expect beginnings.map(draft => draft.code.size).max() == stop.position

  furthest = beginnings.filter(draft => draft.code.size == stop.position)
  expect furthest.any(draft => draft.parts == stop.so_far.parts)
  expect stop.could_end == furthest.any(draft => draft.field_count == fields.size)

  var expected = List<Text>()
  for index, field in fields {
    if furthest.any(draft => draft.field_count == index and meets(draft, field.conditions)) {
      expected.push(field.name)
    }
  }

  expect stop.expected == expected
  expect stop.could_end or not expected.is_empty()
}

fn expect_outcome(scheme: Scheme, fields: [Field], drafts: [Draft], code: Str) {
  splits = drafts.filter(draft => draft.field_count == fields.size and draft.code == code)
  readings = splits.filter(draft => draft.has_right_checks).map(draft => draft.parts)
  match scheme.parse(code) {
    :valid(reading) => expect readings == [reading.parts]
    :ambiguous(first, second) => {
      expect first.parts != second.parts
      expect readings.has(first.parts) and readings.has(second.parts)
    }
    :wrong_check(stop) => {
      expect readings.is_empty() and not splits.is_empty()
      expect_stop(stop, fields, drafts, code)
    }
    :unexplained(stop) => {
      expect splits.is_empty()
      expect_stop(stop, fields, drafts, code)
    }
  }
}

test "the parser agrees with the model" (seed: u64) {
  var rng = random.new(seed)
  for _ in 0..10 {
    fields = sample_scheme(edit rng)
    scheme = Scheme(fields)
    drafts = all_drafts(fields)
    for _ in 0..20 {
      expect_outcome(scheme, fields, drafts, sample_code(edit rng, drafts))
    }
  }
}

test "the audit finds a shortest double reading whenever the model has one" (seed: u64) {
  var rng = random.new(seed)
  for _ in 0..20 {
    fields = sample_scheme(edit rng)
    whole = all_drafts(fields).filter(draft => draft.field_count == fields.size)
    var doubles = whole.group_by(draft => draft.code)
    doubles.retain((_, drafts) => drafts.size > 1)

    ambiguity = Scheme(fields).audit() else {
      expect doubles.is_empty()
      continue
    }

    expect doubles.keys().map(code => code.size).min() == ambiguity.code.size
    splits = doubles[ambiguity.code].map(draft => draft.parts)
    expect ambiguity.first.parts != ambiguity.second.parts
    expect splits.has(ambiguity.first.parts) and splits.has(ambiguity.second.parts)
  }
}
