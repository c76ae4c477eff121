// Conditions that can never hold.

import random
import runcode { Check, Condition, Field, Scheme, SchemeError }
import ./helpers { codes }
import ./samples { clashes_in, sample_field, sample_scheme }

fn family() -> Field { codes("family", ["TS", "TR", "CP"]) }
fn style() -> Field { Field.digits("style", 3) }
fn family_is(list: [Str]) -> Condition { Condition.one_of("family", list) }
fn style_check() -> Field { Field.check("k", Check { weights: [1], over: ["style"] }) }

test "a check digit that needs two families at once is refused" {
  check = style_check().when(family_is(["TS"])).when(family_is(["TR"]))
  expect Scheme([family(), style(), check]) fails SchemeError { field: "k", .. }
}

test "a random scheme is refused just when its conditions clash" (seed: u64) {
  var rng = random.new(seed)
  for _ in 0..10 {
    sample = sample_scheme(edit rng)
    for _ in 0..20 {
      field = sample_field(edit rng, sample, 2)
      clashes = clashes_in(field, sample.fields)
      _ = Scheme(sample.fields + [field]) catch error {
        expect error.field == field.name and not clashes.is_empty()
        continue
      }

      expect clashes.is_empty()
    }
  }
}
