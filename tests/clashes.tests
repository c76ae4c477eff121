// Conditions that can never hold.

import runcode { Check, Condition, Field, Scheme, SchemeError }
import ./helpers { codes }

fn family() -> Field { codes("family", ["TS", "TR", "CP"]) }
fn style() -> Field { Field.digits("style", 3) }
fn family_is(list: [Str]) -> Condition { Condition.one_of("family", list) }
fn style_check() -> Field { Field.check("k", Check { weights: [1], over: ["style"] }) }

test "a check digit that needs two families at once is refused" {
  check = style_check().when(family_is(["TS"])).when(family_is(["TR"]))
  expect Scheme([family(), style(), check]) fails SchemeError { field: "k", .. }
}
