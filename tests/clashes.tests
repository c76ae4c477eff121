// Conditions that can never hold.

import random
import runcode { Check, Clash, Condition, Field, Row, Scheme, SchemeError }
import ./helpers { codes, error_in, parsed }
import ./model { clashes_in }
import ./samples { any_sample, sample_field }

fn family() -> Field { codes("family", ["TS", "TR", "CP"]) }
fn style() -> Field { Field.digits("style", 3) }
fn family_is(list: [Str]) -> Condition { Condition.one_of("family", list) }
fn style_check() -> Field { Field.check("k", Check { weights: [1], over: ["style"] }) }

fn clash(field: Str, earlier: Str, row: Str? = none) -> SchemeError {
  SchemeError { field, mistake: :never_holds(Clash { earlier, row }) }
}

test "a check digit that needs two families at once is refused" {
  check = style_check().when(family_is(["TS"])).when(family_is(["TR"]))
  error = try error_in([family(), style(), check])
  expect error == clash("k", "family")
  expect "{error}" == `field "k": its conditions can never hold, whatever "family" is`
}

test "one condition can give either family a check digit" {
  fields = [family(), style(), style_check().when(family_is(["TS", "TR"]))]
  expect parsed(fields, "TS0426") == "family=TS style=042 k=6"
  expect parsed(fields, "CP042") == "family=CP style=042"
  expect parsed(fields, "TS042") == "unexplained at 5: expected k"
}

test "a single condition can be one that never holds" {
  mark = codes("mark", ["X"])
  is_other = Condition.none_of("family", ["TS", "TR", "CP"])
  condition = each(family_is([]), is_other, Condition.absent("style"))
  expect error_in([family(), style(), mark.when(condition)]) == clash("mark", condition.field)
  expect error_in([family().optional(), style(), mark.when(is_other)]) is none
  expect error_in([family(), style().optional(), mark.when(Condition.absent("style"))]) is none
}

test "a field can be absent only if it's optional or has a condition of its own" {
  earlier = each(codes("k", ["K"]), Field.digits("k", 1), style_check())
  mark = codes("mark", ["X"]).when(Condition.absent("k"))
  expect error_in([family(), style(), earlier, mark]) == clash("mark", "k")
  expect error_in([family(), style(), earlier.optional(), mark]) is none
  expect error_in([family(), style(), earlier.when(family_is(["TS"])), mark]) is none
}

test "a row's conditions are taken together, but not with its field's" {
  small = Row("S", "small")
  large = Row("XL", "extra large").when(family_is(["TS"]))
  size = Field.codes("size", [small, large.when(Condition.none_of("family", ["TS"]))])
  error = try error_in([family(), style(), size])
  expect error == clash("size", "family", "XL")
  expect "{error}"
    == `field "size": the conditions of row "XL" can never hold, whatever "family" is`

  trousers_only = Field.codes("size", [small, large]).when(family_is(["TR"]))
  expect error_in([family(), style(), trousers_only]) is none
}

test "three conditions can clash where no two of them do" {
  conditions: List<Condition> = each(
    [family_is(["TS", "TR"]), family_is(["TR", "CP"]), family_is(["CP", "TS"])],
    [
      Condition.none_of("family", ["TS"]),
      Condition.none_of("family", ["TR"]),
      Condition.none_of("family", ["CP"]),
    ],
  )

  expect error_in([family(), Field { ..style(), conditions }]) == clash("style", "family")

  var fewer = copy conditions
  _ = fewer.remove(each(0..3))
  expect error_in([family(), Field { ..style(), conditions: fewer }]) is none
}

test "a clash isn't followed through a third field" {
  waist = Field.digits("waist", 2).when(family_is(["TR"]))
  mark = codes("mark", ["X"]).when(Condition.present("waist")).when(family_is(["TS"]))
  expect error_in([family(), waist, mark]) is none
}

test "a field's other mistakes are reported before a clash, and a later field's after it" {
  is_nothing = family_is([])
  faulty = each(
    family(),
    codes("size", []),
    codes("size", ["S", "S"]),
    Field.codes("size", [Row("S", "small").when(is_nothing), Row("", "no size")]),
    Field.codes("size", [Row("S", "small").when(family_is(["ZZ"]))]),
    Field.digits("style", 0),
    Field.check("k", Check { weights: [1], values: Map() }),
  )

  error = try error_in([family(), faulty])
  expect error.mistake is not :never_holds(_)
  expect error_in([family(), faulty.when(is_nothing)]) == error
  expect error_in([family(), codes("mark", ["X"]).when(is_nothing), faulty])
    == clash("mark", "family")
}

test "a random scheme is refused just when its conditions clash" (seed: u64) {
  has_numbers = each(false, true)
  var rng = random.new(seed)
  for _ in 0..10 {
    sample = any_sample(edit rng, has_numbers)
    for _ in 0..20 {
      field = sample_field(edit rng, sample, 2)
      clashes = clashes_in(field, sample.fields)
      _ = Scheme(sample.fields + [field]) catch error {
        expect error.field == field.name
        expect error.mistake is :never_holds(found) and clashes.has((found.earlier, found.row))
        continue
      }

      expect clashes.is_empty()
    }
  }
}
