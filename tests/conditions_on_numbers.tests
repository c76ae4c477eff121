// Conditions on the number of an earlier run.

import runcode { Check, Clash, Condition, Field, Row, Scheme, SchemeError }
import ./helpers { audited, codes, error_in, parsed }

fn mark() -> Field { codes("mark", ["X"]) }

test "from some year on, there's a check digit" {
  fields = [
    Field.digits("year", 2),
    Field.digits("serial", 3).within(1, 500),
    Field.check("k", Check { weights: [1] }).when(Condition.within("year", 24, 99)),
  ]

  expect parsed(fields, "23042") == "year=23 serial=042"
  expect parsed(fields, "240422") == "year=24 serial=042 k=2"
  expect parsed(fields, "24042") == "unexplained at 5: expected k"
  expect parsed(fields, "245010") == "unexplained at 2: expected serial (1 to 500)"
  expect Scheme(fields).parse("240420") is :wrong_check(wrong)
    and "{wrong}" == "at 5: k is 0 where 2 is right (year=24 serial=042 k=0)"
  expect audited(fields) == "clean"
}

test "a run that's left out is outside every range" {
  year = Field.digits("year", 2).optional()
  expect parsed([year, mark().when(Condition.within("year", 0, 99))], "") == ""
  expect parsed([year, mark().when(Condition.outside("year", 0, 99))], "X") == "mark=X"
}

test "text that's too large for a number is outside every range" {
  is_outside = Condition.outside("id", 0, each(999, Int.max_value()))
  scheme = Scheme([Field.digits("id", 20), mark().when(is_outside)])
  expect scheme.parse("18446744073709551617X") is :valid(_)
  expect scheme.parse("00000000000000000001X") is :unexplained(_)
}

test "the audit finds the one number that two conditions share" {
  start = [
    Field.digits("n", 1, up_to: each(3, Int.max_value())),
    codes("left", ["X"]).optional().when(Condition.within("n", 0, 365)),
  ]

  right = codes("right", ["X"]).optional()
  expect audited(start + [right.when(Condition.outside("n", 0, 364))]).starts_with("365X:")
  expect audited(start + [right.when(Condition.outside("n", 0, 365))]) == "clean"
}

test "the audit's example may be too large for a number" {
  left = codes("left", ["X"]).optional().when(Condition.outside("n", 0, Int.max_value()))
  fields = [Field.digits("n", 1, up_to: 30), left, mark().optional()]
  expect audited(fields).starts_with("9223372036854775808X:")
}

fn plants(is_old: Condition, is_new: Condition) -> List<Field> {
  [
    Field.digits("year", 2).optional(),
    Field.codes("plant", [Row("A", "old").when(is_old), Row("A", "new").when(is_new)]),
  ]
}

fn plant_in(fields: [Field], code: Str) -> Text? {
  :valid(reading) = Scheme(fields).parse(code) else return none
  reading.get("plant")?.meaning()
}

test "a number decides what a code means" {
  is_old = Condition.within("year", 0, 19)
  fields = plants(is_old, Condition.within("year", 20, 99))
  expect plant_in(fields, "19A") == "old" and plant_in(fields, "20A") == "new"
  expect parsed(fields, "A") == "unexplained at 0: expected year or plant"
  expect plant_in(plants(is_old, Condition.outside("year", 0, 19)), "A") == "new"
  expect error_in(plants(is_old, Condition.within("year", 19, 99)))
    == SchemeError { field: "plant", mistake: :repeated_code("A") }
}

test "rows may share a code only if no number meets both of their conditions" {
  teens = Condition.within("year", 10, 19)
  (other, may_share) = each(
    (Condition.within("year", 0, 9), true),
    (Condition.within("year", 0, 10), false),
    (Condition.within("year", 12, 15), false),
    (Condition.outside("year", 10, 19), true),
    (Condition.outside("year", 5, 25), true),
    (Condition.outside("year", 11, 19), false),
    (Condition.outside("year", 10, 18), false),
    (Condition.outside("year", 30, 40), false),
    (Condition.absent("year"), true),
    (Condition.present("year"), false),
    (Condition.within("week", 0, 9), false),
  )

  fields = [Field.digits("week", 2)] + each(plants(teens, other), plants(other, teens))
  expect if may_share {
    error_in(fields) is none
  } else {
    error_in(fields)?.mistake == :repeated_code("A")
  }
}

test "only the two conditions are compared, whatever the run could be" {
  fields = each(
    plants(Condition.within("year", 50, 200), Condition.outside("year", 50, 99)),
    plants(Condition.outside("year", 0, 49), Condition.outside("year", 50, 99)),
    plants(Condition.outside("year", 0, 49), Condition.absent("year")),
  )

  expect error_in([Field.digits("year", 2), fields[1]])?.mistake == :repeated_code("A")
}

// The conditions go on the field, or on its row.
fn mark_with(conditions: [Condition], is_on_row: Bool) -> Field {
  if not is_on_row { return Field { ..mark(), conditions } }
  Field.codes("mark", [Row { code: "X", meaning: "a mark", conditions }])
}

test "a condition needs a sound range, and a run of digits to ask" {
  is_on_row = each(false, true)
  unsound =
    each(Condition.within("n", 5, 4), Condition.within("n", -1, 4), Condition.outside("n", 5, 4))
  expect error_in([Field.digits("n", 1), mark_with([unsound], is_on_row)])
    == SchemeError { field: "mark", mistake: :bad_range }

  other = each(
    codes("n", ["1"]),
    Field.characters("n", "0123456789", 1),
    Field.check("n", Check { weights: [1] }),
  )

  sound = each(Condition.within("n", 0, 9), Condition.outside("n", 0, 9))
  expect error_in([Field.digits("body", 1), other, mark_with([sound], is_on_row)])
    == SchemeError { field: "mark", mistake: :not_a_number("n") }
}

fn never_holds(run: Field, conditions: [Condition], is_on_row: Bool = false) -> Bool {
  error = error_in([run, mark_with(conditions, is_on_row)]) else return false
  clash = Clash { earlier: run.name, row: if is_on_row { "X" } else { none } }
  expect error == SchemeError { field: "mark", mistake: :never_holds(clash) }
  true
}

test "conditions are refused if no number in the run's range meets them" {
  month = Field.digits("month", 2).within(1, 12)
  is_on_row = each(false, true)
  expect never_holds(month, [Condition.within("month", 13, 20)], is_on_row)
  expect not never_holds(month, [Condition.within("month", 12, 20)], is_on_row)

  neither = [Condition.outside("month", 7, 12), Condition.outside("month", 1, 6)]
  expect never_holds(month, neither, is_on_row)
  expect not never_holds(month.optional(), neither, is_on_row)
  expect never_holds(month.optional(), neither + [Condition.present("month")], is_on_row)
}

test "a run's length limits what its number could be, and the size of an Int doesn't" {
  expect never_holds(Field.digits("n", 1, up_to: 2), [Condition.within("n", 100, 200)])
  expect not never_holds(Field.digits("n", 30), [Condition.within("n", 0, 0)])

  is_huge = Condition.outside("n", 0, Int.max_value())
  expect never_holds(Field.digits("n", 18), [is_huge])
  expect not never_holds(Field.digits("n", 1, up_to: each(19, Int.max_value())), [is_huge])
  expect never_holds(Field.digits("n", 19).within(0, Int.max_value()), [is_huge])
}

test "a mistake in an alphabet or a range is reported before a clash" {
  faulty = each(
    Field.characters("lot", "", 1),
    Field.digits("lot", 1).within(5, 4),
    Field.digits("lot", 1).within(10, 20),
    mark().within(0, 9),
    mark().when(Condition.outside("n", -1, 4)),
  )

  run = Field.digits("n", 1)
  error = try error_in([run, faulty])
  clashing = Field { ..faulty, conditions: [Condition.within("n", 10, 20)] + faulty.conditions }
  expect error.mistake is not :never_holds(_) and error_in([run, clashing]) == error
}
