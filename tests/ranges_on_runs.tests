// Runs of digits that have a range.

import runcode { Check, Field, Range, Scheme, SchemeError }
import ./helpers { audited, codes, error_in, parsed }

fn month() -> Field { Field.digits("month", 1, up_to: 2).within(1, 12) }
fn day() -> Field { Field.digits("day", 1, up_to: 2).within(1, 31) }

test "leading zeros count toward the length, and don't change the number" {
  code = each("1", "7", "07", "12")
  expect parsed([month()], code) == "month={code}"
  expect parsed([month()], each("0", "00", "007")) == "unexplained at 0: expected month (1 to 12)"
  expect parsed([month()], "13") == "unexplained at 1: expected the end"
}

test "text outside a range makes no split" {
  fields = [month(), day()]
  expect parsed(fields, "131") == "month=1 day=31"
  expect parsed(fields, "0231") == "month=02 day=31"
  expect parsed(fields, "111") == "month=1 day=11 or month=11 day=1"
  expect parsed(fields, "1332") == "unexplained at 2: expected the end"
  expect parsed(fields, "001") == "unexplained at 0: expected month (1 to 12)"
  expect Scheme(fields).audit()?.code.size == 3
}

test "a stop prints each range, and its list of names stays plain" {
  fields = [month().optional(), codes("mark", ["X"]).optional(), day().optional()]
  :unexplained(stop) = Scheme(fields).parse("?") else panic("it was explained")
  expect "{stop}" == "at 0: expected month (1 to 12) or mark or day (1 to 31) or the end"
  expect stop.expected == ["month", "mark", "day"]
  expect stop.ranges.size == 2 and stop.ranges["day"] == Range { least: 1, greatest: 31 }
}

test "a second range replaces the first" {
  expect parsed([month().within(20, 30)], "25") == "month=25"
}

test "the audit keeps to a range to its last number, however wide it is" {
  (count, least) = each((1, 5), (17, 50_000_000_000_000_000))
  run = Field.digits("a", count, up_to: count + 1)
  rest = Field.digits("b", 1, up_to: 2)
  expect audited([run.within(least, least * 10 - 1), rest]) == "clean"
  expect Scheme([run.within(least, least * 10), rest]).audit()?.code == "{least}00"
}

test "text that's too large for a number is compared by its true value" {
  id = Field.digits("id", 20)
  expect Scheme([id.within(0, 999)]).parse("0".repeat(19) + "7") is :valid(reading)
    and reading.parts[0].number() == 7
  expect parsed([id.within(0, 999)], "18446744073709551617")
    == "unexplained at 0: expected id (0 to 999)"

  widest = Scheme([id.within(each(0, Int.max_value()), Int.max_value())])
  expect widest.parse("09223372036854775807") is :valid(_)
  expect widest.parse(each("09223372036854775808", "18446744073709551617")) is :unexplained(_)
}

test "a range needs bounds that are in order, and aren't negative" {
  (least, greatest) = each((5, 4), (-1, 4), (-4, -1), (Int.min_value(), Int.max_value()))
  expect error_in([Field.digits("n", 2).within(least, greatest)])
    == SchemeError { field: "n", mistake: :bad_range }
}

test "a run has to reach its least number, but not its greatest" {
  run = Field.digits("n", each(1, 2), up_to: 2)
  expect error_in([run.within(100, 200)])
    == SchemeError { field: "n", mistake: :least_out_of_reach }
  expect error_in([run.within(each(1, 99), 200)]) is none
}

test "only a run of digits can have a range" {
  field = each(
    codes("n", ["1"]),
    Field.characters("n", "0123456789", 1),
    Field.check("n", Check { weights: [1] }),
  )

  expect error_in([month(), field.within(0, 9)])
    == SchemeError { field: "n", mistake: :not_a_number("n") }
}
