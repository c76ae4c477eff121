// Wide ranges, and a great many conditions on numbers.

import runcode { Condition, Field, Row }
import ../tests/helpers { codes, error_in }
import ./budget { audit_in_budget, in_budget, scheme_of }

pub fn run() {
  wide_ranges()
  conditions_on_numbers()
}

fn wide_ranges() {
  (least, greatest) = (1_234_567_890_123_456, 8_765_432_109_876_543_210)
  open_run = Field.digits("id", 1, up_to: Int.max_value()).within(least, greatest)
  padded = "0".repeat(1_000_000) + "{least}"
  alone = scheme_of([open_run])
  in_budget("read a number after a million zeros", () => alone.parse(padded) is :valid(_))

  // The audit spells out each of the million digits, so this has a budget of its own.
  fixed = scheme_of([Field.digits("id", padded.size).within(least, greatest)])
  in_budget("audit a run that has to be that long", () => fixed.audit() is none, cpu: 30s)

  half = Field.digits("a", 17, up_to: 18).within(50_000_000_000_000_000, 499_999_999_999_999_999)
  clean = [half, Field.digits("b", 1, up_to: 2)]
  audit_in_budget("a range of 17 or 18 digits", clean, found => found is none)

  adjacent = List.filled_by(5, index => Field { ..open_run, name: "run {index}" })
  audit_in_budget("5 adjacent wide ranges", adjacent, found => found?.code.size == 81)

  long = [open_run, Field.digits("b", 1_000).within(least, greatest)]
  audit_in_budget("a wide range of 1,000 digits, right after another", long, found => found is none)
}

// A table whose rows each count for their own block of serial numbers.
fn batches(count: Size) -> List<Field> {
  rows = List.filled_by(count, batch => {
    first = batch * 7_919
    Row("B{batch}", "a batch").when(Condition.within("serial", first, first + 7_918))
  })

  [Field.digits("serial", 9), Field.codes("batch", rows)]
}

fn conditions_on_numbers() {
  audit_in_budget("3,000 rows that each ask for a range", batches(3_000), found => found is none)

  many = batches(100_000)
  in_budget("accept 100,000 such rows", () => error_in(many) is none)

  conditions = List.filled_by(100_000, number => Condition.outside("n", number, number)).reversed()
  barred = [Field.digits("n", 5), Field { ..Field.digits("serial", 6), conditions }]
  in_budget("refuse conditions that each bar one number", () => {
    error_in(barred)?.mistake is :never_holds(_)
  })

  mark = codes("mark", ["X"]).when(Condition.outside("id", 1, 999))
  open_run = scheme_of([Field.digits("id", 1, up_to: Int.max_value()), mark])
  for (count, digit) in [(10_000, "0"), (1_000_000, "7")] {
    code = digit.repeat(count) + "X"
    in_budget("ask for the number of {count.with_commas()} {digit}s", () => {
      open_run.parse(code) is :valid(_)
    })
  }
}
