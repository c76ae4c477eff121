// Very long runs and codes, and runs that can be cut in many ways.

import runcode { Check, Field }
import ../tests/helpers { codes }
import ./budget { audit_in_budget, in_budget, scheme_of }

pub fn run() {
  long_digits()
  long_letters()
  many_cuts()
}

fn sum_check() -> Field { Field.check("check", Check { weights: [1] }) }

fn long_digits() {
  long = "7".repeat(1_000_000)
  id = Field.digits("id", 1, up_to: long.size)
  open_run = scheme_of([id])
  in_budget("read a run of a million digits", () => open_run.parse(long) is :valid(_))
  audit_in_budget("that run", [id], found => found is none)

  checked = scheme_of([Field.digits("id", long.size), sum_check()])
  in_budget("blame the check digit of a million digits", () => {
    checked.parse(long + "1") is :wrong_check(wrong)
      and wrong.position == long.size
      and wrong.right == '0'
  })
}

fn long_letters() {
  alphabet = List.filled_by(64, number => "{Char(u8(2 * number))}").join("")
  long = "B".repeat(1_000_000)
  lot = scheme_of([Field.characters("lot", alphabet, 1, up_to: Int.max_value())])
  in_budget("read a run of a million letters", () => lot.parse(long) is :valid(_))

  runs = [Field.characters("a", alphabet, 1, up_to: 100), Field.characters("b", alphabet, 100)]
  audit_in_budget(
    "two adjacent runs of 100, of every other character",
    runs,
    found => found is none,
  )

  mixed = "aB".repeat(500_000)
  checked = scheme_of([Field.characters("lot", "Ab", mixed.size), sum_check()], ignore_case: true)
  in_budget("blame the check digit of a million letters in both cases", () => {
    checked.parse(mixed + "1") is :wrong_check(wrong)
      and wrong.split.parts[0].text == mixed
      and wrong.right == '0'
  })

  word = codes("word", [mixed[..10_000]])
  audit_in_budget("a code of 10,000 letters", [word], found => found is none, ignore_case: true)
}

// README.md warns of all but the first of these shapes. At these sizes, they're still quick.
fn many_cuts() {
  long = "7".repeat(1_000_000)
  optional = List.filled_by(300, index => Field.digits("run {index}", 1, up_to: 3).optional())
  scheme = scheme_of(optional)
  in_budget("refuse by 300 optional runs", () => {
    scheme.parse(long) is :unexplained(stop) and stop.position == 900
  })

  audit_in_budget("those runs", optional, found => found?.code == "0")

  adjacent = [Field.digits("a", 1, up_to: 1_000), Field.digits("b", 1_000)]
  audit_in_budget("two adjacent runs of 1,000 digits", adjacent, found => found is none)

  any_length = scheme_of([Field.digits("id", 1, up_to: Int.max_value()), sum_check()])
  in_budget("check 5,000 digits of a run with no limit", () => {
    any_length.parse("7".repeat(5_000) + "0") is :valid(_)
  })

  runs = List.filled_by(5, index => Field.digits("run {index}", 1, up_to: 10))
  check = Check { weights: [1], over: runs.map(field => field.name) }
  covered = scheme_of(runs + [Field.check("check", check)])
  in_budget("refuse by 5 runs that a check lists", () => {
    covered.parse("7".repeat(50) + "?") is :unexplained(stop) and stop.position == 50
  })
}
