// Runs schemes and codes that are far larger than real ones, and prints how long each took.

import runcode { Check, Condition, Field, Row, Scheme }

fn timed(title: Str, work: fn() -> Bool) {
  start = Clock.monotonic()
  if not work() { panic("wrong answer: {title}") }
  Console.print("{title}: {(Clock.monotonic() - start).ms()} ms")
}

// 300 makers with 30 models each, and 3,000 finishes that any of them can have.
fn catalog(ignore_case: Bool = false) -> Scheme {
  makers = List.filled_by(300, maker => Row("M{maker}", "maker {maker}"))
  models = makers.flat_map(maker => List.filled_by(30, model => {
    Row("T{model}", "model {model}").when(Condition.one_of("maker", [maker.code]))
  }))

  Scheme(
    [
      Field.codes("maker", makers),
      Field.codes("finish", List.filled_by(3_000, finish => Row("F{finish}", "finish {finish}"))),
      Field.codes("model", models),
      Field.digits("serial", 6),
      Field.check("check", Check { weights: [1], over: ["serial"] }),
    ],
    ignore_case,
  ) catch error {
    panic("{error}")
  }
}

fn optional_runs(count: Size) -> Scheme {
  runs = List.filled_by(count, index => Field.digits("run {index}", 1, up_to: 3).optional())
  Scheme(runs) catch error { panic("{error}") }
}

// Two tables of ten codes. Each row of the second counts for just one code of the first.
fn linked_tables(number: Size) -> (Field, Field) {
  rows = "ABCDEFGHIJ".char_list().map(letter => Row("{letter}", "a letter"))
  linked = rows.map(row => row.when(Condition.one_of("first {number}", [row.code])))
  (Field.codes("first {number}", rows), Field.codes("second {number}", linked))
}

// These are the shapes that README.md warns of, at sizes that are still quick.
fn time_costly_shapes() {
  pairs = List.filled_by(100, number => linked_tables(number))
  close = Scheme(pairs.flat_map(pair => [pair.0, pair.1]))
  timed("audit 100 pairs of linked tables, side by side", () => close.audit() is none)

  apart = Scheme(pairs[..5].map(pair => pair.0) + pairs[..5].map(pair => pair.1))
  timed("audit 5 such pairs, with the first tables first", () => apart.audit() is none)

  adjacent = Scheme([Field.digits("a", 1, up_to: 1_000), Field.digits("b", 1_000)])
  timed("audit two adjacent runs of 1,000 digits", () => adjacent.audit() is none)

  any_length = Scheme([
    Field.digits("id", 1, up_to: Int.max_value()),
    Field.check("check", Check { weights: [1] }),
  ])
  timed(
    "check 5,000 digits of a run with no limit",
    () => any_length.parse("7".repeat(5_000) + "0") is :valid(_),
  )

  runs = List.filled_by(5, index => Field.digits("run {index}", 1, up_to: 10))
  check = Check { weights: [1], over: runs.map(run => run.name) }
  covered = Scheme(runs + [Field.check("check", check)])
  timed(
    "refuse by 5 runs that a check lists",
    () => covered.parse("7".repeat(50) + "?") is :unexplained(stop) and stop.position == 50,
  )
}

// Looking for a clash mustn't go through a whole table for each row, or a whole list for each code.
fn time_clashes() {
  rows = List.filled_by(100_000, number => Row("M{number}", "a maker"))
  makers = Field.codes("maker", rows)
  linked = rows.map(row => row.when(Condition.one_of("maker", [row.code])))
  timed("accept 100,000 rows that each ask for one of 100,000 codes", () => {
    not has_clash([makers, Field.codes("model", linked)])
  })

  serial = Field.digits("serial", 6)
  is_other = Condition.none_of("maker", rows.map(row => row.code[..]))
  timed("refuse a condition that bars them all", () => has_clash([makers, serial.when(is_other)]))

  conditions = rows.map(row => Condition.none_of("maker", [row.code]))
  timed("refuse conditions that each bar one", () => has_clash([
    makers,
    Field { ..serial, conditions },
  ]))
}

fn time_alphabets() {
  alphabet = List.filled_by(64, number => "{Char(u8(2 * number))}").join("")
  long = "B".repeat(1_000_000)
  lot = Scheme([Field.characters("lot", alphabet, 1, up_to: Int.max_value())])
  timed("read a run of a million letters", () => lot.parse(long) is :valid(_))

  runs =
    Scheme([Field.characters("a", alphabet, 1, up_to: 100), Field.characters("b", alphabet, 100)])
  timed("audit two adjacent runs of 100, of every other character", () => runs.audit() is none)
}

fn time_ranges() {
  (least, greatest) = (1_234_567_890_123_456, 8_765_432_109_876_543_210)
  open_run = Field.digits("id", 1, up_to: Int.max_value()).within(least, greatest)
  padded = "0".repeat(1_000_000) + "{least}"
  alone = Scheme([open_run])
  timed("read a number after a million zeros", () => alone.parse(padded) is :valid(_))

  fixed = Scheme([Field.digits("id", padded.size).within(least, greatest)])
  timed("audit a run that has to be that long", () => fixed.audit() is none)

  half = Field.digits("a", 17, up_to: 18).within(50_000_000_000_000_000, 499_999_999_999_999_999)
  clean = Scheme([half, Field.digits("b", 1, up_to: 2)])
  timed("audit a range of 17 or 18 digits", () => clean.audit() is none)

  adjacent = Scheme(List.filled_by(5, index => Field { ..open_run, name: "run {index}" }))
  timed("audit 5 adjacent wide ranges", () => adjacent.audit()?.code.size == 81)

  long = Scheme([open_run, Field.digits("b", 1_000).within(least, greatest)])
  timed("audit a wide range of 1,000 digits, right after another", () => long.audit() is none)
}

// A table whose rows each count for their own block of serial numbers.
fn batches(count: Size) -> List<Field> {
  rows = List.filled_by(count, batch => {
    first = batch * 7_919
    Row("B{batch}", "a batch").when(Condition.within("serial", first, first + 7_918))
  })

  [Field.digits("serial", 9), Field.codes("batch", rows)]
}

fn time_conditions_on_numbers() {
  scheme = Scheme(batches(3_000))
  timed("audit 3,000 rows that each ask for a range", () => scheme.audit() is none)

  many = batches(100_000)
  timed("accept 100,000 such rows", () => not has_clash(many))

  conditions = List.filled_by(100_000, number => Condition.outside("n", number, number)).reversed()
  timed("refuse conditions that each bar one number", () => has_clash([
    Field.digits("n", 5),
    Field { ..Field.digits("serial", 6), conditions },
  ]))

  mark = Field.codes("mark", [Row("X", "a mark")]).when(Condition.outside("id", 1, 999))
  open_run = Scheme([Field.digits("id", 1, up_to: Int.max_value()), mark])
  for (count, digit) in [(10_000, "0"), (1_000_000, "7")] {
    code = digit.repeat(count) + "X"
    timed(
      "ask for the number of {count.with_commas()} {digit}s",
      () => open_run.parse(code) is :valid(_),
    )
  }
}

fn time_ignoring_case() {
  scheme = catalog(ignore_case: true)
  timed("audit 12,300 rows, ignoring case", () => scheme.audit() is none)
  timed("parse 20,000 codes in small letters", () => {
    for number in 0..20_000 {
      code = "m{number % 300}f{number % 3_000}t{number % 30}1234561"
      if scheme.parse(code) is not :valid(_) { return false }
    }

    true
  })

  long = "aB".repeat(500_000)
  lot = Field.characters("lot", "Ab", long.size)
  checked = Scheme([lot, Field.check("check", Check { weights: [1] })], ignore_case: true)
  timed("blame the check digit of a million letters in both cases", () => {
    checked.parse(long + "1") is :wrong_check(wrong)
      and wrong.split.parts[0].text == long
      and wrong.right == '0'
  })

  wordy = Scheme([Field.codes("word", [Row(long[..10_000], "a word")])], ignore_case: true)
  timed("audit a code of 10,000 letters, ignoring case", () => wordy.audit() is none)

  rows = List.filled_by(100_000, number => Row("m{number}", "a maker"))
  linked = rows.map(row => row.when(Condition.one_of("maker", [row.code.upper_ascii()])))
  timed("accept 100,000 rows that each ask for a code in the other case", () => {
    fields = [Field.codes("maker", rows), Field.codes("model", linked)]
    large = Scheme(fields, ignore_case: true) catch error { panic("{error}") }
    large.parse("M77m77") is :valid(_)
  })
}

fn has_clash(fields: [Field]) -> Bool {
  _ = Scheme(fields) catch error { return error.mistake is :never_holds(_) or panic("{error}") }
  false
}

fn main() {
  scheme = catalog()
  timed("audit 12,300 rows", () => scheme.audit() is none)
  timed("parse 20,000 codes", () => {
    for number in 0..20_000 {
      code = "M{number % 300}F{number % 3_000}T{number % 30}1234561"
      if scheme.parse(code) is not :valid(_) { return false }
    }

    true
  })

  long = "7".repeat(1_000_000)
  timed("refuse a megabyte", () => scheme.parse(long) is :unexplained(_))

  open_run = Scheme([Field.digits("id", 1, up_to: long.size)])
  timed("read a run of a million digits", () => open_run.parse(long) is :valid(_))
  timed("audit that run", () => open_run.audit() is none)

  checked = Scheme([Field.digits("id", long.size), Field.check("check", Check { weights: [1] })])
  timed("blame the check digit of a million digits", () => {
    checked.parse(long + "1") is :wrong_check(wrong)
      and wrong.position == long.size
      and wrong.right == '0'
  })

  runs = optional_runs(300)
  timed(
    "refuse by 300 optional runs",
    () => runs.parse(long) is :unexplained(stop) and stop.position == 900,
  )
  timed("audit those runs", () => runs.audit()?.code == "0")

  time_costly_shapes()
  time_clashes()
  time_alphabets()
  time_ranges()
  time_conditions_on_numbers()
  time_ignoring_case()
}
