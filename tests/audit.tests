import random
import runcode { Check, Condition, Field, Row, Run, Scheme }
import ./helpers { audited, codes }

test "overlapping codes are fine if what follows tells them apart" {
  expect audited([codes("rack", ["A", "A1"]), Field.digits("bin", 2)]) == "clean"
  expect audited([]) == "clean"
}

test "a digit can belong to a code or to a run" {
  fields = [codes("rack", ["A", "A7"]), Field.digits("bin", 1, up_to: 2)]
  expect audited(fields) == "A70: rack=A bin=70 or rack=A7 bin=0"
}

test "two readings can stay apart for several fields" {
  fields = [
    codes("a", ["X", "XY"]),
    codes("b", ["YZ", "ZW"]),
    codes("c", ["WVU", "V"]),
    codes("d", ["U"]).optional(),
  ]
  expect audited(fields) == "XYZWVU: a=X b=YZ c=WVU or a=XY b=ZW c=V d=U"
}

test "a condition far down the code can settle it" {
  start = [codes("rack", ["A", "A7"]), Field.digits("bin", 1, up_to: 2)]
  is_seven = Condition.one_of("rack", ["A7"])
  expect audited(start + [codes("shelf", ["S"]).when(is_seven)]) == "clean"
  expect audited(start + [codes("shelf", ["S"]).when(is_seven).optional()]).starts_with("A70:")

  shelves = [Row("S", "side").when(is_seven), Row("T", "top")]
  expect audited(start + [Field.codes("shelf", shelves)]).starts_with("A70T:")
}

test "a table's code 0 isn't mistaken for its other codes" {
  fields = [
    codes("zone", ["0", "1"]),
    codes("left", ["X"]).optional().when(Condition.none_of("zone", ["0"])),
    codes("right", ["X"]).optional(),
  ]

  expect audited(fields) == "1X: zone=1 right=X or zone=1 left=X"
}

test "a check digit's value is set aside, but its place isn't" {
  check = Field.check("check", Check { weights: [1] })
  expect audited([codes("rack", ["B"]), check, Field.digits("bin", 1).optional()]) == "clean"

  // B counts as 11, so the right check digit would be 1.
  fields = [codes("rack", ["B"]), check.optional(), Field.digits("bin", 1).optional()]
  expect audited(fields) == "B0: rack=B bin=0 or rack=B check=0"
  expect Scheme(fields).parse("B0") is :valid(_)
}

test "an example can be long" {
  fields = [Field.digits("a", 200, up_to: 201), Field.digits("b", 300, up_to: 301)]
  expect Scheme(fields).audit()?.code.size == 501
}

test "rows that no condition tells apart don't multiply" {
  rows = List.filled_by(200, number => Row(number.zero_pad(3), "a row"))
  var last = codes("last", ["Z"]), fields = List<Field>()
  for name in ["a", "b", "c", "d", "e"] {
    fields.push(Field.codes(name, rows))
    last = last.when(Condition.one_of(name, ["007"]))
  }

  expect audited(fields + [last]) == "clean"
}

test "a run can hold every digit, and nothing else" {
  byte = u8(each(1..128))
  fields = [codes("mark", ["{Char(byte)}"]).optional(), Field.digits("bin", 1).optional()]
  expect (audited(fields) != "clean") == byte.is_digit()
}

test "a run can have every length from its shortest to its longest, and no other" {
  size = each(1..=8)
  fields = [
    codes("lot", ["7".repeat(size)]).optional(),
    Field.digits("bin", 3, up_to: 6).when(Condition.absent("lot")),
  ]

  expect (audited(fields) != "clean") == (3 <= size <= 6)
}

test "the limits of a long run count to the digit" {
  size = each(1, 2, 3, 4, 63, 64, 65, 66, 67, 68, 69, 200, 201)
  up_to = each(size, size + 300)
  (shortest, longest) = (each(1, 3), each(64, 65, 66, 68, 200))
  fields = [
    Field.digits("lot", size, up_to).optional(),
    Field.digits("bin", shortest, up_to: longest).when(Condition.absent("lot")),
  ]

  found = Scheme(fields).audit()
  least = max(size, shortest)
  expect if least <= min(up_to, longest) { found?.code.size == least } else { found is none }
}

test "a run with no real limit isn't absent once it has a digit" {
  fields = [
    Field.digits("serial", 1, up_to: Int.max_value()).optional(),
    codes("left", ["X"]).when(Condition.absent("serial")),
    codes("right", ["X"]).when(Condition.present("serial")),
  ]

  expect audited(fields) == "clean"
}

test "a check can be any of its symbols, and no other" {
  symbol = each("0", "9", "X", "Y")
  fields = [
    Field.digits("body", 1),
    Field.check("check", Check { weights: [1], modulus: 11, symbols: "0123456789X" }).optional(),
    codes("mark", [symbol]).optional(),
  ]

  double = "0{symbol}: body=0 mark={symbol} or body=0 check={symbol}"
  expect audited(fields) == if symbol == "Y" { "clean" } else { double }
}

test "a row counts only where all of its conditions hold" {
  is_red = Condition.one_of("color", ["R"])
  is_small = Condition.one_of("size", ["S"])
  start = [
    codes("color", ["G", "R"]),
    codes("size", ["L", "S"]),
    Field.codes("sale", [Row("X", "on sale").when(is_red).when(is_small)]).optional(),
  ]

  mark = codes("mark", ["X"]).optional()
  expect audited(start + [mark]).starts_with("RSX:")

  other = each(Condition.one_of("color", ["G"]), Condition.one_of("size", ["L"]))
  expect audited(start + [mark.when(other)]) == "clean"
}

// A prefix is a letter, alone or with this many 1s, and either is followed by the run.
data Branch { ones: Int, run: Run }

fn long_prefixes(branches: [Branch]) -> List<Field> {
  var rows = List<Row>(), runs = List<Field>()
  for at, branch in branches {
    short = "ABCDE"[at..at + 1]
    long = short + "1".repeat(branch.ones)
    rows += [Row(short, "short"), Row(long, "long")]
    run = Field { name: "after {short}", content: :digits(branch.run) }
    runs.push(run.when(Condition.one_of("prefix", [short, long])))
  }

  [Field.codes("prefix", rows)] + runs
}

test "two long runs can each be a digit too short for a double reading" {
  fields = long_prefixes([
    Branch { ones: 70, run: Run { shortest: 1, longest: 70 } },
    Branch { ones: 100, run: Run { shortest: 1, longest: 100 } },
  ])

  expect audited(fields) == "clean"
}

// Each run that's a digit too short can cost the audit another search.
test "an example keeps to every run's limit, however many searches that takes" (seed: u64) {
  var rng = random.new(seed), branches = List<Branch>(), double_sizes = List<Int>()
  for _ in 0..2 + rng.below(4) {
    (ones, shortest) = (55 + rng.below(60), 1 + rng.below(3))

    // There's a double only if the run can hold the 1s as well as the digits that it needs.
    has_room = rng.below(5) == 0
    longest = if has_room { ones + shortest } else { ones + shortest - 1 }
    branches.push(Branch { ones, run: Run { shortest, longest } })
    if has_room { double_sizes.push(1 + longest) }
  }

  found = Scheme(long_prefixes(branches)).audit()
  expect found.map(ambiguity => Int(ambiguity.code.size)) == double_sizes.min()
}
