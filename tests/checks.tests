// Where a test names a standard, its numbers are well-known examples of it.

import runcode { Check, Condition, Field, Scheme }
import ./helpers { codes, error_in, parsed }

// Returns each character that's accepted as the check digit of `body`.
fn accepted(fields: [Field], body: Str) -> Text {
  scheme = Scheme(fields)
  var found = ""
  for symbol in "0123456789X".chars {
    if scheme.parse("{body}{symbol}") is :valid(_) { found.push_char(symbol) }
  }

  found
}

fn checked_run(check: Check) -> List<Field> {
  [Field.digits("body", 1, up_to: 13), Field.check("check", check)]
}

test "GTINs of any length are weighted from the right" {
  gtin = checked_run(Check { weights: [3, 1], direction: :from_right, formula: :complement })
  expect accepted(gtin, "400638133393") == "1"
  expect accepted(gtin, "03600029145") == "2"
  expect accepted(gtin, "7351353") == "7"
}

test "an ISBN-10 can end in X" {
  isbn =
    checked_run(Check { weights: [1, 2, 3, 4, 5, 6, 7, 8, 9], modulus: 11, symbols: "0123456789X" })
  expect accepted(isbn, "030640615") == "2"
  expect accepted(isbn, "080442957") == "X"
}

test "an NHS number whose result has no symbol is never valid" {
  nhs = checked_run(Check {
    weights: [10, 9, 8, 7, 6, 5, 4, 3, 2],
    modulus: 11,
    formula: :complement,
  })

  expect accepted(nhs, "943476591") == "9"
  expect accepted(nhs, "123456789") == ""
}

test "a refusal doesn't offer an optional check whose result has no symbol" {
  check = Field.check("check", Check { weights: [1], modulus: 11 })
  fields = [Field.digits("body", 2), check.optional()]
  expect parsed(fields, "540") == "wrong check at 2: expected check or the end"
  expect parsed(fields, "550") == "wrong check at 2: expected the end"
}

test "letters count from 10, as in a passport's number" {
  fields = [
    codes("series", ["L"]),
    Field.digits("serial", 6),
    codes("office", ["C"]),
    Field.digits("book", 1),
    Field.check("check", Check { weights: [7, 3, 1] }),
  ]

  expect accepted(fields, "L898902C3") == "6"
}

test "letters can have values of their own, as on a shipping container" {
  var values = Check { weights: [] }.values
  for (letter, value) in [('C', 13), ('S', 30), ('Q', 28), ('U', 32)] {
    values[u8(letter)] = u32(value)
  }

  weights: List<u32> = [1, 2, 4, 8, 16, 32, 64, 128, 256, 512]
  fields = [
    codes("owner", ["CSQU"]),
    Field.digits("serial", 6),
    Field.check("check", Check { weights, modulus: 11, symbols: "01234567890", values }),
  ]

  expect accepted(fields, "CSQU305438") == "3"
}

test "a check can cover just some fields" {
  fields = [
    Field.digits("year", 2),
    codes("dash", ["-"]),
    Field.digits("serial", 2),
    Field.check("check", Check { weights: [1, 2, 3], over: ["year", "serial"] }),
  ]

  expect accepted(fields, "27-15") == "4"
}

fn two_digits(check: Check) -> List<Field> {
  [Field.digits("a", 1), Field.digits("b", 1), Field.check("k", check)]
}

test "a check has to list its fields in the scheme's order, each once" {
  check = each(
    Check { weights: [1, 3], over: ["b", "a"] },
    Check { weights: [1, 3], over: ["a", "a"] },
    Check { weights: [1], over: ["b", "a"] },
  )

  expect error_in(two_digits(check))?.field == "k"
}

test "a list that's in order is weighed as it's written" {
  fields = two_digits(Check { weights: [1, 3], over: ["a", "b"] })
  expect parsed(fields, "127") == "a=1 b=2 k=7"
  expect Scheme(fields).parse("125") is :wrong_check(wrong)
    and "{wrong}" == "at 2: k is 5 where 7 is right (a=1 b=2 k=5)"
}

fn three_digits(check: Check) -> List<Field> {
  ["a", "b", "c"].map(name => Field.digits(name, 1)) + [Field.check("k", check)]
}

test "a list may skip fields, and keeps the scheme's order even from the right" {
  fields = three_digits(Check { weights: [1, 3], direction: :from_right, over: ["a", "c"] })
  expect accepted(fields, "192") == "5"
}

test "the error for any other list says how to write it" {
  names: List<Text> = ["a", "b", "c"]
  over = List.filled_by(each(1..=4), _ => copy names[each(0..3)])
  check = Check { weights: [1, 3], direction: each(:from_left, :from_right), over }
  right = names.filter(name => over.has(name))
  mistake = error_in(three_digits(check), ignore_case: each(false, true))?.mistake
  expect if over == right { mistake is none } else { mistake == :out_of_order(right) }

  error = try error_in(two_digits(Check { weights: [1], over: ["b", "a", "b"] }))
  expect "{error}"
    == `field "k": the check has to list its fields in the scheme's order, each once, as ["a", "b"]`
}

test "a list's order is reported after an unknown name, and before a clash" {
  unknown = two_digits(Check { weights: [1, 3], over: ["b", "a", "z"] })
  expect error_in(unknown)?.mistake == :unknown_field("z")

  fields = two_digits(Check { weights: [1, 3], over: ["b", "a"] })
  never_there = fields[2].when(Condition.absent("a"))
  expect error_in(fields[..2] + [never_there, codes("empty", [])])?.mistake
    == :out_of_order(["a", "b"])
}

test "a split whose check digit fails isn't a reading" {
  fields = [
    codes("rack", ["A", "A1"]),
    Field.digits("bin", 1, up_to: 2),
    Field.check("check", Check { weights: [1], over: ["bin"] }),
  ]

  expect parsed(fields, "A123") == "rack=A bin=12 check=3"
  expect parsed(fields, "A122") == "rack=A1 bin=2 check=2"
  expect parsed(fields, "A129") == "wrong check at 4: expected check"
  expect parsed(fields, "A12X") == "unexplained at 3: expected check"
}

test "the largest weights and values don't overflow" {
  most = u32.max_value()
  values = Map.of("0123456789".bytes, byte => (byte, most))

  // The total is 13 * (2^32 - 1)^2, and that square ends in 5.
  expect accepted(checked_run(Check { weights: [most], values }), "9999999999999") == "5"
}

test "by default, each digit counts as itself and A to Z count as 10 to 35" {
  symbols = "0123456789ABCDEFGHIJKLMNOPQRSTUVWXYZ"
  at = each(0..36)
  symbol = symbols[at..at + 1]
  fields = [
    codes("body", [symbol]),
    Field.check("check", Check { weights: [1], modulus: 36, symbols }),
  ]
  expect parsed(fields, symbol.repeat(2)) == "body={symbol} check={symbol}"
}

test "a check weighs each UTF-8 byte" {
  var values = Check { weights: [] }.values
  values["Å"[0]] = 1
  values["Å"[1]] = 2
  fields = [
    codes("site", ["Å"]),
    Field.digits("bin", 1),
    Field.check("check", Check { weights: [1, 2, 3], values }),
  ]

  // The total is 1 * 1 + 2 * 2 + 4 * 3.
  expect accepted(fields, "Å4") == "7"
}
