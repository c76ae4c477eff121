import random
import runcode { Check, Condition, Field, Mistake, Row, Scheme, SchemeError }
import ./helpers { codes, error_in }

test "one code may begin another" {
  expect error_in([codes("size", ["X", "XL"]), Field.digits("serial", 1, up_to: 3)]) is none
}

test "a table needs codes, and each has one meaning" {
  expect error_in([codes("size", [])])?.mistake == :empty_table
  expect error_in([codes("size", ["S", ""])])?.mistake == :empty_code
  expect error_in([codes("size", ["S", "M", "S"])])?.mistake == :repeated_code("S")
}

test "a run needs a length that it can have" {
  expect error_in([Field.digits("serial", each(0, -1))])?.mistake == :bad_length
  expect error_in([Field.digits("serial", 3, up_to: 2)])?.mistake == :bad_length
}

test "an error names its field" {
  _ = Scheme([codes("size", ["S"]), codes("size", ["M"])]) catch error {
    expect error == SchemeError { field: "size", mistake: :repeated_name }
    expect "{error}" == `field "size": an earlier field has the same name`
    return
  }

  panic("the scheme was accepted")
}

test "a condition names an earlier field, and codes that it has" {
  serial = Field.digits("serial", 2)
  expect error_in([serial.when(Condition.present("size")), codes("size", ["S"])])?.mistake
    == :unknown_field("size")
  expect error_in([serial.when(Condition.absent("serial"))])?.mistake == :unknown_field("serial")
  expect error_in([codes("size", ["S"]), serial.when(Condition.none_of("size", ["Z"]))])?.mistake
    == :unknown_code("Z")

  fit = Field.codes("fit", [Row("N", "narrow").when(Condition.one_of("serial", ["01"]))])
  expect error_in([serial, fit])?.mistake == :unknown_code("01")
}

fn mistake_in_pair(first: Condition, second: Condition) -> Mistake? {
  fit = Field.codes("fit", [Row("N", "narrow").when(first), Row("N", "normal").when(second)])
  error_in([codes("size", ["S", "M", "L"]), Field.digits("serial", 1).optional(), fit])?.mistake
}

test "rows may share a code only if their conditions conflict" {
  small = Condition.one_of("size", ["S"])
  expect mistake_in_pair(small, Condition.one_of("size", ["M", "L"])) is none
  expect mistake_in_pair(small, Condition.none_of("size", ["S", "M"])) is none
  expect mistake_in_pair(Condition.present("serial"), Condition.absent("serial")) is none

  overlapping = each(
    Condition.one_of("size", ["M", "S"]),
    Condition.none_of("size", ["M"]),
    Condition.absent("serial"),
  )

  expect mistake_in_pair(small, overlapping) == :repeated_code("N")
  expect mistake_in_pair(overlapping, small) == :repeated_code("N")
}

test "every two rows with one code have to conflict, however far apart they are" {
  // Each row counts for one size, or with none for all of them.
  choices: List<Text?> = ["S", "M", "L", none]
  picked = [each(0..4), each(0..4), each(0..4)].map(at => choices[at])
  var rows = List<Row>()
  for at, size in picked {
    row = Row("N", "fit {at}")
    rows.push(if size is some(code) { row.when(Condition.one_of("size", [code])) } else { row })
    rows.push(Row("W{at}", "another fit"))
  }

  mistake = error_in([codes("size", ["S", "M", "L"]), Field.codes("fit", rows)])?.mistake
  are_apart = Set.of(picked.filter_map(size => size)).size == 3
  expect if are_apart { mistake is none } else { mistake == :repeated_code("N") }
}

// Lists of any length, about either of two tables, that may or may not have a code in common.
test "rows may share a code just when every two have lists that conflict" (seed: u64) {
  var rng = random.new(seed)
  all = List.filled_by(40, number => "{number}")
  tables = ["a", "b"].map(name => codes(name, all))
  for _ in 0..20 {
    rows = List.filled_by(2 + rng.below(3), _ => {
      var row = Row("N", "a row")
      for name in ["a", "b"] {
        if rng.below(4) == 0 { continue }
        first = rng.below(30)
        listed = all[first..].first_items(1 + rng.below(25))
        row = row.when(Condition { field: name, codes: listed, is_negated: rng.below(4) == 0 })
      }

      row
    })

    are_apart = every later in 0..rows.size {
      every earlier in 0..later {
        shuts_out(rows[earlier], rows[later]) or shuts_out(rows[later], rows[earlier])
      }
    }

    mistake = error_in(tables + [Field.codes("fit", rows)])?.mistake
    expect if are_apart { mistake is none } else { mistake == :repeated_code("N") }
  }
}

// The first row asks for some codes of a table, and the second allows none of them.
fn shuts_out(first: Row, second: Row) -> Bool {
  first.conditions.any(
    mine => not mine.is_negated and second.conditions.any(theirs => {
      theirs.field == mine.field
        and mine.codes.all(code => theirs.codes.has(code) == theirs.is_negated)
    })
  )
}

fn mistake_in_check(check: Check) -> Mistake? {
  error_in([codes("size", ["s"]), Field.digits("serial", 2), Field.check("check", check)])?.mistake
}

test "a check has to be one that can be worked out" {
  good = Check { weights: [1], over: ["serial"] }
  expect mistake_in_check(good) is none
  expect mistake_in_check(Check { ..good, weights: [] }) == :no_weights
  expect mistake_in_check(Check { ..good, modulus: each(0, 1) }) == :bad_modulus
  expect mistake_in_check(Check { ..good, symbols: each("", "é", "0123456789X") }) == :bad_symbols
  expect mistake_in_check(Check { ..good, over: ["check"] }) == :unknown_field("check")
  expect mistake_in_check(Check { ..good, over: [] }) == :nothing_covered
  expect mistake_in_check(Check { ..good, over: none }) == :no_value("size")
  expect mistake_in_check(Check { ..good, values: Map() }) == :no_value("serial")
}

test "every name in a check's list is looked at, wherever it stands" {
  (name, mistake) =
    each(("sise", Mistake.unknown_field("sise")), ("size", Mistake.no_value("size")))
  expect mistake_in_check(Check { weights: [1], over: ["serial", name] }) == mistake
  expect mistake_in_check(Check { weights: [1], over: [name, "serial"] }) == mistake
}

test "every character that a check covers needs a value, or parsing would have none to add" {
  covered = each(
    codes("size", ["S", "Mx"]),
    codes("size", ["S", "x", "M"]),
    Field.check("size", Check { weights: [1], modulus: 11, symbols: "0123456789x" }),
  )

  fields = [Field.digits("serial", 2), covered, Field.check("check", Check { weights: [1] })]
  expect error_in(fields)?.mistake == :no_value("size")

  var values = Check { weights: [] }.values
  _ = values.swap_remove(u8(each('0'..='9')))
  expect mistake_in_check(Check { weights: [1], over: ["serial"], values }) == :no_value("serial")
}

test "a check needs a value for every digit, whatever the run's range" {
  check = Check { weights: [1], values: Map.of_pairs([('0', 0), ('1', 1)]) }
  error = try error_in([Field.digits("n", 1).within(0, 1), Field.check("k", check)])
  expect "{error}"
    == `field "k": the check covers "n", which can hold a character that has no value`
}

test "a check's mistakes are reported in order: its values, a range, its symbols, its list" {
  digits = [Field.digits("a", 1), Field.digits("b", 1)]
  check = Check { weights: [1], symbols: "xX", over: ["b", "a"] }
  k = Field.check("k", check)
  expect error_in(digits + [k])?.mistake == :out_of_order(["a", "b"])
  expect error_in(digits + [k], ignore_case: true)?.mistake == :two_cases('X')
  expect error_in(digits + [k.within(0, 9)], ignore_case: true)?.mistake == :not_a_number("k")

  var values = Map.of("0123456789".bytes, digit => (digit, u32(digit - '0')))
  values['q'] = 1
  values['Q'] = 2
  with_values = Field.check("k", Check { ..check, values })
  last = each(with_values, with_values.within(0, 9))
  expect error_in(digits + [last], ignore_case: true)?.mistake == :two_values('Q')
}

test "a condition can't list a text of a run or a check, even one that it could hold" {
  earlier = each(
    Field.digits("n", 1),
    Field.characters("n", "0", 1),
    Field.check("n", Check { weights: [1] }),
  )

  mark = codes("size", ["S"]).when(Condition.one_of("n", ["0"]))
  expect error_in([Field.digits("body", 1), earlier, mark])?.mistake == :unknown_code("0")
}

test "an error says what's wrong with a range or a table" {
  expect "{try error_in([Field.digits("n", 2).within(100, 200)])}"
    == `field "n": the range's least number needs more digits than the run may have`
  expect "{try error_in([codes("size", ["S", "S"])])}"
    == `field "size": two rows have the code "S", and their conditions don't conflict`
}
