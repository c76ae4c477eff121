// Schemes that ignore case.

import runcode { Check, Clash, Condition, Field, Row, Scheme }
import ./helpers { audited, codes, error_in, parsed, wrong_check }

fn clothing() -> List<Field> {
  [
    Field.codes("family", [Row("TS", "T-shirt"), Row("TR", "trousers")]),
    Field.digits("waist", 2).when(Condition.one_of("family", ["TR"])),
    Field.codes("size", [Row("S", "small"), Row("L", "large"), Row("XL", "extra large")]),
    Field.codes("color", [Row("NV", "navy"), Row("R", "red")]).optional(),
    Field.digits("style", 3),
  ]
}

fn in_any_case(fields: [Field], code: Str) -> Text { parsed(fields, code, ignore_case: true) }

fn meanings(fields: [Field], code: Str) -> List<Text> {
  :valid(reading) = Scheme(fields, ignore_case: true).parse(code) else panic("not a valid code")
  reading.parts.filter_map(part => part.meaning().map(meaning => copy meaning))
}

test "a part has its row's meaning, and its text as it was typed" {
  expect in_any_case(clothing(), "tsxlnv042") == "family=ts size=xl color=nv style=042"
  expect meanings(clothing(), each("tsxlnv042", "TsXlnV042")) == ["T-shirt", "extra large", "navy"]
}

test "case matters unless a scheme asks to ignore it" {
  expect Scheme(clothing()).parse("tsxlnv042") is :unexplained(stop) and stop.position == 0
}

test "a condition holds of a code in either case" {
  expect in_any_case(clothing(), "tr32lr007") == "family=tr waist=32 size=l color=r style=007"
  expect in_any_case(clothing(), "trl007") == "unexplained at 2: expected waist"
  expect Scheme(clothing(), ignore_case: true).parse("tRl007") is :unexplained(stop)
    and "{stop.so_far}" == "family=tR"
}

test "a condition needn't write a code in its table's case" {
  fields = [
    Field.digits("amount", 3),
    codes("unit", ["mL", "kg"]),
    codes("form", ["F"]).when(Condition.one_of("unit", ["ML"])),
  ]

  expect in_any_case(fields, "250MLf") == "amount=250 unit=ML form=f"
  expect in_any_case(fields, "250KG") == "amount=250 unit=KG"
  expect in_any_case(fields, "250kgF") == "unexplained at 5: expected the end"
  expect error_in(fields)?.mistake == :unknown_code("ML")
}

test "an alphabet has both cases of its letters" {
  fields = [Field.characters("lot", "aB", 4)]
  expect in_any_case(fields, "aAbB") == "lot=aAbB"
  expect in_any_case(fields, "aAbc") == "unexplained at 0: expected lot"
}

test "only the letters A to Z have another case" {
  fields = [codes("site", ["ÅB", "A["])]
  expect in_any_case(fields, "Åb") == "site=Åb"
  expect in_any_case(fields, "a[") == "site=a["
  expect in_any_case(fields, each("åb", "a\{", " a[", "a-[")) == "unexplained at 0: expected site"
}

test "the names of fields are still exact" {
  expect in_any_case([codes("n", ["A"]), codes("N", ["b"])], "aB") == "n=a N=B"

  fields = [codes("unit", ["mL"]), codes("form", ["F"]).when(Condition.present("UNIT"))]
  expect error_in(fields, ignore_case: true)?.mistake == :unknown_field("UNIT")
}

test "ignoring case can give a code two readings, and the audit finds it" {
  fields = [codes("prefix", ["M"]).optional(), codes("unit", ["mL", "L"])]
  expect audited(fields) == "clean"
  expect audited(fields, ignore_case: true) == "ML: unit=ML or prefix=M unit=L"
  expect in_any_case(fields, "ml") == "unit=ml or prefix=m unit=l"
}

fn isbn(symbols: Str) -> List<Field> {
  check = Check { weights: [1, 2, 3, 4, 5, 6, 7, 8, 9], modulus: 11, symbols }
  [Field.digits("body", 9), Field.check("k", check)]
}

test "a check digit matches in either case, is found as typed, and is offered as written" {
  ten = each("X", "x")
  fields = isbn("0123456789{ten}")
  expect in_any_case(fields, "080442957x") == "body=080442957 k=x"
  expect in_any_case(fields, "080442957X") == "body=080442957 k=X"
  expect "{wrong_check(fields, "030640615x", ignore_case: true)}"
    == "at 9: k is x where 2 is right (body=030640615 k=x)"
  expect "{wrong_check(fields, "0804429570", ignore_case: true)}"
    == "at 9: k is 0 where {ten} is right (body=080442957 k=0)"
}

test "the default values cover small letters" {
  fields = [Field.characters("lot", "abcdef", 2), Field.check("k", Check { weights: [1] })]
  expect in_any_case(fields, "ab1") == "lot=ab k=1"
  expect in_any_case(fields, "AB1") == "lot=AB k=1"
  expect "{wrong_check(fields, "aB2", ignore_case: true)}"
    == "at 2: k is 2 where 1 is right (lot=aB k=2)"
  expect error_in(fields)?.mistake == :no_value("lot")
}

test "a value that's given for a small letter serves for its capital" {
  check = Field.check("k", Check { weights: [1], values: Map.of_pairs([('q', 7)]) })
  letter = each("q", "Q")
  expect in_any_case([codes("lot", ["Q"]), check], "{letter}7") == "lot={letter} k=7"
  expect error_in([codes("lot", ["r"]), check], ignore_case: true)?.mistake == :no_value("lot")
}

fn dozen(symbols: Str) -> List<Field> {
  [Field.digits("n", 2), Field.check("k", Check { weights: [1], modulus: 12, symbols })]
}

test "a check's symbols can't have a letter in both cases" {
  fields = dozen(each("0123456789xX", "0123456789Xx", "x123456789aX"))
  expect error_in(fields) is none

  error = try error_in(fields, ignore_case: true)
  expect error.mistake == :two_cases('X')
  expect "{error}" == `field "k": case is ignored, but the check's symbols have X in both cases`
}

test "a symbol may be repeated exactly" {
  fields = dozen(each("0123456789XX", "0123456789xx"))
  expect in_any_case(fields, "55x") == "n=55 k=x"
  expect in_any_case(fields, "56x") == "n=56 k=x"
}

test "only two cases of one letter are refused as symbols" {
  (one, other) = (u8(each(0..128)), u8(each('A', 'Z', 'a', 'z', '@', '[', '`', '{', '0')))
  is_one_letter = one.is_letter() and (one ^ 32) == other
  error = error_in(dozen("{Char(one)}{Char(other)}"), ignore_case: true)
  expect (error is not none) == is_one_letter
}

test "two cases are reported before a clash, and before a later field's mistake" {
  fields = dozen("xX")
  never_there = fields[1].when(Condition.absent("n"))
  error = try error_in([fields[0], never_there, codes("empty", [])], ignore_case: true)
  expect error.field == "k" and error.mistake == :two_cases('X')
}

fn base_62() -> List<Field> {
  symbols = "0123456789ABCDEFGHIJKLMNOPQRSTUVWXYZabcdefghijklmnopqrstuvwxyz"
  check = Check { weights: [1, 3, 7, 13, 17, 19], modulus: 62, symbols }
  [Field.digits("n", 6), Field.check("k", check)]
}

test "a check that needs both cases of a letter can't ignore case" {
  expect parsed(base_62(), "187244w") == "n=187244 k=w"
  expect Scheme(base_62()).parse("187044w") is :wrong_check(wrong)
    and "{wrong}" == "at 6: k is w where W is right (n=187044 k=w)"
  expect error_in(base_62(), ignore_case: true)?.field == "k"
}

test "a check can't give a letter's two cases different values" {
  (first, second) = each((u8('q'), u8('Q')), (u8('Q'), u8('q')))
  lot = codes("lot", [each("q", "r")])
  same = Check { weights: [1], values: Map.of_pairs([(first, 7), (second, 7), ('R', 1)]) }
  expect error_in([lot, Field.check("k", same)], ignore_case: true) is none

  different = Check { ..same, values: Map.of_pairs([(first, 7), (second, 8), ('r', 1)]) }
  fields = [lot, Field.check("k", different)]
  expect error_in(fields) is none

  error = try error_in(fields, ignore_case: true)
  expect error.mistake == :two_values('Q')
  expect "{error}" == `field "k": case is ignored, but the check gives Q a different value in each`
}

test "rows whose codes differ only in case need conditions that conflict" {
  kind = codes("kind", ["a", "b"])
  small = Row("mL", "milliliter").when(Condition.one_of("kind", ["a"]))
  large = Row("ML", "megaliter")
  overlapping = each(
    large,
    large.when(Condition.one_of("kind", ["A"])),
    large.when(Condition.none_of("kind", ["B"])),
  )

  expect error_in([kind, Field.codes("unit", [small, overlapping])], ignore_case: true)?.mistake
    == :repeated_code("mL")
  expect error_in([kind, Field.codes("unit", [small, large])]) is none

  fields = [kind, Field.codes("unit", [small, large.when(Condition.none_of("kind", ["A"]))])]
  expect meanings(fields, "AML") == ["kind a", "milliliter"]
  expect meanings(fields, "bmL") == ["kind b", "megaliter"]
}

test "conditions clash, or don't, whichever case they're written in" {
  unit = codes("unit", ["mL", "kg"])
  row = Row("f", "fluid").when(Condition.one_of("unit", ["ml"]))
  agreeing = row.when(Condition.one_of("unit", ["ML"]))
  expect error_in([unit, Field.codes("form", [agreeing])], ignore_case: true) is none

  // The error has to name the row f, since the row F has no clash.
  flakes = Row("F", "flakes").when(Condition.one_of("unit", ["KG"]))
  clashing = row.when(Condition.none_of("unit", ["ML"]))
  expect error_in([unit, Field.codes("form", [flakes, clashing])], ignore_case: true)?.mistake
    == :never_holds(Clash { earlier: "unit", row: "f" })
}

test "an unknown code is quoted as it's written" {
  is_listed = Condition.one_of("unit", ["KG", "dL"])
  form = each(
    codes("form", ["F"]).when(is_listed),
    Field.codes("form", [Row("P", "powder"), Row("F", "fluid").when(is_listed)]),
  )
  expect error_in([codes("unit", ["mL", "kg"]), form], ignore_case: true)?.mistake
    == :unknown_code("dL")
}

test "of several letters in both cases, the first that's written small is named" {
  check = Check { weights: [1], modulus: 4, symbols: "ABba" }
  expect error_in([Field.digits("n", 2), Field.check("k", check)], ignore_case: true)?.mistake
    == :two_cases('B')
}

test "the audit's example has only its letters A to Z in capitals" {
  fields = [codes("site", ["Å", "ÅÄ"]), codes("unit", ["Äg", "g"])]
  expect Scheme(fields).audit()?.code == "ÅÄg"

  scheme = Scheme(fields, ignore_case: true)
  expect scheme.audit()?.code == "ÅÄG"
  expect scheme.parse("ÅÄg") is :ambiguous(_, _)
  expect in_any_case(fields, "Åäg") == "unexplained at 2: expected unit"
}
