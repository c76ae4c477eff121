// Schemes that ignore case.

import runcode { Condition, Field, Row, Scheme }
import ./helpers { audited, codes, error_in, parsed }

fn clothing() -> List<Field> {
  [
    Field.codes("family", [Row("TS", "T-shirt"), Row("TR", "trousers")]),
    Field.digits("waist", 2).when(Condition.one_of("family", ["TR"])),
    Field.codes("size", [Row("S", "small"), Row("L", "large"), Row("XL", "extra large")]),
    Field.codes("color", [Row("NV", "navy"), Row("R", "red")]).optional(),
    Field.digits("style", 3),
  ]
}

fn in_any_case(fields: [Field], code: Str) -> Text { parsed(fields, code, ignore_case: true) }

fn meanings(fields: [Field], code: Str) -> List<Text> {
  :valid(reading) = Scheme(fields, ignore_case: true).parse(code) else panic("not a valid code")
  reading.parts.filter_map(part => part.meaning().map(meaning => copy meaning))
}

test "a part has its row's meaning, and its text as it was typed" {
  expect in_any_case(clothing(), "tsxlnv042") == "family=ts size=xl color=nv style=042"
  expect meanings(clothing(), each("tsxlnv042", "TsXlnV042")) == ["T-shirt", "extra large", "navy"]
}

test "case matters unless a scheme asks to ignore it" {
  expect Scheme(clothing()).parse("tsxlnv042") is :unexplained(stop) and stop.position == 0
}

test "a condition holds of a code in either case" {
  expect in_any_case(clothing(), "tr32lr007") == "family=tr waist=32 size=l color=r style=007"
  expect in_any_case(clothing(), "trl007") == "unexplained at 2: expected waist"
  expect Scheme(clothing(), ignore_case: true).parse("tRl007") is :unexplained(stop)
    and "{stop.so_far}" == "family=tR"
}

test "a condition needn't write a code in its table's case" {
  fields = [
    Field.digits("amount", 3),
    codes("unit", ["mL", "kg"]),
    codes("form", ["F"]).when(Condition.one_of("unit", ["ML"])),
  ]

  expect in_any_case(fields, "250MLf") == "amount=250 unit=ML form=f"
  expect in_any_case(fields, "250KG") == "amount=250 unit=KG"
  expect in_any_case(fields, "250kgF") == "unexplained at 5: expected the end"
  expect error_in(fields)?.mistake == :unknown_code("ML")
}

test "an alphabet has both cases of its letters" {
  fields = [Field.characters("lot", "aB", 4)]
  expect in_any_case(fields, "aAbB") == "lot=aAbB"
  expect in_any_case(fields, "aAbc") == "unexplained at 0: expected lot"
}

test "only the letters A to Z have another case" {
  fields = [codes("site", ["ÅB", "A["])]
  expect in_any_case(fields, "Åb") == "site=Åb"
  expect in_any_case(fields, "a[") == "site=a["
  expect in_any_case(fields, each("åb", "a\{", " a[", "a-[")) == "unexplained at 0: expected site"
}

test "the names of fields are still exact" {
  expect in_any_case([codes("n", ["A"]), codes("N", ["b"])], "aB") == "n=a N=B"

  fields = [codes("unit", ["mL"]), codes("form", ["F"]).when(Condition.present("UNIT"))]
  expect error_in(fields, ignore_case: true)?.mistake == :unknown_field("UNIT")
}

test "ignoring case can give a code two readings, and the audit finds it" {
  fields = [codes("prefix", ["M"]).optional(), codes("unit", ["mL", "L"])]
  expect audited(fields) == "clean"
  expect audited(fields, ignore_case: true) == "ML: unit=ML or prefix=M unit=L"
  expect in_any_case(fields, "ml") == "unit=ml or prefix=m unit=l"
}
