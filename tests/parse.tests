import runcode { Field, Row, Scheme }
import ./helpers { codes, parsed }

fn shirts() -> List<Field> {
  [
    Field.codes("family", [Row("TS", "T-shirt"), Row("T", "tie")]),
    Field.codes("size", [Row("S", "small"), Row("L", "large"), Row("XL", "extra large")]),
    Field.codes("color", [Row("NV", "navy"), Row("R", "red")]),
    Field.digits("style", 3),
  ]
}

test "a code is split into typed fields with their meanings" {
  :valid(reading) = Scheme(shirts()).parse("TSXLNV042") else panic("no reading")
  expect reading.parts.map(part => part.text) == ["TS", "XL", "NV", "042"]
  expect reading.parts.map(part => Int(part.start)) == [0, 2, 4, 6]
  expect reading.get("size")?.meaning() == "extra large"
  expect reading.get("size")?.number() is none
  expect reading.get("style")?.number() == 42
  expect reading.get("style")?.meaning() is none
  expect reading.get("weight") is none
}

test "a part is found by its whole name, and a table's code is never a number" {
  fields = [codes("bin row", ["7"]), Field.digits("bin", 1)]
  :valid(reading) = Scheme(fields).parse("72") else panic("no reading")
  expect reading.get("bin")?.number() == 2
  expect reading.get("bin row") is some(row) and row.text == "7" and row.number() is none
}

test "the longest code isn't taken when only a shorter one leads to the end" {
  expect parsed(shirts(), "TSR001") == "family=T size=S color=R style=001"
}

test "a code has to be explained to its last character" {
  expect parsed(shirts(), each("", "tsxlnv042")) == "unexplained at 0: expected family"
  expect parsed(shirts(), each("TSXLNV04", "TSXLNV+42", "TSXLNV٤2"))
    == "unexplained at 6: expected style"
  expect parsed(shirts(), each("TSXLNV0421", "TSXLNV042 ")) == "unexplained at 9: expected the end"
}

test "a refusal has the furthest position, with all that could have come there" {
  expect parsed(shirts(), "TSQ") == "unexplained at 2: expected size or color"

  :unexplained(stop) = Scheme(shirts()).parse("TSXLQ042") else panic("it was explained")
  expect stop.position == 4 and "{stop.so_far}" == "family=TS size=XL"
  expect stop.expected == ["color"] and not stop.could_end
}

test "a code with two readings is ambiguous" {
  fields = [codes("rack", ["A", "A1"]), Field.digits("bin", 1, up_to: 2)]
  expect parsed(fields, "A12") == "rack=A bin=12 or rack=A1 bin=2"
  expect parsed(fields, "A123") == "rack=A1 bin=23"
}

test "codes needn't be ASCII" {
  fields = [codes("site", ["Å", "ÅÄ"]), codes("unit", ["µ", "Äg"])]
  expect parsed(fields, "ÅÄg") == "site=Å unit=Äg"
  expect parsed(fields, "ÅÄµ") == "site=ÅÄ unit=µ"
}

test "a run that's too long for an Int keeps its text" {
  code = "9".repeat(30)
  :valid(reading) = Scheme([Field.digits("id", 1, up_to: Int.max_value())]).parse(code) else {
    panic("no reading")
  }

  expect reading.parts[0].text == code and reading.parts[0].number() is none
}

test "a code that can be begun in countless ways is still answered" {
  runs = List.filled_by(60, index => Field.digits("run {index}", 1, up_to: 3).optional())
  scheme = Scheme(runs + [codes("last", ["Z"])])
  digits = "7".repeat(90)
  expect scheme.parse(digits + "?") is :unexplained(stop) and stop.position == 90
  expect scheme.parse(digits + "Z") is :ambiguous(_, _)
  expect scheme.parse(digits + digits + "Z") is :valid(_)
}

test "a scheme with no fields reads only the empty code" {
  expect Scheme([]).parse("") is :valid(reading) and reading.parts.is_empty()
  expect parsed([], "A") == "unexplained at 0: expected the end"
}
