import runcode { Condition, Field, Row, Scheme }
import ./helpers { codes, parsed }

fn clothes() -> List<Field> {
  is_trousers = Condition.one_of("family", ["TR"])
  is_other = Condition.none_of("family", ["TR"])
  [
    codes("family", ["TS", "TR"]),
    codes("color", ["NV", "R"]).optional(),
    Field.digits("waist", 2).when(is_trousers),
    Field.codes("size", [
      Row("S", "short").when(is_trousers),
      Row("S", "small").when(is_other),
      Row("XL", "extra large").when(is_other),
    ]),
  ]
}

test "an optional field may be left out" {
  expect parsed(clothes(), "TSNVXL") == "family=TS color=NV size=XL"
  expect parsed(clothes(), "TSXL") == "family=TS size=XL"
}

test "an earlier field decides which fields and rows may follow" {
  expect parsed(clothes(), "TRR32S") == "family=TR color=R waist=32 size=S"
  expect parsed(clothes(), each("TRRS", "TSR32S", "TR32XL")).starts_with("unexplained")
}

test "a refusal only expects the fields of the branch that was taken" {
  expect parsed(clothes(), "TS?") == "unexplained at 2: expected color or size"
  expect parsed(clothes(), "TR?") == "unexplained at 2: expected color or waist"
}

test "a refusal doesn't offer an optional table that has no row for this branch" {
  color = codes("color", ["R", "G"])
  sale = Field.codes("sale", [Row("X", "on sale").when(Condition.one_of("color", ["R"]))])
  expect parsed([color, sale.optional()], "R?") == "unexplained at 1: expected sale or the end"
  expect parsed([color, sale.optional()], "GX") == "unexplained at 1: expected the end"

  // If it can't be left out, it's still what stands in the way.
  expect parsed([color, sale], "GX") == "unexplained at 1: expected sale"
}

test "an earlier field decides what a code means" {
  (code, meaning) = each(("TSS", "small"), ("TR32S", "short"))
  :valid(reading) = Scheme(clothes()).parse(code) else panic("no reading")
  expect reading.get("size")?.meaning() == meaning
}

test "a field can stand in for one that's absent, or come only with it" {
  fields = [
    codes("lab", ["L"]).optional(),
    Field.digits("bench", 1).when(Condition.present("lab")),
    Field.digits("van", 2).when(Condition.absent("lab")),
  ]

  expect parsed(fields, "L1") == "lab=L bench=1"
  expect parsed(fields, "12") == "van=12"
  expect parsed(fields, each("L12", "1", "L")).starts_with("unexplained")
}

test "the same text in different fields is two readings" {
  fields = [codes("left", ["X"]).optional(), codes("right", ["X"]).optional()]
  expect parsed(fields, "X") == "right=X or left=X"
  expect parsed(fields, "") == ""
}

test "a dead end on one branch doesn't hide the reading on another" {
  fields = [
    codes("family", ["A", "AB"]),
    codes("line", ["B"]).optional(),
    Field.digits("serial", 1),
    codes("grade", ["X"]).when(Condition.one_of("family", ["AB"])),
  ]

  expect parsed(fields, "AB1X") == "family=AB serial=1 grade=X"
}

test "a row or a field with several conditions needs them all" {
  is_red = Condition.one_of("color", ["R"])
  is_small = Condition.one_of("size", ["S"])
  sale = each(
    Field.codes("sale", [Row("X", "on sale").when(is_red).when(is_small)]).optional(),
    codes("sale", ["X"]).when(is_red).optional().when(is_small),
  )

  fields = [codes("color", ["R", "G"]), codes("size", ["S", "L"]), sale]
  expect parsed(fields, "RSX") == "color=R size=S sale=X"
  expect parsed(fields, "RS") == "color=R size=S"
  expect parsed(fields, each("RLX", "GSX", "GLX")).starts_with("unexplained at 2")
}
