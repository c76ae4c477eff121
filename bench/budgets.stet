// Large schemes of plain shapes. Each job has to take under 5 s, and each audit under 500 MB.

import random { Rng }
import runcode { Ambiguity, Condition, Field, Row, Scheme, SchemeError }
import tasks

fn in_budget(title: Str, work: fn() -> Bool, memory: Int = Size.max_items()) {
  start = Clock.monotonic()
  is_right = tasks.isolated(tasks.Limits { cpu: :total(5s), memory }, work) catch stop {
    panic("{title}: {stop}")
  }

  if not is_right { panic("wrong answer: {title}") }
  Console.print("{title}: {(Clock.monotonic() - start).ms()} ms")
}

fn audit_in_budget(
  title: Str,
  fields: [Field],
  ignore_case: Bool,
  is_right: fn(Ambiguity?) -> Bool,
) {
  scheme = scheme_of(fields, ignore_case)
  in_budget("audit {title}", () => is_right(scheme.audit()), memory: 500_000_000)
}

fn scheme_of(fields: [Field], ignore_case: Bool = false) -> Scheme {
  Scheme(fields, ignore_case) catch error { panic("{error}") }
}

fn error_in(fields: [Field], ignore_case: Bool = false) -> SchemeError? {
  _ = Scheme(fields, ignore_case) catch error { return error }
  none
}

fn codes(name: Str, list: [Text]) -> Field { Field.codes(name, list.map(code => Row(code, name))) }

fn one_of(name: Str, list: [Text]) -> Condition {
  Condition.one_of(name, list.map(code => code[..]))
}

// Each code up to 99 has a row for each of these regions. They list 4 million zips between them.
fn services(regions: [Condition]) -> List<Row> {
  var rows = List<Row>()
  for number in 100 - 4_000_000 / regions.sum(region => region.codes.size)..100 {
    for at, region in regions {
      rows.push(Row(number.zero_pad(2), "region {at}").when(region))
    }
  }

  rows
}

fn meaning(scheme: Scheme, code: Str) -> Text? {
  :valid(reading) = scheme.parse(code) else return none
  copy (try reading.get("service")?.meaning())
}

fn east_and_west() {
  zips = List.filled_by(40_000, number => number.zero_pad(5))
  var rows = services([one_of("zip", zips[..20_000]), one_of("zip", zips[20_000..])])
  in_budget("accept rows that share codes in the east and the west", () => {
    scheme = scheme_of([codes("zip", zips), Field.codes("service", rows)])
    meaning(scheme, "1999901") == "region 0" and meaning(scheme, "2000001") == "region 1"
  })

  rows[199].conditions[0].codes.push("19999")
  in_budget("refuse them if one zip is in both", () => {
    error_in([codes("zip", zips), Field.codes("service", rows)])
      == SchemeError { field: "service", mistake: :repeated_code("99") }
  })
}

// Deals the zips out among regions. The last may be written as none of the others.
fn any_regions(edit rng: Rng, count: Size, has_rest: Bool) {
  var zips = List.filled_by(40_000, number => "z{number}")
  table = codes("zip", zips)
  rng.shuffle(edit zips)

  size = zips.size / count
  var regions = List.filled_by(count, at => one_of("zip", zips[at * size..(at + 1) * size]))
  if has_rest {
    regions[count - 1] = Condition { ..one_of("zip", zips[..zips.size - size]), is_negated: true }
  }

  rng.shuffle(edit regions)
  var rows = services(regions)
  ignore_case = rng.below(2) == 0
  in_budget("accept rows that share codes in {count} regions", () => {
    error_in([table, Field.codes("service", rows)], ignore_case) is none
  })

  rows.push(Row("99", "a stray").when(one_of("zip", [zips[rng.below(zips.size)]])))
  in_budget("refuse a stray row among them", () => {
    error_in([table, Field.codes("service", rows)], ignore_case)?.mistake == :repeated_code("99")
  })
}

// Returns the first of AAA, AAB and so on.
fn families(count: Size) -> List<Text> {
  letters = "ABCDEFGHIJKLMNOPQRSTUVWXYZ".char_list()
  List.filled_by(count, at => "{letters[at / 676]}{letters[at / 26 % 26]}{letters[at % 26]}")
}

// Each family in turn has five runs of its own.
fn branches(count: Size) -> List<Field> {
  all = families(count)
  [codes("family", all)] + all.flat_map(family => List.filled_by(5, at => {
    Field.digits("{family} {at + 1}", 2).when(one_of("family", [family]))
  }))
}

fn read_branches() {
  scheme = scheme_of(branches(500))
  for family in ["AAA", "ATF"] {
    parts = "family={family} {family} 1=11 {family} 2=22 {family} 3=33 {family} 4=44 {family} 5=55"
    in_budget("read a code of {family} 20,000 times, among 500 families", () => {
      every _ in 0..20_000 {
        scheme.parse("{family}1122334455") is :valid(reading) and "{reading}" == parts
      }
    })
  }

  in_budget("refuse a short one 20,000 times", () => {
    every _ in 0..20_000 {
      scheme.parse("ATF11223344") is :unexplained(stop) and "{stop}" == "at 11: expected ATF 5"
    }
  })
}

// A family's fields may be together or spread out, and each may ask for the one before it instead.
type Layout = together | spread | chained

// Each family has five fields of any kind, which can hold 11, 22, 33, 44 and 55.
fn any_branches(edit rng: Rng, count: Size, layout: Layout) -> List<Field> {
  all = families(count)
  var fields = List<Field>()
  for family in all {
    for place in 1..=5 {
      name = "{family} {place}"
      field = match rng.below(4) {
        0 => Field.digits(name, 2).within(1, 59)
        1 => codes(name, ["{place}{place}", "X{place}"])
        2 => Field.characters(name, "12345Y", 2)
        else => if place == 5 { Field.digits(name, 1, up_to: 3) } else { Field.digits(name, 2) }
      }

      fields.push(
        field.when(
          if layout is :chained and place > 1 {
            Condition.present("{family} {place - 1}")
          } else {
            one_of("family", [family])
          }
        )
      )
    }
  }

  if layout is :spread { fields.sort_by(field => field.name[4]) }
  [codes("family", all)] + fields
}

fn read_any_branches(edit rng: Rng, layout: Layout) {
  scheme = scheme_of(any_branches(edit rng, 500, layout), ignore_case: rng.below(2) == 0)
  all = families(500)
  in_budget("read 20,000 codes of 500 families, {layout}", () => {
    every at in 0..20_000 { scheme.parse("{all[at % 500]}1122334455") is :valid(_) }
  })

  in_budget("refuse as many that go on too long", () => {
    every at in 0..20_000 {
      scheme.parse("{all[at % 500]}1122334455?") is :unexplained(stop) and stop.position == 13
    }
  })
}

// Gives the family's last two runs a third digit, so that five digits split in two ways.
fn with_double(fields: [Field], family: Str) -> List<Field> {
  fields.map(field => if field.name == "{family} 4" or field.name == "{family} 5" {
    Field { ..Field.digits(field.name, 2, up_to: 3), conditions: field.conditions }
  } else {
    field
  })
}

fn audit_branches(title: Str, fields: [Field], family: Str, ignore_case: Bool = false) {
  audit_in_budget("2,000 families, {title}", fields, ignore_case, found => found is none)
  audit_in_budget(
    "them with a double in {family}",
    with_double(fields, family),
    ignore_case,
    found => {
      found is some(double) and double.code.size == 14 and double.code.starts_with(family)
    },
  )
}

// Each maker has ten models of its own, which come after the fields in the middle.
fn catalog(makers: [Text], middle: [Field], model: fn(Size, Char) -> Text) -> List<Field> {
  var models = List<Row>()
  for at, maker in makers {
    for letter in "ABCDEFGHIJ".chars {
      models.push(Row(model(at, letter), "a model").when(one_of("maker", [maker])))
    }
  }

  [codes("maker", makers)] + middle + [Field.codes("model", models)]
}

fn audit_catalog() {
  makers = List.filled_by(1_000, number => number.zero_pad(3))
  items = codes("item", List.filled_by(30_000, number => "{10_000_000 + 2_999 * number}"))
  fields = catalog(makers, [items], (_, letter) => "{letter}")
  audit_in_budget("a catalog with its items in the middle", fields, false, found => found is none)

  runs = ["first", "second"].map(name => Field.digits(name, 1, up_to: 2))
  audit_in_budget("it with two runs at the end", fields + runs, false, found => {
    double = found else return false
    sizes = [double.first, double.second].filter_map(reading => reading.get("first")?.text.size)
    double.code.size == 15 and sizes.sorted() == [1, 2]
  })

  scheme = scheme_of(fields)
  in_budget("read its codes", () => {
    scheme.parse("00710002999C") is :valid(_)
      and scheme.parse("00710003000C") is :unexplained(stop)
      and "{stop}" == "at 3: expected item"
  })
}

// What comes between a catalog's makers and its models.
type Middle = one_length | many_lengths | after_many_lengths | optional | two_tables | partly_linked

fn any_items(edit rng: Rng, name: Str, shortest: Size, longest: Size) -> Field {
  var items = Set<Text>()
  while items.size < 30_000 {
    size = shortest + rng.below(longest - shortest + 1)
    items.add(rng.below(Int(10).pow(size)).zero_pad(size))
  }

  codes(name, items.keys())
}

// Makers and items have only digits, and at most one of them varies in length. A model begins with
// a letter. So no code splits in two ways, until an item is given a model's first letter.
fn audit_any_catalog(edit rng: Rng, shape: Middle) {
  makers = List.filled_by(
    1_000,
    number => number.zero_pad(if shape is :after_many_lengths { 1 } else { 3 }),
  )
  var items = any_items(edit rng, "item", if shape is :many_lengths { 4 } else { 8 }, 8)
    .rows()
    .map(row => row)
  if shape is :partly_linked { items[0] = items[0].when(one_of("maker", makers[..500])) }

  before: List<Field> = if shape is :two_tables { [any_items(edit rng, "line", 6, 6)] } else { [] }
  item = items[1 + rng.below(items.size - 1)].code
  (maker, ignore_case) = (rng.below(makers.size), rng.below(2) == 0)
  for has_double in [false, true] {
    if has_double { items.push(Row("{item}A", "an item")) }
    middle = Field { ..Field.codes("item", items), is_optional: shape is :optional }
    fields = catalog(makers, copy before + [middle], (at, letter) => {
      if at == maker and letter == 'A' { "AB{at}" } else { "{letter}{at}" }
    })

    size = makers[maker].size + 6 * before.size + "{item}AB{maker}".size
    audit_in_budget("a catalog, {shape}, double: {has_double}", fields, ignore_case, found => {
      if has_double { found?.code.size == size } else { found is none }
    })
  }
}

// A sixth of the items begin others, and every maker's models can take what's left over.
fn audit_many_doubles(edit rng: Rng) {
  makers = List.filled_by(1_000, number => number.zero_pad(3))
  items = any_items(edit rng, "item", 8, 8).rows()[..25_000].map(row => row.code)
  middle = codes("item", items + items[..5_000].map(item => item + "A"))
  fields =
    catalog(makers, [middle], (at, letter) => if letter == 'A' { "AB{at}" } else { "{letter}{at}" })
  audit_in_budget(
    "a catalog with 5 million doubles",
    fields,
    false,
    found => found?.code.size == 14,
  )
}

fn main() {
  var rng = random.new(1)
  for shape in Middle.all { audit_any_catalog(edit rng, shape) }
  audit_catalog()
  audit_many_doubles(edit rng)
  for layout in Layout.all {
    fields = any_branches(edit rng, 2_000, layout)
    audit_branches("{layout}", fields, families(2_000)[rng.below(2_000)], rng.below(2) == 0)
  }

  audit_branches("of plain runs", branches(2_000), "CYX")
  for layout in Layout.all { read_any_branches(edit rng, layout) }
  read_branches()
  east_and_west()
  for (count, has_rest) in [(2, true), (10, false), (50, true), (400, false)] {
    any_regions(edit rng, count, has_rest)
  }
}
