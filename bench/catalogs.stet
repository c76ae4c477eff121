// Makers, then large tables, and then the models that each maker has.

import random { Rng }
import runcode { Check, Field, Row }
import ../tests/helpers { codes }
import ./budget { audit_in_budget, in_budget, one_of, scheme_of }

pub fn run(edit rng: Rng) {
  for shape in Middle.all { audit_any_catalog(edit rng, shape) }
  audit_catalog()
  audit_many_doubles(edit rng)
  for ignore_case in [false, true] { use_everyday_catalog(ignore_case) }
}

// Each maker has models of its own, which come after the fields in the middle. `models_of` is given
// a maker's position.
fn catalog(makers: [Text], middle: [Field], models_of: fn(Size) -> List<Text>) -> List<Field> {
  var models = List<Row>()
  for at, maker in makers {
    for code in models_of(at) {
      models.push(Row(code, "a model").when(one_of("maker", [maker])))
    }
  }

  [codes("maker", makers)] + middle + [Field.codes("model", models)]
}

// Returns the ten models A to J, each with this ending. With `can_overlap`, the first is AB
// instead, so that its A could be the end of an item.
fn ten_models(ending: Str, can_overlap: Bool = false) -> List<Text> {
  "ABCDEFGHIJ".char_list().map(letter => {
    if can_overlap and letter == 'A' { "AB{ending}" } else { "{letter}{ending}" }
  })
}

// 300 makers with 30 models each, and 3,000 finishes that any of them can have.
fn use_everyday_catalog(ignore_case: Bool) {
  makers = List.filled_by(300, maker => "M{maker}")
  finishes = codes("finish", List.filled_by(3_000, finish => "F{finish}"))
  fields = catalog(makers, [finishes], _ => List.filled_by(30, model => "T{model}"))
    + [Field.digits("serial", 6), Field.check("check", Check { weights: [1], over: ["serial"] })]

  title = if ignore_case { "12,300 rows, ignoring case" } else { "12,300 rows" }
  audit_in_budget(title, fields, found => found is none, ignore_case)

  scheme = scheme_of(fields, ignore_case)
  in_budget("read 20,000 codes by {title}", () => {
    every number in 0..20_000 {
      code = "M{number % 300}F{number % 3_000}T{number % 30}1234561"
      scheme.parse(if ignore_case { code.lower_ascii() } else { code }) is :valid(_)
    }
  })

  long = "7".repeat(1_000_000)
  in_budget("refuse a megabyte", () => scheme.parse(long) is :unexplained(_))
}

fn audit_catalog() {
  makers = List.filled_by(1_000, number => number.zero_pad(3))
  items = codes("item", List.filled_by(30_000, number => "{10_000_000 + 2_999 * number}"))
  fields = catalog(makers, [items], _ => ten_models(""))
  audit_in_budget("a catalog with its items in the middle", fields, found => found is none)

  runs = ["first", "second"].map(name => Field.digits(name, 1, up_to: 2))
  audit_in_budget("it with two runs at the end", fields + runs, found => {
    double = found else return false
    sizes = [double.first, double.second].filter_map(reading => reading.get("first")?.text.size)
    double.code.size == 15 and sizes.sorted() == [1, 2]
  })

  scheme = scheme_of(fields)
  in_budget("read its codes", () => {
    scheme.parse("00710002999C") is :valid(_)
      and scheme.parse("00710003000C") is :unexplained(stop)
      and "{stop}" == "at 3: expected item"
  })
}

// What comes between a catalog's makers and its models.
type Middle = one_length | many_lengths | after_many_lengths | optional | two_tables | partly_linked

fn any_items(edit rng: Rng, name: Str, shortest: Size, longest: Size) -> Field {
  var items = Set<Text>()
  while items.size < 30_000 {
    size = shortest + rng.below(longest - shortest + 1)
    items.add(rng.below(Int(10).pow(size)).zero_pad(size))
  }

  codes(name, items.keys())
}

// Makers and items have only digits, and at most one of them varies in length. A model begins with
// a letter. So no code splits in two ways, until an item is given a model's first letter.
fn audit_any_catalog(edit rng: Rng, shape: Middle) {
  makers = List.filled_by(
    1_000,
    number => number.zero_pad(if shape is :after_many_lengths { 1 } else { 3 }),
  )
  var items = any_items(edit rng, "item", if shape is :many_lengths { 4 } else { 8 }, 8)
    .rows()
    .map(row => row)
  if shape is :partly_linked { items[0] = items[0].when(one_of("maker", makers[..500])) }

  before: List<Field> = if shape is :two_tables { [any_items(edit rng, "line", 6, 6)] } else { [] }
  item = items[1 + rng.below(items.size - 1)].code
  (maker, ignore_case) = (rng.below(makers.size), rng.below(2) == 0)
  for has_double in [false, true] {
    if has_double { items.push(Row("{item}A", "an item")) }
    middle = Field { ..Field.codes("item", items), is_optional: shape is :optional }
    fields =
      catalog(makers, copy before + [middle], at => ten_models("{at}", can_overlap: at == maker))

    size = makers[maker].size + 6 * before.size + "{item}AB{maker}".size
    audit_in_budget(
      "a catalog, {shape}, double: {has_double}",
      fields,
      found => if has_double { found?.code.size == size } else { found is none },
      ignore_case,
    )
  }
}

// A sixth of the items begin others, and every maker's models can take what's left over.
fn audit_many_doubles(edit rng: Rng) {
  makers = List.filled_by(1_000, number => number.zero_pad(3))
  items = any_items(edit rng, "item", 8, 8).rows()[..25_000].map(row => row.code)
  middle = codes("item", items + items[..5_000].map(item => item + "A"))
  fields = catalog(makers, [middle], at => ten_models("{at}", can_overlap: true))
  audit_in_budget("a catalog with 5 million doubles", fields, found => found?.code.size == 14)
}
