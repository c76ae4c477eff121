// Makers, then large tables, and then the models that each maker has.

import random { Rng }
import runcode { Field, Row }
import ../tests/helpers { codes }
import ./budget { audit_in_budget, in_budget, one_of, scheme_of }

pub fn run(edit rng: Rng) {
  for shape in Middle.all { audit_any_catalog(edit rng, shape) }
  audit_catalog()
  audit_many_doubles(edit rng)
}

// Each maker has ten models of its own, which come after the fields in the middle.
fn catalog(makers: [Text], middle: [Field], model: fn(Size, Char) -> Text) -> List<Field> {
  var models = List<Row>()
  for at, maker in makers {
    for letter in "ABCDEFGHIJ".chars {
      models.push(Row(model(at, letter), "a model").when(one_of("maker", [maker])))
    }
  }

  [codes("maker", makers)] + middle + [Field.codes("model", models)]
}

fn audit_catalog() {
  makers = List.filled_by(1_000, number => number.zero_pad(3))
  items = codes("item", List.filled_by(30_000, number => "{10_000_000 + 2_999 * number}"))
  fields = catalog(makers, [items], (_, letter) => "{letter}")
  audit_in_budget("a catalog with its items in the middle", fields, false, found => found is none)

  runs = ["first", "second"].map(name => Field.digits(name, 1, up_to: 2))
  audit_in_budget("it with two runs at the end", fields + runs, false, found => {
    double = found else return false
    sizes = [double.first, double.second].filter_map(reading => reading.get("first")?.text.size)
    double.code.size == 15 and sizes.sorted() == [1, 2]
  })

  scheme = scheme_of(fields)
  in_budget("read its codes", () => {
    scheme.parse("00710002999C") is :valid(_)
      and scheme.parse("00710003000C") is :unexplained(stop)
      and "{stop}" == "at 3: expected item"
  })
}

// What comes between a catalog's makers and its models.
type Middle = one_length | many_lengths | after_many_lengths | optional | two_tables | partly_linked

fn any_items(edit rng: Rng, name: Str, shortest: Size, longest: Size) -> Field {
  var items = Set<Text>()
  while items.size < 30_000 {
    size = shortest + rng.below(longest - shortest + 1)
    items.add(rng.below(Int(10).pow(size)).zero_pad(size))
  }

  codes(name, items.keys())
}

// Makers and items have only digits, and at most one of them varies in length. A model begins with
// a letter. So no code splits in two ways, until an item is given a model's first letter.
fn audit_any_catalog(edit rng: Rng, shape: Middle) {
  makers = List.filled_by(
    1_000,
    number => number.zero_pad(if shape is :after_many_lengths { 1 } else { 3 }),
  )
  var items = any_items(edit rng, "item", if shape is :many_lengths { 4 } else { 8 }, 8)
    .rows()
    .map(row => row)
  if shape is :partly_linked { items[0] = items[0].when(one_of("maker", makers[..500])) }

  before: List<Field> = if shape is :two_tables { [any_items(edit rng, "line", 6, 6)] } else { [] }
  item = items[1 + rng.below(items.size - 1)].code
  (maker, ignore_case) = (rng.below(makers.size), rng.below(2) == 0)
  for has_double in [false, true] {
    if has_double { items.push(Row("{item}A", "an item")) }
    middle = Field { ..Field.codes("item", items), is_optional: shape is :optional }
    fields = catalog(makers, copy before + [middle], (at, letter) => {
      if at == maker and letter == 'A' { "AB{at}" } else { "{letter}{at}" }
    })

    size = makers[maker].size + 6 * before.size + "{item}AB{maker}".size
    audit_in_budget("a catalog, {shape}, double: {has_double}", fields, ignore_case, found => {
      if has_double { found?.code.size == size } else { found is none }
    })
  }
}

// A sixth of the items begin others, and every maker's models can take what's left over.
fn audit_many_doubles(edit rng: Rng) {
  makers = List.filled_by(1_000, number => number.zero_pad(3))
  items = any_items(edit rng, "item", 8, 8).rows()[..25_000].map(row => row.code)
  middle = codes("item", items + items[..5_000].map(item => item + "A"))
  fields =
    catalog(makers, [middle], (at, letter) => if letter == 'A' { "AB{at}" } else { "{letter}{at}" })
  audit_in_budget(
    "a catalog with 5 million doubles",
    fields,
    false,
    found => found?.code.size == 14,
  )
}
