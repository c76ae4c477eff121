// Rows that share a code, and are told apart by long lists.

import random { Rng }
import runcode { Condition, Field, Row, Scheme, SchemeError }
import ../tests/helpers { codes, error_in }
import ./budget { in_budget, one_of, scheme_of }

pub fn run(edit rng: Rng) {
  east_and_west()
  for (count, has_rest) in [(2, true), (10, false), (50, true), (400, false)] {
    any_regions(edit rng, count, has_rest)
  }
}

// Each code up to 99 has a row for each of these regions. They list 4 million zips between them.
fn services(regions: [Condition]) -> List<Row> {
  var rows = List<Row>()
  for number in 100 - 4_000_000 / regions.sum(region => region.codes.size)..100 {
    for at, region in regions {
      rows.push(Row(number.zero_pad(2), "region {at}").when(region))
    }
  }

  rows
}

fn meaning(scheme: Scheme, code: Str) -> Text? {
  :valid(reading) = scheme.parse(code) else return none
  copy (try reading.get("service")?.meaning())
}

fn east_and_west() {
  zips = List.filled_by(40_000, number => number.zero_pad(5))
  var rows = services([one_of("zip", zips[..20_000]), one_of("zip", zips[20_000..])])
  in_budget("accept rows that share codes in the east and the west", () => {
    scheme = scheme_of([codes("zip", zips), Field.codes("service", rows)])
    meaning(scheme, "1999901") == "region 0" and meaning(scheme, "2000001") == "region 1"
  })

  rows[199].conditions[0].codes.push("19999")
  in_budget("refuse them if one zip is in both", () => {
    error_in([codes("zip", zips), Field.codes("service", rows)])
      == SchemeError { field: "service", mistake: :repeated_code("99") }
  })
}

// Deals the zips out among regions. The last may be written as none of the others.
fn any_regions(edit rng: Rng, count: Size, has_rest: Bool) {
  var zips = List.filled_by(40_000, number => "z{number}")
  table = codes("zip", zips)
  rng.shuffle(edit zips)

  size = zips.size / count
  var regions = List.filled_by(count, at => one_of("zip", zips[at * size..(at + 1) * size]))
  if has_rest {
    regions[count - 1] = Condition { ..one_of("zip", zips[..zips.size - size]), is_negated: true }
  }

  rng.shuffle(edit regions)
  var rows = services(regions)
  ignore_case = rng.below(2) == 0
  in_budget("accept rows that share codes in {count} regions", () => {
    error_in([table, Field.codes("service", rows)], ignore_case) is none
  })

  rows.push(Row("99", "a stray").when(one_of("zip", [zips[rng.below(zips.size)]])))
  in_budget("refuse a stray row among them", () => {
    error_in([table, Field.codes("service", rows)], ignore_case)?.mistake == :repeated_code("99")
  })
}
