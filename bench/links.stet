// Tables whose rows each count for one code of an earlier table.

import runcode { Condition, Field, Row }
import ../tests/helpers { error_in, linked_tables }
import ./budget { audit_in_budget, in_budget, scheme_of }

pub fn run() {
  audit_pairs()
  look_for_clashes()
  link_across_cases()
}

fn audit_pairs() {
  side_by_side = linked_tables(100)
  audit_in_budget("100 pairs of linked tables, side by side", side_by_side, found => found is none)

  // README.md warns of this shape. At this size, it's still quick.
  apart = linked_tables(5).sorted_by(field => field.name[..])
  audit_in_budget("5 such pairs, with the first tables first", apart, found => found is none)
}

// Looking for a clash mustn't go through a whole table for each row, or a whole list for each code.
fn look_for_clashes() {
  rows = List.filled_by(100_000, number => Row("M{number}", "a maker"))
  makers = Field.codes("maker", rows)
  linked = rows.map(row => row.when(Condition.one_of("maker", [row.code])))
  in_budget("accept 100,000 rows that each ask for one of 100,000 codes", () => {
    error_in([makers, Field.codes("model", linked)]) is none
  })

  serial = Field.digits("serial", 6)
  is_other = Condition.none_of("maker", rows.map(row => row.code[..]))
  in_budget("refuse a condition that bars them all", () => {
    error_in([makers, serial.when(is_other)])?.mistake is :never_holds(_)
  })

  conditions = rows.map(row => Condition.none_of("maker", [row.code]))
  in_budget("refuse conditions that each bar one", () => {
    error_in([makers, Field { ..serial, conditions }])?.mistake is :never_holds(_)
  })
}

fn link_across_cases() {
  rows = List.filled_by(100_000, number => Row("m{number}", "a maker"))
  linked = rows.map(row => row.when(Condition.one_of("maker", [row.code.upper_ascii()])))
  in_budget("accept 100,000 rows that each ask for a code in the other case", () => {
    fields = [Field.codes("maker", rows), Field.codes("model", linked)]
    scheme_of(fields, ignore_case: true).parse("M77m77") is :valid(_)
  })
}
