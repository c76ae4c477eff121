// Why one split has just one meaning: no two rows with the same code can count at once.

import ./fields { Field, Row }
import ./readings { Part }
import ./rules { is_met, lists_fields }

pub spec fn has_distinct_rows(field: Field) -> Bool {
  if field.content is :codes(rows) { are_distinct(rows) } else { true }
}

pub spec fn are_distinct(rows: [Row]) -> Bool {
  every a in rows {
    every b in rows {
      if a.code == b.code and a != b { never_both(a, b) }
    }
  }
}

// The rows each have a condition on the same field, and no text meets both of those.
pub spec fn never_both(a: Row, b: Row) -> Bool {
  opaque

  any mine in a.conditions {
    any theirs in b.conditions {
      mine.field == theirs.field
        and every text: List<u8> { not (is_met(mine, text) and is_met(theirs, text)) }
    }
  }
}

pub proof fn one_split_has_one_meaning(
  fields: [Field],
  code: List<u8>,
  typed: List<u8>,
  retyped: List<u8>,
  cuts: [Size],
  first: [Part],
  second: [Part],
) {
  about lists_fields(first, fields, code, typed, cuts),
    lists_fields(second, fields, code, retyped, cuts),
    mean_the_same(first, second)

  require every field in fields { has_distinct_rows(field) }
  require lists_fields(first, fields, code, typed, cuts)
    and lists_fields(second, fields, code, retyped, cuts)

  claim mean_the_same(first, second)
  claim if typed == retyped { first == second }

  decreases cuts.size

  if cuts.size > 1 {
    before = cuts[..cuts.size - 1]
    end = cuts[cuts.size - 1]
    if end == before[before.size - 1] {
      one_split_has_one_meaning(fields, code, typed, retyped, before, first, second)
    } else {
      one_split_has_one_meaning(
        fields,
        code,
        typed,
        retyped,
        before,
        first[..first.size - 1],
        second[..second.size - 1],
      )
    }
  }
}

// The parts differ in nothing but their texts.
pub spec fn mean_the_same(first: [Part], second: [Part]) -> Bool {
  first.size == second.size and every at, part in first {
    part.name == second[at].name
      and part.start == second[at].start
      and part.value == second[at].value
  }
}
