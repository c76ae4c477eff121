// Why a valid reading is a split, and why one split has just one meaning: no two rows with the same
// code can count at once.

import ../description/fields { Field }
import ../spec/rules { is_split, lists_fields }
import ../spec/well_formed { has_distinct_rows }
import ./readings { Part }

pub proof fn one_split_has_one_meaning(
  fields: [Field],
  code: List<u8>,
  typed: List<u8>,
  retyped: List<u8>,
  cuts: [Size],
  first: [Part],
  second: [Part],
) {
  about lists_fields(first, fields, code, typed, cuts),
    lists_fields(second, fields, code, retyped, cuts),
    mean_the_same(first, second)

  require every field in fields { has_distinct_rows(field) }
  require lists_fields(first, fields, code, typed, cuts)
    and lists_fields(second, fields, code, retyped, cuts)

  claim mean_the_same(first, second)
  claim if typed == retyped { first == second }

  decreases cuts.size

  if cuts.size > 1 {
    before = cuts[..cuts.size - 1]
    end = cuts[cuts.size - 1]
    if end == before[before.size - 1] {
      one_split_has_one_meaning(fields, code, typed, retyped, before, first, second)
    } else {
      one_split_has_one_meaning(
        fields,
        code,
        typed,
        retyped,
        before,
        first[..first.size - 1],
        second[..second.size - 1],
      )
    }
  }
}

// The parts differ in nothing but their texts.
pub spec fn mean_the_same(first: [Part], second: [Part]) -> Bool {
  first.size == second.size and every at, part in first {
    part.name == second[at].name
      and part.start == second[at].start
      and part.value == second[at].value
  }
}

// A right check digit is one of its check's symbols.
pub proof fn reading_is_a_split(fields: [Field], code: [u8], cuts: [Size]) {
  require is_split(fields, code, cuts, :enforced)
  claim is_split(fields, code, cuts, :aside)
}
