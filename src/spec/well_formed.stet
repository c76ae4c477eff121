// What the proofs may assume of a scheme that was accepted.

import ../description/conditions { Condition }
import ../description/fields { Field, Row, has_condition }
import ./rules { is_met }

pub spec fn is_well_formed(fields: [Field]) -> Bool {
  has_distinct_names(fields) and every index, field in fields {
    has_distinct_rows(field) and asks_only(field, fields[..index])
  }
}

pub spec fn has_distinct_names(fields: [Field]) -> Bool {
  every later in 0..fields.size {
    every earlier in 0..later { fields[earlier].name != fields[later].name }
  }
}

pub spec fn has_distinct_rows(field: Field) -> Bool {
  if field.content is :codes(rows) { are_distinct(rows) } else { true }
}

pub spec fn are_distinct(rows: [Row]) -> Bool {
  every a in rows {
    every b in rows {
      if a.code == b.code and a != b { never_both(a, b) }
    }
  }
}

// The rows each have a condition on the same field, and no text meets both of those.
pub spec fn never_both(a: Row, b: Row) -> Bool {
  opaque

  any mine in a.conditions {
    any theirs in b.conditions {
      mine.field == theirs.field
        and every text: List<u8> { not (is_met(mine, text) and is_met(theirs, text)) }
    }
  }
}

// Each condition on the field or its rows is one that an earlier field can answer.
pub spec fn asks_only(field: Field, earlier: [Field]) -> Bool {
  every condition: Condition {
    if has_condition(field, condition) {
      any other in earlier { can_answer(other, condition) }
    }
  }
}

// Only a table can be asked for its code, and only a run of digits for its number.
pub spec fn can_answer(field: Field, condition: Condition) -> Bool {
  field.name == condition.field
    and (field.content is :codes(_) or every code in condition.codes { code.size == 0 })
    and (field.content is :digits(_) or condition.range is none)
}
