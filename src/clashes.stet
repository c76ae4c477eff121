// What it means for conditions to clash, so that they can never hold.

import ./conditions { Condition }
import ./dead_ends { mentions }
import ./fields { Field }
import ./rules { is_met }

// Going by its own description alone, the field could have this text.
pub spec fn could_be(field: Field, text: [u8]) -> Bool {
  may_be_left_out = field.is_optional or field.conditions.size > 0
  (text.size == 0 and may_be_left_out) or match field.content {
    :codes(rows) => any row in rows { row.code.bytes == text }
    :digits(_) | :check(_) => text.size > 0
  }
}

// Nothing that the earlier field could be meets all of the conditions that name it.
pub spec fn clash_over(conditions: [Condition], earlier: Field) -> Bool {
  mentions(conditions, earlier.name) and every text: List<u8> {
    if could_be(earlier, text) { not allow(conditions, earlier.name, text) }
  }
}

pub spec fn allow(conditions: [Condition], name: Str, text: [u8]) -> Bool {
  every condition in conditions {
    if condition.field == name { is_met(condition, text) }
  }
}

// The field's own conditions clash over the earlier one, or those of one of its rows do.
pub spec fn has_clash(field: Field, earlier: Field) -> Bool {
  clash_over(field.conditions, earlier)
    or (field.content is :codes(rows) and any row in rows { clash_over(row.conditions, earlier) })
}

pub spec fn are_free_of_clashes(fields: [Field]) -> Bool {
  every later in 0..fields.size {
    every earlier in 0..later { not has_clash(fields[later], fields[earlier]) }
  }
}
