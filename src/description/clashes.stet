// Conditions that clash over an earlier field, so that they can never hold.

import ../spec/rules { are_digits, is_met, keeps_to }
import ./conditions { Condition, mentions }
import ./earlier { EarlierFields }
import ./fields { Field }

// `row` is the code of the row that has the conditions, or none if they're the field's own.
pub data Clash { earlier: Text, row: Text? }

// Looks at the field's own conditions, and then at each row's. They have to name earlier fields.
// A row is named by its code in `written`, which is the same field as its owner wrote it.
pub fn clash_in(field: Field, written: Field, earlier: EarlierFields) -> Clash? {
  claim if result is some(clash) {
    is_found(clash, field, written, earlier)
  } else {
    can_hold(field.conditions, earlier)
      and every row in field.rows() { can_hold(row.conditions, earlier) }
  }

  if field_ruled_out(field.conditions, earlier) is some(name) {
    return Clash { earlier: name, row: none }
  }

  for at, row in field.rows() {
    if field_ruled_out(row.conditions, earlier) is some(name) {
      return Clash { earlier: name, row: written.rows()[at].code }
    }
  }

  none
}

// Returns the name of an earlier field that can't be anything that these conditions allow.
fn field_ruled_out(conditions: [Condition], earlier: EarlierFields) -> Text? {
  claim if result is some(name) {
    rule_out(conditions, name, earlier)
  } else {
    can_hold(conditions, earlier)
  }

  for name, group in conditions.group_by(condition => condition.field) {
    if not earlier[name].can_meet(group) { return name }
  }

  none
}

// Going by its own description alone, the field could have this text, give or take leading zeros.
pub spec fn could_be(field: Field, text: [u8]) -> Bool {
  may_be_left_out = field.is_optional or field.conditions.size > 0
  (text.size == 0 and may_be_left_out) or match field.content {
    :codes(rows) => any row in rows { row.code.bytes == text }
    :digits(run) =>
      0 < text.size <= run.longest and are_digits(text) and keeps_to(field.range, text)
    :characters(_, _) | :check(_) => text.size > 0
  }
}

// Nothing that the earlier field could be meets all of the conditions that name it.
pub spec fn clash_over(conditions: [Condition], earlier: Field) -> Bool {
  mentions(conditions, earlier.name) and every text: List<u8> {
    if could_be(earlier, text) { not allow(conditions, earlier.name, text) }
  }
}

pub spec fn allow(conditions: [Condition], name: Str, text: [u8]) -> Bool {
  every condition in conditions {
    if condition.field == name { is_met(condition, text) }
  }
}

// The field's own conditions clash over the earlier one, or those of one of its rows do.
pub spec fn has_clash(field: Field, earlier: Field) -> Bool {
  clash_over(field.conditions, earlier)
    or (field.content is :codes(rows) and any row in rows { clash_over(row.conditions, earlier) })
}

pub spec fn are_free_of_clashes(fields: [Field]) -> Bool {
  every later in 0..fields.size {
    every earlier in 0..later { not has_clash(fields[later], fields[earlier]) }
  }
}

spec fn can_hold(conditions: [Condition], earlier: EarlierFields) -> Bool {
  every condition in conditions {
    earlier.get(condition.field) is some(known)
      and any text: List<u8> { known.has(text) and allow(conditions, condition.field, text) }
  }
}

pub spec fn rule_out(conditions: [Condition], name: Text, earlier: EarlierFields) -> Bool {
  mentions(conditions, name)
    and earlier.get(name) is some(known)
    and every text: List<u8> { not (known.has(text) and allow(conditions, name, text)) }
}

pub spec fn is_found(clash: Clash, field: Field, written: Field, earlier: EarlierFields) -> Bool {
  code = clash.row else return rule_out(field.conditions, clash.earlier, earlier)
  field.content is :codes(rows) and any at, row in rows {
    written.rows().get(at)?.code == code and rule_out(row.conditions, clash.earlier, earlier)
  }
}
