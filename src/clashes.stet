// Conditions that clash over an earlier field, so that they can never hold.

import ./conditions { Condition }
import ./dead_ends { mentions }
import ./fields { Field }
import ./rules { is_met }
import ./stand_ins { any_text }

// `row` is the code of the row that has the conditions, or none if they're the field's own.
pub data Clash { earlier: Text, row: Text? }

// Returns all that a field could be, as far as a condition can tell.
pub fn possible_texts(field: Field) -> Set<Text> {
  claim every text in result { could_be(field, text) }

  var texts = Set.of(field.rows().map(row => row.code))
  if field.content is not :codes(_) { texts.add(any_text) }
  if field.is_optional or not field.conditions.is_empty() { texts.add("") }
  texts
}

// True if one of the texts meets all of the conditions. Each row of a large table may ask this of
// another large one, so the time depends on the conditions' lists, and not on the number of texts.
pub fn can_all_hold(conditions: [Condition], texts: Set<Text>) -> Bool {
  claim result == any text in texts {
    every condition in conditions { is_met(condition, text) }
  }

  var wanted = List<Set<Text>>(), barred = Set<Text>()
  for at, condition in conditions {
    invariant every text: Text {
      (not barred.has(text) and every codes in wanted { codes.has(text) })
        == every done in conditions[..at] { is_met(done, text) }
    }

    if condition.is_negated {
      barred.extend(condition.codes)
    } else {
      wanted.push(Set.of(condition.codes))
    }
  }

  candidates = wanted.first() else texts
  candidates.any(text => {
    texts.has(text) and not barred.has(text) and wanted.all(codes => codes.has(text))
  })
}

// Going by its own description alone, the field could have this text.
pub spec fn could_be(field: Field, text: [u8]) -> Bool {
  may_be_left_out = field.is_optional or field.conditions.size > 0
  (text.size == 0 and may_be_left_out) or match field.content {
    :codes(rows) => any row in rows { row.code.bytes == text }
    :digits(_) | :check(_) => text.size > 0
  }
}

// Nothing that the earlier field could be meets all of the conditions that name it.
pub spec fn clash_over(conditions: [Condition], earlier: Field) -> Bool {
  mentions(conditions, earlier.name) and every text: List<u8> {
    if could_be(earlier, text) { not allow(conditions, earlier.name, text) }
  }
}

pub spec fn allow(conditions: [Condition], name: Str, text: [u8]) -> Bool {
  every condition in conditions {
    if condition.field == name { is_met(condition, text) }
  }
}

// The field's own conditions clash over the earlier one, or those of one of its rows do.
pub spec fn has_clash(field: Field, earlier: Field) -> Bool {
  clash_over(field.conditions, earlier)
    or (field.content is :codes(rows) and any row in rows { clash_over(row.conditions, earlier) })
}

pub spec fn are_free_of_clashes(fields: [Field]) -> Bool {
  every later in 0..fields.size {
    every earlier in 0..later { not has_clash(fields[later], fields[earlier]) }
  }
}
