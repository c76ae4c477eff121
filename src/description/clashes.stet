// Conditions that clash over an earlier field, so that they can never hold.

import ../spec/rules { are_digits, is_met, keeps_to }
import ./conditions { Condition, accepts, any_text, mentions }
import ./fields { Field }
import ./possible_numbers { PossibleNumbers }

// `row` is the code of the row that has the conditions, or none if they're the field's own.
pub data Clash { earlier: Text, row: Text? }

// All that a field could be, as far as a condition can tell.
pub type Possible =
  | listed(Set<Text>)
  | numbers(PossibleNumbers, Bool)  // This is true if the run could be left out.

// What each earlier field could be, by its name.
pub type PossibleTexts = Map<Text, Possible>

pub spec fn Possible.has(self, text: [u8]) -> Bool {
  match self {
    :listed(texts) => any listed in texts { listed.bytes == text }
    :numbers(numbers, may_be_left_out) => numbers.has(text) or (may_be_left_out and text.size == 0)
  }
}

pub fn possible_texts(field: Field) -> Possible {
  claim are_texts_of(result, field)

  may_be_left_out = field.is_optional or not field.conditions.is_empty()
  if field.content is :digits(run) {
    return :numbers(PossibleNumbers { longest: run.longest, range: field.range }, may_be_left_out)
  }

  var texts = Set.of(field.rows().map(row => row.code))
  if field.content is not :codes(_) { texts.add(any_text) }
  if may_be_left_out { texts.add("") }
  :listed(texts)
}

// Looks at the field's own conditions, and then at each row's. They have to name earlier fields.
// A row is named by its code in `written`, which is the same field as its owner wrote it.
pub fn clash_in(field: Field, written: Field, possible: PossibleTexts) -> Clash? {
  claim if result is some(clash) {
    is_found(clash, field, written, possible)
  } else {
    can_hold(field.conditions, possible)
      and every row in field.rows() { can_hold(row.conditions, possible) }
  }

  if field_ruled_out(field.conditions, possible) is some(name) {
    return Clash { earlier: name, row: none }
  }

  for at, row in field.rows() {
    if field_ruled_out(row.conditions, possible) is some(name) {
      return Clash { earlier: name, row: written.rows()[at].code }
    }
  }

  none
}

// Returns the name of an earlier field that can't be anything that these conditions allow.
fn field_ruled_out(conditions: [Condition], possible: PossibleTexts) -> Text? {
  claim if result is some(name) {
    rule_out(conditions, name, possible)
  } else {
    can_hold(conditions, possible)
  }

  for name, group in conditions.group_by(condition => condition.field) {
    if not possible[name].can_meet(group) { return name }
  }

  none
}

fn Possible.can_meet(self, conditions: [Condition]) -> Bool {
  claim result == any text: List<u8> {
    @has(text) and every condition in conditions { is_met(condition, text) }
  }

  match self {
    :listed(texts) => can_all_hold(conditions, texts)
    :numbers(numbers, may_be_left_out) => numbers.can_meet(conditions)
      or (may_be_left_out and conditions.all(condition => accepts(condition, "")))
  }
}

// True if one of the texts meets all of the conditions. Each row of a large table may ask this of
// another large one, so the time depends on the conditions' lists, and not on the number of texts.
fn can_all_hold(conditions: [Condition], texts: Set<Text>) -> Bool {
  require conditions.all(condition => condition.range is none)
  claim result == any text in texts {
    every condition in conditions { is_met(condition, text) }
  }

  var wanted = List<Set<Text>>(), barred = Set<Text>()
  for at, condition in conditions {
    invariant every text: Text {
      (not barred.has(text) and every codes in wanted { codes.has(text) })
        == every done in conditions[..at] { is_met(done, text) }
    }

    if condition.is_negated {
      barred.extend(condition.codes)
    } else {
      wanted.push(Set.of(condition.codes))
    }
  }

  candidates = wanted.first() else texts
  candidates.any(text => {
    texts.has(text) and not barred.has(text) and wanted.all(codes => codes.has(text))
  })
}

// Going by its own description alone, the field could have this text, give or take leading zeros.
pub spec fn could_be(field: Field, text: [u8]) -> Bool {
  may_be_left_out = field.is_optional or field.conditions.size > 0
  (text.size == 0 and may_be_left_out) or match field.content {
    :codes(rows) => any row in rows { row.code.bytes == text }
    :digits(run) =>
      0 < text.size <= run.longest and are_digits(text) and keeps_to(field.range, text)
    :characters(_, _) | :check(_) => text.size > 0
  }
}

pub spec fn are_texts_of(possible: Possible, field: Field) -> Bool {
  if field.content is :digits(_) {
    return every text: List<u8> { possible.has(text) == could_be(field, text) }
  }

  :listed(texts) = possible else return false
  (every text in texts { could_be(field, text) })
    and (not could_be(field, "") or texts.has(""))
    and if field.content is :codes(rows) {
      every row in rows { texts.has(row.code) }
    } else {
      texts.has(any_text)
    }
}

// Nothing that the earlier field could be meets all of the conditions that name it.
pub spec fn clash_over(conditions: [Condition], earlier: Field) -> Bool {
  mentions(conditions, earlier.name) and every text: List<u8> {
    if could_be(earlier, text) { not allow(conditions, earlier.name, text) }
  }
}

pub spec fn allow(conditions: [Condition], name: Str, text: [u8]) -> Bool {
  every condition in conditions {
    if condition.field == name { is_met(condition, text) }
  }
}

// The field's own conditions clash over the earlier one, or those of one of its rows do.
pub spec fn has_clash(field: Field, earlier: Field) -> Bool {
  clash_over(field.conditions, earlier)
    or (field.content is :codes(rows) and any row in rows { clash_over(row.conditions, earlier) })
}

pub spec fn are_free_of_clashes(fields: [Field]) -> Bool {
  every later in 0..fields.size {
    every earlier in 0..later { not has_clash(fields[later], fields[earlier]) }
  }
}

spec fn can_hold(conditions: [Condition], possible: PossibleTexts) -> Bool {
  every condition in conditions {
    possible.get(condition.field) is some(texts)
      and any text: List<u8> { texts.has(text) and allow(conditions, condition.field, text) }
  }
}

pub spec fn rule_out(conditions: [Condition], name: Text, possible: PossibleTexts) -> Bool {
  mentions(conditions, name)
    and possible.get(name) is some(texts)
    and every text: List<u8> { not (texts.has(text) and allow(conditions, name, text)) }
}

pub spec fn is_found(clash: Clash, field: Field, written: Field, possible: PossibleTexts) -> Bool {
  code = clash.row else return rule_out(field.conditions, clash.earlier, possible)
  field.content is :codes(rows) and any at, row in rows {
    written.rows().get(at)?.code == code and rule_out(row.conditions, clash.earlier, possible)
  }
}
