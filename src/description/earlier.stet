// What a field could hold, for vetting the later fields that name it.

import ../spec/rules { is_met }
import ./clashes { could_be }
import ./conditions { Condition, accepts, any_text }
import ./fields { Field, all_digits }
import ./possible_numbers { PossibleNumbers }

// The fields that have been vetted so far, by their names.
pub type EarlierFields = Map<Text, Earlier>

pub data Earlier { index: Size, texts: Texts, may_be_left_out: Bool, characters: Set<u8> }

// What a field that's present could be, as far as a condition can tell.
pub type Texts =
  | codes(Set<Text>)
  | numbers(PossibleNumbers)
  | all_alike  // A condition can only ask if it's present.

pub fn Earlier.new(index: Size, field: Field) -> Earlier {
  claim result.index == index and result.describes(field)

  texts: Texts = match field.content {
    :codes(rows) => :codes(Set.of(rows.map(row => row.code)))
    :digits(run) => :numbers(PossibleNumbers { longest: run.longest, range: field.range })
    :characters(_, _) | :check(_) => :all_alike
  }

  characters = match field.content {
    :codes(rows) => Set.of(rows.flat_map(row => copy row.code.bytes))
    :digits(_) => Set.of(all_digits.bytes)
    :characters(alphabet, _) => Set.of(alphabet.bytes)
    :check(check) => Set.of(check.symbols.bytes)
  }

  may_be_left_out = field.is_optional or not field.conditions.is_empty()
  Earlier { index, texts, may_be_left_out, characters }
}

pub fn Earlier.has_code(self, code: Text) -> Bool { @texts is :codes(codes) and codes.has(code) }

pub fn Earlier.has_number(self) -> Bool { @texts is :numbers(_) }

// True if the field could be something that meets all of these conditions.
pub fn Earlier.can_meet(self, conditions: [Condition]) -> Bool {
  claim result == any text: List<u8> {
    @has(text) and every condition in conditions { is_met(condition, text) }
  }

  can_be_present = match @texts {
    :codes(codes) => can_all_hold(conditions, codes)
    :numbers(numbers) => numbers.can_meet(conditions)
    :all_alike => conditions.all(condition => accepts(condition, any_text))
  }

  can_be_present or (@may_be_left_out and conditions.all(condition => accepts(condition, "")))
}

// True if one of the texts meets all of the conditions. Each row of a large table may ask this of
// another large one, so the time depends on the conditions' lists, and not on the number of texts.
fn can_all_hold(conditions: [Condition], texts: Set<Text>) -> Bool {
  require conditions.all(condition => condition.range is none)
  claim result == any text in texts {
    every condition in conditions { is_met(condition, text) }
  }

  var wanted = List<Set<Text>>(), barred = Set<Text>()
  for at, condition in conditions {
    invariant every text: Text {
      (not barred.has(text) and every codes in wanted { codes.has(text) })
        == every done in conditions[..at] { is_met(done, text) }
    }

    if condition.is_negated {
      barred.extend(condition.codes)
    } else {
      wanted.push(Set.of(condition.codes))
    }
  }

  candidates = wanted.first() else texts
  candidates.any(text => {
    texts.has(text) and not barred.has(text) and wanted.all(codes => codes.has(text))
  })
}

pub spec fn Earlier.has(self, text: [u8]) -> Bool {
  (@may_be_left_out and text.size == 0) or match @texts {
    :codes(codes) => any code in codes { code.bytes == text }
    :numbers(numbers) => numbers.has(text)
    :all_alike => text == any_text.bytes
  }
}

// It has just what the field could be, but one text stands for those that are all alike.
pub spec fn Earlier.describes(self, field: Field) -> Bool {
  @may_be_left_out == (field.is_optional or field.conditions.size > 0) and match field.content {
    :codes(rows) => @texts is :codes(codes)
      and (every row in rows { codes.has(row.code) })
      and every code in codes { could_be(field, code) }
    :digits(_) => @texts is :numbers(_)
      and every text: List<u8> { @has(text) == could_be(field, text) }
    :characters(_, _) | :check(_) => @texts is :all_alike
  }
}

// Each record describes the field that has its name, among the first `count`.
pub spec fn describe_fields(earlier: EarlierFields, fields: [Field], count: Size) -> Bool {
  count <= fields.size and every name, known in earlier {
    known.index < count
      and fields[known.index].name == name
      and known.describes(fields[known.index])
  }
}
