// How an earlier field decides what may follow.

import ../spec/rules { is_met, is_within }
import ./ranges { Range, spells_within }

// A test of an earlier field's text. A field that was left out has the text "". A range is a way to
// list every text whose number is in it.
pub data Condition { field: Text, codes: List<Text>, is_negated: Bool, range: Range? = none }

// Stands for whatever a run or a check digit holds, if conditions only ask whether it's present.
pub const any_text: Text = "0"

// The earlier table gave one of these codes.
pub fn Condition.one_of(field: Str, codes: [Str]) -> Condition {
  claim result.field == field
  claim every text: List<u8> {
    is_met(result, text) == any code in codes { code.bytes == text }
  }

  Condition { field, codes: codes.map(code => copy code), is_negated: false }
}

// The earlier table gave some other code, or was left out.
pub fn Condition.none_of(field: Str, codes: [Str]) -> Condition {
  claim result.field == field
  claim every text: List<u8> {
    is_met(result, text) == every code in codes { code.bytes != text }
  }

  Condition { ..Condition.one_of(field, codes), is_negated: true }
}

pub fn Condition.present(field: Str) -> Condition {
  claim result.field == field and every text: List<u8> { is_met(result, text) == (text.size > 0) }

  Condition.none_of(field, [""])
}

pub fn Condition.absent(field: Str) -> Condition {
  claim result.field == field and every text: List<u8> { is_met(result, text) == (text.size == 0) }

  Condition.one_of(field, [""])
}

// The earlier run of digits has a number from `least` to `greatest`.
pub fn Condition.within(field: Str, least: Int, greatest: Int) -> Condition {
  claim result.field == field
  claim every text: List<u8> {
    is_met(result, text) == is_within(Range { least, greatest }, text)
  }

  Condition { field, codes: [], is_negated: false, range: Range { least, greatest } }
}

// The earlier run of digits has some other number, or was left out.
pub fn Condition.outside(field: Str, least: Int, greatest: Int) -> Condition {
  claim result.field == field
  claim every text: List<u8> {
    is_met(result, text) != is_within(Range { least, greatest }, text)
  }

  Condition { ..Condition.within(field, least, greatest), is_negated: true }
}

pub fn accepts(condition: Condition, text: [u8]) -> Bool {
  claim result == is_met(condition, text)

  is_listed = condition.codes.any(code => code.bytes == text) or has_in_range(condition, text)
  is_listed != condition.is_negated
}

fn has_in_range(condition: Condition, text: [u8]) -> Bool {
  condition.range is some(range) and spells_within(text, range)
}

// Going through this many codes is as quick as looking one up.
const short_list = 8

// A condition that can be asked about many codes, however many it lists.
pub type Indexed { pub readonly condition: read Condition, codes: Set<Str>? }
  claim if @codes is some(codes) {
    every code: Text { codes.has(code) == @condition.codes.has(code) }
  }

pub fn Indexed.new(condition: Condition) -> Indexed {
  claim result.condition == condition

  codes = if condition.codes.size > short_list {
    Set.of(condition.codes.map(code => code[..]))
  } else {
    none
  }

  Indexed { condition, codes }
}

fn Indexed.accepts(self, code: Text) -> Bool {
  claim result == is_met(@condition, code)

  is_listed = if @codes is some(codes) { codes.has(code) } else { @condition.codes.has(code) }
  (is_listed or has_in_range(@condition, code)) != @condition.is_negated
}

// True if the two conditions alone show that no code can meet both.
pub fn conflict(a: Indexed, b: Indexed) -> Bool {
  claim if result {
    a.condition.field == b.condition.field and every text: List<u8> {
      not (is_met(a.condition, text) and is_met(b.condition, text))
    }
  }

  a.condition.field == b.condition.field
    and (rules_out(a.condition, b) or rules_out(b.condition, a))
}

fn rules_out(a: Condition, b: Indexed) -> Bool {
  if a.is_negated { return false }
  if a.range is some(range) and not refuses_all(b.condition, range) { return false }
  a.codes.all(code => not b.accepts(code))
}

// True if the condition asks for a number, and none in this range will do.
fn refuses_all(condition: Condition, range: Range) -> Bool {
  asked = condition.range else return false
  if condition.is_negated {
    return asked.least <= range.least and range.greatest <= asked.greatest
  }

  condition.codes.is_empty() and (asked.greatest < range.least or range.greatest < asked.least)
}

pub spec fn mentions(conditions: [Condition], name: Str) -> Bool {
  any condition in conditions { condition.field == name }
}
