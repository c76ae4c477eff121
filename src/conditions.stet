// How an earlier field decides what may follow.

import ./rules { is_met }

// A test of an earlier field's text. A field that was left out has the text "".
pub data Condition { field: Text, codes: List<Text>, is_negated: Bool }

// The earlier table gave one of these codes.
pub fn Condition.one_of(field: Str, codes: [Str]) -> Condition {
  claim result.field == field
  claim every text: List<u8> {
    is_met(result, text) == any code in codes { code.bytes == text }
  }

  Condition { field, codes: codes.map(code => copy code), is_negated: false }
}

// The earlier table gave some other code, or was left out.
pub fn Condition.none_of(field: Str, codes: [Str]) -> Condition {
  claim result.field == field
  claim every text: List<u8> {
    is_met(result, text) == every code in codes { code.bytes != text }
  }

  Condition { ..Condition.one_of(field, codes), is_negated: true }
}

pub fn Condition.present(field: Str) -> Condition {
  claim result.field == field and every text: List<u8> { is_met(result, text) == (text.size > 0) }

  Condition.none_of(field, [""])
}

pub fn Condition.absent(field: Str) -> Condition {
  claim result.field == field and every text: List<u8> { is_met(result, text) == (text.size == 0) }

  Condition.one_of(field, [""])
}

pub fn accepts(condition: Condition, text: [u8]) -> Bool {
  claim result == is_met(condition, text)

  condition.codes.any(code => code.bytes == text) != condition.is_negated
}

// True if the two conditions alone show that no code can meet both.
pub fn conflict(a: Condition, b: Condition) -> Bool {
  claim if result {
    a.field == b.field and every text: List<u8> { not (is_met(a, text) and is_met(b, text)) }
  }

  a.field == b.field and (rules_out(a, b) or rules_out(b, a))
}

fn rules_out(a: Condition, b: Condition) -> Bool {
  not a.is_negated and a.codes.all(code => not accepts(b, code))
}
