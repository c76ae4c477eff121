// What it means for a code to have a reading, in terms of the owner's description alone. The claims
// are stated in these terms. Nothing here runs, and it calls none of the code that it judges.
//
// Field i holds code[cuts[i]..cuts[i + 1]], which is empty if the field is left out. `typed` is a
// code as it was given, and `code` is the same one as it's compared.

import ../description/checks { Check }
import ../description/conditions { Condition }
import ../description/fields { Field }
import ../description/ranges { Range }
import ../parser/grammar { Checking }
import ../parser/readings { Part }

// A scheme that ignores case takes each of a to z for its capital.
pub spec fn as_compared(text: [u8], ignores_case: Bool) -> [u8] {
  if ignores_case { text.map(byte => byte.upper_ascii()) } else { text }
}

pub spec fn byte_as_compared(byte: u8, ignores_case: Bool) -> u8 {
  if ignores_case { byte.upper_ascii() } else { byte }
}

// The cuts divide the whole code among all the fields, and each field may hold what it gets.
pub spec fn is_split(fields: [Field], code: [u8], cuts: [Size], checking: Checking) -> Bool {
  cuts.size == fields.size + 1
    and cuts[fields.size] == code.size
    and is_beginning(fields, code, cuts, checking)
}

// The same, for the first fields and the first part of the code.
pub spec fn is_beginning(fields: [Field], code: [u8], cuts: [Size], checking: Checking) -> Bool {
  1 <= cuts.size <= fields.size + 1
    and cuts[0] == 0
    and every next in 1..cuts.size { may_end(fields, code, cuts[..next], cuts[next], checking) }
}

// After the fields in `cuts`, the next one may reach as far as `end`.
pub spec fn may_end(
  fields: [Field],
  code: [u8],
  cuts: [Size],
  end: Int,
  checking: Checking,
) -> Bool {
  opaque

  if not (1 <= cuts.size <= fields.size) { return false }
  field = fields[cuts.size - 1]
  start = cuts[cuts.size - 1]
  if not (start <= end <= code.size) { return false }
  if not are_met(field.conditions, fields, code, cuts) { return end == start }
  if end == start { return field.is_optional }

  match field.content {
    :codes(rows) => any row in rows {
      row.code.bytes == code[start..end] and are_met(row.conditions, fields, code, cuts)
    }
    :digits(run) => run.shortest <= end - start <= run.longest
      and every at in start..end { '0' <= code[at] <= '9' }
      and keeps_to(field.range, code[start..end])
    :characters(alphabet, run) => run.shortest <= end - start <= run.longest
      and every at in start..end { alphabet.bytes.has(code[at]) }
    :check(check) => end == start + 1 and match checking {
      :enforced => is_right(check, covered_by(check, fields, code, cuts), code[start])
      :aside => check.symbols.bytes.has(code[start])
    }
  }
}

pub spec fn are_met(conditions: [Condition], fields: [Field], code: [u8], cuts: [Size]) -> Bool {
  every condition in conditions {
    is_met(condition, text_named(condition.field, fields, code, cuts))
  }
}

pub spec fn is_met(condition: Condition, text: [u8]) -> Bool {
  is_listed = (any listed in condition.codes { listed.bytes == text })
    or (condition.range is some(range) and is_within(range, text))
  if condition.is_negated { not is_listed } else { is_listed }
}

// If there's a range, the text is within it.
pub spec fn keeps_to(range: Range?, text: [u8]) -> Bool {
  if range is some(given) { is_within(given, text) } else { true }
}

pub spec fn is_within(range: Range, text: [u8]) -> Bool {
  opaque

  text.size > 0 and are_digits(text) and range.least <= number_in(text) <= range.greatest
}

pub spec fn are_digits(text: [u8]) -> Bool {
  every byte in text { '0' <= byte <= '9' }
}

// This is exact, however many digits there are.
pub spec fn number_in(digits: [u8]) -> Int { value_of_digits(digits, 10) }

pub spec fn text_named(name: Str, fields: [Field], code: [u8], cuts: [Size]) -> [u8] {
  index = fields.find_where(field => field.name == name) else return []
  text_at(index, code, cuts)
}

// A field that hasn't been read has no text.
pub spec fn text_at(index: Int, code: [u8], cuts: [Size]) -> [u8] {
  is_read = 0 <= index < cuts.size - 1 and cuts[index] <= cuts[index + 1] <= code.size
  if is_read { code[cuts[index]..cuts[index + 1]] } else { [] }
}

pub spec fn covered_by(check: Check, fields: [Field], code: [u8], cuts: [Size]) -> [u8] {
  start = cuts.last() else return []
  names = check.over else return code[..min(start, code.size)]
  texts_named(names, fields, code, cuts, cuts.size - 1)
}

// If the field is a check with a list, each name in it is of a later field than the one before.
pub spec fn lists_in_order(field: Field, fields: [Field]) -> Bool {
  :check(check) = field.content else return true
  names = check.over else return true
  every at in 1..names.size {
    any later in 0..fields.size {
      any earlier in 0..later {
        fields[earlier].name == names[at - 1] and fields[later].name == names[at]
      }
    }
  }
}

// Joins the texts of those among the first `count` fields that have one of these names.
pub spec fn texts_named(
  names: [Text],
  fields: [Field],
  code: [u8],
  cuts: [Size],
  count: Int,
) -> [u8] {
  if not (0 < count <= fields.size) { return [] }
  before = texts_named(names, fields, code, cuts, count - 1)
  if names.has(fields[count - 1].name) { before + text_at(count - 1, code, cuts) } else { before }
}

// The symbol stands for a number below the modulus that agrees with the weighted total.
pub spec fn is_right(check: Check, covered: [u8], symbol: u8) -> Bool {
  opaque

  if check.modulus == 0 { return false }
  total = weighted_total(check, covered, covered.size)
  remainder = total % check.modulus
  number = if check.formula is :complement and remainder > 0 {
    check.modulus - remainder
  } else {
    remainder
  }

  0 <= number < check.symbols.size and check.symbols.bytes[number] == symbol
}

// If the field is a check, two of its symbols only match if they're written the same.
pub spec fn tells_symbols_apart(field: Field, ignores_case: Bool) -> Bool {
  :check(check) = field.content else return true
  every one in check.symbols.bytes {
    every other in check.symbols.bytes {
      one == other or byte_as_compared(one, ignores_case) != byte_as_compared(other, ignores_case)
    }
  }
}

// Adds up the first `count` of the covered characters.
pub spec fn weighted_total(check: Check, covered: [u8], count: Int) -> Int {
  claim result >= 0

  if not (0 < count <= covered.size) or check.weights.size == 0 { return 0 }
  place = match check.direction {
    :from_left => count - 1
    :from_right => covered.size - count
  }

  value = Int(check.values.get(covered[count - 1]) else 0)
  weighted_total(check, covered, count - 1) + value * check.weights[place % check.weights.size]
}

// There's one part for each field that isn't left out, in order.
pub spec fn lists_fields(
  parts: [Part],
  fields: [Field],
  code: [u8],
  typed: [u8],
  cuts: [Size],
) -> Bool {
  if cuts.size <= 1 { return parts.size == 0 }
  before = cuts[..cuts.size - 1]
  end = cuts[cuts.size - 1]
  if end == before[before.size - 1] { return lists_fields(parts, fields, code, typed, before) }
  parts.size > 0
    and is_part(parts[parts.size - 1], fields, code, typed, before, end)
    and lists_fields(parts[..parts.size - 1], fields, code, typed, before)
}

// The part is the field after those in `cuts`, and has the meaning of a row that counts there.
pub spec fn is_part(
  part: Part,
  fields: [Field],
  code: [u8],
  typed: [u8],
  cuts: [Size],
  end: Int,
) -> Bool {
  if not (1 <= cuts.size <= fields.size and cuts[cuts.size - 1] <= end <= code.size == typed.size) {
    return false
  }

  field = fields[cuts.size - 1]
  start = cuts[cuts.size - 1]
  part.name == field.name
    and part.start == start
    and part.text.bytes == typed[start..end]
    and match field.content {
      :codes(rows) => any row in rows {
        row.code.bytes == code[start..end]
          and part.value == :code(row.meaning)
          and are_met(row.conditions, fields, code, cuts)
      }
      :digits(_) => part.value is :digits
      :characters(_, _) => part.value is :characters
      :check(_) => part.value is :check
    }
}

pub spec fn joined(parts: [Part]) -> [u8] { parts.flat_map(part => part.text.bytes) }
