// Rules about more than one call. Nothing calls these functions: their claims are the point.

import ./runcode { Field, Outcome, Part, Reading, Scheme }
import ./src/description/capitals { are_compared_as }
import ./src/parser/grammar { Checking }
import ./src/parser/readings_proof { mean_the_same }
import ./src/spec/rules { as_compared, is_beginning, lists_fields }
import ./src/spec/well_formed { has_distinct_names }

// An owner who has had a clean audit never meets an ambiguous code.
pub fn clean_audit_can_be_trusted(scheme: Scheme, code: Str) -> Bool {
  claim result

  is_clean = scheme.audit() is none
  is_ambiguous = scheme.parse(code) is :ambiguous(_, _)
  not (is_clean and is_ambiguous)
}

// A caller is never handed a character that's outside its run's alphabet, or a number that's
// outside its range. This returns every reading that the two calls give, even as part of a refusal.
pub fn runs_can_be_trusted(description: [Field], ignore_case: Bool, code: Str) -> List<Reading> {
  claim if succeeds {
    every reading in result { are_allowed(reading.parts, description, ignore_case) }
  }

  scheme = Scheme(description, ignore_case)
  var given: List<Reading> = match scheme.parse(code) {
    :valid(reading) => [reading]
    :ambiguous(first, second) => [first, second]
    :wrong_check(wrong) => [wrong.split, wrong.stop.so_far]
    :unexplained(stop) => [stop.so_far]
  }

  if scheme.audit() is some(found) { given += [found.first, found.second] }
  given
}

// If a scheme ignores case, the case of a code's letters never changes which kind of answer it
// gets, or a valid code's fields and meanings.
pub fn case_never_matters(description: [Field], one: Str, other: Str) -> (Outcome, Outcome) {
  claim if succeeds and one.upper_ascii() == other.upper_ascii() {
    match result.0 {
      :valid(first) => result.1 is :valid(second) and mean_the_same(first.parts, second.parts)
      :ambiguous(_, _) => result.1 is :ambiguous(_, _)
      :wrong_check(_) => result.1 is :wrong_check(_)
      :unexplained(_) => result.1 is :unexplained(_)
    }
  }

  scheme = Scheme(description, ignore_case: true)
  (scheme.parse(one), scheme.parse(other))
}

spec fn are_allowed(parts: [Part], fields: [Field], ignore_case: Bool) -> Bool {
  every part in parts {
    every field in fields {
      if field.name == part.name { is_allowed(part, field, ignore_case) }
    }
  }
}

spec fn is_allowed(part: Part, field: Field, ignore_case: Bool) -> Bool {
  match field.content {
    :characters(alphabet, _) => part.number() is none and every byte in part.text.bytes {
      alphabet.bytes.has(byte)
        or (ignore_case
          and any letter in alphabet.bytes { letter.lower_ascii() == byte.lower_ascii() })
    }
    :digits(_) => {
      range = field.range else return true
      part.number() is some(number) and range.least <= number <= range.greatest
    }
    :codes(_) | :check(_) => true
  }
}

proof fn listed_parts_are_allowed(
  parts: [Part],
  description: [Field],
  ignore_case: Bool,
  fields: [Field],
  code: [u8],
  typed: [u8],
  cuts: [Size],
  checking: Checking,
) {
  about lists_fields(parts, fields, code, typed, cuts),
    is_beginning(fields, code, cuts, checking),
    are_allowed(parts, description, ignore_case)

  require are_compared_as(description, fields, ignore_case)
    and code == as_compared(typed, ignore_case)
  require has_distinct_names(fields)
  require is_beginning(fields, code, cuts, checking)
    and lists_fields(parts, fields, code, typed, cuts)

  claim are_allowed(parts, description, ignore_case)

  decreases cuts.size

  if cuts.size > 1 {
    before = cuts[..cuts.size - 1]
    if cuts[cuts.size - 1] == before[before.size - 1] {
      listed_parts_are_allowed(
        parts, description, ignore_case, fields, code, typed, before, checking,
      )
    } else {
      listed_parts_are_allowed(
        parts[..parts.size - 1],
        description,
        ignore_case,
        fields,
        code,
        typed,
        before,
        checking,
      )
    }
  }
}
