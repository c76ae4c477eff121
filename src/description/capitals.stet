// A scheme ignores case by putting the letters A to Z in capitals, both in its description and in
// each code that it reads. So the parser and the audit only ever compare bytes.

import ../spec/rules { as_compared }
import ./checks { Check }
import ./conditions { Condition }
import ./fields { Content, Field, Row }

// Names and meanings are kept as they are.
pub fn in_capitals(description: [Field]) -> List<Field> {
  claim are_compared_as(description, result, true)

  description.map(field => Field {
    ..field,
    content: content_in_capitals(field.content),
    conditions: conditions_in_capitals(field.conditions),
  })
}

fn content_in_capitals(content: Content) -> Content {
  claim is_content_in_capitals(result, content)

  match content {
    :codes(rows) => :codes(rows.map(row => Row {
      code: row.code.upper_ascii(),
      meaning: row.meaning,
      conditions: conditions_in_capitals(row.conditions),
    }))
    :digits(run) => :digits(run)
    :characters(alphabet, run) => :characters(alphabet.upper_ascii(), run)
    :check(check) => :check(Check {
      ..check,
      symbols: check.symbols.upper_ascii(),
      values: Map.of(check.values.entry_list(), entry => (entry.key.upper_ascii(), entry.value)),
    })
  }
}

fn conditions_in_capitals(conditions: [Condition]) -> List<Condition> {
  claim are_conditions_in_capitals(result, conditions)

  conditions.map(condition => Condition {
    ..condition,
    codes: condition.codes.map(code => code.upper_ascii()),
  })
}

// A code as a scheme compares it. It's only copied if it has to be put in capitals.
pub type ComparedCode { typed: Str, capitals: Text? }

pub fn ComparedCode.new(typed: Str, ignores_case: Bool) -> ComparedCode {
  claim result.text().bytes == as_compared(typed, ignores_case)

  ComparedCode { typed, capitals: if ignores_case { typed.upper_ascii() } else { none } }
}

pub fn ComparedCode.text(self) -> Str { @capitals else @typed }

// These are the fields that a scheme with this description compares its codes with.
pub spec fn are_compared_as(description: [Field], fields: [Field], ignores_case: Bool) -> Bool {
  if not ignores_case { return identical(fields, description) }

  fields.size == description.size and every index, field in fields {
    written = description[index]
    field.name == written.name
      and field.is_optional == written.is_optional
      and field.range == written.range
      and is_content_in_capitals(field.content, written.content)
      and are_conditions_in_capitals(field.conditions, written.conditions)
  }
}

spec fn is_content_in_capitals(content: Content, written: Content) -> Bool {
  match written {
    :codes(given) => content is :codes(rows) and rows.size == given.size and every at, row in rows {
      is_in_capitals(row.code, given[at].code)
        and row.meaning == given[at].meaning
        and are_conditions_in_capitals(row.conditions, given[at].conditions)
    }
    :digits(run) => content is :digits(kept) and kept == run
    :characters(given, run) =>
      content is :characters(alphabet, kept) and is_in_capitals(alphabet, given) and kept == run
    :check(given) => content is :check(check)
      and identical(check, Check { ..given, symbols: check.symbols, values: check.values })
      and is_in_capitals(check.symbols, given.symbols)
      and are_values_in_capitals(check.values, given.values)
  }
}

// A letter has a value if either of its cases was given one, and it's one of those.
spec fn are_values_in_capitals(values: Map<u8, u32>, written: Map<u8, u32>) -> Bool {
  (every byte, _ in written { values.has(byte.upper_ascii()) }) and every capital, value in values {
    any byte, given in written { byte.upper_ascii() == capital and given == value }
  }
}

spec fn are_conditions_in_capitals(conditions: [Condition], written: [Condition]) -> Bool {
  conditions.size == written.size and every index, condition in conditions {
    given = written[index]
    condition == Condition { ..given, codes: condition.codes }
      and condition.codes.size == given.codes.size
      and every at, code in condition.codes { is_in_capitals(code, given.codes[at]) }
  }
}

spec fn is_in_capitals(text: Str, written: Str) -> Bool { text.bytes == as_compared(written, true) }
