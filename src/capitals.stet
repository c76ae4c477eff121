// A scheme ignores case by putting the letters A to Z in capitals, both in its description and in
// each code that it reads. So the parser and the audit only ever compare bytes.

import ./checks { Check }
import ./conditions { Condition }
import ./fields { Content, Field, Row }

// Names and meanings are kept as they are.
pub fn in_capitals(description: [Field]) -> List<Field> {
  description.map(field => Field {
    ..field,
    content: content_in_capitals(field.content),
    conditions: conditions_in_capitals(field.conditions),
  })
}

fn content_in_capitals(content: Content) -> Content {
  match content {
    :codes(rows) => :codes(rows.map(row => Row {
      code: row.code.upper_ascii(),
      meaning: row.meaning,
      conditions: conditions_in_capitals(row.conditions),
    }))
    :digits(run) => :digits(run)
    :characters(alphabet, run) => :characters(alphabet.upper_ascii(), run)
    :check(check) => :check(Check {
      ..check,
      symbols: check.symbols.upper_ascii(),
      values: Map.of(check.values.entry_list(), entry => (entry.key.upper_ascii(), entry.value)),
    })
  }
}

fn conditions_in_capitals(conditions: [Condition]) -> List<Condition> {
  conditions.map(condition => Condition {
    ..condition,
    codes: condition.codes.map(code => code.upper_ascii()),
  })
}
