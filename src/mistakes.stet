// Finds the mistakes in a scheme's description, before any code is read by it.

import ./conditions { Condition, conflict }
import ./fields { Field, Row, conditions_in }

pub data SchemeError { field: Text, mistake: Mistake }

pub type Mistake =
  | repeated_name
  | empty_table
  | empty_code
  | repeated_code(Text)
  | bad_length
  | unknown_field(Text)
  | unknown_code(Text)

SchemeError is Shown {
  fn text(self) -> Text { "field \"{@field}\": {explain(@mistake)}" }
}

fn explain(mistake: Mistake) -> Text {
  match mistake {
    :repeated_name => "an earlier field has the same name"
    :empty_table => "the table has no rows"
    :empty_code => "a row's code is empty"
    :repeated_code(code) => "two rows have the code \"{code}\", and their conditions don't conflict"
    :bad_length => "a run needs at least one digit, and can't end below its shortest length"
    :unknown_field(name) => "no earlier field is named \"{name}\""
    :unknown_code(code) => "a condition lists \"{code}\", which isn't in the table that it tests"
  }
}

// Fails with the first mistake.
pub fn check_fields(fields: [Field]) fails SchemeError {
  var earlier = Map<Text, Set<Text>>()
  for field in fields {
    check_field(field, earlier) catch mistake { fail SchemeError { field: field.name, mistake } }

    earlier[field.name] = Set.of(field.rows().map(row => row.code))
  }
}

// `earlier` has the codes of each field before this one.
fn check_field(field: Field, earlier: Map<Text, Set<Text>>) fails Mistake {
  if earlier.has(field.name) { fail :repeated_name }
  for condition in conditions_in(field) { check_condition(condition, earlier) }
  match field.content {
    :codes(rows) => check_rows(rows)
    :digits(run) => if not (1 <= run.shortest <= run.longest) { fail :bad_length }
  }
}

// A misspelled name or code would silently switch a branch off.
fn check_condition(condition: Condition, earlier: Map<Text, Set<Text>>) fails Mistake {
  known = earlier.get(condition.field) else fail :unknown_field(condition.field)
  for code in condition.codes {
    if not code.is_empty() and not known.has(code) { fail :unknown_code(code) }
  }
}

fn check_rows(rows: [Row]) fails Mistake {
  if rows.is_empty() { fail :empty_table }
  for code, group in rows.group_by(row => row.code) {
    if code.is_empty() { fail :empty_code }

    // If two rows could count at once, one split would have two meanings.
    for index, row in group {
      if not group[..index].all(other => are_exclusive(row, other)) { fail :repeated_code(code) }
    }
  }
}

fn are_exclusive(a: Row, b: Row) -> Bool {
  a.conditions.any(mine => b.conditions.any(theirs => conflict(mine, theirs)))
}
