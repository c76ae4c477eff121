// Finds the mistakes in a scheme's description, before any code is read by it.

import ./fields { Field, Row }

pub data SchemeError { field: Text, mistake: Mistake }

pub type Mistake = repeated_name | empty_table | empty_code | repeated_code(Text) | bad_length

SchemeError is Shown {
  fn text(self) -> Text { "field \"{@field}\": {explain(@mistake)}" }
}

fn explain(mistake: Mistake) -> Text {
  match mistake {
    :repeated_name => "an earlier field has the same name"
    :empty_table => "the table has no rows"
    :empty_code => "a row's code is empty"
    :repeated_code(code) => "two rows have the code \"{code}\""
    :bad_length => "a run needs at least one digit, and can't end below its shortest length"
  }
}

// Fails with the first mistake.
pub fn check_fields(fields: [Field]) fails SchemeError {
  for index, field in fields {
    check_field(field, fields[..index]) catch mistake {
      fail SchemeError { field: field.name, mistake }
    }
  }
}

fn check_field(field: Field, earlier: [Field]) fails Mistake {
  if earlier.any(other => other.name == field.name) { fail :repeated_name }
  match field.content {
    :codes(rows) => check_rows(rows)
    :digits(run) => if not (1 <= run.shortest <= run.longest) { fail :bad_length }
  }
}

fn check_rows(rows: [Row]) fails Mistake {
  if rows.is_empty() { fail :empty_table }
  for code, group in rows.group_by(row => row.code) {
    if code.is_empty() { fail :empty_code }

    // One split would have two meanings.
    if group.size > 1 { fail :repeated_code(code) }
  }
}
