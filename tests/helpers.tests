import runcode { Field, Row, Scheme }

// A table whose meanings don't matter to the test.
pub fn codes(name: Str, list: [Str]) -> Field {
  Field.codes(name, list.map(code => Row(code, "{name} {code}")))
}

// Puts what the parser says in one line.
pub fn parsed(fields: [Field], code: Str) -> Text {
  match Scheme(fields).parse(code) {
    :valid(reading) => "{reading}"
    :ambiguous(first, second) => "{first} or {second}"
    :wrong_check(wrong) => "wrong check {wrong.stop}"
    :unexplained(stop) => "unexplained {stop}"
  }
}
