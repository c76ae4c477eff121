import runcode { Field, Row, Scheme, SchemeError }

// A table whose meanings don't matter to the test.
pub fn codes(name: Str, list: [Str]) -> Field {
  Field.codes(name, list.map(code => Row(code, "{name} {code}")))
}

// Puts what the parser says in one line.
pub fn parsed(fields: [Field], code: Str) -> Text {
  match Scheme(fields).parse(code) {
    :valid(reading) => "{reading}"
    :ambiguous(first, second) => "{first} or {second}"
    :wrong_check(wrong) => "wrong check {wrong.stop}"
    :unexplained(stop) => "unexplained {stop}"
  }
}

pub fn audited(fields: [Field]) -> Text {
  ambiguity = Scheme(fields).audit() else return "clean"
  "{ambiguity.code}: {ambiguity.first} or {ambiguity.second}"
}

pub fn error_in(fields: [Field]) -> SchemeError? {
  _ = Scheme(fields) catch error { return error }
  none
}
