// What the tests share. This isn't a .tests file, so that the program in bench/ can use it too.

import runcode { Condition, Field, Row, Scheme, SchemeError, WrongCheck }

// A table whose meanings don't matter to the test.
pub fn codes(name: Str, list: [Text]) -> Field {
  Field.codes(name, list.map(code => Row(code, "{name} {code}")))
}

// Puts what the parser says in one line.
pub fn parsed(fields: [Field], code: Str, ignore_case: Bool = false) -> Text {
  match Scheme(fields, ignore_case).parse(code) {
    :valid(reading) => "{reading}"
    :ambiguous(first, second) => "{first} or {second}"
    :wrong_check(wrong) => "wrong check {wrong.stop}"
    :unexplained(stop) => "unexplained {stop}"
  }
}

pub fn audited(fields: [Field], ignore_case: Bool = false) -> Text {
  ambiguity = Scheme(fields, ignore_case).audit() else return "clean"
  "{ambiguity.code}: {ambiguity.first} or {ambiguity.second}"
}

pub fn error_in(fields: [Field], ignore_case: Bool = false) -> SchemeError? {
  _ = Scheme(fields, ignore_case) catch error { return error }
  none
}

pub data NotAWrongCheck {}

pub fn wrong_check(fields: [Field], code: Str, ignore_case: Bool = false) -> WrongCheck {
  :wrong_check(wrong) = Scheme(fields, ignore_case).parse(code) else fail NotAWrongCheck {}
  wrong
}

// Pairs of tables of ten codes, side by side. Each row of a pair's second counts for just one code
// of its first.
pub fn linked_tables(pair_count: Size) -> List<Field> {
  rows = "ABCDEFGHIJ".char_list().map(letter => Row("{letter}", "a letter"))
  var fields = List<Field>()
  for number in 0..pair_count {
    linked = rows.map(row => row.when(Condition.one_of("first {number}", [row.code])))
    fields += [Field.codes("first {number}", rows), Field.codes("second {number}", linked)]
  }

  fields
}
