// What the owner writes to describe a scheme: a list of fields, in the order that they're printed.

import ./checks { Check }
import ./conditions { Condition }
import ./ranges { Range }

pub const all_digits: Text = "0123456789"

// One line of a table.
pub data Row { code: Text, meaning: Text, conditions: List<Condition> = [] }

pub fn Row.new(code: Str, meaning: Str) -> Row {
  claim result.code == code and result.meaning == meaning and result.conditions.is_empty()

  Row { code, meaning }
}

// The row only counts where this holds, along with any conditions that it already has.
pub fn Row.when(self, condition: Condition) -> Row {
  claim result.conditions == @conditions + [condition]
  claim result.code == @code and result.meaning == @meaning

  Row { ..self, conditions: @conditions + [condition] }
}

// The least and the most characters that a run may have.
pub data Run { shortest: Int, longest: Int }

pub type Content =
  | codes(List<Row>)
  | digits(Run)
  | characters(Text, Run)  // The text is the run's alphabet.
  | check(Check)

pub data Field {
  name: Text,
  content: Content,
  is_optional: Bool = false,
  conditions: List<Condition> = [],
  // Only a run of digits may have one.
  range: Range? = none,
}

// A field that holds one of a table's codes. They can differ in length, and one can begin another.
pub fn Field.codes(name: Str, rows: [Row]) -> Field {
  claim is_plain(result, name) and result.content is :codes(listed) and listed == rows

  Field { name, content: :codes(rows) }
}

// A run of the digits 0 to 9. Leave out `up_to` for a run whose length is fixed.
pub fn Field.digits(name: Str, count: Int, up_to: Int? = none) -> Field {
  claim is_plain(result, name)
    and result.content is :digits(run)
    and run.shortest == count
    and run.longest == (up_to else count)

  Field { name, content: :digits(Run { shortest: count, longest: up_to else count }) }
}

// A run of the alphabet's characters, which can be any ASCII ones, in any order.
pub fn Field.characters(name: Str, alphabet: Str, count: Int, up_to: Int? = none) -> Field {
  claim is_plain(result, name)
    and result.content is :characters(kept, run)
    and kept == alphabet
    and run.shortest == count
    and run.longest == (up_to else count)

  Field { name, content: :characters(alphabet, Run { shortest: count, longest: up_to else count }) }
}

// One character, which has to match the weighted sum of those that it covers.
pub fn Field.check(name: Str, check: Check) -> Field {
  claim is_plain(result, name) and result.content is :check(kept) and identical(kept, check)

  Field { name, content: :check(check) }
}

// The field has this name and no range, and is in every code.
spec fn is_plain(field: Field, name: Str) -> Bool {
  field.name == name
    and not field.is_optional
    and field.conditions.size == 0
    and field.range is none
}

// The field may be left out.
pub fn Field.optional(self) -> Field {
  claim result.is_optional and result.conditions == @conditions
  claim result.name == @name and identical(result.content, @content) and result.range == @range

  Field { ..self, is_optional: true }
}

// The field is left out unless this holds, along with any conditions that it already has. Fields
// that share a condition make a branch.
pub fn Field.when(self, condition: Condition) -> Field {
  claim result.conditions == @conditions + [condition] and result.is_optional == @is_optional
  claim result.name == @name and identical(result.content, @content) and result.range == @range

  Field { ..self, conditions: @conditions + [condition] }
}

// The run's number has to be from `least` to `greatest`. This replaces any range that it had.
pub fn Field.within(self, least: Int, greatest: Int) -> Field {
  claim result.range == Range { least, greatest }
  claim result.conditions == @conditions and result.is_optional == @is_optional
  claim result.name == @name and identical(result.content, @content)

  Field { ..self, range: Range { least, greatest } }
}

// Returns the conditions on a field and on its rows.
pub fn conditions_in(field: Field) -> List<read Condition> {
  claim every condition: Condition { result.has(condition) == has_condition(field, condition) }

  var conditions = List<read Condition>()
  for condition in field.conditions { conditions.push(condition) }
  for row in field.rows() {
    for condition in row.conditions { conditions.push(condition) }
  }

  conditions
}

pub spec fn has_condition(field: Field, condition: Condition) -> Bool {
  field.conditions.has(condition)
    or (field.content is :codes(rows) and any row in rows { row.conditions.has(condition) })
}

// Returns the rows of a table. Other fields have none.
pub fn Field.rows(self) -> [Row] {
  if @content is :codes(rows) { rows } else { [] }
}

// Returns the symbols of a check. Other fields have none.
pub fn symbols_in(field: Field) -> Text {
  if field.content is :check(check) { check.symbols } else { "" }
}
