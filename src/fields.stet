// What the owner writes to describe a scheme: a list of fields, in the order that they're printed.

// One line of a table.
pub data Row { code: Text, meaning: Text }

pub fn Row.new(code: Str, meaning: Str) -> Row { Row { code, meaning } }

// The least and the most digits that a run may have.
pub data Run { shortest: Int, longest: Int }

pub type Content = codes(List<Row>) | digits(Run)

pub data Field { name: Text, content: Content }

// A field that holds one of a table's codes. They can differ in length, and one can begin another.
pub fn Field.codes(name: Str, rows: [Row]) -> Field { Field { name, content: :codes(rows) } }

// A run of the digits 0 to 9. Leave out `up_to` for a run whose length is fixed.
pub fn Field.digits(name: Str, count: Int, up_to: Int? = none) -> Field {
  Field { name, content: :digits(Run { shortest: count, longest: up_to else count }) }
}

// Returns the rows of a table. Other fields have none.
pub fn Field.rows(self) -> [Row] {
  if @content is :codes(rows) { rows } else { [] }
}
