// Splits part numbers and other codes without separators into typed fields.

pub module

import ./src/fields
import ./src/mistakes

pub type Field = fields.Field
pub type Content = fields.Content
pub type Row = fields.Row
pub type Run = fields.Run
pub type SchemeError = mistakes.SchemeError
pub type Mistake = mistakes.Mistake

// A description that has no mistakes.
pub type Scheme { pub readonly fields: List<Field> }

pub fn Scheme.new(description: [Field]) -> Scheme fails SchemeError {
  mistakes.check_fields(description)
  Scheme { fields: description }
}
