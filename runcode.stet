// Splits part numbers and other codes without separators into typed fields, and audits schemes
// for double readings.

pub module

import ./src/audit { shortest_double }
import ./src/automaton { Automaton }
import ./src/checks
import ./src/conditions
import ./src/fields
import ./src/grammar { Grammar }
import ./src/mistakes
import ./src/progress
import ./src/readings
import ./src/search { Search }

pub type Field = fields.Field
pub type Content = fields.Content
pub type Row = fields.Row
pub type Run = fields.Run
pub type Condition = conditions.Condition
pub type Check = checks.Check
pub type Direction = checks.Direction
pub type Formula = checks.Formula
pub type SchemeError = mistakes.SchemeError
pub type Mistake = mistakes.Mistake
pub type Reading = readings.Reading
pub type Part = readings.Part
pub type Value = readings.Value
pub type Stop = progress.Stop

pub type Outcome =
  | valid(Reading)
  | ambiguous(Reading, Reading)  // There may be more than these two.
  | wrong_check(Stop)            // The code would have a reading, but for a check digit.
  | unexplained(Stop)

// A code that splits in two ways. Its check digits needn't be right.
pub data Ambiguity { code: Text, first: Reading, second: Reading }

// A description that has no mistakes, ready to read any number of codes.
pub type Scheme { grammar: Grammar }

pub fn Scheme.new(description: [Field]) -> Scheme fails SchemeError {
  mistakes.check_fields(description)
  Scheme { grammar: Grammar(description) }
}

// Reads a code exactly as it's given, without trimming it or changing its case.
pub fn Scheme.parse(self, code: Str) -> Outcome {
  search = Search.run(@grammar, code, :enforced)
  match search.splits.map(cuts => readings.describe(@grammar, code, cuts)) {
    [] => {
      stop = search.progress.stop(@grammar, code)
      has_split = not Search.run(@grammar, code, :aside).splits.is_empty()
      if has_split { :wrong_check(stop) } else { :unexplained(stop) }
    }
    [only] => :valid(only)
    [first, second, ..] => :ambiguous(first, second)
  }
}

// Returns one of the shortest codes that split in two ways, check digits aside. If it returns none,
// `parse` will never find a code ambiguous.
pub fn Scheme.audit(self) -> Ambiguity? {
  code = try shortest_double(Automaton(@grammar))

  // The parser has the last word, so that a slip in the audit can't lead to a false example.
  search = Search.run(@grammar, code, :aside)
  [one, other] = search.splits else panic("the audit's example has two splits")
  first = readings.describe(@grammar, code, one)
  second = readings.describe(@grammar, code, other)
  Ambiguity { code, first, second }
}
