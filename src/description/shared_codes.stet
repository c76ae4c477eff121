// Decides whether rows may share a code.

import ../spec/well_formed { are_distinct, never_both }
import ./conditions { Condition, Indexed, conflict }
import ./fields { Row }

// True if every two of the rows have conditions that conflict.
pub fn are_all_exclusive(rows: [Row]) -> Bool {
  claim if result { are_distinct(rows) }

  if rows.size < 2 { return true }
  indexed = rows.map(row => IndexedRow(row))

  // Most often, each row lists its own codes of one field. Only the others need to be compared.
  var name: Str? = none, taken = Set<Str>(), others = List<Size>()
  for index, row in indexed {
    invariant every later in 0..index {
      every earlier in 0..later { are_apart(rows[later], rows[earlier]) }
    }

    invariant every done in 0..index { others.has(done) or lists_only(rows[done], name, taken) }

    if new_list(rows[index], name, taken) is some(list) {
      if not others.all(other => row.excludes(indexed[other])) { return false }
      name = list.field
      taken.extend(list.codes.map(code => code[..]))
    } else {
      if not indexed[..index].all(other => row.excludes(other)) { return false }
      others.push(index)
    }
  }

  true
}

// Returns a condition of the row's that asks for codes which aren't taken. If there's a name, it
// has to be about that field.
fn new_list(row: Row, name: Str?, taken: Set<Str>) -> read Condition? {
  claim if result is some(list) {
    row.conditions.has(list) and is_list(list) and (name is none or name == list.field)
  }

  claim if result is not none {
    every other: Row {
      if lists_only(other, name, taken) { are_apart(row, other) }
    }
  }

  row.conditions.first_where(condition => {
    is_list(condition)
      and (name is none or name == condition.field)
      and not condition.codes.any(code => taken.has(code))
  })
}

// True if the condition holds of the codes that it lists, and of nothing else.
fn is_list(condition: Condition) -> Bool { not condition.is_negated and condition.range is none }

// The row only counts if the named field has one of these codes.
spec fn lists_only(row: Row, name: Str?, codes: Set<Str>) -> Bool {
  any condition in row.conditions {
    is_list(condition)
      and name == condition.field
      and every code in condition.codes { codes.has(code) }
  }
}

spec fn are_apart(a: Row, b: Row) -> Bool { never_both(a, b) and never_both(b, a) }

type IndexedRow { row: read Row, conditions: List<Indexed> }
  claim @conditions.size == @row.conditions.size
    and every at, indexed in @conditions { indexed.condition == @row.conditions[at] }

fn IndexedRow.new(row: Row) -> IndexedRow {
  claim result.row == row

  IndexedRow { row, conditions: row.conditions.map(condition => Indexed(condition)) }
}

inline fn IndexedRow.excludes(self, other: IndexedRow) -> Bool {
  claim if result { are_apart(@row, other.row) }

  @conditions.any(mine => other.conditions.any(theirs => conflict(mine, theirs)))
}
