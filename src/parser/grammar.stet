// Says what may come next in a code.
//
// A split is a list of `cuts` that starts with 0. Field i holds code[cuts[i]..cuts[i + 1]], so a
// list that's still being built also says which field is next, and where it starts. A field that's
// left out ends where it starts.

import ../description/capitals { are_compared_as }
import ../description/checks { Check, result_for }
import ../description/conditions { Condition, accepts }
import ../description/fields { Field, Row, Run, all_digits, symbols_in }
import ../description/ranges { Range, count_up_to }
import ../spec/rules {
  are_digits, are_met, as_compared, covered_by, is_right, keeps_to, may_end, text_named,
  texts_named,
}
import ../spec/well_formed { has_distinct_names }
import ./dead_ends_proof { are_alike, is_needed, looks_at }
import ./passing_proof { is_open, passes_over }

const digits = ascii_set_where(byte => all_digits.bytes.has(byte))

// With check digits set aside, any of a check's symbols will do.
pub type Checking = enforced | aside

// A field's rows by their codes, and the size of the longest code.
type Lookup { rows: Map<List<u8>, List<Row>>, longest: Size }

pub type Grammar {
  // If it ignores case, these are in capitals, and each `code` that it's given has to be too.
  pub readonly fields: List<Field>,
  pub readonly ignores_case: Bool,
  // Each field's symbols as the description writes them, for offering the right check digit.
  pub readonly written_symbols: List<Text>,
  lookups: List<Lookup>,
  // For each field, and for the end, the earlier fields that it or a later one looks back at.
  pub readonly remembered: List<List<Size>>,
  // For each field, the index of the next one that has other conditions, or else of the end.
  pub readonly branch_ends: List<Size>,
}
  claim are_written_symbols(@written_symbols, @fields, @ignores_case)
  claim @lookups.size == @fields.size
  claim every index, field in @fields {
    if field.content is :codes(rows) { is_lookup_of(@lookups[index], rows) }
  }
  claim remembers_enough(@remembered, @fields) and has_distinct_names(@fields)
  claim are_branch_ends(@branch_ends, @fields, 0)

spec fn are_written_symbols(symbols: [Text], fields: [Field], ignores_case: Bool) -> Bool {
  symbols.size == fields.size and every index, field in fields {
    if field.content is :check(check) {
      check.symbols.bytes == as_compared(symbols[index], ignores_case)
    }
  }
}

spec fn are_branch_ends(ends: [Size], fields: [Field], from: Size) -> Bool {
  ends.size == fields.size and every index in from..fields.size {
    index < ends[index] <= fields.size
      and every later in index..ends[index] { fields[later].conditions == fields[index].conditions }
  }
}

spec fn remembers_enough(remembered: [List<Size>], fields: [Field]) -> Bool {
  remembered.size == fields.size + 1
    and every index in 0..remembered.size { has_needed(remembered[index], fields, index) }
}

spec fn has_needed(indexes: [Size], fields: [Field], index: Int) -> Bool {
  index <= fields.size
    and (every earlier in indexes { earlier < index })
    and every earlier in 0..index {
      if is_needed(fields, index, fields[earlier].name) { indexes.has(earlier) }
    }
}

// The lookup has all of these rows, each under its own code, and no others.
spec fn is_lookup_of(lookup: Lookup, rows: [Row]) -> Bool {
  (every row in rows {
    row.code.size <= lookup.longest
      and lookup.rows.get(row.code.bytes) is some(group)
      and group.has(row)
  })
    and every code, group in lookup.rows {
      every row in group { row.code.bytes == code and rows.has(row) }
    }
}

// All that the rest of a code's reading can depend on. `spans` is for the remembered fields.
pub data Situation { index: Size, start: Size, spans: List<(Size, Size)> }

pub fn Grammar.new(fields: [Field], written: [Field], ignores_case: Bool) -> Grammar {
  proved require are_compared_as(written, fields, ignores_case) and has_distinct_names(fields)
  claim identical(result.fields, fields) and result.ignores_case == ignores_case

  lookups = fields.map(field => Lookup(field.rows()))
  written_symbols = written.map(field => symbols_in(field))
  remembered = remembered_fields(fields)
  Grammar {
    fields,
    ignores_case,
    written_symbols,
    lookups,
    remembered,
    branch_ends: ends_of_branches(fields),
  }
}

fn ends_of_branches(fields: [Field]) -> List<Size> {
  claim are_branch_ends(result, fields, 0)

  var ends = List.filled(fields.size, Size(0))
  for index in reverse 0..fields.size {
    next = index + 1
    is_shared = next < fields.size and fields[next].conditions == fields[index].conditions
    ends[index] = if is_shared { ends[next] } else { next }
  }

  ends
}

fn remembered_fields(fields: [Field]) -> List<List<Size>> {
  claim remembers_enough(result, fields)

  var remembered = List.filled(fields.size + 1, List<Size>()), names = Set<Text>()
  for index in reverse 0..fields.size {
    invariant every name: Text {
      if is_needed(fields, index, name) { names.has(name) }
    }

    add_names(edit names, fields[index])
    remembered[index] = indexes_named(fields[..index], names)
  }

  remembered
}

// Adds the names that a field looks back at.
fn add_names(edit names: Set<Text>, field: Field) {
  claim every name: Text {
    if (old names).has(name) or looks_at(field, name) { names.has(name) }
  }

  names.extend(field.conditions.map(condition => condition.field))
  names.extend(field.rows().flat_map(row => row.conditions.map(condition => condition.field)))
  if field.content is :check(check) and check.over is some(over) { names.extend(over) }
}

fn indexes_named(fields: [Field], names: Set<Text>) -> List<Size> {
  claim every index in result { index < fields.size }
  claim every index in 0..fields.size {
    if names.has(fields[index].name) { result.has(index) }
  }

  var indexes = List<Size>()
  for index, field in fields {
    if names.has(field.name) { indexes.push(index) }
  }

  indexes
}

fn Lookup.new(rows: [Row]) -> Lookup {
  claim is_lookup_of(result, rows)

  Lookup {
    rows: rows.group_by(row => copy row.code.bytes),
    longest: rows.map(row => row.code.size).max() else 0,
  }
}

pub fn Grammar.situation(self, cuts: [Size]) -> Situation {
  claim @is_in(result, cuts)

  index = cuts.size - 1
  spans = @remembered[index].map(earlier => (cuts[earlier], cuts[earlier + 1]))
  Situation { index, start: cuts[index], spans }
}

pub spec fn Grammar.is_in(self, situation: Situation, cuts: [Size]) -> Bool {
  index = situation.index
  cuts.size == index + 1
    and index < @remembered.size
    and cuts[index] == situation.start
    and situation.spans.size == @remembered[index].size
    and every at, earlier in @remembered[index] {
      earlier < index and situation.spans[at] == (cuts[earlier], cuts[earlier + 1])
    }
}

pub proof fn one_situation_is_alike(grammar: Grammar, situation: Situation, a: [Size], b: [Size]) {
  require grammar.is_in(situation, a) and grammar.is_in(situation, b)
  claim are_alike(grammar.fields, a, b)
}

// Leaves out each field whose conditions don't hold, up to the next one whose conditions do.
pub fn Grammar.pass_over(self, code: [u8], edit cuts: List<Size>) {
  require 1 <= cuts.size <= @fields.size + 1
  claim passes_over(@fields, code, old cuts, cuts) and is_open(@fields, code, cuts)

  start = cuts[cuts.size - 1]
  while @fields.get(cuts.size - 1) is some(field) and not @all_hold(field.conditions, code, cuts) {
    // Leaving a field out changes nothing that a condition sees, so its whole branch is left out.
    invariant passes_over(@fields, code, old cuts, cuts)

    cuts.grow_to(@branch_ends[cuts.size - 1] + 1, start)
  }
}

// Returns every position at which the next field can end, in rising order. Its conditions hold.
pub fn Grammar.ends(self, code: [u8], cuts: [Size], checking: Checking) -> List<Size> {
  require 1 <= cuts.size <= @fields.size and cuts[cuts.size - 1] <= code.size
  proved require is_open(@fields, code, cuts)
  claim every end: Size {
    result.has(end) == may_end(@fields, code, cuts, end, checking)
  }

  index = cuts.size - 1
  start = cuts[index]
  field = @fields[index]

  var ends: List<Size> = if field.is_optional { [start] } else { [] }
  match field.content {
    :codes(_) => for size in 1..=min(@lookups[index].longest, code.size - start) {
      invariant every end: Size {
        ends.has(end) == (end < start + size and may_end(@fields, code, cuts, end, checking))
      }

      if @row(code, cuts, start + size) is not none { ends.push(start + size) }
    }
    :digits(run) => {
      (fewest, most) = digit_counts(run, field.range, code[start..])

      for size in fewest..most + 1 {
        invariant every end: Size {
          ends.has(end) == (end < start + size and may_end(@fields, code, cuts, end, checking))
        }

        ends.push(start + size)
      }
    }
    :characters(alphabet, run) => for size in 1..=min(run.longest, code.size - start) {
      invariant every end: Size {
        ends.has(end) == (end < start + size and may_end(@fields, code, cuts, end, checking))
      }

      if not alphabet.bytes.has(code[start + size - 1]) { break }
      if size >= run.shortest { ends.push(start + size) }
    }
    :check(check) => if code.get(start) is some(symbol) {
      is_allowed = match checking {
        :enforced => @right_symbol(check, code, cuts) == symbol
        :aside => check.symbols.bytes.has(symbol)
      }

      if is_allowed { ends.push(start + 1) }
    }
  }

  ends
}

// Returns the fewest and the most digits that a run can take from the start of `rest`. One more
// digit never makes a number smaller, so it can take any count between them too.
fn digit_counts(run: Run, range: Range?, rest: [u8]) -> (Int, Size) {
  require 1 <= run.shortest <= run.longest
  claim result.0 >= 1 and result.1 <= rest.size
  claim every size in 1..=rest.size {
    (result.0 <= size <= result.1)
      == (run.shortest <= size <= run.longest
        and are_digits(rest[..size])
        and keeps_to(range, rest[..size]))
  }

  count = rest.first_items(run.longest).skip(0, digits)
  given = range else return (run.shortest, count)
  too_few = count_up_to(rest[..count], given.least - 1)
  (max(run.shortest, too_few + 1), count_up_to(rest[..count], given.greatest))
}

// True if the next field has to be there, or has some text that it could hold.
pub fn Grammar.expects_next(self, code: [u8], cuts: [Size]) -> Bool {
  field = @fields[cuts.size - 1]
  if not @all_hold(field.conditions, code, cuts) { return false }

  not field.is_optional or match field.content {
    :codes(rows) => rows.any(row => @all_hold(row.conditions, code, cuts))
    :digits(_) | :characters(_, _) => true
    :check(check) => @right_symbol(check, code, cuts) is not none
  }
}

// Returns the row that lets the next field end at `end`.
pub fn Grammar.row(self, code: [u8], cuts: [Size], end: Size) -> read Row? {
  require 1 <= cuts.size <= @fields.size and cuts[cuts.size - 1] <= end <= code.size
  spec text = code[cuts[cuts.size - 1]..end]
  claim if @fields[cuts.size - 1].content is :codes(rows) {
    if result is some(found) {
      rows.has(found)
        and found.code.bytes == text
        and are_met(found.conditions, @fields, code, cuts)
    } else {
      every other in rows {
        not (other.code.bytes == text and are_met(other.conditions, @fields, code, cuts))
      }
    }
  }

  index = cuts.size - 1
  rows = try @lookups[index].rows.get(code[cuts[index]..end])
  rows.first_where(row => @all_hold(row.conditions, code, cuts))
}

// True if the fields that have been read meet all of these conditions.
inline fn Grammar.all_hold(self, conditions: [Condition], code: [u8], cuts: [Size]) -> Bool {
  claim result == are_met(conditions, @fields, code, cuts)

  conditions.all(condition => accepts(condition, @text_of(condition.field, code, cuts)))
}

fn Grammar.text_of(self, name: Str, code: [u8], cuts: [Size]) -> [u8] {
  claim result == text_named(name, @fields, code, cuts)

  index = @remembered[cuts.size - 1].first_where(earlier => @fields[earlier].name == name) else {
    panic("a condition names an earlier field")
  }

  code[cuts[index]..cuts[index + 1]]
}

// Returns the check digit that belongs after the fields that have been read, if there is one.
pub fn Grammar.right_symbol(self, check: Check, code: [u8], cuts: [Size]) -> u8? {
  claim every symbol: u8 {
    (result == symbol) == is_right(check, covered_by(check, @fields, code, cuts), symbol)
  }

  check.symbols.get(result_for(check, @covered(check, code, cuts)))
}

// Joins the text of the fields that a check covers.
pub fn Grammar.covered(self, check: Check, code: [u8], cuts: [Size]) -> List<u8> {
  require cuts.size <= @fields.size
  claim result == covered_by(check, @fields, code, cuts)

  names = check.over else return copy code[..cuts[cuts.size - 1]]
  var covered = List<u8>()
  for index in 0..cuts.size - 1 {
    invariant covered == texts_named(names, @fields, code, cuts, index)

    text = code[cuts[index]..cuts[index + 1]]
    if not text.is_empty() and names.has(@fields[index].name) { covered.extend(text) }
  }

  covered
}
