// Finds the mistakes in a scheme's description, before any code is read by it. To *vet* is to look
// for a mistake, and a *check* is always a check digit.

import ../spec/rules { lists_in_order, tells_symbols_apart }
import ../spec/well_formed { are_distinct, has_distinct_rows, is_well_formed }
import ./capitals { are_compared_as }
import ./checks { Check }
import ./clashes { Clash, are_free_of_clashes, clash_in }
import ./clashes_proof { found_clash_is_real, is_real_clash }
import ./conditions { Condition }
import ./earlier { Earlier, EarlierFields, describe_fields }
import ./fields { Field, Row, Run, has_condition }
import ./ranges { Range }
import ./shared_codes { are_all_exclusive }

pub data SchemeError { field: Text, mistake: Mistake }

pub type Mistake =
  // In any field.
  | repeated_name
  // In a condition. A check's list can have an unknown field too.
  | unknown_field(Text)
  | unknown_code(Text)
  | never_holds(Clash)
  // In a table.
  | empty_table
  | empty_code
  | repeated_code(Text)
  // In a run.
  | bad_alphabet
  | bad_length
  // In a range, whether it's a field's or a condition's.
  | not_a_number(Text)
  | bad_range
  | least_out_of_reach
  // In a check.
  | no_weights
  | bad_modulus
  | bad_symbols
  | nothing_covered
  | no_value(Text)
  | two_values(Char)          // This is the letter, as a capital.
  | two_cases(Char)           // So is this.
  | out_of_order(List<Text>)  // This is the list as it has to be written.

SchemeError is Shown {
  fn text(self) -> Text { "field \"{@field}\": {explain(@mistake)}" }
}

fn explain(mistake: Mistake) -> Text {
  match mistake {
    :repeated_name => "an earlier field has the same name"
    :unknown_field(name) => "no earlier field is named \"{name}\""
    :unknown_code(code) => "a condition lists \"{code}\", which isn't in the table that it tests"
    :never_holds(clash) => {
      whose = if clash.row is some(code) {
        "the conditions of row \"{code}\""
      } else {
        "its conditions"
      }

      "{whose} can never hold, whatever \"{clash.earlier}\" is"
    }
    :empty_table => "the table has no rows"
    :empty_code => "a row's code is empty"
    :repeated_code(code) => "two rows have the code \"{code}\", and their conditions don't conflict"
    :bad_alphabet => "an alphabet needs at least one character, and all of them have to be ASCII"
    :bad_length => "a run needs at least one digit, and can't end below its shortest length"
    :not_a_number(name) => "\"{name}\" isn't a run of digits, so it has no number to be in a range"
    :bad_range => "a range can't have a negative bound, or its least above its greatest"
    :least_out_of_reach => "the range's least number needs more digits than the run may have"
    :no_weights => "a check needs at least one weight"
    :bad_modulus => "a check's modulus has to be at least 2"
    :bad_symbols => "a check needs ASCII symbols, and no more of them than its modulus"
    :nothing_covered => "the check covers no field"
    :no_value(name) => "the check covers \"{name}\", which can hold a character that has no value"
    :two_values(letter) => "case is ignored, but the check gives {letter} a different value in each"
    :two_cases(letter) => "case is ignored, but the check's symbols have {letter} in both cases"
    :out_of_order(names) => {
      list = names.map(name => "\"{name}\"").join(", ")
      "the check has to list its fields in the scheme's order, each once, as [{list}]"
    }
  }
}

// Fails with the first mistake in the fields as they're compared. An error quotes a code from
// `written`, which has the same fields as their owner wrote them.
pub fn vet_fields(fields: [Field], written: [Field], ignores_case: Bool) fails SchemeError {
  proved require are_compared_as(written, fields, ignores_case)
  claim if succeeds { is_well_formed(fields) and are_free_of_clashes(fields) }
  claim if succeeds {
    every field in fields { lists_in_order(field, fields) }
  }

  claim if succeeds {
    every field in written[..fields.size] { tells_symbols_apart(field, ignores_case) }
  }

  claim if fails SchemeError { field: name, mistake: :never_holds(clash) } {
    any index in 0..fields.size {
      fields[index].name == name and is_real_clash(clash, fields, written, index)
    }
  }

  var earlier = EarlierFields()
  for index, field in fields {
    invariant is_well_formed(fields[..index]) and are_free_of_clashes(fields[..index])
    invariant index <= written.size
    invariant every other in fields[..index] { lists_in_order(other, fields) }
    invariant every other in written[..index] { tells_symbols_apart(other, ignores_case) }
    invariant every other in fields[..index] { earlier.has(other.name) }
    invariant describe_fields(earlier, fields, index)

    vet_field(field, written[index], earlier, ignores_case) catch mistake {
      fail SchemeError { field: field.name, mistake }
    }

    // Conditions that can never hold would silently switch their field or row off. They come last,
    // since looking for them relies on the field having no other mistake.
    if clash_in(field, written[index], earlier) is some(clash) {
      proof found_clash_is_real(clash, earlier, fields, written, index)
      fail SchemeError { field: field.name, mistake: :never_holds(clash) }
    }

    earlier[field.name] = Earlier(index, field)
  }
}

// A field may have several mistakes, and only the first that's found is reported. So to reorder
// these lines, or those of the functions that they call, changes the error that a user sees.
fn vet_field(field: Field, written: Field, earlier: EarlierFields, ignores_case: Bool)
    fails Mistake {
  proved require field.content is :check(_) or written.content is not :check(_)
  claim if succeeds { has_distinct_rows(field) and not earlier.has(field.name) }
  claim if succeeds { tells_symbols_apart(written, ignores_case) }
  claim if succeeds and field.content is :check(check) and check.over is some(names) {
    are_in_order(names, earlier)
  }

  claim if succeeds {
    every condition: Condition {
      if has_condition(field, condition) { is_known(condition, earlier) }
    }
  }

  claim never (fails :never_holds(_))

  if earlier.has(field.name) { fail :repeated_name }
  vet_conditions(field.conditions, written.conditions, earlier)
  for at, row in field.rows() {
    vet_conditions(row.conditions, written.rows()[at].conditions, earlier)
  }

  match field.content {
    :codes(rows) => {
      vet_rows(rows, written.rows())
      vet_lack_of_range(field)
    }
    :digits(run) => {
      vet_lengths(run)
      if field.range is some(range) { vet_own_range(run, range) }
    }
    :characters(alphabet, run) => {
      if alphabet.is_empty() or not alphabet.is_ascii() { fail :bad_alphabet }
      vet_lengths(run)
      vet_lack_of_range(field)
    }
    :check(check) => {
      // Only the written check still has its letters in both cases.
      :check(as_written) = written.content else panic("a check is written as a check")
      vet_formula(check, earlier)
      if ignores_case { vet_values_of_letters(as_written.values) }
      vet_lack_of_range(field)
      if ignores_case { vet_letters_in_symbols(as_written.symbols) }
      if check.over is some(names) { vet_order(names, earlier) }
    }
  }
}

// Only a run of digits may have a range.
fn vet_lack_of_range(field: Field) fails Mistake {
  if field.range is not none { fail :not_a_number(field.name) }
}

fn vet_own_range(run: Run, range: Range) fails Mistake {
  vet_range(range)
  if "{range.least}".size > run.longest { fail :least_out_of_reach }
}

fn vet_range(range: Range) fails Mistake {
  if not (0 <= range.least <= range.greatest) { fail :bad_range }
}

fn vet_lengths(run: Run) fails Mistake {
  if not (1 <= run.shortest <= run.longest) { fail :bad_length }
}

fn vet_conditions(conditions: [Condition], written: [Condition], earlier: EarlierFields)
    fails Mistake {
  for at, condition in conditions { vet_condition(condition, written[at], earlier) }
}

// A misspelled name or code would silently switch a branch off.
fn vet_condition(condition: Condition, written: Condition, earlier: EarlierFields) fails Mistake {
  claim succeeds == is_known(condition, earlier)
  claim never (fails :never_holds(_))

  known = earlier.get(condition.field) else fail :unknown_field(condition.field)
  for at, code in condition.codes {
    if not code.is_empty() and not known.has_code(code) { fail :unknown_code(written.codes[at]) }
  }

  if condition.range is some(range) {
    if not known.has_number() { fail :not_a_number(condition.field) }
    vet_range(range)
  }
}

spec fn is_known(condition: Condition, earlier: EarlierFields) -> Bool {
  earlier.get(condition.field) is some(known)
    and every code in condition.codes {
      code.size == 0 or (known.texts is :codes(codes) and codes.has(code))
    }
    and if condition.range is some(range) {
      known.texts is :numbers(_) and 0 <= range.least <= range.greatest
    } else {
      true
    }
}

fn vet_rows(rows: [Row], written: [Row]) fails Mistake {
  claim if succeeds { are_distinct(rows) }

  if rows.is_empty() { fail :empty_table }
  for code, group in rows.group_by(row => row.code) {
    if code.is_empty() { fail :empty_code }

    // If two rows could count at once, one split would have two meanings.
    if not are_all_exclusive(group) {
      first = rows.find_where(row => row.code == code) else panic("a group has a row")
      fail :repeated_code(written[first].code)
    }
  }
}

fn vet_formula(check: Check, earlier: EarlierFields) fails Mistake {
  if check.weights.is_empty() { fail :no_weights }
  if check.modulus < 2 { fail :bad_modulus }
  if not (check.symbols.is_ascii() and 1 <= check.symbols.size <= check.modulus) {
    fail :bad_symbols
  }

  if check.over is some(names) and names.first_where(name => not earlier.has(name)) is some(name) {
    fail :unknown_field(name)
  }

  if not earlier.any((name, _) => covers(check, name)) { fail :nothing_covered }

  // Skipping such a character would let a typo in it through.
  for name, field in earlier {
    if covers(check, name) and not field.characters.all(byte => check.values.has(byte)) {
      fail :no_value(name)
    }
  }
}

// A letter has to weigh the same in either case, and to pick one of two values would be a guess.
fn vet_values_of_letters(values: Map<u8, u32>) fails Mistake {
  for byte, value in values {
    capital = byte.upper_ascii()
    if values.get(capital) is some(other) and other != value { fail :two_values(Char(capital)) }
  }
}

// The two cases would stand for different results, and each would pass for the other.
fn vet_letters_in_symbols(symbols: [u8]) fails Mistake {
  claim succeeds == every one in symbols {
    every other in symbols { one == other or one.upper_ascii() != other.upper_ascii() }
  }

  listed = Set.of(symbols)
  for symbol in symbols {
    capital = symbol.upper_ascii()
    if capital != symbol and listed.has(capital) { fail :two_cases(Char(capital)) }
  }
}

// Nobody can tell whether any other list is meant to be weighed as it's written.
fn vet_order(names: [Text], earlier: EarlierFields) fails Mistake {
  claim succeeds == are_in_order(names, earlier)

  for at in 1..names.size {
    if earlier[names[at - 1]].index >= earlier[names[at]].index {
      fail :out_of_order(Set.of(names).keys().sorted_by(name => earlier[name].index))
    }
  }
}

spec fn are_in_order(names: [Text], earlier: EarlierFields) -> Bool {
  every at in 1..names.size {
    earlier.get(names[at - 1]) is some(before)
      and earlier.get(names[at]) is some(after)
      and before.index < after.index
  }
}

fn covers(check: Check, name: Str) -> Bool {
  names = check.over else return true
  names.any(each => each == name)
}
