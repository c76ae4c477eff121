// A slow model. It doesn't parse anything: it writes out every code that a scheme can make, whole
// or in part. Its runs of digits use only the sample's digits, since no other field has any others.
// If the scheme ignores case, it writes each code out in every mix of cases.

import runcode { Check, Condition, Field, Part, Range, Run, Value }
import ./samples { Sample }

// The first `field_count` fields of a code.
pub data Draft {
  code: Text,
  parts: List<Part>,
  field_count: Int,
  wrong_digits: List<WrongDigit>,
  ignores_case: Bool,
}

pub data WrongDigit { field: Text, position: Size, found: Char, right: Char? }

pub fn Draft.has_right_checks(self) -> Bool { @wrong_digits.is_empty() }

pub fn all_drafts(sample: Sample) -> List<Draft> {
  var latest: List<Draft> = [
    Draft {
      code: "",
      parts: [],
      field_count: 0,
      wrong_digits: [],
      ignores_case: sample.ignores_case,
    },
  ]
  var all = copy latest
  for field in sample.fields {
    latest = latest.flat_map(draft => continuations(draft, field, sample.digits))
    all.extend(latest)
  }

  all
}

pub fn meets(draft: Draft, conditions: [Condition]) -> Bool {
  conditions.all(condition => {
    text = draft.parts.first_where(part => part.name == condition.field)?.text else ""
    passes(text, condition, draft.ignores_case)
  })
}

fn continuations(draft: Draft, field: Field, digits: [Text]) -> List<Draft> {
  skipped = Draft { ..draft, field_count: draft.field_count + 1 }
  if not meets(draft, field.conditions) { return [skipped] }

  var next = List<Draft>()
  if field.is_optional { next.push(skipped) }
  match field.content {
    :codes(rows) => for row in rows {
      if not meets(draft, row.conditions) { continue }
      for text in spellings(row.code, draft.ignores_case) {
        next.push(added(skipped, field, text, :code(row.meaning)))
      }
    }
    :digits(run) => for text in all_texts(digits.join(""), run) {
      if field.range is some(range) and not is_in(text, range) { continue }
      next.push(added(skipped, field, text, :digits))
    }
    :characters(alphabet, run) => for text in all_texts(draft.matching(alphabet), run) {
      next.push(added(skipped, field, text, :characters))
    }
    :check(check) => for symbol in Set.of(draft.matching(check.symbols).bytes) {
      found = Char(symbol)
      var longer = added(skipped, field, "{found}", :check)
      if not draft.matching("{found}").bytes.any(other => is_right(check, draft, other)) {
        right = check.symbols.bytes
          .first_where(other => is_right(check, draft, other))
          .map(byte => Char(byte))
        longer.wrong_digits.push(WrongDigit {
          field: field.name,
          position: draft.code.size,
          found,
          right,
        })
      }

      next.push(longer)
    }
  }

  next
}

// Returns every character that matches one of these.
fn Draft.matching(self, characters: Str) -> Text {
  characters.char_list().flat_map(character => spellings("{character}", @ignores_case)).join("")
}

fn all_texts(alphabet: Str, run: Run) -> List<Text> {
  characters = Set.of(alphabet.char_list())
  var latest: List<Text> = [""], all = List<Text>()
  for size in 1..=run.longest {
    latest = latest.flat_map(text => characters.map(character => "{text}{character}"))
    if size >= run.shortest { all.extend(latest) }
  }

  all
}

fn added(draft: Draft, field: Field, text: Str, value: Value) -> Draft {
  part = Part { name: field.name, start: draft.code.size, text, value }
  Draft { ..draft, code: draft.code + text, parts: draft.parts + [part] }
}

fn is_right(check: Check, draft: Draft, symbol: u8) -> Bool {
  var covered = List<u8>(), total = 0
  for part in draft.parts {
    if check.over is none or check.over?.has(part.name) == true { covered.extend(part.text) }
  }

  if check.direction is :from_right { covered.reverse() }
  for at, byte in covered {
    // A value that's given for one case serves for the other.
    key = if draft.ignores_case and not check.values.has(byte) { byte ^ 32 } else { byte }
    total += Int(check.values[key]) * check.weights[at % check.weights.size]
  }

  any digit in 0..check.symbols.size {
    check.symbols[digit] == symbol and match check.formula {
      :remainder => total % check.modulus == digit
      :complement => (total + digit) % check.modulus == 0
    }
  }
}

fn passes(text: Text, condition: Condition, ignores_case: Bool = false) -> Bool {
  if condition.range is some(range) { return is_in(text, range) != condition.is_negated }
  spellings(text, ignores_case).any(spelling => condition.codes.has(spelling))
    != condition.is_negated
}

// Returns every text that matches this one.
fn spellings(text: Str, ignores_case: Bool) -> List<Text> {
  if not ignores_case { return [text] }

  var all: List<Text> = [""]
  for character in text.chars {
    var choices: List<Text> = ["{character}"]
    if character is 'A'..='Z' | 'a'..='z' { choices.push("{Char(u8(Int(character) ^ 32))}") }
    all = all.flat_map(before => choices.map(choice => before + choice))
  }

  all
}

fn is_in(text: Str, range: Range) -> Bool {
  text.to_int() is some(number) and range.least <= number <= range.greatest
}

// Lists each earlier field that can't be anything that the conditions ask for, with the code of the
// row that has them, if it's a row.
pub fn clashes_in(field: Field, earlier: [Field]) -> List<(Text, Text?)> {
  var clashes = List<(Text, Text?)>()
  for other in earlier {
    if not can_meet(other, field.conditions) { clashes.push((other.name, none)) }
    for row in field.rows() {
      if not can_meet(other, row.conditions) { clashes.push((other.name, row.code)) }
    }
  }

  clashes
}

fn can_meet(field: Field, conditions: [Condition]) -> Bool {
  asked = conditions.filter(condition => condition.field == field.name)
  if asked.is_empty() { return true }

  var texts = field.rows().map(row => row.code)
  if field.content is :digits(run) {
    texts = List.filled_by(Int(10).pow(run.longest), number => "{number}")
    if field.range is some(range) { texts.retain(text => is_in(text, range)) }
  } else if field.content is not :codes(_) {
    texts.push("present")
  }

  if field.is_optional or not field.conditions.is_empty() { texts.push("") }
  texts.any(text => asked.all(condition => passes(text, condition)))
}
