// Splits part numbers and other codes without separators into typed fields, and audits schemes
// for double readings.

pub module

import ./src/audit/audit { shortest_double }
import ./src/audit/audit_proof { leads_to_double, two_splits_are_a_double }
import ./src/audit/graph/automaton_proof { Split }
import ./src/audit/graph/builder { build_automaton }
import ./src/audit/steps { start }
import ./src/description/capitals { ComparedCode, are_compared_as, in_capitals }
import ./src/description/checks
import ./src/description/clashes { are_free_of_clashes }
import ./src/description/clashes_proof { is_real_clash }
import ./src/description/conditions
import ./src/description/fields
import ./src/description/mistakes
import ./src/description/ranges
import ./src/parser/grammar { Checking, Grammar }
import ./src/parser/progress
import ./src/parser/readings
import ./src/parser/readings_proof { one_split_has_one_meaning, reading_is_a_split }
import ./src/parser/search { Search }
import ./src/parser/wrong_checks { blame, is_first_wrong }
import ./src/spec/rules {
  as_compared, is_beginning, is_split, joined, lists_fields, lists_in_order, tells_symbols_apart,
}
import ./src/spec/well_formed { is_well_formed }

pub type Field = fields.Field
pub type Content = fields.Content
pub type Row = fields.Row
pub type Run = fields.Run
pub type Range = ranges.Range
pub type Condition = conditions.Condition
pub type Check = checks.Check
pub type Direction = checks.Direction
pub type Formula = checks.Formula
pub type SchemeError = mistakes.SchemeError
pub type Mistake = mistakes.Mistake
pub type Clash = clashes.Clash
pub type Reading = readings.Reading
pub type Part = readings.Part
pub type Value = readings.Value
pub type Stop = progress.Stop
pub type WrongCheck = wrong_checks.WrongCheck

// This only affects the audit's speed. Real codes are shorter, so one search is usually enough.
const first_horizon = 64

pub type Outcome =
  | valid(Reading)
  | ambiguous(Reading, Reading)  // There may be more than these two.
  | wrong_check(WrongCheck)      // The code would have a reading, but for a check digit.
  | unexplained(Stop)

// A code that splits in two ways. Its check digits needn't be right.
pub data Ambiguity { code: Text, first: Reading, second: Reading }

// A description that has no mistakes, ready to read any number of codes.
pub type Scheme { grammar: Grammar }
  claim is_well_formed(@grammar.fields)

// With `ignore_case`, each of the letters A to Z matches itself in either case, except in a name.
pub fn Scheme.new(description: [Field], ignore_case: Bool = false) -> Scheme fails SchemeError {
  claim if succeeds {
    are_compared_as(description, result.grammar.fields, ignore_case)
  }

  claim if succeeds { result.grammar.ignores_case == ignore_case }

  // No symbol of a check can pass for a different one, and so for a right check digit.
  claim if succeeds {
    every field in description { tells_symbols_apart(field, ignore_case) }
  }

  // A check weighs the fields that it lists just as it lists them.
  claim if succeeds {
    every field in description { lists_in_order(field, description) }
  }

  // No field or row is switched off by what its conditions ask of one earlier field.
  claim if succeeds { are_free_of_clashes(result.grammar.fields) }

  // Conditions that are refused really clash, and no code could ever meet them.
  claim if fails SchemeError { field: name, mistake: :never_holds(clash) } {
    any checked: List<Field> {
      are_compared_as(description, checked, ignore_case) and any index in 0..description.size {
        description[index].name == name and is_real_clash(clash, checked, description, index)
      }
    }
  }

  compared: [Field] = if ignore_case { in_capitals(description) } else { description }
  mistakes.vet_fields(compared, description, ignore_case)
  Scheme { grammar: Grammar(compared, description, ignore_case) }
}

// Reads a code without trimming it. Each part has its text as it was typed.
pub fn Scheme.parse(self, code: Str) -> Outcome {
  // A code with two valid readings is always reported as ambiguous.
  claim every a: List<Size> {
    every b: List<Size> {
      if a != b and @splits(code, a, :enforced) and @splits(code, b, :enforced) {
        result is :ambiguous(_, _)
      }
    }
  }

  // A code that's called valid has no other meaning, even with the same cuts.
  claim if result is :valid(reading) {
    every cuts: List<Size> {
      every other: Reading {
        if @reads(code, cuts, other, :enforced) { other.parts == reading.parts }
      }
    }
  }

  // A code is refused only if it has no valid reading.
  claim every cuts: List<Size> {
    if @splits(code, cuts, :enforced) { result is :valid(_) | :ambiguous(_, _) }
  }

  // Every reading that's returned follows the scheme, with the right check digits.
  claim if result is :valid(reading) {
    any cuts: List<Size> { @reads(code, cuts, reading, :enforced) }
  }

  claim if result is :ambiguous(first, second) { @reads_twice(code, first, second, :enforced) }

  // An ambiguous code is one that the audit has to account for.
  claim if result is :ambiguous(_, _) { @splits_twice(code) }

  // The fields of a reading concatenate to exactly the input.
  claim if result is :valid(reading) { joined(reading.parts) == code.bytes }
  claim if result is :wrong_check(wrong) { joined(wrong.split.parts) == code.bytes }
  claim if result is :ambiguous(first, second) {
    joined(first.parts) == code.bytes and joined(second.parts) == code.bytes
  }

  // A refusal blames a check digit exactly when nothing else is wrong.
  claim if result is :wrong_check(_) {
    any cuts: List<Size> { @splits(code, cuts, :aside) }
  }

  claim if result is :unexplained(_) {
    every cuts: List<Size> { not @splits(code, cuts, :aside) }
  }

  // The check digit that's blamed is the first wrong one in the split that's given, and the
  // character offered for it is right there.
  claim if result is :wrong_check(wrong) {
    any cuts: List<Size> {
      @reads(code, cuts, wrong.split, :aside)
        and is_first_wrong(wrong, @grammar.fields, code, cuts, @grammar.ignores_case)
    }
  }

  // A refusal comes with the furthest position that the scheme can explain.
  claim if result is :wrong_check(wrong) { @is_furthest(code, wrong.stop) }
  claim if result is :unexplained(stop) { @is_furthest(code, stop) }

  compared = ComparedCode(code, @grammar.ignores_case).text()
  search = Search.run(@grammar, compared, :enforced)
  match search.splits.map(cuts => readings.describe(@grammar, compared, code, cuts)) {
    [] => {
      stop = search.progress.stop(@grammar, compared, code)
      aside = Search.run(@grammar, compared, :aside)
      cuts = aside.splits.first() else return :unexplained(stop)
      :wrong_check(blame(@grammar, compared, code, cuts, stop))
    }
    [only] => {
      prove every other: Reading {
        if @reads(code, search.splits[0], other, :enforced) { other.parts == only.parts }
      } by {
        one_split_has_one_meaning(
          @grammar.fields,
          compared,
          code,
          code,
          search.splits[0],
          other.parts,
          only.parts,
        )
      }

      :valid(only)
    }
    [first, second, ..] => {
      // Both readings are also splits with their check digits set aside.
      prove every cuts in search.splits { @splits(code, cuts, :aside) } by {
        reading_is_a_split(@grammar.fields, compared, cuts)
      }

      :ambiguous(first, second)
    }
  }
}

// Returns one of the shortest codes that split in two ways, check digits aside. If it returns none,
// `parse` will never find a code ambiguous.
pub fn Scheme.audit(self) -> Ambiguity? {
  // An example really has two splits. This holds because it's checked on every call.
  claim if result is some(found) { @reads_twice(found.code, found.first, found.second, :aside) }

  // If any code has two splits, the audit finds an example that's no longer than it.
  claim every double: List<u8> {
    if @splits_twice(double) { result is some(found) and found.code.size <= double.size }
  }

  // Spelling out every length of a run could take any amount of memory. So its limit is set aside
  // until a code turns up that's long enough for it to matter.
  var horizon: Size = first_horizon, code = try @find_double(horizon)
  while code.size > horizon {
    horizon = code.size
    code = try @find_double(horizon)
  }

  // The parser has the last word, so that a slip in the audit can't lead to a false example.
  compared = ComparedCode(code, @grammar.ignores_case).text()
  search = Search.run(@grammar, compared, :aside)
  [one, other] = search.splits else panic("the audit's example has two splits")
  first = readings.describe(@grammar, compared, code, one)
  second = readings.describe(@grammar, compared, code, other)
  Ambiguity { code, first, second }
}

// A result that's longer than `horizon` may only split in two ways by giving a run too much text.
fn Scheme.find_double(self, horizon: Size) -> Text? {
  claim every double: List<u8> {
    if @splits_twice(double) { result is some(code) and code.size <= double.size }
  }

  automaton = build_automaton(@grammar, horizon)
  prove every double: List<u8> {
    every a: List<Size> {
      every b: List<Size> {
        if a != b and @splits(double, a, :aside) and @splits(double, b, :aside) {
          leads_to_double(automaton, start, double.size)
        }
      }
    }
  } by {
    two_splits_are_a_double(
      @grammar.fields,
      automaton,
      Split { code: @compared(double), cuts: a },
      Split { code: @compared(double), cuts: b },
    )
  }

  shortest_double(automaton)
}

spec fn Scheme.compared(self, code: [u8]) -> [u8] { as_compared(code, @grammar.ignores_case) }

spec fn Scheme.splits(self, code: [u8], cuts: [Size], checking: Checking) -> Bool {
  is_split(@grammar.fields, @compared(code), cuts, checking)
}

// The code has two splits, check digits aside.
spec fn Scheme.splits_twice(self, code: [u8]) -> Bool {
  any a: List<Size> {
    any b: List<Size> {
      a != b and @splits(code, a, :aside) and @splits(code, b, :aside)
    }
  }
}

spec fn Scheme.reads(self, code: [u8], cuts: [Size], reading: Reading, checking: Checking) -> Bool {
  @splits(code, cuts, checking)
    and lists_fields(reading.parts, @grammar.fields, @compared(code), code, cuts)
}

spec fn Scheme.reads_twice(
  self,
  code: [u8],
  first: Reading,
  second: Reading,
  checking: Checking,
) -> Bool {
  any a: List<Size> {
    any b: List<Size> {
      a != b and @reads(code, a, first, checking) and @reads(code, b, second, checking)
    }
  }
}

// The stop's reading is of whole fields that end at its position, and no such reading goes further.
spec fn Scheme.is_furthest(self, code: [u8], stop: Stop) -> Bool {
  (any cuts: List<Size> {
    is_beginning(@grammar.fields, @compared(code), cuts, :enforced)
      and cuts[cuts.size - 1] == stop.position
      and lists_fields(stop.so_far.parts, @grammar.fields, @compared(code), code, cuts)
  })
    and every cuts: List<Size> {
      if is_beginning(@grammar.fields, @compared(code), cuts, :enforced) {
        cuts[cuts.size - 1] <= stop.position
      }
    }
}
