// Ranges that are far too wide for the model to write out, compared with plain arithmetic.

import random { Rng }
import runcode { Condition, Field, Range, Scheme }
import ./helpers { codes, error_in }

// Bounds of every size, which are often round, just short of that, or as large as they can be.
fn sample_bound(edit rng: Rng) -> Int {
  scale = Int(10).pow(rng.below(19))
  match rng.below(6) {
    0 => Int.max_value() - rng.below(2)
    1 | 2 => scale * (1 + rng.below(9)) - rng.below(2)
    else => rng.below(scale * 9)
  }
}

fn sample_range(edit rng: Rng) -> Range {
  (a, b) = (sample_bound(edit rng), sample_bound(edit rng))
  Range { least: min(a, b), greatest: max(a, b) }
}

// A number that's at one of the bounds, or differs from it by a digit.
fn number_near(edit rng: Rng, range: Range) -> i128 {
  bound = i128(if rng.below(2) == 0 { range.least } else { range.greatest })
  match rng.below(5) {
    0 => bound * 10 + rng.below(10)
    1 => bound / 10
    2 => max(bound + (rng.below(3) - 1) * Int(10).pow(rng.below(19)), 0)
    else => max(bound + rng.below(3) - 1, 0)
  }
}

// The code is also a row of a table, so it has two splits just if the other fields can read it.
test "the parser and the audit keep to wide ranges to the digit" (seed: u64) {
  var rng = random.new(seed)
  for _ in 0..10 {
    (own, asked) = (sample_range(edit rng), sample_range(edit rng))
    (has_own, is_negated) = (rng.below(2) == 0, rng.below(2) == 0)
    near = if has_own and rng.below(2) == 0 { own } else { asked }
    number = number_near(edit rng, near)
    digits = "0".repeat([0, 0, 1, 25, 70][rng.below(5)]) + "{number}"
    shortest = max(digits.size - [-1, 0, 0, 1, 5, 100][rng.below(6)], 1)
    longest = max(digits.size + [-1, 0, 0, 1, 5, 1 << 60][rng.below(6)], shortest)

    var run = Field.digits("n", shortest, up_to: longest).when(Condition.absent("whole"))
    if has_own { run = run.within(own.least, own.greatest) }
    condition = Condition { ..Condition.within("n", asked.least, asked.greatest), is_negated }
    mark = codes("mark", ["X"]).when(Condition.absent("whole")).when(condition)
    fields = [codes("whole", ["{digits}X"]).optional(), run, mark]

    is_read = shortest <= digits.size <= longest
      and (not has_own or own.least <= number <= own.greatest)
      and (asked.least <= number <= asked.greatest) != is_negated
    if error_in(fields) is some(error) {
      expect not is_read and error.mistake is :least_out_of_reach | :never_holds(_)
      continue
    }

    scheme = Scheme(fields)
    expect (scheme.parse("{digits}X") is :ambiguous(_, _)) == is_read
    expect (scheme.audit() is not none) == is_read
  }
}
