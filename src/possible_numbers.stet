// Whether a run of digits could have a number that meets some conditions.

import ./conditions { Condition, accepts }
import ./ranges { Range }
import ./rules { are_digits, is_met, keeps_to }

// The run's shortest length rules out no number, since leading zeros can make it up.
pub data PossibleNumbers { longest: Int, range: Range? }

pub spec fn PossibleNumbers.has(self, text: [u8]) -> Bool {
  0 < text.size <= @longest and are_digits(text) and keeps_to(@range, text)
}

// Only one number needs trying. If it fails, it's too large, and so is any that's left.
pub fn PossibleNumbers.can_meet(self, conditions: [Condition]) -> Bool {
  require conditions.all(condition => condition.codes.all(code => code.is_empty()))
  claim result == any text: List<u8> {
    @has(text) and every condition in conditions { is_met(condition, text) }
  }

  var least = @range?.least else 0, barred = List<Range>()
  for condition in conditions {
    range = condition.range else continue
    if condition.is_negated { barred.push(range) } else { least = max(least, range.least) }
  }

  number = first_outside(barred, least)
  if @range is some(own) and not own.has(number) { return false }
  digits = "{number}"
  digits.size <= @longest and conditions.all(condition => accepts(condition, digits))
}

// Returns the first number from `least` on that's in none of the ranges. It may not fit in an Int.
fn first_outside(ranges: [Range], least: Int) -> i128 {
  claim result >= least and every range in ranges { not range.has(result) }
  claim every skipped: Int {
    if least <= skipped < result {
      any range in ranges { range.has(skipped) }
    }
  }

  var number: i128 = least
  for range in ranges.sorted_by(range => range.least) {
    if range.has(number) { number = i128(range.greatest) + 1 }
  }

  number
}
