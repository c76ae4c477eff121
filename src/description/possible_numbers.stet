// Whether a run of digits could have a number that meets some conditions.

import ../spec/rules { are_digits, is_met, keeps_to, number_in }
import ./conditions { Condition, accepts }
import ./ranges { Range, printed_number_is_shortest, printed_number_reads_back }

// The run's shortest length rules out no number, since leading zeros can make it up.
pub data PossibleNumbers { longest: Int, range: Range? }

pub spec fn PossibleNumbers.has(self, text: [u8]) -> Bool {
  0 < text.size <= @longest and are_digits(text) and keeps_to(@range, text)
}

// Only one number needs trying. If it fails, it's too large, and so is any that's left.
pub fn PossibleNumbers.can_meet(self, conditions: [Condition]) -> Bool {
  require (@range?.least else 0) >= 0
  require conditions.all(condition => condition.codes.all(code => code.is_empty()))
  claim result == any text: List<u8> { @meets(text, conditions) }

  var least = @range?.least else 0, barred = List<Range>()
  for at, condition in conditions {
    invariant least >= (@range?.least else 0)
    invariant every text: List<u8> {
      if @meets(text, conditions) {
        least <= number_in(text) and not is_barred(number_in(text), barred)
      }
    }

    invariant every done in conditions[..at] {
      if done.range is some(range) {
        if done.is_negated { barred.has(range) } else { range.least <= least }
      }
    }

    range = condition.range else continue
    if condition.is_negated { barred.push(range) } else { least = max(least, range.least) }
  }

  number = first_outside(barred, least)
  digits = "{number}"
  proof printed_number_reads_back(number)

  // Any text that meets the conditions has a number that's no smaller, so this one does too.
  prove every text: List<u8> {
    if @meets(text, conditions) { @meets(digits, conditions) }
  } by {
    printed_number_is_shortest(number, text)
  }

  if @range is some(own) and not own.has(number) { return false }
  digits.size <= @longest and conditions.all(condition => accepts(condition, digits))
}

spec fn PossibleNumbers.meets(self, text: [u8], conditions: [Condition]) -> Bool {
  @has(text) and every condition in conditions { is_met(condition, text) }
}

spec fn is_barred(number: Int, ranges: [Range]) -> Bool {
  any range in ranges { range.least <= number <= range.greatest }
}

// Returns the first number from `least` on that's in none of the ranges. It may not fit in an Int.
fn first_outside(ranges: [Range], least: Int) -> i128 {
  claim least <= result <= Int.max_value() + 1 and not is_barred(result, ranges)
  claim every skipped: Int {
    if least <= skipped < result { is_barred(skipped, ranges) }
  }

  var number: i128 = least
  sorted = ranges.sorted_by(range => range.least)
  for at, range in sorted {
    invariant every done in sorted[..at] { not done.has(number) }

    if range.has(number) { number = i128(range.greatest) + 1 }
  }

  number
}
