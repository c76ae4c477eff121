// Which numbers some ranges can tell apart, even while digits are still to come.

import ../../description/ranges { Range }

// A threshold is the first number inside a range, or the first one past it. Level n has the
// thresholds for a number that lacks its last n digits, and the last level serves for all the rest.
// So for 1 to 365, the levels are [0, 1, 366], [0, 1, 36, 37], [0, 1, 3, 4] and [0, 1].
pub type Thresholds { levels: List<List<i128>> }
  claim @levels.size > 0 and every at, level in @levels {
    level.is_sorted() and leads_up_to(level, @levels[min(at + 1, @levels.size - 1)])
  }

// The next level has a tenth of each threshold, rounded both ways.
spec fn leads_up_to(level: [i128], next: [i128]) -> Bool {
  every threshold in level {
    has_threshold(next, threshold / 10) and has_threshold(next, (threshold + 9) / 10)
  }
}

spec fn has_threshold(level: [i128], number: Int) -> Bool {
  any threshold in level { threshold == number }
}

pub spec fn Thresholds.mark_off(self, range: Range) -> Bool { marks_off(@levels[0], range) }

spec fn marks_off(level: [i128], range: Range) -> Bool {
  has_threshold(level, range.least) and has_threshold(level, range.greatest + 1)
}

// With `left` digits to come, no threshold lies between the two numbers.
pub spec fn Thresholds.may_round(self, number: Int, rounded: Int, left: Int) -> Bool {
  left >= 0 and 0 <= rounded <= number and every threshold in @levels[min(left, @levels.size - 1)] {
    not (rounded < threshold <= number)
  }
}

pub fn Thresholds.new(ranges: [Range]) -> Thresholds {
  claim every range in ranges { result.mark_off(range) }

  var first: List<i128> = [0]
  for range in ranges { first += [range.least, i128(range.greatest) + 1] }

  var levels: List<List<i128>> = [in_order(first)]
  loop {
    invariant levels.size > 0 and every range in ranges { marks_off(levels[0], range) }
    invariant every level in levels { level.is_sorted() }
    invariant every at in 1..levels.size { leads_up_to(levels[at - 1], levels[at]) }

    last = levels[levels.size - 1]
    next = in_order(last.map(number => number / 10) + last.map(number => (number + 9) / 10))
    if next == last { return Thresholds { levels } }
    levels.push(next)
  }
}

fn in_order(take numbers: List<i128>) -> List<i128> {
  claim result.is_sorted() and every number in old numbers { result.has(number) }

  numbers.sort()
  numbers.dedup()
  numbers
}

// Returns the least number that ends up in the same ranges as this one, whenever the same `fewest`
// to `most` digits are put after both.
pub fn Thresholds.round_down(self, number: i128, fewest: Int, most: Int) -> i128 {
  require number >= 0 and 0 <= fewest <= most
  claim every left in fewest..=most { @may_round(number, result, left) }

  last = @levels.size - 1
  var rounded: i128 = 0
  for at in min(fewest, last)..min(most, last) + 1 {
    invariant 0 <= rounded <= number
    invariant every done in min(fewest, last)..at { @may_round(number, rounded, done) }

    level = @levels[at]
    rounded = max(rounded, level[level.partition_point(threshold => threshold <= number) - 1])
  }

  rounded
}
