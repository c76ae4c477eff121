// Which numbers some ranges can tell apart, even while digits are still to come.

import ./ranges { Range }

// A threshold is the first number inside a range, or the first one past it. Level n has the
// thresholds for a number that lacks its last n digits, and the last level serves for all the rest.
// So for 1 to 365, the levels are [0, 1, 366], [0, 1, 36, 37], [0, 1, 3, 4] and [0, 1].
pub type Thresholds { levels: List<List<i128>> }

pub fn Thresholds.new(ranges: [Range]) -> Thresholds {
  var first: List<i128> = [0]
  for range in ranges { first += [range.least, i128(range.greatest) + 1] }

  var levels: List<List<i128>> = [in_order(first)]
  loop {
    last = levels[levels.size - 1]
    next = in_order(last.map(number => number / 10) + last.map(number => (number + 9) / 10))
    if next == last { return Thresholds { levels } }
    levels.push(next)
  }
}

fn in_order(take numbers: List<i128>) -> List<i128> {
  numbers.sort()
  numbers.dedup()
  numbers
}

// Returns the least number that ends up in the same ranges as this one, whenever the same `fewest`
// to `most` digits are put after both.
pub fn Thresholds.round_down(self, number: i128, fewest: Int, most: Int) -> i128 {
  last = @levels.size - 1
  var rounded: i128 = 0
  for level in @levels[min(fewest, last)..min(most, last) + 1] {
    rounded = max(rounded, level[level.partition_point(threshold => threshold <= number) - 1])
  }

  rounded
}
