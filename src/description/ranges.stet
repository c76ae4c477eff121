// Ranges of the numbers that runs of digits spell.

import ../spec/rules { are_digits, is_within, number_in }

// Both bounds are included.
pub data Range { least: Int, greatest: Int }

Range is Shown {
  fn text(self) -> Text { "{@least} to {@greatest}" }
}

pub fn Range.has(self, number: i128) -> Bool { @least <= number <= @greatest }

// Digits that are too large for an Int are above every range.
pub fn spells_within(text: [u8], range: Range) -> Bool {
  claim result == is_within(range, text)

  text.parse_digits(10) is some(number) and range.has(number)
}

// Returns how many of these digits can be read before their number passes the limit.
pub fn count_up_to(digits: [u8], limit: Int) -> Size {
  proved require are_digits(digits)
  claim result <= digits.size
  claim every size in 1..=digits.size { (size <= result) == (number_in(digits[..size]) <= limit) }

  var number: i128 = 0
  for at, digit in digits {
    number = number * 10 + (digit - '0')
    if number > limit { return at }
  }

  digits.size
}

pub proof fn printed_number_reads_back(number: Int) {
  require number >= 0
  claim every range: Range {
    is_within(range, decimal(number)) == (range.least <= number <= range.greatest)
  }
}

pub proof fn printed_number_is_shortest(number: Int, digits: [u8]) {
  require digits.size > 0 and are_digits(digits) and 0 <= number <= number_in(digits)
  claim decimal(number).size <= digits.size
  decreases digits.size

  if number >= 10 {
    printed_number_is_shortest(number / 10, digits[..digits.size - 1])
  }
}
