// Weighted check digits.

import ../spec/rules { is_right, weighted_total }

// The end of the covered characters that gets the first weight.
pub type Direction = from_left | from_right

// The check is either the total's remainder, or what would bring it to a multiple of the modulus.
pub type Formula = remainder | complement

pub data Check {
  // These repeat if there are more characters than weights.
  weights: List<u32>,
  modulus: u32 = 10,
  direction: Direction = :from_left,
  formula: Formula = :remainder,
  // How to write 0, 1, 2 and so on. If a result has no symbol, no check digit is right.
  symbols: Text = "0123456789",
  // What each character counts as.
  values: Map<u8, u32> = digits_then_letters,
  // The fields that it covers, in the scheme's order. With none, it covers everything before it.
  over: List<Text>? = none,
}

const digits_then_letters: Map<u8, u32> = Map.of(
  "0123456789ABCDEFGHIJKLMNOPQRSTUVWXYZ".bytes,
  byte => (byte, u32(byte.to_digit(36) else panic("these are the digits of base 36"))),
)

// Returns the number that the check digit after these characters has to stand for.
pub fn result_for(check: Check, covered: [u8]) -> Int {
  claim every symbol: u8 {
    (check.symbols.get(result) == symbol) == is_right(check, covered, symbol)
  }

  var total: i128 = 0
  for at, byte in covered {
    invariant total == weighted_total(check, covered, at)

    place = if check.direction is :from_left { at } else { covered.size - 1 - at }
    value = check.values.get(byte) else panic("every covered character has a value")
    total += i128(value) * check.weights[place % check.weights.size]
  }

  signed = if check.formula is :remainder { total } else { -total }
  Int(signed.floor_mod(check.modulus))
}
