// Finds the check digit to blame, when a code has a split but no reading.

import ../description/checks { result_for }
import ../description/fields { Field }
import ../spec/rules {
  as_compared, byte_as_compared, covered_by, is_beginning, is_right, is_split, joined, lists_fields,
}
import ./grammar { Grammar }
import ./progress { Stop }
import ./readings { Reading, describe }

// The first wrong check digit in one split of a code.
pub data WrongCheck {
  // The whole code, check digits aside. If it splits in several ways, this is any one of them.
  split: Reading,
  field: Text,
  // This counts bytes from 0.
  position: Size,
  // This is as it was typed.
  found: Char,
  // This is as the check's symbols write it, or none if the check's result has no symbol.
  right: Char?,
  // The furthest that any reading gets, which may be past the wrong digit.
  stop: Stop,
}

WrongCheck is Shown {
  fn text(self) -> Text {
    right = if @right is some(symbol) { "{symbol}" } else { "no character" }
    "at {@position}: {@field} is {@found} where {right} is right ({@split})"
  }
}

pub fn blame(
  grammar: Grammar,
  code: [u8],
  typed: Str,
  cuts: [Size],
  take stop: Stop,
) -> WrongCheck {
  proved require code == as_compared(typed, grammar.ignores_case)
  proved require is_split(grammar.fields, code, cuts, :aside)
  proved require not is_split(grammar.fields, code, cuts, :enforced)
  claim lists_fields(result.split.parts, grammar.fields, code, typed, cuts)
  claim joined(result.split.parts) == typed.bytes
  claim is_first_wrong(result, grammar.fields, typed, cuts, grammar.ignores_case)
    and identical(result.stop, stop)

  for index, field in grammar.fields {
    invariant is_beginning(grammar.fields, code, cuts[..index + 1], :enforced)

    position = cuts[index]
    if field.content is :check(check) and cuts[index + 1] > position {
      number = result_for(check, grammar.covered(check, code, cuts[..index + 1]))
      if check.symbols.get(number) == code[position] { continue }

      right = grammar.written_symbols[index].get(number)
      wrong = WrongCheck {
        split: describe(grammar, code, typed, cuts),
        field: field.name,
        position,
        found: Char(typed[position]),
        right: right.map(symbol => Char(symbol)),
        stop,
      }

      // The character that's offered is the same symbol, as a Char.
      prove if right is some(symbol) {
        wrong.right is some(offered)
          and Int(offered) == symbol
          and is_right(
            check,
            covered_by(check, grammar.fields, code, cuts[..index + 1]),
            byte_as_compared(symbol, grammar.ignores_case),
          )
      }

      return wrong
    }
  }

  panic("a split that isn't a reading has a wrong check digit")
}

// In this split, the check digit that's blamed is wrong, and all that comes before it is valid.
pub spec fn is_first_wrong(
  wrong: WrongCheck,
  fields: [Field],
  typed: [u8],
  cuts: [Size],
  ignores_case: Bool,
) -> Bool {
  code = as_compared(typed, ignores_case)
  any next in 1..cuts.size {
    is_beginning(fields, code, cuts[..next], :enforced)
      and cuts[next] == wrong.position + 1
      and is_wrong_after(wrong, fields, typed, cuts[..next], ignores_case)
  }
}

// It's about the check that follows the fields in `cuts`. What was found there is wrong, and what's
// offered is right. If nothing is offered, nothing is right.
spec fn is_wrong_after(
  wrong: WrongCheck,
  fields: [Field],
  typed: [u8],
  cuts: [Size],
  ignores_case: Bool,
) -> Bool {
  code = as_compared(typed, ignores_case)
  if not (1 <= cuts.size <= fields.size and wrong.position < code.size) { return false }
  field = fields[cuts.size - 1]
  :check(check) = field.content else return false
  covered = covered_by(check, fields, code, cuts)
  wrong.field == field.name
    and wrong.position == cuts[cuts.size - 1]
    and Int(wrong.found) == typed[wrong.position]
    and not is_right(check, covered, code[wrong.position])
    and if wrong.right is some(offered) {
      any symbol: u8 {
        Int(offered) == symbol and is_right(check, covered, byte_as_compared(symbol, ignores_case))
      }
    } else {
      every symbol: u8 { not is_right(check, covered, symbol) }
    }
}
