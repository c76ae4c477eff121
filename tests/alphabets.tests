// Runs that are made of the owner's alphabet.

import runcode { Check, Condition, Field, Scheme, SchemeError }
import ./helpers { audited, codes, error_in, parsed }

const letters = "ABCDEFGHIJKLMNOPQRSTUVWXYZ"

fn container_number() -> List<Field> {
  numbers = List.filled_by(39, number => u32(number)).filter(number => number is not 11 | 22 | 33)
  var values = Map<u8, u32>()
  for at, byte in "0123456789{letters}".bytes { values[byte] = numbers[at] }

  weights = List.filled_by(10, place => u32(1 << place))
  [
    Field.characters("owner", letters, 3),
    codes("category", ["U", "J", "Z"]),
    Field.digits("serial", 6),
    Field.check("k", Check { weights, modulus: 11, symbols: "01234567890", values }),
  ]
}

test "a container number begins with any three letters" {
  scheme = Scheme(container_number())
  :valid(reading) = scheme.parse("CSQU3054383") else panic("no reading")
  owner = try reading.get("owner")
  expect owner.text == "CSQ" and owner.value is :characters
  expect owner.meaning() is none and owner.number() is none

  :wrong_check(wrong) = scheme.parse("CSQU3054384") else panic("not a wrong check")
  expect wrong.field == "k" and wrong.position == 10 and wrong.right == '3'
  expect parsed(container_number(), "CS1U3054383") == "unexplained at 0: expected owner"
  expect scheme.audit() is none
}

test "a letter can belong to a run or to a code, unless the alphabet lacks it" {
  size = codes("size", ["L", "XL"])
  fields = [Field.characters("lot", letters, 1, up_to: 3), size]
  expect parsed(fields, "ABCXL") == "lot=ABC size=XL"
  expect parsed(fields, "ABXL") == "lot=AB size=XL or lot=ABX size=L"
  expect audited(fields) == "AXL: lot=A size=XL or lot=AX size=L"

  without_x = [Field.characters("lot", letters.replace("X", ""), 1, up_to: 3), size]
  expect parsed(without_x, "ABXL") == "lot=AB size=XL"
  expect audited(without_x) == "clean"
}

test "a run holds just its alphabet, whatever the order and the repeats" {
  alphabet = "zb{Char(u8(127))}a-db {Char(u8(0))}z7"
  byte = u8(each(0..128))
  lot = Field.characters("lot", alphabet, 1).optional()
  expect (Scheme([lot]).parse("{Char(byte)}") is :valid(_)) == alphabet.bytes.has(byte)

  mark = codes("mark", ["{Char(byte)}"]).optional()
  expect (audited([mark, lot]) != "clean") == alphabet.bytes.has(byte)
}

test "an alphabet of digits gives no number" {
  scheme = Scheme([Field.characters("lot", "0123456789", 2)])
  expect scheme.parse("42") is :valid(reading) and reading.parts[0].number() is none
}

test "a condition can only ask if a run of an alphabet is present" {
  lot = Field.characters("lot", "AB", 1).optional()
  mark = codes("mark", ["X"])
  fields = [lot, mark.when(Condition.present("lot"))]
  expect parsed(fields, "AX") == "lot=A mark=X"
  expect parsed(fields, "X") == "unexplained at 0: expected lot or the end"
  expect error_in([lot, mark.when(Condition.one_of("lot", ["A"]))])
    == SchemeError { field: "mark", mistake: :unknown_code("A") }
}

test "a run needs an ASCII alphabet, and a length that it can have" {
  expect error_in([Field.characters("lot", each("", "ÅB"), 1)])
    == SchemeError { field: "lot", mistake: :bad_alphabet }
  expect error_in([Field.characters("lot", "AB", each(0, 3), up_to: 2)])
    == SchemeError { field: "lot", mistake: :bad_length }
}

test "a check needs a value for all of an alphabet that it covers" {
  lot = Field.characters("lot", each("ab", "AbC"), 1)
  expect error_in([lot, Field.check("k", Check { weights: [1] })])
    == SchemeError { field: "k", mistake: :no_value("lot") }

  check = Field.check("k", Check { weights: [1], over: ["serial"] })
  expect error_in([lot, Field.digits("serial", 1), check]) is none
}
