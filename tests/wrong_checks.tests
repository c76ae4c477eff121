// Which check digit a refusal blames.

import runcode { Check, Field, Scheme }
import ./helpers { codes, wrong_check }

fn sum_of(name: Str, covered: Str) -> Field {
  Field.check(name, Check { weights: [1], over: [covered] })
}

fn gtin() -> List<Field> {
  [
    Field.digits("body", 7, up_to: 13),
    Field.check("k", Check { weights: [3, 1], direction: :from_right, formula: :complement }),
  ]
}

test "a wrong check digit isn't reported as a missing one" {
  wrong = wrong_check(gtin(), "4006381333932")
  expect "{wrong}" == "at 12: k is 2 where 1 is right (body=400638133393 k=2)"
  expect wrong.split.parts.map(part => part.text) == ["400638133393", "2"]
  expect wrong.field == "k" and wrong.position == 12 and wrong.found == '2' and wrong.right == '1'
  expect "{wrong.stop}" == "at 13: expected k"
  expect Scheme(gtin()).parse("4006381333931") is :valid(_)
}

test "no character is offered if the result has no symbol" {
  check = Field.check("k", Check { weights: [1], modulus: 11 })
  wrong = wrong_check([Field.digits("body", 2), check], "550")
  expect wrong.right is none
  expect "{wrong}" == "at 2: k is 0 where no character is right (body=55 k=0)"
}

test "the first wrong check digit is the one that's blamed" {
  fields = [Field.digits("a", 2), sum_of("j", "a"), Field.digits("b", 2), sum_of("k", "b")]
  expect Scheme(fields).parse("123347") is :valid(_)
  expect "{wrong_check(fields, "123340")}" == "at 5: k is 0 where 7 is right (a=12 j=3 b=34 k=0)"
  expect "{wrong_check(fields, "120340")}" == "at 2: j is 0 where 3 is right (a=12 j=0 b=34 k=0)"
}

test "the character that's offered belongs to the split that's given" {
  fields = [codes("rack", ["A", "A1"]), Field.digits("bin", 1, up_to: 2), sum_of("k", "bin")]
  printed = "{wrong_check(fields, "A129")}"
  expect printed == "at 3: k is 9 where 3 is right (rack=A bin=12 k=9)"
    or printed == "at 3: k is 9 where 2 is right (rack=A1 bin=2 k=9)"
}

test "a check digit that's left out isn't blamed, and a position counts bytes" {
  fields = [
    Field.digits("a", 1),
    sum_of("j", "a").optional(),
    codes("site", ["Å"]),
    sum_of("k", "a"),
  ]
  expect "{wrong_check(fields, "4Å5")}" == "at 3: k is 5 where 4 is right (a=4 site=Å k=5)"
}

test "a check covers an earlier check digit too" {
  fields = [
    Field.digits("a", 2),
    Field.check("j", Check { weights: [1] }),
    Field.check("k", Check { weights: [1, 2, 3] }),
  ]

  expect Scheme(fields).parse("1234") is :valid(_)
  expect "{wrong_check(fields, "1235")}" == "at 3: k is 5 where 4 is right (a=12 j=3 k=5)"
  expect "{wrong_check(fields, "1204")}" == "at 2: j is 0 where 3 is right (a=12 j=0 k=4)"
}

test "a check whose fields are left out covers nothing, and still has a right digit" {
  fields = [
    codes("site", ["A"]),
    Field.digits("n", 2).optional(),
    Field.check("k", Check { weights: [1], formula: :complement, over: ["n"] }),
  ]

  expect Scheme(fields).parse(each("A127", "A0")) is :valid(_)
  expect "{wrong_check(fields, "A5")}" == "at 1: k is 5 where 0 is right (site=A k=5)"
  expect Scheme(fields).audit() is none
}
