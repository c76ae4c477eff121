// Which check digit a refusal blames.

import runcode { Check, Field, Scheme }

fn gtin() -> List<Field> {
  [
    Field.digits("body", 7, up_to: 13),
    Field.check("k", Check { weights: [3, 1], direction: :from_right, formula: :complement }),
  ]
}

test "a wrong check digit isn't reported as a missing one" {
  :wrong_check(wrong) = Scheme(gtin()).parse("4006381333932") else panic("not a wrong check")
  expect "{wrong}" == "at 12: k is 2 where 1 is right (body=400638133393 k=2)"
}
