import runcode { Field, Mistake, Row, Scheme, SchemeError }

fn mistake_in(fields: [Field]) -> Mistake? {
  _ = Scheme(fields) catch error { return error.mistake }
  none
}

fn sizes(codes: [Str]) -> Field { Field.codes("size", codes.map(code => Row(code, "a size"))) }

test "one code may begin another" {
  expect mistake_in([sizes(["X", "XL"]), Field.digits("serial", 1, up_to: 3)]) is none
}

test "a table needs codes, and each has one meaning" {
  expect mistake_in([sizes([])]) == :empty_table
  expect mistake_in([sizes(["S", ""])]) == :empty_code
  expect mistake_in([sizes(["S", "M", "S"])]) == :repeated_code("S")
}

test "a run needs a length that it can have" {
  expect mistake_in([Field.digits("serial", each(0, -1))]) == :bad_length
  expect mistake_in([Field.digits("serial", 3, up_to: 2)]) == :bad_length
}

test "an error names its field" {
  _ = Scheme([sizes(["S"]), sizes(["M"])]) catch error {
    expect error == SchemeError { field: "size", mistake: :repeated_name }
    expect "{error}" == `field "size": an earlier field has the same name`
    return
  }

  panic("the scheme was accepted")
}
