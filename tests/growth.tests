// Schemes that are simple, however many codes they have, and so need little memory to audit.

import runcode { Ambiguity, Field, Scheme }
import tasks
import ./helpers { codes }

fn audit_cheaply(fields: [Field]) -> Ambiguity? {
  scheme = Scheme(fields)
  tasks.isolated(limits: tasks.Limits { memory: 16 << 20 }, () => scheme.audit())
}

test "a run with no real limit can be audited" {
  serial = Field.digits("serial", 1, up_to: each(99_999_999, Int.max_value()))
  expect audit_cheaply([codes("rack", ["A", "B"]), serial]) is none
  expect audit_cheaply([codes("rack", ["A", "A7"]), serial])?.code == "A70"
}
