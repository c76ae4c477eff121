// A small description takes the audit little memory, however many codes it allows. Descriptions
// and codes that are large themselves go in bench/.

import random
import runcode { Ambiguity, Check, Condition, Field, Row, Run, Scheme }
import sim
import tasks
import ./helpers { codes, linked_tables }
import ./samples { sample_scheme }

fn audit_cheaply(fields: [Field]) -> Ambiguity? {
  scheme = Scheme(fields)
  tasks.isolated(limits: tasks.Limits { memory: 16 << 20 }, () => scheme.audit())
}

test "a run with no real limit can be audited" {
  serial = Field.digits("serial", 1, up_to: each(99_999_999, Int.max_value()))
  expect audit_cheaply([codes("rack", ["A", "B"]), serial]) is none
  expect audit_cheaply([codes("rack", ["A", "A7"]), serial])?.code == "A70"
}

test "a wide range costs little, on a run or in a condition" {
  serial = Field.digits("serial", each(1, 19), up_to: each(19, 60, Int.max_value()))
  is_late = Condition.within("serial", 31_415_926_535, 2_718_281_828_459_045_235)
  mark = codes("mark", ["X"]).when(is_late)
  expect audit_cheaply([each(serial, serial.within(1_234_567, Int.max_value())), mark]) is none
}

// Gives this limit to the runs that the seed picks.
fn with_limit(fields: [Field], seed: u64, longest: Int) -> List<Field> {
  var rng = random.new(seed), changed = copy fields
  for edit field in changed {
    if field.content is :digits(run) and rng.below(2) == 0 {
      field.content = :digits(Run { ..run, longest })
    } else if field.content is :characters(alphabet, run) and rng.below(2) == 0 {
      field.content = :characters(alphabet, Run { ..run, longest })
    }
  }

  changed
}

test "a limit that no example reaches changes neither the audit's answer nor its cost" (seed: u64) {
  var rng = random.new(seed)
  for _ in 0..10 {
    fields = sample_scheme(edit rng).fields

    // A sample's fields, at their shortest, have fewer than 20 bytes between them.
    low = audit_cheaply(with_limit(fields, seed, 20))
    high = audit_cheaply(with_limit(fields, seed, 20 + (1 << rng.below(63))))
    expect high?.code.size == low?.code.size
  }
}

test "a check that lists the fields that it covers doesn't make them multiply" {
  pairs = linked_tables(8)
  check = Field.check("check", Check { weights: [1], over: pairs.map(field => field.name) })
  expect audit_cheaply(pairs + [check]) is none
}

test "codes only multiply as far as the conditions that are still ahead tell them apart" (
  seed: u64,
) {
  var rng = random.new(seed), over = List<Text>(), conditions = List<Condition>()
  for number in 0..8 {
    name = "first {number}"
    if rng.below(2) == 0 { over.push(name) }
    if number == 0 { over.push("second 0") }
    match rng.below(4) {
      0 => conditions.push(Condition.present(name))
      1 => conditions.push(Condition.one_of(name, ["C", "D"]))
      2 => conditions.push(Condition.none_of(name, ["A"]))
      else => {}
    }
  }

  mark = each(Field { ..codes("mark", ["X"]), conditions }, Field.codes("mark", [
    Row { code: "X", meaning: "a mark", conditions },
  ]))

  fields = linked_tables(8) + [Field.check("check", Check { weights: [1], over }), mark.optional()]
  expect audit_cheaply(fields) is none
  expect audit_cheaply(fields + [codes("other", ["X"]).optional()])?.code.size == 18
}

test "a caller's limit stops an audit that's out of reach" {
  sim.allow_panics(1)
  firsts_then_seconds = linked_tables(8).sorted_by(field => field.name[..])
  expect audit_cheaply(firsts_then_seconds) fails tasks.StopReport { reason: :memory, .. }
}
