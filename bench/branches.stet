// Schemes in which each of many families has fields of its own.

import random { Rng }
import runcode { Condition, Field }
import ../tests/helpers { codes }
import ./budget { audit_in_budget, in_budget, one_of, scheme_of }

pub fn run(edit rng: Rng) {
  for layout in Layout.all {
    fields = any_branches(edit rng, 2_000, layout)
    audit_branches("{layout}", fields, families(2_000)[rng.below(2_000)], rng.below(2) == 0)
  }

  audit_branches("of plain runs", branches(2_000), "CYX")
  for layout in Layout.all { read_any_branches(edit rng, layout) }
  read_branches()
}

// Returns the first of AAA, AAB and so on.
fn families(count: Size) -> List<Text> {
  letters = "ABCDEFGHIJKLMNOPQRSTUVWXYZ".char_list()
  List.filled_by(count, at => "{letters[at / 676]}{letters[at / 26 % 26]}{letters[at % 26]}")
}

// Each family in turn has five runs of its own.
fn branches(count: Size) -> List<Field> {
  all = families(count)
  [codes("family", all)] + all.flat_map(family => List.filled_by(5, at => {
    Field.digits("{family} {at + 1}", 2).when(one_of("family", [family]))
  }))
}

fn read_branches() {
  scheme = scheme_of(branches(500))
  for family in ["AAA", "ATF"] {
    parts = "family={family} {family} 1=11 {family} 2=22 {family} 3=33 {family} 4=44 {family} 5=55"
    in_budget("read a code of {family} 20,000 times, among 500 families", () => {
      every _ in 0..20_000 {
        scheme.parse("{family}1122334455") is :valid(reading) and "{reading}" == parts
      }
    })
  }

  in_budget("refuse a short one 20,000 times", () => {
    every _ in 0..20_000 {
      scheme.parse("ATF11223344") is :unexplained(stop) and "{stop}" == "at 11: expected ATF 5"
    }
  })
}

// A family's fields may be together or spread out, and each may ask for the one before it instead.
type Layout = together | spread | chained

// Each family has five fields of any kind, which can hold 11, 22, 33, 44 and 55.
fn any_branches(edit rng: Rng, count: Size, layout: Layout) -> List<Field> {
  all = families(count)
  var fields = List<Field>()
  for family in all {
    for place in 1..=5 {
      name = "{family} {place}"
      field = match rng.below(4) {
        0 => Field.digits(name, 2).within(1, 59)
        1 => codes(name, ["{place}{place}", "X{place}"])
        2 => Field.characters(name, "12345Y", 2)
        else => if place == 5 { Field.digits(name, 1, up_to: 3) } else { Field.digits(name, 2) }
      }

      fields.push(
        field.when(
          if layout is :chained and place > 1 {
            Condition.present("{family} {place - 1}")
          } else {
            one_of("family", [family])
          }
        )
      )
    }
  }

  if layout is :spread { fields.sort_by(field => field.name[4]) }
  [codes("family", all)] + fields
}

fn read_any_branches(edit rng: Rng, layout: Layout) {
  scheme = scheme_of(any_branches(edit rng, 500, layout), ignore_case: rng.below(2) == 0)
  all = families(500)
  in_budget("read 20,000 codes of 500 families, {layout}", () => {
    every at in 0..20_000 { scheme.parse("{all[at % 500]}1122334455") is :valid(_) }
  })

  in_budget("refuse as many that go on too long", () => {
    every at in 0..20_000 {
      scheme.parse("{all[at % 500]}1122334455?") is :unexplained(stop) and stop.position == 13
    }
  })
}

// Gives the family's last two runs a third digit, so that five digits split in two ways.
fn with_double(fields: [Field], family: Str) -> List<Field> {
  fields.map(field => if field.name == "{family} 4" or field.name == "{family} 5" {
    Field { ..Field.digits(field.name, 2, up_to: 3), conditions: field.conditions }
  } else {
    field
  })
}

fn audit_branches(title: Str, fields: [Field], family: Str, ignore_case: Bool = false) {
  audit_in_budget("2,000 families, {title}", fields, found => found is none, ignore_case)
  audit_in_budget(
    "them with a double in {family}",
    with_double(fields, family),
    found => found is some(double) and double.code.size == 14 and double.code.starts_with(family),
    ignore_case,
  )
}
