// Picks one text to stand for all those that no later condition can tell apart. So the audit's
// graph grows with a scheme's open branches, and not with every combination of its rows.

import ../../description/conditions { Condition }
import ../../description/fields { Field, conditions_in, has_condition }
import ../../description/ranges { Range }
import ../../spec/rules { is_met, is_within }
import ./number_graph_proof { has_all_asked }

// A condition, and the index of the field that it's on.
data Placed { index: Size, condition: read Condition }

// For each field's name and code, the positions of the conditions that list it.
type Listings = Map<(Str, Str), List<Size>>

// For each field's name, the ranges that are asked about, with the positions of their conditions.
type Asked = Map<Str, List<(Size, Range)>>

// Finds each stand-in when it's first needed, since most texts never reach most fields.
pub type StandIns {
  pub readonly fields: [Field],
  placed: List<Placed>,
  listed_by: Listings,
  asked: Asked,
  // These are by the index of the field that's next, and then of the one that held the text.
  known: Map<(Size, Size), Known> = Map(),
}
  claim are_placed(@placed, @fields) and are_listings(@listed_by, @placed, @placed.size)
  claim are_asked(@asked, @placed)
  claim every key, known in @known { is_sound(known, @placed, @fields, key.0, key.1) }

// The first text that was seen with each list of marks, and each text's stand-in.
type Known { firsts: Map<List<Size>, Text> = Map(), stand_ins: Map<Text, Text> = Map() }

pub fn StandIns.new(fields: [Field]) -> StandIns {
  claim identical(result.fields, fields)

  placed = placed_in(fields)
  listed_by = listings(placed)
  asked = ranges_in(placed)
  StandIns { fields, placed, listed_by, asked }
}

// A text's stand-in is the first one that no condition from `index` on could tell apart from it.
pub fn StandIns.get(edit self, index: Size, earlier: Size, text: Str) -> Text {
  require index <= @fields.size and earlier < @fields.size
  claim identical(@fields, old @fields)
  claim look_alike(@fields[index..], @fields[earlier].name, text, result)

  if @known.get((index, earlier))?.stand_ins.get(text) is some(stand_in) { return stand_in }

  marks = @marks(index, @fields[earlier].name, text)
  edit known = @known.get_or_insert((index, earlier), Known {})
  stand_in = copy known.firsts.get_or_insert(marks, text)
  known.stand_ins[text] = stand_in
  stand_in
}

// Returns the ranges that any condition asks the named run about.
pub fn StandIns.ranges_asked(self, name: Str) -> List<Range> {
  claim has_all_asked(result, @fields, name)

  (@asked.get(name) else []).map(item => item.1)
}

// Returns all that the conditions from `index` on can see of the text: which of them take it in.
fn StandIns.marks(self, index: Size, name: Str, text: Str) -> List<Size> {
  claim are_marks(result, @placed, index, name, text)

  listed = @listed_by.get((name, text)) else []
  within = ranges_with(@asked.get(name) else [], text)
  (listed + within).filter(at => @placed[at].index >= index)
}

// Returns the positions that go with the ranges which the text is in.
fn ranges_with(ranges: [(Size, Range)], text: Str) -> List<Size> {
  claim every at: Size {
    result.has(at) == any item in ranges { item.0 == at and is_within(item.1, text) }
  }

  number = text.parse_digits(10) else return []
  ranges.filter(item => item.1.has(number)).map(item => item.0)
}

fn placed_in(fields: [Field]) -> List<Placed> {
  claim are_placed(result, fields)

  var placed = List<Placed>()
  for index, field in fields {
    placed.extend(conditions_in(field).map(condition => Placed { index, condition }))
  }

  placed
}

fn listings(placed: [Placed]) -> Listings {
  claim are_listings(result, placed, placed.size)

  var listed_by = Listings()
  for number, one in placed {
    condition = one.condition
    for at, code in condition.codes {
      invariant every name: Text {
        every text: Text {
          every other: Size {
            is_new = other == number and condition.field == name and condition.codes[..at].has(text)
            has_listing(listed_by, name, text, other)
              == (is_new or (other < number and lists(placed[other].condition, name, text)))
          }
        }
      }

      listed_by.get_or_insert((condition.field[..], code[..]), []).push(number)
    }
  }

  listed_by
}

fn ranges_in(placed: [Placed]) -> Asked {
  claim are_asked(result, placed)

  var asked = Asked()
  for at, one in placed {
    invariant are_asked(asked, placed[..at])

    if one.condition.range is some(range) {
      asked.get_or_insert(one.condition.field[..], []).push((at, range))
    }
  }

  asked
}

// No condition on these fields can tell which of the texts the named field has.
pub spec fn look_alike(fields: [Field], name: Str, a: [u8], b: [u8]) -> Bool {
  every condition: Condition {
    if condition.field == name and is_used(fields, condition) {
      is_met(condition, a) == is_met(condition, b)
    }
  }
}

pub spec fn is_used(fields: [Field], condition: Condition) -> Bool {
  any field in fields { has_condition(field, condition) }
}

spec fn are_placed(placed: [Placed], fields: [Field]) -> Bool {
  every index, field in fields {
    every condition: Condition {
      if has_condition(field, condition) {
        any one in placed { one.index == index and one.condition == condition }
      }
    }
  }
}

spec fn lists(condition: Condition, name: Str, text: Str) -> Bool {
  condition.field == name and any code in condition.codes { code == text }
}

spec fn has_listing(listed_by: Listings, name: Str, text: Str, number: Size) -> Bool {
  listed_by.get((name, text)) is some(numbers) and numbers.has(number)
}

// The listings are exactly those of the first `count` placed.
spec fn are_listings(listed_by: Listings, placed: [Placed], count: Int) -> Bool {
  count <= placed.size and every name: Text {
    every text: Text {
      every number: Size {
        has_listing(listed_by, name, text, number)
          == (number < count and lists(placed[number].condition, name, text))
      }
    }
  }
}

spec fn are_asked(asked: Asked, placed: [Placed]) -> Bool {
  (every at, one in placed {
    if one.condition.range is some(range) {
      asked.get(one.condition.field) is some(ranges) and ranges.has((at, range))
    }
  })
    and every _, ranges in asked {
      every item in ranges {
        item.0 < placed.size and placed[item.0].condition.range == item.1
      }
    }
}

spec fn are_marks(marks: [Size], placed: [Placed], index: Size, name: Str, text: Str) -> Bool {
  every at, one in placed {
    if one.index >= index and one.condition.field == name {
      marks.has(at) == (is_met(one.condition, text) != one.condition.is_negated)
    }
  }
}

spec fn is_sound(
  known: Known,
  placed: [Placed],
  fields: [Field],
  index: Size,
  earlier: Size,
) -> Bool {
  index <= fields.size
    and earlier < fields.size
    and (every marks, first in known.firsts {
      are_marks(marks, placed, index, fields[earlier].name, first)
    })
    and every text, stand_in in known.stand_ins {
      look_alike(fields[index..], fields[earlier].name, text, stand_in)
    }
}
