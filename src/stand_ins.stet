// Picks one text to stand for all those that no later condition can tell apart. So the audit's
// graph grows with a scheme's open branches, and not with every combination of its rows.

import ./conditions { Condition, ranges_asked }
import ./fields { Field, conditions_in, has_condition }
import ./grammar { Grammar }
import ./number_graph { NumberGraph }
import ./ranges { Range, spells_within }
import ./rules { is_met, is_within }

// Stands for whatever a run or a check digit holds, if conditions only ask whether it's present.
pub const any_text: Text = "0"

// For each field's name and code, the positions of the conditions that list it.
type Listings = Map<(Text, Text), List<Size>>

// All that conditions can see of a text: which of them list it, and which of their ranges it's in.
data Marks { listings: List<Size>, ranges: List<Range> }

// For each field that's remembered at some place, maps its texts to their stand-ins there.
pub type StandIns = List<Map<Text, Text>>

// A text's stand-in is the first one that no condition from `index` on can tell apart from it.
pub fn stand_ins_at(grammar: Grammar, numbers: [NumberGraph?], index: Size) -> StandIns {
  claim are_stand_ins(result, grammar, index)

  (listed_by, asked) = listings_in(grammar.fields[index..])
  grammar.remembered[index].map(earlier => {
    field = grammar.fields[earlier]
    texts = texts_of(field, numbers[earlier])
    stand_ins_for(field.name, texts, listed_by, asked.get(field.name) else [])
  })
}

// Returns the codes that these fields' conditions list, and the ranges that they ask about.
fn listings_in(fields: [Field]) -> (Listings, Map<Text, List<Range>>) {
  claim every name: Text {
    every a: Text {
      every b: Text {
        if are_listed_alike(result.0, name, a, b)
            and are_in_same_ranges(result.1.get(name) else [], a, b) {
          look_alike(fields, name, a, b)
        }
      }
    }
  }

  conditions = fields.flat_map(field => conditions_in(field))
  (listings(conditions), ranges_asked(conditions))
}

// Returns each text that the audit's graph can give the field.
fn texts_of(field: Field, numbers: NumberGraph?) -> List<Text> {
  var texts = ["", any_text] + field.rows().map(row => row.code)
  if numbers is some(graph) { texts += graph.places.filter_map(place => place.ending()) }
  texts
}

fn listings(conditions: [Condition]) -> Listings {
  claim are_listings(result, conditions, conditions.size)

  var listed_by = Listings()
  for number, condition in conditions {
    for at, code in condition.codes {
      invariant every key: (Text, Text) {
        every other: Size {
          is_new = other == number and condition.field == key.0 and condition.codes[..at].has(key.1)
          has_listing(listed_by, key, other)
            == (is_new or (other < number and lists(conditions[other], key)))
        }
      }

      listed_by.get_or_insert((condition.field, code), []).push(number)
    }
  }

  listed_by
}

fn stand_ins_for(
  name: Text,
  texts: [Text],
  listed_by: Listings,
  asked: [Range],
) -> Map<Text, Text> {
  claim every text, stand_in in result {
    are_listed_alike(listed_by, name, text, stand_in) and are_in_same_ranges(asked, text, stand_in)
  }

  var firsts = Map<Marks, Text>(), stand_ins = Map<Text, Text>()
  for text in texts {
    invariant every marks, first in firsts {
      marks.listings == (listed_by.get((name, first)) else [])
        and every range in asked { marks.ranges.has(range) == is_within(range, first) }
    }

    marks = Marks {
      listings: listed_by.get((name, text)) else [],
      ranges: asked.filter(range => spells_within(text, range)),
    }

    stand_ins[text] = firsts.get_or_insert(marks, text)
  }

  stand_ins
}

pub spec fn are_stand_ins(stand_ins: StandIns, grammar: Grammar, index: Int) -> Bool {
  0 <= index <= grammar.fields.size
    and stand_ins.size == grammar.remembered[index].size
    and every at, earlier in grammar.remembered[index] {
      every text, stand_in in stand_ins[at] {
        look_alike(grammar.fields[index..], grammar.fields[earlier].name, text, stand_in)
      }
    }
}

// No condition on these fields can tell which of the texts the named field has.
pub spec fn look_alike(fields: [Field], name: Str, a: [u8], b: [u8]) -> Bool {
  every condition: Condition {
    if condition.field == name and is_used(fields, condition) {
      is_met(condition, a) == is_met(condition, b)
    }
  }
}

pub spec fn is_used(fields: [Field], condition: Condition) -> Bool {
  any field in fields { has_condition(field, condition) }
}

spec fn lists(condition: Condition, key: (Text, Text)) -> Bool {
  condition.field == key.0 and condition.codes.has(key.1)
}

spec fn has_listing(listed_by: Listings, key: (Text, Text), number: Size) -> Bool {
  listed_by.get(key) is some(numbers) and numbers.has(number)
}

// The listings are exactly those of the first `count` conditions.
spec fn are_listings(listed_by: Listings, conditions: [Condition], count: Int) -> Bool {
  count <= conditions.size and every key: (Text, Text) {
    every number: Size {
      has_listing(listed_by, key, number) == (number < count and lists(conditions[number], key))
    }
  }
}

spec fn are_listed_alike(listed_by: Listings, name: Text, a: Text, b: Text) -> Bool {
  every number: Size {
    has_listing(listed_by, (name, a), number) == has_listing(listed_by, (name, b), number)
  }
}

spec fn are_in_same_ranges(ranges: [Range], a: [u8], b: [u8]) -> Bool {
  every range in ranges { is_within(range, a) == is_within(range, b) }
}
