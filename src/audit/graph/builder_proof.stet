// What the audit's graph needs at the start of each field. Nothing here runs.

import ../../description/conditions { Condition }
import ../../description/fields { Field }
import ../../parser/dead_ends_proof { is_needed }
import ../../parser/grammar { Grammar }
import ../../spec/rules { is_met }
import ./automaton { State }
import ./builder { Entry }
import ./number_graph_proof { may_hold }
import ./pieces { Piece }
import ./stand_ins { is_used, look_alike }

// Each entry's position is the number of its state.
pub spec data Graph { entries: List<Entry>, pieces: List<Piece> }

// The entry's state has a path for all that its field may hold, and a skip if it may be left out.
pub spec fn is_built(grammar: Grammar, graph: Graph, entry: Entry, state: State) -> Bool {
  opaque

  field = grammar.fields.get(entry.index) else return state.is_end and state.skip is none
  can_skip = state.skip is some(target) and comes_after(grammar, graph, entry, "", target)
  if not holds(grammar, entry, field.conditions) { return can_skip }
  (can_skip or not field.is_optional)
    and state.field == entry.index
    and state.piece is some(at)
    and at < graph.pieces.size
    and serves(graph.pieces[at], grammar, entry)
    and state.exits.size == graph.pieces[at].endings.size
    and are_exits(grammar, graph, entry, graph.pieces[at], state.exits)
}

// These are the states that follow the piece's first endings.
pub spec fn are_exits(
  grammar: Grammar,
  graph: Graph,
  entry: Entry,
  piece: Piece,
  exits: [Size],
) -> Bool {
  exits.size <= piece.endings.size and every at, target in exits {
    comes_after(grammar, graph, entry, piece.endings[at], target)
  }
}

// The piece has all that the entry's field may hold.
pub spec fn serves(piece: Piece, grammar: Grammar, entry: Entry) -> Bool {
  opaque

  field = grammar.fields.get(entry.index) else return false
  :codes(rows) = field.content else return offers_all(piece, grammar.fields, entry.index)
  every row in rows {
    if row.code.size > 0 and holds(grammar, entry, row.conditions) {
      offers(piece, grammar.fields, entry.index, row.code)
    }
  }
}

// The piece has all that the field could hold, whatever came before it.
pub spec fn offers_all(piece: Piece, fields: [Field], index: Size) -> Bool {
  index < fields.size and every text: List<u8> {
    if text.size > 0 and could_hold(fields[index], text) { offers(piece, fields, index, text) }
  }
}

pub spec fn could_hold(field: Field, text: [u8]) -> Bool {
  match field.content {
    :codes(rows) => any row in rows { row.code.bytes == text }
    :digits(run) => may_hold(run, field.range, text)
    :characters(alphabet, run) => run.shortest <= text.size <= run.longest
      and every byte in text { alphabet.bytes.has(byte) }
    :check(check) => text.size == 1 and check.symbols.bytes.has(text[0])
  }
}

// The text leads to an ending that no later condition can tell apart from it.
pub spec fn offers(piece: Piece, fields: [Field], index: Size, text: [u8]) -> Bool {
  index < fields.size and any ending in piece.endings {
    piece.takes(text, ending) and look_alike(fields[index + 1..], fields[index].name, text, ending)
  }
}

// The target is the state of an entry that follows this one, when its field holds this text.
pub spec fn comes_after(
  grammar: Grammar,
  graph: Graph,
  entry: Entry,
  text: [u8],
  target: Size,
) -> Bool {
  target < graph.entries.size and follows(grammar, entry, text, graph.entries[target])
}

// No later condition can tell the next entry from this one with the text in its field. If there
// are fields between them, this one was left out, and their conditions don't hold.
pub spec fn follows(grammar: Grammar, entry: Entry, text: [u8], next: Entry) -> Bool {
  opaque

  entry.index < next.index <= grammar.fields.size
    and (next.index == entry.index + 1
      or (text.size == 0 and none_apply(grammar, entry, next.index)))
    and every condition: Condition {
      name = condition.field
      held = if name == grammar.fields[entry.index].name {
        text
      } else {
        text_in(grammar, entry, name)
      }

      if is_used(grammar.fields[next.index..], condition) {
        is_met(condition, text_in(grammar, next, name)) == is_met(condition, held)
      }
    }
}

// The texts stand in for the first fields that are remembered at `index`.
spec fn stand_in_for(
  grammar: Grammar,
  entry: Entry,
  text: [u8],
  index: Size,
  texts: [Text],
) -> Bool {
  index <= grammar.fields.size
    and texts.size <= grammar.remembered[index].size
    and every at, stand_in in texts {
      earlier = grammar.remembered[index][at]
      name = grammar.fields[earlier].name
      held = if earlier == entry.index { text } else { text_in(grammar, entry, name) }
      look_alike(grammar.fields[index..], name, held, stand_in)
    }
}

pub proof fn stand_ins_follow(grammar: Grammar, entry: Entry, text: [u8], next: Entry) {
  require entry.index < next.index and stand_in_for(grammar, entry, text, next.index, next.texts)
  require next.texts.size == grammar.remembered[next.index].size
  require next.index == entry.index + 1
    or (text.size == 0 and none_apply(grammar, entry, next.index))
  claim follows(grammar, entry, text, next)

  // An earlier field that a later condition asks about is remembered.
  prove every condition: Condition {
    if is_used(grammar.fields[next.index..], condition) {
      is_needed(grammar.fields, next.index, condition.field)
    }
  }
}

// From the entry up to `end`, each field has a condition that doesn't hold.
pub spec fn none_apply(grammar: Grammar, entry: Entry, end: Size) -> Bool {
  end <= grammar.fields.size and every index in entry.index..end {
    not holds(grammar, entry, grammar.fields[index].conditions)
  }
}

pub spec fn holds(grammar: Grammar, entry: Entry, conditions: [Condition]) -> Bool {
  every condition in conditions { is_met(condition, text_in(grammar, entry, condition.field)) }
}

pub spec fn text_in(grammar: Grammar, entry: Entry, name: Str) -> [u8] {
  indexes = grammar.remembered.get(entry.index) else return []
  at = indexes.find_where(index => grammar.fields[index].name == name) else return []
  if at < entry.texts.size { entry.texts[at].bytes } else { [] }
}

pub spec fn grows(before: Graph, after: Graph) -> Bool {
  before.entries.is_prefix_of(after.entries) and before.pieces.is_prefix_of(after.pieces)
}
