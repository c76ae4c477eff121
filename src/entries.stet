// What the audit's graph needs at the start of each field. Nothing here runs.

import ./automaton { Entry, State }
import ./conditions { Condition }
import ./dead_ends { is_needed }
import ./fields { Run, all_digits }
import ./grammar { Grammar }
import ./number_graph { NumberGraph, Step }
import ./number_paths { can_step, ends_alike, has_all_asked, leads_to, may_hold }
import ./paths { has_run, has_step, is_final, keeps_paths, spells }
import ./ranges { Range }
import ./rules { is_met }
import ./stand_ins { any_text, is_used, look_alike }

pub spec data Graph { states: List<State>, entries: Map<Entry, Size> }

// Reading starts at state 0, and no entry is left unbuilt.
pub spec fn is_whole(grammar: Grammar, graph: Graph) -> Bool {
  graph.entries.get(Entry { index: 0, texts: [] }) == 0
    and every entry, state in graph.entries { is_built(grammar, graph, entry, state) }
}

// The entry's state has a path for all that its field may hold, and a skip if it may be left out.
pub spec fn is_built(grammar: Grammar, graph: Graph, entry: Entry, state: Size) -> Bool {
  opaque

  if state >= graph.states.size { return false }
  field = grammar.fields.get(entry.index) else return is_final(graph.states[state])
  applies = holds(grammar, entry, field.conditions)
  can_skip = graph.states[state].skip is some(target)
    and comes_after(grammar, graph.entries, entry, "", target)
  if not applies { return can_skip }
  (can_skip or not field.is_optional) and match field.content {
    :codes(rows) => every row in rows {
      if holds(grammar, entry, row.conditions) { has_code(grammar, graph, entry, state, row.code) }
    }
    :digits(run) => has_each_number(grammar, graph, entry, state, run, field.range)
      or (has_all_asked([], grammar.fields, field.name)
        and has_any_text(grammar, graph, entry, state, all_digits, run))
    :characters(alphabet, run) => has_any_text(grammar, graph, entry, state, alphabet, run)
    :check(check) => any target: Size {
      comes_after(grammar, graph.entries, entry, any_text, target)
        and every symbol in check.symbols.bytes {
          has_step(graph.states, state, symbol, entry.index, target)
        }
    }
  }
}

pub spec fn has_code(
  grammar: Grammar,
  graph: Graph,
  entry: Entry,
  state: Size,
  code: [u8],
) -> Bool {
  code.size == 0 or any target: Size {
    comes_after(grammar, graph.entries, entry, code, target)
      and spells(graph.states, state, code, entry.index, target)
  }
}

// All that the run can hold leads to one place.
pub spec fn has_any_text(
  grammar: Grammar,
  graph: Graph,
  entry: Entry,
  state: Size,
  alphabet: [u8],
  run: Run,
) -> Bool {
  any target: Size {
    comes_after(grammar, graph.entries, entry, any_text, target)
      and has_run(graph.states, state, alphabet, run, entry.index, target)
  }
}

pub spec fn has_each_number(
  grammar: Grammar,
  graph: Graph,
  entry: Entry,
  state: Size,
  run: Run,
  range: Range?,
) -> Bool {
  every text: List<u8> {
    if may_hold(run, range, text) { has_code(grammar, graph, entry, state, text) }
  }
}

// `copies` has a state for each of the first places, and those for endings come after the entry.
pub spec fn copies_places(
  grammar: Grammar,
  graph: Graph,
  entry: Entry,
  numbers: NumberGraph,
  copies: [Size],
) -> Bool {
  0 < copies.size <= numbers.places.size and every at in 1..copies.size {
    place = numbers.places[at]
    place.most != 0
      or comes_after(grammar, graph.entries, entry, signed_decimal(place.number), copies[at])
  }
}

pub spec fn copies_step(states: [State], field: Size, step: Step, copies: [Size]) -> Bool {
  step.from < copies.size and step.to < copies.size and every byte: u8 {
    if step.low <= byte <= step.high {
      has_step(states, copies[step.from], byte, field, copies[step.to])
    }
  }
}

proof fn copy_spells(
  states: [State],
  field: Size,
  steps: [Step],
  copies: [Size],
  text: [u8],
  to: Size,
) {
  require every step in steps { copies_step(states, field, step, copies) }
  require to < copies.size and leads_to(steps, text, to)
  claim spells(states, copies[0], text, field, copies[to])
  decreases text.size

  if text.size > 0 {
    prove every from: Size {
      if can_step(steps, from, text[text.size - 1], to)
          and leads_to(steps, text[..text.size - 1], from) {
        spells(states, copies[0], text, field, copies[to])
      }
    } by {
      copy_spells(states, field, steps, copies, text[..text.size - 1], from)
    }
  }
}

pub proof fn copy_has_code(
  grammar: Grammar,
  graph: Graph,
  entry: Entry,
  numbers: NumberGraph,
  copies: [Size],
  text: [u8],
) {
  require copies.size == numbers.places.size
    and copies_places(grammar, graph, entry, numbers, copies)
  require every step in numbers.steps { copies_step(graph.states, entry.index, step, copies) }
  require entry.index < grammar.fields.size and text.size > 0
  require ends_alike(numbers, grammar.fields, grammar.fields[entry.index].name, text)
  claim has_code(grammar, graph, entry, copies[0], text)

  prove every to, place in numbers.places {
    if leads_to(numbers.steps, text, to)
        and place.most == 0
        and look_alike(
          grammar.fields,
          grammar.fields[entry.index].name,
          text,
          signed_decimal(place.number),
        ) {
      has_code(grammar, graph, entry, copies[0], text)
    }
  } by {
    copy_spells(graph.states, entry.index, numbers.steps, copies, text, to)
  }
}

// The target is the state of an entry that follows this one, when its field holds this text.
pub spec fn comes_after(
  grammar: Grammar,
  entries: Map<Entry, Size>,
  entry: Entry,
  text: [u8],
  target: Size,
) -> Bool {
  any next: Entry {
    entries.get(next) == target and follows(grammar, entry, text, next)
  }
}

// No later condition can tell the next entry from this one with the text in its field. If there
// are fields between them, this one was left out, and their conditions don't hold.
pub spec fn follows(grammar: Grammar, entry: Entry, text: [u8], next: Entry) -> Bool {
  opaque

  entry.index < next.index <= grammar.fields.size
    and (next.index == entry.index + 1
      or (text.size == 0 and none_apply(grammar, entry, next.index)))
    and every condition: Condition {
      name = condition.field
      held = if name == grammar.fields[entry.index].name {
        text
      } else {
        text_in(grammar, entry, name)
      }

      if is_used(grammar.fields[next.index..], condition) {
        is_met(condition, text_in(grammar, next, name)) == is_met(condition, held)
      }
    }
}

// The texts stand in for the first fields that are remembered at `index`.
pub spec fn stand_in_for(
  grammar: Grammar,
  entry: Entry,
  text: [u8],
  index: Size,
  texts: [Text],
) -> Bool {
  index <= grammar.fields.size
    and texts.size <= grammar.remembered[index].size
    and every at, stand_in in texts {
      earlier = grammar.remembered[index][at]
      name = grammar.fields[earlier].name
      held = if earlier == entry.index { text } else { text_in(grammar, entry, name) }
      look_alike(grammar.fields[index..], name, held, stand_in)
    }
}

pub proof fn stand_ins_follow(grammar: Grammar, entry: Entry, text: [u8], next: Entry) {
  require entry.index < next.index and stand_in_for(grammar, entry, text, next.index, next.texts)
  require next.texts.size == grammar.remembered[next.index].size
  require next.index == entry.index + 1
    or (text.size == 0 and none_apply(grammar, entry, next.index))
  claim follows(grammar, entry, text, next)

  // An earlier field that a later condition asks about is remembered.
  prove every condition: Condition {
    if is_used(grammar.fields[next.index..], condition) {
      is_needed(grammar.fields, next.index, condition.field)
    }
  }

  prove every condition: Condition {
    name = condition.field
    held = if name == grammar.fields[entry.index].name {
      text
    } else {
      text_in(grammar, entry, name)
    }

    if is_used(grammar.fields[next.index..], condition) {
      is_met(condition, text_in(grammar, next, name)) == is_met(condition, held)
    }
  } by {
    cases any earlier in grammar.remembered[next.index] {
      grammar.fields[earlier].name == condition.field
    }
  }
}

// From the entry up to `end`, each field has a condition that doesn't hold.
pub spec fn none_apply(grammar: Grammar, entry: Entry, end: Size) -> Bool {
  end <= grammar.fields.size and every index in entry.index..end {
    not holds(grammar, entry, grammar.fields[index].conditions)
  }
}

pub spec fn holds(grammar: Grammar, entry: Entry, conditions: [Condition]) -> Bool {
  every condition in conditions { is_met(condition, text_in(grammar, entry, condition.field)) }
}

pub spec fn text_in(grammar: Grammar, entry: Entry, name: Str) -> [u8] {
  indexes = grammar.remembered.get(entry.index) else return []
  at = indexes.find_where(index => grammar.fields[index].name == name) else return []
  if at < entry.texts.size { entry.texts[at].bytes } else { [] }
}

pub spec fn grows(before: Graph, after: Graph) -> Bool {
  keeps_paths(before.states, after.states)
    and every entry, state in before.entries { after.entries.get(entry) == state }
}

pub proof fn stays_built(grammar: Grammar, before: Graph, after: Graph, entry: Entry, state: Size) {
  require grows(before, after) and is_built(grammar, before, entry, state)
  claim is_built(grammar, after, entry, state)
}
