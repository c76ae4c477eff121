// Why the audit's graph misses nothing: every split of every code is a path from state 0 to an end.

import ./automaton { Edge, Entry, State }
import ./conditions { Condition }
import ./entries {
  Graph, comes_after, follows, has_code, has_each_number, holds, is_built, is_whole, none_apply,
  text_in,
}
import ./fields { Field, all_digits, has_condition }
import ./grammar { Grammar }
import ./number_paths { has_all_asked, may_hold }
import ./passing { passes_over, same_conditions_hold }
import ./paths { has_step, is_final, spells, spells_all }
import ./rules { are_met, is_met, is_split, may_end, text_at, text_named }
import ./stand_ins { any_text, is_used }
import ./well_formed { is_well_formed }

pub data Split { code: List<u8>, cuts: List<Size> }

// The split gives the byte at `at` to this field.
pub spec fn owns(cuts: [Size], field: Size, at: Int) -> Bool {
  field + 1 < cuts.size and cuts[field] <= at < cuts[field + 1]
}

pub spec fn takes(edge: Edge, split: Split, at: Int) -> Bool {
  0 <= at < split.code.size
    and edge.low <= split.code[at] <= edge.high
    and owns(split.cuts, edge.field, at)
}

// A path from this state reads the rest of the code as the split does, and then ends.
pub spec fn can_read(states: [State], state: Size, split: Split, at: Int) -> Bool {
  opaque

  any skips: Size { reads_within(states, state, split, at, skips) }
}

// The same, by a path that leaves out at most `skips` fields.
spec fn reads_within(states: [State], state: Size, split: Split, at: Int, skips: Int) -> Bool {
  decreases (split.code.size - at, skips)

  if state >= states.size or at > split.code.size { return false }
  here = states[state]
  (at == split.code.size and is_final(here))
    or (skips > 0 and here.skip is some(next) and reads_within(states, next, split, at, skips - 1))
    or any edge in here.edges {
      takes(edge, split, at) and reads_within(states, edge.target, split, at + 1, skips)
    }
}

// A path ends here, or it begins with the skip or an edge.
pub proof fn each_first_step(states: [State], state: Size) {
  require state < states.size
  claim every split: Split {
    every at: Size {
      if can_read(states, state, split, at) {
        (at == split.code.size and is_final(states[state]))
          or (states[state].skip is some(next) and can_read(states, next, split, at))
          or goes_on_by(states[state].edges, states, split, at)
      }
    }
  }
}

// Such a path begins with one of these edges.
pub spec fn goes_on_by(edges: [Edge], states: [State], split: Split, at: Int) -> Bool {
  any edge in edges {
    takes(edge, split, at) and can_read(states, edge.target, split, at + 1)
  }
}

pub proof fn every_split_is_a_path(grammar: Grammar, graph: Graph, split: Split) {
  require is_well_formed(grammar.fields) and is_whole(grammar, graph)
  require is_split(grammar.fields, split.code, split.cuts, :aside)
  claim can_read(graph.states, 0, split, 0)

  rest_is_a_path(grammar, graph, split, Entry { index: 0, texts: [] }, 0, grammar.fields.size)
}

// No later condition can tell what the entry remembers from what the split's earlier fields hold.
spec fn stands_for(grammar: Grammar, entry: Entry, split: Split) -> Bool {
  entry.index <= grammar.fields.size
    and entry.index < split.cuts.size
    and every condition: Condition {
      text = text_named(condition.field, grammar.fields, split.code, split.cuts[..entry.index + 1])
      if is_used(grammar.fields[entry.index..], condition) {
        is_met(condition, text_in(grammar, entry, condition.field)) == is_met(condition, text)
      }
    }
}

// The split leaves out the same fields as the entry does.
proof fn same_fields_are_left_out(grammar: Grammar, split: Split, entry: Entry, end: Size) {
  require is_split(grammar.fields, split.code, split.cuts, :aside)
  require stands_for(grammar, entry, split)
    and entry.index <= end
    and none_apply(grammar, entry, end)
  claim passes_over(
    grammar.fields,
    split.code,
    split.cuts[..entry.index + 1],
    split.cuts[..end + 1],
  )
  decreases end

  if end > entry.index {
    same_fields_are_left_out(grammar, split, entry, end - 1)
    conditions = grammar.fields[end - 1].conditions
    prove every condition in conditions { is_used(grammar.fields[entry.index..], condition) }
    prove not are_met(conditions, grammar.fields, split.code, split.cuts[..entry.index + 1])
    same_conditions_hold(
      grammar.fields,
      split.code,
      split.cuts[..entry.index + 1],
      split.cuts[..end],
    )
    prove may_end(grammar.fields, split.code, split.cuts[..end], split.cuts[end], :aside)
  }
}

proof fn next_entry_stands_too(grammar: Grammar, split: Split, entry: Entry, next: Entry) {
  require is_split(grammar.fields, split.code, split.cuts, :aside) and are_rising(split.cuts)
  require entry.index < grammar.fields.size and stands_for(grammar, entry, split)
  require follows(grammar, entry, text_at(entry.index, split.code, split.cuts), next)
  claim entry.index < next.index and stands_for(grammar, next, split)
  claim split.cuts[next.index] == split.cuts[entry.index + 1]

  if next.index > entry.index + 1 { same_fields_are_left_out(grammar, split, entry, next.index) }
  prove split.cuts[next.index] == split.cuts[entry.index + 1]
  prove every name: Text {
    text_named(name, grammar.fields, split.code, split.cuts[..next.index + 1])
      == if name == grammar.fields[entry.index].name {
        text_at(entry.index, split.code, split.cuts)
      } else {
        text_named(name, grammar.fields, split.code, split.cuts[..entry.index + 1])
      }
  }

  prove every condition: Condition {
    if is_used(grammar.fields[next.index..], condition) {
      is_used(grammar.fields[entry.index..], condition)
    }
  }
}

proof fn rest_is_a_path(
  grammar: Grammar,
  graph: Graph,
  split: Split,
  entry: Entry,
  state: Size,
  skips: Int,
) {
  require is_well_formed(grammar.fields) and is_whole(grammar, graph)
  require is_split(grammar.fields, split.code, split.cuts, :aside) and are_rising(split.cuts)
  require graph.entries.get(entry) == state and stands_for(grammar, entry, split)
  require skips >= grammar.fields.size - entry.index
  claim reads_within(graph.states, state, split, split.cuts[entry.index], skips)
  decreases grammar.fields.size - entry.index

  if entry.index < grammar.fields.size {
    start = split.cuts[entry.index]
    end = split.cuts[entry.index + 1]
    text = split.code[start..end]
    field_is_a_path(grammar, graph, split, entry, state)
    prove every target: Size {
      if comes_after(grammar, graph.entries, entry, text, target)
          and crosses(graph.states, state, text, entry.index, target) {
        reads_within(graph.states, state, split, start, skips)
      }
    } by {
      prove every next: Entry {
        if graph.entries.get(next) == target and follows(grammar, entry, text, next) {
          reads_within(graph.states, target, split, end, skips)
            and reads_within(graph.states, target, split, end, skips - 1)
        }
      } by {
        next_entry_stands_too(grammar, split, entry, next)
        rest_is_a_path(grammar, graph, split, next, target, skips)
        rest_is_a_path(grammar, graph, split, next, target, skips - 1)
      }

      if start < end {
        paths_join(graph.states, state, split, entry.index, end, target, skips)
      }
    }
  }
}

// A field is crossed by its text, or by a skip if it's left out.
spec fn crosses(states: [State], from: Size, text: [u8], field: Size, to: Size) -> Bool {
  from < states.size
    and if text.size == 0 { states[from].skip == to } else { spells(states, from, text, field, to) }
}

proof fn field_is_a_path(grammar: Grammar, graph: Graph, split: Split, entry: Entry, state: Size) {
  require is_well_formed(grammar.fields) and is_built(grammar, graph, entry, state)
  require is_split(grammar.fields, split.code, split.cuts, :aside) and are_rising(split.cuts)
  require entry.index < grammar.fields.size and stands_for(grammar, entry, split)

  spec text = split.code[split.cuts[entry.index]..split.cuts[entry.index + 1]]
  claim any target: Size {
    comes_after(grammar, graph.entries, entry, text, target)
      and crosses(graph.states, state, text, entry.index, target)
  }

  field = grammar.fields[entry.index]
  before = split.cuts[..entry.index + 1]
  prove may_end(grammar.fields, split.code, before, split.cuts[entry.index + 1], :aside)
  conditions_agree(grammar, split, entry, field.conditions)
  if text.size > 0 {
    if field.content is :codes(rows) {
      prove every row in rows {
        holds(grammar, entry, row.conditions)
          == are_met(row.conditions, grammar.fields, split.code, before)
      } by {
        conditions_agree(grammar, split, entry, row.conditions)
      }
    } else if field.content is :digits(run) {
      if not has_each_number(grammar, graph, entry, state, run, field.range) {
        any_text_will_do(grammar, graph.entries, entry, text)
        prove every target: Size {
          if spells_all(graph.states, state, all_digits, text.size, entry.index, target) {
            spells(graph.states, state, text, entry.index, target)
          }
        }
      }
    } else {
      any_text_will_do(grammar, graph.entries, entry, text)
      if field.content is :characters(alphabet, run) {
        prove every target: Size {
          if spells_all(graph.states, state, alphabet, text.size, entry.index, target) {
            spells(graph.states, state, text, entry.index, target)
          }
        }
      }
    }
  }
}

// If no condition asks for the field's number, one text stands for all that it can hold.
proof fn any_text_will_do(grammar: Grammar, entries: Map<Entry, Size>, entry: Entry, text: [u8]) {
  require is_well_formed(grammar.fields) and entry.index < grammar.fields.size

  spec field = grammar.fields[entry.index]

  require field.content is not :codes(_) and text.size > 0
  require field.content is not :digits(_) or has_all_asked([], grammar.fields, field.name)

  claim every target: Size {
    if comes_after(grammar, entries, entry, any_text, target) {
      comes_after(grammar, entries, entry, text, target)
    }
  }
}

proof fn conditions_agree(grammar: Grammar, split: Split, entry: Entry, conditions: [Condition]) {
  require is_well_formed(grammar.fields) and split.cuts.size == grammar.fields.size + 1
  require entry.index < grammar.fields.size and stands_for(grammar, entry, split)
  require every condition in conditions { has_condition(grammar.fields[entry.index], condition) }

  spec before = split.cuts[..entry.index + 1]
  claim holds(grammar, entry, conditions) == are_met(conditions, grammar.fields, split.code, before)

  prove every condition in conditions { is_used(grammar.fields[entry.index..], condition) }
}

// A path for the field's text up to `end`, and one from there on, make a path from the field's
// start.
proof fn paths_join(
  states: [State],
  from: Size,
  split: Split,
  field: Size,
  end: Size,
  to: Size,
  skips: Int,
) {
  require field + 1 < split.cuts.size
  require split.cuts[field] <= end <= split.cuts[field + 1] <= split.code.size
  require spells(states, from, split.code[split.cuts[field]..end], field, to)
  require reads_within(states, to, split, end, skips)
  claim reads_within(states, from, split, split.cuts[field], skips)
  decreases end

  start = split.cuts[field]
  if start < end {
    prove every middle: Size {
      if has_step(states, middle, split.code[end - 1], field, to)
          and spells(states, from, split.code[start..end - 1], field, middle) {
        reads_within(states, from, split, start, skips)
      }
    } by {
      paths_join(states, from, split, field, end - 1, middle, skips)
    }
  }
}

pub spec fn are_rising(cuts: [Size]) -> Bool {
  every later in 0..cuts.size {
    every earlier in 0..later { cuts[earlier] <= cuts[later] }
  }
}

pub proof fn cuts_rise(fields: [Field], code: [u8], cuts: [Size]) {
  require is_split(fields, code, cuts, :aside)
  claim are_rising(cuts)
}
