// Why the audit's graph misses nothing: every split of every code is a path from state 0 to an end.

import ../../description/conditions { Condition }
import ../../description/fields { Field, has_condition }
import ../../parser/grammar { Grammar }
import ../../parser/passing_proof { passes_over, same_conditions_hold }
import ../../spec/rules { are_met, is_met, is_split, may_end, text_at, text_named }
import ./automaton { Automaton, State }
import ./builder { Entry }
import ./builder_proof { Graph, comes_after, follows, holds, is_built, none_apply, offers, text_in }
import ./pieces { Edge, Target }
import ./pieces_proof { has_edge, spells }
import ./stand_ins { is_used, look_alike }

pub data Split { code: List<u8>, cuts: List<Size> }

// The split gives the byte at `at` to this field.
pub spec fn owns(cuts: [Size], field: Size, at: Int) -> Bool {
  field + 1 < cuts.size and cuts[field] <= at < cuts[field + 1]
}

// The split gives the byte at `at` to the state's field, and the edge takes it.
pub spec fn takes(automaton: Automaton, state: Size, edge: Edge, split: Split, at: Int) -> Bool {
  0 <= at < split.code.size
    and edge.span.has(split.code[at])
    and state < automaton.states.size
    and owns(split.cuts, automaton.states[state].field, at)
}

pub spec fn nodes_of(automaton: Automaton, state: Size) -> [List<Edge>] {
  here = automaton.states.get(state) else return []
  piece = here.piece else return []
  if piece < automaton.pieces.size { automaton.pieces[piece].nodes } else { [] }
}

pub spec fn edges_at(automaton: Automaton, state: Size, node: Size) -> [Edge] {
  nodes = nodes_of(automaton, state)
  if node < nodes.size { nodes[node] } else { [] }
}

// From this target in the state's piece, a path reads the rest of the code as the split does, and
// then ends.
pub spec fn can_read(
  automaton: Automaton,
  state: Size,
  from: Target,
  split: Split,
  at: Int,
) -> Bool {
  opaque

  any fields: Size { reads_within(automaton, state, from, split, at, fields) }
}

// The same, by a path that goes on to at most this many more fields.
spec fn reads_within(
  automaton: Automaton,
  state: Size,
  from: Target,
  split: Split,
  at: Int,
  fields: Int,
) -> Bool {
  decreases (split.code.size - at, fields)

  if state >= automaton.states.size or at > split.code.size { return false }
  here = automaton.states[state]
  match from {
    :ending(ending) => fields > 0
      and ending < here.exits.size
      and reads_within(automaton, here.exits[ending], :node(0), split, at, fields - 1)
    :node(node) => (node == 0 and at == split.code.size and is_final(here))
      or (node == 0
        and fields > 0
        and here.skip is some(next)
        and reads_within(automaton, next, :node(0), split, at, fields - 1))
      or any edge in edges_at(automaton, state, node) {
        takes(automaton, state, edge, split, at)
          and reads_within(automaton, state, edge.target, split, at + 1, fields)
      }
  }
}

pub spec fn is_final(state: State) -> Bool { state.is_end and state.skip is none }

// A path ends here, or it begins with the skip or an edge.
pub proof fn each_first_step(automaton: Automaton, state: Size, node: Size) {
  claim every split: Split {
    every at: Size {
      if can_read(automaton, state, :node(node), split, at) {
        state < automaton.states.size
          and ((node == 0 and at == split.code.size and is_final(automaton.states[state]))
            or (node == 0
              and automaton.states[state].skip is some(next)
              and can_read(automaton, next, :node(0), split, at))
            or goes_on(automaton, state, node, split, at))
      }
    }
  }
}

// Such a path begins with an edge from this node.
pub spec fn goes_on(automaton: Automaton, state: Size, node: Size, split: Split, at: Int) -> Bool {
  any edge in edges_at(automaton, state, node) {
    takes(automaton, state, edge, split, at)
      and can_read(automaton, state, edge.target, split, at + 1)
  }
}

// Reading starts at state 0, and no entry is left unbuilt.
spec fn is_whole(grammar: Grammar, graph: Graph, automaton: Automaton) -> Bool {
  graph.entries.first() == Entry { index: 0, texts: [] }
    and identical(graph.pieces, automaton.pieces)
    and graph.entries.size == automaton.states.size
    and every at, state in automaton.states { is_built(grammar, graph, graph.entries[at], state) }
}

pub proof fn every_split_is_a_path(
  grammar: Grammar,
  graph: Graph,
  automaton: Automaton,
  split: Split,
) {
  require is_whole(grammar, graph, automaton)
  require is_split(grammar.fields, split.code, split.cuts, :aside)
  claim can_read(automaton, 0, :node(0), split, 0)

  rest_is_a_path(grammar, graph, automaton, split, 0, grammar.fields.size)
}

// No later condition can tell what the entry remembers from what the split's earlier fields hold.
spec fn stands_for(grammar: Grammar, entry: Entry, split: Split) -> Bool {
  entry.index <= grammar.fields.size
    and entry.index < split.cuts.size
    and every condition: Condition {
      text = text_named(condition.field, grammar.fields, split.code, split.cuts[..entry.index + 1])
      if is_used(grammar.fields[entry.index..], condition) {
        is_met(condition, text_in(grammar, entry, condition.field)) == is_met(condition, text)
      }
    }
}

// The split leaves out the same fields as the entry does.
proof fn same_fields_are_left_out(grammar: Grammar, split: Split, entry: Entry, end: Size) {
  require is_split(grammar.fields, split.code, split.cuts, :aside)
  require stands_for(grammar, entry, split)
    and entry.index <= end
    and none_apply(grammar, entry, end)
  claim passes_over(
    grammar.fields,
    split.code,
    split.cuts[..entry.index + 1],
    split.cuts[..end + 1],
  )
  decreases end

  if end > entry.index {
    same_fields_are_left_out(grammar, split, entry, end - 1)
    same_conditions_hold(
      grammar.fields,
      split.code,
      split.cuts[..entry.index + 1],
      split.cuts[..end],
    )
  }
}

proof fn next_entry_stands_too(grammar: Grammar, split: Split, entry: Entry, next: Entry) {
  require is_split(grammar.fields, split.code, split.cuts, :aside) and are_rising(split.cuts)
  require entry.index < grammar.fields.size and stands_for(grammar, entry, split)
  require follows(grammar, entry, text_at(entry.index, split.code, split.cuts), next)
  claim entry.index < next.index and stands_for(grammar, next, split)
  claim split.cuts[next.index] == split.cuts[entry.index + 1]

  if next.index > entry.index + 1 { same_fields_are_left_out(grammar, split, entry, next.index) }
}

proof fn rest_is_a_path(
  grammar: Grammar,
  graph: Graph,
  automaton: Automaton,
  split: Split,
  state: Size,
  fields: Int,
) {
  require is_whole(grammar, graph, automaton) and state < graph.entries.size

  spec entry = graph.entries[state]

  require is_split(grammar.fields, split.code, split.cuts, :aside) and are_rising(split.cuts)
  require stands_for(grammar, entry, split) and fields >= grammar.fields.size - entry.index

  claim reads_within(automaton, state, :node(0), split, split.cuts[entry.index], fields)

  decreases fields

  here = automaton.states[state]
  if entry.index < grammar.fields.size {
    start = split.cuts[entry.index]
    end = split.cuts[entry.index + 1]
    text = text_at(entry.index, split.code, split.cuts)
    field_is_a_path(grammar, graph, split, entry, here)
    prove every target: Size {
      if comes_after(grammar, graph, entry, text, target) {
        reads_within(automaton, target, :node(0), split, end, fields - 1)
      }
    } by {
      next_entry_stands_too(grammar, split, entry, graph.entries[target])
      rest_is_a_path(grammar, graph, automaton, split, target, fields - 1)
    }

    if start < end {
      prove every ending in 0..here.exits.size {
        if spells(nodes_of(automaton, state), text, :ending(ending))
            and comes_after(grammar, graph, entry, text, here.exits[ending]) {
          reads_within(automaton, state, :node(0), split, start, fields)
        }
      } by {
        paths_join(automaton, state, split, end, :ending(ending), fields)
      }
    }
  }
}

// A field is crossed by its text, or by a skip if it's left out.
proof fn field_is_a_path(grammar: Grammar, graph: Graph, split: Split, entry: Entry, state: State) {
  require is_built(grammar, graph, entry, state)
  require is_split(grammar.fields, split.code, split.cuts, :aside) and are_rising(split.cuts)
  require entry.index < grammar.fields.size and stands_for(grammar, entry, split)

  spec text = text_at(entry.index, split.code, split.cuts)
  claim if text.size == 0 {
    state.skip is some(target) and comes_after(grammar, graph, entry, text, target)
  } else {
    state.field == entry.index
      and state.piece is some(at)
      and at < graph.pieces.size
      and any ending in 0..state.exits.size {
        spells(graph.pieces[at].nodes, text, :ending(ending))
          and comes_after(grammar, graph, entry, text, state.exits[ending])
      }
  }

  field = grammar.fields[entry.index]
  before = split.cuts[..entry.index + 1]
  prove may_end(grammar.fields, split.code, before, split.cuts[entry.index + 1], :aside)
  conditions_agree(grammar, split, entry, field.conditions)
  if text.size > 0 and state.piece is some(at) {
    piece = graph.pieces[at]
    if field.content is :codes(rows) {
      prove every row in rows {
        holds(grammar, entry, row.conditions)
          == are_met(row.conditions, grammar.fields, split.code, before)
      }
    }

    prove offers(piece, grammar.fields, entry.index, text)
    prove every ending in 0..state.exits.size {
      if look_alike(grammar.fields[entry.index + 1..], field.name, text, piece.endings[ending]) {
        comes_after(grammar, graph, entry, text, state.exits[ending])
      }
    }
  }
}

proof fn conditions_agree(grammar: Grammar, split: Split, entry: Entry, conditions: [Condition]) {
  require split.cuts.size == grammar.fields.size + 1
  require entry.index < grammar.fields.size and stands_for(grammar, entry, split)
  require every condition in conditions { has_condition(grammar.fields[entry.index], condition) }

  spec before = split.cuts[..entry.index + 1]
  claim holds(grammar, entry, conditions) == are_met(conditions, grammar.fields, split.code, before)
}

// A path for the field's text up to `end`, and one from there on, make a path from the field's
// start.
proof fn paths_join(
  automaton: Automaton,
  state: Size,
  split: Split,
  end: Size,
  to: Target,
  fields: Int,
) {
  require state < automaton.states.size

  spec field = automaton.states[state].field

  require field + 1 < split.cuts.size
  require split.cuts[field] <= end <= split.cuts[field + 1] <= split.code.size
  require spells(nodes_of(automaton, state), split.code[split.cuts[field]..end], to)
  require reads_within(automaton, state, to, split, end, fields)

  claim reads_within(automaton, state, :node(0), split, split.cuts[field], fields)

  decreases end

  start = split.cuts[field]
  nodes = nodes_of(automaton, state)
  if start < end {
    prove every middle: Size {
      if has_edge(nodes, middle, split.code[end - 1], to)
          and spells(nodes, split.code[start..end - 1], :node(middle)) {
        reads_within(automaton, state, :node(0), split, start, fields)
      }
    } by {
      paths_join(automaton, state, split, end - 1, :node(middle), fields)
    }
  }
}

pub spec fn are_rising(cuts: [Size]) -> Bool {
  every later in 0..cuts.size {
    every earlier in 0..later { cuts[earlier] <= cuts[later] }
  }
}

pub proof fn cuts_rise(fields: [Field], code: [u8], cuts: [Size]) {
  require is_split(fields, code, cuts, :aside)
  claim are_rising(cuts)
}
