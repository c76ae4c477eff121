// Paths through the audit's graph. Nothing here runs.

import ./automaton { State }
import ./fields { Run }

pub spec fn has_step(states: [State], from: Size, byte: u8, field: Size, to: Size) -> Bool {
  from < states.size and any edge in states[from].edges {
    edge.low <= byte <= edge.high and edge.field == field and edge.target == to
  }
}

pub spec fn takes_all(states: [State], from: Size, alphabet: [u8], field: Size, to: Size) -> Bool {
  every byte: u8 {
    if alphabet.has(byte) { has_step(states, from, byte, field, to) }
  }
}

// Some path gives all of this text to one field.
pub spec fn spells(states: [State], from: Size, text: [u8], field: Size, to: Size) -> Bool {
  if text.size == 0 { return from == to }
  any middle: Size {
    has_step(states, middle, text[text.size - 1], field, to)
      and spells(states, from, text[..text.size - 1], field, middle)
  }
}

// There's such a path for every text of `count` characters from the alphabet.
pub spec fn spells_all(
  states: [State],
  from: Size,
  alphabet: [u8],
  count: Int,
  field: Size,
  to: Size,
) -> Bool {
  opaque

  every text: List<u8> {
    if text.size == count and every byte in text { alphabet.has(byte) } {
      spells(states, from, text, field, to)
    }
  }
}

pub spec fn has_run(
  states: [State],
  from: Size,
  alphabet: [u8],
  run: Run,
  field: Size,
  to: Size,
) -> Bool {
  every count in 1..run.longest + 1 {
    count < run.shortest or spells_all(states, from, alphabet, count, field, to)
  }
}

pub spec fn is_final(state: State) -> Bool { state.is_end and state.skip is none }

// The graph has lost no edge, skip or end.
pub spec fn keeps_paths(before: [State], after: [State]) -> Bool {
  before.size <= after.size and every at, state in before {
    (every edge in state.edges { after[at].edges.has(edge) })
      and (state.skip is none or after[at].skip == state.skip)
      and (not is_final(state) or is_final(after[at]))
  }
}

pub proof fn still_spells(
  before: [State],
  after: [State],
  from: Size,
  text: [u8],
  field: Size,
  to: Size,
) {
  about keeps_paths(before, after), spells(before, from, text, field, to)

  require keeps_paths(before, after) and spells(before, from, text, field, to)

  claim spells(after, from, text, field, to)

  decreases text.size

  if text.size > 0 {
    prove every middle: Size {
      if spells(before, from, text[..text.size - 1], field, middle) {
        spells(after, from, text[..text.size - 1], field, middle)
      }
    } by {
      still_spells(before, after, from, text[..text.size - 1], field, middle)
    }
  }
}

pub proof fn still_spells_all(
  before: [State],
  after: [State],
  from: Size,
  alphabet: [u8],
  count: Int,
  field: Size,
  to: Size,
) {
  about keeps_paths(before, after), spells_all(before, from, alphabet, count, field, to)

  require keeps_paths(before, after) and spells_all(before, from, alphabet, count, field, to)

  claim spells_all(after, from, alphabet, count, field, to)
}

pub proof fn one_more_character(
  states: [State],
  from: Size,
  alphabet: [u8],
  count: Int,
  field: Size,
  middle: Size,
  to: Size,
) {
  require count >= 0 and spells_all(states, from, alphabet, count, field, middle)
  require takes_all(states, middle, alphabet, field, to)
  claim spells_all(states, from, alphabet, count + 1, field, to)
}

// A state that takes any character back to itself, and also on to `to`, allows every greater count.
pub proof fn loop_spells_more(
  states: [State],
  from: Size,
  alphabet: [u8],
  count: Int,
  most: Int,
  field: Size,
  middle: Size,
  to: Size,
) {
  require count >= 0 and spells_all(states, from, alphabet, count, field, middle)
  require takes_all(states, middle, alphabet, field, middle)
    and takes_all(states, middle, alphabet, field, to)
  claim every more in count + 1..most + 1 { spells_all(states, from, alphabet, more, field, to) }
  decreases most - count

  if count < most {
    // The next character can leave the loop.
    one_more_character(states, from, alphabet, count, field, middle, to)

    // Or it can go round once more.
    one_more_character(states, from, alphabet, count, field, middle, middle)
    loop_spells_more(states, from, alphabet, count + 1, most, field, middle, to)
  }
}
