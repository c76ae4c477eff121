// Spells a scheme out as a graph whose edges each take one byte. Each path from state 0 to an end
// is one split of one code, check digits aside.

import ./conditions { Condition, accepts }
import ./fields { Field, Run }
import ./grammar { Grammar }
import ./stand_ins { any_text, stand_ins }

// Gives any byte from `low` to `high` to the field with this index.
pub data Edge { low: u8, high: u8, field: Size, target: Size }

// `skip` is where to go if the field that starts here is left out.
type State { edges: List<Edge> = [], skip: Size? = none, is_end: Bool = false }

pub type Automaton { states: List<State> }

pub fn Automaton.new(grammar: Grammar) -> Automaton {
  var builder = Builder {
    fields: grammar.fields,
    remembered: grammar.remembered,
    stand_ins: stand_ins(grammar.fields),
  }

  _ = builder.state_for(Entry { index: 0, texts: [] })
  while builder.waiting.pop() is some((entry, state)) { builder.add_field(entry, state) }
  Automaton { states: take builder.states }
}

// Returns the edges that can be taken next, including those beyond fields that can be left out.
pub fn Automaton.edges_from(self, state: Size) -> List<Edge> {
  var edges = copy @states[state].edges, at = state
  while @states[at].skip is some(next) {
    edges.extend(@states[next].edges)
    at = next
  }

  edges
}

pub fn Automaton.can_end(self, state: Size) -> Bool {
  var at = state
  while @states[at].skip is some(next) { at = next }
  @states[at].is_end
}

// The start of a field. `texts` has a stand-in for each field that the grammar remembers there.
type Entry { index: Size, texts: List<Text> }

type Builder {
  fields: [Field],
  remembered: [List<Size>],
  stand_ins: List<Map<Text, Text>>,
  states: List<State> = [],
  entries: Map<Entry, Size> = Map(),
  // The entries whose states have no edges yet.
  waiting: List<(Entry, Size)> = [],
}

fn Builder.add_state(edit self) -> Size {
  @states.push(State {})
  @states.size - 1
}

fn Builder.state_for(edit self, entry: Entry) -> Size {
  if @entries.get(entry) is some(state) { return state }
  state = @add_state()
  @entries[entry] = state
  @waiting.push((entry, state))
  state
}

// Returns the state that comes after the entry's field, when that holds this text.
fn Builder.state_after(edit self, entry: Entry, text: Str) -> Size {
  texts = @remembered[entry.index + 1].map(index => {
    if index == entry.index {
      copy @stand_ins[index][text]
    } else {
      copy @text_of(entry, @fields[index].name)
    }
  })

  @state_for(Entry { index: entry.index + 1, texts })
}

fn Builder.text_of(self, entry: Entry, name: Str) -> read Text {
  at = @remembered[entry.index].find_where(index => @fields[index].name == name)
  entry.texts[at else panic("a field is remembered until its last use")]
}

fn Builder.all_hold(self, entry: Entry, conditions: [Condition]) -> Bool {
  conditions.all(condition => accepts(condition, @text_of(entry, condition.field)))
}

fn Builder.add_field(edit self, entry: Entry, state: Size) {
  field = @fields.get(entry.index) else {
    @states[state].is_end = true
    return
  }

  applies = @all_hold(entry, field.conditions)
  if field.is_optional or not applies { @states[state].skip = @state_after(entry, "") }
  if not applies { return }

  match field.content {
    :codes(rows) => @add_codes(
      entry,
      state,
      rows.filter(row => @all_hold(entry, row.conditions)).map(row => row.code),
    )
    :digits(run) => @add_run(entry, state, run)
    :check(check) => {
      target = @state_after(entry, any_text)
      for symbol in check.symbols.bytes {
        @states[state].edges.push(Edge { low: symbol, high: symbol, field: entry.index, target })
      }
    }
  }
}

// Codes that begin alike share their states, as in a trie.
fn Builder.add_codes(edit self, entry: Entry, start: Size, codes: [Text]) {
  var children = Map<(Size, u8), Size>()
  for code in codes {
    var state = start
    for at, byte in code.bytes {
      is_last = at == code.size - 1
      if not is_last and children.get((state, byte)) is some(child) {
        state = child
        continue
      }

      target = if is_last { @state_after(entry, code) } else { @add_state() }
      if not is_last { children[(state, byte)] = target }
      @states[state].edges.push(Edge { low: byte, high: byte, field: entry.index, target })
      state = target
    }
  }
}

fn Builder.add_run(edit self, entry: Entry, start: Size, run: Run) {
  last = Edge { low: '0', high: '9', field: entry.index, target: @state_after(entry, any_text) }
  var state = start
  for size in 1..=run.longest {
    if size >= run.shortest { @states[state].edges.push(last) }
    if size < run.longest {
      target = @add_state()
      @states[state].edges.push(Edge { ..last, target })
      state = target
    }
  }
}
