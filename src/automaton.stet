// Spells a scheme out as a graph whose edges each take one byte. Each split of a code, check digits
// aside, is one path from state 0 to an end. The reverse holds for paths of up to `horizon` bytes.
// A longer one may give a run too many characters.

import ./conditions { Condition, accepts }
import ./coverage { Split, can_read, each_first_step, every_split_is_a_path, goes_on_by }
import ./entries {
  Graph, comes_after, copies_places, copies_step, copy_has_code, follows, grows, has_any_text,
  has_code, has_each_number, holds, is_built, none_apply, stand_in_for, stand_ins_follow,
  stays_built, text_in,
}
import ./fields { Run, all_digits }
import ./grammar { Grammar }
import ./number_graph { NumberGraph, Step, has_far_limit, number_graphs }
import ./number_paths { ends_alike, is_graph_for }
import ./paths {
  has_run, has_step, loop_spells_more, one_more_character, spells, spells_all, takes_all,
}
import ./rules { is_split }
import ./stand_ins { StandIns, any_text }
import ./well_formed { is_well_formed }

// Gives any byte from `low` to `high` to the field with this index.
pub data Edge { low: u8, high: u8, field: Size, target: Size }

// `skip` is where to go if the field that starts here is left out.
pub data State { edges: List<Edge> = [], skip: Size? = none, is_end: Bool = false }

pub type Automaton { states: List<State> }

pub fn Automaton.new(grammar: Grammar, horizon: Size) -> Automaton {
  proved require is_well_formed(grammar.fields)
  claim every split: Split {
    if is_split(grammar.fields, split.code, split.cuts, :aside) { result.reads(0, split, 0) }
  }

  numbers = number_graphs(grammar.fields, horizon)
  var builder = Builder { grammar, horizon, stand_ins: StandIns(grammar.fields) }
  first = Entry { index: 0, texts: [] }
  _ = builder.state_for(first)
  while builder.waiting.pop() is some((entry, state)) {
    invariant builder.entries.get(first) == 0
    invariant every known, at in builder.entries {
      builder.waiting.has((known, at)) or is_built(grammar, builder.graph(), known, at)
    }

    spec before = builder.graph()
    builder.add_field(entry, state, numbers)
    prove every known, at in before.entries {
      if is_built(grammar, before, known, at) { is_built(grammar, builder.graph(), known, at) }
    } by {
      stays_built(grammar, before, builder.graph(), known, at)
    }
  }

  prove every split: Split {
    if is_split(grammar.fields, split.code, split.cuts, :aside) {
      can_read(builder.states, 0, split, 0)
    }
  } by {
    every_split_is_a_path(grammar, builder.graph(), split)
  }

  Automaton { states: take builder.states }
}

// From this state, the graph can read the split's code from `at` on, just as the split does.
pub spec fn Automaton.reads(self, state: Size, split: Split, at: Int) -> Bool {
  can_read(@states, state, split, at)
}

// It can do so by way of one of these edges.
pub spec fn Automaton.goes_on_by(self, edges: [Edge], split: Split, at: Int) -> Bool {
  goes_on_by(edges, @states, split, at)
}

// Whatever can be read from this state, and isn't at its end, goes on by one of these edges.
pub spec fn Automaton.lists_edges(self, edges: [Edge], state: Size) -> Bool {
  every split: Split {
    every at in 0..split.code.size {
      if @reads(state, split, at) { @goes_on_by(edges, split, at) }
    }
  }
}

// Returns the edges that can be taken next, including those beyond fields that can be left out.
pub fn Automaton.edges_from(self, state: Size) -> List<Edge> {
  claim @lists_edges(result, state)

  var edges = copy @states[state].edges, at = state
  while @states[at].skip is some(next) {
    invariant every split: Split {
      every done in 0..split.code.size {
        if @reads(state, split, done) {
          @goes_on_by(edges, split, done)
            or (@states[at].skip is some(later) and @reads(later, split, done))
        }
      }
    }

    edges.extend(@states[next].edges)

    // A path from there takes one of those edges, or skips again.
    proof each_first_step(@states, next)
    at = next
  }

  edges
}

pub fn Automaton.can_end(self, state: Size) -> Bool {
  claim every split: Split {
    if @reads(state, split, split.code.size) { result }
  }

  var at = state
  while @states[at].skip is some(next) { at = next }
  @states[at].is_end
}

// The start of a field. `texts` has a stand-in for each field that the grammar remembers there.
pub data Entry { index: Size, texts: List<Text> }

type Builder {
  grammar: read Grammar,
  horizon: Size,
  stand_ins: StandIns,
  states: List<State> = [],
  entries: Map<Entry, Size> = Map(),
  // The entries whose states have no edges yet.
  waiting: List<(Entry, Size)> = [],
}
  claim identical(@stand_ins.fields, @grammar.fields)
  claim every item in @waiting { @is_blank(item.1) }
  claim every later in 0..@waiting.size {
    every earlier in 0..later { @waiting[earlier].1 < @waiting[later].1 }
  }

spec fn Builder.graph(self) -> Graph { Graph { states: @states, entries: @entries } }

spec fn Builder.is_blank(self, state: Size) -> Bool {
  state < @states.size and @states[state].skip is none and not @states[state].is_end
}

// Nothing has been lost, and each new entry is waiting.
spec fn Builder.extends(self, before: Builder) -> Bool {
  grows(before.graph(), @graph())
    and (every item in before.waiting { @waiting.has(item) })
    and every entry, state in @entries {
      before.entries.get(entry) == state or @waiting.has((entry, state))
    }
}

fn Builder.add_state(edit self) -> Size {
  claim @extends(old self)

  @states.push(State {})
  @states.size - 1
}

fn Builder.add_edge(edit self, from: Size, edge: Edge) {
  claim @extends(old self)
  claim every byte: u8 {
    if edge.low <= byte <= edge.high { has_step(@states, from, byte, edge.field, edge.target) }
  }

  @states[from].edges.push(edge)
}

fn Builder.state_for(edit self, entry: Entry) -> Size {
  claim @extends(old self) and @entries.get(entry) == result
  claim (old @entries).has(entry) or result == old @states.size

  if @entries.get(entry) is some(state) { return state }
  state = @add_state()
  @entries[entry] = state
  @waiting.push((entry, state))
  state
}

// Returns the state that comes after the entry's field, when that holds this text.
fn Builder.state_after(edit self, entry: Entry, text: Str) -> Size {
  claim @extends(old self) and comes_after(@grammar, @entries, entry, text, result)
  claim (old @states).is_prefix_of(@states)
  claim every item in @waiting { (old @waiting).has(item) or item.1 >= old @states.size }

  @state_for(@entry_at(entry.index + 1, entry, text))
}

// Returns the entry at a later index, if this entry's field holds the text and none between has
// any.
fn Builder.entry_at(edit self, index: Size, entry: Entry, text: Str) -> Entry {
  require entry.index < index <= @grammar.fields.size
  proved require index == entry.index + 1 or (text.size == 0 and none_apply(@grammar, entry, index))
  claim follows(@grammar, entry, text, result)
  claim identical(self, Builder { ..old self, stand_ins: @stand_ins })

  var texts = List<Text>()
  for at, earlier in @grammar.remembered[index] {
    invariant identical(self, Builder { ..old self, stand_ins: @stand_ins }) and texts.size == at
    invariant stand_in_for(@grammar, entry, text, index, texts)

    name = @grammar.fields[earlier].name
    held = if earlier == entry.index { text } else { text_of(@grammar, entry, name) }
    texts.push(@stand_ins.get(index, earlier, held))
  }

  next = Entry { index, texts }
  proof stand_ins_follow(@grammar, entry, text, next)
  next
}

// Returns the index of the first field from the entry's on whose conditions hold, or of the end.
fn Builder.next_to_apply(self, entry: Entry) -> Size {
  require entry.index <= @grammar.fields.size
  claim result >= entry.index and none_apply(@grammar, entry, result)

  var index = entry.index
  while @grammar.fields.get(index) is some(field) and not @all_hold(entry, field.conditions) {
    invariant index >= entry.index and none_apply(@grammar, entry, index)

    index = @grammar.branch_ends[index]
  }

  index
}

// A field that comes at or after the entry has no text yet.
fn text_of(grammar: Grammar, entry: Entry, name: Str) -> Str {
  claim result.bytes == text_in(grammar, entry, name)

  at = grammar.remembered[entry.index].find_where(index => grammar.fields[index].name == name)
  entry.texts[at else return ""]
}

fn Builder.all_hold(self, entry: Entry, conditions: [Condition]) -> Bool {
  claim result == holds(@grammar, entry, conditions)

  conditions.all(condition => accepts(condition, text_of(@grammar, entry, condition.field)))
}

fn Builder.add_field(edit self, entry: Entry, state: Size, numbers: [NumberGraph?]) {
  proved require @is_blank(state) and every item in @waiting { item.1 != state }
  proved require numbers.size == @grammar.fields.size
  proved require every index, field in @grammar.fields {
    is_graph_for(numbers[index], @grammar.fields, field)
  }

  claim @extends(old self) and is_built(@grammar, @graph(), entry, state)

  field = @grammar.fields.get(entry.index) else {
    @states[state].is_end = true
    return
  }

  applies = @all_hold(entry, field.conditions)
  if not applies {
    @states[state].skip = @state_for(@entry_at(@next_to_apply(entry), entry, ""))
    return
  }

  if field.is_optional { @states[state].skip = @state_after(entry, "") }

  match field.content {
    :codes(rows) => @add_codes(
      entry,
      state,
      rows.filter(row => @all_hold(entry, row.conditions)).map(row => row.code),
    )
    :digits(run) => if numbers[entry.index] is some(graph) {
      @add_numbers(entry, state, graph)
    } else {
      @add_run(entry, state, all_digits, run)
    }
    :characters(alphabet, run) => @add_run(entry, state, alphabet, run)
    :check(check) => @add_symbols(entry, state, check.symbols)
  }
}

// Codes that begin alike share their states, as in a trie.
fn Builder.add_codes(edit self, entry: Entry, start: Size, codes: [Text]) {
  claim @extends(old self)
  claim every code in codes { has_code(@grammar, @graph(), entry, start, code) }

  var children = Map<(Size, u8), Size>()
  for number, code in codes {
    invariant every done in codes[..number] { has_code(@grammar, @graph(), entry, start, done) }

    @add_code(entry, start, code, edit children)
  }
}

fn Builder.add_code(
  edit self,
  entry: Entry,
  start: Size,
  code: Str,
  edit children: Map<(Size, u8), Size>,
) {
  proved require every key, child in children {
    has_step(@states, key.0, key.1, entry.index, child)
  }

  claim every key, child in children { has_step(@states, key.0, key.1, entry.index, child) }
  claim @extends(old self) and has_code(@grammar, @graph(), entry, start, code)

  var state = start
  for at, byte in code.bytes {
    invariant @extends(old self)
    invariant every key, child in children { has_step(@states, key.0, key.1, entry.index, child) }
    invariant spells(@states, start, code.bytes[..at], entry.index, state)
    invariant if 0 < at and at == code.size { comes_after(@grammar, @entries, entry, code, state) }

    is_last = at == code.size - 1
    if not is_last and children.get((state, byte)) is some(child) {
      state = child
      continue
    }

    target = if is_last { @state_after(entry, code) } else { @add_state() }
    if not is_last { children[(state, byte)] = target }
    @add_edge(state, Edge { low: byte, high: byte, field: entry.index, target })
    state = target
  }
}

fn Builder.add_run(edit self, entry: Entry, start: Size, alphabet: [u8], run: Run) {
  require 1 <= run.shortest <= run.longest
  claim @extends(old self) and has_any_text(@grammar, @graph(), entry, start, alphabet, run)

  spans = spans_of(alphabet)
  after = @state_after(entry, any_text)

  // A run whose limit is far off ends in a loop. That can't be at `start`, which may have a skip.
  spelled = if has_far_limit(run, @horizon) { run.shortest + 1 } else { run.longest }
  var state = start
  for before in 0..spelled {
    invariant @extends(old self) and comes_after(@grammar, @entries, entry, any_text, after)
    invariant has_run(@states, start, alphabet, Run { ..run, longest: before }, entry.index, after)
    invariant spells_all(@states, start, alphabet, min(before, spelled - 1), entry.index, state)
    invariant before < spelled or takes_all(@states, state, alphabet, entry.index, after)

    size = before + 1
    if size >= run.shortest {
      @add_edges(state, spans, entry.index, after)
      proof one_more_character(@states, start, alphabet, before, entry.index, state, after)
    }

    if size < spelled {
      target = @add_state()
      @add_edges(state, spans, entry.index, target)
      state = target
    }
  }

  if spelled < run.longest {
    @add_edges(state, spans, entry.index, state)
    proof loop_spells_more(
      @states,
      start,
      alphabet,
      spelled - 1,
      run.longest,
      entry.index,
      state,
      after,
    )
  }
}

// The bytes from `low` to `high`, which can share an edge.
data Span { low: u8, high: u8 }

fn spans_of(alphabet: [u8]) -> List<Span> {
  claim every byte in alphabet { is_spanned(result, byte) }

  var spans = List<Span>()
  sorted = alphabet.sorted()
  for at, byte in sorted {
    invariant every done in sorted[..at] { is_spanned(spans, done) }
    invariant if spans.last() is some(span) { at > 0 and span.low <= span.high == sorted[at - 1] }

    if spans.last() is some(last) and byte - last.high <= 1 {
      spans[spans.size - 1].high = byte
    } else {
      spans.push(Span { low: byte, high: byte })
    }
  }

  spans
}

spec fn is_spanned(spans: [Span], byte: u8) -> Bool {
  any span in spans { span.low <= byte <= span.high }
}

fn Builder.add_edges(edit self, from: Size, spans: [Span], field: Size, target: Size) {
  claim @extends(old self)
  claim every byte: u8 {
    if is_spanned(spans, byte) { has_step(@states, from, byte, field, target) }
  }

  for span in spans {
    @add_edge(from, Edge { low: span.low, high: span.high, field, target })
  }
}

// Copies the graph in, with a state for each of its places.
fn Builder.add_numbers(edit self, entry: Entry, start: Size, numbers: NumberGraph) {
  require entry.index < @grammar.fields.size
  spec name = (old @grammar).fields[entry.index].name
  claim @extends(old self)
  claim every text: List<u8> {
    if text.size > 0 and ends_alike(numbers, @grammar.fields, name, text) {
      has_code(@grammar, @graph(), entry, start, text)
    }
  }

  copies = @add_places(entry, start, numbers)
  @add_steps(numbers.steps, entry.index, copies)
  prove every text: List<u8> {
    if text.size > 0 and ends_alike(numbers, @grammar.fields, name, text) {
      has_code(@grammar, @graph(), entry, start, text)
    }
  } by {
    copy_has_code(@grammar, @graph(), entry, numbers, copies, text)
  }
}

fn Builder.add_places(edit self, entry: Entry, start: Size, numbers: NumberGraph) -> List<Size> {
  claim @extends(old self) and copies_places(@grammar, @graph(), entry, numbers, result)
  claim result.size == numbers.places.size and result[0] == start

  var copies: List<Size> = [start]
  for at, place in numbers.places[1..] {
    invariant @extends(old self) and copies_places(@grammar, @graph(), entry, numbers, copies)
    invariant copies.size == at + 1 and copies[0] == start

    copies.push(if place.ending() is some(text) { @state_after(entry, text) } else { @add_state() })
  }

  copies
}

fn Builder.add_steps(edit self, steps: [Step], field: Size, copies: [Size]) {
  claim @extends(old self) and every step in steps { copies_step(@states, field, step, copies) }

  for at, step in steps {
    invariant @extends(old self)
    invariant every done in steps[..at] { copies_step(@states, field, done, copies) }

    edge = Edge { low: step.low, high: step.high, field, target: copies[step.to] }
    @add_edge(copies[step.from], edge)
  }
}

fn Builder.add_symbols(edit self, entry: Entry, start: Size, symbols: [u8]) {
  claim @extends(old self)
  claim any target: Size {
    comes_after(@grammar, @entries, entry, any_text, target)
      and every symbol in symbols { has_step(@states, start, symbol, entry.index, target) }
  }

  target = @state_after(entry, any_text)
  for at, symbol in symbols {
    invariant @extends(old self)
    invariant every done in symbols[..at] { has_step(@states, start, done, entry.index, target) }

    @add_edge(start, Edge { low: symbol, high: symbol, field: entry.index, target })
  }
}
