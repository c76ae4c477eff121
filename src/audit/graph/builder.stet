// Builds a scheme's automaton, a state at a time. There's one for each field, and for each
// combination of earlier texts that the conditions from there on can tell apart.

import ../../description/conditions { Condition, accepts }
import ../../description/fields { Field, all_digits }
import ../../parser/grammar { Grammar }
import ../../spec/rules { is_split }
import ../../spec/well_formed { is_well_formed }
import ./automaton { Automaton, State }
import ./automaton_proof { Split, can_read, every_split_is_a_path }
import ./builder_proof {
  Graph, are_exits, comes_after, follows, grows, holds, is_built, none_apply, offers, offers_all,
  serves, stand_ins_follow, text_in,
}
import ./number_graph { NumberGraph, graph_for }
import ./number_graph_proof { is_graph_for }
import ./pieces { Piece }
import ./stand_ins { StandIns, look_alike }

// Each split of a code, check digits aside, is one path from state 0 to an end. The reverse holds
// for paths of up to `horizon` bytes. A longer one may give a run too many characters.
pub fn build_automaton(grammar: Grammar, horizon: Size) -> Automaton {
  proved require is_well_formed(grammar.fields)
  claim every split: Split {
    if is_split(grammar.fields, split.code, split.cuts, :aside) {
      can_read(result, 0, :node(0), split, 0)
    }
  }

  stand_ins = StandIns(grammar.fields)
  numbers = number_graphs(stand_ins, horizon)
  has_row_conditions =
    grammar.fields.map(field => field.rows().any(row => not row.conditions.is_empty()))
  var builder = Builder { grammar, horizon, numbers, stand_ins, has_row_conditions }

  var states = List<State>()
  _ = builder.state_for(Entry { index: 0, texts: [] })
  while states.size < builder.entries.size {
    invariant states.size <= builder.entries.size and builder.entries.size > 0
    invariant builder.entries.keys()[0] == Entry { index: 0, texts: [] }
    invariant every at, state in states {
      is_built(grammar, builder.graph(), builder.entries.keys()[at], state)
    }

    states.push(builder.build(copy builder.entries.key_at(states.size)))
  }

  spec graph = builder.graph()
  automaton = Automaton { states, pieces: take builder.pieces }
  prove every split: Split {
    if is_split(grammar.fields, split.code, split.cuts, :aside) {
      can_read(automaton, 0, :node(0), split, 0)
    }
  } by {
    every_split_is_a_path(grammar, graph, automaton, split)
  }

  automaton
}

fn number_graphs(stand_ins: StandIns, horizon: Size) -> List<NumberGraph?> {
  proved require is_well_formed(stand_ins.fields)
  claim result.size == stand_ins.fields.size and every index, field in stand_ins.fields {
    is_graph_for(result[index], stand_ins.fields, field)
  }

  fields = stand_ins.fields
  List.filled_by(
    fields.size,
    index => graph_for(fields, index, stand_ins.ranges_asked(fields[index].name), horizon),
  )
}

// The start of a field. `texts` has a stand-in for each field that the grammar remembers there.
pub data Entry { index: Size, texts: List<Text> }

// A field's index. If its rows have conditions, this also has the codes of those that count.
data Choice { index: Size, codes: List<Str>? }

type Builder {
  grammar: read Grammar,
  horizon: Size,
  numbers: [NumberGraph?],
  stand_ins: StandIns,
  // This is worked out once for each field, since a great many entries may share a large table.
  has_row_conditions: List<Bool>,
  // Each entry's position is the number of its state.
  entries: Set<Entry> = Set(),
  pieces: List<Piece> = [],
  // Entries that make the same choice share a piece.
  chosen: Map<Choice, Size> = Map(),
}
  claim is_well_formed(@grammar.fields) and identical(@stand_ins.fields, @grammar.fields)
  claim @numbers.size == @grammar.fields.size and every index, field in @grammar.fields {
    is_graph_for(@numbers[index], @grammar.fields, field)
  }
  claim every choice, at in @chosen {
    at < @pieces.size and is_choice(@pieces[at], @grammar.fields, choice)
  }

spec fn is_choice(piece: Piece, fields: [Field], choice: Choice) -> Bool {
  codes = choice.codes else return offers_all(piece, fields, choice.index)
  every code in codes { code.size == 0 or offers(piece, fields, choice.index, code) }
}

spec fn Builder.graph(self) -> Graph { Graph { entries: @entries.keys(), pieces: @pieces } }

spec fn Builder.extends(self, before: Builder) -> Bool {
  identical(@grammar, before.grammar) and grows(before.graph(), @graph())
}

fn Builder.state_for(edit self, take entry: Entry) -> Size {
  claim @extends(old self) and @entries.keys().get(result) == old entry

  if @entries.position(entry) is some(state) { return state }
  @entries.add(entry)
  @entries.size - 1
}

// Returns the state at a later index, if the entry's field holds the text and none between has any.
fn Builder.state_at(edit self, index: Size, entry: Entry, text: Str) -> Size {
  require entry.index < index <= @grammar.fields.size
  proved require index == entry.index + 1 or (text.size == 0 and none_apply(@grammar, entry, index))
  claim @extends(old self) and comes_after(@grammar, @graph(), entry, text, result)

  @state_for(@entry_at(index, entry, text))
}

fn Builder.entry_at(edit self, index: Size, entry: Entry, text: Str) -> Entry {
  require entry.index < index <= @grammar.fields.size
  proved require index == entry.index + 1 or (text.size == 0 and none_apply(@grammar, entry, index))
  claim follows(@grammar, entry, text, result)
  claim identical(self, Builder { ..old self, stand_ins: @stand_ins })

  var texts = List<Text>()
  for at, earlier in @grammar.remembered[index] {
    invariant identical(self, Builder { ..old self, stand_ins: @stand_ins }) and texts.size == at

    name = @grammar.fields[earlier].name
    held = if earlier == entry.index { text } else { text_of(@grammar, entry, name) }
    texts.push(@stand_ins.get(index, earlier, held))
  }

  next = Entry { index, texts }
  proof stand_ins_follow(@grammar, entry, text, next)
  next
}

// Returns the index of the first field from the entry's on whose conditions hold, or of the end.
fn Builder.next_to_apply(self, entry: Entry) -> Size {
  require entry.index <= @grammar.fields.size
  claim result >= entry.index and none_apply(@grammar, entry, result)

  var index = entry.index
  while @grammar.fields.get(index) is some(field) and not @all_hold(entry, field.conditions) {
    index = @grammar.branch_ends[index]
  }

  index
}

// A field that comes at or after the entry has no text yet.
fn text_of(grammar: Grammar, entry: Entry, name: Str) -> Str {
  claim result.bytes == text_in(grammar, entry, name)

  at = grammar.remembered[entry.index].find_where(index => grammar.fields[index].name == name)
  entry.texts[at else return ""]
}

fn Builder.all_hold(self, entry: Entry, conditions: [Condition]) -> Bool {
  claim result == holds(@grammar, entry, conditions)

  conditions.all(condition => accepts(condition, text_of(@grammar, entry, condition.field)))
}

fn Builder.build(edit self, entry: Entry) -> State {
  claim @extends(old self) and is_built(@grammar, @graph(), entry, result)

  index = entry.index
  if index >= @grammar.fields.size { return State { field: index, is_end: true } }
  next = @next_to_apply(entry)
  if next > index {
    return State { field: index, skip: @state_at(next, entry, "") }
  }

  skip = if @grammar.fields[index].is_optional { @state_at(index + 1, entry, "") } else { none }
  piece = @piece_for(entry)
  State { field: index, piece, exits: @exits_from(entry, piece), skip }
}

fn Builder.exits_from(edit self, entry: Entry, piece: Size) -> List<Size> {
  require entry.index < @grammar.fields.size and piece < @pieces.size
  claim @extends(old self) and result.size == @pieces[piece].endings.size
  claim are_exits(@grammar, @graph(), entry, @pieces[piece], result)

  var exits = List<Size>()
  for at in 0..@pieces[piece].endings.size {
    invariant @extends(old self) and exits.size == at

    exits.push(@state_at(entry.index + 1, entry, copy @pieces[piece].endings[at]))
  }

  exits
}

fn Builder.piece_for(edit self, entry: Entry) -> Size {
  require entry.index < @grammar.fields.size
  claim @extends(old self) and result < @pieces.size and serves(@pieces[result], @grammar, entry)

  grammar = @grammar
  var choice = Choice { index: entry.index, codes: none }
  if grammar.fields[entry.index].content is :codes(rows) and @has_row_conditions[entry.index] {
    choice.codes =
      rows.filter_map(row => if @all_hold(entry, row.conditions) { row.code[..] } else { none })
  }

  if @chosen.get(choice) is some(piece) { return piece }

  @pieces.push(@spell(choice))
  @chosen[choice] = @pieces.size - 1
  @pieces.size - 1
}

fn Builder.spell(edit self, choice: Choice) -> Piece {
  claim identical(self, Builder { ..old self, stand_ins: @stand_ins })
  claim is_choice(result, @grammar.fields, choice)

  grammar = @grammar
  index = choice.index
  if choice.codes is some(codes) { return @spell_codes(index, codes) }
  match grammar.fields[index].content {
    :codes(rows) => @spell_codes(index, rows.map(row => row.code[..]))
    :digits(run) => if @numbers[index] is some(graph) {
      Piece.of_numbers(graph)
    } else {
      Piece.of_run(all_digits, run, @horizon)
    }
    :characters(alphabet, run) => Piece.of_run(alphabet, run, @horizon)
    :check(check) => Piece.of_symbols(check.symbols)
  }
}

fn Builder.spell_codes(edit self, index: Size, codes: [Str]) -> Piece {
  claim identical(self, Builder { ..old self, stand_ins: @stand_ins })
  claim every code in codes {
    code.size == 0 or offers(result, @grammar.fields, index, code)
  }

  var stand_ins = List<Text>()
  for at, code in codes {
    invariant identical(self, Builder { ..old self, stand_ins: @stand_ins })
      and stand_ins.size == at
    invariant every done in 0..at {
      index < @grammar.fields.size
        and look_alike(
          @grammar.fields[index + 1..],
          @grammar.fields[index].name,
          codes[done],
          stand_ins[done],
        )
    }

    stand_ins.push(@stand_ins.get(index + 1, index, code))
  }

  Piece.of_codes(codes, stand_ins)
}
