// A scheme as a graph whose paths are the splits of its codes. A state is the start of a field, and
// its piece spells out what the field may hold, a byte at a time.

import ./automaton_proof { Split, can_read, each_first_step, goes_on, owns }
import ./pieces { Piece, Span, Target }

// The start of the field with this index, or else the end of the code.
pub data State {
  field: Size,
  // What the field may hold here, and the state that follows each of that piece's endings.
  piece: Size? = none,
  exits: List<Size> = [],
  // Where to go if the field is left out.
  skip: Size? = none,
  is_end: Bool = false,
}

// A state, and a node of its piece. The audit keeps millions of these, so they're small.
pub data Spot { state: u32, node: u32 }

// Gives any byte of its span to the field with this index.
pub data Move { span: Span, field: u32, to: Spot }

pub data Automaton { states: List<State>, pieces: List<Piece> }

// From this spot, the graph can read the split's code from `at` on, just as the split does.
pub spec fn Automaton.reads(self, spot: Spot, split: Split, at: Int) -> Bool {
  can_read(self, spot.state, :node(spot.node), split, at)
}

// It can do so by way of one of these moves.
pub spec fn Automaton.goes_on_by(self, moves: [Move], split: Split, at: Int) -> Bool {
  any move in moves {
    0 <= at < split.code.size
      and move.span.has(split.code[at])
      and owns(split.cuts, move.field, at)
      and @reads(move.to, split, at + 1)
  }
}

// Whatever can be read from this spot, and isn't at its end, goes on by one of these moves.
pub spec fn Automaton.lists_moves(self, moves: [Move], spot: Spot) -> Bool {
  every split: Split {
    every at in 0..split.code.size {
      if @reads(spot, split, at) { @goes_on_by(moves, split, at) }
    }
  }
}

// Lists the moves that can be made next, including those beyond fields that can be left out.
pub fn Automaton.list_moves(self, spot: Spot, edit moves: List<Move>) {
  claim @lists_moves(moves, spot)

  moves.clear()
  var at = spot
  loop {
    invariant every split: Split {
      every done in 0..split.code.size {
        if @reads(spot, split, done) { @goes_on_by(moves, split, done) or @reads(at, split, done) }
      }
    }

    // A path from here takes one of its edges, or skips the field.
    proof each_first_step(self, at.state, at.node)
    @add_moves(edit moves, at)
    next = @skip_from(at) else return
    at = Spot { state: u32(next), node: 0 }
  }
}

fn Automaton.add_moves(self, edit moves: List<Move>, spot: Spot) {
  claim (old moves).is_prefix_of(moves)
  claim every split: Split {
    every at: Size {
      if goes_on(self, spot.state, spot.node, split, at) { @goes_on_by(moves, split, at) }
    }
  }

  state = @states[spot.state]
  piece = state.piece else return
  for edge in @pieces[piece].nodes[spot.node] {
    moves.push(Move {
      span: edge.span,
      field: u32(state.field),
      to: @spot_at(spot.state, edge.target),
    })
  }
}

// A field can only be left out at its start.
pub fn Automaton.skip_from(self, spot: Spot) -> Size? {
  if spot.node == 0 { @states[spot.state].skip } else { none }
}

pub fn Automaton.can_end(self, spot: Spot) -> Bool {
  claim every split: Split {
    if @reads(spot, split, split.code.size) { result }
  }

  if spot.node > 0 { return false }
  var at: Size = spot.state
  while @states[at].skip is some(next) { at = next }
  @states[at].is_end
}

// Returns where an edge of this state's piece leads.
pub fn Automaton.spot_at(self, state: u32, target: Target) -> Spot {
  claim every split: Split {
    every at: Size {
      if can_read(self, state, target, split, at) { @reads(result, split, at) }
    }
  }

  match target {
    :node(node) => Spot { state, node: u32(node) }
    :ending(ending) => Spot { state: u32(@states[state].exits[ending]), node: 0 }
  }
}
