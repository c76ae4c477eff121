// Spells out what one field may hold, as a graph whose edges each take one byte. A piece knows
// nothing of the fields before it, so it can serve for all that they might have held.

import ../../description/conditions { any_text }
import ../../description/fields { Run }
import ./number_graph { NumberGraph, has_far_limit }
import ./number_graph_proof { leads_to }
import ./pieces_proof { copy_spells, has_edge, keeps_paths, run_spells, spells }

// An edge leads further into the field, or to one of its endings.
pub type Target = node(Size) | ending(Size)

// The bytes from `low` to `high`.
pub data Span { low: u8, high: u8 }

pub fn Span.of(byte: u8) -> Span { Span { low: byte, high: byte } }

// Returns the least byte that's in both spans. It stands for them all, since they lead the same
// way.
pub fn Span.common_byte(self, other: Span) -> u8? {
  byte = max(@low, other.low)
  if byte <= min(@high, other.high) { byte } else { none }
}

pub spec fn Span.has(self, byte: u8) -> Bool { @low <= byte <= @high }

pub spec fn Span.overlaps(self, other: Span) -> Bool {
  max(@low, other.low) <= min(@high, other.high)
}

// Takes any byte of its span. None leads back to the start, where a field may be left out.
pub data Edge { span: Span, target: Target } where target != :node(0)

// The field starts at node 0. Each ending has a text that stands for all those that lead to it.
pub data Piece { nodes: List<List<Edge>>, endings: List<Text>, is_table: Bool = false }

// The text leads to an ending that has this stand-in.
pub spec fn Piece.takes(self, text: [u8], stand_in: [u8]) -> Bool {
  any at in 0..@endings.size {
    @endings[at].bytes == stand_in and spells(@nodes, text, :ending(at))
  }
}

// Codes that begin alike share their nodes, as in a trie.
pub fn Piece.of_codes(codes: [Str], stand_ins: [Text]) -> Piece {
  require codes.size == stand_ins.size
  claim every at, code in codes { code.size == 0 or result.takes(code, stand_ins[at]) }

  var piece = Piece { nodes: [[]], endings: [], is_table: true }
  var endings = Map<Text, Size>(), children = Map<(Size, u8), Size>()
  for at, code in codes {
    invariant every text, ending in endings { piece.endings.get(ending) == text }

    ending = endings.get_or_insert(stand_ins[at], piece.endings.size)
    if ending == piece.endings.size { piece.endings.push(stand_ins[at]) }
    add_code(edit piece.nodes, edit children, code, ending)
  }

  piece
}

fn add_code(
  edit nodes: List<List<Edge>>,
  edit children: Map<(Size, u8), Size>,
  code: [u8],
  ending: Size,
) {
  proved require are_children(children, nodes)
  claim are_children(children, nodes) and keeps_paths(old nodes, nodes)
  claim code.size == 0 or spells(nodes, code, :ending(ending))

  last = code.last() else return
  var node: Size = 0
  for at, byte in code[..code.size - 1] {
    invariant spells(nodes, code[..at], :node(node))

    node = child_of(edit nodes, edit children, node, byte)
  }

  add_edge(edit nodes, node, Edge { span: Span.of(last), target: :ending(ending) })
}

fn child_of(
  edit nodes: List<List<Edge>>,
  edit children: Map<(Size, u8), Size>,
  node: Size,
  byte: u8,
) -> Size {
  proved require are_children(children, nodes)
  claim are_children(children, nodes) and keeps_paths(old nodes, nodes)
  claim has_edge(nodes, node, byte, :node(result))

  child = children.get_or_insert((node, byte), nodes.size)
  if child == nodes.size {
    nodes.push([])
    add_edge(edit nodes, node, Edge { span: Span.of(byte), target: :node(child) })
  }

  child
}

spec fn are_children(children: Map<(Size, u8), Size>, nodes: [List<Edge>]) -> Bool {
  every key, child in children {
    child < nodes.size and has_edge(nodes, key.0, key.1, :node(child))
  }
}

fn add_edge(edit nodes: List<List<Edge>>, from: Size, edge: Edge) {
  claim keeps_paths(old nodes, nodes)
  claim every byte: u8 {
    if edge.span.has(byte) { has_edge(nodes, from, byte, edge.target) }
  }

  nodes[from].push(edge)
}

// A run whose limit is far off ends in a loop.
pub fn Piece.of_run(alphabet: [u8], run: Run, horizon: Size) -> Piece {
  require 1 <= run.shortest <= run.longest
  claim every text: List<u8> {
    if run.shortest <= text.size <= run.longest and every byte in text { alphabet.has(byte) } {
      result.takes(text, any_text)
    }
  } by {
    run_spells(result.nodes, alphabet, run, text)
  }

  spans = spans_of(alphabet)
  count = if has_far_limit(run, horizon) { run.shortest + 1 } else { run.longest }
  nodes = List.filled_by(count, node => {
    var edges = List<Edge>()
    if node + 1 >= run.shortest { add_spans(edit edges, spans, :ending(0)) }
    if node + 1 < count or count < run.longest {
      add_spans(edit edges, spans, :node(min(node + 1, count - 1)))
    }

    edges
  })

  Piece { nodes, endings: [any_text] }
}

fn spans_of(alphabet: [u8]) -> List<Span> {
  claim every byte in alphabet { is_spanned(result, byte) }

  var spans = List<Span>()
  sorted = alphabet.sorted()
  for at, byte in sorted {
    invariant every done in sorted[..at] { is_spanned(spans, done) }
    invariant if spans.last() is some(span) { at > 0 and span.low <= span.high == sorted[at - 1] }

    if spans.last() is some(last) and byte - last.high <= 1 {
      spans[spans.size - 1].high = byte
    } else {
      spans.push(Span.of(byte))
    }
  }

  spans
}

spec fn is_spanned(spans: [Span], byte: u8) -> Bool {
  any span in spans { span.has(byte) }
}

fn add_spans(edit edges: List<Edge>, spans: [Span], target: Target) {
  claim (old edges).is_prefix_of(edges)
  claim every byte: u8 {
    if is_spanned(spans, byte) {
      any edge in edges { edge.span.has(byte) and edge.target == target }
    }
  }

  for span in spans { edges.push(Edge { span, target }) }
}

// Each of the graph's stages becomes a node, or an ending if the run is over there.
pub fn Piece.of_numbers(numbers: NumberGraph) -> Piece {
  claim every text: List<u8> {
    every to, stage in numbers.stages {
      if text.size > 0 and leads_to(numbers.arcs, text, to) and stage.most == 0 {
        result.takes(text, signed_decimal(stage.number))
      }
    }
  }

  var targets = List<Target>(), endings = List<Text>()
  for at, stage in numbers.stages {
    invariant targets.size == at and every done, target in targets {
      if numbers.stages[done].most == 0 {
        target is :ending(ending)
          and ending < endings.size
          and endings[ending].bytes == signed_decimal(numbers.stages[done].number)
      } else {
        target == :node(done)
      }
    }

    if stage.ending() is some(text) {
      targets.push(:ending(endings.size))
      endings.push(text)
    } else {
      targets.push(:node(at))
    }
  }

  var nodes = List.filled(targets.size, List<Edge>())
  for arc in numbers.arcs {
    if targets[arc.from] != :node(arc.from) { panic("no arc follows an ending") }
    span = Span { low: arc.low, high: arc.high }
    add_edge(edit nodes, arc.from, Edge { span, target: targets[arc.to] })
  }

  prove every text: List<u8> {
    every to, target in targets {
      if text.size > 0 and leads_to(numbers.arcs, text, to) { spells(nodes, text, target) }
    }
  } by {
    copy_spells(nodes, numbers.arcs, targets, text, to)
  }

  Piece { nodes, endings }
}

pub fn Piece.of_symbols(symbols: [u8]) -> Piece {
  claim every symbol in symbols { result.takes([symbol], any_text) }

  edges = symbols.map(symbol => Edge { span: Span.of(symbol), target: :ending(0) })
  Piece { nodes: [edges], endings: [any_text] }
}
