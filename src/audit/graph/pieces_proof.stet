// Paths through one field's piece of the audit's graph. Nothing here runs.

import ../../description/fields { Run }
import ./number_graph { Arc }
import ./number_graph_proof { has_arc, leads_to }
import ./pieces { Edge, Target }

pub spec fn has_edge(nodes: [List<Edge>], from: Size, byte: u8, to: Target) -> Bool {
  from < nodes.size and any edge in nodes[from] { edge.span.has(byte) and edge.target == to }
}

// The text leads from the start of the field to this target.
pub spec fn spells(nodes: [List<Edge>], text: [u8], to: Target) -> Bool {
  if text.size == 0 { return to == :node(0) }
  any middle: Size {
    has_edge(nodes, middle, text[text.size - 1], to)
      and spells(nodes, text[..text.size - 1], :node(middle))
  }
}

// The graph has lost no edge.
pub spec fn keeps_paths(before: [List<Edge>], after: [List<Edge>]) -> Bool {
  before.size <= after.size and every at, edges in before {
    every edge in edges { after[at].has(edge) }
  }
}

pub proof fn still_spells(before: [List<Edge>], after: [List<Edge>], text: [u8], to: Target) {
  about keeps_paths(before, after), spells(before, text, to)

  require keeps_paths(before, after) and spells(before, text, to)

  claim spells(after, text, to)

  decreases text.size

  if text.size > 0 {
    prove every middle: Size {
      if spells(before, text[..text.size - 1], :node(middle)) {
        spells(after, text[..text.size - 1], :node(middle))
      }
    } by {
      still_spells(before, after, text[..text.size - 1], :node(middle))
    }
  }
}

// Node n comes after n characters. If the run may be longer than that, the last node is a loop.
pub spec fn is_run(nodes: [List<Edge>], alphabet: [u8], run: Run) -> Bool {
  1 <= run.shortest <= nodes.size <= 1 << 56 and every node in 0..nodes.size {
    every byte in alphabet {
      (node + 1 < run.shortest or has_edge(nodes, node, byte, :ending(0)))
        and if node + 1 < nodes.size or nodes.size < run.longest {
          has_edge(nodes, node, byte, :node(min(node + 1, nodes.size - 1)))
        } else {
          true
        }
    }
  }
}

pub proof fn run_spells(nodes: [List<Edge>], alphabet: [u8], run: Run, text: [u8]) {
  require is_run(nodes, alphabet, run) and every byte in text { alphabet.has(byte) }
  claim if text.size < run.longest { spells(nodes, text, :node(min(text.size, nodes.size - 1))) }
  claim if run.shortest <= text.size <= run.longest { spells(nodes, text, :ending(0)) }
  decreases text.size

  if text.size > 0 { run_spells(nodes, alphabet, run, text[..text.size - 1]) }
}

// `targets` has what each of a number graph's stages became.
pub spec fn copies_arc(nodes: [List<Edge>], arc: Arc, targets: [Target]) -> Bool {
  arc.from < targets.size
    and arc.to < targets.size
    and targets[arc.from] == :node(arc.from)
    and every byte: u8 {
      if arc.low <= byte <= arc.high { has_edge(nodes, arc.from, byte, targets[arc.to]) }
    }
}

pub proof fn copy_spells(
  nodes: [List<Edge>],
  arcs: [Arc],
  targets: [Target],
  text: [u8],
  to: Size,
) {
  require every arc in arcs { copies_arc(nodes, arc, targets) }
  require to < targets.size and leads_to(arcs, text, to) and text.size > 0
  claim spells(nodes, text, targets[to])
  decreases text.size

  prove every from: Size {
    if has_arc(arcs, from, text[text.size - 1], to)
        and leads_to(arcs, text[..text.size - 1], from) {
      spells(nodes, text, targets[to])
    }
  } by {
    if text.size > 1 {
      copy_spells(nodes, arcs, targets, text[..text.size - 1], from)
    }
  }
}
