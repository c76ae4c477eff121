// Looks for the splits of a code, depth first.

import ./grammar { Checking, Grammar, Situation }
import ./progress { Progress }

// Two splits are enough to show that a code is ambiguous, so the search stops there.
pub type Search {
  checking: Checking,
  // Without these, a row of optional fields would take exponential time.
  dead_ends: Set<Situation> = Set(),
  pub readonly splits: List<List<Size>> = [],
  pub readonly progress: Progress = Progress(),
}

pub fn Search.run(grammar: Grammar, code: [u8], checking: Checking) -> Search {
  var search = Search { checking }, cuts: List<Size> = [0]
  _ = search.extend(grammar, code, edit cuts)
  search
}

// Records the splits that begin with these cuts, and returns true if there are any.
fn Search.extend(edit self, grammar: Grammar, code: [u8], edit cuts: List<Size>) -> Bool {
  if not @dead_ends.is_empty() and @dead_ends.has(grammar.situation(cuts)) { return false }

  @progress.note(grammar, code, cuts)
  index = cuts.size - 1
  if index == grammar.fields.size {
    if cuts[index] == code.size { @splits.push(cuts) }
    return cuts[index] == code.size
  }

  var has_split = false
  for end in grammar.ends(code, cuts, @checking) {
    cuts.push(end)
    if @extend(grammar, code, edit cuts) { has_split = true }
    _ = cuts.pop()
    if @splits.size == 2 { return true }
  }

  if not has_split { @dead_ends.add(grammar.situation(cuts)) }
  has_split
}
