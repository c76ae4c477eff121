// Looks for the splits of a code, depth first.

import ./grammar { Checking, Grammar }
import ./progress { Progress }

// Two splits are enough to show that a code is ambiguous, so the search stops there.
pub type Search {
  checking: Checking,
  pub readonly splits: List<List<Size>> = [],
  pub readonly progress: Progress = Progress(),
}

pub fn Search.run(grammar: Grammar, code: [u8], checking: Checking) -> Search {
  var search = Search { checking }, cuts: List<Size> = [0]
  search.extend(grammar, code, edit cuts)
  search
}

// Records the splits that begin with these cuts.
fn Search.extend(edit self, grammar: Grammar, code: [u8], edit cuts: List<Size>) {
  @progress.note(grammar, code, cuts)
  index = cuts.size - 1
  if index == grammar.fields.size {
    if cuts[index] == code.size { @splits.push(cuts) }
    return
  }

  for end in grammar.ends(code, cuts, @checking) {
    cuts.push(end)
    @extend(grammar, code, edit cuts)
    _ = cuts.pop()
    if @splits.size == 2 { return }
  }
}
