// Looks for the splits of a code, depth first.

import ../description/fields { Field }
import ../spec/rules { is_beginning, is_split }
import ./dead_ends_proof {
  alike_reach_alike, beginning_is_reached, can_finish, can_reach, stays_within,
}
import ./grammar { Checking, Grammar, Situation, one_situation_is_alike }
import ./passing_proof { is_open, passing_loses_nothing }
import ./progress { Progress }

// Two splits are enough to show that a code is ambiguous, so the search stops there.
pub type Search {
  checking: Checking,
  // Without these, a row of optional fields would take exponential time.
  dead_ends: Set<Situation> = Set(),
  pub readonly splits: List<List<Size>> = [],
  pub readonly progress: Progress = Progress(),
}

pub fn Search.run(grammar: Grammar, code: [u8], checking: Checking) -> Search {
  claim every split in result.splits { is_split(grammar.fields, code, split, checking) }
  claim result.splits.size <= 2
  claim if result.splits.size == 2 {
    result.splits[0] != result.splits[1]
  } else {
    every split: List<Size> {
      if is_split(grammar.fields, code, split, checking) { result.splits.has(split) }
    }
  }

  claim every furthest in result.progress.beginnings {
    is_beginning(grammar.fields, code, furthest, checking)
  }

  claim result.splits.size == 2 or every other: List<Size> {
    if is_beginning(grammar.fields, code, other, checking) {
      other[other.size - 1] <= result.progress.position
    }
  }

  var search = Search { checking }, cuts: List<Size> = [0]
  _ = search.extend(grammar, code, edit cuts)
  prove every other: List<Size> {
    if search.splits.size < 2 and is_beginning(grammar.fields, code, other, checking) {
      other[other.size - 1] <= search.progress.position
    }
  } by {
    beginning_is_reached(grammar.fields, code, other, 1, checking)
  }

  search
}

// Records the splits that begin with these cuts, and returns true if there are any.
fn Search.extend(edit self, grammar: Grammar, code: [u8], edit cuts: List<Size>) -> Bool {
  require 1 <= cuts.size <= grammar.fields.size + 1
  proved require is_beginning(grammar.fields, code, cuts, @checking)
  proved require @is_sound(grammar, code) and @splits.size < 2
  claim cuts == old cuts and @checking == old @checking
  claim @is_sound(grammar, code) and (old @splits).is_prefix_of(@splits)
  claim result or @splits.size < 2
  claim if not result { not can_finish(grammar.fields, code, cuts, @checking) }
  claim @splits.size == 2 or @has_all_from(grammar, code, cuts)
  claim @progress.position >= old @progress.position
  claim @splits.size == 2 or stays_within(grammar.fields, code, cuts, @progress.position, @checking)
  decreases (grammar.fields.size + 1 - cuts.size, 1)

  if @is_known_dead_end(grammar, code, cuts) { return false }

  size = cuts.size
  grammar.pass_over(code, edit cuts)
  proof passing_loses_nothing(grammar.fields, code, old cuts, cuts, @checking)
  has_passed = cuts.size > size
  has_split = not (has_passed and @is_known_dead_end(grammar, code, cuts))
    and @read_next_field(grammar, code, edit cuts)
  cuts.truncate(size)
  if has_passed and not has_split { @note_dead_end(grammar, code, cuts) }
  has_split
}

// Does the same once the next field's conditions are known to hold, by trying each of its ends.
// It's inline so that each field takes only one frame of the stack.
// allow(deep-input): it goes one level deeper for each field of the scheme, whatever the code is.
inline fn Search.read_next_field(
  edit self,
  grammar: Grammar,
  code: [u8],
  edit cuts: List<Size>,
) -> Bool {
  require 1 <= cuts.size <= grammar.fields.size + 1
  proved require is_beginning(grammar.fields, code, cuts, @checking)
  proved require is_open(grammar.fields, code, cuts)
  proved require @is_sound(grammar, code) and @splits.size < 2
  claim cuts == old cuts and @checking == old @checking
  claim @is_sound(grammar, code) and (old @splits).is_prefix_of(@splits)
  claim result or @splits.size < 2
  claim if not result { not can_finish(grammar.fields, code, cuts, @checking) }
  claim @splits.size == 2 or @has_all_from(grammar, code, cuts)
  claim @progress.position >= old @progress.position
  claim @splits.size == 2 or stays_within(grammar.fields, code, cuts, @progress.position, @checking)
  decreases (grammar.fields.size + 1 - cuts.size, 0)

  index = cuts.size - 1
  @progress.note(cuts)
  if index == grammar.fields.size {
    if cuts[index] == code.size { @splits.push_unique(cuts) }
    return cuts[index] == code.size
  }

  var has_split = false
  ends = grammar.ends(code, cuts, @checking)
  for at, end in ends {
    invariant cuts == old cuts and @checking == old @checking
    invariant every tried in ends[..at] { @has_all_from(grammar, code, cuts + [tried]) }
    invariant @progress.position >= max(cuts[index], old @progress.position)
    invariant every tried in ends[..at] {
      stays_within(grammar.fields, code, cuts + [tried], @progress.position, @checking)
    }

    invariant has_split or every tried in ends[..at] {
      not can_finish(grammar.fields, code, cuts + [tried], @checking)
    }

    cuts.push(end)
    if @extend(grammar, code, edit cuts) { has_split = true }
    _ = cuts.pop()
    if @splits.size == 2 { return true }
  }

  prove every split: List<Size> {
    if is_split(grammar.fields, code, split, @checking) and cuts.is_prefix_of(split) {
      @splits.has(split)
    }
  } by {
    prove ends.has(split[cuts.size])
  }

  prove stays_within(grammar.fields, code, cuts, @progress.position, @checking)
  if not has_split { @note_dead_end(grammar, code, cuts) }
  has_split
}

inline fn Search.is_known_dead_end(self, grammar: Grammar, code: [u8], cuts: [Size]) -> Bool {
  proved require @is_sound(grammar, code)
  claim if result {
    is_stuck(grammar.fields, code, cuts, @progress.position, @checking)
  }

  claim if result { @has_all_from(grammar, code, cuts) }

  if @dead_ends.is_empty() or not @dead_ends.has(grammar.situation(cuts)) { return false }

  prove every split: List<Size> {
    if is_split(grammar.fields, code, split, @checking) { not cuts.is_prefix_of(split) }
  } by {
    beginning_is_reached(grammar.fields, code, split, cuts.size, @checking)
  }

  true
}

fn Search.note_dead_end(edit self, grammar: Grammar, code: [u8], cuts: [Size]) {
  proved require @is_sound(grammar, code)
  proved require is_stuck(grammar.fields, code, cuts, @progress.position, @checking)
  claim @is_sound(grammar, code)

  situation = grammar.situation(cuts)
  proof leads_nowhere(grammar, code, situation, cuts, @progress.position, @checking)
  @dead_ends.add(situation)
}

// All that it has recorded is true.
spec fn Search.is_sound(self, grammar: Grammar, code: [u8]) -> Bool {
  (@splits.size < 2 or (@splits.size == 2 and @splits[0] != @splits[1]))
    and (every split in @splits { is_split(grammar.fields, code, split, @checking) })
    and (every cuts in @progress.beginnings { is_beginning(grammar.fields, code, cuts, @checking) })
    and every situation in @dead_ends {
      is_dead_end(grammar, code, situation, @progress.position, @checking)
    }
}

spec fn Search.has_all_from(self, grammar: Grammar, code: [u8], cuts: [Size]) -> Bool {
  every split: List<Size> {
    if is_split(grammar.fields, code, split, @checking) and cuts.is_prefix_of(split) {
      @splits.has(split)
    }
  }
}

// No beginning in this situation can be finished, or get past `limit`.
spec fn is_dead_end(
  grammar: Grammar,
  code: [u8],
  situation: Situation,
  limit: Int,
  checking: Checking,
) -> Bool {
  every cuts: List<Size> {
    if grammar.is_in(situation, cuts) { is_stuck(grammar.fields, code, cuts, limit, checking) }
  }
}

spec fn is_stuck(
  fields: [Field],
  code: [u8],
  cuts: [Size],
  limit: Int,
  checking: Checking,
) -> Bool {
  not can_finish(fields, code, cuts, checking) and stays_within(fields, code, cuts, limit, checking)
}

proof fn leads_nowhere(
  grammar: Grammar,
  code: [u8],
  situation: Situation,
  cuts: [Size],
  limit: Int,
  checking: Checking,
) {
  require grammar.is_in(situation, cuts) and is_stuck(grammar.fields, code, cuts, limit, checking)
  claim is_dead_end(grammar, code, situation, limit, checking)

  prove every other: List<Size> {
    if grammar.is_in(situation, other) { is_stuck(grammar.fields, code, other, limit, checking) }
  } by {
    // Wherever another beginning in this situation can go, so can this one.
    one_situation_is_alike(grammar, situation, other, cuts)
    prove every count: Size {
      every position: Size {
        if can_reach(grammar.fields, code, other, count, position, checking) {
          can_reach(grammar.fields, code, cuts, count, position, checking)
        }
      }
    } by {
      alike_reach_alike(grammar.fields, code, other, cuts, count, position, checking)
    }
  }
}
