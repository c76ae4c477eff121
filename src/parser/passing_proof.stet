// Why the search may pass over the fields of other branches all at once. Nothing here runs.

import ../description/fields { Field }
import ../spec/rules { are_met, is_beginning, is_split }
import ./dead_ends_proof { can_finish, can_reach, stays_within }
import ./grammar { Checking }

// The next field's conditions hold, or there's no next field.
pub spec fn is_open(fields: [Field], code: [u8], cuts: [Size]) -> Bool {
  field = fields.get(cuts.size - 1) else return true
  are_met(field.conditions, fields, code, cuts)
}

// The longer cuts only add fields that are left out because their conditions don't hold.
pub spec fn passes_over(fields: [Field], code: [u8], cuts: [Size], longer: [Size]) -> Bool {
  1 <= cuts.size <= longer.size <= fields.size + 1
    and cuts.is_prefix_of(longer)
    and every next in cuts.size..longer.size {
      longer[next] == cuts[cuts.size - 1]
        and not are_met(fields[next - 1].conditions, fields, code, cuts)
    }
}

// A field that's left out looks the same as one that hasn't been read.
pub proof fn same_conditions_hold(fields: [Field], code: [u8], cuts: [Size], longer: [Size]) {
  require passes_over(fields, code, cuts, longer)
  claim every field in fields {
    are_met(field.conditions, fields, code, longer) == are_met(field.conditions, fields, code, cuts)
  }
}

// There's no other way to go on.
pub proof fn passing_loses_nothing(
  fields: [Field],
  code: [u8],
  cuts: [Size],
  longer: [Size],
  checking: Checking,
) {
  require passes_over(fields, code, cuts, longer) and is_beginning(fields, code, cuts, checking)
  claim is_beginning(fields, code, longer, checking)
  claim every split: List<Size> {
    if is_split(fields, code, split, checking) and cuts.is_prefix_of(split) {
      longer.is_prefix_of(split)
    }
  }

  claim if can_finish(fields, code, cuts, checking) { can_finish(fields, code, longer, checking) }
  claim every limit: Size {
    if stays_within(fields, code, longer, limit, checking) {
      stays_within(fields, code, cuts, limit, checking)
    }
  }

  decreases longer.size

  if longer.size > cuts.size {
    before = longer[..longer.size - 1]
    passing_loses_nothing(fields, code, cuts, before, checking)
    same_conditions_hold(fields, code, cuts, before)

    prove can_reach(fields, code, longer, longer.size, cuts[cuts.size - 1], checking)
  }
}
