// Why the search may skip a situation that has led nowhere before: two beginnings that agree on all
// that later fields look back at can be finished in just the same ways.

import ./conditions { Condition }
import ./fields { Field }
import ./grammar { Checking }
import ./rules { are_met, is_split, may_end, texts_named }

pub spec fn can_finish(fields: [Field], code: [u8], cuts: [Size], checking: Checking) -> Bool {
  decreases fields.size + 1 - cuts.size

  if cuts.size > fields.size { return cuts[fields.size] == code.size }
  any end: Size {
    may_end(fields, code, cuts, end, checking) and can_finish(fields, code, cuts + [end], checking)
  }
}

pub spec fn looks_at(field: Field, name: Str) -> Bool {
  mentions(field.conditions, name) or match field.content {
    :codes(rows) => any row in rows { mentions(row.conditions, name) }
    :digits(_) => false
    :check(check) => check.over is some(names) and names.has(name)
  }
}

pub spec fn mentions(conditions: [Condition], name: Str) -> Bool {
  any condition in conditions { condition.field == name }
}

// Some field from `index` on looks back at this name.
pub spec fn is_needed(fields: [Field], index: Int, name: Str) -> Bool {
  any later in 0..fields.size { later >= index and looks_at(fields[later], name) }
}

pub spec fn are_alike(fields: [Field], a: [Size], b: [Size]) -> Bool {
  1 <= a.size <= fields.size + 1
    and a.size == b.size
    and a[a.size - 1] == b[a.size - 1]
    and every earlier in 0..a.size - 1 {
      if is_needed(fields, a.size - 1, fields[earlier].name) {
        a[earlier] == b[earlier] and a[earlier + 1] == b[earlier + 1]
      }
    }
}

pub proof fn alike_finish_alike(
  fields: [Field],
  code: [u8],
  a: [Size],
  b: [Size],
  checking: Checking,
) {
  require are_alike(fields, a, b) and can_finish(fields, code, a, checking)
  claim can_finish(fields, code, b, checking)
  decreases fields.size + 1 - a.size

  if a.size <= fields.size {
    prove every end: Size {
      if may_end(fields, code, a, end, checking) and can_finish(fields, code, a + [end], checking) {
        may_end(fields, code, b, end, checking) and can_finish(fields, code, b + [end], checking)
      }
    } by {
      alike_step_alike(fields, code, a, b, end, checking)
      alike_finish_alike(fields, code, a + [end], b + [end], checking)
    }
  }
}

proof fn alike_step_alike(
  fields: [Field],
  code: [u8],
  a: [Size],
  b: [Size],
  end: Size,
  checking: Checking,
) {
  require are_alike(fields, a, b) and may_end(fields, code, a, end, checking)
  claim may_end(fields, code, b, end, checking)

  field = fields[a.size - 1]
  alike_meet_alike(field.conditions, fields, code, a, b)

  // The same rows count after either beginning.
  if field.content is :codes(rows) {
    prove every row in rows {
      are_met(row.conditions, fields, code, a) == are_met(row.conditions, fields, code, b)
    } by {
      alike_meet_alike(row.conditions, fields, code, a, b)
    }
  }

  if field.content is :check(check) {
    if check.over is some(names) { alike_cover_alike(names, fields, code, a, b, a.size - 1) }
  }
}

proof fn alike_meet_alike(
  conditions: [Condition],
  fields: [Field],
  code: [u8],
  a: [Size],
  b: [Size],
) {
  require are_alike(fields, a, b) and a.size <= fields.size
  require every condition in conditions { looks_at(fields[a.size - 1], condition.field) }
  claim are_met(conditions, fields, code, a) == are_met(conditions, fields, code, b)
}

proof fn alike_cover_alike(
  names: [Text],
  fields: [Field],
  code: [u8],
  a: [Size],
  b: [Size],
  count: Int,
) {
  require are_alike(fields, a, b) and 0 <= count < a.size <= fields.size
  require every name in names { looks_at(fields[a.size - 1], name) }
  claim texts_named(names, fields, code, a, count) == texts_named(names, fields, code, b, count)

  if count > 0 { alike_cover_alike(names, fields, code, a, b, count - 1) }
}

// Every beginning of a split can be finished, so one that can't be belongs to no split.
pub proof fn split_can_finish(
  fields: [Field],
  code: [u8],
  split: [Size],
  size: Int,
  checking: Checking,
) {
  require is_split(fields, code, split, checking) and 1 <= size <= split.size
  claim can_finish(fields, code, split[..size], checking)
  decreases split.size - size

  if size < split.size { split_can_finish(fields, code, split, size + 1, checking) }
}
