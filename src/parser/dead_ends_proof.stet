// Why the search may skip a situation that has led nowhere before: two beginnings that agree on all
// that later fields look back at can go on in just the same ways.

import ../description/conditions { Condition, mentions }
import ../description/fields { Field }
import ../spec/rules { are_met, is_beginning, may_end, texts_named }
import ./grammar { Checking }

// These cuts can be continued until there are `count`, with the last one at `position`.
pub spec fn can_reach(
  fields: [Field],
  code: [u8],
  cuts: [Size],
  count: Int,
  position: Int,
  checking: Checking,
) -> Bool {
  decreases count - cuts.size

  if cuts.size >= count {
    return cuts.size == count >= 1 and cuts[count - 1] == position
  }

  any end: Size {
    may_end(fields, code, cuts, end, checking)
      and can_reach(fields, code, cuts + [end], count, position, checking)
  }
}

pub spec fn can_finish(fields: [Field], code: [u8], cuts: [Size], checking: Checking) -> Bool {
  can_reach(fields, code, cuts, fields.size + 1, code.size, checking)
}

// However these cuts are continued, they don't pass `limit`.
pub spec fn stays_within(
  fields: [Field],
  code: [u8],
  cuts: [Size],
  limit: Int,
  checking: Checking,
) -> Bool {
  every count: Size {
    every position: Size {
      if can_reach(fields, code, cuts, count, position, checking) { position <= limit }
    }
  }
}

pub spec fn looks_at(field: Field, name: Str) -> Bool {
  mentions(field.conditions, name) or match field.content {
    :codes(rows) => any row in rows { mentions(row.conditions, name) }
    :digits(_) | :characters(_, _) => false
    :check(check) => check.over is some(names) and names.has(name)
  }
}

// Some field from `index` on looks back at this name.
pub spec fn is_needed(fields: [Field], index: Int, name: Str) -> Bool {
  any later in 0..fields.size { later >= index and looks_at(fields[later], name) }
}

pub spec fn are_alike(fields: [Field], a: [Size], b: [Size]) -> Bool {
  1 <= a.size <= fields.size + 1
    and a.size == b.size
    and a[a.size - 1] == b[a.size - 1]
    and every earlier in 0..a.size - 1 {
      if is_needed(fields, a.size - 1, fields[earlier].name) {
        a[earlier] == b[earlier] and a[earlier + 1] == b[earlier + 1]
      }
    }
}

pub proof fn alike_reach_alike(
  fields: [Field],
  code: [u8],
  a: [Size],
  b: [Size],
  count: Int,
  position: Int,
  checking: Checking,
) {
  require are_alike(fields, a, b) and can_reach(fields, code, a, count, position, checking)
  claim can_reach(fields, code, b, count, position, checking)
  decreases count - a.size

  if a.size < count {
    prove every end: Size {
      if may_end(fields, code, a, end, checking)
          and can_reach(fields, code, a + [end], count, position, checking) {
        may_end(fields, code, b, end, checking)
          and can_reach(fields, code, b + [end], count, position, checking)
      }
    } by {
      alike_step_alike(fields, code, a, b, end, checking)
      alike_reach_alike(fields, code, a + [end], b + [end], count, position, checking)
    }
  }
}

proof fn alike_step_alike(
  fields: [Field],
  code: [u8],
  a: [Size],
  b: [Size],
  end: Size,
  checking: Checking,
) {
  require are_alike(fields, a, b) and may_end(fields, code, a, end, checking)
  claim may_end(fields, code, b, end, checking)

  field = fields[a.size - 1]
  alike_meet_alike(field.conditions, fields, code, a, b)

  // The same rows count after either beginning.
  if field.content is :codes(rows) {
    prove every row in rows {
      are_met(row.conditions, fields, code, a) == are_met(row.conditions, fields, code, b)
    } by {
      alike_meet_alike(row.conditions, fields, code, a, b)
    }
  }

  if field.content is :check(check) {
    if check.over is some(names) { alike_cover_alike(names, fields, code, a, b, a.size - 1) }
  }
}

proof fn alike_meet_alike(
  conditions: [Condition],
  fields: [Field],
  code: [u8],
  a: [Size],
  b: [Size],
) {
  require are_alike(fields, a, b) and a.size <= fields.size
  require every condition in conditions { looks_at(fields[a.size - 1], condition.field) }
  claim are_met(conditions, fields, code, a) == are_met(conditions, fields, code, b)
}

proof fn alike_cover_alike(
  names: [Text],
  fields: [Field],
  code: [u8],
  a: [Size],
  b: [Size],
  count: Int,
) {
  require are_alike(fields, a, b) and 0 <= count < a.size <= fields.size
  require every name in names { looks_at(fields[a.size - 1], name) }
  claim texts_named(names, fields, code, a, count) == texts_named(names, fields, code, b, count)

  if count > 0 { alike_cover_alike(names, fields, code, a, b, count - 1) }
}

// A beginning can be reached from each shorter one that it starts with.
pub proof fn beginning_is_reached(
  fields: [Field],
  code: [u8],
  cuts: [Size],
  size: Int,
  checking: Checking,
) {
  require is_beginning(fields, code, cuts, checking) and 1 <= size <= cuts.size
  claim can_reach(fields, code, cuts[..size], cuts.size, cuts[cuts.size - 1], checking)
  decreases cuts.size - size

  if size < cuts.size { beginning_is_reached(fields, code, cuts, size + 1, checking) }
}
