// Why no code could ever meet the conditions that a scheme is refused for.

import ../spec/rules { are_met, is_beginning }
import ../spec/well_formed { can_answer, is_well_formed }
import ./clashes { Clash, allow, clash_over, is_found, rule_out }
import ./conditions { Condition, any_text, mentions }
import ./earlier { Earlier, EarlierFields, describe_fields }
import ./fields { Field, has_condition }

// The field at `index`, or its row, really has this clash. A row is named as in `written`.
pub spec fn is_real_clash(clash: Clash, fields: [Field], written: [Field], index: Int) -> Bool {
  if not (0 <= index < fields.size and index < written.size) { return false }
  code = clash.row else return never_hold(fields[index].conditions, clash.earlier, fields, index)
  fields[index].content is :codes(rows) and any at, row in rows {
    written[index].rows().get(at)?.code == code
      and never_hold(row.conditions, clash.earlier, fields, index)
  }
}

// The conditions clash over the named field, and no code that gets as far as `index` meets them.
pub spec fn never_hold(conditions: [Condition], name: Str, fields: [Field], index: Int) -> Bool {
  opaque

  0 <= index < fields.size
    and (any earlier in 0..index {
      fields[earlier].name == name and clash_over(conditions, fields[earlier])
    })
    and every code: List<u8> {
      every cuts: List<Size> {
        if cuts.size == index + 1 and is_beginning(fields, code, cuts, :aside) {
          not are_met(conditions, fields, code, cuts)
        }
      }
    }
}

proof fn ruled_out_never_hold(
  conditions: [Condition],
  known: Earlier,
  fields: [Field],
  earlier: Size,
  index: Size,
) {
  require earlier < index < fields.size and is_well_formed(fields[..index + 1])
  require every condition in conditions { has_condition(fields[index], condition) }
  require known.describes(fields[earlier]) and mentions(conditions, fields[earlier].name)
  require every text: List<u8> {
    not (known.has(text) and allow(conditions, fields[earlier].name, text))
  }

  claim never_hold(conditions, fields[earlier].name, fields, index)

  // No condition can tell one text of a run of an alphabet, or of a check, from another.
  if known.texts is :all_alike {
    prove not allow(conditions, fields[earlier].name, any_text)
    prove every condition in conditions {
      if condition.field == fields[earlier].name { can_answer(fields[earlier], condition) }
    }
  }

  // The record stands for all that the field could be, and in any code it's one of those texts.
  prove clash_over(conditions, fields[earlier])
}

pub proof fn found_clash_is_real(
  clash: Clash,
  earlier: EarlierFields,
  fields: [Field],
  written: [Field],
  index: Size,
) {
  require index < fields.size and is_well_formed(fields[..index + 1])
  require index < written.size and is_found(clash, fields[index], written[index], earlier)
  require describe_fields(earlier, fields, index)
  claim is_real_clash(clash, fields, written, index)

  known = earlier[clash.earlier]
  if clash.row is none {
    ruled_out_never_hold(fields[index].conditions, known, fields, known.index, index)
  } else if fields[index].content is :codes(rows) {
    prove every row in rows {
      if rule_out(row.conditions, clash.earlier, earlier) {
        never_hold(row.conditions, clash.earlier, fields, index)
      }
    } by {
      ruled_out_never_hold(row.conditions, known, fields, known.index, index)
    }
  }
}
