// Rules about more than one call. Nothing calls these functions: their claims are the point.

import ./runcode { Scheme }

// An owner who has had a clean audit never meets an ambiguous code.
pub fn clean_audit_can_be_trusted(scheme: Scheme, code: Str) -> Bool {
  claim result

  is_clean = scheme.audit() is none
  is_ambiguous = scheme.parse(code) is :ambiguous(_, _)
  not (is_clean and is_ambiguous)
}
