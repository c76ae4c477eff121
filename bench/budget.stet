// What each large job may cost, and the helpers that they share.

import runcode { Ambiguity, Condition, Field, Scheme }
import tasks

pub fn in_budget(
  title: Str,
  work: fn() -> Bool,
  memory: Int = Size.max_items(),
  cpu: Duration = 5s,
) {
  start = Clock.monotonic()
  is_right = tasks.isolated(tasks.Limits { cpu: :total(cpu), memory }, work) catch stop {
    panic("{title}: {stop}")
  }

  if not is_right { panic("wrong answer: {title}") }
  Console.print("{title}: {(Clock.monotonic() - start).ms()} ms")
}

pub fn audit_in_budget(
  title: Str,
  fields: [Field],
  is_right: fn(Ambiguity?) -> Bool,
  ignore_case: Bool = false,
) {
  scheme = scheme_of(fields, ignore_case)
  in_budget("audit {title}", () => is_right(scheme.audit()), memory: 500_000_000)
}

pub fn scheme_of(fields: [Field], ignore_case: Bool = false) -> Scheme {
  Scheme(fields, ignore_case) catch error { panic("{error}") }
}

pub fn one_of(name: Str, list: [Text]) -> Condition {
  Condition.one_of(name, list.map(code => code[..]))
}
