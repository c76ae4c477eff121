# runcode
Product codes, sample labels and document numbers often pack several fields together with no separators, as in `TSXLNV042`. This package splits such a code into its fields and their meanings, or says how far it could explain it. It can also audit your scheme, to find a code that splits in two ways before anyone prints one.

Add it to your project with `stet add PATH/TO/runcode local/runcode`.

## An example
This program describes a clothes shop's part numbers, reads two codes, and audits the scheme.

```stet
import local/runcode { Condition, Field, Row, Scheme }

fn main() {
  scheme = Scheme([
    Field.codes("family", [Row("TS", "T-shirt"), Row("TR", "trousers")]),
    Field.digits("waist", 2).when(Condition.one_of("family", ["TR"])),
    Field.codes("size", [Row("S", "small"), Row("L", "large"), Row("XL", "extra large")]),
    Field.codes("color", [Row("NV", "navy"), Row("R", "red")]).optional(),
    Field.digits("style", 3),
  ])

  for code in ["TSXLNV042", "TSXLQ042"] {
    match scheme.parse(code) {
      :valid(reading) => Console.print("{reading} ({reading.get("size")?.meaning() else "no size"})")
      :ambiguous(first, second) => Console.print("{code} is either {first} or {second}")
      :wrong_check(wrong) => Console.print("{code} has a wrong check digit {wrong}")
      :unexplained(stop) => Console.print("{code} stops {stop}")
    }
  }

  if scheme.audit() is some(found) {
    Console.print("{found.code} is either {found.first} or {found.second}")
  } else {
    Console.print("No code splits in two ways.")
  }
}
```
It prints this:
```text
family=TS size=XL color=NV style=042 (extra large)
TSXLQ042 stops at 4: expected color or style
No code splits in two ways.
```
demo/main.stet has a fuller scheme, and an audit that finds something. Build it with `stet build demo/main.stet -o tmp/demo`, and run `tmp/demo`, with or without codes of your own.

## Describing a scheme
A scheme is a list of fields, in the order that they're printed. If the list has a mistake, such as a misspelled name, `Scheme(fields)` fails with a `SchemeError` that names the field.

| Write | For |
|-|-|
| `Field.codes(name, rows)` | One of a table's codes. Each is a `Row(code, meaning)`, and one may begin another |
| `Field.digits(name, 3)`, `Field.digits(name, 1, up_to: 4)` | A run of digits |
| `digits.within(1, 12)` | A run of digits whose number has to be in a range |
| `Field.characters(name, "ABC", 3)`, with or without `up_to` | A run of an alphabet's characters |
| `Field.check(name, Check { weights: [7, 3, 1] })` | A weighted check digit |
| `field.optional()` | A field that may be left out |
| `field.when(condition)` | A field that's left out unless the condition holds. Fields that share one make a branch |
| `row.when(condition)` | A row that only counts if the condition holds |

A condition asks about an earlier field. Write `Condition.one_of(name, codes)`, `none_of(name, codes)`, `present(name)` or `absent(name)`. For a run of digits, you can also write `within(name, least, greatest)` or `outside(name, least, greatest)`. Call `when` again to require several conditions at once.

Case matters, unless you write `Scheme(fields, ignore_case: true)`.

## Reading a code
A *split* divides a whole code among the scheme's fields, keeping to their tables, runs and conditions. A check digit in it may be any of the check's symbols. A *valid reading* is a split whose check digits are all right. `scheme.parse(code)` gives one of four answers.

| Answer | When |
|-|-|
| `:valid(reading)` | The code has exactly one valid reading |
| `:ambiguous(first, second)` | It has at least two |
| `:wrong_check(wrong)` | It would have one, but for a check digit |
| `:unexplained(stop)` | It has no split. The stop says how far whole fields explain it, and what was expected there |

Each of `reading.parts` has a `name`, a `start`, a `text` and a typed `value`, which `meaning()` and `number()` read. `reading.get(name)` finds one part.

## Auditing a scheme
`scheme.audit()` returns one of the shortest codes that split in two ways, with both splits, or none if there's no such code. Run it whenever you change the scheme. It sets check digits aside, so its example may have a wrong one.

Neither `parse` nor `audit` has a work limit of its own, and a few shapes of scheme are very costly. Read [Costs](#costs) before you take a scheme or a long code from someone you don't trust.

## What's proved and what's only tested
These are proved for every scheme that's accepted, and every code. If the scheme ignores case, a to z count as A to Z, in both the description and the code.
- A code with two or more valid readings is always reported as ambiguous, and only such a code is.
- A code that's called valid has just one valid reading, and no other meaning.
- A valid or ambiguous code comes with valid readings, so they have the scheme's meanings and never a failed check digit. A mistyped code can still be valid in another way, as when a run takes an optional check digit for its own.
- The fields of such a reading, or of a wrong check's `split`, concatenate to exactly the input, as it was typed.
- A code is refused only if it has no valid reading. It's `:wrong_check` if it has a split, and `:unexplained` if it has none.
- A wrong check's `split` really is a split of the code. The digit that's blamed is the first wrong one in it, and the character offered is the right one for that place. If none is offered, none is right.
- A stop's `position` is the furthest that whole fields can explain with their check digits right, and `so_far` reads the code up to there.
- Nothing from `parse` or `audit`, even a refusal, has a run with a character outside its alphabet or a number outside its range.
- If the scheme ignores case, changing the case of a code's letters A to Z never changes which kind of answer it gets, or a valid code's fields and meanings.
- If any code has two splits, the audit finds an example, and no such code is shorter than it. So after a clean audit, `parse` never calls a code ambiguous.

These are proved for every description.
- The helpers that build rows, fields and conditions keep all that they're given. `when` adds to the earlier conditions, but a run's second `within` replaces its first.
- No scheme is accepted in which a symbol of a check could pass for a different one, as `w` would for `W` with case ignored.
- No scheme is accepted in which a check lists its fields out of the scheme's order, or one of them twice.
- A scheme with a *clash* is never accepted. That's a field, or a row, whose own conditions ask of one earlier field something that it can never be.
- If a scheme is refused with `:never_holds`, the field or row that's named really has that clash, and no code could meet its conditions.

The proofs are about calls that return, so they don't rule out a panic, or a call that runs out of time or memory. The main claims are in runcode.stet and proved.stet, and AGENTS.md has a map of the rest of the code.

One rule is **checked on every call:** an example from the audit really has two splits. The proved parser confirms it, and the audit would panic if it didn't.

The rest is **only tested.**
- Tests show that neither call panics, that the audit's search proposes no false example, and that a stop's `expected` and `could_end` are right. They compare the package with a model that writes out every code of small random schemes, and try ranges that are too wide for it near their bounds.
- Tests show that a scheme with no mistakes is accepted, and which mistake is reported otherwise. The proofs only show that an accepted scheme has distinct names, conditions on earlier fields, no clash, no two rows that could both count for one code, and neither of the two mistakes in a check that are named above.
- Tests show which letter or list an error about a check gives, that two values for one letter are refused when case is ignored, and that the right check digit is offered in its symbols' own case.
- Tests also cover a stop's `ranges`, a check's default settings, and the helpers that read or print a result or an error.

## The finer rules
NOTES.md has a few more, about rare cases.

### Conditions
For "either this field or that one", make the first optional, and give the second `Condition.absent` of the first. For "TS or TR", list both in one `one_of`, since two conditions would both have to hold.

`Scheme` fails with `:never_holds(clash)` if nothing that an earlier field could be meets all the conditions that one field, or one row, puts on it. The earlier field could be any code in its table, any number that its lengths and its range allow if it's a run of digits, or otherwise just present. It could be left out only if it's optional or has a condition of its own. The error names the `field` at fault, and the clash has the `earlier` field and the code of the `row`, if there is one.

It looks no further than that. It doesn't combine a row's conditions with its field's, or follow a clash through a third field, so an accepted scheme may still have a field or a row that no code can use.

### Runs and ranges
```stet
Scheme([
  Field.characters("lot", "ABCDEFGHIJKLMNOPQRSTUVWXYZ", 1, up_to: 3),
  Field.digits("year", 2),
  Field.digits("month", 2).within(1, 12),
  Field.digits("day", 2).within(1, 31),
  Field.codes("plant", [
    Row("A", "old plant").when(Condition.within("year", 0, 19)),
    Row("A", "new plant").when(Condition.outside("year", 0, 19)),
  ]),
  Field.check("k", Check { weights: [1] }).when(Condition.within("year", 24, 99)),
])
```
That scheme reads `QX190704A` and `QX240704A6`, and `QX191304A` stops `at 4: expected month (1 to 12)`.

An alphabet is any ASCII characters, in any order, and repeats are harmless. Its part's value is `:characters`, which has no meaning or number, even if it's all digits. An alphabet that's empty or isn't ASCII fails with `:bad_alphabet`.

A range includes both bounds, which can be any Int from 0 up. Leading zeros count toward the length and don't change the number, so 1 or 2 digits from 1 to 12 take `7`, `07` and `12`, but not `00`, `13` or `007`. Text that's too large for an Int is above every range. A range knows no calendar, so February 31 passes unless conditions rule it out.

A condition on a number doesn't need the run to have a range of its own. If the run was left out, `within` fails and `outside` holds. Two rows may share a code if one asks `within` of a run, and the other asks of that run `within` a range that doesn't overlap it, `outside` one that contains it, or `absent`.

| `Scheme` fails with | For |
|-|-|
| `:bad_range` | A range, on a run or in a condition, with a negative bound, or its least above its greatest |
| `:least_out_of_reach` | A run whose least number needs more digits than it may have. Its greatest may be out of reach |
| `:not_a_number(name)` | A range on that field, or a condition on its number, when it isn't a run of digits |

### Check digits
A `Check` multiplies each character's value by its weight, and adds them up. It doesn't add a product's digits, so it can't do Luhn. It weighs each UTF-8 byte, so a character such as Å takes two weights, and each of its bytes needs a value.

| Setting | Default | Meaning |
|-|-|-|
| `weights` | | They repeat if there are more characters than weights |
| `modulus` | 10 | The total is divided by this |
| `direction` | `:from_left` | It may be `:from_right`, as in a GTIN |
| `formula` | `:remainder` | It may be `:complement`, which brings the total to a multiple of the modulus |
| `symbols` | `"0123456789"` | These write each result, and an ISBN-10 adds `X`. If a result has no symbol, no check digit is right |
| `values` | 0 to 9, and A to Z as 10 to 35 | Every character that's covered needs one, so the whole of an alphabet does |
| `over` | Everything before it | It may list the names of the earlier fields that the check covers |

An `over` list may skip fields, but it has to keep the scheme's order and name each field once, whatever the direction and the weights are. Otherwise `Scheme` fails with `:out_of_order(names)`, which is the list as it has to be written.

### Ignoring case
With `ignore_case: true`, the first example reads `tsxlnv042` as `family=ts size=xl color=nv style=042`. Each part has its row's meaning, and its text as it was typed. Audit the scheme again when you turn this on, since more codes may split in two ways. An optional `M` before a table of `mL` and `L` is clean only while case matters.

The setting covers only A to Z. Each matches itself in either case in a table's code, an alphabet, a condition's codes or a check digit, whichever case the description uses. `å` still isn't `Å`, spaces and dashes aren't skipped, and the names of fields are exact.

Codes that differ only in case are one code, in every rule about a description. So a table with both `mL` and `ML` fails with `:repeated_code`, unless those rows' conditions conflict.

A check weighs a letter the same in either case. A value for one case serves for the other, so the default values cover small letters. If the two cases have different values, `Scheme` fails with `:two_values(letter)`. If the check's symbols have a letter in both cases, as base 62 does, it fails with `:two_cases(letter)`, since each would pass for the other. A symbol may still be repeated exactly.

### What a refusal says
A stop has the furthest `position` in bytes, the reading `so_far`, the names of the fields `expected` there, their `ranges` by name, and whether the code `could_end` there. The position is the end of the last whole field, so two digits of a three-digit run don't count, and nor does a number outside its range.

A wrong check prints as `at 12: k is 2 where 1 is right (body=400638133393 k=2)`. It has a `split` of the whole code, and gives the `field` and the `position` in bytes of that split's first wrong check digit. The character `found` is as it was typed. The `right` one is as the check's symbols write it, or none if the result has no symbol.

If the code has several splits, a wrong check gives any one of them, and another might blame a different digit or offer a different character. It also has a `stop`, which may be past the wrong digit, since a run can take that digit for its own.

## Costs
With 12,300 rows in its tables, a scheme takes a few µs to parse a code and 0.03 s to audit. These larger ones are quick too, whether or not they ignore case or have a double reading. The tests in bench/ hold them, and others of their shapes, to 5 s, and each audit to 500 MB.

| Scheme | Job | Cost |
|-|-|-|
| 1,000 makers, then 30,000 items, then ten models for each maker | Audit | 0.1 s, 40 MB |
| The same, with items of 4 to 8 digits, thousands of which begin others | Audit | 1 to 3 s, 35 MB |
| 500 families, each with five runs of its own | Read 20,000 codes | 0.2 s, or 0.4 s to refuse them |
| 2,000 such families | `Scheme`, and then audit | 0.1 s each, 20 MB |
| 100 codes, each with one row for 20,000 zips and one for 20,000 others | `Scheme` | 0.8 s |

But a small scheme of the wrong shape can take exponential time and memory, and neither call has a limit of its own. So if a scheme or a long code comes from someone you don't trust, set one around the call, as in `tasks.isolated(tasks.Limits { cpu: :total(1s), memory: 64 << 20 }, () => scheme.audit())`.

### Auditing
The audit follows every combination of the earlier fields that later conditions still look back at, even if no code can be read in two ways. At any one place, multiply together the number of groups into which those conditions divide each such field's codes or numbers. A product of 100,000 is quick, and **about a million is the practical limit.** It can be lower if codes overlap, since the audit follows pairs of readings.

| n tables, and then n more whose rows each count for one code of the matching table | Product | Audit |
|-|-|-|
| n = 5, ten codes each | 100,000 | 0.1 s, 50 MB |
| n = 6, ten codes each | 1,000,000 | 1.5 s, 470 MB |
| n = 8, ten codes each, which is only 160 rows | 100,000,000 | Out of reach: each further pair costs at least ten times as much |
| n = 19, two codes each | 524,288 | 4 s, 1.4 GB |

A condition stops counting after the field or table that it's on, and an `over` list never counts. So 100 such pairs are quick if each pair is side by side. A table in between whose rows have no conditions is only gone through once, however large the product is: "n = 5" with 250 more codes in the middle takes 0.2 s and 80 MB. But each of its codes that begins another costs a little for every combination.

A high `up_to` costs the audit nothing, but it spells out the characters that a run has to have. Right after a run that varies in length, that cost can be squared: a run of 3,000 there takes 0.8 s and 240 MB.

A range costs the audit a few steps for each digit of its bounds, however wide it is. One of 18 digits takes under a millisecond, and 3,000 rows that each ask for their own range take 0.1 s. That grows with the square of such rows, so 10,000 take 1.5 s. A run of varying length before many ranges is far more costly. With 1 to 4 digits, then 8 digits, and then 10,000 rows that each ask for their own range of the second run, the audit takes 12 to 22 s and 2.7 GB.

If each code of one table has rows of its own in a later one, the time grows with the square of those codes. With 3,000 makers of 30 models each, the audit takes 2.5 s.

### Accepting a scheme
`Scheme` compares the rows that share a code in pairs, unless each lists its own codes of one earlier field. So 10,000 rows with one code, each for its own range, take 0.4 s.

### Parsing
The parser asks of each branch whether it applies, which takes about 20 ns, so keep the fields of a branch together and give them the same conditions. It takes time in the square of a code's length if a run with no real limit is followed by a check digit, or by another such run. With a check digit, 10,000 digits take 0.3 s and 100,000 take over 30 s. The same goes for its leading zeros if a condition asks for its number, where 100,000 take 6 s. So give runs their real limits.

Parsing is also slow if the code itself can be cut in many ways among fields that later conditions or an `over` list look back at. Those ways multiply, and again about a million is the limit. Refusing one code took 0.8 s and 350 MB with 6 adjacent runs of 1 to 10 digits in an `over` list, and 2 s and 1.3 GB with 13 runs of 1 to 3. With 20 optional digits that conditions ask about, it took 4 s and 2.3 GB. The tables above parse at once.
