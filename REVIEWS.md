# Reviews

## 2027-01-08, at 7c001a8
I read the code, and called the library from a separate project. I found one bug, in the audit's cost, and no wrong answer or panic.

I gave it 20,000 random schemes, of which 15,224 were accepted. They had conditions, checks, 19-digit ranges, runs with no real limit, codes with Å, and both settings for case. For about 118,000 codes, the kind of answer and the stop's position agreed with a separate model. I also timed large schemes while moving one field or changing one size: up to 3,000 makers, 10,000 ranges, and conditions that list 100,000 codes. Apart from the bug, each took under 4 s. README.md's first example works, and its `tasks.isolated` limit does stop a runaway audit.

### Bug: the audit takes gigabytes for a catalog that README.md says is quick
**Input.** Call `audit()` on a scheme of three tables, in this order:
1. `maker`: 1,000 codes, `000` to `999`.
2. `item`: 30,000 codes of eight digits, 10,000,000 + 2,999 × i for each i from 0. It has no conditions, and none asks about it.
3. `model`: for each maker, ten rows `A` to `J`, each with `Condition.one_of("maker", [that maker])`.

**Right answer.** None, in about a second and modest memory. Every field has a fixed width, so no code splits in two ways. The product that README.md's Speed section describes is 1,000 here, and it says that 100,000 is quick (0.1 s, 50 MB) unless codes overlap. These don't.

**What it did.** It passed 8 GB after 15 s, with no answer, and I stopped it. The same tables are quick in another order.

| Scheme | Product | Unrelated table in the middle | The same table last |
|-|-|-|-|
| As above | 1,000 | Stopped at 8 GB | 0.2 s, 43 MB |
| Its first 300 makers and 10,000 items | 300 | 3.9 s, 1.6 GB | 0.03 s, 17 MB |
| README.md's "n = 5", and a table of 250 three-letter codes | 100,000 | Stopped at 2 GB | 0.1 s, 48 MB |

### For the owner to decide
README.md or NOTES.md names each of these, so they aren't bugs, but they could hurt a user. The checks have `weights: [1]` unless it says otherwise.
- **An optional check can turn a typo into a valid code.** With 3 or 4 digits and then an optional check, the mistyped `1237` is valid as `id=1237`, and the right `1236` is ambiguous. The audit does report this scheme.
- **A clash through a third field turns a check off, with no warning.** Take a family of `TS` or `TR`, a waist only for `TR`, three digits, and a check that asks for both `TS` and a waist. The scheme is accepted and audits clean, and `TS123` and `TR32123` are both valid with no check digit.
- **The order of `over` is ignored.** With one-digit fields `a` and `b`, `weights: [1, 3]` and `over: ["b", "a"]`, someone who means that order expects `125`. That's refused, and `127` is valid.
- **Ignoring case can let a wrong check digit through** (the open question in NOTES.md). With two digits, modulus 12 and the symbols `0123456789xX`, `55X` has a wrong check digit, but it's valid with `ignore_case`.
- **A valid run of digits may have no `number()`.** Twenty nines in a 20-digit run give none, so a caller's `else 0` would read them as 0.
- **Neither call has a work limit.** So a costly scheme, like the one in the bug, keeps taking the caller's memory unless the caller sets a limit.
