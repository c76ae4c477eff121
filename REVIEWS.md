# Reviews

## 2027-01-08, at 7c001a8
I read the code, and called the library from a separate project. I found one bug, in the audit's cost, and no wrong answer or panic.

I gave it 20,000 random schemes, of which 15,224 were accepted. They had conditions, checks, 19-digit ranges, runs with no real limit, codes with Å, and both settings for case. For about 118,000 codes, the kind of answer and the stop's position agreed with a separate model. I also timed large schemes while moving one field or changing one size: up to 3,000 makers, 10,000 ranges, and conditions that list 100,000 codes. Apart from the bug, each took under 4 s. README.md's first example works, and its `tasks.isolated` limit does stop a runaway audit.

### Bug: the audit takes gigabytes for a catalog that README.md says is quick
Since fixed.

**Input.** Call `audit()` on a scheme of three tables, in this order:
1. `maker`: 1,000 codes, `000` to `999`.
2. `item`: 30,000 codes of eight digits, 10,000,000 + 2,999 × i for each i from 0. It has no conditions, and none asks about it.
3. `model`: for each maker, ten rows `A` to `J`, each with `Condition.one_of("maker", [that maker])`.

**Right answer.** None, in about a second and modest memory. Every field has a fixed width, so no code splits in two ways. The product that README.md's Speed section describes is 1,000 here, and it says that 100,000 is quick (0.1 s, 50 MB) unless codes overlap. These don't.

**What it did.** It passed 8 GB after 15 s, with no answer, and I stopped it. The same tables are quick in another order.

| Scheme | Product | Unrelated table in the middle | The same table last |
|-|-|-|-|
| As above | 1,000 | Stopped at 8 GB | 0.2 s, 43 MB |
| Its first 300 makers and 10,000 items | 300 | 3.9 s, 1.6 GB | 0.03 s, 17 MB |
| README.md's "n = 5", and a table of 250 three-letter codes | 100,000 | Stopped at 2 GB | 0.1 s, 48 MB |

### For the owner to decide
README.md or NOTES.md names each of these, so they aren't bugs, but they could hurt a user. The checks have `weights: [1]` unless it says otherwise.
- **An optional check can turn a typo into a valid code.** With 3 or 4 digits and then an optional check, the mistyped `1237` is valid as `id=1237`, and the right `1236` is ambiguous. The audit does report this scheme.
- **A clash through a third field turns a check off, with no warning.** Take a family of `TS` or `TR`, a waist only for `TR`, three digits, and a check that asks for both `TS` and a waist. The scheme is accepted and audits clean, and `TS123` and `TR32123` are both valid with no check digit.
- **The order of `over` is ignored.** With one-digit fields `a` and `b`, `weights: [1, 3]` and `over: ["b", "a"]`, someone who means that order expects `125`. That's refused, and `127` is valid. Such a list is now refused.
- **Ignoring case can let a wrong check digit through** (the open question in NOTES.md). With two digits, modulus 12 and the symbols `0123456789xX`, `55X` has a wrong check digit, but it's valid with `ignore_case`. Such a scheme is now refused.
- **A valid run of digits may have no `number()`.** Twenty nines in a 20-digit run give none, so a caller's `else 0` would read them as 0.
- **Neither call has a work limit.** So a costly scheme, like the one in the bug, keeps taking the caller's memory unless the caller sets a limit.

## 2027-01-08, a second review, at 7129560
The code hasn't changed since the review above, so I looked where that one didn't, again from a separate project. I found three more bugs, and no wrong answer or panic. All three are about the cost of a large scheme.

I compared 30,000 random descriptions with a separate model, in both settings for case. For the 18,506 that were refused, the error named the first faulty field and a mistake that it has, and all 18 kinds of mistake came up. The rest read about 115,000 codes. Those agreed on each part's start, text, meaning and number, and on the printed stops and wrong checks, with their expected fields, ranges and "the end". They included three-byte characters, spaces, NULs, a code given twice over, and weights, values and a modulus of 2³² − 1. Each of the audit's 3,533 examples had its two splits.

Known container, CAS and NHS numbers were valid, as was a passport line with five checks, and a wrong one of each was refused. The demo builds as README.md says, and copes with an empty code and one that isn't UTF-8. A scheme of 100,000 fields doesn't overflow the stack.

### Bug: many branches make each parse take milliseconds, and the audit gigabytes
Since fixed.

**Input.** A table `family` has the first 500 of the codes `AAA`, `AAB` and so on. Then each family in turn has five runs of two digits, each with `Condition.one_of("family", [that family])`. Parse `AAA1122334455` 20,000 times.

**Right answer.** Valid, in about a second for them all. The code has 13 characters, and only one way to be cut. README.md gives a few µs for a code in a catalog of 12,300 rows, and this is none of the shapes that it says are slow. For the audit, its product is just the number of families, and no codes overlap.

**What it did.** The answers were right, but took 95 s, or 4.8 ms each. If the 500 families share five runs, the same code takes 1 µs. With 2,000 families, one parse took 115 ms, and `audit()` took 25 s and 3.6 GB to return none.

### Bug: `Scheme` takes a minute and a half if rows that share a code have long lists
Since fixed.

**Input.** Call `Scheme` on two tables:
1. `zip`: 40,000 codes, `00000` to `39999`. The first 20,000 are the east, and the rest the west.
2. `service`: the codes `00` to `99`, with two rows for each. One has `Condition.one_of("zip", east)`, and the other `Condition.one_of("zip", west)`.

**Right answer.** It's accepted in about a second. Sharing a code in this way is allowed, and README.md names no cost for it. With `E` before each eastern row's code and `W` before each western one's, the same 200 rows and lists take 0.6 s.

**What it did.** It accepted the scheme after 89 s. With only ten shared codes, it took 9 s against 0.1 s.

### Bug: the audit's time grows with the square of the ranges
**Input.** A run `n` has nine digits. Then a table has 50,000 rows, `00000` to `49999`, and row i has `Condition.within("n", 3001 * i, 3001 * i + 3000)`. Call `audit()`.

**Right answer.** None, in a few seconds. README.md says that a range costs "a few steps for each digit of its bounds", and that 3,000 such rows take 0.2 s. The product is 50,000, which it calls quick. It does warn of squared time, but only for two tables, so this is the mildest of the three.

**What it did.** It returned none after 94 s. The first 3,000 rows took 0.3 s, and the first 10,000 took 3.2 s.

### For the owner to decide
These follow from README.md or NOTES.md, and aren't in the list above.
- **A modulus that's far above its symbols is accepted with no warning.** Take three digits, `weights: [100, 10, 1]` and `modulus: 97`, as someone who wants two check digits might. It audits clean, but `12326` is unexplained, and `123` has no right check digit. By that rule, nor do 89% of the numbers.
- **The default check can't tell letters apart that are ten places from each other.** With a table of `S` and `I`, one letter or digit, and `weights: [7, 3, 1]`, all of `SA6`, `IK6` and `S06` are valid. No weights would help while the modulus is 10.
- **A number that's left out counts as `outside`.** Take an optional year and then README.md's two plants. `A` is valid and means the new plant, though it has no year.
- **A code of one table may have no way to go on.** Take families `TS` and `TR`, and a required size whose only row is for `TS`. It's accepted and audits clean, but a `TR` code stops `at 2: expected size`, though no size would do.
- **A run of varying length before many ranges lowers the audit's limit a long way.** Take 1 to 4 digits, then 8 digits, and then 10,000 three-letter rows that each ask for their own 9,973 numbers of the second run. That's a product of 10,000, and took 15 s and 2.5 GB. README.md only says that its limit of a million "can be lower if codes overlap".
