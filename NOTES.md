# Notes

## Open questions
- **May a check digit settle which of two splits is meant?** The spec only speaks of two *valid* readings, so it may: a split whose check digit fails isn't a reading. The audit still reports such a scheme.
- **Is a field that's partly there "explained"?** Taken as no. The furthest position is the end of the last whole field, so two digits of a three-digit run don't count.
- **Are two splits different if they cut in the same places, but give the text to different fields?** Taken as yes, since they mean different things.
- **Should `parse` and `audit` give up after some amount of work?** They don't, so an answer is never "too hard", but the shapes under Speed in README.md can use up time or memory. The alternative is a limit and a further outcome.
- **Should a condition that can never hold be refused?** It's accepted, and switches its field or row off. Examples are `one_of` with an empty list, and two `when` calls that want different codes of one field.
- **How should a check weigh a character that isn't ASCII?** By its UTF-8 bytes, each of which needs a value and takes a weight, so Å takes two. The alternative is one value and one weight for each character.

## Rules that must always hold
1. A code with two valid readings is always reported as ambiguous.
2. A code with just one valid reading gets that reading, and one split never has two meanings.
3. The fields of a reading concatenate to exactly the input.
4. A failed check digit is never accepted.
5. Every example from the audit really has two splits, check digit aside.
6. If the audit finds nothing, no code has two splits. If it finds one, none is shorter.
7. A refused code comes with the furthest position that the scheme can explain.

## Other rules
- Codes are compared byte for byte. Nothing is trimmed or changed in case, and only ASCII digits make a run.
- Each field of a scheme has its own name.
- A table can't be empty, and nor can a code or a run. Use an optional field for that.
- Two rows of a table may share a code only if a condition on one plainly conflicts with a condition on the other, as `one_of` does with `none_of` the same codes. Otherwise one split could have two meanings.
- `none_of` holds if its field was left out. In a condition's list, the code "" stands for that.
- A condition can only ask if a run or a check digit is present, and not what it holds.
- A check covers earlier fields only, in the scheme's order, whatever order `over` lists them in.
- A check digit is one ASCII character. If the result has no symbol, as when 10 comes up with modulus 11 and only digits, no check digit is right.
- A character that isn't the right check digit may still be read as another field, if the check is optional and the scheme allows that.
- A refusal expects an optional field only if some text would fit there. It expects a required one even if none would, as when no row counts, since that's what stands in the way.
- `number()` is none for a run that's too large for an Int. Its text is still there.
- The empty code is valid if every field can be left out.
