# Notes

## Rules that must always hold
1. A code with two valid readings is always reported as ambiguous.
2. A code with just one valid reading gets that reading, and one split never has two meanings.
3. The fields of a reading concatenate to exactly the input.
4. A failed check digit is never accepted, whether or not case is ignored.
5. Every example from the audit really has two splits, check digit aside.
6. If the audit finds nothing, no code has two splits. If it finds one, none is shorter.
7. A refused code comes with the furthest position that the scheme can explain.
8. A scheme is refused for conditions that can never hold only if no code could ever meet them.
9. The check digit that's blamed is really wrong in the split that's given, and the character offered for it is really right there.
10. No split that's given, by the parser or the audit, has a run with a character outside its alphabet or a number outside its range.
11. If a scheme ignores case, changing the case of a code's letters A to Z never changes which kind of answer it gets, or a valid code's fields and meanings.

## Other rules
These are the rules that neither SPEC.md nor README.md gives.

### Descriptions
- Each field has its own name. A table can't be empty, and nor can a code or a run, so use an optional field for that.
- Two rows of a table may share a code only if a condition on one plainly conflicts with a condition on the other, as `one_of` does with `none_of` the same codes. Only those two conditions are compared, whatever a run's own lengths and range are. Otherwise one split could have two meanings.
- `none_of` holds if its field was left out. In a condition's list, the code "" stands for that.
- A condition can only ask if a check digit or a run of an alphabet is present, even if that alphabet is all digits. Of a run of digits it can also ask for the number, but never for the text.
- A check that covers a run of digits needs a value for all ten, whatever the run's range. When case is ignored, two values for one letter are a mistake even if nothing that the check covers can hold that letter.

### Errors
- The first field that has a mistake is the one that's reported, and a mistake in a condition belongs to the field that has the condition. Within a field, the last to be looked for are a letter in both cases among a check's symbols, then the order of its list, and then conditions that can never hold.
- An error quotes a code as the description writes it, and a repeated code as the first row with it does. It names a letter by its capital. If a check's symbols have several letters in both cases, it names the first that they write small.

### Codes
- Codes are compared byte for byte, apart from the letters A to Z in a scheme that ignores case. Nothing is trimmed, and only ASCII digits make a run of digits.
- The same cuts, with the text given to different fields, are two splits.
- The empty code is valid if every field can be left out.
- A check digit may settle which split is meant. The audit still reports such a scheme.
- A check digit is one ASCII character, and only one of the check's symbols can be blamed as a wrong one. So a GTIN that ends in a letter is unexplained.
- A refusal expects an optional field only if some text would fit there. It expects a required one even if none would, as when no row counts, since that's what stands in the way.
- `number()` is none for a run that's too large for an Int, but its text is still there.
- When case is ignored, the audit's example has its letters A to Z in capitals.
