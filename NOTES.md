# Notes

## Rules that must always hold
1. A code with two valid readings is always reported as ambiguous.
2. A code with just one valid reading gets that reading, and one split never has two meanings.
3. The fields of a reading concatenate to exactly the input.
4. A failed check digit is never accepted, whether or not case is ignored.
5. Every example from the audit really has two splits, check digit aside.
6. If the audit finds nothing, no code has two splits. If it finds one, none is shorter.
7. A refused code comes with the furthest position that the scheme can explain.
8. A scheme is refused for conditions that can never hold only if no code could ever meet them.
9. The check digit that's blamed is really wrong in the split that's given, and the character offered for it is really right there.
10. No split that's given, by the parser or the audit, has a run with a character outside its alphabet or a number outside its range.
11. If a scheme ignores case, changing the case of a code's letters A to Z never changes which kind of answer it gets, or a valid code's fields and meanings.

## Other rules
- A check digit may settle which split is meant, since a split whose check digit fails isn't a reading. The audit still reports such a scheme.
- A field that's partly there isn't explained. The furthest position is the end of the last whole field, so two digits of a three-digit run don't count. Nor does a number outside the run's range.
- The same cuts, with the text given to different fields, are two splits.
- Neither `parse` nor `audit` has a work limit of its own, so an answer is never "too hard".
- A check weighs each UTF-8 byte.
- Codes are compared byte for byte, apart from the letters A to Z in a scheme that ignores case. Nothing is trimmed, and only ASCII digits make a run of digits.
- When case is ignored, codes that differ only in case are one code in every rule about a description, such as those for shared codes and for conditions that can never hold.
- When case is ignored, a check that gives a letter's two cases different values is a mistake, even if nothing that it covers can hold that letter.
- A letter that a check's symbols have in both cases is named by its capital. If there are several, it's the first that they write small.
- An error quotes a code as the description writes it. For a repeated code, that's as the first row with the code does.
- If several codes are as short, the audit may give any of them.
- When case is ignored, the audit ignores it too, and its example has its letters A to Z in capitals.
- Each field of a scheme has its own name.
- A table can't be empty, and nor can a code or a run. Use an optional field for that.
- Two rows of a table may share a code only if a condition on one plainly conflicts with a condition on the other, as `one_of` does with `none_of` the same codes. "Within" conflicts with "within" a range that doesn't overlap it, "outside" one that contains it, and `absent`, whatever the run's own lengths and range are. Otherwise one split could have two meanings.
- The first field that has a mistake is the one that's reported. Within it, the last to be looked for are a letter in both cases among a check's symbols, then the order of its list, and then conditions that can never hold.
- `none_of` holds if its field was left out. In a condition's list, the code "" stands for that.
- A condition can only ask if a check digit or a run of an alphabet is present, even if that alphabet is all digits. Of a run of digits it can also ask for the number, but never for the text.
- A run has one range, so a second replaces the first.
- A mistake in a condition's range is the fault of the field that has the condition, and so is asking for the number of something that has none.
- A check that covers a run of digits needs a value for all ten, whatever the run's range.
- A check digit is one ASCII character. If the result has no symbol, as when 10 comes up with modulus 11 and only digits, no check digit is right.
- Only one of a check's symbols can be blamed as a wrong check digit, so a GTIN that ends in a letter is unexplained.
- A character that isn't the right check digit may still be read as another field, if the check is optional and the scheme allows that.
- A refusal expects an optional field only if some text would fit there. It expects a required one even if none would, as when no row counts, since that's what stands in the way.
- `number()` is none for a run that's too large for an Int. Its text is still there, and ranges and conditions go by its true value.
- The empty code is valid if every field can be left out.
