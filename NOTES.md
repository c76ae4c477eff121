# Notes

## Open questions
- **May a check digit settle which of two splits is meant?** The spec only speaks of two *valid* readings, so it may: a split whose check digit fails isn't a reading. The audit still reports such a scheme.
- **Is a field that's partly there "explained"?** Taken as no. The furthest position is the end of the last whole field, so two digits of a three-digit run don't count.
- **Are two splits different if they cut in the same places, but give the text to different fields?** Taken as yes, since they mean different things.

## Rules that must always hold
1. A code with two valid readings is always reported as ambiguous.
2. A code with just one valid reading gets that reading.
3. The fields of a reading concatenate to exactly the input.
4. A failed check digit is never accepted.
5. Every example from the audit really has two splits, check digit aside.
6. If the audit finds nothing, no code has two splits.
7. A refused code comes with the furthest position that the scheme can explain.
