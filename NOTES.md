# Notes

## Open questions
- How much may a substitute's shape give away? The spec asks to preserve it without saying what it is. Here it's a value's length, punctuation, case, script, sign and leading zeros, and a date's year. An unusual shape, such as the only nine-figure balance, can still point to a member. Such a column should be blanked.
- Should a dump whose own rows break a UNIQUE or a REFERENCES be refused? Finding that out takes memory for every key, so it isn't checked.

## Rules that must always hold
1. A column without a policy stops the run before any of its values are written.
2. Equal identifiers get equal substitutes, in every table and in every run with the same key.
3. Different identifiers never get the same substitute.
4. If the dump loaded, its disguise loads: values fit their columns, unique ones stay unique, and links lead to the same rows.
5. No row is lost, added or moved, and the output is what a plain parser would write, however the input arrives.
6. A member's value is only copied to the output if its policy is `keep`, and never appears in a message.
7. The output of a run that stopped early can't be mistaken for a whole dump.
