# Notes

## Open questions
- May the substitutes of one-character values be changed, to close a leak? A value with a single letter or digit, such as an initial or a Chinese or Korean surname, is only moved along its alphabet, by the same distance throughout its group. So whoever guesses one, such as the commonest surname, can read all the rest without the key. A real shuffle would stop that, but those values, and the ids 1 to 9, would no longer match earlier disguises (rule 2). Until then, such a column should get `alias` or `blank`.
- Should punctuation stay in every script? Only that of ASCII, Latin-1 and U+2000 to U+206F does. Other signs, such as `€`, `。`, `،` and the wide space, are replaced like letters, and full-width digits usually become private-use characters. Latin-1's `ª`, `º`, `µ` and `²` count as punctuation, and stay. Sorting these properly would also change existing substitutes (rule 2).
- How much may a substitute's shape give away? The spec asks to preserve it without saying what it is. Here it's a value's length, punctuation, case, script, sign and leading zeros, and a date's year. An unusual shape, such as the only nine-figure balance, can still point to a member. Such a column should be blanked.
- May a substitute equal its original? Here it may by chance, as for one in nine single digits, since a value that's known to have changed gives something away too. Zero, and text that's only zeros and punctuation, always stay as they are, because nothing else has their shape.
- Should a dump whose own rows break a UNIQUE or a REFERENCES be refused? Finding that out takes memory for every key, so it isn't checked.

## Rules that must always hold
1. A column without a policy stops the run before any of its values are written.
2. Equal identifiers get equal substitutes, in every table and in every run with the same key.
3. Different identifiers never get the same substitute.
4. If the dump loaded, its disguise loads: values fit their columns, unique ones stay unique, and links lead to the same rows.
5. No row is lost, added or moved, and the output is what a plain parser would write, however the input arrives.
6. Every value is blanked or disguised unless its policy is `keep`, and no message ever quotes one.
7. The output of a run that stopped early can't be mistaken for a whole dump.

## Other rules
- A missing policy is reported at the table's definition, with all of that table's missing columns, even if it has no rows. Earlier tables have been written by then.
- A policy may name columns that the dump lacks, so that it can serve several dumps. It can't name one twice.
- `NULL` stays `NULL` under every action, and spacing is copied as it is.
- In one group, quotes, punctuation and ASCII case don't affect the new letters and digits, so `1234`, `'12-34'` and `-12.34` still correspond.
- Substitutes needn't preserve order, sums, check digits or an e-mail address's domain. Two dates in one year may swap order.
- A character beyond ASCII is replaced from its own range of Unicode. Outside ASCII, Latin-1 and basic Greek and Cyrillic its case may change, and a rare script's range also has other scripts and unassigned characters.
- Only the first faulty row or statement is reported, by its line. A bad value also gets its column and its row's number in the table.
- A run that stops at a bad value may also leave out the last 128 KB or so before it. At any other fault in the dump, all the rows before it have been written.
