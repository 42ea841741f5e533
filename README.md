# Database Dump Disguiser

`disguise` streams through a database dump, and replaces personal values with consistent made-up
ones. What it writes still loads, with the same rows and the same links between tables.

    stet build -o tmp/disguise
    export DISGUISE_KEY=$(head -c 32 /dev/urandom | base64)
    tmp/disguise demo/members.policy demo/members.dump > tmp/disguised.dump

With one key, the first of these rows becomes the second:

    ('0044-710-01', 10481, 'MARGARET O\'NEILL', 'savings', 18250.75),
    ('0027-561-45', 84116, 'FIVUSELA L\'DILAS', 'savings', 99544.81),

The same key always gives the same output. Anyone who has it or can guess it can undo the
substitutes, so make it random, and don't send it with the dump. No cryptographer has reviewed the
cipher, or the SHA-256 that turns the secret into its key.

**Don't `substitute` personal values of one character,** such as initials or Chinese surnames. They
can be worked out without the key (see NOTES.md), so use `alias` or `blank`.

With no dump named, it reads standard input. Row counts and errors go to standard error. It exits
with 1 for a malformed dump, 2 for a wrong policy or argument, a missing key or an unreadable file,
and 3 if output was lost. A run that stops early doesn't write `END;`, so its output won't load.

## The policy

Each column needs a line, such as `members.id substitute member`, and `#` begins a comment.

| Action | What's written |
|-|-|
| `keep` | The value itself. |
| `blank` | `NULL` if the column allows it, and otherwise `0`, `0.00`, `1970-01-01` or `''`. |
| `substitute GROUP` | A value of the same shape. Within a group, equal values get equal substitutes, and different ones never collide. Letters and digits change, while length, case, script, punctuation, sign and leading zeros stay. A date keeps its year. |
| `alias` | For names and addresses: each word of a TEXT becomes a pronounceable one of the same length. Equal words get equal aliases, but different ones may too. |

Here punctuation means that of ASCII, Latin-1 and U+2000 to U+206F. Other signs, such as `€` and
`。`, are replaced like letters.

A policy is refused if it could break a constraint. A `UNIQUE` column has to be kept or substituted,
and a column that `REFERENCES` another needs that one's action and group. Either may be blanked
instead, if it allows `NULL`.

## The dump

    TABLE members (id INT UNIQUE, name TEXT, born DATE NULL);
    TABLE accounts (owner INT REFERENCES members.id, balance DECIMAL 2);
    ROWS members (1, 'Ann O\'Hara', 1984-05-06), (2, 'Bo', NULL);
    ROWS accounts (2, -12.50);
    END;

- A dump is UTF-8, and has no comments. Spaces, tabs and line breaks may go between any two tokens.
- A table is defined once, before any number of `ROWS` statements, each with at least one row.
  Names are ASCII letters, digits and `_`, and don't begin with a digit. Case matters.
- A column's type may be followed by `NULL`, `UNIQUE` and `REFERENCES`, in any order. A reference
  leads to a `UNIQUE` column of the same type, which may be defined later.
- A number can have any length, but no `+`, no extra zeros in front and no `-` if it's zero.
  `DECIMAL 2` has exactly two places.
- Text has the escapes `\'`, `\\`, `\n`, `\r` and `\t`, and no raw byte below a space.

## How it works

`pieces` divides the input where a row seems to end, and each core takes a piece. `marks` uses SIMD
masks to find its punctuation that's outside quotes. The cores then take turns with `splitter`, which
follows the statements in order and mends any wrong guess. `rewriter` checks and rewrites the rows in
place, 64 values of a column at a time. Substitutes come from `cipher`, a Feistel network.

| Values | Fast code | Plain code, which takes the rest |
|-|-|-|
| Numbers of up to eight digits | `numbers`, with the cipher's rounds in `round_tables` | `identifiers` |
| Other ASCII values of up to 64 bytes | `lane_identifiers`, on a `sheet` | `identifiers` |
| Dates | `calendar`, which remembers each day | `dates` |
| Aliases, in values of up to 63 bytes | `dictionary`, which remembers words, and `lane_aliases` | `aliases` |

`substitution` and `dates.substitute` define each substitute for the proofs, and aren't compiled.
Lemmas are in src/proofs/. `stet doc FILE --code` shows a file without its proofs.

## Speed

bench/ makes a credit union's dump of 2.4 GB and 23 million rows, and has its policy. These times
are for four cores with AVX-512, with the output discarded. They vary by a third with the host's load.

| Input | Time | Memory |
|-|-|-|
| A file | 0.8 s | 14 MB |
| A pipe, which by itself takes 1.1 s | 1.6 s | 11 MB |
| A file, with every column kept | 0.35 s | 6 MB |

With only AVX2, the file takes about 1.7 times as long. Values that only the plain code takes go at
about 0.4 GB a second. On four cores or more, one is left free for the program that writes the pipe.
Memory grows with the definitions, the longest row or run of space, and the number of cores, but not
with the number of rows.

## What's proved and what's tested

The rules are numbered as in NOTES.md. The proofs are of separate stages, and of calls that don't
panic. No proof follows a whole dump from the input to the output.

Proved:
- **Policies (1, 4).** A table gets no plan if one of its columns has no policy, and the refusal
  lists every such column. A plan gives each column its own action, and only gives aliases to
  `TEXT`. Unless it blanks a column with `NULL`, it keeps or substitutes each key and link, and gives
  a link its target's action and group. Any policy that keeps those rules is accepted.
- **Tables (1, 4).** Each table has a number of its own, and a plan with the policy's actions for
  that table. The check of references only passes links to a `UNIQUE` column of the same type.
- **No collisions (3, 4).** With one key and group, different numbers and texts, of any length and
  script, have different substitutes, and so do different dates. A date stays a date in its year.
  Any other value keeps its size, punctuation, escapes and leading zeros, and each of its other
  characters stays in its alphabet. None of that says how hard a substitute is to undo.
- **One substitute, whichever code writes it (2).** The plain code, the short numbers with their
  round tables, the sheets with their SIMD cipher, and the calendars all write that same substitute,
  and change no other byte. A table that a core remembers is right for its key and group.
- **No value is dropped in the handover (6).** In up to 64 rows of a substituted column, each value
  is `NULL`, gets its substitute, or is queued for the plain code. That substitutes all that's
  queued, provided that the values don't overlap and are as they were when their pairs were made.
  No value or word is still queued when a batch is done.
- **The scan (5).** For a text of any length, it finds the first flaw, and exactly the punctuation
  outside quotes before that, as a reading of one byte at a time would.
- **No row is lost in the splitting (5).** The splitter's batches, with what it still holds, are
  exactly the bytes that it was given. All the punctuation that it accepts in a `ROWS` statement is
  in rows with the right number of values. It counts each row once, and adds it once to the list
  for the rewriter. Each piece of a file begins where the one before it ended.
- **A stopped run (7).** The splitter passes `END;` on only when it's told that the input has ended,
  and no other batch ends as a dump could. Once a run has begun on a dump, it only exits with 0 if
  the splitter reached `END;` and no write failed. A piece has no output unless the rewriter has been
  run for it.

The proofs of the fast code and of the handover take it on trust that each value's place, sign,
quotes and `NULL` were found correctly. That's only tested, apart from the plain code's trimming of
spaces. The proofs also take the alphabets, and what counts as punctuation, from the code.

Only tested:
- That policies and definitions are read correctly, that bad values and invalid UTF-8 are refused,
  and that a message has the right line and quotes no value.
- That the rewriter goes through every row and column with the right rule, and all of aliases and
  blanks. Each handover from fast code to plain has a test, including a full shelf.
- That pieces are read whole, and batches are written in order with none after a failure, whichever
  core gets ahead. So equal row counts in the output, and no `END;` in a stopped run's, rest on tests
  as well as on the proofs above.
- That one key gives the same values in every version. test/pinned.py pins them for every character
  that a text can hold, for values of up to 150 characters, and for 401 years of days.
- That the cipher's hash is SipHash, and that a substitute seldom equals its original.
- That the output is a plain parser's, and loads with the same row counts and links, and that the
  two refuse the same damaged dumps. The plain parser gets each made-up value from the program's
  plain code, one value at a time.

Checked on every run: each row's punctuation, each value's type, and that the values in a column's
lanes don't overlap.
