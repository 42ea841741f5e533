# Database Dump Disguiser

`disguise` streams through a database dump, and replaces personal values with consistent made-up
ones. What it writes still loads, with the same rows and the same links between tables.

    stet build -o tmp/disguise
    export DISGUISE_KEY=$(head -c 32 /dev/urandom | base64)
    tmp/disguise demo/members.policy demo/members.dump > tmp/disguised.dump

With one key, the first of these rows becomes the second:

    ('0044-710-01', 10481, 'MARGARET O\'NEILL', 'savings', 18250.75),
    ('0027-561-45', 84116, 'FIVUSELA L\'DILAS', 'savings', 99544.81),

The same key always gives the same output. Anyone who has it or can guess it can undo the
substitutes, so make it random, and don't send it with the dump. No cryptographer has reviewed the
cipher, or the SHA-256 that turns the secret into its key.

With no dump named, it reads standard input. Row counts and errors go to standard error. It exits
with 1 for a malformed dump, 2 for a wrong policy or argument, a missing key or an unreadable file,
and 3 if output was lost. A run that stops early doesn't write `END;`, so its output won't load.

## The policy

Each column needs a line, such as `members.id substitute member`, and `#` begins a comment.

| Action | What's written |
|-|-|
| `keep` | The value itself. |
| `blank` | `NULL` if the column allows it, and otherwise `0`, `0.00`, `1970-01-01` or `''`. |
| `substitute GROUP` | A value of the same shape. Within a group, equal values get equal substitutes, and different ones never collide. Letters and digits change, while length, case, script, punctuation, sign and leading zeros stay. A date keeps its year. |
| `alias` | For names and addresses: each word of a TEXT becomes a pronounceable one of the same length. Equal words get equal aliases, but different ones may too. |

A policy is refused if it could break a constraint. A `UNIQUE` column has to be kept or substituted,
and a column that `REFERENCES` another needs that one's action and group. Either may be blanked
instead, if it allows `NULL`.

## The dump

    TABLE members (id INT UNIQUE, name TEXT, born DATE NULL);
    TABLE accounts (owner INT REFERENCES members.id, balance DECIMAL 2);
    ROWS members (1, 'Ann O\'Hara', 1984-05-06), (2, 'Bo', NULL);
    ROWS accounts (2, -12.50);
    END;

- A dump is UTF-8, and has no comments. Spaces, tabs and line breaks may go between any two tokens.
- A table is defined once, before any number of `ROWS` statements, each with at least one row.
  Names are ASCII letters, digits and `_`, and don't begin with a digit. Case matters.
- A column's type may be followed by `NULL`, `UNIQUE` and `REFERENCES`, in any order. A reference
  leads to a `UNIQUE` column of the same type, which may be defined later.
- A number can have any length, but no `+`, no extra zeros in front and no `-` if it's zero.
  `DECIMAL 2` has exactly two places.
- Text has the escapes `\'`, `\\`, `\n`, `\r` and `\t`, and no raw byte below a space.

## How it works

`pieces` divides the input where a row seems to end, and each core takes a piece. `marks` uses SIMD
masks to find its punctuation that's outside quotes. The cores then take turns with `splitter`, which
follows the statements in order and mends any wrong guess. `rewriter` checks and rewrites the rows in
place, 64 values of a column at a time. Substitutes come from `cipher`, a Feistel network.

| Values | Fast code | Plain code, which defines the answer and takes the rest |
|-|-|-|
| Numbers of up to eight digits | `numbers`, with the cipher's rounds in `round_tables` | `identifiers` |
| Other ASCII values of up to 64 bytes | `lane_identifiers`, on a `sheet` | `identifiers` |
| Dates | `calendar`, which remembers each day | `dates` |
| Aliases, in values of up to 63 bytes | `dictionary`, which remembers words, and `lane_aliases` | `aliases` |

## Speed

bench/ makes a credit union's dump of 2.4 GB and 23 million rows, and has its policy. These times
are for four cores with AVX-512, with the output discarded. They vary by a third with the host's load.

| Input | Time | Memory |
|-|-|-|
| A file | 0.8 s | 14 MB |
| A pipe, which by itself takes 1.1 s | 1.6 s | 11 MB |
| A file, with every column kept | 0.35 s | 6 MB |

With only AVX2, the file takes about 1.7 times as long. Values that only the plain code takes go at
about 0.4 GB a second. On four cores or more, one is left free for the program that writes the pipe.
Memory grows with the definitions, the longest row and the number of cores, but not with the number
of rows.

## What's proved and what's tested

Proved:
- A table gets no plan if one of its columns has no policy, and a plan gives each column its own
  action. Keeping or substituting every column is always accepted, if linked columns agree.
- Unless it blanks a column with `NULL`, a plan keeps or substitutes each key and link, and gives a
  link its target's action and group.
- The plain version of the cipher never maps two pairs of numbers to one, or leaves their ranges.
- Given a block's backslashes and quotes, the mask arithmetic finds exactly the bytes that are
  escaped and those that are quoted. Joining the blocks up is only tested, apart from the addition
  that passes their carries on.

Only tested:
- That policies and definitions are read correctly, and that rows are rewritten as their plan says.
- That the SIMD cipher and all the fast code above agree with the plain code, whichever core gets
  ahead and wherever the pieces end.
- That no collision arises in turning values into pairs and back. The tests include every number
  from 1 to 999,999, and every day of six years.
- That the output is a plain parser's, and loads with the same row counts and links, and that the
  two refuse the same damaged dumps. The plain parser gets each made-up value from the program's
  plain code, one value at a time.

Each row's punctuation and each value's type are checked on every run.
