"""Prints a credit union's dump to time the program on: 2.4 GB, or less for fewer members.

    python3 bench/make_dump.py [MEMBERS] > tmp/union.dump
"""
import datetime
import itertools
import random
import sys

MEMBERS = int(sys.argv[1]) if len(sys.argv) > 1 else 1_000_000
ACCOUNTS = 2 * MEMBERS
TRANSACTIONS = 20 * MEMBERS
ROWS_PER_STATEMENT = 5000
VOCABULARY = 50_000
TABLES = """\
TABLE members (id INT UNIQUE, name TEXT, ssn TEXT UNIQUE, email TEXT NULL, phone TEXT, street TEXT,
  born DATE, joined DATE, notes TEXT NULL);
TABLE accounts (number TEXT UNIQUE, owner INT REFERENCES members.id, kind TEXT, opened DATE,
  balance DECIMAL 2);
TABLE transactions (id INT UNIQUE, account TEXT REFERENCES accounts.number, made DATE, posted DATE,
  amount DECIMAL 2, kind TEXT, payee TEXT, memo TEXT NULL);
"""

rng = random.Random(1)


def below(limit):
    return int(rng.random() * limit)


def pick(choices):
    return choices[below(len(choices))]


def new_word():
    size = pick([3, 4, 5, 5, 6, 6, 6, 7, 7, 7, 8, 8, 9, 10, 11, 13])
    letters = [pick("aeiou" if i % 2 else "bcdfghjklmnprstvwz") for i in range(size)]
    if below(25) == 0:
        letters[1] = pick("éèáöüñ")
    return ("O\\'" if below(50) == 0 else "") + "".join(letters).title()


def zipf_words():
    """Yields words for ever, the nth most common one with a weight of 1/n."""
    vocabulary = [new_word() for _ in range(VOCABULARY)]
    weights = list(itertools.accumulate(1 / n for n in range(1, VOCABULARY + 1)))
    while True:
        yield from rng.choices(vocabulary, cum_weights=weights, k=10_000)


word = zipf_words().__next__
DAYS = [str(datetime.date(2026, 12, 31) - datetime.timedelta(n)) for n in range(95 * 365)]


def money(dollar_digits):
    cents = int(10 ** (2 + rng.random() * dollar_digits))
    return f"{cents // 100}.{cents % 100:02}"


def account_number(n):
    digits = f"{n * 2_654_435_761 % 10**10:010}"
    return f"'{digits[:4]}-{digits[4:8]}-{digits[8:]}'"


def member(n):
    first, last = word(), word()
    ssn = f"{n * 387_420_489 % 10**9:09}"
    mailbox = "".join(c for c in f"{first}.{last}".lower() if c in "abcdefghijklmnopqrstuvwxyz.")
    email = f"'{mailbox}{below(1000)}@{pick(['example.org', 'mail.example.com'])}'"
    unit = f"\\nUnit {1 + below(40)}" if below(10) == 0 else ""
    notes = f"'Said \\'call {word()}\\', twice (in {2000 + below(27)}); no mail'"
    return (
        f"({n}, '{first} {last}', '{ssn[:3]}-{ssn[3:5]}-{ssn[5:]}', "
        f"{email if below(20) else 'NULL'}, '({200 + below(800)}) 555-{below(10_000):04}', "
        f"'{1 + below(9999)} {word()} {pick(['Street', 'Lane', 'Road', 'Avenue'])}{unit}', "
        f"{DAYS[18 * 365 + below(77 * 365)]}, {DAYS[below(40 * 365)]}, "
        f"{'NULL' if below(3) else notes})"
    )


def account(n):
    kind = pick(["savings", "checking", "loan (auto, used)"])
    opened = DAYS[below(40 * 365)]
    return f"({account_number(n)}, {1 + below(MEMBERS)}, '{kind}', {opened}, {money(5)})"


def transaction(n):
    day = below(10 * 365)
    kind = pick(["card", "check", "transfer", "fee", "deposit"])
    payee = " ".join([word() for _ in range(1 + below(3))])
    memo = f"'ref {below(1_000_000)}, {word()}'" if below(3) else "NULL"
    return (
        f"({n}, {account_number(1 + below(ACCOUNTS))}, {DAYS[day + below(4)]}, {DAYS[day]}, "
        f"{'-' if below(4) else ''}{money(4)}, '{kind}', '{payee}', {memo})"
    )


def write_rows(table, count, row):
    for first in range(1, count + 1, ROWS_PER_STATEMENT):
        rows = map(row, range(first, min(first + ROWS_PER_STATEMENT, count + 1)))
        sys.stdout.write(f"ROWS {table}\n" + ",\n".join(rows) + ";\n")


sys.stdout.reconfigure(encoding="utf-8")
sys.stdout.write(TABLES)
write_rows("members", MEMBERS, member)
write_rows("accounts", ACCOUNTS, account)
write_rows("transactions", TRANSACTIONS, transaction)
sys.stdout.write("END;\n")
