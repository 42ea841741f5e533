#!/usr/bin/env python3
"""Pins what one key gives for every character, every length of value, and 401 years of days.

If a digest changes, new disguises won't join up with the ones that contractors already have. So
mend the program, and not the digest. They all come from the program before it was tuned.
"""
import datetime
import hashlib
import os
import subprocess

CHARACTERS = [chr(c) for c in range(0x20, 0x110000) if not 0xD800 <= c < 0xE000]


def quoted(text):
    return "'" + text.replace("\\", "\\\\").replace("'", "\\'").replace("\n", "\\n") + "'"


def prefixes(pattern):
    return [(pattern * 150)[:size] for size in range(1, 151)]


def characters():
    return [quoted(character) for character in CHARACTERS]


def texts():
    patterns = ["z", "Ab", "907", "a1", "O'Hara\n", "0-0 0", "иванов", "李明", "Zoë’s 7🙂", "𠀀"]
    return [quoted(zeros + text) for zeros in ["", "00"] for p in patterns for text in prefixes(p)]


def numbers(places):
    digits = [str(n) for n in range(1, 20_000)] + prefixes("4815162342")[5:] + prefixes("9")[5:]
    padded = [number.zfill(places + 1) for number in digits]
    spelled = [f"{n[:-places]}.{n[-places:]}" for n in padded] if places else padded
    return spelled + [f"-{number}" for number in spelled]


def days():
    first, last = datetime.date(1800, 1, 1), datetime.date(2200, 12, 31)
    usual = [str(first + datetime.timedelta(n)) for n in range((last - first).days + 1)]
    return usual + ["0000-01-01", "0000-02-29", "9999-12-31"]


PINNED = [
    ("characters", "TEXT", "substitute x", characters(), "e410449b07b4dc7a"),
    ("characters", "TEXT", "alias", characters(), "31b288596d4c0a07"),
    ("texts", "TEXT", "substitute x", texts(), "d03b4f992d5047ea"),
    ("texts", "TEXT", "alias", texts(), "f8a2d007a30476c5"),
    ("numbers", "INT", "substitute x", numbers(0), "7d3a7fd7e333e49b"),
    ("numbers", "INT", "substitute a_group_with_a_Long_name", numbers(0), "b26dea6c07418695"),
    ("numbers", "DECIMAL 2", "substitute x", numbers(2), "1c19f6bbe6a1235d"),
    ("numbers", "DECIMAL 7", "substitute x", numbers(7), "8c2be26dc096d427"),
    ("numbers", "DECIMAL 8", "substitute x", numbers(8), "b33658b78c6aa066"),
    ("days", "DATE", "substitute x", days(), "252502cb77f63af5"),
]


def disguise(kind, action, values):
    with open("policy", "w") as policy:
        policy.write(f"t.a {action}")

    rows = ",\n".join(f"({value})" for value in values)
    output = subprocess.run(
        [os.environ["PROGRAM"], "policy"],
        input=f"TABLE t (a {kind}); ROWS t\n{rows};\nEND;".encode(),
        env={**os.environ, "DISGUISE_KEY": "A key that's longer than one block of SHA-256. " * 2},
        capture_output=True,
        check=True,
        timeout=120,
    ).stdout
    return [row[1:-2] for row in output.split(b"\n")[1:-1]]


def main():
    for name, kind, action, values, expected in PINNED:
        label = f"{name} as {kind}, with {action}"
        made_up = disguise(kind, action, values)
        assert list(map(len, made_up)) == [len(value.encode()) for value in values], label
        if action != "alias":
            assert len(set(made_up)) == len(set(values)), f"{label}: two values collide"

        digest = hashlib.sha256(b"\n".join(made_up)).hexdigest()[:16]
        assert digest == expected, f"{label}: the digest is now {digest}"


main()
