#!/usr/bin/env python3
"""Runs the built program on dumps of many batches, which several cores rewrite at once."""
import os
import subprocess

MEMBERS = 999_999
POLICY = """
members.id substitute member
members.name alias
members.email substitute email
members.notes blank
accounts.owner substitute member
accounts.position keep
"""
TABLES = (
    "TABLE members (id INT UNIQUE, name TEXT, email TEXT UNIQUE, notes TEXT NULL);\n"
    "TABLE accounts (owner INT REFERENCES members.id, position INT);\n"
)


def disguise(dump, **variables):
    environment = {**os.environ, "DISGUISE_KEY": "test key", **variables}
    command = [os.environ["PROGRAM"], "policy"]
    return subprocess.run(
        command, input=dump, env=environment, capture_output=True, encoding="utf-8", timeout=120
    )


def statements():
    """Returns one long statement of members, and then a statement for each one's account."""
    members = ",\n".join(
        rf"({n},'José O\'Hara','member.number.{n}@example.org','secret (\\), \'{n}\';')"
        for n in range(1, MEMBERS + 1)
    )
    accounts = "".join(f"ROWS accounts\n({n},{n - 1});\n" for n in range(1, MEMBERS + 1))
    return f"{TABLES}ROWS members\n{members};\n{accounts}"


def check_rows_and_links(output):
    rows = [line[1:-2].split(",") for line in output.split("\n") if line.startswith("(")]
    members, accounts = rows[:MEMBERS], rows[MEMBERS:]
    assert sorted(int(member[0]) for member in members) == list(range(1, MEMBERS + 1))
    assert len({member[2] for member in members}) == MEMBERS
    assert accounts == [[member[0], str(position)] for position, member in enumerate(members)]

    # A random permutation leaves about one number of each length in place.
    assert sum(member[0] == str(n) for n, member in enumerate(members, 1)) < 30
    assert not any(word in output for word in ["José", "Hara", "@example.org", "secret"])


def check_stops(dump, whole_output, exit_code, message):
    stopped = disguise(dump)
    assert stopped.stderr == f"disguise: {message}\n", stopped.stderr
    assert stopped.returncode == exit_code
    assert whole_output.startswith(stopped.stdout) and "END" not in stopped.stdout


def check_long_row():
    value = r"secret\', (" * 3_000_000
    dump = f"{TABLES}ROWS members (1,'{value}','{value}',NULL);END;"
    result = disguise(dump)
    assert result.returncode == 0 and len(result.stdout) == len(dump)
    assert result.stdout.count(r"\', (") == 6_000_000 and "secret" not in result.stdout


def main():
    with open("policy", "w") as policy:
        policy.write(POLICY)

    body = statements()
    result = disguise(body + "END;\n")
    assert result.stderr == "members: 999,999 rows\naccounts: 999,999 rows\n", result.stderr
    assert result.returncode == 0
    output = result.stdout
    check_rows_and_links(output)
    assert disguise(body + "END;\n", STET_CORES="1").stdout == output
    assert disguise(body.replace("\n", " ") + "END; ").stdout == output.replace("\n", " ")

    last_line = body.count("\n") + 1
    late_table = "TABLE cards (pin TEXT); ROWS cards ('secret'); END;"
    two_faults = body.replace("\n(500000,'", "\n(x,'").replace("\n(503000,'", "\n(1,2,'")
    check_stops(body, output, 1, f"line {last_line}: the dump stops before its END")
    check_stops(body + late_table, output, 2, f"line {last_line}: no policy for cards.pin")
    check_stops(
        two_faults + "END;", output, 1, "line 500003: members.id in row 500000 isn't a valid INT"
    )
    check_long_row()


main()
