// These tests run the real main on a simulated machine.
import server/scenarios { CommandResult, run_command, start_command, write_file }

fn with_tool(scene: fn()) {
  scenarios.run(main, autostart: false, settings: ["DISGUISE_KEY=test key"], scene)
}

fn disguise(policy_text: Str, dump: [u8]) -> CommandResult {
  write_file("policy", policy_text)
  run_command("policy", input: dump)
}

test "kept values and all spacing come through unchanged" with scenarios {
  dump = "TABLE t (a INT, b TEXT);\r\nROWS t ( 1 ,\t'a,\\')' ),\n(2,'é');\nEND;\n"
  with_tool(() => {
    expect disguise("t.a keep\nt.b keep", dump)
      == CommandResult { stdout: dump, stderr: "t: 2 rows\n" }
  })
}

test "a blank is NULL if it can be, and otherwise its type's empty value" with scenarios {
  heading = "TABLE t (a INT NULL, b INT, c DECIMAL 3, d DATE, e TEXT); ROWS t"
  policy_text = "t.a blank\nt.b blank\nt.c blank\nt.d blank\nt.e blank"
  with_tool(() => {
    expect disguise(policy_text, "{heading} (1, -22, 3.125, 1984-05-06, 'x'); END;").stdout
      == "{heading} (NULL, 0, 0.000, 1970-01-01, ''); END;"
  })
}

test "a column without a policy stops the run before its table is written" with scenarios {
  first = "TABLE t (a INT);\nROWS t (1);"
  second = "TABLE u (a INT, ssn TEXT);\nROWS u (1, '078-05-1120');"
  with_tool(() => {
    expect disguise("t.a keep\nu.a keep", "{first}\n{second}\nEND;") == CommandResult {
      exit_code: 2,
      stdout: first,
      stderr: "disguise: line 3: no policy for u.ssn\n",
    }
  })
}

test "a value that doesn't fit its column is located, but not shown" with scenarios {
  heading = "TABLE t (a TEXT);\nROWS t ('a'),\n"
  refused = CommandResult {
    exit_code: 1,
    stderr: "disguise: line 3: t.a in row 2 isn't a valid TEXT\n",
  }

  with_tool(() => {
    expect disguise("t.a keep", "{heading}(78051120);END;") == refused
    expect disguise("t.a blank", "{heading}(NULL);END;") == refused
    expect disguise("t.a keep", concat([heading, "('", [u8(0xff)], "');END;"])) == refused
  })
}

test "of two bad values, the one that comes first in the dump is reported" with scenarios {
  with_tool(() => {
    expect disguise(
      "t.a keep\nt.b keep",
      "TABLE t (a INT, b INT); ROWS t (1, x), (x, 1); END;",
    ).stderr == "disguise: line 1: t.b in row 1 isn't a valid INT\n"
  })
}

test "in a row of several lines, a bad value is reported on its own" with scenarios {
  with_tool(() => {
    expect disguise("t.a keep\nt.b keep", "TABLE t (a INT, b DATE); ROWS t (1,\n2\n); END;").stderr
      == "disguise: line 2: t.b in row 1 isn't a valid DATE\n"
  })
}

test "blanks can be longer than the values that they replace" with scenarios {
  dump = "TABLE t (a INT NULL); ROWS t {"(7),".repeat(99)}(7); END;"
  with_tool(() => {
    expect disguise("t.a blank", dump).stdout == dump.replace("7", "NULL")
  })
}

test "a policy or a file that can't be used exits with 2" with scenarios {
  with_tool(() => {
    expect disguise("t.a keep\nt.a keep", "END;") == CommandResult {
      exit_code: 2,
      stderr: "disguise: policy line 2: t.a already has a policy\n",
    }

    expect run_command("absent")
      == CommandResult { exit_code: 2, stderr: "disguise: \"absent\": no such file or folder\n" }
  })
}

test "output that's lost exits with 3" with scenarios {
  with_tool(() => {
    write_file("policy", "")
    write_file("dump", "END;")
    process = start_command("policy dump")
    process.close_output()
    expect process.wait_for_exit(1m) == 3
  })
}

test "nothing is written without a key" with scenarios {
  with_tool(() => {
    write_file("policy", "")
    expect run_command("DISGUISE_KEY= policy", input: "END;") == CommandResult {
      exit_code: 2,
      stderr: "disguise: set DISGUISE_KEY to a long random secret\n",
    }
  })
}

test "a substitute depends on the value, the group and the key, and on nothing else"
    with scenarios {
  dump = "TABLE t (a TEXT, b INT, c TEXT, d INT, e INT NULL); ROWS t"
    + " ('blanked',48151623,'48151623',48151623,NULL); END;"
  policy_text = "t.a blank\nt.b substitute x\nt.c substitute x\nt.d substitute y\nt.e substitute x"
  with_tool(() => {
    output = disguise(policy_text, dump).stdout
    row = output.cut_last('(').1 else panic("there's no row")
    [a, b, c, d, e] = row.split(',').list() else panic("there aren't five values")
    expect a == "''" and e == "NULL); END;"
    expect b.size == 8 and c == "'{b}'" and d != b and not output.contains("48151623")
    expect disguise("u.z substitute x", "TABLE u (z INT); ROWS u (48151623); END;").stdout
      .contains(b)

    write_file("policy", policy_text)
    rekeyed = run_command("DISGUISE_KEY=other policy", input: dump).stdout
    expect rekeyed.size == output.size and not rekeyed.contains(b)
  })
}

const demo_policy: Str = embed "../demo/members.policy"
const demo_dump: Str = embed "../demo/members.dump"
const demo_disguised: Str = embed "../demo/members.disguised"

// If this changes, new disguises won't join up with the ones that contractors already have.
test "the demo's disguise stays the same" with scenarios {
  with_tool(() => {
    expect disguise(demo_policy, demo_dump)
      == CommandResult { stdout: demo_disguised, stderr: "members: 3 rows\naccounts: 3 rows\n" }
  })
}

// Nor may these change. test/pinned.py has every character, but only as a digest.
test "each script's substitutes and aliases stay the same" with scenarios {
  pinned = [
    ("José Núñez", "Lfpí Fÿäqs", "Mosê Rþåot"),
    ("Łukasz", "Ķidosh", "Šadera"),
    ("Nguyễn", "RkddṠp", "MobeḼd"),
    ("Σοφία", "Χτύηξ", "Ϋππωϊ"),
    ("иванов", "ащњнэѐ", "эщбтга"),
    ("さくら", "べぴり", "ぁばば"),
    ("サトウ", "イグパ", "ワスミ"),
    ("李明", "燠僬", "餸堠"),
    ("김민준", "큢돗뮿", "뛝쏸쐧"),
    ("🙂", "🎆", "🕜"),
    ("00742-a", "00154-o", "84440-m"),
  ]

  heading = "TABLE t (a TEXT, b TEXT); ROWS t"
  with_tool(
    () => for (original, substitute, alias) in pinned {
      dump = "{heading} ('{original}', '{original}'); END;"
      expect disguise("t.a substitute x\nt.b alias", dump).stdout
        == "{heading} ('{substitute}', '{alias}'); END;"
    }
  )
}
