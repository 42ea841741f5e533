const keep_all = "t.a keep\nt.b keep\nu.a keep"
const table_t = "TABLE t (a INT UNIQUE, b TEXT);\n"

// Returns the row counts or the refusal, when the dump arrives `step` bytes at a time.
fn split_by(dump: [u8], step: Int) -> Text {
  var splitter = Splitter.new(Policy.parse(keep_all)), passed_on = List<u8>()
  for start in 0..=dump.size by step {
    piece = dump[start..].first_items(step)
    cut = splitter.cut(piece, marks.scan(piece), piece.size < step) catch e { return "{e}" }
    if cut is some(batch) { passed_on.extend(batch.text) }
  }

  row_counts = splitter.finish() catch e { return "{e}" }
  expect passed_on == dump
  row_counts.map(((name, count)) => "{name}={count}").join(" ")
}

fn split(dump: Str) -> Text {
  whole = split_by(dump, dump.size + 1)
  for step in [1, 7] { expect split_by(dump, step) == whole }
  whole
}

test "rows are counted across statements" {
  expect split("END;") == ""
  expect split("{table_t}ROWS t (1,'),(;'),\n(2,''); TABLE u(a INT);ROWS t(3,'') ;END;\n")
    == "t=3 u=0"
}

test "a table without a full policy is refused at its definition" {
  expect split("{table_t}\nTABLE u (a INT, ssn TEXT);") == "line 3: no policy for u.ssn"
}

test "a definition that's wrong is refused" {
  expect split("{table_t}{table_t}") == "line 2: the table t is defined twice"
  expect split("TABLE t (a INT,\na INT);") == "line 2: t.a is defined twice"
  expect split("TABLE t (a INT,\nb\n);").starts_with("line 2: expected a column")
  expect split("TABLE t (a INT), END;").starts_with("line 1: a parenthesis")
  expect split("\nDROP t;").starts_with("line 2: expected TABLE")
  expect split("ROWS t (1,'');") == "line 1: the table t isn't defined before its rows"
}

test "a reference may point forward, but only to a unique column of the same type" {
  expect split("TABLE u (a INT REFERENCES t.a);{table_t}END;") == "u=0 t=0"
  expect split("TABLE u (a INT REFERENCES t.a);END;")
    == "line 1: u.a references t.a, but the dump has no such UNIQUE column of that type"
  expect split("TABLE u (a TEXT REFERENCES t.a);{table_t}END;").contains("no such UNIQUE")
  expect split("TABLE u (a TEXT REFERENCES t.b);{table_t}END;").contains("no such UNIQUE")
}

test "a bad reference is found after sound columns, even if only its places differ" {
  sound = "TABLE t (a DECIMAL 2 UNIQUE, b DECIMAL 2 REFERENCES t.a);"
  expect split("{sound}TABLE u (a DECIMAL 2 REFERENCES t.a);END;") == "t=0 u=0"
  expect split("{sound}TABLE u (a DECIMAL 3 REFERENCES t.a);END;")
    == "line 1: u.a references t.a, but the dump has no such UNIQUE column of that type"
}

test "a row has one value for each column" {
  expect split("{table_t}ROWS t (1,''),\n(2);END;") == "line 3: row 2 of t has 1 value instead of 2"
  expect split("{table_t}ROWS t (1,'',3);END;") == "line 2: row 1 of t has 3 values instead of 2"
}

test "nothing can hide between rows" {
  rows =
    each("(1,'') x,(2,'');", "(1,''),x (2,'');", "(1,''),;", "(1,'')(2,'');", "(1,(2));", "(1,'')")
  expect split("{table_t}ROWS t {rows} END;").starts_with("line 2: a parenthesis")
  expect split("{table_t}ROWS t (1,''),(1,''),{rows} END;").starts_with("line 2: a parenthesis")
}

test "an unclosed quote is refused on its own line" {
  expect split("{table_t}ROWS t (1,'a),\n(2,'b');END;").starts_with("line 2: a quote isn't closed")
}

test "a dump ends with END, and only there" {
  dump = "{table_t}ROWS t (1,'a\\n'),(2,'b');END;"
  for size in 0..dump.size {
    expect split(dump.first_bytes(size)).ends_with("stops before its END")
  }

  expect split("END;\nx") == "line 2: the dump goes on after its END"
}
