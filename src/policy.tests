// Returns the actions for the columns of a table named t, or the message that refuses them.
fn planned(policy_text: Str, definitions: Str) -> Text {
  columns = definitions.split(',').map(each => Column.parse("t", each) else panic("malformed"))
  plan = Policy.parse(policy_text).plan(columns) catch e { return "{e}" }
  plan.rules.map(rule => "{rule.action}").join(" ")
}

test "a policy may have comments, blank lines and columns that the dump lacks" {
  expect planned("# Hello\n\nt.b  blank # why\r\nu.c keep\nt.a keep", "a INT, b TEXT")
    == "keep blank"
}

test "a line that isn't understood is refused" {
  line = each("t.a", "a keep", "t.a kept", "t.a keep blank", "t.a substitute", "t.a substitute a b")
  expect Policy.parse("\n{line}") fails :malformed(2)
}

test "a group's name is kept whole, since it decides the substitutes" {
  group = "Member_9".repeat(40)
  expect Policy.parse("t.a substitute {group}").actions.values() == [:substitute(group)]
}

test "a column has exactly one policy" {
  expect planned("t.a blank\nt.a keep", "a INT") == "line 2: t.a already has a policy"
  expect planned("t.b keep\nu.a keep", "a INT, b INT, c INT") == "no policy for t.a, t.c"
}

test "a table's missing columns are reported, whatever else is wrong with its policy" {
  expect planned("t.a keep", "a INT REFERENCES u.id, ssn TEXT") == "no policy for t.ssn"
  expect planned("t.a blank", "a INT UNIQUE, ssn TEXT") == "no policy for t.ssn"
}

test "a unique column can only be blanked with NULLs" {
  expect planned("t.a blank", "a INT UNIQUE NULL") == "blank"
  expect planned("t.a blank", "a INT UNIQUE")
    == "t.a is UNIQUE, but its policy can make two values equal"
}

test "a link has its target's policy, or becomes NULL" {
  broken = "the policy would break the link from t.a to u.id"
  expect planned("t.a keep\nu.id keep", "a INT REFERENCES u.id") == "keep"
  expect planned("t.a blank\nu.id keep", "a INT NULL REFERENCES u.id") == "blank"
  expect planned("t.a blank\nu.id blank", "a INT REFERENCES u.id") == broken
  expect planned("t.a keep\nu.id blank", "a INT NULL REFERENCES u.id") == broken
  expect planned("t.a substitute x\nu.id substitute x", "a INT UNIQUE REFERENCES u.id")
    .starts_with("substitute")
  expect planned("t.a substitute x\nu.id substitute y", "a INT REFERENCES u.id") == broken
  expect planned("t.a keep\nu.id substitute x", "a INT REFERENCES u.id") == broken
  expect planned("t.a keep", "a INT REFERENCES u.id") == "no policy for u.id"
}

test "an alias is only for text that's neither a key nor a link" {
  expect planned("t.a alias", "a TEXT") == "alias"
  expect planned("t.a alias", "a DATE") == "t.a isn't TEXT, so it can't have an alias"
  expect planned("t.a alias", "a TEXT NULL UNIQUE").contains("can make two values equal")
  expect planned("t.a alias\nu.id alias", "a TEXT REFERENCES u.id").contains("break the link")
}
