test "a definition gives a column its kind and its constraints" {
  name = ColumnName { table_name: "t", column: "a" }
  expect Column.parse("t", " a\nDECIMAL 2 ") == Column { name, kind: :decimal(2) }
  expect Column.parse("t", "a INT REFERENCES u.id UNIQUE NULL") == Column {
    name,
    kind: :int,
    is_nullable: true,
    is_unique: true,
    references: ColumnName { table_name: "u", column: "id" },
  }
}

test "a malformed definition is refused" {
  definition = each(
    "",
    "a",
    "1a INT",
    "a-b INT",
    "a BLOB",
    "a int",
    "a DECIMAL",
    "a DECIMAL 0",
    "a INT NULL NULL",
    "a INT NOT NULL",
    "a INT REFERENCES",
    "a INT REFERENCES u",
    "a INT REFERENCES u.b.c",
    "a INT REFERENCES u.b REFERENCES u.c",
  )
  expect Column.parse("t", definition) is none
}

fn fits(kind: Str, value: Str) -> Bool {
  column = Column.parse("t", "a {kind}") else panic("the test's definition is malformed")
  column.accepts(value)
}

test fits {
  "INT", "0"                              => true
  "INT", "-120"                           => true
  "INT", "123456789012345678901234567890" => true
  "INT", ""                               => false
  "INT", "-"                              => false
  "INT", "-0"                             => false
  "INT", "+1"                             => false
  "INT", "007"                            => false
  "INT", "1 2"                            => false
  "INT", "1.0"                            => false
  "INT", "'1'"                            => false
  "INT", "NULL"                           => false
  "INT NULL", "NULL"                      => true
  "DECIMAL 2", "-0.05"                    => true
  "DECIMAL 2", "-0.00"                    => false
  "DECIMAL 2", "1.5"                      => false
  "DECIMAL 2", "1.5x"                     => false
  "DECIMAL 2", ".50"                      => false
  "DECIMAL 2", "150"                      => false
  "DATE", "2024-02-29"                    => true
  "DATE", "2023-02-29"                    => false
  "DATE", "2023-2-28"                     => false
  "DATE", "20230228"                      => false
  "DATE", "2023-02-28T"                   => false
  "TEXT", "''"                            => true
  "TEXT", "'NULL'"                        => true
  "TEXT", "x'a'"                          => false
}
