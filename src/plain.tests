// A plain parser and loader, written from README.md. It reads a whole dump a byte at a time, and
// shares no code with the program.
import time

// `column` is set on the tokens that are values.
pub data Token { space_before: Text, text: Text, column: Int? = none }

pub data Column {
  name: Text,
  kind: Text,
  places: Int = 0,
  flags: List<Text> = [],
  target: Text = "",
  values: List<Text> = [],
}

pub data Dump { tokens: List<Token>, columns: List<Column> = [], next: Int = 0 }
pub data Malformed {}

fn insist(condition: Bool) {
  if not condition { fail Malformed {} }
}

// The last token is empty, and holds the space at the end.
fn tokenize(bytes: [u8]) -> List<Token> {
  insist(bytes.utf8() is not none)
  var tokens = List<Token>(), at = 0
  loop {
    space_start = at
    while at < bytes.size and " \t\r\n".bytes.has(bytes[at]) { at += 1 }
    start = at
    if bytes.get(at) == '\'' {
      at = string_end(bytes, at)
    } else if at < bytes.size and "(),;".bytes.has(bytes[at]) {
      at += 1
    } else {
      while at < bytes.size and not "(),;' \t\r\n".bytes.has(bytes[at]) { at += 1 }
    }

    space_before = bytes[space_start..start].utf8_lossy()
    tokens.push(Token { space_before, text: bytes[start..at].utf8_lossy() })
    if at == start { return tokens }
  }
}

fn string_end(bytes: [u8], start: Int) -> Int {
  var at = start + 1
  loop {
    insist(at < bytes.size and bytes[at] >= ' ')
    if bytes[at] == '\'' { return at + 1 }
    if bytes[at] == '\\' {
      at += 1
      insist(at < bytes.size and `'\nrt`.bytes.has(bytes[at]))
    }

    at += 1
  }
}

fn Dump.word(edit self) -> Text {
  insist(@next < @tokens.size)
  @next += 1
  @tokens[@next - 1].text
}

fn Dump.skips(edit self, text: Str) -> Bool {
  is_next = @tokens.get(@next)?.text == text
  if is_next { @next += 1 }
  is_next
}

fn Dump.name(edit self) -> Text {
  word = @word()
  insist(word != "" and not word[0].is_digit())
  insist(word.bytes.all(byte => byte.is_letter() or byte.is_digit() or byte == '_'))
  word
}

fn Dump.column(edit self, table_name: Str) {
  name = @name()
  var column = Column { name: "{table_name}.{name}", kind: @word() }
  insist(column.kind is "INT" | "DECIMAL" | "DATE" | "TEXT")
  insist(@columns.all(other => other.name != column.name))
  if column.kind == "DECIMAL" {
    column.places = @word().parse_digits(10) else fail Malformed {}
    insist(column.places > 0)
  }

  while @tokens.get(@next)?.text is some("NULL" | "UNIQUE" | "REFERENCES") {
    flag = @word()
    insist(not column.flags.has(flag))
    if flag == "REFERENCES" { column.target = @word() }
    column.flags.push(flag)
  }

  @columns.push(column)
}

fn Dump.row(edit self, indexes: [Int]) {
  for position, index in indexes {
    insist(@skips(if position == 0 { "(" } else { "," }))
    value = @word()
    insist(fits(@columns[index], value))
    @columns[index].values.push(value)
    @tokens[@next - 1].column = index
  }

  insist(@skips(")"))
}

fn fits(column: Column, value: Str) -> Bool {
  if value == "NULL" { return column.flags.has("NULL") }
  if column.kind == "TEXT" { return value.starts_with("'") }
  if column.kind == "DATE" {
    return time.Date.parse(value) is some(date) and "{date}" == value
  }

  (whole, fraction) = value.trim_prefix("-").cut('.')
  digits = whole + (fraction else "")
  if whole == "" or not digits.bytes.all(byte => byte.is_digit()) { return false }
  if whole.starts_with("0") and whole != "0" { return false }
  if value.starts_with("-") and digits.replace("0", "") == "" { return false }
  if column.kind == "INT" { fraction is none } else { fraction?.size == column.places }
}

pub fn parse(bytes: [u8]) -> Dump {
  var dump = Dump { tokens: tokenize(bytes) }, tables = Map<Text, List<Int>>()
  while not dump.skips("END") {
    keyword = dump.word()
    name = dump.name()
    if keyword == "TABLE" {
      first = dump.columns.size
      insist(not tables.has(name) and dump.skips("("))
      dump.column(name)
      while dump.skips(",") { dump.column(name) }
      insist(dump.skips(")"))
      tables[name] = List.filled_by(dump.columns.size - first, i => first + i)
    } else {
      insist(keyword == "ROWS")
      indexes = tables.get(name) else fail Malformed {}
      dump.row(indexes)
      while dump.skips(",") { dump.row(indexes) }
    }

    insist(dump.skips(";"))
  }

  insist(dump.skips(";") and dump.skips(""))
  for column in dump.columns.filter(each => each.flags.has("REFERENCES")) {
    target = dump.columns.first_where(each => each.name == column.target) else fail Malformed {}
    insist(target.flags.has("UNIQUE") and target.kind == column.kind)
    insist(target.places == column.places)
  }

  dump
}

// Fails if a database would refuse the rows. Otherwise it returns, for each value that's a link,
// the number of the row that it leads to.
pub fn Dump.load(self) -> Map<(Text, Int), Int> {
  var links = Map<(Text, Int), Int>()
  for column in @columns {
    for row, value in column.values {
      if value == "NULL" { continue }
      if column.flags.has("UNIQUE") { insist(column.values.find(value) == row) }
      target = @columns.first_where(each => each.name == column.target) else continue
      links[(column.name, row)] = target.values.find(value) else fail Malformed {}
    }
  }

  links
}

fn blank(column: Column) -> Text {
  if column.flags.has("NULL") { return "NULL" }
  match column.kind {
    "INT" => "0"
    "DECIMAL" => "0." + "0".repeat(column.places)
    "DATE" => "1970-01-01"
    else => "''"
  }
}

// `make_up` is given an action, a type and a value, and returns the value's replacement.
pub fn Dump.disguise(self, actions: Map<Text, Text>, make_up: fn(Str, Str, Str) -> Text) -> Text {
  var output = ""
  for token in @tokens {
    output.add(token.space_before)
    index = token.column else {
      output.add(token.text)
      continue
    }

    column = @columns[index]
    action = actions.get(column.name) else fail Malformed {}
    if action == "blank" {
      output.add(blank(column))
    } else if action == "keep" or token.text == "NULL" {
      output.add(token.text)
    } else {
      output.add(make_up(action, column.kind, token.text))
    }
  }

  output
}

test "the plain loader follows links, and refuses a repeated key or a dangling link" {
  heading = "TABLE t (id INT UNIQUE, boss INT NULL REFERENCES t.id); ROWS t"
  expect parse("{heading} (7, 8), (8, NULL); END;").load().values() == [1]
  expect parse("{heading} (7, 7), (7, NULL); END;").load() fails Malformed {}
  expect parse("{heading} (7, 9); END;").load() fails Malformed {}
}
