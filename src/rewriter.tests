// Compares the splitter and the rewriter together with the plain parser, on generated dumps.
import random { Rng }
import ./marks
import ./plain
import ./policy { Policy }
import ./splitter { Splitter }

const test_key = Key.new("test key")

// Works out one replacement by itself, with the plain permutation.
fn make_up(action: Str, kind: Str, original: Str) -> Text {
  var value = copy original.bytes
  salt = test_key.hash(0, action.trim_prefix("substitute "))
  if action == "alias" {
    aliases.write(test_key, edit value)
  } else if kind == "DATE" {
    dates.write(cipher.permute(test_key, dates.to_pair(salt, value)), edit value)
  } else {
    pair = identifiers.to_pair(test_key, salt, value)
    identifiers.write(test_key, salt, cipher.permute(test_key, pair), edit value)
  }

  value.into_text_lossy()
}

type Sample { dump: List<u8> = [], actions: Map<Text, Text> = Map() }

// Returns none if the dump is refused. It arrives `step` bytes at a time.
fn Sample.disguise(self, step: Int) -> List<u8>? {
  lines = @actions.map((name, action) => "{name} {action}")
  var cutter = Splitter.new(Policy.parse(lines.join("\n")))
  var rewriter = Rewriter.new(test_key), output = List<u8>()
  {
    for start in 0..=@dump.size by step {
      piece = @dump[start..].first_items(step)
      var batch = cutter.cut(piece, marks.scan(piece), piece.size < step) else continue
      rewriter.rewrite(edit batch)
      output.extend(batch.text)
    }

    _ = cutter.finish()
  } catch _ {
    expect plain.parse(output) fails plain.Malformed {}  // What was written so far mustn't load.
    return none
  }

  output
}

fn Sample.plain_disguise(self) -> List<u8>? {
  dump = plain.parse(@dump) catch _ { return none }
  if dump.columns.any(column => not @actions.has(column.name)) { return none }
  dump.disguise(@actions, make_up).into_bytes()
}

fn pick(edit rng: Rng, choices: [Str]) -> Text { choices[rng.below(choices.size)] }

fn any_value(edit rng: Rng, kind: Str) -> Text {
  sign = pick(edit rng, ["", "", "-"])
  number = 1 + rng.below(10.pow(rng.below(13)))
  fragments = [
    `\\`,
    `\'`,
    `\n`,
    ",",
    "),(",
    ";",
    "END;",
    " ",
    "0",
    "42",
    "Ann Lee",
    "é",
    "李",
    "🙂",
  ]
  match kind {
    "INT" => pick(edit rng, ["0", "{sign}{number}", "{number}{number}{number}"])
    "DECIMAL 2" => pick(edit rng, ["0.00", "{sign}0.05", "{sign}{number}.{10 + rng.below(90)}"])
    "DATE" => "{1999 + rng.below(3)}-0{1 + rng.below(9)}-{10 + rng.below(19)}"
    else => "'{List.filled_by(rng.below(12), _ => pick(edit rng, fragments)).join("")}'"
  }
}

fn Sample.add(edit self, edit rng: Rng, tokens: [Str]) {
  for token in tokens {
    @dump.extend(token)
    @dump.extend(pick(edit rng, ["", "", "", " ", "\n", "\r\n\t "]))
  }
}

// Two tables, each with a key, a link to the other's key and a free column. Their rows come in
// several statements.
fn any_sample(seed: u64) -> Sample {
  var rng = random.new(seed), sample = Sample {}, keys = List<Text>()
  kinds = ["INT", "DECIMAL 2", "DATE", "TEXT", "TEXT"]
  key_kind = pick(edit rng, kinds)
  free_kind = pick(edit rng, kinds)
  for _ in 0..=rng.below(8) { keys.push_unique(any_value(edit rng, key_kind)) }

  for (name, other) in [("t", "u"), ("u", "t")] {
    key_action = pick(edit rng, ["keep", "substitute x", "substitute y"])
    text_action = if free_kind == "TEXT" { "alias" } else { "blank" }
    sample.actions["{name}.id"] = key_action
    sample.actions["{other}.link"] = pick(edit rng, [key_action, key_action, "blank"])
    sample.actions["{name}.free"] = pick(edit rng, ["keep", "blank", "substitute x", text_action])
    free = "free {free_kind} {pick(edit rng, ["", "NULL"])}"
    link = "link {key_kind} NULL REFERENCES {other}.id"
    sample.add(edit rng, ["TABLE {name}", "(", free, ",", "id {key_kind} UNIQUE", ",", link, ")"])

    for row, key in keys {
      sample.add(edit rng, [if row == 0 or rng.below(4) == 0 { ";ROWS {name}" } else { "," }])
      value = any_value(edit rng, free_kind)
      target = if rng.below(4) == 0 { "NULL" } else { keys[rng.below(keys.size)] }
      sample.add(edit rng, ["(", value, ",", key, ",", target, ")"])
    }

    sample.add(edit rng, [";"])
  }

  sample.add(edit rng, ["END", ";"])
  sample
}

test "the output matches the plain parser's, however the input arrives" (seed: u64, step: u8) {
  sample = any_sample(seed)
  expected = sample.plain_disguise() else panic("a generated dump is well formed")
  expect sample.disguise(sample.dump.size + 1) == expected
  expect sample.disguise(Int(step) + 1) == expected
}

test "the output loads, with the same row counts and the same links" (seed: u64) {
  sample = any_sample(seed)
  before = plain.parse(sample.dump)
  after = plain.parse(sample.disguise(100) else panic("a generated dump is well formed"))
  expect after.columns.map(each => each.values.size) == before.columns.map(each => each.values.size)

  var links = before.load()
  links.retain((link, _) => sample.actions.get(link.0) != "blank")
  expect after.load() == links
}

test "a damaged dump is refused exactly when the plain parser refuses it" (seed: u64) {
  original = any_sample(seed)
  var rng = random.new(seed)
  for byte in concat([`'\(),;0-.x `, "\n", [u8(0), 0x0c, 0xc3]]) {
    var sample = copy original
    at = rng.below(sample.dump.size)
    match rng.below(3) {
      0 => sample.dump[at] = byte
      1 => sample.dump.insert(at, byte)
      else => sample.dump.remove(at)
    }

    expect sample.disguise(1 + rng.below(300)) == sample.plain_disguise()
  }
}

fn any_characters(edit rng: Rng, characters: Str, count: Int) -> Text {
  choices = characters.char_list()
  List.filled_by(count, _ => "{choices[rng.below(choices.size)]}").join("")
}

// The values of a long column vary around one size, since that decides which code they reach.
fn value_of_size(edit rng: Rng, kind: Str, size: Int) -> Text {
  count = rng.below(size + 1)
  if kind == "DATE" {
    year = pick(edit rng, ["0000", "1896", "1900", "2023", "2024", "2024", "9999"])
    return "{year}-{(1 + rng.below(12)).zero_pad(2)}-{(1 + rng.below(1 + size * 2)).zero_pad(2)}"
  }

  if kind == "TEXT" {
    characters = pick(edit rng, ["0019-", "azAZ09@. ", "lnrZz", "ab ", "aé’ 9李", "/:[`\{~"])
    escape = pick(edit rng, ["", "", "", "", `\n`, `\\n`, `\'`])
    return "'{any_characters(edit rng, characters, count * size / 2)}{escape}'"
  }

  places = kind.trim_prefix("DECIMAL ").to_int() else 0
  whole = any_characters(edit rng, "0123456789", count).to_int() else 0
  fraction = if places > 0 { ".{any_characters(edit rng, "0059", places)}" } else { "" }
  is_zero = whole == 0 and fraction.bytes.all(byte => byte is '0' | '.')
  "{if is_zero { "" } else { pick(edit rng, ["", "-"]) }}{whole}{fraction}"
}

// One table with enough rows to fill the lanes.
fn long_sample(edit rng: Rng, kind: Str) -> Sample {
  var sample = Sample {}
  last_action = if kind == "TEXT" { "alias" } else { "substitute x" }
  names = ["a", "b"].first_items(1 + rng.below(2)).list()
  for name in names {
    sample.actions["t.{name}"] = pick(edit rng, ["keep", "blank", "substitute {name}", last_action])
  }

  null = pick(edit rng, ["", "NULL"])
  size = 1 + rng.below(13)
  sample.add(edit rng, ["TABLE t (", names.map(name => "{name} {kind} {null}").join(","), ")"])
  for row in 0..60 + rng.below(80) {
    sample.add(edit rng, [if row == 0 or rng.below(50) == 0 { ";ROWS t" } else { "," }])
    for index in 0..names.size {
      is_null = null != "" and rng.below(5) == 0
      value = if is_null { "NULL" } else { value_of_size(edit rng, kind, size) }
      sample.add(edit rng, [if index == 0 { "(" } else { "," }, value])
    }

    sample.add(edit rng, [")"])
  }

  sample.add(edit rng, [";END;"])
  sample
}

test "long columns match the plain parser's, whole or damaged" (seed: u64) {
  var rng = random.new(seed)
  kinds = ["INT", "DECIMAL 1", "DECIMAL 2", "DECIMAL 7", "DECIMAL 8", "DATE", "DATE"]
  var sample = long_sample(edit rng, if rng.below(2) == 0 { "TEXT" } else { pick(edit rng, kinds) })
  expected = sample.plain_disguise() else panic("a generated dump is well formed")
  expect sample.disguise(500 + rng.below(5000)) == expected

  damage = "'-./0139:Nx "
  sample.dump[sample.dump.size - 1 - rng.below(sample.dump.size / 2)] = damage[rng.below(12)]
  expect sample.disguise(sample.dump.size + 1) == sample.plain_disguise()
}

test "rows that end on either side of a window's edge match the plain parser's" {
  actions = Map<Text, Text>.of_pairs([("t.a", "keep"), ("t.b", "alias"), ("t.c", "substitute x")])
  rows = "('', 'Ann Lee', 48151623),".repeat(9)
  filler = "x".repeat(window_size - rows.size - "('', 'Bo', 42)".size + each(0, 1))
  heading = "TABLE t (a TEXT, b TEXT, c INT); ROWS t "
  dump = concat([heading, rows, "('{filler}', 'Bo', 42),", rows, "('', '', 0); END;"])
  sample = Sample { dump, actions }
  expect sample.disguise(dump.size + 1) == sample.plain_disguise()
}

test "values far into a batch are disguised and checked like the first ones" {
  actions = Map<Text, Text>.of_pairs([("t.a", "keep"), ("t.b", "alias"), ("t.c", "substitute x")])
  first = "TABLE t (a TEXT, b TEXT, c TEXT); ROWS t ('{"x".repeat(2 * window_size)}', '', '')"
  rows = ",('', 'Ann Lee', 'José')".repeat(min_lanes)
  var sample = Sample { dump: concat([first, rows, ",('?', '', ''); END;"]), actions }
  expect sample.disguise(sample.dump.size + 1) == (sample.plain_disguise() else [])

  sample.dump = sample.dump.replace("?", [u8(0xff)])
  expect sample.disguise(sample.dump.size + 1) is none
}

test "two tables whose rows take turns match the plain parser's" {
  var sample = Sample { dump: copy "TABLE t (a INT, b TEXT); TABLE u (a INT NULL);".bytes }
  sample.actions = Map.of_pairs([("t.a", "substitute x"), ("t.b", "blank"), ("u.a", "blank")])
  for n in 0..70 {
    sample.dump.extend("ROWS t ({n}, '{"x".repeat(n / 3)}'); ROWS u ({n});")
  }

  sample.dump.extend("END;")
  expect sample.disguise(sample.dump.size + 1) == sample.plain_disguise()
}

// The tables are all as wide, so one's rows could pass for another's. Each column has any flags,
// and any action that they allow. The values needn't be unique or linked, as that isn't checked.
fn alike_tables(seed: u64, table_count: Int) -> Sample {
  var rng = random.new(seed)
  kind = pick(edit rng, ["INT", "DECIMAL 2", "DATE", "TEXT"])
  var sample = Sample {}
  for n in 0..table_count {
    key_action = pick(edit rng, ["keep", "blank", "substitute g{n}"])
    free_actions = ["keep", "blank", "substitute x", if kind == "TEXT" { "alias" } else { "blank" }]
    link = "{pick(edit rng, ["", "UNIQUE"])} NULL REFERENCES t{n}.id"
    sample.actions["t{n}.id"] = key_action
    sample.actions["t{n}.link"] = pick(edit rng, [key_action, "blank"])
    sample.actions["t{n}.free"] = pick(edit rng, free_actions)
    sample.dump.extend("TABLE t{n} (id {kind} UNIQUE NULL, link {kind} {link}, free {kind});")
  }

  for statement in 0..2 * table_count {
    rows = List.filled_by(1 + rng.below(min_lanes), _ => {
      "({List.filled_by(3, _ => any_value(edit rng, kind)).join(",")})"
    })

    n = if statement < table_count { statement } else { rng.below(table_count) }
    sample.dump.extend("ROWS t{n} {rows.join(",")};")
  }

  sample.dump.extend("END;")
  sample
}

test "each column gets its own table's action, whatever its flags" (seed: u64) {
  sample = alike_tables(seed, table_count: 4)
  expect sample.disguise(sample.dump.size + 1) == (sample.plain_disguise() else [])
}

test "two tables are told apart, however many are defined between them" {
  last = each(2, 64, 256)
  var sample = Sample {}
  for n in 0..=last {
    sample.dump.extend("TABLE t{n} (a INT);")
    sample.actions["t{n}.a"] = if n == last { "substitute x" } else { "keep" }
  }

  sample.dump.extend("ROWS t0 (7); ROWS t{last} (4815); END;")
  expect sample.disguise(sample.dump.size + 1) == (sample.plain_disguise() else [])
}

// The rest of these tests try each place where fast code hands a value over to plainer code.

// A table with a column of this kind for each action. All the columns have the same values.
fn table_of(kind: Str, actions: [Text], values: [Text]) -> Sample {
  definitions = List.filled_by(actions.size, n => "c{n} {kind}")
  rows = values.map(value => "({actions.map(_ => value).join(", ")})")
  Sample {
    dump: concat(["TABLE t (", definitions.join(", "), "); ROWS t ", rows.join(",\n"), "; END;"]),
    actions: Map.of_pairs(List.filled_by(actions.size, n => ("t.c{n}", actions[n]))),
  }
}

// The sample's values have to be ones that don't stay the same by chance.
fn Sample.check_nothing_gets_out(self, step: Int) {
  output = @disguise(step) else panic("the sample is well formed")
  (before, after) = (plain.parse(@dump), plain.parse(output))
  for index, column in before.columns {
    for row, value in column.values { expect after.columns[index].values[row] != value }
  }

  expect output == before.disguise(@actions, make_up).bytes
}

fn groups(count: Int) -> List<Text> { List.filled_by(count, n => "substitute g{n}") }

test "a group that finds no room on the shelf is still disguised" {
  (kind, front) = each(("INT", "481516"), ("DECIMAL 2", "-4815."), ("DATE", "1984-05-"))
  values = List.filled_by(10, n => "{front}{10 + n}")
  table_of(kind, groups(shelf.capacity + 2), values).check_nothing_gets_out(step: 9999)
}

test "a group that takes another's place on the shelf gets its own substitutes" {
  (kind, value) = each(("INT", "4815"), ("DATE", "1984-05-06"))
  var sample = table_of(kind, groups(shelf.capacity), List.filled(min_lanes, value))
  (heading, some(rows)) = sample.dump.utf8_lossy().cut(';') else panic("there's a definition")

  // Each batch has enough of u's rows for the lanes. By the time t is back, its tables have gone.
  statement = "ROWS u {"({value}),".repeat(min_lanes)}({value});".pad_end(sample.dump.size)
  idle_spell = statement.repeat(shelf.max_idle_batches + 4)
  sample.dump =
    concat(["{heading};", rows.trim_suffix("END;"), "TABLE u (a {kind});", idle_spell, rows])
  sample.actions["u.a"] = "substitute late"
  sample.check_nothing_gets_out(step: statement.size)
}

// A value that the fastest code takes, and one that it hands over. A # stands for two digits.
table Handover      | kind: Str   | usual: Str         | unusual: Str {
  nine_digits       | "INT"       | "481516#"          | "-4815162#"
  nine_with_a_point | "DECIMAL 2" | "4815.#"           | "4815162.#"
  seven_places      | "DECIMAL 7" | "4.81516#"         | "48.15162#"
  eight_places      | "DECIMAL 8" | "4.815162#"        | "-0.815162#"
  leap_day          | "DATE"      | "19#-03-01"        | "1984-02-29"
  accented_text     | "TEXT"      | "'Jose #'"         | "'José #'"
  curly_apostrophe  | "TEXT"      | "'O-Hara #'"       | "'O’Hara#'"
  long_word         | "TEXT"      | "'Wolfeschlegel#'" | "'Wolfeschlegels#'"
}

// Of the first 64 rows, one, a few, just enough for the lanes, or all are unusual. They include the
// last lane. Three more rows are too few for the lanes.
fn check_mixed_column(kind: Str, usual: Str, unusual: Str) {
  unusual_count = each(1, min_lanes - 1, min_lanes, lanes)
  values = List.filled_by(lanes + 3, row => {
    pattern = if (row + 1) * 9 % lanes < unusual_count { unusual } else { usual }
    pattern.replace("#", "{10 + row}")
  })

  actions: List<Text> = ["substitute x", if kind == "TEXT" { "alias" } else { "blank" }]
  table_of(kind, actions, values).check_nothing_gets_out(step: 99_999)
}

test "unusual values among usual ones are disguised, however many there are" {
  handover = each(Handover.all)
  check_mixed_column(handover.kind, handover.usual, handover.unusual)
}

test "values that are just too long for the lanes are disguised" {
  (kind, quote, size) = each(("INT", "", 64), ("TEXT", "'", 64), ("TEXT", "'", 61))
  digits = "#" + "7".repeat(size - 2)
  check_mixed_column(kind, "{quote}{digits}{quote}", "{quote}{digits}7{quote}")
}

test "a bad value is refused whichever code meets it, and whatever its action" {
  (kind, usual, bad) = each(
    ("INT", "7", "NULL"),
    ("INT", "7", "07"),
    ("INT", "4815162342", "04815162342"),
    ("DECIMAL 8", "4.81516234", "4.8151623"),
    ("DATE", "1984-05-06", "NULL"),
    ("DATE", "1984-02-29", "1985-02-29"),
    ("TEXT", "'Ann'", "NULL"),
    ("TEXT NULL", "NULL", "Nell"),
    ("INT NULL", "NULL", "NULL4815"),
  )

  last = each(1, min_lanes)
  var values: List<Text> = List.filled(last + 1, usual)
  action = each("keep", "blank", "substitute x", "alias")
  if action == "alias" and not kind.starts_with("TEXT") { return }
  actions: List<Text> = [action]
  expect table_of(kind, actions, values).disguise(999) is not none
  values[last] = bad
  expect table_of(kind, actions, values).disguise(999) is none
}

test "blanks leave nothing behind, however much is kept between them" {
  (kind, value) = each(
    ("TEXT", "'{"secret ".repeat(9)}'"),
    ("DECIMAL 6", "48151623424815162342.481516"),
    ("DECIMAL 7", "48151623424815162342.4815162"),
  )

  rows = List.filled_by(40, n => "({value},'{"k".repeat(100 + n)}',7)")
  sample = Sample {
    dump: concat(["TABLE t (a {kind}, b TEXT, c INT NULL); ROWS t ", rows.join(","), "; END;"]),
    actions: Map.of_pairs([("t.a", "blank"), ("t.b", "keep"), ("t.c", "blank")]),
  }

  expect sample.disguise(sample.dump.size + 1) == (sample.plain_disguise() else [])
}

test "every word gets its alias, however few are left waiting at the end of a batch" {
  names = List.filled_by(each(lanes - 1, lanes, lanes + 1), n => "'Hamilton{n}'")
  nulls: List<Text> = List.filled(min_lanes, "NULL")
  sample = table_of("TEXT NULL", ["alias"], names + nulls)
  expect sample.disguise(sample.dump.size + 1) == (sample.plain_disguise() else [])
}

test "blanks that grow don't overwrite what's next as they use up the room that others freed" {
  definitions = List.filled_by(12, n => "c{n} INT NULL").join(",")
  rest = ",7".repeat(11)
  rows = "({"4".repeat(each(160..200))}{rest}){",(7{rest})".repeat(4)}"
  sample = Sample {
    dump: concat(["TABLE t ({definitions}); ROWS t {rows}; END;"]),
    actions: Map.of_pairs(
      List.filled_by(12, n => ("t.c{n}", if n == 11 { "keep" } else { "blank" }))
    ),
  }

  expect sample.disguise(sample.dump.size + 1) == (sample.plain_disguise() else [])
}
