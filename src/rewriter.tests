// Compares the splitter and the rewriter together with the plain parser, on generated dumps.
import random { Rng }
import ./plain
import ./policy { Policy }
import ./splitter { Splitter }

const test_key = Key.new("test key")

// Works out one replacement by itself, with the plain permutation.
fn make_up(action: Str, kind: Str, original: Str) -> Text {
  var value = copy original.bytes
  salt = test_key.hash(0, action.trim_prefix("substitute "))
  if action == "alias" {
    aliases.write(test_key, edit value)
  } else if kind == "DATE" {
    dates.write(cipher.permute(test_key, dates.to_pair(salt, value)), edit value)
  } else {
    pair = identifiers.to_pair(test_key, salt, value)
    identifiers.write(test_key, salt, cipher.permute(test_key, pair), edit value)
  }

  value.into_text_lossy()
}

type Sample { dump: List<u8> = [], actions: Map<Text, Text> = Map() }

// Returns none if the dump is refused. It arrives `step` bytes at a time.
fn Sample.disguise(self, step: Int) -> List<u8>? {
  lines = @actions.map((name, action) => "{name} {action}")
  var cutter = Splitter.new(Policy.parse(lines.join("\n")))
  var output = List<u8>()
  {
    for start in 0..=@dump.size by step {
      piece = @dump[start..].first_items(step)
      batch = cutter.cut(piece, marks.scan(piece), piece.size < step) else continue
      output.append(rewrite(test_key, batch))
    }

    _ = cutter.finish()
  } catch _ {
    expect plain.parse(output) fails plain.Malformed {}  // What was written so far mustn't load.
    return none
  }

  output
}

fn Sample.plain_disguise(self) -> List<u8>? {
  dump = plain.parse(@dump) catch _ { return none }
  if dump.columns.any(column => not @actions.has(column.name)) { return none }
  dump.disguise(@actions, make_up).into_bytes()
}

fn pick(edit rng: Rng, choices: [Str]) -> Text { choices[rng.below(choices.size)] }

fn any_value(edit rng: Rng, kind: Str) -> Text {
  sign = pick(edit rng, ["", "", "-"])
  number = 1 + rng.below(10.pow(rng.below(13)))
  fragments = [
    `\\`,
    `\'`,
    `\n`,
    ",",
    "),(",
    ";",
    "END;",
    " ",
    "0",
    "42",
    "Ann Lee",
    "é",
    "李",
    "🙂",
  ]
  match kind {
    "INT" => pick(edit rng, ["0", "{sign}{number}", "{number}{number}{number}"])
    "DECIMAL 2" => pick(edit rng, ["0.00", "{sign}0.05", "{sign}{number}.{10 + rng.below(90)}"])
    "DATE" => "{1999 + rng.below(3)}-0{1 + rng.below(9)}-{10 + rng.below(19)}"
    else => "'{List.filled_by(rng.below(12), _ => pick(edit rng, fragments)).join("")}'"
  }
}

fn Sample.add(edit self, edit rng: Rng, tokens: [Str]) {
  for token in tokens {
    @dump.extend(token)
    @dump.extend(pick(edit rng, ["", "", "", " ", "\n", "\r\n\t "]))
  }
}

// Two tables, each with a key, a link to the other's key and a free column. Their rows come in
// several statements.
fn any_sample(seed: u64) -> Sample {
  var rng = random.new(seed), sample = Sample {}, keys = List<Text>()
  kinds = ["INT", "DECIMAL 2", "DATE", "TEXT", "TEXT"]
  key_kind = pick(edit rng, kinds)
  free_kind = pick(edit rng, kinds)
  for _ in 0..=rng.below(8) { keys.push_unique(any_value(edit rng, key_kind)) }

  for (name, other) in [("t", "u"), ("u", "t")] {
    key_action = pick(edit rng, ["keep", "substitute x", "substitute y"])
    text_action = if free_kind == "TEXT" { "alias" } else { "blank" }
    sample.actions["{name}.id"] = key_action
    sample.actions["{other}.link"] = pick(edit rng, [key_action, key_action, "blank"])
    sample.actions["{name}.free"] = pick(edit rng, ["keep", "blank", "substitute x", text_action])
    free = "free {free_kind} {pick(edit rng, ["", "NULL"])}"
    link = "link {key_kind} NULL REFERENCES {other}.id"
    sample.add(edit rng, ["TABLE {name}", "(", free, ",", "id {key_kind} UNIQUE", ",", link, ")"])

    for row, key in keys {
      sample.add(edit rng, [if row == 0 or rng.below(4) == 0 { ";ROWS {name}" } else { "," }])
      value = any_value(edit rng, free_kind)
      target = if rng.below(4) == 0 { "NULL" } else { keys[rng.below(keys.size)] }
      sample.add(edit rng, ["(", value, ",", key, ",", target, ")"])
    }

    sample.add(edit rng, [";"])
  }

  sample.add(edit rng, ["END", ";"])
  sample
}

test "the output matches the plain parser's, however the input arrives" (seed: u64, step: u8) {
  sample = any_sample(seed)
  expected = sample.plain_disguise() else panic("a generated dump is well formed")
  expect sample.disguise(sample.dump.size + 1) == expected
  expect sample.disguise(Int(step) + 1) == expected
}

test "the output loads, with the same row counts and the same links" (seed: u64) {
  sample = any_sample(seed)
  before = plain.parse(sample.dump)
  after = plain.parse(sample.disguise(100) else panic("a generated dump is well formed"))
  expect after.columns.map(each => each.values.size) == before.columns.map(each => each.values.size)

  var links = before.load()
  links.retain((link, _) => sample.actions.get(link.0) != "blank")
  expect after.load() == links
}

test "a damaged dump is refused exactly when the plain parser refuses it" (seed: u64) {
  original = any_sample(seed)
  var rng = random.new(seed)
  for byte in concat([`'\(),;0-.x `, "\n", [u8(0), 0x0c, 0xc3]]) {
    var sample = copy original
    at = rng.below(sample.dump.size)
    match rng.below(3) {
      0 => sample.dump[at] = byte
      1 => sample.dump.insert(at, byte)
      else => sample.dump.remove(at)
    }

    expect sample.disguise(1 + rng.below(300)) == sample.plain_disguise()
  }
}
