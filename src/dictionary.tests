import random
import ./columns { test_key }

fn plain_alias(original: Str) -> Text? {
  if original.trim().size > 63 { return none }  // A cell leaves out the spaces around it.
  var value = copy original.bytes
  aliases.write(test_key, edit value)
  value.into_text_lossy()
}

// The second time round, the aliases come from the table.
fn check(values: [Text]) {
  var known = Dictionary.new(test_key), scratch = Sheet.new()
  expected = values.map(value => plain_alias(value))
  for _ in 0..2 {
    results = columns.rewritten(values, (edit text, found) => {
      taken = known.write(edit text, 0, found.spans, found.spans.used())
      known.catch_up(edit text, edit scratch, 1)
      taken
    })

    expect results == expected
  }
}

test "short texts get the plain code's aliases" (seed: u64) {
  var rng = random.new(seed)
  parts = ["a", "Z", "q", " ", "0", "9", `\n`, `\\`, "n", "@", "[", "/", ":", "é", "’", "李"]
  check(List.filled_by(1 + rng.below(lanes), _ => {
    variety = 1 + rng.below(parts.size)
    List.filled_by(rng.below(40), _ => parts[rng.below(variety)]).join("")
  }))
}

test "a word isn't taken for a longer or a shorter one that begins the same way" {
  check(List.filled_by(66, size => "x".repeat(size)))
}

test "every lane can be full of words" { check(List.filled_by(lanes, _ => "a ".repeat(31) + "b")) }

test "spaces around a value don't count toward its size" {
  check(["x".repeat(63) + " ", " " + "x".repeat(63), " " + "x".repeat(64)])
}

fn slot_of(word: Str) -> Slot { Spelling.of(word.pad_end(max_spelling), word.size).slot() }

test "a word isn't taken for one that shares its slot and half of its spelling" {
  pattern = each("Hamilton#", "Ham#ilton")
  words = List.filled_by(5000, n => pattern.replace("#", (n * 7919).to_radix(36, 5)))
  shared_slots = words.group_by(word => slot_of(word)).values().filter(group => group.size > 1)
  check(shared_slots[0])
}
