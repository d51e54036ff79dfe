import random

// Returns whether the quick way took the line. It may only take one as the plain way would.
fn agrees(line: [u8]) -> Bool {
  text = concat([line, "\n", "9 ".repeat(margin)])
  part = parse(text, line.size) else return false
  expect model.parse_line(line)
    == :part(text[part.label_start..part.label_end], part.copies, part.offset)
  true
}

test "the usual lines are read quickly" {
  expect agrees(
    each("a b 1 at 0 0 0", "    tile grès 12345678 at -99999999 007 -0", "at ate 3 at 10 200 3000")
  )
}

test "any change to one byte of a line is read as the plain way reads it" {
  line = "  tile ax 12 at -3 45678901 0".bytes
  for at in 0..line.size {
    for byte in 0..=255 {
      if byte is not (10 | 123 | 125) {
        _ = agrees(concat([line[..at], [u8(byte)], line[at + 1..]]))
      }
    }

    _ = agrees(concat([line[..at], line[at + 1..]]))
  }
}

test "odd words are read as the plain way reads them" (seed: u64) {
  var rng = random.new(seed), words: List<Text> = ["tile", "oak", "1", "at", "2", "3", "4"]
  odd: List<Text> = [
    "",
    "at",
    "-",
    "+1",
    "0",
    "--1",
    "1-",
    "123456789",
    "-12345678",
    "#",
    " ",
    "x".repeat(40),
  ]
  for _ in 0..rng.below(4) { words[rng.below(7)] = odd[rng.below(odd.size)] }
  _ = agrees(" ".repeat(rng.below(2) * rng.below(50)) + words.join(" "))
}
