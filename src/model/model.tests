import unicode

test "each kind of line" {
  offset = Offset { x: 1, y: -2, z: 3 }
  expect parse_line("  screw steel 4 at 1 -2 3") == :part("screw steel".bytes, 4, offset)
  expect parse_line("\tfloor  at 1 -2 3 \{ # the lobby") == :open("floor".bytes, offset)
  expect parse_line(" }# the end") == :close
  expect parse_line(each("", " \t", "# a comment")) == :blank
}

test "a part reads back, whatever its numbers" (quantity: Quantity, offset: Offset) {
  line = "tile clay {quantity} at {offset.x} {offset.y} {offset.z}"
  expect parse_line(line) == :part("tile clay".bytes, quantity, offset)
}

test "a line with a word too few or too many is refused" {
  line = each(
    "tile",
    "tile clay at 0 0 0",
    "tile clay 1 0 0 0",
    "tile clay 1 at 0 0 0 0",
    "tile clay 1 at 0 0 0 \{",
    "floor at 0 0 0",
    "floor at 0 0 0 \{ }",
    "} }",
  )
  expect parse_line(line) fails :bad_line
}

test "a comment can't go on after a CR" {
  start = each("", "tile clay 1 at 0 0 0", "floor at 0 0 0 \{", "}")
  expect parse_line("{start} # a note\r}") fails :bad_ending
  expect parse_line("{start} # a note\r") == parse_line(start)
}

test "a quantity is a whole number from 1" {
  quantity = each("0", "-1", "1.5", "two", "9223372036854775808")
  expect parse_line("tile clay {quantity} at 0 0 0") fails :bad_quantity
}

test "a position is three whole numbers" {
  position = each("", "0 0", "0 0.5 0", "0 0 1m", "- 0 0", "0 0-1 0", "9223372036854775808 0 0")
  expect parse_line("tile clay 1 at {position}") fails :bad_coordinate
}

test "a label's spacing doesn't matter, and its names are checked" {
  expect parse_label("tile \t grès") == Label { kind: "tile", material: "grès" }
  expect parse_label("floor") == Label { kind: "floor", material: none }
  expect parse_label(each("a/b", "a:1", "a b\{", "}a", "a \u{1b}b")) fails :bad_name
  expect parse_label([0xff]) fails :bad_name
}

fn is_accepted(name: Str) -> Bool {
  _ = parse_label(name) catch _ { return false }
  true
}

// Joiners and marks may have no shape of their own, but they change those of their neighbors.
test "every character of a name can be seen, and any that can be seen will do" {
  for code in 0x80..=0x10_ffff {
    c = Char.of(u32(code)) else continue
    category = unicode.category(c).label
    changes_neighbors = category == "Mn" or c is '\u{200c}' | '\u{200d}'
    if category[0] == 'Z' or (unicode.is_default_ignorable(c) and not changes_neighbors) {
      expect not ["{c}door", "do{c}or", "door{c}", "door oak{c}"].any(name => is_accepted(name))
    } else if unicode.is_printable(c) or changes_neighbors {
      expect is_accepted("do{c}or")
    }
  }
}

table Piece | text: Str {
  zero      | "0"
  nine      | "9"
  long      | "92233720368547758"
  minus     | "-"
  plus      | "+"
  letter    | "e"
}

test "a number is read as the library reads it" (pieces: List<Piece>) {
  word = pieces.map(piece => piece.text).join("")
  line = " {word}{each("", " 1", "\t1", "#1")}"
  var words = Words { line }
  if not word.is_empty() {
    expect words.integer() == word.to_int() and words.at == 1 + word.size
  }
}
