// Reads a model's text, one line at a time.
//
//     floor at 0 0 3000 {                # an assembly: KIND at X Y Z {
//       screw steel 4 at 20 0 200        # a part: KIND MATERIAL QUANTITY at X Y Z
//     }
//
// A position is in millimetres from the origin of the enclosing assembly.

import unicode
import ../spec/usual_line { Usual, Word }

must not panic

// The fields are in the order of numbering, which goes from the bottom up.
pub data Offset { z: Int, y: Int, x: Int }

pub Offset is Ordered

pub type Quantity = Int where it >= 1

// What something is. A part has a material, and an assembly has none.
pub data Label { kind: Text, material: Text? }

pub fn Label.is_part(self) -> Bool { @material is not none }

// A label is left as it was spelled, since a model repeats a few of them millions of times. Pass
// each new spelling to `parse_label`.
pub type Line =
  | blank
  | part(label: [u8], quantity: Quantity, offset: Offset)
  | open(label: [u8], offset: Offset)
  | close

pub table Mistake  | message: Str {
  bad_line         | "expected `KIND MATERIAL QUANTITY at X Y Z`, `KIND at X Y Z \{` or `}`"
  bad_name         | "a name has to be UTF-8, with no blank or unseen character and none of / : \{ }"
  bad_quantity     | "a quantity has to be a whole number, from 1 to 2^63 - 1"
  bad_coordinate   | "a position has to be three whole numbers of millimetres, each within 64 bits"
  bad_ending       | "a line has to end with LF or CR LF, and not with CR alone"
  nothing_to_close | "this `}` has no assembly to close"
  never_closed     | "this assembly is never closed"
  too_many_items   | "the model has too many parts to count in 64 bits"
}

const reserved = ascii_set(" \t#/:\{}")

// The words of a line, up to its comment.
type Words { line: [u8], at: Size = 0 } where at <= line.size

inline fn is_blank(byte: u8) -> Bool { byte == ' ' or byte == '\t' }
inline fn ends_word(byte: u8) -> Bool { byte <= '#' and (is_blank(byte) or byte == '#') }

// Words and gaps are only a few bytes long, so plain loops beat the library's vector searches here.
inline fn Words.skip_blanks(edit self) {
  claim @line == old @line and old @at <= @at
  claim (every k in old @at..@at { is_blank(@line[k]) })
    and (@at == @line.size or not is_blank(@line[@at]))

  while @at < @line.size and is_blank(@line[@at]) { @at += 1 }
}

// Returns an empty word once there are no more.
inline fn Words.next(edit self) -> [u8] {
  claim @line == old @line
    and old @at <= @at - result.size
    and result == @line[@at - result.size..@at]
  claim if old @at == @line.size { result.is_empty() }
  claim every word: Word {
    if word.is_next(@line, old @at) { @at == word.end and result.size == word.end - word.start }
  }

  @skip_blanks()
  start = @at
  while @at < @line.size and not ends_word(@line[@at]) { @at += 1 }
  @line[start..@at]
}

// Reads the next word as a whole number, or returns none if it isn't one. Plain digits are added up
// as they're passed, and the library is left any word that has a sign or may not fit.
inline fn Words.integer(edit self) -> Int? {
  claim @line == old @line
  claim every word: Word {
    if word.is_next(@line, old @at) and word.integer(@line) is some(value) {
      result == value and @at == word.end
    }
  } by {
    usual_line.is_parsed(@line, word)
  }

  @skip_blanks()
  var end = @at, value = 0
  while end < @line.size and @line[end].is_digit() and value < 1 << 56 {
    invariant @at <= end <= @line.size
      and value >= 0
      and value == usual_line.decimal(@line, @at, end)

    value = 10 * value + Int(@line[end] - '0')
    end += 1
  }

  if end == @at or (end < @line.size and not ends_word(@line[end])) { return @next().to_int() }
  @at = end
  value
}

inline fn Words.coordinate(edit self) -> Int { @integer() else fail Mistake.bad_coordinate }

inline fn Words.offset(edit self) -> Offset {
  claim @line == old @line
  claim every usual: Usual {
    if usual.has_offset(@line, old @at) {
      succeeds and @at == @line.size and usual.part.offset == result
    }
  }

  x = @coordinate()
  y = @coordinate()
  Offset { x, y, z: @coordinate() }
}

inline fn Words.need(edit self, word: Str) {
  claim @line == old @line
  claim if succeeds and not word.is_empty() { @line.has(word.bytes[0]) }
  claim if old @at == @line.size and word.is_empty() { succeeds }
  claim every next: Word {
    if next.is_next(@line, old @at) and @line[next.start..next.end] == word.bytes {
      succeeds and @at == next.end
    }
  }

  if @next() != word.bytes { fail Mistake.bad_line }
}

// Only a comment may be left. If that goes on after a CR, it would hide what an editor shows as the
// next lines.
inline fn Words.finish(edit self) {
  claim @line == old @line
  claim if old @at == @line.size { succeeds }

  @need("")
  if @line[@at..].trim_end().has('\r') { fail Mistake.bad_ending }
}

pub fn parse_line(line: [u8]) -> Line {
  claim terminates
  claim if succeeds and result is :open(_, _) | :close { line.has('\{') or line.has('}') }
  claim every usual: Usual {
    if usual.spells(line) {
      succeeds
        and result is :part(label, copies, offset)
        and label == line[usual.part.label_start..usual.part.label_end]
        and copies == usual.part.copies
        and offset == usual.part.offset
    }
  }

  var words = Words { line }
  kind = words.next()
  if kind.is_empty() {
    words.finish()
    return :blank
  }

  if kind == "}".bytes {
    words.finish()
    return :close
  }

  label_start = words.at - kind.size
  material = words.next()
  if material == "at".bytes {
    offset = words.offset()
    words.need("\{")
    words.finish()
    return :open(kind, offset)
  }

  label = line[label_start..words.at]
  number = words.integer()
  words.need("at")
  quantity = Quantity.of(number else fail Mistake.bad_quantity) else fail Mistake.bad_quantity
  offset = words.offset()
  words.finish()
  :part(label, quantity, offset)
}

// Whether the text can be a kind or a material. Such a name is safe to print, and to put in a path.
pub fn is_name(text: Str) -> Bool {
  claim if result { not text.has('/') and not text.has(':') }

  for c in text.chars {
    if c.is_unsafe_to_print() { return false }
  }

  not text.is_empty() and text.bytes.find_in(reserved) is none
}

// Some scripts need joiners and variation selectors to shape their letters, so those don't count.
fn is_unseen(c: Char) -> Bool {
  c.is_space()
    or (unicode.is_default_ignorable(c)
      and c is not '\u{200c}' | '\u{200d}'
      and unicode.category(c) != :nonspacing_mark)
}

fn parse_name(word: [u8]) -> Text {
  name = word.utf8() else fail Mistake.bad_name
  if not is_name(name) { fail Mistake.bad_name }

  // These would make two names that look like one. An older index may have them, so `is_name` can't
  // refuse them.
  for c in name.chars {
    if is_unseen(c) { fail Mistake.bad_name }
  }

  name
}

pub fn parse_label(spelling: [u8]) -> Label {
  var words = Words { line: spelling }
  kind = parse_name(words.next())
  material = words.next()
  Label { kind, material: if material.is_empty() { none } else { parse_name(material) } }
}
