// Reads a part's line in its usual form with almost no branches: spaces before it, one between its
// words, numbers of up to eight digits, and no comment. model.stet reads every other line.
import masks
import ../model/model { Offset, Quantity }
import ../spec/usual_line { Usual, Word, are_digits, decimal }

must not panic

pub const longest_line = 64

// The text has to go on this far from the start of a line.
pub const margin = 2 * longest_line

// The label is spelled by the bytes from `label_start` up to `label_end`.
pub data QuickPart { label_start: Size, label_end: Size, copies: Quantity, offset: Offset }

// The line is the first `size` bytes, without its ending, and has no brace.
pub simd fn parse(text: [u8], size: Size) -> QuickPart? {
  require text.size >= margin

  // It takes a line only as the plain way would.
  claim if result is some(part) {
    size < longest_line and part.label_start < part.label_end <= size
  }

  claim if result is some(part) and not text[..size].has('}') {
    is_read_plainly(text[..size], part)
  }

  if size >= longest_line { return none }
  Gaps { indent, ends } = try find_gaps(text, size)

  // A line whose second word is `at` would be an assembly's.
  if not is_spaced_at(text, ends[2]) or is_spaced_at(text, ends[0]) { return none }
  part = QuickPart {
    label_start: indent,
    label_end: ends[1],
    copies: try Quantity.of(try integer(text, ends[1] + 1, ends[2])),
    offset: Offset {
      x: try integer(text, ends[3] + 1, ends[4]),
      y: try integer(text, ends[4] + 1, ends[5]),
      z: try integer(text, ends[5] + 1, size),
    },
  }

  proof if not text[..size].has('}') { is_usual(text, size, Gaps { indent, ends }, part) }
  part
}

pub spec fn is_read_plainly(line: [u8], part: QuickPart) -> Bool {
  line.size < longest_line
    and part.label_start < part.label_end <= line.size
    and model.parse_line(line) returns :part(label, copies, offset)
    and label == line[part.label_start..part.label_end]
    and copies == part.copies
    and offset == part.offset
}

// How many spaces start a line, and where the one after each of its first six words is.
data Gaps { indent: Column, ends: [Column; 6] }

type Column = Int where 0 <= it <= longest_line

spec fn Gaps.are_in(self, text: [u8], size: Size) -> Bool {
  size < longest_line <= text.size
    and @indent < @ends[0]
    and (every n in 0..5 { @ends[n] + 1 < @ends[n + 1] })
    and @ends[5] < size
    and every k in 0..size {
      if k < @indent or @has(k) { text[k] == ' ' } else { text[k] > '#' }
    }
}

spec fn Gaps.has(self, k: Int) -> Bool {
  k == @ends[0] or k == @ends[1] or k == @ends[2] or k == @ends[3] or k == @ends[4] or k == @ends[5]
}

inline fn find_gaps(text: [u8], size: Size) -> Gaps? {
  require size < longest_line <= text.size
  claim if result is some(gaps) { gaps.are_in(text, size) }

  inside = (u64(1) << size) - 1
  blanks = masks.bitmask_x64(k => text[k] <= '#') & inside
  if blanks != masks.bitmask_x64(k => text[k] == ' ') & inside { return none }
  gaps_in(blanks)
}

inline fn gaps_in(blanks: u64) -> Gaps? {
  claim if result is some(found) {
    found.indent < found.ends[0]
      and (every n in 0..5 { found.ends[n] + 1 < found.ends[n + 1] })
      and has_bit(blanks, found.ends[5])
      and every k in 0..64 { has_bit(blanks, k) == (k < found.indent or found.has(k)) }
  }

  (indent, after) = split_indent(blanks)
  if after & (after >> 1) != 0 { return none }
  prove every k in 0..63 { not (has_bit(after, k) and has_bit(after, k + 1)) } by bits
  var gaps = after, ends = [Column(0); 6]
  for n in 0..6 {
    invariant every k in 0..64 {
      has_bit(gaps, k) == (has_bit(after, k) and (n == 0 or k > ends[n - 1]))
    }

    invariant every i in 0..n {
      (ends[i] == 64 or has_bit(after, ends[i]))
        and (i == 0 or ends[i - 1] < ends[i] or ends[i - 1] == 64 == ends[i])
    }

    invariant every k in 0..64 {
      has_bit(gaps, k) or not has_bit(after, k) or any i in 0..n { ends[i] == k }
    }

    ends[n] = masks.first_set_bit(gaps)
    gaps = masks.clear_first_set_bit(gaps)
  }

  if gaps != 0 or ends[5] == 64 { none } else { Gaps { indent, ends } }
}

// Returns how many of the lowest bits are set, and the other bits.
inline fn split_indent(blanks: u64) -> (Column, u64) {
  claim every k in 0..64 {
    has_bit(result.1, k) == (has_bit(blanks, k) and k > result.0)
  } by bits

  claim every k in 0..64 { k > result.0 or has_bit(blanks, k) == (k < result.0) } by bits

  (masks.first_set_bit(~blanks), blanks & (blanks +% 1))
}

inline fn is_spaced_at(text: [u8], at: Column) -> Bool {
  require text.size >= margin
  claim result
    == (text[at] == ' ' and text[at + 1] == 'a' and text[at + 2] == 't' and text[at + 3] == ' ')

  text.load_le32(at) == 0x2074_6120
}

// Works on all the digits at once, in the bytes of one number.
inline fn integer(text: [u8], start: Size, end: Size) -> Int? {
  require start <= longest_line + 1, text.size >= margin
  claim if result is some(value) { start < end and Word { start, end }.integer(text) == value }

  is_negative = text[start] == '-'
  first = start + Int(is_negative)
  if not 1 <= end - first <= 8 { return none }
  digits = try digits_at(text, first, end - first)
  value = value_of(digits)
  proof is_decimal(text, first, end - first, digits)
  if is_negative { -value } else { value }
}

spec fn digit(digits: u64, k: Int) -> Int {
  if 0 <= k < 8 { Int((digits >> (8 * k)) & 0xff) } else { 0 }
}

// Whether the bytes of `digits` are some zeros, and then the values of these digits.
spec fn has_digits(digits: u64, text: [u8], first: Int, size: Int) -> Bool {
  0 <= first and 1 <= size <= 8 and first + size <= text.size and every k in 0..8 {
    digit(digits, k) <= 9
      and digit(digits, k) == if k < 8 - size { 0 } else { text[first + k + size - 8] - '0' }
  }
}

inline fn digits_at(text: [u8], first: Size, size: Size) -> u64? {
  require 1 <= size <= 8, first + 8 <= text.size
  claim if result is some(digits) { has_digits(digits, text, first, size) }

  word = text.load_le64(first)
  prove every k in 0..8 { digit(word, k) == text[first + k] }
  padded_digits(word, size)
}

inline fn padded_digits(word: u64, size: Size) -> u64? {
  require 1 <= size <= 8
  claim if result is some(digits) {
    every k in 0..8 {
      digit(digits, k) <= 9
        and digit(digits, k) == if k < 8 - size { 0 } else { digit(word, k + size - 8) - '0' }
    }
  } by {
    cases size
  }

  digits = (word ^ 0x3030_3030_3030_3030) <<% (64 - 8 * size)
  if (digits | (digits +% 0x7676_7676_7676_7676)) & 0x8080_8080_8080_8080 != 0 {
    none
  } else {
    digits
  }
}

spec fn leading_value(digits: u64, count: Int) -> Int {
  if count <= 0 {
    0
  } else {
    10 * leading_value(digits, count - 1) + digit(digits, count - 1)
  }
}

inline fn value_of(digits: u64) -> Int {
  proved require every k in 0..8 { digit(digits, k) <= 9 }
  claim 0 <= result < 1 << 32
  claim result == leading_value(digits, 8)

  pairs = ((digits *% (1 + (10 << 8))) >> 8) & 0x00ff_00ff_00ff_00ff
  fours = ((pairs *% (1 + (100 << 16))) >> 16) & 0x0000_ffff_0000_ffff
  Int((fours *% (1 + (10_000 << 32))) >> 32)
}

proof fn is_decimal(text: [u8], first: Int, size: Int, digits: u64) {
  require has_digits(digits, text, first, size)
  claim are_digits(text, first, first + size)
    and leading_value(digits, 8) == decimal(text, first, first + size)

  prove every k in first..first + size { digit(digits, k - first + 8 - size) == text[k] - '0' }
}

proof fn is_usual(text: [u8], size: Size, gaps: Gaps, part: QuickPart) {
  spec ends = gaps.ends
  spec copies = Word { start: ends[1] + 1, end: ends[2] }
  spec x = Word { start: ends[3] + 1, end: ends[4] }
  spec y = Word { start: ends[4] + 1, end: ends[5] }
  spec z = Word { start: ends[5] + 1, end: size }

  require margin <= text.size <= 1 << 48,
    gaps.are_in(text, size),
    not text[..size].has('}'),
    z.start < size
  require is_spaced_at(text, ends[2]),
    not is_spaced_at(text, ends[0]),
    part.label_start == gaps.indent,
    part.label_end == ends[1]
  require copies.integer(text) == part.copies,
    x.integer(text) == part.offset.x,
    y.integer(text) == part.offset.y,
    z.integer(text) == part.offset.z

  claim is_read_plainly(text[..size], part)

  line = text[..size]
  usual = Usual {
    kind: Word { start: gaps.indent, end: ends[0] },
    material: Word { start: ends[0] + 1, end: ends[1] },
    at: Word { start: ends[2] + 1, end: ends[3] },
    copies,
    x,
    y,
    z,
    part,
  }

  prove usual.spells(line)
}
