// Reads a part's line in its usual form with almost no branches: spaces before it, one between its
// words, numbers of up to eight digits, and no comment. model.stet reads every other line.
import masks
import ./model { Offset, Quantity }

must not panic

pub const longest_line = 64

// The text has to go on this far from the start of a line.
pub const margin = 2 * longest_line

// The label is spelled by the bytes from `label_start` up to `label_end`.
pub data QuickPart { label_start: Size, label_end: Size, copies: Quantity, offset: Offset }

// The line is the first `size` bytes, without its ending, and has no brace.
pub simd fn parse(text: [u8], size: Size) -> QuickPart? {
  require text.size >= margin

  if size >= longest_line { return none }
  inside = (u64(1) << size) - 1
  blanks = masks.bitmask_x64(k => text[k] <= '#') & inside
  if blanks != masks.bitmask_x64(k => text[k] == ' ') & inside { return none }

  indent = blanks & ~(blanks +% 1)
  var gaps = blanks ^ indent, ends = [0; 6]
  if gaps.count_ones() != 6 or gaps & (gaps >> 1) != 0 { return none }
  for edit end in ends {
    end = masks.first_set_bit(gaps)
    gaps = masks.clear_first_set_bit(gaps)
  }

  // A line whose second word is `at` would be an assembly's.
  spaced_at = " at ".bytes.load_le32(0)
  if text.load_le32(ends[2]) != spaced_at or text.load_le32(ends[0]) == spaced_at { return none }
  QuickPart {
    label_start: indent.count_ones(),
    label_end: ends[1],
    copies: try Quantity.of(try integer(text, ends[1] + 1, ends[2])),
    offset: Offset {
      x: try integer(text, ends[3] + 1, ends[4]),
      y: try integer(text, ends[4] + 1, ends[5]),
      z: try integer(text, ends[5] + 1, size),
    },
  }
}

// Works on all the digits at once, in the bytes of one number.
inline fn integer(text: [u8], start: Size, end: Size) -> Int? {
  is_negative = text[start] == '-'
  first = start + Int(is_negative)
  if not 1 <= end - first <= 8 { return none }
  digits = (text.load_le64(first) ^ 0x3030_3030_3030_3030) <<% (64 - 8 * (end - first))
  if (digits | (digits +% 0x7676_7676_7676_7676)) & 0x8080_8080_8080_8080 != 0 { return none }
  pairs = ((digits *% (1 + (10 << 8))) >> 8) & 0x00ff_00ff_00ff_00ff
  fours = ((pairs *% (1 + (100 << 16))) >> 16) & 0x0000_ffff_0000_ffff
  value = Int((fours *% (1 + (10_000 << 32))) >> 32)
  if is_negative { -value } else { value }
}
