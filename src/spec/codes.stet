// What the codes of bits.stet mean. The writer is proved to spell them, and the reader to follow
// them. Positions are in bits. Each function returns none if the bytes don't have such a code
// there.
import leb128
import cursor/low_bits { low_mask, word_at }

pub spec data Code { value: u64, end: Int }

pub spec fn field(bytes: [u8], at: Int, width: Int) -> u64 {
  opaque

  claim result & low_mask(width) == result

  word_at(bytes, at) & low_mask(width)
}

pub spec fn fixed(bytes: [u8], at: Int, width: Int) -> Code? {
  if not low_bits.has_bits_at(bytes, at, width) { return none }
  Code { value: field(bytes, at, width), end: at + width }
}

pub spec fn number(bytes: [u8], at: Int, scale: Int) -> Code? {
  opaque

  claim if result is some(code) { 0 <= at < code.end <= 8 * bytes.size }

  zeros = field(bytes, at, 33).trailing_zeros()
  if at < 0 or scale < 0 or zeros > 32 { return none }
  if zeros == 32 { return fixed(bytes, at + 33, 64) }
  width = scale + max(zeros - 1, 0)
  if width > 63 { return none }
  low = try fixed(bytes, at + zeros + 1, width)
  Code { value: low.value | (u64(min(zeros, 1)) <<% width), end: low.end }
}

// A number that's been read as an Int.
pub spec data Whole { value: Int, end: Int }

pub spec fn natural(bytes: [u8], at: Int, scale: Int) -> Whole? {
  code = try number(bytes, at, scale)
  if code.value > Int.max_value() { none } else { Whole { value: Int(code.value), end: code.end } }
}

pub spec fn signed(bytes: [u8], at: Int, scale: Int) -> Whole? {
  code = try number(bytes, at, scale)
  Whole { value: leb128.from_zigzag(code.value), end: code.end }
}

// From here on, each function is told what to expect, and returns where that ends.
pub spec fn after_natural(bytes: [u8], at: Int, scale: Int, value: Int) -> Int? {
  found = try natural(bytes, at, scale)
  if found.value == value { found.end } else { none }
}

// A block's lowest number and width, and where its numbers start.
pub spec data Frame { low: u64, width: Int, at: Int }

pub spec fn frame(bytes: [u8], last: Frame) -> Frame? {
  flag = try fixed(bytes, last.at, 1)
  if flag.value == 1 { return Frame { ..last, at: flag.end } }
  low = try signed(bytes, flag.end, 2)
  width = try natural(bytes, low.end, 1)
  if width.value > 64 {
    none
  } else {
    Frame { low: u64.wrap(low.value), width: width.value, at: width.end }
  }
}

pub spec fn Frame.item(self, bytes: [u8], k: Int) -> Int {
  opaque

  Int.wrap(@low +% field(bytes, @at + k * @width, @width))
}

// The rest of a column, when `done` values have been read.
pub spec fn after_blocks(bytes: [u8], last: Frame, values: [Int], done: Int) -> Int? {
  opaque

  decreases values.size - done
  claim if result is some(end) and 0 <= done < values.size {
    last.at + (values.size - done) / 16 <= end <= 8 * bytes.size
  }

  claim if result is some(end) { last.at <= end }

  if not 0 <= done < values.size { return last.at }
  next = try frame(bytes, last)
  size = min(16, values.size - done)
  end = next.at + size * next.width
  if next.width < 0 or end > 8 * bytes.size { return none }
  if not every k in 0..size { values[done + k] == next.item(bytes, k) } { return none }
  after_blocks(bytes, Frame { ..next, at: end }, values, done + size)
}

pub spec fn after_column(bytes: [u8], at: Int, values: [Int]) -> Int? {
  after_blocks(bytes, Frame { low: 0, width: 0, at }, values, 0)
}

// How many numbers are skipped before each value, counting on from `start`.
pub spec fn gaps(values: [Int], start: Int) -> [Int] {
  opaque

  claim result.size == values.size
  claim every at in 0..values.size {
    result[at] == values[at] - (if at == 0 { start } else { values[at - 1] }) - 1
  }

  range_list(0, values.size)
    .map(at => values[at] - (if at == 0 { start } else { values.get(at - 1) else 0 }) - 1)
}

// The values from `done` up to `end`, as one number each.
pub spec fn after_naturals(
  bytes: [u8],
  at: Int,
  scale: Int,
  values: [Int],
  done: Int,
  end: Int,
) -> Int? {
  opaque

  decreases end - done

  if not 0 <= done < end <= values.size { return at }
  after_naturals(
    bytes,
    try after_natural(bytes, at, scale, values[done]),
    scale,
    values,
    done + 1,
    end,
  )
}

pub spec fn after_spelled(bytes: [u8], at: Int, values: [Int], done: Int, end: Int) -> Int? {
  counted = try after_natural(bytes, at, 1, end - done)
  if done == end { return counted }
  scale = try fixed(bytes, counted, 6)
  after_naturals(bytes, scale.end, Int(scale.value), values, done, end)
}

pub spec fn is_copy(values: [Int], start: Int, end: Int, distance: Int) -> Bool {
  1 <= distance <= start
    and end <= values.size
    and every to in start..end { values[to] == values[to - distance] }
}

// The rest of a sequence, when `done` values have been read.
pub spec fn after_sequence(bytes: [u8], at: Int, values: [Int], done: Int) -> Int? {
  opaque

  decreases values.size - done

  if not 0 <= done < values.size { return at }
  start = done + (try natural(bytes, at, 1)).value
  if start > values.size { return none }
  spelled = try after_spelled(bytes, at, values, done, start)
  if start == values.size { return spelled }
  longer_by = try natural(bytes, spelled, 2)
  skipped = try natural(bytes, longer_by.end, 1)
  end = start + 3 + longer_by.value
  if not is_copy(values, start, end, skipped.value + 1) { return none }
  after_sequence(bytes, skipped.end, values, end)
}
