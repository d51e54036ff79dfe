// Finds the lines of parts that come next in a model, up to the next brace or a few kilobytes.
import masks
import ../spec/reading { has_no_brace, is_line }

pub const max_bytes = 4096

// A line is compared 64 bytes at a time, so the text has to go on for that much past the batch.
pub const lookahead = max_bytes + 128

pub type Place = u16 where it <= max_bytes + 1
type LineCount = Int where 0 <= it <= max_bytes

// Line n is from `starts[n]` up to `starts[n + 1]`, with its newline.
pub type Batch {
  pub readonly starts: Box<[Place; max_bytes + 65]> = Box.of([0; max_bytes + 65]),
  pub readonly size: LineCount = 0,
  pub readonly ends_at_brace: Bool = false,
}

pub fn Batch.new() -> Batch { Batch {} }

pub fn Batch.bytes(self) -> Size { @starts[@size] }

pub inline fn Batch.line(self, text: [u8], n: Size) -> [u8] { text[@starts[n]..@starts[n + 1]] }

// Whether its lines are the whole lines at the start of the text, and have no braces.
pub spec fn Batch.is_of(self, text: [u8]) -> Bool {
  opaque

  claim if result { @starts[0] == 0 and @bytes() <= text.size }

  @starts[0] == 0 and @bytes() <= text.size and every n in 0..@size { @has_line(text, n) }
}

pub spec fn Batch.has_line(self, text: [u8], n: Size) -> Bool {
  n < @size
    and @starts[n] < @starts[n + 1] <= text.size
    and is_line(text[@starts[n]..@starts[n + 1]])
    and has_no_brace(text[@starts[n]..@starts[n + 1]])
}

pub fn Batch.scan(edit self, text: [u8]) {
  require text.size >= lookahead
  claim never panics
  claim @is_of(text)

  (@size, @ends_at_brace) = find_starts(text, edit @starts)
}

// A bit for each byte of the text, in blocks of 64.
type Marks = [u64; max_bytes / 64 + 1]

spec fn is_marked(marks: Marks, at: Int) -> Bool {
  0 <= at < max_bytes and has_bit(marks[at / 64], at % 64)
}

// Whether the marks before `end` are those that end the first `size` lines.
spec fn lists(starts: [Place; max_bytes + 65], size: Int, marks: Marks, end: Int) -> Bool {
  0 <= size <= max_bytes
    and starts[0] == 0
    and size <= starts[size] <= end
    and (every at in Int(starts[size])..end { not is_marked(marks, at) })
    and every n in 0..size {
      ends_line(marks, starts[n], starts[n + 1]) and starts[n + 1] <= starts[size]
    }
}

spec fn ends_line(marks: Marks, start: Int, end: Int) -> Bool {
  opaque

  claim if result { start < end }

  start < end
    and is_marked(marks, end - 1)
    and every at in start..end - 1 { not is_marked(marks, at) }
}

// Whether the marks are the newlines before `end`, and there's no brace up to there.
spec fn marks_newlines(marks: Marks, text: [u8], end: Int) -> Bool {
  0 <= end <= max_bytes <= text.size
    and (every at in 0..max_bytes { is_marked(marks, at) == (at < end and text[at] == '\n') })
    and every at in 0..end { text[at] != '\{' and text[at] != '}' }
}

// Finding the newlines and listing them are separate loops, so that no load from the text has to
// wait for the address of a store.
simd fn find_starts(text: [u8], edit starts: [Place; max_bytes + 65]) -> (LineCount, Bool) {
  require text.size >= lookahead
  claim starts[0] == 0 and every n in 0..result.0 { is_plain_line(text, starts[n], starts[n + 1]) }

  var newlines: Marks = [0; max_bytes / 64 + 1]
  (blocks, braces) = mark_newlines(text, edit newlines)
  var size = 0, next = newlines[0]
  starts[0] = 0
  for block in 0..blocks {
    marks = replace(edit next, newlines[block + 1])
    size = list_block(edit starts, size, block, marks, proof_only(newlines))
  }

  prove every n in 0..size { is_plain_line(text, starts[n], starts[n + 1]) } by {
    marks_plain_line(
      newlines,
      text,
      64 * (blocks - 1) + masks.first_set_bit(braces),
      starts[n],
      starts[n + 1],
    )
  }

  (size, braces != 0)
}

spec fn is_plain_line(text: [u8], start: Int, end: Int) -> Bool {
  0 <= start < end <= text.size and is_line(text[start..end]) and has_no_brace(text[start..end])
}

proof fn marks_plain_line(marks: Marks, text: [u8], limit: Int, start: Int, end: Int) {
  require marks_newlines(marks, text, limit), ends_line(marks, start, end), start >= 0
  claim is_plain_line(text, start, end)
}

// Marks the newlines up to the first brace. Returns how many blocks it read, and the last one's
// braces.
inline fn mark_newlines(text: [u8], edit newlines: Marks) -> (Size, u64) {
  require text.size >= lookahead
  proved require every marks in newlines { marks == 0 }
  claim 0 < result.0 <= max_bytes / 64
  claim marks_newlines(newlines, text, 64 * (result.0 - 1) + masks.first_set_bit(result.1))

  var blocks = 0, braces: u64 = 0
  while blocks < max_bytes / 64 and braces == 0 {
    at = 64 * blocks
    braces = braces_at(text, at)
    newlines[blocks] = newlines_at(text, at)
    blocks += 1
  }

  newlines[blocks - 1] = below_first(newlines[blocks - 1], braces)
  (blocks, braces)
}

inline fn braces_at(text: [u8], at: Size) -> u64 {
  require at + 64 <= text.size
  claim every k in at..at + 64 {
    has_bit(result, k - at) == (text[k] == '\{' or text[k] == '}')
  }

  masks.bitmask_x64(k => text[at + k] == '\{') | masks.bitmask_x64(k => text[at + k] == '}')
}

inline fn newlines_at(text: [u8], at: Size) -> u64 {
  require at + 64 <= text.size
  claim every k in at..at + 64 { has_bit(result, k - at) == (text[k] == '\n') }

  masks.bitmask_x64(k => text[at + k] == '\n')
}

// Keeps the bits that are below the lowest of `limit`.
inline fn below_first(bits: u64, limit: u64) -> u64 {
  claim every k in 0..64 {
    has_bit(result, k) == (has_bit(bits, k) and k < masks.first_set_bit(limit))
  } by bits

  bits & (limit -% 1) & ~limit
}

// Lists where the lines that end in one block do, and returns how many lines there are then.
inline fn list_block(
  edit starts: [Place; max_bytes + 65],
  size: Size,
  block: Size,
  marks: u64,
  newlines: ProofOnly<Marks>,
) -> Size {
  require block < max_bytes / 64, size <= max_bytes
  proved require marks == newlines[block] and lists(starts, size, newlines, 64 * block)
  claim lists(starts, result, newlines, 64 * block + 64)

  count = marks.count_ones()
  var left = marks

  // Writing three ends, however many there are, saves a branch that can't be predicted.
  for k in 0..3 {
    invariant has_listed(starts, size + min(k, count), newlines, block, left)
      and left.count_ones() == max(count - k, 0)

    list_next(edit starts, size + k, block, edit left, newlines, proof_only(size + min(k, count)))
  }

  for k in 3..max(count, 3) {
    invariant has_listed(starts, size + min(k, count), newlines, block, left)
      and left.count_ones() == max(count - k, 0)

    list_next(edit starts, size + k, block, edit left, newlines, proof_only(size + k))
  }

  size + count
}

// Whether all the block's marks are listed, apart from those that are `left`.
spec fn has_listed(
  starts: [Place; max_bytes + 65],
  size: Int,
  marks: Marks,
  block: Size,
  left: u64,
) -> Bool {
  opaque

  claim if result and left == 0 { lists(starts, size, marks, 64 * block + 64) }

  block < max_bytes / 64
    and lists(starts, size, marks, 64 * block + masks.first_set_bit(left))
    and every k in masks.first_set_bit(left)..64 { has_bit(left, k) == has_bit(marks[block], k) }
}

inline fn list_next(
  edit starts: [Place; max_bytes + 65],
  n: Size,
  block: Size,
  edit left: u64,
  newlines: ProofOnly<Marks>,
  size: ProofOnly<Int>,
) {
  require block < max_bytes / 64, n < max_bytes + 64
  proved require has_listed(starts, size, newlines, block, left)
    and size <= n
    and (left == 0 or size == n)
  claim has_listed(starts, size + Int(old left != 0), newlines, block, left)
  claim left.count_ones() == max((old left).count_ones() - 1, 0)

  proof loses_one(left)
  starts[n + 1] = u16(64 * block + 1 + masks.first_set_bit(left))
  prove if left != 0 { ends_line(newlines, starts[n], starts[n + 1]) }

  left = masks.clear_first_set_bit(left)
}

proof fn loses_one(bits: u64) {
  claim masks.clear_first_set_bit(bits).count_ones() == max(bits.count_ones() - 1, 0) by bits
}
