// Finds the lines of parts that come next in a model, up to the next brace or a few kilobytes.
import masks

pub const max_bytes = 4096

// A line is compared 64 bytes at a time, so the text has to go on for that much past the batch.
pub const lookahead = max_bytes + 128

pub type Place = u16 where it <= max_bytes + 1
type LineCount = Int where 0 <= it <= max_bytes

// Line n is from `starts[n]` up to `starts[n + 1]`, with its newline.
pub type Batch {
  pub readonly starts: Box<[Place; max_bytes + 65]> = Box.of([0; max_bytes + 65]),
  pub readonly size: LineCount = 0,
  pub readonly ends_at_brace: Bool = false,
}

pub fn Batch.new() -> Batch { Batch {} }

pub fn Batch.bytes(self) -> Size { @starts[@size] }

pub inline fn Batch.line(self, text: [u8], n: Size) -> [u8] { text[@starts[n]..@starts[n + 1]] }

pub fn Batch.scan(edit self, text: [u8]) {
  require text.size >= lookahead

  (@size, @ends_at_brace) = find_starts(text, edit @starts)
}

// Finding the newlines and listing them are separate loops, so that no load from the text has to
// wait for the address of a store.
simd fn find_starts(text: [u8], edit starts: [Place; max_bytes + 65]) -> (LineCount, Bool) {
  require text.size >= lookahead

  var newlines = [u64(0); max_bytes / 64 + 1], blocks = 0, braces: u64 = 0
  while blocks < max_bytes / 64 and braces == 0 {
    at = 64 * blocks
    braces =
      masks.bitmask_x64(k => text[at + k] == '\{') | masks.bitmask_x64(k => text[at + k] == '}')
    newlines[blocks] = masks.bitmask_x64(k => text[at + k] == '\n')
    blocks += 1
  }

  newlines[blocks - 1] &= (braces -% 1) & ~braces
  var size = 0, next = newlines[0]
  for block in 0..blocks {
    var left = replace(edit next, newlines[block + 1])
    count = left.count_ones()

    // Writing three ends, however many there are, saves a branch that can't be predicted.
    for k in 1..=3 {
      starts[size + k] = u16(64 * block + 1 + masks.first_set_bit(left))
      left = masks.clear_first_set_bit(left)
    }

    for k in 4..=count {
      starts[size + k] = u16(64 * block + 1 + masks.first_set_bit(left))
      left = masks.clear_first_set_bit(left)
    }

    size += count
  }

  (size, braces != 0)
}
