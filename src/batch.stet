// Finds the lines of parts that come next in a model, up to the next brace or a few kilobytes.
import masks

pub const max_bytes = 4096

// A line is compared 64 bytes at a time, so the text has to go on for that much past the batch.
pub const lookahead = max_bytes + 64

pub type Place = u16 where it <= max_bytes

// Line n is from `starts[n]` up to `starts[n + 1]`, with its newline.
pub type Batch {
  pub readonly starts: Box<[Place; max_bytes + 65]> = Box.of([0; max_bytes + 65]),
  pub readonly size: Int where 0 <= it <= max_bytes = 0,
  pub readonly ends_at_brace: Bool = false,
}

pub fn Batch.new() -> Batch { Batch {} }

pub fn Batch.bytes(self) -> Size { @starts[@size] }

pub inline fn Batch.line(self, text: [u8], n: Size) -> [u8] { text[@starts[n]..@starts[n + 1]] }

pub simd fn Batch.scan(edit self, text: [u8]) {
  require text.size >= lookahead

  var size = 0, braces: u64 = 0
  for block in 0..max_bytes / 64 {
    invariant 0 <= size <= 64 * block

    at = 64 * block
    var newlines = masks.bitmask_x64(k => text[at + k] == '\n')
    braces = masks.bitmask_x64(k => (text[at + k] == '\{') | (text[at + k] == '}'))
    newlines &= (braces -% 1) & ~braces
    count = newlines.count_ones()

    // Writing four ends, however many there are, saves a branch that can't be predicted.
    for k in 1..=4 {
      @starts[size + k] = u16(at + min(masks.first_set_bit(newlines), 63) + 1)
      newlines = masks.clear_first_set_bit(newlines)
    }

    for k in 5..=count {
      @starts[size + k] = u16(at + masks.first_set_bit(newlines) + 1)
      newlines = masks.clear_first_set_bit(newlines)
    }

    size += count
    if braces != 0 { break }
  }

  @size = size
  @ends_at_brace = braces != 0
}
