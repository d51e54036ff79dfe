// Writes and reads numbers in as few bits as they need, lowest bit first. There are four codes.
//
//   fixed     a number in a width that both sides know
//   number    one of any size, which is shortest near 2^scale. It has a 0 for each bit that it has
//             above the lowest `scale`, then a 1, and then its bits, less a leading 1
//   column    numbers that lie close together, in blocks of 16. A block has its lowest number and
//             a width, or one bit to say that they're as before, and then each number's excess
//   sequence  numbers whose runs repeat, such as the gaps in a grid of tiles. Some that are spelled
//             out alternate with a length and a distance back, which say what to copy
import leb128
import cursor/low_bits
import ./bad_index { BadIndex }

pub type Width = Int where 0 <= it <= 64
pub type Scale = Int where 0 <= it <= 63

const block_size = 16

// A block changes to a narrower frame only if that saves more bits than this.
const frame_bits = 10

// After this many zeros, a number is written whole.
const most_zeros = 32

const shortest_copy = 3

inline fn low_mask(width: Width) -> u64 {
  if width == 64 { u64.max_value() } else { (u64(1) << width) - 1 }
}

// The difference wraps, so that there's one between any two numbers.
inline fn excess(value: Int, low: Int) -> u64 { u64.wrap(value -% low) }

pub type Writer { pub readonly bytes: List<u8> = [], word: u64 = 0, count: Scale = 0 }

pub fn Writer.new() -> Writer { Writer {} }

// The value has to fit in the width.
pub inline fn Writer.fixed(edit self, value: u64, width: Width) {
  @word |= value <<% @count
  count = @count + width
  if count < 64 {
    @count = count
    return
  }

  @bytes.put_le64(@word)
  @word = (value >> 1) >> (63 - @count)
  @count = count - 64
}

pub inline fn Writer.number(edit self, value: u64, scale: Scale) {
  zeros = (value >> scale).bit_width()
  if zeros >= most_zeros {
    @fixed(u64(1) << most_zeros, most_zeros + 1)
    return @fixed(value, 64)
  }

  width = scale + max(zeros - 1, 0)
  if zeros + 1 + width <= 64 {
    return @fixed(((value & low_mask(width)) << 1 | 1) << zeros, zeros + 1 + width)
  }

  @fixed(u64(1) << zeros, zeros + 1)
  @fixed(value & low_mask(width), width)
}

pub fn Writer.natural(edit self, value: Int, scale: Scale) { @number(u64(value), scale) }
pub fn Writer.signed(edit self, value: Int, scale: Scale) { @number(leb128.zigzag(value), scale) }

// Fills the last byte with zeros, so that all that was written is in `bytes`.
pub fn Writer.align(edit self) {
  @bytes.extend(@word.le_bytes()[..(@count + 7) / 8])
  @word = 0
  @count = 0
}

pub fn Writer.finish(take self) -> List<u8> {
  @align()
  @bytes
}

pub inline fn Writer.column(edit self, size: Size, value_at: fn(Size) -> Int) {
  var low = 0, width: Width = 0
  for start in 0..size by block_size {
    end = min(start + block_size, size)
    var least = Int.max_value(), most = Int.min_value()
    for at in start..end {
      least = min(least, value_at(at))
      most = max(most, value_at(at))
    }

    needed = excess(most, least).bit_width()
    keeps_frame = least >= low
      and excess(most, low).bit_width() <= width
      and (width - needed) * (end - start) <= frame_bits
    @fixed(u64(Int(keeps_frame)), 1)
    if not keeps_frame {
      // A frame that starts at 0 is likelier to suit the next block.
      low = if least >= 0 and u64(most).bit_width() == needed { 0 } else { least }
      width = needed
      @signed(low, 2)
      @natural(width, 1)
    }

    if width == 0 { continue }
    for at in start..end { @fixed(excess(value_at(at), low), width) }
  }
}

// None of the values may be negative.
pub fn Writer.sequence(edit self, values: [Int]) {
  // A copy starts from one of the last four values that were spelled out.
  var recent = [0; 4], written = 0, at = 0
  while at < values.size {
    var end = at, distance = 0
    for source in recent {
      if values[source] != values[at] or source == at { continue }
      run_end = at + values[at..].common_prefix(values[source..]).size
      if run_end > end { (end, distance) = (run_end, at - source) }
    }

    if end - at < shortest_copy {
      recent = [at, recent[0], recent[1], recent[2]]
      at += 1
      continue
    }

    @spell_out(values[written..at])
    @natural(end - at - shortest_copy, 2)
    @natural(distance - 1, 1)
    at = end
    written = end
  }

  if written < values.size { @spell_out(values[written..]) }
}

fn Writer.spell_out(edit self, values: [Int]) {
  @natural(values.size, 1)
  if values.is_empty() { return }
  scale = values.sum(value => u64(value).bit_width()) / values.size
  @fixed(u64(scale), 6)
  for value in values { @number(u64(value), scale) }
}

// Past the end of its bytes it reads zeros, so call `finish` before you rely on what was read.
pub type Reader { bytes: [u8], position: Size = 0 }

pub fn Reader.new(bytes: [u8]) -> Reader { Reader { bytes } }

pub fn Reader.finish(self) {
  if @position > 8 * @bytes.size { fail BadIndex.damaged }
}

inline fn Reader.peek(self) -> u64 { low_bits.peek_at(@bytes, @position) }

pub inline fn Reader.fixed(edit self, width: Width) -> u64 {
  var value = @peek()
  if width > 56 {
    value = value & low_mask(32) | low_bits.peek_at(@bytes, @position + 32) <<% 32
  }

  @position += width
  value & low_mask(width)
}

pub inline fn Reader.number(edit self, scale: Scale) -> u64 {
  next = @peek()
  zeros = next.trailing_zeros()
  width = scale + max(zeros - 1, 0)
  if zeros >= most_zeros or zeros + 1 + width > 56 { return @long_number(scale) }
  @position += zeros + 1 + width
  ((next >> (zeros + 1)) & low_mask(width)) | (u64(min(zeros, 1)) << width)
}

fn Reader.long_number(edit self, scale: Scale) -> u64 {
  zeros = @peek().trailing_zeros()
  if zeros > most_zeros { fail BadIndex.damaged }
  @position += zeros + 1
  if zeros == most_zeros { return @fixed(64) }
  width = Scale.of(scale + max(zeros - 1, 0)) else fail BadIndex.damaged
  @fixed(width) | (u64(min(zeros, 1)) << width)
}

pub fn Reader.natural(edit self, scale: Scale) -> Int {
  Int.of(@number(scale)) else fail BadIndex.damaged
}

pub fn Reader.signed(edit self, scale: Scale) -> Int { leb128.from_zigzag(@number(scale)) }

// Reads the size of a column. Each of its blocks takes a bit at least, so a false size can't use up
// much more memory than the bytes do.
pub fn Reader.column_size(edit self, scale: Scale) -> Size {
  size = Size.of(@natural(scale)) else fail BadIndex.damaged
  if size / block_size > 8 * @bytes.size { fail BadIndex.damaged }
  size
}

// Fills `values` from a column of that size, or from the start of a longer one.
pub fn Reader.column(edit self, edit values: [Int]) {
  var low = 0, width: Width = 0
  for start in 0..values.size by block_size {
    if @fixed(1) == 0 {
      low = @signed(2)
      width = Width.of(@natural(1)) else fail BadIndex.damaged
    }

    edit block = values[start..min(start + block_size, values.size)]
    if width == 0 {
      block.fill(low)
    } else if width <= 7 and block.size == block_size {
      // Eight values come from one load.
      for half in 0..2 {
        word = @fixed(8 * width)
        for k in 0..8 {
          block[8 * half + k] = low +% Int((word >> (k * width)) & low_mask(width))
        }
      }
    } else {
      for edit value in block { value = low +% Int.wrap(@fixed(width)) }
    }
  }
}

pub fn Reader.sequence(edit self, edit values: [Int]) {
  var at = 0
  while at < values.size {
    spelled = @natural(1)
    if spelled > values.size - at { fail BadIndex.damaged }
    if spelled > 0 {
      scale = Int(@fixed(6) & 63)
      for edit value in values[at..at + spelled] {
        value = Int.of(@number(scale)) else fail BadIndex.damaged
      }
    }

    at += spelled
    if at == values.size { return }
    longer_by = @natural(2)
    skipped = @natural(1)
    if longer_by > values.size - at - shortest_copy or skipped >= at { fail BadIndex.damaged }
    end = at + shortest_copy + longer_by
    for to in at..end { values[to] = values[to - skipped - 1] }
    at = end
  }
}
