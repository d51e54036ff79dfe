// Writes and reads numbers in as few bits as they need, lowest bit first. There are four codes.
//
//   fixed     a number in a width that both sides know
//   number    one of any size, which is shortest near 2^scale. It has a 0 for each bit that it has
//             above the lowest `scale`, then a 1, and then its bits, less a leading 1
//   column    numbers that lie close together, in blocks of 16. A block has its lowest number and
//             a width, or one bit to say that they're as before, and then each number's excess
//   sequence  numbers whose runs repeat, such as the gaps in a grid of tiles. Some that are spelled
//             out alternate with a length and a distance back, which say what to copy
import leb128
import cursor/low_bits
import ../spec/codes { Code, Frame, Whole }
import ../spec/fields
import ./bad_index { BadIndex }

pub type Width = Int where 0 <= it <= 64
pub type Scale = Int where 0 <= it <= 63

const block_size = 16

// A block changes to a narrower frame only if that saves more bits than this.
const frame_bits = 10

// After this many zeros, a number is written whole.
const most_zeros = 32

const shortest_copy = 3

inline fn low_mask(width: Width) -> u64 {
  claim result == low_bits.low_mask(width)

  if width == 64 { u64.max_value() } else { (u64(1) << width) - 1 }
}

// The difference wraps, so that there's one between any two numbers.
inline fn excess(value: Int, low: Int) -> u64 { u64.wrap(value -% low) }

pub type Writer { pub readonly bytes: List<u8> = [], word: u64 = 0, count: Scale = 0 }
  claim @word & low_bits.low_mask(@count) == @word

// How many bits have been written.
pub spec fn Writer.position(self) -> Int { 8 * @bytes.size + @count }

// Whether the piece begins with all that has been written. What's written later isn't known yet, so
// each claim says what any such piece spells.
pub spec fn Writer.begins(self, piece: [u8]) -> Bool {
  opaque

  claim if result { @position() <= 8 * piece.size }

  @bytes.is_prefix_of(piece)
    and @position() <= 8 * piece.size
    and codes.field(piece, 8 * @bytes.size, @count) == @word
}

pub fn Writer.new() -> Writer {
  claim result.position() == 0

  Writer {}
}

pub inline fn Writer.fixed(edit self, value: u64, width: Width) {
  proved require value & low_bits.low_mask(width) == value
  claim @position() == (old self).position() + width
  claim every piece: List<u8> {
    if @begins(piece) {
      (old self).begins(piece) and codes.field(piece, (old self).position(), width) == value
    }
  } by {
    (at, word, waiting) = ((old self).bytes.size, (old self).word, (old self).count)
    if waiting + width < 64 {
      fields.field_splits(piece, 8 * at, word, waiting, value, width)
    } else {
      fields.loads_field(piece, at, word | (value <<% waiting))
      fields.field_spills(piece, 8 * at, word, waiting, value, width)
    }
  }

  @word |= value <<% @count
  count = @count + width
  if count < 64 {
    @count = count
    return
  }

  @bytes.put_le64(@word)
  @word = (value >> 1) >> (63 - @count)
  @count = count - 64
}

pub inline fn Writer.number(edit self, value: u64, scale: Scale) {
  claim every piece: List<u8> {
    if @begins(piece) {
      (old self).begins(piece)
        and codes.number(piece, (old self).position(), scale) == Code { value, end: @position() }
    }
  } by {
    (at, lead) = ((old self).position(), min((value >> scale).bit_width(), most_zeros))
    rest = scale + max(lead - 1, 0)
    if lead < most_zeros and lead + 1 + rest <= 64 {
      fields.field_splits(
        piece,
        at,
        u64(1) <<% lead,
        lead + 1,
        value & low_bits.low_mask(rest),
        rest,
      )
    }

    fields.counts_zeros(piece, at, lead)
  }

  zeros = (value >> scale).bit_width()
  if zeros >= most_zeros {
    @fixed(u64(1) << most_zeros, most_zeros + 1)
    return @fixed(value, 64)
  }

  width = scale + max(zeros - 1, 0)
  prove width <= 63 and (value & low_mask(width)) | (u64(min(zeros, 1)) <<% width) == value
  if zeros + 1 + width <= 64 {
    return @fixed(
      (u64(1) << zeros) | ((value & low_mask(width)) <<% (zeros + 1)),
      zeros + 1 + width,
    )
  }

  @fixed(u64(1) << zeros, zeros + 1)
  @fixed(value & low_mask(width), width)
}

pub fn Writer.natural(edit self, value: Int, scale: Scale) {
  claim every piece: List<u8> {
    if @begins(piece) {
      (old self).begins(piece)
        and codes.natural(piece, (old self).position(), scale) == Whole { value, end: @position() }
    }
  }

  @number(u64(value), scale)
}

pub fn Writer.signed(edit self, value: Int, scale: Scale) {
  claim every piece: List<u8> {
    if @begins(piece) {
      (old self).begins(piece)
        and codes.signed(piece, (old self).position(), scale) == Whole { value, end: @position() }
    }
  }

  @number(leb128.zigzag(value), scale)
}

// Fills the last byte with zeros.
pub fn Writer.finish(take self) -> List<u8> {
  claim (old self).begins(result)

  Writer { bytes, word, count } = take self
  var piece = bytes
  piece.extend(word.le_bytes()[..(count + 7) / 8])
  proof fields.ends_with_field(piece, (old self).bytes.size, word, count)
  piece
}

// A block's numbers are each `low` plus a number of this width.
data Range { low: Int = 0, width: Width = 0 }

spec fn Range.at(self, at: Int) -> Frame { Frame { low: u64.wrap(@low), width: @width, at } }

spec fn Range.has(self, value: Int) -> Bool { excess(value, @low).bit_width() <= @width }

// Returns the range for a block, and whether that's the last one again.
inline fn Range.next(self, block: [Int]) -> (Range, Bool) {
  claim every value in block { result.0.has(value) }
  claim if result.1 { result.0 == self }

  var least = Int.max_value(), most = Int.min_value()
  for at, value in block {
    invariant every earlier in block[..at] { least <= earlier <= most }

    least = min(least, value)
    most = max(most, value)
  }

  needed = excess(most, least).bit_width()
  is_kept = least >= @low
    and excess(most, @low).bit_width() <= @width
    and (@width - needed) * block.size <= frame_bits

  // A frame that starts at 0 is likelier to suit the next block.
  low = if least >= 0 and u64.wrap(most).bit_width() == needed { 0 } else { least }
  range = if is_kept { self } else { Range { low, width: needed } }
  (range, is_kept)
}

pub fn Writer.column(edit self, values: [Int]) {
  claim every piece: List<u8> {
    if @begins(piece) {
      (old self).begins(piece)
        and codes.after_column(piece, (old self).position(), values) == @position()
    }
  }

  var range = Range {}, start = 0
  while start < values.size {
    invariant every piece: List<u8> {
      if @begins(piece) {
        (old self).begins(piece)
          and codes.after_column(piece, (old self).position(), values)
            == codes.after_blocks(piece, range.at(@position()), values, start)
      }
    }

    end = min(start + block_size, values.size)
    range = @block(values, start, end, range)
    start = end
  }
}

inline fn Writer.block(edit self, values: [Int], start: Size, end: Size, last: Range) -> Range {
  require start < end <= values.size
  proved require end == min(start + block_size, values.size)
  claim every piece: List<u8> {
    if @begins(piece) {
      (old self).begins(piece)
        and codes.after_blocks(piece, last.at((old self).position()), values, start)
          == codes.after_blocks(piece, result.at(@position()), values, end)
    }
  } by {
    unfold codes.after_blocks(piece, last.at((old self).position()), values, start)
  }

  (range, is_kept) = last.next(values[start..end])
  @fixed(u64(Int(is_kept)), 1)
  if not is_kept {
    @signed(range.low, 2)
    @natural(range.width, 1)
  }

  prove every piece: List<u8> {
    if @begins(piece) {
      (old self).begins(piece)
        and codes.frame(piece, last.at((old self).position())) == range.at(@position())
    }
  }

  @excesses(values[start..end], range)
  range
}

inline fn Writer.excesses(edit self, block: [Int], range: Range) {
  proved require every value in block { range.has(value) }
  claim @position() == (old self).position() + block.size * range.width
  claim every piece: List<u8> {
    if @begins(piece) {
      (old self).begins(piece)
        and every k in 0..block.size { block[k] == range.at((old self).position()).item(piece, k) }
    }
  }

  if range.width == 0 { return }

  for done, value in block {
    invariant @position() == (old self).position() + done * range.width

    proof fits_width(excess(value, range.low), range.width)
    @fixed(excess(value, range.low), range.width)
    prove every piece: List<u8> {
      if @begins(piece) { value == range.at((old self).position()).item(piece, done) }
    } by {
      is_item(range, (old self).position(), piece, done, value)
    }
  }
}

proof fn is_item(range: Range, at: Int, bytes: [u8], k: Int, value: Int) {
  spec found = codes.field(bytes, at + k * range.width, range.width)
  claim if found == excess(value, range.low) or (range.width == 0 and range.has(value)) {
    range.at(at).item(bytes, k) == value
  }
}

pub fn Writer.gaps(edit self, values: [Int], start: Int) {
  claim every piece: List<u8> {
    if @begins(piece) {
      (old self).begins(piece)
        and codes.after_column(piece, (old self).position(), codes.gaps(values, start))
          == @position()
    }
  }

  gaps = List.filled_by(
    values.size,
    at => values[at] - (if at == 0 { start } else { values[at - 1] }) - 1,
  )
  @column(gaps)
}

// None of the values may be negative.
pub fn Writer.sequence(edit self, values: [Int]) {
  claim every piece: List<u8> {
    if @begins(piece) {
      (old self).begins(piece)
        and codes.after_sequence(piece, (old self).position(), values, 0) == @position()
    }
  }

  // A copy starts from one of the last four values that were spelled out.
  var recent = [0; 4], written = 0, at = 0
  while at < values.size {
    invariant 0 <= written <= at <= values.size and every source in recent { 0 <= source <= at }
    invariant every piece: List<u8> {
      if @begins(piece) {
        (old self).begins(piece)
          and codes.after_sequence(piece, (old self).position(), values, 0)
            == codes.after_sequence(piece, @position(), values, written)
      }
    }

    var end = at, distance = 0
    for source in recent {
      if values[source] != values[at] or source == at { continue }
      run_end = at + values[at..].common_prefix(values[source..]).size
      if run_end > end { (end, distance) = (run_end, at - source) }
    }

    if end - at < shortest_copy {
      recent = [at, recent[0], recent[1], recent[2]]
      at += 1
      continue
    }

    @spell_and_copy(values, written, at, end, distance)
    at = end
    written = end
  }

  if written < values.size { @spell_out(values, written, values.size) }
}

inline fn Writer.spell_and_copy(
  edit self,
  values: [Int],
  done: Size,
  start: Size,
  end: Size,
  distance: Int,
) {
  proved require done <= start <= end - shortest_copy
    and codes.is_copy(values, start, end, distance)
  claim every piece: List<u8> {
    if @begins(piece) {
      (old self).begins(piece)
        and codes.after_sequence(piece, (old self).position(), values, done)
          == codes.after_sequence(piece, @position(), values, end)
    }
  }

  @spell_out(values, done, start)
  @natural(end - start - shortest_copy, 2)
  @natural(distance - 1, 1)
}

fn Writer.spell_out(edit self, values: [Int], start: Size, end: Size) {
  require start <= end <= values.size
  claim every piece: List<u8> {
    if @begins(piece) {
      (old self).begins(piece)
        and codes.after_spelled(piece, (old self).position(), values, start, end) == @position()
    }
  }

  @natural(end - start, 1)
  if start == end { return }
  scale: Scale = values[start..end].sum(value => u64(value).bit_width()) / (end - start)
  @fixed(u64(scale), 6)
  spec first = self
  for at in start..end {
    invariant every piece: List<u8> {
      if @begins(piece) {
        first.begins(piece)
          and codes.after_naturals(piece, first.position(), scale, values, start, end)
            == codes.after_naturals(piece, @position(), scale, values, at, end)
      }
    }

    @number(u64(values[at]), scale)
  }
}

// Past the end of its bytes it reads zeros, so call `finish` before you rely on what was read.
pub type Reader { pub readonly bytes: [u8], pub readonly position: Size = 0 }

pub fn Reader.new(bytes: [u8]) -> Reader { Reader { bytes } }

pub fn Reader.finish(self) {
  claim never panics
  claim succeeds == (@position <= 8 * @bytes.size)

  if @position > 8 * @bytes.size { fail BadIndex.damaged }
}

inline fn Reader.peek(self) -> u64 { peek_at(@bytes, @position) }

inline fn peek_at(bytes: [u8], at: Int) -> u64 {
  require at >= 0
  claim result & low_bits.low_mask(57) == codes.field(bytes, at, 57)

  proof fields.peeks_field(bytes, at)
  low_bits.peek_at(bytes, at)
}

inline fn Reader.skip(edit self, bits: Width) {
  @position = Size.of(@position + bits) else fail BadIndex.damaged
}

pub inline fn Reader.fixed(edit self, width: Width) -> u64 {
  claim never panics
  claim @bytes == old @bytes
  claim if succeeds {
    result == codes.field(@bytes, old @position, width) and @position == old @position + width
  }

  claim if codes.fixed(@bytes, old @position, width) is not none { succeeds }

  var value = @peek()
  if width > 56 {
    proof {
      fields.start_of_field(@bytes, @position, 57, 32)
      fields.start_of_field(@bytes, @position + 32, 57, 32)
      fields.fields_join(@bytes, @position, 32, 32)
    }

    value = value & low_mask(32) | peek_at(@bytes, @position + 32) <<% 32
    prove value == codes.field(@bytes, @position, 64)
  }

  proof fields.start_of_field(@bytes, @position, if width > 56 { 64 } else { 57 }, width)
  @skip(width)
  value & low_mask(width)
}

pub inline fn Reader.number(edit self, scale: Scale) -> u64 {
  claim never panics
  claim @bytes == old @bytes
  claim if codes.number(@bytes, old @position, scale) is some(code) {
    succeeds and result == code.value and @position == code.end
  }

  next = @peek()
  zeros = next.trailing_zeros()
  proof fields.start_of_field(@bytes, @position, 57, 33)
  prove min(zeros, 33) == min(codes.field(@bytes, @position, 33).trailing_zeros(), 33)
  width = scale + max(zeros - 1, 0)
  if zeros >= most_zeros or zeros + 1 + width > 56 { return @long_number(scale) }
  proof fields.part_of_field(@bytes, @position, 57, zeros + 1, width)
  prove (next >> (zeros + 1)) & low_mask(width) == codes.field(@bytes, @position + zeros + 1, width)
  @skip(zeros + 1 + width)
  ((next >> (zeros + 1)) & low_mask(width)) | (u64(min(zeros, 1)) << width)
}

fn Reader.long_number(edit self, scale: Scale) -> u64 {
  claim never panics
  claim @bytes == old @bytes
  claim if codes.number(@bytes, old @position, scale) is some(code) {
    succeeds and result == code.value and @position == code.end
  }

  zeros = @peek().trailing_zeros()
  proof fields.start_of_field(@bytes, @position, 57, 33)
  prove min(zeros, 33) == min(codes.field(@bytes, @position, 33).trailing_zeros(), 33)
  if zeros > most_zeros { fail BadIndex.damaged }
  @skip(zeros + 1)
  if zeros == most_zeros { return @fixed(64) }
  width = Scale.of(scale + max(zeros - 1, 0)) else fail BadIndex.damaged
  @fixed(width) | (u64(min(zeros, 1)) << width)
}

pub fn Reader.natural(edit self, scale: Scale) -> Int {
  claim never panics
  claim @bytes == old @bytes
  claim if codes.natural(@bytes, old @position, scale) is some(code) {
    succeeds and result == code.value and @position == code.end
  }

  claim if succeeds { result >= 0 }

  Int.of(@number(scale)) else fail BadIndex.damaged
}

pub fn Reader.signed(edit self, scale: Scale) -> Int {
  claim never panics
  claim @bytes == old @bytes
  claim if codes.signed(@bytes, old @position, scale) is some(code) {
    succeeds and result == code.value and @position == code.end
  }

  leb128.from_zigzag(@number(scale))
}

// Reads the size of a column. Each of its blocks takes a bit at least, so a false size can't use up
// much more memory than the bytes do.
pub fn Reader.column_size(edit self, scale: Scale) -> Size {
  claim never panics
  claim @bytes == old @bytes
  claim if codes.natural(@bytes, old @position, scale) is some(size)
      and size.value / 16 <= 8 * @bytes.size {
    succeeds and result == size.value and @position == size.end
  }

  size = Size.of(@natural(scale)) else fail BadIndex.damaged
  if size / block_size > 8 * @bytes.size { fail BadIndex.damaged }
  size
}

// Fills `values` from a column of that size, or from the start of a longer one.
pub fn Reader.column(edit self, edit values: [Int]) {
  claim never panics
  claim @bytes == old @bytes
  claim every wanted: List<Int> {
    if wanted.size >= values.size
        and codes.after_column(@bytes, old @position, wanted) is some(end) {
      succeeds
        and values == wanted[..values.size]
        and (wanted.size > values.size or @position == end)
        and @position <= end
    }
  }

  var range = Range {}, start = 0
  while start < values.size {
    invariant every wanted: List<Int> {
      if wanted.size >= values.size
          and codes.after_column(@bytes, old @position, wanted) is some(last) {
        values[..start] == wanted[..start]
          and @position <= last
          and if start < values.size or start == wanted.size {
            codes.after_blocks(@bytes, range.at(@position), wanted, start) == last
          }
      }
    }

    end = min(start + block_size, values.size)
    range = @block(edit values[start..end], range, proof_only(start))
    start = end
  }
}

inline fn Reader.block(edit self, edit block: [Int], last: Range, start: ProofOnly<Int>) -> Range {
  proved require start >= 0 and 0 < block.size <= block_size
  claim never panics
  claim @bytes == old @bytes
  claim every wanted: List<Int> {
    if start + block.size <= wanted.size
        and codes.after_blocks(@bytes, last.at(old @position), wanted, start) is some(end) {
      succeeds
        and block == wanted[start..start + block.size]
        and @position <= end
        and if block.size == block_size or start + block.size == wanted.size {
          codes.after_blocks(@bytes, result.at(@position), wanted, start + block.size) == end
        }
    }
  }

  range = @range(last)
  @excesses(edit block, range)
  range
}

inline fn Reader.range(edit self, last: Range) -> Range {
  claim never panics
  claim @bytes == old @bytes
  claim if codes.frame(@bytes, last.at(old @position)) is some(next) {
    succeeds and result.at(@position) == next
  }

  if @fixed(1) == 1 { return last }
  low = @signed(2)
  Range { low, width: Width.of(@natural(1)) else fail BadIndex.damaged }
}

inline fn Reader.excesses(edit self, edit block: [Int], range: Range) {
  claim never panics
  claim @bytes == old @bytes
  claim if old @position + block.size * range.width <= 8 * @bytes.size { succeeds }
  claim if succeeds { @position == old @position + block.size * range.width }
  claim if succeeds {
    every k in 0..block.size { block[k] == range.at(old @position).item(@bytes, k) }
  }

  Range { low, width } = range
  spec frame = range.at(@position)
  if width == 0 {
    block.fill(low)
  } else if width <= 7 and block.size == block_size {
    // Eight values come from one load.
    for half in 0..2 {
      invariant @bytes == old @bytes and @position == frame.at + 8 * half * width

      spec at = @position
      word = @fixed(8 * width)
      for k in 0..8 {
        invariant every j in 0..8 * half + k { block[j] == frame.item(@bytes, j) }

        proof fields.part_of_field(@bytes, at, 8 * width, k * width, width)
        block[8 * half + k] = low +% Int.wrap((word >> (k * width)) & low_mask(width))
        proof is_item(range, frame.at, @bytes, 8 * half + k, block[8 * half + k])
      }
    }
  } else {
    for done in 0..block.size {
      invariant @bytes == old @bytes and @position == frame.at + done * width

      block[done] = low +% Int.wrap(@fixed(width))
    }
  }
}

pub fn Reader.sequence(edit self, edit values: [Int]) {
  claim never panics
  claim @bytes == old @bytes
  claim if succeeds {
    every value in values { value >= 0 }
  }

  claim every wanted: List<Int> {
    if wanted.size == values.size
        and codes.after_sequence(@bytes, old @position, wanted, 0) is some(end) {
      succeeds and values == wanted and @position == end
    }
  }

  var at = 0
  while at < values.size {
    invariant every wanted: List<Int> {
      if wanted.size == values.size
          and codes.after_sequence(@bytes, old @position, wanted, 0) is some(end) {
        values[..at] == wanted[..at] and codes.after_sequence(@bytes, @position, wanted, at) == end
      }
    }

    at = @spelled_and_copied(edit values, at)
  }
}

// This and `spelled` return how many of the values have then been read.
inline fn Reader.spelled_and_copied(edit self, edit values: [Int], done: Size) -> Size {
  require done < values.size
  proved require every k in 0..done { values[k] >= 0 }
  claim never panics
  claim @bytes == old @bytes
  claim if succeeds {
    done < result <= values.size and every k in 0..result { values[k] >= 0 }
  }

  claim every wanted: List<Int> {
    if wanted.size == values.size
        and (old values)[..done] == wanted[..done]
        and codes.after_sequence(@bytes, old @position, wanted, done) is some(end) {
      succeeds
        and values[..result] == wanted[..result]
        and codes.after_sequence(@bytes, @position, wanted, result) == end
    }
  }

  at = @spelled(edit values, done)
  if at == values.size { return at }
  longer_by = @natural(2)
  skipped = @natural(1)
  if longer_by > values.size - at - shortest_copy or skipped >= at { fail BadIndex.damaged }
  end = at + shortest_copy + longer_by
  repeat(edit values, at, end, skipped + 1)
  end
}

inline fn repeat(edit values: [Int], start: Size, end: Size, distance: Size) {
  require 1 <= distance <= start <= end <= values.size
  claim if every k in 0..start { (old values)[k] >= 0 } {
    every k in 0..end { values[k] >= 0 }
  }

  claim every wanted: List<Int> {
    if codes.is_copy(wanted, start, end, distance) and (old values)[..start] == wanted[..start] {
      values[..end] == wanted[..end]
    }
  }

  for to in start..end { values[to] = values[to - distance] }
}

inline fn Reader.spelled(edit self, edit values: [Int], done: Size) -> Size {
  require done < values.size
  claim never panics
  claim @bytes == old @bytes
  claim values[..done] == (old values)[..done]
  claim if succeeds {
    done <= result <= values.size and every k in done..result { values[k] >= 0 }
  }

  claim every wanted: List<Int> {
    if wanted.size == values.size
        and codes.natural(@bytes, old @position, 1) is some(count)
        and done + count.value <= values.size
        and codes.after_spelled(@bytes, old @position, wanted, done, done + count.value)
          is some(last) {
      succeeds
        and result == done + count.value
        and @position == last
        and every k in done..result { values[k] == wanted[k] }
    }
  }

  size = @natural(1)
  if size > values.size - done { fail BadIndex.damaged }
  if size == 0 { return done }
  (scale, end) = (Int(@fixed(6) & 63), done + size)
  spec first = @position
  for at in done..end {
    invariant every wanted: List<Int> {
      if wanted.size == values.size
          and codes.after_naturals(@bytes, first, scale, wanted, done, end) is some(last) {
        codes.after_naturals(@bytes, @position, scale, wanted, at, end) == last
          and every k in done..at { values[k] == wanted[k] }
      }
    }

    values[at] = Int.of(@number(scale)) else fail BadIndex.damaged
  }

  end
}

pub proof fn fits_width(value: u64, width: Int) {
  require value.bit_width() <= width <= 64
  claim value & low_bits.low_mask(width) == value
}
