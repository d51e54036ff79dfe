// Lines of parts that a model has repeated. Each has a token, and the next time that it comes it's
// only compared with the text that's kept here, and not parsed.
import masks
import ./batch { Batch, lookahead }
import ./hashing { Sightings, fold_product }
import ./model { Offset }
import ./shapes { Placement }
import ./tokens { Token, first_run_token, token_count }

// A line's token is where its text starts, in units.
const unit = 32

const slot_count = 1 << 17
const most_probes = 8

// The hash reads this much, so a shorter line is parsed every time.
const shortest_line = 16
const longest_line = 256

// A line whose numbers don't fit here is parsed every time too.
data Part { x: i32, y: i32, z: i32, shape: u32 }

pub type KnownLines {
  text: List<u8> = List.filled(token_count * unit + longest_line, 0),
  slots: List<Token> = List.filled(slot_count, 0),
  parts: List<Part> = [],
  copies: List<u16> = List.filled(token_count, 0),
  sightings: Sightings = Sightings(),
}
  where text.size == token_count * unit + longest_line
    and slots.size == slot_count
    and copies.size == token_count

pub fn KnownLines.new() -> KnownLines {
  KnownLines { parts: [Part { x: 0, y: 0, z: 0, shape: 0 }] }
}

pub fn KnownLines.tokens_used(self) -> Size { @parts.size }

pub inline fn KnownLines.placement(self, token: Token) -> Placement {
  Part { x, y, z, shape } = @parts[token]
  Placement { offset: Offset { x, y, z }, shape, copies: @copies[token] }
}

pub inline fn KnownLines.copies_of(self, token: Token) -> Int { @copies[token] }

// The hash covers the start of the line and its last 24 bytes, which have the position.
inline fn hash_of(text: [u8], start: Size, end: Size) -> u64 {
  last = max(end, shortest_line)
  fold_product(
    text.load_le64(start) +% text.load_le64(last - 8),
    text.load_le64(last - 16) +% text.load_le64(max(start, last - 24)).rotate_left(4),
  )
}

inline fn first_slot(hash: u64) -> Size { Int((hash >> 16) & (slot_count - 1)) }

// Gives each line the token in its first slot, or 0 if that isn't the line's, and returns how many
// items the tokens stand for. With no branch to guess, the processor has many lines under way.
pub simd fn KnownLines.match_batch(self, text: [u8], lines: Batch, edit tokens: [Token]) -> Int {
  require text.size >= lookahead, tokens.size == lines.size

  for n, edit token in tokens {
    token = @slots[first_slot(hash_of(text, lines.starts[n], lines.starts[n + 1]))]
  }

  var items = 0
  for n, edit token in tokens {
    start = Int(lines.starts[n])
    kept = Int(token) * unit
    differences = masks.bitmask_x64(k => text[start + k] != @text[kept + k])
    token = if start + masks.first_set_bit(differences) >= lines.starts[n + 1] { token } else { 0 }
    items += @copies[token]
  }

  items
}

// Looks for a line, with its newline, in all the slots where it may be.
pub fn KnownLines.find(self, line: [u8]) -> Token? {
  if not shortest_line <= line.size <= longest_line { return none }
  first = first_slot(hash_of(line, 0, line.size))
  for probe in 0..most_probes {
    token = @slots[(first + probe) % slot_count]
    if token == 0 { break }
    if @text[Int(token) * unit..].starts_with(line) { return token }
  }

  none
}

// Gives a token to a line that `find` doesn't know, if it has come before. Keeping only those
// leaves out most of an assembly that's like no other.
pub fn KnownLines.learn(edit self, line: [u8], placement: Placement) -> Token? {
  if not shortest_line <= line.size <= longest_line { return none }
  hash = hash_of(line, 0, line.size)
  if not @sightings.is_repeat(hash) { return none }

  Offset { x, y, z } = placement.offset
  part = Part {
    x: try i32.of(x),
    y: try i32.of(y),
    z: try i32.of(z),
    shape: try u32.of(placement.shape),
  }

  copies = try u16.of(placement.copies)
  if @parts.size >= first_run_token { return none }
  token = Token(@parts.size)
  for probe in 0..most_probes {
    edit slot = @slots[(first_slot(hash) + probe) % slot_count]
    if slot != 0 { continue }
    slot = token
    @text[Int(token) * unit..][..line.size].copy_from(line)
    @copies[token] = copies
    @parts.grow_by(line.size.ceil_div(unit), part)
    return token
  }

  none
}
