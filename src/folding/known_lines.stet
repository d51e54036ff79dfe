// Lines of parts that a model has repeated. Each has a token, and the next time that it comes it's
// only compared with the text that's kept here, and not parsed.
import masks
import ../model/hashing { Sightings, fold_product }
import ../model/model { Offset }
import ../model/shapes { Placement }
import ../spec/contents { Site, copies_at }
import ../spec/reading { is_line }
import ./batch { Batch, lookahead }
import ./tokens { Token, first_run_token, token_count }

// A line's token is where its text starts, in units.
const unit = 32

const slot_count = 1 << 17
const most_probes = 8

// The hash reads this much, so a shorter line is parsed every time.
const shortest_line = 16
const longest_line = 256

// A line whose numbers don't fit here is parsed every time too.
data Part { x: i32, y: i32, z: i32, shape: u32 }

pub type KnownLines {
  text: List<u8> = List.filled(token_count * unit + longest_line, 0),
  slots: List<Token> = List.filled(slot_count, 0),
  parts: List<Part> = [],
  copies: List<u16> = List.filled(token_count, 0),
  sightings: Sightings = Sightings(),
  pub readonly known: ProofOnly<SpecMap<Token, Known>> = proof_only(SpecMap()),
}
  where text.size == token_count * unit + longest_line
    and slots.size == slot_count
    and copies.size == token_count
  claim @parts.size > 0 and @copies[0] == 0
  claim every token in @slots { token == 0 or @known.has(token) }
  claim every token, entry in @known {
    0 < token < min(@parts.size, first_run_token)
      and is_line(entry.line)
      and Int(token) * unit + entry.line.size <= min(@parts.size * unit, @text.size)
      and @text[Int(token) * unit..Int(token) * unit + entry.line.size] == entry.line
      and @parts[token].is_of(entry.placement)
      and @copies[token] == entry.placement.copies
  }

// The line that a token was given for, with its newline, and what it was said to place.
pub spec data Known { line: List<u8>, placement: Placement }

spec fn Part.is_of(self, placement: Placement) -> Bool {
  @x == placement.offset.x
    and @y == placement.offset.y
    and @z == placement.offset.z
    and @shape == placement.shape
}

pub spec fn KnownLines.stands_for(self, token: Token, line: [u8]) -> Bool {
  @known.get(token) is some(entry) and entry.line == line
}

pub spec fn KnownLines.knows(self, token: Token) -> Bool { token == 0 or @known.has(token) }

pub spec fn KnownLines.copies_at(self, token: Token, site: Site) -> Int {
  if @known.get(token) is some(entry) { copies_at([entry.placement], site) } else { 0 }
}

pub spec fn KnownLines.extends(self, earlier: KnownLines) -> Bool {
  every token, entry in earlier.known { @known.get(token) == entry }
}

pub fn KnownLines.new() -> KnownLines {
  claim every token: Token { not result.known.has(token) }

  KnownLines { parts: [Part { x: 0, y: 0, z: 0, shape: 0 }] }
}

pub fn KnownLines.tokens_used(self) -> Size { @parts.size }

pub inline fn KnownLines.expand(self, token: Token, edit placements: List<Placement>) {
  claim (old placements).is_prefix_of(placements)
  claim if @knows(token) {
    every site: Site {
      copies_at(placements, site) == copies_at(old placements, site) + @copies_at(token, site)
    }
  }

  Part { x, y, z, shape } = @parts[token]
  placements.push(Placement { offset: Offset { x, y, z }, shape, copies: @copies[token] })
}

pub inline fn KnownLines.expand_all(self, tokens: [Token], edit placements: List<Placement>) {
  claim (old placements).is_prefix_of(placements)
  claim if every token in tokens { @knows(token) } {
    every site: Site {
      copies_at(placements, site)
        == copies_at(old placements, site) + tokens.sum(token => @copies_at(token, site))
    }
  }

  for token in tokens { @expand(token, edit placements) }
}

pub inline fn KnownLines.copies_of(self, token: Token) -> Int { @copies[token] }

// The hash covers the start of the line and its last 24 bytes, which have the position.
inline fn hash_of(text: [u8], start: Size, end: Size) -> u64 {
  last = max(end, shortest_line)
  fold_product(
    text.load_le64(start) +% text.load_le64(last - 8),
    text.load_le64(last - 16) +% text.load_le64(max(start, last - 24)).rotate_left(4),
  )
}

inline fn first_slot(hash: u64) -> Size { Int((hash >> 16) & (slot_count - 1)) }

// Gives each line the token in its first slot, or 0 if that isn't the line's, and returns how many
// items the tokens stand for. With no branch to guess, the processor has many lines under way.
pub simd fn KnownLines.match_batch(self, text: [u8], lines: Batch, edit tokens: [Token]) -> Int {
  require text.size >= lookahead, tokens.size == lines.size
  proved require lines.is_of(text)
  claim result >= 0 and @matches(text, lines, tokens, 0)

  for n, edit token in tokens {
    invariant every done in 0..n { @knows(tokens[done]) }

    token = @slots[first_slot(hash_of(text, lines.starts[n], lines.starts[n + 1]))]
  }

  var items = 0
  for n, edit token in tokens {
    invariant every k in 0..tokens.size {
      if k < n { @may_match(text, lines, tokens[k], k) } else { @knows(tokens[k]) }
    }

    token = if @is_kept(token, text, lines.starts[n], lines.starts[n + 1]) { token } else { 0 }
    items += @copies[token]
  }

  items
}

spec fn KnownLines.may_match(self, text: [u8], lines: Batch, token: Token, n: Size) -> Bool {
  token == 0
    or (lines.has_line(text, n) and @stands_for(token, text[lines.starts[n]..lines.starts[n + 1]]))
}

// Whether each line from `first` on has its own token, or 0.
pub spec fn KnownLines.matches(
  self,
  text: [u8],
  lines: Batch,
  tokens: [Token],
  first: Size,
) -> Bool {
  tokens.size == lines.size
    and every n in first..Int(lines.size) { @may_match(text, lines, tokens[n], n) }
}

// Compares up to 64 bytes.
inline fn KnownLines.is_kept(self, token: Token, text: [u8], start: Size, end: Size) -> Bool {
  require start + 64 <= text.size
  proved require @knows(token) and start <= end <= text.size and is_line(text[start..end])
  claim if result and token != 0 { @stands_for(token, text[start..end]) }

  kept = Int(token) * unit
  differences = masks.bitmask_x64(k => text[start + k] != @text[kept + k])
  is_same = start + masks.first_set_bit(differences) >= end

  proof if is_same and @known.get(token) is some(entry) {
    starts_with_one_line(@text[kept..], entry.line, text[start..end])
  }

  is_same
}

proof fn starts_with_one_line(text: [u8], a: [u8], b: [u8]) {
  require is_line(a), is_line(b), a.is_prefix_of(text), b.is_prefix_of(text)
  claim a == b
}

// Looks for a line, with its newline, in all the slots where it may be.
pub fn KnownLines.find(self, line: [u8]) -> Token? {
  proved require is_line(line)
  claim if result is some(token) { @stands_for(token, line) }

  if not shortest_line <= line.size <= longest_line { return none }
  first = first_slot(hash_of(line, 0, line.size))
  for probe in 0..most_probes {
    token = @slots[(first + probe) % slot_count]
    if token == 0 { break }
    if not @text[Int(token) * unit..].starts_with(line) { continue }
    proof starts_with_one_line(@text[Int(token) * unit..], @known[token].line, line)
    return token
  }

  none
}

// Gives a token to a line that `find` doesn't know, if it has come before. Keeping only those
// leaves out most of an assembly that's like no other.
pub fn KnownLines.learn(edit self, line: [u8], placement: Placement) -> Token? {
  proved require is_line(line)
  claim if result is some(token) {
    not (old @known).has(token)
      and identical(@known, (old @known).with_entry(token, Known { line, placement }))
  } else {
    identical(@known, old @known)
  }

  if not shortest_line <= line.size <= longest_line { return none }
  hash = hash_of(line, 0, line.size)
  if not @sightings.is_repeat(hash) { return none }

  Offset { x, y, z } = placement.offset
  part = Part {
    x: try i32.of(x),
    y: try i32.of(y),
    z: try i32.of(z),
    shape: try u32.of(placement.shape),
  }

  copies = try u16.of(placement.copies)
  if @parts.size >= first_run_token { return none }
  (token, slot) = (Token(@parts.size), try @free_slot(hash))
  spec before = @text
  @slots[slot] = token
  @text[Int(token) * unit..][..line.size].copy_from(line)
  @copies[token] = copies
  @parts.grow_by(line.size.ceil_div(unit), part)
  prove every other, entry in @known {
    @text[Int(other) * unit..Int(other) * unit + entry.line.size]
      == before[Int(other) * unit..Int(other) * unit + entry.line.size]
  }

  prove @text[Int(token) * unit..Int(token) * unit + line.size] == line
  @known = proof_only(@known.with_entry(token, Known { line, placement }))
  token
}

inline fn KnownLines.free_slot(self, hash: u64) -> Size? {
  for probe in 0..most_probes {
    slot = (first_slot(hash) + probe) % slot_count
    if @slots[slot] == 0 { return slot }
  }

  none
}
