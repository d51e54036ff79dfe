// Folds a model as it's read. Only the distinct shapes and the assemblies that are still open are
// kept in memory, so a model can be far larger than that.
//
// `add_line` is the plain way to read a line. `add_text` gives the same results, but parses only
// what it hasn't met before.
import masks
import ./batch { Batch, lookahead }
import ./canonical
import ./known_assemblies { KnownAssemblies }
import ./known_lines { KnownLines }
import ./known_runs { KnownRuns }
import ./model { Mistake, Offset }
import ./quick_line
import ./shapes { LabelId, Placement, ShapeId, root_label }
import ./sorting
import ./spellings { Spellings }
import ./store { Store, part_id }
import ./tokens { Token, first_run_token }

pub data BadModel { line_number: Int, mistake: Mistake }

BadModel is Shown {
  fn text(self) -> Text { "line {@line_number}: {@mistake.message}" }
}

// Its contents so far are `expanded`, and the pending placements and tokens from its two starts on.
data OpenAssembly {
  label: LabelId,
  offset: Offset,
  line_number: Int,
  start: Size,
  token_start: Size,
  expanded: List<Placement> = [],  // What its tokens stood for, when the cache was last emptied.
}

// What has been learned about the model's repetition. It only saves time.
data Cache { lines: KnownLines, runs: KnownRuns, assemblies: KnownAssemblies }

fn Cache.new() -> Cache {
  Cache { lines: KnownLines(), runs: KnownRuns(), assemblies: KnownAssemblies() }
}

fn Cache.is_past(self, limits: Limits) -> Bool {
  @lines.tokens_used() > limits.tokens or @runs.bytes + @assemblies.bytes > limits.bytes
}

fn Cache.expand(self, tokens: [Token], edit placements: List<Placement>) {
  for token in tokens {
    if token < first_run_token {
      placements.push(@lines.placement(token))
    } else {
      for line in @runs.runs[token - first_run_token].tokens {
        placements.push(@lines.placement(line))
      }
    }
  }
}

// The cache starts afresh when it's past either of these, in case the model has moved on.
pub data Limits { tokens: Int = first_run_token - 256, bytes: Int = 4 << 20 }

pub type Folder {
  limits: Limits,
  store: Store,
  open: List<OpenAssembly>,  // The root is the first.
  pending: List<Placement> = [],
  tokens: List<Token> = [],
  spellings: Spellings = Spellings(),
  cache: Cache = Cache(),
  batch: Batch = Batch(),
  line_number: Int = 0,
  item_count: Int = 1,  // This starts with the root. While it fits in an Int, so does every total.
}

pub fn Folder.new(limits: Limits = Limits {}) -> Folder {
  var shapes = Store()
  origin = Offset { x: 0, y: 0, z: 0 }
  label = shapes.label_id(root_label)
  root = OpenAssembly { label, offset: origin, line_number: 0, start: 0, token_start: 0 }
  Folder { limits, store: shapes, open: [root] }
}

// Reads some of the whole lines at the start of the text, and returns how many bytes they took.
// That's 0 only if it has no whole line.
pub fn Folder.add_text(edit self, text: [u8]) -> Size fails BadModel {
  if text.size < lookahead { return @add_lines(text) }
  var at = 0
  while at <= text.size - lookahead {
    if @cache.is_past(@limits) { @empty_cache() }
    known = @add_known_run(text[at..])
    (used, ends_at_brace) = if known is some(run) { run } else { @add_batch(text[at..]) }
    at += used
    if used > 0 and not ends_at_brace { continue }
    size = text[at..].find('\n') else break
    @add_line(without_newline(text[at..at + size + 1]))
    at += size + 1
  }

  at
}

// Reads the end of the model, whose last line may have no newline.
pub fn Folder.add_last_text(edit self, text: [u8]) fails BadModel {
  var at = @add_text(text)
  at += @add_lines(text[at..])
  if at < text.size { @add_line(text[at..]) }
}

fn Folder.add_lines(edit self, text: [u8]) -> Size {
  var at = 0
  while text[at..].find('\n') is some(size) {
    @add_line(without_newline(text[at..at + size + 1]))
    at += size + 1
  }

  at
}

inline fn without_newline(line: [u8]) -> [u8] {
  has_return = line.size >= 2 and line[line.size - 2] == '\r'
  line[..line.size - 1 - Int(has_return)]
}

pub fn Folder.add_line(edit self, line: [u8]) fails BadModel {
  @line_number += 1
  @apply(model.parse_line(line)) catch mistake {
    fail BadModel { line_number: @line_number, mistake }
  }
}

// This and `add_batch` return how many bytes they read, and whether the next line has a brace.
fn Folder.add_known_run(edit self, text: [u8]) -> (Size, Bool)? {
  number = try @cache.runs.find(text)
  run = @cache.runs.runs[number]
  @item_count = try @item_count.checked_add(run.items)
  @line_number += run.tokens.size
  @tokens.push(Token(first_run_token + number))
  (run.text.size, run.ends_at_brace)
}

fn Folder.add_batch(edit self, text: [u8]) -> (Size, Bool) {
  @batch.scan(text)
  (lines, token_start) = (text[..@batch.bytes()], @tokens.size)
  if lines.is_empty() { return (0, @batch.ends_at_brace) }
  items = @add_out_of_order(text) catch _ { none }
  if items is some(added) and @item_count.checked_add(added) is some(sum) {
    @item_count = sum
    @line_number += @batch.size
    if @tokens.size - token_start == @batch.size {
      @cache.runs.learn(lines, @tokens[token_start..], added, @batch.ends_at_brace)
    }

    return (lines.size, @batch.ends_at_brace)
  }

  // Going through the lines in order finds the first that's wrong.
  _ = @add_lines(lines)
  panic("a batch's mistake is in one of its lines")
}

// Returns how many items the batch has, or none if that's too many to count. Its lines have no
// braces, so they're all in one assembly.
fn Folder.add_out_of_order(edit self, text: [u8]) -> Int? {
  token_start = @tokens.size
  @tokens.grow_by(@batch.size, 0)
  var items = @cache.lines.match_batch(text, @batch, edit @tokens[token_start..])
  var has_gaps = false
  for first in 0..@batch.size by 64 {
    var misses = zeros_in(@tokens[token_start + first..])
    while misses != 0 {
      n = first + masks.first_set_bit(misses)
      misses = masks.clear_first_set_bit(misses)
      line = @batch.line(text, n)
      var token = @cache.lines.find(line)
      if token is none and @parse_part(text[@batch.starts[n]..], line) is some(placement) {
        token = @cache.lines.learn(line, placement)
        if token is none {
          @pending.push(placement)
          items = try items.checked_add(placement.copies)
        }
      }

      if token is some(found) {
        @tokens[token_start + n] = found
        items = try items.checked_add(@cache.lines.copies_of(found))
      } else {
        has_gaps = true
      }
    }
  }

  if has_gaps { @close_gaps(token_start) }
  items
}

// Parses a line of a batch, which the text starts with. Returns none if it's blank.
fn Folder.parse_part(edit self, text: [u8], line: [u8]) -> Placement? {
  bare = without_newline(line)
  if quick_line.parse(text, bare.size) is some(part) {
    size = part.label_end - part.label_start
    label = @spellings.label_id_at(edit @store, text[part.label_start..], size)
    return Placement { offset: part.offset, shape: part_id(label), copies: part.copies }
  }

  :part(spelling, copies, offset) = model.parse_line(bare) else return none
  Placement { offset, shape: part_id(@label_id(spelling)), copies }
}

// Returns a bit for each of the first 64 tokens that's 0.
simd fn zeros_in(tokens: [Token]) -> u64 {
  if tokens.size >= 64 { return masks.bitmask_x64(k => tokens[k] == 0) }
  var zeros: u64 = 0
  for k, token in tokens { zeros |= u64(Int(token == 0)) << k }
  zeros
}

fn Folder.close_gaps(edit self, start: Size) {
  var kept = start
  for at in start..@tokens.size {
    token = @tokens[at]
    @tokens[kept] = token
    kept += Int(token != 0)
  }

  @tokens.truncate(kept)
}

fn Folder.empty_cache(edit self) {
  for edit assembly in reverse @open {
    start = replace(edit assembly.token_start, 0)
    @cache.expand(@tokens[start..], edit assembly.expanded)
    @tokens.truncate(start)
    if start == 0 { break }
  }

  @cache = Cache()
}

// Returns the index file.
pub fn Folder.finish(take self) -> List<u8> fails BadModel {
  if @open.size > 1 {
    fail BadModel { line_number: @open[@open.size - 1].line_number, mistake: :never_closed }
  }

  _ = @close()
  canonical.encode(@into_store())
}

// The rest is freed before the index is written.
fn Folder.into_store(take self) -> Store { take @store }

fn Folder.apply(edit self, line: model.Line) {
  match line {
    :blank => {}
    :part(spelling, copies, offset) => {
      @count_items(copies)
      shape = part_id(@label_id(spelling))
      @pending.push(Placement { offset, shape, copies })
    }
    :open(spelling, offset) => {
      @count_items(1)
      label = @label_id(spelling)
      (start, token_start) = (@pending.size, @tokens.size)
      @open.push(OpenAssembly { label, offset, line_number: @line_number, start, token_start })
    }
    :close => {
      if @open.size == 1 { fail Mistake.nothing_to_close }
      placement = @close()
      @pending.push(placement)
    }
  }
}

fn Folder.count_items(edit self, quantity: model.Quantity) {
  @item_count = @item_count.checked_add(quantity) else fail Mistake.too_many_items
}

fn Folder.label_id(edit self, spelling: [u8]) -> LabelId {
  @spellings.label_id(edit @store, spelling)
}

// Turns the innermost open assembly into a shape, and returns its placement.
fn Folder.close(edit self) -> Placement {
  OpenAssembly { label, offset, start, token_start, expanded, .. } =
    @open.pop() else panic("the root is closed last")
  @pending.append(expanded)
  shape = @shape_of(label, start, token_start)
  @pending.truncate(start)
  @tokens.truncate(token_start)
  Placement { offset, shape, copies: 1 }
}

// What an assembly places is folded already, so equal ids mean equal contents, all the way down.
fn Folder.shape_of(edit self, label: LabelId, start: Size, token_start: Size) -> ShapeId {
  tokens = @tokens[token_start..]
  hash = known_assemblies.hash_of(label, tokens, @pending[start..])
  if @cache.assemblies.find(hash, label, tokens, edit @pending[start..]) is some(shape) {
    return shape
  }

  (others_end, stored) = (@pending.size, @store.assemblies.size)
  @cache.expand(tokens, edit @pending)
  shape = @store.intern(label, sorting.tidied(@pending[start..]))
  if @store.assemblies.size == stored {
    @cache.assemblies.learn(hash, label, tokens, @pending[start..others_end], shape)
  }

  shape
}
