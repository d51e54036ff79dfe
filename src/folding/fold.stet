// Folds a model as it's read. Only the distinct shapes and the assemblies that are still open are
// kept in memory, so a model can be far larger than that.
//
// `add_line` is the plain way to read a line. `add_text` gives the same results, but parses only
// what it hasn't met before. Each is proved to follow spec/reading.stet.
import ../model/model { Mistake, Offset }
import ../model/shapes { LabelId, Placement, root_label }
import ../spec/reading as plainly { Reading, Tables }
import ./batch { Batch, lookahead }
import ./cache as caching
import ./canonical { Encoded }
import ./memory { Memory, are_lines, without_newline }
import ./nest as nesting { Nest }
import ./store { Store, is_within_itself, part_id }
import ./tokens { Token, first_run_token }

pub data BadModel { line_number: Int, mistake: Mistake }

BadModel is Shown {
  fn text(self) -> Text { "line {@line_number}: {@mistake.message}" }
}

// The cache starts afresh when it's past either of these, in case the model has moved on.
pub data Limits { tokens: Int = first_run_token - 256, bytes: Int = 4 << 20 }

pub type Folder {
  limits: Limits,
  memory: Memory,
  nest: Nest,
  batch: Batch = Batch(),
  line_number: Int = 0,
  item_count: Int = 1,  // This starts with the root. While it fits in an Int, so does every total.
}

// Whether it has just what the plain reading does.
pub spec fn Folder.holds(self, reading: Reading?) -> Bool {
  reading is some(plain)
    and not plain.levels.is_empty()
    and @memory.is_right(plain.tables)
    and @nest.holds(@memory.cache, plain)
}

// Which ids the rest of the model will take isn't known yet, so each claim is about any tables that
// have those so far.
pub spec fn Folder.is_within(self, tables: Tables) -> Bool { @memory.store.is_within(tables) }

pub spec fn Folder.follows(self, earlier: Folder, reading: Reading) -> Bool {
  @is_within(reading.tables) and earlier.holds(reading)
}

pub spec fn Folder.extends(self, earlier: Folder) -> Bool {
  @memory.store.extends(earlier.memory.store)
}

pub spec fn Folder.has_read(self, text: [u8]) -> Bool {
  opaque

  every tables: Tables {
    if @is_within(tables) { @holds(tables.start().after(text)) }
  }
}

pub fn Folder.new(limits: Limits = Limits {}) -> Folder {
  claim every tables: Tables {
    result.holds(tables.start()) and tables.start().after([]) == tables.start()
  } by {
    nesting.starts_empty(result.memory.cache, Reading { tables, levels: [] })
  }

  claim result.has_read([])

  var memory = Memory {}, nest = Nest {}
  _ = memory.store.label_id(root_label)  // As the first, it has the id 0.
  nest.enter(0, Offset { x: 0, y: 0, z: 0 }, 0, memory.cache)
  Folder { limits, memory, nest }
}

// Reads some of the whole lines at the start of the text, and returns how many bytes they took.
// That's 0 only if it has no whole line.
pub fn Folder.add_text(edit self, text: [u8]) -> Size fails BadModel {
  claim if succeeds { result <= text.size }
  claim if succeeds { @extends(old self) }
  claim every reading: Reading {
    if succeeds and @follows(old self, reading) { @holds(reading.after(text[..result])) }
  }

  if text.size < lookahead { return @add_lines(text) }
  var at = 0
  while at <= text.size - lookahead {
    invariant 0 <= at <= text.size and @extends(old self)
    invariant every reading: Reading {
      if @follows(old self, reading) { @holds(reading.after(text[..at])) }
    }

    used = @add_some(text[at..])
    proof plainly.goes_on(text, at, at + used)
    at += used
    if used == 0 { break }
  }

  at
}

// Reads the lines up to the next brace, or a few kilobytes of them, and then the line with the
// brace.
inline fn Folder.add_some(edit self, text: [u8]) -> Size fails BadModel {
  require text.size >= lookahead
  claim if succeeds { result <= text.size }
  claim if succeeds { @extends(old self) }
  claim every reading: Reading {
    if succeeds and @follows(old self, reading) { @holds(reading.after(text[..result])) }
  }

  @limit_cache()
  (used, ends_at_brace) = @add_known_run(text) else @add_batch(text)
  if used > 0 and not ends_at_brace { return used }
  size = @add_next_line(text[used..]) else return used
  proof plainly.goes_on(text, used, used + size)
  used + size
}

inline fn Folder.limit_cache(edit self) {
  claim @extends(old self)
  claim every reading: Reading {
    if (old self).holds(reading) { @holds(reading) }
  }

  if @memory.cache.lines.tokens_used() > @limits.tokens or @memory.cache.bytes() > @limits.bytes {
    @nest.empty_cache(edit @memory.cache)
  }
}

// Reads the end of the model, whose last line may have no newline.
pub fn Folder.add_last_text(edit self, text: [u8]) fails BadModel {
  claim if succeeds { @extends(old self) }
  claim every reading: Reading {
    if succeeds and @follows(old self, reading) { @holds(reading.after_all(text)) }
  }

  used = @add_text(text)
  end = used + @add_lines(text[used..])
  proof plainly.goes_on(text, used, end)
  @add_last_line(text[end..])
}

inline fn Folder.add_last_line(edit self, line: [u8]) fails BadModel {
  proved require not line.has('\n')
  claim if succeeds { @extends(old self) }
  claim every reading: Reading {
    if succeeds and @follows(old self, reading) { @holds(reading.after_all(line)) }
  }

  if not line.is_empty() { @add_line(line) }
}

fn Folder.add_lines(edit self, text: [u8]) -> Size fails BadModel {
  claim if succeeds { result <= text.size and not text[result..].has('\n') }
  claim if succeeds { @extends(old self) }
  claim every reading: Reading {
    if succeeds and @follows(old self, reading) { @holds(reading.after(text[..result])) }
  }

  var at = 0
  loop {
    size = @add_next_line(text[at..]) else return at
    proof plainly.goes_on(text, at, at + size)
    at += size
  }
}

// Returns how many bytes the line took, or none if the text has no whole line.
inline fn Folder.add_next_line(edit self, text: [u8]) -> Size? fails BadModel {
  claim if succeeds {
    if result is some(size) {
      0 < size <= text.size
    } else {
      identical(self, old self) and not text.has('\n')
    }
  }

  claim if succeeds { @extends(old self) }
  claim every reading: Reading {
    if succeeds and result is some(size) and @follows(old self, reading) {
      @holds(reading.after(text[..size]))
    }
  } by {
    if succeeds and result is some(size) { plainly.reads_a_line(reading, text[..size]) }
  }

  size = 1 + try text.find('\n')
  @add_line(without_newline(text[..size]))
  size
}

pub fn Folder.add_line(edit self, line: [u8]) fails BadModel {
  claim if succeeds { @extends(old self) }
  claim every reading: Reading {
    if succeeds and @follows(old self, reading) { @holds(reading.after_line(line)) }
  }

  @line_number += 1
  @apply(line) catch mistake { fail BadModel { line_number: @line_number, mistake } }
}

// This and `add_batch` return how many bytes they read, and whether the next line has a brace.
fn Folder.add_known_run(edit self, text: [u8]) -> (Size, Bool)? {
  claim identical(@memory, old @memory)
  claim if result is some((size, _)) { size <= text.size } else { identical(@nest, old @nest) }
  claim every reading: Reading {
    if result is some((size, _)) and (old self).holds(reading) {
      @holds(reading.after(text[..size]))
    }
  }

  number = try @memory.cache.runs.find(text)
  run = @memory.cache.runs.runs[number]
  @item_count = try @item_count.checked_add(run.items)
  @line_number += run.tokens.size
  token = Token(first_run_token + number)
  @nest.tokens.push(token)
  prove every reading: Reading {
    if (old self).holds(reading) { @holds(reading.after(run.text)) }
  } by {
    caching.token_stands_for_run(@memory.cache, reading.tables, number, token)
    has_added(old self, self, reading, run.text)
  }

  (run.text.size, run.ends_at_brace)
}

fn Folder.add_batch(edit self, text: [u8]) -> (Size, Bool) fails BadModel {
  claim if succeeds { result.0 <= text.size }
  claim if succeeds { @extends(old self) }
  claim every reading: Reading {
    if succeeds and @follows(old self, reading) { @holds(reading.after(text[..result.0])) }
  }

  @batch.scan(text)
  (lines, ends_at_brace) = (text[..@batch.bytes()], @batch.ends_at_brace)
  if lines.is_empty() { return (0, ends_at_brace) }
  if @add_out_of_order(text) { return (lines.size, ends_at_brace) }

  // Going through the lines in order finds the first that's wrong.
  _ = @add_lines(lines)
  panic("a batch's mistake is in one of its lines")
}

// Returns false if the batch has a mistake, or too many items to count.
inline fn Folder.add_out_of_order(edit self, text: [u8]) -> Bool {
  spec lines = text[..(old @batch).bytes()]
  proved require @batch.is_of(text)
  claim if result { @extends(old self) }
  claim every reading: Reading {
    if result and @follows(old self, reading) { @holds(reading.after(lines)) }
  } by {
    if result and @follows(old self, reading) { has_added(old self, self, reading, lines) }
  }

  (start, token_start) = (@nest.pending.size, @nest.tokens.size)
  items = tokenize(edit @memory, edit @nest, text, @batch) else return false
  @item_count = @item_count.checked_add(items) else return false
  @line_number += @batch.size
  if @nest.tokens.size - token_start == @batch.size and @nest.pending.size == start {
    @memory.cache.learn_run(
      text[..@batch.bytes()],
      @nest.tokens[token_start..],
      items,
      @batch.ends_at_brace,
    )
  }

  true
}

// Adds a batch's lines to the innermost assembly, and returns how many items they have.
inline fn tokenize(edit memory: Memory, edit nest: Nest, text: [u8], lines: Batch) -> Int? {
  proved require lines.is_of(text)
  claim if result is not none {
    memory.extends(old memory)
      and nest.extends(old nest)
      and are_lines(nest.tokens[(old nest).tokens.size..])
  }

  claim every tables: Tables {
    if result is not none and memory.follows(old memory, tables) {
      memory.is_right(tables)
        and memory.cache.covers(
          tables,
          text[..lines.bytes()],
          nest.tokens[(old nest).tokens.size..],
          nest.pending[(old nest).pending.size..],
        )
    }
  }

  start = nest.tokens.size
  nest.tokens.grow_by(lines.size, 0)
  tally = memory.read_batch(text, lines, edit nest.tokens[start..], edit nest.pending) catch _ {
    return none
  }

  if tally.has_gaps {
    spec (with_gaps, others) = (nest.tokens[start..], nest.pending[(old nest).pending.size..])
    close_gaps(edit nest.tokens, start)
    prove every tables: Tables {
      if memory.cache.covers(tables, text[..lines.bytes()], with_gaps, others) {
        memory.cache.covers(tables, text[..lines.bytes()], nest.tokens[start..], others)
      }
    } by {
      caching.skips_zeros(
        memory.cache,
        with_gaps,
        others,
        tables.parts_in(text[..lines.bytes()]) else [],
      )
    }
  }

  Int.of(tally.items)
}

fn close_gaps(edit tokens: List<Token>, start: Size) {
  require start <= tokens.size
  claim start <= tokens.size and tokens[..start] == (old tokens)[..start]
  claim tokens[start..] == (old tokens)[start..].filter(token => token != 0)

  var kept = start
  for at in start..tokens.size {
    invariant every later in at..tokens.size { tokens[later] == (old tokens)[later] }
    invariant tokens[start..kept] == (old tokens)[start..at].filter(each => each != 0)

    token = tokens[at]
    tokens[kept] = token
    kept += Int(token != 0)
  }

  tokens.truncate(kept)
}

// Reads the end of the model, and returns the index file.
pub fn Folder.finish_with(take self, text: [u8]) -> Encoded fails BadModel {
  claim if succeeds { result.lineage.ends_in(result.file) }
  claim every earlier: List<u8> {
    if succeeds and (old self).has_read(earlier) { result.lineage.starts_from(earlier + text) }
  }

  spec before = self
  @add_last_text(text)
  encoded = @finish()
  spec tables = encoded.lineage.tables
  prove every earlier: List<u8> {
    if before.has_read(earlier) { encoded.lineage.starts_from(earlier + text) }
  } by {
    plainly.reads_all_on(tables.start(), earlier, text)
  }

  encoded
}

// Returns the index file.
pub fn Folder.finish(take self) -> Encoded fails BadModel {
  claim if succeeds {
    (old self).is_within(result.lineage.tables) and result.lineage.ends_in(result.file)
  }

  claim every reading: Reading {
    if succeeds and reading.tables == result.lineage.tables and (old self).holds(reading) {
      reading.root() is some(root) and root == result.lineage.root()
    }
  }

  if @nest.open.size > 1 {
    fail BadModel {
      line_number: @nest.open[@nest.open.size - 1].line_number,
      mistake: :never_closed,
    }
  }

  root = @close().shape
  proof is_within_itself(@memory.store)
  canonical.encode(@into_store(), root)
}

// The rest is freed before the index is written.
fn Folder.into_store(take self) -> Store { take @memory.store }

inline fn Folder.apply(edit self, line: [u8]) {
  claim if succeeds { @extends(old self) }
  claim every reading: Reading {
    if succeeds and @follows(old self, reading) { @holds(reading.after_line(line)) }
  } by {
    unfold reading.tables.entry(line)
  }

  match model.parse_line(line) {
    :blank => {}
    :part(spelling, copies, offset) => {
      @count_items(copies)
      shape = part_id(@label_id(spelling))
      @nest.place(Placement { offset, shape, copies }, @memory.cache)
    }
    :open(spelling, offset) => {
      @count_items(1)
      label = @label_id(spelling)
      @nest.enter(label, offset, @line_number, @memory.cache)
    }
    :close => {
      if @nest.open.size == 1 { fail Mistake.nothing_to_close }
      placement = @close()
      @nest.place(placement, @memory.cache)
    }
  }
}

fn Folder.count_items(edit self, quantity: model.Quantity) {
  @item_count = @item_count.checked_add(quantity) else fail Mistake.too_many_items
}

inline fn Folder.label_id(edit self, spelling: [u8]) -> LabelId {
  @memory.spellings.label_id(edit @memory.store, spelling)
}

// Turns the innermost open assembly into a shape, and returns its placement.
fn Folder.close(edit self) -> Placement {
  claim @extends(old self)
  claim every reading: Reading {
    if @follows(old self, reading) {
      reading.closed() == result
        and @memory.is_right(reading.tables)
        and @nest.holds(@memory.cache, reading.outside())
    }
  }

  closed = @nest.leave(@memory.cache)
  shape = @memory.shape_of(
    closed.label,
    @nest.tokens[closed.token_start..],
    edit @nest.pending,
    closed.start,
  )
  @nest.pending.truncate(closed.start)
  @nest.tokens.truncate(closed.token_start)

  prove every reading: Reading {
    if @follows(old self, reading) {
      reading.closed()?.shape == shape
        and @memory.is_right(reading.tables)
        and @nest.holds(@memory.cache, reading.outside())
    }
  } by {
    nesting.still_holds(@nest, (old @memory).cache, @memory.cache, reading.outside())
  }

  Placement { offset: closed.offset, shape, copies: 1 }
}

proof fn has_added(earlier: Folder, later: Folder, reading: Reading, text: [u8]) {
  require earlier.holds(reading), later.memory.is_right(reading.tables)
  require later.nest.extends(earlier.nest), later.memory.cache.extends(earlier.memory.cache)
  require later.memory.cache.covers(
    reading.tables,
    text,
    later.nest.tokens[earlier.nest.tokens.size..],
    later.nest.pending[earlier.nest.pending.size..],
  )
  claim later.holds(reading.after(text))

  plainly.reads_parts(reading, text)
  nesting.grows(
    earlier.nest,
    later.nest,
    earlier.memory.cache,
    later.memory.cache,
    reading,
    reading.tables.parts_in(text) else [],
  )
}

pub proof fn reads_more(earlier: Folder, later: Folder, first: [u8], second: [u8]) {
  require earlier.has_read(first), later.extends(earlier)
  require every reading: Reading {
    if later.follows(earlier, reading) { later.holds(reading.after(second)) }
  }

  claim later.has_read(first + second)

  prove every tables: Tables {
    if later.is_within(tables) { later.holds(tables.start().after(first + second)) }
  } by {
    plainly.reads_on(tables.start(), first, second)
  }
}
