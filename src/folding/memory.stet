// All that a fold remembers, and how that turns a batch's lines into tokens, and contents into an
// id.
import masks
import ../model/model
import ../model/shapes { LabelId, Placement, ShapeId }
import ../spec/contents as assemblies { agree }
import ../spec/reading as plainly { Tables, bare, has_no_brace, is_line }
import ./batch { Batch, lookahead }
import ./cache as caching { Cache, stands_for_both, still_stands_for }
import ./known_assemblies
import ./quick_line
import ./sorting
import ./spellings { Spellings }
import ./store { Store, part_id }
import ./tokens { Token, first_run_token }

pub data Memory {
  store: Store = Store(),
  spellings: Spellings = Spellings(),
  cache: Cache = Cache(),
}

pub spec fn Memory.is_right(self, tables: Tables) -> Bool {
  @spellings.are_right(tables) and @cache.is_right(tables)
}

// Whether the tables have all of its ids, and all that it knew before was right.
pub spec fn Memory.follows(self, earlier: Memory, tables: Tables) -> Bool {
  @store.is_within(tables) and earlier.is_right(tables)
}

pub spec fn Memory.extends(self, earlier: Memory) -> Bool {
  @cache.extends(earlier.cache) and @store.extends(earlier.store)
}

pub inline fn without_newline(line: [u8]) -> [u8] {
  require not line.is_empty()
  claim result == bare(line)

  has_return = line.size >= 2 and line[line.size - 2] == '\r'
  line[..line.size - 1 - Int(has_return)]
}

// Parses a line of a batch, which the text starts with. Returns none if it's blank.
fn Memory.parse_part(edit self, text: [u8], line: [u8]) -> Placement? {
  proved require text.size >= quick_line.margin and not line.is_empty()
  proved require line.is_prefix_of(text) and has_no_brace(line)
  claim never panics
  claim identical(@cache, old @cache) and @store.extends(old @store)
  claim every tables: Tables {
    if succeeds and @follows(old self, tables) {
      @is_right(tables)
        and tables.part_in(line) == if result is some(placement) { [placement] } else { [] }
    }
  } by {
    unfold tables.entry(bare(line))
  }

  words = without_newline(line)
  if quick_line.parse(text, words.size) is some(part) {
    size = part.label_end - part.label_start
    label = @spellings.label_id_at(edit @store, text[part.label_start..], size)
    return Placement { offset: part.offset, shape: part_id(label), copies: part.copies }
  }

  :part(spelling, copies, offset) = model.parse_line(words) else return none
  Placement { offset, shape: part_id(@spellings.label_id(edit @store, spelling)), copies }
}

// A line that's blank has the token 0 and no placement. One that isn't worth a token has a
// placement.
data LineRead { token: Token = 0, placement: Placement? = none }

spec fn LineRead.others(self) -> [Placement] {
  if @placement is some(placement) { [placement] } else { [] }
}

inline fn Memory.read_line(edit self, text: [u8], line: [u8]) -> LineRead {
  proved require text.size >= quick_line.margin
  proved require line.is_prefix_of(text) and is_line(line) and has_no_brace(line)
  claim never panics
  claim @extends(old self)
  claim if succeeds { result.token < first_run_token }
  claim every tables: Tables {
    if succeeds and @follows(old self, tables) {
      @is_right(tables)
        and tables.part_in(line) is some(parts)
        and @cache.stands_for([result.token], result.others(), parts)
    }
  }

  if @cache.lines.find(line) is some(token) { return LineRead { token } }
  placement = @parse_part(text, line) else return LineRead {}
  if @cache.learn_line(line, placement) is some(token) {
    LineRead { token }
  } else {
    LineRead { placement }
  }
}

// Whether the first few tokens, with the other placements, stand for the batch's first few lines.
pub spec fn Memory.has_read(
  self,
  tables: Tables,
  text: [u8],
  lines: Batch,
  tokens: [Token],
  others: [Placement],
  done: Int,
) -> Bool {
  opaque

  claim if result { @is_right(tables) }

  @is_right(tables)
    and 0 <= done <= lines.size == tokens.size
    and lines.starts[done] <= text.size
    and @cache.covers(tables, text[..lines.starts[done]], tokens[..done], others)
}

// How many items a batch has, and whether some of its lines have the token 0.
pub data BatchCount { items: i128, has_gaps: Bool = false }

// Gives each line its token, and adds the placements of those that have none to `pending`. The
// lines have no braces, so they're all in one assembly, and their order doesn't matter.
pub inline fn Memory.read_batch(
  edit self,
  text: [u8],
  lines: Batch,
  edit tokens: [Token],
  edit pending: List<Placement>,
) -> BatchCount {
  spec start = (old pending).size
  require text.size >= lookahead, tokens.size == lines.size
  proved require lines.is_of(text)
  claim never panics
  claim if succeeds {
    @extends(old self) and (old pending).is_prefix_of(pending) and are_lines(tokens)
  }

  claim every tables: Tables {
    if succeeds and @follows(old self, tables) {
      @is_right(tables) and @cache.covers(tables, text[..lines.bytes()], tokens, pending[start..])
    }
  } by {
    if succeeds {
      unfold @has_read(tables, text, lines, tokens, pending[start..], lines.size)
      prove tokens[..lines.size] == tokens
    }
  }

  var tally = BatchCount { items: @cache.lines.match_batch(text, lines, edit tokens) }
  spec var done = 0
  prove every tables: Tables {
    if @is_right(tables) { @has_read(tables, text, lines, tokens, pending[start..], 0) }
  } by {
    has_read_nothing(self, tables, text, lines, tokens, pending[start..])
  }

  proof are_of_lines(@cache, text, lines, tokens)
  var first = 0
  while first < lines.size {
    invariant 0 <= tally.items <= (done + 1) * (1 << 64)
    invariant 0 <= done <= min(first, tokens.size)
      and every n in done..min(first, tokens.size) { tokens[n] != 0 }
    invariant @extends(old self)
      and (old pending).is_prefix_of(pending)
      and are_lines(tokens)
      and @cache.lines.matches(text, lines, tokens, done)
    invariant every tables: Tables {
      if @follows(old self, tables) {
        @has_read(tables, text, lines, tokens, pending[start..], done)
      }
    }

    var misses = zeros_in(tokens[first..])
    while misses != 0 {
      invariant 0 <= tally.items <= (done + 1) * (1 << 64)
      invariant 0 <= done <= min(first + 64, tokens.size)
        and every n in done..first { tokens[n] != 0 }
      invariant every k in 0..64 {
        has_bit(misses, k) == (done <= first + k < tokens.size and tokens[first + k] == 0)
      }

      invariant @extends(old self)
        and (old pending).is_prefix_of(pending)
        and are_lines(tokens)
        and @cache.lines.matches(text, lines, tokens, done)
      invariant every tables: Tables {
        if @follows(old self, tables) {
          @has_read(tables, text, lines, tokens, pending[start..], done)
        }
      }

      n = first + masks.first_set_bit(misses)
      prove every hit in done..n { tokens[hit] != 0 } by {
        prove hit < first or not has_bit(misses, hit - first)
      }

      misses = masks.clear_first_set_bit(misses)
      proof passes_hits(self, text, lines, tokens, pending[start..], done, n)
      @read_miss(text, lines, n, edit tokens, edit pending, edit tally, proof_only(start))
      spec done = n + 1
    }

    prove every hit in done..min(first + 64, tokens.size) { tokens[hit] != 0 } by {
      prove hit < first or not has_bit(misses, hit - first)
    }

    first += 64
  }

  proof passes_hits(self, text, lines, tokens, pending[start..], done, lines.size)
  tally
}

pub spec fn are_lines(tokens: [Token]) -> Bool {
  every token in tokens { token < first_run_token }
}

inline fn Memory.read_miss(
  edit self,
  text: [u8],
  lines: Batch,
  n: Size,
  edit tokens: [Token],
  edit pending: List<Placement>,
  edit tally: BatchCount,
  start: ProofOnly<Int>,
) {
  proved require lines.is_of(text) and n < lines.size and 0 <= start <= pending.size
  proved require are_lines(tokens) and @cache.lines.matches(text, lines, tokens, n)
  proved require text.size >= lookahead and 0 <= tally.items < 1 << 100
  claim never panics
  claim 0 <= tally.items <= old tally.items + (1 << 64)
  claim if succeeds {
    @extends(old self)
      and (old pending).is_prefix_of(pending)
      and are_lines(tokens)
      and @cache.lines.matches(text, lines, tokens, n + 1)
  }

  claim every k in 0..tokens.size { k == n or tokens[k] == (old tokens)[k] }
  claim every tables: Tables {
    if succeeds
        and @store.is_within(tables)
        and (old self).has_read(tables, text, lines, old tokens, (old pending)[start..], n) {
      @has_read(tables, text, lines, tokens, pending[start..], n + 1)
    }
  }

  found = @read_line(text[lines.starts[n]..], lines.line(text, n))
  tokens[n] = found.token
  tally.items += @cache.lines.copies_of(found.token)
  if found.token == 0 { tally.has_gaps = true }
  if found.placement is some(placement) {
    pending.push(placement)
    tally.items += placement.copies
  }

  prove every tables: Tables {
    if @store.is_within(tables)
        and (old self).has_read(tables, text, lines, old tokens, (old pending)[start..], n) {
      @has_read(tables, text, lines, tokens, pending[start..], n + 1)
    }
  } by {
    reads_one_more(
      old self,
      self,
      tables,
      text,
      lines,
      old tokens,
      tokens,
      (old pending)[start..],
      found.others(),
      n,
    )
  }
}

// Returns a bit for each of the first 64 tokens that's 0.
simd fn zeros_in(tokens: [Token]) -> u64 {
  claim every k in 0..64 { has_bit(result, k) == (k < tokens.size and tokens[k] == 0) }

  if tokens.size >= 64 { return masks.bitmask_x64(k => tokens[k] == 0) }
  var zeros: u64 = 0
  for k, token in tokens {
    zeros |= if token == 0 { u64(1) <<% k } else { 0 }
  }

  zeros
}

// Returns the id for an assembly whose contents are the tokens, and what's pending from `start` on.
// What it places is folded already, so equal ids mean equal contents, all the way down.
pub fn Memory.shape_of(
  edit self,
  label: LabelId,
  tokens: [Token],
  edit pending: List<Placement>,
  start: Size,
) -> ShapeId {
  require start <= pending.size
  claim @extends(old self) and start <= pending.size and pending[..start] == (old pending)[..start]

  // Rule 1: whether it's recognized or not, the id is that of an assembly that agrees in full.
  claim every tables: Tables {
    every contents: Contents {
      if @follows(old self, tables)
          and (old @cache).stands_for(tokens, (old pending)[start..], contents.placements) {
        @is_right(tables) and tables.assembly_id(label, contents.placements) == result
      }
    }
  }

  hash = known_assemblies.hash_of(label, tokens, pending[start..])
  known = @cache.find_assembly(hash, label, tokens, edit pending[start..])
  spec (searched, others) = (self, pending[start..])
  shape = known else @intern(hash, label, tokens, edit pending, start)
  prove every tables: Tables {
    every contents: Contents {
      if @follows(old self, tables)
          and (old @cache).stands_for(tokens, (old pending)[start..], contents.placements) {
        @is_right(tables) and tables.assembly_id(label, contents.placements) == shape
      }
    }
  } by {
    if known is not none {
      is_found(
        old @cache,
        tables,
        shape,
        label,
        tokens,
        (old pending)[start..],
        contents.placements,
      )
    } else {
      caching.stands_in_any_order(
        old @cache,
        tokens,
        (old pending)[start..],
        tokens,
        others,
        contents.placements,
      )
      is_found(searched.cache, tables, shape, label, tokens, others, contents.placements)
    }
  }

  shape
}

// A proof's list may be longer than one that code could hold.
pub spec data Contents { placements: List<Placement> }

inline fn Memory.intern(
  edit self,
  hash: u64,
  label: LabelId,
  tokens: [Token],
  edit pending: List<Placement>,
  start: Size,
) -> ShapeId {
  require start <= pending.size
  claim @extends(old self) and (old pending).is_prefix_of(pending)
  claim every tables: Tables {
    if @follows(old self, tables) and every token in tokens { (old @cache).knows(token) } {
      @is_right(tables)
        and (old @cache).is_assembly(tables, result, label, tokens, (old pending)[start..])
    }
  }

  (others_end, stored) = (pending.size, @store.assemblies.size)
  @cache.expand(tokens, edit pending)
  tidy = sorting.tidied(pending[start..])
  prove pending[start..others_end] == (old pending)[start..]
  proof if every token in tokens { @cache.knows(token) } {
    stands_for_the_end(@cache, tokens, old pending, pending, start, tidy)
  }

  shape = @store.intern(label, tidy)
  if @store.assemblies.size == stored {
    @cache.learn_assembly(hash, label, tokens, pending[start..others_end], shape)
  }

  shape
}

proof fn stands_for_the_end(
  known: Cache,
  tokens: [Token],
  before: [Placement],
  after: [Placement],
  start: Size,
  tidy: [Placement],
) {
  require start <= before.size,
    before.is_prefix_of(after),
    known.stands_for(tokens, before, after),
    agree(tidy, after[start..])
  claim known.stands_for(tokens, before[start..], tidy)
}

proof fn is_found(
  known: Cache,
  tables: Tables,
  id: ShapeId,
  label: LabelId,
  tokens: [Token],
  others: [Placement],
  contents: [Placement],
) {
  require tables.are_distinct(),
    known.is_assembly(tables, id, label, tokens, others),
    known.stands_for(tokens, others, contents)
  claim tables.assembly_id(label, contents) == id

  plainly.finds_assembly(tables, id / 2, contents)
}

proof fn are_of_lines(known: Cache, text: [u8], lines: Batch, tokens: [Token]) {
  require known.lines.matches(text, lines, tokens, 0)
  claim are_lines(tokens)
}

proof fn has_read_nothing(
  memory: Memory,
  tables: Tables,
  text: [u8],
  lines: Batch,
  tokens: [Token],
  others: [Placement],
) {
  require lines.is_of(text), tokens.size == lines.size, others.is_empty(), memory.is_right(tables)
  claim memory.has_read(tables, text, lines, tokens, others, 0)
}

proof fn reads_one_more(
  earlier: Memory,
  later: Memory,
  tables: Tables,
  text: [u8],
  lines: Batch,
  before: [Token],
  tokens: [Token],
  others: [Placement],
  more: [Placement],
  n: Size,
) {
  spec line = text[lines.starts[n]..lines.starts[n + 1]]

  require lines.has_line(text, n), earlier.has_read(tables, text, lines, before, others, n)
  require later.cache.extends(earlier.cache),
    later.is_right(tables),
    tokens.size == lines.size == before.size,
    tokens[..n] == before[..n]
  require tables.part_in(line) is some(parts) and later.cache.stands_for([tokens[n]], more, parts)

  claim later.has_read(tables, text, lines, tokens, others + more, n + 1)

  done = tables.parts_in(text[..lines.starts[n]]) else []
  still_stands_for(earlier.cache, later.cache, before[..n], others, done)
  stands_for_both(
    later.cache,
    before[..n],
    others,
    done,
    [tokens[n]],
    more,
    tables.part_in(line) else [],
  )
  plainly.parts_go_on(tables, text[..lines.starts[n]], line)
}

// Lines that have their tokens already need nothing more.
proof fn passes_hits(
  memory: Memory,
  text: [u8],
  lines: Batch,
  tokens: [Token],
  others: [Placement],
  done: Int,
  end: Int,
) {
  require 0 <= done <= end <= lines.size,
    memory.cache.lines.matches(text, lines, tokens, done),
    every hit in done..end { tokens[hit] != 0 }
  decreases end - done
  claim every tables: Tables {
    if memory.has_read(tables, text, lines, tokens, others, done) {
      memory.has_read(tables, text, lines, tokens, others, end)
    }
  } by {
    if done < end {
      passes_hits(memory, text, lines, tokens, others, done + 1, end)
      reads_one_more(memory, memory, tables, text, lines, tokens, tokens, others, [], done)
    }
  }
}
