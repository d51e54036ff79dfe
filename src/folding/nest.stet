// The assemblies that are still open, with what's in each so far.
import ../model/model { Offset }
import ../model/shapes { LabelId, Placement }
import ../spec/reading { Level, Reading }
import ./cache { Cache, stands_for_both, still_stands_for }
import ./tokens { Token }

// Its contents so far are `expanded`, and the pending placements and tokens from its two starts on.
pub data OpenAssembly {
  label: LabelId,
  offset: Offset,
  line_number: Int,
  start: Size,
  token_start: Size,
  expanded: List<Placement> = [],  // What its tokens stood for, when the cache was last emptied.
}

// The root is the first that's open.
pub data Nest {
  open: List<OpenAssembly> = [],
  pending: List<Placement> = [],
  tokens: List<Token> = [],
}

spec fn Nest.end(self, depth: Int) -> Int { @open.get(depth + 1)?.start else @pending.size }

spec fn Nest.token_end(self, depth: Int) -> Int {
  @open.get(depth + 1)?.token_start else @tokens.size
}

spec fn Nest.is_in_order(self) -> Bool {
  every depth, assembly in @open {
    assembly.start <= @end(depth) <= @pending.size
      and assembly.token_start <= @token_end(depth) <= @tokens.size
      and every outer in 0..depth {
        @end(outer) <= assembly.start and @token_end(outer) <= assembly.token_start
      }
  }
}

spec fn Nest.tokens_at(self, depth: Int) -> [Token] {
  if @open.get(depth) is some(assembly)
      and assembly.token_start <= @token_end(depth) <= @tokens.size {
    @tokens[assembly.token_start..@token_end(depth)]
  } else {
    []
  }
}

spec fn Nest.pending_at(self, depth: Int) -> [Placement] {
  if @open.get(depth) is some(assembly) and assembly.start <= @end(depth) <= @pending.size {
    @pending[assembly.start..@end(depth)]
  } else {
    []
  }
}

spec fn Nest.has_level(self, cache: Cache, depth: Int, level: Level) -> Bool {
  @open.get(depth) is some(assembly)
    and assembly.label == level.label
    and assembly.offset == level.offset
    and cache.stands_for(
      @tokens_at(depth),
      assembly.expanded + @pending_at(depth),
      level.placements,
    )
}

// Whether each open assembly agrees with what a plain reading of the lines has put in it.
pub spec fn Nest.holds(self, cache: Cache, reading: Reading) -> Bool {
  opaque

  claim if result { @open.size == reading.levels.size }

  @open.size == reading.levels.size
    and @is_in_order()
    and every depth, level in reading.levels { @has_level(cache, depth, level) }
}

// Whether more has been added to the innermost assembly, and nothing else has changed.
pub spec fn Nest.extends(self, earlier: Nest) -> Bool {
  @open == earlier.open
    and earlier.pending.is_prefix_of(@pending)
    and earlier.tokens.is_prefix_of(@tokens)
}

pub fn Nest.enter(edit self, label: LabelId, offset: Offset, line_number: Int, cache: Cache) {
  claim every reading: Reading {
    if (old self).holds(cache, reading) { @holds(cache, reading.inside(label, offset)) }
  }

  @open.push(OpenAssembly {
    label,
    offset,
    line_number,
    start: @pending.size,
    token_start: @tokens.size,
  })
}

pub inline fn Nest.place(edit self, placement: Placement, cache: Cache) {
  claim every reading: Reading {
    if (old self).holds(cache, reading) and not reading.levels.is_empty() {
      @holds(cache, reading.placing([placement]))
    }
  } by {
    if (old self).holds(cache, reading) and not reading.levels.is_empty() {
      grows(old self, self, cache, cache, reading, [placement])
    }
  }

  @pending.push(placement)
}

// Where the contents of an assembly that has been closed start.
pub data Closed { label: LabelId, offset: Offset, start: Size, token_start: Size }

// Whether the nest has the outer levels, and after those the contents of the one that was closed.
pub spec fn Closed.ends(self, nest: Nest, cache: Cache, reading: Reading) -> Bool {
  @start <= nest.pending.size
    and @token_start <= nest.tokens.size
    and Nest {
      open: nest.open,
      pending: nest.pending[..@start],
      tokens: nest.tokens[..@token_start],
    }.holds(cache, reading.outside())
    and reading.levels.last() is some(level)
    and level.label == @label
    and level.offset == @offset
    and cache.stands_for(nest.tokens[@token_start..], nest.pending[@start..], level.placements)
}

// Closes the innermost assembly. Its contents stay at the end, until they're dropped.
pub fn Nest.leave(edit self, cache: Cache) -> Closed {
  claim every reading: Reading {
    if (old self).holds(cache, reading) { result.ends(self, cache, reading) }
  } by {
    if (old self).holds(cache, reading) { leaves(old self, self, cache, reading, result) }
  }

  OpenAssembly { label, offset, start, token_start, expanded, .. } =
    @open.pop() else panic("the root is closed last")
  @pending.append(expanded)
  Closed { label, offset, start, token_start }
}

// Replaces every token with what it stands for, and then empties the cache.
pub fn Nest.empty_cache(edit self, edit cache: Cache) {
  claim every reading: Reading {
    if (old self).holds(old cache, reading) {
      @holds(cache, reading) and cache.is_right(reading.tables)
    }
  } by {
    if (old self).holds(old cache, reading) {
      is_emptied(old self, self, old cache, cache, reading)
    }
  }

  @expand_tokens(cache)
  cache = Cache()
}

spec fn Nest.has_expanded(self, earlier: Nest, cache: Cache, depth: Int) -> Bool {
  @open.get(depth) is some(now)
    and earlier.open.get(depth) is some(was)
    and now == OpenAssembly { ..was, token_start: 0, expanded: now.expanded }
    and if every token in earlier.tokens_at(depth) { cache.knows(token) } {
      cache.stands_for(earlier.tokens_at(depth), was.expanded, now.expanded)
    }
}

fn Nest.expand_tokens(edit self, cache: Cache) {
  claim @open.size == (old @open).size and @pending == old @pending
  claim if (old self).is_in_order() {
    every depth in 0..@open.size { @has_expanded(old self, cache, depth) }
  }

  claim @tokens.is_empty()

  // Once the tokens have run out, the assemblies further out have none.
  var depth = @open.size
  while depth > 0 and (depth == @open.size or not @tokens.is_empty()) {
    invariant if (old self).is_in_order() {
      (old self).token_end(depth - 1) <= (old @tokens).size
        and @tokens == (old @tokens)[..(old self).token_end(depth - 1)]
        and every inner in depth..@open.size { @has_expanded(old self, cache, inner) }
    }

    depth -= 1
    start = replace(edit @open[depth].token_start, 0)
    cache.expand(@tokens[start..], edit @open[depth].expanded)
    @tokens.truncate(start)
  }

  @tokens.clear()
}

pub proof fn starts_empty(cache: Cache, reading: Reading) {
  require reading.levels.is_empty()
  claim Nest {}.holds(cache, reading)
}

pub proof fn still_holds(nest: Nest, earlier: Cache, later: Cache, reading: Reading) {
  require later.extends(earlier), nest.holds(earlier, reading)
  claim nest.holds(later, reading)

  prove every depth, level in reading.levels { nest.has_level(later, depth, level) } by {
    still_stands_for(
      earlier,
      later,
      nest.tokens_at(depth),
      nest.open[depth].expanded + nest.pending_at(depth),
      level.placements,
    )
  }
}

pub proof fn grows(
  was: Nest,
  now: Nest,
  earlier: Cache,
  later: Cache,
  reading: Reading,
  parts: [Placement],
) {
  require was.holds(earlier, reading),
    not reading.levels.is_empty(),
    now.extends(was),
    later.extends(earlier)
  require later.stands_for(now.tokens[was.tokens.size..], now.pending[was.pending.size..], parts)
  claim now.holds(later, reading.placing(parts))

  still_holds(was, earlier, later, reading)
  top = was.open.size - 1
  prove every depth in 0..top {
    now.tokens_at(depth) == was.tokens_at(depth) and now.pending_at(depth) == was.pending_at(depth)
  }

  (tokens, pending) = (now.tokens[was.tokens.size..], now.pending[was.pending.size..])
  prove now.tokens_at(top) == was.tokens_at(top) + tokens
  stands_for_both(
    later,
    was.tokens_at(top),
    was.open[top].expanded + was.pending_at(top),
    reading.levels[top].placements,
    tokens,
    pending,
    parts,
  )
}

proof fn leaves(was: Nest, now: Nest, cache: Cache, reading: Reading, closed: Closed) {
  spec depth = was.open.size - 1
  spec top = was.open[depth]

  require was.holds(cache, reading), depth >= 0, now.open == was.open[..depth]
  require now.pending == was.pending + top.expanded, now.tokens == was.tokens
  require closed == Closed {
    label: top.label,
    offset: top.offset,
    start: top.start,
    token_start: top.token_start,
  }

  claim closed.ends(now, cache, reading)

  outer = Nest {
    open: now.open,
    pending: now.pending[..top.start],
    tokens: now.tokens[..top.token_start],
  }

  prove every each in 0..depth {
    outer.tokens_at(each) == was.tokens_at(each) and outer.pending_at(each) == was.pending_at(each)
  }

  prove now.tokens[top.token_start..] == was.tokens_at(depth)
    and now.pending[top.start..] == was.pending_at(depth) + top.expanded
}

proof fn is_emptied(was: Nest, now: Nest, earlier: Cache, later: Cache, reading: Reading) {
  require was.holds(earlier, reading),
    now.open.size == was.open.size,
    now.pending == was.pending,
    now.tokens.is_empty()
  require if was.is_in_order() {
    every depth in 0..now.open.size { now.has_expanded(was, earlier, depth) }
  }

  claim now.holds(later, reading)

  unfold was.holds(earlier, reading)
}
