// What has been learned about a model's repetition. It only saves time.
import ../model/shapes { LabelId, Placement, ShapeId }
import ../spec/contents { Site, copies_at }
import ../spec/reading { Tables, is_line }
import ./known_assemblies { Known, KnownAssemblies }
import ./known_lines { KnownLines }
import ./known_runs { KnownRuns }
import ./tokens { Token, first_run_token }

pub type Cache {
  pub readonly lines: KnownLines = KnownLines(),
  pub readonly runs: KnownRuns = KnownRuns(),
  assemblies: KnownAssemblies = KnownAssemblies(),
}

// What a token places at a site. The token 0 stands for nothing.
spec fn Cache.copies_of(self, token: Token, site: Site) -> Int {
  if token < first_run_token { return @lines.copies_at(token, site) }
  run = @runs.runs.get(token - first_run_token) else return 0
  run.tokens.sum(line => @lines.copies_at(line, site))
}

pub spec fn Cache.copies_at(self, tokens: [Token], site: Site) -> Int {
  tokens.sum(token => @copies_of(token, site))
}

pub spec fn Cache.knows(self, token: Token) -> Bool {
  if token < first_run_token { return @lines.knows(token) }
  @runs.runs.get(token - first_run_token) is some(run)
    and every line in run.tokens { @lines.knows(line) }
}

// Whether some tokens and some other placements, together, agree with these placements.
pub spec fn Cache.stands_for(
  self,
  tokens: [Token],
  others: [Placement],
  placements: [Placement],
) -> Bool {
  opaque

  (every token in tokens { @knows(token) }) and every site: Site {
    @copies_at(tokens, site) + copies_at(others, site) == copies_at(placements, site)
  }
}

// The same, for what the lines of a text place.
pub spec fn Cache.covers(
  self,
  tables: Tables,
  text: [u8],
  tokens: [Token],
  others: [Placement],
) -> Bool {
  tables.parts_in(text) is some(parts) and @stands_for(tokens, others, parts)
}

spec fn Cache.has_assembly(self, tables: Tables, known: Known) -> Bool {
  known.shape % 2 == 1
    and tables.shapes.get(known.shape / 2) is some(shape)
    and shape.label == known.label
    and @stands_for(known.tokens, known.others, shape.placements)
}

// Whether each known line, run and assembly stands for just what its text does.
pub spec fn Cache.is_right(self, tables: Tables) -> Bool {
  opaque

  (every _, known in @lines.known { tables.part_in(known.line) == [known.placement] })
    and (every run in @runs.runs {
      (every line in run.tokens { line < first_run_token })
        and @covers(tables, run.text, run.tokens, [])
    })
    and every _, known in @assemblies.by_hash { @has_assembly(tables, known) }
}

// Whether every token that it knew before still means the same.
pub spec fn Cache.extends(self, earlier: Cache) -> Bool {
  @lines.extends(earlier.lines) and earlier.runs.runs.is_prefix_of(@runs.runs)
}

pub fn Cache.new() -> Cache {
  claim every tables: Tables { result.is_right(tables) }

  Cache {}
}

pub fn Cache.bytes(self) -> Int { @runs.bytes + @assemblies.bytes }

pub fn Cache.expand(self, tokens: [Token], edit placements: List<Placement>) {
  claim (old placements).is_prefix_of(placements)
  claim if every token in tokens { @knows(token) } {
    @stands_for(tokens, old placements, placements)
  }

  for at, token in tokens {
    invariant if every each in tokens { @knows(each) } {
      every site: Site {
        copies_at(placements, site)
          == copies_at(old placements, site) + @copies_at(tokens[..at], site)
      }
    }

    if token < first_run_token {
      @lines.expand(token, edit placements)
    } else {
      @lines.expand_all(@runs.runs[token - first_run_token].tokens, edit placements)
    }
  }
}

// Returns a token for the line, if it's worth one.
pub inline fn Cache.learn_line(edit self, line: [u8], placement: Placement) -> Token? {
  proved require is_line(line)
  claim @extends(old self) and if result is some(token) { @lines.stands_for(token, line) }
  claim every tables: Tables {
    if (old self).is_right(tables) and tables.part_in(line) == [placement] { @is_right(tables) }
  } by {
    if (old self).is_right(tables) { keeps_what_it_knew(old self, self, tables) }
    unfold (old self).is_right(tables)
    unfold @is_right(tables)
  }

  @lines.learn(line, placement)
}

// The tokens have to be those of lines.
pub fn Cache.learn_run(edit self, text: [u8], tokens: [Token], items: Int, ends_at_brace: Bool) {
  proved require every token in tokens { token < first_run_token }
  claim @extends(old self)
  claim every tables: Tables {
    if (old self).is_right(tables) and (old self).covers(tables, text, tokens, []) {
      @is_right(tables)
    }
  } by {
    if (old self).is_right(tables) { keeps_what_it_knew(old self, self, tables) }
  }

  @runs.learn(text, tokens, items, ends_at_brace)
}

pub fn Cache.learn_assembly(
  edit self,
  hash: u64,
  label: LabelId,
  tokens: [Token],
  others: [Placement],
  shape: ShapeId,
) {
  claim @extends(old self)
  claim every tables: Tables {
    if (old self).is_right(tables)
        and (old self).is_assembly(tables, shape, label, tokens, others) {
      @is_right(tables)
    }
  } by {
    if (old self).is_right(tables)
        and (old self).is_assembly(tables, shape, label, tokens, others) {
      keeps_what_it_knew(old self, self, tables)
      placements = tables.shapes[shape / 2].placements
      if @assemblies.by_hash.get(hash) is some(known) and known.is_of(label, tokens, others) {
        stands_in_any_order(self, tokens, others, known.tokens, known.others, placements)
      }
    }
  }

  @assemblies.learn(hash, label, tokens, others, shape)
}

// Whether the id is that of an assembly with this label, which agrees with these contents.
pub spec fn Cache.is_assembly(
  self,
  tables: Tables,
  id: ShapeId,
  label: LabelId,
  tokens: [Token],
  others: [Placement],
) -> Bool {
  id % 2 == 1
    and tables.shapes.get(id / 2) is some(shape)
    and shape.label == label
    and @stands_for(tokens, others, shape.placements)
}

// This may sort `others`.
pub fn Cache.find_assembly(
  edit self,
  hash: u64,
  label: LabelId,
  tokens: [Token],
  edit others: [Placement],
) -> ShapeId? {
  claim @extends(old self) and is_permutation(others, old others)
  claim every tables: Tables {
    if (old self).is_right(tables) {
      @is_right(tables)
        and if result is some(id) {
          (old self).is_assembly(tables, id, label, tokens, old others)
        }
    }
  } by {
    if (old self).is_right(tables) { keeps_what_it_knew(old self, self, tables) }
    if result is some(id)
        and (old @assemblies).by_hash.get(hash) is some(known)
        and tables.shapes.get(id / 2) is some(shape) {
      stands_in_any_order(
        old self,
        known.tokens,
        known.others,
        tokens,
        old others,
        shape.placements,
      )
    }
  }

  @assemblies.find(hash, label, tokens, edit others)
}

pub proof fn still_stands_for(
  earlier: Cache,
  later: Cache,
  tokens: [Token],
  others: [Placement],
  placements: [Placement],
) {
  require later.extends(earlier)
  claim if earlier.stands_for(tokens, others, placements) {
    later.stands_for(tokens, others, placements)
  }

  if every token in tokens { earlier.knows(token) } {
    prove every site: Site {
      later.copies_at(tokens, site) == earlier.copies_at(tokens, site)
    } by {
      prove every token in tokens {
        later.copies_of(token, site) == earlier.copies_of(token, site)
      } by {
        means_the_same(earlier, later, token, site)
      }
    }
  }
}

proof fn means_the_same(earlier: Cache, later: Cache, token: Token, site: Site) {
  require later.extends(earlier), earlier.knows(token)
  claim later.copies_of(token, site) == earlier.copies_of(token, site)
}

proof fn keeps_what_it_knew(earlier: Cache, later: Cache, tables: Tables) {
  require later.extends(earlier), earlier.is_right(tables)
  claim every run in earlier.runs.runs { later.covers(tables, run.text, run.tokens, []) } by {
    if tables.parts_in(run.text) is some(parts) {
      still_stands_for(earlier, later, run.tokens, [], parts)
    }
  }

  claim every _, known in earlier.assemblies.by_hash { later.has_assembly(tables, known) }
}

pub proof fn stands_in_any_order(
  cache: Cache,
  tokens: [Token],
  others: [Placement],
  new_tokens: [Token],
  new_others: [Placement],
  placements: [Placement],
) {
  require is_permutation(new_tokens, tokens), is_permutation(new_others, others)
  claim if cache.stands_for(tokens, others, placements) {
    cache.stands_for(new_tokens, new_others, placements)
  }
}

pub proof fn stands_for_both(
  cache: Cache,
  tokens: [Token],
  others: [Placement],
  placements: [Placement],
  more_tokens: [Token],
  more_others: [Placement],
  more: [Placement],
) {
  require cache.stands_for(tokens, others, placements),
    cache.stands_for(more_tokens, more_others, more)
  claim cache.stands_for(tokens + more_tokens, others + more_others, placements + more)
}

pub proof fn token_stands_for_run(cache: Cache, tables: Tables, number: Size, token: Token) {
  require cache.is_right(tables), number < cache.runs.runs.size, token == first_run_token + number
  claim cache.covers(tables, cache.runs.runs[number].text, [token], [])

  run = cache.runs.runs[number]
  prove every site: Site {
    cache.copies_at([token], site) == cache.copies_at(run.tokens, site)
  }
}

pub proof fn skips_zeros(
  cache: Cache,
  tokens: [Token],
  others: [Placement],
  placements: [Placement],
) {
  require cache.stands_for(tokens, others, placements)
  claim cache.stands_for(tokens.filter(token => token != 0), others, placements)

  prove every site: Site {
    cache.copies_at(tokens.filter(token => token != 0), site) == cache.copies_at(tokens, site)
  }
}
