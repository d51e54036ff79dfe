// Assemblies that a model has repeated, by the tokens of their lines. The next time that one comes,
// in whatever order, it's recognized without being sorted.
import ../model/hashing
import ../model/shapes { LabelId, Placement, ShapeId }
import ./tokens { Token, token_count }

// `others` has the placements that have no token. Both lists are sorted.
pub data Known {
  label: LabelId,
  tokens: List<Token>,
  has_repeats: Bool,
  others: List<Placement>,
  shape: ShapeId,
}

// Whether it has this label and these contents, in any order.
pub spec fn Known.is_of(self, label: LabelId, tokens: [Token], others: [Placement]) -> Bool {
  @label == label and is_permutation(@tokens, tokens) and is_permutation(@others, others)
}

spec fn are_different(tokens: [Token]) -> Bool {
  every i in 0..tokens.size {
    every j in 0..i { tokens[j] != tokens[i] }
  }
}

// A token is marked if it has the latest stamp.
type Marks { stamps: List<u16> = List.filled(token_count, 0), stamp: u16 = 0 }
  claim every earlier in @stamps { earlier <= @stamp }

pub type KnownAssemblies {
  pub readonly by_hash: Map<u64, Known> = Map(),
  marks: Marks = Marks {},
  pub readonly bytes: Int = 0,
}
  claim every _, known in @by_hash { known.has_repeats or are_different(known.tokens) }

pub fn KnownAssemblies.new() -> KnownAssemblies {
  claim result.by_hash.is_empty()

  KnownAssemblies {}
}

// The order of the tokens and the placements doesn't change it.
pub fn hash_of(label: LabelId, tokens: [Token], others: [Placement]) -> u64 {
  var sum: u64 = sum_of_hashes(tokens)
  for placement in others { sum = sum +% hashing.of_placement(placement) }
  hashing.mix(sum, u64(label))
}

simd fn sum_of_hashes(tokens: [Token]) -> u32 {
  var sum: u32 = 0
  for token in tokens {
    scrambled = u32(token) *% 0x9e37_79b1
    sum = sum +% (scrambled ^ (scrambled >> 15)) *% 0x85eb_ca6b
  }

  sum
}

// This may sort `others`.
pub fn KnownAssemblies.find(
  edit self,
  hash: u64,
  label: LabelId,
  tokens: [Token],
  edit others: [Placement],
) -> ShapeId? {
  claim identical(@by_hash, old @by_hash) and is_permutation(others, old others)
  claim if result is some(shape) {
    @by_hash.get(hash) is some(known)
      and known.shape == shape
      and known.is_of(label, tokens, old others)
  }

  known = try @by_hash.get(hash)
  if known.label != label or known.others.size != others.size { return none }
  if known.others != others {
    others.sort()
    if known.others != others { return none }
  }

  if @marks.is_reordering(known, tokens) { known.shape } else { none }
}

// Whether each token is in both lists equally often.
fn Marks.is_reordering(edit self, known: Known, tokens: [Token]) -> Bool {
  proved require known.has_repeats or are_different(known.tokens)
  claim if result { is_permutation(known.tokens, tokens) }

  if known.tokens.size != tokens.size { return false }
  if known.has_repeats { return tokens.sorted() == known.tokens }

  // The known tokens are all different, so it's enough that each is among the others.
  if @stamp == u16.max_value() {
    @stamps.fill(0)
    @stamp = 0
  }

  @stamp += 1
  mark(tokens, edit @stamps, @stamp)
  has_all = are_marked(known.tokens, @stamps, @stamp)
  proof if has_all { fills(known.tokens, tokens) }
  has_all
}

fn mark(tokens: [Token], edit stamps: [u16], stamp: u16) {
  require stamps.size == token_count
  claim has_marked(stamps, old stamps, tokens, stamp)

  // Reading eight tokens before any is marked keeps the reads from waiting for the stores.
  var at = 0
  while at + 8 <= tokens.size {
    var eight = [Token(0); 8]
    for k in 0..8 { eight[k] = tokens[at + k] }
    for k in 0..8 { stamps[eight[k]] = stamp }

    at += 8
  }

  for token in tokens[at..] { stamps[token] = stamp }
}

// Whether only these tokens' stamps have changed.
spec fn has_marked(stamps: [u16], before: [u16], tokens: [Token], stamp: u16) -> Bool {
  stamps.size == before.size and every at, found in stamps {
    found == before[at] or (found == stamp and any token in tokens { token == at })
  }
}

fn are_marked(tokens: [Token], stamps: [u16], stamp: u16) -> Bool {
  require stamps.size == token_count
  claim if result {
    every token in tokens { stamps[token] == stamp }
  }

  var differences: u16 = 0
  for token in tokens { differences |= stamps[token] ^ stamp }

  differences == 0
}

// A list that has as many different tokens as it has room for has no others.
proof fn fills(known: [Token], tokens: [Token]) {
  require are_different(known),
    known.size == tokens.size,
    every token in known { tokens.has(token) }
  decreases known.size
  claim is_permutation(known, tokens)

  if known.last() is some(last) and tokens.find(last) is some(at) {
    fills(known[..known.size - 1], tokens.without(at))
  }
}

// A larger assembly than this isn't worth its memory, and is sorted each time.
const most_bytes = 1 << 20

pub fn KnownAssemblies.learn(
  edit self,
  hash: u64,
  label: LabelId,
  tokens: [Token],
  others: [Placement],
  shape: ShapeId,
) {
  claim every key, known in @by_hash {
    (old @by_hash).get(key) == known
      or (key == hash and known.shape == shape and known.is_of(label, tokens, others))
  }

  bytes = 100 + 4 * tokens.size + 40 * others.size
  if bytes > most_bytes { return }
  @bytes += bytes
  in_order = tokens.sorted()
  has_repeats = has_neighbors_alike(in_order)
  @by_hash[hash] = Known { label, tokens: in_order, has_repeats, others: others.sorted(), shape }
}

fn has_neighbors_alike(in_order: [Token]) -> Bool {
  proved require every i in 0..in_order.size {
    every j in 0..i { in_order[j] <= in_order[i] }
  }

  claim result or are_different(in_order)

  for at in 1..in_order.size {
    if in_order[at - 1] == in_order[at] { return true }
  }

  false
}
