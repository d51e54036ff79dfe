// Assemblies that a model has repeated, by the tokens of their lines. The next time that one comes,
// in whatever order, it's recognized without being sorted.
import ./hashing
import ./shapes { LabelId, Placement, ShapeId }
import ./tokens { Token, token_count }

// `others` has the placements that have no token. Both lists are sorted.
data Known {
  label: LabelId,
  tokens: List<Token>,
  has_repeats: Bool,
  others: List<Placement>,
  shape: ShapeId,
}

// A token is marked if it has the latest stamp.
type Marks { stamps: List<u16> = List.filled(token_count, 0), stamp: u16 = 0 }

pub type KnownAssemblies {
  by_hash: Map<u64, Known> = Map(),
  marks: Marks = Marks {},
  pub readonly bytes: Int = 0,
}

pub fn KnownAssemblies.new() -> KnownAssemblies { KnownAssemblies {} }

// The order of the tokens and the placements doesn't change it.
pub fn hash_of(label: LabelId, tokens: [Token], others: [Placement]) -> u64 {
  var sum: u64 = sum_of_hashes(tokens)
  for placement in others { sum = sum +% hashing.of_placement(placement) }
  hashing.mix(sum, u64(label))
}

simd fn sum_of_hashes(tokens: [Token]) -> u32 {
  var sum: u32 = 0
  for token in tokens {
    scrambled = u32(token) *% 0x9e37_79b1
    sum = sum +% (scrambled ^ (scrambled >> 15)) *% 0x85eb_ca6b
  }

  sum
}

// This may sort `others`.
pub fn KnownAssemblies.find(
  edit self,
  hash: u64,
  label: LabelId,
  tokens: [Token],
  edit others: [Placement],
) -> ShapeId? {
  known = try @by_hash.get(hash)
  if known.label != label or known.others.size != others.size { return none }
  if known.others != others {
    others.sort()
    if known.others != others { return none }
  }

  if @marks.is_reordering(known, tokens) { known.shape } else { none }
}

// Whether each token is in both lists equally often.
fn Marks.is_reordering(edit self, known: Known, tokens: [Token]) -> Bool {
  if known.tokens.size != tokens.size { return false }
  if known.has_repeats { return tokens.sorted() == known.tokens }

  // The known tokens are all different, so it's enough that each is among the others.
  if @stamp == u16.max_value() {
    @stamps.fill(0)
    @stamp = 0
  }

  @stamp += 1
  mark(tokens, edit @stamps, @stamp)
  are_marked(known.tokens, @stamps, @stamp)
}

fn mark(tokens: [Token], edit stamps: [u16], stamp: u16) {
  require stamps.size == token_count

  // Reading eight tokens before any is marked keeps the reads from waiting for the stores.
  var at = 0
  while at + 8 <= tokens.size {
    var eight = [Token(0); 8]
    for k in 0..8 { eight[k] = tokens[at + k] }
    for k in 0..8 { stamps[eight[k]] = stamp }
    at += 8
  }

  for token in tokens[at..] { stamps[token] = stamp }
}

fn are_marked(tokens: [Token], stamps: [u16], stamp: u16) -> Bool {
  require stamps.size == token_count

  var differences: u16 = 0
  for token in tokens { differences |= stamps[token] ^ stamp }
  differences == 0
}

// A larger assembly than this isn't worth its memory, and is sorted each time.
const most_bytes = 1 << 20

pub fn KnownAssemblies.learn(
  edit self,
  hash: u64,
  label: LabelId,
  tokens: [Token],
  others: [Placement],
  shape: ShapeId,
) {
  bytes = 100 + 4 * tokens.size + 40 * others.size
  if bytes > most_bytes { return }
  @bytes += bytes
  in_order = tokens.sorted()
  has_repeats = in_order.chunks_by(token => token).size < tokens.size
  @by_hash[hash] = Known { label, tokens: in_order, has_repeats, others: others.sorted(), shape }
}
