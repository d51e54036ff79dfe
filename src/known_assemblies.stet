// Assemblies that a model has repeated, by the tokens of their lines. The next time that one comes,
// in whatever order, it's recognized without being sorted.
import ./hashing
import ./shapes { LabelId, Placement, ShapeId }

// `others` has the placements that have no token, in order.
data Known { label: LabelId, tokens: List<u32>, others: List<Placement>, shape: ShapeId }

pub type KnownAssemblies {
  by_hash: Map<u64, Known> = Map(),
  balances: List<u32>,  // One for each token. They're all 0 between calls.
  pub readonly bytes: Int = 0,
}

pub fn KnownAssemblies.new(token_count: Size) -> KnownAssemblies {
  KnownAssemblies { balances: List.filled(token_count, 0) }
}

// The order of the tokens and the placements doesn't change it.
pub fn hash_of(label: LabelId, tokens: [u32], others: [Placement]) -> u64 {
  var sum: u64 = sum_of_hashes(tokens)
  for placement in others { sum = sum +% hashing.of_placement(placement) }
  hashing.mix(sum, u64(label))
}

simd fn sum_of_hashes(tokens: [u32]) -> u32 {
  var sum: u32 = 0
  for token in tokens {
    scrambled = token *% 0x9e37_79b1
    sum = sum +% (scrambled ^ (scrambled >> 15)) *% 0x85eb_ca6b
  }

  sum
}

// This may sort `others`.
pub fn KnownAssemblies.find(
  edit self,
  hash: u64,
  label: LabelId,
  tokens: [u32],
  edit others: [Placement],
) -> ShapeId? {
  known = try @by_hash.get(hash)
  if known.label != label or known.others.size != others.size { return none }
  if known.others != others {
    others.sort()
    if known.others != others { return none }
  }

  if is_reordering(known.tokens, tokens, edit @balances) { known.shape } else { none }
}

// Whether each token is in both lists equally often. The balances wrap, but a known list is too
// short for that to hide a difference.
fn is_reordering(known: [u32], tokens: [u32], edit balances: [u32]) -> Bool {
  if known.size != tokens.size { return false }
  if known == tokens { return true }
  for token in known { balances[token] = balances[token] +% 1 }

  // The lists are equally long, so if they differ, some balance goes below 0.
  var signs: u32 = 0
  for token in tokens {
    balances[token] = balances[token] -% 1
    signs |= balances[token]
  }

  if signs >> 31 == 0 { return true }
  for token in known { balances[token] = 0 }
  for token in tokens { balances[token] = 0 }
  false
}

// A larger assembly than this isn't worth its memory, and is sorted each time.
const most_bytes = 1 << 20

pub fn KnownAssemblies.learn(
  edit self,
  hash: u64,
  label: LabelId,
  tokens: [u32],
  others: [Placement],
  shape: ShapeId,
) {
  bytes = 100 + 4 * tokens.size + 40 * others.size
  if bytes > most_bytes { return }
  @bytes += bytes
  @by_hash[hash] = Known { label, tokens, others: others.sorted(), shape }
}
