// Finds an earlier assembly that a new one is nearly the same as, so that it can be stored as a
// patch on that base. The hashes only suggest a base: the patch comes from comparing the two.
import ../model/hashing
import ../model/shapes { Placement, ShapeId }
import ./patch { Patch }

// A patch is used if it's at most a fifth as long as the placements. An assembly counts for this
// many parts there, because its totals don't have to be stored again either.
const assembly_weight = 16

// Assemblies with fewer placements than this have little to save.
const smallest_base = 4

const most_kept_placements = 32 * 1024

// `hash` covers all the placements. Each feature depends only on the lowest hashes in one quarter
// of them, so a few changes leave most of the features as they were.
pub data Sketch { hash: u64, features: [u64; 4] }

const no_feature = u64.max_value()

// From this size on, a feature has four hashes, so that rooms don't match just by their tiles.
const large_size = 64

pub fn Sketch.of(placements: [Placement]) -> Sketch {
  claim never panics
  claim terminates

  var lowest = [no_feature; 16], sum: u64 = 0, features = [no_feature; 4]
  for placement in placements {
    hash = hashing.of_placement(placement)
    sum = sum +% hash
    lowest[Int(hash & 15)] = min(lowest[Int(hash & 15)], hash)
  }

  for at, hash in lowest {
    edit feature = features[at / 4]
    feature = if placements.size < large_size { min(feature, hash) } else { feature ^ hash }
  }

  Sketch { hash: sum, features }
}

data Candidate { shape: ShapeId, size: Size }

// A base that may suit, and how long a patch on it may be.
data Suggestion { base: ShapeId, limit: Int }

// `removed` has the base's placements that the patch leaves out.
pub data Variation { base: ShapeId, patch: Patch, removed: List<Placement> }

pub spec fn Variation.turns(self, from: [Placement], to: [Placement]) -> Bool {
  @patch.turns(from, to) and is_permutation(from + @patch.added, to + @removed)
}

pub type Bases {
  by_feature: Map<u64, Candidate> = Map(),
  kept: Map<ShapeId, List<Placement>> = Map(),  // Bases that were used, so as not to unpack again.
  kept_placements: Int = 0,
  pub readonly offered: ProofOnly<SpecMap<ShapeId, List<Placement>>> = proof_only(SpecMap()),
}
  claim every _, candidate in @by_feature { @offered.has(candidate.shape) }
  claim every base, placements in @kept { @offered.get(base) == placements }

pub fn Bases.new() -> Bases {
  claim every base: ShapeId { not result.offered.has(base) }

  Bases {}
}

// Only offer an assembly that's stored whole, so that a base never has a base of its own.
pub fn Bases.offer(edit self, shape: ShapeId, placements: [Placement], sketch: Sketch) {
  proved require not @offered.has(shape)
  claim identical(@offered, (old @offered).with_entry(shape, placements))

  @offered = proof_only(@offered.with_entry(shape, placements))
  if placements.size < smallest_base { return }
  for feature in sketch.features {
    if feature != no_feature {
      _ = @by_feature.get_or_insert(feature, Candidate { shape, size: placements.size })
    }
  }
}

// Returns the placements as a patch on a base, if there's one that's near enough. `assemblies` is
// how many of them aren't of parts. `unpack` gives the placements of a base that isn't at hand.
//
// It has no claims, since they'd have to hold for any `unpack`. Each caller's proof reads through
// it to those of `keep` and `vary`.
pub inline fn Bases.find_variation(
  edit self,
  placements: [Placement],
  assemblies: Size,
  sketch: Sketch,
  unpack: fn(ShapeId) -> List<Placement>,
) -> Variation? {
  suggestion = try @suggest(placements.size, assemblies, sketch)
  if @unpacked(suggestion.base) is none { @keep(suggestion.base, unpack(suggestion.base)) }
  @vary(suggestion, placements)
}

fn Bases.suggest(self, size: Size, assemblies: Size, sketch: Sketch) -> Suggestion? {
  claim if result is some(found) { @offered.has(found.base) }

  if size < smallest_base - 1 { return none }
  limit = min((size + (assembly_weight - 1) * assemblies) / 5, size * 3 / 2)
  votes = sketch.features.filter_map(feature => {
    candidate = try @by_feature.get(feature)
    if (candidate.size - size).abs() <= limit { candidate.shape } else { none }
  })

  base = try votes.max_by(shape => (votes.count(other => other == shape), -shape))
  Suggestion { base, limit }
}

// Returns the placements of a base, if they're at hand.
pub fn Bases.unpacked(self, base: ShapeId) -> read List<Placement>? {
  claim if result is some(placements) { @offered.get(base) == placements }

  @kept.get(base)
}

fn Bases.keep(edit self, base: ShapeId, take placements: List<Placement>) {
  proved require @offered.get(base) == placements
  claim identical(@offered, old @offered)

  if @kept_placements > most_kept_placements {
    @kept.clear()
    @kept_placements = 0
  }

  @kept_placements += placements.size
  @kept[base] = placements
}

// The base has to be at hand. Returns none if the patch would be too long.
fn Bases.vary(self, suggestion: Suggestion, to: [Placement]) -> Variation? {
  claim if result is some(found) {
    found.base == suggestion.base
      and @offered.get(found.base) is some(from)
      and found.turns(from, to)
  }

  from = @kept[suggestion.base]
  patch = try Patch.between(from, to, suggestion.limit)
  removed = patch.removed.map(slot => from[slot])
  prove removed == patch.taken_from(from)
  Variation { base: suggestion.base, removed, patch }
}

pub fn Bases.forget_offers(edit self) {
  claim identical(@offered, old @offered)

  @by_feature = Map()
}
