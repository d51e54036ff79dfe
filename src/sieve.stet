// Finds the few plans that may be near a design, without going through them all.
//
// Each plan is filed under some of its parts, called its witnesses. A design that lacks more than
// the limit of those is too far from that plan, so looking up the design's own parts finds all the
// plans that aren't. Any of a plan's parts would do as witnesses, but rare ones rule out the most.
import sorted
import ./bad_index { add_counts }
import ./difference { Parts }
import ./index { Index }
import ./ranking { Count }
import ./shapes { ShapeId }
import ./unfolding { hash_of, unfold }

// Some pieces of one part, at one position in a plan.
data Witness { plan: Size, count: Int }

data Score {
  parts: Count,    // How many the plan has in all.
  needed: Int,     // How many of its witnesses a design needs to have.
  found: Int = 0,  // How many of them have been found in this design.
}

const sightings_size = 1 << 20

pub type Sieve {
  limit: Count,
  witnesses: Map<u64, List<Witness>> = Map(),  // By hash. A collision only makes more suspects.
  scores: List<Score> = [],                    // One for each plan.
  always_suspect: List<Size> = [],             // The plans with no more parts than the limit.
  sightings: List<u16> = [],                   // Roughly how many plans have each part, by hash.
}

pub fn Sieve.new(limit: Count) -> Sieve { Sieve { limit } }

// How many plans have been added.
pub fn Sieve.size(self) -> Size { @scores.size }

// Files the next plan.
pub fn Sieve.add(edit self, edit index: Index, shape: ShapeId) {
  plan = @scores.size
  chosen = rarest(unfold(edit index, shape), @limit, edit @sightings)
  var total = 0
  for parts in chosen {
    total = add_counts(total, parts.count)
    @witnesses.get_or_insert(hash_of(parts), []).push(Witness { plan, count: parts.count })
  }

  if total <= @limit { @always_suspect.push(plan) }
  @scores.push(Score { parts: index.weight(shape, :parts), needed: total - @limit })
}

// Notes that the parts have been seen, and keeps those that have been seen least. It keeps well
// over the limit, so that sharing one or two of them doesn't make a design a suspect.
fn rarest(take all: List<Parts>, limit: Count, edit sightings: List<u16>) -> List<Parts> {
  sightings.grow_to(sightings_size, 0)
  var ranked = List<(u64, Parts)>()
  for parts in all {
    hash = hash_of(parts)
    edit seen = sightings[Int(hash % sightings_size)]
    seen = seen.saturating_add(1)
    ranked.push(((u64(seen) << 48) | (hash >> 16), parts))
  }

  wanted = 2 * i128(limit) + 8
  if wanted >= all.size { return all }
  sorted.select_nth(edit ranked, Int(wanted), (a, b) => a.0 < b.0)
  ranked[..Int(wanted)].map(((_, parts)) => parts)
}

// Returns, in order, some plans that include all those within the limit of the shape.
pub fn Sieve.suspects(edit self, edit index: Index, shape: ShapeId) -> List<Size> {
  var scored = List<Size>()
  for parts in unfold(edit index, shape) {
    for witness in @witnesses.get(hash_of(parts)) else continue {
      edit score = @scores[witness.plan]
      if score.found == 0 { scored.push(witness.plan) }
      score.found = score.found.saturating_add(min(witness.count, parts.count))
    }
  }

  // Designs that differ only in their quantities share their witnesses, but seldom their sizes.
  size = index.weight(shape, :parts)
  var suspects = @always_suspect + scored.filter(plan => {
    score = @scores[plan]
    score.found >= score.needed and (score.parts - size).abs() <= @limit
  })

  for plan in scored { @scores[plan].found = 0 }
  suspects.sort()
  suspects.dedup()
  suspects
}
