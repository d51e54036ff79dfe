// How a shape's parts fall into buckets, by their hashes. Unlike a Stock, that depends on where
// they are. And unlike the sieve, it shows a difference even if no part is rare, as when each plan
// has other gaps in the same tiles.
import ./bad_index { add_counts }
import ./index { Index }
import ./ranking { Count }
import ./shapes { ShapeId }
import ./unfolding { hash_of, unfold }

// Changes cancel out if they share a bucket, so there are many more than the usual limit.
const bucket_count = 128

// It keeps the counts of each shape that it's asked about.
pub type Spreads { known: Map<ShapeId, List<Count>> = Map() }

pub fn Spreads.new() -> Spreads { Spreads {} }

// If this is false, the shapes may still differ by more than the limit.
pub fn Spreads.are_far(
  edit self,
  edit index: Index,
  ours: ShapeId,
  theirs: ShapeId,
  limit: Count,
) -> Bool {
  if not @known.has(ours) { @known[ours] = spread_of(edit index, ours) }
  if not @known.has(theirs) { @known[theirs] = spread_of(edit index, theirs) }
  exceeds(@known[ours], @known[theirs], limit) or exceeds(@known[theirs], @known[ours], limit)
}

fn spread_of(edit index: Index, shape: ShapeId) -> List<Count> {
  var counts = List<Count>.filled(bucket_count, 0)
  for parts in unfold(edit index, shape) {
    bucket = Int(hash_of(parts) % bucket_count)
    counts[bucket] = add_counts(counts[bucket], parts.count)
  }

  counts
}

// Whether their buckets lack more than `limit` of our parts.
fn exceeds(ours: [Count], theirs: [Count], limit: Count) -> Bool {
  var spare: Count = limit
  for bucket, count in ours {
    surplus = max(count - theirs[bucket], 0)
    if surplus > spare { return true }
    spare -= surplus
  }

  false
}
