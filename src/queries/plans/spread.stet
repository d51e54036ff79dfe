// How a shape's parts fall into buckets, by their hashes. Unlike a Stock, that depends on where
// they are. And unlike the sieve, it shows a difference even if no part is rare, as when each plan
// has other gaps in the same tiles.
import ../../file/bad_index { add_counts }
import ../../file/index { Index, is_steady }
import ../../model/shapes { Count, ShapeId }
import ../../spec/overlap { are_all_of, in_bucket }
import ../../spec/saved { Saved }
import ../../spec/unfolded { Model, are_piles, total }
import ../difference { Parts, piles_of }
import ./shortfall
import ./unfolding { hash_of, unfold }

// Changes cancel out if they share a bucket, so there are many more than the usual limit.
pub const bucket_count = 128

type Spread { counts: List<Count>, parts: ProofOnly<List<Parts>> }
  claim @counts.size == bucket_count
  claim every bucket, count in @counts { count == total(in_bucket(piles_of(@parts), bucket)) }

spec fn Spread.is_of(self, model: Model, shape: ShapeId) -> Bool {
  are_all_of(piles_of(@parts), model, shape)
}

fn Spread.of(list: [Parts]) -> Spread {
  proved require are_piles(piles_of(list))
  claim if succeeds { result.parts == list }

  var counts = List<Count>.filled(bucket_count, 0)
  for at, parts in list {
    invariant counts.size == bucket_count
      and every bucket, count in counts { count == total(in_bucket(piles_of(list[..at]), bucket)) }

    bucket = Int(hash_of(parts) % bucket_count)
    counts[bucket] = add_counts(counts[bucket], parts.count)
  }

  Spread { counts, parts: proof_only(list) }
}

// Whether the other's buckets lack more than `limit` of these parts.
fn Spread.exceeds(self, other: Spread, limit: Count) -> Bool {
  claim every model: Model, ours: ShapeId, theirs: ShapeId {
    if result and @is_of(model, ours) and other.is_of(model, theirs) {
      model.differ_by_more(ours, theirs, limit)
    }
  } by {
    if result and @is_of(model, ours) and other.is_of(model, theirs) {
      overlap.differ_by_their_buckets(
        model,
        ours,
        theirs,
        piles_of(@parts),
        piles_of(other.parts),
        bucket_count,
        limit,
      )
    }
  }

  shortfall.is_over(limit, bucket_count, bucket => @counts[bucket] - other.counts[bucket])
}

// It keeps the spread of each shape that it's asked about.
pub type Spreads { known: Map<ShapeId, Spread> = Map() }

pub spec fn Spreads.are_of(self, model: Model) -> Bool {
  every shape, spread in @known { spread.is_of(model, shape) }
}

pub fn Spreads.new() -> Spreads {
  claim every model: Model { result.are_of(model) }

  Spreads {}
}

// If this is false, the shapes may still differ by more than the limit.
pub fn Spreads.are_far(
  edit self,
  edit index: Index,
  ours: ShapeId,
  theirs: ShapeId,
  limit: Count,
) -> Bool {
  claim every saved: Saved {
    if succeeds and is_steady(old index, saved) and (old self).are_of(saved.book.model) {
      index.holds(saved)
        and @are_of(saved.book.model)
        and (not result or saved.book.model.differ_by_more(ours, theirs, limit))
    }
  } by {
    if saved.book.model.differ_by_more(theirs, ours, limit) {
      unfolded.differ_both_ways(saved.book.model, ours, theirs, limit)
    }
  }

  if not @known.has(ours) { @known[ours] = Spread.of(unfold(edit index, ours)) }
  if not @known.has(theirs) { @known[theirs] = Spread.of(unfold(edit index, theirs)) }
  @known[ours].exceeds(@known[theirs], limit) or @known[theirs].exceeds(@known[ours], limit)
}
