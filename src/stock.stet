// How many of each part a shape has, wherever they are. That comes from its totals, so it can show
// that two shapes are far apart without opening either.
import ./bad_index { add_counts }
import ./index { Index, is_steady }
import ./ranking { Count }
import ./shapes { LabelId, ShapeId }
import ./spec/saved { Saved }
import ./spec/unfolded { Model, Sort }

pub type Stock {
  counts: Map<LabelId, Count>,
  pub readonly bulk: Int,  // A guess at the work of unfolding the shape, in lines.
}

// A huge count of a part is more likely to be one line's quantity than that many lines.
const most_lines_of_a_part = 2000
const lines_for_an_assembly = 4

pub spec fn Stock.is_of(self, model: Model, shape: ShapeId) -> Bool {
  opaque

  every label: LabelId {
    (@counts.get(label) else 0)
      == Sort.parts.share(model.names, label, model.count(shape, :label(label)))
  }
}

pub fn Stock.of(edit index: Index, shape: ShapeId) -> Stock {
  claim every saved: Saved {
    if succeeds and is_steady(old index, saved) {
      index.holds(saved) and result.is_of(saved.book.model, shape)
    }
  }

  totals = index.totals(shape)
  var counts = Map<LabelId, Count>(), bulk = 0
  for at, total in totals {
    invariant every label: LabelId {
      (counts.get(label) else 0)
        == Sort.parts.share(index.names, label, Sort.label(label).sum(index.names, totals[..at]))
    }

    if not index.names.is_selected(total.label, :parts) {
      bulk = bulk.saturating_add(total.count.saturating_mul(lines_for_an_assembly))
      continue
    }

    bulk = bulk.saturating_add(min(total.count, most_lines_of_a_part))
    counts[total.label] = add_counts(counts.get(total.label) else 0, total.count)
  }

  Stock { counts, bulk }
}

// If this is false, the shapes may still differ by more than the limit, in where their parts are.
pub fn Stock.is_far_from(self, other: Stock, limit: Count) -> Bool {
  claim every model: Model, ours: ShapeId, theirs: ShapeId {
    if result and @is_of(model, ours) and other.is_of(model, theirs) {
      model.differ_by_more(ours, theirs, limit)
    }
  } by {
    if model.differ_by_more(theirs, ours, limit) {
      unfolded.differ_both_ways(model, ours, theirs, limit)
    }
  }

  @exceeds(other, limit) or other.exceeds(self, limit)
}

// Whether the other lacks more than `limit` of these parts.
fn Stock.exceeds(self, other: Stock, limit: Count) -> Bool {
  claim every model: Model, ours: ShapeId, theirs: ShapeId {
    if result and @is_of(model, ours) and other.is_of(model, theirs) {
      model.differ_by_more(ours, theirs, limit)
    }
  }

  var spare: Count = limit
  spec var seen: List<LabelId> = []
  for label, count in @counts {
    invariant seen.all_distinct(done => done) and every done in seen { not _rest.has(done) }
    invariant every model: Model, ours: ShapeId, theirs: ShapeId {
      if @is_of(model, ours) and other.is_of(model, theirs) {
        model.excess(ours, theirs, seen) == limit - spare
      }
    }

    spec seen = seen + [label]
    surplus = max(count - (other.counts.get(label) else 0), 0)
    prove every model: Model, ours: ShapeId, theirs: ShapeId {
      if surplus > spare and @is_of(model, ours) and other.is_of(model, theirs) {
        model.differ_by_more(ours, theirs, limit)
      }
    } by {
      unfolded.differ_by_their_labels(model, ours, theirs, seen, limit)
    }

    if surplus > spare { return true }
    spare -= surplus
  }

  false
}
