// How many of each part a shape has, wherever they are. That comes from its totals, so it can show
// that two shapes are far apart without opening either.
import ./bad_index { add_counts }
import ./index { Index }
import ./ranking { Count }
import ./shapes { LabelId, ShapeId }

pub type Stock { counts: Map<LabelId, Count> }

pub fn Stock.of(edit index: Index, shape: ShapeId) -> Stock {
  var counts = Map<LabelId, Count>()
  for total in index.totals(shape) {
    if not index.names.is_selected(total.label, :parts) { continue }
    counts[total.label] = add_counts(counts.get(total.label) else 0, total.count)
  }

  Stock { counts }
}

// If this is false, the shapes may still differ by more than the limit, in where their parts are.
pub fn Stock.is_far_from(self, other: Stock, limit: Count) -> Bool {
  @exceeds(other, limit) or other.exceeds(self, limit)
}

// Whether the other lacks more than `limit` of these parts.
fn Stock.exceeds(self, other: Stock, limit: Count) -> Bool {
  var spare: Count = limit
  for label, count in @counts {
    surplus = max(count - (other.counts.get(label) else 0), 0)
    if surplus > spare { return true }
    spare -= surplus
  }

  false
}
