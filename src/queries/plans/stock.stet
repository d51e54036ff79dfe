// How many of each part a shape has, wherever they are. That comes from its totals, so it can show
// that two shapes are far apart without opening either.
import ../../file/bad_index { add_counts }
import ../../model/names { Names }
import ../../model/shapes { Count, LabelId, ShapeId, Total }
import ../../spec/unfolded { Model, Sort }
import ./shortfall

pub type Stock { counts: Map<LabelId, Count> }

pub spec fn Stock.is_of(self, model: Model, shape: ShapeId) -> Bool {
  opaque

  every label: LabelId {
    (@counts.get(label) else 0)
      == Sort.parts.share(model.names, label, model.count(shape, :label(label)))
  }
}

pub fn Stock.of(names: Names, totals: [Total]) -> Stock {
  claim every model: Model, shape: ShapeId {
    if succeeds and model.names == names and model.has_totals(shape, totals) {
      result.is_of(model, shape)
    }
  }

  var counts = Map<LabelId, Count>()
  for at, total in totals {
    invariant every label: LabelId {
      (counts.get(label) else 0)
        == Sort.parts.share(names, label, Sort.label(label).sum(names, totals[..at]))
    }

    if names.is_selected(total.label, :parts) {
      counts[total.label] = add_counts(counts.get(total.label) else 0, total.count)
    }
  }

  Stock { counts }
}

// If this is false, the shapes may still differ by more than the limit, in where their parts are.
pub fn Stock.is_far_from(self, other: Stock, limit: Count) -> Bool {
  claim every model: Model, ours: ShapeId, theirs: ShapeId {
    if result and @is_of(model, ours) and other.is_of(model, theirs) {
      model.differ_by_more(ours, theirs, limit)
    }
  } by {
    if model.differ_by_more(theirs, ours, limit) {
      unfolded.differ_both_ways(model, ours, theirs, limit)
    }
  }

  @exceeds(other, limit) or other.exceeds(self, limit)
}

// Whether the other lacks more than `limit` of these parts.
fn Stock.exceeds(self, other: Stock, limit: Count) -> Bool {
  claim every model: Model, ours: ShapeId, theirs: ShapeId {
    if result and @is_of(model, ours) and other.is_of(model, theirs) {
      model.differ_by_more(ours, theirs, limit)
    }
  } by {
    if result and @is_of(model, ours) and other.is_of(model, theirs) {
      unfolded.differ_by_their_labels(model, ours, theirs, @counts.keys(), limit)
    }
  }

  shortfall.is_over(limit, @counts.size, at => {
    @counts.value_at(at) - (other.counts.get(@counts.key_at(at)) else 0)
  })
}
