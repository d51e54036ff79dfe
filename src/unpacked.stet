// A whole index in memory: a folded model, with the totals of each shape.
import ./model { Label }
import ./shapes { Folded, LabelId, Placement, Shape, ShapeId, root_label }
import ./tally { Tally, Total, total_for }

pub type Unpacked {
  pub readonly labels: List<Label>,
  pub readonly shapes: List<Shape>,

  // For each shape, how many items have each label, in order of label. An item is a part or an
  // assembly, and a shape's totals include itself.
  pub readonly totals: List<List<Total>>,
} where shapes.size > 0 and totals.size == shapes.size
  claim every shape in @shapes { shape.label < @labels.size }

  // Each step of a path leads to an earlier shape, so no walk down a model goes on forever.
  claim every id, shape in @shapes {
    every placement in shape.placements { placement.shape < id }
  }

pub Unpacked is Equal

// How many items with the label you'd meet by going through every copy of all that's in the shape.
pub spec fn unfolded_count(shapes: [Shape], id: Int, label: LabelId) -> Int {
  if 0 <= id < shapes.size { count_up_to(shapes, id, shapes[id].placements.size, label) } else { 0 }
}

// The same, for just the shape itself and its first few placements.
spec fn count_up_to(shapes: [Shape], id: Int, slots: Int, label: LabelId) -> Int {
  decreases (id, slots)

  if not 0 <= id < shapes.size { return 0 }
  if not 0 < slots <= shapes[id].placements.size { return Int(shapes[id].label == label) }
  Placement { shape, copies, .. } = shapes[id].placements[slots - 1]
  if shape >= id { return 0 }
  count_up_to(shapes, id, slots - 1, label)
    + copies * count_up_to(shapes, shape, shapes[shape].placements.size, label)
}

pub fn Unpacked.of(take folded: Folded) -> Unpacked {
  claim result.shapes == old folded.shapes and result.labels == old folded.labels
  claim every id in 0..result.shapes.size, label in 0..result.labels.size {
    total_for(result.totals[id], label) == unfolded_count(result.shapes, id, label)
  }

  Folded { labels, shapes } = take folded
  var totals = List<List<Total>>(), counter = Tally(labels.size)
  for id, shape in shapes {
    invariant totals.size == id and counter.counts.size == labels.size
    invariant every count in counter.counts { count == 0 }

    invariant every done in 0..id, label in 0..labels.size {
      total_for(totals[done], label) == unfolded_count(shapes, done, label)
    }

    counter.add([Total { label: shape.label, count: 1 }], 1)
    for slot, placement in shape.placements {
      invariant every child in shape.placements[..slot] { child.shape < id }
      invariant every label, count in counter.counts {
        count == count_up_to(shapes, id, slot, label)
      }

      counter.add(totals[placement.shape], placement.copies)
    }

    totals.push(counter.take_totals())
  }

  Unpacked { labels, shapes, totals }
}

// Rebuilds a saved index, or returns none if its pieces don't fit together. The totals aren't
// worked out again, but each shape's have to add up to its size, and that has to fit in an Int. So
// no sum that a query makes of them can overflow.
pub fn Unpacked.restore(take folded: Folded, take totals: List<List<Total>>) -> Unpacked? {
  Folded { labels, shapes } = take folded
  if shapes.is_empty() or totals.size != shapes.size { return none }

  var sizes = List<Int>()
  for id, shape in shapes {
    label = try labels.get(shape.label)
    if (label == root_label) != (id == shapes.size - 1) { return none }
    if label.is_part() and not shape.placements.is_empty() { return none }

    var size = 1, counted = 0
    for placement in shape.placements {
      child_size = try sizes.get(placement.shape)  // This rules out a cycle.
      size = try size.checked_add(try child_size.checked_mul(placement.copies))
    }

    for total in totals[id] {
      if total.label >= labels.size { return none }
      counted = try counted.checked_add(total.count)
    }

    if counted != size { return none }
    sizes.push(size)
  }

  Unpacked { labels, shapes, totals }
}
