// An index of the first version, which is held whole: a folded model, with each shape's totals.
import ../model/model { Label }
import ../model/shapes { Folded, Shape, Total, root_label }

pub type Unpacked {
  pub readonly labels: List<Label>,
  pub readonly shapes: List<Shape>,

  // For each shape, how many items have each label, in order of label. An item is a part or an
  // assembly, and a shape's totals include itself.
  pub readonly totals: List<List<Total>>,
} where shapes.size > 0 and totals.size == shapes.size
  claim every shape in @shapes { shape.label < @labels.size }
  claim every shape in @shapes {
    shape.placements.sum(child => child.copies) < Int.max_value()
  }
  claim every own in @totals {
    every total in own { total.label < @labels.size }
  }

  // Each step of a path leads to an earlier shape, so no walk down a model goes on forever.
  claim every id, shape in @shapes {
    every placement in shape.placements { placement.shape < id }
  }

pub Unpacked is Equal

// Rebuilds a saved index, or returns none if its pieces don't fit together. The totals aren't
// worked out again, but each shape's have to add up to its size, and that has to fit in an Int. So
// no sum that a query makes of them can overflow.
pub fn Unpacked.restore(take folded: Folded, take totals: List<List<Total>>) -> Unpacked? {
  Folded { labels, shapes } = take folded
  if shapes.is_empty() or totals.size != shapes.size { return none }

  var sizes = List<Int>()
  for id, shape in shapes {
    invariant sizes.size == id and every size in sizes { size >= 1 }
    invariant every done in 0..id {
      shapes[done].label < labels.size
        and shapes[done].placements.sum(child => child.copies) < Int.max_value()
        and (every child in shapes[done].placements { child.shape < done })
        and every total in totals[done] { total.label < labels.size }
    }

    label = try labels.get(shape.label)
    if (label == root_label) != (id == shapes.size - 1) { return none }
    if label.is_part() and not shape.placements.is_empty() { return none }

    var size = 1, counted = 0
    for slot, placement in shape.placements {
      invariant size > shape.placements[..slot].sum(child => child.copies) >= 0

      child_size = try sizes.get(placement.shape)  // This rules out a cycle.
      size = try size.checked_add(try child_size.checked_mul(placement.copies))
    }

    for total in totals[id] {
      if total.label >= labels.size { return none }
      counted = try counted.checked_add(total.count)
    }

    if counted != size { return none }
    sizes.push(size)
  }

  Unpacked { labels, shapes, totals }
}
