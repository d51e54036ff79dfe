// A folded model with the totals of each shape, from which it's counted without being unfolded.
import ./model { Label }
import ./shapes { Folded, LabelId, Placement, Shape, ShapeId, root_label }
import ./tally { Tally, Total, total_for }

pub type Index {
  pub readonly labels: List<Label>,
  pub readonly shapes: List<Shape>,

  // For each shape, how many items have each label, in order of label. An item is a part or an
  // assembly, and a shape's totals include itself.
  pub readonly totals: List<List<Total>>,
} where shapes.size > 0 and totals.size == shapes.size
  claim every shape in @shapes { shape.label < @labels.size }

  // Each step of a path leads to an earlier shape, so no walk down a model goes on forever.
  claim every id, shape in @shapes {
    every placement in shape.placements { placement.shape < id }
  }

pub Index is Equal

// How many items with the label you'd meet by going through every copy of all that's in the shape.
pub spec fn unfolded_count(shapes: [Shape], id: Int, label: LabelId) -> Int {
  if 0 <= id < shapes.size { count_up_to(shapes, id, shapes[id].placements.size, label) } else { 0 }
}

// The same, for just the shape itself and its first few placements.
spec fn count_up_to(shapes: [Shape], id: Int, slots: Int, label: LabelId) -> Int {
  decreases (id, slots)

  if not 0 <= id < shapes.size { return 0 }
  if not 0 < slots <= shapes[id].placements.size { return Int(shapes[id].label == label) }
  Placement { shape, copies, .. } = shapes[id].placements[slots - 1]
  if shape >= id { return 0 }
  count_up_to(shapes, id, slots - 1, label)
    + copies * count_up_to(shapes, shape, shapes[shape].placements.size, label)
}

pub fn Index.of(take folded: Folded) -> Index {
  claim result.shapes == old folded.shapes and result.labels == old folded.labels
  claim every id in 0..result.shapes.size, label in 0..result.labels.size {
    total_for(result.totals[id], label) == unfolded_count(result.shapes, id, label)
  }

  Folded { labels, shapes } = take folded
  var totals = List<List<Total>>(), counter = Tally(labels.size)
  for id, shape in shapes {
    invariant totals.size == id and counter.counts.size == labels.size
    invariant every count in counter.counts { count == 0 }

    invariant every done in 0..id, label in 0..labels.size {
      total_for(totals[done], label) == unfolded_count(shapes, done, label)
    }

    counter.add([Total { label: shape.label, count: 1 }], 1)
    for slot, placement in shape.placements {
      invariant every child in shape.placements[..slot] { child.shape < id }
      invariant every label, count in counter.counts {
        count == count_up_to(shapes, id, slot, label)
      }

      counter.add(totals[placement.shape], placement.copies)
    }

    totals.push(counter.take_totals())
  }

  Index { labels, shapes, totals }
}

// Rebuilds a saved index, or returns none if its pieces don't fit together. The totals aren't
// worked out again, but each shape's have to add up to its size, and that has to fit in an Int. So
// no sum that a query makes of them can overflow.
pub fn Index.restore(take folded: Folded, take totals: List<List<Total>>) -> Index? {
  Folded { labels, shapes } = take folded
  if shapes.is_empty() or totals.size != shapes.size { return none }

  var sizes = List<Int>()
  for id, shape in shapes {
    label = try labels.get(shape.label)
    if (label == root_label) != (id == shapes.size - 1) { return none }
    if label.is_part() and not shape.placements.is_empty() { return none }

    var size = 1, counted = 0
    for placement in shape.placements {
      child_size = try sizes.get(placement.shape)  // This rules out a cycle.
      size = try size.checked_add(try child_size.checked_mul(placement.copies))
    }

    for total in totals[id] {
      if total.label >= labels.size { return none }
      counted = try counted.checked_add(total.count)
    }

    if counted != size { return none }
    sizes.push(size)
  }

  Index { labels, shapes, totals }
}

pub fn Index.root(self) -> ShapeId { @shapes.size - 1 }

pub fn Index.label(self, shape: ShapeId) -> read Label { @labels[@shapes[shape].label] }
pub fn Index.kind(self, shape: ShapeId) -> Str { @label(shape).kind }
pub fn Index.is_part(self, shape: ShapeId) -> Bool { @label(shape).is_part() }

pub fn Index.part_count(self, shape: ShapeId) -> Int {
  @totals[shape].sum(total => if @labels[total.label].is_part() { total.count } else { 0 })
}

pub type Grouping = material | kind

// Returns the name that a label is counted under, if any.
fn Grouping.name_of(self, label: Label) -> Text? {
  match self {
    :material => label.material
    :kind => if label == root_label { none } else { label.kind }
  }
}

// Counts a shape's parts by material, or its parts and assemblies by kind, in order of name.
pub fn Index.count(self, shape: ShapeId, grouping: Grouping) -> List<(Text, Int)> {
  var counts = Map<Text, Int>()
  for total in @totals[shape] {
    name = grouping.name_of(@labels[total.label]) else continue
    counts.get_or_insert(name, 0) += total.count
  }

  counts.into_list().sorted()
}

pub data Summary { parts: Int, assemblies: Int, distinct_assemblies: Int }

// The root isn't one of the model's assemblies, so it's left out.
pub fn Index.summary(self) -> Summary {
  parts = @part_count(@root())
  Summary {
    parts,
    assemblies: @totals[@root()].sum(total => total.count) - parts - 1,
    distinct_assemblies: @shapes.count(shape => not @labels[shape.label].is_part()) - 1,
  }
}
