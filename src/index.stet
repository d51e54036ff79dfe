// A folded model with the totals of each shape, from which it's counted without being unfolded.
import ./model { Label, Quantity }
import ./shapes { Folded, LabelId, Shape, ShapeId, root_label }

pub data Total { label: LabelId, count: Quantity }

pub type Index {
  pub readonly labels: List<Label>,
  pub readonly shapes: List<Shape>,

  // For each shape, how many items have each label, in order of label. An item is a part or an
  // assembly, and a shape's totals include itself.
  pub readonly totals: List<List<Total>>,
}

pub fn Index.of(take folded: Folded) -> Index {
  Folded { labels, shapes } = take folded

  // `counts` is all zeros between shapes, so a shape takes time only for the labels that it has.
  var totals = List<List<Total>>(), counts = List.filled(labels.size, 0)
  for shape in shapes {
    var present: List<LabelId> = [shape.label]
    counts[shape.label] = 1
    for placement in shape.placements {
      for total in totals[placement.shape] {
        if counts[total.label] == 0 { present.push(total.label) }
        counts[total.label] += placement.copies * total.count
      }
    }

    present.sort()
    totals.push(present.map(label => Total { label, count: replace(edit counts[label], 0) }))
  }

  Index { labels, shapes, totals }
}

pub fn Index.root(self) -> ShapeId { @shapes.size - 1 }

pub type Grouping = material | kind

// Returns the name that a label is counted under, if any.
fn Grouping.name_of(self, label: Label) -> Text? {
  match self {
    :material => label.material
    :kind => if label == root_label { none } else { label.kind }
  }
}

// Counts a shape's parts by material, or its parts and assemblies by kind, in order of name.
pub fn Index.count(self, shape: ShapeId, grouping: Grouping) -> List<(Text, Int)> {
  var counts = Map<Text, Int>()
  for total in @totals[shape] {
    name = grouping.name_of(@labels[total.label]) else continue
    counts.get_or_insert(name, 0) += total.count
  }

  counts.into_list().sorted()
}
