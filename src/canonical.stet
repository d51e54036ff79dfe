// Folding gives out ids in the order that things were listed, and ids decide the order of things at
// the same position. This gives out new ids that depend only on what the model holds.
import ./index_writer { IndexWriter }
import ./names { Names }
import ./shapes { Folded, LabelId, Placement, Shape, ShapeId }

pub fn encode(folded: Folded) -> List<u8> {
  var writer = IndexWriter(Names.of(folded.labels)), ids = List<ShapeId>()
  for shape in folded.shapes {
    placements = shape.placements.map(child => Placement { ..child, shape: ids[child.shape] })
    is_part = folded.labels[shape.label].is_part()
    ids.push(if is_part { shape.label } else { writer.add(shape.label, placements) })
  }

  writer.finish()
}

// Labels go in order of kind and then material. Shapes go in order of height, and then of label and
// placements, which by then have their final ids.
pub fn renumbered(take folded: Folded) -> Folded {
  Folded { labels, shapes } = take folded
  var old_shapes = shapes
  label_order = labels.sorted_indexes((a, b) => {
    (a.kind[..], a.material else "") < (b.kind[..], b.material else "")
  })

  var new_label = List<LabelId>.filled(labels.size, 0)
  for new_id, old_id in label_order { new_label[old_id] = new_id }

  var new_shape = List<ShapeId>.filled(old_shapes.size, 0), new_shapes = List<Shape>()
  for old_ids in by_height(old_shapes) {
    var level = List<(Shape, ShapeId)>()
    for old_id in old_ids {
      var placements = old_shapes[old_id].placements.take()
      for edit placement in placements { placement.shape = new_shape[placement.shape] }
      placements.sort()
      level.push((Shape { label: new_label[old_shapes[old_id].label], placements }, old_id))
    }

    level.sort()
    for (shape, old_id) in take level {
      new_shape[old_id] = new_shapes.size
      new_shapes.push(shape)
    }
  }

  Folded { labels: label_order.map(old_id => labels[old_id]), shapes: new_shapes }
}

// Groups the shapes by how many levels they have below them, from none up.
fn by_height(shapes: [Shape]) -> List<List<ShapeId>> {
  var heights = List<Size>(), groups = List<List<ShapeId>>()
  for id, shape in shapes {
    var height = 0
    for placement in shape.placements { height = max(height, heights[placement.shape] + 1) }
    heights.push(height)
    groups.grow_to(height + 1, [])
    groups[height].push(id)
  }

  groups
}
