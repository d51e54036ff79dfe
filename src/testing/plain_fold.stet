// The fold as it was first written, which keeps every distinct shape unpacked. The program doesn't
// use this: the tests compare the fast fold with it.
import ../folding/fold { BadModel }
import ../model/model { Label, Mistake, Offset, Quantity }
import ../model/positions { Position }
import ../model/shapes { Folded, LabelId, Placement, Shape, ShapeId, root_label }

// Its contents so far are the pending placements from `start` on.
data OpenAssembly { label: LabelId, offset: Offset, start: Size, line_number: Int }

pub type Folder {
  labels: Set<Label> = Set(),  // An id is a position in one of these two sets.
  shapes: Set<Shape> = Set(),
  part_by_spelling: Map<List<u8>, ShapeId> = Map(),
  label_by_spelling: Map<List<u8>, LabelId> = Map(),
  open: List<OpenAssembly> = [],
  pending: List<Placement> = [],
  line_number: Int = 0,
  item_count: Int = 1,  // This starts with the root. While it fits in an Int, so does every total.
}

pub fn Folder.new() -> Folder { Folder {} }

pub fn Folder.add_line(edit self, line: [u8]) fails BadModel {
  @line_number += 1
  @apply(model.parse_line(line)) catch mistake {
    fail BadModel { line_number: @line_number, mistake }
  }
}

pub fn Folder.finish(take self) -> Folded fails BadModel {
  if @open.last() is some(assembly) {
    fail BadModel { line_number: assembly.line_number, mistake: :never_closed }
  }

  _ = @close(intern(edit @labels, root_label), 0)
  lowest_first(renumbered(Folded { labels: @labels.keys(), shapes: @shapes.keys() }))
}

fn Folder.apply(edit self, line: model.Line) {
  match line {
    :blank => {}
    :part(spelling, copies, offset) => {
      @count_items(copies)
      shape = @part_shape(spelling)
      @pending.push(Placement { offset, shape, copies })
    }
    :open(spelling, offset) => {
      @count_items(1)
      label = @label_id(spelling)
      @open.push(OpenAssembly { label, offset, start: @pending.size, line_number: @line_number })
    }
    :close => {
      assembly = @open.pop() else fail Mistake.nothing_to_close
      shape = @close(assembly.label, assembly.start)
      @pending.push(Placement { offset: assembly.offset, shape, copies: 1 })
    }
  }
}

fn Folder.count_items(edit self, quantity: Quantity) {
  @item_count = @item_count.checked_add(quantity) else fail Mistake.too_many_items
}

fn Folder.label_id(edit self, spelling: [u8]) -> LabelId {
  if @label_by_spelling.get(spelling) is some(known) { return known }
  label = intern(edit @labels, model.parse_label(spelling))
  @label_by_spelling[spelling] = label
  label
}

fn Folder.part_shape(edit self, spelling: [u8]) -> ShapeId {
  if @part_by_spelling.get(spelling) is some(known) { return known }
  label = @label_id(spelling)
  shape = intern(edit @shapes, Shape { label })
  @part_by_spelling[spelling] = shape
  shape
}

// Turns the pending placements from `start` on into a shape. Those are folded already, so equal ids
// mean equal contents, all the way down.
fn Folder.close(edit self, label: LabelId, start: Size) -> ShapeId {
  placements = merged(@pending[start..].sorted())
  @pending.truncate(start)
  intern(edit @shapes, Shape { label, placements })
}

// Returns the value's position in the set, and adds it first if it's new. Whole values are
// compared, and not just their hashes.
fn intern<T: Key + Copy>(edit known: Set<T>, take value: T) -> Size {
  // The id leads to exactly this value, and every earlier id keeps its own.
  claim result < known.size and known.keys()[result] == old value
  claim (old known).keys().is_prefix_of(known.keys())

  // A value is never stored twice.
  claim if (old known).has(old value) { known.size == (old known).size }

  if known.position(value) is some(id) { return id }
  known.add(value)
  known.size - 1
}

// Merges neighbors that place one shape at one offset, so that it doesn't matter how a quantity was
// split among lines.
fn merged(take placements: List<Placement>) -> List<Placement> {
  var kept = 0
  for slot in 0..placements.size {
    next = placements[slot]
    if kept > 0
        and placements[kept - 1].offset == next.offset
        and placements[kept - 1].shape == next.shape {
      placements[kept - 1].copies += next.copies
    } else {
      placements[kept] = next
      kept += 1
    }
  }

  placements.truncate(kept)
  placements
}

// Labels go in order of kind and then material. Shapes go in order of height, and then of label and
// placements, which by then have their final ids.
fn renumbered(take folded: Folded) -> Folded {
  Folded { labels, shapes } = take folded
  var old_shapes = shapes
  label_order = labels.sorted_indexes((a, b) => {
    (a.kind[..], a.material else "") < (b.kind[..], b.material else "")
  })

  var new_label = List<LabelId>.filled(labels.size, 0)
  for new_id, old_id in label_order { new_label[old_id] = new_id }

  var new_shape = List<ShapeId>.filled(old_shapes.size, 0), new_shapes = List<Shape>()
  for old_ids in by_height(old_shapes) {
    var level = List<(Shape, ShapeId)>()
    for old_id in old_ids {
      var placements = old_shapes[old_id].placements.take()
      for edit placement in placements { placement.shape = new_shape[placement.shape] }
      placements.sort()
      level.push((Shape { label: new_label[old_shapes[old_id].label], placements }, old_id))
    }

    level.sort()
    for (shape, old_id) in take level {
      new_shape[old_id] = new_shapes.size
      new_shapes.push(shape)
    }
  }

  Folded { labels: label_order.map(old_id => labels[old_id]), shapes: new_shapes }
}

// At each offset, whatever holds no part goes first, and the rest go by their lowest parts. The
// sort is stable, so ties stay in order of id.
fn lowest_first(take folded: Folded) -> Folded {
  var lowest = List<Position?>()  // Of the parts inside each shape, so a part has none.
  are_parts = folded.shapes.map(shape => folded.labels[shape.label].is_part())
  for edit shape in folded.shapes {
    shape.placements.sort_by(child => {
      (child.offset, lowest[child.shape] is not none, lowest[child.shape] else Position {})
    })

    positions = shape.placements.filter_map(child => {
      inner = if are_parts[child.shape] { Position {} } else { try lowest[child.shape] }
      inner.plus(child.offset)
    })

    lowest.push(positions.min())
  }

  folded
}

// Groups the shapes by how many levels they have below them, from none up.
fn by_height(shapes: [Shape]) -> List<List<ShapeId>> {
  var heights = List<Size>(), groups = List<List<ShapeId>>()
  for id, shape in shapes {
    var height = 0
    for placement in shape.placements { height = max(height, heights[placement.shape] + 1) }
    heights.push(height)
    groups.grow_to(height + 1, [])
    groups[height].push(id)
  }

  groups
}
