// Folds a model as it's read. Only the distinct shapes and the assemblies that are still open are
// kept in memory, so a model can be far larger than that.
import ./canonical
import ./model { Label, Mistake, Offset, Quantity }
import ./shapes { Folded, LabelId, Placement, Shape, ShapeId, root_label }
import ./sorting

pub data BadModel { line_number: Int, mistake: Mistake }

BadModel is Shown {
  fn text(self) -> Text { "line {@line_number}: {@mistake.message}" }
}

// Its contents so far are the pending placements from `start` on.
data OpenAssembly { label: LabelId, offset: Offset, start: Size, line_number: Int }

pub type Folder {
  labels: Set<Label> = Set(),  // An id is a position in one of these two sets.
  shapes: Set<Shape> = Set(),
  part_by_spelling: Map<List<u8>, ShapeId> = Map(),
  label_by_spelling: Map<List<u8>, LabelId> = Map(),
  open: List<OpenAssembly> = [],
  pending: List<Placement> = [],
  line_number: Int = 0,
  item_count: Int = 1,  // This starts with the root. While it fits in an Int, so does every total.
}

pub fn Folder.new() -> Folder { Folder {} }

pub fn Folder.add_line(edit self, line: [u8]) fails BadModel {
  @line_number += 1
  @apply(model.parse_line(line)) catch mistake {
    fail BadModel { line_number: @line_number, mistake }
  }
}

pub fn Folder.finish(take self) -> Folded fails BadModel {
  if @open.last() is some(assembly) {
    fail BadModel { line_number: assembly.line_number, mistake: :never_closed }
  }

  _ = @close(intern(edit @labels, root_label), 0)
  canonical.renumbered(Folded { labels: @labels.keys(), shapes: @shapes.keys() })
}

fn Folder.apply(edit self, line: model.Line) {
  match line {
    :blank => {}
    :part(spelling, copies, offset) => {
      @count_items(copies)
      shape = @part_shape(spelling)
      @pending.push(Placement { offset, shape, copies })
    }
    :open(spelling, offset) => {
      @count_items(1)
      label = @label_id(spelling)
      @open.push(OpenAssembly { label, offset, start: @pending.size, line_number: @line_number })
    }
    :close => {
      assembly = @open.pop() else fail Mistake.nothing_to_close
      shape = @close(assembly.label, assembly.start)
      @pending.push(Placement { offset: assembly.offset, shape, copies: 1 })
    }
  }
}

fn Folder.count_items(edit self, quantity: Quantity) {
  @item_count = @item_count.checked_add(quantity) else fail Mistake.too_many_items
}

fn Folder.label_id(edit self, spelling: [u8]) -> LabelId {
  if @label_by_spelling.get(spelling) is some(known) { return known }
  label = intern(edit @labels, model.parse_label(spelling))
  @label_by_spelling[spelling] = label
  label
}

fn Folder.part_shape(edit self, spelling: [u8]) -> ShapeId {
  if @part_by_spelling.get(spelling) is some(known) { return known }
  label = @label_id(spelling)
  shape = intern(edit @shapes, Shape { label })
  @part_by_spelling[spelling] = shape
  shape
}

// Turns the pending placements from `start` on into a shape. Those are folded already, so equal ids
// mean equal contents, all the way down.
fn Folder.close(edit self, label: LabelId, start: Size) -> ShapeId {
  placements = merged(sorting.sorted(@pending[start..]))
  @pending.truncate(start)
  intern(edit @shapes, Shape { label, placements })
}

// Returns the value's position in the set, and adds it first if it's new. Whole values are
// compared, and not just their hashes.
fn intern<T: Key + Copy>(edit known: Set<T>, take value: T) -> Size {
  // The id leads to exactly this value, and every earlier id keeps its own.
  claim result < known.size and known.keys()[result] == old value
  claim (old known).keys().is_prefix_of(known.keys())

  // A value is never stored twice.
  claim if (old known).has(old value) { known.size == (old known).size }

  if known.position(value) is some(id) { return id }
  known.add(value)
  known.size - 1
}

// Merges neighbors that place one shape at one offset, so that it doesn't matter how a quantity was
// split among lines.
fn merged(take placements: List<Placement>) -> List<Placement> {
  var kept = 0
  for slot in 0..placements.size {
    next = placements[slot]
    if kept > 0
        and placements[kept - 1].offset == next.offset
        and placements[kept - 1].shape == next.shape {
      placements[kept - 1].copies += next.copies
    } else {
      placements[kept] = next
      kept += 1
    }
  }

  placements.truncate(kept)
  placements
}
