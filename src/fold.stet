// Folds a model as it's read. Only the distinct shapes and the assemblies that are still open are
// kept in memory, so a model can be far larger than that.
import ./canonical
import ./model { Mistake, Offset, Quantity }
import ./shapes { LabelId, Placement, ShapeId, root_label }
import ./sorting
import ./store { Store }

pub data BadModel { line_number: Int, mistake: Mistake }

BadModel is Shown {
  fn text(self) -> Text { "line {@line_number}: {@mistake.message}" }
}

// Its contents so far are the pending placements from `start` on.
data OpenAssembly { label: LabelId, offset: Offset, start: Size, line_number: Int }

pub type Folder {
  store: Store = Store(),
  label_by_spelling: Map<List<u8>, LabelId> = Map(),
  open: List<OpenAssembly> = [],
  pending: List<Placement> = [],
  line_number: Int = 0,
  item_count: Int = 1,  // This starts with the root. While it fits in an Int, so does every total.
}

pub fn Folder.new() -> Folder { Folder {} }

pub fn Folder.add_line(edit self, line: [u8]) fails BadModel {
  @line_number += 1
  @apply(model.parse_line(line)) catch mistake {
    fail BadModel { line_number: @line_number, mistake }
  }
}

// Returns the index file.
pub fn Folder.finish(take self) -> List<u8> fails BadModel {
  if @open.last() is some(assembly) {
    fail BadModel { line_number: assembly.line_number, mistake: :never_closed }
  }

  root = @store.label_id(root_label)
  _ = @close(root, 0)
  Folder { store: shapes, .. } = take self
  canonical.encode(shapes)
}

fn Folder.apply(edit self, line: model.Line) {
  match line {
    :blank => {}
    :part(spelling, copies, offset) => {
      @count_items(copies)
      shape = store.part_id(@label_id(spelling))
      @pending.push(Placement { offset, shape, copies })
    }
    :open(spelling, offset) => {
      @count_items(1)
      label = @label_id(spelling)
      @open.push(OpenAssembly { label, offset, start: @pending.size, line_number: @line_number })
    }
    :close => {
      assembly = @open.pop() else fail Mistake.nothing_to_close
      shape = @close(assembly.label, assembly.start)
      @pending.push(Placement { offset: assembly.offset, shape, copies: 1 })
    }
  }
}

fn Folder.count_items(edit self, quantity: Quantity) {
  @item_count = @item_count.checked_add(quantity) else fail Mistake.too_many_items
}

fn Folder.label_id(edit self, spelling: [u8]) -> LabelId {
  if @label_by_spelling.get(spelling) is some(known) { return known }
  label = @store.label_id(model.parse_label(spelling))
  @label_by_spelling[spelling] = label
  label
}

// Turns the pending placements from `start` on into a shape. Those are folded already, so equal ids
// mean equal contents, all the way down.
fn Folder.close(edit self, label: LabelId, start: Size) -> ShapeId {
  placements = merged(sorting.sorted(@pending[start..]))
  @pending.truncate(start)
  @store.intern(label, placements)
}

// Merges neighbors that place one shape at one offset, so that it doesn't matter how a quantity was
// split among lines.
fn merged(take placements: List<Placement>) -> List<Placement> {
  var kept = 0
  for slot in 0..placements.size {
    next = placements[slot]
    if kept > 0
        and placements[kept - 1].offset == next.offset
        and placements[kept - 1].shape == next.shape {
      placements[kept - 1].copies += next.copies
    } else {
      placements[kept] = next
      kept += 1
    }
  }

  placements.truncate(kept)
  placements
}
