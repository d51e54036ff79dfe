// An index that's open for questions. They ask it for one shape at a time, so that they read only
// the shapes on their way.
import ./bad_index { add_counts }
import ./names { KindId, Names, Selection }
import ./packed { Packed }
import ./ranking { Count }
import ./shapes { LabelId, Placement, ShapeId, Total }
import ./unpacked { Unpacked }

// A file of the first version is unpacked whole.
type Store = packed(Packed) | unpacked(Unpacked)

pub type Index { pub readonly names: Names, store: Store }

pub fn Index.of(take whole: Unpacked) -> Index {
  Index { names: Names.of(whole.labels), store: :unpacked(whole) }
}

pub fn Index.of_packed(take names: Names, take file: Packed) -> Index {
  Index { names, store: :packed(file) }
}

// A shape only places those with lower ids, so the root has the highest.
pub fn Index.root(self) -> ShapeId {
  match @store {
    :packed(file) => file.root()
    :unpacked(whole) => whole.shapes.size - 1
  }
}

pub inline fn Index.label_id(self, shape: ShapeId) -> LabelId {
  match @store {
    :packed(file) => file.label_id(shape)
    :unpacked(whole) => whole.shapes[shape].label
  }
}

// The copies add up to less than the largest Int.
pub fn Index.placements(edit self, shape: ShapeId) -> List<Placement> {
  match edit @store {
    :packed(file) => file.placements(@names, shape)
    :unpacked(whole) => whole.shapes[shape].placements
  }
}

// How many items have each label. An item is a part or an assembly, and the shape is one of them.
pub fn Index.totals(edit self, shape: ShapeId) -> List<Total> {
  match edit @store {
    :packed(file) => file.totals(shape)
    :unpacked(whole) => whole.totals[shape]
  }
}

// How many of those items are selected.
pub fn Index.weight(edit self, shape: ShapeId, selection: Selection) -> Count {
  match edit @store {
    :packed(file) => file.weight(@names, shape, selection)
    :unpacked(whole) => whole.totals[shape].sum(total => {
      Int(@names.is_selected(total.label, selection)) * total.count
    })
  }
}

pub fn Index.kind_id(self, shape: ShapeId) -> KindId { @names.labels[@label_id(shape)].kind }
pub fn Index.kind(self, shape: ShapeId) -> Str { @names.kinds[@kind_id(shape)] }
pub fn Index.is_part(self, shape: ShapeId) -> Bool { @is_selected(shape, :parts) }

pub fn Index.is_selected(self, shape: ShapeId, selection: Selection) -> Bool {
  @names.is_selected(@label_id(shape), selection)
}

pub type Grouping = material | kind

// Counts a shape's parts by material, or its parts and assemblies by kind, in order of name.
pub fn Index.count(edit self, shape: ShapeId, grouping: Grouping) -> List<(Text, Int)> {
  totals = @totals(shape)
  names = if grouping is :material { @names.materials[..] } else { @names.kinds[..] }
  var counts = List.filled(names.size, 0), found = List<(Text, Int)>()
  for total in totals {
    label = @names.labels[total.label]
    name = if grouping is :material { label.material else continue } else { label.kind }
    counts[name] = add_counts(counts[name], total.count)
  }

  // The root's kind is empty, and isn't one of the model's.
  for id, name in names {
    if counts[id] > 0 and not name.is_empty() { found.push((name, counts[id])) }
  }

  found
}

pub data Summary { parts: Int, assemblies: Int, distinct_assemblies: Int }

// The root isn't one of the model's assemblies, so it's left out.
pub fn Index.summary(edit self) -> Summary {
  parts = @weight(@root(), :parts)
  Summary {
    parts,
    assemblies: @totals(@root()).sum(total => total.count) - parts - 1,
    distinct_assemblies: match @store {
      :packed(file) => file.assembly_count() - 1
      :unpacked(whole) => whole.shapes.count(shape => not whole.labels[shape.label].is_part()) - 1
    },
  }
}
