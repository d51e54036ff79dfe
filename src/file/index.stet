// An index that's open for questions. They ask it for one shape at a time, so that they read only
// the shapes on their way.
import io
import ../model/names { KindId, Names, Selection }
import ../model/shapes { Count, LabelId, Placement, ShapeId, Total }
import ../spec/saved as layout { Saved }
import ../spec/unfolded { Model, Sort, sort_of }
import ./bad_index { BadIndex, add_counts }
import ./packed { Packed }
import ./unpacked { Unpacked }

// A file of the first version is unpacked whole.
type Backing = packed(Packed) | unpacked(Unpacked)

pub type Index { pub readonly names: Names, backing: Backing, root_id: ShapeId }
  claim @root_id == @backing.root()
  claim @names.has_every_name()
  claim match @backing {
    :packed(file) => file.label_count == @names.labels.size and @names.is_in_order_of_kind()
    :unpacked(whole) => whole.labels.size == @names.labels.size
  }

// Whether this is an index of the saved model. The claims below say that it then gives that model's
// answers, and never finds damage, for as long as nothing changes the file.
pub spec fn Index.holds(self, saved: Saved) -> Bool {
  opaque

  claim if result {
    @names == saved.book.model.names and @root() == saved.book.model.shapes.size - 1
  }

  model = saved.book.model
  @names == model.names and match @backing {
    :packed(file) => file.holds(saved)
    :unpacked(whole) => model.is_sound()
      and whole.shapes == model.shapes
      and every shape, totals in whole.totals { model.has_totals(shape, totals) }
  }
}

// Whether the answers so far are sure to be the saved model's.
pub spec fn is_steady(before: Index, saved: Saved) -> Bool {
  before.holds(saved) and io.holds(saved.name, saved.file)
}

// Nothing calls this, since `about` has the prover try it wherever a proof mentions `holds`.
pub proof fn holds_sound_model(index: Index, saved: Saved) {
  about index.holds(saved)
  claim if index.holds(saved) { saved.book.model.is_sound() }
}

pub fn Index.of(take whole: Unpacked) -> Index {
  Index { names: Names.of(whole.labels), root_id: whole.shapes.size - 1, backing: :unpacked(whole) }
}

pub fn Index.of_packed(take names: Names, take file: Packed) -> Index {
  proved require file.label_count == names.labels.size
    and names.is_in_order_of_kind()
    and names.has_every_name()
  claim every saved: Saved {
    if (old file).holds(saved) and old names == saved.book.model.names { result.holds(saved) }
  }

  Index { names, root_id: file.root(), backing: :packed(file) }
}

// A shape only places those with lower ids, so the root has the highest.
pub inline fn Index.root(self) -> ShapeId { @root_id }

spec fn Backing.root(self) -> Int {
  match self {
    :packed(file) => file.root()
    :unpacked(whole) => whole.shapes.size - 1
  }
}

pub inline fn Index.label_id(self, shape: ShapeId) -> LabelId {
  require shape <= @root()
  claim never panics
  claim result < @names.labels.size
  claim every saved: Saved {
    if @holds(saved) { result == saved.book.model.label(shape) }
  }

  match @backing {
    :packed(file) => file.label_id(shape)
    :unpacked(whole) => whole.shapes[shape].label
  }
}

// No shape holds itself, whatever the file says, and the copies can be added up.
pub spec fn are_inside(placements: [Placement], shape: Int) -> Bool {
  placements.sum(child => child.copies) < Int.max_value()
    and every child in placements { child.shape < shape }
}

pub fn Index.placements(edit self, shape: ShapeId) -> List<Placement> fails BadIndex | io.Error {
  require shape <= @root()
  claim never panics
  claim @root() == (old self).root() and @names == old @names
  claim if succeeds { are_inside(result, shape) }
  claim every saved: Saved {
    if is_steady(old self, saved) {
      @holds(saved)
        and not fails BadIndex
        and if succeeds { result == saved.book.model.placements(shape) }
    }
  }

  match edit @backing {
    :packed(file) => file.placements(@names, shape)
    :unpacked(whole) => whole.shapes[shape].placements
  }
}

// How many items have each label. An item is a part or an assembly, and the shape is one of them.
pub fn Index.totals(edit self, shape: ShapeId) -> List<Total> fails BadIndex | io.Error {
  require shape <= @root()
  claim never panics
  claim if succeeds {
    every total in result { total.label < @names.labels.size }
  }

  claim @root() == (old self).root() and @names == old @names
  claim every saved: Saved {
    if is_steady(old self, saved) {
      @holds(saved)
        and not fails BadIndex
        and if succeeds { saved.book.model.has_totals(shape, result) }
    }
  }

  match edit @backing {
    :packed(file) => file.totals(@names, shape)
    :unpacked(whole) => whole.totals[shape]
  }
}

// How many of those items are selected.
pub fn Index.weight(edit self, shape: ShapeId, selection: Selection) -> Count
    fails BadIndex | io.Error {
  require shape <= @root()
  claim never panics
  claim @root() == (old self).root() and @names == old @names
  claim every saved: Saved {
    if is_steady(old self, saved) {
      @holds(saved)
        and not fails BadIndex
        and if succeeds { result == saved.book.model.count(shape, sort_of(selection)) }
    }
  } by {
    unfolded.count_is_bounded(saved.book.model, shape, sort_of(selection))
  }

  match edit @backing {
    :packed(file) => file.weight(@names, shape, selection)
    :unpacked(whole) => selected_in(whole.totals[shape], @names, selection)
  }
}

fn selected_in(totals: [Total], names: Names, selection: Selection) -> Count {
  proved require every total in totals { total.label < names.labels.size }
  claim never panics
  claim if succeeds { result == sort_of(selection).sum(names, totals) }
  claim succeeds or sort_of(selection).sum(names, totals) > Int.max_value()

  var sum: Count = 0
  for at, total in totals {
    invariant sum == sort_of(selection).sum(names, totals[..at])

    if names.is_selected(total.label, selection) { sum = add_counts(sum, total.count) }
  }

  sum
}

pub fn Index.kind_id(self, shape: ShapeId) -> KindId {
  require shape <= @root()
  claim never panics
  claim result < @names.kinds.size
  claim every saved: Saved {
    if @holds(saved) {
      @names.labels.get(saved.book.model.label(shape))?.kind == result
    }
  }

  @names.labels[@label_id(shape)].kind
}

pub fn Index.kind(self, shape: ShapeId) -> Str { @names.kinds[@kind_id(shape)] }
pub fn Index.is_part(self, shape: ShapeId) -> Bool { @is_selected(shape, :parts) }

pub fn Index.is_selected(self, shape: ShapeId, selection: Selection) -> Bool {
  require shape <= @root()
  claim never panics
  claim every saved: Saved {
    if @holds(saved) {
      Int(result) == saved.book.model.own(shape, sort_of(selection))
    }
  }

  @names.is_selected(@label_id(shape), selection)
}

pub type Grouping = material | kind

fn Grouping.names(self, names: Names) -> [Text] {
  if self is :material { names.materials } else { names.kinds }
}

spec fn Grouping.sort(self, id: Size) -> Sort {
  if self is :material { :material(id) } else { :kind(id) }
}

// The count for each of the first few names that the shapes have. The root's kind is empty, and
// isn't one of the model's.
pub spec fn counts_by_name(
  model: Model,
  shapes: [Int],
  grouping: Grouping,
  end: Int,
) -> [(Text, Int)] {
  decreases max(end, 0)

  names = if grouping is :material { model.names.materials } else { model.names.kinds }
  if not 0 < end <= min(names.size, 1 << 56) { return [] }
  count = shapes.sum(shape => model.count(shape, grouping.sort(end - 1)))
  earlier = counts_by_name(model, shapes, grouping, end - 1)
  if count > 0 and not names[end - 1].is_empty() {
    earlier + [(names[end - 1], count)]
  } else {
    earlier
  }
}

pub spec fn counts_of(model: Model, shapes: [Int], grouping: Grouping) -> [(Text, Int)] {
  counts_by_name(
    model,
    shapes,
    grouping,
    if grouping is :material { model.names.materials.size } else { model.names.kinds.size },
  )
}

// Counts the shapes' parts by material, or their parts and assemblies by kind, in order of name.
// Each shape's counts fit in an Int, so their sums fit in an i128.
pub fn Index.count(edit self, shapes: [ShapeId], grouping: Grouping) -> List<(Text, i128)>
    fails BadIndex | io.Error {
  require every shape in shapes { shape <= @root() }
  claim never panics
  claim every saved: Saved {
    if is_steady(old self, saved) {
      @holds(saved)
        and not fails BadIndex
        and if succeeds { result == counts_of(saved.book.model, shapes, grouping) }
    }
  }

  var counts = List<i128>.filled(grouping.names(@names).size, 0)
  for at, shape in shapes {
    invariant @root() == (old self).root() and @names == old @names
    invariant counts.size == grouping.names(@names).size
      and every count in counts { 0 <= count <= at * Int.max_value() }
    invariant every saved: Saved {
      if is_steady(old self, saved) {
        @holds(saved) and every id, count in counts {
          count == shapes[..at].sum(done => saved.book.model.count(done, grouping.sort(id)))
        }
      }
    }

    prove every saved: Saved {
      if @holds(saved) {
        every sort: Sort { saved.book.model.count(shape, sort) <= Int.max_value() }
      }
    } by {
      unfolded.counts_fit(saved.book.model, shape)
    }

    totals = @totals(shape)
    for id, count in add_up(totals, @names, grouping) { counts[id] += count }
  }

  var found = List<(Text, i128)>()
  for id, name in grouping.names(@names) {
    invariant every saved: Saved {
      if is_steady(old self, saved) {
        found == counts_by_name(saved.book.model, shapes, grouping, id)
      }
    }

    if counts[id] > 0 and not name.is_empty() { found.push((name, counts[id])) }
  }

  found
}

// Returns a count for each material or kind.
inline fn add_up(totals: [Total], names: Names, grouping: Grouping) -> List<Int> {
  spec size = if grouping is :material { names.materials.size } else { names.kinds.size }
  proved require names.has_every_name()
    and every total in totals { total.label < names.labels.size }
  claim never panics
  claim if succeeds {
    result.size == size
      and every id, count in result { count == grouping.sort(id).sum(names, totals) }
  }

  claim if every sort: Sort { sort.sum(names, totals) <= Int.max_value() } { succeeds }

  var counts = List.filled(grouping.names(names).size, 0)
  for at, total in totals {
    invariant counts.size == size
      and every id, count in counts { count == grouping.sort(id).sum(names, totals[..at]) }

    label = names.labels[total.label]
    name = if grouping is :material { label.material else continue } else { label.kind }
    counts[name] = add_counts(counts[name], total.count)
  }

  counts
}

pub data Summary { parts: Int, assemblies: Int, distinct_assemblies: Int }

// The root isn't one of the model's assemblies, so it's left out.
pub fn Index.summary(edit self) -> Summary {
  claim every saved: Saved {
    if succeeds and is_steady(old self, saved) {
      result.parts == saved.book.model.count(@root(), :parts)
        and result.parts + result.assemblies + 1 == saved.book.model.count(@root(), :everything)
    }
  }

  parts = @weight(@root(), :parts)
  totals = @totals(@root())
  prove totals.sum(total => total.count) == Sort.everything.sum(@names, totals)
  Summary {
    parts,
    assemblies: totals.sum(total => total.count) - parts - 1,
    distinct_assemblies: match @backing {
      :packed(file) => file.assembly_count() - 1
      :unpacked(whole) => whole.shapes.count(shape => not whole.labels[shape.label].is_part()) - 1
    },
  }
}
