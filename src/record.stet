// One assembly in an index file, in the codes of bits.stet.
//
//   1 bit     whether it has a base, and then the base's id, in as many bits as its own id has
//   number    how many parts it has, at any depth
//   number    how many labels those parts and its assemblies have
//   column    the gaps between those labels
//   column    the total for each
//   number    the lowest id of an assembly that it places
//   …         its placements (packing.stet). In place of a part's id is its place among the labels
//             above. The assemblies come after those, starting from the lowest
//
// With a base, the totals are differences from the base's, and a patch on the base's placements
// (patch.stet) stands for the last two. A base has no base itself.
import ./bad_index { BadIndex, add_counts }
import ./bits { Reader, Writer }
import ./packing
import ./ranking { Count }
import ./shapes { Placement, ShapeId }

// What's in an assembly, in order of label. A reader uses one of these again and again.
pub data Totals { labels: List<Int> = [], counts: List<Int> = [] }

pub fn Totals.put(self, edit out: Writer) {
  out.natural(@labels.size, 3)
  out.column(
    List.filled_by(
      @labels.size,
      at => @labels[at] - (if at == 0 { 0 } else { @labels[at - 1] }) - 1,
    )
  )
  out.column(@counts)
}

// The root's label is 0, and nothing has that in it.
pub fn Totals.read_labels(edit self, edit input: Reader, label_count: Size) {
  size = input.natural(3)
  if size >= label_count { fail BadIndex.damaged }
  resize(edit @labels, size)
  input.column(edit @labels)
  var label = 0
  for edit gap in @labels {
    if not 0 <= gap < label_count - label - 1 { fail BadIndex.damaged }
    label += gap + 1
    gap = label
  }
}

// Reads the counts of the first few labels.
pub fn Totals.read_counts(edit self, edit input: Reader, size: Size) {
  resize(edit @counts, size)
  input.column(edit @counts)
  input.finish()
}

pub fn Totals.read(edit self, edit input: Reader, label_count: Size) {
  @read_labels(edit input, label_count)
  @read_counts(edit input, @labels.size)
}

pub fn Totals.add_to(self, edit by_label: [Int]) {
  for at, label in @labels { by_label[label] = add_counts(by_label[label], @counts[at]) }
}

fn resize(edit values: List<Int>, size: Size) {
  values.grow_to(size, 0)
  values.truncate(size)
}

pub data Head { base: ShapeId?, parts: Count }

pub fn Head.put(self, edit out: Writer, shape: ShapeId) {
  require (@base else 0) <= shape

  out.fixed(u64(Int(@base is not none)), 1)
  if @base is some(base) {
    proof bits.fits_width(u64(base), u64(shape).bit_width())
    out.fixed(u64(base), u64(shape).bit_width())
  }

  out.natural(@parts, 8)
}

pub fn Head.read(edit input: Reader, shape: ShapeId, label_count: Size) -> Head {
  var base: ShapeId? = none
  if input.fixed(1) == 1 {
    id = input.fixed(u64(shape).bit_width())
    if not u64(label_count) <= id < u64(shape) { fail BadIndex.damaged }
    base = Int(id)
  }

  head = Head { base, parts: input.natural(8) }
  input.finish()
  head
}

// `places` is scratch space, with an item for each label.
pub fn put_placements(
  edit out: Writer,
  take placements: List<Placement>,
  totals: Totals,
  edit places: [Size],
) {
  for place, label in totals.labels { places[label] = place }
  var coded = placements, lowest = Int.max_value()
  for placement in coded {
    if placement.shape >= places.size { lowest = min(lowest, placement.shape) }
  }

  for edit placement in coded {
    shape = placement.shape
    placement.shape = if shape < places.size {
      places[shape]
    } else {
      totals.labels.size + shape - lowest
    }
  }

  out.natural(if lowest == Int.max_value() { 0 } else { lowest }, 8)
  packing.put(edit out, coded)
}

pub fn read_placements(edit input: Reader, totals: Totals) -> List<Placement> {
  lowest = input.natural(8)
  var placements = packing.read(edit input)
  input.finish()
  for edit placement in placements {
    code = placement.shape
    shape = totals.labels.get(code) else lowest.checked_add(code - totals.labels.size)
    placement.shape = ShapeId.of(shape else fail BadIndex.damaged) else fail BadIndex.damaged
  }

  placements
}
