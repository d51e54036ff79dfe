// One assembly in an index file, in the codes of bits.stet.
//
//   1 bit     whether it has a base, and then the base's id, in as many bits as its own id has
//   number    how many parts it has, at any depth
//   number    how many labels those parts and its assemblies have
//   column    the gaps between those labels
//   column    the total for each
//   number    the lowest id of an assembly that it places
//   …         its placements (packing.stet). In place of a part's id is its place among the labels
//             above. The assemblies come after those, starting from the lowest
//
// With a base, the totals are differences from the base's, and a patch on the base's placements
// (patch.stet) stands for the last two. A base has no base itself.
import ../model/names { KindId, Names }
import ../model/shapes { Count, Placement, ShapeId }
import ../spec/codes
import ../spec/sums
import ../spec/unfolded { Sort }
import ./bad_index { BadIndex, add_counts }
import ./bits { Reader, Writer }
import ./packing

// What's in an assembly, in order of label. A reader uses one of these again and again.
pub data Totals { labels: List<Int> = [], counts: List<Int> = [] }

// What the first few counts of the sort come to.
pub spec fn Totals.sum_to(self, end: Int, names: Names, sort: Sort) -> Int {
  range_list(0, end).sum(at => sort.share(names, @labels.get(at) else -1, @counts.get(at) else 0))
}

pub spec fn Totals.sum(self, names: Names, sort: Sort) -> Int {
  opaque

  @sum_to(@labels.size, names, sort)
}

pub proof fn sum_grows(earlier: Totals, later: Totals, label: Int, count: Int, names: Names) {
  require earlier.labels.size == earlier.counts.size,
    later.labels == earlier.labels + [label],
    later.counts == earlier.counts + [count]
  claim every sort: Sort {
    later.sum(names, sort) == earlier.sum(names, sort) + sort.share(names, label, count)
  }
}

pub proof fn sum_has_label(totals: Totals, names: Names, label: Size) {
  claim totals.labels.has(label) or totals.sum(names, :label(label)) == 0
}

pub proof fn sum_of_label(totals: Totals, names: Names, at: Int) {
  require are_labels(totals.labels, names.labels.size),
    0 <= at < totals.labels.size == totals.counts.size
  claim totals.sum(names, :label(totals.labels[at])) == totals.counts[at]
}

// The root's label is 0, and nothing has that in it.
pub spec fn are_labels(labels: [Int], label_count: Int) -> Bool {
  labels.size < label_count and every i in 0..labels.size {
    0 < labels[i] < label_count and every j in 0..i { labels[j] < labels[i] }
  }
}

// These say where what they expect ends, as in spec/codes.stet.
pub spec fn after_labels(bytes: [u8], at: Int, labels: [Int]) -> Int? {
  codes.after_column(
    bytes,
    try codes.after_natural(bytes, at, 3, labels.size),
    codes.gaps(labels, 0),
  )
}

pub spec fn after_totals(bytes: [u8], at: Int, totals: Totals) -> Int? {
  end = try codes.after_column(bytes, try after_labels(bytes, at, totals.labels), totals.counts)
  if totals.counts.size == totals.labels.size and end <= 8 * bytes.size { end } else { none }
}

pub fn Totals.put(self, edit out: Writer) {
  proved require @counts.size == @labels.size
  claim every piece: List<u8> {
    if out.begins(piece) {
      (old out).begins(piece) and after_totals(piece, (old out).position(), self) == out.position()
    }
  }

  out.natural(@labels.size, 3)
  out.gaps(@labels, 0)
  out.column(@counts)
}

pub fn Totals.read_labels(edit self, edit input: Reader, label_count: Size) {
  claim never panics
  claim input.bytes == old input.bytes
  claim if succeeds {
    every label in @labels { 0 < label < label_count }
  }

  claim every wanted: List<Int> {
    if are_labels(wanted, label_count)
        and after_labels(input.bytes, old input.position, wanted) is some(end) {
      succeeds and @labels == wanted and input.position == end
    }
  }

  size = input.natural(3)
  if size >= label_count { fail BadIndex.damaged }
  resize(edit @labels, size)
  input.column(edit @labels)
  add_up(edit @labels, label_count)
}

// Turns the gaps between labels into the labels.
inline fn add_up(edit values: [Int], label_count: Size) {
  claim never panics
  claim if succeeds {
    every label in values { 0 < label < label_count }
  }

  claim every wanted: List<Int> {
    if are_labels(wanted, label_count) and old values == codes.gaps(wanted, 0) {
      succeeds and values == wanted
    }
  }

  var label = 0
  for at in 0..values.size {
    invariant label == if at == 0 { 0 } else { values[at - 1] }

    invariant every wanted: List<Int> {
      if old values == codes.gaps(wanted, 0) {
        every k in 0..at { values[k] == wanted[k] }
      }
    }

    if not 0 <= values[at] < label_count - label - 1 { fail BadIndex.damaged }
    label += values[at] + 1
    values[at] = label
  }
}

// Reads the counts of the first few labels.
pub fn Totals.read_counts(edit self, edit input: Reader, size: Size) {
  claim never panics
  claim input.bytes == old input.bytes
  claim @labels == old @labels and @counts.size == size
  claim every wanted: List<Int> {
    if size <= wanted.size
        and codes.after_column(input.bytes, old input.position, wanted) is some(end)
        and end <= 8 * input.bytes.size {
      succeeds and @counts == wanted[..size] and (size < wanted.size or input.position == end)
    }
  }

  resize(edit @counts, size)
  input.column(edit @counts)
  input.finish()
}

pub fn Totals.read(edit self, edit input: Reader, label_count: Size) {
  claim never panics
  claim input.bytes == old input.bytes
  claim if succeeds {
    @counts.size == @labels.size and every label in @labels { 0 < label < label_count }
  }

  claim every wanted: Totals {
    if are_labels(wanted.labels, label_count)
        and after_totals(input.bytes, old input.position, wanted) is some(end) {
      succeeds and self == wanted and input.position == end
    }
  }

  @read_labels(edit input, label_count)
  @read_counts(edit input, @labels.size)
}

pub fn Totals.add_to(self, edit by_label: [Int], names: Names) {
  proved require @counts.size == @labels.size and by_label.size == names.labels.size
  proved require every label in @labels { 0 < label < by_label.size }
  claim never panics
  claim if succeeds {
    every sort: Sort {
      sums.total(by_label, names, sort) == sums.total(old by_label, names, sort) + @sum(names, sort)
    }
  }

  claim if are_labels(@labels, by_label.size) and every label in @labels {
    Int.min_value()
      <= sums.total(old by_label, names, :label(label)) + @sum(names, :label(label))
      <= Int.max_value()
  } {
    succeeds
  }

  for at, label in @labels {
    invariant if are_labels(@labels, by_label.size) {
      every later in at..@labels.size { by_label[@labels[later]] == (old by_label)[@labels[later]] }
    }

    spec before = by_label
    proof sums.total_of_label(old by_label, names, label)
    proof if are_labels(@labels, by_label.size) { sum_of_label(self, names, at) }
    by_label[label] = add_counts(by_label[label], @counts[at])
    proof sums.total_changes(before, by_label, label, names)
  }
}

// Reads as much of the totals as it takes to add up one kind. The labels are in order of kind, so
// the counts of later kinds needn't be unpacked.
pub fn Totals.read_kind(edit self, edit input: Reader, names: Names, kind: KindId) -> i128 {
  proved require names.is_in_order_of_kind()
  claim never panics
  claim if succeeds { -(1 << 120) <= result <= 1 << 120 }
  claim every wanted: Totals {
    if are_labels(wanted.labels, names.labels.size)
        and after_totals((old input).bytes, (old input).position, wanted) is not none {
      succeeds and result == wanted.sum(names, :kind(kind))
    }
  }

  @read_labels(edit input, names.labels.size)
  (first, end) = span_of_kind(@labels, names, kind)
  @read_counts(edit input, if first < end { end } else { 0 })
  var total: i128 = 0
  for at in first..end {
    invariant -(1 << 63) * (at - first) <= total <= (1 << 63) * (at - first)

    total += @counts[at]
  }

  prove every wanted: Totals {
    if are_labels(wanted.labels, names.labels.size)
        and wanted.labels == @labels
        and wanted.counts.size == @labels.size
        and @counts.is_prefix_of(wanted.counts) {
      total == wanted.sum(names, :kind(kind))
    }
  } by {
    sum_of_span(wanted, @counts, names, kind, first, end)
  }

  total
}

spec fn is_span(labels: [Int], names: Names, kind: KindId, first: Int, end: Int) -> Bool {
  every at in 0..labels.size {
    Sort.kind(kind).has(names, labels[at]) == (first <= at < end)
  }
}

inline fn span_of_kind(labels: [Int], names: Names, kind: KindId) -> (Size, Size) {
  proved require names.is_in_order_of_kind()
    and every label in labels { 0 < label < names.labels.size }
  claim never panics
  claim result.0 <= result.1 <= labels.size
  claim if are_labels(labels, names.labels.size) {
    is_span(labels, names, kind, result.0, result.1)
  }

  first = labels.partition_point(label => names.labels[label].kind < kind)
  (first, max(first, labels.partition_point(label => names.labels[label].kind <= kind)))
}

proof fn sum_of_span(
  totals: Totals,
  counts: [Int],
  names: Names,
  kind: KindId,
  first: Int,
  end: Int,
) {
  require 0 <= first <= end <= totals.labels.size, is_span(totals.labels, names, kind, first, end)
  require counts.is_prefix_of(totals.counts), first == end or end <= counts.size
  claim totals.sum(names, :kind(kind)) == range_list(first, end).sum(k => counts.get(k) else 0)

  prove totals.sum_to(first, names, :kind(kind)) == 0
  prove totals.sum_to(end, names, :kind(kind))
    == range_list(first, end).sum(k => counts.get(k) else 0)
}

fn resize(edit values: List<Int>, size: Size) {
  values.grow_to(size, 0)
  values.truncate(size)
}

pub data Head { base: ShapeId?, parts: Count }

pub spec fn after_head(bytes: [u8], shape: ShapeId, head: Head) -> Int? {
  opaque

  flag = try codes.fixed(bytes, 0, 1)
  if (flag.value == 1) != (head.base is not none) { return none }
  base = head.base else return codes.after_natural(bytes, flag.end, 8, head.parts)
  id = try codes.fixed(bytes, flag.end, u64(shape).bit_width())
  if id.value == base { codes.after_natural(bytes, id.end, 8, head.parts) } else { none }
}

pub fn Head.put(self, edit out: Writer, shape: ShapeId) {
  proved require out.position() == 0 and (@base else 0) <= shape
  claim every piece: List<u8> {
    if out.begins(piece) { after_head(piece, shape, self) == out.position() }
  }

  out.fixed(u64(Int(@base is not none)), 1)
  if @base is some(base) { out.fixed(u64(base), u64(shape).bit_width()) }

  out.natural(@parts, 8)
}

pub fn Head.read(edit input: Reader, shape: ShapeId, label_count: Size) -> Head {
  claim never panics
  claim input.bytes == old input.bytes
  claim if succeeds and result.base is some(base) { label_count <= base < shape }
  claim every wanted: Head {
    if old input.position == 0
        and after_head(input.bytes, shape, wanted) is some(end)
        and (wanted.base is none or label_count <= (wanted.base else 0) < shape) {
      succeeds and result == wanted and input.position == end
    }
  }

  var base: ShapeId? = none
  if input.fixed(1) == 1 {
    id = input.fixed(u64(shape).bit_width())
    if not u64(label_count) <= id < u64(shape) { fail BadIndex.damaged }
    base = Int(id)
  }

  head = Head { base, parts: input.natural(8) }
  input.finish()
  head
}

// The id that a code stands for.
spec fn id_of(code: Int, labels: [Int], lowest: Int) -> Int {
  labels.get(code) else (lowest + code - labels.size)
}

spec fn stand_for(coded: [Placement], placements: [Placement], labels: [Int], lowest: Int) -> Bool {
  coded.size == placements.size and every slot, child in placements {
    coded[slot].offset == child.offset
      and coded[slot].copies == child.copies
      and id_of(coded[slot].shape, labels, lowest) == child.shape
  }
}

// Whether the bytes have these placements there, with `coded` in their place.
pub spec fn has_placements(
  bytes: [u8],
  at: Int,
  labels: [Int],
  coded: [Placement],
  placements: [Placement],
) -> Bool {
  opaque

  codes.natural(bytes, at, 8) is some(lowest)
    and stand_for(coded, placements, labels, lowest.value)
    and packing.after_placements(bytes, lowest.end, coded) is some(end)
    and end <= 8 * bytes.size
}

// `places` is scratch space, with an item for each label. Returns the placements as they're coded.
pub fn put_placements(
  edit out: Writer,
  take placements: List<Placement>,
  totals: Totals,
  edit places: [Size],
) -> ProofOnly<List<Placement>> {
  proved require every child in placements {
    child.shape >= places.size or totals.labels.has(child.shape)
  }

  claim every piece: List<u8> {
    if out.begins(piece) {
      (old out).begins(piece)
        and has_placements(piece, (old out).position(), totals.labels, result, old placements)
    }
  }

  for place, label in totals.labels {
    invariant every earlier in totals.labels[..place] {
      0 <= earlier < places.size and totals.labels.get(places[earlier]) == earlier
    }

    places[label] = place
  }

  var coded = placements, lowest = Int.max_value()
  for slot, placement in coded {
    invariant every earlier in coded[..slot] {
      earlier.shape < places.size or lowest <= earlier.shape
    }

    if placement.shape >= places.size { lowest = min(lowest, placement.shape) }
  }

  first = if lowest == Int.max_value() { 0 } else { lowest }
  for slot in 0..coded.size {
    invariant stand_for(coded[..slot], (old placements)[..slot], totals.labels, first)

    shape = coded[slot].shape
    coded[slot].shape = if shape < places.size {
      places[shape]
    } else {
      totals.labels.size + shape - first
    }
  }

  out.natural(first, 8)
  packing.put(edit out, coded)
  proof_only(coded)
}

pub fn read_placements(edit input: Reader, totals: Totals) -> List<Placement> {
  claim never panics
  claim input.bytes == old input.bytes
  claim every coded: List<Placement> {
    every wanted: List<Placement> {
      if has_placements(input.bytes, old input.position, totals.labels, coded, wanted) {
        succeeds and result == wanted
      }
    }
  }

  lowest = input.natural(8)
  var placements = packing.read(edit input)
  input.finish()
  decode_ids(edit placements, totals.labels, lowest)
  placements
}

inline fn decode_ids(edit placements: [Placement], labels: [Int], lowest: Int) {
  claim never panics
  claim every wanted: List<Placement> {
    if stand_for(old placements, wanted, labels, lowest) { succeeds and placements == wanted }
  }

  for slot in 0..placements.size {
    invariant stand_for((old placements)[..slot], placements[..slot], labels, lowest)

    code = placements[slot].shape
    shape = labels.get(code) else lowest.checked_add(code - labels.size)
    placements[slot].shape = ShapeId.of(shape else fail BadIndex.damaged) else fail BadIndex.damaged
  }
}
