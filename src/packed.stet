// Reads single records from an index file whose checksum is right. It may still be forged, so each
// record is checked as it's read.
import ./bad_index { BadIndex, add_counts }
import ./bits { Reader }
import ./catalog { Catalog, Run }
import ./index { Index }
import ./index_file { entry_size, header_size, trailer_size }
import ./names { KindId, Names, Selection }
import ./patch { Patch }
import ./ranking { Count }
import ./record { Head, Totals }
import ./shapes { LabelId, Placement, ShapeId, Total }
import ./source { Source }

data BaseTotal { base: ShapeId, kind: KindId, total: Int }

pub type Packed {
  source: Source,
  directory_start: Size,
  label_count: Size,
  runs: List<Run>,
  scratch: Totals = Totals {},
  last_base: BaseTotal? = none,  // Siblings often share a base.
}

pub fn Packed.open(take file: Source) -> Index {
  var source = file
  catalog_end = source.size - trailer_size
  source.fetch(catalog_end, source.size)
  trailer = source.bytes(catalog_end, source.size)
  catalog_start = Size.of(trailer.load_le64(0)) else fail BadIndex.damaged
  if catalog_start > catalog_end { fail BadIndex.damaged }
  source.fetch(catalog_start, catalog_end)
  Catalog { names, runs, directory_start } =
    Catalog.decode(source.bytes(catalog_start, catalog_end))

  label_count = names.labels.size
  entries = runs[runs.size - 1].end - label_count + 1
  if directory_start < header_size
      or directory_start + entries * entry_size(directory_start) != catalog_start {
    fail BadIndex.damaged
  }

  Index.of_packed(names, Packed { source, directory_start, label_count, runs })
}

pub fn Packed.root(self) -> ShapeId { @runs[@runs.size - 1].end - 1 }
pub fn Packed.assembly_count(self) -> Int { @root() + 1 - @label_count }
pub inline fn Packed.is_part(self, shape: ShapeId) -> Bool { shape < @label_count }

pub inline fn Packed.label_id(self, shape: ShapeId) -> LabelId {
  if @is_part(shape) { shape } else { @runs[@runs.partition_point(run => run.end <= shape)].label }
}

// Fetches an assembly's record, and returns where that starts and ends.
fn Packed.seek(edit self, shape: ShapeId) -> (Size, Size) {
  width = entry_size(@directory_start)
  at = @directory_start + (shape - @label_count) * width
  @source.fetch(at, at + 2 * width)
  start = @source.bytes(at, at + width).load_le64_padded()
  end = @source.bytes(at + width, at + 2 * width).load_le64_padded()
  if not start <= end <= u64(@directory_start) { fail BadIndex.damaged }
  @source.fetch(Int(start), Int(end))
  (Int(start), Int(end))
}

pub fn Packed.placements(edit self, names: Names, shape: ShapeId) -> List<Placement> {
  if @is_part(shape) { return [] }
  placements = @unpack(shape, is_base: false)
  var items = 1
  for child in placements {
    if child.shape >= shape { fail BadIndex.damaged }  // This rules out a cycle.
    if @is_part(child.shape) and not names.is_selected(child.shape, :parts) {
      fail BadIndex.damaged
    }

    items = add_counts(items, child.copies)
  }

  placements
}

fn Packed.unpack(edit self, shape: ShapeId, is_base: Bool) -> List<Placement> {
  (start, end) = @seek(shape)
  var input = Reader(@source.bytes(start, end))
  head = Head.read(edit input, shape, @label_count)
  @scratch.read(edit input, @label_count)
  base = head.base else return record.read_placements(edit input, @scratch)
  if is_base { fail BadIndex.damaged }
  patch = Patch.read(edit input)
  patch.applied_to(@unpack(base, is_base: true)) else fail BadIndex.damaged
}

// Reads the totals that a record has into `scratch`, and returns its base.
fn Packed.read_totals(edit self, shape: ShapeId) -> ShapeId? {
  (start, end) = @seek(shape)
  var input = Reader(@source.bytes(start, end))
  head = Head.read(edit input, shape, @label_count)
  @scratch.read(edit input, @label_count)
  head.base
}

pub fn Packed.totals(edit self, shape: ShapeId) -> List<Total> {
  var counts = List.filled(@label_count, 0), totals = List<Total>()
  counts[@label_id(shape)] = 1
  if not @is_part(shape) {
    base = @read_totals(shape)
    @scratch.add_to(edit counts)
    if base is some(other) {
      if @read_totals(other) is not none { fail BadIndex.damaged }
      @scratch.add_to(edit counts)
    }
  }

  totals.reserve_exact(counts.count(count => count != 0))
  for label, count in counts {
    if count < 0 { fail BadIndex.damaged }
    if count > 0 { totals.push(Total { label, count }) }
  }

  totals
}

pub fn Packed.weight(edit self, names: Names, shape: ShapeId, selection: Selection) -> Count {
  own = Int(names.is_selected(@label_id(shape), selection))
  if @is_part(shape) { return own }
  Count.of(add_counts(own, @weight_inside(names, shape, selection))) else fail BadIndex.damaged
}

fn Packed.weight_inside(edit self, names: Names, shape: ShapeId, selection: Selection) -> Int {
  (start, end) = @seek(shape)
  var input = Reader(@source.bytes(start, end))
  head = Head.read(edit input, shape, @label_count)
  :kind(kind) = selection else return head.parts
  total = total_of_kind(edit input, edit @scratch, names, kind)
  base = head.base else return total
  add_counts(total, @base_total(names, base, kind))
}

fn Packed.base_total(edit self, names: Names, base: ShapeId, kind: KindId) -> Int {
  if @last_base is some(last) and last.base == base and last.kind == kind { return last.total }
  (start, end) = @seek(base)
  var input = Reader(@source.bytes(start, end))
  if Head.read(edit input, base, @label_count).base is not none { fail BadIndex.damaged }
  total = total_of_kind(edit input, edit @scratch, names, kind)
  @last_base = BaseTotal { base, kind, total }
  total
}

// The labels are in order of kind, so the counts of later kinds needn't be unpacked.
fn total_of_kind(edit input: Reader, edit totals: Totals, names: Names, kind: KindId) -> Int {
  totals.read_labels(edit input, names.labels.size)
  first = totals.labels.partition_point(label => names.labels[label].kind < kind)
  end = totals.labels.partition_point(label => names.labels[label].kind <= kind)
  totals.read_counts(edit input, if first < end { end } else { 0 })
  var total = 0
  for at in first..end { total = add_counts(total, totals.counts[at]) }
  total
}
