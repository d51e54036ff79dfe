// Reads single records from an index file whose checksum is right. It may still be forged, so each
// record is checked as it's read.
import io
import ../model/names { KindId, Names, Selection }
import ../model/shapes { Count, LabelId, Placement, ShapeId, Total }
import ../spec/saved as layout { Book, Saved, totals_add_up }
import ../spec/sums
import ../spec/unfolded { Sort, sort_of }
import ./bad_index { BadIndex }
import ./bits { Reader }
import ./catalog { Catalog, Run }
import ./index { Index, are_inside }
import ./index_file { entry_size, header_size, trailer_size }
import ./patch { Patch }
import ./record { Head, Totals }
import ./source { Source }

data BaseTotal { base: ShapeId, kind: KindId, total: Int }

pub type Packed {
  source: Source,
  directory_start: Size,
  pub readonly label_count: Size,
  runs: List<Run>,
  scratch: Totals = Totals {},
  last_base: BaseTotal? = none,  // Siblings often share a base.
}
  claim not @runs.is_empty() and every run in @runs { run.label < @label_count < run.end }
  claim @directory_start
      + (@runs[@runs.size - 1].end - @label_count + 1) * entry_size(@directory_start)
    <= @source.size

// Whether this is open on the file that has the book, and all that it has kept is from there.
pub spec fn Packed.holds(self, saved: Saved) -> Bool {
  @source.shows(saved.name, saved.file)
    and has_layout(saved, @label_count, @runs, @directory_start)
    and if @last_base is some(last) {
      last.total == saved.book.stored(last.base, :kind(last.kind))
    } else {
      true
    }
}

spec fn has_layout(saved: Saved, label_count: Size, runs: [Run], directory_start: Size) -> Bool {
  opaque

  claim if result {
    saved.book.is_right()
      and label_count == saved.book.label_count()
      and runs.last()?.end == saved.book.model.shapes.size
  }

  saved.book.is_right()
    and label_count == saved.book.label_count()
    and not runs.is_empty()
    and saved.book.has_runs(runs)
    and saved.book.has_directory(saved.file, directory_start)
}

pub spec fn Packed.keeps_layout(self, earlier: Packed) -> Bool {
  @label_count == earlier.label_count and @runs == earlier.runs
}

pub fn Packed.open(take file: Source) -> Index fails BadIndex | io.Error {
  proved require file.size >= trailer_size
  claim never panics
  claim every saved: Saved {
    if (old file).shows(saved.name, saved.file)
        and saved.book.is_in(saved.file)
        and io.holds(saved.name, saved.file) {
      not fails BadIndex and if succeeds { result.holds(saved) }
    }
  }

  var source = file
  catalog_end = source.size - trailer_size
  source.fetch(catalog_end, source.size)
  trailer = source.bytes(catalog_end, source.size)
  catalog_start = Size.of(trailer[..8].load_le64_padded()) else fail BadIndex.damaged
  if catalog_start > catalog_end { fail BadIndex.damaged }
  source.fetch(catalog_start, catalog_end)
  Catalog { names, runs, directory_start } =
    Catalog.decode(source.bytes(catalog_start, catalog_end)) else fail BadIndex.damaged

  label_count = names.labels.size
  entries = runs[runs.size - 1].end - label_count + 1
  if directory_start < header_size
      or directory_start + entries * entry_size(directory_start) != catalog_start {
    fail BadIndex.damaged
  }

  Index.of_packed(names, Packed { source, directory_start, label_count, runs })
}

pub fn Packed.root(self) -> ShapeId { @runs[@runs.size - 1].end - 1 }
pub fn Packed.assembly_count(self) -> Int { @root() + 1 - @label_count }
pub inline fn Packed.is_part(self, shape: ShapeId) -> Bool { shape < @label_count }

pub inline fn Packed.label_id(self, shape: ShapeId) -> LabelId {
  proved require shape <= @root()
  claim never panics
  claim result < @label_count
  claim every saved: Saved {
    if @holds(saved) { result == saved.book.model.label(shape) }
  }

  if @is_part(shape) { shape } else { @runs[@runs.partition_point(run => run.end <= shape)].label }
}

// Fetches an assembly's record, and returns where that starts and ends.
fn Packed.seek(edit self, shape: ShapeId) -> (Size, Size) fails BadIndex | io.Error {
  proved require @label_count <= shape <= @root()
  claim never panics
  claim @keeps_layout(old self)
  claim if succeeds { @source.is_ready(result.0, result.1) }
  claim every saved: Saved {
    if (old self).holds(saved) and io.holds(saved.name, saved.file) {
      @holds(saved)
        and not fails BadIndex
        and if succeeds {
          saved.file[result.0..result.1] == saved.book.record(shape).bytes
        }
    }
  }

  (start, end) = @look_up(shape)
  @source.fetch(start, end)
  (start, end)
}

inline fn Packed.look_up(edit self, shape: ShapeId) -> (Size, Size) fails BadIndex | io.Error {
  proved require @label_count <= shape <= @root()
  claim never panics
  claim @keeps_layout(old self)
  claim if succeeds { result.0 <= result.1 <= @source.size }
  claim every saved: Saved {
    if (old self).holds(saved) and io.holds(saved.name, saved.file) {
      @holds(saved)
        and not fails BadIndex
        and if succeeds {
          saved.file[result.0..result.1] == saved.book.record(shape).bytes
        }
    }
  } by {
    unfold has_layout(saved, @label_count, @runs, @directory_start)
    if (old self).holds(saved) {
      layout.item_is_at(
        saved.file,
        @directory_start,
        entry_size(@directory_start),
        shape - @label_count,
      )
      layout.item_is_at(
        saved.file,
        @directory_start,
        entry_size(@directory_start),
        shape - @label_count + 1,
      )
    }
  }

  width = entry_size(@directory_start)
  at = @directory_start + (shape - @label_count) * width
  @source.fetch(at, at + 2 * width)
  entries = @source.bytes(at, at + 2 * width)
  prove every saved: Saved {
    if @source.shows(saved.name, saved.file) {
      entries[..width] == saved.file[at..at + width]
        and entries[width..] == saved.file[at + width..at + 2 * width]
    }
  }

  (start, end) = (entries[..width].load_le64_padded(), entries[width..].load_le64_padded())
  if not start <= end <= u64(@directory_start) { fail BadIndex.damaged }
  (Int(start), Int(end))
}

pub fn Packed.placements(edit self, names: Names, shape: ShapeId) -> List<Placement>
    fails BadIndex | io.Error {
  require shape <= @root()
  proved require names.labels.size == @label_count
  claim never panics
  claim @keeps_layout(old self)

  // Whatever the file holds, no walk down it goes on forever.
  claim if succeeds { are_inside(result, shape) }
  claim every saved: Saved {
    if (old self).holds(saved)
        and names == saved.book.model.names
        and io.holds(saved.name, saved.file) {
      @holds(saved)
        and not fails BadIndex
        and if succeeds { result == saved.book.model.placements(shape) }
    }
  } by {
    if shape >= @label_count and (old self).holds(saved) { can_be_placed_in(saved.book, shape) }
  }

  if @is_part(shape) { return [] }
  placements = @unpack(shape)
  if not can_be_placed(placements, names, shape) { fail BadIndex.damaged }
  placements
}

spec fn are_placeable(placements: [Placement], names: Names, shape: Int) -> Bool {
  are_inside(placements, shape) and every child in placements {
    child.shape >= names.labels.size or Sort.parts.has(names, child.shape)
  }
}

inline fn can_be_placed(placements: [Placement], names: Names, shape: ShapeId) -> Bool {
  claim never panics
  claim result == are_placeable(placements, names, shape)

  var items = 1
  for child in placements {
    if child.shape >= shape { return false }  // This rules out a cycle.
    if child.shape < names.labels.size and not names.is_selected(child.shape, :parts) {
      return false
    }

    items = items.checked_add(child.copies) else return false
  }

  true
}

proof fn can_be_placed_in(book: Book, shape: ShapeId) {
  require book.is_right(), book.label_count() <= shape < book.model.shapes.size
  claim are_placeable(book.model.placements(shape), book.model.names, shape)

  unfolded.copies_fit(book.model, shape)
}

// What follows a record's totals.
type Body = whole(List<Placement>) | patched(base: ShapeId, patch: Patch)

fn Packed.unpack(edit self, shape: ShapeId) -> List<Placement> fails BadIndex | io.Error {
  proved require @label_count <= shape <= @root()
  claim never panics
  claim @keeps_layout(old self)
  claim every saved: Saved {
    if (old self).holds(saved) and io.holds(saved.name, saved.file) {
      @holds(saved)
        and not fails BadIndex
        and if succeeds { result == saved.book.model.placements(shape) }
    }
  } by {
    unfold saved.book.is_right_at(shape)
  }

  match take @read_body(shape) {
    :whole(placements) => placements
    :patched(base, patch) => {
      :whole(placements) = @read_body(base) else fail BadIndex.damaged
      patch.applied_to(placements) else fail BadIndex.damaged
    }
  }
}

spec fn Body.is_of(self, book: Book, shape: ShapeId) -> Bool {
  match self {
    :whole(placements) =>
      book.record(shape).head.base is none and placements == book.model.placements(shape)
    :patched(base, patch) =>
      book.record(shape).head.base == base and patch == book.record(shape).patch
  }
}

fn Packed.read_body(edit self, shape: ShapeId) -> Body fails BadIndex | io.Error {
  proved require @label_count <= shape <= @root()
  claim never panics
  claim @keeps_layout(old self)
  claim if succeeds and result is :patched(base, _) { @label_count <= base < shape }
  claim every saved: Saved {
    if (old self).holds(saved) and io.holds(saved.name, saved.file) {
      @holds(saved) and not fails BadIndex and if succeeds { result.is_of(saved.book, shape) }
    }
  } by {
    unfold saved.book.is_right_at(shape)
  }

  (start, end) = @seek(shape)
  var input = Reader(@source.bytes(start, end))
  head = Head.read(edit input, shape, @label_count)
  @scratch.read(edit input, @label_count)
  prove every saved: Saved {
    if (old self).holds(saved) and io.holds(saved.name, saved.file) {
      head == saved.book.record(shape).head and @scratch == saved.book.record(shape).totals
    }
  } by {
    unfold saved.book.is_right_at(shape)
  }

  base = head.base else return :whole(record.read_placements(edit input, @scratch))
  :patched(base, Patch.read(edit input))
}

// Adds a record's totals to the counts, and returns its base.
fn Packed.add_totals(edit self, names: Names, shape: ShapeId, edit counts: [Int]) -> ShapeId?
    fails BadIndex | io.Error {
  proved require @label_count <= shape <= @root()
    and counts.size == names.labels.size == @label_count
  claim never panics
  claim @keeps_layout(old self)
  claim if succeeds and result is some(base) { @label_count <= base < shape }
  claim every saved: Saved {
    if (old self).holds(saved)
        and names == saved.book.model.names
        and io.holds(saved.name, saved.file)
        and has_room(old counts, saved.book, shape) {
      @holds(saved)
        and not fails BadIndex
        and if succeeds {
          result == saved.book.record(shape).head.base
            and has_added(counts, old counts, saved.book, shape)
        }
    }
  } by {
    unfold saved.book.is_right_at(shape)
  }

  (start, end) = @seek(shape)
  var input = Reader(@source.bytes(start, end))
  head = Head.read(edit input, shape, @label_count)
  @scratch.read(edit input, @label_count)
  @scratch.add_to(edit counts, names)
  head.base
}

spec fn has_room(counts: [Int], book: Book, shape: ShapeId) -> Bool {
  opaque

  every sort: Sort {
    Int.min_value()
      <= sums.total(counts, book.model.names, sort) + book.stored(shape, sort)
      <= Int.max_value()
  }
}

spec fn has_added(counts: [Int], before: [Int], book: Book, shape: ShapeId) -> Bool {
  opaque

  every sort: Sort {
    sums.total(counts, book.model.names, sort)
      == sums.total(before, book.model.names, sort) + book.stored(shape, sort)
  }
}

// Returns how many items in the shape have each label.
inline fn Packed.counts(edit self, names: Names, shape: ShapeId) -> List<Int>
    fails BadIndex | io.Error {
  require shape <= @root()
  proved require names.labels.size == @label_count
  claim never panics
  claim @keeps_layout(old self)
  claim if succeeds { result.size == @label_count }
  claim every saved: Saved {
    if (old self).holds(saved)
        and names == saved.book.model.names
        and io.holds(saved.name, saved.file) {
      @holds(saved) and not fails BadIndex and if succeeds { are_counts(result, saved.book, shape) }
    }
  }

  var counts = just_one(@label_id(shape), names)
  spec own = counts
  prove every saved: Saved {
    if @holds(saved) and names == saved.book.model.names { starts_well(own, saved.book, shape) }
  } by {
    own_count_starts(own, saved.book, shape)
  }

  if @is_part(shape) { return counts }
  base = @add_totals(names, shape, edit counts) else return counts
  if @add_totals(names, base, edit counts) is not none { fail BadIndex.damaged }
  counts
}

inline fn just_one(label: LabelId, names: Names) -> List<Int> {
  proved require label < names.labels.size
  claim never panics
  claim result.size == names.labels.size
  claim every sort: Sort {
    sums.total(result, names, sort) == sort.share(names, label, 1)
  }

  var counts = List.filled(names.labels.size, 0)
  spec zeros = counts
  counts[label] = 1
  proof sums.total_of_zeros(zeros, names)
  counts
}

spec fn are_counts(counts: [Int], book: Book, shape: ShapeId) -> Bool {
  opaque

  every sort: Sort {
    sums.total(counts, book.model.names, sort) == book.model.count(shape, sort)
  }
}

// Whether adding the shape's stored totals, and then its base's, gives its counts.
spec fn starts_well(own: [Int], book: Book, shape: ShapeId) -> Bool {
  if shape < book.label_count() { return are_counts(own, book, shape) }
  has_room(own, book, shape) and every next: List<Int> {
    if has_added(next, own, book, shape) {
      if book.record(shape).head.base is some(base) {
        book.record(base).head.base is none
          and has_room(next, book, base)
          and every last: List<Int> {
            if has_added(last, next, book, base) { are_counts(last, book, shape) }
          }
      } else {
        are_counts(next, book, shape)
      }
    }
  }
}

proof fn own_count_starts(own: [Int], book: Book, shape: ShapeId) {
  require book.is_right(), shape < book.model.shapes.size
  require every sort: Sort {
    sums.total(own, book.model.names, sort) == book.model.own(shape, sort)
  }

  claim starts_well(own, book, shape)

  totals_add_up(book, shape)
}

pub fn Packed.totals(edit self, names: Names, shape: ShapeId) -> List<Total>
    fails BadIndex | io.Error {
  require shape <= @root()
  proved require names.labels.size == @label_count
  claim never panics
  claim @keeps_layout(old self)
  claim if succeeds {
    every total in result { total.label < @label_count }
  }

  claim every saved: Saved {
    if (old self).holds(saved)
        and names == saved.book.model.names
        and io.holds(saved.name, saved.file) {
      @holds(saved)
        and not fails BadIndex
        and if succeeds { saved.book.model.has_totals(shape, result) }
    }
  }

  totals_from(@counts(names, shape), names)
}

// Leaves out the counts that are 0.
inline fn totals_from(counts: [Int], names: Names) -> List<Total> {
  proved require counts.size == names.labels.size
  claim never panics
  claim if every sort: Sort { sums.total(counts, names, sort) >= 0 } { succeeds }
  claim if succeeds {
    every total in result { total.label < counts.size }
  }

  claim if succeeds {
    every sort: Sort { sort.sum(names, result) == sums.total(counts, names, sort) }
  }

  var totals = List<Total>()
  totals.reserve_exact(counts.count(count => count != 0))
  for label, count in counts {
    invariant every sort: Sort {
      sort.sum(names, totals)
        == range_list(0, label).sum(done => sort.share(names, done, counts.get(done) else 0))
    }

    proof sums.total_of_label(counts, names, label)
    if count < 0 { fail BadIndex.damaged }
    if count > 0 { totals.push(Total { label, count }) }
  }

  totals
}

pub fn Packed.weight(edit self, names: Names, shape: ShapeId, selection: Selection) -> Count
    fails BadIndex | io.Error {
  require shape <= @root()
  proved require names.labels.size == @label_count and names.is_in_order_of_kind()
  claim never panics
  claim @keeps_layout(old self)
  claim every saved: Saved {
    if (old self).holds(saved)
        and names == saved.book.model.names
        and io.holds(saved.name, saved.file) {
      @holds(saved)
        and not fails BadIndex
        and if succeeds { result == saved.book.model.count(shape, sort_of(selection)) }
    }
  } by {
    if (old self).holds(saved) {
      totals_add_up(saved.book, shape)
      unfold saved.book.is_right_at(shape)
    }
  }

  own = Int(names.is_selected(@label_id(shape), selection))
  if @is_part(shape) { return own }
  (stored, base) = @read_weight(names, shape, selection)
  var total = stored + own
  if selection is :kind(kind) and base is some(other) { total += @base_total(names, other, kind) }
  Count.of(total) else fail BadIndex.damaged
}

// Returns what a record has for the selection, and its base. Only a kind's total is a difference.
fn Packed.read_weight(
  edit self,
  names: Names,
  shape: ShapeId,
  selection: Selection,
) -> (i128, ShapeId?) fails BadIndex | io.Error {
  proved require @label_count <= shape <= @root()
    and names.labels.size == @label_count
    and names.is_in_order_of_kind()
  claim never panics
  claim @keeps_layout(old self)
  claim if succeeds { -(1 << 120) <= result.0 <= 1 << 120 }
  claim if succeeds and result.1 is some(base) { @label_count <= base < shape }
  claim every saved: Saved {
    if (old self).holds(saved)
        and names == saved.book.model.names
        and io.holds(saved.name, saved.file) {
      @holds(saved)
        and not fails BadIndex
        and if succeeds {
          result.1 == saved.book.record(shape).head.base
            and result.0
              == if selection is :kind(kind) {
                saved.book.stored(shape, :kind(kind))
              } else {
                saved.book.record(shape).head.parts
              }
        }
    }
  } by {
    unfold saved.book.is_right_at(shape)
  }

  (start, end) = @seek(shape)
  var input = Reader(@source.bytes(start, end))
  head = Head.read(edit input, shape, @label_count)
  :kind(kind) = selection else return (head.parts, head.base)
  (@scratch.read_kind(edit input, names, kind), head.base)
}

fn Packed.base_total(edit self, names: Names, base: ShapeId, kind: KindId) -> Int
    fails BadIndex | io.Error {
  proved require @label_count <= base <= @root()
    and names.labels.size == @label_count
    and names.is_in_order_of_kind()
  claim never panics
  claim @keeps_layout(old self)
  claim every saved: Saved {
    if (old self).holds(saved)
        and names == saved.book.model.names
        and saved.book.record(base).head.base is none
        and io.holds(saved.name, saved.file) {
      @holds(saved)
        and not fails BadIndex
        and if succeeds { result == saved.book.stored(base, :kind(kind)) }
    }
  } by {
    if (old self).holds(saved) { totals_add_up(saved.book, base) }
  }

  if @last_base is some(last) and last.base == base and last.kind == kind { return last.total }
  (stored, none) = @read_weight(names, base, :kind(kind)) else fail BadIndex.damaged
  total = Int.of(stored) else fail BadIndex.damaged
  @last_base = BaseTotal { base, kind, total }
  total
}
