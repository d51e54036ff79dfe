// The start of an index file, with the records that have been written so far.
import ../model/names { Names }
import ../model/shapes { LabelId, Placement, Shape, ShapeId }
import ../spec/saved { Book, Record }
import ../spec/unfolded { Model }
import ./bits { Reader }
import ./catalog { Run }
import ./index_file { magic, version }
import ./record { Head, Totals }

// An assembly that has been written. Its totals are read back from the file when they're needed.
// `items` and `parts` count what's in it.
pub data Written { start: Size, end: Size, label: LabelId, items: Int, parts: Int, base: ShapeId? }

pub type Ledger {
  pub readonly names: Names,
  pub readonly file: List<u8>,
  pub readonly written: List<Written> = [],
  pub readonly runs: List<Run> = [],
  pub readonly book: ProofOnly<Book>,
}
  claim @book.is_right() and @book.model.names == @names and @book.has_runs(@runs)
  claim @file.size >= 8 and @file[..7] == magic.bytes and @file[7] == version
  claim @written.size == @book.records.size and (@written.last()?.end else 8) == @file.size
  claim every number, entry in @written {
    entry.start == (if number == 0 { 8 } else { @written[number - 1].end })
      and entry.start <= entry.end <= @file.size
      and @file[entry.start..entry.end] == @book.records[number].bytes
  }

  claim every number, entry in @written { entry.describes(@book, @names.labels.size + number) }

pub spec fn Written.describes(self, book: Book, shape: Int) -> Bool {
  @label == book.model.label(shape)
    and @items == book.model.inside(shape, :everything)
    and @parts == book.model.inside(shape, :parts)
    and @base == book.record(shape).head.base
}

// The shapes that a model has before its first assembly, which are a part for each label.
pub spec fn parts_of(label_count: Size) -> [Shape] {
  opaque

  claim result.size == label_count
  claim every label, shape in result { shape.label == label and shape.placements.is_empty() }

  range_list(0, label_count).map(label => Shape { label: Size.of(label) else 0 })
}

pub fn Ledger.new(take names: Names) -> Ledger {
  claim result.names == old names and result.book.model.shapes == parts_of((old names).labels.size)

  book: ProofOnly<Book> =
    proof_only(Book { model: Model { names, shapes: parts_of(names.labels.size) }, records: [] })
  Ledger { names, file: concat([magic, [version]]), book }
}

pub inline fn Ledger.label_count(self) -> Size { @names.labels.size }
pub inline fn Ledger.next_id(self) -> ShapeId { @label_count() + @written.size }

// What some placements hold. `assemblies` is how many of them aren't of parts.
pub data Measure { items: Int = 0, parts: Int = 0, assemblies: Size = 0 }

pub spec fn Measure.is_of(self, book: Book, placements: [Placement]) -> Bool {
  book.can_place(placements)
    and @items == book.model.count_in(placements, :everything)
    and @parts == book.model.count_in(placements, :parts)
}

pub fn Ledger.measure(self, placements: [Placement]) -> Measure {
  claim result.is_of(@book, placements)

  var measure = Measure {}
  for child in placements {
    var items = 1, parts = 1
    if child.shape >= @label_count() {
      entry = @written[child.shape - @label_count()]
      (items, parts) = (entry.items + 1, entry.parts)
      measure.assemblies += 1
      proof unfold @book.is_right_at(child.shape)
    } else {
      if not @names.is_selected(child.shape, :parts) { panic("a part has a material") }
      proof unfold @book.model.count(child.shape, :everything)
    }

    measure.items += child.copies * items
    measure.parts += child.copies * parts
  }

  measure
}

// Reads a record's totals, and returns a reader of the rest.
pub fn Ledger.read_totals(self, shape: ShapeId, edit totals: Totals) -> Reader {
  proved require @label_count() <= shape < @book.model.shapes.size
  claim never panics
  claim totals == @book.record(shape).totals
  claim @book.record(shape).head.base is not none
    or record.has_placements(
      result.bytes,
      result.position,
      totals.labels,
      @book.record(shape).coded,
      @book.model.placements(shape),
    )

  proof unfold @book.is_right_at(shape)
  entry = @written[shape - @label_count()]
  var input = Reader(@file[entry.start..entry.end])
  {
    _ = Head.read(edit input, shape, @label_count())
    totals.read(edit input, @label_count())
  } catch _ {
    panic("a record reads back")
  }

  input
}

pub fn Ledger.unpack(self, base: ShapeId) -> List<Placement> {
  proved require @label_count() <= base < @book.model.shapes.size
    and @book.record(base).head.base is none
  claim never panics
  claim result == @book.model.placements(base)

  var totals = Totals {}
  var input = @read_totals(base, edit totals)
  record.read_placements(edit input, totals) catch _ { panic("a record reads back") }
}

pub fn Ledger.append(
  edit self,
  bytes: [u8],
  label: LabelId,
  head: Head,
  items: Int,
  shape: ProofOnly<Shape>,
  found: ProofOnly<Record>,
) {
  proved require @book.can_add(shape, found)
    and items == @book.model.count_in(shape.placements, :everything)
  proved require label == shape.label and bytes == found.bytes and head == found.head
  claim @book == (old @book).adding(shape, found) and @names == old @names

  (id, start) = (@next_id(), @file.size)
  @file.extend(bytes)
  @written.push(Written {
    start,
    end: @file.size,
    label,
    items,
    parts: head.parts,
    base: head.base,
  })

  if @runs.last()?.label == label { @runs.pop() }
  @runs.push(Run { label, end: id + 1 })
  @book = proof_only(@book.adding(shape, found))

  proof saved.grows(old @book, shape, found)
  proof saved.counts_when_added(old @book, shape, found)
  prove every entry in old @written {
    @file[entry.start..entry.end] == (old @file)[entry.start..entry.end]
  }

  prove @file[start..@file.size] == bytes
  prove every number, entry in old @written { entry.describes(@book, @label_count() + number) } by {
    saved.counts_stay((old @book).model, @book.model, @label_count() + number)
  }
}
