// What it means for a file to hold a model. index_writer.stet is proved to make such a file, and
// packed.stet to give that model's answers from it.
import crc
import ../file/catalog { Catalog, Run }
import ../file/index_file { entry_size, header_size, magic, trailer_size, version }
import ../file/patch { Patch, after_patch }
import ../file/record { Head, Totals, after_head, after_totals, are_labels, has_placements }
import ../model/shapes { Placement, Shape, ShapeId }
import ./unfolded { Model, Sort }

// One assembly's bytes, and what they spell. With a base it has `patch`, and otherwise `coded`.
pub spec data Record {
  bytes: List<u8>,
  head: Head,
  totals: Totals,
  coded: List<Placement>,
  patch: Patch,
}

pub spec fn Record.is_spelled(
  self,
  shape: ShapeId,
  label_count: Int,
  placements: [Placement],
) -> Bool {
  after_head(@bytes, shape, @head) is some(head_end)
    and are_labels(@totals.labels, label_count)
    and after_totals(@bytes, head_end, @totals) is some(end)
    and if @head.base is some(base) {
      label_count <= base < shape and after_patch(@bytes, end, @patch) is not none
    } else {
      has_placements(@bytes, end, @totals.labels, @coded, placements)
    }
}

// A model whose first shapes are the parts, one for each label. Each of the rest has a record.
pub spec data Book { model: Model, records: List<Record> }

pub spec fn Book.label_count(self) -> Int { @model.names.labels.size }

pub spec fn Book.record(self, shape: Int) -> Record {
  @records.get(shape - @label_count()) else Record {
    bytes: [],
    head: Head { base: none, parts: 0 },
    totals: Totals {},
    coded: [],
    patch: Patch {},
  }
}

// What the record's totals come to.
pub spec fn Book.stored(self, shape: Int, sort: Sort) -> Int {
  @record(shape).totals.sum(@model.names, sort)
}

pub spec fn Book.inside_base(self, base: ShapeId?, sort: Sort) -> Int {
  if base is some(shape) { @model.inside(shape, sort) } else { 0 }
}

// The totals are the unfolded counts, less those of the base if there is one.
pub spec fn Book.has_totals_at(self, shape: Int, sort: Sort) -> Bool {
  @stored(shape, sort) == @model.inside(shape, sort) - @inside_base(@record(shape).head.base, sort)
}

// Each placement is of one of the book's assemblies, or of a part that has a material.
pub spec fn Book.can_place(self, placements: [Placement]) -> Bool {
  every child in placements {
    child.shape < @model.shapes.size
      and (child.shape >= @label_count() or Sort.parts.has(@model.names, child.shape))
  }
}

pub spec fn Book.is_right_at(self, shape: ShapeId) -> Bool {
  opaque

  found = @record(shape)
  placements = @model.placements(shape)
  found.is_spelled(shape, @label_count(), placements)
    and @model.is_sound_at(shape)
    and @model.own(shape, :parts) == 0
    and @can_place(placements)
    and found.head.parts == @model.inside(shape, :parts)
    and (every sort: Sort { @has_totals_at(shape, sort) })
    and if found.head.base is some(base) {
      @record(base).head.base is none and found.patch.turns(@model.placements(base), placements)
    } else {
      true
    }
}

pub spec fn Book.is_right(self) -> Bool {
  @model.shapes.size == @label_count() + @records.size <= 1 << 56
    and (every label in 0..@label_count() {
      @model.label(label) == label and @model.placements(label).is_empty()
    })
    and every shape in @label_count()..@model.shapes.size { @is_right_at(shape) }
}

// Whether the runs give each assembly its label.
pub spec fn Book.has_runs(self, runs: [Run]) -> Bool {
  (if runs.last() is some(last) { last.end } else { @label_count() }) == @model.shapes.size
    and every at, run in runs {
      run.end <= @model.shapes.size
        and every shape in (if at == 0 { @label_count() } else { runs[at - 1].end })..run.end {
          @model.label(shape) == run.label
        }
    }
}

// One of a row of numbers that each take this many bytes.
pub spec fn item_at(bytes: [u8], width: Int, number: Int) -> Int {
  opaque

  at = number * width
  if 0 <= at <= at + width <= bytes.size { little_endian(bytes[at..at + width]) } else { -1 }
}

pub proof fn item_is_at(bytes: [u8], start: Int, width: Int, number: Int) {
  spec at = start + number * width

  require 0 <= start, 0 <= number, 0 <= width, at + width <= bytes.size

  claim item_at(bytes[start..], width, number) == little_endian(bytes[at..at + width])
}

// Where the directory says that the record with this number starts.
pub spec fn entry(file: [u8], directory_start: Size, number: Int) -> Int {
  if directory_start <= file.size {
    item_at(file[directory_start..], entry_size(directory_start), number)
  } else {
    -1
  }
}

pub spec fn Book.has_directory(self, file: [u8], directory_start: Size) -> Bool {
  every number, found in @records {
    0
        <= entry(file, directory_start, number)
        <= entry(file, directory_start, number + 1)
        <= directory_start
        <= file.size
      and file[entry(file, directory_start, number)..entry(file, directory_start, number + 1)]
        == found.bytes
  }
}

pub spec fn has_checksum(file: [u8]) -> Bool {
  file.size >= header_size + trailer_size
    and crc.crc32c_of(0, file[..file.size - 4]) == little_endian(file[file.size - 4..])
}

pub spec fn Book.is_in(self, file: [u8]) -> Bool {
  opaque

  claim if result {
    has_checksum(file) and file[..7] == magic.bytes and file[7] == version
  }

  if not has_checksum(file)
      or file[..7] != magic.bytes
      or file[7] != version
      or file.size > 1 << 48 {
    return false
  }

  catalog_end = file.size - trailer_size
  catalog_start = little_endian(file[catalog_end..catalog_end + 8])
  if not 0 <= catalog_start <= catalog_end { return false }
  Catalog { names, runs, directory_start } =
    Catalog.decode(file[catalog_start..catalog_end]) else return false
  @is_right()
    and names == @model.names
    and @has_runs(runs)
    and @has_directory(file, directory_start)
    and header_size <= directory_start
    and directory_start + (@records.size + 1) * entry_size(directory_start) == catalog_start
}

// A book, and the file that it's read from.
pub spec data Saved { book: Book, name: Text, file: List<u8> }

pub proof fn is_sound(book: Book) {
  require book.is_right()
  claim book.model.is_sound()
}

// Whether the record is right for a new assembly, in terms of the shapes that the book has so far.
pub spec fn Book.can_add(self, shape: Shape, found: Record) -> Bool {
  id = @model.shapes.size
  Shape { label, placements } = shape
  id < 1 << 56
    and found.is_spelled(id, @label_count(), placements)
    and label < @label_count()
    and not Sort.parts.has(@model.names, label)
    and @can_place(placements)
    and @model.count_in(placements, :everything) < Int.max_value()
    and found.head.parts == @model.count_in(placements, :parts)
    and (every sort: Sort {
      found.totals.sum(@model.names, sort)
        == @model.count_in(placements, sort) - @inside_base(found.head.base, sort)
    })
    and if found.head.base is some(base) {
      @record(base).head.base is none and found.patch.turns(@model.placements(base), placements)
    } else {
      true
    }
}

pub spec fn Book.adding(self, shape: Shape, found: Record) -> Book {
  Book { model: Model { ..@model, shapes: @model.shapes + [shape] }, records: @records + [found] }
}

pub proof fn grows(book: Book, shape: Shape, found: Record) {
  require book.is_right(), book.can_add(shape, found)
  claim book.adding(shape, found).is_right()

  later = book.adding(shape, found)
  prove every id in book.label_count()..book.model.shapes.size { later.is_right_at(id) } by {
    stays_right(book, later, id)
  }

  is_right_when_added(book, shape, found)
}

pub proof fn counts_stay(model: Model, later: Model, shape: Int) {
  require later.names == model.names,
    model.shapes.is_prefix_of(later.shapes),
    shape < model.shapes.size
  claim later.label(shape) == model.label(shape)
    and later.placements(shape) == model.placements(shape)
  claim every sort: Sort { later.count(shape, sort) == model.count(shape, sort) } by {
    unfolded.count_stays(model, later, shape, sort)
  }
}

proof fn stays_right(book: Book, later: Book, shape: ShapeId) {
  require later.model.names == book.model.names, book.model.shapes.is_prefix_of(later.model.shapes)
  require book.records.is_prefix_of(later.records),
    book.model.shapes.size == book.label_count() + book.records.size
  require book.label_count() <= shape < book.model.shapes.size, book.is_right_at(shape)
  claim later.is_right_at(shape)

  counts_stay(book.model, later.model, shape)

  prove every sort: Sort { later.has_totals_at(shape, sort) }
}

proof fn is_right_when_added(book: Book, shape: Shape, found: Record) {
  require book.is_right(), book.can_add(shape, found)
  claim book.adding(shape, found).is_right_at(book.model.shapes.size)

  (later, id) = (book.adding(shape, found), book.model.shapes.size)
  counts_when_added(book, shape, found)
  if found.head.base is some(base) { counts_stay(book.model, later.model, base) }

  prove every sort: Sort { later.has_totals_at(id, sort) }
}

pub proof fn counts_when_added(book: Book, shape: Shape, found: Record) {
  require book.can_place(shape.placements)

  spec later = book.adding(shape, found).model
  claim every sort: Sort {
    later.inside(book.model.shapes.size, sort) == book.model.count_in(shape.placements, sort)
  } by {
    unfolded.count_adds_up(later, book.model.shapes.size, sort)
    prove every child in shape.placements {
      later.count(child.shape, sort) == book.model.count(child.shape, sort)
    } by {
      unfolded.count_stays(book.model, later, child.shape, sort)
    }
  }
}

// A count is the shape's own, and what's stored for it and its base. No part of that sum overflows.
pub spec fn adds_up(book: Book, shape: ShapeId, sort: Sort) -> Bool {
  count = book.model.count(shape, sort)
  own = book.model.own(shape, sort)
  if not 0 <= count <= Int.max_value() { return false }
  if shape < book.label_count() { return count == own }
  base = book.record(shape).head.base else return count == own + book.stored(shape, sort)
  0 <= book.stored(base, sort) <= Int.max_value()
    and count == own + book.stored(shape, sort) + book.stored(base, sort)
}

pub proof fn totals_add_up(book: Book, shape: ShapeId) {
  require book.is_right(), shape < book.model.shapes.size
  claim if shape >= book.label_count() and book.record(shape).head.base is some(base) {
    book.record(base).head.base is none
  }

  claim every sort: Sort { adds_up(book, shape, sort) } by {
    unfolded.count_is_bounded(book.model, shape, sort)
    if shape >= book.label_count() {
      unfold book.is_right_at(shape)
      prove book.has_totals_at(shape, sort)
      if book.record(shape).head.base is some(base) {
        unfold book.is_right_at(base)
        unfolded.count_is_bounded(book.model, base, sort)
      }
    }
  }
}
