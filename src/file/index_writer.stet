// Writes an index file, one assembly at a time, and works out their totals as it goes.
import crc
import ../model/names { Names }
import ../model/shapes { LabelId, Placement, Shape, ShapeId }
import ../spec/saved { Book, Record, entry, item_at }
import ../spec/unfolded { Model, Sort }
import ./bases { Bases, Sketch, Variation }
import ./bits { Writer }
import ./catalog { Catalog }
import ./index_file { entry_size }
import ./ledger { Ledger, Written, parts_of }
import ./patch { Patch }
import ./record { Head }
import ./tally { Tally }

pub type IndexWriter {
  pub readonly ledger: Ledger,
  tally: Tally,
  places: List<Size>,
  bases: Bases = Bases(),
}
  claim @places.size == @ledger.label_count() and @tally.is_clear(@ledger.label_count())
  claim every base, placements in @bases.offered { is_base(@ledger.book, base, placements) }

spec fn is_base(book: Book, base: ShapeId, placements: [Placement]) -> Bool {
  book.label_count() <= base < book.model.shapes.size
    and book.record(base).head.base is none
    and book.model.placements(base) == placements
}

pub spec fn IndexWriter.model(self) -> Model { @ledger.book.model }

pub fn IndexWriter.new(take names: Names) -> IndexWriter {
  claim result.model() == Model { names: old names, shapes: parts_of((old names).labels.size) }

  size = names.labels.size
  IndexWriter { ledger: Ledger(names), tally: Tally(size), places: List.filled(size, 0) }
}

// Returns the assembly's id. What it places has to be in the file already, or be a part, whose id
// is its label's. Its placements are in the order of numbering. The root is the last to be added.
pub fn IndexWriter.add(edit self, label: LabelId, take placements: List<Placement>) -> ShapeId {
  claim result == (old self).model().shapes.size and @model().names == (old self).model().names
  claim @model().shapes == (old self).model().shapes + [Shape { label, placements: old placements }]

  id = @ledger.next_id()
  shape: ProofOnly<Shape> = proof_only(Shape { label, placements })
  measure = @ledger.measure(placements)
  if @ledger.names.is_selected(label, :parts) { panic("an assembly has no material") }
  if id >= 1 << 56 or measure.items == Int.max_value() { panic("a fold counts all its items") }

  sketch = Sketch.of(placements)
  variation =
    @bases.find_variation(placements, measure.assemblies, sketch, base => @ledger.unpack(base))
  if variation is none { @bases.offer(id, placements, sketch) }
  head = Head { base: variation?.base, parts: measure.parts }
  Draft { bytes, record } = if variation is some(found) {
    patched(@ledger, edit @tally, head, found, shape)
  } else {
    whole(@ledger, edit @tally, edit @places, head, placements, shape)
  }

  @ledger.append(bytes, label, head, measure.items, shape, record)
  id
}

// A record that's ready to be appended.
data Draft { bytes: List<u8>, record: ProofOnly<Record> }

spec fn Draft.is_for(self, book: Book, head: Head, shape: Shape) -> Bool {
  @record.bytes == @bytes and @record.head == head and book.can_add(shape, @record)
}

spec fn is_measured(book: Book, head: Head, shape: Shape) -> Bool {
  book.model.shapes.size < 1 << 56
    and shape.label < book.label_count()
    and not Sort.parts.has(book.model.names, shape.label)
    and book.can_place(shape.placements)
    and book.model.count_in(shape.placements, :everything) < Int.max_value()
    and head.parts == book.model.count_in(shape.placements, :parts)
}

fn whole(
  ledger: Ledger,
  edit tally: Tally,
  edit places: [Size],
  head: Head,
  take placements: List<Placement>,
  shape: ProofOnly<Shape>,
) -> Draft {
  proved require places.size == ledger.label_count() and tally.is_clear(ledger.label_count())
  proved require is_measured(ledger.book, head, shape)
    and head.base is none
    and placements == shape.placements
  claim tally.is_clear(ledger.label_count()) and result.is_for(ledger.book, head, shape)

  totals = tally.difference(ledger, placements, [])
  prove every child in placements {
    child.shape >= places.size or totals.labels.has(child.shape)
  } by {
    if child.shape < places.size {
      record.sum_has_label(totals, ledger.names, child.shape)
      unfolded.part_is_counted(ledger.book.model, placements, child)
    }
  }

  var out = Writer()
  head.put(edit out, ledger.next_id())
  totals.put(edit out)
  coded = record.put_placements(edit out, placements, totals, edit places)
  bytes = out.finish()
  Draft { record: proof_only(Record { bytes, head, totals, coded, patch: Patch {} }), bytes }
}

fn patched(
  ledger: Ledger,
  edit tally: Tally,
  head: Head,
  variation: Variation,
  shape: ProofOnly<Shape>,
) -> Draft {
  spec from = ledger.book.model.placements(variation.base)
  proved require tally.is_clear(ledger.label_count()) and is_measured(ledger.book, head, shape)
  proved require head.base == variation.base
    and is_base(ledger.book, variation.base, from)
    and variation.turns(from, shape.placements)
  claim tally.is_clear(ledger.label_count()) and result.is_for(ledger.book, head, shape)

  Variation { base, patch, removed } = variation
  totals = tally.difference(ledger, patch.added, removed)
  prove every sort: Sort {
    totals.sum(ledger.names, sort)
      == ledger.book.model.count_in(shape.placements, sort) - ledger.book.model.inside(base, sort)
  } by {
    unfold ledger.book.is_right_at(base)
    unfolded.count_adds_up(ledger.book.model, base, sort)
    unfolded.counts_balance(ledger.book.model, from, patch.added, shape.placements, removed, sort)
  }

  var out = Writer()
  head.put(edit out, ledger.next_id())
  totals.put(edit out)
  patch.put(edit out)
  bytes = out.finish()
  Draft { record: proof_only(Record { bytes, head, totals, coded: [], patch }), bytes }
}

pub fn IndexWriter.finish(self) -> List<u8> {
  claim @ledger.book.is_in(result)

  ledger = @ledger
  directory_start = ledger.file.size
  directory = directory_of(ledger.written, directory_start)
  catalog = Catalog { names: ledger.names, runs: ledger.runs, directory_start }
  encoded = catalog.encode()
  if Catalog.decode(encoded) != catalog { panic("a catalog reads back") }

  catalog_start = directory_start + directory.size
  var file = concat([ledger.file, directory, encoded, low_bytes(catalog_start, 8)])
  file.extend(low_bytes(crc.crc32c(0, file), 4))
  proof has_directory(ledger, file, directory)
  file
}

// Where the record with this number starts, or where the last one ends.
spec fn start_of(written: [Written], directory_start: Int, number: Int) -> Int {
  written.get(number)?.start else directory_start
}

spec fn lists_starts(
  directory: [u8],
  written: [Written],
  directory_start: Size,
  count: Int,
) -> Bool {
  directory.size == count * entry_size(directory_start) and every number in 0..count {
    item_at(directory, entry_size(directory_start), number)
      == start_of(written, directory_start, number)
  }
}

fn directory_of(written: [Written], directory_start: Size) -> List<u8> {
  proved require every assembly in written { assembly.start <= directory_start }
  claim lists_starts(result, written, directory_start, written.size + 1)

  var directory = List<u8>()
  width = entry_size(directory_start)
  for number in 0..written.size + 1 {
    invariant lists_starts(directory, written, directory_start, number)

    start = written.get(number)?.start else directory_start
    directory.extend(low_bytes(start, width))
  }

  directory
}

// The lowest byte is first.
inline fn low_bytes(value: Size, width: Size) -> List<u8> {
  require width <= 8
  proved require u64(value).bit_width() <= 8 * width
  claim result.size == width and little_endian(result) == value

  u64(value).le_bytes()[..width]
}

proof fn has_directory(ledger: Ledger, file: [u8], directory: [u8]) {
  spec start = ledger.file.size

  require start + directory.size <= file.size,
    file[..start] == ledger.file,
    file[start..start + directory.size] == directory
  require lists_starts(directory, ledger.written, start, ledger.written.size + 1)

  claim ledger.book.has_directory(file, start)

  prove every number in 0..=ledger.written.size {
    entry(file, start, number) == start_of(ledger.written, start, number)
  }
}
