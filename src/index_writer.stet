// Writes an index file, one assembly at a time, and works out their totals as it goes.
import crc
import ./bits { Reader, Writer }
import ./catalog { Catalog, Run }
import ./index_file { entry_size, magic, version }
import ./names { Names }
import ./record { Head, Totals }
import ./shapes { LabelId, Placement, ShapeId }

// An assembly that has been written. Its totals are read back from the file when they're needed.
data Written { start: Size, label: LabelId, parts: Int }

// Adds up counts by label, and takes time only for the labels that are used.
type Sums { counts: List<i128>, used: List<LabelId> = [] }

inline fn Sums.add(edit self, label: LabelId, count: i128) {
  if @counts[label] == 0 { @used.push(label) }
  @counts[label] += count
}

// Starts again from zero.
fn Sums.take_totals(edit self) -> Totals {
  var totals = Totals {}
  totals.labels.reserve(@used.size)
  totals.counts.reserve(@used.size)
  @used.sort()
  for label in @used {
    if @counts[label] == 0 { continue }
    totals.labels.push(label)
    totals.counts.push(Int(replace(edit @counts[label], 0)))
  }

  @used.clear()
  totals
}

pub type IndexWriter {
  names: Names,
  out: Writer,
  sums: Sums,
  places: List<Size>,
  written: List<Written> = [],
  runs: List<Run> = [],
  scratch: Totals = Totals {},
}

pub fn IndexWriter.new(take names: Names) -> IndexWriter {
  var out = Writer()
  for byte in concat([magic, [version]]) { out.fixed(byte, 8) }
  out.align()
  size = names.labels.size
  IndexWriter {
    names,
    out,
    sums: Sums { counts: List.filled(size, 0) },
    places: List.filled(size, 0),
  }
}

inline fn IndexWriter.label_count(self) -> Size { @places.size }

// Returns the assembly's id. What it places has to be in the file already, or be a part, whose id
// is its label's. Its placements are in the order of numbering. The root is the last to be added.
pub fn IndexWriter.add(edit self, label: LabelId, take placements: List<Placement>) -> ShapeId {
  shape = @label_count() + @written.size
  start = @out.bytes.size
  parts = @tally(placements)
  totals = @sums.take_totals()
  Head { parts }.put(edit @out)
  totals.put(edit @out)
  record.put_placements(edit @out, placements, totals, edit @places)
  @out.align()

  @written.push(Written { start, label, parts })
  if @runs.last()?.label == label { @runs.pop() }
  @runs.push(Run { label, end: shape + 1 })
  shape
}

// Adds all that the placements hold to the sums, and returns how many parts that is.
fn IndexWriter.tally(edit self, placements: [Placement]) -> Int {
  var parts = 0
  for Placement { shape, copies, .. } in placements {
    if shape < @label_count() {
      @sums.add(shape, copies)
      parts += copies
    } else {
      child = @written[shape - @label_count()]
      @sums.add(child.label, copies)
      @add_totals(child, copies) catch _ { panic("a record reads back") }
      parts += copies * child.parts
    }
  }

  parts
}

fn IndexWriter.add_totals(edit self, child: Written, copies: Int) {
  var input = Reader(@out.bytes[child.start..])
  _ = Head.read(edit input)
  @scratch.read(edit input, @label_count())
  for at, label in @scratch.labels { @sums.add(label, i128(copies) * @scratch.counts[at]) }
}

pub fn IndexWriter.finish(take self) -> List<u8> {
  IndexWriter { names, out, written, runs, .. } = take self
  var file = out.finish()
  directory_start = file.size
  width = entry_size(directory_start)
  for assembly in written { file.extend(u64(assembly.start).le_bytes()[..width]) }
  file.extend(u64(directory_start).le_bytes()[..width])

  catalog_start = file.size
  file.extend(Catalog { names, runs, directory_start }.encode())
  file.put_le64(u64(catalog_start))
  file.put_le32(crc.crc32c(0, file))
  file
}
