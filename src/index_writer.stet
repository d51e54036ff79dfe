// Writes an index file, one assembly at a time, and works out their totals as it goes.
import crc
import ./bases { Bases, Sketch, Variation }
import ./bits { Reader, Writer }
import ./catalog { Catalog, Run }
import ./index_file { entry_size, magic, version }
import ./names { Names }
import ./record { Head, Totals }
import ./shapes { LabelId, Placement, ShapeId }

// An assembly that has been written. Its totals are read back from the file when they're needed.
data Written { start: Size, label: LabelId, parts: Int, base: ShapeId? }

// Adds up counts by label, and takes time only for the labels that are used.
type Sums { counts: List<i128>, used: List<LabelId> = [] }

inline fn Sums.add(edit self, label: LabelId, count: i128) {
  if @counts[label] == 0 { @used.push(label) }
  @counts[label] += count
}

// Starts again from zero.
fn Sums.take_totals(edit self) -> Totals {
  var totals = Totals {}
  totals.labels.reserve(@used.size)
  totals.counts.reserve(@used.size)
  @used.sort()
  for label in @used {
    if @counts[label] == 0 { continue }
    totals.labels.push(label)
    totals.counts.push(Int(replace(edit @counts[label], 0)))
  }

  @used.clear()
  totals
}

pub type IndexWriter {
  names: Names,
  file: List<u8>,
  sums: Sums,
  places: List<Size>,
  written: List<Written> = [],
  runs: List<Run> = [],
  scratch: Totals = Totals {},
  bases: Bases = Bases(),

  // How many times each record's totals are still to be added to the sums. When a patch swaps an
  // assembly for a variation of it, the base's totals cancel out here, and are never unpacked.
  factors: Map<ShapeId, i128> = Map(),
}

pub fn IndexWriter.new(take names: Names) -> IndexWriter {
  size = names.labels.size
  IndexWriter {
    names,
    file: concat([magic, [version]]),
    sums: Sums { counts: List.filled(size, 0) },
    places: List.filled(size, 0),
  }
}

inline fn IndexWriter.label_count(self) -> Size { @places.size }

// Returns the assembly's id. What it places has to be in the file already, or be a part, whose id
// is its label's. Its placements are in the order of numbering. The root is the last to be added.
pub fn IndexWriter.add(edit self, label: LabelId, take placements: List<Placement>) -> ShapeId {
  shape = @label_count() + @written.size
  start = @file.size
  sketch = Sketch.of(placements)
  assemblies = placements.count(child => child.shape >= @label_count())
  (bytes, written, label_count) = (@file[..], @written[..], @label_count())
  variation = @bases.find(placements, assemblies, sketch, base => {
    unpack(bytes[written[base - label_count].start..], base, label_count) catch _ {
      panic("a record reads back")
    }
  })

  var out = Writer()
  head = if variation is some(found) {
    @put_patch(edit out, shape, found)
  } else {
    @bases.offer(shape, placements.size, sketch)
    @put_whole(edit out, shape, placements)
  }

  @file.extend(out.finish())
  @written.push(Written { start, label, parts: head.parts, base: head.base })
  if @runs.last()?.label == label { @runs.pop() }
  @runs.push(Run { label, end: shape + 1 })
  shape
}

fn unpack(bytes: [u8], base: ShapeId, label_count: Size) -> List<Placement> {
  var input = Reader(bytes), totals = Totals {}
  _ = Head.read(edit input, base, label_count)
  totals.read(edit input, label_count)
  record.read_placements(edit input, totals)
}

fn IndexWriter.put_whole(
  edit self,
  edit out: Writer,
  shape: ShapeId,
  take placements: List<Placement>,
) -> Head {
  head = Head { base: none, parts: @tally(placements, 1) }
  totals = @take_totals()
  head.put(edit out, shape)
  totals.put(edit out)
  record.put_placements(edit out, placements, totals, edit @places)
  head
}

fn IndexWriter.put_patch(
  edit self,
  edit out: Writer,
  shape: ShapeId,
  variation: Variation,
) -> Head {
  Variation { base, patch, removed } = variation
  kept_parts = @written[base - @label_count()].parts - @tally(removed, -1)
  head = Head { base, parts: kept_parts + @tally(patch.added, 1) }
  totals = @take_totals()
  head.put(edit out, shape)
  totals.put(edit out)
  patch.put(edit out)
  head
}

// Adds all that the placements hold to the totals, or takes it away if the sign is negative.
// Returns how many parts they hold.
fn IndexWriter.tally(edit self, placements: [Placement], sign: Int) -> Int {
  var parts = 0
  for Placement { shape, copies, .. } in placements {
    if shape < @label_count() {
      @sums.add(shape, sign * copies)
      parts += copies
      continue
    }

    child = @written[shape - @label_count()]
    @sums.add(child.label, sign * copies)
    @factors.get_or_insert(shape, 0) += sign * copies
    if child.base is some(base) { @factors.get_or_insert(base, 0) += sign * copies }
    parts += copies * child.parts
  }

  parts
}

fn IndexWriter.take_totals(edit self) -> Totals {
  for shape, factor in @factors {
    if factor == 0 { continue }
    var input = Reader(@file[@written[shape - @label_count()].start..])
    {
      _ = Head.read(edit input, shape, @places.size)
      @scratch.read(edit input, @places.size)
    } catch _ {
      panic("a record reads back")
    }

    for at, label in @scratch.labels { @sums.add(label, factor * @scratch.counts[at]) }
  }

  // Clearing a map takes time for all the room that it has, so a large one is dropped.
  if @factors.size > 64 { @factors = Map() } else { @factors.clear() }
  @sums.take_totals()
}

pub fn IndexWriter.finish(take self) -> List<u8> {
  IndexWriter { names, file: records, written, runs, .. } = take self
  var file = records
  directory_start = file.size
  width = entry_size(directory_start)
  for assembly in written { file.extend(u64(assembly.start).le_bytes()[..width]) }
  file.extend(u64(directory_start).le_bytes()[..width])

  catalog_start = file.size
  file.extend(Catalog { names, runs, directory_start }.encode())
  file.put_le64(u64(catalog_start))
  file.put_le32(crc.crc32c(0, file))
  file
}
