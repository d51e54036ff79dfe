// The end of an index file, which every query reads.
//
//   2 lists    the kinds and the materials, each with its length first, as LEB128 varints
//   number     how many labels there are. This and the rest are in the codes of bits.stet
//   2 columns  each label's kind, and its material plus 1, or 0 if it has none
//   number     how many runs of assemblies with one label there are
//   2 columns  each run's label, and its length less 1
//   number     where the directory starts
import cursor { Cursor }
import leb128
import ../model/model
import ../model/names { Coded, Names, is_ascending }
import ../model/shapes { LabelId, ShapeId }
import ./bad_index { BadIndex }
import ./bits { Reader, Writer }

// The assemblies that have this label, from the end of the run before.
pub data Run { label: LabelId, end: ShapeId }

// A part's id is that of its label. The assemblies have the ids after those, and the root is last.
pub data Catalog { names: Names, runs: List<Run>, directory_start: Size }

pub fn Catalog.encode(self) -> List<u8> {
  var file = List<u8>()
  for names in [@names.kinds[..], @names.materials[..]] {
    leb128.put(edit file, u64(names.size))
    for name in names { cursor.put_length_prefixed(edit file, name) }
  }

  var out = Writer()
  labels = @names.labels
  out.natural(labels.size, 4)
  out.column(labels.map(label => label.kind))
  out.column(labels.map(label => label.material.map(material => material + 1) else 0))
  out.natural(@runs.size, 2)
  out.column(@runs.map(run => run.label))
  out.column(
    List.filled_by(
      @runs.size,
      at => @runs[at].end - (if at == 0 { labels.size } else { @runs[at - 1].end }) - 1,
    )
  )
  out.natural(@directory_start, 8)
  file + out.finish()
}

// Returns none if it's damaged.
pub fn Catalog.decode(bytes: [u8]) -> Catalog? {
  claim never panics
  claim if result is some(catalog) { catalog.makes_sense() }

  read(bytes) catch _ { none }
}

pub spec fn Catalog.makes_sense(self) -> Bool {
  @names.is_in_order_of_kind()
    and @names.has_every_name()
    and not @runs.is_empty()
    and every run in @runs { run.label < @names.labels.size < run.end }
}

fn read(bytes: [u8]) -> Catalog {
  claim if succeeds { result.makes_sense() }

  var text = cursor.new(bytes)
  kinds = read_names(edit text)
  materials = read_names(edit text)
  if kinds.first() != "" or materials.first() == "" { fail BadIndex.damaged }
  if not is_ascending(kinds) or not is_ascending(materials) { fail BadIndex.damaged }

  var input = Reader(text.rest)
  labels = read_labels(edit input, kinds.size, materials.size)
  runs = read_runs(edit input, labels)

  // Only the last assembly is the root.
  root_run = runs.find_where(run => run.label == 0) else fail BadIndex.damaged
  root = if root_run == 0 { labels.size } else { runs[root_run - 1].end }
  if root != runs[runs.size - 1].end - 1 { fail BadIndex.damaged }

  directory_start = Size.of(input.natural(8)) else fail BadIndex.damaged
  input.finish()
  Catalog { names: Names { kinds, materials, labels }, runs, directory_start }
}

fn read_labels(edit input: Reader, kind_count: Size, material_count: Size) -> List<Coded> {
  claim if succeeds {
    every i, label in result {
      label.is_within(kind_count, material_count)
        and every j in 0..i { result[j].kind <= label.kind }
    }
  }

  (kinds, materials) = read_columns(edit input, 4)
  var labels = List<Coded>()
  for at, kind in kinds {
    material = materials[at]
    if not 0 <= kind < kind_count or not 0 <= material <= material_count { fail BadIndex.damaged }
    if (kind == 0) != labels.is_empty() { fail BadIndex.damaged }
    if labels.last() is some(previous) and previous.kind > kind { fail BadIndex.damaged }
    labels.push(Coded { kind, material: Size.of(material - 1) })
  }

  labels
}

fn read_runs(edit input: Reader, labels: [Coded]) -> List<Run> {
  claim if succeeds {
    every run in result { run.label < labels.size < run.end }
  }

  (ids, lengths) = read_columns(edit input, 2)
  var runs = List<Run>(), end = labels.size
  for at, label in ids {
    invariant end >= labels.size and every run in runs { run.label < labels.size < run.end }

    others = lengths[at]
    if not 0 <= label < labels.size or labels[label].material is not none or others < 0 {
      fail BadIndex.damaged
    }

    end = Size.of(i128(end) + others + 1) else fail BadIndex.damaged
    runs.push(Run { label, end })
  }

  runs
}

// The root's kind is empty.
fn read_names(edit input: Cursor) -> List<Text> {
  var names = List<Text>()
  for _ in 0..input.varint_size() {
    name = input.length_prefixed().utf8() else fail BadIndex.damaged
    if not name.is_empty() and not model.is_name(name) { fail BadIndex.damaged }
    names.push(name)
  }

  names
}

fn read_columns(edit input: Reader, scale: bits.Scale) -> (List<Int>, List<Int>) {
  claim if succeeds { result.0.size == result.1.size }

  size = input.column_size(scale)
  var firsts = List.filled(size, 0), seconds = List.filled(size, 0)
  input.column(edit firsts)
  input.column(edit seconds)
  (firsts, seconds)
}
