// The end of an index file, which every query reads.
//
//   2 lists    the kinds and the materials, each with its length first, as LEB128 varints
//   number     how many labels there are. This and the rest are in the codes of bits.stet
//   2 columns  each label's kind, and its material plus 1, or 0 if it has none
//   number     how many runs of assemblies with one label there are
//   2 columns  each run's label, and its length less 1
//   number     where the directory starts
import cursor { Cursor }
import leb128
import ./bad_index { BadIndex }
import ./bits { Reader, Writer }
import ./model
import ./names { Coded, Names, is_ascending }
import ./shapes { LabelId, ShapeId }

// The assemblies that have this label, from the end of the run before.
pub data Run { label: LabelId, end: ShapeId }

// A part's id is that of its label. The assemblies have the ids after those, and the root is last.
pub data Catalog { names: Names, runs: List<Run>, directory_start: Size }

pub fn Catalog.encode(self) -> List<u8> {
  var file = List<u8>()
  for names in [@names.kinds[..], @names.materials[..]] {
    leb128.put(edit file, u64(names.size))
    for name in names { cursor.put_length_prefixed(edit file, name) }
  }

  var out = Writer()
  labels = @names.labels
  out.natural(labels.size, 4)
  out.column(labels.map(label => label.kind))
  out.column(labels.map(label => label.material.map(material => material + 1) else 0))
  out.natural(@runs.size, 2)
  out.column(@runs.map(run => run.label))
  out.column(
    List.filled_by(
      @runs.size,
      at => @runs[at].end - (if at == 0 { labels.size } else { @runs[at - 1].end }) - 1,
    )
  )
  out.natural(@directory_start, 8)
  file + out.finish()
}

pub fn Catalog.decode(bytes: [u8]) -> Catalog fails BadIndex {
  var text = cursor.new(bytes)
  kinds = read_names(edit text) catch cursor.Error(_) { fail BadIndex.damaged }
  materials = read_names(edit text) catch cursor.Error(_) { fail BadIndex.damaged }
  if kinds.first() != "" or materials.first() == "" { fail BadIndex.damaged }
  if not is_ascending(kinds) or not is_ascending(materials) { fail BadIndex.damaged }

  var input = Reader(text.rest), labels = List<Coded>(), runs = List<Run>()
  read_pairs(edit input, 4, (kind, material) => {
    if not 0 <= kind < kinds.size or not 0 <= material <= materials.size { fail BadIndex.damaged }
    if (kind == 0) != labels.is_empty() { fail BadIndex.damaged }
    if labels.last() is some(previous) and previous.kind > kind { fail BadIndex.damaged }
    labels.push(Coded { kind, material: Size.of(material - 1) })
  })

  var end = labels.size
  read_pairs(edit input, 2, (label, others) => {
    if not 0 <= label < labels.size or labels[label].material is not none or others < 0 {
      fail BadIndex.damaged
    }

    end = Size.of(i128(end) + others + 1) else fail BadIndex.damaged
    runs.push(Run { label, end })
  })

  // Only the last assembly is the root.
  root_run = runs.find_where(run => run.label == 0) else fail BadIndex.damaged
  root = if root_run == 0 { labels.size } else { runs[root_run - 1].end }
  if root != end - 1 { fail BadIndex.damaged }

  directory_start = Size.of(input.natural(8)) else fail BadIndex.damaged
  input.finish()
  Catalog { names: Names { kinds, materials, labels }, runs, directory_start }
}

// The root's kind is empty.
fn read_names(edit input: Cursor) -> List<Text> {
  var names = List<Text>()
  for _ in 0..input.varint_size() {
    name = input.length_prefixed().utf8() else fail BadIndex.damaged
    if not name.is_empty() and not model.is_name(name) { fail BadIndex.damaged }
    names.push(name)
  }

  names
}

fn read_pairs(edit input: Reader, scale: bits.Scale, add: fn(Int, Int) fails BadIndex) {
  size = input.column_size(scale)
  var firsts = List.filled(size, 0), seconds = List.filled(size, 0)
  input.column(edit firsts)
  input.column(edit seconds)
  for at, first in firsts { add(first, seconds[at]) }
}
