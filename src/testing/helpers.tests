// Ways for tests to get an index, and to compare its answers with the reference's.
import ../file/index { Index }
import ../file/index_file
import ../file/unpacked { Unpacked }
import ../folding/fold { Folder }
import ../model/shapes { Folded, ShapeId }
import ../queries/difference { Parts }
import ../queries/route
import ../queries/scope { Scope }
import ./plain_fold
import ./plain_totals

pub const house: [u8] = embed "../../samples/house.txt"

// A value for --within that's near the sizes of the tests' differences.
pub type Limit = Int where 0 <= it <= 8

pub fn file_of(text: Str) -> List<u8> {
  var folder = Folder()
  for line in text.lines() { folder.add_line(line) }
  folder.finish().file
}

pub fn fold_plainly(text: Str) -> Folded {
  var folder = plain_fold.Folder()
  for line in text.lines() { folder.add_line(line) }
  folder.finish()
}

pub fn unpacked_of(text: Str) -> Unpacked {
  folded = fold_plainly(text)
  totals = plain_totals.totals_of(folded.shapes, folded.labels.size)
  Unpacked.restore(folded, totals) else panic("a fold's pieces fit together")
}

pub fn index_of(text: Str) -> Index { index_file.decode(file_of(text)) }

pub fn shape_at(edit index: Index, path: Str) -> ShapeId {
  steps = route.parse(path) else panic("the test's path is well formed")
  route.resolve(edit index, steps).item.shape
}

// Returns an index of two flats with these contents, and the shape of each.
pub fn two_flats(first: Str, second: Str) -> (Index, ShapeId, ShapeId) {
  var index = index_of("flat at 0 0 0 \{\n{first}\n}\nflat at 1 0 0 \{\n{second}\n}")
  shapes = (shape_at(edit index, "flat:1"), shape_at(edit index, "flat:2"))
  (index, shapes.0, shapes.1)
}

// The paths are separated by spaces.
pub fn scope_of(paths: Str) -> Scope {
  Scope.of(paths.words().map(path => route.parse(path) else panic("the path is well formed")))
}

// Describes each piece as the reference does, in sorted order.
pub fn pieces(index: Index, list: [Parts]) -> List<Text> {
  list
    .flat_map(parts => {
      label = index.names.label(index.label_id(parts.part))
      List.filled(parts.count, "{label.kind} {label.material else ""} at {parts.position}")
    })
    .sorted()
}
