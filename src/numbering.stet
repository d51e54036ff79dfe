// Numbers a model's parts, or its items of one kind, from 1. The order is that of the placements,
// with an assembly before its contents. A shape's totals say how many numbers it takes, so only the
// assemblies on one path are ever opened.
import ./index { Index }
import ./index_file { BadIndex }
import ./model { Label }
import ./ranking
import ./route { NoSuchItem, Step }

pub type Numbering {
  index: read Index,
  is_numbered: List<Bool>,  // This and `weights` have an item for each shape.
  weights: List<Int>,       // How many numbers the shape takes, with all that's in it.
}

pub data OutOfRange { count: Int }

// The path leads to an item, but not one of those that are being numbered.
pub data NotNumbered {}

// With no kind, this numbers all the parts.
pub fn Numbering.of(index: Index, kind: Str?) -> Numbering {
  by_label = index.labels.map(label => is_wanted(label, kind))
  Numbering {
    index,
    is_numbered: index.shapes.map(shape => by_label[shape.label]),
    weights: index.totals.map(totals => {
      totals.sum(total => if by_label[total.label] { total.count } else { 0 })
    }),
  }
}

fn is_wanted(label: Label, kind: Str?) -> Bool {
  if kind is some(wanted) { label.kind == wanted } else { label.is_part() }
}

pub fn Numbering.count(self) -> Int { @weights[@index.root()] }

pub fn Numbering.path_of(self, number: Int) -> List<Step> {
  if not 1 <= number <= @count() { fail OutOfRange { count: @count() } }

  // `rest` is how many numbers of this shape come before the one that's wanted.
  var path = List<Step>(), shape = @index.root(), rest = number - 1
  while rest > 0 or not @is_numbered[shape] {
    placements = @index.shapes[shape].placements

    // This only fails if the file's totals are wrong, in a way that its checksum didn't show.
    found = ranking.find(placements, rest - Int(@is_numbered[shape]), child => @weights[child])
      else fail BadIndex.damaged
    path.push(route.step_to(@index, shape, found.spot))
    shape = placements[found.spot.slot].shape
    rest = found.rest
  }

  path
}

pub fn Numbering.number_of(self, path: [Step]) -> Int {
  var shape = @index.root(), earlier = 0
  for depth, step in path {
    placements = @index.shapes[shape].placements
    spot = route.follow(@index, shape, step) else fail NoSuchItem { path: path[..depth + 1] }
    earlier += Int(@is_numbered[shape]) + ranking.rank(placements, spot, child => @weights[child])
    shape = placements[spot.slot].shape
  }

  if not @is_numbered[shape] { fail NotNumbered {} }
  earlier + 1
}
