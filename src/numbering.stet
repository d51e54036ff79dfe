// Numbers a model's parts, or its items of one kind, from 1. The order is that of the placements,
// with an assembly before its contents. A shape's totals say how many numbers it takes, so only the
// assemblies on one path are ever opened.
part numbering_proof

import ./bad_index { BadIndex }
import ./index { Index }
import ./model { Label }
import ./ranking { Count, Spot }
import ./route { NoSuchItem, Step }
import ./shapes { ShapeId }

pub type Numbering {
  index: read Index,
  is_numbered: List<Bool>,  // This and `weights` have an item for each shape.
  weights: List<Count>,     // How many numbers the shape takes, with all that's in it.
} where is_numbered.size == index.shapes.size and weights.size == index.shapes.size

pub data OutOfRange { count: Int }

// The path leads to an item, but not one of those that are being numbered.
pub data NotNumbered {}

// With no kind, this numbers all the parts.
pub fn Numbering.of(index: Index, kind: Str?) -> Numbering {
  by_label = index.labels.map(label => is_wanted(label, kind))
  Numbering {
    index,
    is_numbered: index.shapes.map(shape => by_label[shape.label]),
    weights: index.totals.map(totals => {
      totals.sum(total => if by_label[total.label] { total.count } else { 0 })
    }),
  }
}

fn is_wanted(label: Label, kind: Str?) -> Bool {
  if kind is some(wanted) { label.kind == wanted } else { label.is_part() }
}

pub fn Numbering.count(self) -> Int { @weights[@index.root()] }

// Going from a number to its path and back gives the same number.
pub proof fn round_trip(numbering: Numbering, number: Int) {
  claim if numbering.path_of(number) returns path { numbering.number_of(path) == number }
}

pub fn Numbering.path_of(self, number: Int) -> List<Step> {
  claim (fails OutOfRange) == not (1 <= number <= @count())
  claim if succeeds {
    any trail: Trail { @gives_number(result, trail, number) }
  }

  if not 1 <= number <= @count() { fail OutOfRange { count: @count() } }

  // `rest` is how many numbers of this shape come before the one that's wanted.
  var path = List<Step>(), shape = @index.root(), rest = number - 1
  spec var trail = Trail { visits: [Visit { spot: Spot { slot: 0, nth: 0 }, shape, earlier: 0 }] }
  while rest > 0 or not @is_numbered[shape] {
    invariant @is_trail(path, trail)
    invariant trail.visits[path.size].shape == shape
      and trail.visits[path.size].earlier + rest + 1 == number
      and rest >= 0

    placements = @index.shapes[shape].placements

    // This only fails if the file's totals are wrong, in a way that its checksum didn't show.
    found = ranking.find(placements, rest - Int(@is_numbered[shape]), child => @weights[child])
      else fail BadIndex.damaged
    path.push(route.step_to(@index, shape, found.spot))
    shape = placements[found.spot.slot].shape
    rest = found.rest
    spec visit = Visit { spot: found.spot, shape, earlier: number - 1 - rest }
    spec trail = Trail { visits: trail.visits + [visit] }
  }

  path
}

pub fn Numbering.number_of(self, path: [Step]) -> Int {
  claim every trail: Trail, number: Int {
    if @gives_number(path, trail, number) { succeeds and result == number }
  }

  var shape = @index.root(), earlier = 0
  for depth, step in path {
    invariant every trail: Trail {
      if @is_trail(path, trail) {
        trail.visits[depth].shape == shape and trail.visits[depth].earlier == earlier
      }
    }

    placements = @index.shapes[shape].placements
    spot = route.follow(@index, shape, step) else fail NoSuchItem { path: path[..depth + 1] }
    earlier += Int(@is_numbered[shape]) + ranking.rank(placements, spot, child => @weights[child])
    shape = placements[spot.slot].shape
  }

  if not @is_numbered[shape] { fail NotNumbered {} }
  earlier + 1
}
