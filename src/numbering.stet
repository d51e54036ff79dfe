// Numbers a model's parts, or its items of one kind, from 1. The order is that of the placements,
// with an assembly before its contents. A shape's totals say how many numbers it takes, so only the
// assemblies on one path are ever opened.
import ./bad_index { BadIndex, add_counts, multiply_counts }
import ./index { Index }
import ./names { Selection }
import ./ranking { Count }
import ./route { Item, NoSuchItem, Position, Step }
import ./shapes { Placement, ShapeId }

pub data OutOfRange { count: Int }

// The path leads to an item, but not one of those that are being numbered.
pub data NotNumbered {}

pub data Located { path: List<Step>, position: Position }

// An assembly on a path. `weights` has how many numbers each assembly in it takes.
data Opened { placements: List<Placement>, weights: Map<ShapeId, Count>, selection: Selection }

fn Opened.weight(self, index: Index, child: ShapeId) -> Count {
  if index.is_part(child) { Int(index.is_selected(child, @selection)) } else { @weights[child] }
}

// The assembly's totals say that it takes `expected` numbers. Checking that its contents agree
// keeps every sum of their weights from overflowing.
fn open(edit index: Index, shape: ShapeId, selection: Selection, expected: Count) -> Opened {
  var opened = Opened { placements: index.placements(shape), weights: Map(), selection }
  var total = Int(index.is_selected(shape, selection))
  for child in opened.placements {
    if not index.is_part(child.shape) and not opened.weights.has(child.shape) {
      opened.weights[child.shape] = index.weight(child.shape, selection)
    }

    total = add_counts(total, multiply_counts(opened.weight(index, child.shape), child.copies))
  }

  if total != expected { fail BadIndex.damaged }
  opened
}

// With no kind, this and `number_of` number all the parts.
pub fn locate(edit index: Index, kind: Str?, number: Int) -> Located {
  selection = index.names.select(kind)
  var weight = index.weight(index.root(), selection)
  if not 1 <= number <= weight { fail OutOfRange { count: weight } }

  // `rest` is how many numbers of this item come before the one that's wanted.
  var path = List<Step>(), item = Item { shape: index.root(), position: Position {} }
  var rest = number - 1
  while rest > 0 or not index.is_selected(item.shape, selection) {
    opened = open(edit index, item.shape, selection, weight)
    rank = rest - Int(index.is_selected(item.shape, selection))
    found = ranking.find(opened.placements, rank, child => opened.weight(index, child))
      else panic("the weights add up to more than the rank")
    path.push(route.step_to(index, opened.placements, found.spot))
    item = item.child(opened.placements[found.spot.slot])
    weight = opened.weight(index, item.shape)
    rest = found.rest
  }

  Located { path, position: item.position }
}

pub fn number_of(edit index: Index, kind: Str?, path: [Step]) -> Int {
  selection = index.names.select(kind)
  var shape = index.root(), weight = index.weight(index.root(), selection), earlier = 0
  for depth, step in path {
    opened = open(edit index, shape, selection, weight)
    spot = route.follow(index, opened.placements, step)
      else fail NoSuchItem { path: path[..depth + 1] }
    earlier += Int(index.is_selected(shape, selection))
      + ranking.rank(opened.placements, spot, child => opened.weight(index, child))
    shape = opened.placements[spot.slot].shape
    weight = opened.weight(index, shape)
  }

  if not index.is_selected(shape, selection) { fail NotNumbered {} }
  add_counts(earlier, 1)
}
