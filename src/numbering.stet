// Numbers a model's parts, or its items of one kind, from 1. The order is that of the placements,
// with an assembly before its contents. A shape's totals say how many numbers it takes, so only the
// assemblies on one path are ever opened.
import ./bad_index { BadIndex, add_counts, multiply_counts }
import ./index { Index }
import ./names { Selection }
import ./ranking { Count }
import ./route { Item, NoSuchItem, Position, Step }
import ./shapes { Placement, ShapeId }

pub data OutOfRange { count: Int }

// The path leads to an item, but not one of those that are being numbered.
pub data NotNumbered {}

pub data Located { path: List<Step>, position: Position }

// An assembly on a path. `weights` has how many numbers each assembly in it takes.
data Opened { placements: List<Placement>, weights: Map<ShapeId, Count>, selection: Selection }

fn Opened.of(edit index: Index, shape: ShapeId, selection: Selection) -> Opened {
  Opened { placements: index.placements(shape), weights: Map(), selection }
}

fn Opened.weight(self, index: Index, child: ShapeId) -> Count {
  if index.is_part(child) { Int(index.is_selected(child, @selection)) } else { @weights[child] }
}

// Finds the weights of the placements, in order, until `is_enough` says so of a slot and of how
// many numbers there are up to its end. The assembly's totals say that its contents
// take `most` numbers, and checking that keeps every sum of these weights from overflowing.
inline fn Opened.weigh(
  edit self,
  edit index: Index,
  most: Int,
  is_enough: fn(Size, Count) -> Bool,
) {
  var total = 0
  for slot, child in @placements {
    if not index.is_part(child.shape) and not @weights.has(child.shape) {
      @weights[child.shape] = index.weight(child.shape, @selection)
    }

    total = add_counts(total, multiply_counts(@weight(index, child.shape), child.copies))
    if total > most { break }
    if is_enough(slot, total) { return }
  }

  fail BadIndex.damaged
}

// With no kind, this and `number_of` number all the parts.
pub fn locate(edit index: Index, kind: Str?, number: Int) -> Located {
  selection = index.names.select(kind)
  var weight = index.weight(index.root(), selection)
  if not 1 <= number <= weight { fail OutOfRange { count: weight } }

  // `rest` is how many numbers of this item come before the one that's wanted.
  var path = List<Step>(), item = Item { shape: index.root(), position: Position {} }
  var rest = number - 1
  while rest > 0 or not index.is_selected(item.shape, selection) {
    own = Int(index.is_selected(item.shape, selection))
    rank = rest - own
    var opened = Opened.of(edit index, item.shape, selection)
    opened.weigh(edit index, weight - own, (_, total) => total > rank)
    found = ranking.find(opened.placements, rank, child => opened.weight(index, child))
      else panic("the weights add up to more than the rank")
    path.push(route.step_to(index, opened.placements, found.spot))
    item = item.child(opened.placements[found.spot.slot])
    weight = opened.weight(index, item.shape)
    rest = found.rest
  }

  Located { path, position: item.position }
}

pub fn number_of(edit index: Index, kind: Str?, path: [Step]) -> Int {
  selection = index.names.select(kind)
  var shape = index.root(), weight = index.weight(index.root(), selection), earlier = 0
  for depth, step in path {
    var opened = Opened.of(edit index, shape, selection)
    spot = route.follow(index, opened.placements, step)
      else fail NoSuchItem { path: path[..depth + 1] }
    own = Int(index.is_selected(shape, selection))
    opened.weigh(edit index, weight - own, (slot, _) => slot == spot.slot)
    earlier += own + ranking.rank(opened.placements, spot, child => opened.weight(index, child))
    shape = opened.placements[spot.slot].shape
    weight = opened.weight(index, shape)
  }

  if not index.is_selected(shape, selection) { fail NotNumbered {} }
  add_counts(earlier, 1)
}
