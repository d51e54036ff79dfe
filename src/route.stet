// The path from the top of a model to an item, such as floor:12/apartment:3/door:2.
import ./index { Index }
import ./model { Offset, Quantity }
import ./ranking { Spot }
import ./shapes { ShapeId }

// The child of this kind with this ordinal, counting from 1 in the order of the placements.
pub data Step { kind: Text, ordinal: Quantity }

// A sum of offsets, which may not fit in an Int. The fields are in the same order as an Offset's.
pub data Position { z: i128 = 0, y: i128 = 0, x: i128 = 0 }

pub Position is Ordered

pub Position is Shown {
  fn text(self) -> Text { "{@x} {@y} {@z}" }
}

pub fn Position.plus(self, offset: Offset) -> Position {
  Position { z: @z + offset.z, y: @y + offset.y, x: @x + offset.x }
}

pub data Item { shape: ShapeId, position: Position }

// The model has nothing at this path, though it has something at the path's parent.
pub data NoSuchItem { path: List<Step> }

pub fn parse(text: Str) -> List<Step>? {
  var path = List<Step>()
  for word in text.split('/') {
    (kind, digits) = word.cut(':')
    ordinal = try Quantity.of(try (try digits).parse_digits(10))
    if not model.is_name(kind) { return none }
    path.push(Step { kind, ordinal })
  }

  path
}

pub fn text(path: [Step]) -> Text { path.map(step => "{step.kind}:{step.ordinal}").join("/") }

// Whether the step is the name of the child of `parent` that's in the spot.
pub spec fn Step.names(self, index: Index, parent: ShapeId, spot: Spot) -> Bool {
  if parent >= index.shapes.size { return false }
  placements = index.shapes[parent].placements
  spot.is_in(placements)
    and index.kind(placements[spot.slot].shape) == @kind
    and ranking.before(placements, spot, shape => Int(index.kind(shape) == @kind)) + 1 == @ordinal
}

// Finds the child of `parent` that the step names.
pub fn follow(index: Index, parent: ShapeId, step: Step) -> Spot? {
  claim every spot: Spot { (result == spot) == step.names(index, parent, spot) }

  placements = index.shapes[parent].placements
  found = ranking.find(placements, step.ordinal - 1, shape => Int(index.kind(shape) == step.kind))
  found?.spot
}

// Names the child of `parent` that's in the spot.
pub fn step_to(index: Index, parent: ShapeId, spot: Spot) -> Step {
  claim result.names(index, parent, spot)

  placements = index.shapes[parent].placements
  kind = index.kind(placements[spot.slot].shape)
  earlier = ranking.rank(placements, spot, shape => Int(index.kind(shape) == kind))
  Step { kind, ordinal: earlier + 1 }
}

// The empty path leads to the root.
pub fn resolve(index: Index, path: [Step]) -> Item fails NoSuchItem {
  var item = Item { shape: index.root(), position: Position {} }
  for depth, step in path {
    spot = follow(index, item.shape, step) else fail NoSuchItem { path: path[..depth + 1] }
    placement = index.shapes[item.shape].placements[spot.slot]
    item = Item { shape: placement.shape, position: item.position.plus(placement.offset) }
  }

  item
}
