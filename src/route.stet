// The path from the top of a model to an item, such as floor:12/apartment:3/door:2.
import ./index { Index }
import ./model { Offset, Quantity }
import ./ranking { Spot }
import ./shapes { Placement, ShapeId }

// The child of this kind with this ordinal, counting from 1 in the order of the placements.
pub data Step { kind: Text, ordinal: Quantity }

// A sum of offsets, which may not fit in an Int. The fields are in the same order as an Offset's.
pub data Position { z: i128 = 0, y: i128 = 0, x: i128 = 0 }

pub Position is Ordered

pub Position is Shown {
  fn text(self) -> Text { "{@x} {@y} {@z}" }
}

pub fn Position.plus(self, offset: Offset) -> Position {
  Position { z: @z + offset.z, y: @y + offset.y, x: @x + offset.x }
}

pub data Item { shape: ShapeId, position: Position }

pub fn Item.child(self, placement: Placement) -> Item {
  Item { shape: placement.shape, position: @position.plus(placement.offset) }
}

// The model has nothing at this path, though it has something at the path's parent.
pub data NoSuchItem { path: List<Step> }

pub fn parse(text: Str) -> List<Step>? {
  var path = List<Step>()
  for word in text.split('/') {
    (kind, digits) = word.cut(':')
    ordinal = try Quantity.of(try (try digits).parse_digits(10))
    if not model.is_name(kind) { return none }
    path.push(Step { kind, ordinal })
  }

  path
}

pub fn text(path: [Step]) -> Text { path.map(step => "{step.kind}:{step.ordinal}").join("/") }

// Whether the step is the name of the child that's in the spot.
pub spec fn Step.names(self, index: Index, placements: [Placement], spot: Spot) -> Bool {
  spot.is_in(placements)
    and index.kind_id(placements[spot.slot].shape) == index.names.kind_id(@kind)
    and ranking.before(placements, spot, shape => {
      Int(index.kind_id(shape) == index.names.kind_id(@kind))
    }) + 1 == @ordinal
}

// Finds the child that the step names.
pub fn follow(index: Index, placements: [Placement], step: Step) -> Spot? {
  claim every spot: Spot { (result == spot) == step.names(index, placements, spot) }

  kind = index.names.kind_id(step.kind)
  ranking.find(placements, step.ordinal - 1, shape => Int(index.kind_id(shape) == kind))?.spot
}

// Names the child that's in the spot.
pub fn step_to(index: Index, placements: [Placement], spot: Spot) -> Step {
  claim result.names(index, placements, spot)

  kind = index.kind_id(placements[spot.slot].shape)
  earlier = ranking.rank(placements, spot, shape => Int(index.kind_id(shape) == kind))
  Step { kind: index.names.kinds[kind], ordinal: earlier + 1 }
}

// The empty path leads to the root.
pub fn resolve(edit index: Index, path: [Step]) -> Item {
  var item = Item { shape: index.root(), position: Position {} }
  for depth, step in path {
    placements = index.placements(item.shape)
    spot = follow(index, placements, step) else fail NoSuchItem { path: path[..depth + 1] }
    item = item.child(placements[spot.slot])
  }

  item
}
