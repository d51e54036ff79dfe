// Where something is, measured from the origin of any assembly around it.
import ./model { Offset }

// A sum of offsets, which may not fit in an Int. The fields are in the same order as an Offset's.
pub data Position { z: i128 = 0, y: i128 = 0, x: i128 = 0 }

pub Position is Ordered

pub Position is Shown {
  fn text(self) -> Text { "{@x} {@y} {@z}" }
}

pub fn Position.plus(self, offset: Offset) -> Position {
  Position { z: @z + offset.z, y: @y + offset.y, x: @x + offset.x }
}

// A shape's lowest part is the one, at any depth, with the least z, then y, then x. A part is its
// own, at its origin, and an assembly may have none. This is one step in finding an assembly's,
// where `position` is that of the next child's lowest part.
pub inline fn lowest_with(so_far: Position?, position: Position) -> Position {
  if so_far is some(other) and other < position { other } else { position }
}
