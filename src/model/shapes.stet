// A folded model. A shape is a part or an assembly apart from where it is, and is stored once,
// however many times it's placed.
import ./model { Label, Offset, Quantity }

pub type LabelId = Size
pub type ShapeId = Size
pub type Count = Int where it >= 0

// Some copies of a shape, all at one offset from the origin of the assembly that holds them.
pub data Placement { offset: Offset, shape: ShapeId, copies: Quantity }

pub Placement is Ordered

// How many of the items in a shape have one label.
pub data Total { label: LabelId, count: Quantity }

// The placements are in order of offset, and no two have the same offset and shape. A part has
// none. In a fold's store, those at one offset are in order of id. In an index they're in the order
// of numbering, which canonical.stet chose when the index was saved.
pub data Shape { label: LabelId, placements: List<Placement> = [] }

pub Shape is Ordered

// A shape only places earlier ones. The last is the root, which holds the model's top level.
pub data Folded { labels: List<Label>, shapes: List<Shape> }

// The root's kind isn't a name, so no model or query can mention it.
pub const root_label = Label { kind: "", material: none }
