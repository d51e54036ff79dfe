// Picks out one child of an assembly, where a placement may stand for several copies.
import ./shapes { Count, Placement }

// One copy in one of an assembly's placements. Both numbers start at 0.
pub data Spot { slot: Size, nth: Count }

pub Spot is Ordered

pub spec fn Spot.is_in(self, placements: [Placement]) -> Bool {
  @slot < placements.size and @nth < placements[@slot].copies
}
