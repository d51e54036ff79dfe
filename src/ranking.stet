// Counts along an assembly's placements, where each copy of a shape stands for as many things as
// the shape's weight. Both an item's number and its ordinal in a path are counted this way.
import ./shapes { Placement, ShapeId }

// One copy in one of an assembly's placements. Both numbers start at 0.
pub data Spot { slot: Size, nth: Int }

// The thing that was looked for is in this spot, after `rest` others there.
pub data Found { spot: Spot, rest: Int }

// Finds the thing that has `rank` others before it, or returns none if there aren't that many.
pub fn find(placements: [Placement], rank: Int, weight: fn(ShapeId) -> Int) -> Found? {
  require rank >= 0

  var rest = rank
  for slot, placement in placements {
    one = weight(placement.shape)
    if rest < one * placement.copies {
      return Found { spot: Spot { slot, nth: rest / one }, rest: rest % one }
    }

    rest -= one * placement.copies
  }

  none
}

// Counts the things that come before a spot.
pub fn rank(placements: [Placement], spot: Spot, weight: fn(ShapeId) -> Int) -> Int {
  placements[..spot.slot].sum(placement => weight(placement.shape) * placement.copies)
    + weight(placements[spot.slot].shape) * spot.nth
}
