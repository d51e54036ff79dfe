// Counts along an assembly's placements, where each copy of a shape stands for as many things as
// the shape's weight. Both an item's number and its ordinal in a path are counted this way.
import ./shapes { Placement, ShapeId }

pub type Count = Int where it >= 0

// One copy in one of an assembly's placements. Both numbers start at 0.
pub data Spot { slot: Size, nth: Count }

// The thing that was looked for is in this spot, after `rest` others there.
pub data Found { spot: Spot, rest: Count }

pub spec fn Spot.is_in(self, placements: [Placement]) -> Bool {
  @slot < placements.size and @nth < placements[@slot].copies
}

// How many things come before the spot.
pub spec fn before(placements: [Placement], spot: Spot, weight: fn(ShapeId) -> Count) -> Int {
  require spot.is_in(placements)

  placements[..spot.slot].sum(placement => weight(placement.shape) * placement.copies)
    + weight(placements[spot.slot].shape) * spot.nth
}

// Finds the thing that has `rank` others before it, or returns none if there aren't that many.
pub fn find(placements: [Placement], rank: Count, weight: fn(ShapeId) -> Count) -> Found? {
  claim if result is some(found) {
    found.spot.is_in(placements)
      and found.rest < weight(placements[found.spot.slot].shape)
      and before(placements, found.spot, weight) + found.rest == rank
  }

  // It finds any spot again from its rank.
  claim every spot: Spot {
    if spot.is_in(placements)
        and before(placements, spot, weight) == rank
        and weight(placements[spot.slot].shape) > 0 {
      result is some(found) and found.spot == spot
    }
  }

  var rest = rank
  for slot, placement in placements {
    invariant rest + placements[..slot].sum(earlier => weight(earlier.shape) * earlier.copies)
      == rank

    one = weight(placement.shape)
    if rest < one * placement.copies {
      return Found { spot: Spot { slot, nth: rest / one }, rest: rest % one }
    }

    rest -= one * placement.copies
  }

  none
}

// Counts the things that come before a spot.
pub fn rank(placements: [Placement], spot: Spot, weight: fn(ShapeId) -> Count) -> Count {
  require spot.slot < placements.size, spot.nth < placements[spot.slot].copies
  claim result == before(placements, spot, weight)

  placements[..spot.slot].sum(placement => weight(placement.shape) * placement.copies)
    + weight(placements[spot.slot].shape) * spot.nth
}
