// Finds the parts by which two shapes differ, when their origins are laid on each other.
//
// It sweeps through both at once, in order of position. What they share at the same place cancels
// out unopened, and the sweep stops as soon as too many parts differ.
import ./index { Index }
import ./route { Position }
import ./shapes { ShapeId }

// Some pieces of one part, at a position from the compared shapes' origin.
pub data Parts { position: Position, part: ShapeId, count: Int }

pub Parts is Ordered

pub data Difference { missing: List<Parts> = [], extra: List<Parts> = [] }

// The fewest parts to add, remove or change. A part that has moved, or has been swapped for
// another, is both missing and extra, and counts once.
pub fn Difference.size(self) -> Int {
  max(@missing.sum(parts => parts.count), @extra.sum(parts => parts.count))
}

pub type Comparer {
  index: read Index,
  first_parts: List<Position?>,  // Where each shape's first part is, if it has any.
  part_counts: List<Int>,
}

pub fn Comparer.of(index: Index) -> Comparer {
  var first_parts = List<Position?>()
  for id, shape in index.shapes {
    var first: Position? = if index.is_part(id) { Position {} } else { none }
    for placement in shape.placements {
      position = (first_parts[placement.shape] else continue).plus(placement.offset)
      first = min(first else position, position)
    }

    first_parts.push(first)
  }

  part_counts = List.filled_by(index.shapes.size, shape => index.part_count(shape))
  Comparer { index, first_parts, part_counts }
}

// Copies of a shape that the sweep hasn't reached. The count is negative for the usual side's.
data Unswept { first_part: Position, shape: ShapeId, origin: Position, count: Int }

// An assembly has a higher id than its contents, and no later first part. So by the time that a
// shape comes up, all that could hold another copy of it in that place has been opened.
fn sweeps_before(a: Unswept, b: Unswept) -> Bool {
  if a.first_part == b.first_part { a.shape > b.shape } else { a.first_part < b.first_part }
}

fn Comparer.add(self, edit unswept: Heap<Unswept>, shape: ShapeId, origin: Position, count: Int) {
  first = @first_parts[shape] else return
  first_part = Position { z: origin.z + first.z, y: origin.y + first.y, x: origin.x + first.x }
  unswept.push(Unswept { first_part, shape, origin, count }, sweeps_before)
}

// Returns what `other` has that `usual` doesn't, and the reverse, or none if the size of that
// difference is over the limit.
pub fn Comparer.difference(self, usual: ShapeId, other: ShapeId, limit: Int) -> Difference? {
  if (@part_counts[usual] - @part_counts[other]).abs() > limit { return none }

  var unswept = Heap<Unswept>(), difference = Difference {}, missing_count = 0, extra_count = 0
  @add(edit unswept, usual, Position {}, -1)
  @add(edit unswept, other, Position {}, 1)
  while unswept.pop(sweeps_before) is some(next) {
    var count = next.count
    while unswept.peek() is some(twin) and twin.shape == next.shape and twin.origin == next.origin {
      count += twin.count
      unswept.pop(sweeps_before)
    }

    if count == 0 { continue }
    if not @index.is_part(next.shape) {
      for child in @index.shapes[next.shape].placements {
        @add(edit unswept, child.shape, next.origin.plus(child.offset), count * child.copies)
      }
    } else if count < 0 {
      difference.missing.push(Parts { position: next.origin, part: next.shape, count: -count })
      missing_count -= count
    } else {
      difference.extra.push(Parts { position: next.origin, part: next.shape, count })
      extra_count += count
    }

    if max(missing_count, extra_count) > limit { return none }
  }

  difference.missing.sort()
  difference.extra.sort()
  difference
}
