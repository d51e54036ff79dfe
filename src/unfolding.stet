// All of one shape's parts, with their positions. That's as long as its text, so it's only for when
// there are many plans to tell apart.
import ./bad_index { multiply_counts }
import ./difference { Parts }
import ./hashing
import ./index { Index }
import ./route { Position }
import ./shapes { ShapeId }

// The same part may come up more than once at one position.
pub fn unfold(edit index: Index, shape: ShapeId) -> List<Parts> {
  var found = List<Parts>()
  var pending: List<Parts> = [Parts { position: Position {}, part: shape, count: 1 }]
  while pending.pop() is some(next) {
    if index.is_part(next.part) {
      found.push(next)
      continue
    }

    for child in index.placements(next.part) {
      pending.push(Parts {
        position: next.position.plus(child.offset),
        part: child.shape,
        count: multiply_counts(next.count, child.copies),
      })
    }
  }

  found
}

// It depends on the part and its position, and not on the count.
pub fn hash_of(parts: Parts) -> u64 {
  Position { z, y, x } = parts.position
  hashing.mix(hashing.mix(u64.wrap(z), u64.wrap(y)), hashing.mix(u64.wrap(x), u64(parts.part)))
}
