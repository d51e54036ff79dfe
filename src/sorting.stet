// Sorts placements by offset and shape. Comparing them field by field would take nearly half of a
// fold's time, so where they fit, each is packed into one number that sorts the same way.
import sorted/numbers
import ./model { Offset }
import ./shapes { Placement, ShapeId }

// The range of one field over all the placements.
data Span { low: Int = Int.max_value(), high: Int = Int.min_value() }

fn Span.include(edit self, value: Int) {
  @low = min(@low, value)
  @high = max(@high, value)
}

fn Span.bits(self) -> Int { u64(i128(@high) - @low).bit_width() }

pub fn sorted(placements: [Placement]) -> List<Placement> {
  tested claim same as plain_sorted

  if placements.is_sorted_by(sort_key) { return copy placements }

  var z = Span {}, y = Span {}, x = Span {}, shape = Span {}
  for placement in placements {
    z.include(placement.offset.z)
    y.include(placement.offset.y)
    x.include(placement.offset.x)
    shape.include(placement.shape)
  }

  // A key ends with the placement's slot, to find it again by.
  slot_bits = u64(placements.size).bit_width()
  (y_bits, x_bits, shape_bits) = (y.bits(), x.bits(), shape.bits())
  if z.bits() + y_bits + x_bits + shape_bits + slot_bits > 64 { return plain_sorted(placements) }

  var keys = List.filled_by(placements.size, slot => {
    placement = placements[slot]
    var key = u64(placement.offset.z - z.low)
    key = (key << y_bits) | u64(placement.offset.y - y.low)
    key = (key << x_bits) | u64(placement.offset.x - x.low)
    key = (key << shape_bits) | u64(placement.shape - shape.low)
    (key << slot_bits) | u64(slot)
  })

  numbers.sort_u64s(edit keys)
  keys.map(key => placements[Int(key & ((u64(1) << slot_bits) - 1))])
}

fn sort_key(placement: Placement) -> (Offset, ShapeId) { (placement.offset, placement.shape) }

fn plain_sorted(placements: [Placement]) -> List<Placement> { placements.sorted_by(sort_key) }
