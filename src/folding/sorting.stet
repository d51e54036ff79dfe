// Sorts placements by offset and shape. Comparing them field by field would take nearly half of a
// fold's time, so where they fit, each is packed into one number that sorts the same way.
import sorted/numbers
import ../model/model { Offset }
import ../model/shapes { Placement, ShapeId }
import ../spec/contents { agree, is_in_order, is_tidy, site_of }

type Bits = Int where 0 <= it <= 64

// The range of one field over all the placements.
data Span { low: Int = Int.max_value(), high: Int = Int.min_value() }

fn Span.include(edit self, value: Int) {
  @low = min(@low, value)
  @high = max(@high, value)
}

spec fn Span.has(self, value: Int) -> Bool { @low <= value <= @high }

// A key has these fields, each as its excess over the lowest, and then the placement's slot, to
// find it again by.
data Layout { z: Field, y: Field, x: Field, shape: Field, slot_bits: Bits }
data Field { low: Int, bits: Bits }

spec fn Field.has(self, value: Int) -> Bool {
  value >= @low and u64.wrap(value - @low).bit_width() <= @bits
}

spec fn Layout.has(self, placement: Placement) -> Bool {
  @z.has(placement.offset.z)
    and @y.has(placement.offset.y)
    and @x.has(placement.offset.x)
    and @shape.has(placement.shape)
}

spec fn Layout.fits(self) -> Bool {
  0 < @slot_bits < 64 and @z.bits + @y.bits + @x.bits + @shape.bits + @slot_bits <= 64
}

// Returns none if the keys wouldn't fit.
inline fn Layout.of(placements: [Placement]) -> Layout? {
  require not placements.is_empty()
  claim if result is some(layout) {
    layout.fits()
      and u64(placements.size).bit_width() == layout.slot_bits
      and every placement in placements { layout.has(placement) }
  }

  var z = Span {}, y = Span {}, x = Span {}, shape = Span {}
  for slot, placement in placements {
    invariant every earlier in placements[..slot] {
      z.has(earlier.offset.z)
        and y.has(earlier.offset.y)
        and x.has(earlier.offset.x)
        and shape.has(earlier.shape)
    }

    z.include(placement.offset.z)
    y.include(placement.offset.y)
    x.include(placement.offset.x)
    shape.include(placement.shape)
  }

  layout = Layout {
    z: z.field(),
    y: y.field(),
    x: x.field(),
    shape: shape.field(),
    slot_bits: u64(placements.size).bit_width(),
  }

  if layout.z.bits + layout.y.bits + layout.x.bits + layout.shape.bits + layout.slot_bits > 64 {
    none
  } else {
    layout
  }
}

inline fn Span.field(self) -> Field {
  claim every value: Int {
    if @has(value) { result.has(value) }
  }

  Field { low: @low, bits: u64.wrap(@high -% @low).bit_width() }
}

inline fn append(key: u64, bits: Bits, value: u64) -> u64 { (key <<% bits) | value }

inline fn Field.excess(self, value: Int) -> u64 { u64.wrap(value -% @low) }

inline fn Layout.key(self, placement: Placement, slot: Size) -> u64 {
  var key = @z.excess(placement.offset.z)
  key = append(key, @y.bits, @y.excess(placement.offset.y))
  key = append(key, @x.bits, @x.excess(placement.offset.x))
  key = append(key, @shape.bits, @shape.excess(placement.shape))
  append(key, @slot_bits, u64(slot))
}

inline fn Layout.slot(self, key: u64) -> u64 { key & ~(u64.max_value() <<% @slot_bits) }

pub fn sorted(placements: [Placement]) -> List<Placement> {
  claim is_permutation(result, placements) and is_in_order(result)
  claim same as plain_sorted

  if placements.size < 2 or placements.is_sorted_by(sort_key) { return copy placements }
  layout = Layout.of(placements) else return plain_sorted(placements)
  var keys = List.filled_by(placements.size, slot => layout.key(placements[slot], slot))
  spec unsorted = keys
  prove every slot, key in keys { layout.slot(key) == slot } by {
    keys_sort(layout, placements[slot], slot, placements[slot], slot)
  }

  numbers.sort_u64s(edit keys)
  in_order = keys.map(key => placements[Int(layout.slot(key))])
  proof follows_keys(layout, placements, unsorted, keys, in_order)
  in_order
}

// Sorts them, and merges those that place one shape at one offset, so that neither the order of an
// assembly's lines matters, nor how a quantity was split among them.
pub fn tidied(placements: [Placement]) -> List<Placement> {
  claim is_tidy(result) and agree(result, placements)

  in_order = sorted(placements)
  merged(in_order)
}

fn merged(take placements: List<Placement>) -> List<Placement> {
  proved require is_in_order(placements)
  claim is_tidy(result) and agree(result, old placements)

  var kept = 0
  for slot in 0..placements.size {
    invariant 0 <= kept <= slot
      and placements.size == (old placements).size
      and (kept > 0 or slot == 0)
    invariant every later in slot..placements.size { placements[later] == (old placements)[later] }
    invariant kept == 0 or site_of(placements[kept - 1]) == site_of((old placements)[slot - 1])
    invariant is_tidy(placements[..kept]) and agree(placements[..kept], (old placements)[..slot])

    next = placements[slot]
    spec done = placements[..kept]
    if kept > 0
        and placements[kept - 1].offset == next.offset
        and placements[kept - 1].shape == next.shape {
      placements[kept - 1].copies += next.copies
    } else {
      placements[kept] = next
      kept += 1
      prove placements[..kept] == done + [next]
    }
  }

  placements.truncate(kept)
  placements
}

fn sort_key(placement: Placement) -> (Offset, ShapeId) { (placement.offset, placement.shape) }

fn plain_sorted(placements: [Placement]) -> List<Placement> { placements.sorted_by(sort_key) }

proof fn appending_keeps_order(a: u64, b: u64, bits: Bits, u: u64, v: u64, used: Int) {
  require bits < 64,
    used + bits <= 64,
    a.bit_width() <= used,
    b.bit_width() <= used,
    u.bit_width() <= bits,
    v.bit_width() <= bits
  claim (append(a, bits, u) < append(b, bits, v)) == (a < b or (a == b and u < v))
  claim (append(a, bits, u) == append(b, bits, v)) == (a == b and u == v)
  claim append(a, bits, u).bit_width() <= used + bits
    and append(b, bits, v).bit_width() <= used + bits
  claim append(a, bits, u) & ~(u64.max_value() <<% bits) == u

  appends(a, bits, u, used)
  appends(b, bits, v, used)
  shifting_keeps_order(append(a, bits, u), append(b, bits, v), bits)
}

proof fn appends(key: u64, bits: Bits, value: u64, used: Int) {
  require bits < 64, used + bits <= 64, key.bit_width() <= used, value.bit_width() <= bits
  claim append(key, bits, value) >> bits == key by bits
  claim append(key, bits, value) & ~(u64.max_value() <<% bits) == value by bits
  claim append(key, bits, value).bit_width() <= key.bit_width() + bits by bits
}

proof fn shifting_keeps_order(a: u64, b: u64, bits: Bits) {
  spec mask = ~(u64.max_value() <<% bits)

  require bits < 64

  claim (a < b)
    == (a >> bits < b >> bits or (a >> bits == b >> bits and a & mask < b & mask)) by bits
  claim (a == b) == (a >> bits == b >> bits and a & mask == b & mask) by bits
}

proof fn keys_sort(layout: Layout, a: Placement, i: Size, b: Placement, j: Size) {
  require layout.fits(),
    layout.has(a),
    layout.has(b),
    u64(max(i, j)).bit_width() <= layout.slot_bits
  claim layout.slot(layout.key(a, i)) == i
  claim if layout.key(a, i) <= layout.key(b, j) {
    site_of(a) < site_of(b) or (site_of(a) == site_of(b) and i <= j)
  }

  Layout { z, y, x, shape, slot_bits } = layout
  (a1, b1) = (z.excess(a.offset.z), z.excess(b.offset.z))
  appending_keeps_order(a1, b1, y.bits, y.excess(a.offset.y), y.excess(b.offset.y), z.bits)
  (a2, b2) = (append(a1, y.bits, y.excess(a.offset.y)), append(b1, y.bits, y.excess(b.offset.y)))
  appending_keeps_order(a2, b2, x.bits, x.excess(a.offset.x), x.excess(b.offset.x), z.bits + y.bits)
  (a3, b3) = (append(a2, x.bits, x.excess(a.offset.x)), append(b2, x.bits, x.excess(b.offset.x)))
  appending_keeps_order(
    a3,
    b3,
    shape.bits,
    shape.excess(a.shape),
    shape.excess(b.shape),
    z.bits + y.bits + x.bits,
  )
  (a4, b4) =
    (append(a3, shape.bits, shape.excess(a.shape)), append(b3, shape.bits, shape.excess(b.shape)))
  appending_keeps_order(a4, b4, slot_bits, u64(i), u64(j), z.bits + y.bits + x.bits + shape.bits)
}

proof fn follows_keys(
  layout: Layout,
  placements: [Placement],
  unsorted: [u64],
  keys: [u64],
  found: [Placement],
) {
  require 0 < placements.size <= 1 << 56,
    placements.size == unsorted.size == keys.size == found.size
  require layout.fits(),
    u64(placements.size).bit_width() == layout.slot_bits,
    every placement in placements { layout.has(placement) }
  require every slot, key in unsorted {
    key == layout.key(placements[slot], slot) and layout.slot(key) == slot
  }

  require is_permutation(keys, unsorted), every i in 1..keys.size { keys[i - 1] <= keys[i] }
  require every i, key in keys { placements.get(layout.slot(key)) == found[i] }
  claim is_permutation(found, placements) and is_in_order(found)
  claim found == plain_sorted(placements)

  prove keys.map(key => placements.get(layout.slot(key)) else placements[0]) == found
  prove every i, key in keys {
    layout.slot(key) < placements.size and key == layout.key(found[i], Int(layout.slot(key)))
  }

  prove every i in 0..keys.size {
    every j in 0..i { keys[j] <= keys[i] }
  }

  sources = keys.map(key => Int.wrap(layout.slot(key)))
  prove every i, key in keys { sources[i] == layout.slot(key) }
  prove every i in 0..found.size {
    every j in 0..i {
      site_of(found[j]) < site_of(found[i])
        or (site_of(found[j]) == site_of(found[i]) and sources[j] <= sources[i])
    }
  } by {
    keys_sort(layout, found[j], sources[j], found[i], sources[i])
  }

  permutation_map(keys, unsorted, key => Int.wrap(layout.slot(key)))
  prove unsorted.map(key => Int.wrap(layout.slot(key))) == range_list(0, keys.size)
  is_stable(placements, found, sources)
}

proof fn is_stable(placements: [Placement], found: [Placement], sources: [Int]) {
  require is_permutation(sources, range_list(0, placements.size)), found.size == sources.size
  require every i, source in sources { placements.get(source) == found[i] }
  require every i in 0..found.size {
    every j in 0..i {
      site_of(found[j]) < site_of(found[i])
        or (site_of(found[j]) == site_of(found[i]) and sources[j] <= sources[i])
    }
  }

  claim found == plain_sorted(placements)

  prove every source in 0..found.size { sources.count_of(source) == 1 }

  keeps_ties_by_indexes(found, placements, sources, (a, b) => sort_key(a) < sort_key(b))
  stable_sorts_agree(
    found,
    plain_sorted(placements),
    placements,
    (a, b) => sort_key(a) < sort_key(b),
  )
}
