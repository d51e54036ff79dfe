// Packs an assembly's placements into bits. They have to be in order of offset.
//
//   number    how many there are
//   column    their shapes
//   column    their copies
//   1 bit     whether their offsets are on a lattice, which is so unless they're extremely far apart
//   …         the lattice and a sequence of the gaps between their cells, or columns of z, y and x
import ./bad_index { BadIndex }
import ./bits { Reader, Writer }
import ./model { Offset, Quantity }
import ./shapes { Placement }

// The coordinates on one axis are all `low + step * n`, for an n below `points`.
data Axis { low: Int, step: Quantity = 1, points: Quantity = 1 }

// Its cells are numbered in the order of their offsets.
data Lattice { z: Axis, y: Axis, x: Axis }

// Returns none if the axis is too long to measure with an Int.
inline fn Axis.through(placements: [Placement], coordinate: fn(Offset) -> Int) -> Axis? {
  var low = Int.max_value(), high = Int.min_value()
  for placement in placements {
    low = min(low, coordinate(placement.offset))
    high = max(high, coordinate(placement.offset))
  }

  length = try high.checked_sub(low)
  if length == 0 { return Axis { low } }
  var step = length, previous = low
  for placement in placements {
    value = coordinate(placement.offset)
    if value != previous and (value - low) % step != 0 { step = step.gcd(value - low) }
    if step == 1 { break }
    previous = value
  }

  Axis { low, step, points: try (length / step).checked_add(1) }
}

inline fn Axis.point_of(self, value: Int) -> Int {
  if @step == 1 { value - @low } else { (value - @low) / @step }
}

inline fn Axis.value_at(self, point: Int) -> Int { @low + @step * point }

fn Axis.put(self, edit out: Writer) {
  out.signed(@low, 5)
  out.natural(@points - 1, 3)
  if @points > 1 { out.natural(@step - 1, 3) }
}

fn Axis.read(edit input: Reader) -> Axis {
  low = input.signed(5)
  last = input.natural(3)
  if last == 0 { return Axis { low } }
  step = input.natural(3).checked_add(1) else fail BadIndex.damaged
  length = step.checked_mul(last) else fail BadIndex.damaged
  if low.checked_add(length) is none { fail BadIndex.damaged }
  Axis { low, step, points: last.checked_add(1) else fail BadIndex.damaged }
}

// Returns none if it has too many cells to number with an Int.
fn Lattice.through(placements: [Placement]) -> Lattice? {
  lattice = Lattice {
    z: try Axis.through(placements, offset => offset.z),
    y: try Axis.through(placements, offset => offset.y),
    x: try Axis.through(placements, offset => offset.x),
  }

  _ = try lattice.cells()
  lattice
}

fn Lattice.cells(self) -> Int? {
  (try @z.points.checked_mul(@y.points)).checked_mul(@x.points)
}

inline fn Lattice.cell_of(self, offset: Offset) -> Int {
  (@z.point_of(offset.z) * @y.points + @y.point_of(offset.y)) * @x.points + @x.point_of(offset.x)
}

pub fn put(edit out: Writer, placements: [Placement]) {
  out.natural(placements.size, 2)
  if placements.is_empty() { return }
  out.column(placements.map(placement => placement.shape))
  out.column(placements.map(placement => placement.copies - 1))
  lattice = Lattice.through(placements) else {
    out.fixed(0, 1)
    out.column(placements.map(placement => placement.offset.z))
    out.column(placements.map(placement => placement.offset.y))
    out.column(placements.map(placement => placement.offset.x))
    return
  }

  out.fixed(1, 1)
  for axis in [lattice.z, lattice.y, lattice.x] { axis.put(edit out) }
  if lattice.cells() == 1 { return }
  var previous = 0
  gaps = List.filled_by(placements.size, slot => {
    cell = lattice.cell_of(placements[slot].offset)
    cell - replace(edit previous, cell)
  })

  out.sequence(gaps)
}

pub fn read(edit input: Reader) -> List<Placement> {
  var values = List.filled(input.column_size(2), 0)
  if values.is_empty() { return [] }
  input.column(edit values)
  var placements = values.map(value => Placement {
    offset: Offset { z: 0, y: 0, x: 0 },
    shape: Size.of(value) else fail BadIndex.damaged,
    copies: 1,
  })

  input.column(edit values)
  for slot, value in values {
    if not 0 <= value < Int.max_value() { fail BadIndex.damaged }
    placements[slot].copies = value + 1
  }

  if input.fixed(1) == 1 {
    read_cells(edit input, edit values, edit placements)
  } else {
    input.column(edit values)
    for slot, z in values { placements[slot].offset.z = z }
    input.column(edit values)
    for slot, y in values { placements[slot].offset.y = y }
    input.column(edit values)
    for slot, x in values { placements[slot].offset.x = x }
  }

  placements
}

fn read_cells(edit input: Reader, edit gaps: [Int], edit placements: [Placement]) {
  require gaps.size == placements.size

  lattice = Lattice { z: Axis.read(edit input), y: Axis.read(edit input), x: Axis.read(edit input) }
  cells = lattice.cells() else fail BadIndex.damaged
  if cells == 1 { gaps.fill(0) } else { input.sequence(edit gaps) }

  // Most gaps in a grid stay in one row, and those need no division.
  var cell = 0, row_start = 0, z = lattice.z.low, y = lattice.y.low
  for slot, gap in gaps {
    if gap >= cells - cell { fail BadIndex.damaged }
    cell += gap
    if cell - row_start >= lattice.x.points {
      row = cell / lattice.x.points
      row_start = row * lattice.x.points
      z = lattice.z.value_at(row / lattice.y.points)
      y = lattice.y.value_at(row % lattice.y.points)
    }

    placements[slot].offset = Offset { z, y, x: lattice.x.value_at(cell - row_start) }
  }
}
