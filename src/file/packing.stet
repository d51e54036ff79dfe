// Packs an assembly's placements into bits. They have to be in order of offset.
//
//   number    how many there are
//   column    their shapes
//   column    their copies
//   1 bit     whether their offsets are on a lattice, which is so unless they're extremely far apart
//   …         the lattice and a sequence of the gaps between their cells, or columns of z, y and x
import ../model/model { Offset, Quantity }
import ../model/shapes { Placement }
import ../spec/codes
import ./bad_index { BadIndex }
import ./bits { Reader, Writer }

// The coordinates on one axis are all `low + step * n`, for an n below `points`.
data Axis { low: Int, step: Quantity = 1, points: Quantity = 1 }

// Every point fits in an Int, and so does the distance between any two.
spec fn Axis.fits(self) -> Bool {
  @step * (@points - 1) <= Int.max_value() and @low + @step * (@points - 1) <= Int.max_value()
}

spec fn Axis.point(self, value: Int) -> Int { (value - @low) / @step }

spec fn Axis.has(self, value: Int) -> Bool {
  0 <= @point(value) < @points and @low + @step * @point(value) == value
}

// Its cells are numbered in the order of their offsets.
data Lattice { z: Axis, y: Axis, x: Axis }

spec fn Lattice.size(self) -> Int { @z.points * @y.points * @x.points }

spec fn Lattice.fits(self) -> Bool {
  @z.fits() and @y.fits() and @x.fits() and @size() <= Int.max_value()
}

spec fn Lattice.has(self, offset: Offset) -> Bool {
  opaque

  @z.has(offset.z) and @y.has(offset.y) and @x.has(offset.x)
}

spec fn Lattice.cell(self, offset: Offset) -> Int {
  opaque

  (@z.point(offset.z) * @y.points + @y.point(offset.y)) * @x.points + @x.point(offset.x)
}

spec fn Lattice.cell_before(self, placements: [Placement], slot: Int) -> Int {
  if 0 < slot <= placements.size { @cell(placements[slot - 1].offset) } else { 0 }
}

spec fn Lattice.gaps(self, placements: [Placement]) -> [Int] {
  opaque

  claim result.size == placements.size
  claim every slot in 0..placements.size {
    result[slot] == @cell(placements[slot].offset) - @cell_before(placements, slot)
  }

  range_list(0, placements.size)
    .map(slot => @cell_before(placements, slot + 1) - @cell_before(placements, slot))
}

spec data AxisCode { axis: Axis, end: Int }

spec fn axis_at(bytes: [u8], at: Int) -> AxisCode? {
  opaque

  low = try codes.signed(bytes, at, 5)
  last = try codes.natural(bytes, low.end, 3)
  if last.value == 0 {
    return AxisCode { axis: Axis { low: low.value }, end: last.end }
  }

  step = try codes.natural(bytes, last.end, 3)
  if max(step.value, last.value) == Int.max_value() { return none }
  AxisCode {
    axis: Axis { low: low.value, step: step.value + 1, points: last.value + 1 },
    end: step.end,
  }
}

// The columns of the format. Each function says where what it expects ends, as in spec/codes.stet.
spec fn shapes_of(placements: [Placement]) -> [Int] { placements.map(child => Int(child.shape)) }
spec fn extras_of(placements: [Placement]) -> [Int] { placements.map(child => child.copies - 1) }

spec fn after_cells(bytes: [u8], at: Int, placements: [Placement]) -> Int? {
  opaque

  z = try axis_at(bytes, at)
  y = try axis_at(bytes, z.end)
  x = try axis_at(bytes, y.end)
  lattice = Lattice { z: z.axis, y: y.axis, x: x.axis }
  if not lattice.fits() or not every child in placements { lattice.has(child.offset) } {
    return none
  }

  if lattice.size() == 1 {
    x.end
  } else {
    codes.after_sequence(bytes, x.end, lattice.gaps(placements), 0)
  }
}

spec fn after_coordinates(bytes: [u8], at: Int, placements: [Placement]) -> Int? {
  opaque

  z_end = try codes.after_column(bytes, at, placements.map(child => child.offset.z))
  y_end = try codes.after_column(bytes, z_end, placements.map(child => child.offset.y))
  codes.after_column(bytes, y_end, placements.map(child => child.offset.x))
}

pub spec fn after_placements(bytes: [u8], at: Int, placements: [Placement]) -> Int? {
  opaque

  counted = try codes.after_natural(bytes, at, 2, placements.size)
  if placements.is_empty() { return counted }
  shapes_end = try codes.after_column(bytes, counted, shapes_of(placements))
  flag = try codes.fixed(bytes, try codes.after_column(bytes, shapes_end, extras_of(placements)), 1)
  if flag.value == 1 {
    after_cells(bytes, flag.end, placements)
  } else {
    after_coordinates(bytes, flag.end, placements)
  }
}

// Returns none if the axis is too long to measure with an Int.
inline fn Axis.through(placements: [Placement], coordinate: fn(Offset) -> Int) -> Axis? {
  claim if result is some(axis) {
    axis.fits()
      and (axis.points > 1 or axis.step == 1)
      and every placement in placements { axis.has(coordinate(placement.offset)) }
  }

  var low = Int.max_value(), high = Int.min_value()
  for slot, placement in placements {
    invariant every earlier in placements[..slot] { low <= coordinate(earlier.offset) <= high }

    low = min(low, coordinate(placement.offset))
    high = max(high, coordinate(placement.offset))
  }

  length = try high.checked_sub(low)
  if length <= 0 { return Axis { low } }
  var step = length, previous = low
  for slot, placement in placements {
    invariant 1 <= step <= length and low <= previous and (previous - low) % step == 0
    invariant every earlier in placements[..slot] { (coordinate(earlier.offset) - low) % step == 0 }

    value = coordinate(placement.offset)
    if value != previous and (value - low) % step != 0 {
      finer = step.gcd(value - low)

      step = finer
    }

    if step == 1 { break }
    previous = value
  }

  axis = Axis { low, step, points: try (length / step).checked_add(1) }

  axis
}

inline fn Axis.point_of(self, value: Int) -> Int {
  if @step == 1 { value - @low } else { (value - @low) / @step }
}

inline fn Axis.value_at(self, point: Int) -> Int {
  proved require @fits() and 0 <= point < @points
  claim never panics
  claim result == @low + @step * point

  @low + @step * point
}

fn Axis.put(self, edit out: Writer) {
  proved require @points > 1 or @step == 1
  claim every piece: List<u8> {
    if out.begins(piece) {
      (old out).begins(piece)
        and axis_at(piece, (old out).position()) == AxisCode { axis: self, end: out.position() }
    }
  }

  out.signed(@low, 5)
  out.natural(@points - 1, 3)
  if @points > 1 { out.natural(@step - 1, 3) }
}

fn Axis.read(edit input: Reader) -> Axis {
  claim never panics
  claim input.bytes == old input.bytes
  claim if succeeds { result.fits() }
  claim if axis_at(input.bytes, old input.position) is some(code) and code.axis.fits() {
    succeeds and result == code.axis and input.position == code.end
  }

  low = input.signed(5)
  last = input.natural(3)
  if last == 0 { return Axis { low } }
  step = input.natural(3).checked_add(1) else fail BadIndex.damaged
  length = step.checked_mul(last) else fail BadIndex.damaged
  if low.checked_add(length) is none { fail BadIndex.damaged }
  Axis { low, step, points: last.checked_add(1) else fail BadIndex.damaged }
}

// Returns none if it has too many cells to number with an Int.
fn Lattice.through(placements: [Placement]) -> Lattice? {
  claim if result is some(lattice) {
    lattice.fits()
      and (every axis in [lattice.z, lattice.y, lattice.x] { axis.points > 1 or axis.step == 1 })
      and every child in placements { lattice.has(child.offset) }
  }

  lattice = Lattice {
    z: try Axis.through(placements, offset => offset.z),
    y: try Axis.through(placements, offset => offset.y),
    x: try Axis.through(placements, offset => offset.x),
  }

  _ = try lattice.cells()
  lattice
}

fn Lattice.cells(self) -> Int? {
  claim (result is none) == (@size() > Int.max_value())
  claim if result is some(cells) { cells == @size() }

  (try @z.points.checked_mul(@y.points)).checked_mul(@x.points)
}

inline fn Lattice.cell_of(self, offset: Offset) -> Int {
  claim result == @cell(offset)

  (@z.point_of(offset.z) * @y.points + @y.point_of(offset.y)) * @x.points + @x.point_of(offset.x)
}

pub fn put(edit out: Writer, placements: [Placement]) {
  claim every piece: List<u8> {
    if out.begins(piece) {
      (old out).begins(piece)
        and after_placements(piece, (old out).position(), placements) == out.position()
    }
  }

  out.natural(placements.size, 2)
  if placements.is_empty() { return }
  out.column(placements.map(child => Int(child.shape)))
  out.column(placements.map(child => child.copies - 1))
  found = Lattice.through(placements)
  out.fixed(u64(Int(found is not none)), 1)
  if found is some(lattice) {
    put_cells(edit out, placements, lattice)
  } else {
    put_coordinates(edit out, placements)
  }
}

fn put_coordinates(edit out: Writer, placements: [Placement]) {
  claim every piece: List<u8> {
    if out.begins(piece) {
      (old out).begins(piece)
        and after_coordinates(piece, (old out).position(), placements) == out.position()
    }
  }

  out.column(placements.map(child => child.offset.z))
  out.column(placements.map(child => child.offset.y))
  out.column(placements.map(child => child.offset.x))
}

fn put_cells(edit out: Writer, placements: [Placement], lattice: Lattice) {
  proved require lattice.fits() and every child in placements { lattice.has(child.offset) }
  proved require every axis in [lattice.z, lattice.y, lattice.x] {
    axis.points > 1 or axis.step == 1
  }

  claim every piece: List<u8> {
    if out.begins(piece) {
      (old out).begins(piece)
        and after_cells(piece, (old out).position(), placements) == out.position()
    }
  }

  lattice.z.put(edit out)
  lattice.y.put(edit out)
  lattice.x.put(edit out)
  if lattice.cells() == 1 { return }
  var gaps = List.filled(placements.size, 0), previous = 0
  for slot, child in placements {
    invariant gaps.size == placements.size and previous == lattice.cell_before(placements, slot)
    invariant every done in 0..slot { gaps[done] == lattice.gaps(placements)[done] }

    cell = lattice.cell_of(child.offset)
    gaps[slot] = cell - replace(edit previous, cell)
  }

  prove gaps == lattice.gaps(placements)
  out.sequence(gaps)
}

pub fn read(edit input: Reader) -> List<Placement> {
  claim never panics
  claim input.bytes == old input.bytes
  claim every wanted: List<Placement> {
    if after_placements(input.bytes, old input.position, wanted) is some(end) {
      succeeds and result == wanted and input.position == end
    }
  }

  var values = List.filled(input.column_size(2), 0)
  if values.is_empty() { return [] }
  var placements = read_shapes(edit input, edit values)
  read_copies(edit input, edit values, edit placements)
  if input.fixed(1) == 1 {
    read_cells(edit input, edit values, edit placements)
  } else {
    read_coordinates(edit input, edit values, edit placements)
  }

  placements
}

// In this and the next three, `values` is scratch space.
inline fn read_shapes(edit input: Reader, edit values: [Int]) -> List<Placement> {
  claim never panics
  claim input.bytes == old input.bytes
  claim if succeeds { result.size == values.size }
  claim every wanted: List<Placement> {
    if wanted.size == values.size
        and codes.after_column(input.bytes, old input.position, shapes_of(wanted)) is some(end) {
      succeeds
        and input.position == end
        and every slot, child in result { child.shape == wanted[slot].shape }
    }
  }

  input.column(edit values)
  var placements =
    List.filled(values.size, Placement { offset: Offset { z: 0, y: 0, x: 0 }, shape: 0, copies: 1 })
  for slot, value in values {
    placements[slot].shape = Size.of(value) else fail BadIndex.damaged
  }

  placements
}

inline fn read_copies(edit input: Reader, edit values: [Int], edit placements: [Placement]) {
  require values.size == placements.size
  claim never panics
  claim input.bytes == old input.bytes
  claim every slot, child in placements { child.shape == (old placements)[slot].shape }
  claim every wanted: List<Placement> {
    if wanted.size == values.size
        and codes.after_column(input.bytes, old input.position, extras_of(wanted)) is some(end) {
      succeeds
        and input.position == end
        and every slot, child in placements { child.copies == wanted[slot].copies }
    }
  }

  input.column(edit values)
  for slot, value in values {
    if not 0 <= value < Int.max_value() { fail BadIndex.damaged }
    placements[slot].copies = value + 1
  }
}

spec fn differ_only_in_offsets(a: [Placement], b: [Placement]) -> Bool {
  a.size == b.size and every slot in 0..a.size {
    a[slot].shape == b[slot].shape and a[slot].copies == b[slot].copies
  }
}

fn read_coordinates(edit input: Reader, edit values: [Int], edit placements: [Placement]) {
  require values.size == placements.size
  claim never panics
  claim input.bytes == old input.bytes
  claim differ_only_in_offsets(placements, old placements)
  claim every wanted: List<Placement> {
    if wanted.size == values.size
        and after_coordinates(input.bytes, old input.position, wanted) is some(end) {
      succeeds
        and input.position == end
        and every slot, child in placements { child.offset == wanted[slot].offset }
    }
  }

  var ys = List.filled(values.size, 0), xs = List.filled(values.size, 0)
  input.column(edit values)
  input.column(edit ys)
  input.column(edit xs)
  for slot, z in values {
    placements[slot].offset = Offset { z, y: ys[slot], x: xs[slot] }
  }
}

fn read_cells(edit input: Reader, edit values: [Int], edit placements: [Placement]) {
  require values.size == placements.size
  claim never panics
  claim input.bytes == old input.bytes
  claim differ_only_in_offsets(placements, old placements)
  claim every wanted: List<Placement> {
    if wanted.size == values.size
        and after_cells(input.bytes, old input.position, wanted) is some(end) {
      succeeds
        and input.position == end
        and every slot, child in placements { child.offset == wanted[slot].offset }
    }
  }

  lattice = Lattice { z: Axis.read(edit input), y: Axis.read(edit input), x: Axis.read(edit input) }
  cells = lattice.cells() else fail BadIndex.damaged
  if cells == 1 { values.fill(0) } else { input.sequence(edit values) }
  prove every wanted: List<Placement> {
    if every child in wanted { lattice.has(child.offset) } {
      every gap in lattice.gaps(wanted) { -cells < gap < cells }
    }
  } by {
    gaps_are_short(lattice, wanted)
  }

  lattice.place(values, edit placements)
}

inline fn Lattice.place(self, gaps: [Int], edit placements: [Placement]) {
  require gaps.size == placements.size
  proved require @fits() and every gap in gaps { gap >= 0 }
  claim never panics
  claim differ_only_in_offsets(placements, old placements)
  claim every wanted: List<Placement> {
    if gaps == @gaps(wanted) and every child in wanted { @has(child.offset) } {
      succeeds and every slot, child in placements { child.offset == wanted[slot].offset }
    }
  }

  cells = @cells() else fail BadIndex.damaged
  var cursor = Cursor { z: @z.low, y: @y.low }
  for slot, gap in gaps {
    invariant every wanted: List<Placement> {
      if gaps == @gaps(wanted) and every child in wanted { @has(child.offset) } {
        cursor.cell == @cell_before(wanted, slot)
          and every done in 0..slot { placements[done].offset == wanted[done].offset }
      }
    }

    if gap >= cells - cursor.cell { fail BadIndex.damaged }
    placements[slot].offset = cursor.move_to(self, cursor.cell + gap)
  }
}

// A cell, with the first of its row, and that row's coordinates.
data Cursor { cell: Int = 0, row_start: Int = 0, z: Int, y: Int }

spec fn Cursor.is_on(self, lattice: Lattice) -> Bool {
  opaque

  claim if result { 0 <= @cell < lattice.size() }

  row = @cell / lattice.x.points
  0 <= @cell < lattice.size()
    and @row_start == row * lattice.x.points
    and @z == lattice.z.low + lattice.z.step * (row / lattice.y.points)
    and @y == lattice.y.low + lattice.y.step * (row % lattice.y.points)
}

// Most gaps in a grid stay in one row, and those need no division.
inline fn Cursor.move_to(edit self, lattice: Lattice, cell: Int) -> Offset {
  proved require lattice.fits() and @is_on(lattice) and @cell <= cell < lattice.size()
  claim never panics
  claim @is_on(lattice) and @cell == cell
  claim every offset: Offset {
    if lattice.has(offset) and lattice.cell(offset) == cell { result == offset }
  } by {
    cell_has_offset(lattice, offset)
  }

  @cell = cell
  if cell - @row_start >= lattice.x.points {
    row = cell / lattice.x.points
    @row_start = row * lattice.x.points
    @z = lattice.z.value_at(row / lattice.y.points)
    @y = lattice.y.value_at(row % lattice.y.points)
  }

  Offset { z: @z, y: @y, x: lattice.x.value_at(cell - @row_start) }
}

proof fn cell_has_offset(lattice: Lattice, offset: Offset) {
  spec row = lattice.cell(offset) / lattice.x.points
  claim if lattice.has(offset) {
    offset.z == lattice.z.low + lattice.z.step * (row / lattice.y.points)
      and offset.y == lattice.y.low + lattice.y.step * (row % lattice.y.points)
      and offset.x == lattice.x.low + lattice.x.step * (lattice.cell(offset) % lattice.x.points)
  }
}

// Nothing calls this, since `about` has the prover try it on each cell that a proof mentions.
proof fn cell_is_inside(lattice: Lattice, offset: Offset) {
  about lattice.has(offset), lattice.cell(offset)
  claim if lattice.has(offset) { 0 <= lattice.cell(offset) < lattice.size() }
}

proof fn gaps_are_short(lattice: Lattice, placements: [Placement]) {
  require every child in placements { lattice.has(child.offset) }
  claim every gap in lattice.gaps(placements) { -lattice.size() < gap < lattice.size() }
}
