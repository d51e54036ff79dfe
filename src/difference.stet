// Finds the parts by which two shapes differ, when their origins are laid on each other.
//
// It sweeps through both at once, in order of position. What they share at the same place cancels
// out unopened, and the sweep stops as soon as too many parts differ.
import ./bad_index { add_counts, multiply_counts }
import ./index { Index }
import ./patch { Patch }
import ./route { Position }
import ./shapes { Placement, ShapeId }

// Some pieces of one part, at a position from the compared shapes' origin.
pub data Parts { position: Position, part: ShapeId, count: Int }

pub Parts is Ordered

pub data Difference { missing: List<Parts> = [], extra: List<Parts> = [] }

// The fewest parts to add, remove or change. A part that has moved, or has been swapped for
// another, is both missing and extra, and counts once.
pub fn Difference.size(self) -> Int {
  max(@missing.sum(parts => parts.count), @extra.sum(parts => parts.count))
}

// What it learns about a shape is kept, since most are compared many times.
pub type Comparer {
  limit: Int,
  part_counts: List<Int?>,
  // Where an assembly's first part is, if it has any.
  first_parts: Map<ShapeId, Position?> = Map(),
  too_far: Set<(ShapeId, ShapeId)> = Set(),
}

pub fn Comparer.new(index: Index, limit: Int) -> Comparer {
  Comparer { limit, part_counts: List.filled(index.root() + 1, none) }
}

fn Comparer.part_count(edit self, edit index: Index, shape: ShapeId) -> Int {
  if @part_counts[shape] is some(known) { return known }
  count = index.weight(shape, :parts)
  @part_counts[shape] = count
  count
}

// An assembly whose first part is being looked for, and those in it that are still to be searched.
data Search { shape: ShapeId, first: Position?, unsearched: List<Placement> }

fn Search.of(edit index: Index, shape: ShapeId) -> Search {
  placements = index.placements(shape)
  part = placements.first_where(child => index.is_part(child.shape))
  Search {
    shape,
    first: part.map(found => Position {}.plus(found.offset)),
    unsearched: placements.filter(child => not index.is_part(child.shape)),
  }
}

fn Comparer.first_part(edit self, edit index: Index, shape: ShapeId) -> Position? {
  if index.is_part(shape) { return Position {} }
  if @first_parts.get(shape) is some(known) { return known }
  var searches: List<Search> = [Search.of(edit index, shape)]
  while edit searches.last() is some(search) {
    child = search.unsearched.last() else {
      @first_parts[search.shape] = search.first
      searches.pop()
      continue
    }

    if @first_parts.get(child.shape) is some(known) {
      if known is some(inner) {
        position = inner.plus(child.offset)
        search.first = min(search.first else position, position)
      }

      search.unsearched.pop()
    } else {
      deeper = Search.of(edit index, child.shape)
      searches.push(deeper)
    }
  }

  @first_parts[shape]
}

// Copies of a shape that the sweep hasn't reached. The count is negative for the usual side's.
data Unswept { first_part: Position, shape: ShapeId, origin: Position, count: Int }

// An assembly has a higher id than its contents, and no later first part. So by the time that a
// shape comes up, all that could hold another copy of it in that place has been opened.
fn sweeps_before(a: Unswept, b: Unswept) -> Bool {
  if a.first_part == b.first_part { a.shape > b.shape } else { a.first_part < b.first_part }
}

// Removes the next in the sweep, with all other copies of its shape at its origin.
fn next_place(edit unswept: Heap<Unswept>) -> Unswept? {
  var next = try unswept.pop(sweeps_before)
  while unswept.peek() is some(twin) and twin.shape == next.shape and twin.origin == next.origin {
    next.count = add_counts(next.count, twin.count)
    unswept.pop(sweeps_before)
  }

  next
}

fn Comparer.add(
  edit self,
  edit index: Index,
  edit unswept: Heap<Unswept>,
  shape: ShapeId,
  origin: Position,
  count: Int,
) {
  first = @first_part(edit index, shape) else return
  first_part = Position { z: origin.z + first.z, y: origin.y + first.y, x: origin.x + first.x }
  unswept.push(Unswept { first_part, shape, origin, count }, sweeps_before)
}

// Puts an assembly's contents in its place in the sweep. If the other side has an assembly at the
// same origin next, that's opened too, and what they both place never enters the sweep.
fn Comparer.open(edit self, edit index: Index, edit unswept: Heap<Unswept>, assembly: Unswept) {
  var ours = index.placements(assembly.shape), theirs = List<Placement>()
  if unswept.peek() is some(rival)
      and rival.origin == assembly.origin
      and i128(rival.count) + assembly.count == 0
      and not index.is_part(rival.shape) {
    theirs = index.placements(rival.shape)
    unswept.pop(sweeps_before)
    patch = Patch.between(theirs, ours, Int.max_value()) else panic("there's no limit")
    theirs = patch.removed.map(slot => theirs[slot])
    ours = patch.added
  }

  for side, placements in [ours, theirs] {
    for child in placements {
      count = multiply_counts(assembly.count, if side == 0 { child.copies } else { -child.copies })
      @add(edit index, edit unswept, child.shape, assembly.origin.plus(child.offset), count)
    }
  }
}

// Returns what `other` has that `usual` doesn't, and the reverse, or none if the size of that
// difference is over the limit.
pub fn Comparer.difference(
  edit self,
  edit index: Index,
  usual: ShapeId,
  other: ShapeId,
) -> Difference? {
  gap = @part_count(edit index, usual) - @part_count(edit index, other)
  if gap.abs() > @limit or @too_far.has((usual, other)) { return none }
  found = @sweep(edit index, usual, other)
  if found is none { @too_far.add((usual, other)) }
  found
}

fn Comparer.sweep(edit self, edit index: Index, usual: ShapeId, other: ShapeId) -> Difference? {
  var unswept = Heap<Unswept>(), difference = Difference {}, missing_count = 0, extra_count = 0
  @add(edit index, edit unswept, usual, Position {}, -1)
  @add(edit index, edit unswept, other, Position {}, 1)
  while next_place(edit unswept) is some(next) {
    if next.count == 0 { continue }
    if not index.is_part(next.shape) {
      @open(edit index, edit unswept, next)
    } else if next.count < 0 {
      count = multiply_counts(next.count, -1)
      difference.missing.push(Parts { position: next.origin, part: next.shape, count })
      missing_count = add_counts(missing_count, count)
    } else {
      difference.extra.push(Parts { position: next.origin, part: next.shape, count: next.count })
      extra_count = add_counts(extra_count, next.count)
    }

    if max(missing_count, extra_count) > @limit { return none }
  }

  difference.missing.sort()
  difference.extra.sort()
  difference
}
