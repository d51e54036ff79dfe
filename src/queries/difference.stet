// Finds the parts by which two shapes differ, when their origins are laid on each other.
//
// It sweeps through both at once, in order of position. What they share at the same place cancels
// out unopened, and the sweep stops as soon as too many parts differ.
import ../file/bad_index { add_counts, multiply_counts }
import ../file/index { Index, is_steady }
import ../model/positions { Position }
import ../model/shapes { ShapeId }
import ../spec/saved { Saved }
import ../spec/unfolded { Changes, Model, Piece, Pile, are_piles, piece_at, tally, total }
import ./sweep { Sweep, Unswept, holds_its_pieces }

// Some pieces of one part, at a position from the compared shapes' origin.
pub data Parts { position: Position, part: ShapeId, count: Int }

pub Parts is Ordered

pub data Difference { missing: List<Parts> = [], extra: List<Parts> = [] }

pub spec fn piles_of(list: [Parts]) -> [Pile] {
  list.map(parts => Pile { piece: piece_at(parts.position, parts.part), count: parts.count })
}

pub spec fn Difference.changes(self) -> Changes {
  Changes { missing: piles_of(@missing), extra: piles_of(@extra) }
}

// Rule 5, for two shapes: it's found exactly if it's within the limit, and has exactly the parts
// that differ.
pub spec fn is_answer(
  model: Model,
  usual: ShapeId,
  other: ShapeId,
  limit: Int,
  answer: Difference?,
) -> Bool {
  opaque

  found = answer else return model.differ_by_more(usual, other, limit)
  model.differ_by(usual, other, found.changes()) and found.changes().size() <= max(limit, 0)
}

// The fewest parts to add, remove or change. A part that has moved, or has been swapped for
// another, is both missing and extra, and counts once.
pub fn Difference.size(self) -> Int {
  claim result == @changes().size()

  max(@missing.sum(parts => parts.count), @extra.sum(parts => parts.count))
}

// What it learns about a shape is kept, since most are compared many times.
pub type Comparer {
  pub readonly limit: Int,
  part_counts: List<Int?>,
  sweep: Sweep = Sweep(),
  too_far: Set<(ShapeId, ShapeId)> = Set(),
}

pub spec fn Comparer.is_right(self, model: Model) -> Bool {
  @sweep.is_right(model)
    and (every shape, count in @part_counts {
      count is none or count == model.count(shape, :parts)
    })
    and every pair in @too_far { model.differ_by_more(pair.0, pair.1, @limit) }
}

pub fn Comparer.new(index: Index, limit: Int) -> Comparer {
  claim result.limit == limit and every model: Model { result.is_right(model) }

  Comparer { limit, part_counts: List.filled(index.root() + 1, none) }
}

fn Comparer.part_count(edit self, edit index: Index, shape: ShapeId) -> Int {
  claim every saved: Saved {
    if succeeds and is_steady(old index, saved) and (old self).is_right(saved.book.model) {
      index.holds(saved)
        and @is_right(saved.book.model)
        and result == saved.book.model.count(shape, :parts)
    }
  }

  if @part_counts[shape] is some(known) { return known }
  count = index.weight(shape, :parts)
  @part_counts[shape] = count
  count
}

// Returns what `other` has that `usual` doesn't, and the reverse, or none if the size of that
// difference is over the limit.
pub fn Comparer.difference(
  edit self,
  edit index: Index,
  usual: ShapeId,
  other: ShapeId,
) -> Difference? {
  claim @limit == old @limit
  claim every saved: Saved {
    if succeeds and is_steady(old index, saved) and (old self).is_right(saved.book.model) {
      index.holds(saved)
        and @is_right(saved.book.model)
        and is_answer(saved.book.model, usual, other, @limit, result)
    }
  } by {
    model = saved.book.model
    if (model.count(usual, :parts) - model.count(other, :parts)).abs() > @limit {
      unfolded.differ_by_their_counts(model, usual, other, @limit)
    }
  }

  gap = @part_count(edit index, usual) - @part_count(edit index, other)
  if gap.abs() > @limit or @too_far.has((usual, other)) { return none }
  found = sweep_through(edit @sweep, edit index, usual, other, @limit)
  if found is none { @too_far.add((usual, other)) }
  found
}

// The parts that have been found to differ, and how many are on each side.
type DifferenceSoFar {
  difference: Difference = Difference {},
  missing_count: Int = 0,
  extra_count: Int = 0,
}
  claim are_piles(@changes().missing) and @missing_count == total(@changes().missing)
  claim are_piles(@changes().extra) and @extra_count == total(@changes().extra)

spec fn DifferenceSoFar.changes(self) -> Changes { @difference.changes() }

inline fn DifferenceSoFar.add(edit self, part: Unswept) {
  require part.count != 0
  claim every piece: Piece {
    if succeeds {
      tally(@changes().missing, piece)
          == tally((old self).changes().missing, piece) + max(-part.share(piece), 0)
        and tally(@changes().extra, piece)
          == tally((old self).changes().extra, piece) + max(part.share(piece), 0)
    }
  }

  if part.count < 0 {
    count = multiply_counts(part.count, -1)
    @missing_count = add_counts(@missing_count, count)
    @difference.missing.push(Parts { position: part.origin, part: part.shape, count })
  } else {
    @extra_count = add_counts(@extra_count, part.count)
    @difference.extra.push(Parts { position: part.origin, part: part.shape, count: part.count })
  }
}

// Each piece's surplus is either all still in the sweep, or all found.
spec fn accounts_for(
  found: Changes,
  sweep: Sweep,
  model: Model,
  usual: ShapeId,
  other: ShapeId,
) -> Bool {
  every piece: Piece {
    (found.has_exactly(piece, 0)
        and sweep.surplus(model, piece) == model.surplus(usual, other, piece))
      or (found.has_exactly(piece, model.surplus(usual, other, piece))
        and sweep.surplus(model, piece) == 0)
  }
}

// Compares two shapes as a Comparer does, but without its shortcuts or its record of pairs.
pub fn sweep_through(
  edit sweep: Sweep,
  edit index: Index,
  usual: ShapeId,
  other: ShapeId,
  limit: Int,
) -> Difference? {
  claim every saved: Saved {
    if succeeds and is_steady(old index, saved) and (old sweep).is_right(saved.book.model) {
      index.holds(saved)
        and sweep.is_right(saved.book.model)
        and is_answer(saved.book.model, usual, other, limit, result)
    }
  }

  var found = DifferenceSoFar {}
  sweep.restart()
  sweep.add(edit index, usual, Position {}, -1)
  sweep.add(edit index, other, Position {}, 1)
  loop {
    invariant found.changes().size() <= max(limit, 0)
    invariant every saved: Saved {
      if is_steady(old index, saved) and (old sweep).is_right(saved.book.model) {
        index.holds(saved)
          and sweep.is_right(saved.book.model)
          and accounts_for(found.changes(), sweep, saved.book.model, usual, other)
      }
    }

    if not step(edit sweep, edit index, edit found, usual, other) { break }
    if max(found.missing_count, found.extra_count) > limit {
      proof is_too_far(found, sweep, usual, other, limit)
      return none
    }
  }

  var difference = copy found.difference
  difference.missing.sort()
  difference.extra.sort()
  proof is_complete(found, sweep, usual, other, limit, difference)
  difference
}

// Deals with what's next in the sweep. Returns false if nothing is.
inline fn step(
  edit sweep: Sweep,
  edit index: Index,
  edit found: DifferenceSoFar,
  usual: ShapeId,
  other: ShapeId,
) -> Bool {
  claim if succeeds and not result { sweep.is_empty() and found == old found }
  claim every saved: Saved {
    if succeeds
        and is_steady(old index, saved)
        and (old sweep).is_right(saved.book.model)
        and accounts_for((old found).changes(), old sweep, saved.book.model, usual, other) {
      index.holds(saved)
        and sweep.is_right(saved.book.model)
        and accounts_for(found.changes(), sweep, saved.book.model, usual, other)
    }
  }

  next = sweep.next() else return false
  if next.count == 0 { return true }
  proof holds_its_pieces(index, next.shape)
  if index.is_part(next.shape) { found.add(next) } else { sweep.open(edit index, next) }
  true
}

proof fn is_too_far(
  found: DifferenceSoFar,
  sweep: Sweep,
  usual: ShapeId,
  other: ShapeId,
  limit: Int,
) {
  require found.changes().size() > limit
  claim every saved: Saved {
    if accounts_for(found.changes(), sweep, saved.book.model, usual, other) {
      is_answer(saved.book.model, usual, other, limit, none)
    }
  } by {
    unfolded.are_too_many(saved.book.model, usual, other, found.changes(), limit)
  }
}

proof fn is_complete(
  found: DifferenceSoFar,
  sweep: Sweep,
  usual: ShapeId,
  other: ShapeId,
  limit: Int,
  sorted: Difference,
) {
  require sweep.is_empty(), found.changes().size() <= max(limit, 0)
  require is_permutation(sorted.missing, found.difference.missing),
    is_permutation(sorted.extra, found.difference.extra)
  claim every saved: Saved {
    if accounts_for(found.changes(), sweep, saved.book.model, usual, other) {
      is_answer(saved.book.model, usual, other, limit, sorted)
    }
  } by {
    order_changes_nothing(sorted.missing, found.difference.missing)
    order_changes_nothing(sorted.extra, found.difference.extra)
  }
}

proof fn order_changes_nothing(a: [Parts], b: [Parts]) {
  require is_permutation(a, b), are_piles(piles_of(b))
  claim are_piles(piles_of(a)) and total(piles_of(a)) == total(piles_of(b))
  claim every piece: Piece { tally(piles_of(a), piece) == tally(piles_of(b), piece) }
}
