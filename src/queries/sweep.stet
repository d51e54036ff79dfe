// What's left to compare of two shapes, in order of position.
import ../file/bad_index { add_counts, multiply_counts }
import ../file/index { Index, is_steady }
import ../file/patch { Patch }
import ../model/positions { Position }
import ../model/shapes { Placement, ShapeId }
import ../spec/saved { Saved }
import ../spec/unfolded { Model, Piece, piece_at }
import ./lowest_parts { LowestParts }

// Copies of a shape that the sweep hasn't reached. The count is negative for the usual side's.
pub data Unswept { lowest_part: Position, shape: ShapeId, origin: Position, count: Int }

pub spec fn seen_from(piece: Piece, origin: Position) -> Piece {
  piece.from(origin.z, origin.y, origin.x)
}

pub spec fn Unswept.pieces(self, model: Model, piece: Piece) -> Int {
  @count * model.pieces(@shape, seen_from(piece, @origin))
}

// The same, if it's a part.
pub spec fn Unswept.share(self, piece: Piece) -> Int {
  if piece == piece_at(@origin, @shape) { @count } else { 0 }
}

spec fn Unswept.is_right(self, model: Model) -> Bool {
  @shape < model.shapes.size
    and (model.own(@shape, :parts) == 0 or @lowest_part == @origin)
    and every piece: Piece {
      model.pieces(@shape, seen_from(piece, @origin)) == 0 or not piece.is_before(@lowest_part)
    }
}

// An assembly has a higher id than its contents, and its lowest part comes no later. So by the time
// that a shape comes up, all that could hold another copy of it in that place has been opened.
fn sweeps_before(a: Unswept, b: Unswept) -> Bool {
  if a.lowest_part == b.lowest_part { a.shape > b.shape } else { a.lowest_part < b.lowest_part }
}

// The lowest parts are kept from one comparison to the next, since most shapes are in many.
pub type Sweep { unswept: Heap<Unswept> = Heap(), lowests: LowestParts = LowestParts() }
  claim is_heap(@unswept.items(), sweeps_before)

// How many more of the piece the other side has left than the usual one.
pub spec fn Sweep.surplus(self, model: Model, piece: Piece) -> Int {
  @unswept.items().sum(entry => entry.pieces(model, piece))
}

pub spec fn Sweep.is_right(self, model: Model) -> Bool {
  @lowests.are_of(model) and every entry in @unswept.items() { entry.is_right(model) }
}

pub spec fn Sweep.is_empty(self) -> Bool { @unswept.items().is_empty() }

pub fn Sweep.new() -> Sweep {
  claim every model: Model { result.is_right(model) }

  Sweep {}
}

pub fn Sweep.restart(edit self) {
  claim @is_empty() and every model: Model {
    if (old self).is_right(model) { @is_right(model) }
  }

  @unswept = Heap()
}

pub fn Sweep.add(edit self, edit index: Index, shape: ShapeId, origin: Position, count: Int) {
  claim every saved: Saved {
    if succeeds and is_steady(old index, saved) and (old self).is_right(saved.book.model) {
      index.holds(saved) and @is_right(saved.book.model) and every piece: Piece {
        @surplus(saved.book.model, piece)
          == (old self).surplus(saved.book.model, piece)
            + count * saved.book.model.pieces(shape, seen_from(piece, origin))
      }
    }
  }

  found = @lowests.of(edit index, shape)
  lowest = found else return
  lowest_part = Position { z: origin.z + lowest.z, y: origin.y + lowest.y, x: origin.x + lowest.x }
  @push(Unswept { lowest_part, shape, origin, count })
}

inline fn Sweep.push(edit self, entry: Unswept) {
  claim every model: Model {
    if (old self).is_right(model) and entry.is_right(model) { @is_right(model) }
  }

  claim every model: Model {
    every piece: Piece {
      @surplus(model, piece) == (old self).surplus(model, piece) + entry.pieces(model, piece)
    }
  }

  @unswept.push(entry, sweeps_before)
}

inline fn Sweep.pop(edit self) -> Unswept? {
  claim result == (old @unswept).items().first()
  claim result is not none or @is_empty()
  claim if result is some(next) {
    every entry in @unswept.items() {
      (old @unswept).items().has(entry) and not sweeps_before(entry, next)
    }
  }

  claim every model: Model {
    if (old self).is_right(model) {
      @is_right(model) and if result is some(next) { next.is_right(model) }
    }
  }

  claim every model: Model {
    every piece: Piece {
      if result is some(next) {
        (old self).surplus(model, piece) == @surplus(model, piece) + next.pieces(model, piece)
      }
    }
  }

  @unswept.pop(sweeps_before)
}

// Removes the next in the sweep, with all other copies of its shape at its origin.
pub fn Sweep.next(edit self) -> Unswept? {
  claim if succeeds and result is none { (old self).is_empty() and @is_empty() }
  claim every model: Model {
    if succeeds and (old self).is_right(model) { @is_right(model) }
  }

  claim every model: Model {
    if succeeds and result is some(next) and model.is_sound() and (old self).is_right(model) {
      next.shape < model.shapes.size
        and (every piece: Piece {
          (old self).surplus(model, piece) == @surplus(model, piece) + next.pieces(model, piece)
        })
        and (model.own(next.shape, :parts) == 0
          or @surplus(model, piece_at(next.origin, next.shape)) == 0)
    }
  } by {
    if succeeds
        and result is some(next)
        and model.is_sound()
        and (old self).is_right(model)
        and model.own(next.shape, :parts) == 1 {
      leaves_no_twin(self, model, next)
    }
  }

  var next = try @pop()
  while @unswept.peek() is some(twin) and twin.shape == next.shape and twin.origin == next.origin {
    invariant every model: Model {
      if (old self).is_right(model) {
        @is_right(model) and next.is_right(model) and every piece: Piece {
          (old self).surplus(model, piece) == @surplus(model, piece) + next.pieces(model, piece)
        }
      }
    }

    next.count = add_counts(next.count, twin.count)
    _ = @pop()
  }

  next
}

// Puts an assembly's contents in its place in the sweep. If the other side has an assembly at the
// same origin next, that's opened too, and what they both place never enters the sweep.
pub fn Sweep.open(edit self, edit index: Index, assembly: Unswept) {
  claim every saved: Saved {
    if succeeds
        and is_steady(old index, saved)
        and (old self).is_right(saved.book.model)
        and saved.book.model.own(assembly.shape, :parts) == 0 {
      index.holds(saved) and @is_right(saved.book.model) and every piece: Piece {
        @surplus(saved.book.model, piece)
          == (old self).surplus(saved.book.model, piece) + assembly.pieces(saved.book.model, piece)
      }
    }
  }

  ours = index.placements(assembly.shape)
  rival = @take_rival(index, assembly)
    else return @add_all(edit index, ours, assembly.origin, assembly.count)
  proof holds_its_pieces(old index, rival.shape)
  theirs = index.placements(rival.shape)
  @add_changes(edit index, theirs, ours, assembly.origin, assembly.count)
}

inline fn Sweep.take_rival(edit self, index: Index, assembly: Unswept) -> Unswept? {
  claim result is not none or identical(self, old self)
  claim if result is some(rival) {
    rival.origin == assembly.origin and rival.count == -assembly.count
  }

  claim every saved: Saved {
    if result is some(rival) and index.holds(saved) and (old self).is_right(saved.book.model) {
      @is_right(saved.book.model)
        and saved.book.model.own(rival.shape, :parts) == 0
        and every piece: Piece {
          (old self).surplus(saved.book.model, piece)
            == @surplus(saved.book.model, piece) + rival.pieces(saved.book.model, piece)
        }
    }
  }

  rival = try @unswept.peek()
  is_rival = rival.origin == assembly.origin
    and i128(rival.count) + assembly.count == 0
    and not index.is_part(rival.shape)
  if is_rival { @pop() } else { none }
}

inline fn Sweep.add_changes(
  edit self,
  edit index: Index,
  from: [Placement],
  to: [Placement],
  origin: Position,
  count: Int,
) {
  claim every saved: Saved {
    if succeeds and is_steady(old index, saved) and (old self).is_right(saved.book.model) {
      index.holds(saved) and @is_right(saved.book.model) and every piece: Piece {
        @surplus(saved.book.model, piece)
          == (old self).surplus(saved.book.model, piece)
            + count * saved.book.model.pieces_in(to, seen_from(piece, origin))
            - count * saved.book.model.pieces_in(from, seen_from(piece, origin))
      }
    }
  }

  patch = Patch.between(from, to, Int.max_value()) else panic("there's no limit")
  removed = patch.removed.map(slot => from[slot])
  prove removed == patch.taken_from(from)
  proof pieces_balance(from, patch.added, to, removed, origin, count)
  @add_all(edit index, patch.added, origin, count)
  @add_all(edit index, removed, origin, multiply_counts(count, -1))
}

fn Sweep.add_all(
  edit self,
  edit index: Index,
  placements: [Placement],
  origin: Position,
  count: Int,
) {
  claim every saved: Saved {
    if succeeds and is_steady(old index, saved) and (old self).is_right(saved.book.model) {
      index.holds(saved) and @is_right(saved.book.model) and every piece: Piece {
        @surplus(saved.book.model, piece)
          == (old self).surplus(saved.book.model, piece)
            + count * saved.book.model.pieces_in(placements, seen_from(piece, origin))
      }
    }
  }

  for slot, child in placements {
    invariant every saved: Saved {
      if is_steady(old index, saved) and (old self).is_right(saved.book.model) {
        index.holds(saved) and @is_right(saved.book.model) and every piece: Piece {
          @surplus(saved.book.model, piece)
            == (old self).surplus(saved.book.model, piece)
              + count * saved.book.model.pieces_in(placements[..slot], seen_from(piece, origin))
        }
      }
    }

    @add(edit index, child.shape, origin.plus(child.offset), multiply_counts(count, child.copies))
  }
}

pub proof fn holds_its_pieces(index: Index, shape: ShapeId) {
  claim every saved: Saved {
    every piece: Piece {
      if index.holds(saved) and shape < saved.book.model.shapes.size {
        saved.book.model.pieces(shape, piece)
          == if saved.book.model.own(shape, :parts) == 1 {
            Int(piece == Piece { z: 0, y: 0, x: 0, part: shape })
          } else {
            saved.book.model.pieces_in(saved.book.model.placements(shape), piece)
          }
      }
    }
  } by {
    if index.holds(saved) and shape < saved.book.model.shapes.size {
      unfolded.pieces_add_up(saved.book.model, shape, piece)
    }
  }
}

proof fn pieces_balance(
  from: [Placement],
  added: [Placement],
  to: [Placement],
  removed: [Placement],
  origin: Position,
  count: Int,
) {
  require is_permutation(from + added, to + removed)
  claim every saved: Saved {
    every piece: Piece {
      count * saved.book.model.pieces_in(from, seen_from(piece, origin))
          + count * saved.book.model.pieces_in(added, seen_from(piece, origin))
        == count * saved.book.model.pieces_in(to, seen_from(piece, origin))
          + count * saved.book.model.pieces_in(removed, seen_from(piece, origin))
    }
  }
}

// Once a part and its twins are out, nothing that's left has that piece.
proof fn leaves_no_twin(sweep: Sweep, model: Model, part: Unswept) {
  spec items = sweep.unswept.items()

  require sweep.is_right(model), part.is_right(model), model.own(part.shape, :parts) == 1
  require every entry in items { not sweeps_before(entry, part) }
  require if items.first() is some(top) { top.shape != part.shape or top.origin != part.origin }

  claim sweep.surplus(model, piece_at(part.origin, part.shape)) == 0
}
