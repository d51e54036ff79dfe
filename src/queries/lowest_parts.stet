// Finds where a shape's lowest part is (positions.stet), and remembers it.
import ../file/index { Index, is_steady }
import ../model/positions { Position, lowest_with }
import ../model/shapes { Placement, ShapeId }
import ../spec/saved { Saved }
import ../spec/unfolded { Model, Piece }

// Whether the piece is nowhere before the position. With none, there can't be a piece.
spec fn allows(lowest: Position?, piece: Piece) -> Bool {
  lowest is some(position) and not piece.is_before(position)
}

pub spec fn starts_from(model: Model, shape: ShapeId, lowest: Position?) -> Bool {
  opaque

  every piece: Piece { model.pieces(shape, piece) == 0 or allows(lowest, piece) }
}

spec fn all_start_from(model: Model, placements: [Placement], lowest: Position?) -> Bool {
  opaque

  every piece: Piece {
    model.pieces_in(placements, piece) == 0 or allows(lowest, piece)
  }
}

pub type LowestParts { known: Map<ShapeId, Position?> = Map() }

pub spec fn LowestParts.are_of(self, model: Model) -> Bool {
  every shape, lowest in @known { starts_from(model, shape, lowest) }
}

pub fn LowestParts.new() -> LowestParts {
  claim every model: Model { result.are_of(model) }

  LowestParts {}
}

// An assembly whose lowest part is being looked for, and how many of its placements have been
// searched.
data Search {
  shape: ShapeId,
  placements: List<Placement>,
  done: Size = 0,
  lowest: Position? = none,
}

spec fn Search.is_right(self, model: Model) -> Bool {
  @shape < model.shapes.size
    and model.own(@shape, :parts) == 0
    and @placements == model.placements(@shape)
    and @done <= @placements.size
    and all_start_from(model, @placements[..@done], @lowest)
}

fn Search.of(edit index: Index, shape: ShapeId) -> Search {
  claim every saved: Saved {
    if succeeds and is_steady(old index, saved) {
      index.holds(saved)
        and (saved.book.model.own(shape, :parts) == 1 or result.is_right(saved.book.model))
    }
  }

  Search { shape, placements: index.placements(shape) }
}

// Goes on through the placements. Returns an assembly that has to be searched first, or none at the
// end.
inline fn Search.advance(edit self, index: Index, lowests: LowestParts) -> ShapeId? {
  claim if result is some(child) { not index.is_part(child) } else { @done >= @placements.size }
  claim every saved: Saved {
    if index.holds(saved)
        and lowests.are_of(saved.book.model)
        and (old self).is_right(saved.book.model) {
      @is_right(saved.book.model)
    }
  }

  while @done < @placements.size {
    child = @placements[@done]
    inner = lowests.at_hand(index, child.shape) else return child.shape
    spec before = @lowest
    if inner is some(position) { @lowest = lowest_with(@lowest, position.plus(child.offset)) }
    prove every saved: Saved {
      if starts_from(saved.book.model, child.shape, inner)
          and all_start_from(saved.book.model, @placements[..@done], before) {
        all_start_from(saved.book.model, @placements[..@done + 1], @lowest)
      }
    } by {
      includes(saved.book.model, @placements[..@done], child, before, inner, @lowest)
    }

    @done += 1
  }

  none
}

inline fn LowestParts.at_hand(self, index: Index, shape: ShapeId) -> Position?? {
  claim result is not none or not index.is_part(shape)
  claim every saved: Saved {
    if index.holds(saved) and @are_of(saved.book.model) and result is some(lowest) {
      starts_from(saved.book.model, shape, lowest)
    }
  }

  if index.is_part(shape) { some(some(Position {})) } else { @known.get(shape) }
}

// Returns none if the shape has no parts.
pub fn LowestParts.of(edit self, edit index: Index, shape: ShapeId) -> Position? {
  claim every saved: Saved {
    if succeeds and is_steady(old index, saved) and (old self).are_of(saved.book.model) {
      index.holds(saved)
        and @are_of(saved.book.model)
        and starts_from(saved.book.model, shape, result)
        and shape < saved.book.model.shapes.size
        and (saved.book.model.own(shape, :parts) == 0 or result == Position {})
    }
  }

  if @at_hand(index, shape) is some(lowest) { return lowest }
  var searches: List<Search> = [Search.of(edit index, shape)]
  loop {
    invariant every saved: Saved {
      if is_steady(old index, saved) and (old self).are_of(saved.book.model) {
        index.holds(saved)
          and @are_of(saved.book.model)
          and every each in searches { each.is_right(saved.book.model) }
      }
    }

    var search = searches.pop() else return @known[shape]
    if search.advance(index, self) is some(child) {
      searches.push(search)
      searches.push(Search.of(edit index, child))
    } else {
      prove every saved: Saved {
        if index.holds(saved) and search.is_right(saved.book.model) {
          starts_from(saved.book.model, search.shape, search.lowest)
        }
      } by {
        is_done(saved.book.model, search)
      }

      @known[search.shape] = search.lowest
    }
  }
}

proof fn includes(
  model: Model,
  placements: [Placement],
  child: Placement,
  before: Position?,
  inner: Position?,
  after: Position?,
) {
  require all_start_from(model, placements, before), starts_from(model, child.shape, inner)
  require if before is some(position) { after is some(lowest) and lowest <= position }
  require if inner is some(position) {
    after is some(lowest)
      and not unfolded.piece_at(position, 0)
        .from(-child.offset.z, -child.offset.y, -child.offset.x)
        .is_before(lowest)
  }

  claim all_start_from(model, placements + [child], after)
}

proof fn is_done(model: Model, search: Search) {
  require model.is_sound(), search.is_right(model), search.done >= search.placements.size
  claim starts_from(model, search.shape, search.lowest)

  prove every piece: Piece {
    model.pieces(search.shape, piece) == 0 or allows(search.lowest, piece)
  } by {
    unfolded.pieces_add_up(model, search.shape, piece)
  }
}
