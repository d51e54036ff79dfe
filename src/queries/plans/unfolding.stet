// All of one shape's parts, with their positions. That's as long as its text, so it's only for when
// there are many plans to tell apart.
import ../../file/bad_index { multiply_counts }
import ../../file/index { Index, is_steady }
import ../../model/hashing
import ../../model/positions { Position }
import ../../model/shapes { Placement, ShapeId }
import ../../spec/overlap { are_all_of }
import ../../spec/saved { Saved }
import ../../spec/unfolded { Model, Piece, are_piles, piece_at, tally }
import ../difference { Parts, piles_of }
import ../sweep { holds_its_pieces, seen_from }

// Copies of a part or an assembly that are still to be unfolded.
data Pending { origin: Position, shape: ShapeId, copies: Int }

spec fn pieces_among(pending: [Pending], model: Model, piece: Piece) -> Int {
  pending.sum(entry => entry.copies * model.pieces(entry.shape, seen_from(piece, entry.origin)))
}

// The same part may come up more than once at one position.
pub fn unfold(edit index: Index, shape: ShapeId) -> List<Parts> {
  claim if succeeds { are_piles(piles_of(result)) }
  claim every saved: Saved {
    if succeeds and is_steady(old index, saved) {
      index.holds(saved) and are_all_of(piles_of(result), saved.book.model, shape)
    }
  }

  var found = List<Parts>()
  var pending: List<Pending> = [Pending { origin: Position {}, shape, copies: 1 }]
  loop {
    invariant are_piles(piles_of(found)) and every entry in pending { entry.copies > 0 }
    invariant every saved: Saved {
      if is_steady(old index, saved) {
        index.holds(saved) and every piece: Piece {
          tally(piles_of(found), piece) + pieces_among(pending, saved.book.model, piece)
            == saved.book.model.pieces(shape, piece)
        }
      }
    }

    next = pending.pop() else return found
    proof holds_its_pieces(index, next.shape)
    if index.is_part(next.shape) {
      found.push(Parts { position: next.origin, part: next.shape, count: next.copies })
    } else {
      add_contents(edit pending, next, index.placements(next.shape))
    }
  }
}

fn add_contents(edit pending: List<Pending>, parent: Pending, placements: [Placement]) {
  proved require parent.copies > 0 and every entry in pending { entry.copies > 0 }
  claim every entry in pending { entry.copies > 0 }
  claim every model: Model, piece: Piece {
    if succeeds {
      pieces_among(pending, model, piece)
        == pieces_among(old pending, model, piece)
          + parent.copies * model.pieces_in(placements, seen_from(piece, parent.origin))
    }
  }

  for slot, child in placements {
    invariant every entry in pending { entry.copies > 0 }
    invariant every model: Model, piece: Piece {
      pieces_among(pending, model, piece)
        == pieces_among(old pending, model, piece)
          + parent.copies * model.pieces_in(placements[..slot], seen_from(piece, parent.origin))
    }

    pending.push(Pending {
      origin: parent.origin.plus(child.offset),
      shape: child.shape,
      copies: multiply_counts(parent.copies, child.copies),
    })
  }
}

// It depends on the part and its position, and not on the count.
pub fn hash_of(parts: Parts) -> u64 {
  claim result == hash_of_piece(piece_at(parts.position, parts.part))

  Position { z, y, x } = parts.position
  mixed(u64.wrap(z), u64.wrap(y), u64.wrap(x), u64.wrap(parts.part))
}

pub spec fn hash_of_piece(piece: Piece) -> u64 {
  opaque

  mixed(u64.wrap(piece.z), u64.wrap(piece.y), u64.wrap(piece.x), u64.wrap(piece.part))
}

fn mixed(z: u64, y: u64, x: u64, part: u64) -> u64 {
  hashing.mix(hashing.mix(z, y), hashing.mix(x, part))
}
