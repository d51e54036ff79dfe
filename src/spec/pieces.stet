// Which parts a shape has where, however they're grouped, and how two shapes differ in that.
part of unfolded

// A part at a position.
pub spec data Piece { z: Int, y: Int, x: Int, part: Int }

pub spec fn piece_at(position: Position, part: Int) -> Piece {
  Piece { z: position.z, y: position.y, x: position.x, part }
}

// The same piece, measured from another origin.
pub spec fn Piece.from(self, z: Int, y: Int, x: Int) -> Piece {
  Piece { ..self, z: @z - z, y: @y - y, x: @x - x }
}

pub spec fn Piece.inside(self, child: Placement) -> Piece {
  @from(child.offset.z, child.offset.y, child.offset.x)
}

pub spec fn Piece.is_before(self, position: Position) -> Bool {
  @z < position.z
    or (@z == position.z and (@y < position.y or (@y == position.y and @x < position.x)))
}

// How many such pieces you'd meet by going through every copy of all that's in the shape.
pub spec fn Model.pieces(self, shape: Int, piece: Piece) -> Int {
  opaque

  claim result >= 0
  claim result == 0 or piece.part <= shape

  @pieces_up_to(shape, @placements(shape).size, piece)
}

spec fn Model.pieces_up_to(self, shape: Int, slots: Int, piece: Piece) -> Int {
  decreases (max(shape, 0), max(slots, 0))
  claim result >= 0
  claim result == 0 or piece.part <= shape

  child = @placements(shape).get(slots - 1)
    else return if piece == Piece { z: 0, y: 0, x: 0, part: shape } {
      @own(shape, :parts)
    } else {
      0
    }

  below = if child.shape < shape {
    @pieces_up_to(child.shape, @placements(child.shape).size, piece.inside(child))
  } else {
    0
  }

  @pieces_up_to(shape, slots - 1, piece) + child.copies * below
}

pub spec fn Model.pieces_in(self, placements: [Placement], piece: Piece) -> Int {
  placements.sum(child => child.copies * @pieces(child.shape, piece.inside(child)))
}

// Some pieces that are all alike.
pub spec data Pile { piece: Piece, count: Int }

pub spec fn tally(piles: [Pile], piece: Piece) -> Int {
  piles.sum(pile => if pile.piece == piece { pile.count } else { 0 })
}

pub spec fn total(piles: [Pile]) -> Int { piles.sum(pile => pile.count) }

pub spec fn are_piles(piles: [Pile]) -> Bool {
  every pile in piles { pile.count > 0 }
}

pub spec data Changes { missing: List<Pile>, extra: List<Pile> }

// A part that has moved, or has been swapped for another, counts once.
pub spec fn Changes.size(self) -> Int { max(total(@missing), total(@extra)) }

// How many more of the piece the other shape has than the usual one.
pub spec fn Model.surplus(self, usual: Int, other: Int, piece: Piece) -> Int {
  @pieces(other, piece) - @pieces(usual, piece)
}

pub spec fn Changes.has_exactly(self, piece: Piece, surplus: Int) -> Bool {
  tally(@missing, piece) == max(-surplus, 0) and tally(@extra, piece) == max(surplus, 0)
}

// Whether these are exactly the parts by which the two shapes differ.
pub spec fn Model.differ_by(self, usual: Int, other: Int, changes: Changes) -> Bool {
  opaque

  are_piles(changes.missing)
    and are_piles(changes.extra)
    and every piece: Piece { changes.has_exactly(piece, @surplus(usual, other, piece)) }
}

pub spec fn Model.differ_by_more(self, usual: Int, other: Int, limit: Int) -> Bool {
  opaque

  every changes: Changes {
    if @differ_by(usual, other, changes) { changes.size() > limit }
  }
}

// A part is one piece, and an assembly has those of its contents.
pub proof fn pieces_add_up(model: Model, shape: Int, piece: Piece) {
  require model.is_sound(), 0 <= shape < model.shapes.size
  claim model.pieces(shape, piece)
    == if model.own(shape, :parts) == 1 {
      Int(piece == Piece { z: 0, y: 0, x: 0, part: shape })
    } else {
      model.pieces_in(model.placements(shape), piece)
    }

  if model.own(shape, :parts) == 0 {
    pieces_add_up_to(model, shape, model.placements(shape).size, piece)
  }
}

proof fn pieces_add_up_to(model: Model, shape: Int, slots: Int, piece: Piece) {
  require 0 <= slots <= model.placements(shape).size,
    model.own(shape, :parts) == 0,
    every child in model.placements(shape) { child.shape < shape }
  decreases slots
  claim model.pieces_up_to(shape, slots, piece)
    == model.pieces_in(model.placements(shape)[..slots], piece)

  if slots > 0 { pieces_add_up_to(model, shape, slots - 1, piece) }
}

// Piles that have no more of any piece have no more in all.
pub proof fn has_no_more(a: [Pile], b: [Pile]) {
  require are_piles(a), are_piles(b), every piece: Piece { tally(a, piece) <= tally(b, piece) }
  decreases a.size
  claim total(a) <= total(b)

  if a.last() is some(last) {
    (ours, theirs) = (without(a, last.piece), without(b, last.piece))
    takes_out(a, last.piece)
    has_no_more(ours, theirs)
  }
}

spec fn without(piles: [Pile], piece: Piece) -> [Pile] { piles.filter(pile => pile.piece != piece) }

proof fn takes_out(piles: [Pile], piece: Piece) {
  claim total(piles) == total(without(piles, piece)) + tally(piles, piece)
  claim every other: Piece {
    tally(without(piles, piece), other) == if other == piece { 0 } else { tally(piles, other) }
  }

  claim if piles.last() is some(last) and last.piece == piece {
    without(piles, piece).size < piles.size
  }
}

// Some of the changes are enough to show that there are too many.
pub proof fn are_too_many(model: Model, usual: Int, other: Int, found: Changes, limit: Int) {
  require are_piles(found.missing), are_piles(found.extra), found.size() > limit
  require every piece: Piece {
    found.has_exactly(piece, 0) or found.has_exactly(piece, model.surplus(usual, other, piece))
  }

  claim model.differ_by_more(usual, other, limit)

  prove every changes: Changes {
    if model.differ_by(usual, other, changes) { changes.size() > limit }
  } by {
    has_no_more(found.missing, changes.missing)
    has_no_more(found.extra, changes.extra)
  }
}

// Shapes differ by at least as many parts as one has more than the other.
pub proof fn differ_by_their_counts(model: Model, usual: Int, other: Int, limit: Int) {
  require (model.count(usual, :parts) - model.count(other, :parts)).abs() > limit
  claim model.differ_by_more(usual, other, limit)

  (ours, theirs) = (model.piles(usual), model.piles(other))
  lists_its_pieces(model, usual)
  lists_its_pieces(model, other)
  prove every changes: Changes {
    if model.differ_by(usual, other, changes) { changes.size() > limit }
  } by {
    has_no_more(ours + changes.extra, theirs + changes.missing)
    has_no_more(theirs + changes.missing, ours + changes.extra)
  }
}

// All of a shape's parts, as one list.
spec fn Model.piles(self, shape: Int) -> [Pile] {
  @piles_up_to(shape, @placements(shape).size, Piece { z: 0, y: 0, x: 0, part: 0 }, 1)
}

spec fn Model.piles_up_to(self, shape: Int, slots: Int, at: Piece, times: Int) -> [Pile] {
  decreases (max(shape, 0), max(slots, 0))

  child = @placements(shape).get(slots - 1)
    else return if @own(shape, :parts) == 1 {
      [Pile { piece: Piece { ..at, part: shape }, count: times }]
    } else {
      []
    }

  earlier = @piles_up_to(shape, slots - 1, at, times)
  if child.shape >= shape { return earlier }
  earlier + @piles_up_to(
    child.shape,
    @placements(child.shape).size,
    at.from(-child.offset.z, -child.offset.y, -child.offset.x),
    times * child.copies,
  )
}

proof fn lists_its_pieces(model: Model, shape: Int) {
  spec origin = Piece { z: 0, y: 0, x: 0, part: 0 }
  claim are_piles(model.piles(shape))
      and total(model.piles(shape)) == model.count(shape, :parts) by {
    piles_have_count(model, shape, model.placements(shape).size, origin, 1)
  }

  claim every piece: Piece {
    tally(model.piles(shape), piece) == model.pieces(shape, piece)
  } by {
    piles_have_pieces(model, shape, model.placements(shape).size, origin, 1, piece)
  }
}

proof fn piles_have_count(model: Model, shape: Int, slots: Int, at: Piece, times: Int) {
  require times > 0
  decreases (max(shape, 0), max(slots, 0))
  claim are_piles(model.piles_up_to(shape, slots, at, times))
  claim total(model.piles_up_to(shape, slots, at, times))
    == times * model.count_up_to(shape, slots, :parts)

  if model.placements(shape).get(slots - 1) is some(child) {
    piles_have_count(model, shape, slots - 1, at, times)
    if child.shape < shape {
      piles_have_count(
        model,
        child.shape,
        model.placements(child.shape).size,
        at.from(-child.offset.z, -child.offset.y, -child.offset.x),
        times * child.copies,
      )
    }
  }
}

proof fn piles_have_pieces(
  model: Model,
  shape: Int,
  slots: Int,
  at: Piece,
  times: Int,
  piece: Piece,
) {
  decreases (max(shape, 0), max(slots, 0))
  claim tally(model.piles_up_to(shape, slots, at, times), piece)
    == times * model.pieces_up_to(shape, slots, piece.from(at.z, at.y, at.x))

  if model.placements(shape).get(slots - 1) is some(child) {
    piles_have_pieces(model, shape, slots - 1, at, times, piece)
    if child.shape < shape {
      piles_have_pieces(
        model,
        child.shape,
        model.placements(child.shape).size,
        at.from(-child.offset.z, -child.offset.y, -child.offset.x),
        times * child.copies,
        piece,
      )
    }
  }
}

// Two shapes' difference has only one size.
pub proof fn differ_by_no_less(model: Model, usual: Int, other: Int, changes: Changes) {
  require model.differ_by(usual, other, changes)
  claim model.differ_by_more(usual, other, changes.size() - 1)

  are_too_many(model, usual, other, changes, changes.size() - 1)
}

pub proof fn differ_both_ways(model: Model, usual: Int, other: Int, limit: Int) {
  require model.differ_by_more(other, usual, limit)
  claim model.differ_by_more(usual, other, limit)

  prove every changes: Changes {
    if model.differ_by(usual, other, changes) { changes.size() > limit }
  } by {
    prove model.differ_by(other, usual, Changes { missing: changes.extra, extra: changes.missing })
  }
}

// How many more parts with these labels the usual shape has than the other, label by label.
pub spec fn Model.excess(self, usual: Int, other: Int, labels: [LabelId]) -> Int {
  labels.sum(label => if Sort.parts.has(@names, label) {
    max(@count(usual, :label(label)) - @count(other, :label(label)), 0)
  } else {
    0
  })
}

// Each of those parts is missing from the other, wherever it is.
pub proof fn differ_by_their_labels(
  model: Model,
  usual: Int,
  other: Int,
  labels: [LabelId],
  limit: Int,
) {
  require labels.all_distinct(label => label), model.excess(usual, other, labels) > limit
  claim model.differ_by_more(usual, other, limit)

  prove every changes: Changes {
    if model.differ_by(usual, other, changes) { changes.size() > limit }
  } by {
    prove every label in labels {
      model.excess(usual, other, [label]) <= total(model.with_label(changes.missing, label))
    } by {
      lacks_its_excess(model, usual, other, changes, label)
    }

    labels_split(model, changes.missing, labels)
  }
}

spec fn Model.with_label(self, piles: [Pile], label: LabelId) -> [Pile] {
  piles.filter(pile => @label(pile.piece.part) == label)
}

proof fn labels_split(model: Model, piles: [Pile], labels: [LabelId]) {
  require are_piles(piles), labels.all_distinct(label => label)
  decreases labels.size
  claim labels.sum(label => total(model.with_label(piles, label))) <= total(piles)

  if labels.last() is some(last) {
    rest = piles.filter(pile => model.label(pile.piece.part) != last)
    labels_split(model, rest, labels[..labels.size - 1])
    prove every label in labels[..labels.size - 1] {
      total(model.with_label(rest, label)) == total(model.with_label(piles, label))
    }
  }
}

proof fn lacks_its_excess(model: Model, usual: Int, other: Int, changes: Changes, label: LabelId) {
  require model.differ_by(usual, other, changes)
  claim model.excess(usual, other, [label]) <= total(model.with_label(changes.missing, label))

  if Sort.parts.has(model.names, label) {
    origin = Piece { z: 0, y: 0, x: 0, part: 0 }
    (ours, theirs) = (model.piles(usual), model.piles(other))
    lists_its_pieces(model, usual)
    lists_its_pieces(model, other)
    piles_have_label(model, usual, model.placements(usual).size, origin, 1, label)
    piles_have_label(model, other, model.placements(other).size, origin, 1, label)
    keeps_label(model, ours, label)
    keeps_label(model, theirs, label)
    keeps_label(model, changes.missing, label)
    has_no_more(
      model.with_label(ours, label),
      model.with_label(theirs, label) + model.with_label(changes.missing, label),
    )
  }
}

proof fn keeps_label(model: Model, piles: [Pile], label: LabelId) {
  claim every piece: Piece {
    tally(model.with_label(piles, label), piece)
      == if model.label(piece.part) == label { tally(piles, piece) } else { 0 }
  }
}

proof fn piles_have_label(
  model: Model,
  shape: Int,
  slots: Int,
  at: Piece,
  times: Int,
  label: LabelId,
) {
  require Sort.parts.has(model.names, label)
  decreases (max(shape, 0), max(slots, 0))
  claim total(model.with_label(model.piles_up_to(shape, slots, at, times), label))
    == times * model.count_up_to(shape, slots, :label(label))

  if model.placements(shape).get(slots - 1) is some(child) {
    piles_have_label(model, shape, slots - 1, at, times, label)
    if child.shape < shape {
      piles_have_label(
        model,
        child.shape,
        model.placements(child.shape).size,
        at.from(-child.offset.z, -child.offset.y, -child.offset.x),
        times * child.copies,
        label,
      )
    }
  }
}
