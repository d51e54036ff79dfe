// What some of a shape's parts, or counts of them by hash, show about its distance from another.
import ../queries/plans/spread
import ../queries/plans/unfolding { hash_of_piece }
import ./unfolded { Changes, Model, Piece, Pile, are_piles, has_no_more, tally, total }

pub spec fn are_all_of(piles: [Pile], model: Model, shape: Int) -> Bool {
  opaque

  are_piles(piles) and every piece: Piece { tally(piles, piece) == model.pieces(shape, piece) }
}

pub spec fn are_some_of(piles: [Pile], model: Model, shape: Int) -> Bool {
  opaque

  are_piles(piles) and every piece: Piece { tally(piles, piece) <= model.pieces(shape, piece) }
}

// At least as many of our pieces as they have too. It's exact if they list each piece once.
pub spec fn shared(ours: [Pile], theirs: [Pile]) -> Int {
  theirs.sum(pile => min(tally(ours, pile.piece), pile.count))
}

// Whatever the other shape lacks of some of the usual one's parts is missing from it.
pub proof fn differ_by_what_is_lacking(
  model: Model,
  usual: Int,
  other: Int,
  ours: [Pile],
  theirs: [Pile],
  limit: Int,
) {
  require are_some_of(ours, model, usual), are_all_of(theirs, model, other)
  require total(ours) - shared(ours, theirs) > limit
  claim model.differ_by_more(usual, other, limit)

  lists_what_is_shared(ours, theirs)
  prove every changes: Changes {
    if model.differ_by(usual, other, changes) { changes.size() > limit }
  } by {
    has_no_more(ours, shared_piles(ours, theirs) + changes.missing)
  }
}

spec fn shared_piles(ours: [Pile], theirs: [Pile]) -> [Pile] {
  last = theirs.last() else return []
  earlier = shared_piles(ours, theirs[..theirs.size - 1])
  count = min(tally(ours, last.piece), last.count)
  if count > 0 { earlier + [Pile { ..last, count }] } else { earlier }
}

proof fn lists_what_is_shared(ours: [Pile], theirs: [Pile]) {
  spec piles = shared_piles(ours, theirs)

  require are_piles(ours), are_piles(theirs)
  decreases theirs.size

  claim are_piles(piles) and total(piles) == shared(ours, theirs)
  claim every piece: Piece {
    tally(piles, piece) >= min(tally(ours, piece), tally(theirs, piece))
  }

  if theirs.size > 0 { lists_what_is_shared(ours, theirs[..theirs.size - 1]) }
}

pub spec fn bucket_of(piece: Piece) -> Int { Int.wrap(hash_of_piece(piece) % spread.bucket_count) }

pub spec fn in_bucket(piles: [Pile], bucket: Int) -> [Pile] {
  piles.filter(pile => bucket_of(pile.piece) == bucket)
}

// How many more pieces we have than they do in the first few buckets, bucket by bucket.
pub spec fn excess(ours: [Pile], theirs: [Pile], buckets: Int) -> Int {
  decreases max(buckets, 0)

  if buckets <= 0 { return 0 }
  last = total(in_bucket(ours, buckets - 1)) - total(in_bucket(theirs, buckets - 1))
  excess(ours, theirs, buckets - 1) + max(last, 0)
}

// Each of those pieces is missing from the other shape.
pub proof fn differ_by_their_buckets(
  model: Model,
  usual: Int,
  other: Int,
  ours: [Pile],
  theirs: [Pile],
  buckets: Int,
  limit: Int,
) {
  require are_all_of(ours, model, usual), are_all_of(theirs, model, other)
  require excess(ours, theirs, buckets) > limit
  claim model.differ_by_more(usual, other, limit)

  prove every changes: Changes {
    if model.differ_by(usual, other, changes) { changes.size() > limit }
  } by {
    excess_is_missing(ours, theirs, changes.missing, buckets)
  }
}

proof fn excess_is_missing(ours: [Pile], theirs: [Pile], missing: [Pile], buckets: Int) {
  require are_piles(ours), are_piles(theirs), are_piles(missing)
  require every piece: Piece {
    tally(ours, piece) <= tally(theirs, piece) + tally(missing, piece)
  }

  decreases max(buckets, 0)
  claim excess(ours, theirs, buckets)
    <= missing.sum(pile => if bucket_of(pile.piece) < buckets { pile.count } else { 0 })

  if buckets > 0 {
    last = buckets - 1
    excess_is_missing(ours, theirs, missing, last)
    keeps_bucket(ours, last)
    keeps_bucket(theirs, last)
    keeps_bucket(missing, last)
    has_no_more(in_bucket(ours, last), in_bucket(theirs, last) + in_bucket(missing, last))
  }
}

proof fn keeps_bucket(piles: [Pile], bucket: Int) {
  claim every piece: Piece {
    tally(in_bucket(piles, bucket), piece)
      == if bucket_of(piece) == bucket { tally(piles, piece) } else { 0 }
  }
}
