// Finds the few plans that may be near a design, without going through them all.
//
// Each plan is filed under some of its parts, called its witnesses. A design that lacks more than
// the limit of those is too far from that plan, so looking up the design's own parts finds all the
// plans that aren't. Any of a plan's parts would do as witnesses, but rare ones rule out the most.
import sorted
import ../../file/bad_index { add_counts }
import ../../file/index { Index, is_steady }
import ../../model/shapes { Count, ShapeId }
import ../../spec/overlap { are_all_of, are_some_of, shared }
import ../../spec/saved { Saved }
import ../../spec/unfolded { Model, Piece, Pile, are_piles, tally, total }
import ../difference { Parts, piles_of }
import ./unfolding { hash_of, hash_of_piece, unfold }

// Some pieces of one part, at one position in a plan.
data Witness { plan: Size, count: Count }

// They're filed by hash. A collision only makes more suspects.
type Witnesses = Map<u64, List<Witness>>

// How many of the plan's witnesses in the list are matched by that many pieces.
spec fn matches(list: [Witness], plan: Int, count: Int) -> Int {
  list.sum(witness => if witness.plan == plan { min(witness.count, max(count, 0)) } else { 0 })
}

spec fn matches_under(witnesses: Witnesses, hash: u64, plan: Int, count: Int) -> Int {
  claim result >= 0

  if witnesses.get(hash) is some(list) { matches(list, plan, count) } else { 0 }
}

spec fn are_filed(piles: [Pile], witnesses: Witnesses, plan: Int) -> Bool {
  every piece: Piece, count: Int {
    matches_under(witnesses, hash_of_piece(piece), plan, count) >= min(tally(piles, piece), count)
  }
}

data Score {
  parts: Count,      // How many the plan has in all.
  needed: Int,       // How many of its witnesses a design needs to have.
  found: Count = 0,  // How many of them have been found in this design.
}

spec data Entry { shape: ShapeId, witnesses: List<Pile> }

const sightings_size = 1 << 20

pub type Sieve {
  pub readonly limit: Count,
  witnesses: Witnesses = Map(),
  scores: List<Score> = [],         // One for each plan.
  always_suspect: List<Size> = [],  // The plans with no more parts than the limit.
  sightings: List<u16> = [],        // Roughly how many plans have each part, by hash.
  entries: ProofOnly<List<Entry>> = proof_only([]),
}

// The plans that have been added.
pub spec fn Sieve.shapes(self) -> [ShapeId] { @entries.map(entry => entry.shape) }

pub spec fn Sieve.is_right(self, model: Model) -> Bool {
  opaque

  claim if result { @size() == @shapes().size }

  @scores.size == @entries.size
    and (every plan in @always_suspect { plan < @scores.size })
    and every plan, entry in @entries {
      are_some_of(entry.witnesses, model, entry.shape)
        and are_filed(entry.witnesses, @witnesses, plan)
        and @scores[plan].parts == model.count(entry.shape, :parts)
        and @scores[plan].needed == total(entry.witnesses) - @limit
        and @scores[plan].found == 0
        and (@scores[plan].needed > 0 or @always_suspect.has(plan))
    }
}

pub fn Sieve.new(limit: Count) -> Sieve {
  claim result.limit == limit and result.shapes().is_empty()
  claim every model: Model { result.is_right(model) }

  Sieve { limit }
}

// How many plans have been added.
pub fn Sieve.size(self) -> Size { @scores.size }

// Files the next plan.
pub fn Sieve.add(edit self, edit index: Index, shape: ShapeId) {
  claim @limit == old @limit and if succeeds { @shapes() == (old self).shapes() + [shape] }
  claim every saved: Saved {
    if succeeds and is_steady(old index, saved) and (old self).is_right(saved.book.model) {
      index.holds(saved) and @is_right(saved.book.model)
    }
  }

  plan = @scores.size
  chosen = rarest(unfold(edit index, shape), @limit, edit @sightings)
  needed = file(edit @witnesses, plan, chosen) - @limit
  if needed <= 0 { @always_suspect.push(plan) }
  @scores.push(Score { parts: index.weight(shape, :parts), needed })
  @entries = proof_only(@entries + [Entry { shape, witnesses: piles_of(chosen) }])
}

// Returns how many pieces were filed.
fn file(edit witnesses: Witnesses, plan: Size, chosen: [Parts]) -> Count {
  proved require are_piles(piles_of(chosen))
  claim if succeeds {
    result == total(piles_of(chosen)) and are_filed(piles_of(chosen), witnesses, plan)
  }

  claim every hash: u64, other: Int, count: Int {
    matches_under(witnesses, hash, other, count) >= matches_under(old witnesses, hash, other, count)
  }

  var filed: Count = 0
  for at, parts in chosen {
    invariant filed == total(piles_of(chosen[..at]))
      and are_filed(piles_of(chosen[..at]), witnesses, plan)
    invariant every hash: u64, other: Int, count: Int {
      matches_under(witnesses, hash, other, count)
        >= matches_under(old witnesses, hash, other, count)
    }

    filed = add_counts(filed, parts.count)
    file_one(edit witnesses, hash_of(parts), Witness { plan, count: parts.count })
  }

  filed
}

inline fn file_one(edit witnesses: Witnesses, hash: u64, witness: Witness) {
  claim every other: u64, plan: Int, count: Int {
    matches_under(witnesses, other, plan, count)
      == matches_under(old witnesses, other, plan, count)
        + if other == hash { matches([witness], plan, count) } else { 0 }
  }

  witnesses.get_or_insert(hash, []).push(witness)
}

// Notes that the parts have been seen, and keeps those that have been seen least. It keeps well
// over the limit, so that sharing one or two of them doesn't make a design a suspect.
fn rarest(take all: List<Parts>, limit: Count, edit sightings: List<u16>) -> List<Parts> {
  proved require are_piles(piles_of(all))
  claim are_piles(piles_of(result))
  claim every piece: Piece {
    tally(piles_of(result), piece) <= tally(piles_of(old all), piece)
  }

  sightings.grow_to(sightings_size, 0)
  var ranks = List<u64>()
  for parts in all {
    hash = hash_of(parts)
    edit seen = sightings[Int(hash % sightings_size)]
    seen = seen.saturating_add(1)
    ranks.push(rank_by_rarity(seen, hash))
  }

  wanted = 2 * i128(limit) + 4
  if wanted >= all.size { return all }
  var by_rank = copy ranks, kept = List<Parts>()
  last = Int(wanted) - 1
  sorted.select_nth(edit by_rank, last, (a, b) => a < b)
  for at, parts in all {
    invariant are_piles(piles_of(kept)) and every piece: Piece {
      tally(piles_of(kept), piece) <= tally(piles_of(all[..at]), piece)
    }

    if ranks[at] <= by_rank[last] { kept.push(parts) }
  }

  kept
}

// Parts go by how often they've been seen, and then by hash, which spreads the witnesses over a
// plan. One number is quicker to compare than a pair, so the count takes its top bits, and the hash
// gives up its lowest to make room.
inline fn rank_by_rarity(seen: u16, hash: u64) -> u64 {
  seen_bits = 16
  (u64(seen) << (64 - seen_bits)) | (hash >> seen_bits)
}

// Whether the list is in order, and has every plan that's within the limit of the shape.
pub spec fn are_suspects(
  suspects: [Size],
  model: Model,
  plans: [ShapeId],
  shape: ShapeId,
  limit: Int,
) -> Bool {
  (every i in 0..suspects.size {
    every j in 0..i { suspects[j] < suspects[i] }
  })
    and (every at in suspects { at < plans.size })
    and every at, plan in plans { suspects.has(at) or model.differ_by_more(plan, shape, limit) }
}

pub fn Sieve.suspects(edit self, edit index: Index, shape: ShapeId) -> List<Size> {
  claim @limit == old @limit and @shapes() == (old self).shapes()
  claim every saved: Saved {
    if succeeds and is_steady(old index, saved) and (old self).is_right(saved.book.model) {
      index.holds(saved)
        and @is_right(saved.book.model)
        and are_suspects(result, saved.book.model, @shapes(), shape, @limit)
    }
  }

  all = unfold(edit index, shape)
  size = index.weight(shape, :parts)
  scored = score(edit @scores, @witnesses, all)
  var suspects = @always_suspect + scored.filter(plan => @scores[plan].is_suspect(size, @limit))
  prove every saved: Saved, plan: Size {
    if is_steady(old index, saved)
        and (old self).is_right(saved.book.model)
        and plan < @entries.size
        and not suspects.has(plan) {
      saved.book.model.differ_by_more(@entries[plan].shape, shape, @limit)
    }
  } by {
    is_ruled_out(
      saved.book.model,
      @entries[plan],
      shape,
      all,
      @witnesses,
      plan,
      @scores[plan],
      @limit,
    )
  }

  clear(edit @scores, scored)
  suspects.sort()
  suspects.dedup()
  suspects
}

// Designs that differ only in their quantities share their witnesses, but seldom their sizes.
fn Score.is_suspect(self, size: Count, limit: Count) -> Bool {
  @found >= @needed and (@parts - size).abs() <= limit
}

spec fn all_matches(witnesses: Witnesses, plan: Int, piles: [Pile]) -> Int {
  piles.sum(pile => matches_under(witnesses, hash_of_piece(pile.piece), plan, pile.count))
}

// Whether the scores are as they were apart from what's been found, and that's only changed for the
// plans in the list.
spec fn are_scored(scores: [Score], before: [Score], scored: [Size]) -> Bool {
  scores.size == before.size
    and (every plan in scored { plan < scores.size })
    and every plan, score in scores {
      score == Score { ..before[plan], found: score.found }
        and (before[plan].found > 0 or score.found == 0 or scored.has(plan))
    }
}

// Adds to each plan's score the witnesses that are among these parts. Returns the plans that now
// have some.
fn score(edit scores: [Score], witnesses: Witnesses, all: [Parts]) -> List<Size> {
  proved require are_piles(piles_of(all))
  claim are_scored(scores, old scores, result)
  claim every plan, score in scores {
    score.found >= min(all_matches(witnesses, plan, piles_of(all)), Int.max_value())
  }

  var scored = List<Size>()
  for at, parts in all {
    invariant are_scored(scores, old scores, scored)
    invariant every plan, score in scores {
      score.found >= min(all_matches(witnesses, plan, piles_of(all[..at])), Int.max_value())
    }

    list = witnesses.get(hash_of(parts)) else continue
    spec before = scores
    for nth, witness in list {
      invariant are_scored(scores, old scores, scored)
      invariant every plan, score in scores {
        score.found
          >= min(before[plan].found + matches(list[..nth], plan, parts.count), Int.max_value())
      }

      edit plan_score = scores[witness.plan]
      if plan_score.found == 0 { scored.push(witness.plan) }
      plan_score.found = plan_score.found.saturating_add(min(witness.count, parts.count))
    }
  }

  scored
}

fn clear(edit scores: [Score], plans: [Size]) {
  claim every plan, score in scores {
    score
      == if plans.has(plan) { Score { ..(old scores)[plan], found: 0 } } else { (old scores)[plan] }
  }

  for plan in plans { scores[plan].found = 0 }
}

proof fn is_ruled_out(
  model: Model,
  entry: Entry,
  shape: ShapeId,
  all: [Parts],
  witnesses: Witnesses,
  plan: Int,
  score: Score,
  limit: Int,
) {
  spec theirs = piles_of(all)

  require are_some_of(entry.witnesses, model, entry.shape), are_all_of(theirs, model, shape)
  require are_filed(entry.witnesses, witnesses, plan)
  require score.needed == total(entry.witnesses) - limit
  require score.found >= min(all_matches(witnesses, plan, theirs), Int.max_value())
  require score.found < score.needed
    or (model.count(entry.shape, :parts) - model.count(shape, :parts)).abs() > limit

  claim model.differ_by_more(entry.shape, shape, limit)

  if score.found < score.needed {
    prove shared(entry.witnesses, theirs) <= all_matches(witnesses, plan, theirs)
    overlap.differ_by_what_is_lacking(model, entry.shape, shape, entry.witnesses, theirs, limit)
  } else {
    unfolded.differ_by_their_counts(model, entry.shape, shape, limit)
  }
}
