// Rules out plans that are too far from a design, so that they needn't be opened and compared.
//
// With few plans it's quickest to try them all, since the sieve and the spreads have to unfold the
// designs. So each design earns credit for not being unfolded, and trying plans spends it. Once
// that has run out, those two take over for good. The credit changes only the speed.
import ./index { Index, is_steady }
import ./plans { Plan }
import ./ranking { Count }
import ./shapes { ShapeId }
import ./sieve { Sieve, are_suspects }
import ./spec/saved { Saved }
import ./spec/unfolded { Model }
import ./spread { Spreads }

// A few hundredths of a second, in the units of a Stock's bulk.
pub const usual_credit = 1_000_000

pub type Screen { credit: i128, sieve: Sieve, spreads: Spreads = Spreads() }

pub spec fn shapes_of(plans: [Plan]) -> [ShapeId] { plans.map(plan => plan.design.shape) }

// The sieve may not have the latest plans yet.
pub spec fn Screen.is_right(self, model: Model, plans: [ShapeId], limit: Int) -> Bool {
  @sieve.limit == limit
    and @sieve.is_right(model)
    and @sieve.shapes().is_prefix_of(plans)
    and @spreads.are_of(model)
}

pub fn Screen.new(limit: Count, credit: Int) -> Screen {
  claim every model: Model { result.is_right(model, [], limit) }

  Screen { credit, sieve: Sieve(limit) }
}

// Returns, in order, some plans that include all those within the limit of the candidate.
pub fn Screen.suspects(edit self, edit index: Index, plans: [Plan], candidate: Plan) -> List<Size> {
  claim every saved: Saved, limit: Int {
    if succeeds
        and is_steady(old index, saved)
        and (old self).is_right(saved.book.model, shapes_of(plans), limit) {
      index.holds(saved)
        and @is_right(saved.book.model, shapes_of(plans), limit)
        and are_suspects(result, saved.book.model, shapes_of(plans), candidate.design.shape, limit)
    }
  }

  if @credit >= 0 { @credit += candidate.stock.bulk - plans.size }
  if @credit >= 0 { return List<Size>.filled_by(plans.size, at => at) }
  while @sieve.size() < plans.size {
    invariant every saved: Saved, limit: Int {
      if is_steady(old index, saved)
          and (old self).is_right(saved.book.model, shapes_of(plans), limit) {
        index.holds(saved) and @is_right(saved.book.model, shapes_of(plans), limit)
      }
    }

    @sieve.add(edit index, plans[@sieve.size()].design.shape)
  }

  @sieve.suspects(edit index, candidate.design.shape)
}

// If this is false, the two may still differ by more than `within`.
pub fn Screen.are_far(
  edit self,
  edit index: Index,
  plan: Plan,
  candidate: Plan,
  within: Count,
) -> Bool {
  claim every saved: Saved, plans: List<ShapeId>, limit: Int {
    if succeeds
        and is_steady(old index, saved)
        and (old self).is_right(saved.book.model, plans, limit)
        and plan.stock.is_of(saved.book.model, plan.design.shape)
        and candidate.stock.is_of(saved.book.model, candidate.design.shape) {
      index.holds(saved)
        and @is_right(saved.book.model, plans, limit)
        and (not result
          or saved.book.model.differ_by_more(plan.design.shape, candidate.design.shape, within))
    }
  }

  if plan.stock.is_far_from(candidate.stock, within) { return true }
  @credit < 0 and @spreads.are_far(edit index, plan.design.shape, candidate.design.shape, within)
}

// Notes that the candidate was compared with a plan in full, for nothing.
pub fn Screen.note_miss(edit self, candidate: Plan) { @credit -= candidate.stock.bulk }
