// Rules out plans that are too far from a design, so that they needn't be opened and compared.
//
// With few plans it's quickest to try them all, since the sieve and the spreads have to unfold the
// designs. So each design earns credit for not being unfolded, and trying plans spends it. Once
// that has run out, those two take over for good. The credit changes only the speed.
import ./index { Index }
import ./plans { Plan }
import ./ranking { Count }
import ./sieve { Sieve }
import ./spread { Spreads }

// A few hundredths of a second, in the units of a Stock's bulk.
pub const usual_credit = 1_000_000

pub type Screen { credit: i128, sieve: Sieve, spreads: Spreads = Spreads() }

pub fn Screen.new(limit: Count, credit: Int) -> Screen { Screen { credit, sieve: Sieve(limit) } }

// Returns, in order, some plans that include all those within the limit of the candidate. The plans
// have to start with those of the last call.
pub fn Screen.suspects(edit self, edit index: Index, plans: [Plan], candidate: Plan) -> List<Size> {
  if @credit >= 0 { @credit += candidate.stock.bulk - plans.size }
  if @credit >= 0 { return List<Size>.filled_by(plans.size, at => at) }
  for plan in plans[@sieve.size()..] { @sieve.add(edit index, plan.design.shape) }
  @sieve.suspects(edit index, candidate.design.shape)
}

// If this is false, the two may still differ by more than the limit.
pub fn Screen.are_far(
  edit self,
  edit index: Index,
  plan: Plan,
  candidate: Plan,
  limit: Count,
) -> Bool {
  plan.stock.is_far_from(candidate.stock, limit)
    or (@credit < 0
      and @spreads.are_far(edit index, plan.design.shape, candidate.design.shape, limit))
}

// Notes that the candidate was compared with a plan in full, for nothing.
pub fn Screen.note_miss(edit self, candidate: Plan) { @credit -= candidate.stock.bulk }
