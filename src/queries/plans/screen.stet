// Rules out plans that are too far from a design, so that they needn't be opened and compared.
// It has three ways, and none of them ever rules out a plan that's within the limit.
//
//   stock.stet   compares two shapes' totals, and is always tried
//   sieve.stet   looks up the plans that have some of the design's parts, and skips all the others
//   spread.stet  compares two shapes' parts by their hashes, for the plans that the sieve leaves
//
// The last two have to unfold the designs, which only pays once there are many plans.
import ../../file/index { Index, is_steady }
import ../../model/names { Names }
import ../../model/shapes { Count, ShapeId, Total }
import ../../spec/saved { Saved }
import ../../spec/unfolded { Model }
import ./sieve { Sieve, are_suspects }
import ./spread { Spreads }
import ./stock { Stock }

// While it tries all the plans, each design earns credit for not being unfolded, and trying plans
// spends it. Once that has run out, the sieve and the spreads take over for good. The method
// changes only the speed.
pub type Method = try_all(Credit) | sift

// Work, in about the time that it takes to unfold one line.
type Credit = i128 where it >= 0

// This much credit is a few hundredths of a second.
pub const usual_method = Method.try_all(1_000_000)

// What the screen knows of a design without opening it.
pub type Profile { pub readonly shape: ShapeId, stock: Stock, unfolding_cost: Int }

pub spec fn Profile.is_right(self, model: Model) -> Bool { @stock.is_of(model, @shape) }

pub fn Profile.of(edit index: Index, shape: ShapeId) -> Profile {
  claim if succeeds { result.shape == shape }
  claim every saved: Saved {
    if succeeds and is_steady(old index, saved) {
      index.holds(saved) and result.is_right(saved.book.model)
    }
  }

  totals = index.totals(shape)
  Profile {
    shape,
    stock: Stock.of(index.names, totals),
    unfolding_cost: guess_lines(index.names, totals),
  }
}

// A huge count of a part is more likely to be one line's quantity than that many lines.
const most_lines_of_a_part = 2000
const lines_for_an_assembly = 4

fn guess_lines(names: Names, totals: [Total]) -> Int {
  var lines = 0
  for total in totals {
    lines = lines.saturating_add(
      if names.is_selected(total.label, :parts) {
        min(total.count, most_lines_of_a_part)
      } else {
        total.count.saturating_mul(lines_for_an_assembly)
      }
    )
  }

  lines
}

// A plan is known by its place in the order that they were added.
pub type Screen {
  method: Method,
  plans: List<Profile> = [],
  sieve: Sieve,
  spreads: Spreads = Spreads(),
}

// The sieve may not have the latest plans yet.
pub spec fn Screen.is_right(self, model: Model, plans: [ShapeId], limit: Int) -> Bool {
  @plans.size == plans.size
    and (every at, plan in @plans { plan.shape == plans[at] and plan.is_right(model) })
    and @sieve.limit == limit
    and @sieve.is_right(model)
    and @sieve.shapes().is_prefix_of(plans)
    and @spreads.are_of(model)
}

pub fn Screen.new(limit: Count, method: Method) -> Screen {
  claim every model: Model { result.is_right(model, [], limit) }

  Screen { method, sieve: Sieve(limit) }
}

pub fn Screen.add_plan(edit self, take plan: Profile) {
  claim every model: Model, plans: List<ShapeId>, limit: Int {
    if (old self).is_right(model, plans, limit) and (old plan).is_right(model) {
      @is_right(model, plans + [(old plan).shape], limit)
    }
  }

  @plans.push(plan)
}

// Returns, in order, some plans that include all those within the limit of the candidate.
pub fn Screen.suspects(edit self, edit index: Index, candidate: Profile) -> List<Size> {
  claim every saved: Saved, plans: List<ShapeId>, limit: Int {
    if succeeds
        and is_steady(old index, saved)
        and (old self).is_right(saved.book.model, plans, limit) {
      index.holds(saved)
        and @is_right(saved.book.model, plans, limit)
        and are_suspects(result, saved.book.model, plans, candidate.shape, limit)
    }
  }

  @method = @method.after(candidate.unfolding_cost - @plans.size)
  if @method is :try_all(_) { return List<Size>.filled_by(@plans.size, at => at) }
  while @sieve.size() < @plans.size {
    invariant every saved: Saved, plans: List<ShapeId>, limit: Int {
      if is_steady(old index, saved) and (old self).is_right(saved.book.model, plans, limit) {
        index.holds(saved) and @is_right(saved.book.model, plans, limit)
      }
    }

    @sieve.add(edit index, @plans[@sieve.size()].shape)
  }

  @sieve.suspects(edit index, candidate.shape)
}

// If this is false, the two may still differ by more than `within`.
pub fn Screen.are_far(
  edit self,
  edit index: Index,
  plan: Size,
  candidate: Profile,
  within: Count,
) -> Bool {
  claim every saved: Saved, plans: List<ShapeId>, limit: Int {
    if succeeds
        and is_steady(old index, saved)
        and (old self).is_right(saved.book.model, plans, limit)
        and candidate.is_right(saved.book.model) {
      index.holds(saved)
        and @is_right(saved.book.model, plans, limit)
        and plan < plans.size
        and (not result or saved.book.model.differ_by_more(plans[plan], candidate.shape, within))
    }
  }

  if @plans[plan].stock.is_far_from(candidate.stock, within) { return true }
  @method is :sift and @spreads.are_far(edit index, @plans[plan].shape, candidate.shape, within)
}

// Notes that the candidate was compared with a plan in full, for nothing.
pub fn Screen.note_miss(edit self, candidate: Profile) {
  @method = @method.after(-candidate.unfolding_cost)
}

// `gain` is negative for credit that's spent.
fn Method.after(self, gain: Int) -> Method {
  if self is :try_all(credit) and credit + gain >= 0 { :try_all(credit + gain) } else { :sift }
}
