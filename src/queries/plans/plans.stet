// Sorts designs into plans and their variants.
import ../../file/index { Index, is_steady }
import ../../model/shapes { Count, ShapeId }
import ../../spec/saved { Saved }
import ../../spec/unfolded { Changes, Model }
import ../difference { Difference, piles_of, sweep_through }
import ../sweep { Sweep }
import ./designs { Design }
import ./holders { Held, Holders, are_held }
import ./screen { Method, Profile, Screen, usual_method }

pub data Variant {
  design: Design,
  size: Int,            // The size of its difference from its plan.
  missing: List<Held>,  // These are held in the plan.
  extra: List<Held>,    // These are held in the variant.
}

pub data Plan { design: Design, variants: List<Variant> = [] }

// Rule 7: how many copies of the shape the plans and their variants have between them.
pub spec fn copies_in(plans: [Plan], shape: ShapeId) -> Int {
  plans.sum(
    plan => plan.design.copies_of(shape)
      + plan.variants.sum(variant => variant.design.copies_of(shape))
  )
}

// Rule 8, for the plans.
pub spec fn are_apart(plans: [Plan], model: Model, limit: Int) -> Bool {
  every i in 0..plans.size {
    every j in 0..i {
      model.differ_by_more(plans[j].design.shape, plans[i].design.shape, limit)
    }
  }
}

spec fn Variant.changes(self) -> Changes {
  Changes {
    missing: piles_of(@missing.map(held => held.parts)),
    extra: piles_of(@extra.map(held => held.parts)),
  }
}

// Rules 8 and 9, for a variant.
spec fn Variant.is_of(self, model: Model, plan: ShapeId, limit: Int) -> Bool {
  opaque

  model.differ_by(plan, @design.shape, @changes())
    and @size == @changes().size() <= limit
    and are_held(@missing, model, plan)
    and are_held(@extra, model, @design.shape)
}

pub spec fn have_their_variants(plans: [Plan], model: Model, limit: Int) -> Bool {
  every plan in plans {
    every variant in plan.variants { variant.is_of(model, plan.design.shape, limit) }
  }
}

// Takes the designs in turn. Each is a variant of the nearest plan so far, or else the next plan.
pub fn sort(
  edit index: Index,
  designs: [Design],
  limit: Count,
  method: Method = usual_method,
) -> List<Plan> {
  claim every shape: ShapeId {
    if succeeds {
      copies_in(result, shape) == designs.sum(design => design.copies_of(shape))
    }
  }

  claim every saved: Saved {
    if succeeds and is_steady(old index, saved) {
      index.holds(saved)
        and are_apart(result, saved.book.model, limit)
        and have_their_variants(result, saved.book.model, limit)
    }
  }

  var plans = List<Plan>(), sweep = Sweep(), holders = Holders()
  var screen = Screen(limit, method)
  for turn, design in designs {
    invariant every shape: ShapeId {
      copies_in(plans, shape) == designs[..turn].sum(done => done.copies_of(shape))
    }

    invariant every saved: Saved {
      if is_steady(old index, saved) {
        index.holds(saved)
          and sweep.is_right(saved.book.model)
          and screen.is_right(saved.book.model, shapes_of(plans), limit)
          and are_apart(plans, saved.book.model, limit)
          and have_their_variants(plans, saved.book.model, limit)
      }
    }

    candidate = Profile.of(edit index, design.shape)
    nearest = find_nearest(edit index, edit sweep, edit screen, plans, candidate, limit)
    Nearest { at, difference } = nearest else {
      plans.push(Plan { design })
      screen.add_plan(candidate)
      continue
    }

    missing = holders.find(edit index, plans[at].design.shape, difference.missing)
    extra = holders.find(edit index, design.shape, difference.extra)
    plans[at].variants.push(Variant { design, size: difference.size(), missing, extra })
  }

  plans
}

data Nearest { at: Size, difference: Difference }

// Whether no plan is nearer to the shape than this one, and no earlier plan is as near.
spec fn is_nearest(
  nearest: Nearest?,
  model: Model,
  plans: [Plan],
  shape: ShapeId,
  limit: Int,
) -> Bool {
  found = nearest
    else return every plan in plans { model.differ_by_more(plan.design.shape, shape, limit) }

  size = found.difference.changes().size()
  found.at < plans.size and size <= limit and every at, plan in plans {
    if at == found.at {
      model.differ_by(plan.design.shape, shape, found.difference.changes())
    } else {
      model.differ_by_more(plan.design.shape, shape, if at < found.at { size } else { size - 1 })
    }
  }
}

spec fn shapes_of(plans: [Plan]) -> [ShapeId] { plans.map(plan => plan.design.shape) }

// A tie goes to the earliest plan. Returns none if no plan is within the limit. No pair comes up
// twice, so a Comparer's record of pairs would only fill memory.
fn find_nearest(
  edit index: Index,
  edit sweep: Sweep,
  edit screen: Screen,
  plans: [Plan],
  candidate: Profile,
  limit: Count,
) -> Nearest? {
  claim every saved: Saved {
    if succeeds
        and is_steady(old index, saved)
        and (old sweep).is_right(saved.book.model)
        and (old screen).is_right(saved.book.model, shapes_of(plans), limit)
        and candidate.is_right(saved.book.model) {
      index.holds(saved)
        and sweep.is_right(saved.book.model)
        and screen.is_right(saved.book.model, shapes_of(plans), limit)
        and is_nearest(result, saved.book.model, plans, candidate.shape, limit)
    }
  }

  suspects = screen.suspects(edit index, candidate)
  var nearest: Nearest? = none, within: Int = limit
  for nth, at in suspects {
    invariant within
      == if nearest is some(best) { best.difference.changes().size() - 1 } else { limit }
    invariant every saved: Saved {
      if is_steady(old index, saved)
          and (old sweep).is_right(saved.book.model)
          and (old screen).is_right(saved.book.model, shapes_of(plans), limit)
          and candidate.is_right(saved.book.model) {
        index.holds(saved)
          and sweep.is_right(saved.book.model)
          and screen.is_right(saved.book.model, shapes_of(plans), limit)
          and is_nearest(
            nearest,
            saved.book.model,
            plans[..suspects.get(nth) else plans.size],
            candidate.shape,
            limit,
          )
      }
    }

    if within < 0 { break }
    if screen.are_far(edit index, at, candidate, within) { continue }
    found = sweep_through(edit sweep, edit index, plans[at].design.shape, candidate.shape, within)
    difference = found else {
      screen.note_miss(candidate)
      continue
    }

    prove every saved: Saved {
      if is_nearest(nearest, saved.book.model, plans[..at], candidate.shape, limit) {
        every earlier in plans[..at] {
          saved.book.model.differ_by_more(earlier.design.shape, candidate.shape, within)
        }
      }
    } by {
      if nearest is some(best) {
        unfolded.differ_by_no_less(
          saved.book.model,
          plans[best.at].design.shape,
          candidate.shape,
          best.difference.changes(),
        )
      }
    }

    within = difference.size() - 1  // A later plan has to be nearer than this one.
    nearest = Nearest { at, difference }
  }

  nearest
}
