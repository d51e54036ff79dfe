// Sorts designs into plans and their variants.
import ./designs { Design }
import ./difference { Difference, sweep_through }
import ./holders { Held, Holders }
import ./index { Index }
import ./ranking { Count }
import ./shapes { ShapeId }
import ./stock { Stock }
import ./sweep { Sweep }

pub data Variant {
  design: Design,
  size: Int,            // The size of its difference from its plan.
  missing: List<Held>,  // These are held in the plan.
  extra: List<Held>,    // These are held in the variant.
}

pub data Plan { design: Design, stock: Stock, variants: List<Variant> = [] }

// Takes the designs in turn. Each is a variant of the nearest plan so far, or else the next plan.
pub fn sort(edit index: Index, designs: [Design], limit: Count) -> List<Plan> {
  var plans = List<Plan>(), sweep = Sweep(), holders = Holders()
  for design in designs {
    candidate = Plan { design, stock: Stock.of(edit index, design.shape) }
    nearest = find_nearest(edit index, edit sweep, plans, candidate, limit)
    Nearest { at, difference } = nearest else {
      plans.push(candidate)
      continue
    }

    missing = holders.find(edit index, plans[at].design.shape, difference.missing)
    extra = holders.find(edit index, design.shape, difference.extra)
    plans[at].variants.push(Variant { design, size: difference.size(), missing, extra })
  }

  plans
}

data Nearest { at: Size, difference: Difference }

// A tie goes to the earliest plan. Returns none if no plan is within the limit. No pair comes up
// twice, so a Comparer's record of pairs would only fill memory.
fn find_nearest(
  edit index: Index,
  edit sweep: Sweep,
  plans: [Plan],
  candidate: Plan,
  limit: Count,
) -> Nearest? {
  var nearest: Nearest? = none, within: Int = limit
  for at, plan in plans {
    if within < 0 { break }
    if plan.stock.is_far_from(candidate.stock, within) { continue }
    found = sweep_through(edit sweep, edit index, plan.design.shape, candidate.design.shape, within)
    difference = found else continue
    within = difference.size() - 1  // A later plan has to be nearer than this one.
    nearest = Nearest { at, difference }
  }

  nearest
}
