// Finds assemblies that differ from their most common sibling by only a few parts. Siblings are of
// one kind, and are directly in one assembly. They're compared once for each distinct parent, and
// then the findings are listed at each place where that parent is.
import ./bad_index { add_counts, multiply_counts }
import ./difference { Comparer, Difference }
import ./index { Index }
import ./model { Quantity }
import ./names { KindId }
import ./route { Step }
import ./shapes { Placement, ShapeId }

pub data Finding {
  usual: Step,  // The first of the most common siblings.
  usual_count: Int,
  sibling_count: Int,  // This includes the outlier.
  difference: Difference,
}

// Some copies of an assembly that's of the kind being compared, or has one somewhere in it.
data Child { shape: ShapeId, copies: Quantity, first_ordinal: Quantity }

// A child that's an outlier, or has one somewhere in it.
data Lead { shape: ShapeId, copies: Quantity, first_step: Step, finding: Finding? }

pub type Outliers { root: ShapeId, leads: Map<ShapeId, List<Lead>> }

// How far the listing has got in one assembly.
data Progress { shape: ShapeId, lead: Size = 0, nth: Int = 0 }

// Calls `report` with each outlier's path, in the order of numbering.
pub fn Outliers.each(self, report: fn([Step], Finding)) {
  var path = List<Step>(), open: List<Progress> = [Progress { shape: @root }]
  while open.pop() is some(at) {
    leads = @leads.get(at.shape) else continue
    lead = leads.get(at.lead) else continue
    path.truncate(open.size)
    path.push(Step { ..lead.first_step, ordinal: lead.first_step.ordinal + at.nth })
    if lead.finding is some(finding) { report(path, finding) }

    if at.nth + 1 < lead.copies {
      open.push(Progress { ..at, nth: at.nth + 1 })
    } else {
      open.push(Progress { shape: at.shape, lead: at.lead + 1 })
    }

    open.push(Progress { shape: lead.shape })
  }
}

pub fn find(edit index: Index, kind_name: Str, limit: Int) -> Outliers {
  kind = index.names.kind_id(kind_name)
  Census { parents, occurrences } = take_census(edit index, kind)
  var comparer = Comparer(index, limit), leads = Map<ShapeId, List<Lead>>()
  for (parent, children) in reverse parents {
    findings = compare_children(edit index, edit comparer, occurrences, children, kind)
    own = children.filter_map(child => {
      if not findings.has(child.shape) and not leads.has(child.shape) { return none }
      first_step = Step { kind: index.kind(child.shape), ordinal: child.first_ordinal }
      Lead {
        shape: child.shape,
        copies: child.copies,
        first_step,
        finding: findings.get(child.shape),
      }
    })

    if not own.is_empty() { leads[parent] = own }
  }

  Outliers { root: index.root(), leads }
}

data Census {
  parents: List<(ShapeId, List<Child>)>,  // Each comes before those that it holds.
  occurrences: List<Int>,                 // How often each child is in the whole model.
}

// Goes down from the root, and opens only the assemblies whose totals have something of the kind.
fn take_census(edit index: Index, kind: KindId) -> Census {
  var parents = List<(ShapeId, List<Child>)>(), occurrences = List.filled(index.root() + 1, 0)
  var weights = List<Int?>.filled(index.root() + 1, none)
  var earlier = List.filled(index.names.kinds.size, 0)
  occurrences[index.root()] = 1
  weights[index.root()] = index.weight(index.root(), :kind(kind))
  for parent in reverse 0..=index.root() {
    if (weights[parent] else 0) <= Int(index.kind_id(parent) == kind) { continue }
    placements = index.placements(parent)
    var children = List<Child>()
    for Placement { shape, copies, .. } in placements {
      first_ordinal = earlier[index.kind_id(shape)] + 1
      earlier[index.kind_id(shape)] += copies
      if index.is_part(shape) { continue }
      if weights[shape] is none { weights[shape] = index.weight(shape, :kind(kind)) }
      if weights[shape] == 0 { continue }
      children.push(Child { shape, copies, first_ordinal })
      added = multiply_counts(occurrences[parent], copies)
      occurrences[shape] = add_counts(occurrences[shape], added)
    }

    for placement in placements { earlier[index.kind_id(placement.shape)] = 0 }
    parents.push((parent, children))
  }

  Census { parents, occurrences }
}

// The siblings that share a shape.
data Twins { shape: ShapeId, first_ordinal: Int, count: Int = 0 }

// Returns a finding for each shape that's an outlier among the children.
fn compare_children(
  edit index: Index,
  edit comparer: Comparer,
  occurrences: [Int],
  children: [Child],
  kind: KindId,
) -> Map<ShapeId, Finding> {
  var groups = Map<ShapeId, Twins>(), findings = Map<ShapeId, Finding>()
  for Child { shape, copies, first_ordinal } in children {
    if index.kind_id(shape) != kind { continue }
    groups.get_or_insert(shape, Twins { shape, first_ordinal }).count += copies
  }

  // A tie goes to the shape that's more common in the whole model, and then to the first.
  candidates = groups.values()
  usual = candidates.max_by(twins => (twins.count, occurrences[twins.shape], -twins.first_ordinal))
    else return findings
  sibling_count = candidates.sum(twins => twins.count)
  for twins in candidates {
    if twins.shape == usual.shape { continue }
    difference = comparer.difference(edit index, usual.shape, twins.shape) else continue
    findings[twins.shape] = Finding {
      usual: Step { kind: index.kind(usual.shape), ordinal: usual.first_ordinal },
      usual_count: usual.count,
      sibling_count,
      difference,
    }
  }

  findings
}
