// Finds assemblies that differ from their most common sibling by only a few parts. Siblings are of
// one kind, and are directly in one assembly. They're compared once for each distinct parent, and
// then the findings are listed at each place where that parent is.
import ./difference { Comparer, Difference }
import ./index { Index }
import ./route { Step }
import ./shapes { Placement, ShapeId }

pub data Finding {
  usual: Step,  // The first of the most common siblings.
  usual_count: Int,
  sibling_count: Int,  // This includes the outlier.
  difference: Difference,
}

// A placement that's an outlier, or has one somewhere in it.
data Lead { placement: Placement, first_step: Step, finding: Finding? }

// How far the listing has got in one assembly.
data Progress { shape: ShapeId, lead: Size = 0, nth: Int = 0 }

// Calls `report` with each outlier's path, in the order of numbering.
pub fn each_outlier(index: Index, kind: Str, limit: Int, report: fn([Step], Finding)) {
  leads = find_leads(index, kind, limit)
  var path = List<Step>(), open: List<Progress> = [Progress { shape: index.root() }]
  while open.pop() is some(at) {
    lead = leads[at.shape].get(at.lead) else continue
    path.truncate(open.size)
    path.push(Step { ..lead.first_step, ordinal: lead.first_step.ordinal + at.nth })
    if lead.finding is some(finding) { report(path, finding) }

    if at.nth + 1 < lead.placement.copies {
      open.push(Progress { ..at, nth: at.nth + 1 })
    } else {
      open.push(Progress { shape: at.shape, lead: at.lead + 1 })
    }

    open.push(Progress { shape: lead.placement.shape })
  }
}

// Returns each shape's leads.
fn find_leads(index: Index, kind: Str, limit: Int) -> List<List<Lead>> {
  comparer = Comparer.of(index)
  occurrences = count_occurrences(index)
  var leads = List<List<Lead>>()
  for parent, shape in index.shapes {
    findings = compare_children(index, comparer, occurrences, parent, kind, limit)
    var own = List<Lead>(), earlier_by_kind = Map<Text, Int>()
    for placement in shape.placements {
      child = placement.shape
      edit earlier = earlier_by_kind.get_or_insert(index.kind(child), 0)
      if findings.has(child) or not leads[child].is_empty() {
        first_step = Step { kind: index.kind(child), ordinal: earlier + 1 }
        own.push(Lead { placement, first_step, finding: findings.get(child) })
      }

      earlier += placement.copies
    }

    leads.push(own)
  }

  leads
}

// Counts how often each shape is in the whole model.
fn count_occurrences(index: Index) -> List<Int> {
  var occurrences = List.filled(index.shapes.size, 0)
  occurrences[index.root()] = 1
  for parent, shape in reverse index.shapes {
    for child in shape.placements {
      occurrences[child.shape] += occurrences[parent] * child.copies
    }
  }

  occurrences
}

// The siblings that share a shape.
data Twins { shape: ShapeId, first_ordinal: Int, count: Int = 0 }

// Returns a finding for each shape that's an outlier among the parent's children.
fn compare_children(
  index: Index,
  comparer: Comparer,
  occurrences: [Int],
  parent: ShapeId,
  kind: Str,
  limit: Int,
) -> Map<ShapeId, Finding> {
  var groups = Map<ShapeId, Twins>(), earlier = 0, findings = Map<ShapeId, Finding>()
  for placement in index.shapes[parent].placements {
    shape = placement.shape
    if index.kind(shape) != kind { continue }
    if not index.is_part(shape) {
      edit twins = groups.get_or_insert(shape, Twins { shape, first_ordinal: earlier + 1 })
      twins.count += placement.copies
    }

    earlier += placement.copies
  }

  // A tie goes to the shape that's more common in the whole model, and then to the first.
  candidates = groups.values()
  usual = candidates.max_by(twins => (twins.count, occurrences[twins.shape], -twins.first_ordinal))
    else return findings
  sibling_count = candidates.sum(twins => twins.count)
  for twins in candidates {
    if twins.shape == usual.shape { continue }
    findings[twins.shape] = Finding {
      usual: Step { kind, ordinal: usual.first_ordinal },
      usual_count: usual.count,
      sibling_count,
      difference: comparer.difference(usual.shape, twins.shape, limit) else continue,
    }
  }

  findings
}
