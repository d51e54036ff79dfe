// Finds assemblies that differ from their most common sibling by only a few parts. Siblings are of
// one kind, and are directly in one assembly. They're compared once for each distinct parent, and
// then the findings are listed at each place where that parent is.
import ../file/index { Index, is_steady }
import ../model/model { Quantity }
import ../model/shapes { ShapeId }
import ../spec/saved { Saved }
import ../spec/unfolded { Model }
import ./census { Census, Child, take_census }
import ./difference { Comparer, Difference, is_answer }
import ./route { Step }

pub data Finding {
  usual: Step,  // The first of the most common siblings.
  usual_count: Int,
  sibling_count: Int,  // This includes the outlier.
  difference: Difference,
}

// A child that's an outlier, or has one somewhere in it.
data Lead { shape: ShapeId, copies: Quantity, first_step: Step, finding: Finding? }

pub type Outliers { root: ShapeId, leads: Map<ShapeId, List<Lead>> }

// How far the listing has got in one assembly.
data Progress { shape: ShapeId, lead: Size = 0, nth: Int = 0 }

// Calls `report` with each outlier's path, in the order of numbering.
pub fn Outliers.each(self, report: fn([Step], Finding)) {
  var path = List<Step>(), open: List<Progress> = [Progress { shape: @root }]
  while open.pop() is some(at) {
    leads = @leads.get(at.shape) else continue
    lead = leads.get(at.lead) else continue
    path.truncate(open.size)
    path.push(Step { ..lead.first_step, ordinal: lead.first_step.ordinal + at.nth })
    if lead.finding is some(finding) { report(path, finding) }

    if at.nth + 1 < lead.copies {
      open.push(Progress { ..at, nth: at.nth + 1 })
    } else {
      open.push(Progress { shape: at.shape, lead: at.lead + 1 })
    }

    open.push(Progress { shape: lead.shape })
  }
}

pub fn find(edit index: Index, kind_name: Str, limit: Int) -> Outliers {
  kind = index.names.kind_id(kind_name)
  Census { parents, occurrences } = take_census(edit index, [index.root()], kind)
  var comparer = Comparer(index, limit), leads = Map<ShapeId, List<Lead>>()
  for (parent, children) in reverse parents {
    siblings = children.filter(child => index.kind_id(child.shape) == kind)
    Verdict { findings, .. } = compare_siblings(edit index, edit comparer, occurrences, siblings)
    own = children.filter_map(child => {
      if not findings.has(child.shape) and not leads.has(child.shape) { return none }
      first_step = Step { kind: index.kind(child.shape), ordinal: child.first_ordinal }
      Lead {
        shape: child.shape,
        copies: child.copies,
        first_step,
        finding: findings.get(child.shape),
      }
    })

    if not own.is_empty() { leads[parent] = own }
  }

  Outliers { root: index.root(), leads }
}

// The siblings that share a shape.
data Twins { shape: ShapeId, first_ordinal: Int, count: Int = 0 }

spec fn copies_of(children: [Child], shape: ShapeId) -> Int {
  children.sum(child => if child.shape == shape { child.copies } else { 0 })
}

// Returns each shape among the siblings once.
fn group(siblings: [Child]) -> List<Twins> {
  claim result.all_distinct(twins => twins.shape)
  claim every twins in result { twins.count == copies_of(siblings, twins.shape) > 0 }
  claim every child in siblings {
    any twins in result { twins.shape == child.shape }
  }

  var groups = Map<ShapeId, Twins>()
  for at, child in siblings {
    invariant every shape, twins in groups {
      twins.shape == shape and twins.count == copies_of(siblings[..at], shape) > 0
    }

    invariant every shape: ShapeId { groups.has(shape) or copies_of(siblings[..at], shape) == 0 }
    invariant every earlier in siblings[..at] { groups.has(earlier.shape) }

    groups.get_or_insert(child.shape, Twins {
      shape: child.shape,
      first_ordinal: child.first_ordinal,
    }).count += child.copies
  }

  groups.values()
}

// A tie goes to the shape that's more common in the whole model, and then to the first.
fn most_common(groups: [Twins], occurrences: [Int]) -> Twins? {
  claim if result is some(usual) {
    groups.has(usual) and every twins in groups { twins.count <= usual.count }
  } else {
    groups.is_empty()
  }

  groups.max_by(twins => (twins.count, occurrences[twins.shape], -twins.first_ordinal))
}

// Rule 5, for the siblings in one assembly: a shape has a finding exactly if it differs from the
// most common one by no more than the limit, and the finding has just the parts that differ.
spec fn are_findings(
  findings: Map<ShapeId, Finding>,
  model: Model,
  siblings: [Child],
  usual: ShapeId,
  limit: Int,
) -> Bool {
  copies_of(siblings, usual) > 0
    and (every shape, _ in findings { shape != usual and copies_of(siblings, shape) > 0 })
    and every child in siblings {
      copies_of(siblings, child.shape) <= copies_of(siblings, usual)
        and is_judged(findings, model, usual, child.shape, limit)
    }
}

spec fn is_judged(
  findings: Map<ShapeId, Finding>,
  model: Model,
  usual: ShapeId,
  shape: ShapeId,
  limit: Int,
) -> Bool {
  shape == usual or is_answer(model, usual, shape, limit, findings.get(shape)?.difference)
}

data Verdict { findings: Map<ShapeId, Finding> = Map(), usual: ShapeId? = none }

fn compare_siblings(
  edit index: Index,
  edit comparer: Comparer,
  occurrences: [Int],
  siblings: [Child],
) -> Verdict {
  claim comparer.limit == old comparer.limit
  claim if succeeds and result.usual is none { siblings.is_empty() and result.findings.is_empty() }
  claim every saved: Saved {
    if succeeds and is_steady(old index, saved) and (old comparer).is_right(saved.book.model) {
      index.holds(saved)
        and comparer.is_right(saved.book.model)
        and if result.usual is some(usual) {
          are_findings(result.findings, saved.book.model, siblings, usual, comparer.limit)
        }
    }
  }

  groups = group(siblings)
  usual = most_common(groups, occurrences) else return Verdict {}
  sibling_count = groups.sum(twins => twins.count)
  var findings = Map<ShapeId, Finding>()
  for at, twins in groups {
    invariant every shape, _ in findings {
      shape != usual.shape and any done in 0..at { groups[done].shape == shape }
    }

    invariant every saved: Saved {
      if is_steady(old index, saved) and (old comparer).is_right(saved.book.model) {
        index.holds(saved) and comparer.is_right(saved.book.model) and every done in 0..at {
          is_judged(findings, saved.book.model, usual.shape, groups[done].shape, comparer.limit)
        }
      }
    }

    if twins.shape == usual.shape { continue }
    difference = comparer.difference(edit index, usual.shape, twins.shape) else continue
    findings[twins.shape] = Finding {
      usual: Step { kind: index.kind(usual.shape), ordinal: usual.first_ordinal },
      usual_count: usual.count,
      sibling_count,
      difference,
    }
  }

  Verdict { findings, usual: usual.shape }
}
