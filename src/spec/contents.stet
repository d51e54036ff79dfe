// What an assembly holds, apart from the order of its lines and from how a quantity is split.
import ../model/model { Offset }
import ../model/shapes { Placement, ShapeId }

// One shape at one offset. Sites go in the order of their fields.
pub data Site { offset: Offset, shape: ShapeId }

pub Site is Ordered

pub spec fn site_of(placement: Placement) -> Site {
  Site { offset: placement.offset, shape: placement.shape }
}

pub spec fn copies_at(placements: [Placement], site: Site) -> Int {
  placements.sum(placement => if site_of(placement) == site { placement.copies } else { 0 })
}

// Whether all their parts, quantities and positions agree.
pub spec fn agree(a: [Placement], b: [Placement]) -> Bool {
  every site: Site { copies_at(a, site) == copies_at(b, site) }
}

pub spec fn is_in_order(placements: [Placement]) -> Bool {
  every i in 0..placements.size {
    every j in 0..i { site_of(placements[j]) <= site_of(placements[i]) }
  }
}

// In order, with each site once.
pub spec fn is_tidy(placements: [Placement]) -> Bool {
  every i in 0..placements.size {
    every j in 0..i { site_of(placements[j]) < site_of(placements[i]) }
  }
}

// Rule 2, for one assembly: however its contents were listed, they're tidied to the same list.
pub proof fn tidy_is_unique(a: [Placement], b: [Placement]) {
  require is_tidy(a), is_tidy(b), agree(a, b)
  decreases a.size
  claim a == b

  if a.last() is some(last) { has_last(a, b) }
  if b.last() is some(last) { has_last(b, a) }
  if a.size > 0 and b.size > 0 {
    (ours, theirs) = (a[..a.size - 1], b[..b.size - 1])

    tidy_is_unique(ours, theirs)
  }
}

proof fn has_last(a: [Placement], b: [Placement]) {
  spec last = a[a.size - 1]

  require a.size > 0, is_tidy(a), agree(a, b)

  claim copies_at(a, site_of(last)) == last.copies == copies_at(b, site_of(last))
  claim any other in b { site_of(other) == site_of(last) }
}
