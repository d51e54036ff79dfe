// The designs of one kind in a scope, and where their copies are. A design's copies are the
// assemblies that are stored as one.
import ../../file/bad_index { add_counts }
import ../../file/index { Index, is_steady }
import ../../model/model { Quantity }
import ../../model/shapes { ShapeId }
import ../../spec/saved { Saved }
import ../../spec/unfolded { Model }
import ../census { Census, take_census }
import ../route { Step }
import ../scope { Scope, Top }

pub data Design { shape: ShapeId, copies: Int }

pub spec fn Design.copies_of(self, shape: ShapeId) -> Int {
  if @shape == shape { @copies } else { 0 }
}

pub type Designs {
  pub readonly in_turn: List<Design>,  // By most copies, and then by the first copy's number.
  pub readonly total: Int,             // How many copies they have in all.
  tops: List<Top>,                     // In the order of numbering.
  census: Census,
}

// How many copies of the shape are in the scope, if it's an assembly of the kind.
pub spec fn asked_about(model: Model, scope: Scope, kind: Str, shape: ShapeId) -> Int {
  if model.is_assembly_of(shape, model.names.id_of(kind)) {
    model.copies_among(scope.shapes(model), shape)
  } else {
    0
  }
}

pub fn Designs.find(edit index: Index, scope: Scope, kind_name: Str) -> Designs {
  claim if succeeds {
    result.in_turn.all_distinct(design => design.shape)
      and (every design in result.in_turn { design.copies > 0 })
      and result.total == result.in_turn.sum(design => design.copies)
  }

  claim every saved: Saved {
    if succeeds and is_steady(old index, saved) {
      index.holds(saved) and scope.is_in(saved.book.model) and every shape: ShapeId {
        result.in_turn.sum(design => design.copies_of(shape))
          == asked_about(saved.book.model, scope, kind_name, shape)
      }
    }
  }

  var tops = scope.resolve(edit index)
  kind = index.names.kind_id(kind_name)
  census = take_census(edit index, tops.map(top => top.shape), kind)
  var in_turn = List<Design>(), total = 0
  for shape, copies in census.occurrences {
    invariant total == in_turn.sum(design => design.copies)
      and in_turn.all_distinct(design => design.shape)
      and every design in in_turn { design.shape < shape and design.copies > 0 }
    invariant every saved: Saved, wanted: ShapeId {
      if is_steady(old index, saved) {
        in_turn.sum(design => design.copies_of(wanted))
          == if wanted < shape {
            asked_about(saved.book.model, scope, kind_name, wanted)
          } else {
            0
          }
      }
    }

    if copies > 0 and index.kind_id(shape) == kind and not index.is_part(shape) {
      in_turn.push(Design { shape, copies })
      total = add_counts(total, copies)
    }
  }

  tops.sort_by(top => top.spots[..])
  firsts = walk(census, tops, [])
  in_turn.sort_by(design => (-design.copies, firsts.by_shape[design.shape][0]))
  Designs { in_turn, total, tops, census }
}

// Finds the first copy of each design, and all the copies of those that are named.
pub fn Designs.locate(self, in_full: [ShapeId]) -> Copies { walk(@census, @tops, in_full) }

// One copy of an assembly. It refers to the visit that it's in, since a path can be very long.
data Visit { shape: ShapeId, top: Size, ordinal: Quantity = 1, parent: Size? = none }

pub type Copies {
  top_paths: List<List<Step>>,
  visits: List<Visit> = [],  // In the order of numbering.
  by_shape: Map<ShapeId, List<Size>> = Map(),
}

// A shape's first copy is in the first copy of some other. So the walk goes into a later copy only
// if that is, or holds, one of the shapes that are wanted in full.
fn walk(census: Census, tops: [Top], in_full: [ShapeId]) -> Copies {
  var repeated = Set.of(in_full), parent_at = Map<ShapeId, Size>()
  for at, (parent, children) in reverse census.parents {
    parent_at[parent] = at
    if children.any(child => repeated.has(child.shape)) { repeated.add(parent) }
  }

  var copies = Copies { top_paths: tops.map(top => top.path) }, pending = List<Visit>()
  for at, top in reverse tops { pending.push(Visit { shape: top.shape, top: at }) }
  while pending.pop() is some(visit) {
    if copies.by_shape.has(visit.shape) and not repeated.has(visit.shape) { continue }
    parent = copies.visits.size
    copies.visits.push(visit)
    copies.by_shape.get_or_insert(visit.shape, []).push(parent)

    at = parent_at.get(visit.shape) else continue
    for child in reverse census.parents[at].1 {
      count = if repeated.has(child.shape) { child.copies } else { 1 }
      for nth in reverse 0..count {
        pending.push(Visit {
          ..visit,
          shape: child.shape,
          ordinal: child.first_ordinal + nth,
          parent,
        })
      }
    }
  }

  copies
}

// The path of one of a design's copies, from the top of the model. The first is number 0.
pub fn Copies.path(self, index: Index, shape: ShapeId, nth: Int) -> List<Step> {
  var upward = List<Step>(), visit = @visits[@by_shape[shape][nth]]
  while visit.parent is some(parent) {
    upward.push(Step { kind: index.kind(visit.shape), ordinal: visit.ordinal })
    visit = @visits[parent]
  }

  upward.reverse()
  @top_paths[visit.top] + upward
}
