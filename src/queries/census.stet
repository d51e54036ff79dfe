// Finds the assemblies of one kind that are in some others, without going through their copies.
import ../file/bad_index { add_counts, multiply_counts }
import ../file/index { Index, is_steady }
import ../model/model { Quantity }
import ../model/names { KindId }
import ../model/shapes { Placement, ShapeId }
import ../spec/saved { Saved }
import ../spec/unfolded { Model }

// Some copies of an assembly that's of the kind being compared, or has one somewhere in it.
pub data Child { shape: ShapeId, copies: Quantity, first_ordinal: Quantity }

pub data Census {
  parents: List<(ShapeId, List<Child>)>,  // Each comes before those that it holds.
  occurrences: List<Int>,                 // How often each child is in the top shapes, in all.
}

// The copies of a shape that have been counted, and those in the shapes below `end`, which haven't
// been opened yet.
spec fn reached(model: Model, occurrences: [Int], end: Int, shape: Int) -> Int {
  counted = if shape >= end { occurrences.get(shape) else 0 } else { 0 }
  counted + range_list(0, end).sum(at => (occurrences.get(at) else 0) * model.copies(at, shape))
}

spec fn are_weights(weights: [Int?], model: Model, occurrences: [Int], kind: KindId) -> Bool {
  weights.size == occurrences.size and every shape, weight in weights {
    if weight is some(known) {
      known == model.count(shape, :kind(kind))
    } else {
      occurrences[shape] == 0
    }
  }
}

// Goes down from the tops, and opens only the assemblies whose totals have something of the kind.
pub fn take_census(edit index: Index, tops: [ShapeId], kind: KindId) -> Census {
  claim if succeeds { result.occurrences.size == index.root() + 1 }
  claim every saved: Saved {
    if succeeds and is_steady(old index, saved) {
      index.holds(saved) and every shape, count in result.occurrences {
        if saved.book.model.is_assembly_of(shape, kind) {
          count == saved.book.model.copies_among(tops, shape)
        }
      }
    }
  }

  end = index.root() + 1
  var parents = List<(ShapeId, List<Child>)>(), occurrences = List.filled(end, 0)
  var weights = List<Int?>.filled(end, none)
  var earlier = List.filled(index.names.kinds.size, 0)
  proof none_reached(occurrences, end)
  for at, top in tops {
    invariant occurrences.size == end and index.root() == (old index).root()
    invariant every saved: Saved {
      if is_steady(old index, saved) {
        index.holds(saved)
          and are_weights(weights, saved.book.model, occurrences, kind)
          and every shape: ShapeId {
            reached(saved.book.model, occurrences, end, shape)
              == saved.book.model.copies_among(tops[..at], shape)
          }
      }
    }

    spec before = occurrences
    occurrences[top] += 1
    weights[top] = index.weight(top, :kind(kind))
    proof adds_copies(before, occurrences, end, top, 1)
  }

  for parent in reverse 0..end {
    invariant occurrences.size == end
    invariant every saved: Saved {
      if is_steady(old index, saved) {
        index.holds(saved)
          and are_weights(weights, saved.book.model, occurrences, kind)
          and every shape: ShapeId {
            if saved.book.model.is_assembly_of(shape, kind) {
              reached(saved.book.model, occurrences, parent, shape)
                == saved.book.model.copies_among(tops, shape)
            }
          }
      }
    }

    proof opens(index, occurrences, parent, kind)
    if (weights[parent] else 0) <= Int(index.kind_id(parent) == kind) { continue }
    placements = index.placements(parent)
    var children = List<Child>()
    for slot, Placement { shape, copies, .. } in placements {
      invariant occurrences.size == end
      invariant every saved: Saved {
        if is_steady(old index, saved) {
          index.holds(saved)
            and are_weights(weights, saved.book.model, occurrences, kind)
            and every wanted: ShapeId {
              if saved.book.model.is_assembly_of(wanted, kind) {
                reached(saved.book.model, occurrences, parent, wanted)
                    + occurrences[parent] * saved.book.model.copies_in(placements[slot..], wanted)
                  == saved.book.model.copies_among(tops, wanted)
              }
            }
        }
      }

      first_ordinal = earlier[index.kind_id(shape)] + 1
      earlier[index.kind_id(shape)] += copies
      proof may_have_none(index, shape, kind)
      if index.is_part(shape) { continue }
      if weights[shape] is none { weights[shape] = index.weight(shape, :kind(kind)) }
      if weights[shape] == 0 { continue }
      children.push(Child { shape, copies, first_ordinal })
      added = multiply_counts(occurrences[parent], copies)
      spec before = occurrences
      occurrences[shape] = add_counts(occurrences[shape], added)
      proof adds_copies(before, occurrences, parent, shape, added)
    }

    for placement in placements { earlier[index.kind_id(placement.shape)] = 0 }
    parents.push((parent, children))
  }

  Census { parents, occurrences }
}

proof fn none_reached(zeros: [Int], end: Int) {
  require every count in zeros { count == 0 }
  claim every model: Model, shape: ShapeId { reached(model, zeros, end, shape) == 0 }
}

proof fn adds_copies(before: [Int], after: [Int], end: Int, child: Int, added: Int) {
  require 0 <= child < end <= before.size,
    after == before.with_item_at(child, before[child] + added)
  claim every model: Model, shape: ShapeId {
    reached(model, after, end, shape)
      == reached(model, before, end, shape) + added * model.copies(child, shape)
  }
}

// Opening a parent leaves its contents to be counted. They have no copies if they weigh nothing.
proof fn opens(index: Index, occurrences: [Int], parent: ShapeId, kind: KindId) {
  require parent < occurrences.size
  claim every saved: Saved, shape: ShapeId {
    if index.holds(saved) and saved.book.model.is_assembly_of(shape, kind) {
      contents = saved.book.model.copies_in(saved.book.model.placements(parent), shape)
      reached(saved.book.model, occurrences, parent + 1, shape)
          == reached(saved.book.model, occurrences, parent, shape) + occurrences[parent] * contents
        and 0 <= contents <= saved.book.model.inside(parent, :kind(kind))
    }
  } by {
    unfolded.copies_add_up(saved.book.model, parent, shape)
    unfolded.copies_are_counted(saved.book.model, parent, shape, :kind(kind))
  }
}

proof fn may_have_none(index: Index, child: ShapeId, kind: KindId) {
  claim every saved: Saved, shape: ShapeId {
    if index.holds(saved)
        and saved.book.model.is_assembly_of(shape, kind)
        and (saved.book.model.own(child, :parts) == 1
          or saved.book.model.count(child, :kind(kind)) == 0) {
      saved.book.model.copies(child, shape) == 0
    }
  } by {
    unfolded.copies_are_counted(saved.book.model, child, shape, :kind(kind))
  }
}
