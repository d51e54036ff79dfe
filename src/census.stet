// Finds the assemblies of one kind that are in some assembly, without going through their copies.
import ./bad_index { add_counts, multiply_counts }
import ./index { Index }
import ./model { Quantity }
import ./names { KindId }
import ./shapes { Placement, ShapeId }

// Some copies of an assembly that's of the kind being compared, or has one somewhere in it.
pub data Child { shape: ShapeId, copies: Quantity, first_ordinal: Quantity }

pub data Census {
  parents: List<(ShapeId, List<Child>)>,  // Each comes before those that it holds.
  occurrences: List<Int>,                 // How often each child is in the top assembly.
}

// Goes down from `top`, and opens only the assemblies whose totals have something of the kind.
pub fn take_census(edit index: Index, top: ShapeId, kind: KindId) -> Census {
  var parents = List<(ShapeId, List<Child>)>(), occurrences = List.filled(top + 1, 0)
  var weights = List<Int?>.filled(top + 1, none)
  var earlier = List.filled(index.names.kinds.size, 0)
  occurrences[top] = 1
  weights[top] = index.weight(top, :kind(kind))
  for parent in reverse 0..=top {
    if (weights[parent] else 0) <= Int(index.kind_id(parent) == kind) { continue }
    placements = index.placements(parent)
    var children = List<Child>()
    for Placement { shape, copies, .. } in placements {
      first_ordinal = earlier[index.kind_id(shape)] + 1
      earlier[index.kind_id(shape)] += copies
      if index.is_part(shape) { continue }
      if weights[shape] is none { weights[shape] = index.weight(shape, :kind(kind)) }
      if weights[shape] == 0 { continue }
      children.push(Child { shape, copies, first_ordinal })
      added = multiply_counts(occurrences[parent], copies)
      occurrences[shape] = add_counts(occurrences[shape], added)
    }

    for placement in placements { earlier[index.kind_id(placement.shape)] = 0 }
    parents.push((parent, children))
  }

  Census { parents, occurrences }
}
