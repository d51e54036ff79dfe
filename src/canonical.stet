// Folding gives out ids in the order that things were listed. This writes the index in an order
// that depends only on what the model holds, so every listing of a model gives the same file.
import ./index_writer { IndexWriter }
import ./names { Names }
import ./shapes { LabelId, Placement, ShapeId }
import ./store { Store, assembly_id, is_part, number_of }

// Things at one offset go in order of rank, which is that of height, label and contents. A part's
// rank is its label's new id, and labels go in order of kind and then material.
data Ranks { labels: List<LabelId>, assemblies: List<Size> }

inline fn Ranks.of(self, shape: ShapeId) -> Size {
  if is_part(shape) { @labels[number_of(shape)] } else { @assemblies[number_of(shape)] }
}

// The root has to be the store's last assembly.
pub fn encode(take folded: Store) -> List<u8> {
  var shapes = folded
  shapes.stop_adding()
  labels = shapes.labels.keys()
  label_order = labels.sorted_indexes((a, b) => {
    (a.kind[..], a.material else "") < (b.kind[..], b.material else "")
  })

  var new_labels = List<LabelId>.filled(labels.size, 0)
  for new_id, old_id in label_order { new_labels[old_id] = new_id }

  ranks = rank(shapes, new_labels)
  var writer = IndexWriter(Names.of(label_order.map(old_id => labels[old_id])))
  var ids = Ranks { labels: ranks.labels, assemblies: List.filled(shapes.assemblies.size, 0) }
  for number in file_order(shapes, ranks) {
    var placements = in_order(shapes, number, ranks)
    for edit placement in placements { placement.shape = ids.of(placement.shape) }
    ids.assemblies[number] = writer.add(ranks.labels[shapes.assemblies[number].label], placements)
  }

  _ = take shapes
  writer.finish()
}

// Returns an assembly's placements in the order of numbering.
fn in_order(shapes: Store, number: Size, ranks: Ranks) -> List<Placement> {
  var placements = shapes.placements(assembly_id(number))
  each_tie(edit placements, (edit tied) => tied.sort_by(placement => ranks.of(placement.shape)))
  placements
}

// Calls `visit` with each run of two or more placements at one offset.
inline fn each_tie(edit placements: [Placement], visit: fn(edit [Placement])) {
  var start = 0
  for end in 1..=placements.size {
    if end < placements.size and placements[end].offset == placements[start].offset { continue }
    if end - start > 1 { visit(edit placements[start..end]) }
    start = end
  }
}

// Comparing contents is slow, so two assemblies' ranks follow their contents only if that can
// decide an order. Each level is ranked once those below it have been.
fn rank(shapes: Store, take labels: List<LabelId>) -> Ranks {
  needs_contents = find_close_ties(shapes)
  var ranks = Ranks { labels, assemblies: List.filled(shapes.assemblies.size, 0) }
  var numbers = List.filled_by(shapes.assemblies.size, number => number), next = ranks.labels.size
  numbers.sort_by_int(number => shapes.assemblies[number].height)
  for same_height in numbers.chunks_by(number => shapes.assemblies[number].height) {
    var level = same_height.map(number => {
      var contents = if needs_contents[number] { in_order(shapes, number, ranks) } else { [] }
      for edit placement in contents { placement.shape = ranks.of(placement.shape) }
      (ranks.labels[shapes.assemblies[number].label], contents, number)
    })

    level.sort()
    for (label, _, number) in level {
      // An empty assembly is as low as a part.
      ranks.assemblies[number] = if shapes.assemblies[number].height == 0 { label } else { next }
      next += 1
    }
  }

  ranks
}

// Marks each assembly that's placed at the same offset as another of its height and label, and all
// that's in it.
fn find_close_ties(shapes: Store) -> List<Bool> {
  var is_marked = List.filled(shapes.assemblies.size, false)
  for number, assembly in reverse shapes.assemblies {
    if is_marked[number] {
      for child in shapes.nested_in(number) { is_marked[number_of(child)] = true }
    } else if assembly.has_ties {
      var nested = shapes.placements(assembly_id(number)).filter(child => not is_part(child.shape))
      each_tie(edit nested, (edit tied) => {
        var keys = tied.map(child => {
          found = shapes.assemblies[number_of(child.shape)]
          ((found.height, found.label), number_of(child.shape))
        })

        keys.sort()
        for at in 1..keys.size {
          if keys[at - 1].0 != keys[at].0 { continue }
          is_marked[keys[at - 1].1] = true
          is_marked[keys[at].1] = true
        }
      })
    }
  }

  is_marked
}

// Assemblies go by height and label. Then the most used come first, to be the others' bases, and
// the rest are as a walk from the root meets them, which keeps siblings together.
fn file_order(shapes: Store, ranks: Ranks) -> List<Size> {
  var uses = List.filled(shapes.assemblies.size, 0), met: List<Size> = [shapes.assemblies.size - 1]
  var walked = 0
  while walked < met.size {
    number = met[walked]
    walked += 1
    nested = if shapes.assemblies[number].has_ties {
      in_order(shapes, number, ranks).map(child => child.shape).filter(shape => not is_part(shape))
    } else {
      shapes.nested_in(number).list()
    }

    for child in nested {
      if uses[number_of(child)] == 0 { met.push(number_of(child)) }
      uses[number_of(child)] += 1
    }
  }

  // The sorts are stable, so the last one decides first.
  met.sort_by_int(number => -u64(uses[number]).bit_width())
  met.sort_by_int(number => ranks.labels[shapes.assemblies[number].label])
  met.sort_by_int(number => shapes.assemblies[number].height)
  met
}
