// Folding gives out ids in the order that things were listed. This writes the index in an order
// that depends only on what the model holds, so every listing of a model gives the same file.
import ../file/index_writer { IndexWriter }
import ../model/model { Label }
import ../model/names { Names }
import ../model/positions { Position, lowest_with }
import ../model/shapes { LabelId, Placement, ShapeId }
import ../spec/renumbering { Lineage, Origins, goes_before, is_bottom_up, is_order }
import ./store { Assembly, Store, assembly_id, is_part, number_of }

// A number for each of the store's shapes.
data ByShape { labels: List<LabelId>, assemblies: List<Size> }

// Things at one offset go in order of rank. A part's rank is its label's new id, and labels go in
// order of kind and then material.
type Ranks = ByShape

// The ids that the shapes have in the file.
type NewIds = ByShape

inline fn ByShape.of(self, shape: ShapeId) -> Size {
  if is_part(shape) { @labels[number_of(shape)] } else { @assemblies[number_of(shape)] }
}

pub data Encoded { file: List<u8>, lineage: ProofOnly<Lineage> }

// The root has to be the store's last assembly.
pub fn encode(take folded: Store, root: ShapeId) -> Encoded {
  claim result.lineage.tables == (old folded).tables() and result.lineage.root() == root
  claim result.lineage.ends_in(result.file)

  var shapes = folded
  shapes.stop_adding()
  spec tables = shapes.tables()
  labels = shapes.labels.keys()
  label_order = in_order_of_name(labels)
  ranks = by_lowest_parts(shapes, by_contents(shapes, places_in(label_order, labels.size, 0)))
  order = file_order(shapes, ranks)
  if order.last().map(number => assembly_id(number)) != root { panic("the root is the highest") }

  ids = NewIds {
    labels: ranks.labels,
    assemblies: places_in(order, shapes.assemblies.size, labels.size),
  }

  spec origins = Origins { labels: label_order, assemblies: order }
  var writer = IndexWriter(Names.of(label_order.map(old_id => labels[old_id])))
  spec names = writer.model().names
  for at, number in order {
    invariant writer.model().names == names and writer.model().shapes.size == labels.size + at
    invariant every done in 0..at {
      origins.is_copy(writer.model().shapes[labels.size + done], tables.shapes[order[done]])
    }

    label = ids.labels[shapes.assemblies[number].label]
    placements = renumbered(in_order(shapes, number, ranks), ids, proof_only(origins))
    _ = writer.add(label, placements)
  }

  _ = take shapes
  Encoded {
    file: writer.finish(),
    lineage: proof_only(Lineage { tables, origins, book: writer.ledger.book }),
  }
}

fn in_order_of_name(labels: [Label]) -> List<Int> {
  claim every i, later in result {
    0 <= later < labels.size
      and every earlier in result[..i] { not goes_before(labels[later], labels[earlier]) }
  }

  labels.sorted_indexes(
    (a, b) => (a.kind[..], a.material else "") < (b.kind[..], b.material else "")
  )
}

spec fn are_places_in(places: [Size], order: [Int], first: Int) -> Bool {
  places.size == order.size and every number, place in places { order.get(place - first) == number }
}

// Returns where each number is in the order, counting from `first`.
fn places_in(order: [Int], size: Size, first: Size) -> List<Size> {
  claim is_order(order, size) and are_places_in(result, order, first)

  var places = List<Size>.filled(size, 0)
  for at, number in order { places[number] = first + at }
  if order.size != size { panic("an order leaves nothing out") }
  for at in 0..size {
    if order[places[at] - first] != at or places[order[at]] != first + at {
      panic("an order has each number once")
    }
  }

  places
}

fn renumbered(
  take placements: List<Placement>,
  ids: NewIds,
  origins: ProofOnly<Origins>,
) -> List<Placement> {
  proved require are_places_in(ids.labels, origins.labels, 0)
    and are_places_in(ids.assemblies, origins.assemblies, origins.labels.size)
  claim origins.restored(result) == old placements
  claim if is_ranked(old placements, ids.labels) { is_bottom_up(result, ids.labels.size) }

  for slot in 0..placements.size {
    invariant every done in 0..slot {
      placements[done].shape == ids.of((old placements)[done].shape)
        and (placements[done].shape < ids.labels.size) == is_part((old placements)[done].shape)
        and origins.of(placements[done].shape) == (old placements)[done].shape
        and placements[done]
          == Placement { ..(old placements)[done], shape: placements[done].shape }
    }

    placements[slot].shape = ids.of(placements[slot].shape)
  }

  placements
}

spec fn are_ranked(earlier: Placement, later: Placement, labels: [LabelId]) -> Bool {
  earlier.offset < later.offset
    or (earlier.offset == later.offset
      and (not is_part(earlier.shape)
        or not is_part(later.shape)
        or (labels.get(number_of(earlier.shape)) else 0)
          <= (labels.get(number_of(later.shape)) else 0)))
}

spec fn is_ranked(placements: [Placement], labels: [LabelId]) -> Bool {
  every i in 0..placements.size {
    every j in 0..i { are_ranked(placements[j], placements[i], labels) }
  }
}

// Returns an assembly's placements in the order of numbering.
fn in_order(shapes: Store, number: Size, ranks: Ranks) -> List<Placement> {
  claim number < shapes.shapes.size and is_permutation(result, shapes.shapes[number].placements)
  claim is_ranked(result, ranks.labels)

  var placements = shapes.placements(assembly_id(number)), start = 0
  spec stored = placements
  prove every i in 0..stored.size {
    every j in 0..i { stored[j].offset <= stored[i].offset }
  }

  while start < placements.size {
    invariant placements.size == stored.size
      and every i, placement in placements { placement.offset == stored[i].offset }
    invariant start == 0 or start == stored.size or stored[start - 1].offset != stored[start].offset

    end = end_of_tie(placements, start)
    if end - start > 1 { sort_tie(edit placements, start, end, ranks) }
    start = end
  }

  placements
}

// Returns the first slot after `start` that has another offset.
inline fn end_of_tie(placements: [Placement], start: Size) -> Size {
  require start < placements.size
  claim start < result <= placements.size
    and every slot in start..result { placements[slot].offset == placements[start].offset }
  claim result == placements.size or placements[result].offset != placements[start].offset

  var end = start + 1
  while end < placements.size and placements[end].offset == placements[start].offset { end += 1 }
  end
}

fn sort_tie(edit placements: [Placement], start: Size, end: Size, ranks: Ranks) {
  require start < end <= placements.size
  proved require every slot in start..end { placements[slot].offset == placements[start].offset }
  claim is_permutation(placements, old placements)
  claim every slot, placement in placements {
    if start <= slot < end {
      placement.offset == (old placements)[slot].offset
    } else {
      placement == (old placements)[slot]
    }
  }

  claim every i in start..end {
    every j in start..i { are_ranked(placements[j], placements[i], ranks.labels) }
  }

  placements[start..end].sort_by(placement => ranks.of(placement.shape))
}

// Ranks by height, label and contents. Comparing contents is slow, so two assemblies' ranks follow
// them only if that can decide an order. Each level is ranked once those below it have been.
fn by_contents(shapes: Store, take labels: List<LabelId>) -> Ranks {
  claim result.labels == old labels

  needs_contents = find_ties(shapes, assembly => (assembly.height, assembly.label))
  var ranks = Ranks { labels, assemblies: List.filled(shapes.assemblies.size, 0) }
  var numbers = List.filled_by(shapes.assemblies.size, number => number), next = ranks.labels.size
  numbers.sort_by_int(number => shapes.assemblies[number].height)
  for same_height in numbers.chunks_by(number => shapes.assemblies[number].height) {
    var level = same_height.map(number => {
      var contents = if needs_contents[number] { in_order(shapes, number, ranks) } else { [] }
      for edit placement in contents { placement.shape = ranks.of(placement.shape) }
      (ranks.labels[shapes.assemblies[number].label], contents, number)
    })

    level.sort()
    for (label, _, number) in level {
      // An empty assembly is as low as a part.
      ranks.assemblies[number] = if shapes.assemblies[number].height == 0 { label } else { next }
      next += 1
    }
  }

  ranks
}

// Moves the assemblies that hold a part after everything else, in order of their lowest parts and
// then of their ranks so far. Siblings at one offset share an origin, so it's enough to measure
// from each one's own. Those that are never in a tie are left as they are, to save unpacking them.
fn by_lowest_parts(shapes: Store, take ranks: Ranks) -> Ranks {
  claim result.labels == old ranks.labels

  var lowest = Map<Size, Position>()
  for number, is_tied in find_ties(shapes, _ => 0) {
    if is_tied and lowest_part(shapes, number, lowest) is some(found) { lowest[number] = found }
  }

  var order = lowest.map((number, position) => (position, ranks.assemblies[number], number))
  order.sort()
  first = ranks.labels.size + ranks.assemblies.size
  for at, (_, _, number) in order { ranks.assemblies[number] = first + at }
  ranks
}

// `lowest` has to have each assembly in this one that holds a part.
fn lowest_part(shapes: Store, number: Size, lowest: Map<Size, Position>) -> Position? {
  var found: Position? = none
  for Placement { offset, shape, .. } in shapes.placements(assembly_id(number)) {
    inner = if is_part(shape) { Position {} } else { lowest.get(number_of(shape)) else continue }
    found = lowest_with(found, inner.plus(offset))
  }

  found
}

// Marks each assembly that's placed at the same offset as another with the same key, and all that's
// in it.
fn find_ties<K: Ordered + Equal + Copy>(shapes: Store, key: fn(Assembly) -> K) -> List<Bool> {
  var is_marked = List.filled(shapes.assemblies.size, false)
  for number, assembly in reverse shapes.assemblies {
    if is_marked[number] {
      for child in shapes.nested_in(number) { is_marked[number_of(child)] = true }
    } else if assembly.has_ties {
      nested = shapes.placements(assembly_id(number)).filter(child => not is_part(child.shape))
      for tied in nested.chunks_by(child => child.offset) {
        if tied.size == 1 { continue }
        var keys = tied.map(child => {
          (key(shapes.assemblies[number_of(child.shape)]), number_of(child.shape))
        })

        keys.sort()
        for at in 1..keys.size {
          if keys[at - 1].0 != keys[at].0 { continue }
          is_marked[keys[at - 1].1] = true
          is_marked[keys[at].1] = true
        }
      }
    }
  }

  is_marked
}

// Assemblies go by height and label. Then the most used come first, to be the others' bases, and
// the rest are as a walk from the root meets them, which keeps siblings together.
fn file_order(shapes: Store, ranks: Ranks) -> List<Size> {
  var uses = List.filled(shapes.assemblies.size, 0), met: List<Size> = [shapes.assemblies.size - 1]
  var walked = 0
  while walked < met.size {
    number = met[walked]
    walked += 1
    nested = if shapes.assemblies[number].has_ties {
      in_order(shapes, number, ranks).map(child => child.shape).filter(shape => not is_part(shape))
    } else {
      shapes.nested_in(number).list()
    }

    for child in nested {
      if uses[number_of(child)] == 0 { met.push(number_of(child)) }
      uses[number_of(child)] += 1
    }
  }

  // The sorts are stable, so the last one decides first.
  met.sort_by_int(number => -u64(uses[number]).bit_width())
  met.sort_by_int(number => ranks.labels[shapes.assemblies[number].label])
  met.sort_by_int(number => shapes.assemblies[number].height)
  met
}
