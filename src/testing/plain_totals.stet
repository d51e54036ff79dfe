// Each shape's totals as they were first worked out, from a model that's unpacked. The program
// doesn't use this: the tests compare an index file's totals with these.
import ../model/model { Quantity }
import ../model/shapes { LabelId, Placement, Shape, Total }

// How many items with the label you'd meet by going through every copy of all that's in the shape.
spec fn unfolded_count(shapes: [Shape], id: Int, label: LabelId) -> Int {
  if 0 <= id < shapes.size { count_up_to(shapes, id, shapes[id].placements.size, label) } else { 0 }
}

// The same, for just the shape itself and its first few placements.
spec fn count_up_to(shapes: [Shape], id: Int, slots: Int, label: LabelId) -> Int {
  decreases (id, slots)

  if not 0 <= id < shapes.size { return 0 }
  if not 0 < slots <= shapes[id].placements.size { return Int(shapes[id].label == label) }
  Placement { shape, copies, .. } = shapes[id].placements[slots - 1]
  if shape >= id { return 0 }
  count_up_to(shapes, id, slots - 1, label)
    + copies * count_up_to(shapes, shape, shapes[shape].placements.size, label)
}

pub fn totals_of(shapes: [Shape], label_count: Size) -> List<List<Total>> {
  claim result.size == shapes.size
  claim every id in 0..shapes.size, label in 0..label_count {
    total_for(result[id], label) == unfolded_count(shapes, id, label)
  }

  var totals = List<List<Total>>(), counter = Tally(label_count)
  for id, shape in shapes {
    invariant totals.size == id and counter.counts.size == label_count
    invariant every count in counter.counts { count == 0 }

    invariant every done in 0..id, label in 0..label_count {
      total_for(totals[done], label) == unfolded_count(shapes, done, label)
    }

    counter.add([Total { label: shape.label, count: 1 }], 1)
    for slot, placement in shape.placements {
      invariant every child in shape.placements[..slot] { child.shape < id }
      invariant every label, count in counter.counts {
        count == count_up_to(shapes, id, slot, label)
      }

      counter.add(totals[placement.shape], placement.copies)
    }

    totals.push(counter.take_totals())
  }

  totals
}

spec fn total_for(totals: [Total], label: LabelId) -> Int {
  totals.sum(total => if total.label == label { total.count } else { 0 })
}

// Adds up counts by label, and takes time only for the labels that are used.
type Tally { counts: List<Int>, used: List<LabelId> = [] }
  claim every label, count in @counts { count == 0 or @used.has(label) }

fn Tally.new(label_count: Size) -> Tally { Tally { counts: List.filled(label_count, 0) } }

fn Tally.add(edit self, totals: [Total], copies: Quantity) {
  claim every total in totals { total.label < @counts.size }
  claim @counts.size == (old @counts).size
  claim every label, count in @counts {
    count == (old @counts)[label] + copies * total_for(totals, label)
  }

  for total in totals {
    if @counts[total.label] == 0 { @used.push(total.label) }
    @counts[total.label] += copies * total.count
  }
}

// Returns the totals in order of label, and starts again from zero.
fn Tally.take_totals(edit self) -> List<Total> {
  claim @counts.size == (old @counts).size and every count in @counts { count == 0 }
  claim every label, count in old @counts { total_for(result, label) == count }

  var totals = List<Total>()
  @used.sort()
  for label in @used {
    invariant every other, count in @counts {
      total_for(totals, other) + count == (old @counts)[other]
    }

    totals.push(Total { label, count: replace(edit @counts[label], 0) })
  }

  @used.clear()
  totals
}
