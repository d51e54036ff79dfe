// Adds up counts by label. It takes time only for the labels that are used, and not for all of the
// model's, so one Tally can serve every shape in turn.
import ./model { Quantity }
import ./shapes { LabelId }

pub data Total { label: LabelId, count: Quantity }

pub spec fn total_for(totals: [Total], label: LabelId) -> Int {
  totals.sum(total => if total.label == label { total.count } else { 0 })
}

pub type Tally { pub readonly counts: List<Int>, used: List<LabelId> = [] }
  claim every label, count in @counts { count == 0 or @used.has(label) }

pub fn Tally.new(label_count: Size) -> Tally { Tally { counts: List.filled(label_count, 0) } }

pub fn Tally.add(edit self, totals: [Total], copies: Quantity) {
  claim every total in totals { total.label < @counts.size }
  claim @counts.size == (old @counts).size
  claim every label, count in @counts {
    count == (old @counts)[label] + copies * total_for(totals, label)
  }

  for total in totals {
    if @counts[total.label] == 0 { @used.push(total.label) }
    @counts[total.label] += copies * total.count
  }
}

// Returns the totals in order of label, and starts again from zero.
pub fn Tally.take_totals(edit self) -> List<Total> {
  claim @counts.size == (old @counts).size and every count in @counts { count == 0 }
  claim every label, count in old @counts { total_for(result, label) == count }

  var totals = List<Total>()
  @used.sort()
  for label in @used {
    invariant every other, count in @counts {
      total_for(totals, other) + count == (old @counts)[other]
    }

    totals.push(Total { label, count: replace(edit @counts[label], 0) })
  }

  @used.clear()
  totals
}
