// Adds up the counts of one sort from a list that has a count for each label.
import ../model/names { Names }
import ./unfolded { Sort }

pub spec fn total(counts: [Int], names: Names, sort: Sort) -> Int {
  opaque

  range_list(0, counts.size).sum(label => sort.share(names, label, counts.get(label) else 0))
}

pub proof fn total_changes(before: [Int], after: [Int], label: Int, names: Names) {
  require 0 <= label < before.size == after.size
  require every other in 0..before.size { other == label or after[other] == before[other] }
  claim every sort: Sort {
    total(after, names, sort)
      == total(before, names, sort) + sort.share(names, label, after[label] - before[label])
  }
}

pub proof fn total_of_zeros(counts: [Int], names: Names) {
  require every count in counts { count == 0 }
  claim every sort: Sort { total(counts, names, sort) == 0 }
}

pub proof fn total_of_label(counts: [Int], names: Names, label: Size) {
  require label < counts.size == names.labels.size
  claim total(counts, names, :label(label)) == counts[label]
}
