// Works out an assembly's totals from those of the records that it places.
import ../model/names { Names }
import ../model/shapes { LabelId, Placement, ShapeId }
import ../spec/saved { Book }
import ../spec/sums
import ../spec/unfolded { Sort }
import ./ledger { Ledger }
import ./record { Totals, are_labels }

// Adds up counts by label, and takes time only for the labels that are used.
type Sums { counts: List<i128>, used: List<LabelId> = [] }
  claim every label, count in @counts { count == 0 or @used.has(label) }

spec fn Sums.total(self, names: Names, sort: Sort) -> Int { sums.total(@counts, names, sort) }

inline fn Sums.add(edit self, label: LabelId, count: i128, names: Names) {
  claim @counts.size == (old @counts).size
  claim every sort: Sort {
    @total(names, sort) == (old self).total(names, sort) + sort.share(names, label, count)
  }

  if @counts[label] == 0 { @used.push(label) }
  @counts[label] += count
  proof sums.total_changes(old @counts, @counts, label, names)
}

fn Sums.add_times(edit self, totals: Totals, factor: i128, names: Names) {
  claim @counts.size == (old @counts).size
  claim every sort: Sort {
    @total(names, sort) == (old self).total(names, sort) + factor * totals.sum(names, sort)
  }

  for at, label in totals.labels {
    invariant @counts.size == (old @counts).size

    @add(label, factor * totals.counts[at], names)
  }
}

// Starts again from zero.
fn Sums.take_totals(edit self, names: Names) -> Totals {
  proved require @counts.size > 0
  claim @counts.size == (old @counts).size and every count in @counts { count == 0 }
  claim result.counts.size == result.labels.size and are_labels(result.labels, @counts.size)
  claim every sort: Sort { result.sum(names, sort) == (old self).total(names, sort) }

  var totals = Totals {}
  totals.labels.reserve(@used.size)
  totals.counts.reserve(@used.size)
  @used.sort()
  for at, label in @used {
    invariant every i, kept in totals.labels {
      i < kept < @counts.size
        and @counts[kept] == 0
        and at > 0
        and kept <= @used[at - 1]
        and every j in 0..i { totals.labels[j] < kept }
    }

    invariant every sort: Sort {
      totals.sum(names, sort) + sums.total(@counts, names, sort) == (old self).total(names, sort)
    }

    if @counts[label] == 0 { continue }
    if label == 0 { panic("nothing holds the root") }
    spec (counts, earlier) = (@counts, totals)
    count = Int(replace(edit @counts[label], 0))
    totals.labels.push(label)
    totals.counts.push(count)
    proof sums.total_changes(counts, @counts, label, names)
    proof record.sum_grows(earlier, totals, label, count, names)
  }

  @used.clear()
  totals
}

pub type Tally {
  sums: Sums,
  scratch: Totals = Totals {},

  // How many times each record's totals are still to be added to the sums. When a patch swaps an
  // assembly for a variation of it, the base's totals cancel out here, and are never unpacked.
  factors: Map<ShapeId, i128> = Map(),
}

pub spec fn Tally.is_clear(self, label_count: Int) -> Bool {
  @sums.counts.size == label_count
    and @factors.is_empty()
    and every count in @sums.counts { count == 0 }
}

pub fn Tally.new(label_count: Size) -> Tally {
  claim result.is_clear(label_count)

  Tally { sums: Sums { counts: List.filled(label_count, 0) } }
}

spec fn owed(entries: [MapEntry<ShapeId, i128>], book: Book, sort: Sort) -> Int {
  entries.sum(entry => entry.value * book.stored(entry.key, sort))
}

spec fn Tally.total(self, book: Book, sort: Sort) -> Int {
  @sums.total(book.model.names, sort) + owed(@factors.entry_list(), book, sort)
}

spec fn Tally.fits(self, book: Book) -> Bool {
  @sums.counts.size == book.label_count()
    and every shape, _ in @factors { book.label_count() <= shape < book.model.shapes.size }
}

// Returns the totals of what's added, less those of what's removed.
pub fn Tally.difference(
  edit self,
  ledger: Ledger,
  added: [Placement],
  removed: [Placement],
) -> Totals {
  proved require ledger.label_count() > 0 and @is_clear(ledger.label_count())
  claim @is_clear(ledger.label_count())
  claim result.counts.size == result.labels.size and are_labels(result.labels, ledger.label_count())
  claim every sort: Sort {
    result.sum(ledger.names, sort)
      == ledger.book.model.count_in(added, sort) - ledger.book.model.count_in(removed, sort)
  }

  proof sums.total_of_zeros(@sums.counts, ledger.names)
  @add_all(ledger, removed, -1)
  @add_all(ledger, added, 1)
  @add_factors(ledger)

  // Clearing a map takes time for all the room that it has, so a large one is dropped.
  if @factors.size > 64 { @factors = Map() } else { @factors.clear() }
  @sums.take_totals(ledger.names)
}

fn Tally.add_all(edit self, ledger: Ledger, placements: [Placement], sign: Int) {
  proved require @fits(ledger.book)
  claim @fits(ledger.book)
  claim every sort: Sort {
    @total(ledger.book, sort)
      == (old self).total(ledger.book, sort) + sign * ledger.book.model.count_in(placements, sort)
  }

  for slot, child in placements {
    // What's been added is the unfolded count of the placements so far.
    invariant every sort: Sort {
      @total(ledger.book, sort)
        == (old self).total(ledger.book, sort)
          + sign * ledger.book.model.count_in(placements[..slot], sort)
    }

    @add(ledger, child.shape, sign * child.copies)
  }
}

inline fn Tally.add(edit self, ledger: Ledger, shape: ShapeId, copies: Int) {
  proved require @fits(ledger.book)
  claim @fits(ledger.book)
  claim every sort: Sort {
    @total(ledger.book, sort)
      == (old self).total(ledger.book, sort) + copies * ledger.book.model.count(shape, sort)
  } by {
    saved.totals_add_up(ledger.book, shape)
    prove saved.adds_up(ledger.book, shape, sort)
  }

  if shape < ledger.label_count() { return @sums.add(shape, copies, ledger.names) }
  entry = ledger.written[shape - ledger.label_count()]
  proof unfold ledger.book.is_right_at(shape)
  @sums.add(entry.label, copies, ledger.names)
  owe(edit @factors, shape, copies, ledger.book)
  if entry.base is some(base) { owe(edit @factors, base, copies, ledger.book) }
}

inline fn owe(
  edit factors: Map<ShapeId, i128>,
  shape: ShapeId,
  copies: Int,
  book: ProofOnly<Book>,
) {
  claim every other, _ in factors { other == shape or (old factors).has(other) }
  claim every sort: Sort {
    owed(factors.entry_list(), book, sort)
      == owed((old factors).entry_list(), book, sort) + copies * book.stored(shape, sort)
  }

  factors.get_or_insert(shape, 0) += copies
}

fn Tally.add_factors(edit self, ledger: Ledger) {
  proved require @fits(ledger.book)
  claim @sums.counts.size == ledger.label_count()
  claim every sort: Sort {
    @sums.total(ledger.names, sort) == (old self).total(ledger.book, sort)
  }

  entries = @factors.entry_list()
  for entry in entries {
    invariant @sums.counts.size == ledger.label_count()

    if entry.value == 0 { continue }
    _ = ledger.read_totals(entry.key, edit @scratch)
    @sums.add_times(@scratch, entry.value, ledger.names)
  }
}
