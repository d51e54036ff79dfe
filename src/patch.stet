// The changes that turn one list of placements into another.
import ./bad_index { BadIndex }
import ./bits { Reader, Writer }
import ./packing
import ./shapes { Placement }

pub data Patch {
  removed: List<Size> = [],  // The slots of the old list that are left out, in order.
  added: List<Placement> = [],
  added_slots: List<Size> = [],  // Where those go in the new list, in order.
}

pub fn Patch.size(self) -> Int { @removed.size + @added.size }

// Returns none if it finds more changes than the limit. Any two lists have a patch, but it's only
// small if both are in order of offset.
pub fn Patch.between(from: [Placement], to: [Placement], limit: Int) -> Patch? {
  tested claim if result is some(patch) { patch.applied_to(from) == to.list() }

  var patch = Patch {}, old_slot = 0, new_slot = 0
  loop {
    while old_slot < from.size and new_slot < to.size and from[old_slot] == to[new_slot] {
      old_slot += 1
      new_slot += 1
    }

    if old_slot == from.size and new_slot == to.size { return patch }
    if patch.size() >= limit { return none }
    if removes_first(from[old_slot..], to[new_slot..]) {
      patch.removed.push(old_slot)
      old_slot += 1
    } else {
      patch.added.push(to[new_slot])
      patch.added_slots.push(new_slot)
      new_slot += 1
    }
  }
}

// Given two lists that start differently, guesses whether the old one's first placement is gone.
fn removes_first(from: [Placement], to: [Placement]) -> Bool {
  if from.is_empty() or to.is_empty() { return to.is_empty() }
  if from[0].offset != to[0].offset { return from[0].offset < to[0].offset }
  to.size == 1 or to[1] != from[0]
}

// Returns none if the slots are out of order, or don't fit the list.
pub fn Patch.applied_to(self, from: [Placement]) -> List<Placement>? {
  if @added_slots.size != @added.size { return none }
  var to = List<Placement>(), old_slot = 0, removals = 0, additions = 0
  to.reserve_exact(from.size + @added.size)
  loop {
    next_removal = @removed.get(removals) else from.size
    next_addition = @added_slots.get(additions) else Int.max_value()
    kept = min(next_removal - old_slot, next_addition - to.size)
    to.extend(try from.slice(old_slot, old_slot + kept))
    old_slot += kept
    if to.size == next_addition {
      to.push(@added[additions])
      additions += 1
    } else if old_slot < from.size {
      old_slot += 1
      removals += 1
    } else {
      return if removals == @removed.size and additions == @added.size { to } else { none }
    }
  }
}

// A patch is packed as the added placements, the gaps between their slots, and then the number of
// removed slots and the gaps between those.
pub fn Patch.put(self, edit out: Writer) {
  packing.put(edit out, @added)
  put_slots(edit out, @added_slots)
  out.natural(@removed.size, 1)
  put_slots(edit out, @removed)
}

pub fn Patch.read(edit input: Reader) -> Patch {
  added = packing.read(edit input)
  added_slots = read_slots(edit input, added.size)
  removals = input.column_size(1)
  removed = read_slots(edit input, removals)
  input.finish()
  Patch { removed, added, added_slots }
}

fn put_slots(edit out: Writer, slots: [Size]) {
  out.column(slots.size, at => if at == 0 { slots[0] } else { slots[at] - slots[at - 1] - 1 })
}

fn read_slots(edit input: Reader, size: Size) -> List<Size> {
  var gaps = List.filled(size, 0), slot = -1
  input.column(edit gaps)
  gaps.map(gap => {
    found = Size.of(i128(slot) + gap + 1) else fail BadIndex.damaged
    slot = found
    found
  })
}
