// The changes that turn one list of placements into another.
import ../model/model { Offset }
import ../model/shapes { Placement }
import ../spec/codes
import ./bad_index { BadIndex }
import ./bits { Reader, Writer }
import ./packing

pub data Patch {
  removed: List<Size> = [],  // The slots of the old list that are left out, in order.
  added: List<Placement> = [],
  added_slots: List<Size> = [],  // Where those go in the new list, in order.
}

pub fn Patch.size(self) -> Int { @removed.size + @added.size }

// Whether the slots are in order, and are all in a list of that size.
spec fn are_slots(slots: [Size], size: Int) -> Bool {
  every i in 0..slots.size {
    i <= slots[i] <= size - slots.size + i and every j in 0..i { slots[i] - slots[j] >= i - j }
  }
}

// Whether the slot isn't one of these, and has `earlier` of them before it.
spec fn is_kept(slots: [Size], earlier: Int, slot: Int) -> Bool {
  0 <= earlier <= slots.size
    and (earlier == 0 or slots[earlier - 1] < slot)
    and (earlier == slots.size or slot < slots[earlier])
}

// Whether `to` has what's added in its slots, and otherwise what's kept of `from`, in order.
pub spec fn Patch.turns(self, from: [Placement], to: [Placement]) -> Bool {
  @added_slots.size == @added.size
    and from.size - @removed.size == to.size - @added.size >= 0
    and are_slots(@removed, from.size)
    and are_slots(@added_slots, to.size)
    and (every k in 0..@added.size { to.get(@added_slots[k]) == @added[k] })
    and every removals in 0..=@removed.size, additions in 0..=@added.size, slot in 0..from.size {
      if is_kept(@removed, removals, slot)
          and is_kept(@added_slots, additions, slot - removals + additions) {
        to.get(slot - removals + additions) == from[slot]
      }
    }
}

// The placements that it leaves out.
pub spec fn Patch.taken_from(self, from: [Placement]) -> [Placement] {
  @removed.map(slot => from.get(slot) else nothing_placed)
}

const nothing_placed = Placement { offset: Offset { z: 0, y: 0, x: 0 }, shape: 0, copies: 1 }

// Returns none if it finds more changes than the limit. Any two lists have a patch, but it's only
// small if both are in order of offset.
pub fn Patch.between(from: [Placement], to: [Placement], limit: Int) -> Patch? {
  claim if result is some(patch) { patch.turns(from, to) }
  claim if result is some(patch) {
    is_permutation(from + patch.added, to + patch.taken_from(from))
  }

  var patch = Patch {}, old_slot = 0, new_slot = 0
  loop {
    // The patch so far is right for as much of the two lists as has been passed.
    invariant patch.turns(from[..old_slot], to[..new_slot])
    invariant is_permutation(
      from[..old_slot] + patch.added,
      to[..new_slot] + patch.taken_from(from),
    )

    while old_slot < from.size and new_slot < to.size and from[old_slot] == to[new_slot] {
      invariant patch.turns(from[..old_slot], to[..new_slot])
      invariant is_permutation(
        from[..old_slot] + patch.added,
        to[..new_slot] + patch.taken_from(from),
      )

      old_slot += 1
      new_slot += 1
    }

    if old_slot == from.size and new_slot == to.size { return patch }
    if patch.size() >= limit { return none }
    if removes_first(from[old_slot..], to[new_slot..]) {
      patch.removed.push(old_slot)
      old_slot += 1
    } else {
      patch.added.push(to[new_slot])
      patch.added_slots.push(new_slot)
      new_slot += 1
    }
  }
}

// Given two lists that start differently, guesses whether the old one's first placement is gone.
fn removes_first(from: [Placement], to: [Placement]) -> Bool {
  if from.is_empty() or to.is_empty() { return to.is_empty() }
  if from[0].offset != to[0].offset { return from[0].offset < to[0].offset }
  to.size == 1 or to[1] != from[0]
}

// Returns none if the slots are out of order, or don't fit the list.
pub fn Patch.applied_to(self, from: [Placement]) -> List<Placement>? {
  claim never panics
  claim every wanted: List<Placement> {
    if @turns(from, wanted) { result == wanted }
  }

  if @added_slots.size != @added.size { return none }
  var to = List<Placement>(), old_slot = 0, removals = 0, additions = 0
  to.reserve_exact(from.size + @added.size)
  loop {
    invariant 0 <= old_slot <= from.size and old_slot - removals == to.size - additions
    invariant every wanted: List<Placement> {
      if @turns(from, wanted) {
        to.is_prefix_of(wanted)
          and (removals == 0 or @removed[removals - 1] < old_slot)
          and (removals == @removed.size or old_slot <= @removed[removals])
          and (additions == 0 or @added_slots[additions - 1] < to.size)
          and (additions == @added.size or to.size <= @added_slots[additions])
      }
    }

    next_removal = @removed.get(removals) else from.size
    next_addition = @added_slots.get(additions) else Int.max_value()
    kept = min(next_removal - old_slot, next_addition - to.size)
    to.extend(try from.slice(old_slot, old_slot + kept))
    old_slot += kept
    if to.size == next_addition {
      to.push(@added[additions])
      additions += 1
    } else if old_slot < from.size {
      old_slot += 1
      removals += 1
    } else {
      return if removals == @removed.size and additions == @added.size { to } else { none }
    }
  }
}

// A patch is packed as the added placements, the gaps between their slots, and then the number of
// removed slots and the gaps between those.
pub spec fn after_patch(bytes: [u8], at: Int, patch: Patch) -> Int? {
  opaque

  if patch.added_slots.size != patch.added.size { return none }
  added_end = try packing.after_placements(bytes, at, patch.added)
  slots_end = try codes.after_column(bytes, added_end, codes.gaps(patch.added_slots, -1))
  counted = try codes.after_natural(bytes, slots_end, 1, patch.removed.size)
  end = try codes.after_column(bytes, counted, codes.gaps(patch.removed, -1))
  if end <= 8 * bytes.size { end } else { none }
}

pub fn Patch.put(self, edit out: Writer) {
  proved require @added_slots.size == @added.size
  claim every piece: List<u8> {
    if out.begins(piece) {
      (old out).begins(piece) and after_patch(piece, (old out).position(), self) == out.position()
    }
  }

  packing.put(edit out, @added)
  out.gaps(@added_slots, -1)
  out.natural(@removed.size, 1)
  out.gaps(@removed, -1)
}

pub fn Patch.read(edit input: Reader) -> Patch {
  claim never panics
  claim input.bytes == old input.bytes
  claim every wanted: Patch {
    if after_patch(input.bytes, old input.position, wanted) is not none {
      succeeds and result == wanted
    }
  }

  added = packing.read(edit input)
  added_slots = read_slots(edit input, added.size)
  removals = input.column_size(1)
  removed = read_slots(edit input, removals)
  input.finish()
  Patch { removed, added, added_slots }
}

fn read_slots(edit input: Reader, size: Size) -> List<Size> {
  claim never panics
  claim input.bytes == old input.bytes
  claim every wanted: List<Size> {
    if wanted.size == size
        and codes.after_column(input.bytes, old input.position, codes.gaps(wanted, -1))
          is some(end) {
      succeeds and result == wanted and input.position == end
    }
  }

  var gaps = List.filled(size, 0), slots = List<Size>.filled(size, 0), slot = -1
  input.column(edit gaps)
  for at, gap in gaps {
    invariant slots.size == size and slot == if at == 0 { -1 } else { slots[at - 1] }
    invariant every wanted: List<Size> {
      if gaps == codes.gaps(wanted, -1) {
        every done in 0..at { slots[done] == wanted[done] }
      }
    }

    slots[at] = Size.of(i128(slot) + gap + 1) else fail BadIndex.damaged
    slot = slots[at]
  }

  slots
}
