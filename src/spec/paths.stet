// Where a path leads in a model, and which number is there.
part of unfolded

// An item, with its position in the whole model, and how many of some sort come before it.
pub spec data Place { shape: Int, z: Int = 0, y: Int = 0, x: Int = 0, earlier: Int = 0 }

pub spec fn Place.is_at(self, position: Position) -> Bool {
  @z == position.z and @y == position.y and @x == position.x
}

pub spec fn Model.root(self) -> Int { @shapes.size - 1 }

// How many of these children are of the kind.
pub spec fn Model.siblings(self, placements: [Placement], kind: KindId) -> Int {
  placements.sum(child => if Sort.kind(kind).has(@names, @label(child.shape)) {
    child.copies
  } else {
    0
  })
}

// Whether the child in the spot is of the kind, and has this many of its kind before it.
pub spec fn Model.is_nth(
  self,
  placements: [Placement],
  spot: Spot,
  kind: KindId,
  earlier: Int,
) -> Bool {
  spot.is_in(placements)
    and Sort.kind(kind).has(@names, @label(placements[spot.slot].shape))
    and @siblings(placements[..spot.slot], kind) + spot.nth == earlier
}

pub spec fn Model.is_named(self, placements: [Placement], spot: Spot, step: Step) -> Bool {
  @is_nth(placements, spot, @names.id_of(step.kind), step.ordinal - 1)
}

// The child that the step names, among the first few slots.
pub spec fn Model.find(self, placements: [Placement], step: Step, slots: Int) -> Spot? {
  opaque

  decreases max(slots, 0)
  claim if result is some(spot) { spot.slot < slots and @is_named(placements, spot, step) }

  if not 0 < slots <= placements.size or slots > 1 << 56 { return none }
  nth = step.ordinal - 1 - @siblings(placements[..slots - 1], @names.id_of(step.kind))
  if 0 <= nth <= Int.max_value() and @is_named(placements, Spot { slot: slots - 1, nth }, step) {
    return Spot { slot: slots - 1, nth }
  }

  @find(placements, step, slots - 1)
}

pub spec fn Model.child(self, shape: Int, step: Step) -> Spot? {
  @find(@placements(shape), step, @placements(shape).size)
}

// How many of the sort are in the children before the spot.
pub spec fn Model.count_before(self, placements: [Placement], spot: Spot, sort: Sort) -> Int {
  if not spot.is_in(placements) { return 0 }
  @count_in(placements[..spot.slot], sort) + spot.nth * @count(placements[spot.slot].shape, sort)
}

// An assembly comes before its contents, and those are in the order of its placements.
pub spec fn Model.enter(self, from: Place, spot: Spot, sort: Sort) -> Place {
  child = @placements(from.shape).get(spot.slot) else return from
  Place {
    shape: child.shape,
    z: from.z + child.offset.z,
    y: from.y + child.offset.y,
    x: from.x + child.offset.x,
    earlier: from.earlier
      + @own(from.shape, sort)
      + @count_before(@placements(from.shape), spot, sort),
  }
}

pub spec fn Model.walk(self, path: [Step], sort: Sort) -> Place? {
  opaque

  decreases path.size

  step = path.last() else return Place { shape: @root() }
  from = try @walk(path[..path.size - 1], sort)
  @enter(from, try @child(from.shape, step), sort)
}

// The number of the item at the path, or none if there's no item of the sort there.
pub spec fn Model.number(self, path: [Step], sort: Sort) -> Int? {
  place = try @walk(path, sort)
  if @own(place.shape, sort) == 1 { place.earlier + 1 } else { none }
}

// A step names only one child.
pub proof fn is_found(model: Model, placements: [Placement], spot: Spot, step: Step, slots: Int) {
  require model.is_named(placements, spot, step), spot.slot < slots <= placements.size <= 1 << 56
  decreases slots
  claim model.find(placements, step, slots) == spot

  if spot.slot < slots - 1 { is_found(model, placements, spot, step, slots - 1) }
}

// What one more step of a path does, in any model.
pub proof fn steps_on(path: [Step], depth: Int, sort: Sort) {
  require 0 <= depth < path.size
  claim every saved: Saved { saved.book.model.takes_step(path, depth, sort) }
}

pub spec fn Model.takes_step(self, path: [Step], depth: Int, sort: Sort) -> Bool {
  if 0 <= depth < path.size
      and @walk(path[..depth], sort) is some(from)
      and @child(from.shape, path[depth]) is some(spot) {
    @walk(path[..depth + 1], sort) == @enter(from, spot, sort)
  } else {
    @walk(path, sort) is none
  }
}

pub proof fn counts_on(placements: [Placement], slot: Int, sort: Sort) {
  require 0 <= slot < placements.size
  claim every saved: Saved {
    saved.book.model.count_in(placements[..slot + 1], sort)
        == saved.book.model.count_in(placements[..slot], sort)
          + placements[slot].copies * saved.book.model.count(placements[slot].shape, sort)
      and saved.book.model.count_in(placements[..slot + 1], sort)
        <= saved.book.model.count_in(placements, sort)
  }
}

pub proof fn holds_its_contents(index: Index, shape: Size, sort: Sort) {
  require shape <= index.root()
  claim every saved: Saved {
    if index.holds(saved) {
      saved.book.model.inside(shape, sort)
        == saved.book.model.count_in(saved.book.model.placements(shape), sort)
    }
  } by {
    if index.holds(saved) { count_adds_up(saved.book.model, shape, sort) }
  }
}

// Where a path leads from some assembly, with a position from that one's origin.
pub spec fn Model.walk_from(self, top: Int, path: [Step]) -> Place? {
  opaque

  decreases path.size

  step = path.last() else return Place { shape: top }
  from = try @walk_from(top, path[..path.size - 1])
  @enter(from, try @child(from.shape, step), :parts)
}

// Whether the path leads from `top` to an assembly that has the piece as one of its own children.
pub spec fn Model.directly_holds(self, top: Int, path: [Step], piece: Piece) -> Bool {
  opaque

  @walk_from(top, path) is some(place) and any child in @placements(place.shape) {
    piece.from(place.z, place.y, place.x).inside(child)
      == Piece { z: 0, y: 0, x: 0, part: child.shape }
  }
}
