// How often one shape is in another.
part of unfolded

// How many times you'd meet the shape by going through every copy of all that's in `top`, beginning
// with `top` itself.
pub spec fn Model.copies(self, top: Int, shape: Int) -> Int {
  opaque

  claim result >= Int(top == shape)
  claim if shape >= top { result == Int(top == shape) }

  @copies_up_to(top, @placements(top).size, shape)
}

spec fn Model.copies_up_to(self, top: Int, slots: Int, shape: Int) -> Int {
  decreases (max(top, 0), max(slots, 0))
  claim result >= Int(top == shape)
  claim if shape >= top { result == Int(top == shape) }

  child = @placements(top).get(slots - 1) else return Int(top == shape)
  below = if child.shape < top {
    @copies_up_to(child.shape, @placements(child.shape).size, shape)
  } else {
    0
  }

  @copies_up_to(top, slots - 1, shape) + child.copies * below
}

pub spec fn Model.copies_in(self, placements: [Placement], shape: Int) -> Int {
  placements.sum(child => child.copies * @copies(child.shape, shape))
}

pub spec fn Model.copies_among(self, tops: [Int], shape: Int) -> Int {
  tops.sum(top => @copies(top, shape))
}

pub spec fn Model.is_assembly_of(self, shape: Int, kind: KindId) -> Bool {
  @own(shape, :kind(kind)) == 1 and @own(shape, :parts) == 0
}

pub proof fn copies_add_up(model: Model, top: Int, shape: Int) {
  require every child in model.placements(top) { child.shape < top }
  claim model.copies(top, shape)
    == Int(top == shape) + model.copies_in(model.placements(top), shape)

  copies_add_up_to(model, top, model.placements(top).size, shape)
}

proof fn copies_add_up_to(model: Model, top: Int, slots: Int, shape: Int) {
  require 0 <= slots <= model.placements(top).size,
    every child in model.placements(top) { child.shape < top }
  decreases slots
  claim model.copies_up_to(top, slots, shape)
    == Int(top == shape) + model.copies_in(model.placements(top)[..slots], shape)

  if slots > 0 { copies_add_up_to(model, top, slots - 1, shape) }
}

// So an assembly with nothing of the sort in it has no copy of such a shape.
pub proof fn copies_are_counted(model: Model, top: Int, shape: Int, sort: Sort) {
  require model.own(shape, sort) == 1
  claim model.copies(top, shape) - Int(top == shape) <= model.inside(top, sort)

  copies_are_counted_up_to(model, top, model.placements(top).size, shape, sort)
}

proof fn copies_are_counted_up_to(model: Model, top: Int, slots: Int, shape: Int, sort: Sort) {
  require model.own(shape, sort) == 1
  decreases (max(top, 0), max(slots, 0))
  claim model.copies_up_to(top, slots, shape) - Int(top == shape)
    <= model.count_up_to(top, slots, sort) - model.own(top, sort)

  if model.placements(top).get(slots - 1) is some(child) {
    copies_are_counted_up_to(model, top, slots - 1, shape, sort)
    if child.shape < top {
      copies_are_counted_up_to(model, child.shape, model.placements(child.shape).size, shape, sort)
    }
  }
}
