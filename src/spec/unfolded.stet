// What a folded model stands for. The claims about counts and numbers are all in these words.
import ../file/index { Index }
import ../model/names { KindId, MaterialId, Names, Selection }
import ../model/positions { Position }
import ../model/shapes { LabelId, Placement, Shape, Total }
import ../model/spots { Spot }
import ../queries/route { Step }
import ./saved { Saved }

part copies, paths, pieces

// A shape's id is its place in the list, and the last is the root.
pub spec data Model { names: Names, shapes: List<Shape> }

// What can be counted.
pub type Sort = everything | parts | label(LabelId) | kind(KindId) | material(MaterialId)

pub spec fn sort_of(selection: Selection) -> Sort {
  if selection is :kind(kind) { :kind(kind) } else { :parts }
}

pub spec fn Sort.has(self, names: Names, label: Int) -> Bool {
  if not 0 <= label < names.labels.size { return false }
  match self {
    :everything => true
    :parts => names.labels[label].material is not none
    :label(wanted) => label == wanted
    :kind(kind) => names.labels[label].kind == kind
    :material(material) => names.labels[label].material == material
  }
}

// This is `count` if the label is of the sort, and otherwise 0.
pub spec fn Sort.share(self, names: Names, label: Int, count: Int) -> Int {
  if @has(names, label) { count } else { 0 }
}

pub spec fn Model.label(self, shape: Int) -> Int {
  if 0 <= shape < @shapes.size { @shapes[shape].label } else { -1 }
}

pub spec fn Model.placements(self, shape: Int) -> [Placement] {
  if 0 <= shape < @shapes.size { @shapes[shape].placements } else { [] }
}

pub spec fn Model.own(self, shape: Int, sort: Sort) -> Int { sort.share(@names, @label(shape), 1) }

// How many items of the sort you'd meet by going through every copy of all that's in the shape,
// beginning with the shape itself.
pub spec fn Model.count(self, shape: Int, sort: Sort) -> Int {
  opaque

  claim result >= @own(shape, sort)

  @count_up_to(shape, @placements(shape).size, sort)
}

// The same, for just the shape itself and its first few placements.
spec fn Model.count_up_to(self, shape: Int, slots: Int, sort: Sort) -> Int {
  decreases (max(shape, 0), max(slots, 0))
  claim result >= @own(shape, sort)

  child = @placements(shape).get(slots - 1) else return @own(shape, sort)
  below = if child.shape < shape {
    @count_up_to(child.shape, @placements(child.shape).size, sort)
  } else {
    0
  }

  @count_up_to(shape, slots - 1, sort) + child.copies * below
}

pub spec fn Model.count_in(self, placements: [Placement], sort: Sort) -> Int {
  placements.sum(child => child.copies * @count(child.shape, sort))
}

pub spec fn Model.inside(self, shape: Int, sort: Sort) -> Int {
  @count(shape, sort) - @own(shape, sort)
}

pub spec fn Sort.sum(self, names: Names, totals: [Total]) -> Int {
  totals.sum(total => @share(names, total.label, total.count))
}

// Whether the totals come to the shape's count, whatever is being counted.
pub spec fn Model.has_totals(self, shape: Int, totals: [Total]) -> Bool {
  every sort: Sort { sort.sum(@names, totals) == @count(shape, sort) }
}

// No shape holds itself, and none is too large to count.
pub spec fn Model.is_sound_at(self, shape: Int) -> Bool {
  0 <= @label(shape) < @names.labels.size
    and (every child in @placements(shape) { child.shape < shape })
    and (@own(shape, :parts) == 0 or @placements(shape).is_empty())
    and @count(shape, :everything) <= Int.max_value()
}

pub spec fn Model.is_sound(self) -> Bool {
  every shape in 0..@shapes.size { @is_sound_at(shape) }
}

pub proof fn count_adds_up(model: Model, shape: Int, sort: Sort) {
  require every child in model.placements(shape) { child.shape < shape }
  claim model.inside(shape, sort) == model.count_in(model.placements(shape), sort)

  adds_up_to(model, shape, model.placements(shape).size, sort)
}

proof fn adds_up_to(model: Model, shape: Int, slots: Int, sort: Sort) {
  require 0 <= slots <= model.placements(shape).size,
    every child in model.placements(shape) { child.shape < shape }
  decreases slots
  claim model.count_up_to(shape, slots, sort)
    == model.own(shape, sort) + model.count_in(model.placements(shape)[..slots], sort)

  if slots > 0 { adds_up_to(model, shape, slots - 1, sort) }
}

pub proof fn count_is_bounded(model: Model, shape: Int, sort: Sort) {
  claim model.inside(shape, sort) <= model.inside(shape, :everything)
  claim model.count(shape, sort) <= model.count(shape, :everything)

  is_bounded_up_to(model, shape, model.placements(shape).size, sort)
}

proof fn is_bounded_up_to(model: Model, shape: Int, slots: Int, sort: Sort) {
  decreases (max(shape, 0), max(slots, 0))
  claim model.count_up_to(shape, slots, sort) - model.own(shape, sort)
    <= model.count_up_to(shape, slots, :everything) - model.own(shape, :everything)

  if model.placements(shape).get(slots - 1) is some(child) {
    is_bounded_up_to(model, shape, slots - 1, sort)
    if child.shape < shape {
      size = model.placements(child.shape).size
      is_bounded_up_to(model, child.shape, size, sort)
    }
  }
}

// Adding shapes changes no earlier one's counts.
pub proof fn count_stays(model: Model, later: Model, shape: Int, sort: Sort) {
  require later.names == model.names,
    model.shapes.is_prefix_of(later.shapes),
    shape < model.shapes.size
  claim later.count(shape, sort) == model.count(shape, sort)

  stays_up_to(model, later, shape, model.placements(shape).size, sort)
}

proof fn stays_up_to(model: Model, later: Model, shape: Int, slots: Int, sort: Sort) {
  require later.names == model.names,
    model.shapes.is_prefix_of(later.shapes),
    shape < model.shapes.size
  decreases (max(shape, 0), max(slots, 0))
  claim later.count_up_to(shape, slots, sort) == model.count_up_to(shape, slots, sort)

  if model.placements(shape).get(slots - 1) is some(child) {
    stays_up_to(model, later, shape, slots - 1, sort)
    if child.shape < shape {
      stays_up_to(model, later, child.shape, model.placements(child.shape).size, sort)
    }
  }
}

pub proof fn copies_fit(model: Model, shape: Int) {
  require model.is_sound(), 0 <= shape < model.shapes.size
  claim model.placements(shape).sum(child => child.copies) < Int.max_value()

  count_adds_up(model, shape, :everything)
}

pub proof fn part_is_counted(model: Model, placements: [Placement], part: Placement) {
  require placements.has(part),
    model.label(part.shape) == part.shape,
    part.shape < model.names.labels.size
  claim model.count_in(placements, :label(part.shape)) > 0
}

pub proof fn counts_balance(
  model: Model,
  from: [Placement],
  added: [Placement],
  to: [Placement],
  removed: [Placement],
  sort: Sort,
) {
  require is_permutation(from + added, to + removed)
  claim model.count_in(from, sort) + model.count_in(added, sort)
    == model.count_in(to, sort) + model.count_in(removed, sort)
}

pub proof fn counts_fit(model: Model, shape: Int) {
  require model.is_sound(), 0 <= shape < model.shapes.size
  claim every sort: Sort { model.count(shape, sort) <= Int.max_value() } by {
    count_is_bounded(model, shape, sort)
  }
}
