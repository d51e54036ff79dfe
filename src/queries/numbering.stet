// Numbers a model's parts, or its items of one kind, from 1. The order is that of the placements,
// with an assembly before its contents. A shape's totals say how many numbers it takes, so only the
// assemblies on one path are ever opened.
import io
import ../file/bad_index { BadIndex, add_counts, multiply_counts }
import ../file/index { Index, are_inside, is_steady }
import ../model/names { Selection }
import ../model/positions { Position }
import ../model/shapes { Count, Placement, ShapeId }
import ../model/spots { Spot }
import ../spec/saved { Saved }
import ../spec/unfolded { Model, Sort, sort_of }
import ./route { Item, NoSuchItem, Step }

pub data OutOfRange { count: Int }

// The path leads to an item, but not one of those that are being numbered.
pub data NotNumbered {}

pub data Located { path: List<Step>, position: Position }

// With no kind, all the parts are numbered.
pub spec fn numbered(model: Model, kind: Str?) -> Sort {
  if kind is some(name) { :kind(model.names.id_of(name)) } else { :parts }
}

pub spec fn count_of(model: Model, kind: Str?) -> Int {
  model.count(model.root(), numbered(model, kind))
}

pub spec fn Located.is_for(self, model: Model, kind: Str?, number: Int) -> Bool {
  model.number(@path, numbered(model, kind)) == number
    and model.walk(@path, numbered(model, kind)) is some(place)
    and place.is_at(@position)
}

// How many numbers some shapes take. An assembly often places one shape many times.
data Weights { selection: Selection, known: Map<ShapeId, Count> = Map() }

spec fn Weights.are_of(self, model: Model) -> Bool {
  every shape, weight in @known { weight == model.count(shape, sort_of(@selection)) }
}

inline fn Weights.of(edit self, edit index: Index, shape: ShapeId) -> Count
    fails BadIndex | io.Error {
  proved require shape <= index.root()
  claim never panics
  claim index.root() == (old index).root() and @selection == old @selection
  claim every saved: Saved {
    if is_steady(old index, saved) and (old self).are_of(saved.book.model) {
      index.holds(saved)
        and not fails BadIndex
        and @are_of(saved.book.model)
        and if succeeds { result == saved.book.model.count(shape, sort_of(@selection)) }
    }
  }

  if index.is_selected(shape, :parts) { return Int(index.is_selected(shape, @selection)) }
  if @known.get(shape) is some(weight) { return weight }
  weight = index.weight(shape, @selection)
  @known[shape] = weight
  weight
}

// A child, with how many numbers it takes, and how many of its parent's contents come before it.
data Child { spot: Spot, weight: Count, earlier: Count }

spec fn Child.is_right(self, model: Model, placements: [Placement], sort: Sort) -> Bool {
  @spot.is_in(placements)
    and @weight == model.count(placements[@spot.slot].shape, sort)
    and @earlier == model.count_before(placements, @spot, sort)
}

// A child can be asked for by its spot, or by how many numbers come before one of its own.
type Target = at(Spot) | with_rank(Count)

spec fn Target.is_among(self, placements: [Placement], most: Int) -> Bool {
  match self {
    :at(spot) => spot.is_in(placements)
    :with_rank(rank) => rank < most
  }
}

spec fn Target.is_met_by(self, child: Child) -> Bool {
  match self {
    :at(spot) => child.spot == spot
    :with_rank(rank) => child.earlier <= rank < child.earlier + child.weight
  }
}

// Weighs the placements, in order, as far as the child that's wanted. The assembly's totals say
// that its contents take `most` numbers, and checking that keeps every sum from overflowing.
inline fn find_child(
  edit index: Index,
  placements: [Placement],
  selection: Selection,
  most: Int,
  wanted: Target,
) -> Child fails BadIndex | io.Error {
  proved require are_inside(placements, index.root()) and wanted.is_among(placements, most)
  claim never panics
  claim index.root() == (old index).root()
  claim if succeeds {
    result.spot.is_in(placements)
      and wanted.is_met_by(result)
      and result.earlier + result.weight <= most
  }

  claim every saved: Saved {
    if is_steady(old index, saved)
        and most == saved.book.model.count_in(placements, sort_of(selection)) {
      index.holds(saved)
        and not fails BadIndex
        and if succeeds {
          result.is_right(saved.book.model, placements, sort_of(selection))
        }
    }
  }

  var weights = Weights { selection }, total: Count = 0
  for slot, child in placements {
    invariant index.root() == (old index).root() and weights.selection == selection
    invariant match wanted {
      :at(spot) => slot <= spot.slot
      :with_rank(rank) => total <= rank
    }

    invariant every saved: Saved {
      if is_steady(old index, saved) {
        index.holds(saved)
          and weights.are_of(saved.book.model)
          and total == saved.book.model.count_in(placements[..slot], sort_of(selection))
      }
    }

    weight = weights.of(edit index, child.shape)
    proof unfolded.counts_on(placements, slot, sort_of(selection))
    end = add_counts(total, multiply_counts(weight, child.copies))
    if end > most { fail BadIndex.damaged }
    nth = match wanted {
      :at(spot) => if slot == spot.slot { spot.nth } else { child.copies }
      :with_rank(rank) => if rank < end { (rank - total) / weight } else { child.copies }
    }

    if nth < child.copies {
      return Child { spot: Spot { slot, nth }, weight, earlier: total + nth * weight }
    }

    total = end
  }

  prove placements[..placements.size] == placements
  fail BadIndex.damaged
}

// An item on the way down a path. It takes `weight` numbers, and `earlier` come before those.
data Visit { item: Item, weight: Count, earlier: Count = 0 }

spec fn Visit.is_within(self, root: ShapeId) -> Bool {
  @item.is_within(root) and @earlier + @weight <= Int.max_value()
}

spec fn Visit.is_end_of(self, model: Model, path: [Step], sort: Sort) -> Bool {
  model.walk(path, sort) is some(place)
    and @item.is_at(place)
    and @earlier == place.earlier
    and @weight == model.count(@item.shape, sort)
}

fn start(edit index: Index, selection: Selection) -> Visit fails BadIndex | io.Error {
  claim never panics
  claim index.root() == (old index).root()
  claim if succeeds {
    result.is_within(index.root()) and result.earlier == 0 and result.item.shape == index.root()
  }

  claim every saved: Saved {
    if is_steady(old index, saved) {
      index.holds(saved)
        and not fails BadIndex
        and if succeeds { result.is_end_of(saved.book.model, [], sort_of(selection)) }
    }
  }

  root = index.root()
  Visit { item: Item { shape: root, position: Position {} }, weight: index.weight(root, selection) }
}

// Goes down to the child that has the number, and returns the step to it.
inline fn Visit.descend_to(
  edit self,
  edit index: Index,
  selection: Selection,
  number: Int,
  path: ProofOnly<List<Step>>,
) -> Step fails BadIndex | io.Error {
  proved require @is_within(index.root()) and @earlier < number <= @earlier + @weight
  proved require number > @earlier + 1 or not index.is_selected(@item.shape, selection)
  claim never panics
  claim index.root() == (old index).root()
  claim if succeeds {
    @is_within(index.root())
      and @earlier < number <= @earlier + @weight
      and @item.shape < (old @item).shape
  }

  claim every saved: Saved {
    if is_steady(old index, saved)
        and (old self).is_end_of(saved.book.model, path, sort_of(selection)) {
      index.holds(saved)
        and not fails BadIndex
        and if succeeds {
          @is_end_of(saved.book.model, path + [result], sort_of(selection))
        }
    }
  }

  own = Int(index.is_selected(@item.shape, selection))
  proof unfolded.holds_its_contents(index, @item.shape, sort_of(selection))
  placements = index.placements(@item.shape)
  child = find_child(
    edit index,
    placements,
    selection,
    @weight - own,
    :with_rank(number - 1 - @earlier - own),
  )
  self = Visit {
    item: @item.child(placements[child.spot.slot]),
    weight: child.weight,
    earlier: @earlier + own + child.earlier,
  }

  route.step_to(index, placements, child.spot)
}

// Goes down to the child that one step of the path names.
inline fn Visit.follow(
  edit self,
  edit index: Index,
  selection: Selection,
  path: [Step],
  depth: Size,
) fails NoSuchItem | BadIndex | io.Error {
  proved require @is_within(index.root()) and depth < path.size
  claim never panics
  claim index.root() == (old index).root()
  claim if succeeds { @is_within(index.root()) }
  claim every saved: Saved {
    if is_steady(old index, saved)
        and (old self).is_end_of(saved.book.model, path[..depth], sort_of(selection)) {
      index.holds(saved)
        and not fails BadIndex
        and (not fails NoSuchItem or saved.book.model.walk(path, sort_of(selection)) is none)
        and if succeeds {
          @is_end_of(saved.book.model, path[..depth + 1], sort_of(selection))
        }
    }
  }

  own = Int(index.is_selected(@item.shape, selection))
  proof unfolded.holds_its_contents(index, @item.shape, sort_of(selection))
  proof unfolded.steps_on(path, depth, sort_of(selection))
  placements = index.placements(@item.shape)
  spot = route.follow(index, placements, path[depth])
    else fail NoSuchItem { path: path[..depth + 1] }
  child = find_child(edit index, placements, selection, @weight - own, :at(spot))
  self = Visit {
    item: @item.child(placements[spot.slot]),
    weight: child.weight,
    earlier: @earlier + own + child.earlier,
  }
}

pub fn locate(edit index: Index, kind: Str?, number: Int) -> Located
    fails OutOfRange | BadIndex | io.Error {
  claim never panics

  // A number in range gives the path that has that number, and the position of what's there.
  claim every saved: Saved {
    if is_steady(old index, saved) {
      index.holds(saved)
        and not fails BadIndex
        and (if succeeds { result.is_for(saved.book.model, kind, number) })
        and (if fails OutOfRange(range) { range.count == count_of(saved.book.model, kind) })
        and if 1 <= number <= count_of(saved.book.model, kind) {
          never fails OutOfRange
        } else {
          fails
        }
    }
  }

  selection = index.names.select(kind)
  var visit = start(edit index, selection), path = List<Step>()
  if not 1 <= number <= visit.weight { fail OutOfRange { count: visit.weight } }
  while number > visit.earlier + 1 or not index.is_selected(visit.item.shape, selection) {
    decreases visit.item.shape
    invariant visit.is_within(index.root())
      and visit.earlier < number <= visit.earlier + visit.weight
    invariant every saved: Saved {
      if is_steady(old index, saved) {
        index.holds(saved)
          and visit.is_end_of(saved.book.model, path, sort_of(selection))
          and number <= count_of(saved.book.model, kind)
      }
    }

    step = visit.descend_to(edit index, selection, number, proof_only(path))
    path.push(step)
  }

  Located { path, position: visit.item.position }
}

pub fn number_of(edit index: Index, kind: Str?, path: [Step]) -> Int
    fails NoSuchItem | NotNumbered | BadIndex | io.Error {
  claim never panics
  claim every saved: Saved {
    if is_steady(old index, saved) {
      index.holds(saved)
        and not fails BadIndex
        and if saved.book.model.number(path, numbered(saved.book.model, kind)) is some(number) {
          fails io.Error or (succeeds and result == number)
        } else {
          fails
        }
    }
  }

  selection = index.names.select(kind)
  var visit = start(edit index, selection)
  for depth in 0..path.size {
    invariant visit.is_within(index.root())
    invariant every saved: Saved {
      if is_steady(old index, saved) {
        index.holds(saved) and visit.is_end_of(saved.book.model, path[..depth], sort_of(selection))
      }
    }

    visit.follow(edit index, selection, path, depth)
  }

  prove path[..path.size] == path
  if not index.is_selected(visit.item.shape, selection) { fail NotNumbered {} }
  add_counts(visit.earlier, 1)
}

// Rule 4, as one claim. The two commands run apart, so each has its own index here.
pub fn there_and_back(edit first: Index, edit second: Index, kind: Str?, number: Int) -> Int
    fails OutOfRange | NoSuchItem | NotNumbered | BadIndex | io.Error {
  claim every saved: Saved {
    if is_steady(old first, saved) and (old second).holds(saved) {
      fails io.Error
        or if 1 <= number <= count_of(saved.book.model, kind) {
          succeeds and result == number
        } else {
          fails OutOfRange
        }
    }
  }

  number_of(edit second, kind, locate(edit first, kind, number).path)
}
