// The path from the top of a model to an item, such as floor:12/apartment:3/door:2.
import io
import ../file/bad_index { BadIndex }
import ../file/index { Index, are_inside, is_steady }
import ../model/model { Quantity }
import ../model/names { KindId }
import ../model/positions { Position }
import ../model/shapes { Count, Placement, ShapeId }
import ../model/spots { Spot }
import ../spec/saved { Saved }
import ../spec/unfolded { Place }

// The child of this kind with this ordinal, counting from 1 in the order of the placements.
pub data Step { kind: Text, ordinal: Quantity }

pub Step is Ordered

pub data Item { shape: ShapeId, position: Position }

pub spec fn Item.is_at(self, place: Place) -> Bool {
  @shape == place.shape and place.is_at(@position)
}

// Each step down from the root adds one offset, so a position can't overflow.
pub spec fn Item.is_within(self, root: ShapeId) -> Bool {
  reach = (root - @shape) * (1 << 63)
  @shape <= root
    and -reach <= @position.z <= reach
    and -reach <= @position.y <= reach
    and -reach <= @position.x <= reach
}

pub fn Item.child(self, placement: Placement) -> Item {
  Item { shape: placement.shape, position: @position.plus(placement.offset) }
}

// The model has nothing at this path, though it has something at the path's parent.
pub data NoSuchItem { path: List<Step> }

spec fn Step.word(self) -> [u8] { @kind.bytes + [':'] + signed_decimal(@ordinal) }

spec fn is_written_as(path: [Step], text: [u8]) -> Bool {
  (every step in path { model.is_name(step.kind) })
    and text.parts('/') == path.map(step => step.word())
}

pub fn parse(text: Str) -> List<Step>? {
  claim never panics
  claim every wanted: List<Step> {
    if is_written_as(wanted, text) { result == wanted }
  }

  var path = List<Step>()
  for word in text.split('/') {
    invariant path.size <= text.parts('/').size
      and _rest.remaining() == text.parts('/')[path.size..]
    invariant every wanted: List<Step> {
      if is_written_as(wanted, text) { path.is_prefix_of(wanted) }
    }

    path.push(try parse_step(word))
  }

  path
}

fn parse_step(word: Str) -> Step? {
  claim every wanted: Step {
    if model.is_name(wanted.kind) and word == wanted.word() { result == wanted }
  }

  (kind, digits) = word.cut(':')
  ordinal = try Quantity.of(try (try digits).parse_digits(10))
  if model.is_name(kind) { Step { kind, ordinal } } else { none }
}

pub fn text(path: [Step]) -> Text {
  claim if not path.is_empty() and every step in path { model.is_name(step.kind) } {
    is_written_as(path, result)
  }

  var written = ""
  for at, step in path {
    invariant if at > 0 and every each in path { model.is_name(each.kind) } {
      written.parts('/') == path[..at].map(done => done.word())
    }

    spec before = written
    if at > 0 { written.add("/") }
    written.add("{step.kind}:{step.ordinal}")
    prove written == if at > 0 { before + ['/'] + step.word() } else { step.word() }
  }

  written
}

// The path that `locate` prints is the one that `number` reads.
pub proof fn reads_back(path: [Step]) {
  require not path.is_empty(), every step in path { model.is_name(step.kind) }
  claim parse(text(path)) == path
}

// Finds the child that the step names.
pub fn follow(index: Index, placements: [Placement], step: Step) -> Spot? {
  proved require are_inside(placements, index.root())
  claim never panics
  claim if result is some(spot) { spot.is_in(placements) }
  claim every saved: Saved {
    if index.holds(saved) {
      result == saved.book.model.find(placements, step, placements.size)
    }
  } by {
    if index.holds(saved) and result is some(spot) {
      unfolded.is_found(saved.book.model, placements, spot, step, placements.size)
    }
  }

  find_nth(index, placements, index.names.kind_id(step.kind), step.ordinal - 1)
}

inline fn find_nth(index: Index, placements: [Placement], kind: KindId, earlier: Count) -> Spot? {
  proved require are_inside(placements, index.root())
  claim never panics
  claim if result is some(spot) { spot.is_in(placements) }
  claim every saved: Saved {
    if index.holds(saved) {
      if result is some(spot) {
        saved.book.model.is_nth(placements, spot, kind, earlier)
      } else {
        saved.book.model.siblings(placements, kind) <= earlier
      }
    }
  }

  var rest = earlier
  for slot, child in placements {
    invariant rest >= 0
    invariant every saved: Saved {
      if index.holds(saved) {
        rest + saved.book.model.siblings(placements[..slot], kind) == earlier
      }
    }

    if index.kind_id(child.shape) != kind { continue }
    if rest < child.copies { return Spot { slot, nth: rest } }
    rest -= child.copies
  }

  none
}

// Names the child that's in the spot.
pub fn step_to(index: Index, placements: [Placement], spot: Spot) -> Step {
  proved require are_inside(placements, index.root()) and spot.is_in(placements)
  claim never panics
  claim every saved: Saved {
    if index.holds(saved) {
      saved.book.model.find(placements, result, placements.size) == spot
    }
  } by {
    if index.holds(saved) {
      unfolded.is_found(saved.book.model, placements, spot, result, placements.size)
    }
  }

  kind = index.kind_id(placements[spot.slot].shape)
  var earlier = 0
  for slot, child in placements[..spot.slot] {
    invariant 0 <= earlier <= placements[..slot].sum(other => other.copies)
    invariant every saved: Saved {
      if index.holds(saved) {
        earlier == saved.book.model.siblings(placements[..slot], kind)
      }
    }

    if index.kind_id(child.shape) == kind { earlier += child.copies }
  }

  proof names.has_id(index.names, kind)
  Step { kind: index.names.kinds[kind], ordinal: earlier + spot.nth + 1 }
}

// An item, and the spot that each step to it took. Lists of spots sort in the order of numbering,
// which paths don't, since each kind has its own ordinals.
pub data Resolved { item: Item, spots: List<Spot> }

// The empty path leads to the root.
pub fn resolve(edit index: Index, path: [Step]) -> Resolved fails NoSuchItem | BadIndex | io.Error {
  claim never panics
  claim index.root() == (old index).root()
  claim if succeeds { result.item.shape <= index.root() }
  claim every saved: Saved {
    if is_steady(old index, saved) {
      index.holds(saved)
        and not fails BadIndex
        and if saved.book.model.walk(path, :parts) is some(place) {
          not fails NoSuchItem and if succeeds { result.item.is_at(place) }
        } else {
          fails
        }
    }
  }

  var item = Item { shape: index.root(), position: Position {} }, spots = List<Spot>()
  for depth, step in path {
    invariant every saved: Saved {
      if is_steady(old index, saved) {
        index.holds(saved)
          and saved.book.model.walk(path[..depth], :parts) is some(place)
          and item.is_at(place)
      }
    }

    placements = index.placements(item.shape)
    proof unfolded.steps_on(path, depth, :parts)
    spot = follow(index, placements, step) else fail NoSuchItem { path: path[..depth + 1] }
    item = item.child(placements[spot.slot])
    spots.push(spot)
  }

  Resolved { item, spots }
}
