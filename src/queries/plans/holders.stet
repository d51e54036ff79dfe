// Finds which assembly directly holds each part of a difference. It goes through a shape once for
// all the parts, and opens only the assemblies whose bounds have one of them.
import ../../file/index { Index, are_inside, is_steady }
import ../../model/model { Offset }
import ../../model/positions { Position }
import ../../model/shapes { Placement, ShapeId }
import ../../model/spots { Spot }
import ../../spec/saved { Saved }
import ../../spec/unfolded { Model, piece_at }
import ../difference { Parts }
import ../route { Step }

// The path starts from the shape that was searched, so it's empty if that holds the parts itself.
pub data Held { parts: Parts, holder: List<Step> }

pub spec fn are_held(list: [Held], model: Model, top: ShapeId) -> Bool {
  every held in list {
    model.directly_holds(top, held.holder, piece_at(held.parts.position, held.parts.part))
  }
}

// The smallest box that has all of a shape's parts.
data Bounds { low: Position, high: Position }

fn Bounds.moved(self, offset: Offset) -> Bounds {
  Bounds { low: @low.plus(offset), high: @high.plus(offset) }
}

fn Bounds.joined(self, other: Bounds) -> Bounds {
  (low, high) = (other.low, other.high)
  Bounds {
    low: Position { z: min(@low.z, low.z), y: min(@low.y, low.y), x: min(@low.x, low.x) },
    high: Position { z: max(@high.z, high.z), y: max(@high.y, high.y), x: max(@high.x, high.x) },
  }
}

fn Bounds.has(self, origin: Position, position: Position) -> Bool {
  @low.z <= position.z - origin.z <= @high.z
    and @low.y <= position.y - origin.y <= @high.y
    and @low.x <= position.x - origin.x <= @high.x
}

// Keeps the bounds of the first few shapes, by id. One with no parts has none.
pub type Holders { bounds: List<Bounds?> = [] }

pub fn Holders.new() -> Holders { Holders {} }

// A shape only places those with lower ids, so this measures all that can be in `top`.
fn Holders.measure_below(edit self, edit index: Index, top: ShapeId) {
  claim every saved: Saved {
    if succeeds and is_steady(old index, saved) { index.holds(saved) }
  }

  for shape in @bounds.size..top {
    var whole: Bounds? = none
    if index.is_part(shape) { whole = Bounds { low: Position {}, high: Position {} } }
    for child in index.placements(shape) {
      inner = @bounds[child.shape] else continue
      placed = inner.moved(child.offset)
      whole = if whole is some(so_far) { so_far.joined(placed) } else { placed }
    }

    @bounds.push(whole)
  }
}

// An assembly that's being searched, and how many of its placements have been.
data Search { placements: List<Placement>, origin: Position, sought: List<Site>, done: Size = 0 }

spec fn Search.is_at(self, model: Model, top: ShapeId, path: [Step]) -> Bool {
  model.walk_from(top, path) is some(place)
    and place.is_at(@origin)
    and @placements == model.placements(place.shape)
}

data Site { position: Position, part: ShapeId }

fn site_of(parts: Parts) -> Site { Site { position: parts.position, part: parts.part } }

// The parts have to be in `top`. If several assemblies hold one, this goes by the first of those
// parts in the order of numbering.
pub fn Holders.find(edit self, edit index: Index, top: ShapeId, wanted: [Parts]) -> List<Held> {
  claim if succeeds { result.map(held => held.parts) == wanted }
  claim every saved: Saved {
    if succeeds and is_steady(old index, saved) {
      index.holds(saved) and are_held(result, saved.book.model, top)
    }
  }

  if wanted.is_empty() { return [] }
  @measure_below(edit index, top)
  sites = wanted.map(site_of)
  var left = Set.of(sites), found = Map<Site, List<Step>>(), path = List<Step>()
  var searches: List<Search> = [
    Search { placements: index.placements(top), origin: Position {}, sought: sites },
  ]
  while not left.is_empty() {
    invariant searches.size <= path.size + 1
    invariant every search in searches { are_inside(search.placements, index.root()) }
    invariant every saved: Saved {
      if is_steady(old index, saved) {
        index.holds(saved)
          and (every depth, search in searches {
            search.is_at(saved.book.model, top, path[..depth])
          })
          and every site, holder in found {
            saved.book.model.directly_holds(top, holder, piece_at(site.position, site.part))
          }
      }
    }

    var search = searches.pop() else panic("a difference only lists parts that are there")
    path.truncate(searches.size)
    slot = search.done
    child = search.placements.get(slot) else continue
    search.done += 1
    origin = search.origin.plus(child.offset)
    if index.is_part(child.shape) {
      site = Site { position: origin, part: child.shape }
      if left.swap_remove(site) { found[site] = path }
    } else if @bounds[child.shape] is some(bounds) {
      sought = search.sought.filter(site => bounds.has(origin, site.position) and left.has(site))
      if not sought.is_empty() {
        path.push(route.step_to(index, search.placements, Spot { slot, nth: 0 }))
        searches.push(search)
        searches.push(Search { placements: index.placements(child.shape), origin, sought })
        continue
      }
    }

    searches.push(search)
  }

  wanted.map(parts => Held { parts, holder: found[site_of(parts)] })
}
