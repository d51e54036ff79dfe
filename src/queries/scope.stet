// What a question about several paths covers: all that's at or under any of them, once.
import io
import ../file/bad_index { BadIndex }
import ../file/index { Index, is_steady }
import ../model/shapes { ShapeId }
import ../model/spots { Spot }
import ../spec/saved { Saved }
import ../spec/unfolded { Model }
import ./route { NoSuchItem, Resolved, Step }

pub type Scope {
  pub readonly given: List<List<Step>>,
  pub readonly outermost: List<List<Step>>,  // These leave out repeats, and paths under others.
}
  claim are_outermost(@outermost, @given)

spec fn covers(paths: [List<Step>], item: [Step]) -> Bool {
  any path in paths { path.is_prefix_of(item) }
}

spec fn are_outermost(kept: [List<Step>], paths: [List<Step>]) -> Bool {
  (every path in kept { paths.has(path) })
    and (every path in paths { covers(kept, path) })
    and every i in 0..kept.size {
      every j in 0..i { kept[j] < kept[i] and not kept[j].is_prefix_of(kept[i]) }
    }
}

// However the paths overlap, no item is counted twice or left out, and nothing else is counted.
pub proof fn covers_once(scope: Scope, item: List<Step>) {
  claim scope.outermost.count(path => path.is_prefix_of(item)) == Int(covers(scope.given, item))
}

// Rule 10: the answers are worked out from the outermost paths, and those are always the same.
pub proof fn order_is_ignored(first: Scope, second: Scope) {
  require is_permutation(first.given, second.given)
  claim first.outermost == second.outermost
  claim every model: Model { first.is_in(model) == second.is_in(model) }
}

// No paths at all stand for the whole model, as the empty path does.
pub fn Scope.of(paths: [List<Step>]) -> Scope {
  claim never panics
  claim if paths.is_empty() { result.given == [[]] } else { result.given == paths }

  given: List<List<Step>> = if paths.is_empty() { [[]] } else { paths }
  Scope { outermost: outermost_of(given), given }
}

// Sorting puts each path just before those that are under it.
fn outermost_of(paths: [List<Step>]) -> List<List<Step>> {
  claim never panics
  claim are_outermost(result, paths)

  in_order = paths.sorted()
  var kept = List<List<Step>>()
  for at, path in in_order {
    invariant are_outermost(kept, in_order[..at])

    if kept.last() is some(last) and path.starts_with(last) { continue }
    prove every earlier in kept { earlier < path and not earlier.is_prefix_of(path) } by {
      stays_under(earlier, kept[kept.size - 1], path)
    }

    kept.push(path)
  }

  kept
}

proof fn stays_under(outer: List<Step>, between: List<Step>, inner: List<Step>) {
  claim if outer <= between <= inner and outer.is_prefix_of(inner) { outer.is_prefix_of(between) }
}

pub spec fn Scope.is_in(self, model: Model) -> Bool {
  every path in @given { model.walk(path, :parts) is not none }
}

// The shape at each of the outermost paths.
pub spec fn Scope.shapes(self, model: Model) -> [Int] {
  @outermost.map(path => model.walk(path, :parts)?.shape else -1)
}

// One of the outermost paths, and what's there.
pub data Top { path: List<Step>, spots: List<Spot>, shape: ShapeId }

// Every path has to be in the model, even one that's under another.
pub fn Scope.resolve(self, edit index: Index) -> List<Top> fails NoSuchItem | BadIndex | io.Error {
  claim never panics
  claim if succeeds {
    every top in result { top.shape <= index.root() }
  }

  claim every saved: Saved {
    if is_steady(old index, saved) {
      index.holds(saved)
        and not fails BadIndex
        and if @is_in(saved.book.model) {
          not fails NoSuchItem
            and if succeeds { result.map(top => top.shape) == @shapes(saved.book.model) }
        } else {
          fails
        }
    }
  }

  var tops = Map<List<Step>, Top>(), first_missing: NoSuchItem? = none
  for at, path in @given {
    // Even on a forged index, every shape that's found is one that the index has.
    invariant index.root() == (old index).root()
      and every _, top in tops { top.shape <= index.root() }
    invariant first_missing is not none or every done in @given[..at] { tops.has(done) }
    invariant every saved: Saved {
      if is_steady(old index, saved) {
        index.holds(saved)
          and (first_missing is none or not @is_in(saved.book.model))
          and every done, top in tops { saved.book.model.walk(done, :parts)?.shape == top.shape }
      }
    }

    // A later path may run into damage, and the paths' order mustn't decide which is reported.
    Resolved { item, spots } = route.resolve(edit index, path) catch NoSuchItem(missing) {
      if first_missing is none { first_missing = missing }
      continue
    }

    tops[path] = Top { path, spots, shape: item.shape }
  }

  if first_missing is some(missing) { fail missing }
  @outermost.map(path => tops[path])
}
