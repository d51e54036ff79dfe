// What a question about several paths covers: all that's at or under any of them, once.
import io
import ./bad_index { BadIndex }
import ./index { Index, is_steady }
import ./ranking { Spot }
import ./route { Found, NoSuchItem, Step }
import ./shapes { ShapeId }
import ./spec/saved { Saved }
import ./spec/unfolded { Model }

pub type Scope {
  pub readonly given: List<List<Step>>,
  pub readonly outermost: List<List<Step>>,  // These leave out repeats, and paths under others.
}
  claim every path in @outermost { @given.has(path) }

  // However the paths overlap, no item is counted twice or left out, and nothing else is counted.
  claim every item: List<Step> {
    @outermost.count(path => path.is_prefix_of(item))
      == Int(any path in @given { path.is_prefix_of(item) })
  }

// No paths at all stand for the whole model, as the empty path does.
pub fn Scope.of(paths: [List<Step>]) -> Scope {
  claim never panics
  claim if paths.is_empty() { result.given == [[]] } else { result.given == paths }

  given: List<List<Step>> = if paths.is_empty() { [[]] } else { paths }
  Scope { outermost: outermost_of(given), given }
}

// Sorting puts each path just before those that are under it.
fn outermost_of(paths: [List<Step>]) -> List<List<Step>> {
  var kept = List<List<Step>>()
  for path in paths.sorted() {
    if kept.last() is some(last) and path.starts_with(last) { continue }
    kept.push(path)
  }

  kept
}

pub spec fn Scope.is_in(self, model: Model) -> Bool {
  every path in @given { model.walk(path, :parts) is not none }
}

// The shape at each of the outermost paths.
pub spec fn Scope.shapes(self, model: Model) -> [Int] {
  @outermost.map(path => model.walk(path, :parts)?.shape else -1)
}

// One of the outermost paths, and what's there.
pub data Top { path: List<Step>, spots: List<Spot>, shape: ShapeId }

// Every path has to be in the model, even one that's under another.
pub fn Scope.resolve(self, edit index: Index) -> List<Top> fails NoSuchItem | BadIndex | io.Error {
  claim never panics
  claim if succeeds {
    every top in result { top.shape <= index.root() }
  }

  claim every saved: Saved {
    if is_steady(old index, saved) {
      index.holds(saved)
        and not fails BadIndex
        and if @is_in(saved.book.model) {
          not fails NoSuchItem
            and if succeeds { result.map(top => top.shape) == @shapes(saved.book.model) }
        } else {
          fails
        }
    }
  }

  var tops = Map<List<Step>, Top>(), first_missing: NoSuchItem? = none
  for path in @given {
    // A later path may run into damage, and the paths' order mustn't decide which is reported.
    Found { item, spots } = route.resolve(edit index, path) catch NoSuchItem(missing) {
      if first_missing is none { first_missing = missing }
      continue
    }

    tops[path] = Top { path, spots, shape: item.shape }
  }

  if first_missing is some(missing) { fail missing }
  @outermost.map(path => tops[path])
}
