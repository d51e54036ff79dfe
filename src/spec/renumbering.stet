// What it means for an index to have a fold's shapes under new ids.
import ../model/model { Label }
import ../model/shapes { Placement, Shape, ShapeId }
import ./reading { Tables }
import ./saved { Book }
import ./unfolded { Model }

// For each of the index's labels and assemblies, in order, which of the fold's it is.
pub spec data Origins { labels: List<Int>, assemblies: List<Int> }

// The fold's id for one of the index's shapes. These are made as store.stet makes them.
pub spec fn Origins.of(self, shape: Int) -> Int {
  if @labels.get(shape) is some(label) { return 2 * label }
  2 * (@assemblies.get(shape - @labels.size) else -1) + 1
}

pub spec fn Origins.restored(self, placements: [Placement]) -> [Placement] {
  placements.map(child => Placement { ..child, shape: ShapeId.of(@of(child.shape)) else 0 })
}

// Whether it has each number below the size once.
pub spec fn is_order(order: [Int], size: Int) -> Bool {
  order.size == size and every i, number in order {
    0 <= number < size and every j in 0..i { order[j] != number }
  }
}

pub spec fn goes_before(a: Label, b: Label) -> Bool {
  (a.kind, a.material else "") < (b.kind, b.material else "")
}

// Placements go by position, and parts at one position go by label, so a listing's order decides
// neither. This leaves open the order of an assembly and anything else at its position.
pub spec fn is_bottom_up(placements: [Placement], label_count: Int) -> Bool {
  every i, later in placements {
    every earlier in placements[..i] {
      earlier.offset < later.offset
        or (earlier.offset == later.offset
          and (earlier.shape <= later.shape or earlier.shape >= label_count))
    }
  }
}

pub spec fn Origins.is_copy(self, shape: Shape, original: Shape) -> Bool {
  opaque

  @labels.get(shape.label) == original.label
    and is_permutation(@restored(shape.placements), original.placements)
    and is_bottom_up(shape.placements, @labels.size)
}

// Whether the model has each of the labels and assemblies once, with nothing changed but the ids
// and the order of the placements.
pub spec fn Origins.renumber(self, tables: Tables, model: Model) -> Bool {
  is_order(@labels, tables.labels.size)
    and is_order(@assemblies, tables.shapes.size)
    and (every i, later in @labels {
      every earlier in @labels[..i] {
        not goes_before(tables.labels[later], tables.labels[earlier])
      }
    })
    and model.names.labels.size == @labels.size
    and model.shapes.size == @labels.size + @assemblies.size
    and (every id, origin in @labels {
      model.names.spells(model.names.labels[id], tables.labels[origin])
    })
    and every at, origin in @assemblies {
      @is_copy(model.shapes[@labels.size + at], tables.shapes[origin])
    }
}

// All that links a model's text to its index.
pub spec data Lineage { tables: Tables, origins: Origins, book: Book }

pub spec fn Lineage.ends_in(self, file: [u8]) -> Bool {
  @origins.renumber(@tables, @book.model) and @book.is_in(file)
}

pub spec fn Lineage.root(self) -> Int { @origins.of(@book.model.root()) }

pub spec fn Lineage.starts_from(self, text: [u8]) -> Bool {
  @tables.root_of(text) is some(root) and root == @root()
}
