// What it means for an index to have a fold's shapes under new ids.
import ../shapes { LabelId, Placement, Shape, ShapeId }
import ./reading { Tables }
import ./saved { Book }
import ./unfolded { Model }

// For each of the index's labels and assemblies, in order, which of the fold's it is.
pub spec data Origins { labels: List<Int>, assemblies: List<Int> }

// The fold's id for one of the index's shapes. These are made as store.stet makes them.
pub spec fn Origins.of(self, shape: Int) -> Int {
  if @labels.get(shape) is some(label) { return 2 * label }
  2 * (@assemblies.get(shape - @labels.size) else -1) + 1
}

pub spec fn Origins.restored(self, placements: [Placement]) -> [Placement] {
  placements.map(child => Placement { ..child, shape: ShapeId.of(@of(child.shape)) else 0 })
}

// Whether it has each number below the size once.
pub spec fn is_order(order: [Int], size: Int) -> Bool {
  order.size == size and every i, number in order {
    0 <= number < size and every j in 0..i { order[j] != number }
  }
}

pub spec fn Origins.is_copy(self, shape: Shape, original: Shape) -> Bool {
  opaque

  @labels.get(shape.label) == original.label
    and is_permutation(@restored(shape.placements), original.placements)
}

// Whether the model has each of the labels and assemblies once, with nothing changed but the ids
// and the order of the placements.
pub spec fn Origins.renumber(self, tables: Tables, model: Model) -> Bool {
  is_order(@labels, tables.labels.size)
    and is_order(@assemblies, tables.shapes.size)
    and model.names.labels.size == @labels.size
    and model.shapes.size == @labels.size + @assemblies.size
    and (every id, origin in @labels {
      model.names.spells(model.names.labels[id], tables.labels[origin])
    })
    and every at, origin in @assemblies {
      @is_copy(model.shapes[@labels.size + at], tables.shapes[origin])
    }
}

// All that links a model's text to its index.
pub spec data Lineage { tables: Tables, origins: Origins, book: Book }

pub spec fn Lineage.ends_in(self, file: [u8]) -> Bool {
  @origins.renumber(@tables, @book.model) and @book.is_in(file)
}

pub spec fn Lineage.root(self) -> Int { @origins.of(@book.model.root()) }

pub spec fn Lineage.starts_from(self, text: [u8]) -> Bool {
  @tables.root_of(text) is some(root) and root == @root()
}
