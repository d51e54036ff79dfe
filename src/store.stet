// The distinct shapes of a model that's being folded, packed as they come. Their ids depend on the
// order of the listing, until canonical.stet gives them new ones.
import ./bases { Bases, Sketch }
import ./bits { Reader, Writer }
import ./hashing
import ./model { Label }
import ./packing
import ./patch { Patch }
import ./shapes { LabelId, Placement, ShapeId }

// A part's id is twice its label's, and an assembly's is one more than twice its number.
pub inline fn part_id(label: LabelId) -> ShapeId { 2 * label }
pub inline fn assembly_id(number: Size) -> ShapeId { 2 * number + 1 }
pub inline fn is_part(shape: ShapeId) -> Bool { shape & 1 == 0 }
pub inline fn number_of(shape: ShapeId) -> Size { shape >> 1 }

pub data Assembly {
  label: LabelId,
  height: Size,      // How many levels it has below it.
  start: Size,       // Where it's packed.
  nested_end: Size,  // Where its entries in `nested` end.
  base: ShapeId?,
  has_ties: Bool,  // Whether it places two assemblies at one offset.
}

pub type Store {
  pub readonly labels: Set<Label> = Set(),  // An id is a position in this set.
  pub readonly assemblies: List<Assembly> = [],
  nested: List<ShapeId> = [],  // The assemblies that each one places, in order.
  packed: List<u8> = [],
  by_hash: Map<u64, ShapeId> = Map(),  // If a hash is taken, the next one that's free is used.
  bases: Bases = Bases(),
}

pub fn Store.new() -> Store { Store {} }

pub fn Store.label_id(edit self, take label: Label) -> LabelId {
  if @labels.position(label) is some(id) { return id }
  @labels.add(label)
  @labels.size - 1
}

// Returns the id of the assembly with this label and these placements, and adds it first if it's
// new. They're sorted by offset and shape. Whole lists are compared, and not just their hashes.
pub fn Store.intern(edit self, label: LabelId, placements: [Placement]) -> ShapeId {
  sketch = Sketch.of(placements)
  @intern_sketched(label, placements, sketch)
}

fn Store.intern_sketched(
  edit self,
  label: LabelId,
  placements: [Placement],
  sketch: Sketch,
) -> ShapeId {
  var hash = hashing.mix(sketch.hash, u64(label))
  while @by_hash.get(hash) is some(known) {
    if @assemblies[number_of(known)].label == label and @placements(known) == placements {
      return known
    }

    hash = hash +% 1
  }

  shape = assembly_id(@assemblies.size)
  @by_hash[hash] = shape
  @add(shape, label, placements, sketch)
  shape
}

fn Store.add(edit self, shape: ShapeId, label: LabelId, placements: [Placement], sketch: Sketch) {
  var height = min(placements.size, 1), has_ties = false, last_nested: Size? = none
  nested_start = @nested.size
  for slot, child in placements {
    if is_part(child.shape) { continue }
    height = max(height, @assemblies[number_of(child.shape)].height + 1)
    if last_nested is some(last) and placements[last].offset == child.offset { has_ties = true }
    last_nested = slot
    @nested.push(child.shape)
  }

  start = @packed.size
  (bytes, assemblies) = (@packed[..], @assemblies[..])
  variation = @bases.find(placements, @nested.size - nested_start, sketch, base => {
    unpack_whole(bytes[assemblies[number_of(base)].start..])
  })

  var out = Writer()
  if variation is some(found) {
    found.patch.put(edit out)
  } else {
    @bases.offer(shape, placements.size, sketch)
    packing.put(edit out, placements)
  }

  @packed.extend(out.finish())
  @assemblies.push(Assembly {
    label,
    height,
    start,
    nested_end: @nested.size,
    base: variation?.base,
    has_ties,
  })
}

fn unpack_whole(bytes: [u8]) -> List<Placement> {
  var input = Reader(bytes)
  packing.read(edit input) catch _ { panic("placements read back") }
}

pub fn Store.placements(self, shape: ShapeId) -> List<Placement> {
  assembly = @assemblies[number_of(shape)]
  bytes = @packed[assembly.start..]
  base = assembly.base else return unpack_whole(bytes)
  var input = Reader(bytes)
  patch = Patch.read(edit input) catch _ { panic("a patch reads back") }
  patched = if @bases.unpacked(base) is some(kept) {
    patch.applied_to(kept)
  } else {
    patch.applied_to(@placements(base))
  }

  patched else panic("a patch fits its base")
}

// The assemblies that this one places, in the order of its placements.
pub fn Store.nested_in(self, number: Size) -> [ShapeId] {
  start = if number == 0 { 0 } else { @assemblies[number - 1].nested_end }
  @nested[start..@assemblies[number].nested_end]
}

// Frees what's only needed for adding shapes.
pub fn Store.stop_adding(edit self) {
  @by_hash = Map()
  @bases.forget_offers()
}
