// The distinct shapes of a model that's being folded, packed as they come. Their ids depend on the
// order of the listing, until canonical.stet gives them new ones.
import ../file/bases { Bases, Sketch, Variation }
import ../file/bits { Reader, Writer }
import ../file/packing
import ../file/patch { Patch, after_patch }
import ../model/hashing
import ../model/model { Label }
import ../model/shapes { LabelId, Placement, Shape, ShapeId }
import ../spec/contents { is_tidy }
import ../spec/reading { Tables }

// A part's id is twice its label's, and an assembly's is one more than twice its number.
pub inline fn part_id(label: LabelId) -> ShapeId { 2 * label }
pub inline fn assembly_id(number: Size) -> ShapeId { 2 * number + 1 }
pub inline fn is_part(shape: ShapeId) -> Bool { shape & 1 == 0 }
pub inline fn number_of(shape: ShapeId) -> Size { shape >> 1 }

pub data Assembly {
  label: LabelId,
  height: Size,  // How many levels it has below it.
  start: Size,   // Where it's packed.
  end: Size,
  nested_end: Size,  // Where its entries in `nested` end.
  base: ShapeId?,
  has_ties: Bool,  // Whether it places two assemblies at one offset.
}

pub type Store {
  pub readonly labels: Set<Label> = Set(),  // An id is a position in this set.
  pub readonly assemblies: List<Assembly> = [],
  nested: List<ShapeId> = [],  // The assemblies that each one places, in order.
  packed: List<u8> = [],
  by_hash: Map<u64, ShapeId> = Map(),  // If a hash is taken, the next one that's free is used.
  bases: Bases = Bases(),
  is_adding: Bool = true,
  pub readonly shapes: ProofOnly<List<Shape>> = proof_only([]),  // What each assembly was given as.
  patches: ProofOnly<List<Patch>> = proof_only([]),
  probes: ProofOnly<List<Probe>> = proof_only([]),
}
  claim @shapes.size == @assemblies.size == @patches.size
  claim every number, assembly in @assemblies {
    assembly.label == @shapes[number].label
      and assembly.start <= assembly.end <= @packed.size
      and spells(
        @packed[assembly.start..assembly.end],
        @shapes[number],
        assembly.base,
        @patches[number],
        @bases.offered,
      )
  }

  claim every base, placements in @bases.offered {
    not is_part(base)
      and number_of(base) < @assemblies.size
      and @assemblies[number_of(base)].base is none
      and @shapes[number_of(base)].placements == placements
  }

  claim every _, shape in @by_hash { not is_part(shape) and number_of(shape) < @assemblies.size }

  // No assembly is stored twice, since each can be found from its hash.
  claim are_distinct(@shapes)
  claim @probes.size == @shapes.size
  claim every number, probe in @probes {
    probe.first == first_hash(@shapes[number]) and (not @is_adding or probe.finds(@by_hash, number))
  }

pub spec fn are_distinct(shapes: [Shape]) -> Bool {
  every i, shape in shapes {
    is_tidy(shape.placements) and every j in 0..i { shapes[j] != shape }
  }
}

spec fn first_hash(shape: Shape) -> u64 {
  hashing.mix(Sketch.of(shape.placements).hash, u64(shape.label))
}

// The hashes that were tried for an assembly: some that were taken, and then its own.
spec data Probe { first: u64, taken: Int }

spec fn Probe.hash(self, tried: Int) -> u64 { @first +% u64.wrap(tried) }

spec fn Probe.passes(self, by_hash: Map<u64, ShapeId>) -> Bool {
  @taken >= 0 and every tried in 0..@taken { by_hash.has(@hash(tried)) }
}

spec fn Probe.finds(self, by_hash: Map<u64, ShapeId>, number: Int) -> Bool {
  @passes(by_hash) and by_hash.get(@hash(@taken)) is some(id) and id == 2 * number + 1
}

spec fn spells(
  bytes: [u8],
  shape: Shape,
  base: ShapeId?,
  patch: Patch,
  offered: SpecMap<ShapeId, List<Placement>>,
) -> Bool {
  id = base else return packing.after_placements(bytes, 0, shape.placements) is not none
  after_patch(bytes, 0, patch) is not none
    and offered.get(id) is some(from)
    and patch.turns(from, shape.placements)
}

// Whether the tables have all that's been stored so far, with the same ids.
pub spec fn Store.is_within(self, tables: Tables) -> Bool {
  tables.are_distinct()
    and @labels.keys().is_prefix_of(tables.labels)
    and @shapes.is_prefix_of(tables.shapes)
}

pub spec fn Store.extends(self, earlier: Store) -> Bool {
  earlier.labels.keys().is_prefix_of(@labels.keys()) and earlier.shapes.is_prefix_of(@shapes)
}

pub spec fn Store.tables(self) -> Tables { Tables { labels: @labels.keys(), shapes: @shapes } }

pub proof fn is_within_itself(shapes: Store) {
  require shapes.assemblies.size <= 1 << 48
  claim shapes.is_within(shapes.tables())
}

// What the id stands for, if it's an assembly's.
pub spec fn Store.shape(self, id: ShapeId) -> Shape? {
  if is_part(id) { none } else { @shapes.get(number_of(id)) }
}

pub fn Store.new() -> Store {
  claim result.shapes.is_empty()

  Store {}
}

pub fn Store.label_id(edit self, take label: Label) -> LabelId {
  claim @labels.keys().get(result) == old label
  claim (old @labels).keys().is_prefix_of(@labels.keys()) and @shapes == old @shapes

  if @labels.position(label) is some(id) { return id }
  @labels.add(label)
  @labels.size - 1
}

// Returns the id of the assembly with this label and these placements, and adds it first if it's
// new. They're sorted by offset and shape. Whole lists are compared, and not just their hashes.
pub fn Store.intern(edit self, label: LabelId, placements: [Placement]) -> ShapeId {
  proved require is_tidy(placements)

  // The id stands for exactly this assembly, and every earlier id keeps its meaning.
  claim @shape(result) is some(found) and found.label == label and found.placements == placements
  claim (old @shapes).is_prefix_of(@shapes) and identical(@labels, old @labels)

  sketch = Sketch.of(placements)
  @intern_sketched(label, placements, sketch)
}

fn Store.intern_sketched(
  edit self,
  label: LabelId,
  placements: [Placement],
  sketch: Sketch,
) -> ShapeId {
  require @is_adding
  proved require is_tidy(placements) and sketch == Sketch.of(placements)
  claim @shape(result) is some(found) and found.label == label and found.placements == placements
  claim (old @shapes).is_prefix_of(@shapes) and identical(@labels, old @labels)

  var hash = hashing.mix(sketch.hash, u64(label))
  spec given = Shape { label, placements }
  spec var probe = Probe { first: hash, taken: 0 }
  while @by_hash.get(hash) is some(known) {
    invariant probe.first == first_hash(given)
      and hash == probe.hash(probe.taken)
      and probe.passes(@by_hash)
    invariant every number, shape in @shapes {
      shape != given or @probes[number].taken >= probe.taken
    }

    if @assemblies[number_of(known)].label == label and @placements(known) == placements {
      return known
    }

    hash = hash +% 1
    spec probe = Probe { ..probe, taken: probe.taken + 1 }
  }

  prove every number, stored in @shapes { stored != given } by {
    if stored == given { is_taken(@probes[number], @by_hash, number, probe.taken) }
  }

  shape = assembly_id(@assemblies.size)
  @add(label, placements, sketch, hash, proof_only(probe))
  shape
}

fn Store.add(
  edit self,
  label: LabelId,
  placements: [Placement],
  sketch: Sketch,
  hash: u64,
  probe: ProofOnly<Probe>,
) {
  spec given = Shape { label, placements }
  proved require @is_adding
    and is_tidy(placements)
    and not @shapes.has(given)
    and not @by_hash.has(hash)
  proved require probe.first == first_hash(given)
    and hash == probe.hash(probe.taken)
    and probe.passes(@by_hash)
  claim @shapes.size == (old @shapes).size + 1
    and (old @shapes).is_prefix_of(@shapes)
    and identical(@labels, old @labels)
  claim @shapes[@shapes.size - 1].label == label
    and @shapes[@shapes.size - 1].placements == placements

  nested_start = @nested.size
  (height, has_ties) = note_nested(placements, @assemblies, edit @nested)
  variation = @bases.find_variation(placements, @nested.size - nested_start, sketch, base => {
    unpack_whole(base, @assemblies, @packed, @shapes)
  })

  bytes = pack(placements, variation)
  if variation is none {
    @bases.offer(assembly_id(@assemblies.size), placements, sketch)
  }

  start = @packed.size
  spec before = @packed
  @packed.extend(bytes)
  prove every assembly in @assemblies {
    @packed[assembly.start..assembly.end] == before[assembly.start..assembly.end]
  }

  prove @packed[start..@packed.size] == bytes
  @assemblies.push(Assembly {
    label,
    height,
    start,
    end: @packed.size,
    nested_end: @nested.size,
    base: variation?.base,
    has_ties,
  })

  @by_hash[hash] = assembly_id(@assemblies.size - 1)
  @probes = proof_only(@probes + [probe])
  @shapes = proof_only(@shapes + [Shape { label, placements }])
  @patches = proof_only(@patches + [variation?.patch else Patch {}])
}

// Lists the assemblies among the placements. Returns the height, and whether there are ties.
inline fn note_nested(
  placements: [Placement],
  assemblies: [Assembly],
  edit nested: List<ShapeId>,
) -> (Size, Bool) {
  var height = min(placements.size, 1), has_ties = false, last_nested: Size? = none
  for slot, child in placements {
    if is_part(child.shape) { continue }
    height = max(height, assemblies[number_of(child.shape)].height + 1)
    if last_nested is some(last) and placements[last].offset == child.offset { has_ties = true }
    last_nested = slot
    nested.push(child.shape)
  }

  (height, has_ties)
}

fn pack(placements: [Placement], variation: Variation?) -> List<u8> {
  proved require if variation is some(found) {
    found.patch.added_slots.size == found.patch.added.size
  }

  claim if variation is some(found) {
    after_patch(result, 0, found.patch) is not none
  } else {
    packing.after_placements(result, 0, placements) is not none
  }

  var out = Writer()
  if variation is some(found) {
    found.patch.put(edit out)
  } else {
    packing.put(edit out, placements)
  }

  out.finish()
}

// It takes just these fields of the store, so that it can be called while the bases are being
// edited.
fn unpack_whole(
  shape: ShapeId,
  assemblies: [Assembly],
  packed: [u8],
  shapes: ProofOnly<List<Shape>>,
) -> List<Placement> {
  proved require number_of(shape) < assemblies.size == shapes.size
  proved require assemblies[number_of(shape)].is_whole_in(packed, shapes[number_of(shape)])
  claim never panics
  claim result == shapes[number_of(shape)].placements

  assembly = assemblies[number_of(shape)]
  var input = Reader(packed[assembly.start..assembly.end])
  packing.read(edit input) catch _ { panic("placements read back") }
}

spec fn Assembly.is_whole_in(self, packed: [u8], shape: Shape) -> Bool {
  @start <= @end <= packed.size
    and packing.after_placements(packed[@start..@end], 0, shape.placements) is not none
}

pub fn Store.placements(self, shape: ShapeId) -> List<Placement> {
  require number_of(shape) < @assemblies.size
  claim never panics
  claim result == @shapes[number_of(shape)].placements

  assembly = @assemblies[number_of(shape)]
  base = assembly.base else return unpack_whole(shape, @assemblies, @packed, @shapes)
  var input = Reader(@packed[assembly.start..assembly.end])
  patch = Patch.read(edit input) catch _ { panic("a patch reads back") }
  patched = if @bases.unpacked(base) is some(kept) {
    patch.applied_to(kept)
  } else {
    patch.applied_to(unpack_whole(base, @assemblies, @packed, @shapes))
  }

  patched else panic("a patch fits its base")
}

// The assemblies that this one places, in the order of its placements.
pub fn Store.nested_in(self, number: Size) -> [ShapeId] {
  start = if number == 0 { 0 } else { @assemblies[number - 1].nested_end }
  @nested[start..@assemblies[number].nested_end]
}

// Frees what's only needed for adding shapes.
pub fn Store.stop_adding(edit self) {
  claim @shapes == old @shapes and identical(@labels, old @labels)

  @is_adding = false
  @by_hash = Map()
  @bases.forget_offers()
}

proof fn is_taken(probe: Probe, by_hash: Map<u64, ShapeId>, number: Int, tried: Int) {
  require probe.finds(by_hash, number), 0 <= tried <= probe.taken
  claim by_hash.has(probe.hash(tried))
}
