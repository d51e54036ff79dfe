// A model's labels, with each kind and material stored once, so that a query compares numbers.
import ./model { Label }
import ./shapes { LabelId }

pub type KindId = Size
pub type MaterialId = Size

pub data Coded { kind: KindId, material: MaterialId? }

pub data Names { kinds: List<Text>, materials: List<Text>, labels: List<Coded> }
  where is_ascending(kinds) and is_ascending(materials)

pub spec fn Names.is_in_order_of_kind(self) -> Bool {
  every i in 0..@labels.size {
    every j in 0..i { @labels[j].kind <= @labels[i].kind }
  }
}

pub spec fn Coded.is_within(self, kind_count: Int, material_count: Int) -> Bool {
  @kind < kind_count and (@material else -1) < material_count
}

pub spec fn Names.has_every_name(self) -> Bool {
  every label in @labels { label.is_within(@kinds.size, @materials.size) }
}

pub fn is_ascending(names: [Text]) -> Bool {
  claim result == every at in 1..names.size { names[at - 1] < names[at] }

  for at in 1..names.size {
    if names[at - 1] >= names[at] { return false }
  }

  true
}

// What's being counted or numbered: all the parts, or the parts and assemblies of one kind.
pub type Selection = parts | kind(KindId)

pub fn Names.of(labels: [Label]) -> Names {
  claim never panics
  claim result.has_every_name()
    and result.labels.size == labels.size
    and every id, label in labels { result.spells(result.labels[id], label) }

  kinds = distinct(labels.map(label => label.kind))
  materials = distinct(labels.filter_map(label => label.material))
  coded = labels.map(label => Coded {
    kind: id_in(kinds, label.kind),
    material: if label.material is some(material) { id_in(materials, material) } else { none },
  })

  Names { kinds, materials, labels: coded }
}

pub spec fn Names.spells(self, coded: Coded, label: Label) -> Bool {
  @kinds.get(coded.kind) == label.kind
    and if coded.material is some(id) {
      id < @materials.size and label.material == @materials[id]
    } else {
      label.material is none
    }
}

pub spec fn are_in_order(names: [Text]) -> Bool {
  every i in 0..names.size {
    every j in 0..i { names[j] < names[i] }
  }
}

// Returns each name once, in order.
fn distinct(take names: List<Text>) -> List<Text> {
  claim never panics
  claim are_in_order(result) and every name in old names { result.has(name) }

  var kept = names
  kept.sort()
  kept.dedup()
  kept
}

fn id_in(names: [Text], name: Str) -> Size {
  claim never panics
  claim if are_in_order(names) and names.has(name) { result < names.size and names[result] == name }

  names.partition_point(other => other < name)
}

pub fn Names.label(self, id: LabelId) -> Label {
  Coded { kind, material } = @labels[id]
  Label { kind: @kinds[kind], material: material.map(found => @materials[found]) }
}

// A kind that the model doesn't have gets an id that no label has.
pub fn Names.kind_id(self, kind: Str) -> KindId {
  claim never panics
  claim result == @id_of(kind)

  id = @kinds.partition_point(other => other < kind)
  if id < @kinds.size and @kinds[id] == kind { id } else { @kinds.size }
}

pub spec fn Names.id_of(self, kind: Str) -> KindId { @kinds.find(kind) else @kinds.size }

pub proof fn has_id(names: Names, kind: KindId) {
  require kind < names.kinds.size
  claim names.id_of(names.kinds[kind]) == kind
}

// With no kind, this selects all the parts.
pub fn Names.select(self, kind: Str?) -> Selection {
  if kind is some(wanted) { :kind(@kind_id(wanted)) } else { :parts }
}

pub fn Names.has_assembly(self, kind: Str) -> Bool {
  @labels.has(Coded { kind: @kind_id(kind), material: none })
}

pub fn Names.is_selected(self, id: LabelId, selection: Selection) -> Bool {
  match selection {
    :parts => @labels[id].material is not none
    :kind(kind) => @labels[id].kind == kind
  }
}
