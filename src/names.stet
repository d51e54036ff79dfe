// A model's labels, with each kind and material stored once, so that a query compares numbers.
import ./model { Label }
import ./shapes { LabelId }

pub type KindId = Size
pub type MaterialId = Size

pub data Coded { kind: KindId, material: MaterialId? }

pub data Names { kinds: List<Text>, materials: List<Text>, labels: List<Coded> }
  where is_ascending(kinds) and is_ascending(materials)

pub fn is_ascending(names: [Text]) -> Bool {
  for at in 1..names.size {
    if names[at - 1] >= names[at] { return false }
  }

  true
}

// What's being counted or numbered: all the parts, or the parts and assemblies of one kind.
pub type Selection = parts | kind(KindId)

pub fn Names.of(labels: [Label]) -> Names {
  kinds = Set.of(labels.map(label => label.kind).sorted())
  materials = Set.of(labels.filter_map(label => label.material).sorted())
  coded = labels.map(label => Coded {
    kind: id_in(kinds, label.kind),
    material: label.material.map(material => id_in(materials, material)),
  })

  Names { kinds: kinds.into_list(), materials: materials.into_list(), labels: coded }
}

fn id_in(names: Set<Text>, name: Str) -> Size {
  names.position(name) else panic("the set was made from the same labels")
}

pub fn Names.label(self, id: LabelId) -> Label {
  Coded { kind, material } = @labels[id]
  Label { kind: @kinds[kind], material: material.map(found => @materials[found]) }
}

// A kind that the model doesn't have gets an id that no label has.
pub fn Names.kind_id(self, kind: Str) -> KindId {
  id = @kinds.partition_point(other => other < kind)
  if id < @kinds.size and @kinds[id] == kind { id } else { @kinds.size }
}

// With no kind, this selects all the parts.
pub fn Names.select(self, kind: Str?) -> Selection {
  if kind is some(wanted) { :kind(@kind_id(wanted)) } else { :parts }
}

pub fn Names.has_assembly(self, kind: Str) -> Bool {
  @labels.has(Coded { kind: @kind_id(kind), material: none })
}

pub fn Names.is_selected(self, id: LabelId, selection: Selection) -> Bool {
  match selection {
    :parts => @labels[id].material is not none
    :kind(kind) => @labels[id].kind == kind
  }
}
