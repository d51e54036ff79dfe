// What a model's text means, one line after another, with no cache and no shortcut. It's told which
// id each label and each assembly has, and gives up if the text has one that isn't listed exactly.
import ../folding/store { are_distinct }
import ../model/model { Label, Offset }
import ../model/shapes { LabelId, Placement, Shape, ShapeId }
import ./contents as assemblies { agree, tidy_is_unique }

pub spec data Tables { labels: List<Label>, shapes: List<Shape> }

pub spec fn Tables.are_distinct(self) -> Bool {
  opaque

  @labels.size <= 1 << 48
    and @shapes.size <= 1 << 48
    and @labels.all_distinct(label => label)
    and are_distinct(@shapes)
}

pub spec fn Tables.label_id(self, spelling: [u8]) -> LabelId? {
  opaque

  if spelling.size <= 1 << 48
      and @labels.size <= 1 << 48
      and model.parse_label(spelling) returns label {
    @labels.find(label)
  } else {
    none
  }
}

// Finds the assembly that has this label, and agrees in all its parts, quantities and positions.
pub spec fn Tables.assembly_id(self, label: LabelId, placements: [Placement]) -> ShapeId? {
  opaque

  number =
    try @shapes.find_where(shape => shape.label == label and agree(shape.placements, placements))
  if number < 1 << 48 { 2 * number + 1 } else { none }
}

pub spec type Entry = blank | part(Placement) | open(LabelId, Offset) | close

// The line is without its ending. This is none if it has a mistake.
pub spec fn Tables.entry(self, line: [u8]) -> Entry? {
  opaque

  if line.size <= 1 << 48 and model.parse_line(line) returns parsed {
    match parsed {
      :blank => Entry.blank
      :part(spelling, copies, offset) => {
        label = try @label_id(spelling)
        if label < 1 << 48 {
          Entry.part(Placement { offset, shape: 2 * label, copies })
        } else {
          none
        }
      }
      :open(spelling, offset) => Entry.open(try @label_id(spelling), offset)
      :close => Entry.close
    }
  } else {
    none
  }
}

// An assembly that's still open, with what its lines have placed so far.
pub spec data Level { label: LabelId, offset: Offset, placements: List<Placement> }

// The root is the first of the levels.
pub spec data Reading { tables: Tables, levels: List<Level> }

pub spec fn Reading.placing(self, placements: [Placement]) -> Reading {
  top = @levels.last() else return self
  Reading {
    ..self,
    levels: @levels.with_item_at(@levels.size - 1, Level {
      ..top,
      placements: top.placements + placements,
    }),
  }
}

// The placement that the innermost assembly becomes.
pub spec fn Reading.closed(self) -> Placement? {
  top = try @levels.last()
  Placement {
    offset: top.offset,
    shape: try @tables.assembly_id(top.label, top.placements),
    copies: 1,
  }
}

pub spec fn Reading.outside(self) -> Reading {
  Reading { ..self, levels: @levels[..max(@levels.size - 1, 0)] }
}

pub spec fn Reading.inside(self, label: LabelId, offset: Offset) -> Reading {
  Reading { ..self, levels: @levels + [Level { label, offset, placements: [] }] }
}

pub spec fn Reading.after_line(self, line: [u8]) -> Reading? {
  opaque

  claim if result is some(next) { next.tables == @tables }

  match try @tables.entry(line) {
    :blank => self
    :part(placement) => @placing([placement])
    :open(label, offset) => @inside(label, offset)
    :close => if @levels.size < 2 { none } else { @outside().placing([try @closed()]) }
  }
}

// Whether it has one newline, which is at its end.
pub spec fn is_line(line: [u8]) -> Bool {
  line.size > 0 and every k in 0..line.size { (line[k] == '\n') == (k == line.size - 1) }
}

pub spec fn has_no_brace(text: [u8]) -> Bool {
  every byte in text { byte != '\{' and byte != '}' }
}

// A line ends with LF or CR LF.
pub spec fn bare(line: [u8]) -> [u8] {
  line[..max(line.size - 1 - Int(line.get(line.size - 2) == '\r'), 0)]
}

// Reads a text that's made of whole lines.
pub spec fn Reading.after(self, text: [u8]) -> Reading? {
  opaque

  decreases text.size
  claim if result is some(next) { next.tables == @tables }

  if text.is_empty() { return self }
  end = 1 + try text.find('\n')
  (try @after_line(bare(text[..end]))).after(text[end..])
}

// The same, where the last line may have no newline.
pub spec fn Reading.after_all(self, text: [u8]) -> Reading? {
  opaque

  decreases text.size
  claim if result is some(next) { next.tables == @tables }

  if text.is_empty() { return self }
  last = text.find('\n') else return @after_line(text)
  (try @after_line(bare(text[..last + 1]))).after_all(text[last + 1..])
}

// The reading has begun, and only the root is open.
pub spec fn Tables.start(self) -> Reading {
  Reading {
    tables: self,
    levels: [Level { label: 0, offset: Offset { z: 0, y: 0, x: 0 }, placements: [] }],
  }
}

// The id of the root, if every assembly is closed and no line has a mistake.
pub spec fn Reading.root(self) -> ShapeId? {
  if @levels.size == 1 { @closed()?.shape } else { none }
}

pub spec fn Tables.root_of(self, text: [u8]) -> ShapeId? { (try @start().after_all(text)).root() }

// What a text places, if it has only whole lines that are blank or of parts.
pub spec fn Tables.parts_in(self, text: [u8]) -> List<Placement>? {
  opaque

  decreases text.size

  if text.is_empty() { return [] }
  end = 1 + try text.find('\n')
  (try @part_in(text[..end])) + try @parts_in(text[end..])
}

pub spec fn Tables.part_in(self, line: [u8]) -> List<Placement>? {
  match try @entry(bare(line)) {
    :blank => []
    :part(placement) => [placement]
    else => none
  }
}

pub proof fn reads_a_line(reading: Reading, line: [u8]) {
  require is_line(line)
  claim reading.after(line) == reading.after_line(bare(line))
}

pub proof fn reads_on(reading: Reading, first: [u8], second: [u8]) {
  decreases first.size
  claim if reading.after(first) is some(next) {
    reading.after(first + second) == next.after(second)
  }

  if first.find('\n') is some(at) {
    if reading.after_line(bare(first[..at + 1])) is some(next) {
      reads_on(next, first[at + 1..], second)
    }
  }
}

pub proof fn parts_go_on(tables: Tables, text: [u8], line: [u8]) {
  require is_line(line)
  decreases text.size
  claim if tables.parts_in(text) is some(earlier) and tables.part_in(line) is some(last) {
    tables.parts_in(text + line) == earlier + last
  }

  if text.find('\n') is some(at) { parts_go_on(tables, text[at + 1..], line) }
}

pub proof fn reads_parts(reading: Reading, text: [u8]) {
  require not reading.levels.is_empty()
  decreases text.size
  claim if reading.tables.parts_in(text) is some(parts) {
    reading.after(text) == reading.placing(parts)
  }

  if text.find('\n') is some(at) and reading.tables.part_in(text[..at + 1]) is some(first) {
    reads_parts(reading.placing(first), text[at + 1..])
  }
}

// Rules 1 and 2: two assemblies have one id exactly if their labels and contents agree, and the
// order of their lines has no part in that.
pub proof fn are_shared_exactly(
  tables: Tables,
  label: LabelId,
  contents: [Placement],
  other_label: LabelId,
  other: [Placement],
) {
  require tables.assembly_id(label, contents) is not none
  claim (tables.assembly_id(other_label, other) == tables.assembly_id(label, contents))
    == (other_label == label and agree(other, contents))
  claim if other_label == label and is_permutation(other, contents) {
    tables.assembly_id(other_label, other) == tables.assembly_id(label, contents)
  }
}

// No other assembly agrees with the one that does.
pub proof fn finds_assembly(tables: Tables, number: Int, placements: [Placement]) {
  require tables.are_distinct(),
    0 <= number < tables.shapes.size,
    agree(tables.shapes[number].placements, placements)
  claim tables.assembly_id(tables.shapes[number].label, placements) == 2 * number + 1

  found = tables.shapes[number]
  prove every other in 0..number {
    tables.shapes[other].label != found.label
      or not agree(tables.shapes[other].placements, placements)
  } by {
    if agree(tables.shapes[other].placements, placements) {
      tidy_is_unique(tables.shapes[other].placements, found.placements)
    }
  }
}

pub proof fn reads_all_on(reading: Reading, first: [u8], second: [u8]) {
  decreases first.size
  claim if reading.after(first) is some(next) {
    reading.after_all(first + second) == next.after_all(second)
  }

  if first.find('\n') is some(at) {
    if reading.after_line(bare(first[..at + 1])) is some(next) {
      reads_all_on(next, first[at + 1..], second)
    }
  }
}

// Reading goes on from `at` as it would have without a stop there.
pub proof fn goes_on(text: [u8], at: Int, end: Int) {
  require 0 <= at <= end <= text.size
  claim every reading: Reading {
    if reading.after(text[..at]) is some(next) {
      reading.after(text[..end]) == next.after(text[at..end])
        and reading.after_all(text) == next.after_all(text[at..])
    }
  } by {
    reads_on(reading, text[..at], text[at..end])
    reads_all_on(reading, text[..at], text[at..])
  }
}
