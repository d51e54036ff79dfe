// The label for each way that one has been spelled.
import ../model/hashing { mix }
import ../model/model
import ../model/shapes { LabelId }
import ../spec/reading { Tables }
import ./store { Store }

const key_size = 24
const recent_count = 2048

// A short spelling, padded with zeros. None is empty, so an entry of zeros matches nothing.
data Recent { key: [u64; 3], size: u32, label: u32 }

pub type Spellings {
  all: Map<List<u8>, LabelId> = Map(),
  recent: List<Recent> = List.filled(recent_count, Recent { key: [0; 3], size: 0, label: 0 }),
} where recent.size == recent_count
  claim every _, label in @all { label < 1 << 48 }

spec fn spells(key: [u64; 3], spelling: [u8]) -> Bool {
  spelling.size <= key_size
    and every at, byte in spelling { u8.wrap(key[at / 8] >> (8 * (at % 8))) == byte }
}

spec fn Recent.is_right(self, tables: Tables) -> Bool {
  @size == 0 or every spelling: List<u8> {
    if spelling.size == @size and spells(@key, spelling) {
      tables.label_id(spelling) == Int(@label)
    }
  }
}

pub spec fn Spellings.are_right(self, tables: Tables) -> Bool {
  opaque

  (every spelling, label in @all { tables.label_id(spelling) == label })
    and every entry in @recent { entry.is_right(tables) }
}

pub fn Spellings.new() -> Spellings {
  claim every tables: Tables { result.are_right(tables) }

  Spellings {}
}

// A new spelling is checked, and its label is added to the store if that's new too.
pub fn Spellings.label_id(edit self, edit shapes: Store, spelling: [u8]) -> LabelId {
  claim if succeeds { result < 1 << 48 }
  claim @recent == old @recent and shapes.extends(old shapes)
  claim every tables: Tables {
    if succeeds and shapes.is_within(tables) {
      (old shapes).is_within(tables)
        and if (old self).are_right(tables) {
          @are_right(tables) and tables.label_id(spelling) == result
        }
    }
  } by {
    unfold tables.label_id(spelling)
  }

  if @all.get(spelling) is some(known) { return known }
  label = shapes.label_id(model.parse_label(spelling))
  @all[spelling] = label
  label
}

// The same, for the first `size` bytes of a longer text.
pub inline fn Spellings.label_id_at(
  edit self,
  edit shapes: Store,
  text: [u8],
  size: Size,
) -> LabelId {
  require 0 < size <= text.size, text.size >= key_size
  claim never panics
  claim if succeeds { result < 1 << 48 }
  claim shapes.extends(old shapes)
  claim every tables: Tables {
    if succeeds and shapes.is_within(tables) {
      (old shapes).is_within(tables)
        and if (old self).are_right(tables) {
          @are_right(tables) and tables.label_id(text[..size]) == result
        }
    }
  }

  if size > key_size { return @label_id(edit shapes, text[..size]) }
  key = key_of(text, size)
  slot = Int(mix(key[0] ^ key[2].rotate_left(29), key[1]) % recent_count)
  if @recent[slot].key == key and Int(@recent[slot].size) == size { return @recent[slot].label }
  label = @label_id(edit shapes, text[..size])
  if u32.of(label) is some(small) {
    @remember(slot, Recent { key, size: u32(size), label: small }, text[..size])
  }

  label
}

inline fn Spellings.remember(edit self, slot: Size, entry: Recent, spelling: [u8]) {
  proved require entry.size == spelling.size and spells(entry.key, spelling)
  claim every tables: Tables {
    if (old self).are_right(tables) and tables.label_id(spelling) == Int(entry.label) {
      @are_right(tables)
    }
  }

  @recent[slot] = entry
}

inline fn key_of(text: [u8], size: Size) -> [u64; 3] {
  require size <= key_size <= text.size
  claim spells(result, text[..size])

  [word_of(text, 0, size), word_of(text, 8, size), word_of(text, 16, size)]
}

// The eight bytes from `start`, with zeros for those from `end` on.
inline fn word_of(text: [u8], start: Size, end: Size) -> u64 {
  require start + 8 <= text.size
  claim every k in 0..8 {
    start + k >= end or u8.wrap(result >> (8 * k)) == text[start + k]
  }

  half = 4 * (end - start).clamp(0, 8)
  text.load_le64(start) & ~((u64.max_value() <<% half) <<% half)
}
