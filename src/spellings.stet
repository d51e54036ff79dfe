// The label for each way that one has been spelled.
import ./hashing { mix }
import ./model
import ./shapes { LabelId }
import ./store { Store }

const key_size = 24
const recent_count = 2048

// A short spelling, padded with zeros. None is empty, so an entry of zeros matches nothing.
data Recent { key: [u64; 3], size: u32, label: u32 }

pub type Spellings {
  all: Map<List<u8>, LabelId> = Map(),
  recent: List<Recent> = List.filled(recent_count, Recent { key: [0; 3], size: 0, label: 0 }),
}

pub fn Spellings.new() -> Spellings { Spellings {} }

// A new spelling is checked, and its label is added to the store if that's new too.
pub fn Spellings.label_id(edit self, edit shapes: Store, spelling: [u8]) -> LabelId {
  if @all.get(spelling) is some(known) { return known }
  label = shapes.label_id(model.parse_label(spelling))
  @all[spelling] = label
  label
}

// The same, for the first `size` bytes of a longer text.
pub inline fn Spellings.label_id_at(
  edit self,
  edit shapes: Store,
  text: [u8],
  size: Size,
) -> LabelId {
  require size > 0, text.size >= key_size

  if size > key_size { return @label_id(edit shapes, text[..size]) }
  var key = [u64(0); 3]
  for k in 0..3 {
    half = 4 * (size - 8 * k).clamp(0, 8)
    key[k] = text.load_le64(8 * k) & ~((u64.max_value() <<% half) <<% half)
  }

  slot = Int(mix(key[0] ^ key[2].rotate_left(29), key[1]) % recent_count)
  if @recent[slot].key == key and Int(@recent[slot].size) == size { return @recent[slot].label }
  label = @label_id(edit shapes, text[..size])
  if u32.of(label) is some(small) {
    @recent[slot] = Recent { key, size: u32(size), label: small }
  }

  label
}
