// Batches of lines that a model has repeated in the same order. The next time that one comes, one
// comparison of its text takes the place of looking up each line, and it gets a single token.
import ../model/hashing { Sightings, mix }
import ./tokens { Token, first_run_token, token_count }

const most_runs = token_count - first_run_token
const slot_count = 4 * most_runs
const most_probes = 8

// A run is found by the hash of this many bytes at its start.
const key_size = 64
const fewest_lines = 6

pub data Run { text: List<u8>, tokens: List<Token>, items: Int, ends_at_brace: Bool }

pub type KnownRuns {
  pub readonly runs: List<Run> = [],
  pub readonly bytes: Int = 0,
  slots: List<u16> = List.filled(slot_count, 0),  // Each is 0, or a run's number plus 1.
  sightings: Sightings = Sightings(),
} where slots.size == slot_count
  claim every slot in @slots { slot <= @runs.size }

pub fn KnownRuns.new() -> KnownRuns {
  claim result.runs.is_empty()

  KnownRuns {}
}

inline fn first_slot(text: [u8]) -> Size {
  require text.size >= key_size

  var hash: u64 = 0
  for at in 0..key_size by 16 {
    hash ^= mix(text.load_le64(at), text.load_le64(at + 8)).rotate_left(at)
  }

  Int(hash % slot_count)
}

// Returns the number of a run that the text starts with.
pub fn KnownRuns.find(self, text: [u8]) -> Size? {
  require text.size >= key_size
  claim never panics
  claim if result is some(number) {
    number < @runs.size and @runs[number].text.is_prefix_of(text)
  }

  first = first_slot(text)
  for probe in 0..most_probes {
    slot = @slots[(first + probe) % slot_count]
    if slot == 0 { break }
    if is_prefix(@runs[slot - 1].text, text) { return slot - 1 }
  }

  none
}

simd fn is_prefix(run: [u8], text: [u8]) -> Bool {
  claim if result { run.is_prefix_of(text) }

  if not key_size <= run.size <= text.size { return false }
  var at = 0
  while at + 256 <= run.size {
    invariant 0 <= at <= run.size and every k in 0..at { run[k] == text[k] }

    var differences: u8 = 0
    for k in 0..256 { differences |= run[at + k] ^ text[at + k] }

    if differences != 0 { return false }
    at += 256
  }

  run[at..] == text[at..run.size]
}

// Keeps a batch whose lines all have tokens, if they've come in this order before.
pub fn KnownRuns.learn(edit self, text: [u8], tokens: [Token], items: Int, ends_at_brace: Bool) {
  claim @runs == old @runs or @runs == old @runs + [Run { text, tokens, items, ends_at_brace }]

  if tokens.size < fewest_lines or text.size < key_size or @runs.size == most_runs { return }

  // A shuffled batch seldom even starts like an earlier one, and that's quicker to find out.
  if not @sightings.is_repeat(mix(hash_in_order(tokens[..fewest_lines]), 0)) { return }
  if not @sightings.is_repeat(mix(hash_in_order(tokens), u64(text.size))) { return }
  first = first_slot(text)
  for probe in 0..most_probes {
    edit slot = @slots[(first + probe) % slot_count]
    if slot != 0 { continue }
    @runs.push(Run { text, tokens, items, ends_at_brace })
    @bytes += text.size + 2 * tokens.size
    slot = u16(@runs.size)
    return
  }
}

simd fn hash_in_order(tokens: [Token]) -> u32 {
  var sum: u32 = 0
  for at, token in tokens {
    scrambled = (u32(token) | u32.wrap(at) <<% 16) *% 0x9e37_79b1
    sum = sum +% (scrambled ^ (scrambled >> 15)) *% 0x85eb_ca6b
  }

  sum
}
