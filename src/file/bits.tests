import random

// The reader starts in the middle of a byte, and has to stop exactly where the writer did.
fn round_trip(write: fn(edit Writer), read: fn(edit Reader)) {
  var writer = Writer {}
  writer.fixed(5, 3)
  write(edit writer)
  writer.fixed(0x5a5, 11)
  bytes = writer.finish()
  var reader = Reader(bytes)
  expect reader.fixed(3) == 5
  read(edit reader)
  expect reader.fixed(11) == 0x5a5
  reader.finish()
}

fn column_reads_back(values: [Int]) {
  round_trip(
    (edit writer) => writer.column(values),
    (edit reader) => {
      var found = List.filled(values.size, 0)
      reader.column(edit found)
      expect found == values
    },
  )
}

test "a number of any width reads back at any scale" {
  for scale in 0..64 {
    for width in 0..=64 {
      values = [low_mask(width), low_mask(width) +% 1]
      round_trip(
        (edit writer) => for value in values { writer.number(value, scale) },
        (edit reader) => {
          for value in values { expect reader.number(scale) == value }
        },
      )
    }
  }
}

test "any column reads back" (values: List<Int>) { column_reads_back(values) }

test "a column of close numbers reads back" (seed: u64, size: u8, low: i32) {
  var rng = random.new(seed)
  width = rng.below(11)
  column_reads_back(List.filled_by(size, at => low + at / 50 + rng.below(1 << width)))
}

test "a sequence reads back" (seed: u64, size: u8) {
  var rng = random.new(seed)
  choices = [0, 1, 300, rng.below(1 << 40), Int.max_value()]
  var values = List<Int>()
  period = 1 + rng.below(6)
  for at in 0..Int(size) {
    repeats = at >= period and rng.below(5) > 0
    values.push(if repeats { values[at - period] } else { choices[rng.below(5)] })
  }

  round_trip(
    (edit writer) => writer.sequence(values),
    (edit reader) => {
      var found = List.filled(values.size, 0)
      reader.sequence(edit found)
      expect found == values
    },
  )
}

test "the gaps in a grid take a few bytes" {
  var writer = Writer {}
  writer.sequence(List.filled_by(400, at => if at % 20 == 19 { 12_000 } else { 300 }))
  expect writer.finish().size <= 14
}

test "no bytes make a reader panic" (bytes: List<u8>, size: u8) {
  var values = List.filled(size, 0), reader = Reader(bytes)
  reader.column(edit values) catch _ {}
  reader = Reader(bytes)
  reader.sequence(edit values) catch _ {}
}

test "reading past the end is damage" {
  var reader = Reader("a")
  _ = reader.fixed(9)
  expect reader.finish() fails :damaged
}
