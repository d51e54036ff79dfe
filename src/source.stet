// The bytes of an index file, which are read a piece at a time. Positions are those in the file.
import io
import ./bad_index { BadIndex }

// Siblings' records are mostly side by side, so whole pages are read, and one serves several.
const page_size = 4096

// A buffer that holds one piece.
pub type Window { buffer: List<u8>, start: Size = 0, end: Size = 0 }

pub fn Window.new(capacity: Size) -> Window { Window { buffer: List.filled(capacity, 0) } }

fn Window.has(self, start: Size, end: Size) -> Bool { @start <= start and end <= @end }

pub fn Window.bytes(self, start: Size, end: Size) -> [u8] { @buffer[start - @start..end - @start] }

pub fn Window.read(edit self, file: io.File, start: Size, end: Size) {
  (@start, @end) = (start, start)
  @buffer.grow_to(end - start, 0)
  if file.read_at(start, edit @buffer[..end - start]) < end - start { fail BadIndex.damaged }
  @end = end
}

// `tail` has the end of the file, which is all of it if there's no file to read more from. The
// other two windows let a query go back and forth between the directory and the records.
pub type Source {
  file: io.File?,
  pub readonly size: Size,
  tail: Window,
  latest: Window = Window(0),
  previous: Window = Window(0),
}

pub fn Source.of(take file: io.File, take tail: Window) -> Source {
  Source { file, size: tail.end, tail }
}

pub fn Source.in_memory(take bytes: List<u8>) -> Source {
  Source { file: none, size: bytes.size, tail: Window { end: bytes.size, buffer: bytes } }
}

// Makes some bytes within the file's size ready for `bytes`, until the next call.
pub fn Source.fetch(edit self, start: Size, end: Size) {
  if @tail.has(start, end) or @latest.has(start, end) { return }
  swap(edit @latest, edit @previous)
  if @latest.has(start, end) { return }
  file = @file else panic("with no file, the tail has every byte")
  @latest.read(file, start - start % page_size, min(end.round_up(page_size), @size))
}

pub fn Source.bytes(self, start: Size, end: Size) -> [u8] {
  if @tail.has(start, end) { @tail.bytes(start, end) } else { @latest.bytes(start, end) }
}
