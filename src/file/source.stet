// The bytes of an index file, which are read a piece at a time. Positions are those in the file.
import io
import ./bad_index { BadIndex }

// Siblings' records are mostly side by side, so whole pages are read, and one serves several.
const page_size = 4096

// A buffer that holds one piece.
pub type Window { buffer: List<u8>, pub readonly start: Size = 0, pub readonly end: Size = 0 }
  claim @start <= @end and @end - @start <= @buffer.size

pub fn Window.new(capacity: Size) -> Window {
  claim result.start == 0 and result.end == 0

  Window { buffer: List.filled(capacity, 0) }
}

pub spec fn Window.piece(self) -> [u8] { @buffer[..@end - @start] }

pub spec fn Window.shows(self, contents: [u8]) -> Bool {
  @start == @end or (@end <= contents.size and @piece() == contents[@start..@end])
}

fn Window.has(self, start: Size, end: Size) -> Bool { @start <= start and end <= @end }

pub fn Window.bytes(self, start: Size, end: Size) -> [u8] {
  proved require @start <= start <= end <= @end
  claim never panics
  claim result.size == end - start
  claim every contents: List<u8> {
    if @shows(contents) and end <= contents.size { result == contents[start..end] }
  }

  @buffer[start - @start..end - @start]
}

pub fn Window.read(edit self, file: io.File, start: Size, end: Size) fails BadIndex | io.Error {
  proved require start <= end
  claim never panics
  claim never uses files except [files.read]
  claim @start == start and @end == if succeeds { end } else { start }
  claim every contents: List<u8> {
    if io.holds(file.name, contents) and end <= contents.size {
      @shows(contents) and not fails BadIndex
    }
  }

  (@start, @end) = (start, start)
  @buffer.grow_to(end - start, 0)
  if file.read_at(start, edit @buffer[..end - start]) < end - start { fail BadIndex.damaged }
  @end = end
}

// `tail` has the end of the file, which is all of it if there's no file to read more from. The
// other two windows let a query go back and forth between the directory and the records.
pub type Source {
  file: io.File?,
  pub readonly size: Size,
  tail: Window,
  latest: Window = Window(0),
  previous: Window = Window(0),
}
  claim @size == @tail.end and (@file is not none or @tail.start == 0)

// Whether it reads the file of that name, if any, and all that it has at hand is from these
// contents.
pub spec fn Source.shows(self, name: Str, contents: [u8]) -> Bool {
  opaque

  claim if result { @size == contents.size }

  @size == contents.size
    and (if @file is some(file) { file.name == name } else { true })
    and @tail.shows(contents)
    and @latest.shows(contents)
    and @previous.shows(contents)
}

pub spec fn Source.is_ready(self, start: Int, end: Int) -> Bool {
  opaque

  claim if result { 0 <= start <= end <= @size }

  0 <= start <= end <= @size
    and (@tail.start <= start or (@latest.start <= start and end <= @latest.end))
}

pub fn Source.of(take file: io.File, take tail: Window) -> Source {
  claim result.size == (old tail).end
  claim every contents: List<u8> {
    if (old tail).shows(contents) and result.size == contents.size {
      result.shows((old file).name, contents)
    }
  }

  Source { file, size: tail.end, tail }
}

pub fn Source.in_memory(take bytes: List<u8>) -> Source {
  claim result.size == (old bytes).size
  claim every name: Text { result.shows(name, old bytes) }

  Source { file: none, size: bytes.size, tail: Window { end: bytes.size, buffer: bytes } }
}

// Makes some bytes within the file's size ready for `bytes`, until the next call.
pub fn Source.fetch(edit self, start: Size, end: Size) fails BadIndex | io.Error {
  proved require start <= end <= @size
  claim never panics
  claim never uses files except [files.read]
  claim @size == old @size
  claim if succeeds { @is_ready(start, end) }
  claim every name: Text {
    every contents: List<u8> {
      if (old self).shows(name, contents) and io.holds(name, contents) {
        @shows(name, contents) and not fails BadIndex
      }
    }
  }

  if @tail.has(start, end) or @latest.has(start, end) { return }
  swap(edit @latest, edit @previous)
  if @latest.has(start, end) { return }
  file = @file else panic("with no file, the tail has every byte")
  @latest.read(file, start - start % page_size, min(end.round_up(page_size), @size))
}

pub fn Source.bytes(self, start: Size, end: Size) -> [u8] {
  proved require @is_ready(start, end)
  claim never panics
  claim result.size == end - start
  claim every name: Text {
    every contents: List<u8> {
      if @shows(name, contents) { result == contents[start..end] }
    }
  }

  if @tail.has(start, end) { @tail.bytes(start, end) } else { @latest.bytes(start, end) }
}
