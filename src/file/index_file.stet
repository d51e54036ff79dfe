// The index as a file. Every query checks all of it, so it's packed tightly, but a query unpacks
// only the records on its way.
//
//   8 bytes     "PARTSIX" and the format's version, 2
//   records     one for each assembly, in order of id (record.stet)
//   directory   where each record starts, and where the last one ends, in as few bytes as that takes
//   catalog     the labels (catalog.stet)
//   8 bytes     where the catalog starts
//   4 bytes     the CRC-32C of all that
//
// Numbers that fill whole bytes have their lowest byte first. old_file.stet reads version 1.
import crc
import io
import ../spec/saved { Saved, has_checksum }
import ./bad_index { BadIndex }
import ./index { Index }
import ./old_file
import ./packed { Packed }
import ./source { Source, Window }

pub const magic = "PARTSIX"
pub const version: u8 = 2
pub const header_size = 8
pub const trailer_size = 12
const checksum_size = 4

// Touching new memory costs more than reading does, so a file is checked through a small buffer.
const buffer_size = 32 * 1024

// How many bytes each of the directory's numbers takes.
pub fn entry_size(directory_start: Size) -> Size {
  claim result <= 8 and u64(directory_start).bit_width() <= 8 * result

  (u64(directory_start).bit_width() + 7) / 8
}

pub fn decode(take file: List<u8>) -> Index fails BadIndex | io.Error {
  claim never panics
  claim if succeeds and is_current(old file) { has_checksum(old file) }
  claim every saved: Saved {
    if saved.file == old file
        and saved.book.is_in(saved.file)
        and io.holds(saved.name, saved.file) {
      not fails BadIndex and if succeeds { result.holds(saved) }
    }
  }

  if not is_current(file) { return Index.of(old_file.decode(file)) }
  if file.size < header_size + trailer_size { fail BadIndex.damaged }
  end = file.size - checksum_size
  if u64(crc.crc32c(0, file[..end])) != file[end..].load_le64_padded() { fail BadIndex.damaged }
  Packed.open(Source.in_memory(file))
}

// Whether the file starts as an index of any version does. A version is below 9, which is a tab, so
// no text does.
pub fn has_header(start: [u8]) -> Bool {
  claim if result { start.size >= header_size }

  start.starts_with(magic) and start.get(magic.size) is some(number) and number < '\t'
}

fn is_current(start: [u8]) -> Bool {
  start.starts_with(magic) and start.get(magic.size) == version
}

// Checks the whole file, and keeps it open to read from.
pub fn open(path: Path, chunk_size: Size = buffer_size) -> Index fails BadIndex | io.Error {
  require chunk_size >= header_size + trailer_size
  claim never panics
  claim never uses files except [files.read]
  claim every contents: List<u8> {
    if succeeds and io.holds(path.display(), contents) and is_current(contents) {
      has_checksum(contents)
    }
  }

  claim every saved: Saved {
    if saved.name == path.display()
        and saved.book.is_in(saved.file)
        and io.holds(saved.name, saved.file) {
      not fails BadIndex and if succeeds { result.holds(saved) }
    }
  }

  file = io.open(path)
  size = if file.stat().kind == :file { file.size() } else { 0 }
  if size <= chunk_size { return decode(file.read_all()) }

  var window = Window(chunk_size)
  window.read(file, 0, header_size)
  if not is_current(window.bytes(0, header_size)) { return decode(file.read_all()) }
  check(file, Size.of(size) else fail BadIndex.damaged, chunk_size, edit window)
  Packed.open(Source.of(file, window))
}

// The last piece is a whole one, so that the window is left with as much of the directory as it can
// hold. That includes the checksum.
fn check(file: io.File, size: Size, chunk_size: Size, edit window: Window)
    fails BadIndex | io.Error {
  proved require header_size + trailer_size <= chunk_size < size
  claim never panics
  claim if succeeds { window.end == size }
  claim every contents: List<u8> {
    if io.holds(file.name, contents) and size == contents.size {
      (if succeeds { window.shows(contents) and has_checksum(contents) })
        and (not has_checksum(contents) or not fails BadIndex)
    }
  }

  last_start = size - chunk_size
  var checksum: u32 = 0, at = 0
  while at < last_start {
    invariant every contents: List<u8> {
      if io.holds(file.name, contents) and size == contents.size {
        checksum == crc.crc32c_of(0, contents[..at])
      }
    }

    end = min(at + chunk_size, last_start)
    window.read(file, at, end)
    checksum = extended(checksum, window, at, end)
    at = end
  }

  window.read(file, last_start, size)
  checked_end = size - checksum_size
  checksum = extended(checksum, window, last_start, checked_end)
  if u64(checksum) != window.bytes(checked_end, size).load_le64_padded() { fail BadIndex.damaged }
}

inline fn extended(checksum: u32, window: Window, start: Size, end: Size) -> u32 {
  proved require window.start <= start <= end <= window.end
  claim never panics
  claim every contents: List<u8> {
    if window.shows(contents)
        and end <= contents.size
        and checksum == crc.crc32c_of(0, contents[..start]) {
      result == crc.crc32c_of(0, contents[..end])
    }
  }

  crc.crc32c(checksum, window.bytes(start, end))
}
