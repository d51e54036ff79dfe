// The index as a file. Every query checks all of it, so it's packed tightly, but a query unpacks
// only the records on its way.
//
//   8 bytes     "PARTSIX" and the format's version, 2
//   records     one for each assembly, in order of id (record.stet)
//   directory   where each record starts, and where the last one ends, in as few bytes as that takes
//   catalog     the labels (catalog.stet)
//   8 bytes     where the catalog starts
//   4 bytes     the CRC-32C of all that
//
// Numbers that fill whole bytes have their lowest byte first. old_file.stet reads version 1.
import crc
import io
import ./bad_index { BadIndex }
import ./index { Index }
import ./old_file
import ./packed { Packed }
import ./source { Source, Window }

pub const magic = "PARTSIX"
pub const version: u8 = 2
pub const header_size = 8
pub const trailer_size = 12
const checksum_size = 4

// Touching new memory costs more than reading does, so a file is checked through a small buffer.
const buffer_size = 32 * 1024

// How many bytes each of the directory's numbers takes.
pub fn entry_size(directory_start: Size) -> Size { (u64(directory_start).bit_width() + 7) / 8 }

pub fn decode(take file: List<u8>) -> Index {
  if not is_current(file) { return Index.of(old_file.decode(file)) }
  if file.size < header_size + trailer_size { fail BadIndex.damaged }
  end = file.size - checksum_size
  if crc.crc32c(0, file[..end]) != file.load_le32(end) { fail BadIndex.damaged }
  Packed.open(Source.in_memory(file))
}

fn is_current(start: [u8]) -> Bool {
  start.starts_with(magic) and start.get(magic.size) == version
}

// Checks the whole file, and keeps it open to read from.
pub fn open(path: Path, chunk_size: Size = buffer_size) -> Index {
  require chunk_size >= header_size + trailer_size

  file = io.open(path)
  stat = file.stat()
  if stat.kind != :file or stat.size <= chunk_size { return decode(file.read_all()) }

  // The first piece is the short one, so that the buffer is left with as much of the directory as
  // it can hold. That includes the checksum.
  var window = Window(chunk_size), checksum: u32 = 0, at = 0
  window.read(file, 0, header_size)
  if not is_current(window.bytes(0, header_size)) { return decode(file.read_all()) }
  checked_end = stat.size - checksum_size
  for end in (stat.size - 1) % chunk_size + 1..=stat.size by chunk_size {
    window.read(file, at, end)
    checksum = crc.crc32c(checksum, window.bytes(at, min(end, checked_end)))
    at = end
  }

  if window.bytes(checked_end, stat.size).load_le32(0) != checksum { fail BadIndex.damaged }
  Packed.open(Source.of(file, window))
}
