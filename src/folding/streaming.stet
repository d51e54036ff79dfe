// Feeds a model to a Folder a piece at a time, so that its text is never all in memory.
import io
import system
import ./canonical { Encoded }
import ./fold { Folder }

pub const byte_order_mark = "\u{feff}"

spec fn mark_size(text: [u8]) -> Int {
  if byte_order_mark.bytes.is_prefix_of(text) { byte_order_mark.size } else { 0 }
}

pub fn fold_model(edit input: io.Reader) -> Encoded fails fold.BadModel | io.Error {
  proved require input.position() == 0 and input.end == system.no_limit
  claim never uses files except [files.read]

  // The file holds the model that a plain reading of the text gives, so that has no mistake.
  claim if succeeds { result.lineage.ends_in(result.file) }
  claim every text: List<u8> {
    if succeeds and io.holds(input.name, text) {
      result.lineage.starts_from(text[mark_size(text)..])
    }
  }

  var folder = Folder(), wanted = 1
  _ = input.fill(byte_order_mark.size)
  if input.buffered().starts_with(byte_order_mark) { input.skip(byte_order_mark.size) }
  spec start = input.position()
  prove every text: List<u8> {
    if io.holds(input.name, text) { start == mark_size(text) }
  }

  while input.fill(wanted) >= wanted {
    invariant input.name == old input.name
      and input.end == system.no_limit
      and start <= input.position()
      and wanted > 0
    invariant every text: List<u8> {
      if io.holds(input.name, text) {
        start == mark_size(text)
          and input.position() <= text.size
          and folder.has_read(text[start..input.position()])
      }
    }

    spec (earlier, at) = (folder, input.position())
    used = folder.add_text(input.buffered())
    prove every text: List<u8> {
      if io.holds(input.name, text) { folder.has_read(text[start..at + used]) }
    } by {
      prove text[start..at + used] == text[start..at] + input.buffered()[..used]
      fold.reads_more(earlier, folder, text[start..at], input.buffered()[..used])
    }

    input.skip(used)

    // Doubling keeps a very long line from being searched again for each piece of it.
    wanted = if used == 0 { 2 * input.buffered().size } else { input.buffered().size + 1 }
  }

  encoded = folder.finish_with(input.buffered())
  prove every text: List<u8> {
    if io.holds(input.name, text) { encoded.lineage.starts_from(text[start..]) }
  } by {
    prove text[start..] == text[start..input.position()] + input.buffered()
  }

  encoded
}
