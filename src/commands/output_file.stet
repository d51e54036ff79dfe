// Guards the file that a fold is to replace, so that it's either saved whole or left as it was.
//
// Besides a save, a message can change that file, as after `2>> a.idx`. main asks
// `would_get_messages` before it reports a failed fold, and `check` refuses the outputs that the
// runtime might print a message about by itself.
import file_changes { Writer, save_by_writer }
import file_details
import io
import ../file/index_file
import ./descriptors

pub table Refusal | message: Str {
  descriptor      | "the output names an open descriptor, so give the index's own name"
  other_file      | "the output isn't an index or an empty file, so it's left alone"
  standard_output | "the output can't be standard output, which is where the summary goes"
  standard_error  | "the output can't be a link to standard error"
}

pub fn check(output: Path) fails Refusal | io.Error {
  way = descriptors.way_to(output)
  if way.descriptor is not none { fail Refusal.descriptor }
  if not may_replace(output) { fail Refusal.other_file }
  if io.is_same_file(output, "/dev/stdout") { fail Refusal.standard_output }

  // If a save won't follow one of these links, the runtime says so on standard error, and main
  // can't hold that back. So the save mustn't be tried. This refusal's own message is held back.
  is_linked = file_details.metadata(output, false)?.kind == :link or way.has_link_in_proc
  if is_linked and is_standard_error(output) { fail Refusal.standard_error }
}

// Only an index or an empty file may be replaced, so a slip in the arguments can't cost a model.
fn may_replace(output: Path) -> Bool {
  // A device, such as a disk, can't be replaced whole.
  claim if succeeds and result {
    last io.stat(path) returned found and path == output and (found is none or found?.kind == :file)
  }

  stat = io.stat(output) else return true
  if stat.kind != :file { return false }
  if stat.size == 0 { return true }
  io.open(output).read_exact(0, index_file.header_size) is some(start)
    and index_file.has_header(start)
}

// Whether a message on standard error would land in the file that was meant as the output. A name
// such as /dev/fd/7/ can't be looked up, but still means the file behind its descriptor.
pub fn would_get_messages(output: Path) -> Bool {
  if is_standard_error(output) { return true }
  way = descriptors.way_to(output) catch _ { return false }  // `check` has refused it for that.
  way.descriptor is some(descriptor) and is_standard_error(descriptor)
}

// Whether a message would be written into this file. A terminal or a pipe only passes it on, and a
// name that can't be looked up leads to no file.
fn is_standard_error(file: Path) -> Bool {
  (io.stat(file)?.kind is some(:file | :block_device)
      and io.is_same_file(file, "/dev/stderr")) catch _ {
    false
  }
}

// io.save would write straight into a file whose path is in /dev or /sys, and could leave a part.
// This call refuses those, as io.save_with does, and a claim can see what's added to its Writer.
pub fn save(output: Path, bytes: [u8]) {
  claim never uses files except [save_by_writer, Writer.add]
  claim save_by_writer.calls.size == 1 and succeeds == (save_by_writer returned _)
  claim before save_by_writer(path, _, _) { path == output }

  // The new file has these bytes, once, and nothing else.
  claim before Writer.add(_, added) { added == bytes }
  claim Writer.add.calls.size <= 1
  claim if succeeds { Writer.add returned _ }

  save_by_writer(output, writer => writer.add(bytes))
}
