// The `fold` command, which is the only one that changes a file.
import io
import ../file/index { Summary }
import ../file/index_file
import ../folding/canonical { Encoded }
import ../folding/streaming { fold_model }
import ../spec/saved { Saved }
import ./failure { unusable }
import ./output_file

pub fn run_fold(source: Path?, output: Path) {
  // The only change to any file is one save of a finished index, over a file that may be replaced.
  claim never uses files except [files.read, output_file.save]
  claim output_file.save.calls.size <= 1
  claim before output_file.save(path, bytes) {
    path == output
      and output_file.may_replace(output: output) returned true
      and last fold_model returned encoded
      and bytes == encoded.file
  }

  // Reading may take any length of time, so what was seen of the output before that doesn't count.
  claim before output_file.save(path, _) {
    after fold_model returned _ { last output_file.may_replace(output: path) returned true }
  }

  // Whatever is saved has a part or an assembly in it.
  claim before output_file.save(_, bytes) {
    every saved: Saved {
      if saved.file == bytes and saved.book.is_in(bytes) and io.holds(saved.name, bytes) {
        saved.book.model.inside(saved.book.model.root(), :everything) > 0
      }
    }
  }

  // A fold succeeds exactly if its save does. Output that's lost by any other way of printing would
  // change the exit code, whatever this returned.
  claim succeeds == (output_file.save returned _)
  claim never uses Console except [io.write_stdout]

  output_file.check(output)  // This one only saves the wait.
  var input = io.reader_or_stdin(source)
  Encoded { file, .. } = fold_model(edit input)
  var index = index_file.decode(file)
  summary = index.summary()
  prove every saved: Saved {
    if saved.file == file and saved.book.is_in(file) and io.holds(saved.name, file) {
      summary.parts + summary.assemblies
        == saved.book.model.inside(saved.book.model.root(), :everything)
    }
  }

  output_file.check(output)
  if summary.parts + summary.assemblies == 0 { fail unusable("the model is empty") }
  output_file.save(output, file)
  print_summary(summary, file.size)
}

// The index is saved by now, so nothing here may fail.
fn print_summary(summary: Summary, file_size: Size) {
  claim never panics

  parts = summary.parts.with_noun("part")
  assemblies = summary.assemblies.with_noun("assembly", "assemblies")
  distinct = summary.distinct_assemblies.with_commas()
  size = file_size.with_noun("byte")
  io.write_stdout("{parts} in {assemblies} ({distinct} distinct), saved in {size}\n") catch _ {
    // The index is a new file, so it can't be where this goes.
    io.print_error("parts: the index is saved, but its summary couldn't be printed")
  }
}
