// Ways for tests to get an index.
import ./fold { Folder }
import ./index { Index }
import ./shapes { Folded }

pub fn fold_text(text: Str) -> Folded {
  var folder = Folder()
  for line in text.lines() { folder.add_line(line) }
  folder.finish()
}

pub fn index_of(text: Str) -> Index { Index.of(fold_text(text)) }
