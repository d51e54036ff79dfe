// The commands that answer a question from an index.
import io
import ../file/bad_index
import ../file/index { Grouping, counts_of }
import ../file/index_file
import ../model/shapes { Count, ShapeId }
import ../queries/numbering
import ../queries/outliers
import ../queries/plans/designs { Designs, asked_about }
import ../queries/plans/plans
import ../queries/route { Step }
import ../queries/scope { Scope }
import ../spec/saved { Saved }
import ./failure { no_answer, unusable }
import ./reports { describe_place, print_outlier, print_plans }

fn parse_path(text: Str) -> List<Step> {
  route.parse(text) else fail unusable("a path has to look like floor:12/apartment:3")
}

pub fn parse_scope(texts: [Text]) -> Scope { Scope.of(texts.map(text => parse_path(text))) }

// Whether the file is one that a fold wrote, and nothing has changed it.
spec fn is_at(saved: Saved, file: Path) -> Bool {
  saved.name == file.display() and saved.book.is_in(saved.file) and io.holds(saved.name, saved.file)
}

pub fn run_count(file: Path, paths: [Text], grouping: Grouping) {
  claim never panics

  scope = parse_scope(paths)
  for (name, count) in counts_at(file, scope, grouping) { Console.print("{name} {count}") }
}

fn counts_at(file: Path, scope: Scope, grouping: Grouping) -> List<(Text, i128)> {
  claim never uses files except [files.read]
  claim every saved: Saved {
    if is_at(saved, file) {
      if scope.is_in(saved.book.model) {
        fails io.Error
          or (succeeds
            and result == counts_of(saved.book.model, scope.shapes(saved.book.model), grouping))
      } else {
        fails io.Error or fails route.NoSuchItem
      }
    }
  }

  var index = index_file.open(file)
  tops = scope.resolve(edit index)
  index.count(tops.map(top => top.shape), grouping)
}

pub fn run_locate(file: Path, number: Int, kind: Str?) {
  claim never panics
  claim never uses files except [files.read]
  claim every saved: Saved {
    if is_at(saved, file) { never fails bad_index.BadIndex }
  }

  claim before Console.print(line) {
    last numbering.locate returned found and line == describe_place(found) and every saved: Saved {
      if is_at(saved, file) { found.is_for(saved.book.model, kind, number) }
    }
  }

  var index = index_file.open(file)
  found = numbering.locate(edit index, kind, number) catch numbering.OutOfRange(range) {
    fail no_answer("there's no {kind else "part"} {number}: the model has {range.count}")
  }

  Console.print(describe_place(found))
}

pub fn run_number(file: Path, path_text: Str, kind: Str?) {
  claim never panics
  claim never uses files except [files.read]
  claim every saved: Saved {
    if is_at(saved, file) { never fails bad_index.BadIndex }
  }

  claim before Console.print(line) {
    last parse_path(text) returned steps and text == path_text and every saved: Saved {
      if is_at(saved, file) {
        saved.book.model.number(steps, numbering.numbered(saved.book.model, kind)) is some(expected)
          and line == signed_decimal(expected)
      }
    }
  }

  path = parse_path(path_text)
  var index = index_file.open(file)
  number = numbering.number_of(edit index, kind, path) catch numbering.NotNumbered(_) {
    fail no_answer(
      if kind is some(wanted) {
        "{path_text} isn't of the kind {wanted}"
      } else {
        "{path_text} is an assembly, so give its kind with --kind"
      }
    )
  }

  Console.print("{number}")
}

pub fn run_outliers(file: Path, kind: Str, limit: Count) {
  var index = index_file.decode(io.read(file))  // This may need records from all over the file.
  if not index.names.has_assembly(kind) {
    fail no_answer("the model has no assembly of the kind {kind}")
  }

  outliers.find(edit index, kind, limit)
    .each((path, finding) => print_outlier(index, path, finding))
}

pub fn run_plans(file: Path, scope: Scope, kind: Str, limit: Count) {
  claim never uses files except [files.read]

  // Rules 7, 8, 9 and 11.
  claim before print_plans(_, _, printed) {
    every saved: Saved {
      if is_at(saved, file) {
        scope.is_in(saved.book.model)
          and plans.are_apart(printed, saved.book.model, limit)
          and plans.have_their_variants(printed, saved.book.model, limit)
          and every shape: ShapeId {
            plans.copies_in(printed, shape) == asked_about(saved.book.model, scope, kind, shape)
          }
      }
    }
  }

  var index = index_file.decode(io.open(file).read_all())  // This may need all the records.
  designs = Designs.find(edit index, scope, kind)
  if designs.in_turn.is_empty() {
    place = match scope.given {
      [[]] => ""
      [path] => " at or under {route.text(path)}"
      else => " at or under any of those paths"
    }

    fail no_answer("the model has no assembly of the kind {kind}{place}")
  }

  sorted = plans.sort(edit index, designs.in_turn, limit)
  print_plans(index, designs, sorted)
}
