// The command line. This is the only module that writes or prints.
import cli
import io
import system
import unix { Stderr }
import ./bad_index
import ./canonical { Encoded }
import ./commands/output_file
import ./designs { Designs, asked_about }
import ./difference { Parts }
import ./fold { Folder }
import ./holders { Held }
import ./index { Grouping, Index, Summary, counts_of }
import ./index_file
import ./model
import ./numbering
import ./outliers
import ./plans
import ./route { Step }
import ./scope { Scope }
import ./shapes { ShapeId }
import ./spec/saved { Saved }

// Folds a building's repeated assemblies into a small index, and answers questions from that.
type Command =
  | fold(model: cli.FileOrDash, index: cli.File)  // fold a model into an index
  | count(index: cli.File, paths: List<Text>, Count)  // count what's under some paths, or in all
  | locate(index: cli.File, number: Int, Numbered)  // print the path and position for a number
  | number(index: cli.File, path: Text, Numbered)  // print the number for a path
  | outliers(index: cli.File, Compared)  // list assemblies that are a few parts off their siblings
  | plans(index: cli.File, paths: List<Text>, Compared)  // sort assemblies into plans and variants

data Count {
  grouping: Grouping = :material,  // count parts by material, or parts and assemblies by kind
}

data Numbered {
  kind: Kind?,  // number only the parts or assemblies of this kind, instead of all the parts
}

data Compared {
  kind: Kind = "apartment",  // the kind of assembly to compare
  within: PartCount = 5,     // the most parts by which one may differ
}

type PartCount = Int where it >= 0
type Kind = Text where model.is_name(it), "isn't a name that a model can have"

Command is cli.Cli
Count is cli.Cli { grouping as "--by" }
Numbered is cli.Cli { kind as "--kind KIND" }
Compared is cli.Cli { kind as "--kind KIND" }

// A question with no answer exits with 1, and a file or an argument that can't be used with 2.
data Failure { exit_code: u8, message: Text }

fn no_answer(message: Str) -> Failure { Failure { exit_code: 1, message } }
fn unusable(message: Str) -> Failure { Failure { exit_code: 2, message } }

const byte_order_mark = "\u{feff}"

spec fn mark_size(text: [u8]) -> Int {
  if byte_order_mark.bytes.is_prefix_of(text) { byte_order_mark.size } else { 0 }
}

fn fold_model(edit input: io.Reader) -> Encoded fails fold.BadModel | io.Error {
  proved require input.position() == 0 and input.end == system.no_limit
  claim never uses files except [files.read]

  // The file holds the model that a plain reading of the text gives, so that has no mistake.
  claim if succeeds { result.lineage.ends_in(result.file) }
  claim every text: List<u8> {
    if succeeds and io.holds(input.name, text) {
      result.lineage.starts_from(text[mark_size(text)..])
    }
  }

  var folder = Folder(), wanted = 1
  _ = input.fill(byte_order_mark.size)
  if input.buffered().starts_with(byte_order_mark) { input.skip(byte_order_mark.size) }
  spec start = input.position()
  prove every text: List<u8> {
    if io.holds(input.name, text) { start == mark_size(text) }
  }

  while input.fill(wanted) >= wanted {
    invariant input.name == old input.name
      and input.end == system.no_limit
      and start <= input.position()
      and wanted > 0
    invariant every text: List<u8> {
      if io.holds(input.name, text) {
        start == mark_size(text)
          and input.position() <= text.size
          and folder.has_read(text[start..input.position()])
      }
    }

    spec (earlier, at) = (folder, input.position())
    used = folder.add_text(input.buffered())
    prove every text: List<u8> {
      if io.holds(input.name, text) { folder.has_read(text[start..at + used]) }
    } by {
      prove text[start..at + used] == text[start..at] + input.buffered()[..used]
      fold.reads_more(earlier, folder, text[start..at], input.buffered()[..used])
    }

    input.skip(used)

    // Doubling keeps a very long line from being searched again for each piece of it.
    wanted = if used == 0 { 2 * input.buffered().size } else { input.buffered().size + 1 }
  }

  encoded = folder.finish_with(input.buffered())
  prove every text: List<u8> {
    if io.holds(input.name, text) { encoded.lineage.starts_from(text[start..]) }
  } by {
    prove text[start..] == text[start..input.position()] + input.buffered()
  }

  encoded
}

fn run_fold(source: Path?, output: Path) {
  // The only change to any file is one save of a finished index, over a file that may be replaced.
  claim never uses files except [files.read, output_file.save]
  claim output_file.save.calls.size <= 1
  claim before output_file.save(path, bytes) {
    path == output
      and output_file.may_replace(output: output) returned true
      and last fold_model returned encoded
      and bytes == encoded.file
  }

  // Reading may take any length of time, so what was seen of the output before that doesn't count.
  claim before output_file.save(path, _) {
    after fold_model returned _ { last output_file.may_replace(output: path) returned true }
  }

  // Whatever is saved has a part or an assembly in it.
  claim before output_file.save(_, bytes) {
    every saved: Saved {
      if saved.file == bytes and saved.book.is_in(bytes) and io.holds(saved.name, bytes) {
        saved.book.model.inside(saved.book.model.root(), :everything) > 0
      }
    }
  }

  // A fold succeeds exactly if its save does. Output that's lost by any other way of printing would
  // change the exit code, whatever this returned.
  claim succeeds == (output_file.save returned _)
  claim never uses Console except [io.write_stdout]

  output_file.check(output)  // This one only saves the wait.
  var input = io.reader_or_stdin(source)
  Encoded { file, .. } = fold_model(edit input)
  var index = index_file.decode(file)
  summary = index.summary()
  prove every saved: Saved {
    if saved.file == file and saved.book.is_in(file) and io.holds(saved.name, file) {
      summary.parts + summary.assemblies
        == saved.book.model.inside(saved.book.model.root(), :everything)
    }
  }

  output_file.check(output)
  if summary.parts + summary.assemblies == 0 { fail unusable("the model is empty") }
  output_file.save(output, file)
  print_summary(summary, file.size)
}

// The index is saved by now, so nothing here may fail.
fn print_summary(summary: Summary, file_size: Size) {
  claim never panics

  parts = summary.parts.with_noun("part")
  assemblies = summary.assemblies.with_noun("assembly", "assemblies")
  distinct = summary.distinct_assemblies.with_commas()
  size = file_size.with_noun("byte")
  io.write_stdout("{parts} in {assemblies} ({distinct} distinct), saved in {size}\n") catch _ {
    // The index is a new file, so it can't be where this goes.
    io.print_error("parts: the index is saved, but its summary couldn't be printed")
  }
}

fn parse_path(text: Str) -> List<Step> {
  route.parse(text) else fail unusable("a path has to look like floor:12/apartment:3")
}

fn parse_scope(texts: [Text]) -> Scope { Scope.of(texts.map(text => parse_path(text))) }

// Whether the file is one that a fold wrote, and nothing has changed it.
spec fn is_at(saved: Saved, file: Path) -> Bool {
  saved.name == file.display() and saved.book.is_in(saved.file) and io.holds(saved.name, saved.file)
}

fn run_count(file: Path, paths: [Text], grouping: Grouping) {
  claim never panics

  scope = parse_scope(paths)
  for (name, count) in counts_at(file, scope, grouping) { Console.print("{name} {count}") }
}

fn counts_at(file: Path, scope: Scope, grouping: Grouping) -> List<(Text, i128)> {
  claim never uses files except [files.read]
  claim every saved: Saved {
    if is_at(saved, file) {
      if scope.is_in(saved.book.model) {
        fails io.Error
          or (succeeds
            and result == counts_of(saved.book.model, scope.shapes(saved.book.model), grouping))
      } else {
        fails io.Error or fails route.NoSuchItem
      }
    }
  }

  var index = index_file.open(file)
  tops = scope.resolve(edit index)
  index.count(tops.map(top => top.shape), grouping)
}

fn run_locate(file: Path, number: Int, kind: Str?) {
  claim never panics
  claim never uses files except [files.read]
  claim every saved: Saved {
    if is_at(saved, file) { never fails bad_index.BadIndex }
  }

  claim before Console.print(line) {
    last numbering.locate returned found and line == describe_place(found) and every saved: Saved {
      if is_at(saved, file) { found.is_for(saved.book.model, kind, number) }
    }
  }

  var index = index_file.open(file)
  found = numbering.locate(edit index, kind, number) catch numbering.OutOfRange(range) {
    fail no_answer("there's no {kind else "part"} {number}: the model has {range.count}")
  }

  Console.print(describe_place(found))
}

fn describe_place(found: numbering.Located) -> Text {
  "{route.text(found.path)} at {found.position}"
}

fn run_number(file: Path, path_text: Str, kind: Str?) {
  claim never panics
  claim never uses files except [files.read]
  claim every saved: Saved {
    if is_at(saved, file) { never fails bad_index.BadIndex }
  }

  claim before Console.print(line) {
    last parse_path(text) returned steps and text == path_text and every saved: Saved {
      if is_at(saved, file) {
        saved.book.model.number(steps, numbering.numbered(saved.book.model, kind)) is some(expected)
          and line == signed_decimal(expected)
      }
    }
  }

  path = parse_path(path_text)
  var index = index_file.open(file)
  number = numbering.number_of(edit index, kind, path) catch numbering.NotNumbered(_) {
    fail no_answer(
      if kind is some(wanted) {
        "{path_text} isn't of the kind {wanted}"
      } else {
        "{path_text} is an assembly, so give its kind with --kind"
      }
    )
  }

  Console.print("{number}")
}

fn run_outliers(file: Path, options: Compared) {
  var index = index_file.decode(io.read(file))  // This may need records from all over the file.
  if not index.names.has_assembly(options.kind) {
    fail no_answer("the model has no assembly of the kind {options.kind}")
  }

  outliers.find(edit index, options.kind, options.within).each((path, finding) => {
    amount = describe_amount(finding.difference.size())
    usual =
      "{route.text([finding.usual])} ({finding.usual_count} of {finding.sibling_count} siblings)"
    Console.print("{route.text(path)} differs {amount} from {usual}")
    for parts in finding.difference.missing { Console.print("  - {describe(index, parts)}") }
    for parts in finding.difference.extra { Console.print("  + {describe(index, parts)}") }
  })
}

fn run_plans(file: Path, scope: Scope, options: Compared) {
  claim never uses files except [files.read]

  // Rules 7, 8, 9 and 11.
  claim before print_plans(_, _, printed) {
    every saved: Saved {
      if is_at(saved, file) {
        scope.is_in(saved.book.model)
          and plans.are_apart(printed, saved.book.model, options.within)
          and plans.have_their_variants(printed, saved.book.model, options.within)
          and every shape: ShapeId {
            plans.copies_in(printed, shape)
              == asked_about(saved.book.model, scope, options.kind, shape)
          }
      }
    }
  }

  var index = index_file.decode(io.open(file).read_all())  // This may need all the records.
  designs = Designs.find(edit index, scope, options.kind)
  if designs.in_turn.is_empty() {
    place = match scope.given {
      [[]] => ""
      [path] => " at or under {route.text(path)}"
      else => " at or under any of those paths"
    }

    fail no_answer("the model has no assembly of the kind {options.kind}{place}")
  }

  sorted = plans.sort(edit index, designs.in_turn, options.within)
  print_plans(index, designs, sorted)
}

fn print_plans(index: Index, designs: Designs, sorted: [plans.Plan]) {
  variants = sorted.flat_map(plan => plan.variants.map(variant => variant.design.shape))
  copies = designs.locate(variants)
  for at, plan in sorted {
    first = route.text(copies.path(index, plan.design.shape, 0))
    Console.print("plan {at + 1}: {plan.design.copies.with_noun("copy", "copies")}, first {first}")
    for variant in plan.variants {
      count = variant.design.copies.with_noun("copy", "copies")
      Console.print("  variant: {count}, differs {describe_amount(variant.size)}")
      for nth in 0..variant.design.copies {
        Console.print("    {route.text(copies.path(index, variant.design.shape, nth))}")
      }

      for held in variant.missing { Console.print("    - {describe_held(index, held)}") }
      for held in variant.extra { Console.print("    + {describe_held(index, held)}") }
    }
  }

  total = designs.total.with_noun("assembly", "assemblies")
  Console.print("{total}: {sorted.size.with_noun("plan")}, {variants.size.with_noun("variant")}")
}

fn describe_amount(size: Int) -> Text {
  if size == 0 { "only in its grouping" } else { "by {size.with_noun("part")}" }
}

fn describe_held(index: Index, held: Held) -> Text {
  line = describe(index, held.parts)
  if held.holder.is_empty() { line } else { "{line} in {route.text(held.holder)}" }
}

// Writes the parts as a line of a model.
fn describe(index: Index, parts: Parts) -> Text {
  label = index.names.label(index.label_id(parts.part))
  material = label.material else panic("a difference only lists parts")
  "{label.kind} {material} {parts.count} at {parts.position}"
}

fn run(command: Command) {
  match command {
    :fold(source, index) => run_fold(source.path(), index.path())
    :count(index, paths, options) => run_count(index.path(), paths, options.grouping)
    :locate(index, number, options) => run_locate(index.path(), number, options.kind)
    :number(index, path, options) => run_number(index.path(), path, options.kind)
    :outliers(index, options) => run_outliers(index.path(), options)
    :plans(index, paths, options) => run_plans(index.path(), parse_scope(paths), options)
  }
}

// Reading a command line in full takes a few percent of a query's time, so the usual forms are
// matched first. This returns false, having done nothing, for any other form.
fn run_usual_query(words: [system.Setting]) -> Bool {
  if words.size < 2 { return false }
  has_option = words.size >= 4 and words[words.size - 2].starts_with("--")
  operands = words[1..words.size - 2 * Int(has_option)]
  if not operands.all(word => is_plain(word)) { return false }
  option = if has_option { words[words.size - 2][..] } else { "" }
  value: Str? = if has_option { words[words.size - 1][..] } else { none }
  if value is some(word) and not (is_plain(word) and model.is_name(word)) { return false }

  match (words[0][..], option, operands) {
    ("count", "" | "--by", [file, ..]) => {
      grouping = Grouping.from_name(value else "material") else return false
      run_count("{file}", operands[1..].map(path => "{path}"), grouping)
    }
    ("locate", "" | "--kind", [file, digits]) =>
      run_locate("{file}", digits.parse_digits(10) else return false, value)
    ("number", "" | "--kind", [file, path]) => run_number("{file}", path, value)
    else => return false
  }

  true
}

fn is_plain(word: Str) -> Bool { not word.is_empty() and word[0] != '-' and word.is_ascii() }

fn main() -> u8 {
  var output: Path? = none
  {
    if run_usual_query(Env.args()) { return 0 }
    command = cli.read<Command>("parts") catch e { return cli.report(e) }
    if command is :fold(_, index) { output = index.path() }
    run(command)
  } catch e {
    failure = match e {
      Failure(known) => known
      route.NoSuchItem(missing) => no_answer("the model has no {route.text(missing.path)}")
      fold.BadModel(bad) => unusable("{bad}")
      output_file.Refusal(refusal) => unusable(refusal.message)
      bad_index.BadIndex(bad) => unusable(bad.message)
      io.Error(reason) => unusable("{reason}")
    }

    if output is some(file) and output_file.would_get_messages(file) {
      return exit_silently(failure.exit_code)
    }

    return io.report(failure.exit_code, "parts: {system.unquoted_line(failure.message)}")
  }

  0
}

// A development build reports its last failed write as it exits, unless the program has written to
// standard error. An empty write counts.
fn exit_silently(exit_code: u8) -> u8 {
  _ = Stderr.write([])
  exit_code
}
