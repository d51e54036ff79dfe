// The command line. This is the only module that writes or prints.
import cli
import io
import system
import unix { Stderr }
import ./bad_index
import ./commands/failure { Failure, no_answer, unusable }
import ./commands/fold_command { run_fold }
import ./commands/output_file
import ./designs { Designs, asked_about }
import ./difference { Parts }
import ./fold
import ./holders { Held }
import ./index { Grouping, Index, counts_of }
import ./index_file
import ./model
import ./numbering
import ./outliers
import ./plans
import ./route { Step }
import ./scope { Scope }
import ./shapes { ShapeId }
import ./spec/saved { Saved }

// Folds a building's repeated assemblies into a small index, and answers questions from that.
type Command =
  | fold(model: cli.FileOrDash, index: cli.File)  // fold a model into an index
  | count(index: cli.File, paths: List<Text>, Count)  // count what's under some paths, or in all
  | locate(index: cli.File, number: Int, Numbered)  // print the path and position for a number
  | number(index: cli.File, path: Text, Numbered)  // print the number for a path
  | outliers(index: cli.File, Compared)  // list assemblies that are a few parts off their siblings
  | plans(index: cli.File, paths: List<Text>, Compared)  // sort assemblies into plans and variants

data Count {
  grouping: Grouping = :material,  // count parts by material, or parts and assemblies by kind
}

data Numbered {
  kind: Kind?,  // number only the parts or assemblies of this kind, instead of all the parts
}

data Compared {
  kind: Kind = "apartment",  // the kind of assembly to compare
  within: PartCount = 5,     // the most parts by which one may differ
}

type PartCount = Int where it >= 0
type Kind = Text where model.is_name(it), "isn't a name that a model can have"

Command is cli.Cli
Count is cli.Cli { grouping as "--by" }
Numbered is cli.Cli { kind as "--kind KIND" }
Compared is cli.Cli { kind as "--kind KIND" }

fn parse_path(text: Str) -> List<Step> {
  route.parse(text) else fail unusable("a path has to look like floor:12/apartment:3")
}

fn parse_scope(texts: [Text]) -> Scope { Scope.of(texts.map(text => parse_path(text))) }

// Whether the file is one that a fold wrote, and nothing has changed it.
spec fn is_at(saved: Saved, file: Path) -> Bool {
  saved.name == file.display() and saved.book.is_in(saved.file) and io.holds(saved.name, saved.file)
}

fn run_count(file: Path, paths: [Text], grouping: Grouping) {
  claim never panics

  scope = parse_scope(paths)
  for (name, count) in counts_at(file, scope, grouping) { Console.print("{name} {count}") }
}

fn counts_at(file: Path, scope: Scope, grouping: Grouping) -> List<(Text, i128)> {
  claim never uses files except [files.read]
  claim every saved: Saved {
    if is_at(saved, file) {
      if scope.is_in(saved.book.model) {
        fails io.Error
          or (succeeds
            and result == counts_of(saved.book.model, scope.shapes(saved.book.model), grouping))
      } else {
        fails io.Error or fails route.NoSuchItem
      }
    }
  }

  var index = index_file.open(file)
  tops = scope.resolve(edit index)
  index.count(tops.map(top => top.shape), grouping)
}

fn run_locate(file: Path, number: Int, kind: Str?) {
  claim never panics
  claim never uses files except [files.read]
  claim every saved: Saved {
    if is_at(saved, file) { never fails bad_index.BadIndex }
  }

  claim before Console.print(line) {
    last numbering.locate returned found and line == describe_place(found) and every saved: Saved {
      if is_at(saved, file) { found.is_for(saved.book.model, kind, number) }
    }
  }

  var index = index_file.open(file)
  found = numbering.locate(edit index, kind, number) catch numbering.OutOfRange(range) {
    fail no_answer("there's no {kind else "part"} {number}: the model has {range.count}")
  }

  Console.print(describe_place(found))
}

fn describe_place(found: numbering.Located) -> Text {
  "{route.text(found.path)} at {found.position}"
}

fn run_number(file: Path, path_text: Str, kind: Str?) {
  claim never panics
  claim never uses files except [files.read]
  claim every saved: Saved {
    if is_at(saved, file) { never fails bad_index.BadIndex }
  }

  claim before Console.print(line) {
    last parse_path(text) returned steps and text == path_text and every saved: Saved {
      if is_at(saved, file) {
        saved.book.model.number(steps, numbering.numbered(saved.book.model, kind)) is some(expected)
          and line == signed_decimal(expected)
      }
    }
  }

  path = parse_path(path_text)
  var index = index_file.open(file)
  number = numbering.number_of(edit index, kind, path) catch numbering.NotNumbered(_) {
    fail no_answer(
      if kind is some(wanted) {
        "{path_text} isn't of the kind {wanted}"
      } else {
        "{path_text} is an assembly, so give its kind with --kind"
      }
    )
  }

  Console.print("{number}")
}

fn run_outliers(file: Path, options: Compared) {
  var index = index_file.decode(io.read(file))  // This may need records from all over the file.
  if not index.names.has_assembly(options.kind) {
    fail no_answer("the model has no assembly of the kind {options.kind}")
  }

  outliers.find(edit index, options.kind, options.within).each((path, finding) => {
    amount = describe_amount(finding.difference.size())
    usual =
      "{route.text([finding.usual])} ({finding.usual_count} of {finding.sibling_count} siblings)"
    Console.print("{route.text(path)} differs {amount} from {usual}")
    for parts in finding.difference.missing { Console.print("  - {describe(index, parts)}") }
    for parts in finding.difference.extra { Console.print("  + {describe(index, parts)}") }
  })
}

fn run_plans(file: Path, scope: Scope, options: Compared) {
  claim never uses files except [files.read]

  // Rules 7, 8, 9 and 11.
  claim before print_plans(_, _, printed) {
    every saved: Saved {
      if is_at(saved, file) {
        scope.is_in(saved.book.model)
          and plans.are_apart(printed, saved.book.model, options.within)
          and plans.have_their_variants(printed, saved.book.model, options.within)
          and every shape: ShapeId {
            plans.copies_in(printed, shape)
              == asked_about(saved.book.model, scope, options.kind, shape)
          }
      }
    }
  }

  var index = index_file.decode(io.open(file).read_all())  // This may need all the records.
  designs = Designs.find(edit index, scope, options.kind)
  if designs.in_turn.is_empty() {
    place = match scope.given {
      [[]] => ""
      [path] => " at or under {route.text(path)}"
      else => " at or under any of those paths"
    }

    fail no_answer("the model has no assembly of the kind {options.kind}{place}")
  }

  sorted = plans.sort(edit index, designs.in_turn, options.within)
  print_plans(index, designs, sorted)
}

fn print_plans(index: Index, designs: Designs, sorted: [plans.Plan]) {
  variants = sorted.flat_map(plan => plan.variants.map(variant => variant.design.shape))
  copies = designs.locate(variants)
  for at, plan in sorted {
    first = route.text(copies.path(index, plan.design.shape, 0))
    Console.print("plan {at + 1}: {plan.design.copies.with_noun("copy", "copies")}, first {first}")
    for variant in plan.variants {
      count = variant.design.copies.with_noun("copy", "copies")
      Console.print("  variant: {count}, differs {describe_amount(variant.size)}")
      for nth in 0..variant.design.copies {
        Console.print("    {route.text(copies.path(index, variant.design.shape, nth))}")
      }

      for held in variant.missing { Console.print("    - {describe_held(index, held)}") }
      for held in variant.extra { Console.print("    + {describe_held(index, held)}") }
    }
  }

  total = designs.total.with_noun("assembly", "assemblies")
  Console.print("{total}: {sorted.size.with_noun("plan")}, {variants.size.with_noun("variant")}")
}

fn describe_amount(size: Int) -> Text {
  if size == 0 { "only in its grouping" } else { "by {size.with_noun("part")}" }
}

fn describe_held(index: Index, held: Held) -> Text {
  line = describe(index, held.parts)
  if held.holder.is_empty() { line } else { "{line} in {route.text(held.holder)}" }
}

// Writes the parts as a line of a model.
fn describe(index: Index, parts: Parts) -> Text {
  label = index.names.label(index.label_id(parts.part))
  material = label.material else panic("a difference only lists parts")
  "{label.kind} {material} {parts.count} at {parts.position}"
}

fn run(command: Command) {
  match command {
    :fold(source, index) => run_fold(source.path(), index.path())
    :count(index, paths, options) => run_count(index.path(), paths, options.grouping)
    :locate(index, number, options) => run_locate(index.path(), number, options.kind)
    :number(index, path, options) => run_number(index.path(), path, options.kind)
    :outliers(index, options) => run_outliers(index.path(), options)
    :plans(index, paths, options) => run_plans(index.path(), parse_scope(paths), options)
  }
}

// Reading a command line in full takes a few percent of a query's time, so the usual forms are
// matched first. This returns false, having done nothing, for any other form.
fn run_usual_query(words: [system.Setting]) -> Bool {
  if words.size < 2 { return false }
  has_option = words.size >= 4 and words[words.size - 2].starts_with("--")
  operands = words[1..words.size - 2 * Int(has_option)]
  if not operands.all(word => is_plain(word)) { return false }
  option = if has_option { words[words.size - 2][..] } else { "" }
  value: Str? = if has_option { words[words.size - 1][..] } else { none }
  if value is some(word) and not (is_plain(word) and model.is_name(word)) { return false }

  match (words[0][..], option, operands) {
    ("count", "" | "--by", [file, ..]) => {
      grouping = Grouping.from_name(value else "material") else return false
      run_count("{file}", operands[1..].map(path => "{path}"), grouping)
    }
    ("locate", "" | "--kind", [file, digits]) =>
      run_locate("{file}", digits.parse_digits(10) else return false, value)
    ("number", "" | "--kind", [file, path]) => run_number("{file}", path, value)
    else => return false
  }

  true
}

fn is_plain(word: Str) -> Bool { not word.is_empty() and word[0] != '-' and word.is_ascii() }

fn main() -> u8 {
  var output: Path? = none
  {
    if run_usual_query(Env.args()) { return 0 }
    command = cli.read<Command>("parts") catch e { return cli.report(e) }
    if command is :fold(_, index) { output = index.path() }
    run(command)
  } catch e {
    known = match e {
      Failure(given) => given
      route.NoSuchItem(missing) => no_answer("the model has no {route.text(missing.path)}")
      fold.BadModel(bad) => unusable("{bad}")
      output_file.Refusal(refusal) => unusable(refusal.message)
      bad_index.BadIndex(bad) => unusable(bad.message)
      io.Error(reason) => unusable("{reason}")
    }

    if output is some(file) and output_file.would_get_messages(file) {
      return exit_silently(known.exit_code)
    }

    return io.report(known.exit_code, "parts: {system.unquoted_line(known.message)}")
  }

  0
}

// A development build reports its last failed write as it exits, unless the program has written to
// standard error. An empty write counts.
fn exit_silently(exit_code: u8) -> u8 {
  _ = Stderr.write([])
  exit_code
}
