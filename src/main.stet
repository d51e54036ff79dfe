// The command line. This is the only module that writes or prints.
import cli
import io
import system
import unix { Stderr }
import ./bad_index
import ./commands/failure { Failure, no_answer, unusable }
import ./commands/fold_command { run_fold }
import ./commands/output_file
import ./commands/queries {
  parse_scope, run_count, run_locate, run_number, run_outliers, run_plans,
}
import ./fold
import ./index { Grouping }
import ./model
import ./route

// Folds a building's repeated assemblies into a small index, and answers questions from that.
type Command =
  | fold(model: cli.FileOrDash, index: cli.File)  // fold a model into an index
  | count(index: cli.File, paths: List<Text>, Count)  // count what's under some paths, or in all
  | locate(index: cli.File, number: Int, Numbered)  // print the path and position for a number
  | number(index: cli.File, path: Text, Numbered)  // print the number for a path
  | outliers(index: cli.File, Compared)  // list assemblies that are a few parts off their siblings
  | plans(index: cli.File, paths: List<Text>, Compared)  // sort assemblies into plans and variants

data Count {
  grouping: Grouping = :material,  // count parts by material, or parts and assemblies by kind
}

data Numbered {
  kind: Kind?,  // number only the parts or assemblies of this kind, instead of all the parts
}

data Compared {
  kind: Kind = "apartment",  // the kind of assembly to compare
  within: PartCount = 5,     // the most parts by which one may differ
}

type PartCount = Int where it >= 0
type Kind = Text where model.is_name(it), "isn't a name that a model can have"

Command is cli.Cli
Count is cli.Cli { grouping as "--by" }
Numbered is cli.Cli { kind as "--kind KIND" }
Compared is cli.Cli { kind as "--kind KIND" }

fn run(command: Command) {
  match command {
    :fold(source, index) => run_fold(source.path(), index.path())
    :count(index, paths, options) => run_count(index.path(), paths, options.grouping)
    :locate(index, number, options) => run_locate(index.path(), number, options.kind)
    :number(index, path, options) => run_number(index.path(), path, options.kind)
    :outliers(index, options) => run_outliers(index.path(), options.kind, options.within)
    :plans(index, paths, options) =>
      run_plans(index.path(), parse_scope(paths), options.kind, options.within)
  }
}

// Reading a command line in full takes a few percent of a query's time, so the usual forms are
// matched first. This returns false, having done nothing, for any other form.
fn run_usual_query(words: [system.Setting]) -> Bool {
  if words.size < 2 { return false }
  has_option = words.size >= 4 and words[words.size - 2].starts_with("--")
  operands = words[1..words.size - 2 * Int(has_option)]
  if not operands.all(word => is_plain(word)) { return false }
  option = if has_option { words[words.size - 2][..] } else { "" }
  value: Str? = if has_option { words[words.size - 1][..] } else { none }
  if value is some(word) and not (is_plain(word) and model.is_name(word)) { return false }

  match (words[0][..], option, operands) {
    ("count", "" | "--by", [file, ..]) => {
      grouping = Grouping.from_name(value else "material") else return false
      run_count("{file}", operands[1..].map(path => "{path}"), grouping)
    }
    ("locate", "" | "--kind", [file, digits]) =>
      run_locate("{file}", digits.parse_digits(10) else return false, value)
    ("number", "" | "--kind", [file, path]) => run_number("{file}", path, value)
    else => return false
  }

  true
}

fn is_plain(word: Str) -> Bool { not word.is_empty() and word[0] != '-' and word.is_ascii() }

fn main() -> u8 {
  var output: Path? = none
  {
    if run_usual_query(Env.args()) { return 0 }
    command = cli.read<Command>("parts") catch e { return cli.report(e) }
    if command is :fold(_, index) { output = index.path() }
    run(command)
  } catch e {
    known = match e {
      Failure(given) => given
      route.NoSuchItem(missing) => no_answer("the model has no {route.text(missing.path)}")
      fold.BadModel(bad) => unusable("{bad}")
      output_file.Refusal(refusal) => unusable(refusal.message)
      bad_index.BadIndex(bad) => unusable(bad.message)
      io.Error(reason) => unusable("{reason}")
    }

    if output is some(file) and output_file.would_get_messages(file) {
      return exit_silently(known.exit_code)
    }

    return io.report(known.exit_code, "parts: {system.unquoted_line(known.message)}")
  }

  0
}

// A development build reports its last failed write as it exits, unless the program has written to
// standard error. An empty write counts.
fn exit_silently(exit_code: u8) -> u8 {
  _ = Stderr.write([])
  exit_code
}
