// The command line. This is the only module that reads, writes or prints.
import cli
import io
import system
import ./fold { Folder }
import ./index { Index }
import ./index_file

// Folds a building's repeated assemblies into a small index, and answers questions from that.
type Command =
  | fold(model: cli.FileOrDash, index: cli.File)  // fold a model into an index

Command is cli.Cli

// A question with no answer exits with 1, and a file that can't be used with 2.
data Failure { exit_code: u8, message: Text }

fn unusable(message: Str) -> Failure { Failure { exit_code: 2, message } }

fn fold_model(model: Path?) -> Index {
  var folder = Folder()
  io.reader_or_stdin(model).each_line(line => folder.add_line(line))
  Index.of(folder.finish())
}

fn run_fold(model: Path?, output: Path) {
  if model is some(input) and io.is_same_file(input, output) {
    fail unusable("the index would overwrite the model")
  }

  index = fold_model(model) catch fold.BadModel(bad) { fail unusable("{bad}") }
  file = index_file.encode(index)
  io.save(output, file)

  summary = index.summary()
  parts = summary.parts.with_noun("part")
  assemblies = summary.assemblies.with_noun("assembly", "assemblies")
  distinct = summary.distinct_assemblies.with_commas()
  Console.print(
    "{parts} in {assemblies} ({distinct} distinct), saved in {file.size.with_noun("byte")}"
  )
}

fn run(command: Command) {
  match command {
    :fold(model, index) => run_fold(model.path(), index.path())
  }
}

fn main() -> u8 {
  command = cli.read<Command>("parts") catch e { return cli.report(e) }
  run(command) catch e {
    failure = match e {
      Failure(known) => known
      io.Error(reason) => unusable("{reason}")
    }

    return io.report(failure.exit_code, "parts: {system.unquoted_line(failure.message)}")
  }

  0
}
