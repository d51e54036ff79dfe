// Runs the command that was asked for, and turns a failure into a message and an exit code.
import cli
import io
import system
import unix { Stderr }
import ./commands/command_line { Request }
import ./commands/failure { Failure, no_answer, unusable }
import ./commands/fold_command { run_fold }
import ./commands/output_file
import ./commands/queries {
  parse_scope, run_count, run_locate, run_number, run_outliers, run_plans,
}
import ./file/bad_index
import ./folding/fold
import ./queries/route

// This is pub for the tests in end_to_end/.
pub fn main() -> u8 {
  request = command_line.read() catch e { return cli.report(e) }
  run(request) catch e {
    return report(request, match e {
      Failure(known) => known
      route.NoSuchItem(missing) => no_answer("the model has no {route.text(missing.path)}")
      fold.BadModel(bad) => unusable("{bad}")
      output_file.Refusal(refusal) => unusable(refusal.message)
      bad_index.BadIndex(bad) => unusable(bad.message)
      io.Error(reason) => unusable("{reason}")
    })
  }

  0
}

fn run(request: Request) {
  match request {
    :fold(source, index) => run_fold(source, index)
    :count(index, paths, grouping) => run_count(index, paths, grouping)
    :locate(index, number, kind) => run_locate(index, number, kind)
    :number(index, path, kind) => run_number(index, path, kind)
    :outliers(index, kind, limit) => run_outliers(index, kind, limit)
    :plans(index, paths, kind, limit) => run_plans(index, parse_scope(paths), kind, limit)
  }
}

// Returns the exit code. A fold that fails leaves its output as it was (rule 6), so it says nothing
// if the message would land there.
fn report(request: Request, problem: Failure) -> u8 {
  if request is :fold(_, output) and output_file.would_get_messages(output) {
    // A development build reports its last failed write as it exits, unless the program has written
    // to standard error. An empty write counts.
    _ = Stderr.write([])
    return problem.exit_code
  }

  io.report(problem.exit_code, "parts: {system.unquoted_line(problem.message)}")
}
