// Turns the command line into a Request.
import cli
import system
import ../file/index { Grouping }
import ../model/model
import ../model/shapes { Count }

pub type Request =
  | fold(model: Path?, index: Path)  // With no model, it's on standard input.
  | count(index: Path, paths: List<Text>, Grouping)
  | locate(index: Path, number: Int, kind: Text?)
  | number(index: Path, path: Text, kind: Text?)
  | outliers(index: Path, kind: Text, limit: Count)
  | plans(index: Path, paths: List<Text>, kind: Text, limit: Count)

pub fn read() -> Request fails cli.Error {
  usual_query(Env.args()) else cli.read<Command>("parts").into_request()
}

// The types from here on declare the whole command line, and their comments are its --help.

// Folds a building's repeated assemblies into a small index, and answers questions from that.
type Command =
  // fold a model into an index
  | fold(model: cli.FileOrDash, index: cli.File)
  // count what's under some paths, or in all
  | count(index: cli.File, paths: List<Text>, CountOptions)
  // print the path and position for a number
  | locate(index: cli.File, number: Int, NumberOptions)
  // print the number for a path
  | number(index: cli.File, path: Text, NumberOptions)
  // list assemblies that are a few parts off their siblings
  | outliers(index: cli.File, CompareOptions)
  // sort assemblies into plans and variants
  | plans(index: cli.File, paths: List<Text>, CompareOptions)

data CountOptions {
  grouping: Grouping = :material,  // count parts by material, or parts and assemblies by kind
}

data NumberOptions {
  kind: Kind?,  // number only the parts or assemblies of this kind, instead of all the parts
}

data CompareOptions {
  kind: Kind = "apartment",  // the kind of assembly to compare
  within: Count = 5,         // the most parts by which one may differ
}

type Kind = Text where model.is_name(it), "isn't a name that a model can have"

Command is cli.Cli
CountOptions is cli.Cli { grouping as "--by" }
NumberOptions is cli.Cli { kind as "--kind KIND" }
CompareOptions is cli.Cli { kind as "--kind KIND" }

fn Command.into_request(take self) -> Request {
  match take self {
    :fold(source, index) => :fold(source.path(), index.path())
    :count(index, paths, options) => :count(index.path(), paths, options.grouping)
    :locate(index, number, options) => :locate(index.path(), number, options.kind)
    :number(index, path, options) => :number(index.path(), path, options.kind)
    :outliers(index, options) => :outliers(index.path(), options.kind, options.within)
    :plans(index, paths, options) => :plans(index.path(), paths, options.kind, options.within)
  }
}

// A shortcut for the usual forms of the quick queries, since cli.read would add up to a tenth to
// their time. It returns none for any other form, and so leaves every mistake to cli.read.
fn usual_query(words: [system.Setting]) -> Request? {
  if words.size < 2 { return none }
  has_option = words.size >= 4 and words[words.size - 2].starts_with("--")
  operands = words[1..words.size - 2 * Int(has_option)]
  if not operands.all(word => is_plain(word)) { return none }
  option = if has_option { words[words.size - 2][..] } else { "" }
  value: Str? = if has_option { words[words.size - 1][..] } else { none }
  if value is some(word) and not (is_plain(word) and model.is_name(word)) { return none }

  match (words[0][..], option, operands) {
    ("count", "" | "--by", [file, ..]) => {
      grouping = try Grouping.from_name(value else "material")
      Request.count("{file}", operands[1..].map(path => "{path}"), grouping)
    }
    ("locate", "" | "--kind", [file, digits]) =>
      Request.locate("{file}", try digits.parse_digits(10), value)
    ("number", "" | "--kind", [file, path]) => Request.number("{file}", "{path}", value)
    else => none
  }
}

fn is_plain(word: Str) -> Bool { not word.is_empty() and word[0] != '-' and word.is_ascii() }
