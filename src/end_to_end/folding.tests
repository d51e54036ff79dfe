// Which models `fold` takes, and which it refuses.
import server/scenarios { read_file_bytes, run_command, write_file }
import ../folding/batch
import ../folding/streaming { byte_order_mark }
import ../model/model
import ../testing/helpers { house }
import ./scenes { on_a_machine, prints, refuses, with_house }

test "a model can come from standard input, with CR LF and no last newline" with scenarios {
  with_house(() => {
    input = house.utf8_lossy().trim().replace("\n", "\r\n")
    expect run_command("fold - piped.idx", input: input).exit_code == 0
    expect read_file_bytes("piped.idx") == read_file_bytes("house.idx")
  })
}

test "a model whose lines end with CR alone isn't taken for one long comment" with scenarios {
  with_house(() => {
    input = house.utf8_lossy().replace("\n", "\r")
    expect run_command("fold - house.idx", input: input).exit_code == 2
    expect run_command("number house.idx floor:2/apartment:3/screw:8") == prints("73")
  })
}

test "a model may have a byte-order mark, and lines longer than a read" with scenarios {
  with_house(() => {
    write_file("long.txt", concat(["\u{feff}#", " ".repeat(150_000), "\n", house]))
    expect run_command("fold long.txt long.idx").exit_code == 0
    expect read_file_bytes("long.idx") == read_file_bytes("house.idx")
  })
}

test "a character that can't be seen doesn't turn a door into something else" with scenarios {
  on_a_machine(() => {
    // The first is from joining two files that have byte-order marks, and the rest from pasting.
    hidden = each("\u{feff}", "\u{a0}", "\u{3000}", "\u{200b}")
    input = "door oak 1 at 0 0 0\n{hidden}door oak 1 at 900 0 0\n"
    expect run_command("fold - doors.idx", input: input)
      == refuses(2, "line 2: {model.Mistake.bad_name.message}")
  })
}

test "an export that's empty, or only a header, doesn't replace an index" with scenarios {
  on_a_machine(() => {
    door = "door at 0 0 0 \{\n  leaf oak 1 at 0 0 0\n  hinge steel 3 at 0 0 200\n}\n"
    write_file("door.txt", door)
    write_file("header.txt", "\u{feff}# Tower A, revision 12\r\n\r\n \t\n# floor at 0 0 0 \{")
    expect run_command("fold door.txt door.idx")
      == prints("4 parts in 1 assembly (1 distinct), saved in 84 bytes")
    for source in ["-", "header.txt"] {
      expect run_command("fold {source} door.idx") == refuses(2, "the model is empty")
    }

    expect run_command("count door.idx") == prints("oak 1\nsteel 3")
  })
}

test "an empty model doesn't create an index" with scenarios {
  on_a_machine(() => {
    write_file("blank.txt", "\n")
    expect run_command("fold blank.txt new.idx") == refuses(2, "the model is empty")
    expect run_command("count new.idx") == refuses(2, "\"new.idx\": no such file or folder")
  })
}

// Lines that add nothing to a model.
table Filler         | text: Str {
  nothing            | ""
  blanks             | " \t"
  comment            | "# Tower A"
  commented_part     | "  #slab concrete 1 at 0 0 0"
  commented_assembly | "# floor at 0 0 0 \{ }"
}

// The least that a model can have.
table OnlyItem | text: Str                  | counted: Str {
  slab         | "slab concrete 1 at 0 0 0" | "slab 1"
  floor        | "floor at 0 0 0 \{\n}"     | "floor 1"
}

data SparseModel {
  has_mark: Bool,
  fillers: List<Filler>,
  is_long: Bool,  // A long one is read in batches.
  item: OnlyItem?,
  has_cr_lf: Bool,
}

fn SparseModel.listing(self) -> Text {
  var lines = @fillers.map(filler => "{filler.text}")
  if @item is some(item) { lines.insert(lines.size / 2, item.text) }
  if @is_long { lines.push("#" + " ".repeat(batch.lookahead)) }
  text = (if @has_mark { byte_order_mark } else { "" }) + lines.join("\n")
  if @has_cr_lf { text.replace("\n", "\r\n") } else { text }
}

test "a model replaces the index exactly if it has an item" (sparse: SparseModel) with scenarios {
  with_house(() => {
    saved = read_file_bytes("house.idx")
    write_file("sparse.txt", sparse.listing())
    folded = run_command("fold {each("-", "sparse.txt")} house.idx", input: sparse.listing())
    if sparse.item is some(item) {
      expect folded.exit_code == 0
      expect run_command("count house.idx --by kind") == prints(item.counted)
    } else {
      expect folded == refuses(2, "the model is empty")
      expect read_file_bytes("house.idx") == saved
    }
  })
}

test "any other mistake is reported ahead of a model's being empty" with scenarios {
  with_house(() => {
    expect run_command("fold - cr.idx", input: "# Tower A\rslab concrete 1 at 0 0 0\r")
      == refuses(2, "line 1: a line has to end with LF or CR LF, and not with CR alone")
    expect run_command("fold - house.idx", input: "# Tower A\n}")
      == refuses(2, "line 2: this `}` has no assembly to close")
    expect run_command("fold - house.txt")
      == refuses(2, "the output isn't an index or an empty file, so it's left alone")
  })
}

test "a model of one empty floor isn't empty" with scenarios {
  on_a_machine(() => {
    expect run_command("fold - floor.idx", input: "floor at 0 0 0 \{\n}\n")
      == prints("0 parts in 1 assembly (1 distinct), saved in 50 bytes")
  })
}
