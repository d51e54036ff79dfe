// The order in which siblings are numbered.
import codec
import server/scenarios { run_command, write_file }
import ./scenes { assembly, at_origin, on_a_machine, prints, refuses }

// The upper floor is listed first, and its second apartment is its first, listed another way.
const block = """
  floor at 0 0 3000 \{
    apartment at 16000 0 0 \{
      door at 1000 0 0 \{
        leaf oak 1 at 0 0 0
        hinge steel 1 at 0 0 200
        hinge steel 1 at 0 0 1800
      }
      tile clay 4 at 300 300 0
    }
    apartment at 0 0 0 \{
      door at 1000 0 0 \{
        leaf oak 1 at 0 0 0
        hinge steel 2 at 0 0 200
      }
      tile clay 4 at 300 300 0
    }
    apartment at 8000 0 0 \{
      tile clay 1 at 300 300 0
      door at 1000 0 0 \{  # listed another way
        hinge steel 1 at 0 0 200
        leaf oak 1 at 0 0 0
        hinge steel 1 at 0 0 200
      }
      tile clay 3 at 300 300 0
    }
  }
  floor at 0 0 0 \{
    apartment at 0 0 0 \{
      door at 1000 0 0 \{
        leaf oak 1 at 0 0 0
        hinge steel 2 at 0 0 200
      }
      tile clay 2 at 300 300 0
      tile cork 2 at 300 300 0
    }
    apartment at 8000 0 0 \{
      door at 1000 0 0 \{
        leaf oak 1 at 0 0 0
        hinge steel 2 at 0 0 200
      }
      tile clay 4 at 300 300 0
    }
  }
  """

test "a block that's listed out of order gets the answers of one in order" with scenarios {
  on_a_machine(() => {
    write_file("block.txt", block)
    expect run_command("fold block.txt block.idx")
      == prints("35 parts in 12 assemblies (7 distinct), saved in 249 bytes")
    expect run_command("outliers block.idx") == prints("""
      floor:1/apartment:1 differs by 2 parts from apartment:2 (1 of 2 siblings)
        - tile clay 2 at 300 300 0
        + tile cork 2 at 300 300 0
      floor:2/apartment:3 differs by 1 part from apartment:1 (2 of 3 siblings)
        - hinge steel 1 at 1000 0 200
        + hinge steel 1 at 1000 0 1800
      """)
    expect run_command("number block.idx floor:2/apartment:3/door:1/hinge:2") == prints("31")
    expect run_command("number block.idx floor:2/apartment:3/door:1")
      == refuses(1, "floor:2/apartment:3/door:1 is an assembly, so give its kind with --kind")
    expect run_command("locate block.idx 36") == refuses(1, "there's no part 36: the model has 35")
    expect run_command("fold block.txt block.txt")
      == refuses(2, "the output isn't an index or an empty file, so it's left alone")
  })
}

test "floors at one position count from the bottom" with scenarios {
  on_a_machine(() => {
    lobby = at_origin("lobby", [at_origin("door", ["leaf glass 2 at 1000 0 200"])])
    floors: List<List<Text>> = [
      ["slab concrete 1 at 0 0 9000", "pump steel 2 at 500 500 9200"],
      ["slab concrete 1 at 0 0 6000", at_origin("apartment", ["tile marble 40 at 300 300 6200"])],
      ["slab concrete 1 at 0 0 0", lobby],
      ["slab concrete 1 at 0 0 3000", at_origin("apartment", ["tile clay 40 at 300 300 3200"])],
    ]
    text = floors.map(contents => at_origin("floor", contents)).join("\n")
    expect run_command("fold - tower.idx", input: text)
      == prints("88 parts in 8 assemblies (8 distinct), saved in 278 bytes")
    expect run_command("count tower.idx floor:1 floor:3")
      == prints("concrete 2\nglass 2\nmarble 40")
    expect run_command("locate tower.idx 4 --kind slab") == prints("floor:4/slab:1 at 0 0 9000")
  })
}

test "rooms at one position go by their lowest parts, after those with none" with scenarios {
  on_a_machine(() => {
    lines = [
      at_origin("room", ["tile ash 1 at 0 500 0"]),
      at_origin("room", ["tile birch 1 at 900 0 0"]),
      at_origin("room", [assembly("shelf", "0 0 700", ["tile cork 1 at 900 900 -800"])]),
      at_origin("room", [assembly("shelf", "0 0 5000", [])]),
      at_origin("room", [assembly("shelf", "100 0 0", ["tile deal 1 at 0 0 0"])]),
      at_origin("room", ["tile elm 1 at 100 0 0"]),
      assembly("room", "1 0 0", ["tile fir 1 at 0 0 -9000"]),
      "tile gum 1 at 0 0 0",
    ]
    expect run_command("fold - rooms.idx", input: lines.join("\n"))
      == prints("7 parts in 10 assemblies (10 distinct), saved in 228 bytes")
    expect run_command("plans rooms.idx --kind room") == prints("""
      plan 1: 1 copy, first room:1
        variant: 1 copy, differs by 1 part
          room:2
          + tile cork 1 at 900 900 -100 in shelf:1
        variant: 1 copy, differs by 1 part
          room:3
          + tile elm 1 at 100 0 0
        variant: 1 copy, differs by 1 part
          room:4
          + tile deal 1 at 100 0 0 in shelf:1
        variant: 1 copy, differs by 1 part
          room:5
          + tile birch 1 at 900 0 0
        variant: 1 copy, differs by 1 part
          room:6
          + tile ash 1 at 0 500 0
        variant: 1 copy, differs by 1 part
          room:7
          + tile fir 1 at 0 0 -9000
      7 assemblies: 1 plan, 6 variants
      """)
    expect run_command("locate rooms.idx 2") == prints("room:2/shelf:1/tile:1 at 900 900 -100")
  })
}

// The bay's tile is lower than the annex's, but the annex goes first by its kind.
test "when lowest parts tie, the contents' own lowest parts don't count" with scenarios {
  on_a_machine(() => {
    floors = [("bay", 1), ("annex", 5)].map(((kind, z)) => at_origin("floor", [
      "slab concrete 1 at 0 0 0",
      assembly(kind, "0 0 100", ["tile clay 1 at 0 0 {z}"]),
    ]))
    expect run_command("fold - tie.idx", input: floors.join("\n"))
      == prints("4 parts in 4 assemblies (4 distinct), saved in 139 bytes")
    expect run_command("locate tie.idx 2") == prints("floor:1/annex:1/tile:1 at 0 0 105")
  })
}

// Its upper floor has a timber slab and its lower one a door. Earlier builds saved it in each
// format.
const misordered_indexes: List<List<Text>> = [
  [
    "50415254534958010504646f6f720005666c6f6f7200046c656166036f616b04736c616208636f6e637265746504",
    "736c61620674696d62657207030001060104000108010500010a010101000000000102020104010201f02e000002",
    "01020401060102020000000101000000030104020102010201020100020000000401000000050106000102010202",
    "02010201020153060f40",
  ],
  [
    "5041525453495802060c490bb007114410060c222dc00e10ee228820000a9c2cad41c91e441041000e6c5d3c286a",
    "0f2288200008111d2833050004646f6f7205666c6f6f72046c65616604736c61620308636f6e6372657465036f61",
    "6b0674696d6265724d8c68a408b02f4a649d013800000000000000930857ad",
  ],
]

test "an index from before floors went by their lowest parts keeps its order" with scenarios {
  on_a_machine(() => {
    for lines in misordered_indexes {
      write_file("old.idx", codec.from_hex(lines.join("")) else panic("it's in hex"))
      expect run_command("count old.idx floor:1") == prints("timber 1")
      expect run_command("locate old.idx 1") == prints("floor:1/slab:1 at 0 0 3000")
      expect run_command("number old.idx floor:2/door:1/leaf:1") == prints("3")
    }
  })
}
