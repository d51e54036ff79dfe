// A part's line in its usual form. quick_line.stet is proved to take only such lines, and
// model.stet to read them in the same way.
import ../folding/quick_line { QuickPart }

pub data Word { start: Size, end: Size }

// Whether there are only spaces from `at` up to the word, and a space or nothing after it.
pub spec fn Word.is_next(self, line: [u8], at: Int) -> Bool {
  0 <= at <= @start < @end <= line.size
    and (every k in at..@start { line[k] == ' ' })
    and (every k in @start..@end { line[k] > '#' })
    and (@end == line.size or line[@end] == ' ')
}

// The number that some digits spell.
pub spec fn decimal(line: [u8], start: Int, end: Int) -> Int {
  decreases max(end - start, 0)

  if not 0 <= start < end <= line.size { return 0 }
  10 * decimal(line, start, end - 1) + line[end - 1] - '0'
}

pub spec fn are_digits(line: [u8], start: Int, end: Int) -> Bool {
  0 <= start < end <= line.size and every k in start..end { '0' <= line[k] <= '9' }
}

// Up to eight digits, perhaps after a minus sign.
pub spec fn Word.integer(self, line: [u8]) -> Int? {
  opaque

  first = @start + Int(line.get(@start) == '-')
  if @end - first > 8 or not are_digits(line, first, @end) { return none }
  if first > @start { -decimal(line, first, @end) } else { decimal(line, first, @end) }
}

// The seven words of a line, and the part that they stand for.
pub data Usual {
  kind: Word,
  material: Word,
  copies: Word,
  at: Word,
  x: Word,
  y: Word,
  z: Word,
  part: QuickPart,
}

pub spec fn Usual.has_offset(self, line: [u8], at: Int) -> Bool {
  @x.is_next(line, at)
    and @x.integer(line) == @part.offset.x
    and @y.is_next(line, @x.end)
    and @y.integer(line) == @part.offset.y
    and @z.is_next(line, @y.end)
    and @z.integer(line) == @part.offset.z
    and @z.end == line.size
}

pub spec fn Usual.spells(self, line: [u8]) -> Bool {
  @kind.is_next(line, 0)
    and line[@kind.start] != '}'
    and @part.label_start == @kind.start
    and @material.is_next(line, @kind.end)
    and line[@material.start..@material.end] != "at".bytes
    and @part.label_end == @material.end
    and @copies.is_next(line, @material.end)
    and @copies.integer(line) == @part.copies
    and @at.is_next(line, @copies.end)
    and line[@at.start..@at.end] == "at".bytes
    and @has_offset(line, @at.end)
}

pub proof fn is_parsed(line: [u8], word: Word) {
  claim if word.integer(line) is some(value) {
    word.start < word.end <= line.size
      and parsed_int(line[word.start..word.end]) == value
      and -100_000_000 < value < 100_000_000
      and if line[word.start] != '-' {
        are_digits(line, word.start, word.end) and value == decimal(line, word.start, word.end)
      }
  }
}
