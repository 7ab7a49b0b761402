// Writes out the moves, so that they can be checked or made on another disk.
import ./buffer { Buffer }
import ./digits { span_text }
import ./disk { Move, copies_of }
import ./rules { BlockCopy, rising_copies }
import ./span { Span }

const bytes_per_write = 1 << 18

pub type MoveList {
  text: Buffer = Buffer(),

  // Each group's lines, and the text that has left the buffer.
  pub readonly groups: ProofOnly<List<List<Line>>> = proof_only([]),
  pub readonly written: ProofOnly<List<u8>> = proof_only([]),
}
  claim @written + @text.bytes() == listing(@groups)
  claim every lines in @groups {
    every line in lines { line.size > 0 }
  }

// A line such as "copy 4-6 to 3-5".
pub spec data Line { from: Int, to: Int, size: Int }

spec fn Line.text(self) -> [u8] {
  "\ncopy " + span_text(@from, @from + @size) + " to " + span_text(@to, @to + @size)
}

pub spec fn listing(groups: [List<Line>]) -> [u8] {
  lines = groups.last() else return []
  listing(groups[..groups.size - 1])
    + "group "
    + signed_decimal(groups.size)
    + lines.flat_map(line => line.text())
    + "\n"
}

spec fn copies_in(lines: [Line]) -> List<BlockCopy> {
  lines.flat_map(line => rising_copies(line.from, line.to, line.size))
}

// The copies that someone would make by following the list.
pub spec fn MoveList.copies(self) -> List<BlockCopy> { @groups.flat_map(lines => copies_in(lines)) }

pub fn MoveList.new() -> MoveList {
  claim result.groups == []

  MoveList {}
}

// Moves of neighboring blocks share a line. Its blocks have to be copied in rising order, since the
// two ranges may overlap.
pub simd fn MoveList.add_group(edit self, number: Int, group: [Move]) {
  proved require number == @groups.size + 1, every move in group { move.size > 0 }
  claim @groups.size == number and @copies() == (old self).copies() + copies_of(group)

  @text.add_word("group ")
  @text.add_number(number)
  spec heading = @text.bytes()
  spec var lines = List<Line>()
  var size = 0
  for index, move in group {
    invariant @text.bytes() == heading + lines.flat_map(line => line.text())
    invariant size >= 0 and every line in lines { line.size > 0 }
    invariant if group.get(index) is some(next) {
      copies_in(lines) + rising_copies(next.from - size, next.to - size, size)
        == copies_of(group[..index])
    } else {
      copies_in(lines) == copies_of(group)
    }

    prove rising_copies(move.from - size, move.to - size, size + move.size)
      == rising_copies(move.from - size, move.to - size, size)
        + rising_copies(move.from, move.to, move.size)
    size += move.size
    if group.get(index + 1) is some(next) and move.is_continued_by(next) { continue }

    (from, to) = (move.from + move.size - size, move.to + move.size - size)
    add_line(edit @text, from, to, size)
    spec lines = lines + [Line { from, to, size }]
    size = 0
  }

  @text.add_word("\n")
  @groups = proof_only(@groups + [lines])
}

inline fn add_line(edit text: Buffer, from: Int, to: Int, size: Int) {
  claim text.bytes() == (old text).bytes() + Line { from, to, size }.text()

  text.add_word("\ncopy ")
  if size == 1 {
    text.add_number(from)
    text.add_word(" to ")
    text.add_number(to)
  } else {
    text.add_span(Span { start: from, end: from + size })
    text.add_word(" to ")
    text.add_span(Span { start: to, end: to + size })
  }
}

pub fn MoveList.is_due(self) -> Bool { @text.bytes().size >= bytes_per_write }

// Passes on the text that hasn't been yet.
pub inline fn MoveList.flush<E>(edit self, write: nonblocking fn([u8]) fails E) {
  claim @groups == old @groups and if succeeds { @written == listing(@groups) }

  write(@text.bytes())
  @written = proof_only(@written + @text.bytes())
  @text.clear()
}

test "a line goes on for as long as both blocks rise by one" {
  var list = MoveList(), text = List<u8>()
  moves = [(4, 3, 1), (5, 4, 2), (7, 9, 1), (1, 10, 1), (0, 1, 1)]
  list.add_group(1, moves.map(((from, to, size)) => Move { slot: 0, from, to, size }))
  list.flush(more => text.extend(more))
  list.add_group(2, [Move { slot: 0, from: 1, to: 2, size: 1 }])
  list.flush(more => text.extend(more))
  expect text
    == "group 1\ncopy 4-6 to 3-5\ncopy 7 to 9\ncopy 1 to 10\ncopy 0 to 1\ngroup 2\ncopy 1 to 2\n".bytes
}
