// Writes out the moves, so that they can be checked or made on another disk.
import ./buffer { Buffer }
import ./disk { Move }
import ./span { Span }

// Moves of neighboring blocks share a line. Its blocks have to be copied in rising order, since the
// two ranges may overlap.
pub simd fn add_group(edit text: Buffer, number: Int, group: [Move]) {
  text.add_word("group ")
  text.add_number(number)
  var size = 0
  for index, move in group {
    size += move.size
    if group.get(index + 1) is some(next) and move.is_continued_by(next) { continue }

    (from_end, to_end) = (move.from + move.size, move.to + move.size)
    text.add_word("\ncopy ")
    if size == 1 {
      text.add_number(move.from)
      text.add_word(" to ")
      text.add_number(move.to)
    } else {
      text.add_span(Span { start: from_end - size, end: from_end })
      text.add_word(" to ")
      text.add_span(Span { start: to_end - size, end: to_end })
    }

    size = 0
  }

  text.add_word("\n")
}

test "a line goes on for as long as both blocks rise by one" {
  var text = Buffer()
  moves = [(4, 3, 1), (5, 4, 2), (7, 9, 1), (1, 10, 1), (0, 1, 1)]
  add_group(edit text, 2, moves.map(((from, to, size)) => Move { slot: 0, from, to, size }))
  expect text.bytes() == "group 2\ncopy 4-6 to 3-5\ncopy 7 to 9\ncopy 1 to 10\ncopy 0 to 1\n".bytes
}
