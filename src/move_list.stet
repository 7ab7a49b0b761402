// Writes out the moves, so that they can be checked or made on another disk.
import ./disk { Move }
import ./span { Span }

// Moves of neighboring blocks share a line. Its blocks have to be copied in rising order, since the
// two ranges may overlap.
pub fn add_group(edit text: Text, number: Int, group: [Move]) {
  text.add("group {number}\n")
  var first = 0
  for index, move in group {
    if group.get(index + 1) is some(next)
        and next.from == move.from + 1
        and next.to == move.to + 1 {
      continue
    }

    from = Span { start: group[first].from, end: move.from + 1 }
    to = Span { start: group[first].to, end: move.to + 1 }
    text.add("copy {from} to {to}\n")
    first = index + 1
  }
}

test "a line goes on for as long as both blocks rise by one" {
  var text = ""
  pairs = [(4, 3), (5, 4), (6, 5), (7, 9), (1, 10), (0, 1)]
  add_group(edit text, 2, pairs.map(((from, to)) => Move { slot: 0, from, to }))
  expect text == "group 2\ncopy 4-6 to 3-5\ncopy 7 to 9\ncopy 1 to 10\ncopy 0 to 1\n"
}
