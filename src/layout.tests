import ./volume

// aaba..c...c#
const small = "blocks 12\nfile a 0-1 3\nfile empty\nfile b 2\nfile c 6 10\npin 10-11\n"

fn Layout.pieces(self, start: Int, end: Int) -> List<Piece> {
  var run = List<Piece>()
  @list_pieces(Span { start, end }, edit run)
  run
}

fn Layout.all_pieces(self) -> Text { "{@pieces(0, 5).map(piece => piece.blocks())}" }

test "pieces are found by number and by block" {
  layout = Layout(volume.parse(small))
  expect layout.all_pieces() == "[0-1, 3, 2, 6, 10]" and layout.seams == 2
  expect layout.pieces(0, 5).map(piece => (piece.offset, piece.is_pinned))
    == [(0, false), (2, false), (3, false), (4, false), (5, true)]
  for piece in layout.pieces(0, 4) { expect layout.number_at(piece.start) == piece.number }
}

test "a piece is found by its block when there are too many for a hint to name one" {
  var text = "blocks 70000\nfile a"
  for block in reverse 0..70_000 { text.add(" {block}") }
  layout = Layout(volume.parse(text))
  for piece in layout.pieces(0, 70_000) { expect layout.number_at(piece.start) == piece.number }
}

test "free space is what no file or pin has" {
  layout = Layout(volume.parse("blocks 14\nfile a 1-3 6\npin 2 3-4 8 13"))
  var found = List<Span>(), block = 0
  while layout.map.hole_from(block) is some(hole) {
    found.push(hole)
    block = hole.end
  }

  expect "{found}" == "[0, 5, 7, 9-12]"
}

test "pieces that end up in order merge, but not across files" {
  var layout = Layout(volume.parse(small))
  [_, a2, b, c1, _] = layout.pieces(0, 5) else panic("five pieces")
  for (piece, to) in [(a2, 2), (b, 3), (c1, 9)] {
    layout.shift(piece.number, Span { start: to, end: to + piece.size })
  }

  for piece in [a2, b, c1] { layout.merge_around(piece.number) }
  expect layout.all_pieces() == "[0-2, 3, 9-10]" and layout.seams == 0
  expect List.filled_by(5, number => layout.owner_of(number)) == [0, 0, 2, 3, 3]
  expect layout.pieces(0, 2)
    == [Piece { number: 0, offset: 0, start: 0, size: 3, is_pinned: false }]
  expect layout.pieces(3, 5) == [Piece { number: 3, offset: 0, start: 9, size: 2, is_pinned: true }]
}

test "two pieces that move in front of a third all merge" {
  var layout = Layout(volume.parse("blocks 9\nfile a 8 6 2"))
  for number in 0..2 {
    layout.shift(number, Span { start: number, end: number + 1 })
  }

  for number in 0..2 { layout.merge_around(number) }
  expect layout.pieces(0, 3).map(piece => piece.blocks()) == [Span { start: 0, end: 3 }]
}

test "a file that's left out has no seams counted, until the layout is refreshed" {
  given = volume.parse("blocks 20\nfile a 0 2\nfile empty\nfile b 4 6 8\nfile c 10 12 14 16")
  (files, reads) = (given.pieces, Reads([0, 0, 1, 2]))
  var layout = Layout(given, reads)
  expect layout.seams == 5 and not layout.is_to_be_joined(files.of_file(0))

  layout.leave_out(files, reads, most_reads: 1)
  expect layout.seams == 3 and not layout.is_to_be_joined(files.of_file(2))

  // As an obstacle, b's second piece happens to land after its first.
  layout.shift(3, Span { start: 5, end: 6 })
  layout.merge_around(3)
  expect layout.seams == 3

  layout.refresh(files, reads)
  expect layout.seams == 4 and layout.is_to_be_joined(files.of_file(2))
}
