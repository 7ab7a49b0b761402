import ./volume

// aaba..c...c#
const small = "blocks 12\nfile a 0-1 3\nfile empty\nfile b 2\nfile c 6 10\npin 1-2 10-11\n"

fn Layout.all_pieces(self) -> Text {
  "{@pieces(Span { start: 0, end: 6 }).map(piece => piece.blocks())}"
}

test "pieces are found by slot and by block" {
  layout = Layout(volume.parse(small))
  expect layout.files.map(file => (file.start, file.end)) == [(0, 3), (3, 3), (3, 4), (4, 6)]
  expect layout.all_pieces() == "[0-1, 3, 2, 6, 10]"
  expect layout.pieces(Span { start: 1, end: 3 })
    == [Piece { slot: 0, start: 0, size: 2 }, Piece { slot: 2, start: 3, size: 1 }]
  expect List.filled_by(13, block => layout.first_from(block)?.start else -1)
    == [0, 0, 2, 3, 6, 6, 6, 10, 10, 10, 10, -1, -1]
  expect layout.has_pin(Span { start: 2, end: 3 })
    and not layout.has_pin(Span { start: 3, end: 10 })
}

test "free space is what no file or pin has" {
  parsed = volume.parse("blocks 14\nfile a 1-3 6\npin 2 3-4 8 13")
  holes = Layout(parsed).free_space(parsed.pins)
  var found = List<Span>(), block = 0
  while holes.first_from(block) is some(hole) {
    found.push(hole)
    block = hole.end
  }

  expect "{found}" == "[0, 5, 7, 9-12]"
}

test "pieces that end up in order merge, but not across files" {
  var layout = Layout(volume.parse(small))
  [_, a2, b, c1, _] = layout.pieces(Span { start: 0, end: 6 }) else panic("five pieces")
  layout.apply([Shift { piece: a2, to: 2 }, Shift { piece: b, to: 3 }, Shift { piece: c1, to: 9 }])
  expect layout.all_pieces() == "[0-2, 3, 9-10]"
  expect layout.first_from(2) == Piece { slot: 0, start: 0, size: 3 }
  expect layout.first_from(4) == Piece { slot: 4, start: 9, size: 2 }
}
