import ./picture { files_of, random_picture, volume_of }
import ./volume { Volume }

// Looks at every piece and pin on the disk, to find what it costs to land the first file at
// `start`.
fn plain_cost(volume: Volume, start: Int, max_obstacle: Int) -> Int? {
  end = start + volume.pieces.file_size(0)
  if start < 0 or end > volume.block_count { return none }

  var moved = List<Span>(), to = start
  for piece in files_of(volume)[0].pieces {
    if piece.start != to {
      if is_pinned(volume, to, to + piece.size()) { return none }
      moved.push(piece)
    }

    to += piece.size()
  }

  for piece in files_of(volume)[1..].flat_map(file => file.pieces) {
    if piece.end <= start or piece.start >= end { continue }
    if piece.size() > max_obstacle { return none }
    moved.push(piece)
  }

  if moved.any(piece => is_pinned(volume, piece.start, piece.end)) { return none }
  moved.sum(piece => piece.size())
}

fn is_pinned(volume: Volume, start: Int, end: Int) -> Bool {
  volume.pins.any(pin => pin.start < end and start < pin.end)
}

test "a landing's cost matches a plain version's" (seed: u32, max_cost: u8) {
  volume = volume_of(random_picture(seed))
  max_obstacle = each(volume.pieces.file_size(0), Int(max_cost))
  layout = Layout(volume)
  var run = List<Piece>()
  layout.list_pieces(volume.pieces.of_file(0), edit run)
  for start in -1..=volume.block_count {
    var expected = plain_cost(volume, start, max_obstacle)
    if expected is some(cost) and cost > max_cost { expected = none }
    expect cost_at(layout.map, run, start, no_anchor, max_cost, max_obstacle) == expected
  }
}
