// Shows that counting the pieces that need a seek is the same as counting the files' fragments.
part of disk

spec fn needs_seek(pieces: Pieces, starts: [Int], piece: Int) -> Bool {
  sizes = pieces.sizes.items
  0 <= piece < min(starts.size, sizes.size)
    and (piece == 0
      or pieces.bounds().has(piece)
      or starts[piece] != starts[piece - 1] + sizes[piece - 1])
}

spec fn seeks_in(pieces: Pieces, starts: [Int], first: Int, end: Int) -> Int {
  decreases end - first

  if end <= first { return 0 }
  seeks_in(pieces, starts, first, end - 1) + Int(needs_seek(pieces, starts, end - 1))
}

proof fn seeks_join(pieces: Pieces, starts: [Int], first: Int, middle: Int, end: Int) {
  require first <= middle <= end
  decreases end - middle
  claim seeks_in(pieces, starts, first, end)
    == seeks_in(pieces, starts, first, middle) + seeks_in(pieces, starts, middle, end)

  if middle < end { seeks_join(pieces, starts, first, middle, end - 1) }
}

// This is about a file's pieces as far as `end`.
proof fn seeks_of_file(pieces: Pieces, starts: [Int], file: Int, end: Int) {
  require starts.size == pieces.sizes.items.size, 0 <= file < pieces.files.size
  require pieces.bounds()[file] <= end <= pieces.bounds()[file + 1]
  decreases end
  claim fragments_in(blocks_in(starts, pieces.sizes.items, pieces.bounds()[file], end))
    == seeks_in(pieces, starts, pieces.bounds()[file], end)

  (first, last, sizes) = (pieces.bounds()[file], end - 1, pieces.sizes.items)
  if first < end {
    seeks_of_file(pieces, starts, file, last)
    earlier = blocks_in(starts, sizes, first, last)

    // A piece needs a seek just when it doesn't carry on from the file's earlier blocks.
    prove leads_to(earlier, starts[last]) == not needs_seek(pieces, starts, last)
    fragments_after_span(earlier, starts[last], starts[last] + sizes[last])
  }
}

proof fn seeks_of_files(pieces: Pieces, starts: [Int], count: Int) {
  require starts.size == pieces.sizes.items.size, 0 <= count <= pieces.files.size
  decreases count
  claim total_fragments(pieces.files_at(starts)[..count])
    == seeks_in(pieces, starts, 0, pieces.bounds()[count])

  if count > 0 {
    seeks_of_files(pieces, starts, count - 1)
    seeks_of_file(pieces, starts, count - 1, pieces.bounds()[count])
    seeks_join(pieces, starts, 0, pieces.bounds()[count - 1], pieces.bounds()[count])
  }
}

// How many more seeks a piece needs in one place than in another.
spec fn seek_change(pieces: Pieces, before: [Int], after: [Int], piece: Int) -> Int {
  Int(needs_seek(pieces, after, piece)) - Int(needs_seek(pieces, before, piece))
}

proof fn seeks_after_move(pieces: Pieces, before: [Int], after: [Int], moved: Int, end: Int) {
  require after.size == before.size, moved >= 0, end >= 0
  require every piece in 0..before.size { piece == moved or after[piece] == before[piece] }
  decreases end
  claim seeks_in(pieces, after, 0, end) - seeks_in(pieces, before, 0, end)
    == (if moved < end { seek_change(pieces, before, after, moved) } else { 0 })
      + (if moved + 1 < end { seek_change(pieces, before, after, moved + 1) } else { 0 })

  if end > 0 { seeks_after_move(pieces, before, after, moved, end - 1) }
}

proof fn fragments_after_move(pieces: Pieces, before: [Int], after: [Int], moved: Int) {
  require pieces.open == [], after.size == before.size == pieces.sizes.items.size
  require 0 <= moved < before.size
  require every piece in 0..before.size { piece == moved or after[piece] == before[piece] }
  claim total_fragments(pieces.files_at(after)) - total_fragments(pieces.files_at(before))
    == seek_change(pieces, before, after, moved) + seek_change(pieces, before, after, moved + 1)

  seeks_of_files(pieces, before, pieces.files.size)
  seeks_of_files(pieces, after, pieces.files.size)
  seeks_after_move(pieces, before, after, moved, before.size)
}

// Each piece that needs no seek is in `joined`, if it or the one before it is in `moved`.
spec fn lists_joined(pieces: Pieces, starts: [Int], moved: [Int], joined: [Int]) -> Bool {
  every piece in 0..starts.size {
    if moved.has(piece) or moved.has(piece - 1) {
      needs_seek(pieces, starts, piece) or joined.has(piece)
    }
  }
}

spec fn no_seek_is_new(pieces: Pieces, before: [Int], after: [Int]) -> Bool {
  every piece in 0..after.size {
    if needs_seek(pieces, after, piece) { needs_seek(pieces, before, piece) }
  }
}

proof fn no_more_seeks(pieces: Pieces, before: [Int], after: [Int], first: Int, end: Int) {
  require no_seek_is_new(pieces, before, after)
  decreases end - first
  claim seeks_in(pieces, after, first, end) <= seeks_in(pieces, before, first, end)

  if first < end { no_more_seeks(pieces, before, after, first, end - 1) }
}

proof fn no_file_gains(pieces: Pieces, before: [Int], after: [Int]) {
  require after.size == before.size == pieces.sizes.items.size
  require no_seek_is_new(pieces, before, after)
  claim gains_none(pieces.files_at(before), pieces.files_at(after))

  prove every file in 0..pieces.files.size {
    fragments_in(pieces.files_at(after)[file]) <= fragments_in(pieces.files_at(before)[file])
  } by {
    (first, end) = (pieces.bounds()[file], pieces.bounds()[file + 1])

    // Both counts of fragments are counts of seeks, which can be compared piece by piece.
    seeks_of_file(pieces, before, file, end)
    seeks_of_file(pieces, after, file, end)
    no_more_seeks(pieces, before, after, first, end)
  }
}

// A piece's move only changes its own file, so each seek that it saves counts for that one's reads.
proof fn extra_seeks_after_move(
  pieces: Pieces,
  before: [Int],
  after: [Int],
  file: Int,
  moved: Int,
  reads: [Int],
) {
  require after.size == before.size == pieces.sizes.items.size
  require 0 <= file < min(pieces.files.size, reads.size)
  require pieces.bounds()[file] <= moved < pieces.bounds()[file + 1]
  require every piece in 0..before.size { piece == moved or after[piece] == before[piece] }

  spec (was, now) = (pieces.files_at(before), pieces.files_at(after))
  claim total_extra_seeks(now, reads) - total_extra_seeks(was, reads)
    == reads[file] * (total_fragments(now) - total_fragments(was))

  // Every other file has its pieces where they were.
  sizes = pieces.sizes.items
  prove every other in 0..was.size { other == file or now[other] == was[other] } by {
    if other != file {
      same_blocks(
        before,
        sizes,
        pieces.bounds()[other],
        pieces.bounds()[other + 1],
        after,
        sizes,
        0,
      )
    }
  }

  extra_seeks_after_change(was, now, file, reads, was.size)
}
