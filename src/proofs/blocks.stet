// Goes from what's known of each piece's blocks to the rules, which are about whole files.
part of blocks

// Returns the piece that has a block of `blocks_in`, given its index there.
spec fn piece_at(pieces: Pieces, first: Int, end: Int, index: Int) -> Int {
  spec blocks = blocks_in(pieces.starts.items, pieces.sizes.items, first, end)

  require 0 <= first <= end <= pieces.starts.items.size, 0 <= index < blocks.size
  decreases end

  claim first <= result < end and pieces.is_in(result, blocks[index])

  earlier = blocks_in(pieces.starts.items, pieces.sizes.items, first, end - 1)
  if index < earlier.size { piece_at(pieces, first, end - 1, index) } else { end - 1 }
}

proof fn no_block_twice(pieces: Pieces, first: Int, end: Int, i: Int, j: Int) {
  spec blocks = blocks_in(pieces.starts.items, pieces.sizes.items, first, end)

  require pieces.are_apart(), 0 <= first <= end <= pieces.starts.items.size
  require 0 <= i < j < blocks.size
  decreases end

  claim blocks[i] != blocks[j]

  earlier = blocks_in(pieces.starts.items, pieces.sizes.items, first, end - 1)
  if j < earlier.size {
    no_block_twice(pieces, first, end - 1, i, j)
  } else if i < earlier.size {
    prove not pieces.overlap(piece_at(pieces, first, end - 1, i), end - 1)
  }
}

proof fn has_each_block(pieces: Pieces, file: Int, index: Int) {
  require 0 <= file < pieces.files.size, 0 <= index < pieces.files[file].size
  claim pieces.has_block(pieces.files[file][index])
}

proof fn blocks_differ(pieces: Pieces, a: Int, i: Int, b: Int, j: Int) {
  require pieces.are_apart(), 0 <= a < pieces.files.size, 0 <= b < pieces.files.size
  require 0 <= i < pieces.files[a].size, 0 <= j < pieces.files[b].size
  claim if pieces.files[a][i] == pieces.files[b][j] { a == b and i == j }

  bounds = pieces.bounds()
  if a != b {
    one = piece_at(pieces, bounds[a], bounds[a + 1], i)
    other = piece_at(pieces, bounds[b], bounds[b + 1], j)
    prove one != other
  } else if i != j {
    no_block_twice(pieces, bounds[a], bounds[a + 1], min(i, j), max(i, j))
  }
}

proof fn stays_intact(volume: Volume, used: Bits, history: [BlockCopy]) {
  require volume.pieces.are_apart(), holds_data(volume.pieces, used, history)
  require keeps_pins(volume, history)
  claim is_intact(volume, history)

  (before, after) = (volume.files(), files_after(volume, history))
  prove every a in 0..before.size {
    every i in 0..before[a].size { data_in(after[a][i], history) == before[a][i] }
  } by {
    has_each_block(volume.pieces, a, i)
  }

  prove every a in 0..before.size { after[a].map(block => data_in(block, history)) == before[a] }
  prove every a in 0..after.size {
    every b in 0..after.size {
      every i in 0..after[a].size {
        every j in 0..after[b].size {
          if after[a][i] == after[b][j] { a == b and i == j }
        }
      }
    }
  } by {
    blocks_differ(volume.pieces, a, i, b, j)
  }
}

proof fn one_more_copy(volume: Volume, used: Bits, earlier: [BlockCopy], last: BlockCopy) {
  spec history = earlier + [last]

  require are_harmless(volume, earlier), 0 <= last.to < volume.block_count
  require volume.pieces.are_apart(), holds_data(volume.pieces, used, history)
  require keeps_pins(volume, history)

  claim are_harmless(volume, history)

  stays_intact(volume, used, history)
}
