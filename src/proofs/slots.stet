// Shows that the disk's record of where each piece is follows the copies that it makes.
part of disk

// The block that each slot was in at first.
spec fn homes_of(pieces: Pieces, loose: [Int]) -> List<Int> {
  (starts, sizes) = (pieces.starts.items, pieces.sizes.items)
  last = loose.last() else return []
  if not (0 <= last < starts.size) { return [] }
  homes_of(pieces, loose[..loose.size - 1]) + range_list(starts[last], starts[last] + sizes[last])
}

// Each piece that isn't loose is whole, and begins where `starts` says.
spec fn follows_pieces(
  pieces: Pieces,
  starts: [Int],
  is_loose: Bits,
  history: [BlockCopy],
) -> Bool {
  starts.size == pieces.starts.items.size and every piece in 0..starts.size {
    every home: Int {
      if pieces.is_in(piece, home) and not is_loose.is_set(piece) {
        place_of(home, history) == starts[piece] + home - pieces.starts.items[piece]
      }
    }
  }
}

spec fn follows_slots(homes: [Int], loose_blocks: [Int], history: [BlockCopy]) -> Bool {
  homes.size == loose_blocks.size
    and every slot in 0..homes.size { place_of(homes[slot], history) == loose_blocks[slot] }
}

// Each slot stands for a different block of a loose piece.
spec fn are_slots(pieces: Pieces, homes: [Int], is_loose: Bits) -> Bool {
  every slot in 0..homes.size {
    pieces.has_block(homes[slot])
      and (every earlier in 0..slot { homes[earlier] != homes[slot] })
      and every piece in 0..pieces.starts.items.size {
        if pieces.is_in(piece, homes[slot]) { is_loose.is_set(piece) }
      }
  }
}

proof fn loosen_adds_slots(
  pieces: Pieces,
  homes: [Int],
  was_loose: Bits,
  is_loose: Bits,
  piece: Int,
) {
  require pieces.are_apart(), 0 <= piece < pieces.starts.items.size
  require are_slots(pieces, homes, was_loose), not was_loose.is_set(piece)
  require every other: Int {
    is_loose.is_set(other) == (other == piece or was_loose.is_set(other))
  }

  spec start = pieces.starts.items[piece]
  spec longer = homes + range_list(start, start + pieces.sizes.items[piece])
  claim are_slots(pieces, longer, is_loose)
}

proof fn blocks_follow(
  pieces: Pieces,
  starts: [Int],
  is_loose: Bits,
  history: [BlockCopy],
  first: Int,
  end: Int,
) {
  require follows_pieces(pieces, starts, is_loose, history), 0 <= first <= end <= starts.size
  require every piece: Int { not is_loose.is_set(piece) }
  decreases end

  spec homes = blocks_in(pieces.starts.items, pieces.sizes.items, first, end)
  spec places = blocks_in(starts, pieces.sizes.items, first, end)
  claim places.size == homes.size
  claim every index in 0..homes.size { places[index] == place_of(homes[index], history) }

  if first < end {
    blocks_follow(pieces, starts, is_loose, history, first, end - 1)
  }
}

proof fn files_follow(disk: Disk) {
  require disk.is_settled()
  claim disk.files() == files_after(disk.original, disk.blocks.history)

  (pieces, history) = (disk.original.pieces, disk.blocks.history)
  prove every file in 0..pieces.files.size {
    disk.files()[file] == pieces.files[file].map(home => place_of(home, history))
  } by {
    (first, end) = (pieces.bounds()[file], pieces.bounds()[file + 1])
    blocks_follow(pieces, disk.starts.items, disk.is_loose, history, first, end)
  }
}

// The parts that the cores make have all the files, in order.
proof fn parts_are_whole(parts: [Frozen<Pieces>], files: [List<Int>], count: Int) {
  require 0 <= count <= parts.size, parts.size == files.size.ceil_div(files_per_part)
  require every index, part in parts {
    part.files == files[index * files_per_part..min((index + 1) * files_per_part, files.size)]
  }

  claim parts[..count].flat_map(part => part.files)
    == files[..min(count * files_per_part, files.size)]

  if count > 0 { parts_are_whole(parts, files, count - 1) }
}
