// The rules, as the claims state them. They're about a volume and a list of block copies, and say
// nothing of how the program keeps either. None of this is compiled.
import ./volume { Volume }

pub spec data BlockCopy { from: Int, to: Int }

// The copies of `size` neighboring blocks, in rising order.
pub spec fn rising_copies(from: Int, to: Int, size: Int) -> List<BlockCopy> {
  range_list(0, size).map(offset => BlockCopy { from: from + offset, to: to + offset })
}

// Says what a block holds after the copies, by naming the block that held it at first.
pub spec fn data_in(block: Int, copies: [BlockCopy]) -> Int {
  last = copies.last() else return block
  data_in(if block == last.to { last.from } else { block }, copies[..copies.size - 1])
}

// Says where a file looks for the block that it first had at `home`. It follows each copy.
pub spec fn place_of(home: Int, copies: [BlockCopy]) -> Int {
  last = copies.last() else return home
  place = place_of(home, copies[..copies.size - 1])
  if place == last.from { last.to } else { place }
}

// Each file's blocks after the copies, in reading order.
pub spec fn files_after(volume: Volume, copies: [BlockCopy]) -> List<List<Int>> {
  volume.files().map(file => file.map(home => place_of(home, copies)))
}

pub spec fn reads_the_same(volume: Volume, copies: [BlockCopy]) -> Bool {
  files_after(volume, copies).map(file => file.map(block => data_in(block, copies)))
    == volume.files()
}

// No block is in two files, or twice in one.
pub spec fn has_one_owner(files: [List<Int>]) -> Bool {
  every a in 0..files.size {
    every b in 0..files.size {
      every i in 0..files[a].size {
        every j in 0..files[b].size {
          if files[a][i] == files[b][j] { a == b and i == j }
        }
      }
    }
  }
}

// A pinned block holds what it did, and a file that had it still does.
pub spec fn keeps_pins(volume: Volume, copies: [BlockCopy]) -> Bool {
  every block: Int {
    if volume.is_pinned(block) {
      data_in(block, copies) == block and place_of(block, copies) == block
    }
  }
}

pub spec fn is_intact(volume: Volume, copies: [BlockCopy]) -> Bool {
  opaque
  reads_the_same(volume, copies)
    and has_one_owner(files_after(volume, copies))
    and keeps_pins(volume, copies)
}

// The copies stay on the disk, and could be stopped after any one of them with no harm done.
pub spec fn are_harmless(volume: Volume, copies: [BlockCopy]) -> Bool {
  opaque
  (every each_copy in copies { 0 <= each_copy.to < volume.block_count })
    and every done in 0..=copies.size { is_intact(volume, copies[..done]) }
}
