// The simulated disk, which holds the data and carries out the moves. It trusts nothing that the
// planner proposes, and panics rather than make a move that would break a rule.
//
// The files' blocks are numbered in reading order, one file after another, and such a number is
// called a slot. A move changes which block a slot is kept in.
import ./pieces { Pieces }
import ./span { Span }
import ./volume { Volume }

// Moves `size` slots in rising order. Each one's data is copied to a free block, and the block that
// it was in is freed.
pub data Move { slot: Int, from: Int, to: Int, size: Int }

pub inline fn Move.is_continued_by(self, next: Move) -> Bool {
  (next.from == @from + @size) & (next.to == @to + @size)
}

type State = free | used | pinned

pub type Disk {
  contents: List<Int>,           // by block
  states: List<State>,           // by block
  blocks: List<Int> = [],        // by slot
  starts_file: List<Bool> = [],  // by slot
  pub readonly fragments: Int = 0,
  pub readonly copies: Size = 0,
  budget: Size,
}
  claim @contents.size == @states.size and @starts_file.size == @blocks.size

  // A block that holds a file's data is never taken for free, and never has two owners.
  claim every block in @blocks { 0 <= block < @states.size and @states[block] != :free }
  claim every a in 0..@blocks.size {
    every b in 0..a { @blocks[a] != @blocks[b] }
  }

  // The count of fragments is true, and the budget is never exceeded.
  claim @fragments == count_fragments(@blocks, @starts_file)
  claim @copies <= @budget

// Reading a file takes a seek for its first block, and for each that isn't next after the last one.
spec fn needs_seek(blocks: [Int], starts_file: [Bool], slot: Int) -> Bool {
  0 <= slot < min(blocks.size, starts_file.size)
    and (slot == 0 or starts_file[slot] or blocks[slot] != blocks[slot - 1] + 1)
}

spec fn count_fragments(blocks: [Int], starts_file: [Bool]) -> Int {
  range_list(0, blocks.size).count(slot => needs_seek(blocks, starts_file, slot))
}

// Every file has the same slots, and each slot reads the same.
spec fn reads_the_same(before: Disk, after: Disk) -> Bool {
  after.starts_file == before.starts_file and every slot in 0..before.blocks.size {
    after.contents[after.blocks[slot]] == before.contents[before.blocks[slot]]
  }
}

// A pinned block is still pinned, has the same data, and belongs to the same slot.
spec fn keeps_pins(before: Disk, after: Disk) -> Bool {
  after.states.size == before.states.size
    and after.blocks.size == before.blocks.size
    and (every block in 0..before.states.size {
      if before.states[block] == :pinned {
        after.states[block] == :pinned and after.contents[block] == before.contents[block]
      }
    })
    and every slot in 0..before.blocks.size {
      if before.states[before.blocks[slot]] == :pinned { after.blocks[slot] == before.blocks[slot] }
    }
}

// Lays the volume out on a new disk. Each slot gets different data, which is its number plus one.
pub fn Disk.new(volume: Volume, budget: Size) -> Disk {
  claim result.copies == 0 and result.budget == budget

  var disk = Disk {
    contents: List.filled(volume.block_count, 0),
    states: List.filled(volume.block_count, State.free),
    budget,
  }

  for file in 0..volume.file_count() {
    numbers = volume.pieces.of_file(file)
    for piece in numbers.start..numbers.end {
      blocks = volume.pieces.blocks(piece)
      for block in blocks.start..blocks.end {
        disk.add_slot(block, starts_file: piece == numbers.start and block == blocks.start)
      }
    }
  }

  for pin in volume.pins {
    for block in pin.start..pin.end { disk.states[block] = :pinned }
  }

  disk
}

fn Disk.add_slot(edit self, block: Int, starts_file: Bool) {
  if @states[block] != :free { panic("a volume has no block in two pieces") }
  @states[block] = :used
  @contents[block] = @blocks.size + 1
  @blocks.push(block)
  @starts_file.push(starts_file)
  @fragments += seeks_at(@blocks, @starts_file, @blocks.size - 1)
  proof count_same(
    range_list(0, @blocks.size - 1),
    slot => needs_seek(old @blocks, old @starts_file, slot),
    slot => needs_seek(@blocks, @starts_file, slot),
  )
}

// Carries out a group of moves, in order.
pub fn Disk.run(edit self, group: [Move]) {
  claim reads_the_same(old self, self) and keeps_pins(old self, self)
  claim @copies == old @copies + group.sum(move => max(move.size, 0)) and @budget == old @budget
  claim @fragments < old @fragments

  fragments_before = @fragments
  for move in group {
    for offset in 0..move.size {
      @move_block(move.slot + offset, move.from + offset, move.to + offset)
    }
  }

  if @fragments >= fragments_before { panic("a group of moves has to lower the fragments") }
}

fn Disk.move_block(edit self, slot: Int, from: Int, to: Int) {
  claim reads_the_same(old self, self) and keeps_pins(old self, self)
  claim @blocks == (old @blocks).with_item_at(slot, to)
  claim @copies == old @copies + 1 and @budget == old @budget

  if from != @blocks[slot] { panic("a move has to start where its slot is") }
  if @copies == @budget { panic("a move has to be within the budget") }
  if @states[from] == :pinned { panic("a move can't take a pinned block") }
  if @states[to] != :free { panic("a move has to go to a free block") }

  @contents[to] = @contents[from]
  @copies += 1
  @states[to] = :used
  @states[from] = :free

  // Only the seeks into this slot and out of it can change.
  @fragments -= seeks_at(@blocks, @starts_file, slot) + seeks_at(@blocks, @starts_file, slot + 1)
  @blocks[slot] = to
  @fragments += seeks_at(@blocks, @starts_file, slot) + seeks_at(@blocks, @starts_file, slot + 1)
  proof count_after_move(old @blocks, @blocks, @starts_file, slot)
}

fn seeks_at(blocks: [Int], starts_file: [Bool], slot: Int) -> Int {
  require blocks.size == starts_file.size, slot >= 0
  claim result == Int(needs_seek(blocks, starts_file, slot))

  if slot >= blocks.size { return 0 }
  Int(slot == 0 or starts_file[slot] or blocks[slot] - blocks[slot - 1] != 1)
}

proof fn count_after_move(before: [Int], after: [Int], starts_file: [Bool], moved: Int) {
  require 0 <= moved < before.size, after.size == before.size
  require every slot in 0..before.size { slot == moved or after[slot] == before[slot] }
  claim count_fragments(after, starts_file) - seeks_around(after, starts_file, moved)
    == count_fragments(before, starts_file) - seeks_around(before, starts_file, moved)

  // Go from one count to the other by way of a third, which differs from each at one slot.
  slots = range_list(0, before.size)
  count_differs_at(
    slots,
    moved,
    slot => needs_seek(before, starts_file, slot),
    slot => needs_seek(if slot == moved { after } else { before }, starts_file, slot),
  )
  if moved + 1 < before.size {
    count_differs_at(
      slots,
      moved + 1,
      slot => needs_seek(if slot == moved { after } else { before }, starts_file, slot),
      slot => needs_seek(after, starts_file, slot),
    )
  }
}

spec fn seeks_around(blocks: [Int], starts_file: [Bool], slot: Int) -> Int {
  Int(needs_seek(blocks, starts_file, slot)) + Int(needs_seek(blocks, starts_file, slot + 1))
}

// Returns the volume that the disk was made from, with each file where it is now.
pub fn Disk.volume(self, original: Volume) -> Volume {
  var pieces = Pieces(original.file_count()), first_slot = 0
  for file in 0..original.file_count() {
    size = original.pieces.file_size(file)
    for block in @blocks[first_slot..first_slot + size] {
      pieces.add(Span { start: block, end: block + 1 })
    }

    pieces.end_file()
    first_slot += size
  }

  original.rearranged(pieces) catch e { panic("the disk is damaged: {e}") }
}
