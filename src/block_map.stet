// What the planner needs to know of each block, in two bits, so that a large disk's map stays in
// the processor's cache. A block is in one of four states:
//
//                                                movable  marked
//   free                                            0       0
//   stuck: pinned, or in a piece that has a pin     0       1
//   the first of a piece that can move              1       1
//   a later block of such a piece                   1       0
//
// The blocks on either side of the disk are stuck, so a search needn't look out for its ends.
import ./bits { Bits, bit, each_bit, each_word }
import ./marks { Marks }
import ./span { Span }

// The states of 64 blocks in a row.
pub data Cell { movable: u64, marked: u64 }

pub inline fn Cell.used(self) -> u64 { @movable | @marked }
pub inline fn Cell.stuck(self) -> u64 { @marked & ~@movable }
pub inline fn Cell.firsts(self) -> u64 { @marked & @movable }
inline fn Cell.laters(self) -> u64 { @movable & ~@marked }

pub type BlockMap {
  pub readonly block_count: Int,
  cells: List<Cell>,

  // These say which cells have a used block and which have a free one, for skipping the others.
  // `with_free` only catches up when changes are kept.
  with_used: Marks,
  with_free: Marks,

  saved: List<(Int, Cell)> = [],  // what cells were before each change that may yet be undone
}

inline fn cell_of(block: Int) -> Int { (block >> 6) + 1 }
inline fn first_block_of(cell: Int) -> Int { (cell - 1) * 64 }

// Every block that's `used` is in a movable piece, of which `firsts` has each one's first. Also
// returns the first block of each piece that has a pin.
pub fn map_blocks(
  block_count: Int,
  used: Bits,
  firsts: Bits,
  pins: [Span],
) -> (BlockMap, List<Int>) {
  cell_count = cell_of(block_count) + 2
  var map = BlockMap {
    block_count,
    cells: List.filled(cell_count, Cell { movable: 0, marked: 0 }),
    with_used: Marks(cell_count),
    with_free: Marks(cell_count),
  }

  for word, movable in used.words {
    map.cells[word + 1] = Cell { movable, marked: firsts.words[word] }
  }

  map.make_stuck(Span { start: -64, end: 0 })
  map.make_stuck(Span { start: block_count, end: first_block_of(cell_count) })

  var pinned_starts = List<Int>()
  for pin in pins {
    stuck = Span {
      start: pin.start - map.overhang_before(pin.start, block_count),
      end: pin.end + map.overhang_after(pin.end, block_count),
    }

    each_word(stuck, (word, mask) => {
      each_bit(
        map.cells[word + 1].firsts() & mask,
        offset => pinned_starts.push(word * 64 + offset),
      )
    })

    map.make_stuck(stuck)
  }

  for index, cell in map.cells {
    if cell.used() != 0 { map.with_used.add(index) }
    if ~cell.used() != 0 { map.with_free.add(index) }
  }

  (map, pinned_starts)
}

pub inline fn BlockMap.prefetch(self, block: Int) { @cells.prefetch(cell_of(block)) }

pub inline fn BlockMap.prefetch_around(self, block: Int) {
  @cells.prefetch(cell_of(block - 32))
  @cells.prefetch(cell_of(block + 96))
}

// Returns the states of the 64 blocks from this one on.
pub inline fn BlockMap.window(self, block: Int) -> Cell {
  (low, high) = (@cells[cell_of(block)], @cells[cell_of(block) + 1])
  Cell {
    movable: (low.movable >> (block & 63)) | ((high.movable <<% 1) <<% (~block & 63)),
    marked: (low.marked >> (block & 63)) | ((high.marked <<% 1) <<% (~block & 63)),
  }
}

// Returns which of the 64 blocks from this one on are used.
pub inline fn BlockMap.used_from(self, block: Int) -> u64 {
  (low, high) = (@cells[cell_of(block)].used(), @cells[cell_of(block) + 1].used())
  (low >> (block & 63)) | ((high <<% 1) <<% (~block & 63))
}

pub inline fn BlockMap.is_free(self, block: Int) -> Bool {
  @cells[cell_of(block)].used() & bit(block) == 0
}

// Returns the first used block from this one on.
pub inline fn BlockMap.hole_end(self, block: Int) -> Int {
  ahead = @cells[cell_of(block)].used() >> (block & 63)
  if ahead != 0 { return block + ahead.trailing_zeros() }
  next = @with_used.at_least(cell_of(block) + 1) else panic("the last cell is stuck")
  first_block_of(next) + @cells[next].used().trailing_zeros()
}

// Returns where the free blocks just before this one begin, which is `block` if there are none.
pub inline fn BlockMap.hole_start(self, block: Int) -> Int {
  behind = @cells[cell_of(block - 1)].used() <<% (-block & 63)
  if behind != 0 { return block - behind.leading_zeros() }
  previous = @with_used.at_most(cell_of(block - 1) - 1) else panic("the first cell is stuck")
  first_block_of(previous + 1) - @cells[previous].used().leading_zeros()
}

// Returns the span along with the free blocks on either side of it.
pub inline fn BlockMap.hole_around(self, span: Span) -> Span {
  Span { start: @hole_start(span.start), end: @hole_end(span.end) }
}

// Returns the first hole that has `block` or lies beyond it. Changes have to be kept or undone.
pub simd fn BlockMap.hole_from(self, block: Int) -> Span? {
  ahead = ~@used_from(block)
  var free = block + ahead.trailing_zeros()
  if ahead == 0 {
    next = try @with_free.at_least(cell_of(block) + 1)
    free = first_block_of(next) + (~@cells[next].used()).trailing_zeros()
  }

  Span { start: @hole_start(free), end: @hole_end(free) }
}

pub inline fn BlockMap.each_hole(self, visit: fn(Span)) {
  for index in 1..@cells.size {
    used = @cells[index].used()
    each_bit(~used & ((used <<% 1) | (@cells[index - 1].used() >> 63)), offset => {
      start = first_block_of(index) + offset
      visit(Span { start, end: @hole_end(start) })
    })
  }
}

// Passes on each longest stretch that has no stuck block, and no piece of over `largest` blocks.
pub inline fn BlockMap.each_stretch(self, largest: Int, visit: fn(Span)) {
  var start = 0, block = 0
  while block < @block_count {
    if @is_free(block) {
      block = @hole_end(block)
      continue
    }

    stuck = (~@window(block).stuck()).trailing_zeros()
    size = if stuck > 0 { stuck } else { 1 + @overhang_after(block + 1, @block_count) }
    if stuck > 0 or size > largest {
      if start < block { visit(Span { start, end: block }) }
      start = block + size
    }

    block += size
  }

  if start < @block_count { visit(Span { start, end: @block_count }) }
}

// Passes on each movable piece of over `size` blocks.
pub inline fn BlockMap.each_piece_over(self, size: Int, visit: fn(Span)) {
  for index, cell in @cells {
    each_bit(cell.firsts(), offset => {
      start = first_block_of(index) + offset
      piece = Span { start, end: start + 1 + @overhang_after(start + 1, @block_count) }
      if piece.size() > size { visit(piece) }
    })
  }
}

// Counts the blocks from `edge` on of a movable piece that began before it. It may stop counting
// once it has passed `enough`.
pub inline fn BlockMap.overhang_after(self, edge: Int, enough: Int) -> Int {
  ahead = ~@cells[cell_of(edge)].laters() >> (edge & 63)
  if ahead != 0 { return ahead.trailing_zeros() }
  var index = cell_of(edge) + 1, count = 64 - (edge & 63)
  while ~@cells[index].laters() == 0 and count <= enough {
    (index, count) = (index + 1, count + 64)
  }

  count + (~@cells[index].laters()).trailing_zeros()
}

// Counts the blocks before `edge` of a movable piece that goes on past it, in the same way.
pub inline fn BlockMap.overhang_before(self, edge: Int, enough: Int) -> Int {
  behind = ~@cells[cell_of(edge)].laters() <<% (~edge & 63)
  if behind != 0 { return behind.leading_zeros() }
  var index = cell_of(edge) - 1, count = (edge & 63) + 1
  while ~@cells[index].laters() == 0 and count <= enough {
    (index, count) = (index - 1, count + 64)
  }

  count + (~@cells[index].laters()).leading_zeros()
}

// These three say what used blocks are used for. They can't be undone.
pub inline fn BlockMap.make_stuck(edit self, span: Span) {
  each_word(span, (word, mask) => {
    edit cell = @cells[word + 1]
    cell = Cell { movable: cell.movable & ~mask, marked: cell.marked | mask }
  })
}

pub inline fn BlockMap.make_piece(edit self, span: Span) {
  each_word(span, (word, mask) => {
    edit cell = @cells[word + 1]
    cell = Cell { movable: cell.movable | mask, marked: cell.marked & ~mask }
  })

  @cells[cell_of(span.start)].marked |= bit(span.start)
}

// Makes the movable piece that begins at `block` part of the one before it.
pub inline fn BlockMap.merge_at(edit self, block: Int) {
  @cells[cell_of(block)].marked &= ~bit(block)
}

// If `is_wanted`, makes a free block seem stuck within its cell, or else free again.
pub inline fn BlockMap.toggle_hidden(edit self, block: Int, is_wanted: Bool) {
  @cells[cell_of(block)].marked ^= u64(Int(is_wanted)) << (block & 63)
}

// Takes free blocks, which are stuck until they're made a piece.
pub inline fn BlockMap.occupy(edit self, span: Span) {
  each_word(span, (word, mask) => {
    cell = @cells[word + 1]
    @saved.push((word + 1, cell))
    @cells[word + 1].marked |= mask
    if cell.used() == 0 { @with_used.add(word + 1) }
  })
}

pub inline fn BlockMap.release(edit self, span: Span) {
  each_word(span, (word, mask) => {
    cell = @cells[word + 1]
    @saved.push((word + 1, cell))
    @cells[word + 1] = Cell { movable: cell.movable & ~mask, marked: cell.marked & ~mask }
    if cell.used() & ~mask == 0 { @with_used.remove(word + 1) }
  })
}

// Takes back each `occupy` and `release` since the last `keep`.
pub fn BlockMap.undo(edit self) {
  for (index, cell) in reverse @saved {
    if @cells[index].used() == 0 { @with_used.add(index) }
    if cell.used() == 0 { @with_used.remove(index) }
    @cells[index] = cell
  }

  @saved.clear()
}

pub fn BlockMap.keep(edit self) {
  for (index, _) in @saved {
    if ~@cells[index].used() == 0 { @with_free.remove(index) } else { @with_free.add(index) }
  }

  @saved.clear()
}
