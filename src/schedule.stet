// Turns shifts of whole pieces into moves, in an order in which each block goes to one that's free
// at that moment.
//
// A block may have to wait for the one that's in its place, and that one for another. Such a chain
// is moved from its far end. If it closes into a ring, one block steps aside to a spare block and
// comes back last, which costs one copy more.
//
// The shifts' targets mustn't overlap, and each block of theirs has to be free or in a shifted
// piece.
import ./disk { Move, Shift }

// Only has scratch space. The shifted blocks are numbered here in the order of their shifts.
pub type Scheduler {
  sources: List<Source> = [],
  path_starts: List<Int> = [],
  path_ends: List<Int> = [],
  waiting: List<Waiting> = [],
  chain: List<Move> = [],
  ring_moves: List<Move> = [],
}

// The blocks that a shift empties, and the number of the first.
type Source { start: Int, end: Int, first: Int }

// A block's shift, or else `taken`, and the block that's in its place, or else `nothing`.
type Waiting { shift: Int, offset: Int, next: Int }

const taken = -1
const nothing = -1

pub fn Scheduler.new() -> Scheduler { Scheduler {} }

// Passes on each stretch of blocks that has to wait for another: the numbers of both, and its size.
inline fn each_wait(shifts: [Shift], edit sources: List<Source>, visit: fn(Int, Int, Int)) {
  sources.clear()
  var first = 0
  for shift in shifts {
    sources.push(Source { start: shift.from, end: shift.from + shift.size, first })
    first += shift.size
  }

  sources.sort_by_int(source => source.start)
  first = 0
  for shift in shifts {
    for source in sources[sources.partition_point(earlier => earlier.end <= shift.to)..] {
      if source.start >= shift.to + shift.size { break }
      start = max(source.start, shift.to)
      end = min(source.end, shift.to + shift.size)
      visit(first + start - shift.to, source.first + start - source.start, end - start)
    }

    first += shift.size
  }
}

// Each wait links the end of one path to the start of another, or else closes a ring. That has no
// branches, and is much quicker than following the chains.
pub fn Scheduler.count_rings(edit self, shifts: [Shift]) -> Int {
  block_count = shifts.sum(shift => shift.size)
  @path_starts.grow_to(block_count, 0)
  @path_ends.grow_to(block_count, 0)
  edit starts = @path_starts[..block_count]
  edit ends = @path_ends[..block_count]
  for block in 0..block_count { (starts[block], ends[block]) = (block, block) }

  var rings = 0
  each_wait(shifts, edit @sources, (waiter, holder, size) => {
    for offset in 0..size {
      (start, end) = (starts[waiter + offset], ends[holder + offset])
      rings += Int(start == holder + offset)
      ends[start] = end
      starts[end] = start
    }
  })

  rings
}

// Adds the moves to `moves`. `spare` is a block that's free once all the shifts are done.
pub fn Scheduler.schedule(edit self, shifts: [Shift], spare: Int, edit moves: List<Move>) {
  @waiting.clear()
  for index, shift in shifts {
    for offset in 0..shift.size {
      @waiting.push(Waiting { shift: index, offset, next: nothing })
    }
  }

  each_wait(shifts, edit @sources, (waiter, holder, size) => {
    for offset in 0..size { @waiting[waiter + offset].next = holder + offset }
  })

  for first_block in 0..@waiting.size {
    var block = first_block
    while block != nothing and @waiting[block].shift != taken {
      Waiting { shift: index, offset, next } = @waiting[block]
      Shift { from, to, .. } = shifts[index]
      @chain.push(Move { slot: block, from: from + offset, to: to + offset, size: 1 })
      @waiting[block].shift = taken
      block = next
    }

    if block == first_block and @chain.first() is some(first) {
      @ring_moves.push(Move { ..first, to: spare })
      for move in reverse @chain[1..] { @ring_moves.push(move) }
      @ring_moves.push(Move { ..first, from: spare })
    } else {
      for move in reverse @chain { add_move(edit moves, move) }
    }

    @chain.clear()
  }

  // The rings go last, since the spare block may not be free until every chain has moved.
  moves.extend(@ring_moves)
  @ring_moves.clear()
}

inline fn add_move(edit moves: List<Move>, move: Move) {
  if edit moves.last() is some(last)
      and last.is_continued_by(move)
      and last.slot + last.size == move.slot {
    last.size += move.size
  } else {
    moves.push(move)
  }
}
