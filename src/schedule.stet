// Turns shifts of whole pieces into moves of single blocks, in an order in which each move goes to
// a block that's free at that moment.
//
// A block may have to wait for the one that's in its place, and that one for another. Such a chain
// is moved from its far end. If it closes into a ring, one block steps aside to a spare block and
// comes back last, which costs one copy more.
import ./disk { Move }
import ./layout { Shift }

// The targets mustn't overlap, and each block of theirs has to be free or in a shifted piece.
// `spare` is a block that's free once all the shifts are done.
pub fn schedule(shifts: [Shift], spare: Int) -> List<Move> {
  var waiting = Waiting(shifts)
  var moves = List<Move>(), ring_moves = List<Move>(), chain = List<Move>()
  for shift in shifts {
    for first_block in shift.piece.start..shift.piece.start + shift.piece.size {
      var block = first_block
      while waiting.take_move_from(block) is some(move) {
        chain.push(move)
        block = move.to
      }

      if block == first_block and chain.first() is some(first) {
        ring_moves.push(Move { ..first, to: spare })
        for move in reverse chain[1..] { ring_moves.push(move) }
        ring_moves.push(Move { ..first, from: spare })
      } else {
        for move in reverse chain { moves.push(move) }
      }

      chain.clear()
    }
  }

  // The rings go last, since the spare block may not be free until every chain has moved.
  moves.append(ring_moves)
  moves
}

// The blocks that haven't been given a move yet.
type Waiting {
  shifts: List<Shift>,     // in the order of their pieces on the disk
  first_flags: List<Int>,  // where each shift's blocks begin in `is_taken`
  is_taken: List<Bool>,
}

fn Waiting.new(unsorted: [Shift]) -> Waiting {
  shifts = unsorted.sorted_by(shift => shift.piece.start)
  var first_flags = List<Int>(), block_count = 0
  for shift in shifts {
    first_flags.push(block_count)
    block_count += shift.piece.size
  }

  Waiting { shifts, first_flags, is_taken: List.filled(block_count, false) }
}

// Returns the move that empties `block`, unless there's none or it has been taken already.
fn Waiting.take_move_from(edit self, block: Int) -> Move? {
  index = @shifts.partition_point(shift => shift.piece.start <= block) - 1
  shift = try @shifts.get(index)
  offset = block - shift.piece.start
  if offset >= shift.piece.size { return none }
  if replace(edit @is_taken[@first_flags[index] + offset], true) { return none }
  Move { slot: shift.piece.slot + offset, from: block, to: shift.to + offset }
}
