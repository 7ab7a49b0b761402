import random
import ./picture { block_moves }
import ./plain_planner { BlockMove }

// The piece's slots have the same numbers as the blocks that it starts in.
fn shift_of(start: Int, size: Int, to: Int) -> Shift {
  Shift { piece: start, from: start, to, size }
}

fn scheduled(shifts: [Shift], spare: Int) -> List<BlockMove> {
  var scheduler = Scheduler(), moves = List<Move>()
  scheduler.schedule(shifts, spare, edit moves)
  expect moves.sum(move => move.size)
    == shifts.sum(shift => shift.size) + scheduler.count_rings(shifts)
  block_moves(shifts, moves, piece => piece)
}

fn steps(shifts: [Shift], spare: Int) -> Text {
  scheduled(shifts, spare).map(move => "{move.slot}>{move.to}").join(" ")
}

test "a piece slides over its own blocks, in either direction" {
  expect steps([shift_of(1, 3, to: 0)], spare: 3) == "1>0 2>1 3>2"
  expect steps([shift_of(0, 3, to: 1)], spare: 0) == "2>3 1>2 0>1"
}

test "a swap goes through the spare block, once that's free" {
  swap_and_clear = [shift_of(0, 1, to: 1), shift_of(1, 1, to: 0), shift_of(2, 1, to: 3)]
  expect steps(swap_and_clear, spare: 2) == "2>3 0>2 1>0 0>1"
}

// The pieces fill the disk but for its first block, and are put in another order with the free
// block at the end.
test "any rearrangement works with one free block" (sizes: List<u8>, seed: u16) {
  var pieces = List<Shift>(), block_count = 1
  for drawn in sizes {
    pieces.push(shift_of(block_count, Int(drawn) % 4 + 1, to: 0))
    block_count += Int(drawn) % 4 + 1
  }

  var rng = random.new(seed), shifts = List<Shift>(), expected = List<Int?>()
  rng.shuffle(edit pieces)
  for piece in pieces {
    if piece.from != expected.size { shifts.push(Shift { ..piece, to: expected.size }) }
    for offset in 0..piece.size { expected.push(piece.from + offset) }
  }

  expected.push(none)
  var slots: List<Int?> = List.filled_by(block_count, block => block)
  slots[0] = none
  moves = scheduled(shifts, spare: block_count - 1)
  for move in moves {
    expect slots[move.from] == move.slot and slots[move.to] is none
    slots.swap(move.from, move.to)
  }

  expect slots == expected

  // A ring has at least two blocks, and costs one copy more.
  expect 2 * moves.size <= 3 * shifts.sum(shift => shift.size)
}
