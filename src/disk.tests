import runtime
import sim
import tasks
import ./picture { text_of }
import ./volume

// The pieces 0 and 1 are a's, 2 is b's, and 3 and 4 are c's. The blocks 4, 5 and 7 to 9 are free.
const small = "blocks 12\nfile a 0-1 3\nfile b 2\nfile c 6 10\npin 10-11\n"

// Moves the first block of a piece.
type Step { piece: Int, from: Int, to: Int }

fn move(piece: Int, from: Int, to: Int) -> Step { Step { piece, from, to } }

fn Disk.run_steps(edit self, steps: [Step]) {
  shifts = steps.map(step => Shift { piece: step.piece, from: step.from, to: step.to, size: 1 })
  @run(shifts, List.filled_by(steps.size, slot => {
    Move { slot, from: steps[slot].from, to: steps[slot].to, size: 1 }
  }))
}

test "a group moves the data, and is counted" {
  before = volume.parse(small)
  var disk = Disk(before, budget: 3)
  expect disk.fragments == 5

  disk.run_steps([move(2, 2, 4), move(1, 3, 2)])
  expect disk.fragments == 4 and disk.blocks.copies == 2
  disk.run_steps([move(3, 6, 9)])
  expect disk.fragments == 3 and disk.blocks.copies == 3

  expect text_of(disk.volume())
    == "begin\nblocks 12\nfile a 0-2\nfile b 4\nfile c 9-10\npin 10-11\nend\n"
}

fn outcome(budget: Size, group: [Step], reads: Reads? = none) -> Text {
  _ = tasks.isolated(() => {
    var disk = Disk(volume.parse(small) catch e { panic("{e}") }, budget, reads)
    disk.run_steps(group)
    disk.fragments
  }) catch _ {
    return runtime.last_stop()?.message else "stopped"
  }

  "accepted"
}

test "the disk refuses a group that would break a rule" {
  sim.allow_panics(10)
  expect outcome(2, [move(2, 2, 4), move(1, 3, 2)]) == "accepted"
  expect outcome(1, [move(2, 2, 4), move(1, 3, 2)]).contains("within the budget")
  expect outcome(9, [move(1, 3, 2)]).contains("to a free block")
  expect outcome(9, [move(2, 2, 11)]).contains("to a free block")
  expect outcome(9, [move(2, 2, 12)]).contains("to a free block")
  expect outcome(9, [move(4, 10, 7)]).contains("a pinned block")
  expect outcome(9, [move(2, 2, 4)]).contains("lower the fragments")
  expect outcome(9, [move(3, 3, 9)]).contains("where its slot is")
  expect outcome(9, [move(3, 6, 8), move(3, 6, 9)]).contains("shift a piece once")
  expect outcome(9, [move(0, 0, 4)]).contains("each piece whole")
  expect outcome(9, []).contains("lower the fragments")
}

test "with reads, the disk refuses a group that only helps files that are never read" {
  sim.allow_panics(1)
  expect outcome(9, [move(3, 6, 9)], Reads([0, 0, 1])) == "accepted"
  expect outcome(9, [move(3, 6, 9)], Reads([5, 5, 0])).contains("lower the extra seeks")
}

// The first group makes a whole, and the second is given.
fn second_outcome(group: [Step]) -> Text {
  text = "blocks 20\nfile a 0 2\nfile b 4 10 12\n"
  _ = tasks.isolated(() => {
    var disk = Disk(volume.parse(text) catch e { panic("{e}") }, budget: 9)
    disk.run_steps([move(1, 2, 1)])
    disk.run_steps(group)
    disk.fragments
  }) catch _ {
    return runtime.last_stop()?.message else "stopped"
  }

  "accepted"
}

test "one file can't be split again, even to save more seeks in another" {
  sim.allow_panics(2)
  join_b: List<Step> = [move(3, 10, 5), move(4, 12, 6)]
  expect second_outcome(join_b + [move(0, 0, 15), move(1, 1, 16)]) == "accepted"
  expect second_outcome(join_b + [move(0, 0, 15)]).contains("split a fragment")
  expect second_outcome(join_b + [move(1, 1, 15)]).contains("split a fragment")
}

test "a move of no blocks is refused, since the list would show it as a copy" {
  sim.allow_panics(2)
  size = each(0, -1)
  stopped = tasks.isolated(() => {
    var disk = Disk(volume.parse(small) catch e { panic("{e}") }, budget: 9)
    moves = [Move { slot: 0, from: 6, to: 9, size: 1 }, Move { slot: 0, from: 9, to: 4, size }]
    disk.run([Shift { piece: 3, from: 6, to: 9, size: 1 }], moves)
    false
  }) catch _ {
    true
  }

  expect stopped and (runtime.last_stop()?.message else "").contains("has to copy something")
}
