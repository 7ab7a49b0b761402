import runtime
import sim
import tasks
import ./picture { text_of }
import ./volume

// The slots 0 to 2 are a's, 3 is b's, and 4 and 5 are c's. The blocks 4, 5 and 7 to 9 are free.
const small = "blocks 12\nfile a 0-1 3\nfile b 2\nfile c 6 10\npin 10-11\n"

fn move(slot: Int, from: Int, to: Int) -> Move { Move { slot, from, to, size: 1 } }

test "a group moves the data, and is counted" {
  before = volume.parse(small)
  var disk = Disk(before, budget: 3)
  expect disk.fragments == 5

  disk.run([move(3, 2, 4), move(2, 3, 2)])
  expect disk.fragments == 4 and disk.copies == 2
  disk.run([move(4, 6, 9)])
  expect disk.fragments == 3 and disk.copies == 3

  expect disk.blocks.map(block => disk.contents[block]) == [1, 2, 3, 4, 5, 6]
  expect text_of(disk.volume(before)) == "blocks 12\nfile a 0-2\nfile b 4\nfile c 9-10\npin 10-11\n"
}

fn outcome(budget: Size, group: [Move]) -> Text {
  _ = tasks.isolated(() => {
    var disk = Disk(volume.parse(small) catch e { panic("{e}") }, budget)
    disk.run(group)
    disk.fragments
  }) catch _ {
    return runtime.last_stop()?.message else "stopped"
  }

  "accepted"
}

test "the disk refuses a group that would break a rule" {
  sim.allow_panics(7)
  expect outcome(2, [move(3, 2, 4), move(2, 3, 2)]) == "accepted"
  expect outcome(1, [move(3, 2, 4), move(2, 3, 2)]).contains("within the budget")
  expect outcome(9, [move(2, 3, 2)]).contains("to a free block")
  expect outcome(9, [move(3, 2, 11)]).contains("to a free block")
  expect outcome(9, [move(5, 10, 7)]).contains("a pinned block")
  expect outcome(9, [move(3, 2, 4)]).contains("lower the fragments")
  expect outcome(9, [move(4, 3, 9)]).contains("where its slot is")
  expect outcome(9, []).contains("lower the fragments")
}
