// Runs the planner on one core, while another makes its moves on the disk and lists them.
import parallel
import ./buffer { Buffer }
import ./disk { Disk }
import ./groups { Groups }
import ./move_list
import ./padded { padded_list }
import ./planner { Planner }
import ./volume { Volume }

// How many shifts ahead the disk fetches what it will need.
const lead = 8

const bytes_per_write = 1 << 18

pub data Outcome { after: Volume, budget: Int, copies: Int, groups: Int }

// If `is_listed`, passes the list of moves to `write`, some at a time, once the disk has made them.
pub fn defragment<E>(
  before: Volume,
  budget: Size,
  is_listed: Bool,
  write: nonblocking fn([u8]) fails E,
) -> Outcome {
  var (planner, disk) = parallel.both_complete(
    () => Box.of(Planner(before, budget)),
    () => Box.of(Disk(before, budget)),
  )

  var batches = padded_list(2, Groups()), text = Buffer(), groups = 0
  _ = batches.pipeline(
    Int.max_value(),
    (_, edit batch) => planner.choose(before.pieces, edit batch.item),
    (_, edit batch) => {
      var upcoming = batch.item.all_shifts()
      batch.item.each((shifts, moves) => {
        for index in lead..min(lead + shifts.size, upcoming.size) { disk.prefetch(upcoming[index]) }
        upcoming = upcoming[shifts.size..]
        disk.run(shifts, moves)
        groups += 1
        if is_listed { move_list.add_group(edit text, groups, moves) }
        if text.bytes().size >= bytes_per_write {
          write(text.bytes())
          text.clear()
        }
      })
    },
  )

  write(text.bytes())

  Outcome { after: disk.volume(), budget, copies: disk.blocks.copies, groups }
}
