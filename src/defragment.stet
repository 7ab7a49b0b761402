// Runs the planner on one core, while another makes its moves on the disk and lists them.
import parallel
import ./buffer { Buffer }
import ./disk { Disk }
import ./fragments { gains_none, total_fragments }
import ./groups { Groups }
import ./move_list
import ./padded { padded_list }
import ./planner { Planner }
import ./rules { BlockCopy, are_harmless, files_after }
import ./volume { Volume }

// How many shifts ahead the disk fetches what it will need.
const lead = 8

const bytes_per_write = 1 << 18

pub type Outcome {
  pub readonly before: Volume,
  pub readonly after: Volume,
  pub readonly budget: Int,
  pub readonly copies: Int,
  pub readonly groups: Int,
  pub readonly history: ProofOnly<List<BlockCopy>>,  // the copies that the disk made
}
  // The new volume is the old one, with each file where the copies left it.
  claim @after.files() == files_after(@before, @history) and @after.is_like(@before)

  // After each copy, every file read the same, no block had two owners, and the pins were kept.
  claim are_harmless(@before, @history)
  claim @copies == @history.size and @copies <= @budget

  // Each group saved a seek or more, and no file gained a fragment.
  claim total_fragments(@after.files()) <= total_fragments(@before.files()) - @groups
  claim gains_none(@before.files(), @after.files())

// If `is_listed`, passes the list of moves to `write`, some at a time, once the disk has made them.
pub fn defragment<E>(
  before: Volume,
  budget: Size,
  is_listed: Bool,
  write: nonblocking fn([u8]) fails E,
) -> Outcome {
  claim if succeeds { identical(result.before, before) and result.budget == budget }

  var (planner, disk) = parallel.both_complete(
    () => Box.of(Planner(before, budget)),
    () => Box.of(Disk(before, budget)),
  )

  var batches = padded_list(2, Groups()), text = Buffer(), groups = 0
  _ = batches.pipeline(
    Int.max_value(),
    (_, edit batch) => planner.choose(before.pieces, edit batch.item),
    (_, edit batch) => {
      invariant has_improved(disk, before, budget, groups)

      var upcoming = batch.item.all_shifts()
      batch.item.each((shifts, moves) => {
        invariant has_improved(disk, before, budget, groups)

        for index in lead..min(lead + shifts.size, upcoming.size) { disk.prefetch(upcoming[index]) }
        upcoming = upcoming[shifts.size..]
        disk.run(shifts, moves)
        groups += 1
        if is_listed { move_list.add_group(edit text, groups, moves) }
        if text.bytes().size >= bytes_per_write {
          write(text.bytes())
          text.clear()
        }
      })
    },
  )

  write(text.bytes())

  Outcome {
    before,
    after: disk.volume(),
    budget,
    copies: disk.blocks.copies,
    groups,
    history: disk.blocks.history,
  }
}

spec fn has_improved(disk: Disk, before: Volume, budget: Int, groups: Int) -> Bool {
  identical(disk.original, before)
    and disk.blocks.budget == budget
    and disk.is_settled()
    and disk.fragments <= total_fragments(before.files()) - groups
    and gains_none(before.files(), disk.files())
}
