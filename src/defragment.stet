// Runs the planner on one core, while another makes its moves on the disk and lists them.
import parallel
import ./disk { Disk, Move, Shift }
import ./fragments { gains_none, total_extra_seeks, total_fragments }
import ./groups { Groups }
import ./move_list { MoveList, listing }
import ./padded { padded_list }
import ./planner { Planner }
import ./reads { Reads }
import ./rules { BlockCopy, are_harmless, files_after }
import ./volume { Volume }

// How many shifts ahead the disk fetches what it will need.
const lead = 8

pub type Outcome {
  pub readonly before: Volume,
  pub readonly after: Volume,
  pub readonly reads: Reads?,
  pub readonly budget: Int,
  pub readonly copies: Int,
  pub readonly groups: Int,
  pub readonly history: ProofOnly<List<BlockCopy>>,  // the copies that the disk made
  pub readonly list: ProofOnly<MoveList>,
}
  // The new volume is the old one, with each file where the copies left it.
  claim @after.files() == files_after(@before, @history) and @after.is_like(@before)

  // After each copy, every file read the same, no block had two owners, and the pins were kept.
  claim are_harmless(@before, @history)
  claim @copies == @history.size and @copies <= @budget

  // Each group saved a seek or more, and no file gained a fragment.
  claim total_fragments(@after.files()) <= total_fragments(@before.files()) - @groups
  claim gains_none(@before.files(), @after.files())

  // With reads, each group saved an extra seek or more.
  claim if @reads is some(given) {
    total_extra_seeks(@after.files(), given.counts)
      <= total_extra_seeks(@before.files(), given.counts) - @groups
  }

// If `is_listed`, passes the list of moves to `write`, some at a time, once the disk has made them.
// `named` is a file to join before the others.
pub fn defragment<E>(
  before: Volume,
  reads: Reads?,
  named: Int?,
  budget: Size,
  is_listed: Bool,
  write: nonblocking fn([u8]) fails E,
) -> Outcome {
  claim if succeeds { identical(result.before, before) and result.budget == budget }
  claim if succeeds { identical(result.reads, reads) }

  // All of the list is written, and it has the disk's copies in order, and no others.
  claim if succeeds and is_listed {
    result.list.written == listing(result.list.groups)
      and result.list.copies() == result.history
      and result.list.groups.size == result.groups
  }

  var (planner, progress) = parallel.both_complete(
    () => Box.of(Planner(before, budget, reads, named)),
    () => Box.of(Progress(before, reads, budget, is_listed)),
  )

  var batches = padded_list(2, Groups())
  _ = batches.pipeline(
    Int.max_value(),
    (_, edit batch) => planner.choose(before.pieces, edit batch.item),
    (_, edit batch) => {
      invariant progress.is_for(before, reads, budget, is_listed)

      progress.run_batch(batch.item, write)
    },
  )

  progress.list.flush(write)
  progress.outcome()
}

// The groups that have been carried out so far.
type Progress { disk: Disk, groups: Int = 0, is_listed: Bool, list: MoveList = MoveList() }
  claim @disk.is_settled() and gains_none(@disk.original.files(), @disk.files())
  claim @disk.fragments <= total_fragments(@disk.original.files()) - @groups
  claim if @disk.reads is some(given) {
    @disk.extra_seeks <= total_extra_seeks(@disk.original.files(), given.counts) - @groups
  }

  claim if @is_listed {
    @list.groups.size == @groups and @list.copies() == @disk.blocks.history
  }

spec fn Progress.is_for(self, volume: Volume, reads: Reads?, budget: Int, is_listed: Bool) -> Bool {
  identical(@disk.original, volume)
    and identical(@disk.reads, reads)
    and @disk.blocks.budget == budget
    and @is_listed == is_listed
}

fn Progress.new(volume: Volume, reads: Reads?, budget: Size, is_listed: Bool) -> Progress {
  claim result.is_for(volume, reads, budget, is_listed)

  Progress { disk: Disk(volume, budget, reads), is_listed }
}

fn Progress.run_batch<E>(edit self, batch: Groups, write: nonblocking fn([u8]) fails E) {
  claim @is_for(old @disk.original, old @disk.reads, old @disk.blocks.budget, old @is_listed)

  var upcoming = batch.all_shifts()
  batch.each((shifts, moves) => {
    for index in lead..min(lead + shifts.size, upcoming.size) { @disk.prefetch(upcoming[index]) }
    upcoming = upcoming[shifts.size..]
    @run_group(shifts, moves)
    if @list.is_due() { @list.flush(write) }
  })
}

inline fn Progress.run_group(edit self, shifts: [Shift], moves: [Move]) {
  claim @is_for(old @disk.original, old @disk.reads, old @disk.blocks.budget, old @is_listed)

  @disk.run(shifts, moves)
  @groups += 1
  if @is_listed { @list.add_group(@groups, moves) }
}

fn Progress.outcome(self) -> Outcome {
  claim @is_for(result.before, result.reads, result.budget, @is_listed) and result.groups == @groups
  claim identical(result.list, @list) and result.history == @disk.blocks.history

  Outcome {
    before: @disk.original,
    after: @disk.volume(),
    reads: @disk.reads,
    budget: @disk.blocks.budget,
    copies: @disk.blocks.copies,
    groups: @groups,
    history: @disk.blocks.history,
    list: proof_only(@list),
  }
}
