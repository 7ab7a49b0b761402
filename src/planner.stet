// Chooses what to join, and in what order.
//
// A run of the planner is made of rounds, and a round is made of passes. `Planner.begin_pass` says
// when the run ends, `Round.begin_pass` when a round does, and `Pass.take_up_next` when a pass
// does. A named file is planned on its own, before the first round.
//
// plain_planner.tests makes the same plan slowly, and is the easiest place to read what it is. To
// change the plan, change both, and the sums in test/same_answers.sh.
import ./draft { Draft }
import ./groups { Groups }
import ./layout { Piece }
import ./named_file { join_named }
import ./pass { set_out }
import ./pieces { Pieces }
import ./reads { Reads, reads_of }
import ./round { Round }
import ./volume { Volume }

// Groups are handed over in batches of about this many copies. Each handover holds the planner up,
// but so does a large last batch, so they shrink as the budget runs out.
const largest_batch = 65_536
const smallest_batch = 4096

pub type Planner {
  draft: Draft,
  reads: Reads?,
  round: Round,
  is_later_round: Bool = false,

  // How many more seams the later rounds may look at, in passes that follow a stall. With no limit,
  // a crowded disk would take far longer, and gain little.
  patience: Int = 100_000,
}

pub fn Planner.new(
  volume: Volume,
  budget: Size,
  reads: Reads? = none,
  named: Int? = none,
) -> Planner {
  // Every group has to save an extra seek, so a file that's never read can't be joined.
  if named is some(file) and reads_of(reads, file) > 0 and volume.fragments_of(file) > 1 {
    var draft = join_named(volume, budget, file)
    round = Round.afresh(edit draft, volume.pieces, reads)
    return Planner { draft, reads, round }
  }

  (draft, pass) = set_out(volume, budget, reads)
  round = Round(draft, pass)
  Planner { draft, reads, round }
}

// Replaces `groups` with the next ones, or returns false if there are no more. `files` has to be
// from the volume that the planner was made for.
pub simd fn Planner.choose(edit self, files: Pieces, edit groups: Groups) -> Bool {
  var run = List<Piece>()
  batch_size = (@draft.budget / 2).clamp(smallest_batch, largest_batch)
  while @draft.groups.copies < batch_size {
    if @round.pass.take_up_next(edit @draft, files, @reads, edit run) { continue }
    if not @begin_pass(files) { break }
  }

  @draft.hand_over(edit groups)
  groups.copies > 0
}

// Begins the next pass, or returns false if the run is over. It ends when nothing can be copied, at
// a stall once its patience has run out, or when a whole round saves nothing. A round that saves
// anything gets another after it, since even a pass that stalls can make room for many joins.
fn Planner.begin_pass(edit self, files: Pieces) -> Bool {
  while @draft.can_copy() and not @has_stalled_too_long() {
    if @round.begin_pass(edit @draft, files, @reads) {
      if @is_later_round and @round.pass.follows_stall { @patience -= @round.pass.seams_before }
      return true
    }

    if not @round.has_saved(@draft) { return false }
    @round = Round.afresh(edit @draft, files, @reads)
    @is_later_round = true
  }

  false
}

fn Planner.has_stalled_too_long(self) -> Bool {
  @is_later_round and @patience <= 0 and @round.pass.has_stalled(@draft.layout.seams)
}
