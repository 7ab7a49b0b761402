// Chooses what to join, and in what order: the most seeks saved per block moved goes first. A seek
// counts once for each read of its file, and if no reads are given, each file has one.
//
// Passes are repeated at higher prices, and use the space that others freed. If one that would pay
// any price stalls, only the busier files go on.
//
// All of that is one round. Even a pass that stalls can make room for many joins, so rounds are
// repeated until one saves nothing. A file that's to be joined first gets passes of its own, before
// the first round.
import ./draft { Draft }
import ./groups { Groups }
import ./layout { Piece }
import ./named_file { join_named }
import ./pass { Pass, set_out }
import ./pieces { Pieces }
import ./prices { Prices }
import ./reads { Reads, reads_of }
import ./volume { Volume }

// Groups are handed over in batches of about this many copies. Each handover holds the planner up,
// but so does a large last batch, so they shrink as the budget runs out.
const largest_batch = 65_536
const smallest_batch = 4096

pub fn Planner.new(
  volume: Volume,
  budget: Size,
  reads: Reads? = none,
  named: Int? = none,
) -> Planner {
  files = volume.pieces

  // Every group has to save an extra seek, so a file that's never read can't be joined.
  if named is some(file) and reads_of(reads, file) > 0 and volume.fragments_of(file) > 1 {
    var draft = join_named(volume, budget, file)
    pass = begin_round(edit draft, files, reads)
    return Planner { budget_before_round: draft.budget, draft, reads, pass }
  }

  (draft, pass) = set_out(volume, budget, reads)
  Planner { draft, reads, budget_before_round: budget, pass }
}

// Replaces `groups` with the next ones, or returns false if there are no more. `files` has to be
// from the volume that the planner was made for.
pub simd fn Planner.choose(edit self, files: Pieces, edit groups: Groups) -> Bool {
  var run = List<Piece>()
  batch_size = (@draft.budget / 2).clamp(smallest_batch, largest_batch)
  while @draft.budget > 0 and not @is_finished and @draft.groups.copies < batch_size {
    if @pass.take_up_next(edit @draft, files, @reads, edit run) { continue }
    if @has_stalled_too_long() {
      @is_finished = true
    } else if @is_worth_a_pass() or @turn_to_busier_files(files) {
      @begin_pass(files)
    } else {
      @is_finished = not @turn_to_next_round(files)
    }
  }

  @draft.hand_over(edit groups)
  groups.copies > 0
}

// Returns false if the last round saved nothing. Every group costs a copy or more.
fn Planner.turn_to_next_round(edit self, files: Pieces) -> Bool {
  if @draft.budget == @budget_before_round { return false }
  @pass = begin_round(edit @draft, files, @reads)
  @budget_before_round = @draft.budget
  @is_later_round = true
  true
}

// The round's moves are those that a new planner would make of the disk as it is.
fn begin_round(edit draft: Draft, files: Pieces, reads: Reads?) -> Pass {
  draft.layout.refresh(files, reads)
  Pass(Prices(files, reads, file => draft.layout.seams_in(files.of_file(file))))
}

fn Planner.has_stalled_too_long(self) -> Bool {
  @is_later_round
    and @stalled_seams >= @max_stalled_seams
    and @pass.has_stalled(@draft.layout.seams)
}

fn Planner.is_worth_a_pass(self) -> Bool {
  if @draft.layout.seams == 0 or not @draft.can_copy() { return false }
  not @pass.has_stalled_at_any_price(@draft.layout.seams)
}

// A pass that stalls may still have made room for a busy file, which is worth another try if the
// rest are left out. Returns false if there's none to try.
fn Planner.turn_to_busier_files(edit self, files: Pieces) -> Bool {
  if @draft.layout.seams == 0 or not @pass.has_saved(@draft.layout.seams) { return false }
  median = @pass.prices.median_reads(file => @draft.layout.is_to_be_joined(files.of_file(file)))
  @draft.layout.leave_out(files, @reads, most_reads: median else return false)
  @draft.layout.seams > 0
}

fn Planner.begin_pass(edit self, files: Pieces) {
  @pass.begin(@draft.budget, @draft.layout.seams)
  if @is_later_round and @pass.follows_stall { @stalled_seams += @pass.seams_before }
  @pass.offer_files(@draft, files, @reads)
}

pub type Planner {
  draft: Draft,
  reads: Reads?,

  // After the first round, a stall ends the run once the passes that follow one have looked at this
  // many seams in all. With no limit, a crowded disk would take far longer, and gain little.
  max_stalled_seams: Int = 100_000,
  stalled_seams: Int = 0,
  is_finished: Bool = false,

  // These are about the latest round.
  is_later_round: Bool = false,
  budget_before_round: Int,

  pass: Pass,
}
