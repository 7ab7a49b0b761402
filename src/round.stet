// Makes a round of passes, at higher and higher prices. Each uses the space that the others freed.
import ./draft { Draft }
import ./pass { Pass }
import ./pieces { Pieces }
import ./prices { Prices }
import ./reads { Reads }

pub type Round { pub pass: Pass, pub readonly budget_before: Int }

// No pass has begun yet, and the draft's layout has to be new.
pub fn Round.new(draft: Draft, take pass: Pass) -> Round {
  Round { pass, budget_before: draft.budget }
}

// Follows other moves. The round's own are those that a new planner would make of the disk as it
// is.
pub fn Round.afresh(edit draft: Draft, files: Pieces, reads: Reads?) -> Round {
  draft.layout.refresh(files, reads)
  prices = Prices(files, reads, file => draft.layout.seams_in(files.of_file(file)))
  Round(draft, Pass(prices))
}

// Every group saves a seek, and costs a copy.
pub fn Round.has_saved(self, draft: Draft) -> Bool { draft.budget < @budget_before }

// Begins the next pass, or returns false if the round is over. It ends when nothing is left to join
// or can be copied, or when a pass that would pay any price stalls and there are no busier files.
pub fn Round.begin_pass(edit self, edit draft: Draft, files: Pieces, reads: Reads?) -> Bool {
  if @pass.has_stalled_at_any_price(draft.layout.seams) {
    if not @pass.has_saved(draft.layout.seams) { return false }

    // It may still have made room for a busy file, which is worth another try if the less read half
    // of the files is left out, with any that tie with them.
    median = @pass.prices.median_reads(file => draft.layout.is_to_be_joined(files.of_file(file)))
    draft.layout.leave_out(files, reads, most_reads: median else return false)
  }

  if draft.layout.seams == 0 or not draft.can_copy() { return false }
  @pass.begin(draft.budget, draft.layout.seams)
  @pass.offer_files(draft, files, reads)
  true
}
