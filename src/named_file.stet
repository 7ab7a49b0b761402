// Joins the file that --first names, in passes of its own.
//
// The usual price buys long joins, which is the cheapest way to finish the file. A budget that
// can't finish it often does better to buy the cheap seeks first. So if the budget runs short, the
// file is planned again from lower prices, and the plan that leaves the fewest fragments is kept.
// Large obstacles are only shifted if none of those plans makes it whole, and that does.
import parallel
import ./draft { Draft }
import ./landing { Landing, landings_anywhere, landings_past_large }
import ./layout { Piece }
import ./offers { Offer }
import ./pass { set_out }
import ./prices { dearest_join_in }
import ./reads { default_reads }
import ./span { Span }
import ./volume { Volume }

// Those lower prices, in quarters of the usual one.
const lower_prices = [3, 2, 1]

// Passes that follow a stall at any price may look at this many of the file's seams in all. With no
// limit, a huge file on a crowded disk would take quadratic time.
const max_retried_seams = 1_000_000

// Returns the best plan for a fragmented file. Other files only move as obstacles.
pub fn join_named(volume: Volume, budget: Size, file: Int) -> Draft {
  pieces = volume.pieces.of_file(file)
  var best = best_by_passes(volume, budget, file, max_retried_seams)
  if best.layout.seams_in(pieces) == 0 { return best }

  // The passes may have used up the budget or the room that this needs, or may have made the room.
  var at_once = Draft(volume, budget)
  if join_past_large(edit at_once, pieces) { return at_once }
  if best.groups.copies > 0 { _ = join_past_large(edit best, pieces) }
  best
}

fn best_by_passes(volume: Volume, budget: Size, file: Int, limit: Int) -> Draft {
  pieces = volume.pieces.of_file(file)
  var best = make_passes(volume, budget, file, quarters: 4, limit)
  has_run_short = best.groups.copies > 0 and best.budget < dearest_join_in(volume.pieces, file)
  if best.layout.seams_in(pieces) == 0 or not has_run_short { return best }

  others =
    parallel.map(lower_prices, quarters => make_passes(volume, budget, file, quarters, limit))
  for other in take others {
    if other.layout.seams_in(pieces) < best.layout.seams_in(pieces) { best = other }
  }

  best
}

// Each pass has the price that the file would get if it were the only one. The passes end when
// nothing can be copied, when the file is whole, when one that would pay any price saves nothing,
// or when they have retried more than `limit` seams.
simd fn make_passes(volume: Volume, budget: Size, file: Int, quarters: Int, limit: Int) -> Draft {
  pieces = volume.pieces.of_file(file)
  var (draft, pass) = set_out(volume, budget, none)
  var run = List<Piece>(), retried_seams = 0
  while draft.can_copy() {
    seams = draft.layout.seams_in(pieces)
    if seams == 0 { break }
    if pass.has_stalled_at_any_price(seams) {
      retried_seams += seams
      if not pass.has_saved(seams) or retried_seams > limit { break }
    }

    is_worth_a_search = not pass.has_begun() or not pass.has_stalled(seams)
    pass.begin(draft.budget, seams, quarters)

    // This offer is at any cost, and is split if it can't be taken up.
    whole = Offer { pieces, extra_seeks: seams, cost: draft.budget }
    draft.layout.list_pieces(pieces, edit run)
    pass.take_up(edit draft, whole, default_reads, run)
    if is_worth_a_search and draft.layout.seams_in(pieces) > 0 { join_anywhere(edit draft, run) }
    while pass.take_up_next(edit draft, volume.pieces, none, edit run) {}
  }

  draft
}

// Joins the whole file in one group, if obstacles of any size can be shifted for that.
fn join_past_large(edit draft: Draft, pieces: Span) -> Bool {
  if not draft.can_copy() { return false }
  var run = List<Piece>()
  draft.layout.list_pieces(pieces, edit run)
  landings = landings_past_large(edit draft.layout.map, run, draft.budget)
  join_at_any(edit draft, run, landings)
}

// Pins may rule out the few landings that a run usually tries. For one file, there's time to search
// the whole disk.
fn join_anywhere(edit draft: Draft, run: [Piece]) {
  if run.any(piece => piece.is_pinned) { return }
  landings = landings_anywhere(draft.layout.map, run, draft.budget)
  _ = join_at_any(edit draft, run, landings)
}

// Joins the run at the first of these landings that works, or returns false if none does.
fn join_at_any(edit draft: Draft, run: [Piece], landings: [Landing]) -> Bool {
  for landing in landings {
    if draft.join(run, are_apart: false, landing) { return true }
  }

  draft.layout.holes.find_largest(draft.layout.map)
  false
}
