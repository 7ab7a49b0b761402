// Joins the file that --first names, in passes of its own.
//
// The usual price buys long joins, which is the cheapest way to finish the file. A budget that
// can't finish it often does better to buy the cheap seeks first. So if the budget runs short, the
// file is planned again from lower prices, and the plan that leaves the fewest fragments is kept.
// Large obstacles are only shifted if none of those plans makes it whole, and that does.
part of planner

// Those lower prices, in quarters of the usual one.
const lower_prices = [3, 2, 1]

// A plan for one file, and the planner as that leaves it.
type Attempt { planner: Planner, pieces: Span }

fn Attempt.new(volume: Volume, budget: Size, file: Int) -> Attempt {
  Attempt { planner: Planner(volume, budget), pieces: volume.pieces.of_file(file) }
}

fn Attempt.seams(self) -> Int { @planner.draft.layout.seams_in(@pieces) }

fn join_named(volume: Volume, budget: Size, file: Int) -> Attempt {
  var best = best_by_passes(volume, budget, file)
  if best.seams() == 0 { return best }

  // The passes may have used up the budget or the room that this needs, or may have made the room.
  var at_once = Attempt(volume, budget, file)
  at_once.join_past_large()
  if at_once.seams() == 0 { return at_once }
  if best.planner.draft.groups.copies > 0 { best.join_past_large() }
  best
}

// A stall doesn't end a plan's passes, until those that follow one have looked at
// `max_stalled_seams` in all. With no limit, a huge file on a crowded disk would take quadratic
// time.
fn best_by_passes(
  volume: Volume,
  budget: Size,
  file: Int,
  max_stalled_seams: Int = 1_000_000,
) -> Attempt {
  files = volume.pieces
  var best = Attempt(volume, budget, file)
  best.make_passes(files, quarters: 4, max_stalled_seams)
  has_run_short = best.planner.draft.groups.copies > 0
    and best.planner.draft.budget < dearest_join_in(files, file)
  if best.seams() == 0 or not has_run_short { return best }

  others = parallel.map(lower_prices, quarters => {
    var other = Attempt(volume, budget, file)
    other.make_passes(files, quarters, max_stalled_seams)
    other
  })

  for other in take others {
    if other.seams() < best.seams() { best = other }
  }

  best
}

// Each pass has the price that the file would get if it were the only one.
simd fn Attempt.make_passes(edit self, files: Pieces, quarters: Int, max_stalled_seams: Int) {
  edit planner = @planner
  var run = List<Piece>(), seams_before = 0, stalled_seams = 0
  while planner.draft.can_copy() {
    seams = planner.draft.layout.seams_in(@pieces)
    if seams == 0 { return }
    is_stalled = has_stalled(seams_before, seams)
    if planner.prices.is_any_price and is_stalled {
      stalled_seams += seams
      if seams == seams_before or stalled_seams > max_stalled_seams { return }
    }

    is_worth_a_search = seams_before == 0 or not is_stalled
    planner.prices.raise(planner.draft.budget, seams, is_stalled, quarters)
    seams_before = seams

    // This offer is at any cost, and is split if it can't be taken up.
    whole = Offer { pieces: @pieces, extra_seeks: seams, cost: planner.draft.budget }
    planner.try_offer(files, whole, edit run)
    if is_worth_a_search and planner.draft.layout.seams_in(@pieces) > 0 {
      planner.join_anywhere(run)
    }

    while planner.draft.budget > 0 and planner.offers.pop() is some(best) {
      planner.prefetch_upcoming()
      planner.try_offer(files, best, edit run)
    }
  }
}

// Joins the whole file in one group, if obstacles of any size can be shifted for that.
fn Attempt.join_past_large(edit self) {
  if not @planner.draft.can_copy() { return }
  edit layout = @planner.draft.layout
  var run = List<Piece>()
  layout.list_pieces(@pieces, edit run)
  landings = landings_past_large(edit layout.map, run, @planner.draft.budget)
  @planner.join_at_any(run, landings)
}

// Pins may rule out the few landings that a run usually tries. For one file, there's time to search
// the whole disk.
fn Planner.join_anywhere(edit self, run: [Piece]) {
  if run.any(piece => piece.is_pinned) { return }
  @join_at_any(run, landings_anywhere(@draft.layout.map, run, @draft.budget))
}

// Joins the run at the first of these landings that works, if one does.
fn Planner.join_at_any(edit self, run: [Piece], landings: [Landing]) {
  for landing in landings {
    if @draft.join(run, are_apart: false, landing) { return }
  }

  @draft.layout.holes.find_largest(@draft.layout.map)
}
