// Chooses what to join, and in what order: the most seeks saved per block moved goes first.
//
// A pass has a price, which is the most blocks that it will move for one seek. Each file makes an
// offer to be joined whole. If it can't be at that price, it's split into shorter runs, which make
// offers of their own. Passes are repeated at higher prices, and use the space that others freed.
import ./disk { Move }
import ./holes { Holes }
import ./join { join }
import ./landing { landings }
import ./layout { Layout, Piece }
import ./span { Span }
import ./volume { Volume }

// A longer run than this is only split near its middle, to keep the splitting from being quadratic.
const short_run = 16

// Passes each group of moves to `carry_out` as it's chosen.
pub fn plan<E>(volume: Volume, budget: Size, carry_out: fn([Move]) fails E) {
  layout = Layout(volume)
  var planner = Planner { holes: layout.free_space(volume.pins), layout, budget }

  // A block can only be copied to a free one.
  if planner.holes.largest() is none { return }

  // A join moves at most its run, obstacles of the same size, and one more as large at each edge.
  dearest_join = 4 * (planner.layout.files.map(file => file.size()).max() else 0)
  var seams = planner.seams()
  while seams > 0 and planner.budget > 0 {
    planner.price = next_price(planner.price, planner.budget, seams)
    is_any_price = planner.price >= min(planner.budget, dearest_join)
    for file in 0..volume.file_count() { planner.offer(planner.layout.files[file]) }
    while planner.offers.pop(is_better) is some(offer) {
      if planner.take_up(offer) is some(group) { carry_out(group) }
    }

    seams_before = replace(edit seams, planner.seams())
    if is_any_price and has_stalled(seams_before, seams) { break }
  }
}

// Too high a price spends a small budget on whole files, when parts of them would save more. Too
// low a price joins parts, and then moves them again to join the whole. On sample volumes, twice
// the budget for each seam did best.
fn next_price(price: Int, budget: Int, seams: Int) -> Int {
  min(max(max(2 * price, 2 * budget / seams), 1), budget)
}

// A pass looks at every seam, so a long series of passes that each mend a few would take too long.
fn has_stalled(seams_before: Int, seams: Int) -> Bool {
  (seams_before - seams) * 100 < seams_before
}

// Joining the pieces that have these slots would save `seeks`, and move `cost` blocks.
type Offer { slots: Span, seeks: Int, cost: Int }

// Of two that save as much per block, the cheaper is better, and then the earlier.
fn is_better(a: Offer, b: Offer) -> Bool {
  (i128(b.seeks) * a.cost, a.cost, a.slots.start) < (i128(a.seeks) * b.cost, b.cost, b.slots.start)
}

// An offer goes stale as other joins use up space. One that has become worse waits its turn again,
// but only if it's by more than an eighth, so that it can't go round the queue very often.
fn is_much_worse(now: Offer, then: Offer) -> Bool {
  i128(now.cost) * then.seeks * 8 > i128(then.cost) * now.seeks * 9
}

type Planner {
  layout: Layout,
  holes: Holes,
  budget: Int,  // what's left of it
  price: Int = 0,
  offers: Heap<Offer> = Heap(),
}

// Counts the places where one piece of a file ends and its next begins.
fn Planner.seams(self) -> Int {
  @layout.files.sum(file => max(@layout.pieces(file).size - 1, 0))
}

fn Planner.max_cost(self, run: [Piece]) -> Int {
  Int(min(i128(@price) * (run.size - 1), i128(@budget)))
}

fn Planner.offer(edit self, slots: Span) {
  run = @layout.pieces(slots)
  if run.size < 2 { return }
  if landings(@layout, @holes, run, @max_cost(run)).first() is some(cheapest) {
    @offers.push(Offer { slots, seeks: run.size - 1, cost: cheapest.cost }, is_better)
  } else {
    @offer_parts(run)
  }
}

// Returns the moves for an offer, if it still holds.
fn Planner.take_up(edit self, offer: Offer) -> List<Move>? {
  run = @layout.pieces(offer.slots)
  if run.size < 2 { return none }
  for landing in landings(@layout, @holes, run, @max_cost(run)) {
    now = Offer { slots: offer.slots, seeks: run.size - 1, cost: landing.cost }
    if is_much_worse(now, offer) {
      @offers.push(now, is_better)
      return none
    }

    if join(edit @layout, edit @holes, run, landing.start, @budget) is some(moves) {
      @budget -= moves.sum(move => move.size)
      return moves
    }
  }

  @offer_parts(run)
  none
}

// Splits a run at the piece that's hardest to move. Both parts keep that piece, so that either can
// be joined to it, and every seam is still in a part.
fn Planner.offer_parts(edit self, run: [Piece]) {
  if run.size < 3 { return }
  margin = if run.size > short_run { run.size / 4 } else { 0 }
  middle = run[margin..run.size - margin]
  hardest = middle.find_max_by(piece => (@layout.has_pin(piece.blocks()), piece.size))
    else panic("a run has a middle")

  // If that piece is at an end, its neighbor is shared in its place.
  shared = run[(margin + hardest).clamp(1, run.size - 2)]
  @offer(Span { start: run[0].slot, end: shared.slot + 1 })
  @offer(Span { start: shared.slot, end: run[run.size - 1].slot + 1 })
}
