// Chooses what to join, and in what order: the most seeks saved per block moved goes first.
import ./disk { Move }
import ./holes { Holes }
import ./join { join }
import ./landing { landings }
import ./layout { Layout }
import ./span { Span }
import ./volume { Volume }

// Passes each group of moves to `carry_out` as it's chosen.
pub fn plan<E>(volume: Volume, budget: Int, carry_out: fn([Move]) fails E) {
  layout = Layout(volume)
  var planner = Planner { holes: layout.free_space(volume.pins), layout, budget }

  // A block can only be copied to a free one.
  if planner.holes.largest() is none { return }

  for file in 0..volume.files.size { planner.offer(planner.layout.files[file]) }
  while planner.offers.pop(is_better) is some(offer) {
    if planner.take_up(offer) is some(group) { carry_out(group) }
  }
}

// Joining the pieces that have these slots would save `seeks`, and move `cost` blocks.
type Offer { slots: Span, seeks: Int, cost: Int }

// Of two that save as much per block, the cheaper is better, and then the earlier.
fn is_better(a: Offer, b: Offer) -> Bool {
  (i128(b.seeks) * a.cost, a.cost, a.slots.start) < (i128(a.seeks) * b.cost, b.cost, b.slots.start)
}

// An offer goes stale as other joins use up space. One that has become worse waits its turn again,
// but only if it's by more than an eighth, so that it can't go round the queue very often.
fn is_much_worse(now: Offer, then: Offer) -> Bool {
  i128(now.cost) * then.seeks * 8 > i128(then.cost) * now.seeks * 9
}

type Planner {
  layout: Layout,
  holes: Holes,
  budget: Int,  // what's left of it
  offers: Heap<Offer> = Heap(),
}

fn Planner.offer(edit self, slots: Span) {
  run = @layout.pieces(slots)
  if run.size < 2 { return }
  if landings(@layout, @holes, run, @budget).first() is some(cheapest) {
    @offers.push(Offer { slots, seeks: run.size - 1, cost: cheapest.cost }, is_better)
  }
}

// Returns the moves for an offer, if it still holds.
fn Planner.take_up(edit self, offer: Offer) -> List<Move>? {
  run = @layout.pieces(offer.slots)
  if run.size < 2 { return none }
  for landing in landings(@layout, @holes, run, @budget) {
    now = Offer { slots: offer.slots, seeks: run.size - 1, cost: landing.cost }
    if is_much_worse(now, offer) {
      @offers.push(now, is_better)
      return none
    }

    if join(edit @layout, edit @holes, run, landing.start, @budget) is some(moves) {
      @budget -= moves.size
      return moves
    }
  }

  none
}
