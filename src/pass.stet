// Makes one pass over the files, in which the most extra seeks saved per block moved goes first.
//
// A pass has a price, which is the most blocks that it will move for one seek. Each file makes an
// offer to be joined whole. If it can't be at that price, it's split into shorter runs, which make
// offers of their own.
//
// A pass *stalls* if it saves under 1% of the seams that it began with, however often their files
// are read. The next one then only tries the runs that its higher price could help, unless that
// price is enough for any join.
import parallel
import ./draft { Draft }
import ./join { are_far_apart }
import ./landing { Landing, Search, each_landing, find_hardest, size_of, spread_of }
import ./layout { Layout, Piece }
import ./offers { Offer, Offers }
import ./padded { padded_list }
import ./pieces { Pieces }
import ./prices { Prices, Terms }
import ./reads { Count, Reads, reads_of, reads_of_piece }
import ./span { Span }
import ./volume { Volume }

// A longer run than this is only split near its middle, to keep the splitting from being quadratic.
const short_run = 16

// A pass's first offers are made for this many files at a time, in parts that the cores share.
const files_at_once = 16_384
const files_per_part = 128

// The latest of a series of passes. Until the first begins, it's like one that saved nothing.
pub type Pass {
  pub readonly prices: Prices,
  pub readonly seams_before: Int = 0,
  pub readonly follows_stall: Bool = false,
  offers: Offers = Offers(),

  // These are scratch space.
  landings: List<Landing> = [],
  made: List<Offer> = [],
}

pub fn Pass.new(take prices: Prices) -> Pass { Pass { prices } }

// Returns a draft that has no moves yet, and a series of passes for it. For speed, they're made
// side by side.
pub fn set_out(volume: Volume, budget: Size, reads: Reads?) -> (Draft, Pass) {
  files = volume.pieces
  parallel.both_complete(
    () => Draft(volume, budget, reads),
    () => Pass(Prices(files, reads, file => files.of_file(file).size() - 1)),
  )
}

pub fn Pass.has_begun(self) -> Bool { @seams_before > 0 }

// These three are given the seams that are left.
pub fn Pass.has_saved(self, seams: Int) -> Bool { seams < @seams_before }

// A pass looks at every seam, so a long series of passes that each mend a few would take too long.
pub fn Pass.has_stalled(self, seams: Int) -> Bool { (@seams_before - seams) * 100 < @seams_before }

pub fn Pass.has_stalled_at_any_price(self, seams: Int) -> Bool {
  @prices.is_any_price and @has_stalled(seams)
}

// Begins the next pass, at a higher price. It has no offers yet. `quarters` is as for the prices.
pub fn Pass.begin(edit self, budget: Int, seams: Int, quarters: Int = 4) {
  @follows_stall = @has_stalled(seams)
  @prices.raise(budget, seams, @follows_stall, quarters)
  @seams_before = seams
}

// Makes the offers for every file that isn't left out.
pub fn Pass.offer_files(edit self, draft: Draft, files: Pieces, reads: Reads?) {
  part_count = min(files.file_count(), files_at_once).ceil_div(files_per_part)
  var parts = padded_list(part_count, List<Offer>())
  for first in 0..files.file_count() by files_at_once {
    parts.parallel_each((part, edit made) => {
      start = first + part * files_per_part
      var run = List<Piece>()
      made.item.clear()
      for file in start..min(start + files_per_part, files.file_count()) {
        numbers = files.of_file(file)
        if not draft.layout.is_to_be_joined(numbers) { continue }
        terms = @prices.terms(reads_of(reads, file), draft.budget)
        if terms.price == 0 and terms.max_cost(numbers.size() - 1) == 0 { continue }
        draft.layout.list_pieces(numbers, edit run)
        if run.size > 1 {
          offer(draft.layout, terms, run, known_spread: 0, edit made.item)
        }
      }
    })

    for made in parts {
      for each_offer in made.item { @offers.push(each_offer) }
    }
  }
}

// Tries the best offer, or returns false if the pass is over. It ends when the budget is spent, or
// no offer is left. `run` is scratch space.
pub inline fn Pass.take_up_next(
  edit self,
  edit draft: Draft,
  files: Pieces,
  reads: Reads?,
  edit run: List<Piece>,
) -> Bool {
  if draft.budget == 0 { return false }
  best = @offers.pop() else return false
  @prefetch_upcoming(draft.layout)

  // Other joins may have merged the offer's pieces since it was made.
  start = draft.layout.owner_of(best.pieces.start)
  draft.layout.list_pieces(Span { ..best.pieces, start }, edit run)
  if run.size > 1 {
    @take_up(edit draft, best, reads_of_piece(reads, files, start), run)
  }

  true
}

// Much of a join's time would go in waiting for memory. The pieces are fetched first, since they
// say which parts of the map to fetch.
inline fn Pass.prefetch_upcoming(self, layout: Layout) {
  upcoming = @offers.upcoming()
  if upcoming.get(upcoming.size - 6) is some(pieces) { layout.prefetch_pieces(pieces) }
  if upcoming.get(upcoming.size - 2) is some(pieces) { layout.prefetch_blocks(pieces) }
}

inline fn extra_seeks_of(terms: Terms, run: [Piece]) -> Int { terms.reads * (run.size - 1) }

// Whether the price is enough for any join of the run or a part of it. A join costs at most four
// times its size, and saves a seek for at least every two pieces.
inline fn covers(price: Int, run: [Piece]) -> Bool { run.all(piece => 8 * piece.size <= price) }

// Adds an offer for the run to `made`, or else offers for its parts. `known_spread` may be too low.
simd fn offer(
  layout: Layout,
  terms: Terms,
  whole: [Piece],
  known_spread: Int,
  edit made: List<Offer>,
) {
  var run = whole, spread = known_spread
  while not covers(terms.stalled_price, run) {
    size: Size = size_of(run)
    if spread < size { spread = spread_of(run) }
    (hardest, smallest) = find_hardest(run)
    search = Search { size, hardest, spread, max_cost: terms.max_cost(run.size - 1) }

    // Every seek that's saved then takes a piece's move, in this run or any part of it.
    if search.is_scattered() & (smallest > terms.price) { return }

    may_be_cheap = (not search.is_scattered()) | (size - run[hardest].size <= search.max_cost)
    if may_be_cheap and cheapest(layout, run, search) is some(cost) {
      pieces = Span { start: run[0].number, end: run[run.size - 1].number + 1 }
      made.push(Offer { pieces, extra_seeks: extra_seeks_of(terms, run), cost })
      return
    }

    shared = split_point(run, hardest) else return
    offer(layout, terms, run[..=shared], spread, edit made)
    run = run[shared..]
  }
}

// A landing costs the same in any hole that holds the run, so this needn't find the best fit.
simd fn cheapest(layout: Layout, run: [Piece], search: Search) -> Int? {
  var cost: Int? = none
  each_landing(layout, run, search, layout.holes.largest, landing => {
    cost = landing.cost
    landing.cost - 1
  })

  cost
}

// A run is split at the piece that's hardest to move. Both parts keep that piece, so that either
// can be joined to it, and every seam is still in a part.
inline fn split_point(run: [Piece], hardest: Int) -> Int? {
  if run.size < 3 { return none }
  if run.size > short_run {
    margin = run.size / 4
    return margin + find_hardest(run[margin..run.size - margin]).0
  }

  // If that piece is at an end, its neighbor is shared in its place.
  hardest.clamp(1, run.size - 2)
}

// Joins an offer's run, if the offer still holds. If not, it's offered again, or else its parts
// are.
pub simd fn Pass.take_up(edit self, edit draft: Draft, taken: Offer, reads: Count, run: [Piece]) {
  terms = @prices.terms(reads, draft.budget)
  search = Search {
    size: size_of(run),
    hardest: find_hardest(run).0,
    spread: spread_of(run),
    max_cost: terms.max_cost(run.size - 1),
  }

  dearer_cost = @list_landings(edit draft.layout, run, search, taken, extra_seeks_of(terms, run))
  are_apart =
    not @landings.is_empty() and are_far_apart(run, search, draft.layout.holes.largest.size())
  for index, landing in @landings {
    if @landings[..index].any(earlier => earlier.start == landing.start) { continue }
    if draft.join(run, are_apart, landing) { return }
  }

  if not @landings.is_empty() { draft.layout.holes.find_largest(draft.layout.map) }
  if dearer_cost is some(cost) {
    @offers.push(Offer { pieces: taken.pieces, extra_seeks: extra_seeks_of(terms, run), cost })
  } else if split_point(run, search.hardest) is some(shared) {
    offer(draft.layout, terms, run[..=shared], search.spread, edit @made)
    offer(draft.layout, terms, run[shared..], search.spread, edit @made)
    for made in @made { @offers.push(made) }
    @made.clear()
  }
}

// An offer goes stale as other joins use up space. One that has become worse waits its turn again,
// but only if it's by more than an eighth, so that it can't go round the queue very often.
fn is_much_worse(now: Offer, then: Offer) -> Bool {
  i128(now.cost) * then.extra_seeks * 8 > i128(then.cost) * now.extra_seeks * 9
}

// Lists the landings that aren't much worse than what was offered, in the order that they're tried.
// Returns the cost of the cheapest of the others.
inline fn Pass.list_landings(
  edit self,
  edit layout: Layout,
  run: [Piece],
  search: Search,
  taken: Offer,
  extra_seeks: Int,
) -> Int? {
  var hole = layout.holes.largest
  if search.size <= min(search.max_cost, hole.size()) {
    hole = layout.holes.best_fit(layout.map, search.size) else panic("the largest hole fits")
  }

  var dearer_cost: Int? = none
  @landings.clear()
  each_landing(layout, run, search, hole, landing => {
    if is_much_worse(Offer { ..taken, extra_seeks, cost: landing.cost }, taken) {
      dearer_cost = landing.cost
      return landing.cost - 1
    }

    insert_in_order(edit @landings, landing)
    search.max_cost
  })

  dearer_cost
}

inline fn insert_in_order(edit landings: List<Landing>, landing: Landing) {
  var place = landings.size
  landings.push(landing)
  while place > 0 and landing.is_before(landings[place - 1]) {
    landings[place] = landings[place - 1]
    place -= 1
  }

  landings[place] = landing
}
