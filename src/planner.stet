// Chooses what to join, and in what order: the most seeks saved per block moved goes first. A seek
// counts once for each read of its file, and if no reads are given, each file has one.
//
// A pass has a price, which is the most blocks that it will move for one seek. Each file makes an
// offer to be joined whole. If it can't be at that price, it's split into shorter runs, which make
// offers of their own. Passes are repeated at higher prices, and use the space that others freed.
// But after a pass that stalls, only the runs that a higher price could help are tried again, until
// the price is high enough for any join. If that pass stalls too, only the busier files go on.
//
// All of that is one round. Even a pass that stalls can make room for many joins, so rounds are
// repeated until one saves nothing. A file that's to be joined first gets passes of its own, before
// the first round.
part named_file

import parallel
import ./draft { Draft }
import ./groups { Groups }
import ./join { are_far_apart }
import ./landing {
  Landing, Search, each_landing, find_hardest, landings_anywhere, landings_past_large, size_of,
  spread_of,
}
import ./layout { Layout, Piece }
import ./offers { Offer, Offers }
import ./padded { padded_list }
import ./pieces { Pieces }
import ./prices { Prices, Terms, dearest_join_in }
import ./reads { Reads, reads_of, reads_of_piece }
import ./span { Span }
import ./volume { Volume }

// A longer run than this is only split near its middle, to keep the splitting from being quadratic.
const short_run = 16

// A pass's first offers are made for this many files at a time, in parts that the cores share.
const files_at_once = 16_384
const files_per_part = 128

// Groups are handed over in batches of about this many copies. Each handover holds the planner up,
// but so does a large last batch, so they shrink as the budget runs out.
const largest_batch = 65_536
const smallest_batch = 4096

pub fn Planner.new(
  volume: Volume,
  budget: Size,
  reads: Reads? = none,
  named: Int? = none,
) -> Planner {
  files = volume.pieces

  // Every group has to save an extra seek, so a file that's never read can't be joined.
  if named is some(file) and reads_of(reads, file) > 0 and volume.fragments_of(file) > 1 {
    attempt = join_named(volume, budget, file)
    var planner = Planner { ..take attempt.planner, reads }
    planner.begin_round(files)
    return planner
  }

  (draft, prices) = parallel.both_complete(
    () => Draft(volume, budget, reads),
    () => Prices(files, reads, file => files.of_file(file).size() - 1),
  )

  Planner { budget_before_round: budget, draft, reads, prices }
}

// Replaces `groups` with the next ones, or returns false if there are no more. `files` has to be
// from the volume that the planner was made for.
pub simd fn Planner.choose(edit self, files: Pieces, edit groups: Groups) -> Bool {
  var run = List<Piece>()
  batch_size = (@draft.budget / 2).clamp(smallest_batch, largest_batch)
  while @draft.budget > 0 and not @is_finished and @draft.groups.copies < batch_size {
    if @offers.pop() is some(best) {
      @prefetch_upcoming()
      @try_offer(files, best, edit run)
    } else if @has_stalled_too_long() {
      @is_finished = true
    } else if @is_worth_a_pass() or @turn_to_busier_files(files) {
      @begin_pass(files)
    } else {
      @is_finished = not @turn_to_next_round(files)
    }
  }

  @draft.hand_over(edit groups)
  groups.copies > 0
}

// Other joins may have merged the offer's pieces since it was made. `run` is scratch space.
inline fn Planner.try_offer(edit self, files: Pieces, taken: Offer, edit run: List<Piece>) {
  start = @draft.layout.owner_of(taken.pieces.start)
  @draft.layout.list_pieces(Span { ..taken.pieces, start }, edit run)
  if run.size < 2 { return }
  reads = reads_of_piece(@reads, files, start)
  @take_up(taken, @prices.terms(reads, @draft.budget), run)
}

// Returns false if the last round saved nothing. Every group costs a copy or more.
fn Planner.turn_to_next_round(edit self, files: Pieces) -> Bool {
  if @draft.budget == @budget_before_round { return false }
  @begin_round(files)
  @is_later_round = true
  true
}

// The round's moves are those that a new planner would make of the disk as it is.
fn Planner.begin_round(edit self, files: Pieces) {
  @draft.layout.refresh(files, @reads)
  @prices = Prices(files, @reads, file => @draft.layout.seams_in(files.of_file(file)))
  (@budget_before_round, @seams_before) = (@draft.budget, 0)
}

fn Planner.has_stalled_too_long(self) -> Bool {
  @is_later_round
    and @stalled_seams >= @max_stalled_seams
    and has_stalled(@seams_before, @draft.layout.seams)
}

fn Planner.is_worth_a_pass(self) -> Bool {
  if @draft.layout.seams == 0 or not @draft.can_copy() { return false }
  not (@prices.is_any_price and has_stalled(@seams_before, @draft.layout.seams))
}

// A pass that stalls may still have made room for a busy file, which is worth another try if the
// rest are left out. Returns false if there's none to try.
fn Planner.turn_to_busier_files(edit self, files: Pieces) -> Bool {
  if @draft.layout.seams == 0 or @draft.layout.seams >= @seams_before { return false }
  median = @prices.median_reads(file => @draft.layout.is_to_be_joined(files.of_file(file)))
  @draft.layout.leave_out(files, @reads, most_reads: median else return false)
  @draft.layout.seams > 0
}

fn Planner.begin_pass(edit self, files: Pieces) {
  is_stalled = has_stalled(@seams_before, @draft.layout.seams)
  if @is_later_round and is_stalled { @stalled_seams += @draft.layout.seams }
  @prices.raise(@draft.budget, @draft.layout.seams, is_stalled)
  @seams_before = @draft.layout.seams

  part_count = min(files.file_count(), files_at_once).ceil_div(files_per_part)
  var parts = padded_list(part_count, List<Offer>())
  for first in 0..files.file_count() by files_at_once {
    parts.parallel_each((part, edit made) => {
      start = first + part * files_per_part
      var run = List<Piece>()
      made.item.clear()
      for file in start..min(start + files_per_part, files.file_count()) {
        numbers = files.of_file(file)
        if not @draft.layout.is_to_be_joined(numbers) { continue }
        terms = @prices.terms(reads_of(@reads, file), @draft.budget)
        if terms.price == 0 and terms.max_cost(numbers.size() - 1) == 0 { continue }
        @draft.layout.list_pieces(numbers, edit run)
        if run.size > 1 {
          offer(@draft.layout, terms, run, known_spread: 0, edit made.item)
        }
      }
    })

    for made in parts {
      for each_offer in made.item { @offers.push(each_offer) }
    }
  }
}

// Much of a join's time would go in waiting for memory. The pieces are fetched first, since they
// say which parts of the map to fetch.
inline fn Planner.prefetch_upcoming(self) {
  upcoming = @offers.upcoming()
  if upcoming.get(upcoming.size - 6) is some(pieces) { @draft.layout.prefetch_pieces(pieces) }
  if upcoming.get(upcoming.size - 2) is some(pieces) { @draft.layout.prefetch_blocks(pieces) }
}

// A pass looks at every seam, so a long series of passes that each mend a few would take too long.
fn has_stalled(seams_before: Int, seams: Int) -> Bool {
  (seams_before - seams) * 100 < seams_before
}

// An offer goes stale as other joins use up space. One that has become worse waits its turn again,
// but only if it's by more than an eighth, so that it can't go round the queue very often.
fn is_much_worse(now: Offer, then: Offer) -> Bool {
  i128(now.cost) * then.extra_seeks * 8 > i128(then.cost) * now.extra_seeks * 9
}

pub type Planner {
  draft: Draft,
  reads: Reads?,

  // After the first round, a stall ends the run once the passes that follow one have looked at this
  // many seams in all. With no limit, a crowded disk would take far longer, and gain little.
  max_stalled_seams: Int = 100_000,
  stalled_seams: Int = 0,
  is_finished: Bool = false,

  // These are about the latest round.
  is_later_round: Bool = false,
  budget_before_round: Int,

  // These are about the latest pass.
  prices: Prices,
  seams_before: Int = 0,
  offers: Offers = Offers(),

  // These are scratch space.
  landings: List<Landing> = [],
  made: List<Offer> = [],
}

inline fn extra_seeks_of(terms: Terms, run: [Piece]) -> Int { terms.reads * (run.size - 1) }

// Whether the price is enough for any join of the run or a part of it. A join costs at most four
// times its size, and saves a seek for at least every two pieces.
inline fn covers(price: Int, run: [Piece]) -> Bool { run.all(piece => 8 * piece.size <= price) }

// Adds an offer for the run to `made`, or else offers for its parts. `known_spread` may be too low.
simd fn offer(
  layout: Layout,
  terms: Terms,
  whole: [Piece],
  known_spread: Int,
  edit made: List<Offer>,
) {
  var run = whole, spread = known_spread
  while not covers(terms.stalled_price, run) {
    size: Size = size_of(run)
    if spread < size { spread = spread_of(run) }
    (hardest, smallest) = find_hardest(run)
    search = Search { size, hardest, spread, max_cost: terms.max_cost(run.size - 1) }

    // Every seek that's saved then takes a piece's move, in this run or any part of it.
    if search.is_scattered() & (smallest > terms.price) { return }

    may_be_cheap = (not search.is_scattered()) | (size - run[hardest].size <= search.max_cost)
    if may_be_cheap and cheapest(layout, run, search) is some(cost) {
      pieces = Span { start: run[0].number, end: run[run.size - 1].number + 1 }
      made.push(Offer { pieces, extra_seeks: extra_seeks_of(terms, run), cost })
      return
    }

    shared = split_point(run, hardest) else return
    offer(layout, terms, run[..=shared], spread, edit made)
    run = run[shared..]
  }
}

// A landing costs the same in any hole that holds the run, so this needn't find the best fit.
simd fn cheapest(layout: Layout, run: [Piece], search: Search) -> Int? {
  var cost: Int? = none
  each_landing(layout, run, search, layout.holes.largest, landing => {
    cost = landing.cost
    landing.cost - 1
  })

  cost
}

// A run is split at the piece that's hardest to move. Both parts keep that piece, so that either
// can be joined to it, and every seam is still in a part.
inline fn split_point(run: [Piece], hardest: Int) -> Int? {
  if run.size < 3 { return none }
  if run.size > short_run {
    margin = run.size / 4
    return margin + find_hardest(run[margin..run.size - margin]).0
  }

  // If that piece is at an end, its neighbor is shared in its place.
  hardest.clamp(1, run.size - 2)
}

// Joins an offer's run, if the offer still holds.
simd fn Planner.take_up(edit self, taken: Offer, terms: Terms, run: [Piece]) {
  search = Search {
    size: size_of(run),
    hardest: find_hardest(run).0,
    spread: spread_of(run),
    max_cost: terms.max_cost(run.size - 1),
  }

  dearer_cost = @list_landings(run, search, taken, extra_seeks_of(terms, run))
  are_apart =
    not @landings.is_empty() and are_far_apart(run, search, @draft.layout.holes.largest.size())
  for index, landing in @landings {
    if @landings[..index].any(earlier => earlier.start == landing.start) { continue }
    if @draft.join(run, are_apart, landing) { return }
  }

  if not @landings.is_empty() { @draft.layout.holes.find_largest(@draft.layout.map) }
  if dearer_cost is some(cost) {
    @offers.push(Offer { pieces: taken.pieces, extra_seeks: extra_seeks_of(terms, run), cost })
  } else if split_point(run, search.hardest) is some(shared) {
    offer(@draft.layout, terms, run[..=shared], search.spread, edit @made)
    offer(@draft.layout, terms, run[shared..], search.spread, edit @made)
    for made in @made { @offers.push(made) }
    @made.clear()
  }
}

// Lists the landings that aren't much worse than what was offered, in the order that they're tried.
// Returns the cost of the cheapest of the others.
inline fn Planner.list_landings(
  edit self,
  run: [Piece],
  search: Search,
  taken: Offer,
  extra_seeks: Int,
) -> Int? {
  var hole = @draft.layout.holes.largest
  if search.size <= min(search.max_cost, hole.size()) {
    hole = @draft.layout.holes.best_fit(@draft.layout.map, search.size)
      else panic("the largest hole fits")
  }

  var dearer_cost: Int? = none
  @landings.clear()
  each_landing(@draft.layout, run, search, hole, landing => {
    if is_much_worse(Offer { ..taken, extra_seeks, cost: landing.cost }, taken) {
      dearer_cost = landing.cost
      return landing.cost - 1
    }

    insert_in_order(edit @landings, landing)
    search.max_cost
  })

  dearer_cost
}

inline fn insert_in_order(edit landings: List<Landing>, landing: Landing) {
  var place = landings.size
  landings.push(landing)
  while place > 0 and landing.is_before(landings[place - 1]) {
    landings[place] = landings[place - 1]
    place -= 1
  }

  landings[place] = landing
}
