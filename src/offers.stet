// The offers that are waiting their turn, best first.
//
// There are very many offers, but few pairs of saving and cost. So each such rank has a list, which
// is sorted when its turn comes, and only the ranks are kept in a heap.
import ./span { Span }

// Joining the pieces that have these numbers would save `extra_seeks`, and move `cost` blocks.
pub data Offer { pieces: Span, extra_seeks: Int, cost: Int }

// The ranks below both of these are found in a table, and the others in a map.
const table_extra_seeks = 16
const table_costs = 512

pub type Offers {
  queues: List<Queue> = [Queue {}],  // the first is never used, so that 0 can stand for none
  unused: List<Int> = [],
  table: List<Int> = List.filled(table_extra_seeks * table_costs, 0),
  others: Map<(Int, Int), Int> = Map(),
  ranks: Heap<Rank> = Heap(),  // those that have an offer
}

type Rank { extra_seeks: Int, cost: Int, queue: Int }

// Once a queue is open, `waiting` is sorted with the earliest last, and new offers go in `late`.
type Queue { is_open: Bool = false, waiting: List<Span> = [], late: Heap<Span> = Heap() }

// Of two that save as much per block, the cheaper is better, and then the earlier.
inline fn is_better(a: Rank, b: Rank) -> Bool {
  (a_worth, b_worth) = (i128(a.extra_seeks) * b.cost, i128(b.extra_seeks) * a.cost)
  (a_worth > b_worth) | ((a_worth == b_worth) & (a.cost < b.cost))
}

inline fn is_earlier(a: Span, b: Span) -> Bool { a.start < b.start }

pub fn Offers.new() -> Offers { Offers {} }

pub fn Offers.push(edit self, offer: Offer) {
  edit index = if is_in_table(offer.extra_seeks, offer.cost) {
    @table[offer.extra_seeks * table_costs + offer.cost]
  } else {
    @others.get_or_insert((offer.extra_seeks, offer.cost), 0)
  }

  if index == 0 {
    index = @unused.pop() else @queues.size
    if index == @queues.size { @queues.push(Queue {}) }
    @ranks.push(Rank { extra_seeks: offer.extra_seeks, cost: offer.cost, queue: index }, is_better)
  }

  edit queue = @queues[index]
  if queue.is_open {
    queue.late.push(offer.pieces, is_earlier)
  } else {
    queue.waiting.push(offer.pieces)
  }
}

pub fn Offers.pop(edit self) -> Offer? {
  Rank { extra_seeks, cost, queue: index } = try @ranks.peek()
  edit queue = @queues[index]
  pieces = queue.pop()
  if queue.waiting.is_empty() and queue.late.is_empty() {
    queue = Queue {}
    @unused.push(index)
    @ranks.pop(is_better)
    if is_in_table(extra_seeks, cost) {
      @table[extra_seeks * table_costs + cost] = 0
    } else {
      _ = @others.swap_remove((extra_seeks, cost))
    }
  }

  Offer { pieces, extra_seeks, cost }
}

// Returns the pieces of some offers that are likely to come soon, with the soonest last.
pub inline fn Offers.upcoming(self) -> [Span] { @queues[@ranks.peek()?.queue else 0].waiting }

inline fn is_in_table(extra_seeks: Int, cost: Int) -> Bool {
  extra_seeks < table_extra_seeks and cost < table_costs
}

inline fn Queue.pop(edit self) -> Span {
  if not @is_open {
    @is_open = true
    @waiting.reverse()
    if not @waiting.is_sorted_by(pieces => -pieces.start) {
      @waiting.sort_by_int(pieces => -pieces.start)
    }
  }

  is_late_first =
    @late.peek() is some(late) and (@waiting.last().map(last => is_earlier(late, last)) else true)
  (if is_late_first { @late.pop(is_earlier) } else { @waiting.pop() })
    else panic("a rank has an offer")
}
