// Finds landing areas, where a run of a file's pieces could lie in one piece. A run is two or more
// pieces that follow one another in a file. Whether there's room for the obstacles is left to join.
import ./block_map { BlockMap, Cell }
import ./layout { Layout, Piece }
import ./span { Span }

// Trying every piece of a long run as the one that stays would take quadratic time.
const max_anchors = 8

// So would comparing every pair of its pieces.
const max_compared = 16

// The run would begin at block `start`, and `cost` blocks would have to move, obstacles included.
// `anchor` is the piece that was chosen to stay where it is, and is empty for a landing in a hole.
pub data Landing { start: Int, cost: Int, anchor: Span }

// Of two that cost the same, the one with the larger anchor is tried first.
pub inline fn Landing.is_before(self, other: Landing) -> Bool {
  (@cost < other.cost) | ((@cost == other.cost) & (@anchor.size() > other.anchor.size()))
}

const no_anchor = Span { start: -1, end: -1 }

pub inline fn size_of(run: [Piece]) -> Int {
  run[run.size - 1].slot + run[run.size - 1].size - run[0].slot
}

// Returns the position of the piece that's hardest to move, or of the first such piece.
pub inline fn find_hardest(run: [Piece]) -> Int {
  var hardest = 0, most = 0
  for index, piece in run {
    weight = piece.size | (Int(piece.is_pinned) << 60)
    hardest += (index - hardest) * Int(weight > most)
    most = max(most, weight)
  }

  hardest
}

// Whether it's known that the areas around the run's pieces are all apart. If so, the same goes for
// any part of the run, and the cost around one piece can be found without looking at the others.
pub inline fn is_scattered(run: [Piece]) -> Bool {
  if run.size > max_compared { return false }
  var nearest = Int.max_value()
  for index in 1..run.size {
    for earlier in run[..index] {
      nearest = min(nearest, (run[index].origin() - earlier.origin()).abs())
    }
  }

  nearest >= size_of(run)
}

// What's known of a run, and the most that a landing for it may cost.
pub data Search { hardest: Int, is_scattered: Bool, max_cost: Int }

// Passes on the landings, of which some may be repeated. `found` returns the most that the later
// ones may cost. `fit` gives the start of the smallest hole that would hold the run.
pub inline fn each_landing(
  layout: Layout,
  run: [Piece],
  search: Search,
  fit: Int,
  found: fn(Landing) -> Int,
) {
  size = size_of(run)
  hardest = run[search.hardest]
  var limit = search.max_cost

  // Any pinned piece has to stay. Otherwise the largest goes first, as it's usually the cheapest.
  has_fit = not hardest.is_pinned and layout.holes.largest.size() >= size
  if has_fit { limit = min(limit, size) }
  if search.is_scattered and size - hardest.size > limit { return }
  if landing_around(layout.map, run, hardest, search.is_scattered, limit) is some(landing) {
    limit = min(limit, found(landing))
  }

  if hardest.is_pinned { return }
  var (least_size, ties) = anchor_sizes(run)
  for index, piece in run {
    if piece.size == least_size { ties -= 1 }
    is_anchor = (piece.size > least_size) | ((piece.size == least_size) & (ties >= 0))
    is_too_small = search.is_scattered & (size - piece.size > limit)
    if not is_anchor | is_too_small | (index == search.hardest) { continue }
    if landing_around(layout.map, run, piece, search.is_scattered, limit) is some(landing) {
      limit = min(limit, found(landing))
    }
  }

  // A join that fits in a hole can't go wrong, so nothing dearer is worth a look.
  if has_fit {
    if size <= limit {
      _ = found(Landing { start: fit, cost: size, anchor: no_anchor })
    }

    return
  }

  // Every piece has to move unless one happens to be in line, and an anchor that is has been tried.
  if size > limit and run.size <= max_anchors { return }

  // The largest hole needs the least clearing. But pins may hem it in, and every run has its eye on
  // it, so each also tries the holes after its own ends.
  for choice in 0..3 {
    hole = match choice {
      0 => layout.holes.largest
      1 => layout.map.hole_from(run[0].start) else continue
      else => layout.map.hole_from(run[run.size - 1].start) else continue
    }

    for start in [hole.start, hole.end - size] {
      cost = cost_at(layout.map, run, start, no_anchor, limit) else continue
      limit = min(limit, found(Landing { start, cost, anchor: no_anchor }))
    }
  }
}

// The largest pieces are the anchors. Returns the size of the least, and how many have that size.
inline fn anchor_sizes(run: [Piece]) -> (Int, Int) {
  if run.size <= max_anchors { return (0, 0) }
  var largest = [0; max_anchors]
  for piece in run {
    var size = piece.size
    for place in 0..max_anchors {
      (largest[place], size) = (max(largest[place], size), min(largest[place], size))
    }
  }

  least = largest[max_anchors - 1]
  (least, largest.count(size => size == least))
}

inline fn landing_around(
  map: BlockMap,
  run: [Piece],
  anchor: Piece,
  is_scattered: Bool,
  max_cost: Int,
) -> Landing? {
  start = anchor.origin() + run[0].slot
  cost = if is_scattered and not anchor.is_pinned {
    own = Own { moved: size_of(run) - anchor.size, touching: anchor.size, pinned: 0 }
    try cost_of(map, Span { start, end: start + size_of(run) }, own, anchor.blocks(), max_cost)
  } else {
    try cost_at(map, run, start, anchor.blocks(), max_cost)
  }

  Landing { start, cost, anchor: anchor.blocks() }
}

// How many of a run's own blocks would move, are in movable pieces that touch the area, and are in
// pinned pieces.
type Own { moved: Int, touching: Int, pinned: Int }

fn cost_at(map: BlockMap, run: [Piece], start: Int, anchor: Span, max_cost: Int) -> Int? {
  area = Span { start, end: start + size_of(run) }
  origin = start - run[0].slot
  var own = Own { moved: 0, touching: 0, pinned: 0 }
  for piece in run {
    if piece.is_pinned {
      if piece.origin() != origin { return none }
      own.pinned += piece.size
    } else {
      own.moved += piece.size * Int(piece.origin() != origin)
      own.touching += piece.size * Int(piece.blocks().overlaps(area))
      if own.moved > max_cost { return none }
    }
  }

  cost_of(map, area, own, anchor, max_cost)
}

// This is the planner's hottest code, so it finds the cost without visiting the obstacles. They are
// all the pieces that touch the area, less the run's own.
inline fn cost_of(map: BlockMap, area: Span, own: Own, anchor: Span, max_cost: Int) -> Int? {
  if area.start < 0 or area.end > map.block_count { return none }
  var cost = own.moved - own.touching, stuck = 0, block = area.start
  while block < area.end {
    next = after_window(block, anchor)
    cell = map.window(block)
    mask = first_bits(area.end - block)
    cost += (cell.movable & mask).count_ones()
    stuck += (cell.stuck() & mask).count_ones()

    skipped = next - block - 64
    if own.pinned > 0 { stuck += skipped } else { cost += skipped }
    if (cost > max_cost) | (stuck > own.pinned) { return none }
    block = next
  }

  // An obstacle is shifted whole, so that clearing it never adds a fragment, and only if it's
  // small.
  largest = min(area.size(), max_cost)
  before = map.overhang_before(area.start, largest)
  after = map.overhang_after(area.end, largest)
  cost += before + after
  if cost > max_cost { return none }
  if before > 0 and before + map.overhang_after(area.start, largest) > largest { return none }
  if after > 0 and after + map.overhang_before(area.end, largest) > largest { return none }
  cost
}

// Returns where the next window of an area begins. The inside of a long anchor is skipped.
pub inline fn after_window(block: Int, anchor: Span) -> Int {
  if anchor.end > block + 64 and anchor.start <= block { anchor.end } else { block + 64 }
}

// Returns a mask of a window's first `count` blocks, or of all 64.
pub inline fn first_bits(count: Int) -> u64 { u64.max_value() >> (64 - min(count, 64)) }
