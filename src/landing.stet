// Finds landing areas, where a run of a file's pieces could lie in one piece. A run is two or more
// pieces that follow one another in a file. Whether there's room for the obstacles is left to join.
import ./block_map { BlockMap }
import ./layout { Layout, Piece }
import ./span { Span }

// Trying every piece of a long run as the one that stays would take quadratic time.
const max_anchors = 8

// So would comparing every pair of its pieces.
const max_compared = 16

// The run would begin at block `start`, and `cost` blocks would have to move, obstacles included.
// `anchor` is the piece that was chosen to stay where it is, and is empty for a landing in a hole.
pub data Landing { start: Int, cost: Int, anchor: Span }

// Of two that cost the same, the one with the larger anchor is tried first.
pub inline fn Landing.is_before(self, other: Landing) -> Bool {
  (@cost < other.cost) | ((@cost == other.cost) & (@anchor.size() > other.anchor.size()))
}

const no_anchor = Span { start: -1, end: -1 }

pub inline fn size_of(run: [Piece]) -> Int {
  run[run.size - 1].offset + run[run.size - 1].size - run[0].offset
}

// What's known of a run, and the most that a landing for it may cost.
pub data Search {
  size: Size,
  hardest: Size,  // the position of the piece that's hardest to move
  spread: Int,    // no two of its pieces' origins are closer than this
  max_cost: Int,
}

// Whether the areas around the run's pieces are all apart. If so, only one piece can stay, and the
// cost around it can be found without looking at the others.
pub inline fn Search.is_scattered(self) -> Bool { @spread >= @size }

// Returns the position of the piece that's hardest to move, or of the first such piece, and the
// size of the smallest.
pub inline fn find_hardest(run: [Piece]) -> (Size, Size) {
  var hardest: Size = 0, most = 0, smallest: Size = run[0].size
  for index, piece in run {
    weight = piece.size | (Int(piece.is_pinned) << 60)
    hardest = if weight > most { index } else { hardest }
    most = max(most, weight)
    smallest = min(smallest, piece.size)
  }

  (hardest, smallest)
}

// The spread of a run also holds for its parts.
pub inline fn spread_of(run: [Piece]) -> Int {
  if run.size > max_compared { return 0 }
  var nearest = Int.max_value()
  for index in 1..run.size {
    origin = run[index].origin()
    for earlier in run[..index] { nearest = min(nearest, (origin - earlier.origin()).abs()) }
  }

  nearest
}

// Passes on the landings, of which some may be repeated. `found` returns the most that the later
// ones may cost. The run lands in `roomy` if it fits there, so that has to be a hole that holds it,
// or else the largest.
pub inline fn each_landing(
  layout: Layout,
  run: [Piece],
  search: Search,
  roomy: Span,
  found: fn(Landing) -> Int,
) {
  size = search.size
  hardest = run[search.hardest]
  var limit = search.max_cost

  // Any pinned piece has to stay.
  if hardest.is_pinned {
    start = hardest.origin() + run[0].offset
    cost = cost_at(layout.map, run, start, hardest.blocks(), limit, max_obstacle: size) else return
    _ = found(Landing { start, cost, anchor: hardest.blocks() })
    return
  }

  has_fit = roomy.size() >= size
  if has_fit { limit = min(limit, size) }

  // The largest anchor goes first, as it's usually the cheapest.
  var anchors = Anchors(run, search.hardest, if search.is_scattered() { size - limit } else { 0 })
  for index in anchors.positions[..anchors.count] {
    anchor = run[index]
    start = anchor.origin() + run[0].offset
    cost = if search.is_scattered() {
      if size - anchor.size > limit { continue }
      area = Span { start, end: start + size }
      cost_of(layout.map, area, size - 2 * anchor.size, 0, anchor.blocks(), limit, size)
        else continue
    } else {
      cost_at(layout.map, run, start, anchor.blocks(), limit, max_obstacle: size) else continue
    }

    limit = min(limit, found(Landing { start, cost, anchor: anchor.blocks() }))
  }

  // A join that fits in a hole can't go wrong, so nothing dearer is worth a look.
  if has_fit {
    if size <= limit {
      _ = found(Landing { start: roomy.start, cost: size, anchor: no_anchor })
    }

    return
  }

  // Every piece has to move unless one happens to be in line, and an anchor that is has been tried.
  if size > limit and run.size <= max_anchors { return }

  // The largest hole needs the least clearing. But pins may hem it in, and every run has its eye on
  // it, so each also tries the holes after its own ends.
  for choice in 0..3 {
    hole = match choice {
      0 => layout.holes.largest
      1 => layout.map.hole_from(run[0].start) else continue
      else => layout.map.hole_from(run[run.size - 1].start) else continue
    }

    for start in [hole.start, hole.end - size] {
      cost = cost_at(layout.map, run, start, no_anchor, limit, max_obstacle: size) else continue
      limit = min(limit, found(Landing { start, cost, anchor: no_anchor }))
    }
  }
}

// Returns landings from all over the disk, cheapest first, for a run that has no pinned piece. They
// lie side by side along each stretch that could be cleared, and the last ends where that does.
pub fn landings_anywhere(map: BlockMap, run: [Piece], max_cost: Int) -> List<Landing> {
  size = size_of(run)
  var landings = List<Landing>()
  map.each_stretch(size, stretch => {
    if stretch.size() < size { return }
    for step in 0..stretch.size().ceil_div(size) {
      start = min(stretch.start + step * size, stretch.end - size)
      cost = cost_at(map, run, start, no_anchor, max_cost, max_obstacle: size) else continue
      landings.push(Landing { start, cost, anchor: no_anchor })
    }
  })

  landings.sort_by_int(landing => landing.cost)
  landings
}

// Returns landings that may have obstacles of any size, cheapest first.
pub fn landings_past_large(edit map: BlockMap, run: [Piece], max_cost: Int) -> List<Landing> {
  hardest = find_hardest(run).0
  var starts: List<Int> = [run[hardest].origin() + run[0].offset]
  if not run[hardest].is_pinned {
    anchors = Anchors(run, hardest, least_size: 0)
    for index in anchors.positions[1..anchors.count] {
      starts.push(run[index].origin() + run[0].offset)
    }

    starts.append(starts_beside_large(edit map, run))
    starts.sort()
    starts.dedup()
  }

  var landings = starts.filter_map(start => {
    cost = try cost_at(map, run, start, no_anchor, max_cost, max_obstacle: max_cost)
    Landing { start, cost, anchor: no_anchor }
  })

  landings.sort_by_int(landing => landing.cost)
  landings
}

// A hole that could hold a piece that's larger than the run could hold the run. So what's left to
// try is sliding that piece along the room that it has, which includes the run's own blocks. These
// areas are at each end of that room, or just clear of the piece when it's at the other end.
fn starts_beside_large(edit map: BlockMap, run: [Piece]) -> List<Int> {
  size = size_of(run)
  var starts = List<Int>()
  for piece in run { map.release(piece.blocks()) }
  map.each_piece_over(size, large => {
    room = map.hole_around(large)
    starts.extend([room.start, room.end - size])
    starts.extend([room.end - large.size() - size, room.start + large.size()])
  })

  map.undo()
  starts
}

// The positions of the pieces to try as anchors.
type Anchors { positions: [Int; max_anchors + 1] = [0; max_anchors + 1], count: Int = 1 }

// Chooses the largest pieces, and the earlier of equals. Of those it lists `first`, and then the
// others that have at least `least_size` blocks.
inline fn Anchors.new(run: [Piece], first: Int, least_size: Int) -> Anchors {
  var anchors = Anchors {}
  anchors.positions[0] = first
  if run.size <= max_anchors {
    for index, piece in run {
      anchors.positions[anchors.count] = index
      anchors.count += Int((piece.size >= least_size) & (index != first))
    }

    return anchors
  }

  var largest = [0; max_anchors]
  for piece in run {
    var size: Int = piece.size
    for place in 0..max_anchors {
      (largest[place], size) = (max(largest[place], size), min(largest[place], size))
    }
  }

  last_size = largest[max_anchors - 1]
  var ties = largest.count(size => size == last_size)
  for index, piece in run {
    ties -= Int(piece.size == last_size)
    is_chosen = piece.size + Int(ties >= 0) > last_size
    anchors.positions[anchors.count] = index
    anchors.count += Int(is_chosen & (piece.size >= least_size) & (index != first))
  }

  anchors
}

// Whether a piece is near enough to stay in the area that has this origin and size, or to touch it.
pub inline fn is_near(piece: Piece, origin: Int, size: Size) -> Bool {
  (piece.origin() - origin).abs() < size
}

// `anchor` is empty, or a piece that stays. If the run has a pinned piece, it has to be pinned too.
// No obstacle may have more than `max_obstacle` blocks.
simd fn cost_at(
  map: BlockMap,
  run: [Piece],
  start: Int,
  anchor: Span,
  max_cost: Int,
  max_obstacle: Int,
) -> Int? {
  size: Size = size_of(run)
  if start < 0 or start > map.block_count - size { return none }
  area = Span { start, end: start + size }
  origin = start - run[0].offset
  var moved: Int = size, touching = 0, pinned = 0
  for piece in run {
    if not (is_near(piece, origin, size) | piece.is_pinned) { continue }
    if piece.origin() == origin { moved -= piece.size } else if piece.is_pinned { return none }
    if piece.is_pinned {
      pinned += piece.size
    } else if piece.blocks().overlaps(area) {
      touching += piece.size
    }
  }

  if moved > max_cost { return none }
  cost_of(map, area, moved - touching, pinned, anchor, max_cost, max_obstacle)
}

// This is the planner's hottest code, so it finds the cost without visiting the obstacles. They are
// all the movable pieces that touch the area, less the run's own. So `own_cost` is how many of the
// run's blocks move, less those in its movable pieces that touch the area. `pinned` is how many of
// them are stuck there.
inline fn cost_of(
  map: BlockMap,
  area: Span,
  own_cost: Int,
  pinned: Int,
  anchor: Span,
  max_cost: Int,
  max_obstacle: Int,
) -> Int? {
  if area.start < 0 or area.end > map.block_count { return none }
  head = map.window(area.start)
  var cost = own_cost + (head.movable & first_bits(area.size())).count_ones()
  var stuck = (head.stuck() & first_bits(area.size())).count_ones(), block = area.start + 64
  while block < area.end and cost <= max_cost and stuck <= pinned {
    cell = map.window(block)
    cost += (cell.movable & first_bits(area.end - block)).count_ones()
    stuck += (cell.stuck() & first_bits(area.end - block)).count_ones()

    skipped = after_window(block, anchor) - block - 64
    if pinned > 0 { stuck += skipped } else { cost += skipped }
    block += 64 + skipped
  }

  if (cost > max_cost) | (stuck > pinned) { return none }

  // An obstacle is shifted whole, so that clearing it never adds a fragment.
  largest = min(max_obstacle, max_cost)
  before = map.overhang_before(area.start, largest)
  after = map.overhang_after(area.end, largest)
  cost += before + after
  if cost > max_cost { return none }

  // A piece that doesn't stick out counts as empty here.
  first_size = before + map.overhang_after(area.start, largest)
  last_size = after + map.overhang_before(area.end, largest)
  if max(first_size, last_size) > largest { none } else { cost }
}

// Returns where the next window of an area begins. The inside of a long anchor is skipped.
pub inline fn after_window(block: Int, anchor: Span) -> Int {
  if anchor.end > block + 64 and anchor.start <= block { anchor.end } else { block + 64 }
}

// Returns a mask of a window's first `count` blocks, or of all 64.
pub inline fn first_bits(count: Int) -> u64 { u64.max_value() >> (64 - min(count, 64)) }
