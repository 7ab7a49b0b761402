// Works out the shifts that bring a run of pieces to its landing area, and clear that area first.
//
// A trial changes the block map as it goes, and takes that back if it fails. On a full disk most
// do, so what only a successful one needs is left until last.
import ./bits { each_bit }
import ./block_map { BlockMap }
import ./disk { Shift }
import ./groups { Groups }
import ./landing { Landing, Search, after_window, first_bits, is_near, size_of }
import ./layout { Layout, Piece }
import ./schedule { Scheduler }
import ./span { Span }

// Looking ahead to where every obstacle of a long run would go would take quadratic time.
const max_foreseen = 16

const nowhere = Span { start: -1, end: -1 }

// Only has scratch space.
pub type Joiner {
  own_starts: List<Int> = [],  // of the run's movable pieces that touch the area, in order
  obstacles: List<Span> = [],  // largest first
  reach: Span = nowhere,       // the outer ends of any that stick out of the area
  homeless: List<Span> = [],   // those that had to wait for the space that the run frees
  rehoused: List<Rehoused> = [],
  lost_holes: List<Span> = [],   // which the trial has taken from or added to, oldest first
  freed_holes: List<Span> = [],  // which it has made by freeing blocks
  rooms: List<Int> = [],         // the sizes that those would have
  scheduler: Scheduler = Scheduler(),
}

// An obstacle's number isn't looked up until the trial has succeeded.
type Rehoused { blocks: Span, to: Int, number: Size = 0 }

inline fn Rehoused.shift(self) -> Shift {
  Shift { piece: @number, from: @blocks.start, to: @to, size: @blocks.size() }
}

pub fn Joiner.new() -> Joiner { Joiner {} }

// Joins the run at a landing, records that in the layout, adds its shifts to `groups`, and returns
// how many copies they take. If an obstacle has nowhere to go, or that's more than `budget`, it
// returns none, and only changes which holes are newest. It leaves `find_largest` to the caller. If
// `are_apart`, no hole has pieces of the run on both sides.
pub simd fn Joiner.join(
  edit self,
  edit layout: Layout,
  run: [Piece],
  are_apart: Bool,
  landing: Landing,
  budget: Int,
  edit groups: Groups,
) -> Int? {
  area = Span { start: landing.start, end: landing.start + size_of(run) }
  if @arrange(edit layout, run, are_apart, area, landing.anchor) {
    @list_shifts(layout, run, area, edit groups)

    // Blocks can only wait for each other in a ring if the run has to make way for some.
    is_tangled = not @homeless.is_empty() or @own_starts.any(start => start != landing.anchor.start)
    rings = if is_tangled { @scheduler.count_rings(groups.open_shifts()) } else { 0 }
    copies = landing.cost + rings
    if copies <= budget {
      @record(edit layout, run, area, landing.anchor)
      layout.holes.find_largest(layout.map)
      groups.end_group(is_tangled, spare: layout.holes.largest.start, copies)
      return copies
    }

    groups.drop_open_shifts()
  }

  layout.map.undo()
  for hole in reverse @lost_holes { layout.holes.add(edit layout.map, hole) }
  none
}

// Finds a place for each obstacle, and leaves the holes as they'll be after the shifts.
inline fn Joiner.arrange(
  edit self,
  edit layout: Layout,
  run: [Piece],
  are_apart: Bool,
  area: Span,
  anchor: Span,
) -> Bool {
  @lost_holes.clear()
  @freed_holes.clear()
  @rehoused.clear()
  @homeless.clear()
  @list_obstacles(layout.map, run, area, anchor)
  if @obstacles.first() is some(largest) and largest.size() <= layout.holes.largest.size() {
    for obstacle in @obstacles { layout.prefetch_hint(obstacle.start) }
  }

  // Space that's free already is tried first, since trading places with the run takes extra copies.
  @occupy_free_parts(edit layout, area, anchor)
  for obstacle in @obstacles {
    if not rehouse(edit layout, obstacle, edit @rehoused, edit @lost_holes) {
      @homeless.push(obstacle)
    }
  }

  if are_apart and not @homeless.is_empty() and @is_hopeless(layout.map, run, area) { return false }

  for obstacle in @homeless { layout.prefetch_hint(obstacle.start) }
  each_freed(@rehoused, run, @homeless, area, freed => {
    hole = layout.map.hole_around(freed)
    layout.map.release(freed)
    add_neighbors(edit @lost_holes, freed, hole)
    @freed_holes.push(hole)
  })

  if @homeless.first() is some(largest) and @freed_holes.all(hole => hole.size() < largest.size()) {
    return false
  }

  for obstacle in @obstacles { layout.prefetch_piece_at(obstacle.start) }
  for hole in @freed_holes { layout.holes.add(edit layout.map, hole) }
  for obstacle in @homeless {
    if not rehouse(edit layout, obstacle, edit @rehoused, edit @lost_holes) { return false }
  }

  true
}

// An obstacle is any piece that touches the area, and isn't in the run.
inline fn Joiner.list_obstacles(edit self, map: BlockMap, run: [Piece], area: Span, anchor: Span) {
  @own_starts.clear()
  origin = area.start - run[0].offset
  for piece in run {
    if is_near(piece, origin, area.size())
        and piece.blocks().overlaps(area)
        and not piece.is_pinned {
      @own_starts.push(piece.start)
    }
  }

  if @own_starts.size > 1 { @own_starts.sort() }
  @obstacles.clear()
  var own_passed = 0
  each_piece_start(map, area, anchor, start => {
    if @own_starts.get(own_passed) == start {
      own_passed += 1
    } else {
      @obstacles.push(Span {
        start,
        end: start + 1 + map.overhang_after(start + 1, map.block_count),
      })
    }
  })

  @reach = nowhere
  if @obstacles.first() is some(first) and first.start < area.start { @reach.start = first.start }
  if @obstacles.last() is some(last) and last.end > area.end { @reach.end = last.end }
  if @obstacles.size > 1 { @obstacles.sort_by_int(obstacle => -obstacle.size()) }
}

inline fn each_piece_start(map: BlockMap, area: Span, anchor: Span, visit: fn(Int)) {
  overhang = map.overhang_before(area.start, map.block_count)
  if overhang > 0 { visit(area.start - overhang) }
  var block = area.start
  while block < area.end {
    firsts = map.window(block).firsts() & first_bits(area.end - block)
    each_bit(firsts, offset => visit(block + offset))
    block = after_window(block, anchor)
  }
}

inline fn Joiner.occupy_free_parts(edit self, edit layout: Layout, area: Span, anchor: Span) {
  var block = area.start
  while block < area.end {
    free = ~layout.map.used_from(block) & first_bits(area.end - block)
    if free == 0 {
      block = after_window(block, anchor)
      continue
    }

    first = block + free.trailing_zeros()
    hole = layout.map.hole_around(Span { start: first, end: first })
    occupy(edit layout, hole, Span { start: first, end: min(hole.end, area.end) })
    @lost_holes.push(hole)
    block = hole.end
  }
}

inline fn rehouse(
  edit layout: Layout,
  obstacle: Span,
  edit rehoused: List<Rehoused>,
  edit lost_holes: List<Span>,
) -> Bool {
  hole = layout.holes.best_fit(layout.map, obstacle.size()) else return false
  layout.holes.forget(hole)
  occupy(edit layout, hole, Span { ..hole, end: hole.start + obstacle.size() })
  lost_holes.push(hole)
  rehoused.push(Rehoused { blocks: obstacle, to: hole.start })
  true
}

inline fn occupy(edit layout: Layout, hole: Span, part: Span) {
  layout.map.occupy(part)
  if hole.start < part.start {
    layout.holes.add(edit layout.map, Span { ..hole, end: part.start })
  }

  if part.end < hole.end {
    layout.holes.add(edit layout.map, Span { ..hole, start: part.end })
  }
}

// Passes on the blocks that the shifts would free, in the order that they're released.
inline fn each_freed(
  rehoused: [Rehoused],
  run: [Piece],
  homeless: [Span],
  area: Span,
  visit: fn(Span),
) {
  for obstacle in rehoused { each_part_outside(obstacle.blocks, area, visit) }

  origin = area.start - run[0].offset
  for piece in run {
    if not is_near(piece, origin, area.size()) {
      visit(piece.blocks())
    } else {
      each_part_outside(piece.blocks(), area, visit)
    }
  }

  for obstacle in homeless { each_part_outside(obstacle, area, visit) }
}

inline fn each_part_outside(blocks: Span, area: Span, visit: fn(Span)) {
  if blocks.start < area.start { visit(Span { ..blocks, end: min(blocks.end, area.start) }) }
  if blocks.end > area.end { visit(Span { ..blocks, start: max(blocks.start, area.end) }) }
}

// Lists the holes that become part of `hole` when the blocks between them are freed.
inline fn add_neighbors(edit holes: List<Span>, freed: Span, hole: Span) {
  if freed.end < hole.end { holes.push(Span { ..hole, start: freed.end }) }
  if hole.start < freed.start { holes.push(Span { ..hole, end: freed.start }) }
}

// Whether it's sure that the space that would be freed can't hold the homeless. No hole that's
// there already can. This spares most trials that fail from freeing it, but lists the holes that
// they would have lost, so that those end up newest all the same.
inline fn Joiner.is_hopeless(edit self, map: BlockMap, run: [Piece], area: Span) -> Bool {
  lost_before = @lost_holes.size
  smallest = @homeless[@homeless.size - 1].size()
  var may_merge = false
  @rooms.clear()
  each_freed(@rehoused, run, @homeless, area, freed => {
    hole = map.hole_around(freed)
    add_neighbors(edit @lost_holes, freed, hole)
    if hole.size() >= smallest { @rooms.push(hole.size()) }
    may_merge |= (hole.end == @reach.start) | (hole.start == @reach.end)
  })

  if not may_merge and not can_hold(edit @rooms, @homeless.first_items(max_foreseen)) {
    return true
  }

  @lost_holes.truncate(lost_before)
  false
}

inline fn can_hold(edit rooms: [Int], obstacles: [Span]) -> Bool {
  for obstacle in obstacles {
    var best = -1, best_size = Int.max_value()
    for index, room in rooms {
      if (room >= obstacle.size()) & (room < best_size) { (best, best_size) = (index, room) }
    }

    if best < 0 { return false }
    rooms[best] -= obstacle.size()
  }

  true
}

// Whether it's sure that no hole has pieces of the run on both sides.
pub inline fn are_far_apart(run: [Piece], search: Search, largest_hole: Int) -> Bool {
  if search.spread > 0 { return search.spread - search.size > largest_hole }
  if search.size <= largest_hole { return false }  // It's hardly worth knowing.
  var spans = run.map(piece => piece.blocks())
  spans.sort_by_int(span => span.start)
  for index in 1..spans.size {
    if spans[index].start - spans[index - 1].end <= largest_hole { return false }
  }

  true
}

// The obstacles that found space at once go first, then the run, and then the other obstacles.
inline fn Joiner.list_shifts(
  edit self,
  layout: Layout,
  run: [Piece],
  area: Span,
  edit groups: Groups,
) {
  for edit obstacle in @rehoused { obstacle.number = layout.number_at(obstacle.blocks.start) }
  early = @rehoused.size - @homeless.size
  for obstacle in @rehoused[..early] { groups.add_shift(obstacle.shift()) }
  for piece in run {
    to = area.start + piece.offset - run[0].offset
    if to != piece.start {
      groups.add_shift(Shift { piece: piece.number, from: piece.start, to, size: piece.size })
    }
  }

  for obstacle in @rehoused[early..] { groups.add_shift(obstacle.shift()) }
}

inline fn Joiner.record(self, edit layout: Layout, run: [Piece], area: Span, anchor: Span) {
  layout.map.keep()
  layout.unite(run, area, anchor)
  for obstacle in @rehoused {
    target = Span { start: obstacle.to, end: obstacle.to + obstacle.blocks.size() }
    layout.shift(obstacle.number, target)
  }

  layout.merge_around(run[0].number)
  for obstacle in @rehoused { layout.merge_around(obstacle.number) }
}
