// Works out the shifts that bring a run of pieces to its landing area, and clear that area first.
//
// A trial changes the block map as it goes, and takes that back if it fails. On a full disk most
// do, so what only a successful one needs is left until last.
import ./block_map { BlockMap }
import ./disk { Shift }
import ./groups { Groups }
import ./holes { Holes }
import ./landing { Landing, after_window, first_bits, size_of }
import ./layout { Layout, Piece }
import ./schedule { Scheduler }
import ./span { Span }

// Only has scratch space.
pub type Joiner {
  own_starts: List<Int> = [],  // of the run's movable pieces that touch the area, in order
  obstacles: List<Span> = [],  // largest first
  homeless: List<Span> = [],   // those that had to wait for the space that the run frees
  rehoused: List<Rehoused> = [],
  pieces: List<Piece> = [],      // of the rehoused
  lost_holes: List<Span> = [],   // which the trial has taken from or added to, oldest first
  freed_holes: List<Span> = [],  // which it has made by freeing blocks
  scheduler: Scheduler = Scheduler(),
}

type Rehoused { blocks: Span, to: Int }

pub fn Joiner.new() -> Joiner { Joiner {} }

// Joins the run at a landing, records that in the layout, adds its shifts to `groups`, and returns
// how many copies they take. If an obstacle has nowhere to go, or that's more than `budget`, it
// returns none, and only changes which holes are newest. It leaves `find_largest` to the caller.
pub simd fn Joiner.join(
  edit self,
  edit layout: Layout,
  run: [Piece],
  landing: Landing,
  budget: Int,
  edit groups: Groups,
) -> Int? {
  area = Span { start: landing.start, end: landing.start + size_of(run) }
  if @arrange(edit layout.map, edit layout.holes, run, area, landing.anchor) {
    @list_shifts(layout, run, area, edit groups)

    // Blocks can only wait for each other in a ring if the run has to make way for some.
    is_tangled = not @homeless.is_empty() or @own_starts.any(start => start != landing.anchor.start)
    rings = if is_tangled { @scheduler.count_rings(groups.open_shifts()) } else { 0 }
    copies = landing.cost + rings
    if copies <= budget {
      @record(edit layout, run, area, landing.anchor)
      layout.holes.find_largest(layout.map)
      groups.end_group(is_tangled, spare: layout.holes.largest.start, copies)
      return copies
    }

    groups.drop_open_shifts()
  }

  layout.map.undo()
  for hole in reverse @lost_holes { layout.holes.add(edit layout.map, hole) }
  none
}

// Finds a place for each obstacle, and leaves the holes as they'll be after the shifts.
inline fn Joiner.arrange(
  edit self,
  edit map: BlockMap,
  edit holes: Holes,
  run: [Piece],
  area: Span,
  anchor: Span,
) -> Bool {
  @lost_holes.clear()
  @freed_holes.clear()
  @rehoused.clear()
  @homeless.clear()
  @list_obstacles(map, run, area, anchor)
  @occupy_free_parts(edit map, edit holes, area, anchor)

  // Space that's free already is tried first, since trading places with the run takes extra copies.
  for obstacle in @obstacles {
    if not rehouse(edit map, edit holes, obstacle, edit @rehoused, edit @lost_holes) {
      @homeless.push(obstacle)
    }
  }

  origin = area.start - run[0].slot
  for index in 0..@rehoused.size { @release_outside(edit map, @rehoused[index].blocks, area) }
  for piece in run {
    if piece.origin() != origin { @release_outside(edit map, piece.blocks(), area) }
  }

  for index in 0..@homeless.size { @release_outside(edit map, @homeless[index], area) }
  if @homeless.first() is some(largest) and @freed_holes.all(hole => hole.size() < largest.size()) {
    return false
  }

  for hole in @freed_holes { holes.add(edit map, hole) }
  for obstacle in @homeless {
    if not rehouse(edit map, edit holes, obstacle, edit @rehoused, edit @lost_holes) {
      return false
    }
  }

  true
}

// An obstacle is any piece that touches the area, and isn't in the run.
inline fn Joiner.list_obstacles(edit self, map: BlockMap, run: [Piece], area: Span, anchor: Span) {
  @own_starts.clear()
  for piece in run {
    if piece.blocks().overlaps(area) and not piece.is_pinned { @own_starts.push(piece.start) }
  }

  if @own_starts.size > 1 { @own_starts.sort() }
  @obstacles.clear()
  var own_passed = 0
  each_piece_start(map, area, anchor, start => {
    if @own_starts.get(own_passed) == start {
      own_passed += 1
    } else {
      @obstacles.push(Span { start, end: start + 1 + map.overhang_after(start + 1, area.size()) })
    }
  })

  if @obstacles.size > 1 { @obstacles.sort_by_int(obstacle => -obstacle.size()) }
}

inline fn each_piece_start(map: BlockMap, area: Span, anchor: Span, visit: fn(Int)) {
  overhang = map.overhang_before(area.start, area.size())
  if overhang > 0 { visit(area.start - overhang) }
  var block = area.start
  while block < area.end {
    var firsts = map.window(block).firsts() & first_bits(area.end - block)
    while firsts != 0 {
      visit(block + firsts.trailing_zeros())
      firsts &= firsts - 1
    }

    block = after_window(block, anchor)
  }
}

inline fn Joiner.occupy_free_parts(
  edit self,
  edit map: BlockMap,
  edit holes: Holes,
  area: Span,
  anchor: Span,
) {
  var block = area.start
  while block < area.end {
    free = ~map.window(block).used() & first_bits(area.end - block)
    if free == 0 {
      block = after_window(block, anchor)
      continue
    }

    first = block + free.trailing_zeros()
    hole = Span { start: map.hole_start(first), end: map.hole_end(first) }
    occupy(edit map, edit holes, hole, Span { start: first, end: min(hole.end, area.end) })
    @lost_holes.push(hole)
    block = hole.end
  }
}

inline fn rehouse(
  edit map: BlockMap,
  edit holes: Holes,
  obstacle: Span,
  edit rehoused: List<Rehoused>,
  edit lost_holes: List<Span>,
) -> Bool {
  hole = holes.best_fit(map, obstacle.size()) else return false
  occupy(edit map, edit holes, hole, Span { ..hole, end: hole.start + obstacle.size() })
  lost_holes.push(hole)
  rehoused.push(Rehoused { blocks: obstacle, to: hole.start })
  true
}

inline fn occupy(edit map: BlockMap, edit holes: Holes, hole: Span, part: Span) {
  map.occupy(part)
  if hole.start < part.start { holes.add(edit map, Span { ..hole, end: part.start }) }
  if part.end < hole.end { holes.add(edit map, Span { ..hole, start: part.end }) }
}

// Frees the blocks that a piece leaves, apart from those in the landing area. It's no larger than
// the area, so it can't stick out at both ends.
inline fn Joiner.release_outside(edit self, edit map: BlockMap, left: Span, area: Span) {
  var freed = left
  if left.overlaps(area) {
    if left.start < area.start { freed.end = area.start } else { freed.start = area.end }
    if freed.size() <= 0 { return }
  }

  hole = Span { start: map.hole_start(freed.start), end: map.hole_end(freed.end) }
  map.release(freed)
  if freed.end < hole.end { @lost_holes.push(Span { ..hole, start: freed.end }) }
  if hole.start < freed.start { @lost_holes.push(Span { ..hole, end: freed.start }) }
  @freed_holes.push(hole)
}

// The obstacles that found space at once go first, then the run, and then the other obstacles.
inline fn Joiner.list_shifts(
  edit self,
  layout: Layout,
  run: [Piece],
  area: Span,
  edit groups: Groups,
) {
  @pieces.clear()
  for obstacle in @rehoused { layout.prefetch_piece_at(obstacle.blocks.start) }
  for obstacle in @rehoused { @pieces.push(layout.piece_at(obstacle.blocks)) }

  early = @rehoused.size - @homeless.size
  for index in 0..early {
    groups.add_shift(shift_of(@pieces[index], @rehoused[index].to))
  }

  for piece in run {
    to = area.start + piece.slot - run[0].slot
    if to != piece.start { groups.add_shift(shift_of(piece, to)) }
  }

  for index in early..@rehoused.size {
    groups.add_shift(shift_of(@pieces[index], @rehoused[index].to))
  }
}

inline fn shift_of(piece: Piece, to: Int) -> Shift {
  Shift { piece: piece.number, from: piece.start, to, size: piece.size }
}

inline fn Joiner.record(self, edit layout: Layout, run: [Piece], area: Span, anchor: Span) {
  layout.map.keep()
  layout.unite(run, area, anchor)
  for index, piece in @pieces { layout.shift(piece, @rehoused[index].to) }
  layout.merge_around(run[0].number)
  for piece in @pieces { layout.merge_around(piece.number) }
}
