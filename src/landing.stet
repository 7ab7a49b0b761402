// Finds landing areas, where a run of a file's pieces could lie in one piece.
import sorted
import ./holes { Holes }
import ./layout { Layout, Piece, Shift }
import ./span { Span }

// Trying every piece of a long run as the one that stays would take quadratic time.
const max_anchors = 8

// The run would begin at block `start`, and `cost` blocks would have to move, obstacles included.
pub data Landing { start: Int, cost: Int }

// Returns some landings that cost at most `max_cost`, cheapest first. A run is two or more pieces
// that follow one another in a file. Whether there's room for the obstacles is left to `join`.
pub fn landings(layout: Layout, holes: Holes, run: [Piece], max_cost: Int) -> List<Landing> {
  var starts = List<Int>(), limit = max_cost
  if run.first_where(piece => layout.has_pin(piece.blocks())) is some(pinned) {
    starts.push(start_around(run, pinned))
  } else {
    for anchor in sorted.smallest(run, max_anchors, (a, b) => a.size > b.size) {
      _ = starts.push_unique(start_around(run, anchor))
    }

    // A join that fits in a hole can't go wrong, so nothing dearer is worth a look.
    if holes.best_fit(size_of(run)) is some(hole) {
      starts.push(hole.start)
      limit = min(limit, size_of(run))
    } else {
      for hole in holes_to_widen(holes, run) {
        _ = starts.push_unique(hole.start)
        _ = starts.push_unique(hole.end - size_of(run))
      }
    }
  }

  var found = starts.filter_map(start => landing_at(layout, run, start, limit))
  found.sort_by(landing => landing.cost)
  found
}

// The largest hole needs the least clearing. But pins may hem it in, and every run has its eye on
// it, so each also tries the holes after its own ends.
fn holes_to_widen(holes: Holes, run: [Piece]) -> List<Span> {
  [
    holes.largest(),
    holes.first_from(run[0].start),
    holes.first_from(run[run.size - 1].start),
  ].filter_map(hole => hole)
}

// Returns the first obstacle in the area from `block` on. That's any piece that isn't in the run.
pub fn obstacle_from(layout: Layout, run: [Piece], area: Span, block: Int) -> Piece? {
  var at = block
  while at < area.end and layout.first_from(at) is some(piece) and piece.start < area.end {
    if not run[0].slot <= piece.slot < run[0].slot + area.size() { return piece }
    at = piece.blocks().end
  }

  none
}

pub fn area_of(run: [Piece], start: Int) -> Span { Span { start, end: start + size_of(run) } }

// Returns a shift for each piece of the run that isn't already where it would land.
pub fn shifts_of(run: [Piece], start: Int) -> List<Shift> {
  run.filter_map(piece => shift_of(run, start, piece))
}

fn shift_of(run: [Piece], start: Int, piece: Piece) -> Shift? {
  to = start + piece.slot - run[0].slot
  if to == piece.start { none } else { Shift { piece, to } }
}

fn size_of(run: [Piece]) -> Int {
  run[run.size - 1].slot + run[run.size - 1].size - run[0].slot
}

// Returns where the run has to begin for `anchor` to stay where it is.
fn start_around(run: [Piece], anchor: Piece) -> Int { anchor.start - (anchor.slot - run[0].slot) }

fn landing_at(layout: Layout, run: [Piece], start: Int, max_cost: Int) -> Landing? {
  area = area_of(run, start)
  if area.start < 0 or area.end > layout.block_count { return none }

  var cost = 0
  for piece in run {
    shift = shift_of(run, start, piece) else continue
    cost += piece.size
    if cost > max_cost or layout.has_pin(piece.blocks()) or layout.has_pin(shift.target()) {
      return none
    }
  }

  // An obstacle is shifted whole, so that clearing it never adds a fragment.
  var block = area.start
  while obstacle_from(layout, run, area, block) is some(obstacle) {
    cost += obstacle.size
    if cost > max_cost or not is_small(obstacle, area) or layout.has_pin(obstacle.blocks()) {
      return none
    }

    block = obstacle.blocks().end
  }

  Landing { start, cost }
}

fn is_small(obstacle: Piece, area: Span) -> Bool { obstacle.size <= area.size() }
