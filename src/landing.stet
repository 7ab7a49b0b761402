// Finds landing areas, where a run of a file's pieces could lie in one piece.
import sorted
import ./holes { Holes }
import ./layout { Layout, Piece, Shift }
import ./span { Span }

// Trying every piece of a long run as the one that stays would take quadratic time.
const max_anchors = 8

// The run would begin at block `start`, and `cost` blocks would have to move, obstacles included.
pub data Landing { start: Int, cost: Int }

// Returns some landings that cost at most `max_cost`, cheapest first. A run is two or more pieces
// that follow one another in a file. Whether there's room for the obstacles is left to `join`.
pub fn landings(layout: Layout, holes: Holes, run: [Piece], max_cost: Int) -> List<Landing> {
  var starts = List<Int>(), limit = max_cost
  if run.first_where(piece => layout.has_pin(piece.blocks())) is some(pinned) {
    starts.push(start_around(run, pinned))
  } else {
    for anchor in sorted.smallest(run, max_anchors, (a, b) => a.size > b.size) {
      _ = starts.push_unique(start_around(run, anchor))
    }

    // A join that fits in a hole can't go wrong, so nothing dearer is worth a look.
    if holes.best_fit(size_of(run)) is some(hole) {
      starts.push(hole.start)
      limit = min(limit, size_of(run))
    } else {
      for hole in holes_to_widen(holes, run) {
        _ = starts.push_unique(hole.start)
        _ = starts.push_unique(hole.end - size_of(run))
      }
    }
  }

  var found = starts.filter_map(start => landing_at(layout, holes, run, start, limit))
  found.sort_by(landing => landing.cost)
  found
}

// The largest hole needs the least clearing. But pins may hem it in, and every run has its eye on
// it, so each also tries the holes after its own ends.
fn holes_to_widen(holes: Holes, run: [Piece]) -> List<Span> {
  [
    holes.largest(),
    holes.first_from(run[0].start),
    holes.first_from(run[run.size - 1].start),
  ].filter_map(hole => hole)
}

pub fn area_of(run: [Piece], start: Int) -> Span { Span { start, end: start + size_of(run) } }

// Returns a shift for each piece of the run that isn't already where it would land.
pub fn shifts_of(run: [Piece], start: Int) -> List<Shift> {
  run.filter_map(piece => shift_of(run, start, piece))
}

fn shift_of(run: [Piece], start: Int, piece: Piece) -> Shift? {
  to = start + piece.slot - run[0].slot
  if to == piece.start { none } else { Shift { piece, to } }
}

fn size_of(run: [Piece]) -> Int {
  run[run.size - 1].slot + run[run.size - 1].size - run[0].slot
}

// Returns where the run has to begin for `anchor` to stay where it is.
fn start_around(run: [Piece], anchor: Piece) -> Int { anchor.start - (anchor.slot - run[0].slot) }

// This is the planner's hottest code, so it finds the cost without visiting the obstacles. They are
// all the pieces that touch the area, less the run's own.
fn landing_at(layout: Layout, holes: Holes, run: [Piece], start: Int, max_cost: Int) -> Landing? {
  area = area_of(run, start)
  if area.start < 0 or area.end > layout.block_count { return none }

  var own_moved = 0, own_touching = 0
  for piece in run {
    if piece.blocks().overlaps(area) { own_touching += piece.size }
    shift = shift_of(run, start, piece) else continue
    own_moved += piece.size
    if own_moved > max_cost or layout.has_pin(piece.blocks()) or layout.has_pin(shift.target()) {
      return none
    }
  }

  overhang = (try overhang_at(layout, area, area.start)) + (try overhang_at(layout, area, area.end))
  touching = area.size() - holes.free_in(area) + overhang
  cost = own_moved + touching - own_touching
  if cost > max_cost { none } else { Landing { start, cost } }
}

// Returns how far a piece sticks out over one edge of the area, or none if it can't be shifted. An
// obstacle is shifted whole, so that clearing it never adds a fragment, and only if it's small.
fn overhang_at(layout: Layout, area: Span, edge: Int) -> Int? {
  piece = layout.blocks_from(edge) else return 0
  if piece.start >= edge { return 0 }
  if piece.size() > area.size() or layout.has_pin(piece) { return none }
  if edge == area.start { edge - piece.start } else { piece.end - edge }
}
