// Finds landing areas, where a run of a file's pieces could lie in one piece.
import sorted
import ./holes { Holes }
import ./layout { Layout, Piece, Shift }
import ./span { Span }

// Trying every piece of a long run as the one that stays would take quadratic time.
const max_anchors = 8

// The run would begin at block `start`, and `cost` blocks would have to move.
pub data Landing { start: Int, cost: Int }

// Returns some landings that cost at most `max_cost`, cheapest first. A run is two or more pieces
// that follow one another in a file.
pub fn landings(layout: Layout, holes: Holes, run: [Piece], max_cost: Int) -> List<Landing> {
  var starts = List<Int>(), limit = max_cost
  if run.first_where(piece => layout.has_pin(piece.blocks())) is some(pinned) {
    starts.push(start_around(run, pinned))
  } else {
    for anchor in sorted.smallest(run, max_anchors, (a, b) => a.size > b.size) {
      _ = starts.push_unique(start_around(run, anchor))
    }

    // A join that fits in a hole can't go wrong, so nothing dearer is worth a look.
    if holes.best_fit(size_of(run)) is some(hole) {
      starts.push(hole.start)
      limit = min(limit, size_of(run))
    }
  }

  var found = starts.filter_map(start => landing_at(layout, run, start, limit))
  found.sort_by(landing => landing.cost)
  found
}

pub fn area_of(run: [Piece], start: Int) -> Span { Span { start, end: start + size_of(run) } }

// Returns a shift for each piece of the run that isn't already where it would land.
pub fn shifts_of(run: [Piece], start: Int) -> List<Shift> {
  run.filter_map(piece => shift_of(run, start, piece))
}

fn shift_of(run: [Piece], start: Int, piece: Piece) -> Shift? {
  to = start + piece.slot - run[0].slot
  if to == piece.start { none } else { Shift { piece, to } }
}

fn size_of(run: [Piece]) -> Int {
  run[run.size - 1].slot + run[run.size - 1].size - run[0].slot
}

// Returns where the run has to begin for `anchor` to stay where it is.
fn start_around(run: [Piece], anchor: Piece) -> Int { anchor.start - (anchor.slot - run[0].slot) }

fn landing_at(layout: Layout, run: [Piece], start: Int, max_cost: Int) -> Landing? {
  area = area_of(run, start)
  if area.start < 0 or area.end > layout.block_count { return none }

  var cost = 0
  for piece in run {
    shift = shift_of(run, start, piece) else continue
    cost += piece.size
    if cost > max_cost or layout.has_pin(piece.blocks()) or layout.has_pin(shift.target()) {
      return none
    }
  }

  var block = area.start
  while layout.first_from(block) is some(piece) and piece.start < area.end {
    if not run[0].slot <= piece.slot < run[0].slot + size_of(run) { return none }
    block = piece.blocks().end
  }

  Landing { start, cost }
}
