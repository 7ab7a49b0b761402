// Works out the moves that bring a run of pieces to its landing area, and clear that area first.
import ./disk { Move }
import ./holes { Holes }
import ./landing { area_of, shifts_of }
import ./layout { Layout, Piece, Shift }
import ./schedule { Scheduler }
import ./span { Span }

// Returns the moves that join the run at a landing's `start`, and records them in the layout and
// the holes. If an obstacle has nowhere to go, or the moves would take more than `budget` copies,
// it returns none and changes nothing.
pub fn join(
  edit layout: Layout,
  edit holes: Holes,
  run: [Piece],
  start: Int,
  budget: Int,
) -> List<Move>? {
  var trial = Trial {}
  if trial.arrange(layout, edit holes, run, start) is some(shifts) {
    spare = holes.largest() else panic("a join frees as many blocks as it takes")
    whole = shifts.map(shift => {
      Move { slot: shift.piece.slot, from: shift.piece.start, to: shift.to, size: shift.piece.size }
    })

    var scheduler = Scheduler(), moves = List<Move>()
    if whole.sum(shift => shift.size) + scheduler.count_rings(whole) <= budget {
      scheduler.schedule(whole, spare.start, edit moves)
      layout.apply(shifts)
      return moves
    }
  }

  trial.undo(edit holes)
  none
}

// Changes to the holes that may have to be taken back.
type Trial { changes: List<Change> = [] }
type Change = occupied(Span) | released(Span)

// Finds a place for each obstacle, and leaves the holes as they'll be after the shifts.
fn Trial.arrange(
  edit self,
  layout: Layout,
  edit holes: Holes,
  run: [Piece],
  start: Int,
) -> List<Shift>? {
  area = area_of(run, start)
  own_shifts = shifts_of(run, start)
  @occupy_free_parts(edit holes, area)

  // Space that's free already is tried first, since trading places with the run takes extra copies.
  var shifts = List<Shift>(), homeless = List<Piece>()
  for obstacle in obstacles_largest_first(layout, run, area) {
    if @rehouse(edit holes, obstacle) is some(shift) {
      shifts.push(shift)
    } else {
      homeless.push(obstacle)
    }
  }

  shifts.append(own_shifts)
  for shift in shifts { @release_outside(edit holes, shift.piece.blocks(), area) }
  for obstacle in homeless { @release_outside(edit holes, obstacle.blocks(), area) }
  for obstacle in homeless { shifts.push(try @rehouse(edit holes, obstacle)) }
  shifts
}

// An obstacle is any piece that touches the area, and isn't in the run.
fn obstacles_largest_first(layout: Layout, run: [Piece], area: Span) -> List<Piece> {
  var obstacles = List<Piece>(), block = area.start
  while block < area.end and layout.first_from(block) is some(piece) and piece.start < area.end {
    if not run[0].slot <= piece.slot < run[0].slot + area.size() { obstacles.push(piece) }
    block = piece.blocks().end
  }

  obstacles.sort_by(obstacle => -obstacle.size)
  obstacles
}

fn Trial.rehouse(edit self, edit holes: Holes, obstacle: Piece) -> Shift? {
  hole = try holes.best_fit(obstacle.size)
  shift = Shift { piece: obstacle, to: hole.start }
  @occupy(edit holes, shift.target())
  shift
}

fn Trial.occupy(edit self, edit holes: Holes, span: Span) {
  holes.occupy(span)
  @changes.push(:occupied(span))
}

fn Trial.release(edit self, edit holes: Holes, span: Span) {
  holes.release(span)
  @changes.push(:released(span))
}

fn Trial.occupy_free_parts(edit self, edit holes: Holes, area: Span) {
  while holes.first_from(area.start) is some(hole) and hole.start < area.end {
    @occupy(edit holes, Span { start: max(hole.start, area.start), end: min(hole.end, area.end) })
  }
}

// Frees the blocks that a piece leaves, apart from those in the landing area.
fn Trial.release_outside(edit self, edit holes: Holes, left: Span, area: Span) {
  if left.start < area.start {
    @release(edit holes, Span { start: left.start, end: min(left.end, area.start) })
  }

  if left.end > area.end {
    @release(edit holes, Span { start: max(left.start, area.end), end: left.end })
  }
}

fn Trial.undo(self, edit holes: Holes) {
  for change in reverse @changes {
    match change {
      :occupied(span) => holes.release(span)
      :released(span) => holes.occupy(span)
    }
  }
}
