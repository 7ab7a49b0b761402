// Works out the moves that bring a run of pieces to its landing area.
import ./disk { Move }
import ./holes { Holes }
import ./landing { area_of, shifts_of }
import ./layout { Layout, Piece, Shift }
import ./schedule { schedule }
import ./span { Span }

// Returns the moves that join the run at a landing's `start`, and records them in the layout and
// the holes. If they'd take more than `budget` copies, it returns none and changes nothing.
pub fn join(
  edit layout: Layout,
  edit holes: Holes,
  run: [Piece],
  start: Int,
  budget: Int,
) -> List<Move>? {
  area = area_of(run, start)
  shifts = shifts_of(run, start)
  var trial = Trial {}
  trial.occupy_free_parts(edit holes, area)
  trial.release_pieces(edit holes, shifts, area)

  spare = holes.largest() else panic("a join frees as many blocks as it takes")
  moves = schedule(shifts, spare.start)
  if moves.size > budget {
    trial.undo(edit holes)
    return none
  }

  layout.apply(shifts)
  moves
}

// Changes to the holes that may have to be taken back.
type Trial { changes: List<Change> = [] }
type Change = occupied(Span) | released(Span)

fn Trial.occupy(edit self, edit holes: Holes, span: Span) {
  holes.occupy(span)
  @changes.push(:occupied(span))
}

fn Trial.release(edit self, edit holes: Holes, span: Span) {
  holes.release(span)
  @changes.push(:released(span))
}

fn Trial.occupy_free_parts(edit self, edit holes: Holes, area: Span) {
  while holes.first_from(area.start) is some(hole) and hole.start < area.end {
    @occupy(edit holes, Span { start: max(hole.start, area.start), end: min(hole.end, area.end) })
  }
}

// Frees the blocks that the pieces leave, apart from those in the landing area.
fn Trial.release_pieces(edit self, edit holes: Holes, shifts: [Shift], area: Span) {
  for shift in shifts {
    left = shift.piece.blocks()
    if left.start < area.start {
      @release(edit holes, Span { start: left.start, end: min(left.end, area.start) })
    }

    if left.end > area.end {
      @release(edit holes, Span { start: max(left.start, area.end), end: left.end })
    }
  }
}

fn Trial.undo(self, edit holes: Holes) {
  for change in reverse @changes {
    match change {
      :occupied(span) => holes.release(span)
      :released(span) => holes.occupy(span)
    }
  }
}
