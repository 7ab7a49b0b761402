// Groups that the planner has chosen, as shifts of whole pieces that are yet to be scheduled.
import ./disk { Move, Shift }
import ./schedule { Scheduler }

pub type Groups { shifts: List<Shift> = [], ended: List<Group> = [], pub readonly copies: Int = 0 }

// Unless a group is tangled, its shifts can be made one after another. `end` is in `shifts`.
type Group { end: Int, is_tangled: Bool, spare: Int }

pub fn Groups.new() -> Groups { Groups {} }

pub fn Groups.clear(edit self) {
  @shifts.clear()
  @ended.clear()
  @copies = 0
}

pub inline fn Groups.add_shift(edit self, shift: Shift) { @shifts.push(shift) }

// Returns the shifts that have been added since the last group ended.
pub fn Groups.open_shifts(self) -> [Shift] { @shifts[(@ended.last()?.end else 0)..] }

pub fn Groups.drop_open_shifts(edit self) { @shifts.truncate(@ended.last()?.end else 0) }

pub inline fn Groups.end_group(edit self, is_tangled: Bool, spare: Int, copies: Int) {
  @ended.push(Group { end: @shifts.size, is_tangled, spare })
  @copies += copies
}

pub fn Groups.all_shifts(self) -> [Shift] { @shifts }

// Passes on each group's shifts and moves.
pub inline fn Groups.each<E>(self, carry_out: fn([Shift], [Move]) fails E) {
  var scheduler = Scheduler(), moves = List<Move>(), start = 0
  for group in @ended {
    shifts = @shifts[start..group.end]
    moves.clear()
    if group.is_tangled {
      scheduler.schedule(shifts, group.spare, edit moves)
    } else {
      var slot = 0
      for shift in shifts {
        moves.push(Move { slot, from: shift.from, to: shift.to, size: shift.size })
        slot += shift.size
      }
    }

    carry_out(shifts, moves)
    start = group.end
  }
}
