// A plan in the making: the disk as its moves leave it, and what's left of the budget.
import ./groups { Groups }
import ./join { Joiner }
import ./landing { Landing }
import ./layout { Layout, Piece }
import ./reads { Reads }
import ./volume { Volume }

pub type Draft {
  pub layout: Layout,
  pub readonly budget: Int,
  pub readonly groups: Groups = Groups(),  // those that haven't been handed over
  joiner: Joiner = Joiner(),
}

pub fn Draft.new(volume: Volume, budget: Size, reads: Reads? = none) -> Draft {
  Draft { layout: Layout(volume, reads), budget }
}

// A copy takes some budget, and a free block to go to.
pub fn Draft.can_copy(self) -> Bool { @budget > 0 and @layout.holes.largest.size() > 0 }

// Adds a group that joins the run at this landing, or returns false if that can't be done. After a
// failure, call `find_largest` on the holes before looking for other landings.
pub inline fn Draft.join(edit self, run: [Piece], are_apart: Bool, landing: Landing) -> Bool {
  copies =
    @joiner.join(edit @layout, run, are_apart, landing, @budget, edit @groups) else return false
  @budget -= copies
  true
}

// Replaces `batch` with the groups that have been added since the last call.
pub fn Draft.hand_over(edit self, edit batch: Groups) {
  batch.clear()
  swap(edit batch, edit @groups)
}
