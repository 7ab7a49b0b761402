import ./disk { Disk }
import ./landing { Search, each_landing, find_hardest }
import ./picture { picture_of, volume_of }

// Joins the file a at the cheapest landing that works, and returns the copies and the new picture.
fn joined(picture: Str, budget: Size = 99) -> Text? {
  volume = volume_of(picture)
  var layout = Layout(volume), disk = Disk(volume, budget), run = List<Piece>()
  layout.list_pieces(volume.pieces.of_file(0), edit run)

  var landings = List<Landing>(), joiner = Joiner(), groups = Groups()
  search = Search { size: size_of(run), hardest: find_hardest(run).0, spread: 0, max_cost: budget }
  hole = layout.holes.best_fit(layout.map, size_of(run)) else layout.holes.largest
  each_landing(layout, run, search, hole, landing => {
    landings.push(landing)
    budget
  })

  landings.sort_with((a, b) => a.is_before(b))
  for landing in landings {
    if joiner.join(edit layout, run, are_apart: false, landing, budget, edit groups)
        is some(copies) {
      groups.each((shifts, moves) => disk.run(shifts, moves))
      after = disk.volume()
      expect copies == disk.blocks.copies and states(layout) == states(Layout(after))
      return "{copies}: {picture_of(after)}"
    }

    expect states(layout) == states(Layout(volume))
  }

  none
}

fn states(layout: Layout) -> (u64, u64) {
  (layout.map.window(0).movable, layout.map.window(0).marked)
}

test "the largest piece stays, if there's room around it" {
  expect joined("a0 a1 a2 . . a3") == "1: a0 a1 a2 a3 . ."
  expect joined("a0 . . a1 a2 a3") == "1: . . a0 a1 a2 a3"
  expect joined("a4 . a1 a2 a3 . a0") == "2: . a0 a1 a2 a3 a4 ."
}

test "a file goes to the smallest hole that fits" {
  expect joined("a0 ! a1 ! . . . ! . .") == "2: . ! . ! . . . ! a0 a1"
}

test "a pinned piece stays, whatever its size" {
  expect joined("a0 a1 . . . a2!") == "2: . . . a0 a1 a2!"
  expect joined("a0! . a1! . . .") is none
  expect joined("a0! ! a1 . . .") is none
  expect joined("a0! . a2! a1") == "1: a0! a1 a2! ."
}

test "a file's own pieces make way for each other" {
  expect joined("a0 a1 a2 . a3 a4") == "2: a0 a1 a2 a3 a4 ."
  expect joined("a0! a2 a1 .") == "3: a0! a1 a2 ."
}

test "the copy that a swap adds counts against the budget" {
  expect joined("a0! a2 a1 .", budget: 2) is none
}

test "a small obstacle is shifted to the smallest hole that fits" {
  expect joined("a0 a1 a2 b0 a3 ! . . ! .") == "2: a0 a1 a2 a3 . ! . . ! b0"
}

test "an obstacle is shifted whole, even if only its edge is in the way" {
  expect joined("a0! a1 b0 b1 ! a2 ! . .") == "3: a0! a1 a2 . ! . ! b0 b1"
}

test "an obstacle stays if it's pinned, or larger than the run" {
  expect joined("a0! a1 b0 b1! a2 . .") is none
  expect joined("a0! b0 b1 b2 a1 . . .") is none
}

test "a hole is widened when no piece can stay" {
  expect joined("! a0 ! a1 ! . b0 ! .") == "3: ! . ! . ! a0 a1 ! b0"
}

test "with one free block, an obstacle trades places with the run" {
  expect joined("a0! a1 b0 b1 ! a2 a3 ! .") == "6: a0! a1 a2 a3 ! b0 b1 ! ."
}

test "an obstacle with nowhere to go stops the join" {
  expect joined("a0! b0 b1 ! a1 ! a2 ! .") is none
}
