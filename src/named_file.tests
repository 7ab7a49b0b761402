import ./disk { Disk }

// The file a has a block that has to wait until blocks 1 to 3 have left, and 200 pinned pieces.
pub fn mostly_stuck() -> Volume {
  stuck = List.filled_by(200, piece => "{215 - piece}").join(" ")
  text = "blocks 216\nfile b 12 14\nfile a 0 5 7 1-3 {stuck}\npin 0 4 6-7 11 15-215"
  volume.parse(text) catch e { panic("{e}") }
}

// Returns the seeks that a saves in its own passes.
fn saved_after_stall(limit: Int) -> Int {
  before = mostly_stuck()
  var disk = Disk(before, 4)
  best_by_passes(before, 4, 1, limit).groups.each((shifts, moves) => disk.run(shifts, moves))
  before.fragments_of(1) - disk.volume().fragments_of(1)
}

test "up to a limit, a named file gets another pass after one that saved under 1% of its seeks" {
  expect saved_after_stall(limit: 202) == 2
  expect saved_after_stall(limit: 201) == 1
}
