// Compares the planner's moves with the plain planner's.
import ./picture { files_of }
import ./plain_planner { plain_plan }
import ./planning { counts_of, planned_moves, random_reads, varied_with_named }
import ./reads { Reads }
import ./sample
import ./varied { varied_volume }
import ./volume { Volume }

pub fn check_against_plain(volume: Volume, budget: Size, reads: Reads? = none, named: Int? = none) {
  files = files_of(volume).map(file => file.pieces)
  expect planned_moves(volume, budget, reads, named)
    == plain_plan(volume.block_count, files, counts_of(volume, reads), volume.pins, budget, named)
}

test "the moves are the plain planner's, on volumes of many shapes" (seed: u32, budget: u8) {
  set_time_limit(120s)
  varied = volume.parse(varied_volume(seed))
  check_against_plain(varied, budget)
  check_against_plain(varied, 1_000_000)
}

test "the moves are the plain planner's, on samples" {
  set_time_limit(120s)
  check_against_plain(sample.scattered(40, each(75, 90, 98), 4, seed: 1), each(40, 400, 1 << 30))
}

test "with reads, the moves are the plain planner's" (seed: u32, budget: u8) {
  set_time_limit(120s)
  varied = volume.parse(varied_volume(seed))
  check_against_plain(varied, budget, random_reads(varied, seed))
  check_against_plain(varied, 1_000_000, random_reads(varied, seed))
}

test "with reads, the moves are the plain planner's, on crowded samples" {
  set_time_limit(120s)
  seed = each(0..5)
  crowded = sample.scattered(60, 98, 40, seed)
  check_against_plain(crowded, each(400, 1 << 30), random_reads(crowded, u32(seed)))
}

test "with a named file, the moves are the plain planner's" (seed: u32, budget: u8) {
  set_time_limit(120s)
  (varied, reads, named) = varied_with_named(seed)
  check_against_plain(varied, budget, reads, named)
  check_against_plain(varied, 1_000_000, reads, named)
}

test "an obstacle that merges with another still merges with the piece after it" {
  check_against_plain(volume.parse(varied_volume(2_759_457_808)), 1_000_000)
}
