// Runs the planner, for the tests of its choices.
import random
import ./disk { Disk, Move, Shift }
import ./groups { Groups }
import ./picture { block_moves, picture_of, volume_of }
import ./plain_planner { BlockMove }
import ./planner { Planner }
import ./reads { Count, Reads }
import ./varied { varied_volume }
import ./volume { Volume }

// Passes each group of moves to `carry_out` as it's chosen.
pub fn each_group<E>(
  take planner: Planner,
  volume: Volume,
  carry_out: fn([Shift], [Move]) fails E,
) {
  var groups = Groups()
  while planner.choose(volume.pieces, edit groups) {
    groups.each((shifts, moves) => carry_out(shifts, moves))
  }
}

// Returns the disk that the planner's groups leave. It stops the test if one breaks a rule.
pub fn disk_after(take planner: Planner, volume: Volume, budget: Size, reads: Reads?) -> Disk {
  var disk = Disk(volume, budget, reads)
  each_group(planner, volume, (shifts, moves) => disk.run(shifts, moves))
  disk
}

pub fn planned_disk(
  volume: Volume,
  budget: Size,
  reads: Reads? = none,
  named: Int? = none,
) -> Disk {
  disk_after(Planner(volume, budget, reads, named), volume, budget, reads)
}

// Returns the number of copies, and a picture of what they leave.
pub fn planned(picture: Str, budget: Size = 99, reads: Reads? = none, named: Int? = none) -> Text {
  disk = planned_disk(volume_of(picture), budget, reads, named)
  "{disk.blocks.copies}: {picture_of(disk.volume())}"
}

pub fn planned_moves(
  volume: Volume,
  budget: Size,
  reads: Reads?,
  named: Int? = none,
) -> List<List<BlockMove>> {
  var groups = List<List<BlockMove>>()
  each_group(Planner(volume, budget, reads, named), volume, (shifts, moves) => {
    groups.push(block_moves(shifts, moves, piece => first_slot(volume, piece)))
  })

  groups
}

pub fn first_slot(volume: Volume, piece: Int) -> Int {
  List.filled_by(piece, earlier => volume.pieces.sizes.get(earlier)).sum()
}

// Draws counts that are close, or far apart, or mostly 0, or as large as they can be.
pub fn random_reads(volume: Volume, seed: u32) -> Reads {
  var rng = random.new(seed)
  kind = rng.below(5)
  Reads(List.filled_by(volume.file_count(), _ => {
    count = match kind {
      0 => rng.below(4)
      1 => rng.below(100)
      2 => rng.below(1 << rng.below(30))
      3 => rng.below(3) / 2
      else => if rng.chance(0.3) { 1_000_000_000 } else { 1 }
    }

    Count(count)
  }))
}

pub fn counts_of(volume: Volume, reads: Reads?) -> List<Int> {
  if reads is some(given) {
    given.counts.map(count => Int(count))
  } else {
    List.filled(volume.file_count(), 1)
  }
}

// Draws a volume, one of its files, and for half of the seeds their reads.
pub fn varied_with_named(seed: u32) -> (Volume, Reads?, Int) {
  varied = volume.parse(varied_volume(seed)) catch e { panic("{e}") }
  reads = if seed % 2 == 0 { random_reads(varied, seed) } else { none }
  (varied, reads, Int(seed) / 2 % varied.file_count())
}
