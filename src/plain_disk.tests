// Replays the planner's moves on a plain disk, to see that they keep every rule.
import random
import ./disk { Disk }
import ./picture { block_moves, files_of, random_picture, volume_of }
import ./planner { Planner }
import ./planning { counts_of, each_group, first_slot, random_reads }
import ./reads { Count, Reads }
import ./volume { Volume }

// This is a plain disk, written from the spec's words. A block is free, or has a file's block.
type Model { cells: List<(Int, Int)?>, pinned: List<Bool>, slots: List<(Int, Int)> }

fn model_of(volume: Volume) -> Model {
  var model = Model {
    cells: List.filled_by(volume.block_count, _ => none),
    pinned: List.filled(volume.block_count, false),
    slots: [],
  }

  for number, file in files_of(volume) {
    for index, block in file.pieces.flat_map(
      piece => List.filled_by(piece.size(), i => piece.start + i)
    ) {
      model.cells[block] = (number, index)
      model.slots.push((number, index))
    }
  }

  for pin in volume.pins { model.pinned[pin.start..pin.end].fill(true) }
  model
}

fn Model.fragments(self) -> Int {
  var count = 0
  for block, cell in @cells {
    (file, index) = cell else continue
    if block == 0 or @cells[block - 1] != (file, index - 1) { count += 1 }
  }

  count
}

fn Model.extra_seeks(self, counts: [Int]) -> Int {
  var total = 0
  for block, cell in @cells {
    (file, index) = cell else continue
    if index > 0 and (block == 0 or @cells[block - 1] != (file, index - 1)) {
      total += counts[file]
    }
  }

  total
}

// Plans, and checks every rule on the model as the moves are made.
fn check_rules(volume: Volume, budget: Size, reads: Reads? = none, named: Int? = none) {
  counts = counts_of(volume, reads)
  var model = model_of(volume), disk = Disk(volume, budget, reads), copies = 0
  each_group(Planner(volume, budget, reads, named), volume, (shifts, moves) => {
    (fragments_before, extra_before) = (model.fragments(), model.extra_seeks(counts))
    for move in block_moves(shifts, moves, piece => first_slot(volume, piece)) {
      expect model.cells[move.from] == model.slots[move.slot] and model.cells[move.to] is none
      expect not model.pinned[move.from] and not model.pinned[move.to]
      model.cells.swap(move.from, move.to)
      copies += 1
    }

    expect copies <= budget and model.fragments() < fragments_before
    expect model.extra_seeks(counts) < extra_before
    disk.run(shifts, moves)
  })

  after = disk.volume()
  expect model_of(after) == model
  for index, file in files_of(after) {
    expect file.pieces.size <= files_of(volume)[index].pieces.size
  }

  expect disk.blocks.copies == copies
  expect disk.fragments == model.fragments() and after.fragments() == model.fragments()
  if reads is some(given) {
    expect disk.extra_seeks == model.extra_seeks(counts)
    expect given.extra_seeks(after) == disk.extra_seeks
  }
}

test "every rule holds on a random disk" (seed: u32, budget: u8) {
  check_rules(volume_of(random_picture(seed)), budget)
}

test "every rule holds on a random disk with reads" (seed: u32, budget: u8) {
  drawn = volume_of(random_picture(seed))
  check_rules(drawn, budget, random_reads(drawn, seed))
}

test "every rule holds on a random disk with a named file" (seed: u32, budget: u8) {
  drawn = volume_of(random_picture(seed))
  for named in 0..drawn.file_count() {
    check_rules(drawn, budget, none, named)
    check_rules(drawn, budget, random_reads(drawn, seed), named)
  }
}

test "every rule holds for budgets and counts of any size" (seed: u32) {
  var rng = random.new(seed)
  drawn = volume_of(random_picture(seed))
  extremes: List<Count> = [0, 1, 1, 2, 1 << rng.below(30), 1_000_000_000]
  reads = Reads(List.filled_by(drawn.file_count(), _ => extremes[rng.below(extremes.size)]))
  for budget in [rng.below(1 << rng.below(57)), 1 << 56] {
    check_rules(drawn, budget, reads)
    for named in 0..drawn.file_count() { check_rules(drawn, budget, reads, named) }
  }
}

test "every rule holds for every arrangement of a tiny disk" {
  for last in ["b2", "b2!", "!", "."] {
    words: List<Str> = ["a0", "a1", "b0", "b1", ".", last]
    for arrangement in 0..720 {
      var left = copy words, code = arrangement, picture = ""
      while not left.is_empty() {
        choices = left.size
        picture.add("{left.remove(code % choices)} ")
        code /= choices
      }

      for budget in [2, 99] { check_rules(volume_of(picture), budget) }
    }
  }
}

test "pieces that only touch while a group is being settled don't count as joined" {
  check_rules(volume_of(random_picture(3_139_450_495)), 26)
}
