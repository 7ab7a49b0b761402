import random
import ./planning {
  disk_after, planned, planned_disk, planned_moves, random_reads, varied_with_named,
}
import ./picture { random_picture, volume_of }
import ./reads { Count }
import ./same_moves { check_against_plain }
import ./sample
import ./span { Span }
import ./varied { varied_volume }
import ./volume { File }

// These tests are about which joins the budget goes to.

test "the budget goes to the file that saves the most seeks per block" {
  // a saves one seek for two blocks, and b saves two.
  picture = "a0 a1 . . a2 a3 ! b0 . . ! b1 ! b2"
  expect planned(picture, budget: 2) == "2: a0 a1 . . a2 a3 ! b0 b1 b2 ! . ! ."
  expect planned(picture, budget: 3) == planned(picture, budget: 2)
  expect planned(picture, budget: 4) == "4: a0 a1 a2 a3 . . ! b0 b1 b2 ! . ! ."
}

test "an offer that has gone stale waits its turn again" {
  // a and b both want block 1. Once a has it, b would cost two blocks and c only one.
  expect planned("a0 . b1 ! a1 ! b0 ! . . ! c0 . c1", budget: 3)
    == "2: a0 a1 b1 ! . ! b0 ! . . ! c0 c1 ."
}

test "a file with two pins is joined to each of them" {
  expect planned("a0! . ! a1 ! . a3! a2 !") == "2: a0! a1 ! . ! a2 a3! . !"
}

test "a file that's too dear to join whole is joined in part" {
  expect planned("a0 a1 a2 ! a3 . ! a4 ! . . . . .", budget: 1)
    == "1: a0 a1 a2 ! a3 a4 ! . ! . . . . ."
}

test "a small budget buys the cheap parts of files before any whole one" {
  // One file could be joined whole for 9 copies, to save 4 seeks. Their three tails save 9 for
  // that.
  before = volume.parse("""
    blocks 90
    file a 0-5 15-20 25 27 29
    file b 30-35 45-50 55 57 59
    file c 60-65 75-80 85 87 89
    """)
  disk = planned_disk(before, 9)
  expect before.fragments() - disk.fragments == 9
}

test "the largest budget is no trouble" {
  expect planned("a0 . . ! a1 ! a2", budget: 1 << 56) == "2: a0 a1 a2 ! . ! ."
}

// These are about how reads change that.

test "with reads, the budget goes to the file that saves the most extra seeks per block" {
  picture = "a0 a1 . . a2 a3 ! b0 . . ! b1 ! b2"
  expect planned(picture, budget: 2, Reads([5, 2])) == "2: a0 a1 a2 a3 . . ! b0 . . ! b1 ! b2"
  expect planned(picture, budget: 2, Reads([3, 2])) == planned(picture, budget: 2)
}

test "a file that's never read is only moved as an obstacle" {
  expect planned("a0 . a1", reads: Reads([0])) == "0: a0 . a1"
  expect planned("a0! b0 a1 ! b1 ! .", reads: Reads([1, 0])) == "2: a0! a1 . ! b1 ! b0"
}

test "a busy file is joined in parts, if the rest of it is worth less than other files" {
  // Joining a whole would take the whole budget, and save 40 extra seeks. This saves 30 and 14.
  before = volume.parse("""
    blocks 90
    file a 0-6 20-26 28 30 32
    file b 40 42 44 46 48 50 52 54
    """)
  reads = Reads([10, 2])
  disk = planned_disk(before, 10, reads)
  expect reads.extra_seeks(before) == 54 and reads.extra_seeks(disk.volume()) == 10
}

test "if every file has as many reads, the moves are as without reads" (seed: u32, budget: u8) {
  set_time_limit(120s)
  varied = volume.parse(varied_volume(seed))
  for allowed in [Size(budget), 1 << 56] {
    without = planned_moves(varied, allowed, none)
    for count in [1, 7, 1_000_000_000] {
      reads = Reads(List.filled(varied.file_count(), Count(count)))
      expect planned_moves(varied, allowed, reads) == without
    }
  }
}

// These are about when planning goes on, and when it stops.

test "nothing moves without a budget, a free block or something to gain" {
  expect planned("a0 . a1", budget: 0) == "0: a0 . a1"
  expect planned("a1 a0") == "0: a1 a0"
  expect planned(". a0 a1 . b0 .") == "0: . a0 a1 . b0 ."
  expect planned("") == "0: "
}

test "a later pass uses the space that an earlier one freed" {
  // b's second piece is too large to be an obstacle, so a has to wait until it has left.
  expect planned("a0! b1 b2 b3 ! a1 ! b0! . . .") == "4: a0! a1 . . ! . ! b0! b1 b2 b3"
}

test "a busy file that can't be joined doesn't hold up the others" {
  picture = "a0! b1 b2 b3 ! a1 ! b0! . . . c0! ! c1!"
  expect planned(picture, reads: Reads([1, 1, 1_000_000_000]))
    == "4: a0! a1 . . ! . ! b0! b1 b2 b3 c0! ! c1!"
}

// A planner that did nothing would keep every rule.
test "with no pins and plenty of room and budget, every file ends up whole" (seed: u32) {
  unpinned = random_picture(seed).replace(" !", " .").trim_prefix("!").replace("!", "")
  before = volume_of(unpinned + " .".repeat(400))
  disk = planned_disk(before, 9999)
  expect disk.fragments == before.file_count()
}

// The file a has to wait until b has left. Each of the others has a seam between two pins.
fn waiting_among_stuck(stuck: Int) -> Volume {
  var text = "blocks {12 + 2 * stuck}\nfile a 0 5\nfile b 7 1-3\npin 0 4 6-7 11-{11 + 2 * stuck}\n"
  for file in 0..stuck { text.add("file f{file} {13 + 2 * file} {12 + 2 * file}\n") }
  volume.parse(text) catch e { panic("{e}") }
}

// Returns the fragments that a is left with. With no patience, only the first round makes passes.
fn fragments_left_in_a(before: Volume, counts: List<Count>, patience: Int = 0) -> Int {
  (budget, reads) = (1 << 40, Reads(counts))
  planner = Planner { ..Planner(before, budget, reads), patience }
  disk_after(planner, before, budget, reads).volume().fragments_of(0)
}

test "a busy file gets another pass, though the last saved under 1% of the others' seeks" {
  crowd = waiting_among_stuck(200)
  expect fragments_left_in_a(crowd, List.filled(202, 1)) == 2
  expect fragments_left_in_a(crowd, [Count(2)] + List.filled(201, Count(1))) == 1
  expect fragments_left_in_a(crowd, List.filled(2, Count(1)) + List.filled(200, Count(0))) == 1
  check_against_plain(crowd, 1 << 40, Reads(List.filled_by(202, file => Count(300 - file))))
}

test "up to a limit, a run goes on after a pass that saved under 1% of the seeks" {
  (crowd, counts) = (waiting_among_stuck(200), List.filled(202, Count(1)))
  expect fragments_left_in_a(crowd, counts, patience: 1) == 1
  expect fragments_left_in_a(crowd, counts, patience: 0) == 2
  check_against_plain(crowd, 1 << 40)
}

fn check_leaves_nothing(before: Volume, budget: Size, reads: Reads?, named: Int? = none) {
  disk = planned_disk(before, budget, reads, named)
  expect planned_moves(disk.volume(), budget - disk.blocks.copies, reads).is_empty()
}

test "a second run with the rest of the budget finds nothing to join" (seed: u32, small: u8) {
  set_time_limit(120s)
  (varied, reads, named) = varied_with_named(seed)
  crowded = sample.scattered(200, 98, 20, seed)
  for budget in [Size(small), 1_000_000] {
    check_leaves_nothing(varied, budget, reads, named)
    check_leaves_nothing(crowded, budget, none)
    check_leaves_nothing(crowded, budget, random_reads(crowded, seed))
  }
}

// These are about how much work it does.

// Returns how many offers each pass of each round takes up, which is where planning's time goes.
fn offers_by_round(volume: Volume, budget: Size) -> List<List<Int>> {
  var planner = Planner(volume, budget), rounds = Map<Int, List<Int>>(), run = List<Piece>()
  while planner.begin_pass(volume.pieces) {
    var count = 0
    while planner.round.pass.take_up_next(edit planner.draft, volume.pieces, none, edit run) {
      count += 1
    }

    // No two rounds begin with the same budget.
    rounds.get_or_insert(planner.round.budget_before, []).push(count)
  }

  expect not rounds.is_empty()
  rounds.values()
}

// Files that have pieces of these sizes, in a random order. The disk has one free block, and after
// each piece a whole file of seven, so there's hardly a join that has room.
fn crowded_volume(sizes: [List<Int>], seed: u32) -> Volume {
  var files = List<File>(), order = List<(Int, Int)>(), block = 1, rng = random.new(seed)
  for file, piece_sizes in sizes {
    files.push(File { name: "f{file}", pieces: piece_sizes.map(end => Span { start: 0, end }) })
    for index in 0..piece_sizes.size { order.push((file, index)) }
  }

  rng.shuffle(edit order)
  for (file, index) in order {
    end = block + 7 + sizes[file][index]
    files.push(File { name: "at{block}", pieces: [Span { start: block, end: block + 7 }] })
    files[file].pieces[index] = Span { start: block + 7, end }
    block = end
  }

  Volume(block, files, []) catch e { panic("{e}") }
}

test "one large file doesn't make a crowded disk be searched over and over" {
  small_files: List<List<Int>> = List.filled(500, [4, 5, 4])
  crowded = crowded_volume(small_files + [[50_000]], seed: 1)
  for counts in offers_by_round(crowded, budget: 50_000) { expect counts.sum() <= 3 * counts[0] }
}

// The budget could pay for any join of the small pieces, and can't move a large one.
test "where there's no room to join anything, planning gives up within a few searches" (seed: u32) {
  set_time_limit(120s)
  var rng = random.new(seed), sizes = List<List<Int>>()
  pieces_per_file = min(2 << rng.below(11), 1500)
  for _ in 0..1500 / pieces_per_file {
    sizes.push(List.filled_by(pieces_per_file, _ => 4 + rng.below(2)))
  }

  sizes.push([])
  for _ in 0..rng.below(4) {
    edit file = sizes[if rng.chance(0.5) { rng.below(sizes.size) } else { sizes.size - 1 }]
    file.insert(rng.below(file.size + 1), 40_001 + rng.below(9999))
  }

  for counts in offers_by_round(crowded_volume(sizes, seed), budget: 40_000) {
    expect counts.sum() <= 4 * counts[0]
  }
}
