import random
import ./disk { Disk }
import ./named_file { mostly_stuck }
import ./picture { block_moves, files_of, random_picture, volume_of }
import ./plain_planner { plain_plan }
import ./planning {
  counts_of, disk_after, each_group, first_slot, planned, planned_disk, planned_moves, random_reads,
  varied_with_named,
}
import ./reads { Count }
import ./sample
import ./span { Span }
import ./varied { varied_volume }
import ./volume { File }

test "the budget goes to the file that saves the most seeks per block" {
  // a saves one seek for two blocks, and b saves two.
  picture = "a0 a1 . . a2 a3 ! b0 . . ! b1 ! b2"
  expect planned(picture, budget: 2) == "2: a0 a1 . . a2 a3 ! b0 b1 b2 ! . ! ."
  expect planned(picture, budget: 3) == planned(picture, budget: 2)
  expect planned(picture, budget: 4) == "4: a0 a1 a2 a3 . . ! b0 b1 b2 ! . ! ."
}

test "nothing moves without a budget, a free block or something to gain" {
  expect planned("a0 . a1", budget: 0) == "0: a0 . a1"
  expect planned("a1 a0") == "0: a1 a0"
  expect planned(". a0 a1 . b0 .") == "0: . a0 a1 . b0 ."
  expect planned("") == "0: "
}

test "an offer that has gone stale waits its turn again" {
  // a and b both want block 1. Once a has it, b would cost two blocks and c only one.
  expect planned("a0 . b1 ! a1 ! b0 ! . . ! c0 . c1", budget: 3)
    == "2: a0 a1 b1 ! . ! b0 ! . . ! c0 c1 ."
}

test "a file with two pins is joined to each of them" {
  expect planned("a0! . ! a1 ! . a3! a2 !") == "2: a0! a1 ! . ! a2 a3! . !"
}

test "a file that's too dear to join whole is joined in part" {
  expect planned("a0 a1 a2 ! a3 . ! a4 ! . . . . .", budget: 1)
    == "1: a0 a1 a2 ! a3 a4 ! . ! . . . . ."
}

test "a later pass uses the space that an earlier one freed" {
  // b's second piece is too large to be an obstacle, so a has to wait until it has left.
  expect planned("a0! b1 b2 b3 ! a1 ! b0! . . .") == "4: a0! a1 . . ! . ! b0! b1 b2 b3"
}

test "a small budget buys the cheap parts of files before any whole one" {
  // One file could be joined whole for 9 copies, to save 4 seeks. Their three tails save 9 for
  // that.
  before = volume.parse("""
    blocks 90
    file a 0-5 15-20 25 27 29
    file b 30-35 45-50 55 57 59
    file c 60-65 75-80 85 87 89
    """)
  disk = planned_disk(before, 9)
  expect before.fragments() - disk.fragments == 9
}

test "the largest budget is no trouble" {
  expect planned("a0 . . ! a1 ! a2", budget: 1 << 56) == "2: a0 a1 a2 ! . ! ."
}

test "with reads, the budget goes to the file that saves the most extra seeks per block" {
  picture = "a0 a1 . . a2 a3 ! b0 . . ! b1 ! b2"
  expect planned(picture, budget: 2, Reads([5, 2])) == "2: a0 a1 a2 a3 . . ! b0 . . ! b1 ! b2"
  expect planned(picture, budget: 2, Reads([3, 2])) == planned(picture, budget: 2)
}

test "a file that's never read is only moved as an obstacle" {
  expect planned("a0 . a1", reads: Reads([0])) == "0: a0 . a1"
  expect planned("a0! b0 a1 ! b1 ! .", reads: Reads([1, 0])) == "2: a0! a1 . ! b1 ! b0"
}

test "a busy file is joined in parts, if the rest of it is worth less than other files" {
  // Joining a whole would take the whole budget, and save 40 extra seeks. This saves 30 and 14.
  before = volume.parse("""
    blocks 90
    file a 0-6 20-26 28 30 32
    file b 40 42 44 46 48 50 52 54
    """)
  reads = Reads([10, 2])
  disk = planned_disk(before, 10, reads)
  expect reads.extra_seeks(before) == 54 and reads.extra_seeks(disk.volume()) == 10
}

test "a busy file that can't be joined doesn't hold up the others" {
  picture = "a0! b1 b2 b3 ! a1 ! b0! . . . c0! ! c1!"
  expect planned(picture, reads: Reads([1, 1, 1_000_000_000]))
    == "4: a0! a1 . . ! . ! b0! b1 b2 b3 c0! ! c1!"
}

// The file a has to wait until b has left. Each of the others has a seam between two pins.
fn waiting_among_stuck(stuck: Int) -> Volume {
  var text = "blocks {12 + 2 * stuck}\nfile a 0 5\nfile b 7 1-3\npin 0 4 6-7 11-{11 + 2 * stuck}\n"
  for file in 0..stuck { text.add("file f{file} {13 + 2 * file} {12 + 2 * file}\n") }
  volume.parse(text) catch e { panic("{e}") }
}

// Returns the fragments that a is left with. With no patience, only the first round makes passes.
fn fragments_left_in_a(before: Volume, counts: List<Count>, patience: Int = 0) -> Int {
  (budget, reads) = (1 << 40, Reads(counts))
  planner = Planner { ..Planner(before, budget, reads), patience }
  disk_after(planner, before, budget, reads).volume().fragments_of(0)
}

test "a busy file gets another pass, though the last saved under 1% of the others' seeks" {
  crowd = waiting_among_stuck(200)
  expect fragments_left_in_a(crowd, List.filled(202, 1)) == 2
  expect fragments_left_in_a(crowd, [Count(2)] + List.filled(201, Count(1))) == 1
  expect fragments_left_in_a(crowd, List.filled(2, Count(1)) + List.filled(200, Count(0))) == 1
  check_against_plain(crowd, 1 << 40, Reads(List.filled_by(202, file => Count(300 - file))))
}

test "up to a limit, a run goes on after a pass that saved under 1% of the seeks" {
  (crowd, counts) = (waiting_among_stuck(200), List.filled(202, Count(1)))
  expect fragments_left_in_a(crowd, counts, patience: 1) == 1
  expect fragments_left_in_a(crowd, counts, patience: 0) == 2
  check_against_plain(crowd, 1 << 40)
}

// This is a plain disk, written from the spec's words. A block is free, or has a file's block.
type Model { cells: List<(Int, Int)?>, pinned: List<Bool>, slots: List<(Int, Int)> }

fn model_of(volume: Volume) -> Model {
  var model = Model {
    cells: List.filled_by(volume.block_count, _ => none),
    pinned: List.filled(volume.block_count, false),
    slots: [],
  }

  for number, file in files_of(volume) {
    for index, block in file.pieces.flat_map(
      piece => List.filled_by(piece.size(), i => piece.start + i)
    ) {
      model.cells[block] = (number, index)
      model.slots.push((number, index))
    }
  }

  for pin in volume.pins { model.pinned[pin.start..pin.end].fill(true) }
  model
}

fn Model.fragments(self) -> Int {
  var count = 0
  for block, cell in @cells {
    (file, index) = cell else continue
    if block == 0 or @cells[block - 1] != (file, index - 1) { count += 1 }
  }

  count
}

fn Model.extra_seeks(self, counts: [Int]) -> Int {
  var total = 0
  for block, cell in @cells {
    (file, index) = cell else continue
    if index > 0 and (block == 0 or @cells[block - 1] != (file, index - 1)) {
      total += counts[file]
    }
  }

  total
}

// Plans, and checks every rule on the model as the moves are made.
fn check_rules(volume: Volume, budget: Size, reads: Reads? = none, named: Int? = none) {
  counts = counts_of(volume, reads)
  var model = model_of(volume), disk = Disk(volume, budget, reads), copies = 0
  each_group(Planner(volume, budget, reads, named), volume, (shifts, moves) => {
    (fragments_before, extra_before) = (model.fragments(), model.extra_seeks(counts))
    for move in block_moves(shifts, moves, piece => first_slot(volume, piece)) {
      expect model.cells[move.from] == model.slots[move.slot] and model.cells[move.to] is none
      expect not model.pinned[move.from] and not model.pinned[move.to]
      model.cells.swap(move.from, move.to)
      copies += 1
    }

    expect copies <= budget and model.fragments() < fragments_before
    expect model.extra_seeks(counts) < extra_before
    disk.run(shifts, moves)
  })

  after = disk.volume()
  expect model_of(after) == model
  for index, file in files_of(after) {
    expect file.pieces.size <= files_of(volume)[index].pieces.size
  }

  expect disk.blocks.copies == copies
  expect disk.fragments == model.fragments() and after.fragments() == model.fragments()
  if reads is some(given) {
    expect disk.extra_seeks == model.extra_seeks(counts)
    expect given.extra_seeks(after) == disk.extra_seeks
  }
}

test "every rule holds on a random disk" (seed: u32, budget: u8) {
  check_rules(volume_of(random_picture(seed)), budget)
}

test "every rule holds on a random disk with reads" (seed: u32, budget: u8) {
  drawn = volume_of(random_picture(seed))
  check_rules(drawn, budget, random_reads(drawn, seed))
}

test "pieces that only touch while a group is being settled don't count as joined" {
  check_rules(volume_of(random_picture(3_139_450_495)), 26)
}

// A planner that did nothing would keep every rule.
test "with no pins and plenty of room and budget, every file ends up whole" (seed: u32) {
  unpinned = random_picture(seed).replace(" !", " .").trim_prefix("!").replace("!", "")
  before = volume_of(unpinned + " .".repeat(400))
  disk = planned_disk(before, 9999)
  expect disk.fragments == before.file_count()
}

test "every rule holds for every arrangement of a tiny disk" {
  for last in ["b2", "b2!", "!", "."] {
    words: List<Str> = ["a0", "a1", "b0", "b1", ".", last]
    for arrangement in 0..720 {
      var left = copy words, code = arrangement, picture = ""
      while not left.is_empty() {
        choices = left.size
        picture.add("{left.remove(code % choices)} ")
        code /= choices
      }

      for budget in [2, 99] { check_rules(volume_of(picture), budget) }
    }
  }
}

fn check_against_plain(volume: Volume, budget: Size, reads: Reads? = none, named: Int? = none) {
  files = files_of(volume).map(file => file.pieces)
  expect planned_moves(volume, budget, reads, named)
    == plain_plan(volume.block_count, files, counts_of(volume, reads), volume.pins, budget, named)
}

test "the moves are the plain planner's, on volumes of many shapes" (seed: u32, budget: u8) {
  set_time_limit(120s)
  varied = volume.parse(varied_volume(seed))
  check_against_plain(varied, budget)
  check_against_plain(varied, 1_000_000)
}

test "the moves are the plain planner's, on samples" {
  set_time_limit(120s)
  check_against_plain(sample.scattered(40, each(75, 90, 98), 4, seed: 1), each(40, 400, 1 << 30))
}

test "with reads, the moves are the plain planner's" (seed: u32, budget: u8) {
  set_time_limit(120s)
  varied = volume.parse(varied_volume(seed))
  check_against_plain(varied, budget, random_reads(varied, seed))
  check_against_plain(varied, 1_000_000, random_reads(varied, seed))
}

test "with reads, the moves are the plain planner's, on crowded samples" {
  set_time_limit(120s)
  seed = each(0..5)
  crowded = sample.scattered(60, 98, 40, seed)
  check_against_plain(crowded, each(400, 1 << 30), random_reads(crowded, u32(seed)))
}

test "if every file has as many reads, the moves are as without reads" (seed: u32, budget: u8) {
  set_time_limit(120s)
  varied = volume.parse(varied_volume(seed))
  for allowed in [Size(budget), 1 << 56] {
    without = planned_moves(varied, allowed, none)
    for count in [1, 7, 1_000_000_000] {
      reads = Reads(List.filled(varied.file_count(), Count(count)))
      expect planned_moves(varied, allowed, reads) == without
    }
  }
}

test "an obstacle that merges with another still merges with the piece after it" {
  check_against_plain(volume.parse(varied_volume(2_759_457_808)), 1_000_000)
}

test "a named file goes first, and the others get what's left" {
  picture = "a0 a1 . . a2 a3 ! b0 . . ! b1 ! b2"
  expect planned(picture, budget: 2, named: 0) == "2: a0 a1 a2 a3 . . ! b0 . . ! b1 ! b2"
  expect planned(picture, budget: 3, named: 0) == "3: a0 a1 a2 a3 . . ! b0 b1 . ! . ! b2"
  expect planned(picture, budget: 1, named: 0) == planned(picture, budget: 1)
}

test "a named file that's too dear to join whole has its cheapest seeks saved" {
  picture = "a0 a1 a2 . . . ! a3 a4 a5 ! a6 . . ! a7 ! a8 ! b0 . b1"
  expect planned(picture, budget: 2, named: 0)
    == "2: a0 a1 a2 . . . ! a3 a4 a5 ! a6 a7 a8 ! . ! . ! b0 . b1"
}

test "a named file is joined far from its pieces and the holes, if pins leave no room there" {
  picture = "! a0 ! a1 ! . ! b0 c0 ! . !"
  expect planned(picture) == "0: {picture}"
  expect planned(picture, budget: 4, named: 0) == "4: ! . ! . ! c0 ! a0 a1 ! b0 !"
  expect planned(picture, budget: 3, named: 0) == "0: {picture}"
}

// Single blocks always find a place, so only the pins can be in the way.
test "among single blocks, a named file ends whole if it fits between two pins" (seed: u32) {
  var rng = random.new(seed), order = List.filled_by(150, block => block), text = "blocks 150\n"
  rng.shuffle(edit order)
  (size, pin_count, free) = (2 + rng.below(20), 1 + rng.below(50), 1 + rng.below(5))
  pins = order[size..size + pin_count]
  text.add("file a {order[..size].map(block => "{block}").join(" ")}\n")
  for block in order[size + pin_count + free..] { text.add("file at{block} {block}\n") }
  for block in pins { text.add("pin {block}\n") }

  before = volume.parse(text)
  disk = planned_disk(before, 9999, named: 0)
  var fits = false
  for start in 0..=150 - size { fits |= not pins.any(pin => start <= pin < start + size) }
  expect (disk.volume().fragments_of(0) == 1) == fits
}

test "a large obstacle is only shifted if that makes a named file whole, and no other way does" {
  expect planned("a0! b0 b1 b2 b3 ! a1 ! . . . . a2!", named: 0).starts_with("1: a0! b0 b1 b2 b3")
  expect planned("a0 b0 b1 b2 . ! a1 ! . c0 ! .", named: 0) == "3: . b0 b1 b2 . ! . ! a0 a1 ! c0"
}

test "a large obstacle can slide into the space that the named file leaves" {
  expect planned("! a1 b0 b1 b2 a0 ! .", named: 0) == "6: ! a0 a1 b0 b1 b2 ! ."
  expect planned("! a1 b0 b1 b2 a0 !", named: 0) == "0: ! a1 b0 b1 b2 a0 !"
}

test "joining part of a named file doesn't use up the budget that would finish it" {
  picture = "a0! b0 b1 b2 b3 ! a1 ! a2 ! . . . ."
  expect planned(picture, budget: 6, named: 0) == "6: a0! a1 a2 . . ! . ! . ! b0 b1 b2 b3"
}

// Lays out the file a's pieces and some whole files in a random order, and pins one of a's pieces.
// The disk has room for a at either end, and then a hole for each of the others.
fn anchored_among_walls(seed: u32) -> Volume {
  var rng = random.new(seed)
  own = List.filled_by(2 + rng.below(5), _ => 1 + rng.below(4))
  sizes = own + List.filled_by(1 + rng.below(8), _ => 1 + rng.below(2 << rng.below(8)))
  var order = List.filled_by(sizes.size, index => index), block = own.sum()
  var spans = List.filled(sizes.size, Span { start: 0, end: 0 })
  rng.shuffle(edit order)
  for index in order {
    spans[index] = Span { start: block, end: block + sizes[index] }
    block += sizes[index] + rng.below(2)
  }

  var text = "file a {spans[..own.size].map(span => "{span}").join(" ")}\n"
  text.add("pin {spans[rng.below(own.size)].start}\n")
  block += own.sum()
  for wall in spans[own.size..] {
    text.add("file at{wall.start} {wall}\npin {block}\n")
    block += 1 + wall.size()
  }

  volume.parse("blocks {block}\n{text}") catch e { panic("{e}") }
}

fn is_made_whole(before: Volume, budget: Size) -> Bool {
  planned_disk(before, budget, named: 0).volume().fragments_of(0) == 1
}

test "a named file ends whole if its obstacles have room, whatever their size" (seed: u32) {
  before = anchored_among_walls(seed)
  own = files_of(before)[0].pieces
  pinned = own.find_where(piece => piece.overlaps(before.pins[0])) else panic("it has a pin")
  start = own[pinned].start - own[..pinned].sum(piece => piece.size())
  area = Span { start, end: start + before.pieces.file_size(0) }
  in_the_way = files_of(before)[1..].map(file => file.pieces[0]).filter(wall => wall.overlaps(area))

  // At most every other block that moves has to step aside on its way.
  moved = area.size() - own[pinned].size() + in_the_way.sum(wall => wall.size())
  expect is_made_whole(before, moved + area.size() / 2) and is_made_whole(before, 1 << 56)
}

test "a named file ends whole if a large obstacle can slide far enough" (seed: u32) {
  var rng = random.new(seed)
  (size, left, right) = (2 + rng.below(6), rng.below(6), rng.below(6))
  wall = Span { start: 2 * size + left, end: 3 * size + left + 1 + rng.below(200) }
  own = List.filled_by(size, block => "{2 * block}").join(" ")
  pins = List.filled_by(size, block => "{2 * block + 1}").join(" ")
  before = volume.parse("blocks {wall.end + right}\nfile a {own}\nfile b {wall}\npin {pins}")
  expect is_made_whole(before, size + wall.size()) == (left + right >= size)
}

test "a named file's passes after a stall are the plain planner's" {
  set_time_limit(120s)
  check_against_plain(mostly_stuck(), each(4, 400, 1 << 30), none, named: 1)
}

test "every rule holds on a random disk with a named file" (seed: u32, budget: u8) {
  drawn = volume_of(random_picture(seed))
  for named in 0..drawn.file_count() {
    check_rules(drawn, budget, none, named)
    check_rules(drawn, budget, random_reads(drawn, seed), named)
  }
}

test "every rule holds for budgets and counts of any size" (seed: u32) {
  var rng = random.new(seed)
  drawn = volume_of(random_picture(seed))
  extremes: List<Count> = [0, 1, 1, 2, 1 << rng.below(30), 1_000_000_000]
  reads = Reads(List.filled_by(drawn.file_count(), _ => extremes[rng.below(extremes.size)]))
  for budget in [rng.below(1 << rng.below(57)), 1 << 56] {
    check_rules(drawn, budget, reads)
    for named in 0..drawn.file_count() { check_rules(drawn, budget, reads, named) }
  }
}

test "with a named file, the moves are the plain planner's" (seed: u32, budget: u8) {
  set_time_limit(120s)
  (varied, reads, named) = varied_with_named(seed)
  check_against_plain(varied, budget, reads, named)
  check_against_plain(varied, 1_000_000, reads, named)
}

test "naming a file that's whole, empty or never read changes no move" (seed: u32, budget: u8) {
  set_time_limit(120s)
  (varied, reads, _) = varied_with_named(seed)
  without = planned_moves(varied, budget, reads)
  for file, count in counts_of(varied, reads) {
    if count == 0 or varied.fragments_of(file) <= 1 {
      expect planned_moves(varied, budget, reads, file) == without
    }
  }
}

test "groups that help the named file come first, and then a second run's" (seed: u32, small: u8) {
  set_time_limit(120s)
  (varied, reads, named) = varied_with_named(seed)
  for budget in [Size(small), 1_000_000] {
    moves = planned_moves(varied, budget, reads, named)
    var disk = Disk(varied, budget), between = varied, done = 0
    var is_second_run = moves == planned_moves(varied, budget, reads)
    each_group(Planner(varied, budget, reads, named), varied, (shifts, group) => {
      if is_second_run { return }
      disk.run(shifts, group)
      expect disk.volume().fragments_of(named) < between.fragments_of(named)
      (between, done) = (disk.volume(), done + 1)
      is_second_run = moves[done..] == planned_moves(between, budget - disk.blocks.copies, reads)
    })

    expect is_second_run
  }
}

fn check_leaves_nothing(before: Volume, budget: Size, reads: Reads?, named: Int? = none) {
  disk = planned_disk(before, budget, reads, named)
  expect planned_moves(disk.volume(), budget - disk.blocks.copies, reads).is_empty()
}

test "a second run with the rest of the budget finds nothing to join" (seed: u32, small: u8) {
  set_time_limit(120s)
  (varied, reads, named) = varied_with_named(seed)
  crowded = sample.scattered(200, 98, 20, seed)
  for budget in [Size(small), 1_000_000] {
    check_leaves_nothing(varied, budget, reads, named)
    check_leaves_nothing(crowded, budget, none)
    check_leaves_nothing(crowded, budget, random_reads(crowded, seed))
  }
}

// Returns how many offers each pass of each round takes up, which is where planning's time goes.
fn offers_by_round(volume: Volume, budget: Size) -> List<List<Int>> {
  var planner = Planner(volume, budget), rounds = Map<Int, List<Int>>(), run = List<Piece>()
  while planner.begin_pass(volume.pieces) {
    var count = 0
    while planner.round.pass.take_up_next(edit planner.draft, volume.pieces, none, edit run) {
      count += 1
    }

    // No two rounds begin with the same budget.
    rounds.get_or_insert(planner.round.budget_before, []).push(count)
  }

  expect not rounds.is_empty()
  rounds.values()
}

// Files that have pieces of these sizes, in a random order. The disk has one free block, and after
// each piece a whole file of seven, so there's hardly a join that has room.
fn crowded_volume(sizes: [List<Int>], seed: u32) -> Volume {
  var files = List<File>(), order = List<(Int, Int)>(), block = 1, rng = random.new(seed)
  for file, piece_sizes in sizes {
    files.push(File { name: "f{file}", pieces: piece_sizes.map(end => Span { start: 0, end }) })
    for index in 0..piece_sizes.size { order.push((file, index)) }
  }

  rng.shuffle(edit order)
  for (file, index) in order {
    end = block + 7 + sizes[file][index]
    files.push(File { name: "at{block}", pieces: [Span { start: block, end: block + 7 }] })
    files[file].pieces[index] = Span { start: block + 7, end }
    block = end
  }

  Volume(block, files, []) catch e { panic("{e}") }
}

test "one large file doesn't make a crowded disk be searched over and over" {
  small_files: List<List<Int>> = List.filled(500, [4, 5, 4])
  crowded = crowded_volume(small_files + [[50_000]], seed: 1)
  for counts in offers_by_round(crowded, budget: 50_000) { expect counts.sum() <= 3 * counts[0] }
}

// The budget could pay for any join of the small pieces, and can't move a large one.
test "where there's no room to join anything, planning gives up within a few searches" (seed: u32) {
  set_time_limit(120s)
  var rng = random.new(seed), sizes = List<List<Int>>()
  pieces_per_file = min(2 << rng.below(11), 1500)
  for _ in 0..1500 / pieces_per_file {
    sizes.push(List.filled_by(pieces_per_file, _ => 4 + rng.below(2)))
  }

  sizes.push([])
  for _ in 0..rng.below(4) {
    edit file = sizes[if rng.chance(0.5) { rng.below(sizes.size) } else { sizes.size - 1 }]
    file.insert(rng.below(file.size + 1), 40_001 + rng.below(9999))
  }

  for counts in offers_by_round(crowded_volume(sizes, seed), budget: 40_000) {
    expect counts.sum() <= 4 * counts[0]
  }
}
