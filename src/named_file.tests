import random
import ./disk { Disk }
import ./picture { files_of }
import ./planner { Planner }
import ./planning { counts_of, each_group, planned, planned_disk, planned_moves, varied_with_named }
import ./same_moves { check_against_plain }

// These tests are about the named file's turn.

test "a named file goes first, and the others get what's left" {
  picture = "a0 a1 . . a2 a3 ! b0 . . ! b1 ! b2"
  expect planned(picture, budget: 2, named: 0) == "2: a0 a1 a2 a3 . . ! b0 . . ! b1 ! b2"
  expect planned(picture, budget: 3, named: 0) == "3: a0 a1 a2 a3 . . ! b0 b1 . ! . ! b2"
  expect planned(picture, budget: 1, named: 0) == planned(picture, budget: 1)
}

test "a named file that's too dear to join whole has its cheapest seeks saved" {
  picture = "a0 a1 a2 . . . ! a3 a4 a5 ! a6 . . ! a7 ! a8 ! b0 . b1"
  expect planned(picture, budget: 2, named: 0)
    == "2: a0 a1 a2 . . . ! a3 a4 a5 ! a6 a7 a8 ! . ! . ! b0 . b1"
}

test "naming a file that's whole, empty or never read changes no move" (seed: u32, budget: u8) {
  set_time_limit(120s)
  (varied, reads, _) = varied_with_named(seed)
  without = planned_moves(varied, budget, reads)
  for file, count in counts_of(varied, reads) {
    if count == 0 or varied.fragments_of(file) <= 1 {
      expect planned_moves(varied, budget, reads, file) == without
    }
  }
}

test "groups that help the named file come first, and then a second run's" (seed: u32, small: u8) {
  set_time_limit(120s)
  (varied, reads, named) = varied_with_named(seed)
  for budget in [Size(small), 1_000_000] {
    moves = planned_moves(varied, budget, reads, named)
    var disk = Disk(varied, budget), between = varied, done = 0
    var is_second_run = moves == planned_moves(varied, budget, reads)
    each_group(Planner(varied, budget, reads, named), varied, (shifts, group) => {
      if is_second_run { return }
      disk.run(shifts, group)
      expect disk.volume().fragments_of(named) < between.fragments_of(named)
      (between, done) = (disk.volume(), done + 1)
      is_second_run = moves[done..] == planned_moves(between, budget - disk.blocks.copies, reads)
    })

    expect is_second_run
  }
}

// These are about finding it a place among pins.

test "a named file is joined far from its pieces and the holes, if pins leave no room there" {
  picture = "! a0 ! a1 ! . ! b0 c0 ! . !"
  expect planned(picture) == "0: {picture}"
  expect planned(picture, budget: 4, named: 0) == "4: ! . ! . ! c0 ! a0 a1 ! b0 !"
  expect planned(picture, budget: 3, named: 0) == "0: {picture}"
}

// Single blocks always find a place, so only the pins can be in the way.
test "among single blocks, a named file ends whole if it fits between two pins" (seed: u32) {
  var rng = random.new(seed), order = List.filled_by(150, block => block), text = "blocks 150\n"
  rng.shuffle(edit order)
  (size, pin_count, free) = (2 + rng.below(20), 1 + rng.below(50), 1 + rng.below(5))
  pins = order[size..size + pin_count]
  text.add("file a {order[..size].map(block => "{block}").join(" ")}\n")
  for block in order[size + pin_count + free..] { text.add("file at{block} {block}\n") }
  for block in pins { text.add("pin {block}\n") }

  before = volume.parse(text)
  disk = planned_disk(before, 9999, named: 0)
  var fits = false
  for start in 0..=150 - size { fits |= not pins.any(pin => start <= pin < start + size) }
  expect (disk.volume().fragments_of(0) == 1) == fits
}

// These are about large obstacles.

test "a large obstacle is only shifted if that makes a named file whole, and no other way does" {
  expect planned("a0! b0 b1 b2 b3 ! a1 ! . . . . a2!", named: 0).starts_with("1: a0! b0 b1 b2 b3")
  expect planned("a0 b0 b1 b2 . ! a1 ! . c0 ! .", named: 0) == "3: . b0 b1 b2 . ! . ! a0 a1 ! c0"
}

test "a large obstacle can slide into the space that the named file leaves" {
  expect planned("! a1 b0 b1 b2 a0 ! .", named: 0) == "6: ! a0 a1 b0 b1 b2 ! ."
  expect planned("! a1 b0 b1 b2 a0 !", named: 0) == "0: ! a1 b0 b1 b2 a0 !"
}

test "joining part of a named file doesn't use up the budget that would finish it" {
  picture = "a0! b0 b1 b2 b3 ! a1 ! a2 ! . . . ."
  expect planned(picture, budget: 6, named: 0) == "6: a0! a1 a2 . . ! . ! . ! b0 b1 b2 b3"
}

// Lays out the file a's pieces and some whole files in a random order, and pins one of a's pieces.
// The disk has room for a at either end, and then a hole for each of the others.
fn anchored_among_walls(seed: u32) -> Volume {
  var rng = random.new(seed)
  own = List.filled_by(2 + rng.below(5), _ => 1 + rng.below(4))
  sizes = own + List.filled_by(1 + rng.below(8), _ => 1 + rng.below(2 << rng.below(8)))
  var order = List.filled_by(sizes.size, index => index), block = own.sum()
  var spans = List.filled(sizes.size, Span { start: 0, end: 0 })
  rng.shuffle(edit order)
  for index in order {
    spans[index] = Span { start: block, end: block + sizes[index] }
    block += sizes[index] + rng.below(2)
  }

  var text = "file a {spans[..own.size].map(span => "{span}").join(" ")}\n"
  text.add("pin {spans[rng.below(own.size)].start}\n")
  block += own.sum()
  for wall in spans[own.size..] {
    text.add("file at{wall.start} {wall}\npin {block}\n")
    block += 1 + wall.size()
  }

  volume.parse("blocks {block}\n{text}") catch e { panic("{e}") }
}

fn is_made_whole(before: Volume, budget: Size) -> Bool {
  planned_disk(before, budget, named: 0).volume().fragments_of(0) == 1
}

test "a named file ends whole if its obstacles have room, whatever their size" (seed: u32) {
  before = anchored_among_walls(seed)
  own = files_of(before)[0].pieces
  pinned = own.find_where(piece => piece.overlaps(before.pins[0])) else panic("it has a pin")
  start = own[pinned].start - own[..pinned].sum(piece => piece.size())
  area = Span { start, end: start + before.pieces.file_size(0) }
  in_the_way = files_of(before)[1..].map(file => file.pieces[0]).filter(wall => wall.overlaps(area))

  // At most every other block that moves has to step aside on its way.
  moved = area.size() - own[pinned].size() + in_the_way.sum(wall => wall.size())
  expect is_made_whole(before, moved + area.size() / 2) and is_made_whole(before, 1 << 56)
}

test "a named file ends whole if a large obstacle can slide far enough" (seed: u32) {
  var rng = random.new(seed)
  (size, left, right) = (2 + rng.below(6), rng.below(6), rng.below(6))
  wall = Span { start: 2 * size + left, end: 3 * size + left + 1 + rng.below(200) }
  own = List.filled_by(size, block => "{2 * block}").join(" ")
  pins = List.filled_by(size, block => "{2 * block + 1}").join(" ")
  before = volume.parse("blocks {wall.end + right}\nfile a {own}\nfile b {wall}\npin {pins}")
  expect is_made_whole(before, size + wall.size()) == (left + right >= size)
}

// These are about its passes after a stall.

// The file a has a block that has to wait until blocks 1 to 3 have left, and 200 pinned pieces.
fn mostly_stuck() -> Volume {
  stuck = List.filled_by(200, piece => "{215 - piece}").join(" ")
  text = "blocks 216\nfile b 12 14\nfile a 0 5 7 1-3 {stuck}\npin 0 4 6-7 11 15-215"
  volume.parse(text) catch e { panic("{e}") }
}

// Returns the seeks that a saves in its own passes.
fn saved_after_stall(limit: Int) -> Int {
  before = mostly_stuck()
  var disk = Disk(before, 4)
  best_by_passes(before, 4, 1, limit).groups.each((shifts, moves) => disk.run(shifts, moves))
  before.fragments_of(1) - disk.volume().fragments_of(1)
}

test "up to a limit, a named file gets another pass after one that saved under 1% of its seeks" {
  expect saved_after_stall(limit: 202) == 2
  expect saved_after_stall(limit: 201) == 1
}

test "a named file's passes after a stall are the plain planner's" {
  set_time_limit(120s)
  check_against_plain(mostly_stuck(), each(4, 400, 1 << 30), none, named: 1)
}
