import random
import ./volume

test "a small disk has a character for each block" {
  expect draw(volume.parse("blocks 70\nfile x 0-1 3\nfile y 2\nfile z 62-65\npin 10-11 65"))
    == "   0  aaBa......##{".".repeat(50)}CC\n  64  C#....\n"
  expect draw(volume.parse("blocks 0")) == ""
}

test "the letters begin again after Z" {
  expect letter(25, is_whole: true) == 'Z' and letter(26, is_whole: false) == 'a'
}

test "a large disk is scaled to 16 rows" {
  large = volume.parse("blocks 10240\nfile whole 0-24\nfile split 37-55 70\npin 80-95")
  rows = draw(large)
  expect rows.lines().size == 16
  expect rows.lines()[0] == "      0  ===▒█▓.░##{".".repeat(54)}"
  expect rows.lines()[15] == "   9600  {".".repeat(64)}"
  expect legend(large).starts_with("Each character is 10 blocks.")
}

test "scaling begins above 1,024 blocks, and the last cell may be short" {
  expect not is_scaled(volume.parse("blocks 1024"))
  expect draw(volume.parse("blocks 1025\npin 1024")).lines().last() == "  1024  #"
}

test "a pinned block counts once, and isn't shown as a file" {
  expect draw(volume.parse("blocks 10240\nfile a 0-2\npin 0-2 10-14")).starts_with("      0  .#..")
}

// The first cell has 40 blocks. Each is free, or in the whole file or the fragmented one.
test "a scaled map's character is true of the blocks that it stands for" (seed: u32) {
  var rng = random.new(seed)
  whole = rng.below(1 + rng.below(41))
  used = whole + rng.below(1 + rng.below(41 - whole) / (1 + rng.below(9)))
  var text = "blocks 40960\nfile whole", pinned = Set<Int>()
  for block in 0..whole { text.add(" {block}") }
  text.add("\nfile split 99")
  for block in whole..used { text.add(" {block}") }
  for _ in 0..rng.below(50) { pinned.add(rng.below(40)) }
  for block in pinned { text.add("\npin {block}") }

  free = 40 - used - pinned.count(block => block >= used)
  is_true = match draw(volume.parse(text)).char_list()[9] {
    '.' => free > 20
    '#' => free <= 20 and pinned.size >= 10
    '=' => free <= 20 and whole >= 10
    else => used - whole >= 2
  }

  expect is_true
}
