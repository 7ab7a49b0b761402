import random

const names = "blocks 0\nfile a\nfile b\nfile #é\n"

// Returns the counts of the three files and of the unknown names, or else what's wrong.
fn tallied(input: [u8]) -> Text {
  var tally = Tally()
  for line in input.split('\n') {
    tally.add_line(line) catch e { return "{e}" }
  }

  reads = tally.reads_of(volume.parse(names) catch e { panic("{e}") })
  "{reads.counts} {reads.unknown_names}"
}

test "lines with the same name add up, and a file that isn't listed has no reads" {
  expect tallied("") == "[0, 0, 0] 0"
  expect tallied("      5 b\n   1200 #é\n0 a\n007 b") == "[0, 12, 1200] 0"
  expect tallied("{"0".repeat(40)}1 a") == "[1, 0, 0] 0"
}

test "each name that isn't on the volume counts once" {
  expect tallied("7 gone\n1 a\n2 gone\n0 A\n") == "[1, 0, 0] 2"
}

test "spaces, comments, line endings and a byte-order mark are as in a volume" {
  expect tallied("\u{feff}# Monday\r\n\r\n \t#1 a\n\t3 \t a \r\n") == "[3, 0, 0] 0"
  expect tallied("\u{feff}1 a") == "[1, 0, 0] 0"
  expect tallied("\u{feff}\u{feff}1 a").starts_with("line 1: expected")
  expect tallied("\n\u{feff}1 a").starts_with("line 2: expected")
  expect tallied(concat(["1 a\n# ", [0xe9]])) == "line 2: this isn't UTF-8 text"
}

test "any other line is a mistake" {
  line = each("5", "a", "a 5", "5 a b", "5 a # note", "+5 a", "-0 a", "1,000 a", "1.0 a", "5a b")
  expect tallied("1 a\n\n{line}\n1 b")
    == "line 3: expected \"COUNT NAME\", with the count in digits"
}

test "no name may have over a billion reads, even if it isn't on the volume" {
  expect tallied("999999999 a\n1 a\n0 a\n1000000000 b") == "[1000000000, 1000000000, 0] 0"
  name = each("a", "gone")
  refusal = "line 2: {name} has more than 1,000,000,000 reads"
  expect tallied("1000000000 {name}\n1 {name}") == refusal
  for count in ["1000000001", "9223372036854775807", "18446744073709551617", "9".repeat(99)] {
    expect tallied("1 {name}\n{count} {name}") == refusal
  }
}

test "the counts are the sums of the lines, in any order and with any spacing" (seed: u32) {
  var rng = random.new(seed), text = "", sums = [0; 5], is_listed = [false; 5]
  words: List<Str> = ["a", "b", "#é", "gone", "B"]
  for _ in 0..rng.below(20) {
    (index, count) = (rng.below(words.size), rng.below(1 << rng.below(26)))
    text.add("{" ".repeat(rng.below(7))}{count}{"\t".repeat(1 + rng.below(2))}{words[index]}")
    text.add(if rng.chance(0.5) { "\n" } else { " \r\n\n# 9 a\n" })
    sums[index] += count
    is_listed[index] = true
  }

  expect tallied(text) == "{sums[..3]} {is_listed[3..].count(listed => listed)}"
}
