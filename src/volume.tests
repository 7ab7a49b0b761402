import random
import ./picture { files_of, text_of }
import ./plain_volume { plain_rewritten }
import ./varied { varied_volume }

test "a volume with every kind of line" {
  volume = parse("# A sample.\nblocks 32\r\n\nfile report 0-3 20 9-11\n  file empty\npin 30-31 20")
  expect volume.block_count == 32 and volume.fragments() == 3
  expect files_of(volume).map(file => "{file.name} {file.pieces}")
    == ["report [0-3, 20, 9-11]", "empty []"]
  expect "{volume.pins}" == "[20, 30-31]"
}

test "pieces that follow on are one fragment, but only within a file and in reading order" {
  expect parse("blocks 9\nfile a 0-2 3 4-5").fragments() == 1
  expect parse("blocks 9\nfile a 3-5 0-2").fragments() == 2
  expect parse("blocks 9\nfile a 0-2\nfile b 3-5").fragments() == 2
}

test "pins may overlap" {
  expect "{parse("blocks 20\npin 2-9 4-5 15\npin 10 0").pins}" == "[0, 2-10, 15]"
}

test "a volume is written as it's read" {
  text = "begin\nblocks 32\nfile report 0-3 20 9-11\nfile empty\npin 20\npin 30-31\nend\n"
  expect text_of(parse(text)) == text
}

fn message(input: [u8]) -> Text {
  _ = parse(input) catch e { return "{e}" }
  "accepted"
}

test "each mistake is named" {
  no_size = "a volume has to begin with its size, as in \"blocks 1000\""
  expect message("") == no_size
  for line in ["file a 1", "blocks", "blocks -1", "blocks 1 2", "blocks 99999999999999999999"] {
    expect message(line) == "line 1: {no_size}"
  }

  expect message([0xff]) == "line 1: this isn't UTF-8 text"
  expect message("blocks 9\nblocks 9")
    == "line 2: expected \"file NAME BLOCKS...\" or \"pin BLOCKS...\""
  expect message("blocks 9\nfile") == "line 2: the file has no name"
  expect message("blocks 9\nfile a\nfile a") == "line 3: there's already a file named a"
  for word in ["x", "5-4", "-4", "4-", "1-2-3"] {
    expect message("blocks 9\npin {word}")
      == "line 2: {word} isn't a block such as 7, or a rising range such as 7-12"
  }

  expect message("blocks 9\nfile a 7-8") == "accepted"
  expect message("blocks 9\nfile a 7-9") == "line 2: 7-9 goes past the end of the disk"
  expect message("blocks 9\nfile a 0-8\nfile b 4") == "block 4 is in a and again in b"
  expect message("blocks 9\nfile a 4 4") == "block 4 is in a and again in a"
}

test "a volume has both of its marks or neither, each alone and in its place" {
  expect message("# A.\n\n begin \r\n# B.\nblocks 8\nfile end 0 2\n\tend\r\n\n# C.") == "accepted"
  for text in ["begin", "begin\nblocks 8\nfile a 0 2\n", "begin\nblocks 8\n# end\n"] {
    expect message(text) == "the volume is cut short: it has \"begin\" but no \"end\""
  }

  for line in ["pin 1", "file b", "begin", "end", "blocks 8", "x"] {
    expect message("begin\nblocks 8\nfile a 0 2\nend\n{line}\n")
      == "line 5: only comments can follow \"end\""
  }

  for text in ["begin\nbegin\nblocks 8\nend", "blocks 8\nbegin\nend"] {
    expect message(text) == "line 2: \"begin\" can only come once, before \"blocks\""
  }

  expect message("blocks 8\nfile a 0 2\npin 1\nend\n")
    == "line 4: there's no \"begin\" for this \"end\""
  expect message("end\nblocks 8").starts_with("line 1: ")
  expect message("begin\nend").starts_with("line 2: ")
  expect message("begin 1\nblocks 8\nend").starts_with("line 1: ")
  expect message("begin\nblocks 8\nend # Done.").starts_with("line 3: ")
}

test "a bad line is reported before a cut, and a cut before a shared block" {
  expect message("begin\nblocks 9\nfile a 0-").starts_with("line 3: ")
  expect message("begin\nblocks 9\nfile a\nfile a").starts_with("line 4: ")
  expect message("begin\nblocks 99\nfile a 1\nfile b 1").contains("cut short")
}

fn rewritten(input: [u8], section_size: Size) -> Text {
  var parser = Parser(section_size)
  cut = (input[..min(section_size, input.size)].find_last('\n') else -1) + 1
  parser.add(input[..cut])
  parser.add(input[cut..])
  text_of(parser.finish() catch e { return "{e}" })
}

const insertions: List<Text> = [
  " ", "\t", "\r", "\n", "-", "#", "0", "7", "00000000", "é", "\nfile f0 ", "\npin ", "\nfile",
  " 1 ", "\nbegin\n", "\nend\n",
]

test "a damaged volume is read as the plain reader reads it" (
  seed: u32,
  section_size: u8,
  is_marked: Bool,
) {
  text = if is_marked {
    "begin\n{varied_volume(seed)}end\n# Checked.\n"
  } else {
    varied_volume(seed)
  }

  var input = text.into_bytes(), rng = random.new(seed)
  for _ in 0..4 {
    expect rewritten(input, section_size) == plain_rewritten(input)
    at = rng.below(input.size)
    match rng.below(8) {
      0 => input[at] = u8(rng.below(256))
      1 => input.remove(at)
      else => input.replace_range(at, at, copy insertions[rng.below(insertions.size)].bytes)
    }
  }
}

test "any order of lines is read as the plain reader reads it" {
  lines = ["begin\n", "blocks 9\n", "pin 1\n", "end\n", "# A.\n"]
  section_size = each(0, 8, 99)
  var text = ""
  for _ in 0..5 {
    text.add(lines[each(0..lines.size)])
    expect rewritten(text, section_size) == plain_rewritten(text)
  }
}

test "a written volume can lose its last line break, and nothing more" (
  seed: u32,
  section_size: u8,
) {
  text = text_of(parse(varied_volume(seed)))
  expect rewritten(text[..text.size - 1], section_size) == text
  for size in 0..text.size - 1 {
    expect parse(text[..size]) fails Invalid { .. }
    if size > 0 and (text[size - 1] == '\n' or text[size] == '\n') {
      expect rewritten(text[..size], section_size).contains("cut short")
    }
  }
}

test "a byte-order mark changes nothing, in the answer or the text that's written" (
  section_size: u8,
) {
  for start in ["", "\n", "# A.\n", " ", "begin\n", "x\n"] {
    for rest in ["", "blocks 9", "blocks 9\nfile a 0 2\nend\n", "blocks 9\npin 9\n"] {
      text = "{start}{rest}"
      expect rewritten("\u{feff}{text}", section_size) == plain_rewritten(text)
    }
  }
}

test "only one byte-order mark is skipped, and only at the very start" {
  for (before, line) in [("\u{feff}", 1), (" ", 1), ("\n", 2), ("begin\n", 2), ("blocks 9\n", 2)] {
    expect rewritten("{before}\u{feff}blocks 9\n", each(1, 99)).starts_with("line {line}: ")
  }

  expect parse("blocks 9\nfile \u{feff}a").name(0) == "\u{feff}a"
}

test "a huge disk is read and written like any other" {
  size = each(99_999_999, 100_000_009, 1 << 32, (1 << 32) + 9, 1 << 56)
  second = each("1-3", "{size - 20}-{size - 9}", "0-{size - 1}")
  text = "blocks {size}\nfile a {size - 9}-{size - 1} 0\nfile b {second}\npin 5-{size - 2}\n"
  expect rewritten(text, 1) == plain_rewritten(text)
}

test "a volume of more files than are written at once" {
  var text = "begin\nblocks 40000\n"
  for file in 0..files_per_write + 9 { text.add("file f{file} {2 * file + 1} {2 * file}\n") }
  text.add("end\n")
  expect rewritten(text, 1 << 16) == text
}
