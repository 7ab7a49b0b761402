import random
import server/scenarios { CommandResult, read_file, run_command, write_file }

const refusal = CommandResult { exit_code: 2, stderr: "defrag: --moves needs a file of its own\n" }

// These tests are about the moves and a volume.

test "the moves never replace a volume" with scenarios {
  with_tool(() => {
    expect run_command("run small -b 9 --moves ./small") == refusal
    expect run_command("run - -b 9 --moves small --out small", input: small) == refusal
    expect run_command("run small -b 9 --moves new --out ./new") == refusal
    expect read_file("small") == small
  })
}

test "the moves don't replace a volume that came through a pipe" with scenarios {
  with_tool(() => {
    expect run_command("run - -b 9 --moves small", input: small) == refusal
    expect read_file("small") == small
  })
}

test "the moves replace any file but one that begins like a volume" with scenarios {
  // A long comment puts the first word across the end of a read.
  long = [4092, 65_532].map(size => "#{"x".repeat(size)}\n")
  preambles = ["", " \t", "\r\n\n", "# begin\n  #blocks 9\n", long[0], long[1]]
  (start, is_volume) = each(
    ("begin", true),
    ("begin\r\nblocks 8\r\nfile cut", true),
    ("blocks 8\n", true),
    ("blocks\tof text", true),
    ("", false),
    ("group 1\ncopy 5 to 4\n", false),
    ("beginning\n", false),
    ("blocks#\n", false),
    ("block 8\n", false),
    ("the\nblocks 8\n", false),
  )

  mark = each("", "\u{feff}")
  with_tool(() => {
    for preamble in preambles {
      had = "{mark}{preamble}{start}"
      write_file("other", had)
      ran = run_command("run small -b 9 --moves other --out new")
      if is_volume {
        expect ran == refusal and read_file("other") == had and read_file("new") is none
      } else {
        expect ran.exit_code == 0 and read_file("other") == small_moves
      }
    }
  })
}

test "the moves don't replace a volume with a comment that isn't UTF-8" with scenarios {
  with_tool(() => {
    write_file("other", concat(["# ", [0xe9], "\n{small}"]))
    expect run_command("run small -b 9 --moves other") == refusal
  })
}

// These are about both outputs and the counts.

test "neither --out nor --moves replaces the file of reads" with scenarios {
  (option, other) = each(("--out", "--moves"), ("--moves", "--out"))
  with_tool(() => {
    expect run_with_reads(note_and_index, "5 note\n", "-b 2 {option} ./reads.txt {other} new")
      == CommandResult {
        exit_code: 2,
        stderr: "defrag: {option} would replace the file of reads\n",
      }

    expect read_file("reads.txt") == "5 note\n" and read_file("new") is none
  })
}

test "counts aren't replaced by a run that has no --reads" with scenarios {
  with_tool(() => {
    write_file("monday.txt", monday)
    ran = run_command("run - -b 3 --out monday.txt", input: big_and_small)
    expect read_file("monday.txt") == monday
    expect ran.exit_code == 2 and ran.stdout == "" and ran.stderr.contains("reads")
  })
}

// Draws a text that --reads accepts. A long comment or count may cross the end of a read.
fn random_counts(seed: u32) -> Text {
  var rng = random.new(seed), text = if rng.chance(0.3) { "\u{feff}" } else { "" }
  fillers = ["\n", " \t\r\n", "# blocks 9\n", "  #5 a\n", "#{"x".repeat(65_530)}\n"]
  for _ in 0..1 + rng.below(3) {
    for _ in 0..rng.below(3) { text.add(fillers[rng.below(fillers.size)]) }
    zeros = "0".repeat(if rng.chance(0.1) { 70_000 } else { rng.below(3) })
    text.add("{" ".repeat(rng.below(7))}{zeros}{rng.below(1 << rng.below(28))}")
    text.add(if rng.chance(0.5) { " a\n" } else { "\tgone\r\n" })
  }

  text
}

test "no output replaces a file that --reads could take counts from" (seed: u32) with scenarios {
  set_time_limit(120s)
  counts = random_counts(seed)
  with_tool(() => {
    write_file("counts", counts)
    write_file("other", "1 a\n")
    expect run_command("run small -b 9 --reads counts").exit_code == 0
    for outputs in ["--out counts --moves new", "--moves counts --out new --reads other"] {
      ran = run_command("run small -b 9 {outputs}")
      expect read_file("counts") == counts and read_file("new") is none
      expect ran.exit_code == 2 and ran.stdout == "" and ran.stderr.contains("reads")
    }
  })
}

test "a file is taken for counts only if its first word is all digits" with scenarios {
  option = each("--out", "--moves")
  message = "defrag: {option} would replace a file that begins like a file of reads\n"
  (had, is_counts) = each(
    ("7", true),
    ("1234567 and more\n", true),
    ("2nd try\n", false),
    ("123456x 1\n", false),
    ("1234567x\n", false),
    ("x234567 1\n", false),
    ("blocks1\n", false),
    ("-5 a\n", false),
    ("# 5 big\n", false),
    ("# 5 big\ngroup 1\ncopy 14 to 13\n", false),
  )

  with_tool(() => {
    write_file("other", had)
    ran = run_command("run small -b 9 {option} other")
    if is_counts {
      expect ran == CommandResult { exit_code: 2, stderr: message } and read_file("other") == had
    } else {
      expect ran.exit_code == 0 and read_file("other") != had
    }
  })
}

// These are about a file that can't be read.

fn set_mode(path: Path, mode: Int) {
  scenarios.main_host().edit_disk(disk => {
    with Fs, Disk, FileInfo, FileControl = edit disk {
      file_details.chmod(path, mode) catch e { panic("{e}") }
    }
  })
}

test "the moves don't replace a file that can't be read, since it may be a volume" with scenarios {
  with_tool(() => {
    write_file("other", small)
    set_mode("other", 0o200)
    expect run_command("run small -b 9 --moves other").exit_code == 2
    set_mode("other", 0o600)
    expect read_file("other") == small
  })
}

test "--out doesn't replace a file that can't be read, since it may be counts" with scenarios {
  with_tool(() => {
    write_file("other", monday)
    set_mode("other", 0o200)
    expect run_command("run small -b 9 --out other --moves list").exit_code == 2
    set_mode("other", 0o600)
    expect read_file("other") == monday and read_file("list") is none
  })
}

// These are about any refusal.

test "a run that's refused saves nothing" with scenarios {
  with_tool(() => {
    expect run_command("run small -b 9 --moves new --out new").exit_code == 2
    expect read_file("new") is none
  })
}

test "of several reasons to refuse the outputs, the first is given" with scenarios {
  like_counts = "would replace a file that begins like a file of reads"
  (options, message) = each(
    ("--reads counts --out counts --moves counts", "--out would replace the file of reads"),
    ("--reads counts --out other --moves counts", "--moves would replace the file of reads"),
    ("--reads counts --out other --moves other", "--out {like_counts}"),
    ("--out counts --moves small", "--out {like_counts}"),
    ("--out small --moves counts", "--moves {like_counts}"),
    ("--moves small --first gone", "--moves needs a file of its own"),
  )

  with_tool(() => {
    for name in ["counts", "other"] { write_file("./{name}", "5 a\n") }
    expect run_command("run small -b 9 {options}")
      == CommandResult { exit_code: 2, stderr: "defrag: {message}\n" }
  })
}
