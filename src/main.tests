// These tests run the real main on a simulated machine. So do those in guards.tests,
// reads_option.tests and first_option.tests, which share these helpers.
import server/scenarios { CommandResult, check_all_or_nothing, read_file, run_command, write_file }
import ./picture { text_of }

pub const small = "blocks 12\nfile a 0-1 3\nfile b 2\nfile c 6 10\npin 10-11\n"
const small_moves = "group 1\ncopy 6 to 9\ngroup 2\ncopy 2 to 4\ncopy 3 to 2\n"
pub const note_and_index = "blocks 16\nfile note 0-1 3\nfile index 6-8 12-13\npin 15\n"

pub const big_and_small =
  "blocks 18\nfile big 0-3 8-10\nfile small 12 14\nfile idle 16-17\npin 0 12\n"

pub const monday = "# Monday\n\n  10000 big\n      1 small\n"

pub fn with_tool(scene: fn()) {
  scenarios.run(main, autostart: false, files: [("small", small)], scene)
}

// Saves the volume as disk.txt and the counts as reads.txt, and runs the command on them.
pub fn run_with_reads(disk: Str, counts: Str, options: Str) -> CommandResult {
  write_file("disk.txt", disk)
  write_file("reads.txt", counts)
  run_command("run disk.txt --reads reads.txt {options}")
}

// These tests are about the report.

test "a run prints both maps and the counts" with scenarios {
  expected = """
    Before: 5 fragments, 2 of 3 files fragmented
       0  aaBa..c...##

    After: 3 fragments, 0 of 3 files fragmented
       0  AAA.B....C##

    A whole file   a fragmented file   # pinned   . free

    File  Blocks  Fragments before  After
    A a        3                 2      1
    C c        2                 2      1
    B b        1                 1      1

    Saved 2 seeks with 3 block copies in 2 groups, of a budget of 9.

    """
  with_tool(() => {
    expect run_command("run small -b 9") == CommandResult { stdout: expected }
    expect run_command("run - -b 9", input: small) == CommandResult { stdout: expected }
  })
}

test "an empty disk has nothing to list" with scenarios {
  with_tool(() => {
    output = run_command("run - -b 0", input: "blocks 0").stdout
    expect output.starts_with("Before: 0 fragments, 0 of 0 files fragmented\n\nAfter: 0 fragments")
    expect output.ends_with(
      "free\n\nSaved 0 seeks with 0 block copies in 0 groups, of a budget of 0.\n"
    )
  })
}

test "nothing moves on a full disk" with scenarios {
  disk = "blocks 4\nfile a 0 2\nfile b 1 3\n"
  expected = """
    Before: 4 fragments, 2 of 2 files fragmented
      0  abab

    After: 4 fragments, 2 of 2 files fragmented
      0  abab

    A whole file   a fragmented file   # pinned   . free

    File  Blocks  Fragments before  After
    A a        2                 2      2
    B b        2                 2      2

    Saved 0 seeks with 0 block copies in 0 groups, of a budget of 100.

    """
  with_tool(() => {
    expect run_command("run - -b 100", input: disk) == CommandResult { stdout: expected }
  })
}

test "two blocks trade places by way of a free one" with scenarios {
  disk = "blocks 4\nfile a 0 2 1\npin 0\n"
  expected = """
    Before: 3 fragments, 1 of 1 file fragmented
      0  #aa.

    After: 1 fragment, 0 of 1 file fragmented
      0  #AA.

    A whole file   a fragmented file   # pinned   . free

    File  Blocks  Fragments before  After
    A a        3                 3      1

    Saved 2 seeks with 3 block copies in 1 group, of a budget of 3.

    """
  with_tool(() => {
    expect run_command("run - -b 3", input: disk) == CommandResult { stdout: expected }
  })
}

test "only ten files are listed" with scenarios {
  with_tool(() => {
    made = run_command("sample --files 12")
    expect run_command("run - -b 50", input: made.stdout).stdout.contains("\nand 2 more files\n")
  })
}

test "the table has ten rows, with the file that gained first" with scenarios {
  whole = List.filled_by(11, block => "file f{block + 1} {block}\n").join("")
  disk = "blocks 14\n{whole}file f12 11 13\npin 11\n"
  expected = """
    Before: 13 fragments, 1 of 12 files fragmented
       0  ABCDEFGHIJK#.l

    After: 12 fragments, 0 of 12 files fragmented
       0  ABCDEFGHIJK#L.

    A whole file   a fragmented file   # pinned   . free

    File   Blocks  Fragments before  After
    L f12       2                 2      1
    A f1        1                 1      1
    B f2        1                 1      1
    C f3        1                 1      1
    D f4        1                 1      1
    E f5        1                 1      1
    F f6        1                 1      1
    G f7        1                 1      1
    H f8        1                 1      1
    I f9        1                 1      1
    and 2 more files

    Saved 1 seek with 1 block copy in 1 group, of a budget of 1.

    """
  with_tool(() => {
    expect run_command("run - -b 1", input: disk) == CommandResult { stdout: expected }
  })
}

test "a disk of over 1,024 blocks gets scaled maps, and no letters" with scenarios {
  disk = "blocks 1026\nfile whole 0-3\nfile split 4-6 10\npin 4 1024-1025\n"
  free_rows = List.filled_by(7, row => "   {128 * (row + 1)}  {".".repeat(64)}").join("\n")
  expected = """
    Before: 3 fragments, 1 of 2 files fragmented
         0  ==█▒.▒..........................................................
    {free_rows}
      1024  #

    After: 2 fragments, 0 of 2 files fragmented
         0  ====............................................................
    {free_rows}
      1024  #

    Each character is 2 blocks.
    = whole files   ░▒▓█ more and more fragmented files   # pinned   . free

    File   Blocks  Fragments before  After
    split       4                 2      1
    whole       4                 1      1

    Saved 1 seek with 1 block copy in 1 group, of a budget of 1.

    """
  with_tool(() => {
    expect run_command("run - -b 1", input: disk) == CommandResult { stdout: expected }
  })
}

// These are about the commands, and their failures.

test "a sample can be defragmented" with scenarios {
  with_tool(() => {
    made = run_command("sample --files 3 --full 50 --pinned 0 --seed 7")
    expect made.stdout == text_of(sample.scattered(3, 50, 0, 7))
    expect run_command("run - -b 9", input: made.stdout).exit_code == 0
    expect run_command("sample --full 0").exit_code == 2
  })
}

test "each failure has its exit code" with scenarios {
  with_tool(() => {
    expect run_command("run - -b 9", input: "blocks 4\nfile a 4")
      == CommandResult { exit_code: 1, stderr: "defrag: line 2: 4 goes past the end of the disk\n" }
    expect run_command("run x -b 9")
      == CommandResult { exit_code: 2, stderr: "defrag: \"x\": no such file or folder\n" }
  })
}

test "a budget or a disk of over 2^56 blocks is refused" with scenarios {
  with_tool(() => {
    ran = run_command("run small -b 72057594037927937")
    expect ran.exit_code == 2 and ran.stdout == "" and ran.stderr.contains("--budget")
    message = "defrag: line 1: a volume has to begin with its size, as in \"blocks 1000\"\n"
    expect run_command("run - -b 9", input: "blocks 72057594037927937")
      == CommandResult { exit_code: 1, stderr: message }
  })
}

test "a block that two files share is a mistake" with scenarios {
  with_tool(() => {
    expect run_command("run - -b 9", input: "blocks 9\nfile log 0-5\nfile photo 7 4\n")
      == CommandResult { exit_code: 1, stderr: "defrag: block 4 is in log and again in photo\n" }
  })
}

// These are about a volume's text, and its marks.

test "a volume from a Windows editor is read" with scenarios {
  with_tool(() => {
    windows = "\u{feff}" + "begin\n{small}end".replace("\n", "\r\n")
    expect run_command("run - -b 9", input: windows) == run_command("run small -b 9")
  })
}

test "a volume's marks don't change its report" with scenarios {
  with_tool(() => {
    expect run_command("run - -b 9", input: "# Before.\nbegin\n{small}end\n\n# Checked.\n")
      == run_command("run small -b 9")
  })
}

test "a pin just before the end mark is kept" with scenarios {
  with_tool(() => {
    text = "# Block 1 is bad.\nbegin\nblocks 8\nfile a 0 2\npin 1\nend\n\n# Checked.\n"
    expect run_command("run - -b 1", input: text).stdout
      .contains("\nAfter: 2 fragments, 1 of 1 file fragmented\n  0  a#a.....\n")
  })
}

test "a mistake in a volume's marks saves nothing, and says what's wrong" with scenarios {
  (text, words) = each(
    ("begin\nblocks 8\nfile a 0 2\n", "cut short"),
    ("begin\nblocks 8\nfile a 0 2\nend\npin 1\n", "line 5"),
    ("blocks 8\nfile a 0 2\npin 1\nend\n", "line 4"),
  )

  with_tool(() => {
    write_file("disk", text)
    ran = run_command("run disk -b 1 --out disk --moves list")
    expect ran.exit_code == 1 and ran.stdout == "" and ran.stderr.contains(words)
    expect read_file("disk") == text and read_file("list") is none
  })
}

test "a sample that has lost its pins is refused" with scenarios {
  with_tool(() => {
    (kept, _) = run_command("sample --files 20 --pinned 50").stdout.cut_text("pin ")
    refused = run_command("run - -b 999", input: kept)
    expect refused.exit_code == 1 and refused.stdout == "" and refused.stderr.contains("cut short")
  })
}

test "whatever byte a written volume is cut at, it's refused and nothing is saved" with scenarios {
  with_tool(() => {
    expect run_command("run small -b 9 --out saved").exit_code == 0
    for text in [
      read_file("saved") else panic("it was saved"),
      run_command("sample --files 1").stdout,
    ] {
      for size in 0..text.size - 1 {
        refused = run_command("run - -b 9 --out small --moves list", input: text[..size])
        expect refused.exit_code == 1 and refused.stdout == ""
        expect read_file("small") == small and read_file("list") is none
      }
    }
  })
}

// These are about saving.

test "the new volume and the moves are saved only when asked for" with scenarios {
  with_tool(() => {
    expect run_command("run small -b 9 --out new --moves list") == run_command("run small -b 9")
    expect read_file("small") == small
    expect read_file("new")
      == "begin\nblocks 12\nfile a 0-2\nfile b 4\nfile c 9-10\npin 10-11\nend\n"
    expect read_file("list") == small_moves
  })
}

test "whatever fails, a volume that's saved in place is the old one or the new one" with scenarios {
  with_tool(() => check_all_or_nothing("run small -b 9 --out small", reads: ["run small -b 0"]))
}
