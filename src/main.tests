// These tests run the real main on a simulated machine.
import server/scenarios { CommandResult, check_all_or_nothing, read_file, run_command, write_file }
import ./picture { text_of }

const small = "blocks 12\nfile a 0-1 3\nfile b 2\nfile c 6 10\npin 10-11\n"

const small_moves = "group 1\ncopy 6 to 9\ngroup 2\ncopy 2 to 4\ncopy 3 to 2\n"

fn with_tool(scene: fn()) {
  scenarios.run(main, autostart: false, files: [("small", small)], scene)
}

test "a run prints both maps and the counts" with scenarios {
  expected = """
    Before: 5 fragments, 2 of 3 files fragmented
       0  aaBa..c...##

    After: 3 fragments, 0 of 3 files fragmented
       0  AAA.B....C##

    A whole file   a fragmented file   # pinned   . free

    File  Blocks  Fragments before  After
    A a        3                 2      1
    C c        2                 2      1
    B b        1                 1      1

    Saved 2 seeks with 3 block copies in 2 groups, of a budget of 9.

    """
  with_tool(() => {
    expect run_command("run small -b 9") == CommandResult { stdout: expected }
    expect run_command("run - -b 9", input: small) == CommandResult { stdout: expected }
  })
}

test "an empty disk has nothing to list" with scenarios {
  with_tool(() => {
    output = run_command("run - -b 0", input: "blocks 0").stdout
    expect output.starts_with("Before: 0 fragments, 0 of 0 files fragmented\n\nAfter: 0 fragments")
    expect output.ends_with(
      "free\n\nSaved 0 seeks with 0 block copies in 0 groups, of a budget of 0.\n"
    )
  })
}

test "only ten files are listed" with scenarios {
  with_tool(() => {
    made = run_command("sample --files 12")
    expect run_command("run - -b 50", input: made.stdout).stdout.contains("\nand 2 more files\n")
  })
}

test "each failure has its exit code" with scenarios {
  with_tool(() => {
    expect run_command("run - -b 9", input: "blocks 4\nfile a 4")
      == CommandResult { exit_code: 1, stderr: "defrag: line 2: 4 goes past the end of the disk\n" }
    expect run_command("run x -b 9")
      == CommandResult { exit_code: 2, stderr: "defrag: \"x\": no such file or folder\n" }
  })
}

test "a sample can be defragmented" with scenarios {
  with_tool(() => {
    made = run_command("sample --files 3 --full 50 --pinned 0 --seed 7")
    expect made.stdout == text_of(sample.scattered(3, 50, 0, 7))
    expect run_command("run - -b 9", input: made.stdout).exit_code == 0
    expect run_command("sample --full 0").exit_code == 2
  })
}

test "the new volume and the moves are saved only when asked for" with scenarios {
  with_tool(() => {
    expect run_command("run small -b 9 --out new --moves list") == run_command("run small -b 9")
    expect read_file("small") == small
    expect read_file("new")
      == "begin\nblocks 12\nfile a 0-2\nfile b 4\nfile c 9-10\npin 10-11\nend\n"
    expect read_file("list") == small_moves
  })
}

test "whatever fails, a volume that's saved in place is the old one or the new one" with scenarios {
  with_tool(() => check_all_or_nothing("run small -b 9 --out small", reads: ["run small -b 0"]))
}

test "a volume's marks don't change its report" with scenarios {
  with_tool(() => {
    expect run_command("run - -b 9", input: "# Before.\nbegin\n{small}end\n\n# Checked.\n")
      == run_command("run small -b 9")
  })
}

test "a sample that has lost its pins is refused" with scenarios {
  with_tool(() => {
    (kept, _) = run_command("sample --files 20 --pinned 50").stdout.cut_text("pin ")
    refused = run_command("run - -b 999", input: kept)
    expect refused.exit_code == 1 and refused.stdout == "" and refused.stderr.contains("cut short")
  })
}

test "whatever byte a written volume is cut at, it's refused and nothing is saved" with scenarios {
  with_tool(() => {
    expect run_command("run small -b 9 --out saved").exit_code == 0
    for text in [
      read_file("saved") else panic("it was saved"),
      run_command("sample --files 1").stdout,
    ] {
      for size in 0..text.size - 1 {
        refused = run_command("run - -b 9 --out small --moves list", input: text[..size])
        expect refused.exit_code == 1 and refused.stdout == ""
        expect read_file("small") == small and read_file("list") is none
      }
    }
  })
}

test "a volume from a Windows editor is read" with scenarios {
  with_tool(() => {
    windows = "\u{feff}" + "begin\n{small}end".replace("\n", "\r\n")
    expect run_command("run - -b 9", input: windows) == run_command("run small -b 9")
  })
}

test "a mistake in a volume's marks saves nothing, and says what's wrong" with scenarios {
  (text, words) = each(
    ("begin\nblocks 8\nfile a 0 2\n", "cut short"),
    ("begin\nblocks 8\nfile a 0 2\nend\npin 1\n", "line 5"),
    ("blocks 8\nfile a 0 2\npin 1\nend\n", "line 4"),
  )

  with_tool(() => {
    write_file("disk", text)
    ran = run_command("run disk -b 1 --out disk --moves list")
    expect ran.exit_code == 1 and ran.stdout == "" and ran.stderr.contains(words)
    expect read_file("disk") == text and read_file("list") is none
  })
}

test "a pin just before the end mark is kept" with scenarios {
  with_tool(() => {
    text = "# Block 1 is bad.\nbegin\nblocks 8\nfile a 0 2\npin 1\nend\n\n# Checked.\n"
    expect run_command("run - -b 1", input: text).stdout
      .contains("\nAfter: 2 fragments, 1 of 1 file fragmented\n  0  a#a.....\n")
  })
}

const note_and_index = "blocks 16\nfile note 0-1 3\nfile index 6-8 12-13\npin 15\n"

// Saves the volume as disk.txt and the counts as reads.txt, and runs the command on them.
fn run_with_reads(disk: Str, counts: Str, options: Str) -> CommandResult {
  write_file("disk.txt", disk)
  write_file("reads.txt", counts)
  run_command("run disk.txt --reads reads.txt {options}")
}

test "with reads, the report has a column and the extra seeks" with scenarios {
  counts = "\u{feff}# Monday\r\n  600000000 note\r\n7 gone\r\n\r\n"
    + "# Tuesday\r\n3\tindex\r\n400000000 note\r\n2 gone\r\n0 Note"
  expected = """
    Before: 4 fragments, 2 of 2 files fragmented
       0  aa.a..bbb...bb.#

    After: 3 fragments, 1 of 2 files fragmented
       0  AAA...bbb...bb.#

    A whole file   a fragmented file   # pinned   . free

    File     Blocks          Reads  Fragments before  After
    A note        3  1,000,000,000                 2      1
    B index       5              3                 2      2

    Saved 1 seek with 1 block copy in 1 group, of a budget of 2.
    Extra seeks in 1,000,000,003 reads: 1,000,000,003 before, 3 after.
    Ignored 2 unknown names.

    """
  with_tool(() => {
    expect run_with_reads(note_and_index, counts, "-b 2") == CommandResult { stdout: expected }
  })
}

test "a file with no blocks has reads, but no extra seeks" with scenarios {
  with_tool(() => {
    expect run_with_reads("blocks 4\nfile empty\nfile a 0 2\n", "9 empty\n2 a\n5 b", "-b 0").stdout
      .ends_with("\nExtra seeks in 11 reads: 2 before, 2 after.\nIgnored 1 unknown name.\n")
  })
}

test "the table lists the ten files that saved the most extra seeks" with scenarios {
  // Joining f0 saves two seeks, and each of the others saves one.
  var disk = "blocks 99\nfile f0 0 2 4\n", counts = "2 f0\n"
  for index, count in [1, 4, 9, 1, 3, 3, 5, 1, 4, 2, 7] {
    disk.add("file f{index + 1} {6 + 4 * index} {8 + 4 * index}\n")
    counts.add("{count} f{index + 1}\n")
  }

  with_tool(() => {
    lines = run_with_reads(disk, counts, "-b 99").stdout.lines().map(line => line.words().list())
    names = lines.filter(words => words.size == 6 and words[1] != "Blocks").map(words => words[1])
    expect names.join(" ") == "f3 f11 f7 f0 f2 f9 f5 f6 f10 f1"
  })
}

test "a mistake in the reads names the file and the line, and saves nothing" with scenarios {
  (counts, message) = each(
    ("5 note\nindex 12\n", "line 2: expected \"COUNT NAME\", with the count in digits"),
    (
      "# Seven days.\n{"250000000 note\n".repeat(4)}1 index\n1 note\n",
      "line 7: note has more than 1,000,000,000 reads",
    ),
  )

  with_tool(() => {
    expect run_with_reads(note_and_index, counts, "-b 2 --out disk.txt --moves list")
      == CommandResult { exit_code: 1, stderr: "defrag: reads.txt: {message}\n" }
    expect read_file("disk.txt") == note_and_index and read_file("list") is none
  })
}

test "reads that can't be read save nothing" with scenarios {
  with_tool(() => {
    expect run_command("run small -b 9 --reads x --out small --moves list")
      == CommandResult { exit_code: 2, stderr: "defrag: \"x\": no such file or folder\n" }
    expect run_command("run small -b 9 --reads . --out small --moves list").exit_code == 2
    expect read_file("small") == small and read_file("list") is none
  })
}

test "the budget goes to the busiest file" with scenarios {
  expected = """
    Before: 4 fragments, 2 of 2 files fragmented
       0  aa.a..bbb...bb.#

    After: 3 fragments, 1 of 2 files fragmented
       0  aa.a..BBBBB....#

    A whole file   a fragmented file   # pinned   . free

    File     Blocks  Reads  Fragments before  After
    B index       5  1,200                 2      1
    A note        3      5                 2      2

    Saved 1 seek with 2 block copies in 1 group, of a budget of 2.
    Extra seeks in 1,205 reads: 1,205 before, 5 after.

    """
  with_tool(() => {
    expect run_with_reads(note_and_index, "      5 note\n   1200 index\n", "-b 2")
      == CommandResult { stdout: expected }
  })
}

test "joins are ranked by extra seeks saved per block" with scenarios {
  disk = "blocks 28\nfile a 0-3 7 9\nfile b 11-13 16\nfile c 18-21 25-27\n"
  expected = """
    Before: 7 fragments, 3 of 3 files fragmented
       0  aaaa...a.a.bbb..b.cccc...ccc

    After: 4 fragments, 1 of 3 files fragmented
       0  AAAAAA.....BBBB...cccc...ccc

    A whole file   a fragmented file   # pinned   . free

    File  Blocks  Reads  Fragments before  After
    A a        6      4                 3      1
    B b        4      5                 2      1
    C c        7      9                 2      2

    Saved 3 seeks with 3 block copies in 2 groups, of a budget of 3.
    Extra seeks in 18 reads: 22 before, 9 after.

    """
  with_tool(() => {
    expect run_with_reads(disk, "9 c\n5 b\n4 a\n", "-b 3") == CommandResult { stdout: expected }
  })
}

test "a file with no reads is moved out of the way, and isn't joined" with scenarios {
  disk = "blocks 11\nfile db 0-3 5\nfile old 4\nfile zip 9 8\npin 6 7\n"
  expected = """
    Before: 5 fragments, 2 of 3 files fragmented
       0  aaaaBa##cc.

    After: 4 fragments, 1 of 3 files fragmented
       0  AAAAA.##ccB

    A whole file   a fragmented file   # pinned   . free

    File   Blocks  Reads  Fragments before  After
    A db        5      1                 2      1
    B old       1      0                 1      1
    C zip       2      0                 2      2

    Saved 1 seek with 2 block copies in 1 group, of a budget of 9.
    Extra seeks in 1 read: 1 before, 0 after.

    """
  with_tool(() => {
    expect run_with_reads(disk, "1 db\n0 zip\n", "-b 9") == CommandResult { stdout: expected }
  })
}

test "with no reads at all, nothing moves" with scenarios {
  expected = """
    Before: 4 fragments, 2 of 2 files fragmented
       0  aa.a..bbb...bb.#

    After: 4 fragments, 2 of 2 files fragmented
       0  aa.a..bbb...bb.#

    A whole file   a fragmented file   # pinned   . free

    File     Blocks  Reads  Fragments before  After
    A note        3      0                 2      2
    B index       5      0                 2      2

    Saved 0 seeks with 0 block copies in 0 groups, of a budget of 100.
    Extra seeks in 0 reads: 0 before, 0 after.

    """
  with_tool(() => {
    expect run_with_reads(note_and_index, "", "-b 100") == CommandResult { stdout: expected }
  })
}

const big_and_small = "blocks 18\nfile big 0-3 8-10\nfile small 12 14\nfile idle 16-17\npin 0 12\n"

test "the last line says how the named file was left" with scenarios {
  expected = """
    Before: 5 fragments, 2 of 3 files fragmented
       0  #aaa....aaa.#.b.CC

    After: 4 fragments, 1 of 3 files fragmented
       0  #aaa....aaa.#B..CC

    A whole file   a fragmented file   # pinned   . free

    File     Blocks  Fragments before  After
    B small       2                 2      1
    A big         7                 2      2
    C idle        2                 1      1

    Saved 1 seek with 1 block copy in 1 group, of a budget of 2.

    """
  with_tool(() => {
    for (name, line) in [("big", "big still has 2 fragments."), ("small", "small is whole.")] {
      expect run_command("run - -b 2 --first {name}", input: big_and_small)
        == CommandResult { stdout: "{expected}{line}\n" }
    }
  })
}

test "the last name counts, and a whole file changes only the last line" with scenarios {
  with_tool(() => {
    without = run_command("run - -b 3", input: big_and_small).stdout
    for earlier in ["big", "gone"] {
      expect run_command("run - -b 3 --first {earlier} --first idle", input: big_and_small)
        == CommandResult { stdout: "{without}idle is whole.\n" }
    }
  })
}

test "a named file with no blocks is whole" with scenarios {
  disk = "blocks 6\nfile empty\nfile small 1 3\npin 1\n"
  with_tool(() => {
    without = run_command("run - -b 5", input: disk).stdout
    expect run_command("run - -b 5 --first empty", input: disk)
      == CommandResult { stdout: "{without}empty is whole.\n" }
  })
}

test "the last line has commas in its count, and no control character" with scenarios {
  pieces = List.filled_by(1200, piece => "{2 * piece}").join(" ")
  with_tool(() => {
    expect run_command(
      "run - -b 0 --first é\u{1b}",
      input: "blocks 2400\nfile é\u{1b} {pieces}",
    ).stdout.ends_with(" of 0.\né\u{fffd} still has 1,200 fragments.\n")
  })
}

test "a name that isn't on the volume saves nothing" with scenarios {
  name = each("bigger", "bi", "Big")
  with_tool(() => {
    write_file("disk", big_and_small)
    for outputs in ["--out disk --moves list", "--out /dev/stdout", "--reads missing"] {
      expect run_command("run disk -b 3 --first {name} {outputs}")
        == CommandResult { exit_code: 2, stderr: "defrag: the volume has no file named {name}\n" }
    }

    expect read_file("disk") == big_and_small and read_file("list") is none
  })
}

test "a mistake in the volume is reported ahead of an unknown name" with scenarios {
  with_tool(() => {
    expect run_command("run - -b 9 --first b", input: "blocks 4\nfile a 4")
      == CommandResult { exit_code: 1, stderr: "defrag: line 2: 4 goes past the end of the disk\n" }
  })
}

const big_joined = """
  Before: 5 fragments, 2 of 3 files fragmented
     0  #aaa....aaa.#.b.CC

  After: 4 fragments, 1 of 3 files fragmented
     0  #AAAAAA.....#.b.CC

  A whole file   a fragmented file   # pinned   . free

  """

test "the named file is joined, though another would save more per block" with scenarios {
  expected = """
    {big_joined}
    File     Blocks  Fragments before  After
    A big         7                 2      1
    B small       2                 2      2
    C idle        2                 1      1

    Saved 1 seek with 3 block copies in 1 group, of a budget of 3.
    big is whole.

    """
  with_tool(() => {
    expect run_command("run - -b 3 --first big", input: big_and_small)
      == CommandResult { stdout: expected }
  })
}

test "the named file's moves come first, and what's left goes to the others" with scenarios {
  with_tool(() => {
    ran = run_command("run - -b 4 --first big --moves list", input: big_and_small)
    expect ran.exit_code == 0 and ran.stdout.ends_with("\nbig is whole.\n")
    expect read_file("list") == "group 1\ncopy 8-10 to 4-6\ngroup 2\ncopy 14 to 13\n"
  })
}

test "a named file that can't be whole is joined in part" with scenarios {
  disk = "blocks 20\nfile big 0-3 8-9 12-13\nfile small 16 18\npin 0 11-12 16\n"
  expected = """
    Before: 5 fragments, 2 of 2 files fragmented
       0  #aaa....aa.##a..#.b.

    After: 4 fragments, 2 of 2 files fragmented
       0  #aaaaa.....##a..#.b.

    A whole file   a fragmented file   # pinned   . free

    File     Blocks  Fragments before  After
    A big         8                 3      2
    B small       2                 2      2

    Saved 1 seek with 2 block copies in 1 group, of a budget of 2.
    big still has 2 fragments.

    """
  with_tool(() => {
    expect run_command("run - -b 2 --first big", input: disk) == CommandResult { stdout: expected }
  })
}

test "the named file goes ahead of a busier one" with scenarios {
  expected = """
    {big_joined}
    File     Blocks  Reads  Fragments before  After
    A big         7      1                 2      1
    B small       2    900                 2      2
    C idle        2      0                 1      1

    Saved 1 seek with 3 block copies in 1 group, of a budget of 3.
    Extra seeks in 901 reads: 901 before, 900 after.
    Ignored 1 unknown name.
    big is whole.

    """
  with_tool(() => {
    expect run_with_reads(big_and_small, "1 big\n900 small\n2 gone\n", "-b 3 --first big")
      == CommandResult { stdout: expected }
  })
}

test "a named file with no reads isn't joined, since that would save no extra seek" with scenarios {
  counts = each("900 small\n", "0 big\n900 small\n", "")
  with_tool(() => {
    without = run_with_reads(big_and_small, counts, "-b 9").stdout
    expect run_with_reads(big_and_small, counts, "-b 9 --first big")
      == CommandResult { stdout: "{without}big still has 2 fragments.\n" }
  })
}

const monday = "# Monday\n\n  10000 big\n      1 small\n"

test "a huge budget joins the named file and the rest" with scenarios {
  disk = "blocks 48\nfile notes 0-5 9-10 30\nfile icon 6-7\nfile photo 12-19 36-39 22-23\n"
    + "file log 26 42-43 33\npin 43 46-47\n"
  (count, budget) = each((10_000, 1_000_000_000_000_000), (1_000_000_000, 9_999_999_999))
  with_tool(() => {
    ran = run_with_reads(disk, "{count} photo\n1 notes\n", "--first photo --budget {budget}")
    expect ran.exit_code == 0 and ran.stdout.ends_with(" before, 0 after.\nphoto is whole.\n")
  })
}

test "the largest budget can be used with a named file and reads" with scenarios {
  expected = """
    Before: 5 fragments, 2 of 3 files fragmented
       0  #aaa....aaa.#.b.CC

    After: 3 fragments, 0 of 3 files fragmented
       0  #AAAAAA.....#B..CC

    A whole file   a fragmented file   # pinned   . free

    File     Blocks          Reads  Fragments before  After
    A big         7  1,000,000,000                 2      1
    B small       2              1                 2      1
    C idle        2              0                 1      1

    Saved 2 seeks with 4 block copies in 2 groups, of a budget of 72,057,594,037,927,936.
    Extra seeks in 1,000,000,001 reads: 1,000,000,001 before, 0 after.
    big is whole.

    """
  with_tool(() => {
    expect run_with_reads(big_and_small, "1000000000 big\n1 small\n", "-b {1 << 56} --first big")
      == CommandResult { stdout: expected }
    expect run_with_reads(big_and_small, monday, "-b 1000000000000000 --first big").stdout
      .ends_with("\nExtra seeks in 10,001 reads: 10,001 before, 0 after.\nbig is whole.\n")
  })
}

const big_and_wall = "blocks 14\nfile big 0-1 7\nfile wall 2-5\npin 0 6 8 13\n"

test "a large obstacle is shifted to make the named file whole" with scenarios {
  expected = """
    Before: 3 fragments, 1 of 2 files fragmented
       0  #aBBBB#a#....#

    After: 2 fragments, 0 of 2 files fragmented
       0  #AA...#.#BBBB#

    A whole file   a fragmented file   # pinned   . free

    File    Blocks  Fragments before  After
    A big        3                 2      1
    B wall       4                 1      1

    Saved 1 seek with 5 block copies in 1 group, of a budget of 5.
    big is whole.

    """
  with_tool(() => {
    expect run_command("run - -b 5 --first big", input: big_and_wall)
      == CommandResult { stdout: expected }
  })
}

test "a large obstacle stays if the budget is too small, or no file is named" with scenarios {
  unchanged = """
    Before: 3 fragments, 1 of 2 files fragmented
       0  #aBBBB#a#....#

    After: 3 fragments, 1 of 2 files fragmented
       0  #aBBBB#a#....#

    A whole file   a fragmented file   # pinned   . free

    File    Blocks  Fragments before  After
    A big        3                 2      2
    B wall       4                 1      1

    Saved 0 seeks with 0 block copies in 0 groups, of a budget of
    """
  with_tool(() => {
    expect run_command("run - -b 4 --first big", input: big_and_wall)
      == CommandResult { stdout: "{unchanged} 4.\nbig still has 2 fragments.\n" }
    expect run_command("run - -b 5", input: big_and_wall)
      == CommandResult { stdout: "{unchanged} 5.\n" }
  })
}

test "nothing moves on a full disk" with scenarios {
  disk = "blocks 4\nfile a 0 2\nfile b 1 3\n"
  expected = """
    Before: 4 fragments, 2 of 2 files fragmented
      0  abab

    After: 4 fragments, 2 of 2 files fragmented
      0  abab

    A whole file   a fragmented file   # pinned   . free

    File  Blocks  Fragments before  After
    A a        2                 2      2
    B b        2                 2      2

    Saved 0 seeks with 0 block copies in 0 groups, of a budget of 100.

    """
  with_tool(() => {
    expect run_command("run - -b 100", input: disk) == CommandResult { stdout: expected }
  })
}

test "two blocks trade places by way of a free one" with scenarios {
  disk = "blocks 4\nfile a 0 2 1\npin 0\n"
  expected = """
    Before: 3 fragments, 1 of 1 file fragmented
      0  #aa.

    After: 1 fragment, 0 of 1 file fragmented
      0  #AA.

    A whole file   a fragmented file   # pinned   . free

    File  Blocks  Fragments before  After
    A a        3                 3      1

    Saved 2 seeks with 3 block copies in 1 group, of a budget of 3.

    """
  with_tool(() => {
    expect run_command("run - -b 3", input: disk) == CommandResult { stdout: expected }
  })
}

test "the table has ten rows, with the file that gained first" with scenarios {
  whole = List.filled_by(11, block => "file f{block + 1} {block}\n").join("")
  disk = "blocks 14\n{whole}file f12 11 13\npin 11\n"
  expected = """
    Before: 13 fragments, 1 of 12 files fragmented
       0  ABCDEFGHIJK#.l

    After: 12 fragments, 0 of 12 files fragmented
       0  ABCDEFGHIJK#L.

    A whole file   a fragmented file   # pinned   . free

    File   Blocks  Fragments before  After
    L f12       2                 2      1
    A f1        1                 1      1
    B f2        1                 1      1
    C f3        1                 1      1
    D f4        1                 1      1
    E f5        1                 1      1
    F f6        1                 1      1
    G f7        1                 1      1
    H f8        1                 1      1
    I f9        1                 1      1
    and 2 more files

    Saved 1 seek with 1 block copy in 1 group, of a budget of 1.

    """
  with_tool(() => {
    expect run_command("run - -b 1", input: disk) == CommandResult { stdout: expected }
  })
}

test "a disk of over 1,024 blocks gets scaled maps, and no letters" with scenarios {
  disk = "blocks 1026\nfile whole 0-3\nfile split 4-6 10\npin 4 1024-1025\n"
  free_rows = List.filled_by(7, row => "   {128 * (row + 1)}  {".".repeat(64)}").join("\n")
  expected = """
    Before: 3 fragments, 1 of 2 files fragmented
         0  ==█▒.▒..........................................................
    {free_rows}
      1024  #

    After: 2 fragments, 0 of 2 files fragmented
         0  ====............................................................
    {free_rows}
      1024  #

    Each character is 2 blocks.
    = whole files   ░▒▓█ more and more fragmented files   # pinned   . free

    File   Blocks  Fragments before  After
    split       4                 2      1
    whole       4                 1      1

    Saved 1 seek with 1 block copy in 1 group, of a budget of 1.

    """
  with_tool(() => {
    expect run_command("run - -b 1", input: disk) == CommandResult { stdout: expected }
  })
}

test "the others are joined if the named file has no reads" with scenarios {
  expected = """
    Before: 5 fragments, 2 of 3 files fragmented
       0  #aaa....aaa.#.b.CC

    After: 4 fragments, 1 of 3 files fragmented
       0  #aaa....aaa.#B..CC

    A whole file   a fragmented file   # pinned   . free

    File     Blocks  Reads  Fragments before  After
    B small       2    900                 2      1
    A big         7      0                 2      2
    C idle        2      0                 1      1

    Saved 1 seek with 1 block copy in 1 group, of a budget of 9.
    Extra seeks in 900 reads: 900 before, 0 after.
    big still has 2 fragments.

    """
  with_tool(() => {
    expect run_with_reads(big_and_small, "900 small\n", "-b 9 --first big")
      == CommandResult { stdout: expected }
  })
}

test "a block that two files share is a mistake" with scenarios {
  with_tool(() => {
    expect run_command("run - -b 9", input: "blocks 9\nfile log 0-5\nfile photo 7 4\n")
      == CommandResult { exit_code: 1, stderr: "defrag: block 4 is in log and again in photo\n" }
  })
}

test "a budget or a disk of over 2^56 blocks is refused" with scenarios {
  with_tool(() => {
    ran = run_command("run small -b 72057594037927937")
    expect ran.exit_code == 2 and ran.stdout == "" and ran.stderr.contains("--budget")
    message = "defrag: line 1: a volume has to begin with its size, as in \"blocks 1000\"\n"
    expect run_command("run - -b 9", input: "blocks 72057594037927937")
      == CommandResult { exit_code: 1, stderr: message }
  })
}
