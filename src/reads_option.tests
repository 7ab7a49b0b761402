// Runs the command with --reads.
import server/scenarios { CommandResult, read_file, run_command }
import ./main { note_and_index, run_with_reads, small, with_tool }

// These tests are about the joins that it favors.

test "the budget goes to the busiest file" with scenarios {
  expected = """
    Before: 4 fragments, 2 of 2 files fragmented
       0  aa.a..bbb...bb.#

    After: 3 fragments, 1 of 2 files fragmented
       0  aa.a..BBBBB....#

    A whole file   a fragmented file   # pinned   . free

    File     Blocks  Reads  Fragments before  After
    B index       5  1,200                 2      1
    A note        3      5                 2      2

    Saved 1 seek with 2 block copies in 1 group, of a budget of 2.
    Extra seeks in 1,205 reads: 1,205 before, 5 after.

    """
  with_tool(() => {
    expect run_with_reads(note_and_index, "      5 note\n   1200 index\n", "-b 2")
      == CommandResult { stdout: expected }
  })
}

test "joins are ranked by extra seeks saved per block" with scenarios {
  disk = "blocks 28\nfile a 0-3 7 9\nfile b 11-13 16\nfile c 18-21 25-27\n"
  expected = """
    Before: 7 fragments, 3 of 3 files fragmented
       0  aaaa...a.a.bbb..b.cccc...ccc

    After: 4 fragments, 1 of 3 files fragmented
       0  AAAAAA.....BBBB...cccc...ccc

    A whole file   a fragmented file   # pinned   . free

    File  Blocks  Reads  Fragments before  After
    A a        6      4                 3      1
    B b        4      5                 2      1
    C c        7      9                 2      2

    Saved 3 seeks with 3 block copies in 2 groups, of a budget of 3.
    Extra seeks in 18 reads: 22 before, 9 after.

    """
  with_tool(() => {
    expect run_with_reads(disk, "9 c\n5 b\n4 a\n", "-b 3") == CommandResult { stdout: expected }
  })
}

test "a file with no reads is moved out of the way, and isn't joined" with scenarios {
  disk = "blocks 11\nfile db 0-3 5\nfile old 4\nfile zip 9 8\npin 6 7\n"
  expected = """
    Before: 5 fragments, 2 of 3 files fragmented
       0  aaaaBa##cc.

    After: 4 fragments, 1 of 3 files fragmented
       0  AAAAA.##ccB

    A whole file   a fragmented file   # pinned   . free

    File   Blocks  Reads  Fragments before  After
    A db        5      1                 2      1
    B old       1      0                 1      1
    C zip       2      0                 2      2

    Saved 1 seek with 2 block copies in 1 group, of a budget of 9.
    Extra seeks in 1 read: 1 before, 0 after.

    """
  with_tool(() => {
    expect run_with_reads(disk, "1 db\n0 zip\n", "-b 9") == CommandResult { stdout: expected }
  })
}

test "with no reads at all, nothing moves" with scenarios {
  expected = """
    Before: 4 fragments, 2 of 2 files fragmented
       0  aa.a..bbb...bb.#

    After: 4 fragments, 2 of 2 files fragmented
       0  aa.a..bbb...bb.#

    A whole file   a fragmented file   # pinned   . free

    File     Blocks  Reads  Fragments before  After
    A note        3      0                 2      2
    B index       5      0                 2      2

    Saved 0 seeks with 0 block copies in 0 groups, of a budget of 100.
    Extra seeks in 0 reads: 0 before, 0 after.

    """
  with_tool(() => {
    expect run_with_reads(note_and_index, "", "-b 100") == CommandResult { stdout: expected }
  })
}

// These are about the report.

test "with reads, the report has a column and the extra seeks" with scenarios {
  counts = "\u{feff}# Monday\r\n  600000000 note\r\n7 gone\r\n\r\n"
    + "# Tuesday\r\n3\tindex\r\n400000000 note\r\n2 gone\r\n0 Note"
  expected = """
    Before: 4 fragments, 2 of 2 files fragmented
       0  aa.a..bbb...bb.#

    After: 3 fragments, 1 of 2 files fragmented
       0  AAA...bbb...bb.#

    A whole file   a fragmented file   # pinned   . free

    File     Blocks          Reads  Fragments before  After
    A note        3  1,000,000,000                 2      1
    B index       5              3                 2      2

    Saved 1 seek with 1 block copy in 1 group, of a budget of 2.
    Extra seeks in 1,000,000,003 reads: 1,000,000,003 before, 3 after.
    Ignored 2 unknown names.

    """
  with_tool(() => {
    expect run_with_reads(note_and_index, counts, "-b 2") == CommandResult { stdout: expected }
  })
}

test "a file with no blocks has reads, but no extra seeks" with scenarios {
  with_tool(() => {
    expect run_with_reads("blocks 4\nfile empty\nfile a 0 2\n", "9 empty\n2 a\n5 b", "-b 0").stdout
      .ends_with("\nExtra seeks in 11 reads: 2 before, 2 after.\nIgnored 1 unknown name.\n")
  })
}

test "the table lists the ten files that saved the most extra seeks" with scenarios {
  // Joining f0 saves two seeks, and each of the others saves one.
  var disk = "blocks 99\nfile f0 0 2 4\n", counts = "2 f0\n"
  for index, count in [1, 4, 9, 1, 3, 3, 5, 1, 4, 2, 7] {
    disk.add("file f{index + 1} {6 + 4 * index} {8 + 4 * index}\n")
    counts.add("{count} f{index + 1}\n")
  }

  with_tool(() => {
    lines = run_with_reads(disk, counts, "-b 99").stdout.lines().map(line => line.words().list())
    names = lines.filter(words => words.size == 6 and words[1] != "Blocks").map(words => words[1])
    expect names.join(" ") == "f3 f11 f7 f0 f2 f9 f5 f6 f10 f1"
  })
}

// These are about a file of reads that can't be used.

test "a mistake in the reads names the file and the line, and saves nothing" with scenarios {
  (counts, message) = each(
    ("5 note\nindex 12\n", "line 2: expected \"COUNT NAME\", with the count in digits"),
    (
      "# Seven days.\n{"250000000 note\n".repeat(4)}1 index\n1 note\n",
      "line 7: note has more than 1,000,000,000 reads",
    ),
  )

  with_tool(() => {
    expect run_with_reads(note_and_index, counts, "-b 2 --out disk.txt --moves list")
      == CommandResult { exit_code: 1, stderr: "defrag: reads.txt: {message}\n" }
    expect read_file("disk.txt") == note_and_index and read_file("list") is none
  })
}

test "reads that can't be read save nothing" with scenarios {
  with_tool(() => {
    expect run_command("run small -b 9 --reads x --out small --moves list")
      == CommandResult { exit_code: 2, stderr: "defrag: \"x\": no such file or folder\n" }
    expect run_command("run small -b 9 --reads . --out small --moves list").exit_code == 2
    expect read_file("small") == small and read_file("list") is none
  })
}
