// Runs the command with --first.
import server/scenarios { CommandResult, read_file, run_command, write_file }
import ./main { big_and_small, monday, run_with_reads, with_tool }

// These tests are about the named file's joins.

const big_joined = """
  Before: 5 fragments, 2 of 3 files fragmented
     0  #aaa....aaa.#.b.CC

  After: 4 fragments, 1 of 3 files fragmented
     0  #AAAAAA.....#.b.CC

  A whole file   a fragmented file   # pinned   . free

  """

test "the named file is joined, though another would save more per block" with scenarios {
  expected = """
    {big_joined}
    File     Blocks  Fragments before  After
    A big         7                 2      1
    B small       2                 2      2
    C idle        2                 1      1

    Saved 1 seek with 3 block copies in 1 group, of a budget of 3.
    big is whole.

    """
  with_tool(() => {
    expect run_command("run - -b 3 --first big", input: big_and_small)
      == CommandResult { stdout: expected }
  })
}

test "the named file's moves come first, and what's left goes to the others" with scenarios {
  with_tool(() => {
    ran = run_command("run - -b 4 --first big --moves list", input: big_and_small)
    expect ran.exit_code == 0 and ran.stdout.ends_with("\nbig is whole.\n")
    expect read_file("list") == "group 1\ncopy 8-10 to 4-6\ngroup 2\ncopy 14 to 13\n"
  })
}

test "a named file that can't be whole is joined in part" with scenarios {
  disk = "blocks 20\nfile big 0-3 8-9 12-13\nfile small 16 18\npin 0 11-12 16\n"
  expected = """
    Before: 5 fragments, 2 of 2 files fragmented
       0  #aaa....aa.##a..#.b.

    After: 4 fragments, 2 of 2 files fragmented
       0  #aaaaa.....##a..#.b.

    A whole file   a fragmented file   # pinned   . free

    File     Blocks  Fragments before  After
    A big         8                 3      2
    B small       2                 2      2

    Saved 1 seek with 2 block copies in 1 group, of a budget of 2.
    big still has 2 fragments.

    """
  with_tool(() => {
    expect run_command("run - -b 2 --first big", input: disk) == CommandResult { stdout: expected }
  })
}

const big_and_wall = "blocks 14\nfile big 0-1 7\nfile wall 2-5\npin 0 6 8 13\n"

test "a large obstacle is shifted to make the named file whole" with scenarios {
  expected = """
    Before: 3 fragments, 1 of 2 files fragmented
       0  #aBBBB#a#....#

    After: 2 fragments, 0 of 2 files fragmented
       0  #AA...#.#BBBB#

    A whole file   a fragmented file   # pinned   . free

    File    Blocks  Fragments before  After
    A big        3                 2      1
    B wall       4                 1      1

    Saved 1 seek with 5 block copies in 1 group, of a budget of 5.
    big is whole.

    """
  with_tool(() => {
    expect run_command("run - -b 5 --first big", input: big_and_wall)
      == CommandResult { stdout: expected }
  })
}

test "a large obstacle stays if the budget is too small, or no file is named" with scenarios {
  unchanged = """
    Before: 3 fragments, 1 of 2 files fragmented
       0  #aBBBB#a#....#

    After: 3 fragments, 1 of 2 files fragmented
       0  #aBBBB#a#....#

    A whole file   a fragmented file   # pinned   . free

    File    Blocks  Fragments before  After
    A big        3                 2      2
    B wall       4                 1      1

    Saved 0 seeks with 0 block copies in 0 groups, of a budget of
    """
  with_tool(() => {
    expect run_command("run - -b 4 --first big", input: big_and_wall)
      == CommandResult { stdout: "{unchanged} 4.\nbig still has 2 fragments.\n" }
    expect run_command("run - -b 5", input: big_and_wall)
      == CommandResult { stdout: "{unchanged} 5.\n" }
  })
}

// These are about the report's last line.

test "the last line says how the named file was left" with scenarios {
  expected = """
    Before: 5 fragments, 2 of 3 files fragmented
       0  #aaa....aaa.#.b.CC

    After: 4 fragments, 1 of 3 files fragmented
       0  #aaa....aaa.#B..CC

    A whole file   a fragmented file   # pinned   . free

    File     Blocks  Fragments before  After
    B small       2                 2      1
    A big         7                 2      2
    C idle        2                 1      1

    Saved 1 seek with 1 block copy in 1 group, of a budget of 2.

    """
  with_tool(() => {
    for (name, line) in [("big", "big still has 2 fragments."), ("small", "small is whole.")] {
      expect run_command("run - -b 2 --first {name}", input: big_and_small)
        == CommandResult { stdout: "{expected}{line}\n" }
    }
  })
}

test "the last name counts, and a whole file changes only the last line" with scenarios {
  with_tool(() => {
    without = run_command("run - -b 3", input: big_and_small).stdout
    for earlier in ["big", "gone"] {
      expect run_command("run - -b 3 --first {earlier} --first idle", input: big_and_small)
        == CommandResult { stdout: "{without}idle is whole.\n" }
    }
  })
}

test "a named file with no blocks is whole" with scenarios {
  disk = "blocks 6\nfile empty\nfile small 1 3\npin 1\n"
  with_tool(() => {
    without = run_command("run - -b 5", input: disk).stdout
    expect run_command("run - -b 5 --first empty", input: disk)
      == CommandResult { stdout: "{without}empty is whole.\n" }
  })
}

test "the last line has commas in its count, and no control character" with scenarios {
  pieces = List.filled_by(1200, piece => "{2 * piece}").join(" ")
  with_tool(() => {
    expect run_command(
      "run - -b 0 --first é\u{1b}",
      input: "blocks 2400\nfile é\u{1b} {pieces}",
    ).stdout.ends_with(" of 0.\né\u{fffd} still has 1,200 fragments.\n")
  })
}

// These are about a name that isn't on the volume.

test "a name that isn't on the volume saves nothing" with scenarios {
  name = each("bigger", "bi", "Big")
  with_tool(() => {
    write_file("disk", big_and_small)
    for outputs in ["--out disk --moves list", "--out /dev/stdout", "--reads missing"] {
      expect run_command("run disk -b 3 --first {name} {outputs}")
        == CommandResult { exit_code: 2, stderr: "defrag: the volume has no file named {name}\n" }
    }

    expect read_file("disk") == big_and_small and read_file("list") is none
  })
}

test "a mistake in the volume is reported ahead of an unknown name" with scenarios {
  with_tool(() => {
    expect run_command("run - -b 9 --first b", input: "blocks 4\nfile a 4")
      == CommandResult { exit_code: 1, stderr: "defrag: line 2: 4 goes past the end of the disk\n" }
  })
}

// These are with --reads too.

test "the named file goes ahead of a busier one" with scenarios {
  expected = """
    {big_joined}
    File     Blocks  Reads  Fragments before  After
    A big         7      1                 2      1
    B small       2    900                 2      2
    C idle        2      0                 1      1

    Saved 1 seek with 3 block copies in 1 group, of a budget of 3.
    Extra seeks in 901 reads: 901 before, 900 after.
    Ignored 1 unknown name.
    big is whole.

    """
  with_tool(() => {
    expect run_with_reads(big_and_small, "1 big\n900 small\n2 gone\n", "-b 3 --first big")
      == CommandResult { stdout: expected }
  })
}

test "a named file with no reads isn't joined, since that would save no extra seek" with scenarios {
  counts = each("900 small\n", "0 big\n900 small\n", "")
  with_tool(() => {
    without = run_with_reads(big_and_small, counts, "-b 9").stdout
    expect run_with_reads(big_and_small, counts, "-b 9 --first big")
      == CommandResult { stdout: "{without}big still has 2 fragments.\n" }
  })
}

test "the others are joined if the named file has no reads" with scenarios {
  expected = """
    Before: 5 fragments, 2 of 3 files fragmented
       0  #aaa....aaa.#.b.CC

    After: 4 fragments, 1 of 3 files fragmented
       0  #aaa....aaa.#B..CC

    A whole file   a fragmented file   # pinned   . free

    File     Blocks  Reads  Fragments before  After
    B small       2    900                 2      1
    A big         7      0                 2      2
    C idle        2      0                 1      1

    Saved 1 seek with 1 block copy in 1 group, of a budget of 9.
    Extra seeks in 900 reads: 900 before, 0 after.
    big still has 2 fragments.

    """
  with_tool(() => {
    expect run_with_reads(big_and_small, "900 small\n", "-b 9 --first big")
      == CommandResult { stdout: expected }
  })
}

test "a huge budget joins the named file and the rest" with scenarios {
  disk = "blocks 48\nfile notes 0-5 9-10 30\nfile icon 6-7\nfile photo 12-19 36-39 22-23\n"
    + "file log 26 42-43 33\npin 43 46-47\n"
  (count, budget) = each((10_000, 1_000_000_000_000_000), (1_000_000_000, 9_999_999_999))
  with_tool(() => {
    ran = run_with_reads(disk, "{count} photo\n1 notes\n", "--first photo --budget {budget}")
    expect ran.exit_code == 0 and ran.stdout.ends_with(" before, 0 after.\nphoto is whole.\n")
  })
}

test "the largest budget can be used with a named file and reads" with scenarios {
  expected = """
    Before: 5 fragments, 2 of 3 files fragmented
       0  #aaa....aaa.#.b.CC

    After: 3 fragments, 0 of 3 files fragmented
       0  #AAAAAA.....#B..CC

    A whole file   a fragmented file   # pinned   . free

    File     Blocks          Reads  Fragments before  After
    A big         7  1,000,000,000                 2      1
    B small       2              1                 2      1
    C idle        2              0                 1      1

    Saved 2 seeks with 4 block copies in 2 groups, of a budget of 72,057,594,037,927,936.
    Extra seeks in 1,000,000,001 reads: 1,000,000,001 before, 0 after.
    big is whole.

    """
  with_tool(() => {
    expect run_with_reads(big_and_small, "1000000000 big\n1 small\n", "-b {1 << 56} --first big")
      == CommandResult { stdout: expected }
    expect run_with_reads(big_and_small, monday, "-b 1000000000000000 --first big").stdout
      .ends_with("\nExtra seeks in 10,001 reads: 10,001 before, 0 after.\nbig is whole.\n")
  })
}
