// These tests run the real main on a simulated machine.
import server/scenarios { CommandResult, run_command }

const small = "blocks 12\nfile a 0-1 3\nfile b 2\nfile c 6 10\npin 10-11\n"

fn with_tool(scene: fn()) {
  scenarios.run(main, autostart: false, files: [("small", small)], scene)
}

test "a volume comes from a file or from standard input" with scenarios {
  with_tool(() => {
    expect run_command("run small -b 9") == CommandResult { stdout: "5 -> 3 fragments\n" }
    expect run_command("run - -b 9", input: small) == run_command("run small -b 9")
  })
}

test "each failure has its exit code" with scenarios {
  with_tool(() => {
    expect run_command("run - -b 9", input: "blocks 4\nfile a 4")
      == CommandResult { exit_code: 1, stderr: "defrag: line 2: 4 goes past the end of the disk\n" }
    expect run_command("run x -b 9")
      == CommandResult { exit_code: 2, stderr: "defrag: \"x\": no such file or folder\n" }
  })
}

test "a sample can be defragmented" with scenarios {
  with_tool(() => {
    made = run_command("sample --files 3 --full 50 --pinned 0 --seed 7")
    expect made.stdout == "{sample.scattered(3, 50, 0, 7)}"
    expect run_command("run - -b 9", input: made.stdout).exit_code == 0
    expect run_command("sample --full 0").exit_code == 2
  })
}
