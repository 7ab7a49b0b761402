// The defrag command. This is the only module that reads or writes anything outside the program.
import cli
import io
import system
import ./disk { Disk }
import ./planner { plan }
import ./volume

// Defragments a simulated disk within a budget of block copies.
type Command =
  | run(volume: cli.FileOrDash, Run)  // defragment a volume, which is read from a file or from -

data Run {
  budget: Size,  // the most blocks that may be copied
}

Command is cli.Cli
Run is cli.Cli { budget as "-b --budget COPIES" }

fn run(input: Path?, options: Run) {
  before = volume.parse(io.reader_or_stdin(input).read_all())
  var disk = Disk(before, options.budget)
  plan(before, options.budget, group => disk.run(group))
  io.write_stdout("{before.fragments()} -> {disk.fragments} fragments\n")
}

fn report_error(exit_code: u8, message: Str) -> u8 {
  io.report(exit_code, "defrag: {system.unquoted_line(message)}")
}

fn main() -> u8 {
  command = cli.read<Command>("defrag") catch e { return cli.report(e) }
  match command {
    :run(input, options) => run(input.path(), options) catch e {
      return match e {
        volume.Invalid(invalid) => report_error(1, "{invalid}")
        io.Error(error) => report_error(2, "{error}")
      }
    }
  }

  0
}
