// The defrag command. This is the only module that reads or writes anything outside the program.
import cli
import io
import system
import ./disk { Disk }
import ./planner { plan }
import ./report { Outcome, report }
import ./sample
import ./volume

// Defragments a simulated disk within a budget of block copies.
type Command =
  | run(volume: cli.FileOrDash, Run)  // defragment a volume, which is read from a file or from -
  | sample(Sample)                    // print a made-up volume to try

data Run {
  budget: Size,  // the most blocks that may be copied
}

data Sample {
  files: Size = 8,             // how many files it has
  full: sample.Fullness = 75,  // how much of the disk they fill
  pinned: sample.Percent = 4,  // how many of their pieces have a pinned block
  seed: Int = 1,               // the same seed gives the same volume
}

Command is cli.Cli
Run is cli.Cli { budget as "-b --budget COPIES" }
Sample is cli.Cli { full as "--full PERCENT", pinned as "--pinned PERCENT" }

fn run(input: Path?, options: Run) {
  before = volume.parse(io.reader_or_stdin(input).read_all())
  var disk = Disk(before, options.budget), groups = 0
  plan(before, options.budget, group => {
    disk.run(group)
    groups += 1
  })

  after = disk.volume(before)
  io.write_stdout(report(Outcome {
    before,
    after,
    budget: options.budget,
    copies: disk.copies,
    groups,
  }))
}

fn print_sample(options: Sample) {
  scattered = sample.scattered(options.files, options.full, options.pinned, options.seed)
  io.write_stdout("{scattered}")
}

fn execute(command: Command) {
  match command {
    :run(input, options) => run(input.path(), options)
    :sample(options) => print_sample(options)
  }
}

fn report_error(exit_code: u8, message: Str) -> u8 {
  io.report(exit_code, "defrag: {system.unquoted_line(message)}")
}

fn main() -> u8 {
  command = cli.read<Command>("defrag") catch e { return cli.report(e) }
  execute(command) catch e {
    return match e {
      volume.Invalid(invalid) => report_error(1, "{invalid}")
      io.Error(error) => report_error(2, "{error}")
    }
  }

  0
}
