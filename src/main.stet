// The defrag command. This is the only module that reads or writes anything outside the program.
import cli
import io
import system
import ./volume { Volume }

// Defragments a simulated disk within a budget of block copies.
type Command =
  | run(volume: cli.FileOrDash)  // count a volume's fragments

Command is cli.Cli

fn read_volume(path: Path?) -> Volume { volume.parse(io.reader_or_stdin(path).read_all()) }

fn run(path: Path?) {
  io.write_stdout("{read_volume(path).fragments()} fragments\n")
}

fn report_error(exit_code: u8, message: Str) -> u8 {
  io.report(exit_code, "defrag: {system.unquoted_line(message)}")
}

fn main() -> u8 {
  command = cli.read<Command>("defrag") catch e { return cli.report(e) }
  match command {
    :run(input) => run(input.path()) catch e {
      return match e {
        volume.Invalid(invalid) => report_error(1, "{invalid}")
        io.Error(error) => report_error(2, "{error}")
      }
    }
  }

  0
}
