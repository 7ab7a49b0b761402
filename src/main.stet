// The defrag command. This is the only module that reads or writes anything outside the program.
part guards

import cli
import file_changes
import file_details
import io
import system
import ./defragment { Outcome, defragment }
import ./reads { Reads }
import ./report { report }
import ./sample
import ./volume { Volume }

const bytes_per_read = 1 << 20

// Defragments a simulated disk within a budget of block copies.
type Command =
  | run(volume: cli.FileOrDash, Run)  // defragment a volume, which is read from a file or from -
  | sample(Sample)                    // print a made-up volume to try

data Run {
  budget: Size,      // the most blocks that may be copied
  out: cli.File?,    // save the new volume here
  moves: cli.File?,  // list the block copies here
  reads: cli.File?,  // favor the files that are read most, given lines of COUNT NAME
  first: Text?,      // join this file before any other
}

data Sample {
  files: Size = 8,             // how many files it has
  full: sample.Fullness = 75,  // how much of the disk they fill
  pinned: sample.Percent = 4,  // how many of their pieces have a pinned block
  seed: Int = 1,               // the same seed gives the same volume
}

Command is cli.Cli

Run is cli.Cli {
  budget as "-b --budget COPIES",
  out as "-o --out FILE",
  moves as "--moves FILE",
  reads as "--reads FILE",
  first as "--first NAME"
}

Sample is cli.Cli { full as "--full PERCENT", pinned as "--pinned PERCENT" }

// What `run` is asked to do. With no `input`, the volume is read from standard input.
type Job { input: Path?, budget: Size, out: Path?, moves: Path?, reads: Path?, named: Text? }

fn Job.new(input: cli.FileOrDash, options: Run) -> Job {
  Job {
    input: input.path(),
    budget: options.budget,
    out: options.out?.path(),
    moves: options.moves?.path(),
    reads: options.reads?.path(),
    named: options.first,
  }
}

type InvalidReads { file: Text, invalid: reads.Invalid }

type UnknownFile { name: Text }

// The report stays out of a pipe or a file that gets saved text. If the volume goes to standard
// error too, as after `2>&1`, the report follows it as comments, so that it still reads back.
type ReportPlace = stdout | stderr | stderr_as_comments

fn run(job: Job) {
  // What's saved and what's reported are the outcome for the volume that was read.
  claim before Volume.write(saved, _) {
    last defragment returned outcome and identical(saved, outcome.after)
  }

  claim before report(reported, _) {
    last defragment returned outcome and identical(reported, outcome)
  }

  // The report's last line is about the file that was named.
  claim before report(reported, subject) {
    if job.named is some(name) {
      subject is some(file) and reported.after.has_name(file, system.raw_name_bytes(name))
    } else {
      subject is none
    }
  }

  claim before defragment(_, _, _, _, is_listed, _) { is_listed == (job.moves is not none) }
  claim before defragment(given, _, _, allowed, _, _) {
    last read_volume returned volume_read
      and identical(given, volume_read)
      and allowed == job.budget
  }

  claim before defragment(_, given, _, _, _, _) {
    last reads_for returned reads_read and identical(given, reads_read)
  }

  check_before_run(job)
  before = read_volume(job.input)
  named = find_file(before, job.named)
  counts = reads_for(before, job.reads)
  place = report_place(job)  // This can't wait, since a file that's saved is a new one.

  // The volume is saved after the moves, so that a run that fails to save either can be repeated
  // even if it's saving in place.
  outcome = if job.moves is some(path) {
    defragment_and_list(job, before, counts, named, path)
  } else {
    defragment(before, counts, named, job.budget, is_listed: false, _ => {})
  }

  if job.out is some(path) {
    check_before_saving_volume(job)
    io.save_or_print(path, add => outcome.after.write(bytes => add(bytes)))
  }

  print_report(report(outcome, named), place)
}

fn report_place(job: Job) -> ReportPlace {
  is_stdout_taken = leads_to(job.out, "/dev/stdout") or leads_to(job.moves, "/dev/stdout")
  if not is_stdout_taken { return :stdout }
  if leads_to(job.out, "/dev/stderr") { :stderr_as_comments } else { :stderr }
}

// Only a pipe or a plain file counts, and not a terminal. Some shells make pipes from sockets.
fn leads_to(saved: Path?, stream: Path) -> Bool {
  path = saved else return false
  stat = io.stat(stream) else return false
  stat.kind is :file | :pipe | :socket and io.is_same_file(path, stream)
}

fn print_report(text: Str, place: ReportPlace) {
  match place {
    :stdout => io.with_stdout(add => add(text))
    :stderr => write_stderr(text)
    :stderr_as_comments => for line in text.lines() { write_stderr("# {line}\n") }
  }
}

fn write_stderr(text: Str) {
  if Stderr.write(text) is :failed(reason) { fail io.error("/dev/stderr", reason) }
}

fn read_volume(path: Path?) -> Volume {
  var input = io.reader_or_stdin(path), parser = volume.Parser(), wanted = bytes_per_read
  while not parser.has_bad_line() and input.fill(wanted) >= wanted {
    if input.buffered().find_last('\n') is some(last) {
      parser.add(input.buffered()[..=last])
      input.skip(last + 1)
    } else {
      wanted *= 2
    }
  }

  parser.add(input.buffered())
  parser.finish()
}

fn find_file(before: Volume, given: Text?) -> Int? {
  name = given else return none
  before.file_named(system.raw_name_bytes(name)) else fail UnknownFile { name }
}

fn reads_for(before: Volume, file: Path?) -> Reads? {
  path = file else return none
  var input = io.reader(path), tally = reads.Tally()
  while input.read_until('\n') is some(line) {
    tally.add_line(line) catch invalid { fail InvalidReads { file: path.display(), invalid } }
  }

  tally.reads_of(before)
}

// The list can be far larger than the volume. So if it's for a plain file, it's written as it's
// made, to a hidden file that takes that one's place at the end.
fn defragment_and_list(
  job: Job,
  before: Volume,
  counts: Reads?,
  named: Int?,
  path: Path,
) -> Outcome {
  var outcome: Outcome? = none, has_begun = false

  // A link is resolved first, since one to a standard stream would log a warning before the report.
  file_changes.save_by_writer(file_details.resolve_link(path), (edit writer) => {
    has_begun = true
    outcome =
      defragment(before, counts, named, job.budget, is_listed: true, text => writer.add(text))
    check_before_saving_moves(job)
  }) catch e {
    if has_begun { fail e }
  }

  if take outcome is some(saved) { return saved }

  // It may be a pipe or a terminal. If not, this fails too, and says why.
  var listed = List<u8>()
  held = defragment(before, counts, named, job.budget, is_listed: true, text => listed.extend(text))
  check_before_saving_moves(job)
  io.save_or_print(path, add => add(listed))
  held
}

fn print_sample(options: Sample) {
  scattered = sample.scattered(options.files, options.full, options.pinned, options.seed)
  io.with_stdout(add => scattered.write(bytes => add(bytes)))
}

fn execute(command: Command) {
  match command {
    :run(input, options) => run(Job(input, options))
    :sample(options) => print_sample(options)
  }
}

fn report_error(exit_code: u8, message: Str) -> u8 {
  io.report(exit_code, "defrag: {system.unquoted_line(message)}")
}

fn main() -> u8 {
  command = cli.read<Command>("defrag") catch e { return cli.report(e) }
  execute(command) catch e {
    return match e {
      volume.Invalid(invalid) => report_error(1, "{invalid}")
      InvalidReads(bad) => report_error(1, "{bad.file}: {bad.invalid}")
      UnknownFile(unknown) => report_error(2, "the volume has no file named {unknown.name}")
      Refusal(refusal) => if refusal.message is some(message) {
        report_error(2, message)
      } else {
        2
      }
      io.Error(error) => report_error(2, "{error}")
    }
  }

  0
}
