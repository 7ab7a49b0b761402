// Refuses a run whose outputs would destroy a volume or some counts.
//
// Everything is checked before the run. A volume or counts may be saved during it, as by `tee`, so
// each output is checked again just before it's saved. In each check, the first refusal wins.
part of main

// Each has exit code 2.
table Refusal       | message: Str? {
  out_is_reads      | "--out would replace the file of reads"
  moves_is_reads    | "--moves would replace the file of reads"
  stdout_is_reads   | "standard output leads to the file of reads"
  out_has_counts    | "--out would replace a file that begins like a file of reads"
  moves_has_counts  | "--moves would replace a file that begins like a file of reads"
  moves_is_volume   | "--moves needs a file of its own"

  // A message would change the counts, whether or not they were given with --reads.
  stderr_has_counts | none
}

fn check_before_run(job: Job) {
  if job.reads is some(reads_file) {
    // Standard error comes first, since any other refusal would be written to it.
    is_plain = is_plain_file(reads_file)
    if is_plain and leads_to(reads_file, "/dev/stderr") { fail Refusal.stderr_has_counts }
    if is_one_file(job.out, reads_file) { fail Refusal.out_is_reads }
    if is_one_file(job.moves, reads_file) { fail Refusal.moves_is_reads }
    if is_plain and leads_to(reads_file, "/dev/stdout") { fail Refusal.stdout_is_reads }
  }

  check_before_saving_moves(job)
  if job.moves is some(moves) {
    if is_one_file(moves, job.input else stdin_file()) { fail Refusal.moves_is_volume }
    if is_one_file(moves, job.out) { fail Refusal.moves_is_volume }
  }
}

// The volume or the counts may have come through a pipe, so these go by what each file holds. Both
// outputs are checked, so that a refusal of either saves nothing.
fn check_before_saving_moves(job: Job) {
  check_out_contents(job)
  match opening_at(job.moves) {
    :digits => fail if_it_can_be_shown(:moves_has_counts, job.moves)
    :keyword => fail Refusal.moves_is_volume
    :other => {}
  }
}

fn check_before_saving_volume(job: Job) {
  // A disk that ignores case only matches "a" and "A" once one exists.
  if is_one_file(job.moves, job.out) { fail Refusal.moves_is_volume }
  check_out_contents(job)
}

fn check_out_contents(job: Job) {
  if opening_at(job.out) is :digits { fail if_it_can_be_shown(:out_has_counts, job.out) }
}

fn if_it_can_be_shown(refusal: Refusal, counts: Path?) -> Refusal {
  if leads_to(counts, "/dev/stderr") { :stderr_has_counts } else { refusal }
}

// Only a plain file is read. This fails for one that can't be, unless it's empty.
fn opening_at(output: Path?) -> volume.Opening {
  path = output else return :other
  stat = io.stat(path) else return :other
  if stat.kind != :file or stat.size == 0 { return :other }

  file = io.open(path)
  var at: Size = 0
  volume.opening_of(() => file.next_at(edit at))
}

fn is_plain_file(path: Path) -> Bool { io.stat(path)?.kind == :file }

// Returns a name for the file that standard input is redirected from, if it is.
fn stdin_file() -> Path? {
  path: Path = "/dev/stdin"
  if is_plain_file(path) { path } else { none }
}

// The file needn't exist yet.
fn is_one_file(a: Path?, b: Path?) -> Bool {
  (some(first), some(second)) = (a, b) else return false
  if io.stat(first) is not none or io.stat(second) is not none {
    return io.is_same_file(first, second)
  }

  (one, other) = (file_details.resolve_link(first), file_details.resolve_link(second))
  io.is_within(one, other) and io.is_within(other, one)
}
