// How often each file is read. As text, it looks like what `sort | uniq -c` prints:
//
//      5 note
//   1200 index
import printf
import ./fragments { extra_seeks_in, total_extra_seeks }
import ./pieces { Pieces }
import ./volume { Volume, byte_order_mark }

pub const max_count = 1_000_000_000

pub type Count = Int where 0 <= it <= max_count

pub type Reads {
  pub readonly counts: List<Count>,  // by file, in the volume's order
  pub readonly unknown_names: Int,   // how many were listed that aren't on the volume
}

pub fn Reads.new(take counts: List<Count>, unknown_names: Int = 0) -> Reads {
  Reads { counts, unknown_names }
}

// A file's seeks count once for each of its reads. If no counts are given, every file has this
// many.
pub const default_reads = 1

pub inline fn reads_of(reads: Reads?, file: Int) -> Count {
  if reads is some(given) { given.counts[file] } else { default_reads }
}

// The same, for the file that has this piece. For speed, that's only searched for if it matters.
pub inline fn reads_of_piece(reads: Reads?, files: Pieces, piece: Int) -> Count {
  if reads is none { default_reads } else { reads_of(reads, files.file_of(piece)) }
}

pub fn Reads.total(self) -> Int {
  claim result == @counts.sum()

  @counts.sum(count => Int(count))
}

pub fn Reads.extra_seeks_of(self, volume: Volume, file: Int) -> Int {
  claim 0 <= file < min(volume.files().size, @counts.size)
  claim result == extra_seeks_in(volume.files()[file], @counts[file])

  @counts[file] * max(volume.fragments_of(file) - 1, 0)
}

pub fn Reads.extra_seeks(self, volume: Volume) -> Int {
  claim result == total_extra_seeks(volume.files(), @counts)

  var total = 0
  for file in 0..volume.file_count() {
    invariant total == total_extra_seeks(volume.files()[..file], @counts)

    total += @extra_seeks_of(volume, file)
  }

  total
}

pub type Problem = not_utf8 | bad_line | too_many(name: Text)

pub data Invalid { line: Int, problem: Problem }

pub Invalid is Shown {
  fn text(self) -> Text {
    message = match @problem {
      :not_utf8 => "this isn't UTF-8 text"
      :bad_line => "expected \"COUNT NAME\", with the count in digits"
      :too_many(name) => "{name} has more than {max_count.with_commas()} reads"
    }

    "line {@line}: {printf.replace_control_chars(message)}"
  }
}

// What the lines so far add up to, for each name.
pub type Tally { lines: Int = 0, totals: Map<Text, Count> = Map() }

pub fn Tally.new() -> Tally { Tally {} }

pub fn Tally.add_line(edit self, line: [u8]) fails Invalid {
  @lines += 1
  unmarked = if @lines == 1 { line.strip_prefix(byte_order_mark) else line } else { line }
  @add_words(unmarked) catch problem { fail Invalid { line: @lines, problem } }
}

fn Tally.add_words(edit self, line: [u8]) fails Problem {
  text = line.utf8() else fail :not_utf8
  var words = text.words()
  digits = words.next() else return
  if digits.starts_with("#") { return }
  name = words.next() else fail :bad_line
  if words.next() is not none or not digits.bytes.all(byte => byte.is_digit()) { fail :bad_line }

  edit total = @totals.get_or_insert(name, 0)
  count = digits.parse_digits_max(10, max_count - total) else fail :too_many(name)
  total += count
}

pub fn Tally.reads_of(self, volume: Volume) -> Reads {
  var counts = List<Count>(), unknown_names = @totals.size
  for file in 0..volume.file_count() {
    total = @totals.get(volume.name(file))
    counts.push(total else 0)
    unknown_names -= Int(total is not none)
  }

  Reads { counts, unknown_names }
}
