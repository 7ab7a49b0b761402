// A plain reader and writer of volumes, which the real ones have to match.
import ./span { Span }
import ./volume { File, Invalid, Problem }

// Returns the text that the volume is saved as, or else what's wrong with it.
pub fn plain_rewritten(input: [u8]) -> Text {
  var reader = Reader {}, number = 0
  for line in (input.strip_prefix("\u{feff}") else input).split('\n') {
    number += 1
    reader.read_line(line) catch problem { return "{Invalid { line: number, problem }}" }
  }

  if reader.has_begin and not reader.has_end { return "{Problem.cut_short}" }
  block_count = reader.block_count else return "{Problem.no_block_count}"
  check_no_block_is_shared(reader.files) catch problem { return "{problem}" }
  var text = "begin\nblocks {block_count}\n"
  for file in reader.files {
    text.add("file {file.name}")
    for piece in file.pieces { text.add(" {piece}") }
    text.push('\n')
  }

  for pin in merged(reader.pins) { text.add("pin {pin}\n") }
  text + "end\n"
}

// What the lines so far have said.
type Reader {
  has_begin: Bool = false,
  has_end: Bool = false,
  block_count: Size? = none,
  files: List<File> = [],
  names: Set<Text> = Set(),
  pins: List<Span> = [],
}

fn Reader.read_line(edit self, line: [u8]) fails Problem {
  text = line.utf8() else fail :not_utf8
  var words = text.words()
  keyword = words.next() else return
  if keyword.starts_with("#") { return }
  if @has_end { fail :after_end }

  is_alone = text.words().count() == 1
  if keyword == "begin" and is_alone {
    if @has_begin or @block_count is not none { fail :misplaced_begin }
    @has_begin = true
    return
  }

  block_count = @block_count else {
    ["blocks", digits] = text.words().list() else fail :no_block_count
    @block_count = parse_size(digits) else fail :no_block_count
    return
  }

  match keyword {
    "file" => {
      name = words.next() else fail :no_name
      if not @names.add(name) { fail :repeated_name(name) }
      var pieces = List<Span>()
      for word in copy words { append_span(edit pieces, parse_span(word, block_count)) }
      @files.push(File { name, pieces })
    }
    "pin" => for word in copy words { @pins.push(parse_span(word, block_count)) }
    "end" if is_alone => {
      if not @has_begin { fail :end_without_begin }
      @has_end = true
    }
    else => fail :unknown_line
  }
}

fn parse_size(digits: Str) -> Size? { Size.of(try digits.parse_digits(10)) }

fn parse_span(word: Str, block_count: Size) -> Span fails Problem {
  (before, after) = word.cut('-')
  first = before.parse_digits(10) else fail :bad_span(word)
  last = (after else before).parse_digits(10) else fail :bad_span(word)
  if last < first { fail :bad_span(word) }
  if last >= block_count { fail :past_the_end(word) }
  Span { start: first, end: last + 1 }
}

fn check_no_block_is_shared(files: [File]) fails Problem {
  var owned = List<(Span, Int)>()
  for index, file in files {
    for piece in file.pieces { owned.push((piece, index)) }
  }

  owned.sort_by_int(((piece, _)) => piece.start)
  for i in 1..owned.size {
    (earlier, first) = owned[i - 1]
    (later, second) = owned[i]
    if later.start < earlier.end {
      fail :shared_block(later.start, files[first].name, files[second].name)
    }
  }
}

// Returns the same blocks as sorted spans that don't touch.
fn merged(take spans: List<Span>) -> List<Span> {
  spans.sort_by_int(span => span.start)
  var apart = List<Span>()
  for span in spans {
    if edit apart.last() is some(last) and span.start <= last.end {
      last.end = max(last.end, span.end)
    } else {
      apart.push(span)
    }
  }

  apart
}

// Adds a span to a list, or makes the last one longer if the new one carries straight on from it.
fn append_span(edit spans: List<Span>, span: Span) {
  if edit spans.last() is some(last) and last.end == span.start {
    last.end = span.end
  } else {
    spans.push(span)
  }
}
