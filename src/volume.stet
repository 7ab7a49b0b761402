// A volume says where each file's blocks are, and which blocks are pinned. As text, it looks like:
//
//   blocks 32
//   file report 0-3 20 9-11
//   pin 20 30-31
import printf
import ./span { Span, append_span }

// The pieces are in reading order, and none carries straight on from the one before it.
pub data File { name: Text, pieces: List<Span> }

// Every span is on the disk, and no block is in two pieces. The pins are sorted, and don't touch.
pub type Volume {
  pub readonly block_count: Size,
  pub readonly files: List<File>,
  pub readonly pins: List<Span>,
}

pub type Problem =
  | not_utf8
  | no_block_count
  | unknown_line
  | no_name
  | repeated_name(Text)
  | bad_span(Text)
  | past_the_end(Text)
  | shared_block(block: Int, first: Text, second: Text)

pub Problem is Shown {
  fn text(self) -> Text {
    message = match self {
      :not_utf8 => "this isn't UTF-8 text"
      :no_block_count => "a volume has to begin with its size, as in \"blocks 1000\""
      :unknown_line => "expected \"file NAME BLOCKS...\" or \"pin BLOCKS...\""
      :no_name => "the file has no name"
      :repeated_name(name) => "there's already a file named {name}"
      :bad_span(word) => "{word} isn't a block such as 7, or a rising range such as 7-12"
      :past_the_end(word) => "{word} goes past the end of the disk"
      :shared_block(block, first, second) => "block {block} is in {first} and again in {second}"
    }

    printf.replace_control_chars(message)
  }
}

// A problem that isn't the fault of one line has no line number.
pub data Invalid { line: Int?, problem: Problem }

pub Invalid is Shown {
  fn text(self) -> Text {
    if @line is some(number) { "line {number}: {@problem}" } else { "{@problem}" }
  }
}

pub fn parse(input: [u8]) -> Volume fails Invalid {
  var reader = Reader {}, number = 0
  for line in input.split('\n') {
    number += 1
    reader.read_line(line) catch problem { fail Invalid { line: number, problem } }
  }

  block_count = reader.block_count else fail Invalid { line: none, problem: :no_block_count }
  Volume(block_count, take reader.files, take reader.pins) catch problem {
    fail Invalid { line: none, problem }
  }
}

// The spans have to be on the disk.
pub fn Volume.new(block_count: Size, take files: List<File>, take pins: List<Span>) -> Volume {
  check_no_block_is_shared(files)
  Volume { block_count, files, pins: merged(pins) }
}

// Writes the text that `parse` reads.
pub Volume is Shown {
  fn text(self) -> Text {
    var text = "blocks {@block_count}\n"
    for file in @files {
      text.add("file {file.name}")
      for piece in file.pieces { text.add(" {piece}") }
      text.push('\n')
    }

    for pin in @pins { text.add("pin {pin}\n") }
    text
  }
}

pub fn File.size(self) -> Int { @pieces.sum(piece => piece.size()) }

pub fn Volume.fragments(self) -> Int { @files.sum(file => file.pieces.size) }

// What the lines so far have said.
type Reader {
  block_count: Size? = none,
  files: List<File> = [],
  names: Set<Text> = Set(),
  pins: List<Span> = [],
}

fn Reader.read_line(edit self, line: [u8]) fails Problem {
  text = line.utf8() else fail :not_utf8
  var words = text.words()
  keyword = words.next() else return
  if keyword.starts_with("#") { return }

  block_count = @block_count else {
    ["blocks", digits] = text.words().list() else fail :no_block_count
    @block_count = parse_size(digits) else fail :no_block_count
    return
  }

  match keyword {
    "file" => {
      name = words.next() else fail :no_name
      if not @names.add(name) { fail :repeated_name(name) }
      var pieces = List<Span>()
      for word in copy words { append_span(edit pieces, parse_span(word, block_count)) }
      @files.push(File { name, pieces })
    }
    "pin" => for word in copy words { @pins.push(parse_span(word, block_count)) }
    else => fail :unknown_line
  }
}

fn parse_size(digits: Str) -> Size? { Size.of(try digits.parse_digits(10)) }

fn parse_span(word: Str, block_count: Size) -> Span fails Problem {
  claim if succeeds { 0 <= result.start < result.end <= block_count }

  (before, after) = word.cut('-')
  first = before.parse_digits(10) else fail :bad_span(word)
  last = (after else before).parse_digits(10) else fail :bad_span(word)
  if last < first { fail :bad_span(word) }
  if last >= block_count { fail :past_the_end(word) }
  Span { start: first, end: last + 1 }
}

fn check_no_block_is_shared(files: [File]) fails Problem {
  var owned = List<(Span, Int)>()
  for index, file in files {
    for piece in file.pieces { owned.push((piece, index)) }
  }

  owned.sort_by_int(((piece, _)) => piece.start)
  for i in 1..owned.size {
    (earlier, first) = owned[i - 1]
    (later, second) = owned[i]
    if later.start < earlier.end {
      fail :shared_block(later.start, files[first].name, files[second].name)
    }
  }
}

// Returns the same blocks as sorted spans that don't touch.
fn merged(take spans: List<Span>) -> List<Span> {
  spans.sort_by_int(span => span.start)
  var apart = List<Span>()
  for span in spans {
    if edit apart.last() is some(last) and span.start <= last.end {
      last.end = max(last.end, span.end)
    } else {
      apart.push(span)
    }
  }

  apart
}
