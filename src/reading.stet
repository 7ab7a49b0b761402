// Reads a volume's text, as it arrives. After the line with its size, it's cut into sections of
// whole lines, which are read on all cores.
part of volume

pub const byte_order_mark = "\u{feff}"

// Which of the lines `begin` and `end` have been read. A volume has both or neither.
type Stage = unmarked | begun | ended

pub type Parser {
  section_size: Size,  // roughly, in bytes
  stage: Stage = :unmarked,
  block_count: Size? = none,
  lines_before: Int = 0,  // before the first section
  sections: List<Section> = [],
  invalid: Invalid? = none,  // what's wrong with the lines before the first section
}

pub fn Parser.new(section_size: Size = 1 << 16) -> Parser { Parser { section_size } }

pub fn parse(input: [u8]) -> Volume fails Invalid {
  var parser = Parser()
  parser.add(input)
  parser.finish()
}

// Reads whole lines. Only the volume's last one may lack its newline.
pub fn Parser.add(edit self, input: [u8]) {
  if @has_bad_line() { return }
  var start = 0
  if @lines_before == 0 and input.starts_with(byte_order_mark) { start = byte_order_mark.size }
  while @block_count is none and start < input.size {
    @lines_before += 1
    @read_heading(input[start..line_end(input, start)]) catch problem {
      @invalid = Invalid { line: @lines_before, problem }
      return
    }

    start = next_line(input, start)
  }

  block_count = @block_count else return
  var stretches = List<[u8]>()
  while start < input.size {
    end = next_line(input, min(start + @section_size, input.size))
    stretches.push(input[start..end])
    start = end
  }

  stage = @stage
  sections = parallel.map(stretches, stretch => read_section(stretch, block_count, stage))
  for index, section in take sections {
    if @has_bad_line() { return }

    // A section that turns out to follow `end` is read again, since it may only have comments.
    kept = if @stage == stage {
      section
    } else {
      read_section(stretches[index], block_count, @stage)
    }

    @stage = kept.stage
    @sections.push(kept)
  }
}

// If so, the lines after it are ignored.
pub fn Parser.has_bad_line(self) -> Bool {
  @invalid is not none or @sections.last()?.problem is not none
}

pub fn Parser.finish(take self) -> Volume fails Invalid {
  if @invalid is some(invalid) { fail invalid }
  block_count = @block_count else fail Invalid {
    line: none,
    problem: if @stage is :begun { :cut_short } else { :no_block_count },
  }

  parts = @sections.map(section => section.pieces)
  ((pieces, pins), (used, (names, repeat))) = parallel.both_complete(
    () => (Pieces.joined(parts), merged(@sections.flat_map(section => section.pins))),
    () => parallel.both_complete(
      () => used_blocks(block_count, parts),
      () => (all_names(@sections), repeated_name(@sections, @lines_before)),
    ),
  )

  // A section's names end at its problem, so a repeated one comes before that.
  if repeat is some(invalid) { fail invalid }
  if @sections.last()?.problem is some(problem) {
    fail Invalid { line: @lines_before + @sections.sum(section => section.lines), problem }
  }

  if @stage is :begun { fail Invalid { line: none, problem: :cut_short } }
  checked(block_count, Frozen.of(pieces), pins, Frozen.of(names), used) catch problem {
    fail Invalid { line: none, problem }
  }
}

// A volume begins with a keyword, and a file of reads with digits.
pub type Opening = keyword | digits | other

// Says what kind of word a text begins with, after any comments. `next` returns some more of it.
// The text may be anything, so this never holds a whole line.
pub fn opening_of<E>(next: fn() -> List<u8>? fails E) -> Opening {
  var word = List<u8>(), position = 0, is_in_comment = false
  while next() is some(chunk) {
    for byte in chunk {
      position += 1
      if is_in_comment {
        is_in_comment = byte != '\n'
      } else if word.is_empty() and (byte == '#' or byte.is_space()) {
        is_in_comment = byte == '#'
      } else if byte.is_space() {
        return kind_of(word)
      } else if word.size < "blocks".size {
        word.push(byte)
        if position == byte_order_mark.size and word == byte_order_mark.bytes { word.clear() }
      } else if not byte.is_digit() or kind_of(word) != :digits {
        return :other
      }
    }
  }

  kind_of(word)
}

fn kind_of(word: [u8]) -> Opening {
  if word == "begin".bytes or word == "blocks".bytes { return :keyword }
  if not word.is_empty() and word.all(byte => byte.is_digit()) { :digits } else { :other }
}

fn line_end(input: [u8], at: Int) -> Int { at + input[at..].find_or_end('\n') }

fn next_line(input: [u8], at: Int) -> Int { min(line_end(input, at) + 1, input.size) }

// Reads one of the lines as far as the volume's size.
fn Parser.read_heading(edit self, line: [u8]) fails Problem {
  text = line.utf8() else fail :not_utf8
  keyword = text.words().first() else return
  if keyword.starts_with("#") { return }

  if text.trim() == "begin" {
    if @stage is :begun { fail :misplaced_begin }
    @stage = :begun
  } else {
    size = parse_size_line(text) else fail :no_block_count
    @block_count = size
  }
}

fn parse_size_line(text: Str) -> Size? {
  ["blocks", digits] = text.words().list() else return none
  Size.of(try digits.parse_digits(10))
}

// In bytes, on a large disk. It's only a guess at how much room to make.
const usual_span_size = 14

// What a section's lines say, as far as its first problem.
type Section {
  lines: Int = 0,
  stage: Stage,  // after the last of the lines
  names: Names = Names {},
  name_lines: Numbers = Numbers(),  // counting from 1 in the section
  name_hashes: List<u64> = [],
  pieces: Frozen<Pieces>,
  pins: List<Span> = [],
  problem: Problem? = none,  // in the last of the lines
}

simd fn read_section(input: [u8], block_count: Size, stage: Stage) -> Section {
  var section = Section { stage, pieces: Frozen.of(Pieces()) }, at = 0
  var pieces = Pieces(pieces: input.size / usual_span_size)
  is_utf8 = input.utf8() is not none
  while at < input.size {
    end = line_end(input, at)
    section.lines += 1
    if not is_utf8 and input[at..end].utf8() is none {
      section.problem = :not_utf8
      break
    }

    section.read_line(edit pieces, input, Span { start: at, end }, block_count) catch problem {
      section.problem = problem
      pieces.end_file()  // The line may have stopped partway through one.
      break
    }

    at = end + 1
  }

  section.pieces = Frozen.of(pieces)
  section
}

inline fn Section.read_line(
  edit self,
  edit pieces: Pieces,
  input: [u8],
  line: Span,
  block_count: Size,
) fails Problem {
  keyword = first_word(input, line)
  rest = Span { start: keyword.end, end: line.end }
  if keyword.size() == 0 or input[keyword.start] == '#' { return }
  if @stage is :ended { fail :after_end }

  if input[keyword.start..keyword.end] == "file".bytes {
    name = first_word(input, rest)
    if name.size() == 0 { fail :no_name }
    @names.add(input[name.start..name.end])
    @name_lines.push(@lines)
    @name_hashes.push(hash_of(input[name.start..name.end]))
    each_span(input, Span { ..rest, start: name.end }, block_count, span => pieces.add(span))
    pieces.end_file()
  } else if input[keyword.start..keyword.end] == "pin".bytes {
    each_span(input, rest, block_count, span => @pins.push(span))
  } else if input[line.start..line.end].trim() == "end".bytes {
    if @stage is :unmarked { fail :end_without_begin }
    @stage = :ended
  } else if input[line.start..line.end].trim() == "begin".bytes {
    fail :misplaced_begin
  } else {
    fail :unknown_line
  }
}

// Returns where the first word in a stretch of the input is, which is empty if there's none.
inline fn first_word(input: [u8], stretch: Span) -> Span {
  var start = stretch.start
  while start < stretch.end and input[start].is_space() { start += 1 }
  var end = start
  while end < stretch.end and not input[end].is_space() { end += 1 }
  Span { start, end }
}

// The stretch is the rest of a line, after a word.
inline fn each_span(input: [u8], stretch: Span, block_count: Size, add: fn(Span)) fails Problem {
  var at = stretch.start
  while at < stretch.end {
    if short_span(input, at + 1, block_count) is some((span, end)) {
      add(span)
      at = end
    } else {
      word = first_word(input, Span { ..stretch, start: at })
      if word.size() > 0 { add(parse_span(input[word.start..word.end], block_count)) }
      at = word.end
    }
  }
}

// Reads the usual kind of span, and says where it ends. The rest are left to `parse_span`.
inline fn short_span(input: [u8], at: Int, block_count: Size) -> (Span, Int)? {
  if at > input.size - 16 { return none }
  (first, first_digits) = short_number(input, at)

  // A single block is read twice, which is quicker than a branch that can't be predicted.
  last_at = at + (first_digits + 1) * Int(input[at + first_digits] == '-')
  (last, last_digits) = short_number(input, last_at)
  end = last_at + last_digits
  is_valid = (first_digits > 0) & (last_digits > 0) & (first <= last) & (last < block_count)
  if is_valid & ends_word[input[end]] { (Span { start: first, end: last + 1 }, end) } else { none }
}

const ends_word: List<Bool> = List.filled_by(256, byte => u8(byte).is_space())

fn parse_span(word: [u8], block_count: Size) -> Span fails Problem {
  claim if succeeds { 0 <= result.start < result.end <= block_count }

  (before, after) = word.cut('-')
  first = before.parse_digits(10) else fail :bad_span(word.utf8_lossy())
  last = (after else before).parse_digits(10) else fail :bad_span(word.utf8_lossy())
  if last < first { fail :bad_span(word.utf8_lossy()) }
  if last >= block_count { fail :past_the_end(word.utf8_lossy()) }
  Span { start: first, end: last + 1 }
}

fn all_names(sections: [Section]) -> Names {
  var names = Names {}
  names.bytes.reserve_exact(sections.sum(section => section.names.bytes.size))
  names.bounds.reserve(sections.sum(section => section.name_lines.count()))
  for section in sections {
    for file in 1..section.names.bounds.count() {
      names.bounds.push(names.bytes.size + section.names.bounds.get(file))
    }

    names.bytes.extend(section.names.bytes)
  }

  names
}

// Names that differ may have the same hash, which only costs time.
inline fn hash_of(name: [u8]) -> u64 {
  var hash = u64(name.size)
  for chunk in name.chunks(8) {
    hash = (hash.rotate_left(29) ^ chunk.load_le64_padded()) *% 0x9e37_79b9_7f4a_7c15
  }

  hash
}

fn repeated_name(sections: [Section], lines_before: Int) -> Invalid? {
  var hashes = sections.flat_map(section => section.name_hashes)
  sort_u64s(edit hashes)
  count = hashes.size
  hashes.dedup()
  if hashes.size == count { return none }

  var seen = Set<[u8]>(), line = lines_before
  for section in sections {
    for file in 0..section.name_lines.count() {
      name = section.names.get(file)
      if seen.add(name) { continue }
      problem = Problem.repeated_name(name.utf8_lossy())
      return Invalid { line: line + section.name_lines.get(file), problem }
    }

    line += section.lines
  }

  none
}
