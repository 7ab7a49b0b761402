// Reads a volume's text. After the line with its size, it's cut into sections of whole lines, which
// are read on all cores.
part of volume

// `section_size` is roughly how many bytes each section has.
pub fn parse(input: [u8], section_size: Size = 1 << 18) -> Volume fails Invalid {
  (block_count, first) = read_block_count(input)
  var stretches = List<Span>(), start = first
  while start < input.size {
    end = next_line(input, min(start + section_size, input.size))
    stretches.push(Span { start, end })
    start = end
  }

  var sections = parallel.map(stretches, stretch => read_section(input, stretch, block_count))
  if sections.find_where(section => section.mistake is not none) is some(index) {
    sections.truncate(index + 1)
  }

  var parts = List<Pieces>(), pins = List<Span>()
  for edit section in sections {
    parts.push(replace(edit section.pieces, Pieces()))
    pins.append(section.pins.take())
  }

  ((names, repeat), (pieces, apart_pins)) = parallel.both_complete(
    () => (all_names(input, sections), repeated_name(input, sections)),
    () => (Pieces.joined(parts.take()), merged(pins.take())),
  )

  // A section's names end at its mistake, so a repeated one comes before that.
  if repeat is some(mistake) { fail mistake.invalid(input) }
  if sections.last()?.mistake is some(mistake) { fail mistake.invalid(input) }

  volume = Volume {
    block_count,
    pieces: Frozen.of(pieces),
    pins: apart_pins,
    names: Frozen.of(names),
  }

  volume.check_no_block_is_shared() catch problem { fail Invalid { line: none, problem } }
  volume
}

// A problem in the line that has the byte `at`.
type Mistake { at: Int, problem: Problem }

fn Mistake.invalid(self, input: [u8]) -> Invalid {
  Invalid { line: input[..@at].count(byte => byte == '\n') + 1, problem: @problem }
}

fn line_end(input: [u8], at: Int) -> Int { at + input[at..].find_or_end('\n') }

fn next_line(input: [u8], at: Int) -> Int { min(line_end(input, at) + 1, input.size) }

// Returns the size, and where the line after it begins.
fn read_block_count(input: [u8]) -> (Size, Int) fails Invalid {
  var at = 0, line = 1
  while at < input.size {
    text = input[at..line_end(input, at)].utf8() else fail Invalid { line, problem: :not_utf8 }
    at = next_line(input, at)
    if text.words().first() is some(keyword) and not keyword.starts_with("#") {
      return (parse_size_line(text) else fail Invalid { line, problem: :no_block_count }, at)
    }

    line += 1
  }

  fail Invalid { line: none, problem: :no_block_count }
}

fn parse_size_line(text: Str) -> Size? {
  ["blocks", digits] = text.words().list() else return none
  Size.of(try digits.parse_digits(10))
}

// What a section's lines say, as far as its first mistake.
type Section {
  names: List<Span> = [],  // where they are in the input
  pieces: Pieces,
  pins: List<Span> = [],
  mistake: Mistake? = none,
}

fn read_section(input: [u8], stretch: Span, block_count: Size) -> Section {
  var section = Section { pieces: Pieces() }, at = stretch.start
  is_utf8 = input[stretch.start..stretch.end].utf8() is not none
  while at < stretch.end {
    end = line_end(input, at)
    if not is_utf8 and input[at..end].utf8() is none {
      section.mistake = Mistake { at, problem: :not_utf8 }
      break
    }

    section.read_line(input, Span { start: at, end }, block_count) catch problem {
      section.mistake = Mistake { at, problem }
      break
    }

    at = end + 1
  }

  section
}

fn Section.read_line(edit self, input: [u8], line: Span, block_count: Size) fails Problem {
  keyword = first_word(input, line)
  rest = Span { start: keyword.end, end: line.end }
  if keyword.size() == 0 or input[keyword.start] == '#' { return }

  if input[keyword.start..keyword.end] == "file".bytes {
    name = first_word(input, rest)
    if name.size() == 0 { fail :no_name }
    @names.push(name)
    each_span(input, Span { ..rest, start: name.end }, block_count, span => @pieces.add(span))
    @pieces.end_file()
  } else if input[keyword.start..keyword.end] == "pin".bytes {
    each_span(input, rest, block_count, span => @pins.push(span))
  } else {
    fail :unknown_line
  }
}

// Returns where the first word in a stretch of the input is, which is empty if there's none.
inline fn first_word(input: [u8], stretch: Span) -> Span {
  var start = stretch.start
  while start < stretch.end and input[start].is_space() { start += 1 }
  var end = start
  while end < stretch.end and not input[end].is_space() { end += 1 }
  Span { start, end }
}

// The stretch is the rest of a line, after a word.
inline fn each_span(input: [u8], stretch: Span, block_count: Size, add: fn(Span)) fails Problem {
  var at = stretch.start
  while at < stretch.end {
    if short_span(input, at + 1, block_count) is some((span, end)) {
      add(span)
      at = end
    } else {
      word = first_word(input, Span { ..stretch, start: at })
      if word.size() > 0 { add(parse_span(input[word.start..word.end], block_count)) }
      at = word.end
    }
  }
}

// Reads the usual kind of span, and says where it ends. The rest are left to `parse_span`.
inline fn short_span(input: [u8], at: Int, block_count: Size) -> (Span, Int)? {
  if at > input.size - 16 { return none }
  (first, first_digits) = short_number(input, at)

  // A single block is read twice, which is quicker than a branch that can't be predicted.
  last_at = at + (first_digits + 1) * Int(input[at + first_digits] == '-')
  (last, last_digits) = short_number(input, last_at)
  end = last_at + last_digits
  is_valid = (first_digits > 0) & (last_digits > 0) & (first <= last) & (last < block_count)
  if is_valid & ends_word[input[end]] { (Span { start: first, end: last + 1 }, end) } else { none }
}

const ends_word: List<Bool> = List.filled_by(256, byte => u8(byte).is_space())

fn parse_span(word: [u8], block_count: Size) -> Span fails Problem {
  claim if succeeds { 0 <= result.start < result.end <= block_count }

  (before, after) = word.cut('-')
  first = before.parse_digits(10) else fail :bad_span(word.utf8_lossy())
  last = (after else before).parse_digits(10) else fail :bad_span(word.utf8_lossy())
  if last < first { fail :bad_span(word.utf8_lossy()) }
  if last >= block_count { fail :past_the_end(word.utf8_lossy()) }
  Span { start: first, end: last + 1 }
}

fn all_names(input: [u8], sections: [Section]) -> Names {
  var names = Names {}
  for section in sections {
    for name in section.names { names.add(input[name.start..name.end]) }
  }

  names
}

fn repeated_name(input: [u8], sections: [Section]) -> Mistake? {
  var seen = Set<[u8]>()
  seen.reserve(sections.sum(section => section.names.size))
  for section in sections {
    for name in section.names {
      word = input[name.start..name.end]
      if not seen.add(word) {
        return Mistake { at: name.start, problem: :repeated_name(word.utf8_lossy()) }
      }
    }
  }

  none
}
