// A volume says where each file's blocks are, and which blocks are pinned. As text, it looks like:
//
//   begin
//   blocks 32
//   file report 0-3 20 9-11
//   pin 20 30-31
//   end
part reading, writing

import parallel
import printf
import sorted/numbers as vector_sorts { sort_u64s }
import ./bits { Bits }
import ./buffer { Buffer, pieces_text }
import ./digits { short_number, span_text }
import ./fragments { fragments_in, total_fragments }
import ./numbers { Numbers }
import ./padded { Padded, padded_list }
import ./pieces { Pieces }
import ./span { Span }

// The pieces are in reading order.
pub data File { name: Text, pieces: List<Span> }

// Every span is on the disk, and no block is in two pieces. The pins are sorted, and don't touch.
pub type Volume {
  pub readonly block_count: Size,
  pub readonly pieces: Frozen<Pieces>,
  pub readonly pins: List<Span>,
  names: Frozen<Names>,
  known_used: Frozen<Bits>? = none,
}
  claim @pieces.open == []

// The files' names, end to end.
type Names { bytes: List<u8> = [], bounds: Numbers = Numbers.zeros(1) }

fn Names.add(edit self, name: [u8]) {
  @bytes.extend(name)
  @bounds.push(@bytes.size)
}

fn Names.get(self, file: Int) -> [u8] { @bytes[@bounds.get(file)..@bounds.get(file + 1)] }

pub type Problem =
  | not_utf8
  | no_block_count
  | unknown_line
  | misplaced_begin
  | end_without_begin
  | after_end
  | cut_short
  | no_name
  | repeated_name(Text)
  | bad_span(Text)
  | past_the_end(Text)
  | shared_block(block: Int, first: Text, second: Text)

pub Problem is Shown {
  fn text(self) -> Text {
    message = match self {
      :not_utf8 => "this isn't UTF-8 text"
      :no_block_count => "a volume has to begin with its size, as in \"blocks 1000\""
      :unknown_line => "expected \"file NAME BLOCKS...\" or \"pin BLOCKS...\""
      :misplaced_begin => "\"begin\" can only come once, before \"blocks\""
      :end_without_begin => "there's no \"begin\" for this \"end\""
      :after_end => "only comments can follow \"end\""
      :cut_short => "the volume is cut short: it has \"begin\" but no \"end\""
      :no_name => "the file has no name"
      :repeated_name(name) => "there's already a file named {name}"
      :bad_span(word) => "{word} isn't a block such as 7, or a rising range such as 7-12"
      :past_the_end(word) => "{word} goes past the end of the disk"
      :shared_block(block, first, second) => "block {block} is in {first} and again in {second}"
    }

    printf.replace_control_chars(message)
  }
}

// A problem that isn't the fault of one line has no line number.
pub data Invalid { line: Int?, problem: Problem }

pub Invalid is Shown {
  fn text(self) -> Text {
    if @line is some(number) { "line {number}: {@problem}" } else { "{@problem}" }
  }
}

// The spans have to be on the disk.
pub fn Volume.new(block_count: Size, files: [File], take pins: List<Span>) -> Volume {
  var names = Names {}, pieces = Pieces()
  for file in files {
    names.add(file.name)
    for piece in file.pieces { pieces.add(piece) }
    pieces.end_file()
  }

  all = Frozen.of(pieces)
  checked(block_count, all, merged(pins), Frozen.of(names), used_blocks(block_count, [all]))
}

// Returns the same files in other places, which have to be on the disk.
pub fn Volume.rearranged(self, parts: [Frozen<Pieces>]) -> Volume {
  require parts.sum(part => part.file_count()) == @file_count()
  claim if succeeds {
    result.files() == parts.flat_map(part => part.files) and result.is_like(self)
  }

  (used, pieces) =
    parallel.both_complete(() => used_blocks(@block_count, parts), () => Pieces.joined(parts))

  checked(@block_count, Frozen.of(pieces), @pins, @names, used)
}

pub fn Volume.file_count(self) -> Int { @pieces.file_count() }

// Each file's blocks, in reading order.
pub spec fn Volume.files(self) -> List<List<Int>> { @pieces.files }

// The two have the same size, pins and names, so they can only differ in their files' blocks.
pub spec fn Volume.is_like(self, other: Volume) -> Bool {
  @block_count == other.block_count and @pins == other.pins and identical(@names, other.names)
}

pub spec fn Volume.is_pinned(self, block: Int) -> Bool {
  any pin in @pins { pin.has(block) }
}

pub fn Volume.fragments(self) -> Int {
  claim result == total_fragments(@files())

  @pieces.count()
}

pub fn Volume.fragments_of(self, file: Int) -> Int {
  claim 0 <= file < @files().size and result == fragments_in(@files()[file])

  @pieces.of_file(file).size()
}

pub fn Volume.name(self, file: Int) -> Text { @names.get(file).utf8_lossy() }

pub fn Volume.file_named(self, name: [u8]) -> Int? {
  claim if result is some(file) {
    @has_name(file, name)
  } else {
    every file in 0..@file_count() { not @has_name(file, name) }
  }

  for file in 0..@file_count() {
    if @names.get(file) == name { return file }
  }

  none
}

pub spec fn Volume.has_name(self, file: Int, name: [u8]) -> Bool { @names.get(file) == name }

// Returns the blocks that the pieces have, if that quickly shows that no two share one. It's no
// quicker than sorting if the pieces are few for the disk's size.
fn used_blocks(block_count: Size, parts: [Frozen<Pieces>]) -> Bits? {
  if block_count / 512 > parts.sum(part => part.count()) { return none }
  (used, size) = covered(block_count, parts)
  if size == used.count() { used } else { none }
}

// Returns the blocks that are in an odd number of pieces, and the total size of the pieces.
fn covered(block_count: Size, parts: [Frozen<Pieces>]) -> (Bits, i128) {
  half = parts.size / 2
  var ((edges, size), (more, more_size)) = parallel.both_complete(
    () => edges_of(block_count, parts[half..]),
    () => edges_of(if half == 0 { 0 } else { block_count }, parts[..half]),
  )

  edges.flip_all(more)
  edges.fill_between_edges()
  (edges, size + more_size)
}

simd fn edges_of(block_count: Size, parts: [Frozen<Pieces>]) -> (Bits, i128) {
  var edges = Bits(block_count), size: i128 = 0
  for part in parts {
    for piece in 0..part.count() {
      blocks = part.blocks(piece)
      edges.flip(blocks.start)
      edges.flip(blocks.end)
      size += blocks.size()
    }
  }

  (edges, size)
}

// Returns the blocks that files have.
pub fn Volume.used(self) -> Frozen<Bits> {
  @known_used else Frozen.of(covered(@block_count, [@pieces]).0)
}

fn checked(
  block_count: Size,
  pieces: Frozen<Pieces>,
  take pins: List<Span>,
  names: Frozen<Names>,
  take used: Bits?,
) -> Volume fails Problem {
  proved require pieces.open == []
  claim if succeeds {
    result.block_count == block_count
      and identical(result.pieces, pieces)
      and result.pins == pins
      and identical(result.names, names)
  }

  var volume = Volume { block_count, pieces, pins, names }
  if take used is some(apart) {
    volume.known_used = Frozen.of(apart)
    return volume
  }

  var owned = List<(Span, Int)>()
  for file in 0..pieces.file_count() {
    numbers = pieces.of_file(file)
    for piece in numbers.start..numbers.end { owned.push((pieces.blocks(piece), file)) }
  }

  owned.sort_by_int(((piece, _)) => piece.start)
  for i in 1..owned.size {
    (earlier, first) = owned[i - 1]
    (later, second) = owned[i]
    if later.start < earlier.end {
      fail :shared_block(later.start, volume.name(first), volume.name(second))
    }
  }

  volume
}

// Returns the same blocks as sorted spans that don't touch.
fn merged(take spans: List<Span>) -> List<Span> {
  spans.sort_by_int(span => span.start)
  var apart = List<Span>()
  for span in spans {
    if edit apart.last() is some(last) and span.start <= last.end {
      last.end = max(last.end, span.end)
    } else {
      apart.push(span)
    }
  }

  apart
}
