// The pieces of some files, numbered in reading order, one file after another. None carries
// straight on from the one before it in its file.
import ./numbers { Numbers }
import ./span { Span }

pub type Pieces {
  pub readonly starts: Numbers = Numbers(),
  pub readonly sizes: Numbers = Numbers(),
  file_bounds: Numbers = Numbers.zeros(1),  // each file's first piece, and the next file's
  open_end: Int = -1,                       // where the last piece ends, until its file is ended
}

// Has room for this many files and pieces, and grows if there are more.
pub fn Pieces.new(files: Int = 0, pieces: Int = 0) -> Pieces {
  var empty = Pieces {}
  empty.file_bounds.reserve(files)
  empty.starts.reserve(pieces)
  empty.sizes.reserve(pieces)
  empty
}

pub inline fn Pieces.count(self) -> Size { @starts.count() }

pub inline fn Pieces.file_count(self) -> Int { @file_bounds.count() - 1 }

// Returns the numbers of a file's pieces.
pub inline fn Pieces.of_file(self, file: Int) -> Span {
  Span { start: @file_bounds.get(file), end: @file_bounds.get(file + 1) }
}

pub inline fn Pieces.blocks(self, piece: Int) -> Span {
  start = @starts.get(piece)
  Span { start, end: start + @sizes.get(piece) }
}

pub fn Pieces.file_size(self, file: Int) -> Int {
  var size = 0
  for piece in @of_file(file).start..@of_file(file).end { size += @sizes.get(piece) }
  size
}

// Adds blocks to the end of the file that's being listed.
pub inline fn Pieces.add(edit self, blocks: Span) {
  if blocks.start == @open_end {
    last = @count() - 1
    @sizes.set(last, @sizes.get(last) + blocks.size())
  } else {
    @starts.push(blocks.start)
    @sizes.push(blocks.size())
  }

  @open_end = blocks.end
}

pub inline fn Pieces.end_file(edit self) {
  @file_bounds.push(@count())
  @open_end = -1
}

// Puts several lists of files together.
pub fn Pieces.joined(parts: [Frozen<Pieces>]) -> Pieces {
  var all = Pieces(parts.sum(part => part.file_count()), parts.sum(part => part.count()))
  for part in parts {
    for file in 0..part.file_count() { all.file_bounds.push(all.count() + part.of_file(file).end) }
    all.starts.extend(part.starts)
    all.sizes.extend(part.sizes)
  }

  all
}
