// The pieces of some files, numbered in reading order, one file after another. None carries
// straight on from the one before it in its file.
import ./fragments { blocks_in, fragments_after_span, fragments_in, same_blocks, total_fragments }
import ./numbers { Numbers }
import ./span { Span }

pub type Pieces {
  pub readonly starts: Numbers = Numbers(),
  pub readonly sizes: Numbers = Numbers(),
  file_bounds: Numbers = Numbers.zeros(1),  // each file's first piece, and the next file's
  open_end: Int = -1,                       // where the last piece ends, until its file is ended

  // The blocks of each file that has been ended, and of the one that's being listed.
  pub readonly files: ProofOnly<List<List<Int>>> = proof_only([]),
  pub readonly open: ProofOnly<List<Int>> = proof_only([]),
}
  claim @sizes.items.size == @starts.items.size and @bounds().size == @files.size + 1
  claim every piece, start in @starts.items {
    0 <= start < start + @sizes.items[piece] <= Int.max_value()
  }
  claim are_bounds(@bounds(), @starts.items.size)

  // A file's pieces have its blocks, and it has as many pieces as fragments.
  claim every file, blocks in @files {
    has_blocks(@starts.items, @sizes.items, @bounds()[file], @bounds()[file + 1], blocks)
  }
  claim has_blocks(@starts.items, @sizes.items, @bounds()[@files.size], @starts.items.size, @open)
  claim total_fragments(@files) == @bounds()[@files.size]
  claim @open_end == if @open.is_empty() { -1 } else { @open[@open.size - 1] + 1 }

pub spec fn Pieces.bounds(self) -> [Int] { @file_bounds.items }

// Each file's blocks, if the pieces began at `starts`.
pub spec fn Pieces.files_at(self, starts: [Int]) -> List<List<Int>> {
  range_list(0, @files.size).map(file => {
    blocks_in(starts, @sizes.items, @bounds()[file], @bounds()[file + 1])
  })
}

pub spec fn Pieces.is_in(self, piece: Int, block: Int) -> Bool {
  0 <= piece < @starts.items.size
    and @starts.items[piece] <= block < @starts.items[piece] + @sizes.items[piece]
}

pub spec fn Pieces.has_block(self, block: Int) -> Bool {
  any piece in 0..@starts.items.size { @is_in(piece, block) }
}

pub spec fn Pieces.overlap(self, one: Int, other: Int) -> Bool {
  require 0 <= one < @starts.items.size, 0 <= other < @starts.items.size

  @is_in(one, @starts.items[other]) or @is_in(other, @starts.items[one])
}

pub spec fn Pieces.are_apart(self) -> Bool {
  every later in 0..@starts.items.size {
    every earlier in 0..later { not @overlap(earlier, later) }
  }
}

spec fn are_bounds(bounds: [Int], count: Int) -> Bool {
  bounds.size > 0 and bounds[0] == 0 and every later in 0..bounds.size {
    0 <= bounds[later] <= count and every earlier in 0..later { bounds[earlier] <= bounds[later] }
  }
}

spec fn has_blocks(starts: [Int], sizes: [Int], first: Int, end: Int, blocks: [Int]) -> Bool {
  blocks == blocks_in(starts, sizes, first, end) and fragments_in(blocks) == end - first
}

// Has room for this many files and pieces, and grows if there are more.
pub fn Pieces.new(files: Int = 0, pieces: Int = 0) -> Pieces {
  claim result.files == [] and result.open == []

  var empty = Pieces {}
  empty.file_bounds.reserve(files)
  empty.starts.reserve(pieces)
  empty.sizes.reserve(pieces)
  empty
}

pub inline fn Pieces.count(self) -> Size { @starts.count() }

pub inline fn Pieces.file_count(self) -> Int { @file_bounds.count() - 1 }

// Returns the numbers of a file's pieces.
pub inline fn Pieces.of_file(self, file: Int) -> Span {
  claim 0 <= file < @files.size
  claim result.start == @bounds()[file] and result.end == @bounds()[file + 1]

  Span { start: @file_bounds.get(file), end: @file_bounds.get(file + 1) }
}

// Returns the file that has this piece.
pub fn Pieces.file_of(self, piece: Int) -> Int {
  require 0 <= piece < @file_bounds.get(@file_count())
  claim 0 <= result < @files.size and @bounds()[result] <= piece < @bounds()[result + 1]

  var file = 0, count = @file_count()
  while count > 1 {
    invariant @bounds()[file] <= piece < @bounds()[file + count]

    half = count / 2
    file = if @file_bounds.get(file + half) <= piece { file + half } else { file }
    count -= half
  }

  file
}

pub inline fn Pieces.blocks(self, piece: Int) -> Span {
  start = @starts.get(piece)
  Span { start, end: start + @sizes.get(piece) }
}

pub fn Pieces.file_size(self, file: Int) -> Int {
  claim 0 <= file < @files.size and result == @files[file].size

  numbers = @of_file(file)
  var size = 0
  for piece in numbers.start..numbers.end {
    invariant size == blocks_in(@starts.items, @sizes.items, numbers.start, piece).size

    size += @sizes.get(piece)
  }

  size
}

// Adds blocks to the end of the file that's being listed.
pub inline fn Pieces.add(edit self, blocks: Span) {
  require 0 <= blocks.start < blocks.end
  claim @files == old @files and @open == old @open + range_list(blocks.start, blocks.end)

  spec (starts, sizes, bounds) = (@starts.items, @sizes.items, @bounds())
  if blocks.start == @open_end {
    last = @count() - 1
    @sizes.set(last, @sizes.get(last) + blocks.size())
  } else {
    @starts.push(blocks.start)
    @sizes.push(blocks.size())
  }

  proof fragments_after_span(@open, blocks.start, blocks.end)
  @open_end = blocks.end
  @open = proof_only(@open + range_list(blocks.start, blocks.end))
  proof same_blocks(
    starts,
    sizes,
    bounds[@files.size],
    @starts.items.size - 1,
    @starts.items,
    @sizes.items,
    0,
  )

  // The files that have been ended keep their pieces.
  prove every file in 0..@files.size {
    has_blocks(@starts.items, @sizes.items, bounds[file], bounds[file + 1], @files[file])
  } by {
    same_blocks(starts, sizes, bounds[file], bounds[file + 1], @starts.items, @sizes.items, 0)
  }
}

pub inline fn Pieces.end_file(edit self) {
  claim @files == old @files + [old @open] and @open == []

  @file_bounds.push(@starts.count())
  @open_end = -1
  (@files, @open) = (proof_only(@files + [@open]), proof_only([]))
}

// Puts several lists of files together.
pub fn Pieces.joined(parts: [Frozen<Pieces>]) -> Pieces {
  claim result.files == parts.flat_map(part => part.files) and result.open == []

  var all = Pieces(parts.sum(part => part.file_count()), parts.sum(part => part.count()))
  for index, part in parts {
    invariant all.files == parts[..index].flat_map(earlier => earlier.files) and all.open == []

    all.extend(part)
  }

  all
}

fn Pieces.extend(edit self, more: Pieces) {
  require more.open_end == -1
  proved require @open == []
  claim @files == old @files + more.files and @open == []

  spec (starts, sizes, bounds, files) = (@starts.items, @sizes.items, @bounds(), @files)
  count = @count()
  for file in 0..more.file_count() {
    invariant @file_bounds.items.size == bounds.size + file
    invariant every at, bound in @file_bounds.items {
      bound == if at < bounds.size { bounds[at] } else { count + more.bounds()[at - files.size] }
    }

    @file_bounds.push(count + more.of_file(file).end)
  }

  @starts.extend(more.starts)
  @sizes.extend(more.sizes)
  @files = proof_only(@files + more.files)
  spec all = @file_bounds.items
  prove every file in 0..@files.size {
    has_blocks(@starts.items, @sizes.items, all[file], all[file + 1], @files[file])
  } by {
    if file < files.size {
      same_blocks(starts, sizes, all[file], all[file + 1], @starts.items, @sizes.items, 0)
    } else {
      (first, end) = (more.bounds()[file - files.size], more.bounds()[file - files.size + 1])
      same_blocks(
        more.starts.items, more.sizes.items, first, end, @starts.items, @sizes.items, count,
      )
    }
  }
}
