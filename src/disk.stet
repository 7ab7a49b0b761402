// The simulated disk, which carries out the moves. It trusts nothing that the planner proposes, and
// panics rather than make a move that would break a rule.
//
// It knows where each of the volume's pieces begins. For a group of moves, the pieces that it
// shifts are loosened, so that each of their blocks is followed by itself. They have to be whole
// again when the group ends.
part proofs/seeks

import parallel
import ./bits { Bits }
import ./blocks { Blocks }
import ./fragments { blocks_in, fragments_after_span, fragments_in, leads_to, total_fragments }
import ./numbers { Numbers }
import ./pieces { Pieces }
import ./span { Span }
import ./volume { Volume }

// Takes `size` blocks elsewhere, which are the volume's pieces from `piece` on.
pub data Shift { piece: Int, from: Int, to: Int, size: Int }

// The blocks of a group's shifts are numbered in order, and such a number is called a slot. A move
// takes `size` slots in rising order. Each one's data is copied to a free block, and the block that
// it was in is freed.
pub data Move { slot: Int, from: Int, to: Int, size: Int }

pub inline fn Move.is_continued_by(self, next: Move) -> Bool {
  (next.from == @from + @size) & (next.to == @to + @size)
}

pub type Disk {
  original: Frozen<Pieces>,
  pub readonly blocks: Blocks,

  // These are by piece.
  starts: Numbers,
  starts_file: Bits,
  is_loose: Bits,

  loose_pieces: List<Int> = [],
  loose_blocks: List<Int> = [],  // by slot
  pub readonly fragments: Int,
}
  // The count of fragments is the true one.
  claim @original.open == [] and @starts.items.size == @original.sizes.items.size
  claim @fragments == total_fragments(@files())
  claim marks_file_starts(@starts_file, @original)

// Each file's blocks, in reading order. A piece that's loose counts as where it was.
pub spec fn Disk.files(self) -> List<List<Int>> { @original.files_at(@starts.items) }

spec fn marks_file_starts(starts_file: Bits, pieces: Pieces) -> Bool {
  every piece in 0..pieces.sizes.items.size {
    starts_file.is_set(piece) == pieces.bounds().has(piece)
  }
}

pub fn Disk.new(volume: Volume, budget: Size) -> Disk {
  claim result.blocks.copies == 0 and result.blocks.budget == budget
  claim result.files() == volume.files()

  pieces = volume.pieces
  var starts_file = Bits(pieces.count())
  for file in 0..pieces.file_count() {
    invariant every piece: Int {
      starts_file.is_set(piece) == pieces.bounds()[..file].has(piece)
    }

    starts_file.add(pieces.of_file(file).start)
  }

  prove pieces.files_at(pieces.starts.items) == pieces.files
  Disk {
    original: pieces,
    blocks: Blocks(volume, budget),
    starts: pieces.starts,
    starts_file,
    is_loose: Bits(pieces.count()),
    fragments: pieces.count(),
  }
}

// Carries out a group of moves, in order.
pub fn Disk.run(edit self, shifts: [Shift], moves: [Move]) {
  claim @blocks.copies == old @blocks.copies + moves.sum(move => max(move.size, 0))
  claim @blocks.budget == old @blocks.budget
  claim @fragments < old @fragments

  fragments_before = @fragments
  for shift in shifts {
    end = @loose_blocks.size + shift.size
    var piece = shift.piece
    while @loose_blocks.size < end {
      @loosen(piece)
      piece += 1
    }
  }

  for move in moves {
    for offset in 0..move.size {
      @move_block(move.slot + offset, move.from + offset, move.to + offset)
    }
  }

  while not @loose_pieces.is_empty() { @settle_last() }
  if @fragments >= fragments_before { panic("a group of moves has to lower the fragments") }
}

inline fn Disk.loosen(edit self, piece: Int) {
  if @is_loose.has(piece) { panic("a group can only shift a piece once") }
  @is_loose.add(piece)
  @loose_pieces.push(piece)
  start = @starts.get(piece)
  for block in start..start + @original.sizes.get(piece) { @loose_blocks.push(block) }
}

inline fn Disk.move_block(edit self, slot: Int, from: Int, to: Int) {
  if from != @loose_blocks[slot] { panic("a move has to start where its slot is") }
  @blocks.move(from, to)
  @loose_blocks[slot] = to
}

inline fn Disk.settle_last(edit self) {
  piece = @loose_pieces.pop() else panic("a piece is loose")
  first = @loose_blocks.size - @original.sizes.get(piece)
  start = @loose_blocks[first]
  for offset, block in @loose_blocks[first..] {
    if block != start + offset { panic("a group has to leave each piece whole") }
  }

  @loose_blocks.truncate(first)
  @is_loose.remove(piece)

  // Only the seeks into this piece and out of it can change.
  (seek_in, seek_out) = (@seeks_at(piece), @seeks_at(piece + 1))
  @starts.set(piece, start)
  @fragments += seeks_at(@original, @starts, @starts_file, piece) - seek_in
  @fragments += seeks_at(@original, @starts, @starts_file, piece + 1) - seek_out
  proof fragments_after_move(@original, old @starts.items, @starts.items, piece)
}

inline fn Disk.seeks_at(self, piece: Int) -> Int {
  seeks_at(@original, @starts, @starts_file, piece)
}

inline fn seeks_at(pieces: Pieces, starts: Numbers, starts_file: Bits, piece: Int) -> Int {
  proved require starts.items.size == pieces.sizes.items.size
  proved require marks_file_starts(starts_file, pieces)
  claim result == Int(needs_seek(pieces, starts.items, piece))

  if piece >= starts.count() { return 0 }
  if piece == 0 { return 1 }
  previous_end = starts.get(piece - 1) + pieces.sizes.get(piece - 1)
  Int(starts_file.has(piece) | (starts.get(piece) != previous_end))
}

pub inline fn Disk.prefetch(self, shift: Shift) {
  @starts.prefetch(shift.piece)
  @original.sizes.prefetch(shift.piece)
  @blocks.prefetch(shift.from, shift.to)
}

// Returns the volume that the disk was made from, with each file where it is now.
pub fn Disk.volume(self, original: Volume) -> Volume {
  parts = parallel.filled_by(@original.file_count().ceil_div(files_per_part), part => {
    start = part * files_per_part
    Frozen.of(@pieces_of(Span { start, end: min(start + files_per_part, @original.file_count()) }))
  })

  original.rearranged(parts) catch e { panic("the disk is damaged: {e}") }
}

const files_per_part = 2048

fn Disk.pieces_of(self, files: Span) -> Pieces {
  var pieces = Pieces(files.size())
  for file in files.start..files.end {
    numbers = @original.of_file(file)
    for piece in numbers.start..numbers.end {
      start = @starts.get(piece)
      pieces.add(Span { start, end: start + @original.sizes.get(piece) })
    }

    pieces.end_file()
  }

  pieces
}
