// The simulated disk, which carries out the moves. It trusts nothing that the planner proposes, and
// panics rather than make a move that would break a rule.
//
// It knows where each of the volume's pieces begins. For a group of moves, the pieces that it
// shifts are loosened, so that each of their blocks is followed by itself. They have to be whole
// again when the group ends.
part proofs/seeks, proofs/slots

import parallel
import ./bits { Bits }
import ./blocks { Blocks }
import ./fragments {
  blocks_in, extra_seeks_after_change, fragments_after_span, fragments_in, gains_none, leads_to,
  same_blocks, total_extra_seeks, total_fragments,
}
import ./numbers { Numbers }
import ./pieces { Pieces }
import ./reads { Reads }
import ./rules { BlockCopy, files_after, place_of, rising_copies }
import ./span { Span }
import ./volume { Volume }

// Takes `size` blocks elsewhere, which are the volume's pieces from `piece` on.
pub data Shift { piece: Int, from: Int, to: Int, size: Int }

// The blocks of a group's shifts are numbered in order, and such a number is called a slot. A move
// takes `size` slots in rising order. Each one's data is copied to a free block, and the block that
// it was in is freed.
pub data Move { slot: Int, from: Int, to: Int, size: Int }

pub spec fn copies_of(moves: [Move]) -> List<BlockCopy> {
  moves.flat_map(move => rising_copies(move.from, move.to, move.size))
}

pub inline fn Move.is_continued_by(self, next: Move) -> Bool {
  (next.from == @from + @size) & (next.to == @to + @size)
}

pub type Disk {
  pub readonly original: Volume,
  pub readonly reads: Reads?,
  pub readonly blocks: Blocks,

  // These are by piece.
  starts: Numbers,
  starts_file: Bits,
  is_loose: Bits,

  loose_pieces: List<Int> = [],
  loose_blocks: List<Int> = [],  // by slot
  joined: List<Int> = [],        // scratch space
  pub readonly fragments: Int,
  pub readonly extra_seeks: Int,  // only counted if there are reads
}
  claim identical(@blocks.original, @original)

  // It knows where the copies have left each file's blocks, even halfway through a group.
  claim follows_pieces(@original.pieces, @starts.items, @is_loose, @blocks.history)
  claim follows_slots(@homes(), @loose_blocks, @blocks.history)
  claim are_slots(@original.pieces, @homes(), @is_loose)
  claim every piece: Int {
    if @is_loose.is_set(piece) { @loose_pieces.has(piece) }
  }

  // The count of fragments is the true one.
  claim @starts.items.size == @original.pieces.sizes.items.size
  claim @fragments == total_fragments(@files())
  claim marks_file_starts(@starts_file, @original.pieces)

  // So is the count of extra seeks.
  claim if @reads is some(given) { @extra_seeks == total_extra_seeks(@files(), given.counts) }

// Each file's blocks, in reading order. A piece that's loose counts as where it was.
pub spec fn Disk.files(self) -> List<List<Int>> { @original.pieces.files_at(@starts.items) }

// This is so between groups.
pub spec fn Disk.is_settled(self) -> Bool { @loose_pieces.is_empty() }

spec fn Disk.homes(self) -> List<Int> { homes_of(@original.pieces, @loose_pieces) }

spec fn marks_file_starts(starts_file: Bits, pieces: Pieces) -> Bool {
  every piece in 0..pieces.sizes.items.size {
    starts_file.is_set(piece) == pieces.bounds().has(piece)
  }
}

pub fn Disk.new(volume: Volume, budget: Size, reads: Reads? = none) -> Disk {
  claim identical(result.reads, reads)
  claim identical(result.original, volume) and result.files() == volume.files()
  claim result.is_settled() and result.blocks.history == [] and result.blocks.budget == budget

  pieces = volume.pieces
  var starts_file = Bits(pieces.count())
  for file in 0..pieces.file_count() {
    invariant every piece: Int {
      starts_file.is_set(piece) == pieces.bounds()[..file].has(piece)
    }

    starts_file.add(pieces.of_file(file).start)
  }

  prove pieces.files_at(pieces.starts.items) == pieces.files
  Disk {
    original: volume,
    reads,
    blocks: Blocks(volume, budget),
    starts: pieces.starts,
    starts_file,
    is_loose: Bits(pieces.count()),
    fragments: pieces.count(),
    extra_seeks: if reads is some(given) { given.extra_seeks(volume) } else { 0 },
  }
}

// Carries out a group of moves, in order.
pub fn Disk.run(edit self, shifts: [Shift], moves: [Move]) {
  claim identical(@original, old @original) and @blocks.budget == old @blocks.budget
  claim @blocks.history == old @blocks.history + copies_of(moves)
  claim every move in moves { move.size > 0 }
  claim @is_settled() and @files() == files_after(@original, @blocks.history)
  claim @fragments < old @fragments and gains_none((old self).files(), @files())
  claim identical(@reads, old @reads) and (@reads is none or @extra_seeks < old @extra_seeks)

  (fragments_before, extra_seeks_before) = (@fragments, @extra_seeks)
  for shift in shifts {
    end = @loose_blocks.size + shift.size
    var piece = shift.piece
    while @loose_blocks.size < end {
      @loosen(piece)
      piece += 1
    }
  }

  for index, move in moves {
    invariant @blocks.history == old @blocks.history + copies_of(moves[..index])

    if move.size <= 0 { panic("a move has to copy something") }
    spec earlier = @blocks.history
    for offset in 0..move.size {
      invariant @blocks.history == earlier + rising_copies(move.from, move.to, offset)

      @move_block(move.slot + offset, move.from + offset, move.to + offset)
    }
  }

  @settle()
  if @fragments >= fragments_before { panic("a group of moves has to lower the fragments") }
  if @reads is not none and @extra_seeks >= extra_seeks_before {
    panic("a group of moves has to lower the extra seeks")
  }

  proof files_follow(self)
}

inline fn Disk.loosen(edit self, piece: Int) {
  if @is_loose.has(piece) { panic("a group can only shift a piece once") }
  @is_loose.add(piece)
  @loose_pieces.push(piece)
  start = @starts.get(piece)
  for block in start..start + @original.pieces.sizes.get(piece) {
    invariant @loose_blocks == old @loose_blocks + range_list(start, block)

    @loose_blocks.push(block)
  }

  prove @loose_pieces[..@loose_pieces.size - 1] == old @loose_pieces
  proof loosen_adds_slots(@original.pieces, (old self).homes(), old @is_loose, @is_loose, piece)
}

inline fn Disk.move_block(edit self, slot: Int, from: Int, to: Int) {
  claim @blocks.history == old @blocks.history + [BlockCopy { from, to }]

  if from != @loose_blocks[slot] { panic("a move has to start where its slot is") }
  @blocks.move(from, to)
  @loose_blocks[slot] = to
}

// Pieces that were joined have to stay so. They're listed before any settles, since two that
// weren't may seem to be while only one of them has its new start.
inline fn Disk.settle(edit self) {
  claim @is_settled() and gains_none((old self).files(), @files())

  spec (pieces, before, moved) = (@original.pieces, @starts.items, @loose_pieces)
  @joined.clear()
  for index, piece in @loose_pieces {
    invariant lists_joined(pieces, before, moved[..index], @joined)

    (seek_in, seek_out) = seeks_around(@original.pieces, @starts, @starts_file, piece)
    if seek_in == 0 { @joined.push(piece) }
    if seek_out == 0 { @joined.push(piece + 1) }
  }

  while not @loose_pieces.is_empty() {
    invariant every piece in @loose_pieces { moved.has(piece) }
    invariant every piece, start in @starts.items { start == before[piece] or moved.has(piece) }

    @settle_last()
  }

  for index, piece in @joined {
    invariant every earlier in @joined[..index] { not needs_seek(pieces, @starts.items, earlier) }

    if seeks_at(@original.pieces, @starts, @starts_file, piece) > 0 {
      panic("a group can't split a fragment")
    }
  }

  proof no_file_gains(pieces, before, @starts.items)
}

inline fn Disk.settle_last(edit self) {
  claim every piece in @loose_pieces { (old @loose_pieces).has(piece) }
  claim every piece, start in @starts.items {
    start == (old @starts.items)[piece] or (old @loose_pieces).has(piece)
  }

  piece = @loose_pieces.pop() else panic("a piece is loose")
  first = @loose_blocks.size - @original.pieces.sizes.get(piece)
  start = @loose_blocks[first]
  for offset, block in @loose_blocks[first..] {
    if block != start + offset { panic("a group has to leave each piece whole") }
  }

  spec (homes, home) = ((old self).homes(), @original.pieces.starts.items[piece])
  prove homes_of(@original.pieces, @loose_pieces) == homes[..first]
  prove every block: Int {
    if @original.pieces.is_in(piece, block) {
      homes[first + block - home] == block
        and @loose_blocks[first + block - home] == start + block - home
    }
  }

  @loose_blocks.truncate(first)
  @is_loose.remove(piece)

  // Only the seeks into this piece and out of it can change.
  (seek_in, seek_out) = seeks_around(@original.pieces, @starts, @starts_file, piece)
  @starts.set(piece, start)
  (new_in, new_out) = seeks_around(@original.pieces, @starts, @starts_file, piece)
  change = new_in + new_out - seek_in - seek_out
  @fragments += change
  proof fragments_after_move(@original.pieces, old @starts.items, @starts.items, piece)
  if @reads is some(given) {
    file = @original.pieces.file_of(piece)
    @extra_seeks += given.counts[file] * change
    proof extra_seeks_after_move(
      @original.pieces,
      old @starts.items,
      @starts.items,
      file,
      piece,
      given.counts,
    )
  }
}

inline fn seeks_around(
  pieces: Pieces,
  starts: Numbers,
  starts_file: Bits,
  piece: Int,
) -> (Int, Int) {
  proved require starts.items.size == pieces.sizes.items.size
  proved require marks_file_starts(starts_file, pieces)

  (seeks_at(pieces, starts, starts_file, piece), seeks_at(pieces, starts, starts_file, piece + 1))
}

inline fn seeks_at(pieces: Pieces, starts: Numbers, starts_file: Bits, piece: Int) -> Int {
  proved require starts.items.size == pieces.sizes.items.size
  proved require marks_file_starts(starts_file, pieces)
  claim result == Int(needs_seek(pieces, starts.items, piece))

  if piece >= starts.count() { return 0 }
  if piece == 0 { return 1 }
  previous_end = starts.get(piece - 1) + pieces.sizes.get(piece - 1)
  Int(starts_file.has(piece) | (starts.get(piece) != previous_end))
}

pub inline fn Disk.prefetch(self, shift: Shift) {
  @starts.prefetch(shift.piece)
  @original.pieces.sizes.prefetch(shift.piece)
  @blocks.prefetch(shift.from, shift.to)
}

// Returns the volume that the disk was made from, with each file where it is now.
pub fn Disk.volume(self) -> Volume {
  proved require @is_settled()
  claim result.files() == @files() and result.is_like(@original)
  claim result.files() == files_after(@original, @blocks.history)
  claim result.fragments() == @fragments

  file_count = @original.file_count()
  parts = parallel.filled_by(file_count.ceil_div(files_per_part), part => {
    start = part * files_per_part
    Frozen.of(@pieces_of(Span { start, end: min(start + files_per_part, file_count) }))
  })

  proof files_follow(self)
  proof parts_are_whole(parts, @files(), parts.size)
  @original.rearranged(parts) catch e { panic("the disk is damaged: {e}") }
}

const files_per_part = 2048

fn Disk.pieces_of(self, files: Span) -> Pieces {
  require 0 <= files.start <= files.end <= @original.file_count()
  claim result.files == @files()[files.start..files.end]

  var pieces = Pieces(files.size())
  spec sizes = @original.pieces.sizes.items
  for file in files.start..files.end {
    invariant pieces.files == @files()[files.start..file] and pieces.open == []

    numbers = @original.pieces.of_file(file)
    for piece in numbers.start..numbers.end {
      invariant pieces.open == blocks_in(@starts.items, sizes, numbers.start, piece)

      start = @starts.get(piece)
      pieces.add(Span { start, end: start + @original.pieces.sizes.get(piece) })
    }

    pieces.end_file()
  }

  pieces
}
