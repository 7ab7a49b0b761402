// The planner's picture of the disk, which deals in whole pieces. They're numbered as in the
// volume, and when two become one, it keeps the earlier number. The files' blocks are numbered in
// reading order too, and here such a number is called a slot.
import parallel
import ./bits { Bits }
import ./block_map { BlockMap, map_blocks }
import ./holes { Holes }
import ./marks { Marks }
import ./numbers { Numbers }
import ./span { Span }
import ./volume { Volume }

// A fragment of a file: `size` slots from `slot` on, which are kept in the blocks from `start` on.
pub data Piece { number: Size, slot: Size, start: Size, size: Size, is_pinned: Bool }

pub inline fn Piece.blocks(self) -> Span { Span { start: @start, end: @start + @size } }

// Where slot 0 would be, if every slot were in line with this piece.
pub inline fn Piece.origin(self) -> Int { @start - @slot }

pub type Layout {
  pub map: BlockMap,
  pub holes: Holes,
  pub readonly seams: Int,  // the places where one piece of a file ends and its next begins

  // These are by number. The last entry of each stands for the end of the last file.
  live: Marks,  // the pieces that haven't become part of an earlier one
  file_starts: Bits,
  pinned: Bits,
  slots: Numbers,
  starts: Numbers,  // the block count, for a piece that isn't live

  // For a piece's first block, the top 16 bits of its number. Its neighbors in `starts` have to be
  // searched for the rest, but they're fetched from memory along with it.
  hints: List<u16>,
  hint_shift: Int,
}

pub fn Layout.new(volume: Volume) -> Layout {
  pieces = volume.pieces
  hint_shift = max(pieces.count().bit_width() - 16, 0)
  ((hints, slots), ((map, holes, pinned_starts), (starts, file_starts, seams))) =
    parallel.both_complete(
      () => (hints_of(volume, hint_shift), slots_of(volume)),
      () => parallel.both_complete(() => map_of(volume), () => files_of(volume)),
    )

  live = Marks.full(pieces.count())
  pinned = Bits(pieces.count())
  var layout = Layout {
    map,
    holes,
    seams,
    live,
    file_starts,
    pinned,
    slots,
    starts,
    hints,
    hint_shift,
  }

  for index, start in pinned_starts {
    if pinned_starts.get(index + 16) is some(later) { layout.prefetch_piece_at(later) }
    if pinned_starts.get(index + 8) is some(later) { layout.starts.prefetch(layout.hint_at(later)) }
    layout.pinned.add(layout.number_at(start))
  }

  layout
}

// Also returns the holes, and where the pieces that have a pin begin.
simd fn map_of(volume: Volume) -> (BlockMap, Holes, List<Int>) {
  var firsts = Bits(volume.block_count)
  for number in 0..volume.pieces.count() { firsts.add(volume.pieces.starts.get(number)) }
  var (map, pinned_starts) = map_blocks(volume.block_count, volume.used(), firsts, volume.pins)
  holes = Holes(map)
  (map, holes, pinned_starts)
}

// Returns where the pieces begin, which of them begin a file, and how many don't.
fn files_of(volume: Volume) -> (Numbers, Bits, Int) {
  var file_starts = Bits(volume.pieces.count()), seams = 0
  file_starts.add(volume.pieces.count())
  for file in 0..volume.file_count() {
    file_starts.add(volume.pieces.of_file(file).start)
    seams += max(volume.fragments_of(file) - 1, 0)
  }

  (volume.pieces.starts, file_starts, seams)
}

fn hints_of(volume: Volume, shift: Int) -> List<u16> {
  var hints = List.filled(volume.block_count, u16(0))
  for number in 0..volume.pieces.count() {
    hints[volume.pieces.starts.get(number)] = u16(number >> shift)
  }

  hints
}

fn slots_of(volume: Volume) -> Numbers {
  var slots = Numbers.zeros(volume.pieces.count() + 1), slot = 0
  for number in 0..volume.pieces.count() {
    slot += volume.pieces.sizes.get(number)
    slots.set(number + 1, slot)
  }

  slots
}

pub inline fn Layout.size_of(self, numbers: Span) -> Int {
  @slots.get(numbers.end) - @slots.get(numbers.start)
}

// Lists the pieces that have any of these numbers, or have taken them in, in reading order.
pub inline fn Layout.list_pieces(self, numbers: Span, edit run: List<Piece>) {
  run.clear()
  var number = @at_or_before(numbers.start), slot = @slots.get(number)
  while number < numbers.end {
    next = @after(number)
    size = @slots.get(next) - slot
    run.push(Piece {
      number,
      slot,
      start: @starts.get(number),
      size,
      is_pinned: @pinned.has(number),
    })

    (number, slot) = (next, slot + size)
  }
}

// Returns the movable piece that has just these blocks.
pub inline fn Layout.piece_at(self, blocks: Span) -> Piece {
  number = @number_at(blocks.start)
  slot = @slots.get(number)
  Piece { number, slot, start: blocks.start, size: blocks.size(), is_pinned: false }
}

inline fn Layout.hint_at(self, start: Int) -> Int { Int(@hints[start]) << @hint_shift }

inline fn Layout.number_at(self, start: Int) -> Int {
  var number = @hint_at(start)
  while @starts.get(number) != start { number += 1 }
  number
}

pub inline fn Layout.prefetch_piece_at(self, block: Int) { @hints.prefetch(block) }

pub inline fn Layout.prefetch_pieces(self, numbers: Span) {
  @starts.prefetch(numbers.start)
  @slots.prefetch(numbers.start)
}

// Fetches the map around the first few of these pieces.
pub inline fn Layout.prefetch_blocks(self, numbers: Span) {
  for number in numbers.start..min(numbers.end, numbers.start + 16) {
    @map.prefetch(@starts.get(number))
  }
}

// Records that a piece has been shifted to blocks that were occupied for it.
pub inline fn Layout.shift(edit self, piece: Piece, to: Int) {
  @map.make_piece(Span { start: to, end: to + piece.size })
  @set_start(piece.number, to)
}

// Records that a run has become one piece, in an area that was cleared and occupied for it. The
// blocks `unmoved` of that area were one of its pieces already.
pub inline fn Layout.unite(edit self, run: [Piece], area: Span, unmoved: Span) {
  var is_pinned = run[0].is_pinned
  for piece in run[1..] {
    is_pinned |= piece.is_pinned
    @retire(piece.number)
  }

  @set_start(run[0].number, area.start)
  if is_pinned { @pinned.add(run[0].number) }
  if unmoved.size() < 256 {
    if is_pinned { @map.make_stuck(area) } else { @map.make_piece(area) }
  } else {
    @extend(unmoved, area, is_pinned)
  }
}

// Leaves a long piece's own blocks alone, or adding many short ones would take quadratic time.
fn Layout.extend(edit self, piece: Span, area: Span, is_pinned: Bool) {
  for side in [Span { ..area, end: piece.start + 1 }, Span { ..area, start: piece.end - 1 }] {
    if is_pinned { @map.make_stuck(side) } else { @map.make_piece(side) }
  }

  if not is_pinned { @map.merge_at(piece.end - 1) }
}

// Once all of a join's pieces are in place, merges one that moved with any neighbor in its file
// that it now carries straight on from or into.
pub inline fn Layout.merge_around(edit self, number: Int) {
  if not @live.has(number) { return }
  next = @after(number)
  if not @file_starts.has(next) { @merge_if_in_line(number, next) }
  if not @file_starts.has(number) { @merge_if_in_line(@at_or_before(number - 1), number) }
}

inline fn Layout.merge_if_in_line(edit self, first: Int, second: Int) {
  if @starts.get(second) - @starts.get(first) == @size_of(Span { start: first, end: second }) {
    @merge(first, second)
  }
}

fn Layout.merge(edit self, first: Int, second: Int) {
  seam = @starts.get(second)
  match (@pinned.has(first), @pinned.has(second)) {
    (false, false) => @map.merge_at(seam)
    (false, true) => {
      @map.make_stuck(Span { start: @starts.get(first), end: seam })
      @pinned.add(first)
    }
    (true, _) => {
      size = @size_of(Span { start: second, end: @after(second) })
      @map.make_stuck(Span { start: seam, end: seam + size })
    }
  }

  @retire(second)
}

inline fn Layout.retire(edit self, number: Int) {
  @live.remove(number)
  @starts.set(number, @map.block_count)
  @seams -= 1
}

inline fn Layout.set_start(edit self, number: Int, block: Int) {
  @starts.set(number, block)
  @hints[block] = u16(number >> @hint_shift)
}

inline fn Layout.after(self, number: Int) -> Int {
  @live.at_least(number + 1) else panic("the end of the pieces is marked")
}

inline fn Layout.at_or_before(self, number: Int) -> Int {
  @live.at_most(number) else panic("a file's first piece is live")
}
