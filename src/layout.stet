// The planner's picture of the disk, which deals in whole pieces. They're numbered as in the
// volume, and when two become one, it keeps the earlier number and the other is retired.
import parallel
import ./bits { Bits }
import ./block_map { BlockMap, map_blocks }
import ./holes { Holes }
import ./numbers { Numbers }
import ./pieces { Pieces }
import ./reads { Reads, reads_of }
import ./span { Span }
import ./volume { Volume }

// A fragment of a file. In a run of them, `offset` is how many blocks the earlier ones have.
pub data Piece { number: Size, offset: Size, start: Size, size: Size, is_pinned: Bool }

pub inline fn Piece.blocks(self) -> Span { Span { start: @start, end: @start + @size } }

// Where offset 0 would be, if the whole run were in line with this piece.
pub inline fn Piece.origin(self) -> Int { @start - @offset }

pub type Layout {
  pub map: BlockMap,
  pub holes: Holes,

  // The places where one piece of a file ends and its next begins, unless that file is left out.
  pub readonly seams: Int,

  // The numbers of the files that are left out. Those only move as obstacles.
  left_out: Bits,

  // A place and a shape for each number, side by side so that one fetch from memory brings a whole
  // run. A piece's place is its first block, and its shape is its size with the two flags below.
  //
  // A retired number's shape is 0, and its place is a link. Just after a piece, that's the number
  // of the next piece. Elsewhere it leads back, in one step or more, to the piece that has taken it
  // in.
  records: Numbers,

  // For a piece's first block, the top 16 bits of its number. Its neighbors in `records` have to be
  // searched for the rest, but they're fetched from memory along with it.
  hints: List<u16>,
  hint_shift: Int,
}

const pinned_flag = 1
const file_start_flag = 2
const flag_bits = 2

// When others join a piece of at least this many blocks, only the new ones are marked in the map.
const long_piece = 256

// In a loop that reads or writes at random, how many passes ahead to fetch.
const lead = 16

// The files that are never read are left out.
pub fn Layout.new(volume: Volume, reads: Reads? = none) -> Layout {
  hint_shift = max(volume.pieces.count().bit_width() - 16, 0)
  (hints, ((map, holes, pinned_starts), (records, seams))) = parallel.both_complete(
    () => hints_of(volume, hint_shift),
    () => parallel.both_complete(() => map_of(volume), () => records_of(volume)),
  )

  left_out = Bits(volume.pieces.count())
  var layout = Layout { map, holes, seams, left_out, records, hints, hint_shift }
  layout.leave_out(volume.pieces, reads, most_reads: 0)
  for index, start in pinned_starts {
    if pinned_starts.get(index + 2 * lead) is some(later) { layout.prefetch_hint(later) }
    if pinned_starts.get(index + lead) is some(later) { layout.prefetch_piece_at(later) }
    number = layout.number_at(start)
    layout.set_shape(number, layout.shape(number) | pinned_flag)
  }

  layout
}

// Makes this like a new layout of the disk as it is now, in which files are left out and which
// holes are newest.
pub fn Layout.refresh(edit self, files: Pieces, reads: Reads?) {
  @left_out = Bits(files.count())
  @seams = 0
  for file in 0..files.file_count() { @seams += @seams_in(files.of_file(file)) }
  @leave_out(files, reads, most_reads: 0)

  // This searches the whole disk, which would be wasted if there's nothing to join.
  if @seams > 0 { @holes = Holes(@map) }
}

// Leaves out the files that have no more than `most_reads`.
pub fn Layout.leave_out(edit self, files: Pieces, reads: Reads?, most_reads: Int) {
  for file in 0..files.file_count() {
    if reads_of(reads, file) > most_reads { continue }
    numbers = files.of_file(file)
    if not @is_to_be_joined(numbers) { continue }
    @seams -= @seams_in(numbers)
    _ = @left_out.add_span(numbers)
  }
}

// Whether the file that has these pieces began with a seam, and hasn't been left out.
pub inline fn Layout.is_to_be_joined(self, numbers: Span) -> Bool {
  numbers.size() > 1 and not @left_out.has(numbers.start)
}

// Counts the seams of the file that has these pieces.
pub fn Layout.seams_in(self, numbers: Span) -> Int {
  var seams = 0
  for number in numbers.start + 1..numbers.end { seams += Int(not @is_retired(number)) }
  seams
}

// Also returns the holes, and where the pieces that have a pin begin.
simd fn map_of(volume: Volume) -> (BlockMap, Holes, List<Int>) {
  var firsts = Bits(volume.block_count)
  for number in 0..volume.pieces.count() { firsts.add(volume.pieces.starts.get(number)) }
  (map, pinned_starts) = map_blocks(volume.block_count, volume.used(), firsts, volume.pins)
  holes = Holes(map)
  (map, holes, pinned_starts)
}

// Also returns the number of seams. The last record stands for the end of the last file.
fn records_of(volume: Volume) -> (Numbers, Int) {
  pieces = volume.pieces
  var records = Numbers.zeros(2 * (pieces.count() + 1)), seams = 0
  for number in 0..pieces.count() {
    records.set(2 * number, pieces.starts.get(number))
    records.set(2 * number + 1, pieces.sizes.get(number) << flag_bits)
  }

  records.set(2 * pieces.count() + 1, file_start_flag)
  for file in 0..pieces.file_count() {
    shape_at = 2 * pieces.of_file(file).start + 1
    records.set(shape_at, records.get(shape_at) | file_start_flag)
    seams += max(pieces.of_file(file).size() - 1, 0)
  }

  (records, seams)
}

fn hints_of(volume: Volume, shift: Int) -> List<u16> {
  starts = volume.pieces.starts
  var hints = List.filled(volume.block_count, u16(0))
  for number in 0..starts.count() {
    hints.prefetch(starts.get(min(number + lead, starts.count() - 1)))
    hints[starts.get(number)] = u16(number >> shift)
  }

  hints
}

inline fn Layout.place(self, number: Size) -> Size { @records.get(2 * number) }
inline fn Layout.shape(self, number: Size) -> Size { @records.get(2 * number + 1) }
inline fn Layout.set_place(edit self, number: Size, place: Int) { @records.set(2 * number, place) }

inline fn Layout.set_shape(edit self, number: Size, shape: Int) {
  @records.set(2 * number + 1, shape)
}

inline fn Layout.is_retired(self, number: Size) -> Bool { @shape(number) == 0 }

inline fn Layout.after(self, number: Size) -> Size {
  link = @place(number + 1)
  if @is_retired(number + 1) { link } else { number + 1 }
}

// Returns the piece that has this number, or has taken it in.
pub inline fn Layout.owner_of(edit self, number: Size) -> Size {
  var owner = number
  while @is_retired(owner) { owner = min(@place(owner), owner - 1) }

  // This keeps a chain of links from being followed twice.
  var step = number
  while step > owner + 1 {
    next = min(@place(step), step - 1)
    @set_place(step, owner)
    step = next
  }

  owner
}

// Lists the pieces that have these numbers, in reading order. The first mustn't be retired.
pub inline fn Layout.list_pieces(self, numbers: Span, edit run: List<Piece>) {
  run.clear()
  var number: Size = numbers.start, offset: Size = 0
  while number < numbers.end {
    shape = @shape(number)
    size = shape >> flag_bits
    is_pinned = shape & pinned_flag != 0
    run.push(Piece { number, offset, start: @place(number), size, is_pinned })
    (number, offset) = (@after(number), offset + size)
  }
}

// Returns the number of the piece that begins at this block.
pub inline fn Layout.number_at(self, start: Int) -> Size {
  var number: Size = @hint_at(start)
  while @place(number) != start or @is_retired(number) { number += 1 }
  number
}

inline fn Layout.hint_at(self, start: Int) -> Int { Int(@hints[start]) << @hint_shift }

// Call these two in turn, well before `number_at`.
pub inline fn Layout.prefetch_hint(self, start: Int) { @hints.prefetch(start) }

pub inline fn Layout.prefetch_piece_at(self, start: Int) {
  for ahead in [0, 16, 32] { @records.prefetch(2 * @hint_at(start) + ahead) }
}

// Call these two in turn, well before looking for landings for these pieces.
pub inline fn Layout.prefetch_pieces(self, numbers: Span) {
  @records.prefetch(2 * numbers.start - 1)
  @records.prefetch(2 * numbers.end + 1)
}

pub inline fn Layout.prefetch_blocks(self, numbers: Span) {
  for number in numbers.start..min(numbers.end, numbers.start + lead) {
    @map.prefetch_around(if @is_retired(number) { 0 } else { @place(number) })
  }
}

// Records that a piece has been shifted to blocks that were occupied for it.
pub inline fn Layout.shift(edit self, number: Size, target: Span) {
  @map.make_piece(target)
  @set_start(number, target.start)
}

// Records that a run has become one piece, in an area that was cleared and occupied for it. The
// blocks `unmoved` of that area were one of its pieces already.
pub inline fn Layout.unite(edit self, run: [Piece], area: Span, unmoved: Span) {
  first = run[0].number
  next = @after(run[run.size - 1].number)
  var is_pinned = run[0].is_pinned
  for piece in run[1..] {
    is_pinned |= piece.is_pinned
    @retire(piece.number, first)
  }

  @enlarge(first, area.size(), is_pinned, next)
  @set_start(first, area.start)
  if unmoved.size() < long_piece {
    if is_pinned { @map.make_stuck(area) } else { @map.make_piece(area) }
  } else {
    @extend(unmoved, area, is_pinned)
  }
}

// Leaves a long piece's own blocks alone, or adding many short ones would take quadratic time.
fn Layout.extend(edit self, piece: Span, area: Span, is_pinned: Bool) {
  for side in [Span { ..area, end: piece.start + 1 }, Span { ..area, start: piece.end - 1 }] {
    if is_pinned { @map.make_stuck(side) } else { @map.make_piece(side) }
  }

  if not is_pinned { @map.merge_at(piece.end - 1) }
}

// Once all of a join's pieces are in place, merges one that moved with any neighbor in its file
// that it now carries straight on from or into.
pub inline fn Layout.merge_around(edit self, moved: Size) {
  number = @owner_of(moved)  // The one before it may have moved too, and taken it in already.
  next = @after(number)
  if @shape(next) & file_start_flag == 0 { @merge_if_in_line(number, next) }
  if @shape(number) & file_start_flag == 0 { @merge_if_in_line(@owner_of(number - 1), number) }
}

inline fn Layout.merge_if_in_line(edit self, first: Size, second: Size) {
  if @place(first) + (@shape(first) >> flag_bits) == @place(second) { @merge(first, second) }
}

fn Layout.merge(edit self, first: Size, second: Size) {
  (start, seam) = (@place(first), @place(second))
  end = seam + (@shape(second) >> flag_bits)
  is_first_pinned = @shape(first) & pinned_flag != 0
  is_second_pinned = @shape(second) & pinned_flag != 0
  match (is_first_pinned, is_second_pinned) {
    (false, false) => @map.merge_at(seam)
    (false, true) => @map.make_stuck(Span { start, end: seam })
    (true, _) => @map.make_stuck(Span { start: seam, end })
  }

  next = @after(second)
  @retire(second, first)
  @enlarge(first, end - start, is_first_pinned or is_second_pinned, next)
}

inline fn Layout.retire(edit self, number: Size, owner: Size) {
  @set_place(number, owner)
  @set_shape(number, 0)
  @seams -= Int(not @left_out.has(number))
}

// The numbers between this piece and `next` have to be retired already.
inline fn Layout.enlarge(edit self, number: Size, size: Int, is_pinned: Bool, next: Size) {
  flags = (@shape(number) & file_start_flag) | (Int(is_pinned) * pinned_flag)
  @set_shape(number, (size << flag_bits) | flags)
  @set_place(number + 1, next)
}

inline fn Layout.set_start(edit self, number: Size, block: Int) {
  @set_place(number, block)
  @hints[block] = u16(number >> @hint_shift)
}
