// The planner's picture of the disk. It deals in whole pieces, and finds one by its slot or by its
// block in a few steps. Slots are numbered as in disk.stet.
import ./holes { Holes }
import ./marks { Marks }
import ./span { Span }
import ./volume { Volume }

// A fragment of a file: `size` slots from `slot` on, which are kept in the blocks from `start` on.
pub data Piece { slot: Int, start: Int, size: Int }

pub fn Piece.blocks(self) -> Span { Span { start: @start, end: @start + @size } }

// Takes a whole piece to the blocks from `to` on.
pub data Shift { piece: Piece, to: Int }

pub fn Shift.target(self) -> Span { Span { start: @to, end: @to + @piece.size } }

pub type Layout {
  pub readonly block_count: Int,
  pub readonly files: List<Span>,  // each file's slots
  file_starts: Marks,              // each file's first slot, and the number of slots
  pins: Marks,
  first_slots: Marks,   // each piece's first slot, and the number of slots
  first_blocks: Marks,  // each piece's first block
  end_blocks: Marks,    // the block after each piece
  block_of: List<Int>,  // only kept for first slots
  slot_of: List<Int>,   // only kept for first blocks
}

pub fn Layout.new(volume: Volume) -> Layout {
  var slot_count = 0
  for piece in 0..volume.pieces.count() { slot_count += volume.pieces.sizes.get(piece) }
  var layout = Layout {
    block_count: volume.block_count,
    files: [],
    file_starts: Marks(slot_count),
    pins: Marks(volume.block_count),
    first_slots: Marks(slot_count),
    first_blocks: Marks(volume.block_count),
    end_blocks: Marks(volume.block_count),
    block_of: List.filled(slot_count, 0),
    slot_of: List.filled(volume.block_count, 0),
  }

  var slot = 0
  for file in 0..volume.file_count() {
    layout.files.push(Span { start: slot, end: slot + volume.pieces.file_size(file) })
    layout.file_starts.add(slot)
    for number in volume.pieces.of_file(file).start..volume.pieces.of_file(file).end {
      piece = volume.pieces.blocks(number)
      layout.put(slot, piece)
      slot += piece.size()
    }
  }

  layout.file_starts.add(slot_count)
  layout.first_slots.add(slot_count)
  for pin in volume.pins {
    for block in pin.start..pin.end { layout.pins.add(block) }
  }

  layout
}

// Returns the pieces that have any of these slots, in reading order.
pub fn Layout.pieces(self, slots: Span) -> List<Piece> {
  var pieces = List<Piece>()
  var slot = @first_slots.at_most(slots.start) else panic("slot 0 begins a piece")
  while slot < slots.end {
    size = @size_from(slot)
    pieces.push(Piece { slot, start: @block_of[slot], size })
    slot += size
  }

  pieces
}

// Returns the first piece that has `block` or lies beyond it.
pub fn Layout.first_from(self, block: Int) -> Piece? {
  blocks = try @blocks_from(block)
  Piece { slot: @slot_of[blocks.start], start: blocks.start, size: blocks.size() }
}

// Returns just that piece's blocks. It's much quicker, since the marks are small enough to stay in
// the processor's cache.
pub fn Layout.blocks_from(self, block: Int) -> Span? {
  end = try @end_blocks.at_least(block + 1)
  Span { start: @first_blocks.at_most(end - 1) else panic("a piece has a first block"), end }
}

pub fn Layout.has_pin(self, blocks: Span) -> Bool {
  @pins.at_least(blocks.start) is some(pin) and pin < blocks.end
}

// Records shifts that all happen at once. Pieces of a file that end up in order become one.
pub fn Layout.apply(edit self, shifts: [Shift]) {
  for shift in shifts {
    @first_blocks.remove(shift.piece.start)
    @end_blocks.remove(shift.piece.blocks().end)
  }

  for shift in shifts { @put(shift.piece.slot, shift.target()) }
  for shift in shifts {
    @merge_at(shift.piece.slot)
    @merge_at(shift.piece.slot + shift.piece.size)
  }
}

// Returns the blocks that neither a file nor a pin has.
pub fn Layout.free_space(self, pins: [Span]) -> Holes {
  var holes = Holes(@block_count), block = 0, pins_passed = 0
  while block < @block_count {
    var next_used = @blocks_from(block) else Span { start: @block_count, end: @block_count }
    if pins.get(pins_passed) is some(pin) and pin.start <= next_used.start {
      next_used = pin
      pins_passed += 1
    }

    if block < next_used.start { holes.release(Span { start: block, end: next_used.start }) }
    block = max(block, next_used.end)
  }

  holes
}

fn Layout.put(edit self, slot: Int, blocks: Span) {
  @first_slots.add(slot)
  @first_blocks.add(blocks.start)
  @end_blocks.add(blocks.end)
  @block_of[slot] = blocks.start
  @slot_of[blocks.start] = slot
}

// If a piece begins at `slot` and carries straight on from the one before it, makes them one.
fn Layout.merge_at(edit self, slot: Int) {
  if @file_starts.has(slot) or not @first_slots.has(slot) { return }
  previous = @first_slots.at_most(slot - 1) else panic("a file begins with a piece")
  if @block_of[slot] - @block_of[previous] == slot - previous {
    @first_slots.remove(slot)
    @first_blocks.remove(@block_of[slot])
    @end_blocks.remove(@block_of[slot])
  }
}

fn Layout.size_from(self, slot: Int) -> Int {
  (@first_slots.at_least(slot + 1) else panic("the end of the slots is marked")) - slot
}
