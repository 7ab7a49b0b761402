// The simulated disk's blocks. Every copy is made here, and it panics rather than make one that
// would do harm.
part proofs/blocks

import ./bits { Bits }
import ./fragments { blocks_in }
import ./pieces { Pieces }
import ./rules {
  BlockCopy, are_harmless, data_in, files_after, has_one_owner, is_intact, keeps_pins, place_of,
  reads_the_same,
}
import ./volume { Volume }

pub type Blocks {
  count: Int,
  used: Bits,  // A pinned block counts as used.
  pinned: Bits,
  pub readonly copies: Size = 0,
  pub readonly budget: Size,

  // What was on them at first, and every copy since then.
  pub readonly original: ProofOnly<Volume>,
  pub readonly history: ProofOnly<List<BlockCopy>> = proof_only([]),
}
  // Every copy is counted, and the budget is never exceeded.
  claim @copies == @history.size and @copies <= @budget

  // After each copy, every file reads the same, no block has two owners, and the pins are kept.
  claim are_harmless(@original, @history)

  // That's because a block that has a file's data or a pin is never taken for free.
  claim @count == @original.block_count and @original.pieces.are_apart()
  claim holds_data(@original.pieces, @used, @history) and keeps_pins(@original, @history)
  claim every block: Int { @pinned.is_set(block) == @original.is_pinned(block) }
  claim every block: Int {
    if @pinned.is_set(block) { @used.is_set(block) }
  }

spec fn holds_data(pieces: Pieces, used: Bits, history: [BlockCopy]) -> Bool {
  every home: Int {
    if pieces.has_block(home) {
      used.is_set(place_of(home, history)) and data_in(place_of(home, history), history) == home
    }
  }
}

pub fn Blocks.new(volume: Volume, budget: Size) -> Blocks {
  claim identical(result.original, volume) and result.history == [] and result.budget == budget

  var used = blocks_of(volume.pieces, volume.block_count), pinned = Bits(volume.block_count)
  for pin in volume.pins {
    _ = used.add_span(pin)
    _ = pinned.add_span(pin)
  }

  proof stays_intact(volume, used, [])
  Blocks { count: volume.block_count, used, pinned, budget, original: proof_only(volume) }
}

fn blocks_of(pieces: Pieces, block_count: Size) -> Bits {
  claim pieces.are_apart() and every block: Int { result.is_set(block) == pieces.has_block(block) }

  var used = Bits(block_count)
  for piece in 0..pieces.count() {
    invariant every block: Int {
      used.is_set(block) == any earlier in 0..piece { pieces.is_in(earlier, block) }
    }

    if not used.add_span(pieces.blocks(piece)) { panic("a volume has no block in two pieces") }
  }

  used
}

// Copies a block's data to a free one, and frees the block that it was in.
pub inline fn Blocks.move(edit self, from: Int, to: Int) {
  claim @history == old @history + [BlockCopy { from, to }]

  if @copies == @budget { panic("a move has to be within the budget") }
  if @pinned.has(from) { panic("a move can't take a pinned block") }
  if to >= @count or @used.has(to) { panic("a move has to go to a free block") }

  @copies += 1
  @used.add(to)
  @used.remove(from)
  @history = proof_only(@history + [BlockCopy { from, to }])
  proof one_more_copy(@original, @used, old @history, BlockCopy { from, to })
}

pub inline fn Blocks.prefetch(self, from: Int, to: Int) {
  @used.prefetch(from)
  @used.prefetch(to)
  @pinned.prefetch(from)
}
