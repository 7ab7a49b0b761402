// Text that's being written, with room after it so that numbers can be stored a word at a time.
import ./digits { put_number, put_span, span_room, span_text }
import ./pieces { Pieces }
import ./span { Span }

pub type Buffer { room: List<u8> = [], size: Size = 0 }
  claim @size <= @room.size

pub fn Buffer.new() -> Buffer {
  claim result.bytes() == []

  Buffer {}
}

pub fn Buffer.bytes(self) -> [u8] { @room[..@size] }

pub fn Buffer.clear(edit self) {
  claim @bytes() == []

  @size = 0
}

pub inline fn Buffer.add_word(edit self, word: [u8]) {
  claim @bytes() == (old self).bytes() + word

  @make_room(word.size)
  @room[@size..@size + word.size].copy_from(word)
  @size += word.size
}

pub inline fn Buffer.add_number(edit self, number: Int) {
  claim @bytes() == (old self).bytes() + signed_decimal(number)

  @make_room(span_room)
  @size = put_number(edit @room, @size, number)
}

pub inline fn Buffer.add_span(edit self, span: Span) {
  claim @bytes() == (old self).bytes() + span_text(span.start, span.end)

  @make_room(span_room)
  @size = put_span(edit @room, @size, span)
}

// The pieces' spans, with a space before each.
pub spec fn pieces_text(pieces: Pieces, first: Int, end: Int) -> [u8] {
  decreases end - first

  if not (0 <= first < end <= pieces.starts.items.size) { return [] }
  (start, size) = (pieces.starts.items[end - 1], pieces.sizes.items[end - 1])
  pieces_text(pieces, first, end - 1) + " " + span_text(start, start + size)
}

pub inline fn Buffer.add_pieces(edit self, pieces: Pieces, numbers: Span) {
  claim @bytes() == (old self).bytes() + pieces_text(pieces, numbers.start, numbers.end)

  var size: Int = @size
  for piece in numbers.start..numbers.end {
    invariant @size <= size <= @room.size and (piece == numbers.start or numbers.start >= 0)

    if @room.size < size + 1 + span_room { @grow(size - @size + 1 + span_room) }
    @room[size] = ' '
    size = put_span(edit @room, size + 1, pieces.blocks(piece))
  }

  @size = size
}

inline fn Buffer.make_room(edit self, more: Int) {
  if @room.size < @size + more { @grow(more) }
}

fn Buffer.grow(edit self, more: Int) { @room.grow_to(@size + more + 4096, 0) }
