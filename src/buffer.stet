// Text that's being written, with room after it so that numbers can be stored a word at a time.
import ./digits { put_number, put_span, span_room, span_text }
import ./span { Span }

pub type Buffer { room: List<u8> = [], size: Size = 0 }
  claim @size <= @room.size

pub fn Buffer.new() -> Buffer {
  claim result.bytes() == []

  Buffer {}
}

pub fn Buffer.bytes(self) -> [u8] { @room[..@size] }

pub fn Buffer.clear(edit self) {
  claim @bytes() == []

  @size = 0
}

pub inline fn Buffer.add_word(edit self, word: [u8]) {
  claim @bytes() == (old self).bytes() + word

  @make_room(word.size)
  @room[@size..@size + word.size].copy_from(word)
  @size += word.size
}

pub inline fn Buffer.add_number(edit self, number: Int) {
  claim @bytes() == (old self).bytes() + signed_decimal(number)

  @make_room(span_room)
  @size = put_number(edit @room, @size, number)
}

pub inline fn Buffer.add_span(edit self, span: Span) {
  claim @bytes() == (old self).bytes() + span_text(span.start, span.end)

  @make_room(span_room)
  @size = put_span(edit @room, @size, span)
}

// Adds a space before each.
pub inline fn Buffer.add_spans(edit self, count: Int, span_at: fn(Int) -> Span) {
  var size: Int = @size
  for index in 0..count {
    invariant @size <= size <= @room.size

    if @room.size < size + 1 + span_room { @grow(size - @size + 1 + span_room) }
    @room[size] = ' '
    size = put_span(edit @room, size + 1, span_at(index))
  }

  @size = size
}

inline fn Buffer.make_room(edit self, more: Int) {
  if @room.size < @size + more { @grow(more) }
}

fn Buffer.grow(edit self, more: Int) { @room.grow_to(@size + more + 4096, 0) }
