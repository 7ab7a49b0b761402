// Text that's being written, with room after it so that numbers can be stored a word at a time.
import ./digits { put_number, put_span, span_room }
import ./span { Span }

pub type Buffer { room: List<u8> = [], size: Size = 0 }

pub fn Buffer.new() -> Buffer { Buffer {} }

pub fn Buffer.bytes(self) -> [u8] { @room[..@size] }

pub fn Buffer.clear(edit self) { @size = 0 }

pub inline fn Buffer.add_word(edit self, word: [u8]) {
  @make_room(word.size)
  @room[@size..@size + word.size].copy_from(word)
  @size += word.size
}

pub inline fn Buffer.add_number(edit self, number: Int) {
  @make_room(span_room)
  @size = put_number(edit @room, @size, number)
}

pub inline fn Buffer.add_span(edit self, span: Span) {
  @make_room(span_room)
  @size = put_span(edit @room, @size, span)
}

// Adds a space before each.
pub inline fn Buffer.add_spans(edit self, count: Int, span_at: fn(Int) -> Span) {
  var size: Int = @size
  for index in 0..count {
    if @room.size < size + 1 + span_room { @grow(size - @size + 1 + span_room) }
    @room[size] = ' '
    size = put_span(edit @room, size + 1, span_at(index))
  }

  @size = size
}

inline fn Buffer.make_room(edit self, more: Int) {
  if @room.size < @size + more { @grow(more) }
}

fn Buffer.grow(edit self, more: Int) { @room.grow_to(@size + more + 4096, 0) }
