// Writes the text that `parse` reads.
part of volume

// Text is made for this many files at a time, in parts that are shared among the cores.
const files_per_write = 16_384
const files_per_part = 1024

spec fn Volume.text(self) -> [u8] {
  "begin\nblocks "
    + signed_decimal(@block_count)
    + "\n"
    + @file_lines(0, @files().size)
    + pin_lines(@pins)
    + "end\n"
}

spec fn Volume.file_lines(self, first: Int, end: Int) -> [u8] {
  range_list(first, end).flat_map(file => @file_line(file))
}

spec fn Volume.file_line(self, file: Int) -> [u8] {
  opaque
  if not (0 <= file < @files().size) { return [] }
  spans = pieces_text(@pieces, @pieces.bounds()[file], @pieces.bounds()[file + 1])
  "file " + @names.at(file) + spans + "\n"
}

spec fn Names.at(self, file: Int) -> [u8] {
  (start, end) = (@bounds.items.get(file) else 0, @bounds.items.get(file + 1) else 0)
  if 0 <= start <= end <= @bytes.size { @bytes[start..end] } else { [] }
}

spec fn pin_lines(pins: [Span]) -> [u8] {
  pins.flat_map(pin => "pin " + span_text(pin.start, pin.end) + "\n")
}

// Passes the text to `add`, some at a time.
pub fn Volume.write<E>(self, add: fn([u8]) fails E) {
  var written: ProofOnly<List<u8>> = proof_only([])
  pass_on("begin\nblocks {@block_count}\n", add, edit written)
  spec heading = written
  var buffers = padded_list(files_per_write / files_per_part, Buffer())
  var first = 0
  while first < @file_count() {
    invariant 0 <= first <= @files().size and written == heading + @file_lines(0, first)

    end = @write_files(first, edit buffers, add, edit written)
    proof lines_join(self, 0, first, end)
    first = end
  }

  pass_on(pin_text(@pins).bytes(), add, edit written)
  pass_on("end\n", add, edit written)
  holds(proof_only(written == @text()))
}

// This is the only caller of `add`, so `written` is all that it has been given.
inline fn pass_on<E>(bytes: [u8], add: fn([u8]) fails E, edit written: ProofOnly<List<u8>>) {
  add(bytes)
  written = proof_only(written + bytes)
}

fn holds(fact: ProofOnly<Bool>) {
  proved require fact
}

// Writes as many files as the buffers are for, and returns where they end.
fn Volume.write_files<E>(
  self,
  first: Size,
  edit buffers: List<Padded<Buffer>>,
  add: fn([u8]) fails E,
  edit written: ProofOnly<List<u8>>,
) -> Int {
  require first <= @file_count()
  claim if succeeds {
    first <= result <= @files().size and written == old written + @file_lines(first, result)
  }

  buffers.parallel_each((part, edit buffer) => {
    invariant every done in 0..part {
      buffers[done].item.bytes()
        == @file_lines(@part_start(first, done), @part_start(first, done + 1))
    }

    @fill(edit buffer.item, Span {
      start: @part_start(first, part),
      end: @part_start(first, part + 1),
    })
  })

  for part, buffer in buffers {
    invariant written == old written + @file_lines(first, @part_start(first, part))

    pass_on(buffer.item.bytes(), add, edit written)
    proof lines_join(self, first, @part_start(first, part), @part_start(first, part + 1))
  }

  @part_start(first, buffers.size)
}

fn Volume.part_start(self, first: Size, part: Size) -> Int {
  Int(min(first + i128(part) * files_per_part, i128(@file_count())))
}

simd fn Volume.fill(self, edit text: Buffer, files: Span) {
  claim text.bytes() == @file_lines(files.start, files.end)

  text.clear()
  for file in files.start..files.end { @add_file(edit text, file) }
}

inline fn Volume.add_file(self, edit text: Buffer, file: Int) {
  claim text.bytes() == (old text).bytes() + @file_line(file)

  text.add_word("file ")
  text.add_word(@names.get(file))
  text.add_pieces(@pieces, @pieces.of_file(file))
  text.add_word("\n")
}

fn pin_text(pins: [Span]) -> Buffer {
  claim result.bytes() == pin_lines(pins)

  var text = Buffer()
  for pin in pins {
    text.add_word("pin ")
    text.add_span(pin)
    text.add_word("\n")
  }

  text
}

proof fn lines_join(volume: Volume, first: Int, middle: Int, end: Int) {
  require first <= middle <= end
  claim volume.file_lines(first, end)
    == volume.file_lines(first, middle) + volume.file_lines(middle, end)

  range_list_join(first, middle, end)
}
