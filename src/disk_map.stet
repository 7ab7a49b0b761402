// Draws a volume as rows of characters. A small one gets a character for each block, and a large
// one is scaled down to fit.
import ./bits { Bits }
import ./span { Span }
import ./volume { Volume }

const columns = 64
const max_cells = 16 * columns

// For a cell that's up to one, two, three or four quarters fragmented files.
const shades: [Char; 4] = ['░', '▒', '▓', '█']

pub fn is_scaled(volume: Volume) -> Bool { blocks_per_cell(volume) > 1 }

// The letter of the file with this index. The letters begin again after Z.
pub fn letter(index: Int, is_whole: Bool) -> Char {
  first: u8 = if is_whole { 'A' } else { 'a' }
  Char(first + u8(index % 26))
}

// Each row begins with the number of its first block.
pub fn draw(volume: Volume) -> Text {
  cells = if is_scaled(volume) { scaled_cells(volume) } else { block_cells(volume) }
  label_width = "{volume.block_count}".size + 2
  var text = ""
  for first in 0..cells.size by columns {
    text.add("{first * blocks_per_cell(volume)}".pad_start(label_width) + "  ")
    for cell in cells[first..min(first + columns, cells.size)] { text.push_char(cell) }
    text.push('\n')
  }

  text
}

pub fn legend(volume: Volume) -> Text {
  if not is_scaled(volume) {
    return "A whole file   a fragmented file   # pinned   . free\n"
  }

  "Each character is {blocks_per_cell(volume).with_noun("block")}.\n"
    + "= whole files   ░▒▓█ more and more fragmented files   # pinned   . free\n"
}

fn blocks_per_cell(volume: Volume) -> Int { max(volume.block_count.ceil_div(max_cells), 1) }

fn block_cells(volume: Volume) -> List<Char> {
  var cells: List<Char> = List.filled(volume.block_count, '.')
  for file in 0..volume.file_count() {
    numbers = volume.pieces.of_file(file)
    for piece in numbers.start..numbers.end {
      blocks = volume.pieces.blocks(piece)
      cells[blocks.start..blocks.end].fill(letter(file, is_whole: numbers.size() == 1))
    }
  }

  for pin in volume.pins { cells[pin.start..pin.end].fill('#') }
  cells
}

fn scaled_cells(volume: Volume) -> List<Char> {
  scale = blocks_per_cell(volume)
  var whole = List.filled(volume.block_count.ceil_div(scale), 0), pinned = copy whole
  for file in 0..volume.file_count() {
    numbers = volume.pieces.of_file(file)
    if numbers.size() == 1 {
      count_blocks(edit whole, volume.pieces.blocks(numbers.start), scale)
    }
  }

  used = volume.used()
  var taken: Bits = copy used
  for pin in volume.pins {
    count_blocks(edit pinned, pin, scale)
    _ = taken.add_span(pin)
  }

  List.filled_by(whole.size, cell => {
    blocks = Span { start: cell * scale, end: min((cell + 1) * scale, volume.block_count) }
    fragmented = used.count_in(blocks) - whole[cell]
    free = blocks.size() - taken.count_in(blocks)
    symbol(blocks.size(), whole[cell], fragmented, pinned[cell], free)
  })
}

// Adds to each cell's count the blocks that the span has in it.
inline fn count_blocks(edit counts: [Int], span: Span, scale: Int) {
  var cell = span.start / scale, start = span.start
  while span.end > (cell + 1) * scale {
    counts[cell] += (cell + 1) * scale - start
    cell += 1
    start = cell * scale
  }

  counts[cell] += span.end - start
}

// Fragmented files are what the map is for, so they show from a twentieth of a cell up. A pinned
// block may be in a file too.
fn symbol(size: Int, whole: Int, fragmented: Int, pinned: Int, free: Int) -> Char {
  if 2 * pinned > size { return '#' }
  if 20 * fragmented >= size { return shades[(4 * fragmented).ceil_div(size) - 1] }
  if 2 * free > size { return '.' }
  if whole >= pinned { '=' } else { '#' }
}
