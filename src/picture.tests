// Small volumes for tests, drawn with a word for each block:
//
//   a0   the first block of the file a, which goes on with a1
//   a0!  the same, pinned
//   !    a pinned block that no file has
//   .    a free block
import random
import ./disk { Move, Shift }
import ./plain_planner { BlockMove }
import ./volume { File, Volume }

pub fn volume_of(picture: Str) -> Volume {
  words = picture.words().list()
  var text = "blocks {words.size}\n"
  for letter in "abcdefgh".chars {
    var line = "", index = 0
    while words.find_where(word => word.trim_suffix("!") == "{letter}{index}") is some(block) {
      line.add(" {block}")
      index += 1
    }

    if index > 0 { text.add("file {letter}{line}\n") }
  }

  for block, word in words {
    if word.ends_with("!") { text.add("pin {block}\n") }
  }

  volume.parse(text) catch e { panic("{e}") }
}

pub fn picture_of(drawn: Volume) -> Text {
  var words: List<Text> = List.filled(drawn.block_count, "")
  for file in files_of(drawn) {
    var index = 0
    for piece in file.pieces {
      for block in piece.start..piece.end {
        words[block] = "{file.name}{index}"
        index += 1
      }
    }
  }

  for pin in drawn.pins {
    for block in pin.start..pin.end { words[block].add("!") }
  }

  words.map(word => if word.is_empty() { "." } else { word[..] }).join(" ")
}

// Draws a disk of short pieces in any order, with as few as no free blocks.
pub fn random_picture(seed: u32) -> Text {
  var rng = random.new(seed), stretches = List<List<Text>>()
  pin_chance = F64(rng.below(3)) * 0.08
  for letter in "abcde"[..1 + rng.below(5)].chars {
    var index = 0
    for _ in 0..1 + rng.below(6) {
      var piece = List<Text>()
      for _ in 0..1 + rng.below(4) {
        piece.push("{letter}{index}{if rng.chance(pin_chance) { "!" } else { "" }}")
        index += 1
      }

      stretches.push(piece)
    }
  }

  for _ in 0..rng.below(3) { stretches.push(["!"]) }
  for _ in 0..rng.below(6) { stretches.push(List.filled(1 + rng.below(4), ".")) }
  rng.shuffle(edit stretches)
  stretches.flat_map(words => words).join(" ")
}

pub fn files_of(listed: Volume) -> List<File> {
  List.filled_by(listed.file_count(), file => {
    numbers = listed.pieces.of_file(file)
    pieces = List.filled_by(numbers.size(), index => listed.pieces.blocks(numbers.start + index))
    File { name: listed.name(file), pieces }
  })
}

pub fn text_of(written: Volume) -> Text {
  var bytes = List<u8>()
  written.write(more => bytes.extend(more))
  bytes.utf8_lossy()
}

// A group numbers its own slots. This numbers them across the disk, given each piece's first.
pub fn block_moves(shifts: [Shift], moves: [Move], first_slot: fn(Int) -> Int) -> List<BlockMove> {
  var slots = List<Int>()
  for shift in shifts {
    first = first_slot(shift.piece)
    for offset in 0..shift.size { slots.push(first + offset) }
  }

  moves.flat_map(move => List.filled_by(move.size, offset => {
    BlockMove { slot: slots[move.slot + offset], from: move.from + offset, to: move.to + offset }
  }))
}
