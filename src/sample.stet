// Makes up a scattered volume to try the defragmenter on.
import random
import ./span { Span }
import ./volume { File, Volume }

pub type Percent = Int where 0 <= it <= 100
pub type Fullness = Int where 1 <= it <= 100

const max_pieces = 12

// A stretch of the disk, before it's given a place.
type Stretch = piece(file: Int, index: Int, size: Int) | gap(size: Int)

// Files fill `full` percent of the disk, and about `pinned` percent of their pieces have a pin.
pub fn scattered(file_count: Size, full: Fullness, pinned: Percent, seed: Int) -> Volume {
  var rng = random.new(seed), stretches = List<Stretch>(), used = 0
  var places = List.filled(file_count, List<Span>())
  for file in 0..file_count {
    for index in 0..1 + rng.below(max_pieces) {
      size = draw_size(edit rng)
      stretches.push(:piece(file, index, size))
      places[file].push(Span { start: 0, end: 0 })
      used += size
    }
  }

  var free = used * (100 - full) / full
  while free > 0 {
    size = min(draw_size(edit rng), free)
    stretches.push(:gap(size))
    free -= size
  }

  rng.shuffle(edit stretches)
  var pins = List<Span>(), block = 0
  for stretch in stretches {
    match stretch {
      :gap(size) => block += size
      :piece(file, index, size) => {
        places[file][index] = Span { start: block, end: block + size }
        if rng.below(100) < pinned { pins.push(Span { start: block, end: block + 1 }) }
        block += size
      }
    }
  }

  var files = List<File>()
  for number, pieces in take places { files.push(File { name: "f{number + 1}", pieces }) }
  Volume(block, files, pins) catch e { panic("the stretches overlap: {e}") }
}

// Most sizes are a few blocks, and some are up to 32.
fn draw_size(edit rng: random.Rng) -> Int {
  largest = 2 << rng.below(5)
  1 + rng.below(largest)
}
