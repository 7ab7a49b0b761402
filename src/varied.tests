// Makes up the text of volumes of many shapes: roomy or full, with tiny pieces or wide ones, and
// with a file's pieces far apart or almost in order.
import random

// Each file's pieces are numbered, and a stretch that no file has is a hole or a bad area.
type Stretch = piece(file: Int, index: Int, size: Int) | hole(size: Int) | bad(size: Int)

pub fn varied_volume(seed: u32) -> Text {
  var rng = random.new(seed), stretches = List<Stretch>(), words = List<List<Text>>()
  largest = pick(edit rng, [1, 3, 8, 8, 32, 150, 900])
  most_pieces = pick(edit rng, [3, 6, 12, 40])
  for file in 0..1 + rng.below(120 / most_pieces) {
    words.push(List.filled(rng.below(most_pieces + 1), ""))
    for index in 0..words[file].size {
      stretches.push(:piece(file, index, draw_size(edit rng, largest)))
    }
  }

  var others = List<Stretch>()
  for _ in 0..pick(edit rng, [1, 3, 10, 30]) { others.push(:hole(draw_size(edit rng, largest))) }
  for _ in 0..pick(edit rng, [0, 0, 1, 4]) { others.push(:bad(draw_size(edit rng, largest))) }
  if rng.chance(0.1) { others.push(:hole(rng.below(9000))) }
  for other in others { stretches.insert(rng.below(stretches.size + 1), other) }

  reach = pick(edit rng, [2, 6, 999, 999])
  for at in 0..stretches.size {
    stretches.swap(at, at + rng.below(min(reach, stretches.size - at)))
  }

  pin_chance = F64(pick(edit rng, [0, 0, 3, 20])) / 100.0
  var pins = "", block = 0
  for stretch in stretches {
    match stretch {
      :hole(size) => block += size
      :bad(size) => {
        pins.add(" {block}-{block + size - 1}")
        block += size
      }
      :piece(file, index, size) => {
        words[file][index] = "{block}-{block + size - 1}"
        if rng.chance(pin_chance) { pins.add(" {block + rng.below(size)}") }
        block += size
      }
    }
  }

  var text = "blocks {block}\n"
  for file, pieces in words { text.add("file f{file} {pieces.join(" ")}\n") }
  text + "pin{pins}\n"
}

fn pick(edit rng: random.Rng, choices: [Int]) -> Int { choices[rng.below(choices.size)] }

fn draw_size(edit rng: random.Rng, largest: Int) -> Int {
  limit = 1 + rng.below(largest)
  1 + rng.below(limit)
}
