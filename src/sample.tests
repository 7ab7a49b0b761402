import ./picture { files_of, text_of }
import ./volume

test "a sample has the files and the free space that were asked for" (
  count: u8,
  full: Fullness,
  pinned: Percent,
  seed: Int,
) {
  sample = scattered(count, full, pinned, seed)
  used = files_of(sample).sum(file => file.pieces.sum(piece => piece.size()))
  expect sample.file_count() == count
  expect sample.block_count == used * 100 / full
  expect text_of(volume.parse(text_of(sample))) == text_of(sample)
}

test "the seed chooses the sample" {
  expect text_of(scattered(9, 80, 5, seed: 1)) == text_of(scattered(9, 80, 5, seed: 1))
  expect text_of(scattered(9, 80, 5, seed: 1)) != text_of(scattered(9, 80, 5, seed: 2))
}

test "a sample has pins only if they're asked for" {
  expect scattered(9, 80, pinned: 0, seed: 1).pins.is_empty()
  expect scattered(9, 80, pinned: 100, seed: 1).pins.size >= 9
}
