// What the claims mean by a file's blocks and its fragments. To them, a file is the list of its
// blocks in reading order.

// Reading takes a seek for the first block, and for each that isn't next after the one before.
pub spec fn fragments_in(blocks: [Int]) -> Int {
  claim result >= 0 and (result == 0) == blocks.is_empty()

  last = blocks.last() else return 0
  earlier = blocks[..blocks.size - 1]
  fragments_in(earlier) + Int(not leads_to(earlier, last))
}

pub spec fn leads_to(blocks: [Int], next: Int) -> Bool {
  blocks.size > 0 and blocks[blocks.size - 1] + 1 == next
}

pub spec fn total_fragments(files: [List<Int>]) -> Int { files.sum(file => fragments_in(file)) }

// A file's extra seeks are its reads times its fragments beyond the first.
pub spec fn extra_seeks_in(blocks: [Int], reads: Int) -> Int {
  reads * max(fragments_in(blocks) - 1, 0)
}

pub spec fn total_extra_seeks(files: [List<Int>], reads: [Int]) -> Int {
  range_list(0, min(files.size, reads.size)).sum(file => extra_seeks_in(files[file], reads[file]))
}

// No file has more fragments than it had.
pub spec fn gains_none(before: [List<Int>], after: [List<Int>]) -> Bool {
  after.size == before.size
    and every file in 0..before.size { fragments_in(after[file]) <= fragments_in(before[file]) }
}

// The blocks of the pieces from `first` up to `end`, given each piece's first block and its size.
pub spec fn blocks_in(starts: [Int], sizes: [Int], first: Int, end: Int) -> List<Int> {
  decreases end - first

  last = end - 1
  if not (0 <= first <= last < min(starts.size, sizes.size)) { return [] }
  blocks_in(starts, sizes, first, last) + range_list(starts[last], starts[last] + sizes[last])
}

pub proof fn fragments_after_span(blocks: [Int], start: Int, end: Int) {
  require start < end
  decreases end - start
  claim fragments_in(blocks + range_list(start, end))
    == fragments_in(blocks) + Int(not leads_to(blocks, start))

  if start < end - 1 { fragments_after_span(blocks, start, end - 1) }
}

// Pieces have the same blocks in any list that has them, even `offset` places further on.
pub proof fn same_blocks(
  starts: [Int],
  sizes: [Int],
  first: Int,
  end: Int,
  new_starts: [Int],
  new_sizes: [Int],
  offset: Int,
) {
  require 0 <= first <= end <= min(starts.size, sizes.size)
  require 0 <= offset, end + offset <= min(new_starts.size, new_sizes.size)
  require every piece in first..end {
    new_starts[piece + offset] == starts[piece] and new_sizes[piece + offset] == sizes[piece]
  }

  decreases end - first
  claim blocks_in(new_starts, new_sizes, first + offset, end + offset)
    == blocks_in(starts, sizes, first, end)

  if first < end {
    same_blocks(starts, sizes, first, end - 1, new_starts, new_sizes, offset)
  }
}

// This is about the first `count` files, when only one has changed.
pub proof fn extra_seeks_after_change(
  was: [List<Int>],
  now: [List<Int>],
  file: Int,
  reads: [Int],
  count: Int,
) {
  require 0 <= count <= was.size == now.size, 0 <= file < min(was.size, reads.size)
  require every other in 0..was.size { other == file or now[other] == was[other] }
  require not was[file].is_empty(), not now[file].is_empty()
  decreases count

  spec change = if file < count { fragments_in(now[file]) - fragments_in(was[file]) } else { 0 }
  claim total_fragments(now[..count]) - total_fragments(was[..count]) == change
  claim total_extra_seeks(now[..count], reads) - total_extra_seeks(was[..count], reads)
    == reads[file] * change

  if count > 0 { extra_seeks_after_change(was, now, file, reads, count - 1) }
}
