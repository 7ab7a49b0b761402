// Finds a hole by its size. Of several that have the same size, it chooses the one added last.
//
// Each size has a stack of the starts of its holes. The block map says which holes there really
// are, so one that has gone needn't be removed. It's dropped when it comes to the top, or when its
// stack has grown enough to be swept.
import ./block_map { BlockMap }
import ./marks { Marks }
import ./span { Span }

// The stacks of sizes below this are in a list, and the others are in a map.
const listed_sizes = 256

// A shorter stack than this is never swept.
const least_swept = 256

pub type Holes {
  pub readonly largest: Span = Span { start: 0, end: 0 },  // as of the last `find_largest`
  sizes: Marks,                                            // any whose stack isn't empty
  size_bound: Int = 0,                                     // none of those is larger
  small: List<Stack> = List.filled(listed_sizes, Stack {}),
  large: Map<Int, Stack> = Map(),
}

type Stack { starts: List<Int> = [], sweep_at: Int = least_swept }

// Adds the map's holes, in their order on the disk.
pub simd fn Holes.new(map: BlockMap) -> Holes {
  var holes = Holes { sizes: Marks(map.block_count) }
  map.each_hole(hole => {
    holes.stack(hole.size()).starts.push(hole.start)
    holes.add_size(hole.size())
  })

  for edit stack in holes.small { stack.postpone_sweep() }
  holes.find_largest(map)
  holes
}

// Has to be called whenever a hole appears, even if it has been there before.
pub inline fn Holes.add(edit self, edit map: BlockMap, hole: Span) {
  edit stack = @stack(hole.size())
  stack.starts.push(hole.start)
  if stack.starts.size > stack.sweep_at { stack.sweep(edit map, hole.size()) }
  @add_size(hole.size())
}

inline fn Holes.add_size(edit self, size: Int) {
  @sizes.add(size)
  @size_bound = max(@size_bound, size)
}

// Returns the smallest hole of at least `size` blocks.
pub inline fn Holes.best_fit(edit self, map: BlockMap, size: Int) -> Span? {
  var least = size
  while least <= @size_bound {
    found = try @sizes.at_least(least)
    if @newest(map, found) is some(hole) { return hole }
    least = found + 1
  }

  none
}

// Forgets the hole that `best_fit` has just returned, which saves finding out later that it's gone.
pub inline fn Holes.forget(edit self, hole: Span) { _ = @stack(hole.size()).starts.pop() }

// Brings `largest` up to date. It's empty if there's no hole.
pub simd fn Holes.find_largest(edit self, map: BlockMap) {
  @largest = Span { start: 0, end: 0 }
  while @sizes.at_most(@size_bound) is some(size) {
    @size_bound = size
    @largest = @newest(map, size) else continue
    return
  }
}

inline fn Holes.stack(edit self, size: Int) -> edit Stack {
  if size < listed_sizes { @small[size] } else { @large.get_or_insert(size, Stack {}) }
}

inline fn Holes.newest(edit self, map: BlockMap, size: Int) -> Span? {
  edit starts = @stack(size).starts
  while starts.last() is some(start) {
    if is_hole(map, start, size) { return Span { start, end: start + size } }
    starts.pop()
    if starts.get(starts.size - 3) is some(older) { map.prefetch(older) }
  }

  @sizes.remove(size)
  if size >= listed_sizes { _ = @large.swap_remove(size) }
  none
}

inline fn is_hole(map: BlockMap, start: Int, size: Int) -> Bool {
  if size > 62 {
    return not map.is_free(start - 1) and map.hole_end(start) == start + size
  }

  map.used_from(start - 1) <<% (62 - size) == (1 << 63) | (u64(1) << (62 - size))
}

fn Stack.postpone_sweep(edit self) { @sweep_at = 4 * @starts.size + least_swept }

// Keeps just the newest entry for each hole that's still there.
simd fn Stack.sweep(edit self, edit map: BlockMap, size: Int) {
  edit starts = @starts[..]
  var kept = starts.size
  for index in reverse 0..starts.size {
    map.prefetch(starts[max(index - 16, 0)])
    start = starts[index]
    is_kept = is_hole(map, start, size)
    starts[kept - 1] = start
    kept -= Int(is_kept)
    map.toggle_hidden(start, is_kept)
  }

  @starts.remove_range(0, kept)
  for start in @starts { map.toggle_hidden(start, true) }
  @postpone_sweep()
}
