// The free space, as holes that can be found by place or by size. No two holes touch.
import ./marks { Marks }
import ./span { Span }

pub type Holes {
  starts: Marks,
  ends: Marks,
  sizes: Marks,  // the sizes that some hole has

  // For each size, a stack of the starts of its holes. A hole that has gone stays in its stack
  // until it comes to the top, which saves searching for it. The top of a stack is always a real
  // hole.
  stacks: Map<Int, List<Int>>,
}

// Returns the holes of a disk that's full.
pub fn Holes.new(block_count: Int) -> Holes {
  Holes {
    starts: Marks(block_count),
    ends: Marks(block_count),
    sizes: Marks(block_count),
    stacks: Map(),
  }
}

// Returns the first hole that has `block` or lies beyond it.
pub fn Holes.first_from(self, block: Int) -> Span? {
  end = try @ends.at_least(block + 1)
  Span { start: @start_of_hole(end), end }
}

pub fn Holes.free_in(self, area: Span) -> Int {
  var free = 0, block = area.start
  while block < area.end and @first_from(block) is some(hole) and hole.start < area.end {
    free += min(hole.end, area.end) - max(hole.start, area.start)
    block = hole.end
  }

  free
}

// Returns the smallest hole of at least `size` blocks.
pub fn Holes.best_fit(self, size: Int) -> Span? {
  @sizes.at_least(size).map(found => @hole_of_size(found))
}

pub fn Holes.largest(self) -> Span? { @sizes.last().map(size => @hole_of_size(size)) }

// Frees blocks that are in use.
pub fn Holes.release(edit self, span: Span) {
  var hole = span
  if @ends.has(span.start) {
    hole.start = @start_of_hole(span.start)
    @remove(Span { start: hole.start, end: span.start })
  }

  if @starts.has(span.end) {
    hole.end = @ends.at_least(span.end + 1) else panic("a hole has an end")
    @remove(Span { start: span.end, end: hole.end })
  }

  @add(hole)
}

// Takes blocks that are free.
pub fn Holes.occupy(edit self, span: Span) {
  hole = @first_from(span.start) else panic("only free blocks are occupied")
  if span.start < hole.start or span.end > hole.end { panic("only free blocks are occupied") }

  @remove(hole)
  if hole.start < span.start { @add(Span { start: hole.start, end: span.start }) }
  if span.end < hole.end { @add(Span { start: span.end, end: hole.end }) }
}

fn Holes.start_of_hole(self, end: Int) -> Int {
  @starts.at_most(end - 1) else panic("a hole has a start")
}

fn Holes.add(edit self, hole: Span) {
  @starts.add(hole.start)
  @ends.add(hole.end)
  @sizes.add(hole.size())
  @stacks.get_or_insert(hole.size(), []).push(hole.start)
}

fn Holes.remove(edit self, hole: Span) {
  @starts.remove(hole.start)
  @ends.remove(hole.end)
  edit stack = @stacks.get(hole.size()) else panic("a hole is in its stack")
  if stack.last() != hole.start { return }

  _ = stack.pop()
  while stack.last() is some(start) {
    if @starts.has(start) and @ends.at_least(start + 1) == start + hole.size() { return }
    _ = stack.pop()
  }

  @sizes.remove(hole.size())
}

fn Holes.hole_of_size(self, size: Int) -> Span {
  start = @stacks.get(size)?.last() else panic("a marked size has a hole")
  Span { start, end: start + size }
}
