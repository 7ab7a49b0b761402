const disk_size = 20

type Block = Int where 0 <= it < disk_size

fn free_runs(is_free: [Bool]) -> List<Span> {
  var runs = List<Span>()
  for block, free in is_free {
    if not free { continue }
    if block == 0 or not is_free[block - 1] { runs.push(Span { start: block, end: block }) }
    runs[runs.size - 1].end += 1
  }

  runs
}

// Each step frees or takes a run of blocks that are all in the other state.
test "holes agree with a flag for each block" (steps: List<(Block, Block)>) {
  var holes = Holes(disk_size), is_free = [false; disk_size]
  for (start, extra) in steps {
    was_free = is_free[start]
    var span = Span { start, end: start + 1 }
    while span.size() <= extra and is_free.get(span.end) == was_free { span.end += 1 }
    if was_free { holes.occupy(span) } else { holes.release(span) }
    is_free[span.start..span.end].fill(not was_free)

    runs = free_runs(is_free)
    expect holes.largest().map(hole => hole.size()) == runs.map(run => run.size()).max()
    if holes.largest() is some(hole) { expect runs.has(hole) }
    expect holes.free_in(Span { start: 3, end: 12 }) == is_free[3..12].count(free => free)
    for n in 0..=disk_size {
      expect holes.first_from(n) == runs.first_where(run => run.end > n)
      fit = holes.best_fit(n + 1)
      expect fit?.size() == runs.map(run => run.size()).filter(size => size > n).min()
      if fit is some(hole) { expect runs.has(hole) }
    }
  }
}
