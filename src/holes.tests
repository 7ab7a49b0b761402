import ./bits { Bits }
import ./block_map { map_blocks }

const disk_size = 20

type Block = Int where 0 <= it < disk_size

fn free_runs(is_free: [Bool]) -> List<Span> {
  var runs = List<Span>()
  for block, free in is_free {
    if not free { continue }
    if block == 0 or not is_free[block - 1] { runs.push(Span { start: block, end: block }) }
    runs[runs.size - 1].end += 1
  }

  runs
}

// Each step frees or takes a run of blocks that are all in the other state.
test "holes agree with a flag for each block" (steps: List<(Block, Block)>) {
  var (map, _) =
    map_blocks(disk_size, Bits(disk_size), Bits(disk_size), [Span { start: 0, end: disk_size }])
  var holes = Holes(map), is_free = [false; disk_size], by_age = List<Span>()
  for (start, extra) in steps {
    was_free = is_free[start]
    var span = Span { start, end: start + 1 }
    while span.size() <= extra and is_free.get(span.end) == was_free { span.end += 1 }
    if was_free { map.occupy(span) } else { map.release(span) }
    map.keep()
    is_free[span.start..span.end].fill(not was_free)

    // Each new hole is added many times over, so that its stack gets swept.
    runs = free_runs(is_free)
    by_age.retain(hole => runs.has(hole))
    for run in runs.filter(run => not by_age.has(run)) {
      for _ in 0..100 { holes.add(edit map, run) }
      by_age.insert(0, run)
    }

    holes.find_largest(map)
    expect holes.largest == (by_age.min_by(hole => -hole.size()) else Span { start: 0, end: 0 })
    for n in 0..=disk_size {
      expect map.hole_from(n) == runs.first_where(run => run.end > n)
      expect holes.best_fit(map, n + 1)
        == by_age.filter(hole => hole.size() > n).min_by(hole => hole.size())
    }
  }
}
