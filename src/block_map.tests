import random

type State = free | stuck | first | later

const disk_size = 700

// Returns a span of blocks that are all free or all used, which is sometimes several cells long.
fn any_span(edit rng: random.Rng, states: [State]) -> Span {
  start = rng.below(disk_size)
  size = 1 + rng.below(if rng.chance(0.3) { 300 } else { 9 })
  is_free = states[start] is :free
  same = states[start..].find_where(state => (state is :free) != is_free) else disk_size - start
  Span { start, end: start + min(size, same) }
}

fn check(map: BlockMap, states: [State]) {
  for block in 0..disk_size {
    cell = map.window(block)
    expect map.is_free(block) == (states[block] is :free)
    expect (cell.stuck() & 1 == 1) == (states[block] is :stuck)
    expect (cell.firsts() >> 63 == 1) == (states.get(block + 63) == :first)
    expect map.hole_end(block)
      == block + (states[block..].find_where(state => state != :free) else disk_size - block)
    expect map.hole_start(block) == (states[..block].find_last_where(s => s != :free) else -1) + 1
    expect map.overhang_after(block, disk_size)
      == (states[block..].find_where(state => state != :later) else disk_size - block)
    expect map.overhang_before(block, disk_size)
      == block - (states[..=block].find_last_where(state => state != :later) else -1)

    free = states[block..].find(:free).map(offset => block + offset)
    expect map.hole_from(block)
      == free.map(at => Span { start: map.hole_start(at), end: map.hole_end(at) })
  }
}

test "the map agrees with a state for each block" (seed: u32) {
  var rng = random.new(seed), states = List.filled(disk_size, State.free)
  var (map, _) = map_blocks(disk_size, Bits(disk_size), Bits(disk_size), pins: [])
  for _ in 0..30 {
    span = any_span(edit rng, states)
    is_free = states[span.start] is :free
    if is_free { map.occupy(span) } else { map.release(span) }
    if rng.chance(0.2) {
      map.undo()
      continue
    }

    map.keep()
    states[span.start..span.end].fill(if is_free { :stuck } else { :free })
    if is_free and rng.chance(0.7) {
      map.make_piece(span)
      states[span.start..span.end].fill(:later)
      states[span.start] = :first
    }
  }

  check(map, states)
}
