// A plain version of the planner, which the real one has to match move for move. It keeps the
// pieces and the holes in lists, and searches them from end to end.
import ./span { Span }

pub data BlockMove { slot: Int, from: Int, to: Int }

type Piece { file: Int, slot: Int, start: Int, size: Int }
type Shift { piece: Piece, to: Int }
type Landing { start: Int, cost: Int }
type Offer { slots: Span, extra_seeks: Int, cost: Int }
type Change = occupied(Span) | released(Span)

type Planner {
  block_count: Int,
  pins: List<Span>,
  reads: List<Int>,          // by file
  pieces: List<Piece> = [],  // in order of slot
  holes: List<Span> = [],    // the newest is last
  changes: List<Change> = [],
  offers: List<Offer> = [],
  budget: Int,
  too_few_reads: Int = 0,
  most_reads: Int = 1,
  price: i128 = 0,  // for a file that has the most reads
  stalled_price: i128 = 0,
}

// Returns the groups of moves for files that have these pieces and reads.
pub fn plain_plan(
  block_count: Int,
  files: [List<Span>],
  reads: [Int],
  pins: [Span],
  budget: Int,
  named: Int?,
) -> List<List<BlockMove>> {
  var planner = Planner { block_count, pins: copy pins, reads: copy reads, budget }
  var groups = List<List<BlockMove>>()
  var file_slots = List<Span>(), slot = 0
  for file, spans in files {
    file_slots.push(span_at(slot, spans.sum(span => span.size())))
    for span in spans {
      planner.pieces.push(Piece { file, slot, start: span.start, size: span.size() })
      slot += span.size()
    }
  }

  planner.list_holes()
  if planner.holes.is_empty() { return groups }
  dearest_join = 4 * (file_slots.map(slots => slots.size()).max() else 0)
  if named is some(file) and reads[file] > 0 {
    groups.append(planner.join_named(file, file_slots[file], dearest_join))
  }

  // The real planner also has a limit on later rounds, which only a far larger volume can reach.
  loop {
    planner.list_holes()
    made = planner.plan_round(file_slots, dearest_join)
    if made.is_empty() { return groups }
    groups.append(made)
  }
}

fn Planner.plan_round(edit self, file_slots: [Span], dearest_join: Int) -> List<List<BlockMove>> {
  var groups = List<List<BlockMove>>()
  (@too_few_reads, @price, @stalled_price) = (0, 0, 0)
  fragmented = @files_read().filter(file => file.size > 1)
  @most_reads = fragmented.map(file => @reads[file[0].file]).max() else 1
  least_reads = fragmented.map(file => @reads[file[0].file]).min() else 1
  var seams = @seams()
  while seams > 0 and @budget > 0 {
    even_price = max(2 * @budget / seams, 1)
    allowance = 2 * max(@demand(fragmented, @price), @scaled(@budget))
    @price = max(2 * @price, i128(even_price))
    while (2 * @price - 1) * least_reads < @scaled(even_price)
        and @demand(fragmented, 2 * @price) <= allowance {
      @price *= 2
    }

    @price = min(@price, (@scaled(@budget) - 1) / least_reads + 1)
    is_any_price = @price * least_reads >= @scaled(min(@budget, dearest_join))
    if is_any_price { @stalled_price = 0 }
    for file, slots in file_slots {
      if slots.size() > 0 and @reads[file] > @too_few_reads { @offer(slots) }
    }

    groups.append(@take_up_all())
    seams_before = replace(edit seams, @seams())
    has_stalled = (seams_before - seams) * 100 < seams_before
    if is_any_price and has_stalled {
      counts = fragmented.map(file => @reads[file[0].file]).filter(count => count > @too_few_reads)
      if seams == seams_before or counts.is_empty() { break }
      @too_few_reads = counts.sorted()[(counts.size - 1) / 2]
      seams = @seams()
    }

    @stalled_price = if has_stalled { @price } else { 0 }
  }

  groups
}

// Keeps the best plan for one file. Lower prices are only tried if the usual one's runs short.
fn Planner.join_named(
  edit self,
  file: Int,
  slots: Span,
  dearest_join: Int,
) -> List<List<BlockMove>> {
  start = Planner { ..self, reads: List.filled_by(@reads.size, other => Int(other == file)) }
  var best = copy start, groups = List<List<BlockMove>>()
  for quarters in [4, 3, 2, 1] {
    var alone = copy start
    made = alone.join_alone(slots, dearest_join, quarters)
    if alone.seams() < best.seams() { (best, groups) = (alone, made) }
    if quarters == 4 and (groups.is_empty() or best.budget >= 4 * slots.size()) { break }
  }

  var at_once = copy start
  if best.seams() > 0 {
    if at_once.join_past_large(at_once.run(slots)) is some(group) {
      (best, groups) = (at_once, [group])
    } else if not groups.is_empty() and best.join_past_large(best.run(slots)) is some(group) {
      groups.push(group)
    }
  }

  (@pieces, @budget) = (best.pieces, best.budget)
  groups
}

// Joins the only file that's read, until no price can buy another seek. The real planner also has a
// limit on stalled passes, which only a far larger file can reach.
fn Planner.join_alone(
  edit self,
  slots: Span,
  dearest_join: Int,
  quarters: Int,
) -> List<List<BlockMove>> {
  var groups = List<List<BlockMove>>(), has_stalled = false
  while @seams() > 0 and @budget > 0 {
    (seams, budget) = (@seams(), @budget)
    @price = min(max(2 * @price, i128(max(budget * quarters / (2 * seams), 1))), i128(budget))
    is_any_price = @price >= min(budget, dearest_join)
    if is_any_price { @stalled_price = 0 }
    if @take_up(Offer { slots, extra_seeks: seams, cost: budget }) is some(group) {
      groups.push(group)
    } else if not has_stalled and @join_anywhere(@run(slots)) is some(group) {
      groups.push(group)
    }

    groups.append(@take_up_all())
    if is_any_price and @seams() == seams { break }
    has_stalled = (seams - @seams()) * 100 < seams
    @stalled_price = if has_stalled { @price } else { 0 }
  }

  groups
}

// Tries areas side by side, between the things that can't be moved out of the run's way.
fn Planner.join_anywhere(edit self, run: [Piece]) -> List<BlockMove>? {
  if run.any(piece => @has_pin(piece.blocks())) { return none }
  size = size_of(run)
  fixed = @pieces.filter(piece => piece.size > size or @has_pin(piece.blocks()))
  walls = fixed.map(piece => piece.blocks()) + @pins + [span_at(@block_count, 0)]
  var starts = List<Int>(), block = 0
  for wall in walls.sorted_by(span => span.start) {
    last = wall.start - size
    for start in block..last by size { starts.push(start) }
    if block <= last { starts.push(last) }
    block = max(block, wall.end)
  }

  @join_at_cheapest(run, starts, max_obstacle: size)
}

// Tries the areas around the largest pieces, and those that sliding a large obstacle could clear.
fn Planner.join_past_large(edit self, run: [Piece]) -> List<BlockMove>? {
  size = size_of(run)
  pinned = run.filter(piece => @has_pin(piece.blocks()))
  anchors = pinned + run.sorted_by(piece => -piece.size).first_items(8)
  var starts = anchors.map(anchor => anchor.start - (anchor.slot - run[0].slot))
  taken = @pieces.filter(piece => not run.has(piece)).map(piece => piece.blocks()) + @pins
  for large in @pieces.filter(piece => piece.size > size and not @has_pin(piece.blocks())) {
    start = taken.map(span => span.end).filter(end => end <= large.start).max() else 0
    end = taken.map(span => span.start).filter(next => next > large.start).min() else @block_count
    starts.extend([start, end - size, start + large.size, end - large.size - size])
  }

  @join_at_cheapest(run, Set.of(starts).keys().sorted(), max_obstacle: @block_count)
}

fn Planner.join_at_cheapest(
  edit self,
  run: [Piece],
  starts: [Int],
  max_obstacle: Int,
) -> List<BlockMove>? {
  found = @landings_at(run, starts, max_obstacle)
  for landing in found.filter(each => each.cost <= @budget).sorted_by(each => each.cost) {
    if @join(run, landing.start) is some(moves) { return moves }
  }

  none
}

fn Planner.list_holes(edit self) {
  taken = @pieces.map(piece => piece.blocks()) + @pins + [span_at(@block_count, 0)]
  var block = 0
  @holes.clear()
  for used in taken.sorted_by(span => span.start) {
    if block < used.start { @holes.push(Span { start: block, end: used.start }) }
    block = max(block, used.end)
  }
}

fn Planner.take_up_all(edit self) -> List<List<BlockMove>> {
  var groups = List<List<BlockMove>>()
  while best_offer(@offers) is some(index) {
    if @take_up(@offers.remove(index)) is some(group) { groups.push(group) }
  }

  groups
}

fn span_at(start: Int, size: Int) -> Span { Span { start, end: start + size } }
fn Piece.blocks(self) -> Span { span_at(@start, @size) }
fn size_of(run: [Piece]) -> Int { run.sum(piece => piece.size) }

fn best_offer(offers: [Offer]) -> Int? {
  if offers.is_empty() { return none }
  var best = 0
  for index, a in offers {
    b = offers[best]
    if (b.extra_seeks * a.cost, a.cost, a.slots.start)
        < (a.extra_seeks * b.cost, b.cost, b.slots.start) {
      best = index
    }
  }

  best
}

fn Planner.seams(self) -> Int { @files_read().sum(file => file.size - 1) }

fn Planner.files_read(self) -> List<List<Piece>> {
  files = @pieces.chunks_by(piece => piece.file).map(file => copy file)
  files.filter(file => @reads[file[0].file] > @too_few_reads)
}

fn Planner.extra_seeks(self, run: [Piece]) -> Int { @reads[run[0].file] * (run.size - 1) }

// A price times some extra seeks is compared with blocks in this form, to leave no fraction.
fn Planner.scaled(self, blocks: Int) -> i128 { i128(blocks) * @most_reads }

fn Planner.demand(self, files: [List<Piece>], price: i128) -> i128 {
  files.sum(file => min(price * @extra_seeks(file), @scaled(4 * size_of(file))))
}

fn Planner.run(self, slots: Span) -> List<Piece> {
  @pieces.filter(piece => span_at(piece.slot, piece.size).overlaps(slots))
}

fn Planner.has_pin(self, blocks: Span) -> Bool { @pins.any(pin => pin.overlaps(blocks)) }

fn Planner.offer(edit self, slots: Span) {
  run = @run(slots)
  if run.size < 2 { return }
  if run.all(piece => @scaled(8 * piece.size) <= @stalled_price * @reads[piece.file]) { return }
  if @landings(run).first() is some(cheapest) {
    @offers.push(Offer { slots, extra_seeks: @extra_seeks(run), cost: cheapest.cost })
  } else {
    @offer_parts(run)
  }
}

fn Planner.offer_parts(edit self, run: [Piece]) {
  if run.size < 3 { return }
  margin = if run.size > 16 { run.size / 4 } else { 0 }
  middle = run[margin..run.size - margin]
  hardest = middle.find_max_by(piece => (@has_pin(piece.blocks()), piece.size)) else panic("empty")
  shared = run[(margin + hardest).clamp(1, run.size - 2)]
  @offer(Span { start: run[0].slot, end: shared.slot + 1 })
  @offer(Span { start: shared.slot, end: run[run.size - 1].slot + 1 })
}

fn Planner.take_up(edit self, offer: Offer) -> List<BlockMove>? {
  run = @run(offer.slots)
  if run.size < 2 { return none }
  for landing in @landings(run) {
    if landing.cost * offer.extra_seeks * 8 > offer.cost * @extra_seeks(run) * 9 {
      @offers.push(Offer { slots: offer.slots, extra_seeks: @extra_seeks(run), cost: landing.cost })
      return none
    }

    if @join(run, landing.start) is some(moves) { return moves }
  }

  @offer_parts(run)
  none
}

fn Planner.landings(self, run: [Piece]) -> List<Landing> {
  var starts = List<Int>()
  var limit = Int(min(@price * @extra_seeks(run) / @most_reads, i128(@budget)))
  if run.first_where(piece => @has_pin(piece.blocks())) is some(pinned) {
    starts.push(pinned.start - (pinned.slot - run[0].slot))
  } else {
    for anchor in run.sorted_by(piece => -piece.size).first_items(8) {
      _ = starts.push_unique(anchor.start - (anchor.slot - run[0].slot))
    }

    if @best_fit(size_of(run)) is some(hole) {
      starts.push(hole.start)
      limit = min(limit, size_of(run))
    } else {
      near = [@largest(), @hole_from(run[0].start), @hole_from(run[run.size - 1].start)]
      for hole in near.filter_map(found => found) {
        _ = starts.push_unique(hole.start)
        _ = starts.push_unique(hole.end - size_of(run))
      }
    }
  }

  found = @landings_at(run, starts, max_obstacle: size_of(run))
  found.filter(landing => landing.cost <= limit).sorted_by(landing => landing.cost)
}

fn Planner.landings_at(self, run: [Piece], starts: [Int], max_obstacle: Int) -> List<Landing> {
  starts.filter_map(start => Landing { start, cost: try @cost_at(run, start, max_obstacle) })
}

fn Planner.cost_at(self, run: [Piece], start: Int, max_obstacle: Int) -> Int? {
  area = span_at(start, size_of(run))
  if area.start < 0 or area.end > @block_count { return none }
  shifts = own_shifts(run, start)
  if shifts.any(shift => @has_pin(span_at(shift.to, shift.piece.size))) { return none }
  moved = shifts.map(shift => shift.piece) + @obstacles(run, area)
  if moved.any(piece => piece.size > max_obstacle or @has_pin(piece.blocks())) { return none }
  size_of(moved)
}

fn own_shifts(run: [Piece], start: Int) -> List<Shift> {
  shifts = run.map(piece => Shift { piece, to: start + piece.slot - run[0].slot })
  shifts.filter(shift => shift.to != shift.piece.start)
}

fn Planner.obstacles(self, run: [Piece], area: Span) -> List<Piece> {
  found = @pieces.filter(piece => piece.blocks().overlaps(area) and not run.has(piece))
  found.sorted_by(piece => (-piece.size, piece.start))
}

fn Planner.join(edit self, run: [Piece], start: Int) -> List<BlockMove>? {
  @changes.clear()
  if @arrange(run, start) is some(shifts) {
    moves = schedule(shifts, spare: @largest()?.start else panic("no hole"))
    if moves.size <= @budget {
      @budget -= moves.size
      @apply(shifts)
      return moves
    }
  }

  // This changes which holes are newest, so even a join that fails affects later ones.
  for change in reverse @changes.take() {
    match change {
      :occupied(span) => @release(span)
      :released(span) => @occupy(span)
    }
  }

  none
}

fn Planner.arrange(edit self, run: [Piece], start: Int) -> List<Shift>? {
  area = span_at(start, size_of(run))
  while @hole_from(area.start) is some(hole) and hole.start < area.end {
    @occupy(Span { start: max(hole.start, area.start), end: min(hole.end, area.end) })
  }

  var shifts = List<Shift>(), homeless = List<Piece>()
  for obstacle in @obstacles(run, area) {
    if @rehouse(obstacle) is some(shift) { shifts.push(shift) } else { homeless.push(obstacle) }
  }

  shifts.append(own_shifts(run, start))
  for piece in shifts.map(shift => shift.piece) + homeless {
    left = piece.blocks()
    if left.start < area.start { @release(Span { ..left, end: min(left.end, area.start) }) }
    if left.end > area.end { @release(Span { ..left, start: max(left.start, area.end) }) }
  }

  for obstacle in homeless { shifts.push(try @rehouse(obstacle)) }
  shifts
}

fn Planner.rehouse(edit self, piece: Piece) -> Shift? {
  hole = try @best_fit(piece.size)
  @occupy(span_at(hole.start, piece.size))
  Shift { piece, to: hole.start }
}

fn Planner.apply(edit self, shifts: [Shift]) {
  for was in @pieces.take() {
    start = shifts.first_where(shift => shift.piece == was)?.to else was.start
    piece = Piece { ..was, start }
    if edit @pieces.last() is some(last)
        and last.file == piece.file
        and last.blocks().end == piece.start {
      last.size += piece.size
    } else {
      @pieces.push(piece)
    }
  }
}

fn Planner.hole_from(self, block: Int) -> Span? {
  @holes.filter(hole => hole.end > block).min_by(hole => hole.start)
}

// Of several holes of one size, these choose the newest.
fn Planner.best_fit(self, size: Int) -> Span? {
  @holes.reversed().filter(hole => hole.size() >= size).min_by(hole => hole.size())
}

fn Planner.largest(self) -> Span? { @holes.reversed().min_by(hole => -hole.size()) }

fn Planner.occupy(edit self, span: Span) {
  hole = @holes.remove(@holes.find_where(found => found.overlaps(span)) else panic("not free"))
  if hole.start < span.start { @holes.push(Span { ..hole, end: span.start }) }
  if span.end < hole.end { @holes.push(Span { ..hole, start: span.end }) }
  @changes.push(:occupied(span))
}

fn Planner.release(edit self, span: Span) {
  start = @holes.first_where(hole => hole.end == span.start)?.start else span.start
  end = @holes.first_where(hole => hole.start == span.end)?.end else span.end
  @holes.retain(hole => not hole.overlaps(Span { start, end }))
  @holes.push(Span { start, end })
  @changes.push(:released(span))
}

fn schedule(shifts: [Shift], spare: Int) -> List<BlockMove> {
  var waiting = Map<Int, BlockMove>()
  for shift in shifts {
    for offset in 0..shift.piece.size {
      from = shift.piece.start + offset
      waiting[from] = BlockMove { slot: shift.piece.slot + offset, from, to: shift.to + offset }
    }
  }

  var moves = List<BlockMove>(), ring_moves = List<BlockMove>()
  for first_block in waiting.keys() {
    var chain = List<BlockMove>(), block = first_block
    while waiting.swap_remove(block) is some(move) {
      chain.push(move)
      block = move.to
    }

    if block == first_block and chain.first() is some(first) {
      ring_moves.push(BlockMove { ..first, to: spare })
      ring_moves.append(chain[1..].reversed())
      ring_moves.push(BlockMove { ..first, from: spare })
    } else {
      moves.append(chain.reversed())
    }
  }

  moves + ring_moves
}
