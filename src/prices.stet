// Sets each pass's price, which is the most blocks that it will move for one seek.
//
// A file's price is in proportion to its reads, so that every extra seek is worth the same. The
// prices that are kept here are the busiest file's.
import ./pieces { Pieces }
import ./reads { Count, Reads, default_reads, max_count }

// The busiest file's price is never above what gives the least read the whole budget.
type Price = i128 where 0 <= it <= i128(1 << 56) * max_count
type SomeReads = Count where it > 0

pub type Prices {
  dearest_join: Int,

  // These are about the fragmented files that are read. If no reads are given, every file has the
  // same price, so for speed none is listed.
  candidates: List<Candidate>,
  most_reads: SomeReads,
  least_reads: SomeReads,

  // These are about the latest pass.
  price: Price = 0,
  stalled_price: Price = 0,
  pub readonly is_any_price: Bool = false,  // whether each file's is enough for any join
}

// A file, as it was before the first pass.
type Candidate { file: Int, reads: Int, seams: Int, dearest_join: Int }

// A join moves at most its run, obstacles of the same size, and one more as large at each edge.
// Only the group that shifts large obstacles for the named file can cost more, and it has no price.
pub inline fn dearest_join_in(files: Pieces, file: Int) -> Int { 4 * files.file_size(file) }

pub fn Prices.new(files: Pieces, reads: Reads?, seams_of: fn(Int) -> Int) -> Prices {
  var dearest_join = 0, candidates = List<Candidate>()
  for file in 0..files.file_count() {
    dearest = dearest_join_in(files, file)
    dearest_join = max(dearest_join, dearest)
    given = reads else continue
    seams = seams_of(file)
    if given.counts[file] > 0 and seams > 0 {
      candidates.push(Candidate { file, reads: given.counts[file], seams, dearest_join: dearest })
    }
  }

  most_reads = candidates.max_by(file => file.reads)?.reads else default_reads
  least_reads = candidates.min_by(file => file.reads)?.reads else default_reads
  Prices { dearest_join, candidates, most_reads, least_reads }
}

// Too high a price spends a small budget on whole files, when parts of them would save more. Too
// low a price joins parts, and then moves them again to join the whole. On sample volumes, twice
// the budget for each seam did best, so that's the price if the files have equal reads.
// Fewer than four `quarters` ask for that part of it.
//
// Otherwise it's raised for as long as the files could spend no more than twice the budget in all,
// or twice what they could in the last pass, and the least read gets no more than that even price.
pub fn Prices.raise(edit self, budget: Int, seams: Int, has_stalled: Bool, quarters: Int) {
  even_price = max(2 * budget * quarters / (4 * seams), 1)
  allowance = 2 * max(@demand(@price), i128(budget) * @most_reads)
  var price = max(2 * @price, i128(even_price))
  while 2 * price <= @giving_all(even_price) and @demand(2 * price) <= allowance { price *= 2 }

  @is_any_price = price >= @giving_all(min(budget, @dearest_join))
  @stalled_price = if has_stalled and not @is_any_price { @price } else { 0 }
  @price = min(price, @giving_all(budget))
}

// Returns the lowest price that makes every file's own at least `least`.
fn Prices.giving_all(self, least: Int) -> i128 {
  (i128(least) * @most_reads + @least_reads - 1) / @least_reads
}

// Returns the most that the files could spend at this price, times `most_reads`. One file can only
// spend so much, so a very busy one doesn't hold down the others' prices.
fn Prices.demand(self, price: i128) -> i128 {
  @candidates.sum(file => {
    most = i128(file.dearest_join) * @most_reads
    for_one_seek = price * file.reads
    if for_one_seek >= most { most } else { min(for_one_seek * file.seams, most) }
  })
}

// Of the candidates that `is_counted`, returns the middle one's reads, or the lower of two.
pub fn Prices.median_reads(self, is_counted: fn(Int) -> Bool) -> Int? {
  var counts = @candidates.filter_map(each => if is_counted(each.file) { each.reads } else { none })
  counts.sort_by_int(count => count)
  counts.get((counts.size - 1) / 2)
}

// What a join in one file may cost: a price for each seek, and a budget for all of it.
pub type Terms {
  pub readonly reads: Int,
  budget: Int,
  pub readonly price: Int,  // less a fraction, which is `remainder` over `divisor`
  remainder: Int,
  divisor: Int,
  pub readonly stalled_price: Int,  // runs that this covers are left out
}

pub inline fn Prices.terms(self, reads: Count, budget: Int) -> Terms {
  claim never panics

  (price, remainder) = @share(@price, reads)
  stalled_price = @share(@stalled_price, reads).0
  Terms { reads, budget, price, remainder, divisor: @most_reads, stalled_price }
}

// Returns a file's own price and its remainder. No join costs more than an Int holds. A file that
// was whole before the first pass may have more than `most_reads`.
inline fn Prices.share(self, price: Price, reads: Count) -> (Int, Int) {
  // This spares a slow division.
  if reads == @most_reads { return (Int(min(price, Int.max_value())), 0) }
  whole = price * reads / @most_reads
  (Int(min(whole, Int.max_value())), Int(price * reads - whole * @most_reads))
}

// The price already allows for the file's reads, so each of the `seams` that are joined counts
// once.
pub inline fn Terms.max_cost(self, seams: Int) -> Int {
  whole = min(@price.checked_mul(seams) else @budget, @budget)
  if @remainder == 0 { whole } else { min(whole + @remainder * seams / @divisor, @budget) }
}
