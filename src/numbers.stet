// A list of sizes or positions. Each takes four bytes, unless some need more than that.
pub type Numbers {
  low: List<u32> = [],
  high: List<u32> = [],  // the upper halves, as far as the last one that isn't zero
  pub readonly items: ProofOnly<List<Int>> = proof_only([]),  // the plain list that it stands for
}
  claim @high.size <= @low.size and @items.size == @low.size
  claim every index, item in @items { item == upper_half(@high, index) * (1 << 32) + @low[index] }

spec fn upper_half(high: [u32], index: Int) -> Int { high.get(index) else 0 }

pub fn Numbers.new() -> Numbers {
  claim result.items == []

  Numbers {}
}

pub fn Numbers.zeros(count: Int) -> Numbers {
  claim result.items.size == count and every item in result.items { item == 0 }

  Numbers { low: List.filled(count, u32(0)), items: proof_only(range_list(0, count).map(_ => 0)) }
}

pub inline fn Numbers.count(self) -> Size {
  claim result == @items.size

  @low.size
}

pub inline fn Numbers.get(self, index: Int) -> Size {
  claim 0 <= index < @items.size and result == @items[index]

  low = Int(@low[index])
  if index >= @high.size { return low }
  Int(@high[index]) * (1 << 32) + low
}

pub inline fn Numbers.set(edit self, index: Int, number: Int) {
  claim 0 <= index < old @items.size and @items == (old @items).with_item_at(index, number)

  @low[index] = u32.wrap(number)
  if number >> 32 != 0 or index < @high.size { set_high(edit @high, index, number) }
  @items = proof_only(@items.with_item_at(index, number))
}

pub inline fn Numbers.push(edit self, number: Int) {
  claim @items == old @items + [number]

  @low.push(u32.wrap(number))
  if number >> 32 != 0 { set_high(edit @high, @low.size - 1, number) }
  @items = proof_only(@items + [number])
}

fn set_high(edit high: List<u32>, index: Int, number: Int) {
  high.grow_to(index + 1, 0)
  high[index] = u32(number >> 32)
}

pub fn Numbers.extend(edit self, more: Numbers) {
  claim @items == old @items + more.items

  if not more.high.is_empty() {
    @high.grow_to(@low.size, 0)
    @high.extend(more.high)
  }

  @low.extend(more.low)
  @items = proof_only(@items + more.items)
}

pub fn Numbers.reserve(edit self, more: Int) {
  claim @items == old @items

  @low.reserve_exact(more)
}

pub inline fn Numbers.prefetch(self, index: Int) { @low.prefetch(index) }
