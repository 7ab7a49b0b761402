// A list of sizes or positions. Each takes four bytes, unless some need more than that.
pub type Numbers {
  low: List<u32> = [],
  high: List<u32> = [],  // the upper halves, as far as the last one that isn't zero
}

pub fn Numbers.new() -> Numbers { Numbers {} }

pub fn Numbers.zeros(count: Int) -> Numbers { Numbers { low: List.filled(count, u32(0)) } }

pub inline fn Numbers.count(self) -> Size { @low.size }

pub inline fn Numbers.get(self, index: Int) -> Size {
  low = Int(@low[index])
  if index >= @high.size { return low }
  Int(@high[index]) * (1 << 32) + low
}

pub inline fn Numbers.set(edit self, index: Int, number: Int) {
  @low[index] = u32.wrap(number)
  if number >> 32 != 0 or index < @high.size { @set_high(index, number) }
}

pub inline fn Numbers.push(edit self, number: Int) {
  @low.push(u32.wrap(number))
  if number >> 32 != 0 { @set_high(@low.size - 1, number) }
}

fn Numbers.set_high(edit self, index: Int, number: Int) {
  @high.grow_to(index + 1, 0)
  @high[index] = u32(number >> 32)
}

pub fn Numbers.extend(edit self, more: Numbers) {
  if not more.high.is_empty() {
    @high.grow_to(@low.size, 0)
    @high.extend(more.high)
  }

  @low.extend(more.low)
}

pub fn Numbers.reserve(edit self, more: Int) { @low.reserve_exact(more) }

pub inline fn Numbers.prefetch(self, index: Int) { @low.prefetch(index) }
