// A flag for each number in a range, which can be set and tested a span at a time.
import ./span { Span }

pub type Bits { pub readonly words: List<u64> }

pub spec fn Bits.is_set(self, n: Int) -> Bool {
  opaque
  0 <= n < 64 * @words.size and has_bit(@words[n / 64], n % 64)
}

// Returns flags that are all clear, for the numbers from 0 to `largest`.
pub fn Bits.new(largest: Int) -> Bits {
  claim every n: Int { not result.is_set(n) }

  Bits { words: List.filled((largest >> 6) + 1, u64(0)) }
}

// Returns a word with just the bit that stands for `n`.
pub inline fn bit(n: Int) -> u64 { u64(1) << (n & 63) }

// Passes on the position of each bit that's set, lowest first.
pub inline fn each_bit(word: u64, visit: fn(Int)) {
  var left = word
  while left != 0 {
    visit(left.trailing_zeros())
    left &= left - 1
  }
}

// Passes on the index of each word that a span has bits in, and those bits. It can't be empty.
pub inline fn each_word(span: Span, visit: fn(Int, u64)) {
  last = (span.end - 1) >> 6
  var index = span.start >> 6, mask = u64.max_value() <<% (span.start & 63)
  while index < last {
    visit(index, mask)
    index += 1
    mask = u64.max_value()
  }

  visit(last, mask & (u64.max_value() >> (~(span.end - 1) & 63)))
}

pub inline fn Bits.has(self, n: Int) -> Bool {
  claim n >= 0 and result == @is_set(n)

  @words[n >> 6] & bit(n) != 0
}

pub inline fn Bits.add(edit self, n: Int) {
  claim every other: Int { @is_set(other) == (other == n or (old self).is_set(other)) }

  @words[n >> 6] |= bit(n)
}

pub inline fn Bits.remove(edit self, n: Int) {
  claim every other: Int { @is_set(other) == (other != n and (old self).is_set(other)) }

  @words[n >> 6] &= ~bit(n)
}

pub inline fn Bits.prefetch(self, n: Int) { @words.prefetch(n >> 6) }

pub inline fn Bits.flip(edit self, n: Int) { @words[n >> 6] ^= bit(n) }

pub simd fn Bits.count(self) -> Int { @words.sum(word => word.count_ones()) }

pub simd fn Bits.count_in(self, span: Span) -> Int {
  var count = 0
  each_word(span, (index, mask) => { count += (@words[index] & mask).count_ones() })
  count
}

pub fn Bits.flip_all(edit self, other: Bits) {
  for index, word in other.words { @words[index] ^= word }
}

// Leaves a flag set if an odd number were set up to it, including its own.
pub fn Bits.fill_between_edges(edit self) {
  var carry: u64 = 0
  for edit word in @words {
    for power in 0..6 { word ^= word <<% (1 << power) }
    word ^= carry
    carry = 0 -% (word >> 63)
  }
}

// Sets a span's flags, and returns whether they were all clear.
pub inline fn Bits.add_span(edit self, span: Span) -> Bool {
  require 0 <= span.start < span.end
  claim every n: Int { @is_set(n) == (span.has(n) or (old self).is_set(n)) }
  claim result == every n in span.start..span.end { not (old self).is_set(n) }

  var were_clear = true
  spec var done = span.start
  each_word(span, (index, mask) => {
    invariant done == min(max(64 * index, span.start), span.end)
    invariant every n: Int {
      @is_set(n) == (span.start <= n < done or (old self).is_set(n))
    }

    invariant were_clear == every n in span.start..done { not (old self).is_set(n) }

    prove every k in 0..64 { has_bit(mask, k) == span.has(64 * index + k) }
    were_clear &= @add_word(index, mask)
    spec done = min(64 * index + 64, span.end)
  })

  were_clear
}

// Sets the flags that `mask` has in one word, and returns whether they were all clear.
inline fn Bits.add_word(edit self, index: Int, mask: u64) -> Bool {
  claim every n: Int {
    @is_set(n) == (has_bit(mask, n - 64 * index) or (old self).is_set(n))
  }

  claim result == every n in 64 * index..64 * index + 64 {
    not (has_bit(mask, n - 64 * index) and (old self).is_set(n))
  }

  shared = @words[index] & mask
  @words[index] |= mask
  shared == 0
}
