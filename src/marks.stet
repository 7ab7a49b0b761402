// A set of numbers that finds the nearest member on either side in a few steps, however far off.
//
// The bottom level has a bit for each number. Each level above has a bit for each word of the one
// below, which is set if that word isn't zero. The top level is a single word. Most calls only need
// the bottom level, so that part of each is inlined.
import ./bits { bit }

pub type Marks { words: List<u64>, upper_levels: List<List<u64>> }

// Returns an empty set for the numbers from 0 to `largest`.
pub fn Marks.new(largest: Int) -> Marks {
  var upper_levels = List<List<u64>>(), top = largest >> 6
  while top > 0 {
    top >>= 6
    upper_levels.push(List.filled(top + 1, u64(0)))
  }

  Marks { words: List.filled((largest >> 6) + 1, u64(0)), upper_levels }
}

pub inline fn Marks.has(self, n: Int) -> Bool { @words[n >> 6] & bit(n) != 0 }

pub inline fn Marks.add(edit self, n: Int) {
  word = @words[n >> 6]
  @words[n >> 6] = word | bit(n)
  if word == 0 { @add_word(n >> 6) }
}

pub inline fn Marks.remove(edit self, n: Int) {
  @words[n >> 6] &= ~bit(n)
  if @words[n >> 6] == 0 { @remove_word(n >> 6) }
}

// Returns the least member that's `n` or more.
pub inline fn Marks.at_least(self, n: Int) -> Int? {
  ahead = (try @words.get(n >> 6)) >> (n & 63)
  if ahead != 0 { n + ahead.trailing_zeros() } else { @first_after_word(n >> 6) }
}

// Returns the greatest member that's `n` or less. `n` can't be above the set's range.
pub inline fn Marks.at_most(self, n: Int) -> Int? {
  if n < 0 { return none }
  behind = @words[n >> 6] <<% (~n & 63)
  if behind != 0 { n - behind.leading_zeros() } else { @last_before_word(n >> 6) }
}

fn Marks.add_word(edit self, index: Int) {
  var at = index
  for edit words in @upper_levels {
    was_empty = words[at >> 6] == 0
    words[at >> 6] |= bit(at)
    if not was_empty { return }
    at >>= 6
  }
}

fn Marks.remove_word(edit self, index: Int) {
  var at = index
  for edit words in @upper_levels {
    words[at >> 6] &= ~bit(at)
    if words[at >> 6] != 0 { return }
    at >>= 6
  }
}

fn Marks.first_after_word(self, index: Int) -> Int? {
  var at = index + 1
  for height, words in @upper_levels {
    ahead = (try words.get(at >> 6)) >> (at & 63)
    if ahead != 0 {
      at += ahead.trailing_zeros()
      for below in reverse @upper_levels[..height] { at = at * 64 + below[at].trailing_zeros() }
      return at * 64 + @words[at].trailing_zeros()
    }

    at = (at >> 6) + 1
  }

  none
}

fn Marks.last_before_word(self, index: Int) -> Int? {
  var at = index - 1
  for height, words in @upper_levels {
    if at < 0 { break }
    behind = words[at >> 6] <<% (~at & 63)
    if behind != 0 {
      at -= behind.leading_zeros()
      for below in reverse @upper_levels[..height] { at = at * 64 + 63 - below[at].leading_zeros() }
      return at * 64 + 63 - @words[at].leading_zeros()
    }

    at = (at >> 6) - 1
  }

  none
}
