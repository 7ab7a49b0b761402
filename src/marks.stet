// A set of numbers that finds the nearest member on either side in a few steps, however far off.
//
// The bottom level has a bit for each number. Each level above has a bit for each word of the one
// below, which is set if that word isn't zero. The top level is a single word.
pub type Marks { levels: List<List<u64>> }

// Returns an empty set for the numbers from 0 to `largest`.
pub fn Marks.new(largest: Int) -> Marks {
  var levels = List<List<u64>>(), top = largest
  loop {
    top >>= 6
    levels.push(List.filled(top + 1, u64(0)))
    if top == 0 { return Marks { levels } }
  }
}

fn bit(n: Int) -> u64 { u64(1) << (n & 63) }

pub fn Marks.has(self, n: Int) -> Bool { @levels[0][n >> 6] & bit(n) != 0 }

pub fn Marks.add(edit self, n: Int) {
  var at = n
  for edit words in @levels {
    was_empty = words[at >> 6] == 0
    words[at >> 6] |= bit(at)
    if not was_empty { return }
    at >>= 6
  }
}

pub fn Marks.remove(edit self, n: Int) {
  var at = n
  for edit words in @levels {
    words[at >> 6] &= ~bit(at)
    if words[at >> 6] != 0 { return }
    at >>= 6
  }
}

// Returns the least member that's `n` or more.
pub fn Marks.at_least(self, n: Int) -> Int? {
  var at = n
  for height, words in @levels {
    word = try words.get(at >> 6)
    ahead = word >> (at & 63)
    if ahead != 0 {
      at += ahead.trailing_zeros()
      for below in reverse @levels[..height] { at = at * 64 + below[at].trailing_zeros() }
      return at
    }

    at = (at >> 6) + 1
  }

  none
}

// Returns the greatest member that's `n` or less. `n` can't be above the set's range.
pub fn Marks.at_most(self, n: Int) -> Int? {
  var at = n
  for height, words in @levels {
    if at < 0 { break }
    behind = words[at >> 6] <<% (63 - (at & 63))
    if behind != 0 {
      at -= behind.leading_zeros()
      for below in reverse @levels[..height] { at = at * 64 + 63 - below[at].leading_zeros() }
      return at
    }

    at = (at >> 6) - 1
  }

  none
}

pub fn Marks.last(self) -> Int? { @at_most(@levels[0].size * 64 - 1) }
