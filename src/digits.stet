// Reads and writes block numbers in decimal, eight digits at a time.
part proofs/digits

import ./span { Span }

const zeros: u64 = 0x3030_3030_3030_3030

// `put_span` never writes more bytes than this.
pub const span_room = 48

// Reads up to seven digits, and returns their number and how many they were. It reads eight bytes.
pub inline fn short_number(text: [u8], at: Int) -> (Int, Int) {
  digits = text.load_le64(at) ^ zeros

  // A byte's top bit is set here if it's over 9. A carry only spoils the bytes after such a one.
  others = (digits | (digits +% 0x7676_7676_7676_7676)) & 0x8080_8080_8080_8080
  count = (others | (1 << 63)).trailing_zeros() >> 3
  ones = (digits <<% 8) <<% (56 - 8 * count)
  pairs = ((ones *% (10 * 256 + 1)) >> 8) & 0x00ff_00ff_00ff_00ff
  fours = ((pairs *% (100 * 65_536 + 1)) >> 16) & 0x0000_ffff_0000_ffff
  (Int((fours *% (10_000 * (1 << 32) + 1)) >> 32), count)
}

// The first and the last block, as in "3-7", or just "3" for a single block.
pub spec fn span_text(start: Int, end: Int) -> [u8] {
  if end - start > 1 {
    signed_decimal(start) + "-" + signed_decimal(end - 1)
  } else {
    signed_decimal(start)
  }
}

// Writes a span as its `text` does, and returns where that ends. It may spoil the bytes beyond.
pub inline fn put_span(edit out: [u8], at: Int, span: Span) -> Int {
  claim 0 <= at <= result <= out.size
  claim out[..result] == (old out)[..at] + span_text(span.start, span.end)

  dash = put_number(edit out, at, span.start)
  out[dash] = '-'
  end = put_number(edit out, dash + 1, span.end - 1)
  dash + (end - dash) * Int(span.size() > 1)
}

// Writes a number, and returns where it ends. It may spoil the seven bytes beyond.
pub inline fn put_number(edit out: [u8], at: Int, number: Int) -> Int {
  claim 0 <= at <= result <= out.size and out[..result] == (old out)[..at] + signed_decimal(number)

  if number < 0 or number >= 100_000_000 { return put_long_number(edit out, at, number) }
  (word, size) = without_leading_zeros(eight_digits(number))
  out.store_le64(at, word)
  prove every k in 0..8 { out[at + k] == byte_of(word, k) }
  proof spells(out[at..at + size], number, 8)
  at + size
}

// Returns a digit in each byte, with the first in the lowest.
inline fn eight_digits(number: Int) -> u64 {
  proved require 0 <= number < 100_000_000
  claim every k in 0..8 { byte_of(result, k) == digit_at(number, 7 - k) }

  (high, low) = (four_digits[number / 10_000], four_digits[number % 10_000])
  proof table_is_right(number / 10_000)
  proof table_is_right(number % 10_000)
  digits = u64(high) | (u64(low) << 32)
  prove every k in 0..4 {
    byte_of(digits, k) == byte_of(high, k) and byte_of(digits, k + 4) == byte_of(low, k)
  } by bits

  digits
}

// Returns those digits as text, and how many are left. The last one always is.
inline fn without_leading_zeros(digits: u64) -> (u64, Int) {
  proved require every k in 0..8 { byte_of(digits, k) < 10 }
  claim 1 <= result.1 <= 8
  claim every k in 0..8 {
    if k < 8 - result.1 { byte_of(digits, k) == 0 }
  }

  claim result.1 == 1 or byte_of(digits, 8 - result.1) != 0
  claim every k in 0..8 {
    if k < result.1 {
      byte_of(result.0, k) == '0' + byte_of(digits, k + 8 - result.1)
    }
  }

  blank_bits = (digits | (1 << 56)).trailing_zeros() & 56
  ((digits | zeros) >> blank_bits, 8 - (blank_bits >> 3))
}

fn put_long_number(edit out: [u8], at: Int, number: Int) -> Int {
  text = "{number}"
  out[at..at + text.size].copy_from(text.bytes)
  at + text.size
}

// A digit in each byte, with the first in the lowest.
const four_digits: List<u32> = List.filled_by(10_000, n => {
  u32((n / 1000) | ((n / 100 % 10) << 8) | ((n / 10 % 10) << 16) | ((n % 10) << 24))
})
