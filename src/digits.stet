// Reads and writes block numbers in decimal, eight digits at a time.
import ./span { Span }

const zeros: u64 = 0x3030_3030_3030_3030

// `put_span` never writes more bytes than this.
pub const span_room = 48

// Reads up to seven digits, and returns their number and how many they were. It reads eight bytes.
pub inline fn short_number(text: [u8], at: Int) -> (Int, Int) {
  digits = text.load_le64(at) ^ zeros

  // A byte's top bit is set here if it's over 9. A carry only spoils the bytes after such a one.
  others = (digits | (digits +% 0x7676_7676_7676_7676)) & 0x8080_8080_8080_8080
  count = (others | (1 << 63)).trailing_zeros() >> 3
  ones = (digits <<% 8) <<% (56 - 8 * count)
  pairs = ((ones *% (10 * 256 + 1)) >> 8) & 0x00ff_00ff_00ff_00ff
  fours = ((pairs *% (100 * 65_536 + 1)) >> 16) & 0x0000_ffff_0000_ffff
  (Int((fours *% (10_000 * (1 << 32) + 1)) >> 32), count)
}

// Writes a span as its `text` does, and returns where that ends. It may spoil the bytes beyond.
pub inline fn put_span(edit out: [u8], at: Int, span: Span) -> Int {
  dash = put_number(edit out, at, span.start)
  out[dash] = '-'
  end = put_number(edit out, dash + 1, span.end - 1)
  dash + (end - dash) * Int(span.size() > 1)
}

// Writes a number, and returns where it ends. It may spoil the seven bytes beyond.
pub inline fn put_number(edit out: [u8], at: Int, number: Int) -> Int {
  if number < 0 or number >= 100_000_000 { return put_long_number(edit out, at, number) }
  digits = u64(four_digits[number / 10_000]) | (u64(four_digits[number % 10_000]) << 32)
  blank_bits = (digits | (1 << 56)).trailing_zeros() & 56
  out.store_le64(at, (digits | zeros) >> blank_bits)
  at + 8 - (blank_bits >> 3)
}

fn put_long_number(edit out: [u8], at: Int, number: Int) -> Int {
  text = "{number}"
  out[at..at + text.size].copy_from(text.bytes)
  at + text.size
}

// A digit in each byte, with the first in the lowest.
const four_digits: List<u32> = List.filled_by(10_000, n => {
  u32((n / 1000) | ((n / 100 % 10) << 8) | ((n / 10 % 10) << 16) | ((n % 10) << 24))
})
