// Ties the digits in a word's bytes to a number's decimal text.
part of digits

spec fn byte_of(word: u64, index: Int) -> Int {
  require 0 <= index < 8

  Int((word >> (8 * index)) & 255)
}

// The ones are at place 0.
spec fn digit_at(number: Int, place: Int) -> Int {
  decreases place

  if place <= 0 { number % 10 } else { digit_at(number / 10, place - 1) }
}

fn has_digits(word: u32, n: Int) -> Bool {
  word & 255 == n / 1000
    and (word >> 8) & 255 == n / 100 % 10
    and (word >> 16) & 255 == n / 10 % 10
    and word >> 24 == n % 10
}

const is_table_right: Bool = every n in 0..10_000 { has_digits(four_digits[n], n) }

proof fn table_is_right(n: Int) {
  require 0 <= n < 10_000
  claim has_digits(four_digits[n], n)

  prove is_table_right
}

// The text is the last of `width` digits, and those that it leaves out are zeros.
proof fn spells(text: [u8], number: Int, width: Int) {
  require text.size <= width, 0 <= number < 10.power(width)
  require every place in text.size..width { digit_at(number, place) == 0 }
  require text.size <= 1 or text[0] != '0'
  require every k in 0..text.size { text[k] == '0' + digit_at(number, text.size - 1 - k) }
  decreases width
  claim if text.is_empty() { number == 0 } else { text == decimal(number) }

  if width > 0 {
    shorter = text[..max(text.size - 1, 0)]
    prove every place in shorter.size..width - 1 { digit_at(number / 10, place) == 0 } by {
      prove digit_at(number, place + 1) == 0
    }

    spells(shorter, number / 10, width - 1)
  }
}
