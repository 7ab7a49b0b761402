fn written(span: Span) -> Text {
  var out = List.filled(span_room, u8(0))
  end = put_span(edit out, 0, span)
  out[..end].utf8_lossy()
}

test "a span is written as its text, at every length" {
  size = each(1, 2, 1000)
  for digits in 0..=17 {
    for start in [10.pow(digits) - 1, 10.pow(digits), 123_456_789_012_345_678 % 10.pow(digits)] {
      span = Span { start, end: start + size }
      expect written(span) == "{span}"
    }
  }
}

test "a short number ends at the first byte that isn't a digit" {
  for count in 0..=8 {
    for next in 0..256 {
      text = concat(["90817263"[..count], [u8(next)], "99999999"])
      size = min(text.find_where(byte => not byte.is_digit()) else 7, 7)
      expect short_number(text, 0) == (text[..size].parse_digits(10) else 0, size)
    }
  }
}
