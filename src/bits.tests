test "bits agree with a plain list" (spans: List<(u8, u8)>) {
  var bits = Bits(511), model = [false; 512]
  for (start, extra) in spans {
    span = Span { start, end: Int(start) + Int(extra) + 1 }
    expect bits.add_span(span) == not model[span.start..span.end].has(true)
    model[span.start..span.end].fill(true)
    expect List.filled_by(512, n => bits.has(n)) == model.list()
  }
}

test "a flag between edges is in an odd number of spans" (spans: List<(u8, u8)>) {
  var bits = Bits(511), model = [false; 512]
  for (start, size) in spans {
    bits.flip(start)
    bits.flip(Int(start) + size)
    for edit flag in model[start..Int(start) + size] { flag = not flag }
  }

  bits.fill_between_edges()
  expect List.filled_by(512, n => bits.has(n)) == model.list()
  expect bits.count_in(Span { start: 60, end: 200 }) == model[60..200].count(flag => flag)
  expect bits.count() == model.count(flag => flag)
}
