// A run of consecutive blocks, which includes `start` and leaves out `end`.
pub data Span { start: Int, end: Int }

pub fn Span.size(self) -> Int { @end - @start }

pub spec fn Span.has(self, block: Int) -> Bool { @start <= block < @end }

pub fn Span.overlaps(self, other: Span) -> Bool { (@start < other.end) & (other.start < @end) }

// Writes the first and the last block, as in "3-7", or just "3" for a single block.
pub Span is Shown {
  fn text(self) -> Text {
    if @size() == 1 { "{@start}" } else { "{@start}-{@end - 1}" }
  }
}
