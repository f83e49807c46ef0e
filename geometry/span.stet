// A range of indexes into any list.

// The indexes from..to.
pub data Span { from: Int, to: Int }

pub fn Span.size(self) -> Int { @to - @from }

pub fn Span.halves(self) -> (Span, Span) {
  middle = @from + @size() / 2
  (Span { from: @from, to: middle }, Span { from: middle, to: @to })
}
