// A range of indexes into any list.

// The indexes from..to.
pub data Span { from: Int, to: Int }
