// A stretch of event time, which includes both of its ends.
must only panic explicitly

pub data Span { first: Int, last: Int }

pub fn Span.has(self, time: Int) -> Bool { @first <= time <= @last }

// Returns the shortest span that has `time`, and all of `span` if there is one.
pub fn widened(span: Span?, time: Int) -> Span {
  Span { first, last } = span else return Span { first: time, last: time }
  Span { first: min(first, time), last: max(last, time) }
}
