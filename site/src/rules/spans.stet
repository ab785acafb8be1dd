// A run of letters in a word.

// An empty span is the point between two letters, where one might be added.
pub data Span { from: Size, to: Size } where from <= to

pub fn Span.size(self) -> Int { @to - @from }

pub fn Span.is_empty(self) -> Bool { @from == @to }

// Spans that only touch don't overlap, and a point overlaps just a span that's on both sides of it.
pub fn Span.overlaps(self, other: Span) -> Bool { @from < other.to and other.from < @to }

pub fn Span.contains(self, other: Span) -> Bool { @from <= other.from and other.to <= @to }
