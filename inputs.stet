// Describes the files that the daemon keeps. The library never sees their contents.

// A stretch of time that includes both of its ends.
pub data Span { from: Moment, to: Moment }

pub fn Span.contains(self, other: Span) -> Bool { @from <= other.from and other.to <= @to }
