// Ranges of positions along the wall, or of distances between them.

// Both ends are included.
pub data Span { low: Int, high: Int }

pub fn Span.is_empty(self) -> Bool { @low > @high }

// The distance from one end to the other.
pub fn Span.length(self) -> Int { @high - @low }

pub spec fn Span.has(self, position: Int) -> Bool { @low <= position <= @high }

pub spec fn Span.contains(self, other: Span) -> Bool { @low <= other.low and other.high <= @high }

pub fn Span.within(self, other: Span) -> Span {
  Span { low: max(@low, other.low), high: min(@high, other.high) }
}

// Returns the positions that are some distance in `distances` to the right of one of these.
pub fn Span.plus(self, distances: Span) -> Span {
  Span { low: @low + distances.low, high: @high + distances.high }
}

pub fn Span.minus(self, distances: Span) -> Span {
  Span { low: @low - distances.high, high: @high - distances.low }
}

pub fn exactly(position: Int) -> Span { Span { low: position, high: position } }

pub spec fn covers(spans: [Span], position: Int) -> Bool {
  any span in spans { span.has(position) }
}
