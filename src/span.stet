// Positions along an arm's travel, in whole motor steps from its switch.

// A motor counts its steps in 32 bits.
pub const max_position = 4_294_967_295

pub type Position = Int where 0 <= it <= max_position

// The positions from `low` to `high`, including both.
pub data Span { low: Position, high: Position } where low <= high

pub Span is Shown {
  fn text(self) -> Text {
    if @low == @high { "{@low}" } else { "{@low}..{@high}" }
  }
}

pub fn Span.at(position: Position) -> Span { Span { low: position, high: position } }

pub fn Span.has(self, position: Int) -> Bool { @low <= position <= @high }

pub fn Span.overlaps(self, other: Span) -> Bool { @low <= other.high and other.low <= @high }

// The smallest span that covers both.
pub fn Span.joined_with(self, other: Span) -> Span {
  Span { low: min(@low, other.low), high: max(@high, other.high) }
}

// Everywhere that an arm in this span might go if it takes these steps. It can't pass its switch.
pub fn Span.swept_by(self, steps: Int) -> Span {
  Span { low: max(@low + min(steps, 0), 0), high: @high + max(steps, 0) }
}

test "spans that share just an end overlap" {
  span = Span { low: 3, high: 5 }
  expect span.overlaps(Span.at(3)) and span.overlaps(Span { low: 5, high: 9 })
  expect not span.overlaps(Span.at(2)) and not span.overlaps(Span { low: 6, high: 9 })
}
