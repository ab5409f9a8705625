// Places between numbers. Whether a boundary belongs to the numbers below it or above it decides
// every tie, so a boundary is a cut that lies just before or just after its value.
import big { Integer }
import ./number { Number, Unit }

pub data Cut { value: Number, is_after: Bool }

pub fn Cut.before(take value: Number) -> Cut { Cut { value, is_after: false } }
pub fn Cut.after(take value: Number) -> Cut { Cut { value, is_after: true } }

pub fn Cut.is_below(self, other: Cut) -> Bool {
  order = @value.compare(other.value)
  order < 0 or (order == 0 and other.is_after and not @is_after)
}

// The lower of two cuts, where none lies above every number.
pub fn Cut.lower(self, other: Cut?) -> Cut {
  if other is some(cut) and cut.is_below(self) { cut } else { self }
}

pub fn Cut.negated(self) -> Cut { Cut { value: @value.negated(), is_after: not @is_after } }

// Numbers the line with whole numbers: 2n stands for n units exactly, and 2n + 1 for everything
// between that and the next unit. Returns the position of what comes right after this cut.
pub fn Cut.position(self, unit: Unit) -> Integer {
  position = @value.round_index(unit.shifted(-1), :odd)
  if @is_after and not position.magnitude.is_odd() { position.add_int(1) } else { position }
}

// The cut at which a position starts.
pub fn Cut.at_position(position: Integer, unit: Unit) -> Cut {
  Cut { value: unit.times(position.shr(1)), is_after: position.magnitude.is_odd() }
}

// The numbers between two cuts.
pub data Span { start: Cut, end: Cut }

// From `low` to `high`, including both.
pub fn Span.closed(low: Number, high: Number) -> Span {
  Span { start: Cut.before(low), end: Cut.after(high) }
}

pub fn Span.is_empty(self) -> Bool { not @start.is_below(@end) }
pub fn Span.negated(self) -> Span { Span { start: @end.negated(), end: @start.negated() } }
