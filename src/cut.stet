// Places between numbers. Whether a boundary belongs to the numbers below it or above it decides
// every tie, so a boundary is a cut that lies just before or just after its value.
part proofs/cut

import big { Integer }
import ./grid { Rule, rounded_index }
import ./number { Number, Unit, infinity }

pub data Cut { value: Number, is_after: Bool }

// The least count of atoms that's above the cut.
pub spec fn Cut.atoms(self) -> Int {
  @value.atoms() + if @is_after { 1 } else { 0 }
}

// Where a cut is optional, none lies above every number.
pub spec fn atoms_of(cut: Cut?) -> Int {
  if cut is some(finite) { finite.atoms() } else { infinity() }
}

pub fn Cut.before(take value: Number) -> Cut { Cut { value, is_after: false } }
pub fn Cut.after(take value: Number) -> Cut { Cut { value, is_after: true } }

pub fn Cut.is_below(self, other: Cut) -> Bool {
  claim result == (@atoms() < other.atoms())

  order = @value.compare(other.value)
  order < 0 or (order == 0 and other.is_after and not @is_after)
}

// The lower of two cuts, where none lies above every number.
pub fn Cut.lower(self, other: Cut?) -> Cut {
  claim result.atoms() == min(@atoms(), atoms_of(other))

  if other is some(cut) and cut.is_below(self) { cut } else { self }
}

pub fn Cut.negated(self) -> Cut {
  claim result.atoms() == 1 - @atoms()

  Cut { value: @value.negated(), is_after: not @is_after }
}

// Numbers the line with whole numbers: 2n stands for n units exactly, and 2n + 1 for everything
// between that and the next unit.
pub spec fn position_of(x: Int, unit: Int) -> Int {
  if unit <= 0 { return 0 }
  2 * x.floor_div(unit) + if x.floor_mod(unit) == 0 { 0 } else { 1 }
}

// The least number that has this position.
pub spec fn start_of(position: Int, unit: Int) -> Int {
  position.floor_div(2) * unit + position.floor_mod(2)
}

// Returns the position of what comes right after this cut.
pub fn Cut.position(self, unit: Unit) -> Integer {
  claim result.value() == position_of(@atoms(), unit.atoms())

  proof number.halving(unit)
  proof position_is_odd_rounding(@value.atoms(), number.atoms_in(unit.twos - 1, unit.fives))
  position = @value.round_index(unit.shifted(-1), :odd)
  if @is_after and not position.magnitude.is_odd() { position.add_int(1) } else { position }
}

// The cut at which a position starts.
pub fn Cut.at_position(position: Integer, unit: Unit) -> Cut {
  claim result.atoms() == start_of(position.value(), unit.atoms())

  Cut { value: unit.times(position.shr(1)), is_after: position.magnitude.is_odd() }
}

// The numbers between two cuts.
pub data Span { start: Cut, end: Cut }

pub spec fn Span.has(self, x: Int) -> Bool { @start.atoms() <= x < @end.atoms() }

// From `low` to `high`, including both.
pub fn Span.closed(low: Number, high: Number) -> Span {
  claim result.start.atoms() == low.atoms() and result.end.atoms() == high.atoms() + 1

  Span { start: Cut.before(low), end: Cut.after(high) }
}

pub fn Span.holds(self, x: Number) -> Bool {
  claim result == @has(x.atoms())

  not Cut.before(x).is_below(@start) and Cut.before(x).is_below(@end)
}

// The numbers that are in both spans.
pub fn Span.common(self, other: Span) -> Span {
  claim result.start.atoms() == max(@start.atoms(), other.start.atoms())
  claim result.end.atoms() == min(@end.atoms(), other.end.atoms())

  Span {
    start: if @start.is_below(other.start) { other.start } else { @start },
    end: @end.lower(other.end),
  }
}

pub spec fn Span.meets(self, other: Span) -> Bool {
  max(@start.atoms(), other.start.atoms()) < min(@end.atoms(), other.end.atoms())
}

pub fn Span.overlaps(self, other: Span) -> Bool {
  claim result == @meets(other)

  not @common(other).is_empty()
}

pub spec fn Span.is_part_of(self, other: Span) -> Bool {
  other.start.atoms() <= @start.atoms() and @end.atoms() <= other.end.atoms()
}

pub fn Span.is_inside(self, other: Span) -> Bool {
  claim result == @is_part_of(other)

  not @start.is_below(other.start) and not other.end.is_below(@end)
}

pub fn Span.is_empty(self) -> Bool { not @start.is_below(@end) }
pub fn Span.negated(self) -> Span { Span { start: @end.negated(), end: @start.negated() } }
