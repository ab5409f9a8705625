// What's known about each stretch of a range.
import ./cut { Cut, Span }
import ./format { Format }

pub type Status = safe | all_differ | some_differ | undecided

pub fn Status.differs(self) -> Bool { self is :all_differ | :some_differ }

// Why inputs are safe.
pub table Reason | words: Str {
  exact          | "exact widening"
  round_trip     | "round-trip width"
  round_to_odd   | "spare bits to odd"
  one_way        | "one-way rounding"
  margin         | "error bounds"
  period         | "one full period"
  checked        | "boundary checks"
}

// With a source format, `span` runs from the stretch's first input to its last.
pub data Stretch { span: Span, status: Status, reasons: List<Reason> = [] }

// Adds a stretch that follows on from the last one, and joins the two if they say the same.
pub fn append(edit stretches: List<Stretch>, take next: Stretch) {
  if edit stretches.last() is some(last) and last.status == next.status {
    last.span.end = next.span.end
    for reason in next.reasons { last.reasons.push_unique(reason) }
    return
  }

  stretches.push(next)
}

// Accounts for a span of magnitudes from its start upward. The only way to move on is to give the
// inputs that are passed a status, so none can be left out or listed twice.
pub type Ledger {
  source: Format?,
  pub readonly at: Cut,  // just before the first input that has no status yet
  pub readonly end: Cut,
  stretches: List<Stretch> = [],
}

pub fn Ledger.new(source: Format?, span: Span) -> Ledger {
  var ledger = Ledger { source, at: span.start, end: span.end }
  ledger.move_to(span.start)
  ledger
}

pub fn Ledger.is_done(self) -> Bool { not @at.is_below(@end) }

pub fn Ledger.has_mismatch(self) -> Bool { @stretches.any(stretch => stretch.status.differs()) }

// Gives a status to the inputs up to a cut, or to all the rest if that's none.
pub fn Ledger.mark(edit self, up_to: Cut?, status: Status) { @record(up_to, status, []) }

pub fn Ledger.mark_safe(edit self, up_to: Cut?, reasons: [Reason]) {
  @record(up_to, :safe, reasons)
}

fn Ledger.record(edit self, up_to: Cut?, status: Status, reasons: [Reason]) {
  end = @end.lower(up_to)
  if not @at.is_below(end) { return }

  append(edit @stretches, Stretch { span: Span { start: @at, end }, status, reasons })
  @move_to(end)
}

fn Ledger.move_to(edit self, cut: Cut) {
  if @source is some(source) {
    @at = @end.lower(source.first_after(cut).map(input => Cut.before(input)))
  } else {
    @at = cut
  }
}

// Whatever has no status by now is undecided.
pub fn Ledger.finish(edit self) -> List<Stretch> {
  @mark(none, :undecided)
  if @source is some(source) {
    for edit stretch in @stretches {
      stretch.span.end =
        Cut.after(source.last_before(stretch.span.end) else panic("a stretch starts at an input"))
    }
  }

  replace(edit @stretches, [])
}
