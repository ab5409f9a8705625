// A survey goes outward from zero, so tiny inputs can take all of its work. This gives the everyday
// ones, whose magnitudes are from 1e-40 to 1e40, a survey of their own.
import ./chain { Chain }
import ./cut { Span }
import ./ledger { Account }
import ./number { Radix }
import ./overlay { loses_nothing }
import ./survey { Detail }
import ./work { Work }

// Everyday magnitudes reach this many powers of ten on each side of 1.
const decades_from_one = 40

// The everyday numbers of each sign.
pub fn spans() -> List<Span> {
  least = Radix.decimal.power(-decades_from_one).number()
  positive = Span.closed(least, Radix.decimal.power(decades_from_one).number())
  [positive.negated(), positive]
}

// Decides each sign's everyday inputs at least as far as half of the work limit does when they're
// asked about alone. That survey starts afresh, since what a region costs depends on where its scan
// begins, so resuming in the undecided stretches could take far longer.
pub fn catch_up(take account: Account, detail: Detail, work_limit: Size) -> Account {
  spec original = old account

  claim result.chain == original.chain and result.range == original.range
  claim loses_nothing(original.chain, original.stretches, result.stretches)

  var best = account
  for span in spans() {
    invariant best.chain == original.chain and best.range == original.range

    if may_be_starved(best, span) {
      best =
        overlay.combine(best, survey_only(span, best.chain, best.range, detail, work_limit / 2))
    }
  }

  best
}

// Some of the span is undecided, and there are inputs outside it that could have taken the work.
fn may_be_starved(account: Account, span: Span) -> Bool {
  account.is_undecided_in(span) and not account.extent().is_inside(span)
}

// An account of the range, in which the inputs outside `span` are undecided.
fn survey_only(span: Span, chain: Chain, range: Span, detail: Detail, work_limit: Size) -> Account {
  proved require range.meets(span)
  claim result.chain == chain and result.range == range

  inside = range.common(span)
  spec (low, high) = (range.start.atoms(), range.end.atoms())
  spec (start, end) = (inside.start.atoms(), inside.end.atoms())
  var work = Work(work_limit)
  below = survey.unchecked(chain, Span { start: range.start, end: inside.start })
  within = survey.survey(chain, inside, detail, edit work).stretches
  above = survey.unchecked(chain, Span { start: inside.end, end: range.end })
  proof ledger.concatenating(chain, below, within, low, start, end)
  proof ledger.concatenating(chain, below + within, above, low, end, high)
  Account(copy chain, copy range, below + within + above)
}
