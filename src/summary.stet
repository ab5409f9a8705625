// Shortens a list of stretches for a reader, by joining those that are close together. That can
// only blur a safe gap into its neighbors. It never calls more of the range safe.
part proofs/summary

import ./chain { Chain }
import ./cut { Span }
import ./ledger { Account, Status, Stretch, accounts_for, end_of, is_account, is_decided_in }
import ./number { Number }

// Distances are in powers of two. The gaps between crowded mismatches are narrower than this.
const crowded = 0.25

// No two numbers of one sign are further apart than this.
const widest_reach = 1e7

// Joins crowded mismatches, and then ever more distant ones while there are more than `rows`. An
// undecided row doesn't grow into any of the `spared` spans.
pub fn condense(account: Account, rows: Int, spared: [Span] = []) -> Account {
  claim result.chain == account.chain and result.range == account.range
  claim keeps_statuses(account.stretches, result.stretches)
  claim spares(account.stretches, result.stretches, spared)

  var joined = join_within(account, crowded, spared, keeps_runs: true), reach = crowded
  while joined.stretches.size > rows and reach < widest_reach {
    joined = join_within(joined, reach, spared, keeps_runs: false)
    reach *= 2.0
  }

  joined
}

// No safe row is new, and whatever was undecided or differed is inside a row that still says so.
pub spec fn keeps_statuses(stretches: [Stretch], rows: [Stretch]) -> Bool {
  (every row in rows { row.status is not :safe or stretches.has(row) })
    and every stretch in stretches {
      stretch.status is :safe or any row in rows { takes_in(row, stretch) }
    }
}

spec fn takes_in(row: Stretch, stretch: Stretch) -> Bool {
  row.span.start.atoms() <= stretch.span.start.atoms()
    and stretch.span.end.atoms() <= row.span.end.atoms()
    and row.status is not :safe
    and (row.status is :undecided) == (stretch.status is :undecided)
}

// A span has an undecided row only if it had an undecided stretch.
pub spec fn spares(stretches: [Stretch], rows: [Stretch], spans: [Span]) -> Bool {
  every span in spans {
    is_decided_in(rows, span) or not is_decided_in(stretches, span)
  }
}

fn join_within(account: Account, reach: F64, spared: [Span], keeps_runs: Bool) -> Account {
  spec chain = account.chain
  spec low = account.range.start.atoms()

  claim result.chain == chain and result.range == account.range
  claim keeps_statuses(account.stretches, result.stretches)
  claim spares(account.stretches, result.stretches, spared)

  var joined = List<Stretch>()
  for done, stretch in account.stretches {
    // The rows so far are a true account of the stretches that are done.
    invariant accounts_for(chain, joined, low, end_of(account.stretches, done, low))
    invariant keeps_statuses(account.stretches[..done], joined)
    invariant spares(account.stretches, joined, spared)

    var next = stretch
    while joined.find_last_where(earlier => earlier.status is not :safe) is some(at)
        and joint_status(joined[at], next, reach, spared, keeps_runs) is some(status) {
      invariant accounts_for(chain, joined + [next], low, stretch.span.end.atoms())

      // With `next`, they stand for this stretch too.
      invariant keeps_statuses(account.stretches[..done + 1], joined + [next])
      invariant spares(account.stretches, joined + [next], spared)

      spec rows = joined + [next]
      next = Stretch { span: Span { start: joined[at].span.start, end: next.span.end }, status }
      joined.truncate(at)
      proof joining(chain, rows, at, next, low, stretch.span.end.atoms())
    }

    joined.push(next)
  }

  Account(copy account.chain, copy account.range, joined)
}

// The status of two stretches and the gap between them, or none if they should stay apart.
fn joint_status(
  low: Stretch,
  high: Stretch,
  reach: F64,
  spared: [Span],
  keeps_runs: Bool,
) -> Status? {
  claim if result is some(status) { can_join(low, high, status) }

  if not is_near(low.span.end.value, high.span.start.value, reach) { return none }
  if is_wide_run(low, reach) or is_wide_run(high, reach) { return none }

  match (low.status, high.status) {
    (:all_differ, :all_differ) if keeps_runs => none
    (:all_differ | :some_differ, :all_differ | :some_differ) => :some_differ
    (:undecided, :undecided) if not spared.any(span => grows_into(low, high, span)) => :undecided
    else => none
  }
}

// Whether joining the two would stretch either of them into the span.
fn grows_into(low: Stretch, high: Stretch, span: Span) -> Bool {
  Span { start: low.span.start, end: high.span.end }.overlaps(span)
    and not (low.span.overlaps(span) and high.span.overlaps(span))
}

// A wide run, such as all that overflows, is worth its own row.
fn is_wide_run(stretch: Stretch, reach: F64) -> Bool {
  stretch.status is :all_differ
    and not is_near(stretch.span.start.value, stretch.span.end.value, 4.0 * reach)
}

fn is_near(a: Number, b: Number, reach: F64) -> Bool {
  a.count.sign() * b.count.sign() > 0 and (a.log2() - b.log2()).abs() <= reach
}
