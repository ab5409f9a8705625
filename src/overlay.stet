// Puts together what two surveys of the same range have found.
part proofs/overlay

import ./chain { Chain, zero_is_safe }
import ./cut { Span }
import ./grid { Whole }
import ./ledger { Account, Status, Stretch, covers, end_of, is_gap }

// A `some_differ` stretch is only known to differ at its end that's nearer to zero, so it can't be
// cut, and outranks whatever it overlaps.
table rank(status: Status) -> Int {
  :undecided           => 0
  :safe or :all_differ => 1
  :some_differ         => 2
}

pub fn combine(first: Account, second: Account) -> Account {
  spec chain = first.chain
  spec low = first.range.start.atoms()
  spec high = first.range.end.atoms()

  proved require second.chain == chain, second.range == first.range
  claim result.chain == chain and result.range == first.range

  // An input is left undecided only if both surveys left it so.
  claim loses_nothing(chain, first.stretches, result.stretches)
  claim loses_nothing(chain, second.stretches, result.stretches)

  (mine, theirs) = (first.stretches, second.stretches)
  var combined = List<Stretch>(), i = 0, j = 0
  while i < mine.size and j < theirs.size {
    invariant is_combined(chain, mine, i, theirs, j, combined, low)

    (a, b) = (mine[i], theirs[j])
    better = if rank(b.status) > rank(a.status) { b } else { a }
    next = Stretch { ..better, span: a.span.common(b.span) }
    spec (before, added) = (combined, next)
    ledger.append(edit combined, next)
    proof combining(chain, mine, i, theirs, j, before, added, combined, low, high)

    if not b.span.end.is_below(a.span.end) { i += 1 }
    if not a.span.end.is_below(b.span.end) { j += 1 }
  }

  proof finishing(chain, mine, i, theirs, j, combined, low, high)
  Account(copy first.chain, copy first.range, combined)
}

// Each input that's undecided in `after` was undecided in `before`.
pub spec fn loses_nothing(chain: Chain, before: [Stretch], after: [Stretch]) -> Bool {
  every x: Whole {
    not (chain.has_input(x.n) and leaves(after, x.n)) or leaves(before, x.n)
  }
}

spec fn leaves(stretches: [Stretch], x: Int) -> Bool {
  any stretch in stretches { stretch.status is :undecided and stretch.span.has(x) }
}
