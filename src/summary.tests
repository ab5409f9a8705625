import ./plain
import ./survey
import ./trial { Trial }
import ./typed

test "a condensed account is still true, and has the same verdict" (seed: u32, limit: u8) {
  trial = Trial(seed)
  (account, outcomes) = (trial.account(:runs_per_region(2), limit), trial.outcomes())
  for rows in [1, 5, 1000] {
    condensed = condense(account, rows)
    expect plain.fault_in(condensed.stretches, outcomes) == none
    expect survey.verdict(condensed) == survey.verdict(account)
    expect condensed.has_undecided() == account.has_undecided()
  }
}

test "undecided stretches are joined with each other, and never with a mismatch" {
  statuses: List<Status> = [:undecided, :safe, :undecided, :all_differ, :safe, :undecided]
  stretches = List.filled_by(statuses.size, at => Stretch {
    span: Span.closed(Number.of(100 + at), Number.of(100 + at)),
    status: statuses[at],
  })

  chain = typed.chain("bits=6 bits=4:zero", from: "field=3,0")
  account = Account(chain, Span.closed(Number.of(100), Number.of(105)), stretches)
  condensed = condense(account, 1).stretches
  expect condensed.map(row => row.status) == [:undecided, :all_differ, :safe, :undecided]
  expect condensed[0].span == Span.closed(Number.of(100), Number.of(102))

  // They stay apart if a spared span is between them or holds just one, and not if it holds both.
  (low, high, row_count) =
    each((101, 101, 6), (100, 101, 6), (102, 109, 6), (100, 102, 4), (103, 109, 4))
  spared = Span.closed(Number.of(low), Number.of(high))
  expect condense(account, 1, [spared]).stretches.size == row_count
}
