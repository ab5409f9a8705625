part of summary

spec fn can_join(low: Stretch, high: Stretch, status: Status) -> Bool {
  is_one_sided = low.span.end.atoms() > 0 or high.span.start.atoms() < 0
  match status {
    :some_differ => low.status.differs() and high.status.differs() and is_one_sided
    :undecided => low.status is :undecided and high.status is :undecided
    :safe | :all_differ => false
  }
}

// `joint` stands for the rows from `first` on.
spec fn is_joint(rows: [Stretch], first: Int, joint: Stretch) -> Bool {
  0 <= first < rows.size - 1
    and can_join(rows[first], rows[rows.size - 1], joint.status)
    and joint.span.start == rows[first].span.start
    and joint.span.end == rows[rows.size - 1].span.end
    and every at in first + 1..rows.size - 1 { rows[at].status is :safe }
}

proof fn joining(chain: Chain, rows: [Stretch], first: Int, joint: Stretch, low: Int, high: Int) {
  require is_joint(rows, first, joint), accounts_for(chain, rows, low, high)
  claim accounts_for(chain, rows[..first] + [joint], low, high)
  claim rows[first].span.start.atoms()
    < rows[first].span.end.atoms()
    <= rows[rows.size - 1].span.start.atoms()
    < joint.span.end.atoms()

  spec last = rows.size - 1
  ledger.in_order(chain, rows[..last], low, rows[last].span.start.atoms())
}
