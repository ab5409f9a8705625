part of summary

spec fn can_join(low: Stretch, high: Stretch, status: Status) -> Bool {
  is_one_sided = low.span.end.atoms() > 0 or high.span.start.atoms() < 0
  match status {
    :some_differ => low.status.differs() and high.status.differs() and is_one_sided
    :undecided => low.status is :undecided and high.status is :undecided
    :safe | :all_differ => false
  }
}

// `joint` stands for the rows from `first` on.
spec fn is_joint(rows: [Stretch], first: Int, joint: Stretch) -> Bool {
  0 <= first < rows.size - 1
    and can_join(rows[first], rows[rows.size - 1], joint.status)
    and joint.span.start == rows[first].span.start
    and joint.span.end == rows[rows.size - 1].span.end
    and every at in first + 1..rows.size - 1 { rows[at].status is :safe }
}

proof fn joining(chain: Chain, rows: [Stretch], first: Int, joint: Stretch, low: Int, high: Int) {
  require is_joint(rows, first, joint), accounts_for(chain, rows, low, high)
  claim accounts_for(chain, rows[..first] + [joint], low, high)
  claim rows[first].span.start.atoms()
    < rows[first].span.end.atoms()
    <= rows[rows.size - 1].span.start.atoms()
    < joint.span.end.atoms()

  spec last = rows.size - 1
  ledger.covers_prefix(chain, rows, low, high, last)
  ledger.in_order(chain, rows[..last], low, rows[last].span.start.atoms())
  prove joint.is_tight(chain) and joint.is_true(chain)
}

proof fn joining_keeps_statuses(stretches: [Stretch], rows: [Stretch], first: Int, joint: Stretch) {
  require is_joint(rows, first, joint), keeps_statuses(stretches, rows)
  require takes_in(joint, rows[first]), takes_in(joint, rows[rows.size - 1])
  claim keeps_statuses(stretches, rows[..first] + [joint])
}
