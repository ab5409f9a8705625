// Shortens a list of stretches for a reader, by joining those that are close together. That can
// only blur a safe gap into its neighbors. It never calls more of the range safe.
import ./cut { Span }
import ./ledger { Status, Stretch }
import ./number { Number }

// Distances are in powers of two. The gaps between crowded mismatches are narrower than this.
const crowded = 0.25

// No two numbers of one sign are further apart than this.
const widest_reach = 1e7

// Joins crowded mismatches, and then ever more distant ones while there are more than `rows`.
pub fn condense(take stretches: List<Stretch>, rows: Int) -> List<Stretch> {
  var joined = join_within(stretches, crowded, keeps_runs: true), reach = crowded
  while joined.size > rows and reach < widest_reach {
    joined = join_within(joined, reach, keeps_runs: false)
    reach *= 2.0
  }

  joined
}

fn join_within(take stretches: List<Stretch>, reach: F64, keeps_runs: Bool) -> List<Stretch> {
  var joined = List<Stretch>()
  for stretch in take stretches {
    var next = stretch
    while joined.find_last_where(earlier => earlier.status is not :safe) is some(at)
        and joint_status(joined[at], next, reach, keeps_runs) is some(status) {
      next = Stretch { span: Span { start: joined[at].span.start, end: next.span.end }, status }
      joined.truncate(at)
    }

    joined.push(next)
  }

  joined
}

// The status of two stretches and the gap between them, or none if they should stay apart.
fn joint_status(low: Stretch, high: Stretch, reach: F64, keeps_runs: Bool) -> Status? {
  if not is_near(low.span.end.value, high.span.start.value, reach) { return none }
  if is_wide_run(low, reach) or is_wide_run(high, reach) { return none }

  match (low.status, high.status) {
    (:all_differ, :all_differ) if keeps_runs => none
    (:all_differ | :some_differ, :all_differ | :some_differ) => :some_differ
    (:undecided, :undecided) => :undecided
    else => none
  }
}

// A wide run, such as all that overflows, is worth its own row.
fn is_wide_run(stretch: Stretch, reach: F64) -> Bool {
  stretch.status is :all_differ
    and not is_near(stretch.span.start.value, stretch.span.end.value, 4.0 * reach)
}

fn is_near(a: Number, b: Number, reach: F64) -> Bool {
  a.count.sign() * b.count.sign() > 0 and (a.log2() - b.log2()).abs() <= reach
}
