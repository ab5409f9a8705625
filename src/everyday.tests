import ./trial { survey_once }
import ./typed

// Whether any input is decided, if the first survey had no work at all.
fn is_given_work(source: Str, low: Str, high: Str) -> Bool {
  (chain, range) = (typed.chain("quad:odd double", from: source), typed.range(low, high))
  account = catch_up(survey_once(chain, range, :every_run, work_limit: 0), :every_run, 10_000)
  account.stretches.any(stretch => stretch.status is :safe)
}

test is_given_work {
  "digits=3", "1e-40", "1e40"         => false
  "digits=3", "-1e40", "-1e-40"       => false
  "digits=3", "9.99e-41", "1"         => true
  "digits=3", "1", "1.01e40"          => true
  "digits=3", "-1.01e40", "-1e40"     => true
  "digits=3", "0", "1e-40"            => true
  "digits=3", "0", "9.99e-41"         => false
  "digits=3", "9.991e-41", "1.009e40" => false
  "float", "1", "1e50"                => false
  "field=9,3", "0", "1"               => true
}
