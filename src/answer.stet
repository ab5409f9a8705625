// Answers a question about one input or a range, with a verdict and the report that explains it.
import ./advice { Advice, is_safer }
import ./chain { Chain }
import ./command_line { Options }
import ./cut { Span }
import ./everyday
import ./examples { Examples, are_fit_to_show }
import ./ledger { Account, shows_mismatch }
import ./number { Number }
import ./refusal { Refusal }
import ./report
import ./summary
import ./survey { Detail, Verdict }
import ./work { Work }
import ./worst { Worst, is_worst }

// A region with no more runs of mismatches than this has them all listed.
const runs_to_list = 4
const rows_to_show = 21

// Whether each trace ends with how far off its input is.
fn shows_distance(chain: Chain, options: Options) -> Bool {
  options.worst or not chain.tolerance.is_zero()
}

pub fn trace_input(chain: Chain, input: Number, typed: Str, options: Options) -> (Verdict, Text) {
  claim succeeds == chain.has_input(input.atoms())
  claim if succeeds {
    result.0 == if chain.differs_at(input.atoms()) { Verdict.differs } else { :safe }
  }

  claim before report.too_large(about, inputs) {
    about == chain and inputs.start.atoms() == input.atoms() == inputs.end.atoms() - 1
  }

  if not chain.takes(input) { fail Refusal.not_an_input(typed) }

  trace = chain.trace(input)
  differs = chain.differs_in(trace)
  details = report.trace(chain, trace, shows_distance(chain, options))
    + report.too_large(chain, Span.closed(input, input))
  (
    if differs { :differs } else { :safe },
    report.input_headline(differs, chain.tolerance) + details,
  )
}

pub fn decide_range(chain: Chain, range: Span, options: Options) -> (Verdict, Text) {
  spec low = range.start.atoms()
  spec high = range.end.atoms()

  // A range is refused just when it holds no input, and the verdict is about the whole of it.
  claim fails == ledger.is_gap(chain, low, high)
  claim if succeeds and result.0 is not :undecided {
    (result.0 is :safe) == chain.is_safe_between(low, high)
  }

  // It never denies a mismatch that the report traces, whichever search found it.
  claim if succeeds and result.0 is not :differs {
    every report.trace(_, shown, _) returned _ { not chain.differs_at(shown.input.atoms()) }
  }

  claim if succeeds {
    every report.heading(_, stated) returned _ { stated == result.0 }
  }

  // Each part of the report is about the whole range, and a row that differs comes with an example.
  claim before report.heading(about, _) { about.chain == chain and about.range == range }
  claim before report.stretches(about) { about.chain == chain and about.range == range }
  claim before report.too_large(about, inputs) { about == chain and inputs == range }
  claim if succeeds { report.too_large returned _ }
  claim before report.examples(about, shown, _) {
    about.chain == chain
      and about.range == range
      and (options.examples == 0
        or not shown.traces.is_empty()
        or survey.verdict(about) is not :differs)
  }

  // If a sign's everyday inputs were all decided, the report doesn't call any of them undecided.
  claim before report.stretches(rows) {
    any everyday.catch_up(_, _, _) returned decided {
      summary.spares(decided.stretches, rows.stretches, everyday.spans())
    }
  }

  // The worst case is about the whole range too, and is compared with the examples that are shown.
  claim before report.worst_case(about, inputs, _) { about == chain and inputs == range }
  claim before report.examples(_, listed, _) {
    not options.worst or worst.find(shown: listed.traces) returned _
  }

  account = survey_range(chain, range, options)
  if account.stretches.is_empty() { fail Refusal.range_without_inputs }

  answer = Answer.of(account, options)
  verdict = answer.verdict()
  (verdict, answer.text(verdict, options))
}

// Surveys the range, and then any everyday inputs that were starved of work.
fn survey_range(chain: Chain, range: Span, options: Options) -> Account {
  var work = Work(options.work)
  detail: Detail = if options.all { :every_run } else { :runs_per_region(runs_to_list) }
  everyday.catch_up(survey.survey(chain, range, detail, edit work), detail, options.work)
}

// An account of a range, with what the other searches add to it. Each has its own work limit.
type Answer { account: Account, examples: Examples, worst: Worst?, advice: Advice? }
  claim are_fit_to_show(@examples, @account.chain, @account.range)
  claim @examples.traces.is_empty() or shows_mismatch(@account.stretches)
  claim @worst is not some(furthest) or is_worst(furthest, @account.chain, @account.range)
  claim if @advice is some(safer) {
    every choice in safer.choices { is_safer(choice.chain, @account.chain, @account.range) }
  }

fn Answer.of(take account: Account, options: Options) -> Answer {
  claim result.account == old account

  (chain, range) = (account.chain, account.range)
  shown = examples.find(account, options.examples, options.work)
  furthest = if options.worst {
    some(worst.find(chain, range, shown.traces, options.work))
  } else {
    none
  }

  // Safer chains follow the rows, and not the verdict, which the worst case can turn to DIFFERS.
  // Otherwise --worst would bring advice into a report that has none without it.
  safer = if account.has_mismatch() {
    known = shown.traces.map(trace => trace.input)
    some(advice.find(chain, account.extent(), known, options.work))
  } else {
    none
  }

  Answer { account, examples: shown, worst: furthest, advice: safer }
}

// The rows settle it, unless the worst case's search found a mismatch in one that's undecided.
fn Answer.verdict(self) -> Verdict {
  spec low = @account.range.start.atoms()
  spec high = @account.range.end.atoms()

  claim result is :undecided or (result is :safe) == @account.chain.is_safe_between(low, high)
  claim if result is not :differs {
    @examples.traces.is_empty()
      and (@worst?.trace is not some(trace) or not @account.chain.differs_at(trace.input.atoms()))
  }

  if @worst?.trace is some(trace) and @account.chain.differs_in(trace) { return :differs }
  survey.verdict(@account)
}

fn Answer.text(self, verdict: Verdict, options: Options) -> Text {
  (chain, range) = (@account.chain, @account.range)
  var text = report.heading(@account, verdict)
  if options.all {
    text += report.stretches(@account)
  } else {
    text += report.stretches(summary.condense(@account, rows_to_show, everyday.spans()))
  }

  text += report.too_large(chain, range)
  if @worst is some(furthest) {
    text += report.worst_case(chain, proof_only(range), furthest)
  }

  text += report.examples(@account, @examples, shows_distance(chain, options))
  if @advice is some(safer) { text += report.advice(@account, safer) }
  text
}
