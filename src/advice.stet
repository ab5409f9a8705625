// Looks for small changes to a chain's intermediate stages that make it safe. The changes are only
// guesses. One is offered when a survey of the whole range has found it safe.
import ./chain { Chain }
import ./cut { Span }
import ./format { Format, Mode, Stage }
import ./notation { Standard }
import ./number { Number }
import ./search
import ./survey
import ./work { Work }

pub table Change | words: Str {
  mode           | "another rounding mode"
  removal        | "one stage fewer"
  standard       | "a wider standard format"
  exponents      | "a wider range of exponents"
  width          | "more digits"
  replacement    | "two spare digits, rounded to odd"
}

pub data Choice { chain: Chain, change: Change }

// `is_cut_short` is true if the work limit left some guess undecided.
pub data Advice { choices: List<Choice> = [], is_cut_short: Bool = false }

// `choice` has the chain's inputs, tolerance and last stage, and no input in the range differs in
// it.
pub spec fn is_safer(choice: Chain, chain: Chain, range: Span) -> Bool {
  is_variation(choice, chain) and choice.is_safe_between(range.start.atoms(), range.end.atoms())
}

spec fn is_variation(choice: Chain, chain: Chain) -> Bool {
  choice.source == chain.source
    and choice.tolerance == chain.tolerance
    and choice.stages.last() == chain.stages.last()
}

// `known` has inputs that broke the original chain, which rule out most guesses at once.
type Adviser {
  original: ProofOnly<Chain>,
  range: Span,
  known: [Number],
  work: Work,
  advice: Advice = Advice {},
}
  claim every choice in @advice.choices { is_safer(choice.chain, @original, @range) }
  claim every method { @original == old @original and @range == old @range }

pub fn find(chain: Chain, range: Span, known: [Number], work_limit: Size) -> Advice {
  claim every choice in result.choices { is_safer(choice.chain, chain, range) }

  var adviser = Adviser { original: proof_only(chain), range, known, work: Work(work_limit) }

  // This one is safe in principle, so it goes first, while there's work left to show that. It needs
  // no room for the range, since whatever overflows it also overflows the last stage.
  spare = Stage { format: widened(chain.last().format, 2), mode: :odd }
  _ = adviser.offer(Chain { ..chain, stages: [spare, chain.last()] }, :replacement)

  for at in 0..chain.stages.size - 1 { adviser.try_changing(chain, at) }
  if chain.stages.size > 2 {
    for mode in modes_to_try(chain) {
      if adviser.offer(with_all_modes(chain, mode), :mode) { break }
    }
  }

  adviser.advice.choices.sort_by(choice => Int(choice.change))
  take adviser.advice
}

fn Adviser.try_changing(edit self, chain: Chain, at: Int) {
  proved require chain == @original, at < chain.stages.size - 1

  stage = chain.stages[at]
  for mode in modes_to_try(chain) {
    if mode != stage.mode and @offer(with_stage(chain, at, Stage { ..stage, mode }), :mode) {
      break
    }
  }

  if chain.stages.size > 2 {
    _ = @offer(Chain { ..chain, stages: chain.stages[..at] + chain.stages[at + 1..] }, :removal)
  }

  for standard in Standard.all {
    is_wider = standard.radix == stage.format.radix and standard.precision > stage.format.precision
    if is_wider and @offer(with_format(chain, at, standard.format()), :standard) { break }
  }

  // More digits aren't always safer, so this finds a low number of them and not always the least.
  most = max(notation.max_precision / 2 - stage.format.precision, 0)
  var narrowest: Chain? = none
  _ = search.least(most, extra => {
    invariant narrowest is not some(found) or is_safer(found, chain, @range)

    wider = with_format(chain, at, with_room_for(@range, widened(stage.format, extra)))
    if not @is_safe(wider) { return false }
    narrowest = wider
    true
  })

  if narrowest is some(found) {
    has_more_digits = found.stages[at].format.precision > stage.format.precision
    @add(found, if has_more_digits { :width } else { :exponents })
  }
}

// The last stage's own mode and rounding to odd are the likeliest to help.
fn modes_to_try(chain: Chain) -> List<Mode> {
  Mode.all.sorted_by(mode => (mode != chain.last().mode, mode is not :odd))
}

// Offers the chain if it's safe, and returns whether it is.
fn Adviser.offer(edit self, chain: Chain, change: Change) -> Bool {
  proved require is_variation(chain, @original)

  if not @is_safe(chain) { return false }
  @add(chain, change)
  true
}

fn Adviser.add(edit self, chain: Chain, change: Change) {
  proved require is_safer(chain, @original, @range)

  if @advice.choices.all(choice => choice.chain != chain) {
    @advice.choices.push(Choice { chain, change })
  }
}

fn Adviser.is_safe(edit self, chain: Chain) -> Bool {
  claim if result {
    chain.is_safe_between(@range.start.atoms(), @range.end.atoms())
  }

  if not chain.stages.all(stage => notation.can_be_typed(stage.format)) { return false }
  if @known.any(input => chain.differs_in(chain.trace(input))) { return false }

  verdict = @work.with_half(
    (edit half) => survey.verdict(survey.survey(chain, @range, :first_mismatch, edit half))
  )
  if verdict is :undecided { @advice.is_cut_short = true }
  verdict is :safe
}

// The format with more digits at the small end. A float also gets the wide exponents, if they take
// in its own.
fn widened(format: Format, extra: Int) -> Format {
  finer = Format {
    ..format,
    precision: format.precision + extra,
    min_unit: format.min_unit - extra,
    max_unit: format.max_unit - extra,
  }

  if not format.is_float() { return finer }
  wide = notation.wide_float(format.radix, finer.precision)
  if wide.min_unit <= finer.min_unit and finer.max_unit <= wide.max_unit { wide } else { finer }
}

// Gives a field the digits that the range needs at the large end.
fn with_room_for(range: Span, format: Format) -> Format {
  (low, high) = (range.start.value.abs(), range.end.value.abs())
  top = if low.compare(high) > 0 { low } else { high }
  if format.is_float() or top.compare(format.largest()) <= 0 { return format }

  // One more digit than the top needs leaves room for it to be rounded up.
  Format { ..format, precision: top.exponent(format.radix) + 2 - format.min_unit }
}

fn with_stage(chain: Chain, at: Int, stage: Stage) -> Chain {
  Chain { ..chain, stages: chain.stages[..at] + [stage] + chain.stages[at + 1..] }
}

fn with_format(chain: Chain, at: Int, format: Format) -> Chain {
  with_stage(chain, at, Stage { ..chain.stages[at], format })
}

fn with_all_modes(chain: Chain, mode: Mode) -> Chain {
  intermediates = chain.stages[..chain.stages.size - 1].map(stage => Stage { ..stage, mode })
  Chain { ..chain, stages: intermediates + [chain.last()] }
}
