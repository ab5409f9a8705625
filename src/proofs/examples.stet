part of examples

spec fn is_counted(candidate: Candidate, chain: Chain) -> Bool {
  candidate.digits >= 1 and input_radix(chain).has_digits(candidate.input.atoms(), candidate.digits)
}

spec fn are_sorted(candidates: [Candidate], chain: Chain) -> Bool {
  every at in 0..candidates.size {
    every before in 0..at {
      not is_shorter(chain, candidates[at].input, candidates[before].input)
    }
  }
}

proof fn sorted_by_count(candidates: [Candidate], chain: Chain) {
  require every candidate in candidates { is_counted(candidate, chain) }
  require every at in 0..candidates.size {
    every before in 0..at { candidates[before].digits <= candidates[at].digits }
  }

  claim are_sorted(candidates, chain)
}

spec fn are_in_range(candidates: [Candidate], chain: Chain, range: Span) -> Bool {
  every candidate in candidates {
    is_counted(candidate, chain) and is_mismatch_in(candidate.input, chain, range)
  }
}

spec fn are_in_spans(candidates: [Candidate], chain: Chain, spans: [Span]) -> Bool {
  every candidate in candidates {
    is_counted(candidate, chain)
      and any span in spans { is_mismatch_in(candidate.input, chain, span) }
  }
}

// Only the inputs aren't the same.
spec fn is_narrowed(narrowed: Chain, chain: Chain) -> Bool {
  narrowed.stages == chain.stages and narrowed.tolerance == chain.tolerance
}

proof fn same_stages(chain: Chain, other: Chain, x: Int) {
  require is_narrowed(chain, other)
  claim chain.differs_at(x) == other.differs_at(x)
}

// No input in the span differs, if it has this many digits or fewer.
spec fn has_none_with(chain: Chain, span: Span, most: Int) -> Bool {
  every x in span.start.atoms()..span.end.atoms() {
    every digits in 1..=most {
      not (chain.is_mismatch(x) and input_radix(chain).can_write(x, digits))
    }
  }
}

spec fn Findings.are_true(self, chain: Chain, spans: [Span]) -> Bool {
  are_in_spans(@candidates, chain, spans)
    and every span in spans { has_none_with(chain, span, @ruled_out) }
}

// The format has the inputs' radix, and the least step and the top of any source.
spec fn is_cut_from(format: Format, chain: Chain) -> Bool {
  format.radix == input_radix(chain)
    and (chain.source is not some(source)
      or (format.min_unit == source.min_unit
        and format.max_unit + format.precision == source.max_unit + source.precision))
}

spec fn is_normal_throughout(format: Format, span: Span) -> Bool {
  every x in span.start.atoms()..span.end.atoms() {
    format.radix.atoms(format.min_unit + format.precision - 1)
      <= x.abs()
      < format.radix.atoms(format.max_unit + format.precision)
  }
}

// The search's format leaves out no short input of the span.
proof fn clearing(chain: Chain, narrowed: Chain, inputs: Format, span: Span) {
  require is_narrowed(narrowed, chain), narrowed.source == inputs, is_cut_from(inputs, chain)
  require chain.source is not none or is_normal_throughout(inputs, span)
  require narrowed.is_safe_between(span.start.atoms(), span.end.atoms())
  claim has_none_with(chain, span, inputs.precision)

  prove every x in span.start.atoms()..span.end.atoms() {
    every digits in 1..=inputs.precision {
      if chain.has_input(x) and inputs.radix.can_write(x, digits) { not chain.differs_at(x) }
    }
  } by {
    if chain.source is some(source) { format.values_are_whole_steps(source, x) }
    format.short_enough(inputs, x, digits)
    same_stages(narrowed, chain, x)
  }
}

proof fn none_is_shorter(chain: Chain, rows: [Stretch], range: Span, best: Candidate) {
  require ledger.is_account(chain, rows, range), is_counted(best, chain)
  require every row in rows {
    row.status is :safe or has_none_with(chain, row.span, best.digits - 1)
  }

  claim is_shortest(best.input, chain, range)

  prove every x in range.start.atoms()..range.end.atoms() {
    if input_radix(chain).is_shorter(x, best.input.atoms()) { not chain.is_mismatch(x) }
  } by {
    if chain.has_input(x) {
      ledger.counting_holders(chain, rows, range.start.atoms(), range.end.atoms(), x)
    }
  }
}
