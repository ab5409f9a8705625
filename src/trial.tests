// A random chain and range that are small enough for the model in plain.tests, with what the model
// and the program each say of them.
import random { Rng }
import ./chain { Chain }
import ./cut { Span }
import ./ledger { Account }
import ./plain
import ./survey { Detail }
import ./work { Work }

// No search of a trial takes this much work.
pub const ample = 1_000_000

// The range's ends are the model's counts.
pub data Trial { chain: Chain, low: Int, high: Int }

// A test that makes a trial runs twice, the second time with a tolerance (`plain.each_chain`).
pub fn Trial.new(seed: u32) -> Trial {
  var rng = random.new(seed)
  Trial.draw(edit rng)
}

pub fn Trial.with_real_inputs(seed: u32) -> Trial {
  var trial = Trial(seed)
  trial.chain.source = none
  trial
}

pub fn Trial.with_source(seed: u32) -> Trial {
  var rng = random.new(seed)
  source = plain.small_format(edit rng)
  var trial = Trial.draw(edit rng)
  trial.chain.source = source
  trial
}

pub fn Trial.draw(edit rng: Rng) -> Trial {
  chain = plain.each_chain(edit rng)
  (low, high) = plain.small_range(edit rng)
  Trial { chain, low, high }
}

pub fn Trial.range(self) -> Span { plain.closed(@low, @high) }

pub fn Trial.account(self, detail: Detail, work_limit: Int = ample) -> Account {
  survey_once(@chain, @range(), detail, work_limit)
}

// Surveys a range on work that nothing else shares.
pub fn survey_once(chain: Chain, range: Span, detail: Detail, work_limit: Int = ample) -> Account {
  var work = Work(work_limit)
  survey.survey(chain, range, detail, edit work)
}

// These go by the model alone.
pub fn Trial.outcomes(self) -> List<(Int, Bool)> { plain.outcomes(@chain, @low, @high) }
pub fn Trial.distances(self) -> List<(Int, Int)> { plain.distances(@chain, @low, @high) }

pub fn Trial.mismatches(self) -> List<Int> {
  @outcomes().filter(((_, differs)) => differs).map(((x, _)) => x)
}

pub fn Trial.greatest_distance(self) -> Int {
  @distances().map(((_, distance)) => distance).max() else 0
}

pub fn Trial.digits_in(self, x: Int) -> Int {
  plain.digits_in(x, @chain.source else panic("the model counts only a format's digits"))
}
