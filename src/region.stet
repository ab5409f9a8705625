// A region is a stretch of inputs over which no format changes its spacing. There, the whole chain
// is exactly a chain of grids over whole numbers, which can be decided without visiting each input.
part proofs/region

import big { Integer }
import ./chain { Chain, chain_keeps_order, stages_keep_order, through }
import ./cut { Cut, position_decides, position_of }
import ./distance
import ./format { Band, Format, Stage }
import ./grid { Grid, Grids, is_multiple, rounded_index }
import ./number { Unit, infinity }

// The grids' whole numbers are positions in `unit` (see `Cut.position`). Every value and midpoint
// is a multiple of `unit`, so real inputs that share a position are rounded alike.
pub data Region { end: Cut, unit: Unit, grids: Grids }

pub spec fn Region.position(self, x: Int) -> Int { position_of(x, @unit.atoms()) }

// From `start` to the region's end, the grids have just the chain's inputs and its mismatches.
pub spec fn Region.stands_for(self, chain: Chain, start: Int) -> Bool {
  every x in start..@end.atoms() {
    chain.has_input(x) == is_multiple(@position(x), @grids.input_step.value())
      and chain.is_mismatch(x) == @grids.differs_at(@position(x))
  }
}

// The region that begins at `start`, or none if a format has run out of values there.
//
// A tolerance counts steps, so it also takes the same step for both results. Where they're in bands
// of their own, the chain has only a few results, and runs pass over those quickly.
pub fn Region.starting_at(chain: Chain, start: Cut) -> Region? {
  claim if result is some(region) { region.stands_for(chain, start.atoms()) }

  var bands = List<Band>(), cut = start
  for at, stage in chain.stages {
    invariant bands.size == at and are_bands(chain.stages, start.atoms(), bands)
    invariant cut.atoms() == through(chain.stages[..max(at - 1, 0)], start.atoms())

    if at > 0 {
      :finite(value) = chain.stages[at - 1].round_after(cut) else return none
      cut = Cut.before(value)
    }

    bands.push(try stage.format.band_after(cut))
  }

  // An earlier stage can carry a number into a later stage's next band, so each band's end is
  // pulled back to the input that first reaches it.
  var end = bands[bands.size - 1].end
  for at in reverse 0..bands.size - 1 {
    invariant ends_in_bands(chain.stages, bands, at, end.atoms())

    spec later_end = end.atoms()
    end = bands[at].end.lower(chain.stages[at].pull_back(end))
    proof one_band_back(chain.stages, bands, at, later_end, end.atoms())
  }

  once = try chain.last().format.band_after(start)
  if not chain.tolerance.is_zero() and once.unit != bands[bands.size - 1].unit { return none }

  source = if chain.source is some(format) { some(try format.band_after(start)) } else { none }
  spec (once_band, source_band) = (once, source)
  end = end.lower(once.end).lower(source?.end)

  var common = once.unit.gcd(source?.unit else once.unit)
  for at, band in bands {
    invariant is_part(common, once_band.unit)
      and (source_band is not some(inputs) or is_part(common, inputs.unit))
    invariant every earlier in bands[..at] { is_part(common, earlier.unit) }

    common = common.gcd(band.unit)
  }

  position = common.shifted(-2)
  once_step = once.unit.count_of(position)
  grids = Grids {
    input_step: if source is some(band) {
      band.unit.count_of(position)
    } else {
      Integer.from_int(1)
    },
    stages: List.filled_by(bands.size, at => Grid {
      step: bands[at].unit.count_of(position),
      rule: chain.stages[at].mode.rule,
    }),
    slack: once_step.mul(chain.tolerance),
    once: Grid { step: once_step, rule: chain.last().mode.rule },
  }

  region = Region { end, unit: common.shifted(-1), grids }
  prove every x in start.atoms()..region.end.atoms() {
    chain.differs_at(x)
      == ((
        grid.through(region.grids.stages, region.position(x))
          - region.grids.once.rounded(region.position(x))
      ).abs() > region.grids.slack.value())
  } by {
    same_mismatches(chain, start.atoms(), bands, once_band, region.grids, common, x)
  }

  prove every x in start.atoms()..region.end.atoms() {
    chain.has_input(x) == is_multiple(region.position(x), region.grids.input_step.value())
  } by {
    if chain.source is some(format) and source_band is some(band) {
      same_inputs(format, start.atoms(), band, region.grids.input_step.value(), common, x)
    }
  }

  region
}
