// A region is a stretch of inputs over which no format changes its spacing. There, the whole chain
// is exactly a chain of grids over whole numbers, which can be decided without visiting each input.
import big { Integer }
import ./chain { Chain }
import ./cut { Cut }
import ./format { Band }
import ./grid { Grid, Grids }
import ./number { Unit }

// The grids' whole numbers are positions in `unit` (see `Cut.position`). Every value and midpoint
// is a multiple of `unit`, so real inputs that share a position are rounded alike.
pub data Region { end: Cut, unit: Unit, grids: Grids }

// The region that begins at `start`, or none if a format has run out of values there.
pub fn Region.starting_at(chain: Chain, start: Cut) -> Region? {
  var bands = List<Band>(), cut = start
  for at, stage in chain.stages {
    if at > 0 {
      :finite(value) = chain.stages[at - 1].round_after(cut) else return none
      cut = Cut.before(value)
    }

    bands.push(try stage.format.band_after(cut))
  }

  // An earlier stage can carry a number into a later stage's next band, so each band's end is
  // pulled back to the input that first reaches it.
  var end = bands[bands.size - 1].end
  for at in reverse 0..bands.size - 1 { end = bands[at].end.lower(chain.stages[at].pull_back(end)) }

  once = try chain.last().format.band_after(start)
  source = if chain.source is some(format) { some(try format.band_after(start)) } else { none }
  end = end.lower(once.end).lower(source?.end)

  var common = once.unit.gcd(source?.unit else once.unit)
  for band in bands { common = common.gcd(band.unit) }

  position = common.shifted(-2)
  grids = Grids {
    input_step: if source is some(band) {
      band.unit.count_of(position)
    } else {
      Integer.from_int(1)
    },
    stages: List.filled_by(bands.size, at => Grid {
      step: bands[at].unit.count_of(position),
      rule: chain.stages[at].mode.rule,
    }),
    once: Grid { step: once.unit.count_of(position), rule: chain.last().mode.rule },
  }

  Region { end, unit: common.shifted(-1), grids }
}
