import ./plain
import ./plain_grids
import ./trial { Trial }

test "a region's grids give the model's answer for each of its inputs" (seed: u32) {
  chain = Trial(seed).chain
  var region: Region? = none
  for (x, differs) in plain.outcomes(chain, 0, 1 << 50) {
    at = Cut.before(plain.number(x))
    if region is not some(current) or not at.is_below(current.end) {
      region = Region.starting_at(chain, at)
    }

    if region is some(current) {
      position = plain_grids.small(at.position(current.unit))
      expect at.is_below(current.end)
      expect position % plain_grids.small(current.grids.input_step) == 0
      expect plain_grids.differs(current.grids, position) == differs
    }
  }
}
