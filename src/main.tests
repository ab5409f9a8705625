// The tests in scenarios/ run the real main on a simulated machine, and each file there is about
// one feature. This is what they share.
import server/scenarios

pub fn with_tool(scene: fn()) { scenarios.run(main, autostart: false, scene) }

// The trace of the one 7-digit number that a double misleads on its way to a float.
pub const misled_trace = """
    input         7.038531e-26
    -> binary64   0x1.5c87fbp-84 (about 7.0385310000000002e-26)
    -> binary32   0x1.5c87fcp-84 (about 7.0385313081487913e-26)
    rounded once  0x1.5c87fap-84 (about 7.0385306918512091e-26)
  """
