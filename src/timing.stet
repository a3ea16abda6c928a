// How long things take. All time is simulated, in whole milliseconds.

pub type Ms = Size

// One step of the forward wave, on any node.
pub const step_ms = 10
