// How long things take. All time is simulated, in whole milliseconds.

pub type Ms = Size

// One step of the forward wave, on any node.
pub const step_ms = 10

// One step of the backward pass, which advances the echoes and then adds to the image.
pub const consume_ms = 20

// What a snapshot's size adds to its message's delay, within a rack of nodes and between racks.
pub const near_transfer_ms = 4
pub const far_transfer_ms = 12

// What the nodes know about their network: a message takes from `latency` to twice that.
pub data Timing { latency: Ms }

// What a node expects of a peer until it has fetched from it.
pub fn Timing.usual_fetch(self) -> Ms { 3 * @latency + near_transfer_ms }

// Longer than any request and its answer take. A node repeats itself this often.
pub fn Timing.heartbeat(self) -> Ms { 4 * @latency + far_transfer_ms + 8 }

// After this long without an answer, it's not just a few lost messages.
pub fn Timing.patience(self) -> Ms { 6 * @heartbeat() }
