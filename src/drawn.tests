// Small ranges for drawn tests. Each name has one range, in every test that uses it.

pub type Few = Int where 1 <= it <= 5
pub type Offset = Int where 0 <= it <= 6
pub type Sixteenths = Int where 0 <= it <= 16  // A share of some time or rate that the test gives.
pub type Brief = Int where 1 <= it <= 24       // The steps of a short run.
