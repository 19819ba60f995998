// The simulation counts in integers, so that a run is the same on every machine and its sums are
// exact. Every current is in microamps.

pub const microamps_per_amp = 1_000_000

// The rack moves in ticks, each of which is a half-cycle of a 50 Hz supply.
pub const tick_ms = 10
pub const ticks_per_second = 1000 / tick_ms
