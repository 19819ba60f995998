// The simulation counts in integers, so that a run is the same on every machine and its sums are
// exact. Every current is in microamps.

pub const microamps_per_amp = 1_000_000

// What a phase or a circuit carries, which is at most the highest limit that a rig can have.
pub const max_current = 1000 * microamps_per_amp

pub type Current = Int where 0 <= it <= max_current

// What a circuit would draw if nothing held it back. The most is a dozen cold 5 kW lamps at 100 V.
pub type Load = Int where 0 <= it <= 6000 * microamps_per_amp

// A frame has one slot for each circuit.
pub const max_circuits = 512

// The rack moves in ticks, each of which is a half-cycle of a 50 Hz supply.
pub const tick_ms = 10
pub const ticks_per_second = 1000 / tick_ms
