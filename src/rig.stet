// The rig file, which says how the rack is supplied and what hangs on each circuit.
import json { Json }
import ./curve { Curve, TopPercent }
import ./demand { Priority }
import ./units { max_circuits }

pub const max_lamps = 12

// A circuit's number is also its slot in a level frame.
pub type CircuitNumber = Int where 1 <= it <= max_circuits
pub type PhaseNumber = Int where 1 <= it <= 3
pub type Universe = Int where 0 <= it <= 32_767
pub type Volts = Int where 100 <= it <= 250
pub type Amps = Int where 1 <= it <= 1000
pub type LampWatts = Int where 25 <= it <= 5000
pub type PreheatPercent = Int where 0 <= it <= 10
pub type LampList = List<LampWatts> where it.size <= max_lamps

pub data Wiring {
  number: CircuitNumber,
  phase: PhaseNumber,
  lamps: LampList,
  breaker_amps: Amps = 10,
  priority: Priority = :normal,
  curve: Curve = :linear,
  preheat_percent: PreheatPercent = 3,  // the least voltage that a dimmed circuit is given
  top_percent: TopPercent = 100,
} where curve.allows_top(top_percent), "top_percent must be 100 for a switched circuit"

pub type WiringList = List<Wiring> where it.size <= max_circuits

pub data Rig is Json {
  universe: Universe = 0,
  volts: Volts = 230,
  phase_limit_amps: [Amps; 3],
  circuits: WiringList,
}
