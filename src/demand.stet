// What a circuit asks of its phase in one tick.
import ./units { Current, Load }

// Safety lighting comes first, and the rest is stage lighting, from most important to least.
pub type Priority = safety | high | normal | low

// Switched circuits of one priority are served in this order.
pub type Standing =
  | on        // It had power in the last tick, and needs no more than it drew.
  | relamped  // It had power, but needs more now, for a cold lamp that has been fitted.
  | off

pub type Kind =
  | switched(Standing)
  | dimmed
  | preheat  // a circuit that isn't meant to give light

// Lamps that lose their preheat cool, and draw more when it comes back.
pub type Preheat =
  | sturdy    // Its breaker can take that, or else the circuit is lit.
  | delicate  // It might not, so no test takes this preheat.
  | guarded   // It's delicate, and the preheat that a test has taken mustn't crowd it out either.

pub data Demand {
  priority: Priority,
  kind: Kind,
  wanted: Load,     // what its lamps would draw now, at the voltage that's wanted
  steady: Load,     // as much of `wanted` as they would draw once settled. The rest is a surge.
  place: Load = 0,  // as much of `wanted` as it drew when it was last on, if it still has its place
  drawn: Load = 0,  // as much of `place` as it had in the last tick
  preheat: Preheat = :sturdy,
} where steady <= wanted and drawn <= place <= wanted

// A warming stage dimmer may dip less important ones until it has this much, which is its boost.
pub fn Demand.boost(self) -> Load { min(@wanted, 3 * @steady) }

pub fn Demand.belongs(self, priority: Priority, kind: Kind) -> Bool {
  @priority == priority and @kind == kind
}

pub fn Demand.steady_at(self, priority: Priority) -> Load {
  if @belongs(priority, :dimmed) { @steady } else { 0 }
}

// The part of a grant that no test may have, which is all of it unless it's sturdy stage preheat.
pub fn Demand.reserved(self, grant: Current) -> Current {
  if @kind is :preheat and @priority is not :safety and @preheat is :sturdy { 0 } else { grant }
}
