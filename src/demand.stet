// What a circuit asks of its phase in one tick. The current that it's then allowed is its grant.
import ./units { Current, Load }

// Safety lighting comes first, and the rest is stage lighting, from most important to least.
pub type Priority = safety | high | normal | low

// Switched circuits of one priority are served in this order.
pub type Standing =
  | on        // It had power in the last tick, and needs no more than it drew.
  | relamped  // It had power, but needs more now, for a cold lamp that has been fitted.
  | off

pub type Kind =
  | switched(Standing)
  | dimmed
  | preheat  // a circuit that isn't meant to give light

pub data Demand {
  priority: Priority,
  kind: Kind,
  wanted: Load,     // what its lamps would draw now, at the voltage that's wanted
  steady: Load,     // as much of `wanted` as they would draw once settled. The rest is a surge.
  place: Load = 0,  // as much of `wanted` as it drew when it was last on, if it still has its place
  drawn: Load = 0,  // as much of `place` as it had in the last tick

  // Only delicate.stet reads these.
  settled: Load = 0,  // what its lamps would draw once settled, even if that's more than `wanted`
  is_delicate: Bool = false,
  is_guard_up: Bool = false,
} where steady <= wanted and drawn <= place <= wanted

// A warming stage dimmer may dip less important ones until it has this much, which is its boost.
pub fn Demand.boost(self) -> Load { min(@wanted, 3 * @steady) }

pub fn Demand.belongs(self, priority: Priority, kind: Kind) -> Bool {
  @priority == priority and @kind == kind
}

pub fn Demand.steady_at(self, priority: Priority) -> Load {
  if @belongs(priority, :dimmed) { @steady } else { 0 }
}
