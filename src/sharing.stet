// Decides how much of a phase's current each circuit may draw in one tick.

// Safety lighting comes first, and the rest is stage lighting, from most important to least.
pub type Priority = safety | high | normal | low

pub type Kind =
  | switched_on   // a switched circuit that had power in the last tick
  | switched_off  // one that didn't
  | dimmed
  | preheat  // a dimmed circuit that isn't meant to give light

// `wanted` is what a circuit would draw now. `steady` leaves out the surge of a cold filament.
pub data Demand { priority: Priority, kind: Kind, wanted: Size, steady: Size }
  where steady <= wanted

const no_demand: Demand = Demand { priority: :low, kind: :preheat, wanted: 0, steady: 0 }

fn Demand.belongs(self, priority: Priority, kind: Kind) -> Bool {
  @priority == priority and @kind == kind
}

// What each circuit has been granted so far, and what's left of the supply.
type Supply { grants: List<Size>, room: Size }

fn Supply.grant(edit self, at: Size, current: Size) {
  @grants[at] += current
  @room -= current
}

// A switched circuit can't be eased on, so it needs room for its surge too.
fn Supply.grant_whole(edit self, demands: [Demand], priority: Priority, kind: Kind) {
  for at, demand in demands {
    if demand.belongs(priority, kind) and demand.wanted <= @room { @grant(at, demand.wanted) }
  }
}

// Gives dimmed circuits their steady current, or else the same fraction of it each.
fn Supply.grant_steady(edit self, demands: [Demand], priority: Priority) {
  var unserved =
    demands.sum(demand => if demand.belongs(priority, :dimmed) { demand.steady } else { 0 })
  for at, demand in demands {
    if not demand.belongs(priority, :dimmed) { continue }
    @grant(at, if unserved <= @room { demand.steady } else { demand.steady * @room / unserved })
    unserved -= demand.steady
  }
}

// Gives what's left to one circuit after another, which is what staggers their surges.
fn Supply.grant_rest(edit self, demands: [Demand], priority: Priority, kind: Kind) {
  for at, demand in demands {
    if demand.belongs(priority, kind) { @grant(at, min(demand.wanted - @grants[at], @room)) }
  }
}

// Every circuit's steady current comes before any dimmer's surge, so that lamps which are already
// lit don't dip while others warm.
fn share_by_priority(demands: [Demand], limit: Size) -> List<Size> {
  var supply = Supply { grants: List.filled(demands.size, Size(0)), room: limit }
  for priority in Priority.all {
    supply.grant_whole(demands, priority, :switched_on)
    supply.grant_whole(demands, priority, :switched_off)
    supply.grant_steady(demands, priority)
  }

  for priority in Priority.all { supply.grant_rest(demands, priority, :dimmed) }
  for priority in Priority.all { supply.grant_rest(demands, priority, :preheat) }
  supply.grants
}

fn safety_part(demands: [Demand]) -> List<Demand> {
  demands.map(demand => if demand.priority is :safety { demand } else { no_demand })
}

fn stage_part(demands: [Demand]) -> List<Demand> {
  demands.map(demand => if demand.priority is :safety { no_demand } else { demand })
}

// Returns a grant for each demand. Safety lighting is served as if it had the phase to itself,
// surges and all, and the stage shares what that leaves.
pub fn share(demands: [Demand], limit: Size) -> List<Size> {
  safety = share_by_priority(safety_part(demands), limit)
  stage = share_by_priority(stage_part(demands), limit - safety.sum())
  List.filled_by(demands.size, at => safety[at] + stage[at])
}
