// Decides how much of a phase's current each circuit may draw in one tick.
import ./units { Current, Load, max_circuits, max_current }

// Safety lighting comes first, and the rest is stage lighting, from most important to least.
pub type Priority = safety | high | normal | low

pub type Kind =
  | switched_on   // a switched circuit that had power in the last tick
  | switched_off  // one that didn't
  | dimmed
  | preheat  // a dimmed circuit that isn't meant to give light

// `wanted` is what a circuit would draw now. `steady` leaves out the surge of a cold filament.
pub data Demand { priority: Priority, kind: Kind, wanted: Load, steady: Load }
  where steady <= wanted

const no_demand: Demand = Demand { priority: :low, kind: :preheat, wanted: 0, steady: 0 }

fn Demand.belongs(self, priority: Priority, kind: Kind) -> Bool {
  @priority == priority and @kind == kind
}

// What each circuit has been granted so far, and what's left of the supply.
type Supply { grants: List<Current>, room: Current }

fn Supply.grant(edit self, at: Size, current: Current) {
  proved require at < @grants.size and current <= @room and @grants.sum() + @room <= max_current
  claim @room == old @room - current
  claim @grants.sum() + @room == (old @grants).sum() + old @room

  @grants[at] += current
  @room -= current
}

spec fn Supply.fits(self, demands: [Demand]) -> Bool {
  @grants.size == demands.size <= max_circuits and @grants.sum() + @room <= max_current
}

// Says that only circuits of this priority and kind were granted anything, and that it came out of
// the room.
spec fn serves(
  before: Supply,
  after: Supply,
  demands: [Demand],
  priority: Priority,
  kind: Kind,
) -> Bool {
  before.grants.size == demands.size
    and after.grants.size == demands.size
    and after.grants.sum() + after.room == before.grants.sum() + before.room
    and after.room <= before.room
    and every at in 0..demands.size {
      after.grants[at] >= before.grants[at]
        and after.grants[at] - before.grants[at] <= before.room
        and (demands[at].belongs(priority, kind) or after.grants[at] == before.grants[at])
    }
}

// A switched circuit can't be eased on, so it needs room for its surge too.
fn Supply.grant_whole(edit self, demands: [Demand], priority: Priority, kind: Kind) {
  proved require @fits(demands)
  claim serves(old self, self, demands, priority, kind)
  claim every at, demand in demands {
    if demand.belongs(priority, kind) {
      @grants[at] == old @grants[at] + demand.wanted
        or (@grants[at] == old @grants[at] and @room < demand.wanted)
    }
  }

  for at, demand in demands {
    if demand.belongs(priority, kind) and demand.wanted <= @room { @grant(at, demand.wanted) }
  }
}

fn Demand.steady_at(self, priority: Priority) -> Load {
  if @belongs(priority, :dimmed) { @steady } else { 0 }
}

// One circuit's part of the room, when it and those after it need `unserved` in all. What's lost to
// rounding stays in the room for those others.
fn portion(steady: Load, unserved: Size, room: Current) -> Current {
  proved require steady <= unserved
  claim result <= steady and result <= room
  claim if unserved <= room { result == steady } else { room - result <= unserved - steady }

  if unserved <= room { steady } else { steady * room / unserved }
}

// Gives dimmed circuits their steady current, or else the same fraction of it each.
fn Supply.grant_steady(edit self, demands: [Demand], priority: Priority) {
  proved require @fits(demands)
  claim serves(old self, self, demands, priority, :dimmed)
  claim every at, demand in demands {
    @grants[at] <= old @grants[at] + demand.steady_at(priority)
      and (@grants[at] == old @grants[at] + demand.steady_at(priority) or @room == 0)
  }

  var unserved = demands.sum(demand => demand.steady_at(priority))
  for at, demand in demands {
    invariant unserved == demands[at..].sum(each => each.steady_at(priority))
    invariant serves(old self, self, demands, priority, :dimmed)
    invariant every later in at..demands.size { @grants[later] == old @grants[later] }
    invariant every done in 0..at {
      @grants[done] <= old @grants[done] + demands[done].steady_at(priority)
        and (@grants[done] == old @grants[done] + demands[done].steady_at(priority)
          or @room <= unserved)
    }

    steady = demand.steady_at(priority)
    @grant(at, portion(steady, unserved, @room))
    unserved -= steady
  }
}

// Gives what's left to one circuit after another, which is what staggers their surges.
fn Supply.grant_rest(edit self, demands: [Demand], priority: Priority, kind: Kind) {
  proved require @fits(demands)
  proved require every at, demand in demands { @grants[at] <= demand.wanted }
  claim serves(old self, self, demands, priority, kind)
  claim every at, demand in demands {
    if demand.belongs(priority, kind) {
      @grants[at] == demand.wanted or (@grants[at] < demand.wanted and @room == 0)
    }
  }

  for at, demand in demands {
    if demand.belongs(priority, kind) { @grant(at, min(demand.wanted - @grants[at], @room)) }
  }
}

// A circuit gets all that it wants, unless what's left over is of no use to it.
pub spec fn is_served(demand: Demand, grant: Int, left_over: Int) -> Bool {
  grant == demand.wanted or match demand.kind {
    :switched_on | :switched_off => grant == 0 and left_over < demand.wanted
    :dimmed | :preheat => grant < demand.wanted and left_over == 0
  }
}

// While a dimmed circuit is short of its steady current, no less important circuit gets any.
pub spec fn respects_priority(demands: [Demand], grants: [Current]) -> Bool {
  grants.size == demands.size and every at in 0..demands.size {
    every other in 0..demands.size {
      if demands[at].kind is :dimmed
          and grants[at] < demands[at].steady
          and Int(demands[other].priority) > Int(demands[at].priority) {
        grants[other] == 0
      }
    }
  }
}

// Every circuit's steady current comes before any dimmer's surge, so that lamps which are already
// lit don't dip while others warm.
fn share_by_priority(demands: [Demand], limit: Current) -> List<Current> {
  proved require demands.size <= max_circuits
  claim result.size == demands.size and result.sum() <= limit
  claim every at, demand in demands { is_served(demand, result[at], limit - result.sum()) }
  claim respects_priority(demands, result)
  claim if demands.sum(demand => demand.wanted) <= limit {
    every at, demand in demands { result[at] == demand.wanted }
  }

  claim never panics

  var supply = Supply { grants: List.filled(demands.size, Current(0)), room: limit }
  for priority in Priority.all {
    supply.grant_whole(demands, priority, :switched_on)
    supply.grant_whole(demands, priority, :switched_off)
    supply.grant_steady(demands, priority)
  }

  for priority in Priority.all { supply.grant_rest(demands, priority, :dimmed) }
  for priority in Priority.all { supply.grant_rest(demands, priority, :preheat) }
  supply.grants
}

fn safety_part(demands: [Demand]) -> List<Demand> {
  demands.map(demand => if demand.priority is :safety { demand } else { no_demand })
}

fn stage_part(demands: [Demand]) -> List<Demand> {
  demands.map(demand => if demand.priority is :safety { no_demand } else { demand })
}

pub spec fn Demand.for_safety(self) -> Int {
  if @priority is :safety { @wanted } else { 0 }
}

// Returns a grant for each demand. Safety lighting is served as if it had the phase to itself,
// surges and all, and the stage shares what that leaves.
pub fn share(demands: [Demand], limit: Current) -> List<Current> {
  proved require demands.size <= max_circuits
  claim result.size == demands.size and result.sum() <= limit
  claim every at, demand in demands { is_served(demand, result[at], limit - result.sum()) }
  claim respects_priority(demands, result)
  claim every at, demand in demands {
    if demand.priority is :safety {
      result[at] == share_by_priority(safety_part(demands), limit)[at]
    }
  }

  claim if demands.sum(demand => demand.for_safety()) <= limit {
    every at, demand in demands {
      if demand.priority is :safety { result[at] == demand.wanted }
    }
  }

  safety = share_by_priority(safety_part(demands), limit)
  stage = share_by_priority(stage_part(demands), limit - safety.sum())
  List.filled_by(demands.size, at => safety[at] + stage[at])
}

// Whatever the stage asks for, safety lighting is granted the same.
pub proof fn safety_ignores_the_stage(a: [Demand], b: [Demand], limit: Current) {
  require a.size == b.size <= max_circuits
  require every at in 0..a.size {
    a[at] == b[at] or (a[at].priority is not :safety and b[at].priority is not :safety)
  }

  claim if share(a, limit) returns with_a {
    if share(b, limit) returns with_b {
      every at in 0..a.size {
        if a[at].priority is :safety { with_a[at] == with_b[at] }
      }
    }
  }

  prove safety_part(a) == safety_part(b)
}
