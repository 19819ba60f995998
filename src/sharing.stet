// Decides how much of a phase's current each circuit may draw in one tick.
import ./units { Current, Load, max_circuits, max_current }

// Safety lighting comes first, and the rest is stage lighting, from most important to least.
pub type Priority = safety | high | normal | low

// Switched circuits of one priority are served in this order.
pub type Standing =
  | on        // It had power in the last tick, and needs no more than it drew.
  | relamped  // It had power, but needs more now, for a cold lamp that has been fitted.
  | off

pub type Kind =
  | switched(Standing)
  | dimmed
  | preheat  // a circuit that isn't meant to give light

// Lamps that lose their preheat cool, and draw more when it comes back.
pub type Preheat =
  | sturdy    // Its breaker can take that, or else the circuit is lit.
  | delicate  // It might not, so no test takes this preheat.
  | guarded   // It's delicate, and the preheat that a test has taken mustn't crowd it out either.

// `wanted` is what a circuit would draw now. `steady` leaves out the surge of a cold filament.
pub data Demand {
  priority: Priority,
  kind: Kind,
  wanted: Load,
  steady: Load,
  held: Load = 0,   // what it drew when it was last at its level, as far as it still wants that
  drawn: Load = 0,  // as much of `held` as it had in the last tick
  preheat: Preheat = :sturdy,
} where steady <= wanted and drawn <= held <= wanted

// A warming stage dimmer may dip less important ones until it has this much, which is its boost.
fn Demand.boosted(self) -> Load { min(@wanted, 3 * @steady) }

const no_demand: Demand = Demand { priority: :low, kind: :preheat, wanted: 0, steady: 0 }

fn Demand.belongs(self, priority: Priority, kind: Kind) -> Bool {
  @priority == priority and @kind == kind
}

// What each circuit has been granted so far, and what's left of the supply.
type Supply { grants: List<Current>, room: Current }

fn Supply.grant(edit self, at: Size, current: Current) {
  proved require at < @grants.size and current <= @room and @grants.sum() + @room <= max_current
  claim @room == old @room - current
  claim @grants.sum() + @room == (old @grants).sum() + old @room

  @grants[at] += current
  @room -= current
}

spec fn Supply.fits(self, demands: [Demand]) -> Bool {
  @grants.size == demands.size <= max_circuits and @grants.sum() + @room <= max_current
}

// Says that only circuits of this priority and kind were granted anything, and that it came out of
// the room.
spec fn serves(
  before: Supply,
  after: Supply,
  demands: [Demand],
  priority: Priority,
  kind: Kind,
) -> Bool {
  before.grants.size == demands.size
    and after.grants.size == demands.size
    and after.grants.sum() + after.room == before.grants.sum() + before.room
    and after.room <= before.room
    and every at in 0..demands.size {
      after.grants[at] >= before.grants[at]
        and after.grants[at] - before.grants[at] <= before.room
        and (demands[at].belongs(priority, kind) or after.grants[at] == before.grants[at])
    }
}

// A switched circuit can't be eased on, so it needs room for its surge too.
fn Supply.grant_whole(edit self, demands: [Demand], priority: Priority, kind: Kind) {
  proved require @fits(demands)
  claim serves(old self, self, demands, priority, kind)
  claim every at, demand in demands {
    if demand.belongs(priority, kind) {
      @grants[at] == old @grants[at] + demand.wanted
        or (@grants[at] == old @grants[at] and @room < demand.wanted)
    }
  }

  for at, demand in demands {
    if demand.belongs(priority, kind) and demand.wanted <= @room { @grant(at, demand.wanted) }
  }
}

fn Demand.steady_at(self, priority: Priority) -> Load {
  if @belongs(priority, :dimmed) { @steady } else { 0 }
}

// One circuit's part of the room, when it and those after it need `unserved` in all. What's lost to
// rounding stays in the room for those others.
fn portion(steady: Load, unserved: Size, room: Size) -> Load {
  proved require steady <= unserved
  claim result <= steady and result <= room
  claim if unserved <= room { result == steady } else { room - result <= unserved - steady }

  if unserved <= room { steady } else { steady * room / unserved }
}

// Gives dimmed circuits their steady current, or else the same fraction of it each.
fn Supply.grant_steady(edit self, demands: [Demand], priority: Priority) {
  proved require @fits(demands)
  claim serves(old self, self, demands, priority, :dimmed)
  claim every at, demand in demands {
    @grants[at] <= old @grants[at] + demand.steady_at(priority)
      and (@grants[at] == old @grants[at] + demand.steady_at(priority) or @room == 0)
  }

  var unserved = demands.sum(demand => demand.steady_at(priority))
  for at, demand in demands {
    invariant unserved == demands[at..].sum(each => each.steady_at(priority))
    invariant serves(old self, self, demands, priority, :dimmed)
    invariant every later in at..demands.size { @grants[later] == old @grants[later] }
    invariant every done in 0..at {
      @grants[done] <= old @grants[done] + demands[done].steady_at(priority)
        and (@grants[done] == old @grants[done] + demands[done].steady_at(priority)
          or @room <= unserved)
    }

    steady = demand.steady_at(priority)
    @grant(at, portion(steady, unserved, @room))
    unserved -= steady
  }
}

// Gives what's left to one circuit after another, which is what staggers their surges.
fn Supply.grant_rest(edit self, demands: [Demand], priority: Priority, kind: Kind) {
  proved require @fits(demands)
  proved require every at, demand in demands { @grants[at] <= demand.wanted }
  claim serves(old self, self, demands, priority, kind)
  claim every at, demand in demands {
    if demand.belongs(priority, kind) {
      @grants[at] == demand.wanted or (@grants[at] < demand.wanted and @room == 0)
    }
  }

  for at, demand in demands {
    if demand.belongs(priority, kind) { @grant(at, min(demand.wanted - @grants[at], @room)) }
  }
}

// A circuit gets all that it wants, unless what's left over is of no use to it.
pub spec fn is_served(demand: Demand, grant: Int, left_over: Int) -> Bool {
  grant == demand.wanted or match demand.kind {
    :switched(_) => grant == 0 and left_over < demand.wanted
    :dimmed | :preheat => grant < demand.wanted and left_over == 0
  }
}

// While a dimmed circuit is short of its steady current, no less important circuit gets any.
pub spec fn respects_priority(demands: [Demand], grants: [Current]) -> Bool {
  grants.size == demands.size and every at in 0..demands.size {
    every other in 0..demands.size {
      if demands[at].kind is :dimmed
          and grants[at] < demands[at].steady
          and Int(demands[other].priority) > Int(demands[at].priority) {
        grants[other] == 0
      }
    }
  }
}

// Within a priority, switched circuits come first, by their standing.
pub spec fn Demand.rank(self) -> Int {
  4 * Int(@priority) + match @kind {
    :switched(standing) => Int(standing)
    :dimmed | :preheat => 3
  }
}

pub spec fn granted_up_to(rank: Int, demands: [Demand], grants: [Current]) -> Int {
  range_list(0, demands.size)
    .sum(at => if demands[at].rank() <= rank { grants.get(at) else 0 } else { 0 })
}

// Says that a circuit wouldn't fit even if all those that rank below it gave way.
pub spec fn is_outranked(demand: Demand, demands: [Demand], grants: [Current], limit: Int) -> Bool {
  granted_up_to(demand.rank(), demands, grants) + demand.wanted > limit
}

pub spec fn respects_rank(demands: [Demand], grants: [Current], limit: Int) -> Bool {
  grants.size == demands.size and every at, demand in demands {
    if demand.kind is :switched(_) and grants[at] < demand.wanted {
      is_outranked(demand, demands, grants, limit)
    }
  }
}

// The most that a circuit may keep from a switched one.
pub spec fn Demand.need(self, grant: Int) -> Int {
  if @priority is :safety or @kind is :switched(_) { return grant }
  if @kind is :dimmed { @steady } else { 0 }
}

pub spec fn needed_up_to(rank: Int, demands: [Demand], grants: [Current]) -> Int {
  range_list(0, demands.size)
    .sum(at => if demands[at].rank() <= rank { demands[at].need(grants.get(at) else 0) } else { 0 })
}

// No stage dimmer's surge or preheat keeps a switched circuit off.
pub spec fn respects_needs(demands: [Demand], grants: [Current], limit: Int) -> Bool {
  grants.size == demands.size and every at, demand in demands {
    if demand.kind is :switched(_) and grants[at] < demand.wanted {
      needed_up_to(demand.rank(), demands, grants) + demand.wanted > limit
    }
  }
}

proof fn all_is_granted_up_to(rank: Int, demands: [Demand], grants: [Current]) {
  require grants.size == demands.size
  require every at, demand in demands { demand.rank() <= rank or grants[at] == 0 }

  claim granted_up_to(rank, demands, grants) == grants.sum()
}

proof fn granted_grows(demands: [Demand], before: [Current], after: [Current]) {
  require before.size == demands.size and after.size == demands.size
  require every at in 0..demands.size { before[at] <= after[at] }

  claim every rank: Int {
    granted_up_to(rank, demands, before) <= granted_up_to(rank, demands, after)
  }
}

// A dip moves current only toward more important circuits, so it leaves no more room for a switched
// one.
proof fn dips_free_no_room(
  switched: Demand,
  demands: [Demand],
  before: [Current],
  after: [Current],
) {
  require before.size == demands.size and respects_priority(demands, after)
  require every at, demand in demands {
    before[at] <= after[at]
      or (demand.kind is :dimmed and after[at] < demand.steady and before.sum() <= after.sum())
  }

  claim if switched.kind is :switched(_) {
    granted_up_to(switched.rank(), demands, before)
      <= granted_up_to(switched.rank(), demands, after)
  }

  rank = switched.rank()
  if switched.kind is :switched(_)
      and any at, demand in demands { demand.rank() <= rank and after[at] < before[at] } {
    all_is_granted_up_to(rank, demands, after)
  }
}

// Says that a circuit has had its turn, in which a dimmer gets no more than its steady current.
spec fn Supply.gave_turn(self, demands: [Demand], demand: Demand, grant: Int) -> Bool {
  match demand.kind {
    :switched(_) => grant == demand.wanted
      or (grant == 0
        and @room < demand.wanted
        and is_outranked(demand, demands, @grants, @grants.sum() + @room))
    :dimmed => grant == demand.steady or (grant < demand.steady and @room == 0)
    :preheat => grant == 0
  }
}

fn Supply.give_turn(edit self, demands: [Demand], priority: Priority) {
  proved require @fits(demands)
  proved require every at, demand in demands {
    Int(demand.priority) < Int(priority) or @grants[at] == 0
  }

  claim @grants.size == demands.size and @room <= old @room
  claim @grants.sum() + @room == (old @grants).sum() + old @room
  claim every at, demand in demands {
    if demand.priority == priority {
      @grants[at] <= old @room and @gave_turn(demands, demand, @grants[at])
    } else {
      @grants[at] == old @grants[at]
    }
  }

  @grant_whole(demands, priority, :switched(:on))
  spec after_on = @grants
  proof all_is_granted_up_to(4 * Int(priority), demands, after_on)
  @grant_whole(demands, priority, :switched(:relamped))
  spec after_relamped = @grants
  proof all_is_granted_up_to(4 * Int(priority) + 1, demands, after_relamped)
  @grant_whole(demands, priority, :switched(:off))
  spec after_off = @grants
  proof all_is_granted_up_to(4 * Int(priority) + 2, demands, after_off)
  @grant_steady(demands, priority)
  proof granted_grows(demands, after_on, @grants)
  proof granted_grows(demands, after_relamped, @grants)
  proof granted_grows(demands, after_off, @grants)
}

// Serves switched circuits, and the steady current of dimmed ones.
fn give_turns(demands: [Demand], limit: Current) -> Supply {
  proved require demands.size <= max_circuits
  claim result.grants.size == demands.size and result.grants.sum() + result.room == limit
  claim every at, demand in demands { result.gave_turn(demands, demand, result.grants[at]) }
  claim respects_priority(demands, result.grants)

  var supply = Supply { grants: List.filled(demands.size, Current(0)), room: limit }
  for turn, priority in Priority.all {
    // The priorities before this one have had their turn, and the rest have nothing yet.
    invariant supply.grants.size == demands.size and supply.grants.sum() + supply.room == limit
    invariant every at, demand in demands {
      if Int(demand.priority) < turn {
        supply.gave_turn(demands, demand, supply.grants[at])
      } else {
        supply.grants[at] == 0
      }
    }

    // A dimmer that went short left no room for any later turn.
    invariant respects_priority(demands, supply.grants)

    spec before = supply.grants
    supply.give_turn(demands, priority)
    proof granted_grows(demands, before, supply.grants)  // What didn't fit still doesn't.
  }

  supply
}

// Gives what's left to circuits of one kind, in order of priority.
fn Supply.give_spare(edit self, demands: [Demand], kind: Kind) {
  proved require @fits(demands)
  proved require every at, demand in demands { @grants[at] <= demand.wanted }
  claim @grants.size == demands.size and @room <= old @room
  claim @grants.sum() + @room == (old @grants).sum() + old @room
  claim every at, demand in demands {
    old @grants[at] <= @grants[at] <= demand.wanted
      and (@grants[at] == old @grants[at] or (demand.kind == kind and old @room > 0))
      and (demand.kind != kind or @grants[at] == demand.wanted or @room == 0)
  }

  claim every at, demand in demands {
    every other_at, other in demands {
      if demand.kind == kind
          and @grants[at] < demand.wanted
          and Int(other.priority) > Int(demand.priority) {
        @grants[other_at] == old @grants[other_at]
      }
    }
  }

  for priority in Priority.all { @grant_rest(demands, priority, kind) }
}

// Gives what's left to preheat, and first to any that's guarded.
fn Supply.give_preheat(edit self, demands: [Demand]) {
  proved require @fits(demands)
  proved require every at, demand in demands { @grants[at] <= demand.wanted }
  claim @grants.size == demands.size and @room <= old @room
  claim @grants.sum() + @room == (old @grants).sum() + old @room
  claim every at, demand in demands {
    old @grants[at] <= @grants[at] <= demand.wanted
      and (@grants[at] == old @grants[at] or (demand.kind is :preheat and old @room > 0))
      and (demand.kind is not :preheat or @grants[at] == demand.wanted or @room == 0)
  }

  @grant_in_turn(List.filled_by(demands.size, at => {
    demand = demands[at]
    if demand.kind is :preheat and demand.preheat is :guarded {
      demand.wanted - @grants[at]
    } else {
      0
    }
  }))

  @give_spare(demands, :preheat)
}

// How much a dimmer is to have, once a round of sharing is over.
type Aim =
  | drawn
  | drawn_within_boost  // as much of that as it may dip others for
  | held
  | held_within_boost
  | boosted

fn Demand.aim(self, aim: Aim) -> Load {
  match aim {
    :drawn => @drawn
    :drawn_within_boost => min(@drawn, @boosted())
    :held => @held
    :held_within_boost => min(@held, @boosted())
    :boosted => @boosted()
  }
}

// What each dimmer of this priority needs on top of its grant.
fn Supply.lacks(self, demands: [Demand], priority: Priority, aim: Aim) -> List<Load> {
  proved require @fits(demands)

  List.filled_by(demands.size, at => {
    demand = demands[at]
    if demand.belongs(priority, :dimmed) { max(demand.aim(aim) - @grants[at], 0) } else { 0 }
  })
}

fn Supply.grant_in_turn(edit self, amounts: [Load]) {
  proved require @grants.size == amounts.size and @grants.sum() + @room <= max_current
  claim @grants.size == amounts.size and @grants.sum() + @room == (old @grants).sum() + old @room
  claim @room == max(old @room - amounts.sum(), 0)
  claim every at, amount in amounts {
    old @grants[at] <= @grants[at] <= old @grants[at] + min(amount, old @room)
      and (@grants[at] == old @grants[at] + amount or @room == 0)
      and (@grants[at] == old @grants[at] + amount or old @room < amounts.sum())
  }

  for at, amount in amounts { @grant(at, min(amount, @room)) }
}

// Takes back the same fraction of each amount, until the room is what's needed.
fn Supply.take_evenly(edit self, amounts: [Current], needed: Size) {
  proved require @grants.size == amounts.size <= max_circuits
    and @grants.sum() + @room <= max_current
  proved require every at, amount in amounts { amount <= @grants[at] }
  claim @grants.size == amounts.size and @grants.sum() + @room == (old @grants).sum() + old @room
  claim old @room <= @room <= max(old @room, needed)
  claim every at, amount in amounts {
    old @grants[at] - amount <= @grants[at] <= old @grants[at]
      and (@grants[at] == old @grants[at] - amount or @room >= needed)
      and (@grants[at] == old @grants[at] or old @room < needed)
  }

  var untaken = amounts.sum()
  for at, amount in amounts {
    invariant untaken == amounts[at..].sum()
    invariant @grants.size == amounts.size
      and @grants.sum() + @room == (old @grants).sum() + old @room
    invariant old @room <= @room <= max(old @room, needed)
    invariant every later in at..amounts.size { @grants[later] == old @grants[later] }
    invariant every done in 0..at {
      old @grants[done] - amounts[done] <= @grants[done] <= old @grants[done]
        and (@grants[done] == old @grants[done] - amounts[done] or needed - @room <= untaken)
        and (@grants[done] == old @grants[done] or old @room < needed)
    }

    taken = portion(amount, untaken, max(needed - @room, 0))
    @grants[at] -= taken
    @room += taken
    untaken -= amount
  }
}

// Takes from the dimmers of one priority until the room is what's needed. Their own surges go
// first, and then their steady current.
fn Supply.dip(edit self, demands: [Demand], priority: Priority, needed: Size) {
  proved require @fits(demands)
  claim @grants.size == demands.size and @grants.sum() + @room == (old @grants).sum() + old @room
  claim old @room <= @room <= max(old @room, needed)
  claim every at, demand in demands {
    if demand.belongs(priority, :dimmed) {
      @grants[at] <= old @grants[at]
        and (@grants[at] == 0 or @room >= needed)
        and (@grants[at] == old @grants[at] or old @room < needed)
    } else {
      @grants[at] == old @grants[at]
    }
  }

  claim every at, demand in demands {
    every other_at, other in demands {
      if @grants[at] < min(demand.steady, old @grants[at]) and other.belongs(priority, :dimmed) {
        @grants[other_at] <= other.steady
      }
    }
  }

  surges: List<Current> = List.filled_by(demands.size, at => {
    demand = demands[at]
    if demand.belongs(priority, :dimmed) { max(@grants[at] - demand.steady, 0) } else { 0 }
  })

  @take_evenly(surges, needed)
  rest: List<Current> = List.filled_by(demands.size, at => {
    if demands[at].belongs(priority, :dimmed) { @grants[at] } else { 0 }
  })

  @take_evenly(rest, needed)
}

// No surge may dip the dimmers of a priority while a less important switched circuit has power.
pub spec fn is_shielded(priority: Priority, demands: [Demand], grants: [Current]) -> Bool {
  grants.size == demands.size and any at, demand in demands {
    demand.kind is :switched(_)
      and grants[at] == demand.wanted
      and Int(demand.priority) > Int(priority)
  }
}

// Says whether the dimmers of this priority have any current that a surge may take.
fn Supply.can_dip(self, demands: [Demand], priority: Priority) -> Bool {
  proved require @fits(demands)
  claim result
    == (not is_shielded(priority, demands, @grants)
      and any at, demand in demands { demand.belongs(priority, :dimmed) and @grants[at] > 0 })

  var has_current = false
  for at, demand in demands {
    has_power = demand.kind is :switched(_) and @grants[at] == demand.wanted
    if has_power and Int(demand.priority) > Int(priority) { return false }
    if demand.belongs(priority, :dimmed) and @grants[at] > 0 { has_current = true }
  }

  has_current
}

// Says that the less important dimmers have nothing left that a surge of this priority could take.
pub spec fn gave_way(priority: Priority, demands: [Demand], grants: [Current]) -> Bool {
  grants.size == demands.size and every at, demand in demands {
    if demand.kind is :dimmed and Int(demand.priority) > Int(priority) {
      grants[at] == 0 or is_shielded(demand.priority, demands, grants)
    }
  }
}

// Brings the dimmers of one priority to their aim, with the spare current and then with that of
// less important dimmers. If none of those has any to give, there's no dip to avoid, so the spare
// current is left for whole surges to take turns with.
fn Supply.boost(edit self, demands: [Demand], priority: Priority, aim: Aim) {
  proved require @fits(demands) and priority is not :safety
  claim @grants.size == demands.size and @room <= old @room
  claim @grants.sum() + @room == (old @grants).sum() + old @room
  claim every each: Priority {
    is_shielded(each, demands, @grants) == is_shielded(each, demands, old @grants)
  }

  claim if gave_way(priority, demands, old @grants) { self == old self }
  claim (every at in 0..demands.size { @grants[at] >= old @grants[at] })
    or any at, demand in demands {
      demand.belongs(priority, :dimmed) and @grants[at] > old @grants[at]
    }

  claim every at, demand in demands {
    if demand.belongs(priority, :dimmed) {
      old @grants[at] <= @grants[at] <= max(old @grants[at], demand.aim(aim))
        and (@grants[at] >= demand.aim(aim) or gave_way(priority, demands, @grants))
    } else {
      @grants[at] == old @grants[at]
        or (@grants[at] < old @grants[at]
          and demand.kind is :dimmed
          and Int(demand.priority) > Int(priority)
          and not is_shielded(demand.priority, demands, old @grants)
          and @room == 0
          and gave_way(demand.priority, demands, @grants))
    }
  }

  claim every at, demand in demands {
    every other_at, other in demands {
      if @grants[at] < min(demand.steady, old @grants[at])
          and other.belongs(demand.priority, :dimmed) {
        @grants[other_at] <= other.steady
      }
    }
  }

  dips_low = priority is :high | :normal and @can_dip(demands, :low)
  dips_normal = priority is :high and @can_dip(demands, :normal)
  if not (dips_low or dips_normal) { return }

  lacks = @lacks(demands, priority, aim)
  if dips_low { @dip(demands, :low, lacks.sum()) }
  if dips_normal { @dip(demands, :normal, lacks.sum()) }
  @grant_in_turn(lacks)
}

pub spec fn Demand.is_stage_dimmer(self) -> Bool { @kind is :dimmed and @priority is not :safety }

// While a dimmer is short of its steady current, only more important ones have any surge, and none
// does if it's shielded. Theirs is no more than their boost, or what holds them at their level.
pub spec fn dips_only_lesser(demands: [Demand], grants: [Current]) -> Bool {
  grants.size == demands.size and every at, demand in demands {
    every other_at, other in demands {
      if demand.is_stage_dimmer() and other.is_stage_dimmer() and grants[at] < demand.steady {
        grants[other_at] <= other.steady
          or (grants[other_at] <= max(3 * other.steady, other.held)
            and Int(other.priority) < Int(demand.priority)
            and not is_shielded(demand.priority, demands, grants))
      }
    }
  }
}

// While a dimmer is short of what holds it at its level, no equal or less important one has any
// surge but what holds it too.
pub spec fn holds_levels(demands: [Demand], grants: [Current]) -> Bool {
  grants.size == demands.size and every at, demand in demands {
    every other_at, other in demands {
      if demand.is_stage_dimmer()
          and other.kind is :dimmed
          and Int(other.priority) >= Int(demand.priority)
          and grants[at] < min(demand.held, 3 * demand.steady) {
        grants[other_at] <= max(other.steady, other.held)
      }
    }
  }
}

// While a safety dimmer is short of what holds it, no other has a new surge, and while it's losing
// that, no other's surge grows.
pub spec fn holds_safety_levels(demands: [Demand], grants: [Current]) -> Bool {
  grants.size == demands.size and every at, demand in demands {
    every other_at, other in demands {
      if demand.belongs(:safety, :dimmed) and other.belongs(:safety, :dimmed) {
        if grants[at] < demand.held { grants[other_at] <= max(other.steady, other.held) }
          and if grants[at] < demand.drawn { grants[other_at] <= max(other.steady, other.drawn) }
      }
    }
  }
}

pub spec fn is_surge_above(priority: Priority, demands: [Demand], grants: [Current]) -> Bool {
  grants.size == demands.size and any at, demand in demands {
    demand.is_stage_dimmer() and Int(demand.priority) < Int(priority) and grants[at] > demand.steady
  }
}

// While a dimmer is losing what holds it, no equal or less important one's surge grows, unless a
// more important surge is dipping them in proportion.
pub spec fn holds_ground(demands: [Demand], grants: [Current]) -> Bool {
  grants.size == demands.size and every at, demand in demands {
    every other_at, other in demands {
      if demand.is_stage_dimmer()
          and other.kind is :dimmed
          and Int(other.priority) >= Int(demand.priority)
          and grants[at] < min(demand.drawn, 3 * demand.steady) {
        grants[other_at] <= max(other.steady, other.drawn)
          or is_surge_above(demand.priority, demands, grants)
      }
    }
  }
}

pub spec fn respects_boosts(demands: [Demand], grants: [Current]) -> Bool {
  grants.size == demands.size and every at, demand in demands {
    if demand.is_stage_dimmer() and grants[at] < min(demand.wanted, 3 * demand.steady) {
      gave_way(demand.priority, demands, grants)
    }
  }
}

// What stays true as the stage's dimmers are warmed, from the turns that left the supply as
// `start`.
spec fn Supply.warms_from(self, start: Supply, demands: [Demand]) -> Bool {
  @grants.size == demands.size
    and start.grants.size == demands.size
    and @grants.sum() + @room == start.grants.sum() + start.room
    and @room <= start.room
    and respects_priority(demands, @grants)
    and dips_only_lesser(demands, @grants)
    and every at, demand in demands {
      if demand.is_stage_dimmer() {
        @grants[at] <= max(demand.boosted(), demand.held)
          and (@grants[at] >= demand.steady or @room == 0)
      } else {
        @grants[at] == start.grants[at]
      }
    }
}

// Gives the stage's dimmers as much of what holds them at their levels as they already have.
fn Supply.keep_drawn(edit self, demands: [Demand]) {
  proved require @fits(demands) and respects_priority(demands, @grants)
  proved require every at, demand in demands { @gave_turn(demands, demand, @grants[at]) }
  claim @warms_from(old self, demands)
  claim every at, demand in demands {
    if demand.is_stage_dimmer() {
      @grants[at] <= max(demand.steady, demand.drawn)
        and if @grants[at] < min(demand.drawn, 3 * demand.steady) {
          @room == 0 and gave_way(demand.priority, demands, @grants)
        }
    }
  }

  @grant_in_turn(@lacks(demands, :high, :drawn))
  @grant_in_turn(@lacks(demands, :normal, :drawn))
  @grant_in_turn(@lacks(demands, :low, :drawn))
  prove @warms_from(old self, demands)
  @boost(demands, :high, :drawn_within_boost)
  prove @warms_from(old self, demands)
  @boost(demands, :normal, :drawn_within_boost)
}

// Says that since `keep_drawn`, a dimmer has lost current only to a more important surge, and that
// if one was short then, no equal or less important one has gained any.
spec fn builds_on(demands: [Demand], kept: [Current], grants: [Current]) -> Bool {
  kept.size == demands.size and grants.size == demands.size and every at, demand in demands {
    if grants[at] < kept[at] { is_surge_above(demand.priority, demands, grants) }
      and every other_at, other in demands {
        if demand.is_stage_dimmer()
            and kept[at] < min(demand.drawn, 3 * demand.steady)
            and Int(other.priority) >= Int(demand.priority) {
          grants[other_at] <= kept[other_at]
        }
      }
  }
}

// A dimmer that has reached its level is served before any that hasn't, or else an equal's surge
// could dip it. For the same reason, each keeps what it has before any makes up what it has lost.
fn Supply.warm_stage(edit self, demands: [Demand]) {
  proved require @fits(demands) and respects_priority(demands, @grants)
  proved require every at, demand in demands { @gave_turn(demands, demand, @grants[at]) }
  claim @warms_from(old self, demands)
  claim respects_boosts(demands, @grants) and holds_levels(demands, @grants)
  claim every at, demand in demands {
    if demand.is_stage_dimmer() and @grants[at] < demand.held { @room == 0 }
  }

  claim holds_ground(demands, @grants)

  @keep_drawn(demands)
  spec kept = @grants
  @grant_in_turn(@lacks(demands, :high, :held))
  @grant_in_turn(@lacks(demands, :normal, :held))
  @grant_in_turn(@lacks(demands, :low, :held))
  prove @warms_from(old self, demands)
  prove builds_on(demands, kept, @grants)
  @boost(demands, :high, :held_within_boost)
  prove @warms_from(old self, demands)
  prove builds_on(demands, kept, @grants)
  @boost(demands, :normal, :held_within_boost)
  prove @warms_from(old self, demands)
  prove builds_on(demands, kept, @grants)
  @boost(demands, :high, :boosted)
  prove @warms_from(old self, demands)
  prove builds_on(demands, kept, @grants)
  @boost(demands, :normal, :boosted)
}

// Safety dimmers keep their places in the same way. They have no less important ones to dip, since
// they're shared out apart from the stage.
fn Supply.warm_safety(edit self, demands: [Demand]) {
  proved require @fits(demands)
  proved require every at, demand in demands {
    if demand.belongs(:safety, :dimmed) { @grants[at] <= demand.steady }
  }

  claim serves(old self, self, demands, :safety, :dimmed) and holds_safety_levels(demands, @grants)
  claim every at, demand in demands {
    if demand.belongs(:safety, :dimmed) {
      @grants[at] <= demand.wanted and (@grants[at] >= demand.held or @room == 0)
    }
  }

  @grant_in_turn(@lacks(demands, :safety, :drawn))
  @grant_in_turn(@lacks(demands, :safety, :held))
}

spec fn is_shared_by_priority(demands: [Demand], grants: [Current], limit: Int) -> Bool {
  grants.size == demands.size
    and grants.sum() <= limit
    and every at, demand in demands { is_served(demand, grants[at], limit - grants.sum()) }
    and respects_priority(demands, grants)
    and respects_rank(demands, grants, limit)
    and respects_needs(demands, grants, limit)
    and respects_boosts(demands, grants)
    and dips_only_lesser(demands, grants)
    and holds_levels(demands, grants)
    and holds_ground(demands, grants)
    and holds_safety_levels(demands, grants)
    and every at, demand in demands {
      every other_at, other in demands {
        if demand.kind is :dimmed and grants[at] < demand.wanted and other.kind is :preheat {
          grants[other_at] == 0
        }
      }
    }
}

// Switched circuits are settled first, against the dimmers' steady current alone, so that no stage
// dimmer's surge decides which of them have power.
fn share_by_priority(demands: [Demand], limit: Current) -> List<Current> {
  proved require demands.size <= max_circuits
  claim never panics
  claim is_shared_by_priority(demands, result, limit)
  claim if demands.sum(demand => demand.wanted) <= limit {
    every at, demand in demands { result[at] == demand.wanted }
  }

  var supply = give_turns(demands, limit)
  spec after_turns = supply.grants
  supply.warm_stage(demands)
  supply.warm_safety(demands)
  supply.give_spare(demands, :dimmed)
  supply.give_preheat(demands)
  prove every demand in demands {
    if demand.kind is :switched(_) {
      granted_up_to(demand.rank(), demands, after_turns)
        <= granted_up_to(demand.rank(), demands, supply.grants)
    }
  } by {
    dips_free_no_room(demand, demands, after_turns, supply.grants)
  }

  prove every rank: Int {
    granted_up_to(rank, demands, after_turns) <= needed_up_to(rank, demands, supply.grants)
  }

  supply.grants
}

fn safety_part(demands: [Demand]) -> List<Demand> {
  demands.map(demand => if demand.priority is :safety { demand } else { no_demand })
}

fn stage_part(demands: [Demand]) -> List<Demand> {
  demands.map(demand => if demand.priority is :safety { no_demand } else { demand })
}

pub spec fn Demand.for_safety(self) -> Int {
  if @priority is :safety { @wanted } else { 0 }
}

// A stage circuit gets nothing while a safety dimmer is short of anything, and no preheat while a
// lit dimmer is.
pub spec fn respects_surges(demands: [Demand], grants: [Current]) -> Bool {
  grants.size == demands.size and every at, demand in demands {
    every other_at, other in demands {
      if grants[at] < demand.wanted and other.priority is not :safety and grants[other_at] > 0 {
        match demand.kind {
          :switched(_) => true
          :dimmed => demand.priority is not :safety and other.kind is not :preheat
          :preheat => demand.priority is not :safety
        }
      }
    }
  }
}

pub spec fn respects_show(demands: [Demand], grants: [Current], limit: Int) -> Bool {
  grants.size == demands.size
    and grants.sum() <= limit
    and respects_priority(demands, grants)
    and respects_rank(demands, grants, limit)
    and respects_needs(demands, grants, limit)
    and respects_surges(demands, grants)
    and respects_boosts(demands, grants)
    and dips_only_lesser(demands, grants)
    and holds_levels(demands, grants)
    and holds_ground(demands, grants)
    and holds_safety_levels(demands, grants)
}

// Returns a grant for each demand. Safety lighting is served as if it had the phase to itself,
// surges and all, and the stage shares what that leaves.
pub fn share(demands: [Demand], limit: Current) -> List<Current> {
  proved require demands.size <= max_circuits
  claim result.size == demands.size and result.sum() <= limit
  claim every at, demand in demands { is_served(demand, result[at], limit - result.sum()) }
  claim respects_priority(demands, result)
  claim respects_rank(demands, result, limit)
  claim respects_needs(demands, result, limit)
  claim respects_surges(demands, result)
  claim respects_boosts(demands, result)
  claim dips_only_lesser(demands, result)
  claim holds_levels(demands, result)
  claim holds_ground(demands, result)
  claim holds_safety_levels(demands, result)
  claim every at, demand in demands {
    if demand.priority is :safety {
      result[at] == share_by_priority(safety_part(demands), limit)[at]
    }
  }

  claim if demands.sum(demand => demand.for_safety()) <= limit {
    every at, demand in demands {
      if demand.priority is :safety { result[at] == demand.wanted }
    }
  }

  safety = share_by_priority(safety_part(demands), limit)
  stage = share_by_priority(stage_part(demands), limit - safety.sum())
  grants: List<Current> = List.filled_by(demands.size, at => safety[at] + stage[at])
  prove every at, demand in demands {
    if demand.priority is :safety { stage[at] == 0 } else { safety[at] == 0 }
  }

  prove every rank: Int {
    granted_up_to(rank, safety_part(demands), safety) <= granted_up_to(rank, demands, grants)
  }

  prove every rank: Int {
    if rank >= 4 {
      safety.sum() + granted_up_to(rank, stage_part(demands), stage)
        == granted_up_to(rank, demands, grants)
    }
  }

  prove every rank: Int {
    needed_up_to(rank, safety_part(demands), safety) <= needed_up_to(rank, demands, grants)
  }

  prove every rank: Int {
    if rank >= 4 {
      safety.sum() + needed_up_to(rank, stage_part(demands), stage)
        == needed_up_to(rank, demands, grants)
    }
  }

  grants
}

// Whatever the stage asks for, safety lighting is granted the same.
pub proof fn safety_ignores_the_stage(a: [Demand], b: [Demand], limit: Current) {
  require a.size == b.size <= max_circuits
  require every at in 0..a.size {
    a[at] == b[at] or (a[at].priority is not :safety and b[at].priority is not :safety)
  }

  claim if share(a, limit) returns with_a {
    if share(b, limit) returns with_b {
      every at in 0..a.size {
        if a[at].priority is :safety { with_a[at] == with_b[at] }
      }
    }
  }

  prove safety_part(a) == safety_part(b)
}

// The part of a grant that no test may have, which is all of it unless it's sturdy stage preheat.
pub fn Demand.kept(self, grant: Current) -> Current {
  if @kind is :preheat and @priority is not :safety and @preheat is :sturdy { 0 } else { grant }
}

fn kept_grants(demands: [Demand], grants: [Current]) -> List<Current> {
  proved require grants.size == demands.size
  claim result.size == grants.size and result.sum() <= grants.sum()
  claim every at, demand in demands { result[at] == demand.kept(grants[at]) }

  List.filled_by(demands.size, at => demands[at].kept(grants[at]))
}

// What's left for a test, once each circuit has the part of its grant that it keeps.
pub fn room_for_test(demands: [Demand], grants: [Current], limit: Current) -> Current {
  proved require grants.size == demands.size <= max_circuits and grants.sum() <= limit
  claim every at, demand in demands { result + demand.kept(grants[at]) <= limit }

  limit - kept_grants(demands, grants).sum()
}

// Returns the grants with `current` for the circuit that's under test. The stage's preheat is
// shared again from what that leaves.
pub fn share_with_test(
  demands: [Demand],
  grants: [Current],
  limit: Current,
  tested: Size,
  current: Current,
) -> List<Current> {
  proved require demands.size <= max_circuits and respects_show(demands, grants, limit)
  proved require every at, demand in demands { is_served(demand, grants[at], limit - grants.sum()) }
  proved require tested < demands.size and demands[tested].kind is :preheat
  proved require min(
    demands[tested].wanted,
    room_for_test(demands, grants, limit) + demands[tested].kept(grants[tested]),
  )
    <= current
    <= room_for_test(demands, grants, limit) + demands[tested].kept(grants[tested])

  claim respects_show(demands, result, limit) and result[tested] == current
  claim every at, demand in demands {
    is_served(demand, result[at], limit - result.sum())
      or (at == tested and current > demand.wanted)
  }

  claim every at, demand in demands {
    if at != tested and (demand.kind is not :preheat or demand.priority is :safety) {
      result[at] == grants[at]
    }
  }

  claim every at, demand in demands { at == tested or result[at] >= demand.kept(grants[at]) }

  var others = copy demands, kept = kept_grants(demands, grants)
  others[tested] = no_demand
  kept[tested] = 0
  room = limit - kept.sum() - current
  var supply = Supply { grants: kept, room }
  supply.give_spare(others, :preheat)
  supply.grants[tested] = current
  supply.grants
}
