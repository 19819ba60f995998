// A phase's current while it's being shared, and the ways to hand it out and take it back.
part of sharing

// What each circuit has been granted so far, and what's left of the supply.
type Supply { grants: List<Current>, room: Current }

spec fn Supply.fits(self, demands: [Demand]) -> Bool {
  @grants.size == demands.size <= max_circuits and @grants.sum() + @room <= max_current
}

// Says that only circuits of this priority and kind were granted anything, and that it came out of
// the room.
spec fn serves(
  before: Supply,
  after: Supply,
  demands: [Demand],
  priority: Priority,
  kind: Kind,
) -> Bool {
  before.grants.size == demands.size
    and after.grants.size == demands.size
    and after.grants.sum() + after.room == before.grants.sum() + before.room
    and after.room <= before.room
    and every at in 0..demands.size {
      after.grants[at] >= before.grants[at]
        and after.grants[at] - before.grants[at] <= before.room
        and (demands[at].belongs(priority, kind) or after.grants[at] == before.grants[at])
    }
}

fn Supply.grant(edit self, at: Size, current: Current) {
  proved require at < @grants.size and current <= @room and @grants.sum() + @room <= max_current
  claim @room == old @room - current
  claim @grants.sum() + @room == (old @grants).sum() + old @room

  @grants[at] += current
  @room -= current
}

// One circuit's part of the room, when it and those after it need `unserved` in all. What's lost to
// rounding stays in the room for those others.
fn portion(steady: Load, unserved: Size, room: Size) -> Load {
  proved require steady <= unserved
  claim result <= steady and result <= room
  claim if unserved <= room { result == steady } else { room - result <= unserved - steady }

  if unserved <= room { steady } else { steady * room / unserved }
}

fn Supply.grant_in_order(edit self, amounts: [Load]) {
  proved require @grants.size == amounts.size and @grants.sum() + @room <= max_current
  claim @grants.size == amounts.size and @grants.sum() + @room == (old @grants).sum() + old @room
  claim @room == max(old @room - amounts.sum(), 0)
  claim every at, amount in amounts {
    old @grants[at] <= @grants[at] <= old @grants[at] + min(amount, old @room)
      and (@grants[at] == old @grants[at] + amount or @room == 0)
      and (@grants[at] == old @grants[at] + amount or old @room < amounts.sum())
  }

  for at, amount in amounts { @grant(at, min(amount, @room)) }
}

// Gives what's left to one circuit after another, which is what staggers their surges.
fn Supply.grant_rest(edit self, demands: [Demand], priority: Priority, kind: Kind) {
  proved require @fits(demands)
  proved require every at, demand in demands { @grants[at] <= demand.wanted }
  claim serves(old self, self, demands, priority, kind)
  claim every at, demand in demands {
    if demand.belongs(priority, kind) {
      @grants[at] == demand.wanted or (@grants[at] < demand.wanted and @room == 0)
    }
  }

  for at, demand in demands {
    if demand.belongs(priority, kind) { @grant(at, min(demand.wanted - @grants[at], @room)) }
  }
}

// Gives what's left to circuits of one kind, in order of priority.
fn Supply.give_spare(edit self, demands: [Demand], kind: Kind) {
  proved require @fits(demands)
  proved require every at, demand in demands { @grants[at] <= demand.wanted }
  claim @grants.size == demands.size and @room <= old @room
  claim @grants.sum() + @room == (old @grants).sum() + old @room
  claim every at, demand in demands {
    old @grants[at] <= @grants[at] <= demand.wanted
      and (@grants[at] == old @grants[at] or (demand.kind == kind and old @room > 0))
      and (demand.kind != kind or @grants[at] == demand.wanted or @room == 0)
  }

  claim every at, demand in demands {
    every other_at, other in demands {
      if demand.kind == kind
          and @grants[at] < demand.wanted
          and Int(other.priority) > Int(demand.priority) {
        @grants[other_at] == old @grants[other_at]
      }
    }
  }

  for priority in Priority.all { @grant_rest(demands, priority, kind) }
}

// Gives what's left to preheat, and first to any that's guarded.
fn Supply.give_preheat(edit self, demands: [Demand]) {
  proved require @fits(demands)
  proved require every at, demand in demands { @grants[at] <= demand.wanted }
  claim @grants.size == demands.size and @room <= old @room
  claim @grants.sum() + @room == (old @grants).sum() + old @room
  claim every at, demand in demands {
    old @grants[at] <= @grants[at] <= demand.wanted
      and (@grants[at] == old @grants[at] or (demand.kind is :preheat and old @room > 0))
      and (demand.kind is not :preheat or @grants[at] == demand.wanted or @room == 0)
  }

  @grant_in_order(List.filled_by(demands.size, at => {
    if delicate.is_guarded(demands[at]) { demands[at].wanted - @grants[at] } else { 0 }
  }))

  @give_spare(demands, :preheat)
}

// Takes back the same fraction of each amount, until the room is what's needed.
fn Supply.take_evenly(edit self, amounts: [Current], needed: Size) {
  proved require @grants.size == amounts.size <= max_circuits
    and @grants.sum() + @room <= max_current
  proved require every at, amount in amounts { amount <= @grants[at] }
  claim @grants.size == amounts.size and @grants.sum() + @room == (old @grants).sum() + old @room
  claim old @room <= @room <= max(old @room, needed)
  claim every at, amount in amounts {
    old @grants[at] - amount <= @grants[at] <= old @grants[at]
      and (@grants[at] == old @grants[at] - amount or @room >= needed)
      and (@grants[at] == old @grants[at] or old @room < needed)
  }

  var untaken = amounts.sum()
  for at, amount in amounts {
    invariant untaken == amounts[at..].sum()
    invariant @grants.size == amounts.size
      and @grants.sum() + @room == (old @grants).sum() + old @room
    invariant old @room <= @room <= max(old @room, needed)
    invariant every later in at..amounts.size { @grants[later] == old @grants[later] }
    invariant every done in 0..at {
      old @grants[done] - amounts[done] <= @grants[done] <= old @grants[done]
        and (@grants[done] == old @grants[done] - amounts[done] or needed - @room <= untaken)
        and (@grants[done] == old @grants[done] or old @room < needed)
    }

    taken = portion(amount, untaken, max(needed - @room, 0))
    @grants[at] -= taken
    @room += taken
    untaken -= amount
  }
}
