// The rounds that give dimmers their surges, and dip less important ones for them.
part of sharing

// How much a dimmer is to have, once a round of sharing is over.
type Aim =
  | drawn
  | drawn_within_boost  // as much of that as it may dip others for
  | place
  | place_within_boost
  | boosted

fn Aim.current_for(self, demand: Demand) -> Load {
  match self {
    :drawn => demand.drawn
    :drawn_within_boost => min(demand.drawn, demand.boosted())
    :place => demand.place
    :place_within_boost => min(demand.place, demand.boosted())
    :boosted => demand.boosted()
  }
}

// What each dimmer of this priority needs on top of its grant.
fn Supply.lacks(self, demands: [Demand], priority: Priority, aim: Aim) -> List<Load> {
  proved require @fits(demands)

  List.filled_by(demands.size, at => {
    demand = demands[at]
    if demand.belongs(priority, :dimmed) {
      max(aim.current_for(demand) - @grants[at], 0)
    } else {
      0
    }
  })
}

// Gives the stage's dimmers as much of what holds them at their levels as they already have.
fn Supply.keep_drawn(edit self, demands: [Demand]) {
  proved require @fits(demands) and dims_by_priority(demands, @grants)
  proved require every at, demand in demands { @has_served(demands, demand, @grants[at]) }
  claim @warms_from(old self, demands)
  claim every at, demand in demands {
    if is_stage_dimmer(demand) {
      @grants[at] <= max(demand.steady, demand.drawn)
        and if @grants[at] < min(demand.drawn, 3 * demand.steady) {
          @room == 0 and gave_way(demand.priority, demands, @grants)
        }
    }
  }

  @grant_in_order(@lacks(demands, :high, :drawn))
  @grant_in_order(@lacks(demands, :normal, :drawn))
  @grant_in_order(@lacks(demands, :low, :drawn))
  prove @warms_from(old self, demands)
  @boost(demands, :high, :drawn_within_boost)
  prove @warms_from(old self, demands)
  @boost(demands, :normal, :drawn_within_boost)
}

// A dimmer that has reached its level is served before any that hasn't, or else an equal's surge
// could dip it. For the same reason, each keeps what it has before any makes up what it has lost.
fn Supply.warm_stage(edit self, demands: [Demand]) {
  proved require @fits(demands) and dims_by_priority(demands, @grants)
  proved require every at, demand in demands { @has_served(demands, demand, @grants[at]) }
  claim @warms_from(old self, demands)
  claim warms_by_priority(demands, @grants) and keeps_places(demands, @grants)
  claim every at, demand in demands {
    if is_stage_dimmer(demand) and @grants[at] < demand.place { @room == 0 }
  }

  claim keeps_drawn_current(demands, @grants)

  @keep_drawn(demands)
  spec after_drawn = @grants
  @grant_in_order(@lacks(demands, :high, :place))
  @grant_in_order(@lacks(demands, :normal, :place))
  @grant_in_order(@lacks(demands, :low, :place))
  prove @warms_from(old self, demands)
  prove builds_on(demands, after_drawn, @grants)
  @boost(demands, :high, :place_within_boost)
  prove @warms_from(old self, demands)
  prove builds_on(demands, after_drawn, @grants)
  @boost(demands, :normal, :place_within_boost)
  prove @warms_from(old self, demands)
  prove builds_on(demands, after_drawn, @grants)
  @boost(demands, :high, :boosted)
  prove @warms_from(old self, demands)
  prove builds_on(demands, after_drawn, @grants)
  @boost(demands, :normal, :boosted)
}

// Safety dimmers keep their places in the same way. They have no less important ones to dip, since
// they're shared out apart from the stage.
fn Supply.warm_safety(edit self, demands: [Demand]) {
  proved require @fits(demands)
  proved require every at, demand in demands {
    if demand.belongs(:safety, :dimmed) { @grants[at] <= demand.steady }
  }

  claim serves(old self, self, demands, :safety, :dimmed) and keeps_safety_places(demands, @grants)
  claim every at, demand in demands {
    if demand.belongs(:safety, :dimmed) {
      @grants[at] <= demand.wanted and (@grants[at] >= demand.place or @room == 0)
    }
  }

  @grant_in_order(@lacks(demands, :safety, :drawn))
  @grant_in_order(@lacks(demands, :safety, :place))
}

// Brings the dimmers of one priority to their aim, with the spare current and then with that of
// less important dimmers. If none of those has any to give, there's no dip to avoid, so the spare
// current is left for one whole surge after another.
fn Supply.boost(edit self, demands: [Demand], priority: Priority, aim: Aim) {
  proved require @fits(demands) and priority is not :safety
  claim @grants.size == demands.size and @room <= old @room
  claim @grants.sum() + @room == (old @grants).sum() + old @room
  claim every each: Priority {
    is_shielded(each, demands, @grants) == is_shielded(each, demands, old @grants)
  }

  claim if gave_way(priority, demands, old @grants) { self == old self }
  claim (every at in 0..demands.size { @grants[at] >= old @grants[at] })
    or any at, demand in demands {
      demand.belongs(priority, :dimmed) and @grants[at] > old @grants[at]
    }

  claim every at, demand in demands {
    if demand.belongs(priority, :dimmed) {
      old @grants[at] <= @grants[at] <= max(old @grants[at], aim.current_for(demand))
        and (@grants[at] >= aim.current_for(demand) or gave_way(priority, demands, @grants))
    } else {
      @grants[at] == old @grants[at]
        or (@grants[at] < old @grants[at]
          and demand.kind is :dimmed
          and Int(demand.priority) > Int(priority)
          and not is_shielded(demand.priority, demands, old @grants)
          and @room == 0
          and gave_way(demand.priority, demands, @grants))
    }
  }

  claim every at, demand in demands {
    every other_at, other in demands {
      if @grants[at] < min(demand.steady, old @grants[at])
          and other.belongs(demand.priority, :dimmed) {
        @grants[other_at] <= other.steady
      }
    }
  }

  dips_low = priority is :high | :normal and @can_dip(demands, :low)
  dips_normal = priority is :high and @can_dip(demands, :normal)
  if not (dips_low or dips_normal) { return }

  lacks = @lacks(demands, priority, aim)
  if dips_low { @dip(demands, :low, lacks.sum()) }
  if dips_normal { @dip(demands, :normal, lacks.sum()) }
  @grant_in_order(lacks)
}

// Says whether the dimmers of this priority have any current that a surge may take.
fn Supply.can_dip(self, demands: [Demand], priority: Priority) -> Bool {
  proved require @fits(demands)
  claim result
    == (not is_shielded(priority, demands, @grants)
      and any at, demand in demands { demand.belongs(priority, :dimmed) and @grants[at] > 0 })

  var has_current = false
  for at, demand in demands {
    has_power = demand.kind is :switched(_) and @grants[at] == demand.wanted
    if has_power and Int(demand.priority) > Int(priority) { return false }
    if demand.belongs(priority, :dimmed) and @grants[at] > 0 { has_current = true }
  }

  has_current
}

// Takes from the dimmers of one priority until the room is what's needed. Their own surges go
// first, and then their steady current.
fn Supply.dip(edit self, demands: [Demand], priority: Priority, needed: Size) {
  proved require @fits(demands)
  claim @grants.size == demands.size and @grants.sum() + @room == (old @grants).sum() + old @room
  claim old @room <= @room <= max(old @room, needed)
  claim every at, demand in demands {
    if demand.belongs(priority, :dimmed) {
      @grants[at] <= old @grants[at]
        and (@grants[at] == 0 or @room >= needed)
        and (@grants[at] == old @grants[at] or old @room < needed)
    } else {
      @grants[at] == old @grants[at]
    }
  }

  claim every at, demand in demands {
    every other_at, other in demands {
      if @grants[at] < min(demand.steady, old @grants[at]) and other.belongs(priority, :dimmed) {
        @grants[other_at] <= other.steady
      }
    }
  }

  surges: List<Current> = List.filled_by(demands.size, at => {
    demand = demands[at]
    if demand.belongs(priority, :dimmed) { max(@grants[at] - demand.steady, 0) } else { 0 }
  })

  @take_evenly(surges, needed)
  rest: List<Current> = List.filled_by(demands.size, at => {
    if demands[at].belongs(priority, :dimmed) { @grants[at] } else { 0 }
  })

  @take_evenly(rest, needed)
}

// What stays true as the stage's dimmers are warmed, from the first round, which left the supply as
// `start`.
spec fn Supply.warms_from(self, start: Supply, demands: [Demand]) -> Bool {
  @grants.size == demands.size
    and start.grants.size == demands.size
    and @grants.sum() + @room == start.grants.sum() + start.room
    and @room <= start.room
    and dims_by_priority(demands, @grants)
    and dips_only_less_important(demands, @grants)
    and every at, demand in demands {
      if is_stage_dimmer(demand) {
        @grants[at] <= max(demand.boosted(), demand.place)
          and (@grants[at] >= demand.steady or @room == 0)
      } else {
        @grants[at] == start.grants[at]
      }
    }
}

// Says that since `keep_drawn`, a dimmer has lost current only to a more important surge, and that
// if one was short then, no equal or less important one has gained any.
spec fn builds_on(demands: [Demand], after_drawn: [Current], grants: [Current]) -> Bool {
  after_drawn.size == demands.size and grants.size == demands.size and every at, demand in demands {
    if grants[at] < after_drawn[at] { is_surge_above(demand.priority, demands, grants) }
      and every other_at, other in demands {
        if is_stage_dimmer(demand)
            and after_drawn[at] < min(demand.drawn, 3 * demand.steady)
            and Int(other.priority) >= Int(demand.priority) {
          grants[other_at] <= after_drawn[other_at]
        }
      }
  }
}
