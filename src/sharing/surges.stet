// The rounds that give dimmers their surges, and dip less important ones for them.
part of sharing

// How much a dimmer is to have, once a round of sharing is over.
type Aim = drawn | place | boost

fn Aim.current_for(self, demand: Demand) -> Load {
  match self {
    :drawn => demand.drawn
    :place => demand.place
    :boost => demand.boost()
  }
}

// As much of the aim as a dimmer may dip others for.
fn Aim.within_boost(self, demand: Demand) -> Load { min(@current_for(demand), demand.boost()) }

// What each dimmer of this priority needs on top of its grant, to reach its goal.
fn Supply.lacks(
  self,
  demands: [Demand],
  priority: Priority,
  goal: fn(Demand) -> Load,
) -> List<Load> {
  proved require @fits(demands)

  List.filled_by(demands.size, at => {
    demand = demands[at]
    if demand.belongs(priority, :dimmed) { max(goal(demand) - @grants[at], 0) } else { 0 }
  })
}

// Brings the dimmers of one priority to their aim, as far as the spare current goes.
fn Supply.top_up(edit self, demands: [Demand], priority: Priority, aim: Aim) {
  proved require @fits(demands)

  @grant_in_order(@lacks(demands, priority, demand => aim.current_for(demand)))
}

// Brings the stage's dimmers to their places, or to as much of those as they drew in the last tick.
// Spare current may take them all the way, and a dip only as far as their boost.
fn Supply.restore_stage(edit self, demands: [Demand], aim: Aim) {
  proved require @is_warming(demands) and aim is :drawn | :place
  claim @warms_from(old self, demands) and @builds_on(old self, demands)
  claim every at, demand in demands {
    if is_stage_dimmer(demand) {
      @grants[at] <= max(old @grants[at], aim.current_for(demand))
        and (@grants[at] >= aim.current_for(demand) or @room == 0)
        and (@grants[at] >= aim.within_boost(demand) or gave_way(demand.priority, demands, @grants))
    }
  }

  @top_up(demands, :high, aim)
  @top_up(demands, :normal, aim)
  @top_up(demands, :low, aim)
  prove @warms_from(old self, demands)
  prove @builds_on(old self, demands)
  @boost_stage(demands, aim)
}

// Dips less important dimmers, to bring the stage's to as much of their aim as is within their
// boost. A `low` one has nobody to dip.
fn Supply.boost_stage(edit self, demands: [Demand], aim: Aim) {
  proved require @is_warming(demands)
  claim @warms_from(old self, demands) and @builds_on(old self, demands)
  claim every at, demand in demands {
    if is_stage_dimmer(demand) {
      @grants[at] <= max(old @grants[at], aim.within_boost(demand))
        and (@grants[at] >= old @grants[at] or @room == 0)
        and (@grants[at] >= aim.within_boost(demand) or gave_way(demand.priority, demands, @grants))
    }
  }

  @boost_priority(demands, :high, aim)
  prove @warms_from(old self, demands)
  @boost_priority(demands, :normal, aim)
}

// Safety dimmers keep their places in the same way. They have no less important ones to dip, since
// they're shared out apart from the stage.
fn Supply.restore_safety(edit self, demands: [Demand]) {
  proved require @fits(demands)
  proved require every at, demand in demands {
    if demand.belongs(:safety, :dimmed) { @grants[at] <= demand.steady }
  }

  claim serves(old self, self, demands, :safety, :dimmed) and keeps_safety_places(demands, @grants)
  claim every at, demand in demands {
    if demand.belongs(:safety, :dimmed) {
      @grants[at] <= demand.wanted and (@grants[at] >= demand.place or @room == 0)
    }
  }

  @top_up(demands, :safety, :drawn)
  @top_up(demands, :safety, :place)
}

// Boosts the dimmers of one priority, with the spare current and then with that of less important
// dimmers. If none of those has any to give, there's no dip to avoid, so the spare current is left
// for one whole surge after another.
fn Supply.boost_priority(edit self, demands: [Demand], priority: Priority, aim: Aim) {
  proved require @fits(demands) and priority is not :safety
  claim @grants.size == demands.size and @room <= old @room
  claim @grants.sum() + @room == (old @grants).sum() + old @room
  claim every each: Priority {
    is_shielded(each, demands, @grants) == is_shielded(each, demands, old @grants)
  }

  claim if gave_way(priority, demands, old @grants) { self == old self }
  claim (every at in 0..demands.size { @grants[at] >= old @grants[at] })
    or any at, demand in demands {
      demand.belongs(priority, :dimmed) and @grants[at] > old @grants[at]
    }

  claim every at, demand in demands {
    if demand.belongs(priority, :dimmed) {
      old @grants[at] <= @grants[at] <= max(old @grants[at], aim.within_boost(demand))
        and (@grants[at] >= aim.within_boost(demand) or gave_way(priority, demands, @grants))
    } else {
      @grants[at] == old @grants[at]
        or (@grants[at] < old @grants[at]
          and demand.kind is :dimmed
          and Int(demand.priority) > Int(priority)
          and not is_shielded(demand.priority, demands, old @grants)
          and @room == 0
          and gave_way(demand.priority, demands, @grants))
    }
  }

  claim every at, demand in demands {
    every other_at, other in demands {
      if @grants[at] < min(demand.steady, old @grants[at])
          and other.belongs(demand.priority, :dimmed) {
        @grants[other_at] <= other.steady
      }
    }
  }

  dips_low = priority is :high | :normal and @can_dip(demands, :low)
  dips_normal = priority is :high and @can_dip(demands, :normal)
  if not (dips_low or dips_normal) { return }

  lacks = @lacks(demands, priority, demand => aim.within_boost(demand))
  if dips_low { @dip(demands, :low, lacks.sum()) }
  if dips_normal { @dip(demands, :normal, lacks.sum()) }
  @grant_in_order(lacks)
}

// Says whether the dimmers of this priority have any current that a surge may take.
fn Supply.can_dip(self, demands: [Demand], priority: Priority) -> Bool {
  proved require @fits(demands)
  claim result
    == (not is_shielded(priority, demands, @grants)
      and any at, demand in demands { demand.belongs(priority, :dimmed) and @grants[at] > 0 })

  var has_current = false
  for at, demand in demands {
    has_power = demand.kind is :switched(_) and @grants[at] == demand.wanted
    if has_power and Int(demand.priority) > Int(priority) { return false }
    if demand.belongs(priority, :dimmed) and @grants[at] > 0 { has_current = true }
  }

  has_current
}

// Takes from the dimmers of one priority until the room is what's needed. Their own surges go
// first, and then their steady current.
fn Supply.dip(edit self, demands: [Demand], priority: Priority, needed: Size) {
  proved require @fits(demands)
  claim @grants.size == demands.size and @grants.sum() + @room == (old @grants).sum() + old @room
  claim old @room <= @room <= max(old @room, needed)
  claim every at, demand in demands {
    if demand.belongs(priority, :dimmed) {
      @grants[at] <= old @grants[at]
        and (@grants[at] == 0 or @room >= needed)
        and (@grants[at] == old @grants[at] or old @room < needed)
    } else {
      @grants[at] == old @grants[at]
    }
  }

  claim every at, demand in demands {
    every other_at, other in demands {
      if @grants[at] < min(demand.steady, old @grants[at]) and other.belongs(priority, :dimmed) {
        @grants[other_at] <= other.steady
      }
    }
  }

  surges: List<Current> = List.filled_by(demands.size, at => {
    demand = demands[at]
    if demand.belongs(priority, :dimmed) { max(@grants[at] - demand.steady, 0) } else { 0 }
  })

  @take_evenly(surges, needed)
  rest: List<Current> = List.filled_by(demands.size, at => {
    if demands[at].belongs(priority, :dimmed) { @grants[at] } else { 0 }
  })

  @take_evenly(rest, needed)
}

// What's true after the first round, and stays so while the stage's dimmers are warmed.
spec fn Supply.is_warming(self, demands: [Demand]) -> Bool {
  @fits(demands)
    and dims_by_priority(demands, @grants)
    and dips_only_less_important(demands, @grants)
    and every at, demand in demands {
      match demand.kind {
        :switched(_) => @grants[at] == 0 or @grants[at] == demand.wanted
        :dimmed => @grants[at] <= max(demand.boost(), demand.place)
          and (@grants[at] >= demand.steady or @room == 0)
        :preheat => @grants[at] == 0
      }
    }
}

// Says that it's still warming, and that only the stage's dimmers have been touched since `start`.
spec fn Supply.warms_from(self, start: Supply, demands: [Demand]) -> Bool {
  @is_warming(demands)
    and start.grants.size == demands.size
    and @grants.sum() + @room == start.grants.sum() + start.room
    and @room <= start.room
    and every at, demand in demands { is_stage_dimmer(demand) or @grants[at] == start.grants[at] }
}

// Says that since `start`, a dimmer has lost current only to a more important surge, and has gained
// none if there was nothing then for an equal or more important one to take.
spec fn Supply.builds_on(self, start: Supply, demands: [Demand]) -> Bool {
  start.grants.size == demands.size
    and @grants.size == demands.size
    and every at, demand in demands {
      if @grants[at] < start.grants[at] or is_surge_above(demand.priority, demands, start.grants) {
        is_surge_above(demand.priority, demands, @grants)
      }
        and if start.room == 0 and gave_way(demand.priority, demands, start.grants) {
          every other_at, other in demands {
            if Int(other.priority) >= Int(demand.priority) {
              @grants[other_at] <= start.grants[other_at]
            }
          }
        }
    }
}
