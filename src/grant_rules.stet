// Who may go short for whom, in terms of demands and grants. Only claims use these.
import ./demand { Demand, Priority }
import ./units { Current }

// A circuit gets all that it wants, unless what's left over is of no use to it.
pub spec fn is_served(demand: Demand, grant: Int, left_over: Int) -> Bool {
  grant == demand.wanted or match demand.kind {
    :switched(_) => grant == 0 and left_over < demand.wanted
    :dimmed | :preheat => grant < demand.wanted and left_over == 0
  }
}

// While a dimmed circuit is short of its steady current, no less important circuit gets any.
pub spec fn respects_priority(demands: [Demand], grants: [Current]) -> Bool {
  grants.size == demands.size and every at in 0..demands.size {
    every other in 0..demands.size {
      if demands[at].kind is :dimmed
          and grants[at] < demands[at].steady
          and Int(demands[other].priority) > Int(demands[at].priority) {
        grants[other] == 0
      }
    }
  }
}

// No surge may dip the dimmers of a priority while a less important switched circuit has power.
pub spec fn is_shielded(priority: Priority, demands: [Demand], grants: [Current]) -> Bool {
  grants.size == demands.size and any at, demand in demands {
    demand.kind is :switched(_)
      and grants[at] == demand.wanted
      and Int(demand.priority) > Int(priority)
  }
}

// Says that the less important dimmers have nothing left that a surge of this priority could take.
pub spec fn gave_way(priority: Priority, demands: [Demand], grants: [Current]) -> Bool {
  grants.size == demands.size and every at, demand in demands {
    if demand.kind is :dimmed and Int(demand.priority) > Int(priority) {
      grants[at] == 0 or is_shielded(demand.priority, demands, grants)
    }
  }
}

pub spec fn respects_boosts(demands: [Demand], grants: [Current]) -> Bool {
  grants.size == demands.size and every at, demand in demands {
    if is_stage_dimmer(demand) and grants[at] < min(demand.wanted, 3 * demand.steady) {
      gave_way(demand.priority, demands, grants)
    }
  }
}

pub spec fn is_stage_dimmer(demand: Demand) -> Bool {
  demand.kind is :dimmed and demand.priority is not :safety
}

// While a dimmer is short of its steady current, only more important ones have any surge, and none
// does if it's shielded. Theirs is no more than their boost, or what holds them at their level.
pub spec fn dips_only_lesser(demands: [Demand], grants: [Current]) -> Bool {
  grants.size == demands.size and every at, demand in demands {
    every other_at, other in demands {
      if is_stage_dimmer(demand) and is_stage_dimmer(other) and grants[at] < demand.steady {
        grants[other_at] <= other.steady
          or (grants[other_at] <= max(3 * other.steady, other.place)
            and Int(other.priority) < Int(demand.priority)
            and not is_shielded(demand.priority, demands, grants))
      }
    }
  }
}

// While a dimmer is short of what holds it at its level, no equal or less important one has any
// surge but what holds it too.
pub spec fn holds_levels(demands: [Demand], grants: [Current]) -> Bool {
  grants.size == demands.size and every at, demand in demands {
    every other_at, other in demands {
      if is_stage_dimmer(demand)
          and other.kind is :dimmed
          and Int(other.priority) >= Int(demand.priority)
          and grants[at] < min(demand.place, 3 * demand.steady) {
        grants[other_at] <= max(other.steady, other.place)
      }
    }
  }
}

pub spec fn is_surge_above(priority: Priority, demands: [Demand], grants: [Current]) -> Bool {
  grants.size == demands.size and any at, demand in demands {
    is_stage_dimmer(demand) and Int(demand.priority) < Int(priority) and grants[at] > demand.steady
  }
}

// While a dimmer is losing what holds it, no equal or less important one's surge grows, unless a
// more important surge is dipping them in proportion.
pub spec fn holds_ground(demands: [Demand], grants: [Current]) -> Bool {
  grants.size == demands.size and every at, demand in demands {
    every other_at, other in demands {
      if is_stage_dimmer(demand)
          and other.kind is :dimmed
          and Int(other.priority) >= Int(demand.priority)
          and grants[at] < min(demand.drawn, 3 * demand.steady) {
        grants[other_at] <= max(other.steady, other.drawn)
          or is_surge_above(demand.priority, demands, grants)
      }
    }
  }
}

// While a safety dimmer is short of what holds it, no other has a new surge, and while it's losing
// that, no other's surge grows.
pub spec fn holds_safety_levels(demands: [Demand], grants: [Current]) -> Bool {
  grants.size == demands.size and every at, demand in demands {
    every other_at, other in demands {
      if demand.belongs(:safety, :dimmed) and other.belongs(:safety, :dimmed) {
        if grants[at] < demand.place { grants[other_at] <= max(other.steady, other.place) }
          and if grants[at] < demand.drawn { grants[other_at] <= max(other.steady, other.drawn) }
      }
    }
  }
}

// A stage circuit gets nothing while a safety dimmer is short of anything, and no preheat while a
// lit dimmer is.
pub spec fn respects_surges(demands: [Demand], grants: [Current]) -> Bool {
  grants.size == demands.size and every at, demand in demands {
    every other_at, other in demands {
      if grants[at] < demand.wanted and other.priority is not :safety and grants[other_at] > 0 {
        match demand.kind {
          :switched(_) => true
          :dimmed => demand.priority is not :safety and other.kind is not :preheat
          :preheat => demand.priority is not :safety
        }
      }
    }
  }
}

// Within a priority, switched circuits come first, by their standing.
pub spec fn rank_of(demand: Demand) -> Int {
  4 * Int(demand.priority) + match demand.kind {
    :switched(standing) => Int(standing)
    :dimmed | :preheat => 3
  }
}

pub spec fn granted_up_to(rank: Int, demands: [Demand], grants: [Current]) -> Int {
  range_list(0, demands.size)
    .sum(at => if rank_of(demands[at]) <= rank { grants.get(at) else 0 } else { 0 })
}

// Says that a circuit wouldn't fit even if all those that rank below it gave way.
pub spec fn is_outranked(demand: Demand, demands: [Demand], grants: [Current], limit: Int) -> Bool {
  granted_up_to(rank_of(demand), demands, grants) + demand.wanted > limit
}

pub spec fn respects_rank(demands: [Demand], grants: [Current], limit: Int) -> Bool {
  grants.size == demands.size and every at, demand in demands {
    if demand.kind is :switched(_) and grants[at] < demand.wanted {
      is_outranked(demand, demands, grants, limit)
    }
  }
}

// The most that a circuit may keep from a switched one.
pub spec fn need(demand: Demand, grant: Int) -> Int {
  if demand.priority is :safety or demand.kind is :switched(_) { return grant }
  if demand.kind is :dimmed { demand.steady } else { 0 }
}

pub spec fn needed_up_to(rank: Int, demands: [Demand], grants: [Current]) -> Int {
  range_list(0, demands.size).sum(at => if rank_of(demands[at]) <= rank {
    need(demands[at], grants.get(at) else 0)
  } else {
    0
  })
}

// No stage dimmer's surge or preheat keeps a switched circuit off.
pub spec fn respects_needs(demands: [Demand], grants: [Current], limit: Int) -> Bool {
  grants.size == demands.size and every at, demand in demands {
    if demand.kind is :switched(_) and grants[at] < demand.wanted {
      needed_up_to(rank_of(demand), demands, grants) + demand.wanted > limit
    }
  }
}

pub spec fn wanted_for_safety(demand: Demand) -> Int {
  if demand.priority is :safety { demand.wanted } else { 0 }
}

pub spec fn is_shared_by_priority(demands: [Demand], grants: [Current], limit: Int) -> Bool {
  grants.size == demands.size
    and grants.sum() <= limit
    and every at, demand in demands { is_served(demand, grants[at], limit - grants.sum()) }
    and respects_priority(demands, grants)
    and respects_rank(demands, grants, limit)
    and respects_needs(demands, grants, limit)
    and respects_boosts(demands, grants)
    and dips_only_lesser(demands, grants)
    and holds_levels(demands, grants)
    and holds_ground(demands, grants)
    and holds_safety_levels(demands, grants)
    and every at, demand in demands {
      every other_at, other in demands {
        if demand.kind is :dimmed and grants[at] < demand.wanted and other.kind is :preheat {
          grants[other_at] == 0
        }
      }
    }
}

pub spec fn respects_show(demands: [Demand], grants: [Current], limit: Int) -> Bool {
  grants.size == demands.size
    and grants.sum() <= limit
    and respects_priority(demands, grants)
    and respects_rank(demands, grants, limit)
    and respects_needs(demands, grants, limit)
    and respects_surges(demands, grants)
    and respects_boosts(demands, grants)
    and dips_only_lesser(demands, grants)
    and holds_levels(demands, grants)
    and holds_ground(demands, grants)
    and holds_safety_levels(demands, grants)
}
