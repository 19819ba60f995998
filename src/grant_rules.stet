// Who may go short for whom, in terms of demands and grants. Only claims use these.
//
// Each rule here has the same name as the one in rules.stet that it's used to prove, which says the
// same of what the circuits put out. `is_served` is about just one circuit, and stands behind
// `dims_only_when_full`.
import ./demand { Demand, Priority }
import ./units { Current }

// What holds of a phase's grants, with or without a test.
pub spec fn keeps_all_rules(demands: [Demand], grants: [Current], limit: Int) -> Bool {
  keeps_priority_rules(demands, grants, limit) and dims_safety_last(demands, grants)
}

// These hold too of the safety lighting and of the stage, as each is shared by itself.
pub spec fn keeps_priority_rules(demands: [Demand], grants: [Current], limit: Int) -> Bool {
  grants.size == demands.size
    and grants.sum() <= limit
    and dims_by_priority(demands, grants)
    and warms_by_priority(demands, grants)
    and dips_only_less_important(demands, grants)
    and keeps_places(demands, grants)
    and keeps_drawn_current(demands, grants)
    and keeps_safety_places(demands, grants)
    and drops_preheat_first(demands, grants)
    and switches_by_priority(demands, grants, limit)
}

// A circuit gets all that it wants, unless what's left over is of no use to it.
pub spec fn is_served(demand: Demand, grant: Int, left_over: Int) -> Bool {
  grant == demand.wanted or match demand.kind {
    :switched(_) => grant == 0 and left_over < demand.wanted
    :dimmed | :preheat => grant < demand.wanted and left_over == 0
  }
}

// While a dimmed circuit is short of its steady current, no less important circuit gets any.
pub spec fn dims_by_priority(demands: [Demand], grants: [Current]) -> Bool {
  grants.size == demands.size and every at in 0..demands.size {
    every other in 0..demands.size {
      if demands[at].kind is :dimmed
          and grants[at] < demands[at].steady
          and Int(demands[other].priority) > Int(demands[at].priority) {
        grants[other] == 0
      }
    }
  }
}

// No surge may dip the dimmers of a priority while a less important switched circuit has power.
pub spec fn is_shielded(priority: Priority, demands: [Demand], grants: [Current]) -> Bool {
  grants.size == demands.size and any at, demand in demands {
    demand.kind is :switched(_)
      and grants[at] == demand.wanted
      and Int(demand.priority) > Int(priority)
  }
}

// Says that the less important dimmers have nothing left that a surge of this priority could take.
pub spec fn gave_way(priority: Priority, demands: [Demand], grants: [Current]) -> Bool {
  grants.size == demands.size and every at, demand in demands {
    if demand.kind is :dimmed and Int(demand.priority) > Int(priority) {
      grants[at] == 0 or is_shielded(demand.priority, demands, grants)
    }
  }
}

// A stage dimmer is short of its boost only if the less important dimmers have given way.
pub spec fn warms_by_priority(demands: [Demand], grants: [Current]) -> Bool {
  grants.size == demands.size and every at, demand in demands {
    if is_stage_dimmer(demand) and grants[at] < min(demand.wanted, 3 * demand.steady) {
      gave_way(demand.priority, demands, grants)
    }
  }
}

pub spec fn is_stage_dimmer(demand: Demand) -> Bool {
  demand.kind is :dimmed and demand.priority is not :safety
}

// While a dimmer is short of its steady current, only more important ones have any surge, and none
// does if it's shielded. Theirs is no more than their boost, or their place.
pub spec fn dips_only_less_important(demands: [Demand], grants: [Current]) -> Bool {
  grants.size == demands.size and every at, demand in demands {
    every other_at, other in demands {
      if is_stage_dimmer(demand) and is_stage_dimmer(other) and grants[at] < demand.steady {
        grants[other_at] <= other.steady
          or (grants[other_at] <= max(3 * other.steady, other.place)
            and Int(other.priority) < Int(demand.priority)
            and not is_shielded(demand.priority, demands, grants))
      }
    }
  }
}

// While a dimmer is short of its place, no equal or less important one has any surge beyond its
// own place.
pub spec fn keeps_places(demands: [Demand], grants: [Current]) -> Bool {
  grants.size == demands.size and every at, demand in demands {
    every other_at, other in demands {
      if is_stage_dimmer(demand)
          and other.kind is :dimmed
          and Int(other.priority) >= Int(demand.priority)
          and grants[at] < min(demand.place, 3 * demand.steady) {
        grants[other_at] <= max(other.steady, other.place)
      }
    }
  }
}

pub spec fn is_surge_above(priority: Priority, demands: [Demand], grants: [Current]) -> Bool {
  grants.size == demands.size and any at, demand in demands {
    is_stage_dimmer(demand) and Int(demand.priority) < Int(priority) and grants[at] > demand.steady
  }
}

// While a dimmer is losing what it drew, no equal or less important one's surge grows, unless a
// more important surge is dipping them in proportion.
pub spec fn keeps_drawn_current(demands: [Demand], grants: [Current]) -> Bool {
  grants.size == demands.size and every at, demand in demands {
    every other_at, other in demands {
      if is_stage_dimmer(demand)
          and other.kind is :dimmed
          and Int(other.priority) >= Int(demand.priority)
          and grants[at] < min(demand.drawn, 3 * demand.steady) {
        grants[other_at] <= max(other.steady, other.drawn)
          or is_surge_above(demand.priority, demands, grants)
      }
    }
  }
}

// While a safety dimmer is short of its place, no other has a new surge, and while it's losing
// that, no other's surge grows.
pub spec fn keeps_safety_places(demands: [Demand], grants: [Current]) -> Bool {
  grants.size == demands.size and every at, demand in demands {
    every other_at, other in demands {
      if demand.belongs(:safety, :dimmed) and other.belongs(:safety, :dimmed) {
        if grants[at] < demand.place { grants[other_at] <= max(other.steady, other.place) }
          and if grants[at] < demand.drawn { grants[other_at] <= max(other.steady, other.drawn) }
      }
    }
  }
}

// The stage gets nothing while a safety dimmer is short, even of its surge or its preheat.
pub spec fn dims_safety_last(demands: [Demand], grants: [Current]) -> Bool {
  grants.size == demands.size and every at, demand in demands {
    every other_at, other in demands {
      if demand.priority is :safety
          and demand.kind is not :switched(_)
          and grants[at] < demand.wanted {
        other.priority is :safety or grants[other_at] == 0
      }
    }
  }
}

// The stage gets no preheat while a lit dimmer is short.
pub spec fn drops_preheat_first(demands: [Demand], grants: [Current]) -> Bool {
  grants.size == demands.size and every at, demand in demands {
    every other_at, other in demands {
      if demand.kind is :dimmed and grants[at] < demand.wanted and other.kind is :preheat {
        other.priority is :safety or grants[other_at] == 0
      }
    }
  }
}

// Within a priority, switched circuits come first, with a rank for each of their three standings.
// All its other circuits share one more.
const ranks_per_priority = 4

pub spec fn first_rank(priority: Priority) -> Int { ranks_per_priority * Int(priority) }

// A lower number is served sooner.
pub spec fn rank_of(demand: Demand) -> Int {
  first_rank(demand.priority) + match demand.kind {
    :switched(standing) => Int(standing)
    :dimmed | :preheat => ranks_per_priority - 1
  }
}

pub spec fn granted_up_to(rank: Int, demands: [Demand], grants: [Current]) -> Int {
  range_list(0, demands.size)
    .sum(at => if rank_of(demands[at]) <= rank { grants.get(at) else 0 } else { 0 })
}

// Says that a circuit wouldn't fit even if all those that rank below it gave way.
pub spec fn is_outranked(demand: Demand, demands: [Demand], grants: [Current], limit: Int) -> Bool {
  granted_up_to(rank_of(demand), demands, grants) + demand.wanted > limit
}

// The most that a circuit may keep from a switched one.
pub spec fn need(demand: Demand, grant: Int) -> Int {
  if demand.priority is :safety or demand.kind is :switched(_) { return grant }
  if demand.kind is :dimmed { demand.steady } else { 0 }
}

pub spec fn needed_up_to(rank: Int, demands: [Demand], grants: [Current]) -> Int {
  range_list(0, demands.size).sum(at => if rank_of(demands[at]) <= rank {
    need(demands[at], grants.get(at) else 0)
  } else {
    0
  })
}

// A switched circuit is kept off only if it doesn't fit beside those that rank as high, both as
// they are and without any stage dimmer's surge or preheat.
pub spec fn switches_by_priority(demands: [Demand], grants: [Current], limit: Int) -> Bool {
  grants.size == demands.size and every at, demand in demands {
    if demand.kind is :switched(_) and grants[at] < demand.wanted {
      is_outranked(demand, demands, grants, limit)
        and needed_up_to(rank_of(demand), demands, grants) + demand.wanted > limit
    }
  }
}

pub spec fn wanted_for_safety(demand: Demand) -> Int {
  if demand.priority is :safety { demand.wanted } else { 0 }
}
