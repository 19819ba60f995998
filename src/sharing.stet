// Decides how much of a phase's current each circuit may draw in one tick.
part sharing/supply, sharing/steady, sharing/surges, sharing/test_room, sharing/lemmas

import ./demand { Demand, Kind, Priority }
import ./grant_rules {
  dips_only_lesser, gave_way, granted_up_to, holds_ground, holds_levels, holds_safety_levels,
  is_outranked, is_served, is_shared_by_priority, is_shielded, is_stage_dimmer, is_surge_above,
  needed_up_to, rank_of, respects_boosts, respects_needs, respects_priority, respects_rank,
  respects_show, respects_surges, wanted_for_safety,
}
import ./units { Current, Load, max_circuits, max_current }

const no_demand: Demand = Demand { priority: :low, kind: :preheat, wanted: 0, steady: 0 }

// Switched circuits are settled first, against the dimmers' steady current alone, so that no stage
// dimmer's surge decides which of them have power.
fn share_by_priority(demands: [Demand], limit: Current) -> List<Current> {
  proved require demands.size <= max_circuits
  claim never panics
  claim is_shared_by_priority(demands, result, limit)
  claim if demands.sum(demand => demand.wanted) <= limit {
    every at, demand in demands { result[at] == demand.wanted }
  }

  var supply = serve_by_priority(demands, limit)
  spec after_steady = supply.grants
  supply.warm_stage(demands)
  supply.warm_safety(demands)
  supply.give_spare(demands, :dimmed)
  supply.give_preheat(demands)
  prove every demand in demands {
    if demand.kind is :switched(_) {
      granted_up_to(rank_of(demand), demands, after_steady)
        <= granted_up_to(rank_of(demand), demands, supply.grants)
    }
  } by {
    dips_free_no_room(demand, demands, after_steady, supply.grants)
  }

  prove every rank: Int {
    granted_up_to(rank, demands, after_steady) <= needed_up_to(rank, demands, supply.grants)
  }

  supply.grants
}

fn safety_part(demands: [Demand]) -> List<Demand> {
  demands.map(demand => if demand.priority is :safety { demand } else { no_demand })
}

fn stage_part(demands: [Demand]) -> List<Demand> {
  demands.map(demand => if demand.priority is :safety { no_demand } else { demand })
}

// Returns a grant for each demand. Safety lighting is served as if it had the phase to itself,
// surges and all, and the stage shares what that leaves.
pub fn share(demands: [Demand], limit: Current) -> List<Current> {
  proved require demands.size <= max_circuits
  claim result.size == demands.size and result.sum() <= limit
  claim every at, demand in demands { is_served(demand, result[at], limit - result.sum()) }
  claim respects_priority(demands, result)
  claim respects_rank(demands, result, limit)
  claim respects_needs(demands, result, limit)
  claim respects_surges(demands, result)
  claim respects_boosts(demands, result)
  claim dips_only_lesser(demands, result)
  claim holds_levels(demands, result)
  claim holds_ground(demands, result)
  claim holds_safety_levels(demands, result)
  claim every at, demand in demands {
    if demand.priority is :safety {
      result[at] == share_by_priority(safety_part(demands), limit)[at]
    }
  }

  claim if demands.sum(demand => wanted_for_safety(demand)) <= limit {
    every at, demand in demands {
      if demand.priority is :safety { result[at] == demand.wanted }
    }
  }

  safety = share_by_priority(safety_part(demands), limit)
  stage = share_by_priority(stage_part(demands), limit - safety.sum())
  grants: List<Current> = List.filled_by(demands.size, at => safety[at] + stage[at])
  prove every at, demand in demands {
    if demand.priority is :safety { stage[at] == 0 } else { safety[at] == 0 }
  }

  prove every rank: Int {
    granted_up_to(rank, safety_part(demands), safety) <= granted_up_to(rank, demands, grants)
  }

  prove every rank: Int {
    if rank >= 4 {
      safety.sum() + granted_up_to(rank, stage_part(demands), stage)
        == granted_up_to(rank, demands, grants)
    }
  }

  prove every rank: Int {
    needed_up_to(rank, safety_part(demands), safety) <= needed_up_to(rank, demands, grants)
  }

  prove every rank: Int {
    if rank >= 4 {
      safety.sum() + needed_up_to(rank, stage_part(demands), stage)
        == needed_up_to(rank, demands, grants)
    }
  }

  grants
}
