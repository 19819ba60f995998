// Decides how much of a phase's current each circuit may draw in one tick. `share_by_priority` sets
// out the rounds in order, and the parts carry them out. The rules are in grant_rules.stet.
part sharing/supply, sharing/steady, sharing/surges, sharing/test_room, sharing/lemmas

import ./delicate
import ./demand { Demand, Kind, Priority }
import ./grant_rules {
  dims_by_priority, dips_only_less_important, drops_preheat_first, first_rank, gave_way,
  granted_up_to, is_outranked, is_served, is_shielded, is_stage_dimmer, is_surge_above,
  keeps_all_rules, keeps_drawn_current, keeps_places, keeps_priority_rules, keeps_safety_places,
  needed_up_to, rank_of, switches_by_priority, wanted_for_safety, warms_by_priority,
}
import ./units { Current, Load, max_circuits, max_current }

const no_demand: Demand = Demand { priority: :low, kind: :preheat, wanted: 0, steady: 0 }

// Returns a grant for each demand. Safety lighting is served as if it had the phase to itself,
// surges and all, and the stage shares what that leaves.
pub fn share(demands: [Demand], limit: Current) -> List<Current> {
  proved require demands.size <= max_circuits
  claim result.size == demands.size and result.sum() <= limit
  claim keeps_all_rules(demands, result, limit)
  claim every at, demand in demands { is_served(demand, result[at], limit - result.sum()) }
  claim every at, demand in demands {
    if demand.priority is :safety {
      result[at] == share_by_priority(safety_part(demands), limit)[at]
    }
  }

  claim if demands.sum(demand => wanted_for_safety(demand)) <= limit {
    every at, demand in demands {
      if demand.priority is :safety { result[at] == demand.wanted }
    }
  }

  prove safety_part(demands).sum(demand => demand.wanted)
    == demands.sum(demand => wanted_for_safety(demand))
  safety = share_by_priority(safety_part(demands), limit)
  stage = share_by_priority(stage_part(demands), limit - safety.sum())
  grants: List<Current> = List.filled_by(demands.size, at => safety[at] + stage[at])
  prove every at, demand in demands {
    if demand.priority is :safety { stage[at] == 0 } else { safety[at] == 0 }
  }

  proof ranks_add_up(demands, safety, stage, grants)
  prove switches_by_priority(demands, grants, limit)
  prove warms_by_priority(demands, grants)
  prove dips_only_less_important(demands, grants)
  prove keeps_drawn_current(demands, grants)
  grants
}

fn safety_part(demands: [Demand]) -> List<Demand> {
  demands.map(demand => if demand.priority is :safety { demand } else { no_demand })
}

fn stage_part(demands: [Demand]) -> List<Demand> {
  demands.map(demand => if demand.priority is :safety { no_demand } else { demand })
}

// Shares a current among the safety lighting, or among the stage.
fn share_by_priority(demands: [Demand], limit: Current) -> List<Current> {
  proved require demands.size <= max_circuits
  claim never panics
  claim keeps_priority_rules(demands, result, limit)
  claim every at, demand in demands { is_served(demand, result[at], limit - result.sum()) }

  // Even safety preheat comes after the dimmers that it's shared with.
  claim every at, demand in demands {
    every other_at, other in demands {
      if demand.kind is :dimmed and result[at] < demand.wanted and other.kind is :preheat {
        result[other_at] == 0
      }
    }
  }

  claim if demands.sum(demand => demand.wanted) <= limit {
    every at, demand in demands { result[at] == demand.wanted }
  }

  // 1. Switched circuits are settled against the dimmers' steady current alone, so that no stage
  //    dimmer's surge decides which of them have power.
  var supply = serve_by_priority(demands, limit)
  spec after_steady = supply.grants

  // 2. Dimmers that have places keep what they're drawing, and then make up what they've lost. In
  //    any other order, an equal's surge could dip one.
  supply.restore_stage(demands, :drawn)
  spec after_drawn = supply
  supply.restore_stage(demands, :place)

  // 3. Stage dimmers that are warming dip less important ones, until they have their boost.
  supply.boost_stage(demands, :boost)
  prove supply.builds_on(after_drawn, demands)
  prove warms_by_priority(demands, supply.grants)
  prove keeps_places(demands, supply.grants)
  prove keeps_drawn_current(demands, supply.grants)

  // 4. Rounds 2 and 3 pass over safety dimmers, which keep their places here and dip nobody.
  supply.restore_safety(demands)

  // 5. The spare current goes to one whole surge after another.
  supply.give_spare(demands, :dimmed)

  // 6. Preheat has whatever is left, beginning with any that's delicate and guarded.
  supply.give_preheat(demands)

  proof dips_free_no_room(demands, after_steady, supply.grants)
  prove every rank: Int {
    granted_up_to(rank, demands, after_steady) <= needed_up_to(rank, demands, supply.grants)
  }

  supply.grants
}
