// Finds the current for a test, once the desk's demands have been served.
part of sharing

fn kept_grants(demands: [Demand], grants: [Current]) -> List<Current> {
  proved require grants.size == demands.size
  claim result.size == grants.size and result.sum() <= grants.sum()
  claim every at, demand in demands { result[at] == demand.kept(grants[at]) }

  List.filled_by(demands.size, at => demands[at].kept(grants[at]))
}

// What's left for a test, once each circuit has the part of its grant that it keeps.
pub fn room_for_test(demands: [Demand], grants: [Current], limit: Current) -> Current {
  proved require grants.size == demands.size <= max_circuits and grants.sum() <= limit
  claim every at, demand in demands { result + demand.kept(grants[at]) <= limit }

  limit - kept_grants(demands, grants).sum()
}

// Returns the grants with `current` for the circuit that's under test. The stage's preheat is
// shared again from what that leaves.
pub fn share_with_test(
  demands: [Demand],
  grants: [Current],
  limit: Current,
  tested: Size,
  current: Current,
) -> List<Current> {
  proved require demands.size <= max_circuits and respects_show(demands, grants, limit)
  proved require every at, demand in demands { is_served(demand, grants[at], limit - grants.sum()) }
  proved require tested < demands.size and demands[tested].kind is :preheat
  proved require min(
    demands[tested].wanted,
    room_for_test(demands, grants, limit) + demands[tested].kept(grants[tested]),
  )
    <= current
    <= room_for_test(demands, grants, limit) + demands[tested].kept(grants[tested])

  claim respects_show(demands, result, limit) and result[tested] == current
  claim every at, demand in demands {
    is_served(demand, result[at], limit - result.sum())
      or (at == tested and current > demand.wanted)
  }

  claim every at, demand in demands {
    if at != tested and (demand.kind is not :preheat or demand.priority is :safety) {
      result[at] == grants[at]
    }
  }

  claim every at, demand in demands { at == tested or result[at] >= demand.kept(grants[at]) }

  var others = copy demands, kept = kept_grants(demands, grants)
  others[tested] = no_demand
  kept[tested] = 0
  room = limit - kept.sum() - current
  var supply = Supply { grants: kept, room }
  supply.give_spare(others, :preheat)
  supply.grants[tested] = current
  supply.grants
}
