// Finds the current for a test, once the desk's demands have been served.
part of sharing

fn reserved_grants(demands: [Demand], grants: [Current]) -> List<Current> {
  proved require grants.size == demands.size
  claim result.size == grants.size and result.sum() <= grants.sum()
  claim every at, demand in demands { result[at] == delicate.reserved(demand, grants[at]) }

  List.filled_by(demands.size, at => delicate.reserved(demands[at], grants[at]))
}

// What's left for a test, once each circuit has the part of its grant that's reserved.
pub fn room_for_test(demands: [Demand], grants: [Current], limit: Current) -> Current {
  proved require grants.size == demands.size <= max_circuits and grants.sum() <= limit
  claim every at, demand in demands { result + delicate.reserved(demand, grants[at]) <= limit }

  limit - reserved_grants(demands, grants).sum()
}

// Returns the grants with `current` for the circuit that's under test. The stage's preheat is
// shared again from what that leaves.
pub fn share_with_test(
  demands: [Demand],
  grants: [Current],
  limit: Current,
  tested: Size,
  current: Current,
) -> List<Current> {
  proved require demands.size <= max_circuits and keeps_all_rules(demands, grants, limit)
  proved require every at, demand in demands { is_served(demand, grants[at], limit - grants.sum()) }
  proved require tested < demands.size and demands[tested].kind is :preheat
  proved require min(
    demands[tested].wanted,
    room_for_test(demands, grants, limit) + delicate.reserved(demands[tested], grants[tested]),
  )
    <= current
    <= room_for_test(demands, grants, limit) + delicate.reserved(demands[tested], grants[tested])

  claim keeps_all_rules(demands, result, limit) and result[tested] == current
  claim every at, demand in demands {
    is_served(demand, result[at], limit - result.sum())
      or (at == tested and current > demand.wanted)
  }

  claim every at, demand in demands {
    if at != tested and (demand.kind is not :preheat or demand.priority is :safety) {
      result[at] == grants[at]
    }
  }

  claim every at, demand in demands {
    at == tested or result[at] >= delicate.reserved(demand, grants[at])
  }

  var others = copy demands, reserved = reserved_grants(demands, grants)
  others[tested] = no_demand
  reserved[tested] = 0
  room = limit - reserved.sum() - current
  var supply = Supply { grants: reserved, room }
  supply.give_spare(others, :preheat)
  supply.grants[tested] = current
  proof tests_free_no_room(demands, grants, supply.grants, limit)
  supply.grants
}
