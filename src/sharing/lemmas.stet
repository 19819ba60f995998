// Proofs about sharing. Nothing here is built.
part of sharing

// Whatever the stage asks for, safety lighting is granted the same.
pub proof fn safety_ignores_the_stage(a: [Demand], b: [Demand], limit: Current) {
  require a.size == b.size <= max_circuits
  require every at in 0..a.size {
    a[at] == b[at] or (a[at].priority is not :safety and b[at].priority is not :safety)
  }

  claim if share(a, limit) returns with_a {
    if share(b, limit) returns with_b {
      every at in 0..a.size {
        if a[at].priority is :safety { with_a[at] == with_b[at] }
      }
    }
  }

  prove safety_part(a) == safety_part(b)
}

proof fn all_is_granted_up_to(rank: Int, demands: [Demand], grants: [Current]) {
  require grants.size == demands.size
  require every at, demand in demands { rank_of(demand) <= rank or grants[at] == 0 }

  claim granted_up_to(rank, demands, grants) == grants.sum()
}

proof fn granted_grows(demands: [Demand], before: [Current], after: [Current]) {
  require before.size == demands.size and after.size == demands.size
  require every at in 0..demands.size { before[at] <= after[at] }

  claim every rank: Int {
    granted_up_to(rank, demands, before) <= granted_up_to(rank, demands, after)
  }
}

// A dip moves current only toward more important circuits, so it leaves no more room for a switched
// one.
proof fn dips_free_no_room(demands: [Demand], before: [Current], after: [Current]) {
  require before.size == demands.size and dims_by_priority(demands, after)
  require every at, demand in demands {
    before[at] <= after[at]
      or (demand.kind is :dimmed and after[at] < demand.steady and before.sum() <= after.sum())
  }

  claim every switched in demands {
    if switched.kind is :switched(_) {
      granted_up_to(rank_of(switched), demands, before)
        <= granted_up_to(rank_of(switched), demands, after)
    }
  } by {
    rank = rank_of(switched)
    if switched.kind is :switched(_)
        and any at, demand in demands { rank_of(demand) <= rank and after[at] < before[at] } {
      all_is_granted_up_to(rank, demands, after)
    }
  }
}

// A switched circuit that didn't fit in its own part of the phase doesn't fit in the whole. For a
// stage circuit, that's because all of the safety lighting outranks it.
proof fn ranks_add_up(demands: [Demand], safety: [Current], stage: [Current], grants: [Current]) {
  require safety.size == demands.size and stage.size == demands.size and grants.size == demands.size
  require every at, demand in demands {
    grants[at] == safety[at] + stage[at]
      and if demand.priority is :safety { stage[at] == 0 } else { safety[at] == 0 }
  }

  claim every rank: Int {
    granted_up_to(rank, safety_part(demands), safety) <= granted_up_to(rank, demands, grants)
  }

  claim every rank: Int {
    needed_up_to(rank, safety_part(demands), safety) <= needed_up_to(rank, demands, grants)
  }

  claim every rank: Int {
    if rank >= first_rank(:high) {
      safety.sum() + granted_up_to(rank, stage_part(demands), stage)
        == granted_up_to(rank, demands, grants)
    }
  }

  claim every rank: Int {
    if rank >= first_rank(:high) {
      safety.sum() + needed_up_to(rank, stage_part(demands), stage)
        == needed_up_to(rank, demands, grants)
    }
  }
}

// A test takes only the stage's preheat, which never kept a switched circuit off. If a dimmer was
// short there was none to take, and otherwise each circuit still has all that it needs.
proof fn tests_free_no_room(demands: [Demand], before: [Current], after: [Current], limit: Int) {
  require switches_by_priority(demands, before, limit) and drops_preheat_first(demands, before)
  require after.size == demands.size and every at, demand in demands {
    before[at] <= after[at] or (demand.kind is :preheat and demand.priority is not :safety)
  }

  claim switches_by_priority(demands, after, limit)

  prove every rank: Int {
    needed_up_to(rank, demands, before) <= needed_up_to(rank, demands, after)
  }

  if any at, demand in demands { demand.kind is :dimmed and before[at] < demand.wanted } {
    granted_grows(demands, before, after)
  } else {
    prove every rank: Int {
      needed_up_to(rank, demands, before) <= granted_up_to(rank, demands, after)
    }
  }
}
