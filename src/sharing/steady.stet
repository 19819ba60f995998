// The first round, which serves switched circuits and the steady current of dimmers.
part of sharing

// Serves switched circuits, and the steady current of dimmed ones.
fn serve_by_priority(demands: [Demand], limit: Current) -> Supply {
  proved require demands.size <= max_circuits
  claim result.grants.size == demands.size and result.grants.sum() + result.room == limit
  claim every at, demand in demands { result.has_served(demands, demand, result.grants[at]) }
  claim dims_by_priority(demands, result.grants)

  var supply = Supply { grants: List.filled(demands.size, Current(0)), room: limit }
  for done, priority in Priority.all {
    // The priorities before this one have been served, and the rest have nothing yet.
    invariant supply.grants.size == demands.size and supply.grants.sum() + supply.room == limit
    invariant every at, demand in demands {
      if Int(demand.priority) < done {
        supply.has_served(demands, demand, supply.grants[at])
      } else {
        supply.grants[at] == 0
      }
    }

    // A dimmer that went short left no room for any later priority.
    invariant dims_by_priority(demands, supply.grants)

    spec before = supply.grants
    supply.serve_priority(demands, priority)
    proof granted_grows(demands, before, supply.grants)  // What didn't fit still doesn't.
  }

  supply
}

fn Supply.serve_priority(edit self, demands: [Demand], priority: Priority) {
  proved require @fits(demands)
  proved require every at, demand in demands {
    Int(demand.priority) < Int(priority) or @grants[at] == 0
  }

  claim @grants.size == demands.size and @room <= old @room
  claim @grants.sum() + @room == (old @grants).sum() + old @room
  claim every at, demand in demands {
    if demand.priority == priority {
      @grants[at] <= old @room and @has_served(demands, demand, @grants[at])
    } else {
      @grants[at] == old @grants[at]
    }
  }

  @grant_whole(demands, priority, :switched(:on))
  spec after_on = @grants
  proof all_is_granted_up_to(first_rank(priority), demands, after_on)
  @grant_whole(demands, priority, :switched(:relamped))
  spec after_relamped = @grants
  proof all_is_granted_up_to(first_rank(priority) + 1, demands, after_relamped)
  @grant_whole(demands, priority, :switched(:off))
  spec after_off = @grants
  proof all_is_granted_up_to(first_rank(priority) + 2, demands, after_off)
  @grant_steady(demands, priority)
  proof granted_grows(demands, after_on, @grants)
  proof granted_grows(demands, after_relamped, @grants)
  proof granted_grows(demands, after_off, @grants)
}

// A switched circuit can't be eased on, so it needs room for its surge too.
fn Supply.grant_whole(edit self, demands: [Demand], priority: Priority, kind: Kind) {
  proved require @fits(demands)
  claim serves(old self, self, demands, priority, kind)
  claim every at, demand in demands {
    if demand.belongs(priority, kind) {
      @grants[at] == old @grants[at] + demand.wanted
        or (@grants[at] == old @grants[at] and @room < demand.wanted)
    }
  }

  for at, demand in demands {
    if demand.belongs(priority, kind) and demand.wanted <= @room { @grant(at, demand.wanted) }
  }
}

// Gives dimmed circuits their steady current, or else the same fraction of it each.
fn Supply.grant_steady(edit self, demands: [Demand], priority: Priority) {
  proved require @fits(demands)
  claim serves(old self, self, demands, priority, :dimmed)
  claim every at, demand in demands {
    @grants[at] <= old @grants[at] + demand.steady_at(priority)
      and (@grants[at] == old @grants[at] + demand.steady_at(priority) or @room == 0)
  }

  var unserved = demands.sum(demand => demand.steady_at(priority))
  for at, demand in demands {
    invariant unserved == demands[at..].sum(each => each.steady_at(priority))
    invariant serves(old self, self, demands, priority, :dimmed)
    invariant every later in at..demands.size { @grants[later] == old @grants[later] }
    invariant every done in 0..at {
      @grants[done] <= old @grants[done] + demands[done].steady_at(priority)
        and (@grants[done] == old @grants[done] + demands[done].steady_at(priority)
          or @room <= unserved)
    }

    steady = demand.steady_at(priority)
    @grant(at, portion(steady, unserved, @room))
    unserved -= steady
  }
}

// Says that a circuit has been served in this round, where a dimmer gets only its steady current.
spec fn Supply.has_served(self, demands: [Demand], demand: Demand, grant: Int) -> Bool {
  match demand.kind {
    :switched(_) => grant == demand.wanted
      or (grant == 0
        and @room < demand.wanted
        and is_outranked(demand, demands, @grants, @grants.sum() + @room))
    :dimmed => grant == demand.steady or (grant < demand.steady and @room == 0)
    :preheat => grant == 0
  }
}
