// One phase of the supply, and the circuits that it feeds.
import ./check_plan { plan_check }
import ./circuit { Circuit }
import ./curve { TopPercent }
import ./delicate
import ./demand { Demand }
import ./grant_rules
import ./lamp { cold_surge }
import ./rig { CircuitNumber, LampWatts, PhaseNumber }
import ./rules
import ./sharing
import ./units { Current, max_circuits }

pub type Phase {
  pub readonly number: PhaseNumber,
  pub readonly limit: Current,
  pub readonly circuits: List<Circuit>,
  pub readonly peak: Current = 0,  // the most that it has carried in any tick
}
  claim @circuits.size <= max_circuits

  // No phase ever carries more than its limit.
  claim @circuits.sum(circuit => circuit.current) <= @limit and @peak <= @limit

  claim every method { @is_wired_like(old self) }
  claim every method except [reset] { @keeps_trips(old self) }
  claim every method except [relearn] { @keeps_normal_loads(old self) }

pub spec fn Phase.is_wired_like(self, before: Phase) -> Bool {
  @number == before.number
    and @limit == before.limit
    and @circuits.size == before.circuits.size
    and every at, circuit in before.circuits { @circuits[at].is_wired_like(circuit) }
}

pub spec fn Phase.keeps_trips(self, before: Phase) -> Bool {
  @circuits.size == before.circuits.size and every at, circuit in before.circuits {
    if circuit.breaker.is_tripped { @circuits[at].breaker.is_tripped }
  }
}

pub spec fn Phase.keeps_normal_loads(self, before: Phase) -> Bool {
  @circuits.size == before.circuits.size and every at, circuit in before.circuits {
    if circuit.monitor.normal_watts is not none
        and @circuits[at].listed_lamps() == circuit.listed_lamps() {
      @circuits[at].monitor.normal_watts == circuit.monitor.normal_watts
    }
  }
}

// A load that the phase could never serve.
pub type Overload = safety(PhaseNumber) | switched(CircuitNumber)

pub Overload is Shown {
  fn text(self) -> LogLine {
    match self {
      :safety(phase) => "phase {phase} can't carry its safety lighting"
      :switched(circuit) => "the cold surge of switched circuit {circuit} would never fit its phase"
    }
  }
}

// Checks that all the safety lighting can be at full, and that any switched circuit can start
// beside it. Blown lamps count too, so that there's always room to replace them.
fn check_load(number: PhaseNumber, limit: Current, circuits: [Circuit]) {
  require circuits.size <= max_circuits

  safety = circuits.sum(circuit => circuit.safety_current())
  if safety > limit { fail Overload.safety(number) }
  for circuit in circuits {
    room = limit - (safety - circuit.safety_current())
    if circuit.curve is :switched and cold_surge * circuit.nameplate_current() > room {
      fail Overload.switched(circuit.number)
    }
  }
}

pub fn Phase.new(number: PhaseNumber, limit: Current, take circuits: List<Circuit>) -> Phase {
  require circuits.size <= max_circuits
  proved require every circuit in circuits { circuit.current == 0 }

  check_load(number, limit, circuits)
  Phase { number, limit, circuits }
}

pub fn Phase.current(self) -> Current { @circuits.sum(circuit => circuit.current) }

// Takes each circuit's level from its slot. A circuit that the frame is too short for holds its
// level.
pub fn Phase.follow(edit self, levels: [u8]) {
  for edit circuit in @circuits {
    if levels.get(circuit.number - 1) is some(level) { circuit.set_level(level) }
  }
}

pub fn Phase.set_level(edit self, at: Size, level: u8) {
  require at < @circuits.size

  @circuits[at].set_level(level)
}

pub fn Phase.set_top(edit self, at: Size, top: TopPercent) {
  require at < @circuits.size

  @circuits[at].set_top(top)
}

pub fn Phase.reset(edit self, at: Size) {
  require at < @circuits.size

  @circuits[at].reset()
}

pub fn Phase.relearn(edit self, at: Size) {
  require at < @circuits.size

  @circuits[at].relearn()
}

pub fn Phase.blow(edit self, at: Size, socket: Int) {
  require at < @circuits.size

  @circuits[at].blow(socket)
}

pub fn Phase.fit(edit self, at: Size, socket: Int, watts: LampWatts) {
  require at < @circuits.size

  var refitted = copy @circuits
  refitted[at].fit(socket, watts)
  check_load(@number, @limit, refitted)
  @circuits = refitted
}

pub fn Phase.check(edit self, first: CircuitNumber, last: CircuitNumber) {
  for edit circuit in @circuits {
    if first <= circuit.number <= last { circuit.join_line() }
  }
}

pub fn Phase.cancel_check(edit self) {
  for edit circuit in @circuits { circuit.cancel_check() }
}

// Carries what's proved of the grants over to what the circuits put out.
proof fn outputs_follow_grants(
  before: [Circuit],
  after: [Circuit],
  demands: [Demand],
  grants: [Current],
  limit: Current,
) {
  require before.size == after.size and before.size == demands.size and before.size == grants.size
  require every at, circuit in after { circuit.used_grant(before[at], demands[at], grants[at]) }
  require every circuit in after { circuit.has_true_state() }
  require every at, demand in demands {
    grant_rules.is_served(demand, grants[at], limit - grants.sum())
      or (after[at].state is :testing and grants[at] > demand.wanted)
  }

  require grant_rules.keeps_all_rules(demands, grants, limit)

  claim rules.dims_only_when_full(before, after, limit)
  claim rules.dims_by_priority(before, after)
  claim rules.warms_by_priority(before, after)
  claim rules.dips_only_less_important(before, after)
  claim rules.keeps_places(before, after)
  claim rules.keeps_drawn_current(before, after)
  claim rules.keeps_safety_places(before, after)
  claim rules.dims_safety_last(after)
  claim rules.drops_preheat_first(after)
  claim rules.switches_by_priority(before, after, limit)

  prove every at in 0..after.size { grants[at] <= rules.allowance(before, after, at) }
  prove every at, circuit in before {
    if demands[at].kind is :switched(_) {
      grant_rules.granted_up_to(grant_rules.rank_of(demands[at]), demands, grants)
        <= rules.allowance_ahead(circuit, before, after)
    }
  }

  prove every at, demand in demands {
    grant_rules.need(demand, grants[at]) <= rules.need(before, after, at)
  }

  prove every at, circuit in before {
    if demands[at].kind is :switched(_) {
      grant_rules.needed_up_to(grant_rules.rank_of(demands[at]), demands, grants)
        <= rules.need_ahead(circuit, before, after)
    }
  }
}

pub fn Phase.tick(edit self) {
  // The currents that are held within the limit are the ones that the lamps really drew.
  claim @circuits.size == (old @circuits).size
  claim every at, circuit in @circuits { circuit.accounts_for_tick(old @circuits[at]) }

  claim every circuit in @circuits {
    (circuit.drive <= circuit.due_drive() or circuit.state is :testing) and circuit.has_true_state()
  }

  claim rules.dims_only_when_full(old @circuits, @circuits, @limit)
  claim rules.dims_by_priority(old @circuits, @circuits)
  claim rules.warms_by_priority(old @circuits, @circuits)
  claim rules.dips_only_less_important(old @circuits, @circuits)
  claim rules.keeps_places(old @circuits, @circuits)
  claim rules.keeps_drawn_current(old @circuits, @circuits)
  claim rules.keeps_safety_places(old @circuits, @circuits)
  claim rules.dims_safety_last(@circuits)
  claim rules.drops_preheat_first(@circuits)
  claim rules.switches_by_priority(old @circuits, @circuits, @limit)
  claim rules.tests_in_turn(old @circuits, @circuits)
  claim every at, circuit in @circuits { circuit.has_true_result(old @circuits[at]) }

  // What a lit circuit puts out comes from the desk's demands alone.
  claim every at, circuit in old @circuits {
    if circuit.is_in_show() {
      @circuits[at].state is not :testing
        and @circuits[at].drive == circuit.drive_for_desk(
          sharing.share((old @circuits).map(each => each.demand()), @limit)[at]
        )
    }
  }

  // Only the desk's demands can cost a circuit any preheat that's a danger to its breaker.
  claim every at, circuit in old @circuits {
    if circuit.has_delicate_preheat() and @circuits[at].is_held_back() {
      sharing.share((old @circuits).map(each => each.demand()), @limit)[at]
        < circuit.demand().wanted
    }
  }

  // If the safety lighting alone would fit the phase, all of it is driven as the desk asked.
  claim if (old @circuits).sum(circuit => grant_rules.wanted_for_safety(circuit.demand()))
      <= @limit {
    every circuit in @circuits {
      if circuit.priority is :safety { not circuit.is_held_back() }
    }
  }

  spec before = @circuits
  demands = @circuits.map(circuit => circuit.demand())
  for_desk = sharing.share(demands, @limit)
  var grants = copy for_desk
  turns = plan_check(@circuits, demands, edit grants, @limit)
  is_disturbed = delicate.is_disturbed(for_desk, grants)
  for at, edit circuit in @circuits {
    invariant every done in 0..at {
      @circuits[done].has_true_result(before[done])
        and (@circuits[done].state is :testing) == (turns[done] is :test)
        and if @circuits[done].has_new_result() { turns[done] is not :wait }
        and if turns[done] is :stop(_) { @circuits[done].has_new_result() }
    }

    circuit.tick(grants[at], turns[at], is_disturbed)
  }

  proof outputs_follow_grants(before, @circuits, demands, grants, @limit)
  @peak = max(@peak, @current())
}

// A check takes nothing from the show. In any tick, each lit circuit puts out just what it would
// have if the check had been canceled first. This is here to be proved, and nothing calls it.
pub fn check_takes_nothing(phase: Phase) -> ProofOnly<Bool> {
  claim result

  var checked = copy phase, unchecked = copy phase
  unchecked.cancel_check()
  prove unchecked.circuits.map(each => each.demand()) == phase.circuits.map(each => each.demand())
  prove every at, circuit in phase.circuits {
    unchecked.circuits[at].is_in_show() == circuit.is_in_show() and every grant: Current {
      unchecked.circuits[at].drive_for_desk(grant) == circuit.drive_for_desk(grant)
    }
  }

  checked.tick()
  unchecked.tick()
  spec is_same_show = every at, circuit in phase.circuits {
    if circuit.is_in_show() { checked.circuits[at].drive == unchecked.circuits[at].drive }
  }

  proof_only(is_same_show)
}
