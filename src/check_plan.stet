// What the check does on one phase in one tick: whose turn it is, and what current its test has.
import ./check { Turn }
import ./circuit { Circuit }
import ./delicate
import ./demand { Demand }
import ./grant_rules { is_served, keeps_all_rules }
import ./sharing
import ./units { Current, max_circuits }

// Returns each circuit's turn, and changes the grants to make room for any that's tested.
pub fn plan_check(
  circuits: [Circuit],
  demands: [Demand],
  edit grants: List<Current>,
  limit: Current,
) -> List<Turn> {
  proved require demands.size == circuits.size and grants.size == circuits.size <= max_circuits
  proved require keeps_all_rules(demands, grants, limit)
  proved require every at, demand in demands {
    demand == circuits[at].demand() and is_served(demand, grants[at], limit - grants.sum())
  }

  claim result.size == circuits.size and keeps_all_rules(demands, grants, limit)
  claim every at, demand in demands {
    is_served(demand, grants[at], limit - grants.sum())
      or (result[at] is :test and grants[at] > demand.wanted)
  }

  claim every at, demand in demands {
    if result[at] is :test {
      circuits[at].can_test_with(grants[at])
        and grants[at] >= delicate.reserved(demand, old grants[at])
    } else {
      grants[at] == old grants[at] or (demand.kind is :preheat and demand.priority is not :safety)
    }
  }

  claim every at, demand in demands { grants[at] >= delicate.reserved(demand, old grants[at]) }

  claim every at, circuit in circuits {
    if result[at] is not :wait {
      circuit.check.progress is not :idle and every other_at, other in circuits {
        if circuit.check.progress is :in_line { other.check.progress is not :under_test(_) }
          and if other_at < at {
            result[other_at] is not :test
              and if circuit.check.progress is :in_line and other.check.progress is :in_line {
                result[other_at] is :stop(_)
              }
          }
      }
    }
  }

  var turns = List.filled(circuits.size, Turn.wait)
  if move_line(circuits, edit turns) is some(at) {
    turns[at] = supply_test(circuits[at], at, demands, edit grants, limit)
  }

  turns
}

// A test that has begun goes on alone.
fn may_have_turn(circuit: Circuit, has_test_begun: Bool) -> Bool {
  match circuit.check.progress {
    :idle => false
    :in_line => not has_test_begun
    :under_test(_) => true
  }
}

// Ends the turns of the circuits at the head of the line that are lit or tripped, and returns the
// position of the first that isn't. Looking ahead at a breaker can be slow, so no other is tried in
// this tick, even if that one's test can't go on.
fn move_line(circuits: [Circuit], edit turns: List<Turn>) -> Size? {
  proved require turns.size == circuits.size and every turn in turns { turn is :wait }
  spec is_testing = any circuit in circuits { circuit.check.progress is :under_test(_) }
  claim turns.size == circuits.size
  claim if result is some(next) {
    next < circuits.size
      and may_have_turn(circuits[next], is_testing)
      and circuits[next].obstacle() is none
  }

  claim every at, circuit in circuits {
    if at < (result else circuits.size) and may_have_turn(circuit, is_testing) {
      turns[at] is :stop(_)
    } else {
      turns[at] is :wait
    }
  }

  has_test_begun = circuits.any(circuit => circuit.check.progress is :under_test(_))
  for at, circuit in circuits {
    if not may_have_turn(circuit, has_test_begun) { continue }
    obstacle = circuit.obstacle() else return at
    turns[at] = :stop(obstacle)
  }

  none
}

// Finds the current for a test of the circuit at this position, and says whether it can go on.
fn supply_test(
  circuit: Circuit,
  at: Size,
  demands: [Demand],
  edit grants: List<Current>,
  limit: Current,
) -> Turn {
  proved require at < demands.size and grants.size == demands.size <= max_circuits
  proved require demands[at] == circuit.demand() and keeps_all_rules(demands, grants, limit)
  proved require every each, demand in demands {
    is_served(demand, grants[each], limit - grants.sum())
  }

  if delicate.must_tests_wait(demands, limit) { return circuit.turn_with(grants[at]) }

  room = sharing.room_for_test(demands, grants, limit) + delicate.reserved(demands[at], grants[at])
  grant = circuit.test_grant(room)
  turn = circuit.turn_with(grant)
  if turn is :test {
    grants = sharing.share_with_test(demands, grants, limit, at, grant)
  }

  turn
}
