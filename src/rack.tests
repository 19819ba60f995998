// Random shows on one crowded phase, with the rules checked after every tick.
import ./breaker { trip_heat }
import ./curve { Curve, full_drive }
import ./demand { Priority }
import ./likely
import ./rig { Wiring }

const limit_amps = 30

table Unit  | priority: Priority | curve: Curve | watts: LampWatts | breaker_amps: Int {
  aisles    | :safety            | :square      | 1000             | 16
  exits     | :safety            | :switched    | 100              | 6
  key       | :high              | :linear      | 2000             | 20
  work      | :normal            | :switched    | 200              | 6
  fill      | :normal            | :s_curve     | 2000             | 6
  cyclorama | :low               | :linear      | 1200             | 16
}

fn Unit.number(self) -> CircuitNumber { Int(self) + 1 }

fn rack_of(units: [Unit]) -> Rack {
  circuits = units.map(unit => Wiring {
    number: unit.number(),
    phase: 1,
    lamps: [unit.watts, unit.watts],
    breaker_amps: unit.breaker_amps,
    priority: unit.priority,
    curve: unit.curve,
  })

  Rack(Rig { phase_limit_amps: [limit_amps; 3], circuits })
}

type Action =
  | all_on
  | blackout
  | level(Unit, u8)
  | top(Unit, TopPercent)
  | reset(Unit)
  | blow(Unit)
  | relamp(Unit)

// A refusal is fine, since the checks look at what happened.
fn Rack.act(edit self, action: Action) {
  match action {
    :all_on => @follow([255; 6])
    :blackout => @follow([0; 6])
    :level(unit, level) => @set_level(unit.number(), level) catch _ {}
    :top(unit, top) => @set_top(unit.number(), top) catch _ {}
    :reset(unit) => @reset(unit.number()) catch _ {}
    :blow(unit) => @blow(unit.number(), 1) catch _ {}
    :relamp(unit) => @fit(unit.number(), 1, unit.watts) catch _ {}
  }
}

fn check_priorities(circuits: [Circuit]) {
  spare = limit_amps * microamps_per_amp - circuits.sum(circuit => circuit.current)
  for circuit in circuits {
    asked = circuit.curve.drive(circuit.level, circuit.top)
    if circuit.curve is :switched or circuit.state is :tripped or circuit.drive >= asked {
      continue
    }

    expect spare < 1000

    // A cold lamp draws its steady current at a tenth of its voltage, or more.
    is_lit = asked > 3 * full_drive / 100
    if is_lit
        and circuits.any(
          other => Int(other.priority) > Int(circuit.priority) and other.current > 0
        ) {
      expect circuit.state is :warming and circuit.drive >= asked / 10
    }
  }
}

fn check_show(cues: [(Action, Int)]) {
  var rack = rack_of(Unit.all), safety_only = rack_of([:aisles, :exits])
  var was_ever_blown = [false; 6], must_be_off = [false; 6], tops = [100; 6]
  for (action, ticks) in cues {
    if action is :blow(unit) { was_ever_blown[Int(unit)] = true }
    if action is :top(unit, top) and unit.curve is not :switched { tops[Int(unit)] = top }
    if action is :reset(unit) and rack.phases[0].circuits[Int(unit)].breaker.heat <= trip_heat / 2 {
      must_be_off[Int(unit)] = false
    }

    rack.act(action)
    safety_only.act(action)
    for _ in 0..ticks {
      rack.tick()
      safety_only.tick()
      circuits = rack.phases[0].circuits
      expect circuits.sum(circuit => circuit.current) <= limit_amps * microamps_per_amp
      for at, alone in safety_only.phases[0].circuits { expect circuits[at].drive == alone.drive }
      check_priorities(circuits)

      for at, circuit in circuits {
        if circuit.breaker.heat >= trip_heat { must_be_off[at] = true }
        expect must_be_off[at] == (circuit.state is :tripped)
        if must_be_off[at] { expect circuit.drive == 0 and circuit.current == 0 }
        if circuit.curve is :switched { expect circuit.drive == 0 or circuit.drive == full_drive }
        expect circuit.top == tops[at] and 100 * circuit.drive <= tops[at] * full_drive
        if circuit.state is :on {
          expect circuit.drive == circuit.curve.drive(circuit.level, circuit.top)
        }

        finding = circuit.monitor.finding()
        if circuit.drive < full_drive / 4 { expect finding == :unknown(:too_dim) }
        if not was_ever_blown[at] { expect finding is :normal | :unknown(_) }
      }
    }
  }
}

test "a show that trips a breaker and resets it keeps the rules" {
  check_show([
    (:all_on, 500),
    (:level(:key, 0), 1000),
    (:reset(:fill), 2000),
    (:reset(:fill), 300),
    (:blackout, 5),
    (:all_on, 300),
  ])
}

test "a show with a glow on a full phase keeps the rules" {
  check_show([(:all_on, 300), (:level(:key, 20), 300), (:level(:fill, 40), 300)])
}

test "a show whose tops move on a full phase keeps the rules" {
  check_show([
    (:top(:aisles, 50), 1),
    (:all_on, 300),
    (:top(:key, 50), 400),
    (:top(:work, 50), 10),
    (:top(:aisles, 100), 300),
    (:top(:key, 100), 300),
  ])
}

test "a top is shared out just like the lower level that calls for the same voltage" (
  cues: List<(Action, u8)>,
) {
  // On a linear curve, each of these pairs calls for exactly the same voltage.
  (top, level) = each((60, u8(153)), (80, u8(204)))
  var topped = rack_of(Unit.all), faded = rack_of(Unit.all)
  topped.set_top(Unit.key.number(), top)
  for (action, ticks) in [(Action.all_on, u8(100))] + cues.first_items(12) {
    if action is :top(:key, _) { continue }
    topped.act(action)
    faded.act(action)
    topped.set_level(Unit.key.number(), 255)
    faded.set_level(Unit.key.number(), level)
    for _ in 0..ticks {
      topped.tick()
      faded.tick()
      for at, circuit in topped.phases[0].circuits {
        other = faded.phases[0].circuits[at]
        expect (circuit.state, circuit.drive) == (other.state, other.drive)
      }
    }
  }
}

test "any show keeps the rules" (cues: List<(Action, u8)>) {
  check_show(cues.first_items(12).map(((action, length)) => (action, 1 + 3 * Int(length))))
}

test "a lamp that's blown in the middle of any show is found" (cues: List<(Action, u8)>) {
  var rack = rack_of(Unit.all)
  rack.set_level(Unit.key.number(), 200)
  for _ in 0..500 { rack.tick() }

  rack.blow(Unit.key.number(), 2)
  for (action, ticks) in cues.first_items(12) {
    rack.act(action)
    for _ in 0..ticks { rack.tick() }
  }

  rack.act(:relamp(:key))
  rack.act(:all_on)
  rack.tick()

  // It has 5 seconds at full voltage. Under a lower top, the new lamp settles more slowly.
  for _ in 1..500 * 100 / rack.circuits()[Int(Unit.key)].top { rack.tick() }
  key = rack.circuits()[Int(Unit.key)]
  expect key.monitor.finding() is :lost(watts)
    and likely.explain(key.listed_lamps(), watts)?.watts == Unit.key.watts
}

type Step = show(Action) | check_all | check(Unit) | cancel

// Compares a tick with the one that there would have been if the check had just been canceled.
fn check_against_canceled(circuits: [Circuit], unchecked: [Circuit]) {
  expect circuits.count(circuit => circuit.state is :testing) <= 1
  for at, circuit in circuits {
    expect 100 * circuit.drive <= circuit.top * full_drive
    alone = unchecked[at]
    if circuit.state is :testing {
      expect alone.state is :off | :preheat and circuit.drive >= alone.drive
      expect circuit.breaker.after_tick(circuit.current).heat <= trip_heat * 9 / 10
    } else if circuit.priority is :safety or alone.state is not :preheat {
      expect (circuit.state, circuit.drive) == (alone.state, alone.drive)
    }
  }
}

test "a check in any show takes nothing from it, and finds just the lamps that are out" (
  steps: List<(Step, u8)>,
) {
  var rack = rack_of(Unit.all), is_blown = [false; 6]
  rack.check(1, 6)
  for (step, length) in steps.first_items(12) {
    match step {
      :show(action) => rack.act(action)
      :check_all => rack.check(1, 6)
      :check(unit) => rack.check(unit.number(), unit.number())
      :cancel => rack.cancel_check()
    }

    if step is :show(:blow(unit)) { is_blown[Int(unit)] = true }
    if step is :show(:relamp(unit)) { is_blown[Int(unit)] = false }
    for _ in 0..3 * Int(length) {
      var unchecked = copy rack
      unchecked.cancel_check()
      unchecked.tick()
      rack.tick()
      check_against_canceled(rack.phases[0].circuits, unchecked.phases[0].circuits)

      for at, circuit in rack.phases[0].circuits {
        record = circuit.check.record else continue
        if record.age_ticks == 0 and record.outcome is :measured(finding) {
          expect circuit.drive >= full_drive / 4
          expect if is_blown[at] {
            finding is :lost(watts) and (watts - Unit.all[at].watts).abs() <= 5
          } else {
            finding is :normal
          }
        }
      }
    }
  }

  // Whatever the show is left doing, the check comes to an end.
  for _ in 0..6 * 2001 {
    if rack.phases[0].circuits.any(circuit => circuit.check.is_due()) { rack.tick() }
  }

  expect rack.circuits().all(circuit => not circuit.check.is_due())
}

type Socket { listed: LampWatts, refitted: LampWatts?, blows: Bool }

// The lowest level that can be measured on a linear curve is 64.
type MeasurableLevel = u8 where it >= 64

test "whatever blows before the first measurement is reported, and nothing else is" (
  drawn: List<Socket>,
  level: MeasurableLevel,
  blown_at_tick: u8,
) {
  sockets = drawn.first_items(rig.max_lamps)
  lamps = sockets.map(socket => socket.listed)
  wiring = Wiring { number: 1, phase: 1, lamps, breaker_amps: 1000 }
  var rack = Rack(Rig { phase_limit_amps: [1000; 3], circuits: [wiring] })
  rack.set_level(1, level)
  for _ in 0..Int(blown_at_tick) % 100 { rack.tick() }

  var total = 0, lost = 0
  for at, socket in sockets {
    watts = socket.refitted else socket.listed
    rack.fit(1, at + 1, watts)
    total += watts
    if socket.blows {
      rack.blow(1, at + 1)
      lost += watts
    }
  }

  expect rack.circuits()[0].monitor.normal_watts is none
  for _ in 0..2500 { rack.tick() }

  monitor = rack.circuits()[0].monitor
  if lost == 0 {
    expect monitor.finding() == :normal
  } else {
    expect monitor.finding() is :lost(watts) and (watts - lost).abs() <= 5
    expect monitor.normal_watts == total
  }
}

type Swap { first: LampWatts, second: LampWatts?, is_blown: Bool }

test "after a change of wattage, every finding is just the lamps that are out" (
  drawn: List<Swap>,
  added: LampWatts,
  levels: (MeasurableLevel, u8, MeasurableLevel),
  ticks: (u8, u8),
  is_told_to_learn: Bool,
) {
  swaps = drawn.first_items(rig.max_lamps - 1)
  lamps = swaps.map(swap => swap.first)
  wiring = Wiring { number: 1, phase: 1, lamps, breaker_amps: 1000 }
  var rack = Rack(Rig { phase_limit_amps: [1000; 3], circuits: [wiring] })
  rack.set_level(1, levels.0)
  for _ in 0..1000 { rack.tick() }

  // The old lamps may still be warming or cooling when the new ones go in.
  if is_told_to_learn { rack.relearn(1) }
  rack.set_level(1, levels.1)
  for _ in 0..ticks.0 { rack.tick() }
  rack.set_level(1, levels.2)
  for _ in 0..ticks.1 { rack.tick() }

  var lost = 0
  for at, swap in swaps {
    if swap.second is some(watts) { rack.fit(1, at + 1, watts) }
    if swap.is_blown {
      rack.blow(1, at + 1)
      lost += swap.second else swap.first
    }
  }

  if swaps.all(swap => (swap.second else swap.first) == swap.first) {
    rack.fit(1, swaps.size + 1, added)
  }

  for tick in 0..=2500 {
    expect match rack.phases[0].circuits[0].monitor.finding() {
      :unknown(_) => tick < 2500
      :normal => tick > 0 and lost == 0
      :lost(watts) => tick > 0 and (watts - lost).abs() <= 5
      :extra(_) => false
    }

    rack.tick()
  }
}
