import random
import ./breaker { Breaker }
import ./check { Outcome }
import ./circuit { State }
import ./curve { Curve, full_drive }
import ./demand { Priority }
import ./lamp { settled_share }
import ./rig { Wiring }
import ./units { microamps_per_amp, ticks_per_second }

fn wiring_of(watts: LampWatts, priority: Priority, curve: Curve = :linear) -> Wiring {
  Wiring { number: 1, phase: 1, lamps: [watts], breaker_amps: 100, priority, curve }
}

// Its 20 A are enough for 5,000 W.
fn phase_of(wirings: [Wiring]) -> Phase {
  Phase(1, 20 * microamps_per_amp, wirings.map(wiring => Circuit(wiring, 250)))
}

fn Phase.hold(edit self, levels: [u8], ticks: Int) {
  for at, level in levels { @set_level(at, level) }
  for _ in 0..ticks { @tick() }
}

fn Phase.states(self) -> List<State> { @circuits.map(circuit => circuit.state) }

test "even the faintest glow comes ahead of less important lighting" {
  // The first three are each curve's lowest level that's above the preheat.
  (curve, level) =
    each((Curve.linear, 8), (Curve.square, 45), (Curve.s_curve, 27), (Curve.linear, 40))
  var phase = phase_of([wiring_of(5000, :low), wiring_of(1000, :high, curve)])
  phase.hold([255, 0], 5 * ticks_per_second)
  phase.hold([255, u8(level)], 120 * ticks_per_second)
  expect phase.states() == [State.reduced, :on]
  expect phase.circuits[1].drive == curve.drive(u8(level))
}

test "a dimmer that can get three times its settled current reaches any level within a second" (
  watts: LampWatts,
  level: u8,
) {
  curve = each(Curve.linear, :square, :s_curve)
  (priority, lesser) = each((Priority.high, Priority.normal), (Priority.normal, Priority.low))
  cue = Wiring { ..wiring_of(watts, priority, curve), preheat_percent: 0 }
  wash = Wiring { ..wiring_of(5000, lesser), lamps: [5000; 4] }
  var phase = Phase(1, 60 * microamps_per_amp, [Circuit(wash, 250), Circuit(cue, 250)])
  phase.hold([255, 0], ticks_per_second)
  phase.hold([255, level], ticks_per_second)
  for _ in 0..ticks_per_second {
    expect phase.circuits[1].drive == curve.drive(level)
    phase.tick()
  }
}

test "a cold lamp on a full phase takes three times its settled current, and no more" {
  var phase = phase_of([wiring_of(4000, :low), wiring_of(1000, :high)])
  phase.hold([255, 0], 5 * ticks_per_second)
  phase.hold([255, 255], 1)
  expect phase.states() == [State.reduced, :warming]
  expect 11_999_900 <= phase.circuits[1].current <= 12_000_000
  expect 7_999_900 <= phase.circuits[0].current <= 8_000_000
}

test "a cold lamp that fills a phase exactly takes nothing from a lit equal" {
  var phase = phase_of([wiring_of(2500, :normal), wiring_of(2500, :normal)])
  phase.hold([0, 255], 5 * ticks_per_second)
  for _ in 0..5 * ticks_per_second {
    phase.hold([255, 255], 1)
    expect phase.circuits[1].state is :on
  }
}

type StagePriority = Priority where it is not :safety

type Lit { priority: StagePriority, is_switched: Bool, size: u8, level: u8 }

fn Lit.wiring(self) -> Wiring {
  if @is_switched { return wiring_of(25 + Int(@size) / 2, @priority, :switched) }
  wiring_of(1500 - 5 * Int(@size), @priority)
}

test "a surge dips only less important dimmers, however lately the others came up" (
  drawn: List<Lit>,
  priority: StagePriority,
  lead_ticks: u8,
) {
  others = drawn.first_items(4)
  var phase = phase_of([wiring_of(1000, priority)] + others.map(other => other.wiring()))
  phase.hold([u8(0)] + others.map(other => 255 - other.level), 1 + Int(lead_ticks))

  // The rule is about the surge alone, so wait until there's room for the 4 A that it settles at.
  for _ in 0..5 * ticks_per_second {
    if phase.current() >= 15_990_000 { phase.tick() }
  }

  if phase.current() >= 15_990_000 { return }
  before = phase.circuits
  phase.set_level(0, 255)
  for _ in 0..ticks_per_second {
    phase.tick()
    for at, circuit in before {
      is_shielded = phase.circuits.any(other => {
        other.curve is :switched and other.drive > 0 and Int(other.priority) > Int(circuit.priority)
      })

      is_lesser = circuit.curve is not :switched and Int(circuit.priority) > Int(priority)
      if circuit.state is :on and (is_shielded or not is_lesser) {
        expect phase.circuits[at].state is :on
      }
    }
  }
}

// What a dimmer with no preheat would draw at its level once it's warm.
fn settled_at_level(circuit: Circuit) -> Int {
  circuit.nameplate_current() * settled_share(circuit.curve.drive(circuit.level)) / full_drive
}

// `reached` is what each dimmer drew when it was last on. No equal or less important one may take
// that for a surge, or surge any harder while it falls.
fn check_places(before: [Circuit], after: [Circuit], reached: [Int]) {
  for at, circuit in after {
    if circuit.state is not :warming | :reduced { continue }
    current = circuit.current + 1000  // A voltage moves in steps, so allow a milliamp.
    for other_at, other in after {
      if Int(other.priority) < Int(circuit.priority) { continue }

      // A surge may take from a less important dimmer what this one has no right to.
      dips_lesser =
        after.any(third => third.state is :reduced and Int(third.priority) > Int(other.priority))
      if dips_lesser and current >= 3 * settled_at_level(circuit) { continue }

      surge = other.current - 1000 - settled_at_level(other)
      if surge > 0 and current < reached[at] { expect other.current - 1000 <= reached[other_at] }

      // Equals give way to a more important surge in proportion, which can favor either of them.
      are_dipped = other.priority == circuit.priority and after.any(third => {
        Int(third.priority) < Int(circuit.priority) and third.current > settled_at_level(third)
      })

      if surge > 0 and current < min(reached[at], before[at].current) and not are_dipped {
        expect other.current - 1000 <= before[other_at].current
      }
    }
  }
}

// Runs overlapping snaps, fades and blackouts on four dimmers that start cold.
fn check_overlapping_cues(seed: Int, priorities: [Priority]) {
  var rng = random.new(seed)
  for _ in 0..10 {
    var wirings = List<Wiring>(), reached = [0; 4]
    for _ in 0..4 {
      priority = priorities[rng.below(priorities.size)]
      watts = 200 + rng.below(if priority is :safety { 1000 } else { 3000 })
      wirings.push(Wiring { ..wiring_of(watts, priority), preheat_percent: 0 })
    }

    var phase = phase_of(wirings)
    for _ in 0..30 {
      cued = rng.below(4)
      nudged = (Int(phase.circuits[cued].level) + rng.below(21) - 10).clamp(0, 255)
      phase.set_level(cued, u8([0, 255, rng.below(256), nudged][rng.below(4)]))
      for _ in 0..rng.below(12) {
        before = phase.circuits
        phase.tick()
        check_places(before, phase.circuits, reached)
        for at, circuit in phase.circuits {
          if circuit.state is :on { reached[at] = circuit.current }
          if circuit.level == 0 { reached[at] = 0 }
        }
      }
    }
  }
}

test "a dimmer that has reached its level isn't dipped for an equal's surge, or a lesser's" (
  seed: Int,
) {
  check_overlapping_cues(seed, [:high, :normal, :normal, :low])
  check_overlapping_cues(seed, [:safety, :safety, :safety, :normal])
}

test "a switched circuit shields more important dimmers just while it has power, lamps or not" {
  (level, state) = each((u8(255), State.on), (u8(0), State.reduced))
  var phase =
    phase_of([wiring_of(1000, :high), wiring_of(3500, :normal), wiring_of(100, :low, :switched)])
  if each(false, true) { phase.blow(2, 1) }
  phase.hold([0, 255, 255], 8 * ticks_per_second)
  phase.hold([255, 255, level], 1)
  expect phase.circuits[1].state == state
}

test "a dimmer that only just fits beside a switched circuit leaves it on, and reaches its level" (
  extra_watts: u8,
) {
  switched_watts = 25 + Int(extra_watts)
  spare_watts = each(0, 1, 4, 5)
  var phase = phase_of([
    wiring_of(switched_watts, each(:normal, :low), :switched),
    wiring_of(5000 - switched_watts - spare_watts, :high),
    wiring_of(1000, :low),
  ])
  phase.hold([255, 0, 255], ticks_per_second)
  phase.hold([255, 255, 255], 15 * ticks_per_second)
  expect phase.states() == [State.on, :on, :reduced]
}

test "preheat gives way to any lit dimmer, unless it's for safety lighting" {
  var phase = phase_of([wiring_of(5000, :low), wiring_of(1000, :high), wiring_of(1000, :safety)])
  level: u8 = each(0, 7)
  phase.hold([255, level, level], 5 * ticks_per_second)
  expect phase.states() == [State.reduced, :off, :preheat]
}

test "a switched circuit that's on stays on when another starts, unless that's more important" {
  on = each(0, 1)
  starting = 1 - on
  priority = each(Priority.normal, :high)
  var wirings = List.filled(2, wiring_of(500, :normal, :switched))
  wirings[starting].priority = priority
  var phase = phase_of(wirings)
  phase.set_level(on, 255)
  phase.hold([], ticks_per_second)

  phase.hold([255, 255], 1)
  winner = if priority is :high { starting } else { on }
  expect phase.circuits[winner].drive == full_drive and phase.circuits[1 - winner].drive == 0
}

test "a relamped switched circuit stays ahead of an equal that's waiting to start" {
  var phase = phase_of([wiring_of(500, :normal, :switched), wiring_of(400, :normal, :switched)])
  phase.hold([0, 255], ticks_per_second)
  phase.hold([255, 255], ticks_per_second)
  phase.fit(1, 2, 25)
  phase.hold([], 1)
  expect phase.states() == [State.reduced, :on]
}

test "a circuit that trips leaves its current to the others in that very tick" {
  overloaded = Wiring { ..wiring_of(2500, each(:safety, :high)), breaker_amps: 5 }
  var phase = phase_of([overloaded, wiring_of(5000, :low)])
  for at in 0..2 { phase.set_level(at, 255) }
  while not phase.circuits[0].breaker.is_tripped { phase.tick() }
  expect phase.circuits[1].current > phase.limit - 1000
}

test "the largest circuit is measured to within 3 W while it's reduced" {
  wiring = Wiring { number: 1, phase: 1, lamps: List.filled(12, 5000), breaker_amps: 1000 }
  var phase = Phase(1, each(104, 120, 200) * microamps_per_amp, [Circuit(wiring, 250)])
  phase.set_level(0, 255)
  for _ in 0..90 * ticks_per_second { phase.tick() }
  expect phase.circuits[0].state is :reduced
  expect phase.circuits[0].monitor.normal_watts is some(watts) and (watts - 60_000).abs() <= 3
  expect phase.circuits[0].monitor.finding() == :normal
}

fn Phase.check_all(edit self) { @check(1, max_circuits) }

fn Phase.outcomes(self) -> List<Outcome?> {
  @circuits.map(circuit => circuit.check.record?.outcome)
}

test "a test that has begun isn't interrupted, and the lowest number in line is next" {
  wirings = List.filled_by(3, at => Wiring { ..wiring_of(500, :normal), number: at + 1 })
  var phase = phase_of(wirings), seen = List<List<State>>()
  phase.check(2, 3)
  for _ in 0..20 * ticks_per_second {
    phase.tick()
    if seen.is_empty() { phase.check_all() }
    seen.push(phase.states())
  }

  seen.dedup()
  expect seen == [
    [State.preheat, :testing, :preheat],
    [State.testing, :preheat, :preheat],
    [State.preheat, :preheat, :testing],
    [State.preheat, :preheat, :preheat],
  ]
}

test "lit circuits don't hold up the line, but one that's behind a test waits for its turn" {
  var phase = phase_of(List.filled(4, wiring_of(500, :normal)))
  phase.hold([255, 30, 0, 255], 5 * ticks_per_second)
  phase.check_all()
  phase.tick()
  expect phase.states() == [State.on, :on, :testing, :on]
  expect phase.outcomes() == [Outcome.measured(:normal), Outcome.unknown(:in_use), none, none]
}

test "a test takes the stage's preheat, but not the safety lighting's" {
  var phase = phase_of([wiring_of(5000, :low), wiring_of(1000, :high), wiring_of(1000, :safety)])
  phase.check_all()
  phase.tick()
  expect phase.states() == [State.testing, :off, :preheat]
  expect phase.circuits[2].drive == 30_000 and phase.current() > phase.limit - 1000
}

test "on a full phase, a dimmer under test has only its preheat, and only if it's for safety" {
  (priority, drive) = each((Priority.safety, 30_000), (Priority.high, 0))
  var phase = phase_of([wiring_of(1000, priority), wiring_of(5000, :low)])
  phase.hold([0, 255], 5 * ticks_per_second)
  phase.check_all()
  phase.tick()
  expect phase.circuits[0].state is :testing and phase.circuits[0].drive == drive
}

test "a switched circuit that's waiting for its test leaves the stage its preheat" {
  var phase =
    phase_of([wiring_of(500, :high, :switched), wiring_of(1000, :low), wiring_of(1000, :low)])
  phase.hold([0, 255, 0], 5 * ticks_per_second)
  phase.check_all()
  phase.tick()
  expect phase.states() == [State.testing, :on, :preheat] and phase.circuits[0].drive == 0
}

test "a switched circuit under test shields no dimmer from a surge, lamps or not" {
  var phase =
    phase_of([wiring_of(100, :low, :switched), wiring_of(1000, :high), wiring_of(3500, :normal)])
  if each(false, true) { phase.blow(0, 1) }
  phase.hold([0, 0, 255], 8 * ticks_per_second)
  phase.check_all()
  phase.hold([], ticks_per_second / 2)
  expect phase.circuits[0].drive == full_drive

  phase.hold([0, 255, 255], 1)
  expect phase.states() == [State.testing, :warming, :reduced]
}

test "a switched circuit that's lit during its test doesn't put out an equal that was on" {
  work = wiring_of(400, :normal, :switched)
  var phase = phase_of([work, work, wiring_of(450, :high, :switched)])
  phase.hold([0, 255, 0], 5 * ticks_per_second)
  phase.check_all()
  phase.hold([], ticks_per_second)
  expect phase.circuits[0].state is :testing and phase.circuits[0].drive == full_drive

  // The third's cold surge leaves room for just one of the others.
  phase.hold([255, 255, 255], 1)
  expect phase.states() == [State.reduced, :on, :on]
}

// The lowest rating of a breaker that carries these currents, one in each tick.
fn least_rating(currents: [Current]) -> Int {
  var trips = 0, holds = 1000
  while holds - trips > 1 {
    var breaker = Breaker((trips + holds) / 2)
    for current in currents { breaker.carry(current) }
    if breaker.is_tripped { trips = breaker.rating } else { holds = breaker.rating }
  }

  holds
}

// These levels are held for a second and a half, until the tick of the blackout.
type Flash { levels: List<u8> = [], blackout: Int = 0 }

// Checks each circuit that's named at its tick. Returns each one's currents, or none if any trips.
fn currents_in_blackout(
  wirings: [Wiring],
  limit: Current,
  flash: Flash,
  checks: [(CircuitNumber, Int)],
  seconds: Int,
) -> List<List<Current>>? {
  var phase = Phase(1, limit, wirings.map(wiring => Circuit(wiring, 250)))
  var currents = wirings.map(_ => List<Current>())
  for tick in 0..seconds * ticks_per_second {
    if tick == flash.blackout - 150 { phase.follow(flash.levels) }
    if tick == flash.blackout { phase.follow(flash.levels.map(_ => u8(0))) }
    for (number, at_tick) in checks {
      if at_tick == tick { phase.check(number, number) }
    }

    phase.tick()
    for at, circuit in phase.circuits {
      if circuit.breaker.is_tripped { return none }
      currents[at].push(circuit.current)
    }
  }

  currents
}

test "at blackout, a check trips no breaker that would otherwise have held" (seed: Int) {
  var rng = random.new(seed), wirings = List<Wiring>(), preheat = 0
  var flash = Flash { blackout: [0, 0, 150, 6000][rng.below(4)] }
  for number in 1..=2 + rng.below(3) {
    watts = [2000, 5000, 25 + rng.below(4976)][rng.below(3)]
    wiring = Wiring {
      number,
      phase: 1,
      lamps: List.filled(1 + rng.below(12), watts),
      breaker_amps: 1000,
      priority: [Priority.high, :normal, :normal, :low][rng.below(4)],
      preheat_percent: rng.below(11),
    }

    preheat += wiring.lamps.sum() * settled_share(wiring.preheat_percent * full_drive / 100) / 250
    flash.levels.push(if rng.below(2) == 0 { 255 } else { 0 })
    wirings.push(wiring)
  }

  // The phase may be too small for all the preheat, and half the breakers only just hold.
  limit = microamps_per_amp + preheat * (70 + rng.below(100)) / 100
  unchecked = currents_in_blackout(wirings, limit, flash, [], 200) else panic("1000 A is plenty")
  var checks = List<(CircuitNumber, Int)>()
  for at, edit wiring in wirings {
    if rng.below(2) == 0 { wiring.breaker_amps = least_rating(unchecked[at]) }
    start = flash.blackout + rng.below([3, 60][rng.below(2)] * ticks_per_second)
    if rng.below(3) > 0 { checks.push((wiring.number, start)) }
  }

  expect currents_in_blackout(wirings, limit, flash, checks, 150) is not none
}

fn preheated(number: CircuitNumber, lamps: [LampWatts], percent: Int, amps: Int = 100) -> Wiring {
  Wiring { number, phase: 1, lamps, preheat_percent: percent, breaker_amps: amps }
}

// Lets the preheat settle, checks one circuit, and waits to see that no breaker trips.
fn outcome_in_blackout(wirings: [Wiring], amps: Int, tested: CircuitNumber) -> Outcome? {
  var phase = Phase(1, amps * microamps_per_amp, wirings.map(wiring => Circuit(wiring, 238)))
  phase.hold([], 150 * ticks_per_second)
  expect not phase.states().has(:tripped)
  phase.check(tested, tested)
  phase.hold([], 150 * ticks_per_second)
  expect not phase.states().has(:tripped)
  phase.outcomes()[tested - 1]
}

test "harmless preheat gives way to a test, and doesn't then crowd out a delicate one" {
  var wirings = List.filled_by(7, at => preheated(at + 1, [5000], 3, amps: 16))
  delicate = each(0, 6)
  wirings[delicate] = preheated(delicate + 1, [2000; 12], 4, amps: 17)
  var phase = Phase(1, 40 * microamps_per_amp, wirings.map(wiring => Circuit(wiring, 238)))
  phase.hold([], 100 * ticks_per_second)
  phase.check(2, 3)
  for _ in 0..60 * ticks_per_second {
    phase.tick()
    expect phase.circuits[delicate].drive == 40_000
  }

  expect phase.outcomes()[1..3].all(outcome => outcome == :measured(:normal))
}

test "preheat gives way to a test unless it settles above its breaker's rating" {
  // It settles at 18.08 A.
  (amps, outcome) = each((19, Outcome.measured(:normal)), (18, Outcome.unknown(:no_room)))
  wirings = [preheated(1, [2000; 12], 4, amps), preheated(2, [5000], 0)]
  expect outcome_in_blackout(wirings, 20, 2) == outcome
}

test "a test waits if its warm lamps would leave more preheat than another's breaker can carry" {
  wirings = [preheated(1, [5000, 5000], 10), preheated(2, [5000], 10), preheated(3, [5000], 10, 2)]
  expect outcome_in_blackout(wirings, 18, 2) == :unknown(:no_room)
}

test "a test waits if delicate preheat has all that it wants only until a cue's lamps have cooled" {
  wirings = [
    preheated(1, [2000; 3], 10),
    preheated(2, [3729; 3], 5, 9),
    preheated(3, [1159; 4], 10, 4),
  ]
  flash = Flash { levels: [255], blackout: 6000 }
  checks = each(List<(CircuitNumber, Int)>(), [(2, 6085), (3, 6168), (1, 6186)])
  expect currents_in_blackout(wirings, 19_367_368, flash, checks, 150) is not none
}
