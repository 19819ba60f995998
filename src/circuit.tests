import ./check { Outcome }
import ./rig { LampList, PreheatPercent }
import ./units { ticks_per_second }

const plenty = 1_000_000_000

fn first_surge(preheat_percent: Int) -> Int {
  var circuit = Circuit(Wiring { number: 1, phase: 1, lamps: [1000], preheat_percent }, 250)
  for _ in 0..30 * ticks_per_second { circuit.tick(plenty) }
  circuit.set_level(255)
  circuit.tick(plenty)
  circuit.current
}

test "preheat takes over 40% off the surge of a cold lamp" {
  expect first_surge(0) == 40_000_000
  expect first_surge(3) < 24_000_000
}

test "the current that's counted is what the lamps drew, even in the tick that trips the breaker" {
  var circuit = Circuit(Wiring { number: 1, phase: 1, lamps: [5000], breaker_amps: 2 }, 250)
  var lamp = Lamp(5000)
  circuit.set_level(255)
  grant = each(plenty, 30_000_000)
  for _ in 0..ticks_per_second {
    circuit.tick(grant)
    expect circuit.current == lamp.full_current(250) * circuit.drive / full_drive
    lamp.burn(circuit.drive)
    expect circuit.lamps == [lamp]
  }

  expect circuit.state is :tripped
}

fn circuit_of(lamps: [LampWatts], curve: Curve = :linear, breaker_amps: Int = 100) -> Circuit {
  Circuit(Wiring { number: 1, phase: 1, lamps, curve, breaker_amps }, 250)
}

// Runs one tick of the circuit's turn.
fn Circuit.tick_in_turn(edit self, room: Current) {
  grant = @test_grant(room)
  turn = @turn_with(grant)
  @tick(if turn is :test { grant } else { room }, turn)
}

// Runs a test to its end, and returns each different drive that it gave.
fn Circuit.run_test(edit self, room: Current = plenty) -> List<Drive> {
  var drives = List<Drive>()
  @join_line()
  while @check.is_due() {
    @tick_in_turn(room)
    if @state is :testing { _ = drives.push_unique(@drive) }
  }

  drives
}

fn Circuit.outcome(self) -> Outcome? { @check.record?.outcome }

test "a test drives any dimmer at half, and a switched circuit at full, until it's measured" {
  curve = each(Curve.all)
  var circuit = circuit_of([1000, 500], curve)
  circuit.blow(2)
  expect circuit.run_test() == [if curve is :switched { 1_000_000 } else { 500_000 }]
  expect circuit.outcome() is some(:measured(:lost(watts))) and (watts - 500).abs() <= 5
  expect circuit.monitor.normal_watts == 1500
}

test "a dimmer with too little current is measured on what there is" {
  var circuit = circuit_of([1000])
  expect circuit.run_test(2_200_000).all(drive => drive < 400_000)
  expect circuit.outcome() == :measured(:normal)
}

test "a test gives up after 20 seconds, however often it's asked for" {
  var circuit = circuit_of([1000], each(:linear, :switched))
  for _ in 0..20 * ticks_per_second {
    circuit.join_line()
    circuit.tick_in_turn(1_000_000)
    expect circuit.state is :testing and circuit.outcome() is none
    if circuit.curve is :switched { expect circuit.drive == 0 }
  }

  circuit.tick_in_turn(1_000_000)
  expect circuit.state is not :testing and circuit.outcome() == :unknown(:no_room)
}

test "a test stops just before it would take the breaker past 90" {
  var circuit = circuit_of([1000], breaker_amps: 1)
  _ = circuit.run_test(4_500_000)
  expect circuit.outcome() == :unknown(:hot)
  expect trip_heat * 89 / 100 < circuit.breaker.heat <= trip_heat * 90 / 100
}

// Returns the breaker's highest heat in a minute that the circuit spends dark.
fn peak_heat(wiring: Wiring, checked_at_tick: Int?) -> Int {
  var circuit = Circuit(wiring, 230), peak = 0
  for tick in 0..60 * ticks_per_second {
    if checked_at_tick == tick { circuit.join_line() }
    if circuit.check.is_due() { circuit.tick_in_turn(plenty) } else { circuit.tick(plenty) }
    peak = max(peak, circuit.breaker.heat)
  }

  peak
}

test "a test doesn't leave a breaker so hot that the preheat then trips it" {
  wiring = Wiring { number: 1, phase: 1, lamps: [5000; 12], breaker_amps: 65, preheat_percent: 10 }
  expect peak_heat(wiring, none) < trip_heat
  expect peak_heat(wiring, each(0, 100)) < trip_heat
}

test "no test trips a breaker that only just carries its preheat" (
  lamps: LampList,
  preheat_percent: PreheatPercent,
  checked_at_tick: u8,
) {
  // Begin at about the current that the preheat settles at, and find a rating that will do.
  settled = lamps.sum() * settled_share(preheat_percent * full_drive / 100) / (230 * full_drive)
  var wiring = Wiring {
    number: 1,
    phase: 1,
    lamps,
    preheat_percent,
    breaker_amps: 1 + settled * 9 / 10,
  }

  while peak_heat(wiring, none) >= trip_heat { wiring.breaker_amps += 1 }
  expect peak_heat(wiring, Int(checked_at_tick)) < trip_heat
}

test "however preheat is interrupted, it heats a breaker at most 27% more than once it's settled" (
  watts: LampWatts,
  preheat_percent: PreheatPercent,
  breaks: List<(u8, u8)>,
) {
  lamps = List.filled(max_lamps, LampWatts(each(watts, 5000)))
  var circuit =
    Circuit(Wiring { number: 1, phase: 1, lamps, preheat_percent, breaker_amps: 200 }, 100)

  // Its share of the preheat changes, for up to 25 seconds at a time, and then it has all of it.
  var peak = 0
  for (share, tenths) in breaks.first_items(6) + [(u8(255), u8(255)), (u8(255), u8(255))] {
    for _ in 0..10 * Int(tenths) {
      circuit.tick(circuit.demand().wanted * Int(share) / 255)
      peak = max(peak, circuit.breaker.heat)
    }
  }

  // Its step is 0.2 A.
  settled = circuit.breaker.final_heat(circuit.next_settled_current() + 200_000)
  expect 100 * peak <= 127 * settled
}

test "a lit circuit that has tripped is said to have tripped" {
  var circuit = circuit_of([5000], breaker_amps: 2)
  circuit.set_level(255)
  while not circuit.breaker.is_tripped { circuit.tick(plenty) }
  expect circuit.run_test() == [] and circuit.outcome() == :unknown(:tripped)
}

test "a lit circuit isn't passed on a reading from before its turn" {
  var circuit = circuit_of([1000, 500])
  circuit.set_level(255)
  for _ in 0..5 * ticks_per_second { circuit.tick(plenty) }
  expect circuit.run_test() == [] and circuit.outcome() == :measured(:normal)

  circuit.blow(2)
  expect circuit.run_test() == [] and circuit.outcome() == :unknown(:in_use)
}

test "a cold lamp whose surge matches the one that it replaced isn't passed as that one" {
  var circuit = circuit_of([1000])
  circuit.set_level(255)
  for _ in 0..5 * ticks_per_second { circuit.tick(plenty) }
  circuit.fit(1, 100)
  expect circuit.run_test() == [] and circuit.outcome() == :unknown(:in_use)
}

test "a circuit isn't passed when a replacement's surge makes up for a lamp that has just blown" {
  var circuit = circuit_of([900, 100])
  circuit.set_level(255)
  for _ in 0..5 * ticks_per_second { circuit.tick(plenty) }
  for socket in 1..=2 { circuit.blow(socket) }
  circuit.fit(2, 100)
  expect circuit.run_test() == [] and circuit.outcome() == :unknown(:in_use)
}
