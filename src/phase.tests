import ./curve { Curve, full_drive }
import ./rig { Wiring }
import ./sharing { Priority }
import ./units { microamps_per_amp, ticks_per_second }

fn wired(watts: LampWatts, priority: Priority, curve: Curve = :linear) -> Wiring {
  Wiring { number: 1, phase: 1, lamps: [watts], breaker_amps: 100, priority, curve }
}

// Its 20 A are enough for 5,000 W.
fn phase_of(wirings: [Wiring]) -> Phase {
  Phase(1, 20 * microamps_per_amp, wirings.map(wiring => Circuit(wiring, 250)))
}

test "a circuit that trips leaves its current to the others in that very tick" {
  overloaded = Wiring { ..wired(2500, each(:safety, :high)), breaker_amps: 5 }
  var phase = phase_of([overloaded, wired(5000, :low)])
  for at in 0..2 { phase.set_level(at, 255) }
  while not phase.circuits[0].breaker.is_tripped { phase.tick() }
  expect phase.circuits[1].current > phase.limit - 1000
}

test "the largest circuit is measured to within 3 W while it's reduced" {
  wiring = Wiring { number: 1, phase: 1, lamps: List.filled(12, 5000), breaker_amps: 1000 }
  var phase = Phase(1, each(104, 120, 200) * microamps_per_amp, [Circuit(wiring, 250)])
  phase.set_level(0, 255)
  for _ in 0..90 * ticks_per_second { phase.tick() }
  expect phase.circuits[0].state is :reduced
  expect phase.circuits[0].monitor.normal_watts is some(watts) and (watts - 60_000).abs() <= 3
}
