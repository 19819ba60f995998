import ./units { ticks_per_second }

const plenty = 1_000_000_000

fn first_surge(preheat_percent: Int) -> Int {
  var circuit = Circuit(Wiring { number: 1, phase: 1, lamps: [1000], preheat_percent }, 250)
  for _ in 0..30 * ticks_per_second { circuit.tick(plenty) }
  circuit.set_level(255)
  circuit.tick(plenty)
  circuit.current
}

test "preheat takes over 40% off the surge of a cold lamp" {
  expect first_surge(0) == 40_000_000
  expect first_surge(3) < 24_000_000
}

test "the current that's counted is what the lamps drew, even in the tick that trips the breaker" {
  var circuit = Circuit(Wiring { number: 1, phase: 1, lamps: [5000], breaker_amps: 2 }, 250)
  var lamp = Lamp(5000)
  circuit.set_level(255)
  grant = each(plenty, 30_000_000)
  for _ in 0..ticks_per_second {
    circuit.tick(grant)
    expect circuit.current == lamp.full_current(250) * circuit.drive / full_drive
    lamp.burn(circuit.drive)
    expect circuit.lamps == [lamp]
  }

  expect circuit.state is :tripped
}
