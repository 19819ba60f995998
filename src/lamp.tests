import ./units { ticks_per_second }

fn Lamp.burn_for(edit self, ticks: Int, drive: Drive) {
  for _ in 0..ticks { @burn(drive) }
}

test "a cold lamp draws ten times its rated current, and less with each tick until it's hot" {
  var lamp = Lamp(1000)
  expect lamp.full_current(250) == 40_000_000
  for _ in 0..ticks_per_second {
    before = lamp.full_current(250)
    lamp.burn(full_drive)
    expect lamp.full_current(250) < before
  }

  expect lamp.full_current(250) / 10_000 == 400
}

test "a big lamp warms more slowly than a small one" {
  var big = Lamp(5000), small = Lamp(100)
  big.burn_for(10, full_drive)
  small.burn_for(10, full_drive)
  expect big.warmth < small.warmth
}

test "a lamp that's turned off goes cold again" {
  var lamp = Lamp(1000)
  lamp.burn_for(ticks_per_second, full_drive)
  lamp.burn_for(90 * ticks_per_second, 0)
  expect lamp.full_current(250) > 39_900_000
}

// Lamp makers give this rule of thumb for tungsten.
test "a dimmed lamp's current goes by about the 0.55th power of its voltage" {
  percent = each(10, 25, 50, 75)
  var lamp = Lamp(1000)
  lamp.burn_for(20 * ticks_per_second, percent * 10_000)
  voltage = F64(percent) / 100.0
  share = F64(lamp.full_current(250)) * voltage / 4_000_000.0
  expect (share - voltage.pow(0.55)).abs() < 0.04
}

test "a filament never overshoots" (watts: LampWatts, warmth: Warmth, drive: Drive) {
  var lamp = Lamp { watts, warmth }
  lamp.burn(drive)
}

test "a lamp settles where settled_share says, from cold or from hot" {
  drive = each(30_000, 250_000, 600_000, full_drive)
  var lamp = Lamp { watts: each(25, 5000), warmth: each(0, hot) }
  lamp.burn_for(200 * ticks_per_second, drive)
  share = lamp.full_current(250) * drive / lamp.rated_current(250)
  expect (share - settled_share(drive)).abs() <= 20
}
