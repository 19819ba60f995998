import ./lamp { Lamp }
import ./rig { LampList, LampWatts }

// Real lamps on a dimmer that has all the current it wants.
type Bench { lamps: List<Lamp>, monitor: Monitor }

fn Bench.new(lamps: [LampWatts], volts: Volts = 230) -> Bench {
  Bench { lamps: lamps.map(watts => Lamp(watts)), monitor: Monitor(volts) }
}

// Returns each different finding along the way.
fn Bench.hold(edit self, drive: Drive, ticks: Int) -> List<Finding> {
  var findings = List<Finding>()
  for _ in 0..ticks {
    full_current = @lamps.sum(lamp => lamp.full_current(@monitor.volts))
    @monitor.observe(drive, full_current * drive / full_drive, @lamps.sum(lamp => lamp.watts))
    for edit lamp in @lamps { lamp.burn(drive) }
    _ = findings.push_unique(@monitor.finding())
  }

  findings
}

type Measurable = Int where 250_000 <= it <= full_drive

const long_enough = 25 * ticks_per_second

fn is_healthy(findings: [Finding]) -> Bool {
  findings.all(finding => finding is :normal | :unknown(_))
}

test "below a quarter of full voltage, nothing is learned or reported" {
  var bench = Bench([1000, 500])
  expect bench.hold(249_999, long_enough) == [Finding.unknown(:too_dim)]
  expect bench.monitor.normal_watts is none
  expect bench.hold(250_000, 1) == [Finding.normal]
  expect bench.monitor.normal_watts == 1500

  bench.lamps[0].blow()
  expect bench.hold(249_999, long_enough) == [Finding.unknown(:too_dim)]
}

test "a loss stays reported until the lamp is replaced or the load is learned again" {
  var bench = Bench([1000, 500])
  _ = bench.hold(full_drive, long_enough)
  bench.lamps[1].blow()
  expect bench.hold(full_drive, long_enough) == [Finding.unknown(:settling), :lost(500)]

  bench.monitor.relearn()
  expect bench.hold(full_drive, long_enough) == [Finding.unknown(:settling), :normal]

  bench.lamps[1] = Lamp(500)
  _ = bench.hold(full_drive, long_enough)
  expect bench.monitor.finding() == :extra(500)
}

test "a first measurement is taken for a loss only if it's 12 W or more below the listed lamps" {
  (listed, normal) = each((988, 1000), (1011, 1000), (1012, 1012))
  var monitor = Monitor(250)
  for _ in 0..long_enough { monitor.observe(full_drive, 4 * microamps_per_amp, listed) }
  expect monitor.normal_watts == normal
}

test "a slow fade raises no false alarm" {
  var bench = Bench([5000; 12], 250)
  _ = bench.hold(full_drive, long_enough)
  step = each(1, 50, 2000)
  ticks_per_step = each(1, 10)
  for count in 0..300 {
    expect is_healthy(bench.hold(full_drive - step * count, ticks_per_step))
  }
}

test "a lamp that's cooling beside one that's warming raises no false alarm" {
  var bench = Bench([5000, each(1000, 2000, 4000)], 250)
  _ = bench.hold(full_drive, 5 * ticks_per_second)

  // After this blackout, only the big lamp is hotter than a quarter of full voltage will keep it.
  _ = bench.hold(0, 160)
  for _ in 0..40 {
    _ = bench.hold(0, 1)
    var relit = copy bench
    expect relit.hold(251_000, long_enough) == [Finding.unknown(:settling), :normal]
  }
}

test "a load that's learned just after any run of levels is right to within 3 W" (
  lamps: LampList,
  volts: Volts,
  cues: List<(u8, u8)>,
  drive: Measurable,
) {
  var bench = Bench(lamps, volts)
  for (level, ticks) in cues.first_items(6) { _ = bench.hold(full_drive * Int(level) / 255, ticks) }
  bench.monitor.relearn()
  _ = bench.hold(drive, long_enough)
  expect bench.monitor.normal_watts is some(watts) and (watts - lamps.sum()).abs() <= 3
}

test "a big lamp that's replaced at a low level raises no alarm while it warms" {
  var bench = Bench([5000], 250)
  _ = bench.hold(250_000, long_enough)
  bench.lamps[0] = Lamp(5000)
  var relearned = copy bench
  expect bench.hold(250_000, long_enough) == [Finding.unknown(:settling), :normal]

  relearned.monitor.relearn()
  _ = relearned.hold(250_000, long_enough)
  expect relearned.monitor.normal_watts is some(watts) and (watts - 5000).abs() <= 3
}

fn check_loss(
  lost: LampWatts,
  others: [LampWatts],
  volts: Volts,
  learned_at: Drive,
  seen_at: Drive,
) {
  var bench = Bench([lost] + others, volts)
  expect is_healthy(bench.hold(learned_at, long_enough) + bench.hold(seen_at, long_enough))
  expect bench.monitor.finding() == :normal

  bench.lamps[0].blow()
  _ = bench.hold(seen_at, 2 * ticks_per_second)
  expect bench.monitor.finding() is :lost(watts) and (watts - lost).abs() <= 5
}

test "the loss of the smallest lamp is found on the largest circuit" {
  levels = [250_000, full_drive]
  check_loss(25, [5000; 11], each(100, 250), each(levels), each(levels))
}

test "a load that's learned at one level shows its loss at any other, to within 5 W" (
  lost: LampWatts,
  others: LampList,
  volts: Volts,
  learned_at: Measurable,
  seen_at: Measurable,
) {
  check_loss(lost, others, volts, learned_at, seen_at)
}

test "no run of levels makes healthy lamps look wrong" (lamps: LampList, cues: List<(u8, u8)>) {
  var bench = Bench(lamps)
  for (level, tenths) in cues.first_items(6) {
    expect is_healthy(bench.hold(full_drive * Int(level) / 255, Int(tenths) * 5))
  }
}
