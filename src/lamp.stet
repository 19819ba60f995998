// A tungsten lamp, whose resistance rises as its filament warms.
import ./curve { Drive, full_drive }
import ./rig { LampWatts, Volts }
import ./units { microamps_per_amp, tick_ms }

// A cold filament draws this many times the current of a hot one.
pub const cold_surge = 10

// A filament's temperature runs from 0, which is the room's, to `hot`, where full voltage holds it.
// Resistance and power are on the same scale, so each is `hot` in a lamp that's at full.
const hot = 1_000_000_000

type Warmth = Int where 0 <= it <= hot

pub type Lamp {
  pub readonly watts: LampWatts,
  pub readonly is_blown: Bool = false,
  warmth: Warmth = 0,
}

pub fn Lamp.new(watts: LampWatts) -> Lamp { Lamp { watts } }

pub fn Lamp.blow(edit self) { @is_blown = true }

fn resistance(warmth: Warmth) -> Int { (hot + (cold_surge - 1) * warmth) / cold_surge }

// The power that a filament gains, less what it loses. At full it loses a twentieth by conduction,
// and radiates the rest, which goes by the fourth power of its temperature.
fn net_power(warmth: Warmth, drive: Drive) -> Int {
  // It fades out toward each end of the scale, so one tick can't take a filament past either.
  claim -warmth <= result <= 14 * (hot - warmth)

  gained = drive * drive / full_drive * (hot / full_drive) * hot / resistance(warmth)
  squared = warmth * warmth / hot
  prove gained <= hot + 10 * (hot - warmth)
  prove hot - 2 * (hot - warmth) <= squared <= warmth
  gained - (warmth + 19 * (squared * squared / hot)) / 20
}

// The current of any lamp that has settled at `drive`, in millionths of its rated current.
pub fn settled_share(drive: Drive) -> Int {
  claim drive <= result <= cold_surge * drive
  claim terminates

  var cooler: Warmth = 0, warmer: Warmth = hot
  while warmer - cooler > 1 {
    middle = (cooler + warmer) / 2
    if net_power(middle, drive) > 0 { cooler = middle } else { warmer = middle }
  }

  drive * hot / resistance(warmer)
}

// What a lamp of this wattage draws at full, whether or not this one has blown.
pub fn Lamp.nameplate_current(self, volts: Volts) -> Int { @watts * microamps_per_amp / volts }

pub fn Lamp.rated_current(self, volts: Volts) -> Int {
  if @is_blown { 0 } else { @nameplate_current(volts) }
}

// What the lamp would draw at this moment, if it were given full voltage.
pub fn Lamp.full_current(self, volts: Volts) -> Int {
  claim @rated_current(volts) <= result <= cold_surge * @rated_current(volts)

  // A filament only approaches `hot`. Rounding its resistance up lets it reach its rated current,
  // so that a phase can be loaded exactly to its limit.
  @rated_current(volts) * hot / resistance(@warmth).round_up(hot / 100_000)
}

// Runs the lamp for one tick.
pub fn Lamp.burn(edit self, drive: Drive) {
  inertia_ms = 300 + @watts / 5  // A bigger lamp has a thicker filament.
  @warmth += net_power(@warmth, drive) * tick_ms / inertia_ms
}

pub spec fn Lamp.after_tick(self, drive: Drive) -> Lamp {
  var lamp = self
  lamp.burn(drive)
  lamp
}
