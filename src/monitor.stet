// Finds lost lamps. It's told only what a real rack would know: the voltage that a dimmer puts out,
// the current on its meter, and the total wattage of the lamps that are listed for it.
import ./curve { Drive, full_drive }
import ./lamp { settled_share }
import ./rig { Volts }
import ./units { Load, microamps_per_amp, ticks_per_second }

const meter_step = 1000
const dimmest_measurable = full_drive / 4

// A filament draws the wrong current for its voltage until it has settled. It's taken to have done
// so once both have stayed this close to where they were, for as long as `settling_ticks` says.
const drive_drift = 50
const current_drift = 2 * meter_step

// This is about half of the smallest lamp.
const least_change_watts = 12

pub type Unknown = too_dim | settling

// Each number is the difference from the normal load, in watts.
pub type Finding = unknown(Unknown) | normal | lost(Size) | extra(Size)

data Reading { drive: Drive = 0, current: Load = 0 }

fn Reading.is_near(self, other: Reading) -> Bool {
  (@drive - other.drive).abs() <= drive_drift and (@current - other.current).abs() <= current_drift
}

// A new voltage can leave one filament cooling while another warms, and their total current then
// holds still for a while before they've settled. That lasts longer the dimmer they are.
fn settling_ticks(drive: Drive, is_new_drive: Bool) -> Int {
  if not is_new_drive { return ticks_per_second }
  ticks_per_second * full_drive / max(drive, dimmest_measurable)
}

fn Reading.obstacle(self, ticks_to_settle: Size) -> Unknown? {
  if @drive < dimmest_measurable { return :too_dim }
  if ticks_to_settle > 0 { :settling } else { none }
}

// The rated wattage of the lamps that would settle at this reading.
fn Reading.watts(self, volts: Volts) -> Size {
  require @drive >= dimmest_measurable

  rated_current = @current * full_drive / settled_share(@drive)
  (rated_current * volts + microamps_per_amp / 2) / microamps_per_amp
}

pub type Monitor {
  volts: Volts,
  latest: Reading = Reading {},
  anchor: Reading = Reading {},  // the reading that all the later ones have been near
  ticks_to_settle: Size = ticks_per_second,
  is_new_drive: Bool = true,  // whether the lamps have yet to settle at the latest voltage
  pub readonly normal_watts: Size? = none,
  pub readonly was_told_to_learn: Bool = false,
}
  claim @normal_watts is not none or @latest.obstacle(@ticks_to_settle) is not none

pub fn Monitor.new(volts: Volts) -> Monitor { Monitor { volts } }

pub fn Monitor.drive(self) -> Drive { @latest.drive }

// Says that it reports nothing yet, and will judge its first measurement by the listed lamps.
pub spec fn Monitor.is_fresh(self) -> Bool {
  @normal_watts is none and not @was_told_to_learn and @finding() is :unknown(_)
}

// Says that if the normal load has just been learned, it hides no loss that nobody asked it to.
pub spec fn Monitor.learned_from(self, before: Monitor, listed_watts: Int) -> Bool {
  if before.normal_watts is not none { return true }
  learned = @normal_watts else return true
  if @latest.drive < dimmest_measurable { return false }
  measured = @latest.watts(@volts)
  learned
    == if before.was_told_to_learn or measured > listed_watts - 12 {
      measured
    } else {
      listed_watts
    }
}

// Takes one tick's reading. The first one that can be trusted is learned as the normal load, unless
// it shows that some of the listed lamps have already been lost.
pub fn Monitor.observe(edit self, drive: Drive, current: Load, listed_watts: Size) {
  claim @drive() == drive
  claim @learned_from(old self, listed_watts)

  // A loss is never learned as the new normal, and nothing is learned from a dim circuit.
  claim if old @normal_watts is not none or 4 * drive < full_drive {
    @normal_watts == old @normal_watts
  }

  if drive != @latest.drive { @is_new_drive = true }
  @latest = Reading { drive, current: current - current % meter_step }
  if not @latest.is_near(@anchor) {
    @anchor = @latest
    @ticks_to_settle = settling_ticks(drive, @is_new_drive)
  } else if @ticks_to_settle > 0 {
    @ticks_to_settle -= 1
  }

  if @ticks_to_settle == 0 { @is_new_drive = false }
  if @normal_watts is none and @latest.obstacle(@ticks_to_settle) is none {
    measured = @latest.watts(@volts)
    is_short = listed_watts - measured >= least_change_watts
    @normal_watts = if is_short and not @was_told_to_learn { listed_watts } else { measured }
  }
}

// Forgets the normal load, and accepts whatever is measured next in its place.
pub fn Monitor.relearn(edit self) {
  @normal_watts = none
  @was_told_to_learn = true
  @ticks_to_settle = max(@ticks_to_settle, ticks_per_second)
}

// Forgets the normal load and any `relearn`, and waits as long as a new monitor would.
pub fn Monitor.start_afresh(edit self) { self = Monitor { volts: @volts, latest: @latest } }

pub fn Monitor.finding(self) -> Finding {
  claim (result is :unknown(:too_dim)) == (4 * @drive() < full_drive)
  claim never panics

  // Once it has settled, a load that's 12 W or more from normal is reported, and no other is.
  claim if 4 * @drive() >= full_drive and @ticks_to_settle == 0 {
    @normal_watts is some(learned) and match result {
      :normal => (@latest.watts(@volts) - learned).abs() < 12
      :lost(watts) => watts >= 12 and @latest.watts(@volts) == learned - watts
      :extra(watts) => watts >= 12 and @latest.watts(@volts) == learned + watts
      :unknown(_) => false
    }
  } else {
    result is :unknown(_)
  }

  if @latest.obstacle(@ticks_to_settle) is some(reason) { return :unknown(reason) }
  normal = @normal_watts else panic("a reading that can be trusted has been learned")
  change = @latest.watts(@volts) - normal
  if change.abs() < least_change_watts { return :normal }
  if change < 0 { :lost(-change) } else { :extra(change) }
}
