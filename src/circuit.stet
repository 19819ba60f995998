// One dimmer, and what hangs on it.
part circuit/demands, circuit/output, circuit/testing, circuit/specs

import ./breaker { Breaker, trip_heat }
import ./check { Check, Obstacle, Turn }
import ./curve { Curve, Drive, TopPercent, full_drive }
import ./delicate { Guard }
import ./demand { Demand, Kind, Priority, Standing }
import ./lamp { Lamp, settled_share }
import ./monitor { Finding, Monitor }
import ./rig { CircuitNumber, LampWatts, PhaseNumber, Volts, Wiring, max_lamps }
import ./units { Current, Load, microamps_per_amp }

pub type State =
  | off
  | preheat
  | on
  | warming  // It's held below its level until its surge has passed.
  | reduced  // Its phase hasn't enough current for it.
  | testing  // The rig check is driving it, or waiting for the current to.
  | tripped

pub type Circuit {
  pub readonly number: CircuitNumber,
  pub readonly phase: PhaseNumber,
  pub readonly curve: Curve,
  pub readonly priority: Priority,
  volts: Volts,
  preheat: Drive,
  lamps: List<Lamp>,
  pub readonly breaker: Breaker,
  pub readonly monitor: Monitor,
  pub readonly check: Check,
  guard: Guard,

  pub readonly level: u8 = 0,  // what the desk last asked for
  next_top: TopPercent,        // the top that the next tick will go by

  // Whether a blown lamp has been replaced by one of its own wattage since the latest tick.
  has_replacement: Bool = false,

  // A dimmer's place is what it drew when it was last on, which it keeps ahead of new surges. It
  // has none once it's unlit or trips.
  place: Current? = none,

  // These describe the latest tick.
  pub readonly top: TopPercent,
  pub readonly state: State = :off,
  pub readonly drive: Drive = 0,
  pub readonly current: Current = 0,
}
  claim @lamps.size <= max_lamps and @preheat <= full_drive / 10

  // A switched circuit gets full power or none.
  claim if @curve is :switched { @preheat == 0 and (@drive == 0 or @drive == full_drive) }
  claim @curve.allows_top(@next_top)

  // No circuit ever puts out more than its top. Only `set_top` changes that, from the next tick.
  claim 100 * @drive <= @top * full_drive
  claim every method except [set_top] { @next_top == old @next_top }
  claim every method except [tick] { @top == old @top }

  // A tripped circuit is off, and only a reset brings it back, once its breaker has cooled.
  claim if @breaker.is_tripped { @drive == 0 and @current == 0 }
  claim every method except [reset] {
    if old @breaker.is_tripped { @breaker.is_tripped }
  }
  claim every method {
    if old @breaker.is_tripped and 2 * old @breaker.heat > trip_heat { @breaker.is_tripped }
  }

  // A circuit stays wired as it was, and only the desk moves its level.
  claim every method { @is_wired_like(old self) }
  claim every method except [set_level] { @level == old @level }
  claim every method except [fit] { @listed_lamps() == (old self).listed_lamps() }

  // Only a tick, which its phase has granted current for, changes what a circuit puts out.
  claim every method except [tick] { @drive == old @drive and @current == old @current }

  // Only a tick gives a circuit its place ahead of surges, or takes that away.
  claim if @state is :on { @place == @current }
  claim every method except [tick] { @place == old @place }

  // The monitor's findings are about the voltage that the dimmer is really putting out.
  claim @monitor.drive() == @drive

  // What has been learned lasts just as long as the listed lamps do.
  claim every method except [relearn] {
    if @listed_lamps() == (old self).listed_lamps() {
      @monitor.was_told_to_learn == old @monitor.was_told_to_learn
        and (old @monitor.normal_watts is none
          or @monitor.normal_watts == old @monitor.normal_watts)
    }
  }
  claim every method {
    @listed_lamps() == (old self).listed_lamps() or @monitor.is_fresh()
  }

  // A test doesn't take the breaker past 90, even once that has felt the latest current.
  claim if @state is :testing {
    not @breaker.after_tick(@current).is_tripped
      and 100 * @breaker.after_tick(@current).heat <= 90 * trip_heat
  }

  // Only a tick finds a result, and only a new lamp or relearning forgets one.
  claim every method except [tick, fit, relearn] { @check.record == old @check.record }
  claim every method except [tick] { @check.record == old @check.record or @check.record is none }

pub data NoSuchSocket {}

pub data NotDimmable {}

pub fn Circuit.new(wiring: Wiring, volts: Volts) -> Circuit {
  claim result.is_wired_as(wiring, volts)
  claim result.listed_lamps() == wiring.lamps and not result.monitor.was_told_to_learn

  Circuit {
    number: wiring.number,
    phase: wiring.phase,
    curve: wiring.curve,
    priority: wiring.priority,
    volts,
    preheat: if wiring.curve is :switched { 0 } else { wiring.preheat_percent * full_drive / 100 },
    lamps: wiring.lamps.map(watts => Lamp(watts)),
    breaker: Breaker(wiring.breaker_amps),
    monitor: Monitor(volts),
    check: Check(),
    guard: Guard(),
    next_top: wiring.top_percent,
    top: wiring.top_percent,
  }
}

// Runs the circuit for one tick, in which it may draw up to `grant`. `is_disturbed` says that a
// test has changed how its phase is shared, which matters to delicate preheat.
pub fn Circuit.tick(edit self, grant: Current, turn: Turn = :wait, is_disturbed: Bool = false) {
  proved require if turn is :test { @can_test_with(grant) }
  claim @accounts_for_tick(old self)
  claim @used_grant(old self, (old self).demand(), grant)
  claim @has_true_state()
  claim @top == old @next_top

  // It keeps its place from when it's on until it's unlit or trips.
  claim @place_current()
    == if @breaker.is_tripped or not @is_in_show() {
      0
    } else if @is_held_back() {
      (old self).place_current()
    } else {
      @current + 1
    }

  claim @monitor.learned_from(old @monitor, (old @lamps).sum(lamp => lamp.watts))
  claim @current <= grant
  claim (@state is :testing) == (turn is :test)
  claim turn is :test or @drive == (old self).drive_for_desk(grant)
  claim turn is :test or @drive <= max(@curve.drive(@level, @next_top), @preheat)
  claim if grant >= (old self).demand().wanted and not @breaker.is_tripped {
    @drive >= max(@curve.drive(@level, @next_top), @preheat)
  }

  claim @has_true_result(old self)
  claim if @has_new_result() { turn is not :wait }
  claim if turn is :stop(_) { @has_new_result() }

  output = @next_output(grant, turn)
  @guard.tick(is_disturbed, has_all_preheat: not @is_lit() and grant >= @wanted_current())

  // The breaker answers to the last tick's current, so whatever the lamps get is counted as drawn.
  @breaker.carry(@current)
  (@top, @state, @drive, @current) = (@next_top, output.state, output.drive, output.current)
  @place = output.next_place(@place)
  for edit lamp in @lamps { lamp.burn(@drive) }
  @monitor.observe(@drive, @current, @lamps.sum(lamp => lamp.watts))

  @check.age()
  if turn is not :wait { @check.take_turn(turn, @finding_for_check()) }
  @has_replacement = false
}

pub fn Circuit.set_level(edit self, level: u8) { @level = level }

pub fn Circuit.set_top(edit self, top: TopPercent) {
  claim fails == (@curve is :switched and top < 100)
  claim @next_top == if fails { old @next_top } else { top }

  if not @curve.allows_top(top) { fail NotDimmable {} }
  @next_top = top
}

pub fn Circuit.reset(edit self) { @breaker.reset() }

pub fn Circuit.relearn(edit self) {
  @monitor.relearn()
  @check.forget()
}

pub fn Circuit.join_line(edit self) { @check.join_line() }

pub fn Circuit.cancel_check(edit self) { @check.cancel() }

// Sockets are numbered from 1, in the order of the rig file.
pub fn Circuit.blow(edit self, socket: Int) {
  if not (1 <= socket <= @lamps.size) { fail NoSuchSocket {} }
  @lamps[socket - 1].blow()
}

// What `fit` would do to a socket.
type Fitting =
  | same_lamp    // A working lamp of that wattage is there already.
  | replacement  // A blown one of that wattage is.
  | new_wattage  // The listed lamps change.

fn Circuit.fitting(self, socket: Size, watts: LampWatts) -> Fitting {
  lamp = @lamps.get(socket - 1) else return :new_wattage
  if lamp.watts != watts { return :new_wattage }
  if lamp.is_blown { :replacement } else { :same_lamp }
}

// Puts a cold lamp in a socket, which may be the one after the last, and forgets the check's
// result. A new wattage or socket also forgets the normal load and any `relearn`. A working lamp
// of that wattage is left where it is, so it's safe for a desk to ask twice.
pub fn Circuit.fit(edit self, socket: Int, watts: LampWatts) {
  if not (1 <= socket <= min(@lamps.size + 1, max_lamps)) { fail NoSuchSocket {} }
  @check.forget()
  match @fitting(socket, watts) {
    :same_lamp => return
    :replacement => @has_replacement = true
    :new_wattage => @monitor.start_afresh()
  }

  if socket > @lamps.size { @lamps.push(Lamp(watts)) } else { @lamps[socket - 1] = Lamp(watts) }
}

// The wattage in each socket, whether or not that lamp has blown.
pub fn Circuit.listed_lamps(self) -> List<LampWatts> { @lamps.map(lamp => lamp.watts) }

pub fn Circuit.nameplate_current(self) -> Load {
  @lamps.sum(lamp => lamp.nameplate_current(@volts))
}

// What has to be kept for this circuit, once it's warm, whatever the stage is doing.
pub fn Circuit.safety_current(self) -> Load {
  if @priority is :safety { @nameplate_current() } else { 0 }
}
