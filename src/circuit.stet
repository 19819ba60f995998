// One dimmer, and what hangs on it.
import ./breaker { Breaker, trip_heat }
import ./check { Check, Obstacle, Turn }
import ./curve { Curve, Drive, TopPercent, full_drive }
import ./delicate { Guard }
import ./demand { Demand, Kind, Priority, Standing }
import ./lamp { Lamp, settled_share }
import ./monitor { Monitor }
import ./rig { CircuitNumber, LampWatts, PhaseNumber, Volts, Wiring, max_lamps }
import ./units { Current, Load, microamps_per_amp }

// A test never takes a breaker past this.
const max_test_heat = trip_heat * 9 / 10

pub type State =
  | off
  | preheat
  | on
  | warming  // It's held below its level until its surge has passed.
  | reduced  // Its phase hasn't enough current for it.
  | testing  // The rig check is driving it, or waiting for the current to.
  | tripped

pub type Circuit {
  pub readonly number: CircuitNumber,
  pub readonly phase: PhaseNumber,
  pub readonly curve: Curve,
  pub readonly priority: Priority,
  volts: Volts,
  preheat: Drive,
  lamps: List<Lamp>,
  pub readonly breaker: Breaker,
  pub readonly monitor: Monitor,
  pub readonly check: Check,
  guard: Guard,

  pub readonly level: u8 = 0,  // what the desk last asked for
  next_top: TopPercent,        // the top that the next tick will go by
  has_new_lamp: Bool = false,  // whether one has been fitted since the latest tick

  // A dimmer's place is what it drew when it was last on, which it keeps ahead of new surges. It
  // has none once it's unlit or trips.
  place: Current? = none,

  // These describe the latest tick.
  pub readonly top: TopPercent,
  pub readonly state: State = :off,
  pub readonly drive: Drive = 0,
  pub readonly current: Current = 0,
}
  claim @lamps.size <= max_lamps and @preheat <= full_drive / 10

  // A switched circuit gets full power or none.
  claim if @curve is :switched { @preheat == 0 and (@drive == 0 or @drive == full_drive) }
  claim @curve.allows_top(@next_top)

  // No circuit ever puts out more than its top. Only `set_top` changes that, from the next tick.
  claim 100 * @drive <= @top * full_drive
  claim every method except [set_top] { @next_top == old @next_top }
  claim every method except [tick] { @top == old @top }

  // A tripped circuit is off, and only a reset brings it back, once its breaker has cooled.
  claim if @breaker.is_tripped { @drive == 0 and @current == 0 }
  claim every method except [reset] {
    if old @breaker.is_tripped { @breaker.is_tripped }
  }
  claim every method {
    if old @breaker.is_tripped and 2 * old @breaker.heat > trip_heat { @breaker.is_tripped }
  }

  // A circuit stays wired as it was, and only the desk moves its level.
  claim every method { @is_wired_like(old self) }
  claim every method except [set_level] { @level == old @level }
  claim every method except [fit] { @listed_lamps() == (old self).listed_lamps() }

  // Only a tick, which its phase has granted current for, changes what a circuit puts out.
  claim every method except [tick] { @drive == old @drive and @current == old @current }

  // Only a tick gives a circuit its place ahead of surges, or takes that away.
  claim if @state is :on { @place == @current }
  claim every method except [tick] { @place == old @place }

  // The monitor's findings are about the voltage that the dimmer is really putting out.
  claim @monitor.drive() == @drive

  // What has been learned lasts just as long as the listed lamps do.
  claim every method except [relearn] {
    if @listed_lamps() == (old self).listed_lamps() {
      @monitor.was_told_to_learn == old @monitor.was_told_to_learn
        and (old @monitor.normal_watts is none
          or @monitor.normal_watts == old @monitor.normal_watts)
    }
  }
  claim every method {
    @listed_lamps() == (old self).listed_lamps() or @monitor.is_fresh()
  }

  // A test doesn't take the breaker past 90, even once that has felt the latest current.
  claim if @state is :testing {
    not @breaker.after_tick(@current).is_tripped
      and 100 * @breaker.after_tick(@current).heat <= 90 * trip_heat
  }

  // Only a tick finds a result, and only a new lamp or relearning forgets one.
  claim every method except [tick, fit, relearn] { @check.record == old @check.record }
  claim every method except [tick] { @check.record == old @check.record or @check.record is none }

pub data NoSuchSocket {}

pub data NotDimmable {}

pub spec fn Circuit.is_wired_as(self, wiring: Wiring, volts: Volts) -> Bool {
  @number == wiring.number
    and @phase == wiring.phase
    and @curve == wiring.curve
    and @priority == wiring.priority
    and @breaker.rating == wiring.breaker_amps
    and @volts == volts
    and (@top, @next_top) == (wiring.top_percent, wiring.top_percent)
}

pub spec fn Circuit.is_wired_like(self, other: Circuit) -> Bool {
  (@number, @phase, @curve, @priority) == (other.number, other.phase, other.curve, other.priority)
    and (@breaker.rating, @volts, @preheat) == (other.breaker.rating, other.volts, other.preheat)
}

pub fn Circuit.new(wiring: Wiring, volts: Volts) -> Circuit {
  claim result.is_wired_as(wiring, volts)
  claim result.listed_lamps() == wiring.lamps and not result.monitor.was_told_to_learn

  Circuit {
    number: wiring.number,
    phase: wiring.phase,
    curve: wiring.curve,
    priority: wiring.priority,
    volts,
    preheat: if wiring.curve is :switched { 0 } else { wiring.preheat_percent * full_drive / 100 },
    lamps: wiring.lamps.map(watts => Lamp(watts)),
    breaker: Breaker(wiring.breaker_amps),
    monitor: Monitor(volts),
    check: Check(),
    guard: Guard(),
    next_top: wiring.top_percent,
    top: wiring.top_percent,
  }
}

pub fn Circuit.set_level(edit self, level: u8) { @level = level }

pub fn Circuit.set_top(edit self, top: TopPercent) {
  claim fails == (@curve is :switched and top < 100)
  claim @next_top == if fails { old @next_top } else { top }

  if not @curve.allows_top(top) { fail NotDimmable {} }
  @next_top = top
}

pub fn Circuit.reset(edit self) { @breaker.reset() }

pub fn Circuit.relearn(edit self) {
  @monitor.relearn()
  @check.forget()
}

pub fn Circuit.join_line(edit self) { @check.join_line() }

pub fn Circuit.cancel_check(edit self) { @check.cancel() }

// Sockets are numbered from 1, in the order of the rig file.
pub fn Circuit.blow(edit self, socket: Int) {
  if not (1 <= socket <= @lamps.size) { fail NoSuchSocket {} }
  @lamps[socket - 1].blow()
}

// Puts a cold lamp in a socket, which may be the one after the last. A working lamp of that wattage
// is left where it is, so it's safe for a desk to ask twice.
pub fn Circuit.fit(edit self, socket: Int, watts: LampWatts) {
  if not (1 <= socket <= min(@lamps.size + 1, max_lamps)) { fail NoSuchSocket {} }
  @check.forget()
  if @lamps.get(socket - 1) is some(lamp) and lamp.watts == watts {
    if not lamp.is_blown { return }
  } else {
    @monitor.start_afresh()
  }

  if socket > @lamps.size { @lamps.push(Lamp(watts)) } else { @lamps[socket - 1] = Lamp(watts) }
  @has_new_lamp = true
}

// The wattage in each socket, whether or not that lamp has blown.
pub fn Circuit.listed_lamps(self) -> List<LampWatts> { @lamps.map(lamp => lamp.watts) }

fn Circuit.is_lit(self) -> Bool { @curve.drive(@level, @next_top) > @preheat }

// A circuit whose breaker is about to trip wants nothing, so that no other is reduced for it.
fn Circuit.wanted_drive(self) -> Drive {
  if @breaker.after_tick(@current).is_tripped {
    0
  } else {
    max(@curve.drive(@level, @next_top), @preheat)
  }
}

fn Circuit.test_drive(self) -> Drive {
  if @curve is :switched { full_drive } else { full_drive / 2 }
}

fn Circuit.full_current(self) -> Load { @lamps.sum(lamp => lamp.full_current(@volts)) }

fn Circuit.rated_current(self) -> Load { @lamps.sum(lamp => lamp.rated_current(@volts)) }

pub fn Circuit.nameplate_current(self) -> Load {
  @lamps.sum(lamp => lamp.nameplate_current(@volts))
}

// What has to be kept for this circuit, once it's warm, whatever the stage is doing.
pub fn Circuit.safety_current(self) -> Load {
  if @priority is :safety { @nameplate_current() } else { 0 }
}

fn Circuit.current_for(self, drive: Drive) -> Load {
  (@full_current() * drive).ceil_div(full_drive)
}

// What the lamps would draw at the voltage that's wanted, as hot or as cold as they are now.
fn Circuit.wanted_current(self) -> Load { @current_for(@wanted_drive()) }

// What they would draw at that voltage once they had settled. Cooler lamps draw more than this, and
// hotter ones less.
fn Circuit.next_settled_current(self) -> Load {
  @rated_current() * settled_share(@wanted_drive()) / full_drive
}

// What's wanted, without any surge. It's the settled current, unless the lamps are too hot to draw
// that much.
fn Circuit.steady_current(self) -> Load { min(@wanted_current(), @next_settled_current()) }

// A test doesn't put a circuit ahead of the ones that the desk lit first.
fn Circuit.standing(self) -> Standing {
  if @drive == 0 or @state is :testing { return :off }
  if @full_current() > @current { :relamped } else { :on }
}

fn Circuit.kind(self) -> Kind {
  if @wanted_drive() <= @preheat { return :preheat }
  if @curve is :switched { :switched(@standing()) } else { :dimmed }
}

// What the desk asks of the circuit, whether or not it's under test.
pub fn Circuit.demand(self) -> Demand {
  claim result.priority == @priority
  claim result.is_delicate == @has_delicate_preheat()

  kind = @kind()
  wanted = @wanted_current()
  settled = @next_settled_current()

  // A current is rounded down as it's drawn, and up as it's asked for, hence the extra microamp.
  place = if @place is some(current) { min(wanted, current + 1) } else { 0 }
  drawn = min(place, @current + 1)
  Demand {
    priority: @priority,
    kind,
    wanted,
    steady: min(wanted, settled),
    place,
    drawn,
    settled,
    is_delicate: delicate.is_delicate(kind, settled, @breaker.rating),
    is_guard_up: @guard.is_up,
  }
}

// The highest drive, up to the one that's wanted, that draws no more than `grant`.
fn Circuit.drive_within(self, wanted: Drive, grant: Current) -> Drive {
  if grant >= @current_for(wanted) { return wanted }
  if @curve is :switched { 0 } else { grant * full_drive / @full_current() }
}

fn Circuit.state_within(self, grant: Current) -> State {
  if not @is_lit() {
    return if @drive_within(@wanted_drive(), grant) > 0 { :preheat } else { :off }
  }

  if grant >= @wanted_current() { return :on }
  if grant >= @steady_current() { :warming } else { :reduced }
}

// How much of `room` a test of this circuit would take.
pub fn Circuit.test_grant(self, room: Current) -> Current {
  claim result <= room and result <= @current_for(@test_drive())
  claim if @demand().kind is :preheat { result >= min(@demand().wanted, room) }

  wanted = @current_for(@test_drive())
  if wanted <= room { return wanted }
  if @curve is :switched { 0 } else { room }
}

// Says whether one more tick of a test at this drive would take the breaker too far. The preheat
// that follows counts too, since it can go on heating the breaker while the lamps are cool.
fn Circuit.would_overheat(self, drive: Drive, current: Current) -> Bool {
  claim result or @breaker.after_tick(@current).after_tick(current).heat <= max_test_heat

  // The breaker is a tick behind, so it has yet to feel the latest current.
  var breaker = @breaker.after_tick(@current).after_tick(current), lamps = copy @lamps
  for edit lamp in lamps { lamp.burn(drive) }
  while breaker.heat <= max_test_heat {
    preheat = lamps.sum(lamp => lamp.full_current(@volts)) * @preheat / full_drive
    if breaker.final_heat(preheat) <= max_test_heat { return false }
    breaker.carry(preheat)
    for edit lamp in lamps { lamp.burn(@preheat) }
  }

  true
}

// Says why a test can't drive the circuit with any current at all, if it can't.
pub fn Circuit.obstacle(self) -> Obstacle? {
  if @breaker.after_tick(@current).is_tripped { return :tripped }
  if @is_lit() { :in_use } else { none }
}

// Says whether a test can go on for another tick with this grant, or else why not.
pub fn Circuit.turn_with(self, grant: Current) -> Turn {
  claim result is not :wait
  claim if result is :test { @demand().kind is :preheat }

  if @obstacle() is some(obstacle) { return :stop(obstacle) }

  drive = @drive_within(@test_drive(), grant)
  if @would_overheat(drive, @full_current() * drive / full_drive) { return :stop(:hot) }
  if @check.is_out_of_time() { :stop(:no_room) } else { :test }
}

// What the latest tick should have put out, if there was current enough.
pub spec fn Circuit.due_drive(self) -> Drive {
  if @breaker.is_tripped { 0 } else { max(@curve.drive(@level, @next_top), @preheat) }
}

pub spec fn Circuit.is_held_back(self) -> Bool { @drive < @due_drive() }

pub spec fn Circuit.is_in_show(self) -> Bool { @curve.drive(@level, @next_top) > @preheat }

pub spec fn Circuit.is_lit_dimmer(self) -> Bool {
  @curve is not :switched and @due_drive() > @preheat
}

pub spec fn Circuit.current_at_full(self) -> Int { @lamps.sum(lamp => lamp.full_current(@volts)) }

// Says that the circuit has power for the desk, and not for a test.
pub spec fn Circuit.has_power(self) -> Bool { @drive > 0 and @state is not :testing }

// Says that a switched circuit has power, and would draw no more in the next tick than in the
// latest.
pub spec fn Circuit.is_on_without_surge(self) -> Bool {
  @has_power() and @current_at_full() <= @current
}

// The current of its place, rounded up, or 0 if it has none.
pub spec fn Circuit.place_current(self) -> Int {
  if @place is some(current) { current + 1 } else { 0 }
}

// What the lamps would draw once they had settled at the voltage that was due in the latest tick.
// Before that tick, the code knew it as `next_settled_current`.
pub spec fn Circuit.settled_current(self) -> Int {
  @lamps.sum(lamp => lamp.rated_current(@volts)) * settled_share(@due_drive()) / full_drive
}

// Says that it's unlit, and that its preheat would settle above its breaker's rating.
pub spec fn Circuit.has_delicate_preheat(self) -> Bool {
  not @is_in_show()
    and not @breaker.after_tick(@current).is_tripped
    and @lamps.sum(lamp => lamp.rated_current(@volts)) * settled_share(@preheat) / full_drive
      > @breaker.rating * 1_000_000
}

// A dimmer's voltage moves in steps, so it may draw this much less than it's allowed. That's a
// millionth of its current at full, and a microamp.
pub spec fn Circuit.rounding(self) -> Int { @current_at_full() / full_drive + 1 }

// Says that the state which a poll reports agrees with the output.
pub spec fn Circuit.has_true_state(self) -> Bool {
  if @breaker.is_tripped { return @state is :tripped }
  if @due_drive() == @preheat {
    return @state is :testing or @state == if @drive > 0 { State.preheat } else { :off }
  }

  if @is_held_back() { @state is :warming | :reduced } else { @state is :on }
}

// Says that a tick hid nothing: every lamp was given the circuit's voltage, the current that's
// counted is what they drew at it, and the breaker was warmed by the tick before.
pub spec fn Circuit.accounts_for_tick(self, before: Circuit) -> Bool {
  @lamps.size == before.lamps.size
    and every at, lamp in before.lamps { @lamps[at] == lamp.after_tick(@drive) }
    and @current == before.current_at_full() * @drive / full_drive
    and @breaker == before.breaker.after_tick(before.current)
}

// Says how a tick's output answers to the demand that was made for it, and to the grant.
pub spec fn Circuit.used_grant(self, before: Circuit, demand: Demand, grant: Int) -> Bool {
  @priority == before.priority
    and @curve == before.curve
    and demand.priority == @priority
    and (demand.kind is :switched(_)) == (@curve is :switched and @due_drive() > 0)
    and if demand.kind is :switched(standing) {
      (standing is :on) == before.is_on_without_surge()
        and (standing is :off) == not before.has_power()
    }
    and (demand.kind is :dimmed) == @is_lit_dimmer()
    and if @curve is :switched {
      @has_power() == (@due_drive() > 0 and grant >= demand.wanted)
        and (@due_drive() > 0 or demand.wanted == 0)
    }
    and (@current == 0 or not @breaker.is_tripped)
    and demand.wanted <= before.current_at_full()
    and demand.steady == min(demand.wanted, @settled_current())
    and demand.place == min(demand.wanted, before.place_current())
    and demand.drawn == min(demand.place, before.current + 1)
    and @current <= grant
    and if @state is :testing {
      demand.kind is :preheat and grant <= @current + before.rounding()
    }
    and (min(grant, demand.wanted) <= @current + before.rounding()
      or (@curve is :switched and grant < demand.wanted))
    and @is_held_back() == (grant < demand.wanted)
    and if @is_lit_dimmer() and demand.steady <= grant < demand.wanted {
      @state is :warming and grant >= @settled_current()
    }
}

// Says that a test can go on with this grant, and would use all of it.
pub spec fn Circuit.can_test_with(self, grant: Current) -> Bool {
  @turn_with(grant) is :test
    and grant <= @current_for(@test_drive())
    and (@curve is not :switched or grant == 0 or grant == @current_for(@test_drive()))
}

// What the circuit would put out in its next tick with this grant, if it weren't under test.
pub spec fn Circuit.drive_for_desk(self, grant: Current) -> Int {
  @drive_within(@wanted_drive(), grant)
}

pub spec fn Circuit.has_new_result(self) -> Bool {
  @check.record is some(record) and record.age_ticks == 0
}

// Says that a new result is what the latest reading shows, and that any other is the old one.
pub spec fn Circuit.has_true_result(self, before: Circuit) -> Bool {
  record = @check.record else return before.check.record is none
  if record.age_ticks > 0 {
    return before.check.record is some(earlier)
      and (record.outcome, record.age_ticks) == (earlier.outcome, earlier.age_ticks + 1)
  }

  if record.outcome is :measured(finding) {
    finding == @monitor.finding() and 4 * @drive >= full_drive
  }
}

// Runs the circuit for one tick, in which it may draw up to `grant`. `is_disturbed` says that a
// test has changed how its phase is shared.
pub fn Circuit.tick(edit self, grant: Current, turn: Turn = :wait, is_disturbed: Bool = false) {
  proved require if turn is :test { @can_test_with(grant) }
  claim @accounts_for_tick(old self)
  claim @used_grant(old self, (old self).demand(), grant)
  claim @has_true_state()
  claim @top == old @next_top

  // It keeps its place from when it's on until it's unlit or trips.
  claim @place_current()
    == if @breaker.is_tripped or not @is_in_show() {
      0
    } else if @is_held_back() {
      (old self).place_current()
    } else {
      @current + 1
    }

  claim @monitor.learned_from(old @monitor, (old @lamps).sum(lamp => lamp.watts))
  claim @current <= grant
  claim (@state is :testing) == (turn is :test)
  claim turn is :test or @drive == (old self).drive_for_desk(grant)
  claim turn is :test or @drive <= max(@curve.drive(@level, @next_top), @preheat)
  claim if grant >= (old self).demand().wanted and not @breaker.is_tripped {
    @drive >= max(@curve.drive(@level, @next_top), @preheat)
  }

  claim @has_true_result(old self)
  claim if @has_new_result() { turn is not :wait }
  claim if turn is :stop(_) { @has_new_result() }

  state = if turn is :test { State.testing } else { @state_within(grant) }
  @guard.tick(is_disturbed, has_all_preheat: not @is_lit() and grant >= @wanted_current())
  full_current = @full_current()
  listed_watts = @lamps.sum(lamp => lamp.watts)
  @drive = @drive_within(if turn is :test { @test_drive() } else { @wanted_drive() }, grant)
  @state = state
  @top = @next_top

  // The breaker answers to the last tick's current, so whatever the lamps get is counted as drawn.
  @breaker.carry(@current)
  if @breaker.is_tripped {
    @state = :tripped
    @drive = 0
  }

  @current = full_current * @drive / full_drive
  if @state is not :warming | :reduced {
    @place = if @state is :on { @current } else { none }
  }

  for edit lamp in @lamps { lamp.burn(@drive) }
  @monitor.observe(@drive, @current, listed_watts)

  @check.age()

  // A new lamp's surge can match the old one's current for a tick, which the monitor can't see.
  if turn is not :wait {
    @check.take_turn(turn, if @has_new_lamp { :unknown(:settling) } else { @monitor.finding() })
  }

  @has_new_lamp = false
}
