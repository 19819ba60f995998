// What a test would draw, whether it can go on, and what it finds.
part of circuit

// A test never takes a breaker past this.
const max_test_heat = trip_heat * 9 / 10

fn Circuit.test_drive(self) -> Drive {
  if @curve is :switched { full_drive } else { full_drive / 2 }
}

// How much of `room` a test of this circuit would take.
pub fn Circuit.test_grant(self, room: Current) -> Current {
  claim result <= room and result <= @current_for(@test_drive())
  claim if @demand().kind is :preheat { result >= min(@demand().wanted, room) }

  wanted = @current_for(@test_drive())
  if wanted <= room { return wanted }
  if @curve is :switched { 0 } else { room }
}

// Says why a test can't drive the circuit with any current at all, if it can't.
pub fn Circuit.obstacle(self) -> Obstacle? {
  if @is_tripping() { return :tripped }
  if @is_lit() { :in_use } else { none }
}

// Says whether a test can go on for another tick with this grant, or else why not.
pub fn Circuit.turn_with(self, grant: Current) -> Turn {
  claim result is not :wait
  claim if result is :test { @demand().kind is :preheat }

  if @obstacle() is some(obstacle) { return :stop(obstacle) }

  drive = @drive_within(@test_drive(), grant)
  if @would_overheat(drive, @full_current() * drive / full_drive) { return :stop(:hot) }
  if @check.is_out_of_time() { :stop(:no_room) } else { :test }
}

// Says whether one more tick of a test at this drive would take the breaker too far. The preheat
// that follows counts too, since it can go on heating the breaker while the lamps are cool.
fn Circuit.would_overheat(self, drive: Drive, current: Current) -> Bool {
  claim result or @breaker.after_tick(@current).after_tick(current).heat <= max_test_heat

  // The breaker is a tick behind, so it has yet to feel the latest current.
  var breaker = @breaker.after_tick(@current).after_tick(current), lamps = copy @lamps
  for edit lamp in lamps { lamp.burn(drive) }
  while breaker.heat <= max_test_heat {
    preheat = lamps.sum(lamp => lamp.full_current(@volts)) * @preheat / full_drive
    if breaker.final_heat(preheat) <= max_test_heat { return false }
    breaker.carry(preheat)
    for edit lamp in lamps { lamp.burn(@preheat) }
  }

  true
}

// The monitor goes on trusting its reading when a lamp is replaced by one of its own wattage. But
// for one tick, that lamp's surge can make up for another that has just blown, and a result would
// keep that mistake. A new wattage needs no such care, since the monitor then starts afresh.
fn Circuit.finding_for_check(self) -> Finding {
  if @has_replacement { :unknown(:settling) } else { @monitor.finding() }
}
