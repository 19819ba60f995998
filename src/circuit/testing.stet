// What a test would draw, whether it can go on, and what it finds.
part of circuit

// A test never takes a breaker past this.
const max_test_heat = trip_heat * 9 / 10

fn Circuit.test_drive(self) -> Drive {
  if @curve is :switched { full_drive } else { full_drive / 2 }
}

// How much of `room` a test of this circuit would take.
pub fn Circuit.test_grant(self, room: Current) -> Current {
  claim result <= room and result <= @current_for(@test_drive())
  claim if @demand().kind is :preheat { result >= min(@demand().wanted, room) }

  wanted = @current_for(@test_drive())
  if wanted <= room { return wanted }
  if @curve is :switched { 0 } else { room }
}

// Says why a test can't drive the circuit with any current at all, if it can't.
pub fn Circuit.obstacle(self) -> Obstacle? {
  if @is_tripping() { return :tripped }
  if @is_lit() { :in_use } else { none }
}

// Says whether a test can go on for another tick with this grant, or else why not.
pub fn Circuit.turn_with(self, grant: Current) -> Turn {
  claim result is not :wait
  claim if result is :test { @demand().kind is :preheat }

  if @obstacle() is some(obstacle) { return :stop(obstacle) }

  drive = @drive_within(@test_drive(), grant)
  if @would_overheat(drive, @full_current() * drive / full_drive) { return :stop(:hot) }
  if @check.is_out_of_time() { :stop(:no_room) } else { :test }
}

// Says whether one more tick of a test at this drive would take the breaker too far. The preheat
// that follows counts too, since it can go on heating the breaker while the lamps are cool.
fn Circuit.would_overheat(self, drive: Drive, current: Current) -> Bool {
  claim result or @breaker.after_tick(@current).after_tick(current).heat <= max_test_heat

  // The breaker is a tick behind, so it has yet to feel the latest current.
  var breaker = @breaker.after_tick(@current).after_tick(current), lamps = copy @lamps
  for edit lamp in lamps { lamp.burn(drive) }
  while breaker.heat <= max_test_heat {
    preheat = lamps.sum(lamp => lamp.full_current(@volts)) * @preheat / full_drive
    if breaker.final_heat(preheat) <= max_test_heat { return false }
    breaker.carry(preheat)
    for edit lamp in lamps { lamp.burn(@preheat) }
  }

  true
}

// A new lamp's surge can match the old one's current for a tick, which the monitor can't see.
fn Circuit.finding_for_check(self) -> Finding {
  if @has_new_lamp { :unknown(:settling) } else { @monitor.finding() }
}
