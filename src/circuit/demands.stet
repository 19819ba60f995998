// The voltage and the current that the desk's level calls for, in the coming tick.
part of circuit

// What the desk asks of the circuit, whether or not it's under test.
pub fn Circuit.demand(self) -> Demand {
  claim result.priority == @priority
  claim result.is_delicate == @has_delicate_preheat()

  kind = @kind()
  wanted = @wanted_current()
  settled = @next_settled_current()

  // A current is rounded down as it's drawn, and up as it's asked for, hence the extra microamp.
  place = if @place is some(current) { min(wanted, current + 1) } else { 0 }
  drawn = min(place, @current + 1)
  Demand {
    priority: @priority,
    kind,
    wanted,
    steady: min(wanted, settled),
    place,
    drawn,
    settled,
    is_delicate: delicate.is_delicate(kind, settled, @breaker.rating),
    is_guard_up: @guard.is_up,
  }
}

fn Circuit.is_lit(self) -> Bool { @curve.drive(@level, @next_top) > @preheat }

// Says that its breaker has tripped, or will in the coming tick.
fn Circuit.is_tripping(self) -> Bool { @breaker.after_tick(@current).is_tripped }

// A circuit whose breaker is about to trip wants nothing, so that no other is reduced for it.
fn Circuit.wanted_drive(self) -> Drive {
  if @is_tripping() { 0 } else { max(@curve.drive(@level, @next_top), @preheat) }
}

fn Circuit.full_current(self) -> Load { @lamps.sum(lamp => lamp.full_current(@volts)) }

fn Circuit.rated_current(self) -> Load { @lamps.sum(lamp => lamp.rated_current(@volts)) }

fn Circuit.current_for(self, drive: Drive) -> Load {
  (@full_current() * drive).ceil_div(full_drive)
}

// What the lamps would draw at the voltage that's wanted, as hot or as cold as they are now.
fn Circuit.wanted_current(self) -> Load { @current_for(@wanted_drive()) }

// What they would draw at that voltage once they had settled. Cooler lamps draw more than this, and
// hotter ones less.
fn Circuit.next_settled_current(self) -> Load {
  @rated_current() * settled_share(@wanted_drive()) / full_drive
}

// What's wanted, without any surge. It's the settled current, unless the lamps are too hot to draw
// that much.
fn Circuit.steady_current(self) -> Load { min(@wanted_current(), @next_settled_current()) }

fn Circuit.kind(self) -> Kind {
  if @wanted_drive() <= @preheat { return :preheat }
  if @curve is :switched { :switched(@standing()) } else { :dimmed }
}

// A test doesn't put a circuit ahead of the ones that the desk lit first.
fn Circuit.standing(self) -> Standing {
  if @drive == 0 or @state is :testing { return :off }
  if @full_current() > @current { :relamped } else { :on }
}
