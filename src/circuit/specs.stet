// Terms for claims about a circuit. Some look like copies of its code, and are kept apart so that
// one slip can't change both.
part of circuit

pub spec fn Circuit.is_wired_as(self, wiring: Wiring, volts: Volts) -> Bool {
  @number == wiring.number
    and @phase == wiring.phase
    and @curve == wiring.curve
    and @priority == wiring.priority
    and @breaker.rating == wiring.breaker_amps
    and @volts == volts
    and (@top, @next_top) == (wiring.top_percent, wiring.top_percent)
}

pub spec fn Circuit.is_wired_like(self, other: Circuit) -> Bool {
  (@number, @phase, @curve, @priority) == (other.number, other.phase, other.curve, other.priority)
    and (@breaker.rating, @volts, @preheat) == (other.breaker.rating, other.volts, other.preheat)
}

// What the latest tick should have put out, if there was current enough.
pub spec fn Circuit.due_drive(self) -> Drive {
  if @breaker.is_tripped { 0 } else { max(@curve.drive(@level, @next_top), @preheat) }
}

pub spec fn Circuit.is_held_back(self) -> Bool { @drive < @due_drive() }

pub spec fn Circuit.is_in_show(self) -> Bool { @curve.drive(@level, @next_top) > @preheat }

pub spec fn Circuit.is_lit_dimmer(self) -> Bool {
  @curve is not :switched and @due_drive() > @preheat
}

pub spec fn Circuit.current_at_full(self) -> Int { @lamps.sum(lamp => lamp.full_current(@volts)) }

// Says that the circuit has power for the desk, and not for a test.
pub spec fn Circuit.has_power(self) -> Bool { @drive > 0 and @state is not :testing }

// Says that a switched circuit has power, and would draw no more in the next tick than in the
// latest.
pub spec fn Circuit.is_on_without_surge(self) -> Bool {
  @has_power() and @current_at_full() <= @current
}

// The current of its place, rounded up, or 0 if it has none.
pub spec fn Circuit.place_current(self) -> Int {
  if @place is some(current) { current + 1 } else { 0 }
}

// What the lamps would draw once they had settled at the voltage that was due in the latest tick.
// Before that tick, the code knew it as `next_settled_current`.
pub spec fn Circuit.settled_current(self) -> Int {
  @lamps.sum(lamp => lamp.rated_current(@volts)) * settled_share(@due_drive()) / full_drive
}

// Says that it's unlit, and that its preheat would settle above its breaker's rating.
pub spec fn Circuit.has_delicate_preheat(self) -> Bool {
  not @is_in_show()
    and not @breaker.after_tick(@current).is_tripped
    and @lamps.sum(lamp => lamp.rated_current(@volts)) * settled_share(@preheat) / full_drive
      > @breaker.rating * 1_000_000
}

// A dimmer's voltage moves in steps, so it may draw this much less than it's allowed. That's a
// millionth of its current at full, and a microamp.
pub spec fn Circuit.rounding(self) -> Int { @current_at_full() / full_drive + 1 }

// Says that the state which a poll reports agrees with the output.
pub spec fn Circuit.has_true_state(self) -> Bool {
  if @breaker.is_tripped { return @state is :tripped }
  if @due_drive() == @preheat {
    return @state is :testing or @state == if @drive > 0 { State.preheat } else { :off }
  }

  if @is_held_back() { @state is :warming | :reduced } else { @state is :on }
}

// Says that a tick hid nothing: every lamp was given the circuit's voltage, the current that's
// counted is what they drew at it, and the breaker was warmed by the tick before.
pub spec fn Circuit.accounts_for_tick(self, before: Circuit) -> Bool {
  @lamps.size == before.lamps.size
    and every at, lamp in before.lamps { @lamps[at] == lamp.after_tick(@drive) }
    and @current == before.current_at_full() * @drive / full_drive
    and @breaker == before.breaker.after_tick(before.current)
}

// Says how a tick's output answers to the demand that was made for it, and to the grant.
pub spec fn Circuit.used_grant(self, before: Circuit, demand: Demand, grant: Int) -> Bool {
  @priority == before.priority
    and @curve == before.curve
    and demand.priority == @priority
    and (demand.kind is :switched(_)) == (@curve is :switched and @due_drive() > 0)
    and if demand.kind is :switched(standing) {
      (standing is :on) == before.is_on_without_surge()
        and (standing is :off) == not before.has_power()
    }
    and (demand.kind is :dimmed) == @is_lit_dimmer()
    and if @curve is :switched {
      @has_power() == (@due_drive() > 0 and grant >= demand.wanted)
        and (@due_drive() > 0 or demand.wanted == 0)
    }
    and (@current == 0 or not @breaker.is_tripped)
    and demand.wanted <= before.current_at_full()
    and demand.steady == min(demand.wanted, @settled_current())
    and demand.place == min(demand.wanted, before.place_current())
    and demand.drawn == min(demand.place, before.current + 1)
    and @current <= grant
    and if @state is :testing {
      demand.kind is :preheat and grant <= @current + before.rounding()
    }
    and (min(grant, demand.wanted) <= @current + before.rounding()
      or (@curve is :switched and grant < demand.wanted))
    and @is_held_back() == (grant < demand.wanted)
    and if @is_lit_dimmer() and demand.steady <= grant < demand.wanted {
      @state is :warming and grant >= @settled_current()
    }
}

// Says that a test can go on with this grant, and would use all of it.
pub spec fn Circuit.can_test_with(self, grant: Current) -> Bool {
  @turn_with(grant) is :test
    and grant <= @current_for(@test_drive())
    and (@curve is not :switched or grant == 0 or grant == @current_for(@test_drive()))
}

// What the circuit would put out in its next tick with this grant, if it weren't under test.
pub spec fn Circuit.drive_for_desk(self, grant: Current) -> Int {
  @drive_within(@wanted_drive(), grant)
}

pub spec fn Circuit.has_new_result(self) -> Bool {
  @check.record is some(record) and record.age_ticks == 0
}

// Says that a new result is what the latest reading shows, and that any other is the old one.
pub spec fn Circuit.has_true_result(self, before: Circuit) -> Bool {
  record = @check.record else return before.check.record is none
  if record.age_ticks > 0 {
    return before.check.record is some(earlier)
      and (record.outcome, record.age_ticks) == (earlier.outcome, earlier.age_ticks + 1)
  }

  if record.outcome is :measured(finding) {
    finding == @monitor.finding() and 4 * @drive >= full_drive
  }
}
