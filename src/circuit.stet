// One dimmer, and what hangs on it.
import ./breaker { Breaker }
import ./curve { Curve, Drive, full_drive }
import ./lamp { Lamp }
import ./rig { CircuitNumber, PhaseNumber, Volts, Wiring }

pub type State = off | preheat | on | tripped

pub type Circuit {
  pub readonly number: CircuitNumber,
  pub readonly phase: PhaseNumber,
  pub readonly curve: Curve,
  volts: Volts,
  preheat: Drive,
  lamps: List<Lamp>,
  pub readonly breaker: Breaker,

  pub readonly level: u8 = 0,  // what the desk last asked for

  // These describe the latest tick.
  pub readonly state: State = :off,
  pub readonly drive: Drive = 0,
  pub readonly current: Size = 0,
}

pub fn Circuit.new(wiring: Wiring, volts: Volts) -> Circuit {
  Circuit {
    number: wiring.number,
    phase: wiring.phase,
    curve: wiring.curve,
    volts,
    preheat: if wiring.curve is :switched { 0 } else { wiring.preheat_percent * full_drive / 100 },
    lamps: wiring.lamps.map(watts => Lamp(watts)),
    breaker: Breaker(wiring.breaker_amps),
  }
}

pub fn Circuit.set_level(edit self, level: u8) { @level = level }

pub fn Circuit.reset(edit self) { @breaker.reset() }

fn Circuit.is_lit(self) -> Bool { @curve.drive(@level) > @preheat }

fn Circuit.wanted_drive(self) -> Drive {
  if @breaker.is_tripped { 0 } else { max(@curve.drive(@level), @preheat) }
}

fn Circuit.full_current(self) -> Int { @lamps.sum(lamp => lamp.full_current(@volts)) }

pub fn Circuit.tick(edit self) {
  @drive = @wanted_drive()
  @current = @full_current() * @drive / full_drive
  @state = if @is_lit() { :on } else if @drive > 0 { :preheat } else { :off }
  for edit lamp in @lamps { lamp.burn(@drive) }

  @breaker.carry(@current)
  if @breaker.is_tripped {
    @state = :tripped
    @drive = 0
    @current = 0
  }
}
