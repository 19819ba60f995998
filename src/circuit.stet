// One dimmer, and what hangs on it.
import ./curve { Curve, Drive }
import ./rig { CircuitNumber, PhaseNumber, Wiring }

pub type Circuit {
  pub readonly number: CircuitNumber,
  pub readonly phase: PhaseNumber,
  pub readonly curve: Curve,
  pub readonly level: u8 = 0,  // what the desk last asked for
}

pub fn Circuit.new(wiring: Wiring) -> Circuit {
  Circuit { number: wiring.number, phase: wiring.phase, curve: wiring.curve }
}

pub fn Circuit.set_level(edit self, level: u8) { @level = level }

pub fn Circuit.drive(self) -> Drive { @curve.drive(@level) }
