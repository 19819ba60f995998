// The whole rack: three phases and their circuits.
import ./circuit { Circuit }
import ./phase { Phase }
import ./rig { CircuitNumber, LampWatts, Rig }
import ./stock { Stock }
import ./units { microamps_per_amp }

pub type Rack { pub readonly phases: List<Phase>, pub readonly stock: Stock }

pub data NoSuchCircuit {}

pub data RepeatedNumber { number: CircuitNumber }

pub RepeatedNumber is Shown {
  fn text(self) -> LogLine { "circuit {@number} is listed twice" }
}

pub fn Rack.new(rig: Rig) -> Rack {
  var numbers = Set<Int>(), stock = Stock()
  for wiring in rig.circuits {
    if not numbers.add(wiring.number) { fail RepeatedNumber { number: wiring.number } }
    for watts in wiring.lamps { stock.add(watts) }
  }

  in_order = rig.circuits.sorted_by(wiring => wiring.number)
  var phases = List<Phase>()
  for at, amps in rig.phase_limit_amps {
    circuits =
      in_order.filter(wiring => wiring.phase == at + 1).map(wiring => Circuit(wiring, rig.volts))
    phases.push(Phase(at + 1, amps * microamps_per_amp, circuits))
  }

  Rack { phases, stock }
}

// Returns the positions of a circuit's phase, and of the circuit in that phase.
fn Rack.locate(self, number: Int) -> (Size, Size) {
  claim if succeeds {
    result.0 < @phases.size and result.1 < @phases[result.0].circuits.size
  }

  for phase_at, phase in @phases {
    if phase.circuits.find_where(circuit => circuit.number == number) is some(at) {
      return (phase_at, at)
    }
  }

  fail NoSuchCircuit {}
}

// Returns a copy of every circuit, in order.
pub fn Rack.circuits(self) -> List<Circuit> {
  @phases.flat_map(phase => phase.circuits).sorted_by(circuit => circuit.number)
}

pub fn Rack.set_level(edit self, number: Int, level: u8) {
  (phase, at) = @locate(number)
  @phases[phase].set_level(at, level)
}

pub fn Rack.reset(edit self, number: Int) {
  (phase, at) = @locate(number)
  @phases[phase].reset(at)
}

pub fn Rack.relearn(edit self, number: Int) {
  (phase, at) = @locate(number)
  @phases[phase].relearn(at)
}

pub fn Rack.blow(edit self, number: Int, socket: Int) {
  (phase, at) = @locate(number)
  @phases[phase].blow(at, socket)
}

pub fn Rack.fit(edit self, number: Int, socket: Int, watts: LampWatts) {
  (phase, at) = @locate(number)
  @phases[phase].fit(at, socket, watts)
  @stock.add(watts)
}

pub fn Rack.follow(edit self, levels: [u8]) {
  for edit phase in @phases { phase.follow(levels) }
}

pub fn Rack.tick(edit self) {
  for edit phase in @phases { phase.tick() }
}
