// The whole rack: three phases and their circuits.
import ./circuit { Circuit }
import ./rig { CircuitNumber, Rig }

pub type Rack { circuits: List<Circuit> }

pub data NoSuchCircuit {}

pub type BadRig = repeated_number(CircuitNumber)

pub BadRig is Shown {
  fn text(self) -> LogLine {
    match self {
      :repeated_number(number) => "circuit {number} is listed twice"
    }
  }
}

pub fn Rack.new(rig: Rig) -> Rack {
  var numbers = Set<Int>()
  for wiring in rig.circuits {
    if not numbers.add(wiring.number) { fail BadRig.repeated_number(wiring.number) }
  }

  Rack { circuits: rig.circuits.map(wiring => Circuit(wiring, rig.volts)) }
}

pub fn Rack.circuit(self, number: Int) -> read Circuit? {
  @circuits.first_where(circuit => circuit.number == number)
}

pub fn Rack.numbers(self) -> List<CircuitNumber> {
  @circuits.map(circuit => circuit.number).sorted()
}

fn Rack.change_circuit<E>(edit self, number: Int, change: fn(edit Circuit) fails E) {
  edit circuit = @circuits.first_where(each => each.number == number) else fail NoSuchCircuit {}
  change(edit circuit)
}

pub fn Rack.set_level(edit self, number: Int, level: u8) {
  @change_circuit(number, circuit => circuit.set_level(level))
}

pub fn Rack.reset(edit self, number: Int) { @change_circuit(number, circuit => circuit.reset()) }

// Takes each circuit's level from its slot. A circuit that the frame is too short for holds its
// level.
pub fn Rack.follow(edit self, levels: [u8]) {
  for edit circuit in @circuits {
    if levels.get(circuit.number - 1) is some(level) { circuit.set_level(level) }
  }
}

pub fn Rack.tick(edit self) {
  for edit circuit in @circuits { circuit.tick() }
}
