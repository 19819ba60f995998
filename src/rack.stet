// The whole rack: three phases and their circuits.
import ./rig { CircuitNumber, Rig, Wiring }

pub type Rack { circuits: List<Wiring> }

pub type BadRig = repeated_number(CircuitNumber)

pub BadRig is Shown {
  fn text(self) -> LogLine {
    match self {
      :repeated_number(number) => "circuit {number} is listed twice"
    }
  }
}

pub fn Rack.new(rig: Rig) -> Rack {
  var numbers = Set<Int>()
  for wiring in rig.circuits {
    if not numbers.add(wiring.number) { fail BadRig.repeated_number(wiring.number) }
  }

  Rack { circuits: rig.circuits }
}

pub fn Rack.circuit(self, number: Int) -> read Wiring? {
  @circuits.first_where(circuit => circuit.number == number)
}

pub fn Rack.numbers(self) -> List<CircuitNumber> {
  @circuits.map(circuit => circuit.number).sorted()
}
