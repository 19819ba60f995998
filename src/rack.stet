// The whole rack: three phases and their circuits.
import ./circuit { Circuit }
import ./curve { TopPercent }
import ./phase { Phase }
import ./rig { CircuitNumber, LampWatts, Rig }
import ./units { microamps_per_amp }

pub type Rack { pub readonly phases: List<Phase> }
  // Nothing changes a limit, a priority or a curve, only a reset closes a breaker, and only
  // relearning or a change of wattage changes a normal load.
  claim every method {
    @phases.size == (old @phases).size
      and every at, phase in @phases { phase.is_wired_like(old @phases[at]) }
  }
  claim every method except [reset] {
    every at, phase in @phases { phase.keeps_trips(old @phases[at]) }
  }
  claim every method except [relearn] {
    every at, phase in @phases { phase.keeps_normal_loads(old @phases[at]) }
  }

pub data NoSuchCircuit {}

pub data RepeatedNumber { number: CircuitNumber }

pub RepeatedNumber is Shown {
  fn text(self) -> LogLine { "circuit {@number} is listed twice" }
}

pub fn Rack.new(rig: Rig) -> Rack {
  // The limits and priorities that the rules are proved for are the ones in the rig file.
  claim if succeeds {
    result.phases.size == 3 and every at, phase in result.phases {
      phase.number == at + 1
        and phase.limit == rig.phase_limit_amps[at] * 1_000_000
        and every circuit in phase.circuits {
          circuit.phase == phase.number
            and any wiring in rig.circuits { circuit.is_wired_as(wiring, rig.volts) }
        }
    }
  }

  var numbers = Set<Int>()
  for wiring in rig.circuits {
    if not numbers.add(wiring.number) { fail RepeatedNumber { number: wiring.number } }
  }

  in_order = rig.circuits.sorted_by(wiring => wiring.number)
  var phases = List<Phase>()
  for at, amps in rig.phase_limit_amps {
    circuits =
      in_order.filter(wiring => wiring.phase == at + 1).map(wiring => Circuit(wiring, rig.volts))
    phases.push(Phase(at + 1, amps * microamps_per_amp, circuits))
  }

  Rack { phases }
}

// Returns the positions of a circuit's phase, and of the circuit in that phase.
fn Rack.locate(self, number: Int) -> (Size, Size) {
  claim if succeeds {
    result.0 < @phases.size
      and result.1 < @phases[result.0].circuits.size
      and @phases[result.0].circuits[result.1].number == number
  } else {
    every phase in @phases {
      every circuit in phase.circuits { circuit.number != number }
    }
  }

  for phase_at, phase in @phases {
    if phase.circuits.find_where(circuit => circuit.number == number) is some(at) {
      return (phase_at, at)
    }
  }

  fail NoSuchCircuit {}
}

// Returns a copy of every circuit, in order.
pub fn Rack.circuits(self) -> List<Circuit> {
  @phases.flat_map(phase => phase.circuits).sorted_by(circuit => circuit.number)
}

pub fn Rack.set_level(edit self, number: Int, level: u8) {
  (phase, at) = @locate(number)
  @phases[phase].set_level(at, level)
}

pub fn Rack.set_top(edit self, number: Int, top: TopPercent) {
  (phase, at) = @locate(number)
  @phases[phase].set_top(at, top)
}

pub fn Rack.reset(edit self, number: Int) {
  claim every phase_at, phase in old @phases {
    every at, circuit in phase.circuits {
      if circuit.number != number { @phases[phase_at].circuits[at] == circuit }
    }
  }

  (phase, at) = @locate(number)
  @phases[phase].reset(at)
}

pub fn Rack.relearn(edit self, number: Int) {
  (phase, at) = @locate(number)
  @phases[phase].relearn(at)
}

pub fn Rack.blow(edit self, number: Int, socket: Int) {
  (phase, at) = @locate(number)
  @phases[phase].blow(at, socket)
}

pub fn Rack.fit(edit self, number: Int, socket: Int, watts: LampWatts) {
  (phase, at) = @locate(number)
  @phases[phase].fit(at, socket, watts)
}

pub fn Rack.check(edit self, first: CircuitNumber, last: CircuitNumber) {
  if not @phases.any(phase => phase.circuits.any(circuit => first <= circuit.number <= last)) {
    fail NoSuchCircuit {}
  }

  for edit phase in @phases { phase.check(first, last) }
}

pub fn Rack.cancel_check(edit self) {
  for edit phase in @phases { phase.cancel_check() }
}

pub fn Rack.follow(edit self, levels: [u8]) {
  for edit phase in @phases { phase.follow(levels) }
}

pub fn Rack.tick(edit self) {
  for edit phase in @phases { phase.tick() }
}
