// The lines that answer a poll.
import ./breaker { trip_heat }
import ./circuit { Circuit }
import ./curve { full_drive }
import ./phase { Phase }
import ./rack { Rack }
import ./rig { CircuitNumber }
import ./units { microamps_per_amp }

// This leaves room for a reply's first and last lines in a datagram that Ethernet won't fragment.
const max_page_size = 1300

fn percent(part: Int, whole: Int) -> Text { (100.0 * F64(part) / F64(whole)).to_fixed(1) }

fn amps(current: Int) -> Text { (F64(current) / F64(microamps_per_amp)).to_fixed(2) }

fn circuit_line(circuit: Circuit) -> Text {
  fields = [
    "circuit={circuit.number}",
    "phase={circuit.phase}",
    "level={circuit.level}",
    "state={circuit.state.name}",
    "output={percent(circuit.drive, full_drive)}",
    "amps={amps(circuit.current)}",
    "heat={percent(circuit.breaker.heat, trip_heat)}",
  ]
  "{fields.join(" ")}\n"
}

// Lists circuits in order, starting at `first`. If they don't all fit, the last line says where to
// go on from.
pub fn status(rack: Rack, first: CircuitNumber) -> Text {
  var page = ""
  for circuit in rack.circuits() {
    if circuit.number < first { continue }
    line = circuit_line(circuit)
    if page.size + line.size > max_page_size { return "{page}next={circuit.number}\n" }
    page.add(line)
  }

  page
}

fn phase_line(phase: Phase) -> Text {
  fields = [
    "phase={phase.number}",
    "amps={amps(phase.current())}",
    "peak={amps(phase.peak)}",
    "limit={amps(phase.limit)}",
    "reduced={phase.circuits.count(circuit => circuit.state is :reduced)}",
  ]
  "{fields.join(" ")}\n"
}

pub fn phases(rack: Rack) -> Text { rack.phases.map(phase_line).join("") }
